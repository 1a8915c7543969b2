// Measures how far the planner falls short of a perfect one, without regard to how it plans. It
// prints the figures that README.md gives, and fails if they get much worse.

import offpeak { Job, Load, Planner, Price }
import random { Rng }

fn main() { refusals() }

fn refusals() {
  var submitted = 0, refused = 0, sites_that_refused = 0
  for seed in 0..3000 {
    var rng = random.new(u64(seed))
    (capacity, slots) = (1 + rng.below(8), 6 + rng.below(19))
    var planner = Planner.new(Load(u32(capacity)), List.filled_by(slots, _ => Price(rng.below(30))))
    refused_before = refused
    for job in jobs_that_fit(edit rng, capacity, slots) {
      submitted += 1
      planner.submit(job) catch :no_room { refused += 1 }
    }

    if refused > refused_before { sites_that_refused += 1 }
  }

  Console.print("refused {refused} of {submitted} jobs that fit, at {sites_that_refused} sites")
  if refused > submitted / 50 { panic("too many jobs that fit were refused") }
}

// Nearly fills a site with runs, and makes each a job that's due within two slots of the run's end.
fn jobs_that_fit(edit rng: Rng, capacity: Int, slots: Int) -> List<Job> {
  heaviest = 1 + rng.below(capacity)
  var jobs = List<Job>(), free = List.filled(slots, capacity)
  while free.sum() > capacity * slots / 5 {
    (duration, load) = (1 + rng.below(slots), 1 + rng.below(heaviest))
    start = rng.below(slots - duration + 1)
    if free[start..start + duration].any(room => room < load) { continue }

    for slot in start..start + duration { free[slot] -= load }
    jobs.push(Job {
      name: "job {jobs.size}",
      duration,
      deadline: start + duration + rng.below(3),
      load: Load(u32(load)),
      min_run: 1 + rng.below(min(duration, 3)),
      interruption_penalty: rng.below(3) * 2,
    })
  }

  rng.shuffle(edit jobs)
  jobs
}
