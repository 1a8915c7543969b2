// Measures how far the planner falls short of a perfect one, without regard to how it plans. It
// prints the figures that README.md gives, and fails if they get much worse.

import offpeak { Job, Load, Planner, Price }
import random { Rng }

fn main() {
  check_depot_cuts()
  check_refusals(percent_full: 80, at_most_one_in: 3000)
  check_refusals(percent_full: 100, at_most_one_in: 60)
  check_capacity_refusals(percent_full: 80, at_most_one_in: 500)
  check_capacity_refusals(percent_full: 100, at_most_one_in: 5)
  check_costs()
}

fn check_refusals(percent_full: Int, at_most_one_in: Int) {
  var submitted = 0, refused = 0, sites_that_refused = 0
  for seed in 0..3000 {
    var rng = random.new(u64(seed))
    (capacity, slots) = (1 + rng.below(8), 6 + rng.below(19))
    var planner = Planner.new(Load(u32(capacity)), List.filled_by(slots, _ => Price(rng.below(30))))
    refused_before = refused
    for job in jobs_that_fit(edit rng, capacity, slots, percent_full) {
      submitted += 1
      planner.submit(job) catch :no_room { refused += 1 }
    }

    if refused > refused_before { sites_that_refused += 1 }
  }

  Console.print("{percent_full}% full: {sites_that_refused} sites refused {refused} of {submitted}")
  if refused > submitted / at_most_one_in { panic("too many jobs that fit were refused") }
}

// The same sites take their jobs at a capacity that's no limit, and are then given their own.
fn check_capacity_refusals(percent_full: Int, at_most_one_in: Int) {
  var refused = 0
  for seed in 0..3000 {
    var rng = random.new(u64(seed))
    (capacity, slots) = (1 + rng.below(8), 6 + rng.below(19))
    var planner = Planner.new(u32.max_value(), List.filled_by(slots, _ => Price(rng.below(30))))
    for job in jobs_that_fit(edit rng, capacity, slots, percent_full) { planner.submit(job) }
    planner.set_capacity(Load(u32(capacity))) catch :no_room { refused += 1 }
  }

  Console.print("{percent_full}% full: {refused} sites refused their capacity")
  if refused > 3000 / at_most_one_in { panic("too many capacities that fit were refused") }
}

// Nights of 48 slots at a depot of 40 vans, whose supply is cut by 10%, from 20 chargers to 18.
fn check_depot_cuts() {
  var possible = 0, refused = 0
  for seed in 0..100 {
    var rng = random.new(u64(seed))
    prices = List.filled_by(48, slot => Price(5 + (slot - 28).abs() + rng.below(8)))
    vans = List.filled_by(40, number => {
      Job {
        name: "van {number}",
        duration: 8 + rng.below(23),
        deadline: 40 + rng.below(9),
        load: 7,
      }
    })

    if not can_share(vans, chargers: 18) { continue }
    possible += 1
    var planner = Planner.new(20 * 7, prices)
    for van in vans {
      planner.submit(van) catch :no_room {}
    }

    planner.set_capacity(18 * 7) catch :no_room { refused += 1 }
  }

  Console.print("a depot refused {refused} of {possible} cuts that it could meet")
  if refused > 2 { panic("too many of the depot's cuts were refused") }
}

// Equal jobs that can stop at any time fit, unless more work is due by some slot than can be done.
fn can_share(vans: [Job], chargers: Int) -> Bool {
  for slot in 0..=48 {
    due = vans.sum(van => max(van.duration - max(van.deadline - slot, 0), 0))
    if due > chargers * slot { return false }
  }

  true
}

// Fills a site with runs, and makes each a job that's due within two slots of the run's end.
fn jobs_that_fit(edit rng: Rng, capacity: Int, slots: Int, percent_full: Int) -> List<Job> {
  heaviest = 1 + rng.below(capacity)
  var jobs = List<Job>(), free = List.filled(slots, capacity)
  while free.sum() > capacity * slots * (100 - percent_full) / 100 {
    (duration, load) = (1 + rng.below(slots), 1 + rng.below(heaviest))
    start = rng.below(slots - duration + 1)
    if free[start..start + duration].any(room => room < load) { continue }

    for slot in start..start + duration { free[slot] -= load }
    jobs.push(Job {
      name: "job {jobs.size}",
      duration,
      deadline: start + duration + rng.below(3),
      load: Load(u32(load)),
      min_run: 1 + rng.below(min(duration, 3)),
      interruption_penalty: rng.below(3) * 2,
    })
  }

  rng.shuffle(edit jobs)
  jobs
}

// Nights of 12 hours in a house with an 8 kW supply, where power is cheapest in the small hours.
fn check_costs() {
  var excesses = List<F64>()
  for seed in 0..200 {
    var rng = random.new(u64(seed))
    prices = List.filled_by(12, hour => Price(5 + 3 * (hour - 7).abs() + rng.below(8)))
    jobs = appliances(edit rng)
    var planner = Planner.new(8, prices)
    for job in jobs { planner.submit(job) }

    best = least_cost(jobs, List.filled(12, 8), prices) else panic("the planner found a plan")
    excesses.push(100.0 * F64(Int(planner.report().planned_cost) - best) / F64(best))
  }

  mean = excesses.sum() / F64(excesses.size)
  worst = excesses.max() else panic("there are nights")
  Console.print("paid {mean.to_fixed(1)}% too much on average, and {worst.to_fixed(0)}% at worst")
  if mean > 2.5 { panic("the plans cost too much more than the best ones") }
}

// They come in any order, and none can be interrupted.
fn appliances(edit rng: Rng) -> List<Job> {
  kinds = [("car", 7, 3), ("water heater", 3, 1), ("dryer", 2, 1), ("dishwasher", 2, 1)]
  var jobs = kinds.map(((name, load, shortest)) => {
    duration = shortest + rng.below(2)
    Job { name, duration, deadline: 10 + rng.below(3), load: Load(u32(load)), min_run: duration }
  })

  rng.shuffle(edit jobs)
  jobs
}

// What the best plan costs, found by trying every start for each job.
fn least_cost(jobs: [Job], free: [Int], prices: [Price]) -> Int? {
  job = jobs.first() else return 0
  var costs = List<Int>()
  for start in 0..=job.deadline - job.duration {
    var left = copy free, cost = 0
    for slot in start..start + job.duration {
      left[slot] -= job.load
      cost += Int(prices[slot]) * job.load
    }

    if left.any(room => room < 0) { continue }

    // allow(may-not-terminate): it goes one call deep for each of the four jobs.
    if least_cost(jobs[1..], left, prices) is some(rest) { costs.push(cost + rest) }
  }

  costs.min()
}
