// Checks that a new forecast or capacity, an amendment or a cancellation takes about as long as a
// forecast that changes nothing, which only has to plan each job a few times, that a
// hopeless call is refused in far less, and that no refusal takes much longer than accepting a job.
// Comparing two times leaves out the speed of the machine.

import offpeak {
  AmendRefusal, CancelRefusal, CapacityRefusal, ForecastGap, Job, Load, Planner, Price, Refusal,
}
import random { Rng }

// The most times longer that it may take. It's usually under 5, so there's room for a busy machine.
const slowdown_limit = 25

// A refusal may take about twice as long as accepting a job, and the rest is for a busy machine.
const refusal_limit = 3

fn main() {
  for seed in 0..24 { random_site(u64(seed)) }
  tight_queue()
  creeping_jobs()
  for seed in 0..40 { squeezed_depot(u64(seed)) }
  hopeless_jobs()
  hopeless_capacities()
  refused_taxi()
  refused_by_a_queue()
  for seed in 0..24 { random_refusals(u64(seed)) }
}

// Each job is due a slot after its place in the queue, so it can only move once the next one has.
fn tight_queue() {
  rising = List.filled_by(401, slot => Price(slot))
  var planner = Planner.new(1, rising)
  for place in 0..400 {
    planner.submit(Job { name: "job {place}", duration: 1, deadline: place + 2 })
  }

  check_forecast("a tight queue, as prices turn to falling", planner, rising, rising.reversed())
  check_changes("a tight queue", planner, rising, Job { name: "job 0", duration: 2, deadline: 2 })
  check_capacities("a tight queue", planner, rising)
}

// The batch fills all but a minute of the week around the kiln. So each can only move by a minute,
// which lets the other move by one more.
fn creeping_jobs() {
  first = List.filled_by(10_080, slot => Price(if 1500 <= slot < 2940 { 1000 } else { 2000 }))
  daily = List.filled_by(10_080, slot => {
    (day, minute) = (slot / 1440, slot % 1440)
    Price(1000 + 2 * min(minute, 1440 - minute) - day)
  })

  var planner = Planner.new(14, first)
  planner.submit(Job { name: "kiln", duration: 1440, deadline: 10_080, load: 11, min_run: 1440 })
  planner.submit(Job {
    name: "batch",
    duration: 8639,
    deadline: 10_080,
    load: 7,
    interruption_penalty: 20_000,
  })

  micros = least_micros(planner, trial => {
    trial.update_forecast(0, daily)
    if trial.report().planned_cost > 131_017_160 { panic("the kiln and the batch cost too much") }
  })

  check_slowdown("the kiln and the batch: replanning", micros, planner, first, limit: 10)
}

// The supply is cut until the vans have to take turns. Their penalties then take many rounds to
// shed.
fn squeezed_depot(seed: u64) {
  var rng = random.new(seed)
  var planner = Planner.new(440, curve(edit rng, 96))
  for number in 0..40 {
    planner.submit(Job {
      name: "van {number}",
      duration: 16 + rng.below(48),
      deadline: 96 - rng.below(16),
      load: if number % 2 == 0 { 7 } else { 11 },
      interruption_penalty: 1_000_000,
    })
  }

  while Load.of(planner.capacity * 9 / 10) is some(lower) {
    planner.set_capacity(lower) catch :no_room { return }
    check_settled("depot {seed}", planner)
  }
}

// Heavy jobs that are in no hurry don't have to be planned to see that the first slots are full.
fn hopeless_jobs() {
  prices = List.filled_by(672, slot => Price(-slot))
  var planner = Planner.new(60, prices)
  planner.submit(Job { name: "kiln", duration: 5, deadline: 5, load: 59, min_run: 5 })
  _ = planner.begin_slot()
  for number in 0..100 {
    planner.submit(Job { name: "job {number}", duration: 30, deadline: 672, load: 3 })
  }

  too_heavy = Job { name: "too heavy", duration: 1, deadline: 5, load: 2 }
  check_quick_refusal("a job that's too heavy", planner, prices, trial => trial.submit(too_heavy))

  planner.submit(Job { name: "pump", duration: 3, deadline: 5 })
  too_long = Job { name: "too long", duration: 2, deadline: 4 }
  check_quick_refusal("a job that's too long", planner, prices, trial => trial.submit(too_long))
  check_quick_refusal("a hopeless amendment", planner, prices, trial => trial.amend("job 0", 1, 5))
}

// No job has to be planned to see that one is too heavy, or that together they're too much work.
fn hopeless_capacities() {
  prices = List.filled_by(672, slot => Price(-slot))
  var planner = Planner.new(60, prices)
  for number in 0..100 {
    planner.submit(Job { name: "job {number}", duration: 30, deadline: 600, load: 3 })
  }

  check_quick_refusal("a capacity of 14", planner, prices, trial => trial.set_capacity(14))
  planner.submit(Job { name: "kiln", duration: 1, deadline: 672, load: 50 })
  check_quick_refusal("a capacity of 49", planner, prices, trial => trial.set_capacity(49))
}

// The call has to get no_room in a tenth of the time of a forecast that changes nothing.
fn check_quick_refusal(
  title: Str,
  planner: Planner,
  prices: [Price],
  call: fn(edit Planner) fails Refusal | AmendRefusal | CapacityRefusal,
) {
  micros = least_micros(planner, trial => {
    call(edit trial) catch refusal {
      if refusal is Refusal.no_room | AmendRefusal.no_room | CapacityRefusal.no_room { return }
      fail refusal
    }

    panic("{title} was accepted")
  })

  if micros > micros_to_replan(planner, prices) / 10 { panic("{title} was slow to be refused") }
}

// No quick test shows that the taxi can't fit, and going by load plans all the vans before it.
fn refused_taxi() {
  var planner = Planner.new(11, List.filled_by(10_080, slot => Price(20_000 - slot)))
  for number in 0..10 {
    planner.submit(Job { name: "van {number}", duration: 480, deadline: 10_080, load: 11 })
  }

  planner.submit(Job { name: "car", duration: 120, deadline: 180, load: 7 })
  check_against_accepting("the taxi", planner, Job {
    name: "taxi",
    duration: 90,
    deadline: 180,
    load: 7,
  })
}

// Every way of making room gets as far as the last job before it gives up.
fn refused_by_a_queue() {
  var planner = Planner.new(3, List.filled_by(401, slot => Price(slot)))
  job = Job { name: "one more", duration: 1, deadline: 400, load: 2 }
  for number in 0..400 { planner.submit(Job { ..job, name: "job {number}" }) }
  check_against_accepting("a full queue", planner, job)
}

// A crowded site is offered copies of its last job, until it refuses one.
fn random_refusals(seed: u64) {
  var rng = random.new(seed)
  capacity = 1 + rng.below(4)
  jobs = crowded_jobs(edit rng, capacity)
  last = jobs.last() else panic("there are jobs")
  var planner = Planner.new(Load(u32(capacity)), curve(edit rng, last.deadline + 10))
  for job in jobs {
    planner.submit(job) catch :no_room {}
  }

  for number in 0..1000 {
    job = Job { ..last, name: "copy {number}" }
    planner.submit(job) catch :no_room {
      return check_against_accepting("site {seed}", planner, job)
    }
  }

  panic("site {seed} never refused a job")
}

// Times refusing a job, against accepting the same one with no deadline. The two alternate, since
// one slow spell of a busy machine can cover several short calls in a row.
fn check_against_accepting(title: Str, planner: Planner, job: Job) {
  var to_accept = Int.max_value(), to_refuse = Int.max_value()
  for _ in 0..4 {
    accepted =
      least_micros(planner, trial => trial.submit(Job { ..job, deadline: Int.max_value() }))
    refused = least_micros(planner, trial => {
      trial.submit(job) catch :no_room { return }
      panic("{title}: {job.name} was accepted")
    })

    to_accept = min(to_accept, accepted)
    to_refuse = min(to_refuse, refused)
  }

  if to_refuse > refusal_limit * to_accept { panic("{title}: a job was slow to be refused") }
}

// A crowded site, with any kind of job, whose prices change from one curve to others.
fn random_site(seed: u64) {
  var rng = random.new(seed)
  capacity = 1 + rng.below(4)
  var jobs = crowded_jobs(edit rng, capacity)
  slots = jobs.map(job => job.deadline).max() else panic("there are jobs")
  old_prices = curve(edit rng, slots)

  var planner = Planner.new(Load(u32(capacity)), old_prices)
  for job in jobs {
    planner.submit(job) catch :no_room {}
  }

  for _ in 0..4 {
    check_forecast("site {seed}", planner, old_prices, curve(edit rng, slots))
  }

  check_capacities("site {seed}", planner, old_prices)

  jobs.retain(job => planner.runs(job.name) is not none)
  for job in [jobs[0], jobs[jobs.size / 2], jobs[jobs.size - 1]] {
    check_changes("site {seed}", planner, old_prices, Job { ..job, duration: job.duration + 1 })
  }
}

// Jobs that fill the capacity one after another, each with only a few slots to spare.
fn crowded_jobs(edit rng: Rng, capacity: Int) -> List<Job> {
  (longest, heaviest, spare) = (1 + rng.below(3), 1 + rng.below(capacity), 1 + rng.below(4))
  var jobs = List<Job>(), work = 0
  for number in 0..300 {
    (duration, load) = (1 + rng.below(longest), 1 + rng.below(heaviest))
    work += duration * load
    jobs.push(Job {
      name: "job {number}",
      duration,
      deadline: work.ceil_div(capacity) + duration - 1 + spare,
      load: Load(u32(load)),
      min_run: 1 + rng.below(duration),
      interruption_penalty: rng.below(3) * 5,
    })
  }

  jobs
}

// Prices that rise or fall for a long stretch at a time, with or without noise.
fn curve(edit rng: Rng, slots: Int) -> List<Price> {
  (stretch, noise) = (slots.ceil_div(1 + rng.below(3)), 1 + 12 * rng.below(2))
  var prices = List<Price>(), level = 0, step = if rng.below(2) == 0 { 10 } else { -10 }
  for slot in 0..slots {
    if slot % stretch == 0 { step = -step }
    level += step
    prices.push(Price(level + rng.below(noise)))
  }

  prices
}

fn check_forecast(title: Str, planner: Planner, old_prices: [Price], new_prices: [Price]) {
  micros = micros_to_replan(planner, new_prices)
  check_slowdown("{title}: replanning", micros, planner, old_prices)

  var replanned = copy planner
  replanned.update_forecast(0, new_prices)
  check_settled(title, replanned)
}

// A call that ran out of rounds would leave moves for the next one to make.
fn check_settled(title: Str, planner: Planner) {
  var again = copy planner
  again.update_forecast(0, [])
  if again.report() != planner.report() { panic("{title}: one call didn't settle the plan") }
}

// Times amending one of the jobs to these terms, and canceling it.
fn check_changes(title: Str, planner: Planner, prices: [Price], terms: Job) {
  to_cancel = least_micros(planner, trial => trial.cancel(terms.name))
  to_amend = least_micros(planner, trial => {
    trial.amend(terms.name, terms.duration, terms.deadline) catch :no_room {}
  })

  check_slowdown("{title}: changing a job", max(to_cancel, to_amend), planner, prices)
}

// Times raising the capacity, and then lowering it again, which may be refused.
fn check_capacities(title: Str, planner: Planner, prices: [Price]) {
  var raised = copy planner
  raised.set_capacity(planner.capacity + 1)
  to_raise = least_micros(planner, trial => trial.set_capacity(raised.capacity))
  to_lower = least_micros(raised, trial => {
    trial.set_capacity(planner.capacity) catch :no_room {}
  })

  check_slowdown("{title}: changing the capacity", max(to_raise, to_lower), planner, prices)
}

// Compares a call's time with that of sending the planner the prices that it already has.
fn check_slowdown(
  title: Str,
  micros: Int,
  planner: Planner,
  prices: [Price],
  limit: Int = slowdown_limit,
) {
  slowdown = micros.ceil_div(max(micros_to_replan(planner, prices), 1))
  if slowdown > limit { panic("{title} took {slowdown} times as long") }
}

fn micros_to_replan(planner: Planner, prices: [Price]) -> Int {
  least_micros(planner, trial => trial.update_forecast(0, prices))
}

// The best of three tries, since the machine may pause during any one of them.
fn least_micros(
  planner: Planner,
  call: fn(
    edit Planner,
  ) fails Refusal | AmendRefusal | CancelRefusal | CapacityRefusal | ForecastGap,
) -> Int {
  var best = Int.max_value()
  for _ in 0..3 {
    var trial = copy planner
    start = Clock.monotonic()
    call(edit trial)
    best = min(best, (Clock.monotonic() - start).micros())
  }

  best
}
