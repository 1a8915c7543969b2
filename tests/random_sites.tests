// Runs many random sites. A Site checks the rules after each call, so these tests only have to
// expect that their sites reach the cases that matter.

import offpeak { AmendRefusal, Job, Load, Price, SlotCount }
import ../src/model
import ./plain { Method }
import ./shape { Shape }
import ./site as sites { Event, Site, Stage }
import ./site_kinds { run_depot, run_site, run_squeezed_site, run_tight_site }

// The ways of planning that tight sites often need. The others have sites of their own.
const tight_methods: List<Method> = [
  :kept,
  :for_less(:afresh(:urgency)),
  :for_less(:afresh(:greatest_load)),
  :for_room(:afresh(:urgency)),
  :for_room(:at_flat_prices(:urgency)),
  :for_room(:afresh(:greatest_load)),
  :for_room(:afresh(:least_time_to_spare)),
  :for_room(:at_flat_prices(:least_time_to_spare)),
]

// Runs this many sites, with the seeds from 0 up, and returns all that happened at them.
fn events_at(count: Size, run: fn(u64) -> Site) -> List<Event> {
  var events = List<Event>()
  for seed in 0..count { events += run(u64(seed)).events }
  events
}

fn times(events: [Event], wanted: Event) -> Int { events.count(event => event == wanted) }

fn times_for_any_cause(events: [Event], method: Method) -> Int {
  events.count(event => event is :planned(_, used) and used == method)
}

test "the rules hold through any mix of jobs, forecasts and passing time" (seed: u64) {
  _ = run_site(Shape {}, seed)
}

test "the rules hold at any capacity" (capacity: Load, is_extreme: Bool, seed: u64) {
  _ = run_site(Shape { capacity, is_extreme }, seed)
}

test "the rules hold when jobs are changed" (capacity: Load, is_extreme: Bool, seed: u64) {
  _ = run_site(Shape { capacity, is_extreme, has_changes: true }, seed)
}

test "the rules hold when the capacity is changed" (capacity: Load, is_extreme: Bool, seed: u64) {
  _ = run_site(Shape { capacity, is_extreme, has_changes: true, has_new_capacities: true }, seed)
}

// A u8 picks one of the site's jobs, since a generated name would seldom be in use.
type Call =
  | submit(Job)
  | amend(u8, SlotCount, Int)
  | cancel(u8)
  | update_forecast(Int, List<Price>)
  | set_capacity(Load)
  | begin_slot
  | forget_finished

test "the rules hold whatever is passed" (capacity: Load, prices: List<Price>, calls: List<Call>) {
  var site = Site.new(capacity, prices)
  for call in calls {
    match call {
      :submit(job) => site.submit(job)
      :amend(pick, duration, deadline) => site.amend(site.name_of(pick), duration, deadline)
      :cancel(pick) => site.cancel(site.name_of(pick))
      :update_forecast(first_slot, new_prices) => site.update_forecast(first_slot, new_prices)
      :set_capacity(new_capacity) => site.set_capacity(new_capacity)
      :begin_slot => site.begin_slot()
      :forget_finished => site.forget_finished()
    }

    site.check_plan()
  }

  site.finish()
}

test "the rules hold with prices, loads and penalties at the ends of their types" {
  shape = Shape { capacity: u32.max_value(), is_extreme: true }
  var jobs = List<Job>()
  for seed in 0..100 {
    jobs += run_site(shape, u64(seed)).forgotten.map(machine => machine.job)
  }

  expect jobs.count(job => job.load == u32.max_value()) > 50
  expect jobs.count(job => job.deadline == Int.max_value()) > 50
  expect jobs.count(job => job.interruption_penalty == Int.max_value()) > 50
}

test "the rules hold for long jobs, over hundreds of slots" {
  set_time_limit(120s)
  site = run_site(Shape { capacity: each(1, 60), lookahead: 200, is_extreme: each(false, true) }, 1)
  expect site.forgotten.any(machine => machine.job.duration > 50)
}

test "the rules hold when long jobs are changed" {
  set_time_limit(120s)
  site = run_site(Shape { capacity: each(1, 60), lookahead: 200, has_changes: true }, 1)
  expect site.forgotten.any(machine => machine.job.duration > 50)
}

test "the rules hold when the capacity is changed under long jobs" {
  set_time_limit(120s)
  shape = Shape {
    capacity: each(1, 60),
    lookahead: 200,
    has_changes: true,
    has_new_capacities: true,
  }

  expect run_site(shape, 1).forgotten.any(machine => machine.job.duration > 50)
}

test "the rules hold at many busy sites, which accept and interrupt plenty of jobs" {
  set_time_limit(120s)
  var accepted = 0, interrupted = 0, names_reused = 0, events = List<Event>()
  for seed in 0..300 {
    site = run_site(Shape {}, u64(seed))
    accepted += site.forgotten.size
    interrupted += site.forgotten.count(machine => model.run_lengths(machine.history).size > 1)
    names_reused += site.forgotten.size - Set.of(site.forgotten.map(m => m.job.name)).size
    events += site.events
  }

  expect accepted > 2000 and interrupted > 300 and names_reused > 500
  for method in [
    Method.kept,
    :for_less(:afresh(:urgency)),
    :for_room(:afresh(:urgency)),
    :for_room(:at_flat_prices(:urgency)),
  ] {
    expect times_for_any_cause(events, method) >= 30
  }
}

test "the rules hold at many sites that change jobs at every stage, and give every refusal" {
  set_time_limit(120s)
  events = events_at(1000, seed => run_site(Shape { has_changes: true }, seed))
  for stage in Stage.all {
    expect times(events, :canceled(stage)) >= 30
    if stage != :finished { expect times(events, :amended(stage)) >= 30 }
  }

  for refusal in AmendRefusal.all { expect times(events, :amendment_refused(refusal)) >= 30 }
}

test "the rules hold at many sites that change their jobs and their capacity" {
  set_time_limit(120s)
  shape = Shape { has_changes: true, has_new_capacities: true }
  events = events_at(800, seed => run_site(shape, seed))
  expect times(events, :capacity_refused) >= 30
  for method in [Method.kept, :for_less(:afresh(:urgency)), :for_room(:afresh(:urgency))] {
    expect times(events, :planned(:capacity, method)) >= 30
  }
}

test "the rules hold at many sites with high penalties, where flat prices often cost less" {
  set_time_limit(120s)
  shape = Shape { penalty_step: 1000, has_changes: true, has_new_capacities: true }
  events = events_at(600, seed => run_site(shape, seed))
  method = Method.for_less(:at_flat_prices(:urgency))
  expect times_for_any_cause(events, method) >= 30
  expect events.has(:planned(:amendment, method)) and events.has(:planned(:capacity, method))
}

test "the rules hold at many tight sites, which need every way of planning" {
  set_time_limit(120s)
  events = events_at(2000, seed => run_tight_site(seed))
  for method in tight_methods { expect times_for_any_cause(events, method) >= 30 }
}

test "the rules hold at many tight sites, whose amendments need every way of planning" {
  set_time_limit(120s)
  events = events_at(3000, seed => run_tight_site(seed, by_amending: true))
  for method in tight_methods { expect times(events, :planned(:amendment, method)) >= 30 }
}

test "the rules hold at many tight sites, whose capacities need every way of planning" {
  set_time_limit(120s)
  events = events_at(2000, run_squeezed_site)
  for method in tight_methods { expect times(events, :planned(:capacity, method)) >= 30 }
}

test "the rules hold at many depots, whose jobs often have to take turns" {
  set_time_limit(120s)
  events = events_at(500, run_depot)
  method = Method.for_room(:taking_turns)
  expect times_for_any_cause(events, method) >= 200
  expect times(events, :planned(:amendment, method)) >= 30
  expect times(events, :planned(:capacity, method)) >= 30
}
