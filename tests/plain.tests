// A plain, slow planner, written from SPEC.md, NOTES.md and the README's "How it plans". It calls
// none of the package's code, and finds a job's slots by trying every way to run it.

import offpeak { Cost, Job, Price }
import ../src/model

// A job, and a picture of its slots from 0 to the last one in which it runs.
pub data Entry { job: Job, picture: Text }

// The entries are in the order in which they were accepted.
pub data Plan { capacity: Int, now: Int, entries: List<Entry> }

pub type Order = urgency | greatest_load | least_time_to_spare

// A way to plan all the jobs again.
pub type Way = afresh(Order) | at_flat_prices(Order) | taking_turns

// How a plan was arrived at: it's the current one, or the first that fit, or a cheaper rival.
pub type Method = kept | for_room(Way) | for_less(Way)

pub data Choice { plan: Plan, method: Method }

// If the current plan can't be kept, the first of these that fits every job takes its place.
const ways_to_make_room: List<Way> = [
  :afresh(:urgency),
  :at_flat_prices(:urgency),
  :afresh(:greatest_load),
  :afresh(:least_time_to_spare),
  :at_flat_prices(:least_time_to_spare),
  :taking_turns,
]

// Each of these in turn replaces the plan so far, if it's strictly cheaper as it stands.
const rivals: List<Way> = [:afresh(:urgency), :afresh(:greatest_load), :at_flat_prices(:urgency)]

pub fn Plan.with_job(self, job: Job, prices: [Price]) -> Choice? {
  plan = Plan { ..self, entries: @entries + [Entry { job, picture: "" }] }
  plan.fit(@entries.size, prices)
}

// Gives one of the jobs new terms.
pub fn Plan.amended(self, index: Int, job: Job, prices: [Price]) -> Choice? {
  var plan = copy self
  plan.entries[index].job = job
  picture = @entries[index].picture
  if picture.count("#") == job.duration and picture.size <= job.deadline {
    return plan.at_prices(prices)
  }

  plan.entries[index].picture = @past_of(@entries[index])
  plan.fit(index, prices)
}

// Finds slots for one entry, which has none but those that have begun.
fn Plan.fit(self, index: Int, prices: [Price]) -> Choice? {
  var plan = copy self
  plan.entries[index].picture = @cheapest(index, prices) else return @making_room(prices)
  plan.at_prices(prices)
}

pub fn Plan.at_capacity(self, capacity: Int, prices: [Price]) -> Choice? {
  plan = Plan { ..self, capacity }
  if @is_within(capacity) { plan.at_prices(prices) } else { plan.making_room(prices) }
}

// Only the slots that haven't begun count.
pub fn Plan.is_within(self, capacity: Int) -> Bool {
  for slot in @now..(@entries.map(entry => entry.picture.size).max() else 0) {
    if @load_in(slot) > capacity { return false }
  }

  true
}

// What's left of the plan when a job is canceled, before any other job moves.
pub fn Plan.canceling(self, index: Int) -> Plan {
  var plan = copy self
  entry = @entries[index]
  picture = model.trimmed(@past_of(entry) + "#".repeat(@short_of_minimum(entry)))
  if picture.is_empty() {
    _ = plan.entries.remove(index)
  } else {
    plan.entries[index] = Entry { job: Job { ..entry.job, duration: picture.count("#") }, picture }
  }

  plan
}

// Plans again, starting from a plan that already fits every job.
pub fn Plan.at_prices(self, prices: [Price]) -> Choice {
  @against_rivals(Choice { plan: @improved(prices), method: :kept }, prices)
}

fn Plan.making_room(self, prices: [Price]) -> Choice? {
  for way in ways_to_make_room {
    plan = @planned(way, prices) else continue
    return @against_rivals(Choice { plan: plan.improved(prices), method: :for_room(way) }, prices)
  }

  none
}

fn Plan.against_rivals(self, first: Choice, prices: [Price]) -> Choice {
  var best = copy first
  for way in rivals {
    if @planned(way, prices) is some(plan) and plan.cost(prices) < best.plan.cost(prices) {
      best = Choice { plan: plan.improved(prices), method: :for_less(way) }
    }
  }

  best
}

fn Plan.planned(self, way: Way, prices: [Price]) -> Plan? {
  match way {
    :afresh(order) => @afresh(order, prices)
    :at_flat_prices(order) => @afresh(order, prices.map(_ => Price(0)))
    :taking_turns => @taking_turns(prices.size)
  }
}

// Each job in turn gets its cheapest slots in the capacity that remains.
fn Plan.afresh(self, order: Order, prices: [Price]) -> Plan? {
  var plan = copy self
  for edit entry in plan.entries {
    entry.picture = @past_of(entry) + "#".repeat(@owed_by(entry))
  }

  for index in @in_order(order, prices.size) {
    plan.entries[index].picture = try plan.cheapest(index, prices)
  }

  plan
}

// Fills the slots one at a time from `now`. Runs that must go on come first. Then each other job
// with work left gets the slot if its load still fits. They go by least time to spare, and then
// urgency, both as they stand at that slot.
fn Plan.taking_turns(self, forecast_end: Int) -> Plan? {
  var plan = copy self
  for edit entry in plan.entries { entry.picture = model.trimmed(@past_of(entry)) }

  for slot in @now..forecast_end {
    so_far = Plan { ..plan, now: slot }
    order = so_far.in_order(:least_time_to_spare, forecast_end)
    must_go_on = order.filter(index => so_far.owed_by(so_far.entries[index]) > 0)
    for index in must_go_on + order.filter(other => not must_go_on.has(other)) {
      entry = so_far.entries[index]
      if so_far.work_left(entry) > 0 and plan.load_in(slot) + entry.job.load <= @capacity {
        plan.entries[index].picture = so_far.past_of(entry) + "#"
      }
    }
  }

  if plan.entries.all(entry => entry.meets_its_terms()) { plan } else { none }
}

fn Entry.meets_its_terms(self) -> Bool {
  @picture.count("#") == @job.duration
    and @picture.size <= @job.deadline
    and model.run_lengths(@picture).all(length => length >= @job.min_run)
}

pub fn Plan.cost(self, prices: [Price]) -> Cost {
  @entries.sum(entry => model.cost_of(entry.job, entry.picture, prices))
}

pub fn Plan.load_in(self, slot: Int) -> Int { @entries.sum(entry => entry.load_in(slot)) }

fn Entry.load_in(self, slot: Int) -> Int {
  if @picture.get(slot) == '#' { @job.load } else { 0 }
}

// The earliest of the cheapest ways to finish one job, in the capacity that the others leave.
pub fn Plan.cheapest(self, index: Int, prices: [Price]) -> Text? {
  entry = @entries[index]
  has_room = List.filled_by(max(min(entry.job.deadline, prices.size), @now) - @now, at => {
    @load_in(@now + at) - entry.load_in(@now + at) + entry.job.load <= @capacity
  })

  ways = model.ways_to_finish(entry.job, @past_of(entry), has_room)
  model.trimmed(try ways.min_by(way => model.cost_of(entry.job, way, prices)))
}

// Offers each job its cheapest slots, round after round, until none gains by moving. It has no
// limit on rounds, since no site that's this small should reach the planner's.
fn Plan.improved(self, prices: [Price], round: Int = 1) -> Plan {
  var plan = copy self
  for index in @order_in(round) {
    var moved = copy plan
    moved.entries[index].picture = plan.cheapest(index, prices) else panic("the plan isn't valid")
    if moved.cost(prices) < plan.cost(prices) { plan = moved }
  }

  if plan == self { plan } else { plan.improved(prices, round + 1) }
}

// By urgency at first, and then from the last job to finish and from the first, in turn.
fn Plan.order_in(self, round: Int) -> List<Int> {
  order = @most_urgent_first()
  if round == 1 { return order }
  ends = Set.of(@entries.map(entry => entry.picture.size)).keys().sorted()
  sweep = if round % 2 == 0 { ends.reversed() } else { ends }
  sweep.flat_map(end => order.filter(index => @entries[index].picture.size == end))
}

fn Plan.in_order(self, order: Order, forecast_end: Int) -> List<Int> {
  match order {
    :urgency => @most_urgent_first()
    :greatest_load => @least_first(entry => -Int(entry.job.load))
    :least_time_to_spare => @least_first(entry => @time_to_spare(entry, forecast_end))
  }
}

// Ties go by urgency.
fn Plan.least_first(self, measure: fn(Entry) -> Int) -> List<Int> {
  amounts = @entries.map(measure)
  Set.of(amounts).keys().sorted().flat_map(amount => {
    @most_urgent_first().filter(index => amounts[index] == amount)
  })
}

fn Plan.time_to_spare(self, entry: Entry, forecast_end: Int) -> Int {
  var slots = 0
  for slot in @now..forecast_end {
    if slot < entry.job.deadline { slots += 1 }
  }

  slots - @work_left(entry)
}

fn Plan.most_urgent_first(self) -> List<Int> {
  var order = List<Int>()
  for index, entry in @entries {
    place = order.find_where(other => @is_more_urgent(entry, @entries[other])) else order.size
    order.insert(place, index)
  }

  order
}

fn Plan.is_more_urgent(self, a: Entry, b: Entry) -> Bool {
  a.job.deadline < b.job.deadline
    or (a.job.deadline == b.job.deadline and @work_left(a) > @work_left(b))
}

// How many more slots a running job has to stay on for, so that no run of it is short.
fn Plan.owed_by(self, entry: Entry) -> Int {
  if not @past_of(entry).ends_with("#") { return 0 }
  owed = @short_of_minimum(entry)
  if @work_left(entry) - owed < entry.job.min_run { @work_left(entry) } else { owed }
}

// How many more slots a run that's under way needs to reach its minimum.
pub fn Plan.short_of_minimum(self, entry: Entry) -> Int {
  past = @past_of(entry)
  if not past.ends_with("#") { return 0 }
  runs = model.run_lengths(past)
  max(entry.job.min_run - runs[runs.size - 1], 0)
}

fn Plan.work_left(self, entry: Entry) -> Int { entry.job.duration - @past_of(entry).count("#") }

fn Plan.past_of(self, entry: Entry) -> Text { entry.picture.first_bytes(@now).pad_end(@now, '.') }
