// A plain, slow planner, written from SPEC.md, NOTES.md and the README's "How it plans". It calls
// none of the package's code, and finds a job's slots by trying every way to run it.

import offpeak { Cost, Job, Price }
import ../src/model

// A job, and a picture of its slots from 0 to the last one in which it runs.
pub data Entry { job: Job, picture: Text }

// The entries are in the order in which they were accepted.
pub data Plan { capacity: Int, now: Int, entries: List<Entry> }

// How a plan was arrived at.
pub type Method =
  | kept
  | afresh_for_less
  | afresh_for_room
  | packed_for_room
  | heaviest_for_less
  | heaviest_for_room
  | tightest_first
  | packed_tightest_first
  | taking_turns
  | packed_for_less

pub fn Plan.with_job(self, job: Job, prices: [Price]) -> (Plan, Method)? {
  plan = Plan { ..self, entries: @entries + [Entry { job, picture: "" }] }
  plan.fit(@entries.size, prices)
}

// Gives one of the jobs new terms.
pub fn Plan.amended(self, index: Int, job: Job, prices: [Price]) -> (Plan, Method)? {
  var plan = copy self
  plan.entries[index].job = job
  picture = @entries[index].picture
  if picture.count("#") == job.duration and picture.size <= job.deadline {
    return plan.at_prices(prices)
  }

  plan.entries[index].picture = @past_of(@entries[index])
  plan.fit(index, prices)
}

// Finds slots for one entry, which has none but those that have begun.
fn Plan.fit(self, index: Int, prices: [Price]) -> (Plan, Method)? {
  var plan = copy self
  plan.entries[index].picture = @cheapest(index, prices) else return @making_room(prices)
  plan.at_prices(prices)
}

// "If the current plan is within the new capacity, plan again as for a forecast. Otherwise plan the
// jobs afresh within it, in the ways that make room for a new job."
pub fn Plan.at_capacity(self, capacity: Int, prices: [Price]) -> (Plan, Method)? {
  plan = Plan { ..self, capacity }
  if @is_within(capacity) { plan.at_prices(prices) } else { plan.making_room(prices) }
}

// Only the slots that haven't begun count.
pub fn Plan.is_within(self, capacity: Int) -> Bool {
  for slot in @now..(@entries.map(entry => entry.picture.size).max() else 0) {
    if @load_in(slot) > capacity { return false }
  }

  true
}

fn Plan.making_room(self, prices: [Price]) -> (Plan, Method)? {
  @or_packed(try @any_room(prices), prices)
}

fn Plan.any_room(self, prices: [Price]) -> (Plan, Method)? {
  if @room_by_urgency(prices) is some(usual) { return @or_heaviest_first(usual, prices) }
  if @heaviest_first(prices) is some(fresh) { return (fresh, :heaviest_for_room) }

  order = @least_first(entry => @time_to_spare(entry, prices.size))
  if @in_order(order, prices) is some(fresh) { return (fresh, :tightest_first) }
  if @in_order(order, prices.map(_ => Price(0))) is some(packed) {
    return (packed.settled(prices), :packed_tightest_first)
  }

  filled = try @slot_by_slot(prices.size)
  (filled.settled(prices), :taking_turns)
}

// "Fill the slots one at a time from `now`. Runs that must go on come first. Then each other job
// with work left gets the slot if its load still fits. They go by least time to spare, and then
// urgency, both as they stand at that slot."
fn Plan.slot_by_slot(self, forecast_end: Int) -> Plan? {
  var plan = copy self
  for edit entry in plan.entries { entry.picture = model.trimmed(@past_of(entry)) }

  for slot in @now..forecast_end {
    so_far = Plan { ..plan, now: slot }
    order = so_far.least_first(entry => so_far.time_to_spare(entry, forecast_end))
    must_go_on = order.filter(index => so_far.owed_by(so_far.entries[index]) > 0)
    for index in must_go_on + order.filter(other => not must_go_on.has(other)) {
      entry = so_far.entries[index]
      if so_far.work_left(entry) > 0 and plan.load_in(slot) + entry.job.load <= @capacity {
        plan.entries[index].picture = so_far.past_of(entry) + "#"
      }
    }
  }

  if plan.entries.all(entry => entry.meets_its_terms()) { plan } else { none }
}

fn Entry.meets_its_terms(self) -> Bool {
  @picture.count("#") == @job.duration
    and @picture.size <= @job.deadline
    and model.run_lengths(@picture).all(length => length >= @job.min_run)
}

pub fn Plan.at_prices(self, prices: [Price]) -> (Plan, Method) {
  @or_packed(@or_heaviest_first(@kept_or_by_urgency(prices), prices), prices)
}

// What's left of the plan when a job is canceled, before any other job moves.
pub fn Plan.canceling(self, index: Int) -> Plan {
  var plan = copy self
  entry = @entries[index]
  picture = model.trimmed(@past_of(entry) + "#".repeat(@short_of_minimum(entry)))
  if picture.is_empty() {
    _ = plan.entries.remove(index)
  } else {
    plan.entries[index] = Entry { job: Job { ..entry.job, duration: picture.count("#") }, picture }
  }

  plan
}

fn Plan.room_by_urgency(self, prices: [Price]) -> (Plan, Method)? {
  if @by_the_spec(prices) is some(fresh) { return (fresh, :afresh_for_room) }
  packed = try @by_the_spec(prices.map(_ => Price(0)))
  (packed.settled(prices), :packed_for_room)
}

fn Plan.kept_or_by_urgency(self, prices: [Price]) -> (Plan, Method) {
  kept = @settled(prices)
  if @by_the_spec(prices) is some(fresh) and fresh.cost(prices) < kept.cost(prices) {
    return (fresh, :afresh_for_less)
  }

  (kept, :kept)
}

fn Plan.or_heaviest_first(self, usual: (Plan, Method), prices: [Price]) -> (Plan, Method) {
  if @heaviest_first(prices) is some(fresh) and fresh.cost(prices) < usual.0.cost(prices) {
    return (fresh, :heaviest_for_less)
  }

  usual
}

// "Also plan afresh by urgency at flat prices. If that fits every job and, as it stands, is
// strictly cheaper at the real prices than the plan that would otherwise be kept, improve it, and
// take it."
fn Plan.or_packed(self, usual: (Plan, Method), prices: [Price]) -> (Plan, Method) {
  packed = @by_the_spec(prices.map(_ => Price(0))) else return usual
  if packed.cost(prices) >= usual.0.cost(prices) { return usual }
  (packed.settled(prices), :packed_for_less)
}

fn Plan.heaviest_first(self, prices: [Price]) -> Plan? {
  @in_order(@least_first(entry => -Int(entry.job.load)), prices)
}

pub fn Plan.cost(self, prices: [Price]) -> Cost {
  @entries.sum(entry => model.cost_of(entry.job, entry.picture, prices))
}

pub fn Plan.load_in(self, slot: Int) -> Int { @entries.sum(entry => entry.load_in(slot)) }

fn Entry.load_in(self, slot: Int) -> Int {
  if @picture.get(slot) == '#' { @job.load } else { 0 }
}

// The earliest of the cheapest ways to finish one job, in the capacity that the others leave.
pub fn Plan.cheapest(self, index: Int, prices: [Price]) -> Text? {
  entry = @entries[index]
  has_room = List.filled_by(max(min(entry.job.deadline, prices.size), @now) - @now, at => {
    @load_in(@now + at) - entry.load_in(@now + at) + entry.job.load <= @capacity
  })

  ways = model.ways_to_finish(entry.job, @past_of(entry), has_room)
  model.trimmed(try ways.min_by(way => model.cost_of(entry.job, way, prices)))
}

// "Taking jobs in order of urgency, the package finds each one's cheapest slots in the remaining
// capacity."
fn Plan.by_the_spec(self, prices: [Price]) -> Plan? { @in_order(@most_urgent_first(), prices) }

fn Plan.in_order(self, order: [Int], prices: [Price]) -> Plan? {
  var plan = copy self
  for edit entry in plan.entries {
    entry.picture = @past_of(entry) + "#".repeat(@owed_by(entry))
  }

  for index in order {
    plan.entries[index].picture = try plan.cheapest(index, prices)
  }

  plan
}

// Offers each job its cheapest slots, round after round, until none gains by moving. It has no
// limit on rounds, since no site that's this small should reach the planner's.
fn Plan.settled(self, prices: [Price], round: Int = 1) -> Plan {
  var plan = copy self
  for index in @order_in(round) {
    var moved = copy plan
    moved.entries[index].picture = plan.cheapest(index, prices) else panic("the plan isn't valid")
    if moved.cost(prices) < plan.cost(prices) { plan = moved }
  }

  if plan == self { plan } else { plan.settled(prices, round + 1) }
}

// By urgency at first, and then from the last job to finish and from the first, in turn.
fn Plan.order_in(self, round: Int) -> List<Int> {
  order = @most_urgent_first()
  if round == 1 { return order }
  ends = Set.of(@entries.map(entry => entry.picture.size)).keys().sorted()
  sweep = if round % 2 == 0 { ends.reversed() } else { ends }
  sweep.flat_map(end => order.filter(index => @entries[index].picture.size == end))
}

// Ties go by urgency.
fn Plan.least_first(self, measure: fn(Entry) -> Int) -> List<Int> {
  amounts = @entries.map(measure)
  Set.of(amounts).keys().sorted().flat_map(amount => {
    @most_urgent_first().filter(index => amounts[index] == amount)
  })
}

fn Plan.time_to_spare(self, entry: Entry, forecast_end: Int) -> Int {
  var slots = 0
  for slot in @now..forecast_end {
    if slot < entry.job.deadline { slots += 1 }
  }

  slots - @work_left(entry)
}

fn Plan.most_urgent_first(self) -> List<Int> {
  var order = List<Int>()
  for index, entry in @entries {
    place = order.find_where(other => @is_more_urgent(entry, @entries[other])) else order.size
    order.insert(place, index)
  }

  order
}

fn Plan.is_more_urgent(self, a: Entry, b: Entry) -> Bool {
  a.job.deadline < b.job.deadline
    or (a.job.deadline == b.job.deadline and @work_left(a) > @work_left(b))
}

// How many more slots a running job has to stay on for, so that no run of it is short.
fn Plan.owed_by(self, entry: Entry) -> Int {
  if not @past_of(entry).ends_with("#") { return 0 }
  owed = @short_of_minimum(entry)
  if @work_left(entry) - owed < entry.job.min_run { @work_left(entry) } else { owed }
}

// How many more slots a run that's under way needs to reach its minimum.
pub fn Plan.short_of_minimum(self, entry: Entry) -> Int {
  past = @past_of(entry)
  if not past.ends_with("#") { return 0 }
  runs = model.run_lengths(past)
  max(entry.job.min_run - runs[runs.size - 1], 0)
}

fn Plan.work_left(self, entry: Entry) -> Int { entry.job.duration - @past_of(entry).count("#") }

fn Plan.past_of(self, entry: Entry) -> Text { entry.picture.first_bytes(@now).pad_end(@now, '.') }
