// Defers flexible jobs into the cheapest slots of a changing forecast, within deadlines, minimum
// run lengths and a shared capacity.
//
// Time is counted in slots from 0, and the caller chooses how long a slot is. The planner reads no
// clock and controls nothing itself.

pub module

// A panic would leave machines running with nothing to stop them. So every guard is proved, and
// each call claims that it ends and never panics, apart from an overflow that no machine can reach.
must only panic explicitly

import ./src/booking as bookings { Booking }
import ./src/draft { Draft, can_replace, is_within, total_cost, total_load }
import ./src/effort
import ./src/job as jobs
import ./src/planning
import ./src/report as reports

pub type Job = jobs.Job
pub type SlotCount = jobs.SlotCount
pub type Penalty = jobs.Penalty
pub type Price = jobs.Price
pub type Load = jobs.Load
pub type Cost = jobs.Cost
pub type Report = reports.Report
pub type Run = bookings.Run

// What to do, as a slot begins, with the job of that name.
pub type Command = start(Text) | stop(Text)

// Why a job wasn't accepted. If several reasons apply, it's the first.
pub type Refusal =
  | name_in_use
  | shorter_than_min_run
  | over_capacity
  | deadline_too_soon
  | forecast_too_short
  | no_room

Refusal is Shown {
  fn text(self) -> Text {
    match self {
      :name_in_use => "the planner already holds a job with that name"
      :shorter_than_min_run => "the job's duration is less than its minimum run"
      :over_capacity => "the job's load is more than the whole capacity"
      :deadline_too_soon => "the job would miss its deadline even if it started now"
      :forecast_too_short => "the job would outlast the forecast even if it started now"
      :no_room => "no room was found for the job beside those that were already accepted"
    }
  }
}

// Why a job wasn't amended. If several reasons apply, it's the first. A job that's heavier than the
// capacity gets no_room, since adding a case would stop programs that list these from building.
pub type AmendRefusal =
  | unknown_job
  | already_finished
  | shorter_than_min_run
  | too_late_to_shorten
  | deadline_too_soon
  | forecast_too_short
  | no_room

AmendRefusal is Shown {
  fn text(self) -> Text {
    match self {
      :unknown_job => CancelRefusal.unknown_job.text()
      :already_finished => "the job has already had its last stop"
      :shorter_than_min_run => Refusal.shorter_than_min_run.text()
      :too_late_to_shorten =>
        "that duration would undo work, or make a run shorter than its minimum"
      :deadline_too_soon => "the work that's left would miss the deadline even if it started now"
      :forecast_too_short =>
        "the work that's left would outlast the forecast even if it started now"
      :no_room => "no room was found for the work that's left beside the other jobs"
    }
  }
}

// Why a job wasn't canceled.
pub type CancelRefusal = | unknown_job

CancelRefusal is Shown {
  fn text(self) -> Text { "the planner holds no job with that name" }
}

// Why the capacity wasn't changed.
pub type CapacityRefusal = | no_room

CapacityRefusal is Shown {
  fn text(self) -> Text {
    "no room was found within that capacity for the jobs that were accepted"
  }
}

// A forecast began too late, and would have left slots without a price.
pub data ForecastGap { first_unpriced_slot: Int }

ForecastGap is Shown {
  fn text(self) -> Text {
    "the forecast has to begin no later than slot {@first_unpriced_slot}"
  }
}

pub type Planner {
  // What the jobs may draw in each slot from now on.
  pub readonly capacity: Load,
  // The first slot that hasn't begun. It and all later ones can still be planned.
  pub readonly now: Size,
  // A price for each slot from 0, including the past.
  prices: List<Price>,
  // What was drawn in each slot that has begun. It outlasts the jobs, which may be forgotten.
  past_loads: List<u32>,
  // The accepted jobs, oldest first.
  bookings: List<Booking>,
}
  claim @past_loads.size == @now <= @prices.size
  // The planned load never exceeds the capacity.
  claim is_within(@bookings, @capacity, @now)
  // Every job gets its whole duration, in slots that have a price. Booking's own claims add that
  // those are before the deadline, and that no run is short.
  claim every booking in @bookings {
    booking.is_complete() and booking.accepted_at <= @now and booking.end() <= @prices.size
  }
  claim every j, booking in @bookings {
    every i in 0..j { @bookings[i].job.name != booking.job.name }
  }
  // No call changes the price or the load of a slot that has begun.
  claim every pub method { @has_past_of(old self) }
  claim every pub method except [set_capacity] { @capacity == old @capacity }
  // No call changes a job's past, or changes or drops a job unless it's asked to.
  claim every pub method except [forget_finished] { ran_alike(@bookings, old @bookings, old @now) }
  claim every pub method except [amend, cancel, forget_finished] { @has_jobs_of(old self) }
  // Whatever the prices, no call plans any job more often than README.md says.
  claim every pub method { effort.plans_each_job_at_most(133) }
  claim every pub method { effort.plans_each_job_at_most(32) or effort.tries_turns() }

// Makes a planner with no jobs. `prices` is the first forecast, which begins at slot 0.
pub fn Planner.new(capacity: Load, prices: [Price]) -> Planner {
  claim never panics
  claim terminates
  claim result.capacity == capacity and result.prices == prices
  claim result.now == 0 and result.bookings.is_empty()

  Planner { capacity, now: 0, prices, past_loads: [], bookings: [] }
}

// Accepts a job and plans it, which may move others. A refusal changes nothing.
pub fn Planner.submit(edit self, job: Job) fails Refusal {
  claim never panics except [jobs.cost_overflow]
  claim terminates
  claim if fails { identical(self, old self) }
  claim if succeeds {
    @bookings.size == old @bookings.size + 1
      and @bookings.last() is some(booking)
      and booking.job == job
      and booking.accepted_at == @now
  }

  claim @now == old @now and @prices == old @prices
  claim if succeeds { @is_settled() or effort.uses_every_round() }
  claim if succeeds {
    planning.is_as_cheap_as_afresh(@bookings, (old self).draft_with(job), @prices)
  }

  // A job with a new name is accepted if there's any way to fit it around the plan.
  spec is_new = (old @bookings).all(booking => booking.job.name != job.name)
  claim every booking: Booking {
    if is_new and booking.job == job and (old self).has_room_for(booking) { succeeds }
  }

  // A refusal's reason is true.
  claim if fails :name_in_use { not is_new }
  claim if fails :shorter_than_min_run { job.duration < job.min_run }
  claim if fails :over_capacity { job.load > @capacity }
  claim if fails :deadline_too_soon { @now + job.duration > job.deadline }
  claim if fails :forecast_too_short { @now + job.duration > @prices.size }

  // With the claim on accepting, this says that the job doesn't fit around the plan.
  claim if fails :no_room { is_new }
  claim if fails :no_room {
    not planning.fits_afresh_or_in_turns((old self).draft_with(job), @prices)
  }

  if @index_of(job.name) is not none { fail :name_in_use }
  if job.duration < job.min_run { fail :shorter_than_min_run }
  if job.load > @capacity { fail :over_capacity }
  if job.deadline < @now or job.deadline - @now < job.duration { fail :deadline_too_soon }
  if @prices.size - @now < job.duration { fail :forecast_too_short }

  plan = planning.admitted(@draft_with(job), @bookings.size, @prices) else fail :no_room
  @bookings = plan.bookings
}

// The current plan, and one more job that has no slots yet.
fn Planner.draft_with(self, job: Job) -> Draft {
  require job.min_run <= job.duration and @now + job.duration <= min(job.deadline, @prices.size)

  Draft.new(@bookings + [Booking.new(job, @now)], @capacity, @now, @prices.size)
}

// Gives a job a new duration and deadline, and plans again, which may move others. The duration is
// the total, including the work that's done. A refusal changes nothing.
pub fn Planner.amend(edit self, name: Str, duration: SlotCount, deadline: Int) fails AmendRefusal {
  claim never panics except [jobs.cost_overflow]
  claim terminates
  claim if fails { identical(self, old self) }
  claim identical(self, Planner { ..old self, bookings: @bookings })

  // The job gets the new terms, and every other keeps its own. None loses its place or its past.
  claim if succeeds { @amends(old self, name, duration, deadline) }
  claim if succeeds { @is_settled() or effort.uses_every_round() }

  // Cost and no_room are measured against planning afresh, as they are for a new job.
  spec found = (old self).index_of(name)
  claim if found is some(at) and (succeeds or fails :no_room) {
    changed =
      (old @bookings).with_item_at(at, (old @bookings)[at].amended(duration, deadline, @now))
    old_plan = Draft.new(changed, @capacity, @now, @prices.size)
    if succeeds {
      planning.is_as_cheap_as_afresh(@bookings, old_plan, @prices)
    } else {
      not planning.fits_afresh_or_in_turns(old_plan, @prices)
    }
  }

  // An unfinished job gets its new terms if there's any way to fit them around the plan.
  claim every moved: Booking {
    if found is some(at) and (old self).can_amend_to(at, moved, duration, deadline) { succeeds }
  } by {
    if found is some(at) { bookings.is_in_time_for((old @bookings)[at], moved, @now) }
  }

  // Only giving an unfinished job a later deadline is never refused, and never costs more.
  claim if found is some(at)
      and not (old @bookings)[at].has_had_last_stop(@now)
      and duration == (old @bookings)[at].job.duration
      and deadline >= (old @bookings)[at].job.deadline {
    succeeds and total_cost(@bookings, @prices) <= total_cost(old @bookings, @prices)
  } by {
    if found is some(at) {
      bookings.is_in_time_for((old @bookings)[at], (old @bookings)[at], @now)
    }
  }

  // A refusal's reason is true.
  claim (fails :unknown_job) == (found is none)
  claim (fails :already_finished)
    == (found is some(at) and (old @bookings)[at].has_had_last_stop(@now))
  claim if fails :shorter_than_min_run {
    found is some(at) and duration < @bookings[at].job.min_run
  }

  claim if fails :too_late_to_shorten {
    found is some(at) and not @bookings[at].can_last(duration, @now)
  }

  claim if fails :deadline_too_soon {
    found is some(at) and @now + duration - @bookings[at].exact_work_done(@now) > deadline
  }

  claim if fails :forecast_too_short {
    found is some(at) and @now + duration - @bookings[at].exact_work_done(@now) > @prices.size
  }

  index = @index_of(name) else fail :unknown_job
  booking = @bookings[index]
  if booking.is_finished(@now) { fail :already_finished }
  if duration < booking.job.min_run { fail :shorter_than_min_run }
  if booking.is_too_late_for(duration, @now) { fail :too_late_to_shorten }

  left = duration - booking.work_done(@now)
  if deadline < @now or deadline - @now < left { fail :deadline_too_soon }
  if @prices.size - @now < left { fail :forecast_too_short }

  var amended = copy @bookings
  amended[index] = booking.amended(duration, deadline, @now)
  current = Draft.new(amended, @capacity, @now, @prices.size)
  plan = planning.admitted(current, index, @prices) else fail :no_room
  @bookings = plan.bookings
}

// Calls a job off, and plans the others again. A job that has never started is dropped. Any other
// stops as soon as its minimum run allows, and its duration becomes what it will have run.
// Canceling a finished job changes nothing.
pub fn Planner.cancel(edit self, name: Str) fails CancelRefusal {
  claim never panics except [jobs.cost_overflow]
  claim terminates
  claim if fails { identical(self, old self) }
  claim identical(self, Planner { ..old self, bookings: @bookings })

  // It's never refused for a job that the planner holds.
  claim fails == (old @bookings).all(booking => booking.job.name != name)

  spec found = (old self).index_of(name)
  claim if found is some(at) and (old @bookings)[at].has_had_last_stop(@now) {
    identical(self, old self)
  }

  // Just the work that remains is planned, and for no more than it cost in the old plan.
  claim if found is some(at) and not (old @bookings)[at].has_had_last_stop(@now) {
    old_plan = (old self).draft_canceling(at)
    @bookings.size == old_plan.bookings.size
      and (every i, booking in @bookings { booking.has_past_of(old_plan.bookings[i], @now) })
      and total_cost(@bookings, @prices) <= total_cost(old_plan.bookings, @prices)
      and (@is_settled() or effort.uses_every_round())
      and planning.is_as_cheap_as_afresh(@bookings, old_plan, @prices)
  }

  // Every other job is still there, with the terms that it had.
  claim every other in old @bookings {
    other.job.name == name or any booking in @bookings { booking.has_past_of(other, @now) }
  }

  index = @index_of(name) else fail :unknown_job
  if @bookings[index].is_finished(@now) { return }

  remaining = @draft_canceling(index)
  plan = planning.revised(remaining, @prices)
  prove ran_alike(plan.bookings, remaining.bookings, @now)
  @bookings = plan.bookings
}

// The current plan, less all that one job can give up.
fn Planner.draft_canceling(self, index: Size) -> Draft {
  require index < @bookings.size and not @bookings[index].is_finished(@now)
  claim result.capacity == @capacity and result.now == @now and result.horizon() == @prices.size
  claim ran_alike(result.bookings, @bookings, @now)
  claim if @bookings[index].exact_work_done(@now) == 0 {
    result.bookings == @bookings.without(index)
  } else {
    result.bookings.get(index) is some(booking)
      and result.bookings == @bookings.with_item_at(index, booking)
      and booking.cancels(@bookings[index], @now)
  }

  var remaining = copy @bookings
  if @bookings[index].canceled(@now) is some(stopped) {
    remaining[index] = stopped
  } else {
    _ = remaining.remove(index)
  }

  Draft.new(remaining, @capacity, @now, @prices.size)
}

// Takes new prices for the slots from first_slot on, and plans again. Prices for slots that have
// begun are ignored, and a slot that this forecast leaves out keeps the price that it had.
pub fn Planner.update_forecast(edit self, first_slot: Int, prices: [Price]) fails ForecastGap {
  claim never panics except [jobs.cost_overflow]
  claim terminates
  claim fails == (first_slot > old @prices.size)
  claim if fails { identical(self, old self) }
  claim @now == old @now and @bookings.size == old @bookings.size
  claim if succeeds {
    @prices.size == max(old @prices.size, first_slot + prices.size)
      and every slot in @now..@prices.size {
        @prices[slot] == (prices.get(slot - first_slot) else (old @prices)[slot])
      }
  }

  // At the new prices, the new plan costs no more than the old one.
  claim total_cost(@bookings, @prices) <= total_cost(old @bookings, @prices)
  claim if succeeds { @is_settled() or effort.uses_every_round() }
  claim if succeeds {
    old_plan = Draft.new(old @bookings, @capacity, @now, @prices.size)
    planning.is_as_cheap_as_afresh(@bookings, old_plan, @prices)
  }

  if first_slot > @prices.size { fail ForecastGap { first_unpriced_slot: @prices.size } }

  end = first_slot + prices.size
  @prices.grow_to(max(end, @prices.size), 0)
  for slot in max(first_slot, @now)..end { @prices[slot] = prices[slot - first_slot] }

  current = Draft.new(@bookings, @capacity, @now, @prices.size)
  @bookings = planning.revised(current, @prices).bookings
}

// Sets the capacity from the slot `now` on, and plans again. A lower one is refused if no way is
// found to keep every job's deadline and minimum run within it. A refusal changes nothing.
pub fn Planner.set_capacity(edit self, capacity: Load) fails CapacityRefusal {
  claim never panics except [jobs.cost_overflow]
  claim terminates
  claim if fails { identical(self, old self) }
  claim identical(self, Planner { ..old self, capacity: @capacity, bookings: @bookings })
  claim @bookings.size == old @bookings.size
  claim if succeeds {
    @capacity == capacity and (@is_settled() or effort.uses_every_round())
  }

  // Once the capacity has changed, no slot from then on is planned to draw more than the new one.
  claim every slot: Int {
    if succeeds and slot >= @now { @exact_load(slot) <= capacity }
  }

  // A higher capacity, or any that the plan is within, is never refused and never costs more.
  claim if capacity >= old @capacity or is_within(old @bookings, capacity, @now) {
    succeeds and total_cost(@bookings, @prices) <= total_cost(old @bookings, @prices)
  }

  // Cost and no_room are measured against planning afresh, as they are for a new job. There's
  // nothing to start from only if the work that can't be moved is itself over the capacity.
  spec old_plan = Draft.new(old @bookings, old @capacity, old @now, old @prices.size)
  spec start = old_plan.with_capacity(capacity) else old_plan.committed(capacity)
  claim if succeeds {
    start is some(from) and planning.is_as_cheap_as_afresh(@bookings, from, @prices)
  }

  claim if fails and start is some(from) { not planning.fits_afresh_or_in_turns(from, @prices) }

  current = Draft.new(@bookings, @capacity, @now, @prices.size)
  plan = planning.revised_for_capacity(current, capacity, @prices) else fail :no_room
  @capacity = capacity
  @bookings = plan.bookings
}

// Begins the slot `now`, which fixes what runs in it, and returns the commands to carry out. The
// stops come first, so no start takes the load over the capacity, even between commands.
pub fn Planner.begin_slot(edit self) -> List<Command> {
  claim never panics
  claim terminates
  spec slot = old @now
  claim @now == slot + 1 and @bookings == old @bookings
  claim every at: Int { @exact_load(at) == (old self).exact_load(at) }

  // The slot draws no more than the capacity that it begins with, and its load is then fixed.
  claim @exact_load(slot) <= @capacity

  // It makes up no price for a slot that can still be planned.
  claim (old @prices).is_prefix_of(@prices) and @prices.size == max(old @prices.size, @now)

  // A job is told to start or stop exactly when its plan says so.
  claim every name: Text {
    result.has(:start(name)) == (@is_on(name, slot) and not @is_on(name, slot - 1))
      and result.has(:stop(name)) == (@is_on(name, slot - 1) and not @is_on(name, slot))
  }

  claim every j, command in result {
    every i in 0..j {
      result[i] != command and not (result[i] is :start(_) and command is :stop(_))
    }
  }

  // Time goes on when the forecast runs out. No job has this slot, so its price is never charged.
  if @now == @prices.size { @prices.push(0) }

  stopping = @bookings.filter(booking => booking.runs_in(@now - 1) and not booking.runs_in(@now))
  starting = @bookings.filter(booking => booking.runs_in(@now) and not booking.runs_in(@now - 1))
  @past_loads.push(u32(@load_in(@now)))
  @now += 1
  stopping.map(booking => Command.stop(booking.job.name))
    + starting.map(booking => Command.start(booking.job.name))
}

// When a job has run and is planned to run, in order, or none if there's no job with that name.
pub fn Planner.runs(self, name: Str) -> List<Run>? {
  claim never panics
  claim terminates
  claim (result is none) == @bookings.all(booking => booking.job.name != name)
  claim every booking in @bookings {
    if booking.job.name == name {
      result is some(runs)
        and booking.has_runs(runs)
        and runs.sum(run => run.end - run.start) == booking.job.duration
    }
  }

  @bookings[try @index_of(name)].runs()
}

// What all the jobs draw, or drew, in a slot. The past includes jobs that have been forgotten.
pub fn Planner.load_in(self, slot: Int) -> Int {
  claim never panics
  claim terminates
  claim result == @exact_load(slot) and result >= 0
  claim if slot >= @now { result <= @capacity }

  if @past_loads.get(slot) is some(load) { return load }
  var total = 0
  for done, booking in @bookings {
    invariant 0 <= total == total_load(@bookings[..done], slot)

    total += booking.load_in(slot)
  }

  total
}

// The cost and saving of all the jobs that the planner holds, including finished ones.
pub fn Planner.report(self) -> Report {
  claim never panics except [jobs.cost_overflow]
  claim terminates
  claim reports.is_right(result, @bookings, @prices)

  reports.of(@bookings, @prices)
}

// The cost and saving of one job, or none if there's no job with that name.
pub fn Planner.report_for(self, name: Str) -> Report? {
  claim never panics except [jobs.cost_overflow]
  claim terminates
  claim (result is none) == @bookings.all(booking => booking.job.name != name)
  claim every booking in @bookings {
    if booking.job.name == name {
      result is some(report) and reports.is_right(report, [booking], @prices)
    }
  }

  reports.of([@bookings[try @index_of(name)]], @prices)
}

// Drops the jobs whose last stop has been issued, and returns the final report on them. That frees
// their names, and keeps a planner that runs for a long time from slowing down.
pub fn Planner.forget_finished(edit self) -> Report {
  claim never panics except [jobs.cost_overflow]
  claim terminates
  claim identical(self, Planner { ..old self, bookings: @bookings })
  claim @bookings == (old @bookings).filter(booking => not booking.has_had_last_stop(@now))
  claim reports.is_right(
    result,
    (old @bookings).filter(booking => booking.has_had_last_stop(@now)),
    @prices,
  )

  // It never drops a job that's running, or has yet to run, so no stop or start is lost.
  claim every name: Text {
    every slot: Int {
      if slot >= @now - 1 { @is_on(name, slot) == (old self).is_on(name, slot) }
    }
  }

  report = reports.of(@bookings.filter(booking => booking.is_finished(@now)), @prices)
  @bookings.retain(booking => not booking.is_finished(@now))
  report
}

// Finds the job with that name.
fn Planner.index_of(self, name: Str) -> Size? {
  claim (result is none) == @bookings.all(booking => booking.job.name != name)
  claim if result is some(index) { index < @bookings.size and @bookings[index].job.name == name }

  @bookings.find_where(booking => booking.job.name == name)
}

spec fn Planner.is_on(self, name: Str, slot: Int) -> Bool { has_job_in(@bookings, name, slot) }

spec fn has_job_in(plan: [Booking], name: Str, slot: Int) -> Bool {
  any booking in plan { booking.job.name == name and booking.runs_in(slot) }
}

// The booking does a whole job from now on, within the forecast and the capacity that's free.
spec fn Planner.has_room_for(self, booking: Booking) -> Bool {
  booking.accepted_at == @now
    and booking.is_complete()
    and booking.end() <= @prices.size
    and every slot: Int {
      if slot >= @now {
        total_load(@bookings, slot) + booking.load_in(slot) <= @capacity
      }
    }
}

// `moved` does an unfinished job on new terms, within the forecast and what the others leave free.
spec fn Planner.can_amend_to(
  self,
  index: Int,
  moved: Booking,
  duration: Int,
  deadline: Int,
) -> Bool {
  @bookings.get(index) is some(booking)
    and not booking.has_had_last_stop(@now)
    and @now <= deadline
    and moved.amends(booking, duration, deadline, @now)
    and moved.is_complete()
    and moved.end() <= @prices.size
    and every slot: Int {
      if slot >= @now {
        total_load(@bookings, slot) - booking.load_in(slot) + moved.load_in(slot) <= @capacity
      }
    }
}

// No job could do better by moving alone.
spec fn Planner.is_settled(self) -> Bool {
  every index, booking in @bookings {
    every other: Booking {
      if can_replace(@bookings, index, other, @capacity, @now, @prices.size) {
        booking.exact_cost(@prices) <= other.exact_cost(@prices)
      }
    }
  }
}

spec fn Planner.exact_load(self, slot: Int) -> Int {
  if @past_loads.get(slot) is some(load) { load } else { total_load(@bookings, slot) }
}

// It agrees with the earlier planner on the price and the load of each slot that had begun.
spec fn Planner.has_past_of(self, earlier: Planner) -> Bool {
  @now >= earlier.now
    and @prices[..earlier.now] == earlier.prices[..earlier.now]
    and every slot in 0..earlier.now { @exact_load(slot) == earlier.exact_load(slot) }
}

// The two plans agree on which jobs ran in each slot before `now`.
spec fn ran_alike(plan: [Booking], earlier: [Booking], now: Int) -> Bool {
  every name: Text {
    every slot in 0..now {
      has_job_in(plan, name, slot) == has_job_in(earlier, name, slot)
    }
  }
}

// It has all of the earlier planner's jobs, and each ran in the same slots of those that had begun.
spec fn Planner.has_jobs_of(self, earlier: Planner) -> Bool {
  @bookings.size >= earlier.bookings.size and every i, booking in @bookings {
    if earlier.bookings.get(i) is some(before) {
      booking.has_past_of(before, earlier.now)
    } else {
      booking.accepted_at >= earlier.now
    }
  }
}

// It has just the earlier planner's jobs, in order and with their pasts, and one has new terms.
spec fn Planner.amends(self, earlier: Planner, name: Str, duration: Int, deadline: Int) -> Bool {
  @bookings.size == earlier.bookings.size and every i, before in earlier.bookings {
    if before.job.name == name {
      @bookings[i].amends(before, duration, deadline, @now)
    } else {
      @bookings[i].has_past_of(before, @now)
    }
  }
}
