// One job and the slots that it runs in.

part proofs/booking

import ./job { Cost, Job, Price, SlotCount, has_no_short_run }
import ./search

// is_on has an item for each slot from accepted_at on, and the job is off after its last item.
// While a plan is being drafted, a booking may hold only part of its job's duration.
pub type Booking {
  pub readonly job: Job,
  pub readonly accepted_at: Size,
  pub readonly is_on: List<Bool>,
}
  claim has_no_short_run(@is_on, @job.min_run)
  // There's time before the deadline for any work that has no slots yet.
  claim @earliest_end() <= @job.deadline
  claim @job.min_run <= @job.duration
  // It never runs for too long, and ends on a rest only if a whole run is still to come.
  claim @is_on.count(on => on) <= @job.duration
  claim if @is_on.last() == false { @is_on.count(on => on) + @job.min_run <= @job.duration }

// An unbroken stretch of slots, from `start` up to but not including `end`.
pub data Run { start: Int, end: Int }

// A booking that has no slots yet.
pub fn Booking.new(take job: Job, now: Size) -> Booking {
  require job.min_run <= job.duration and now + job.duration <= job.deadline

  Booking { job, accepted_at: now, is_on: [] }
}

// The job doesn't run in this slot, or in any later one.
pub fn Booking.end(self) -> Int { @accepted_at + @is_on.size }

// A job's last stop is issued as the slot end() begins. So while `now` is end(), the job is still
// running in its last slot: it can be extended, and forgetting it would lose that stop.
pub fn Booking.is_finished(self, now: Size) -> Bool {
  claim result == @has_had_last_stop(now)

  @end() < now
}

pub fn Booking.runs_in(self, slot: Int) -> Bool {
  @accepted_at <= slot < @end() and @is_on[slot - @accepted_at]
}

pub fn Booking.load_in(self, slot: Int) -> Int {
  if @runs_in(slot) { @job.load } else { 0 }
}

pub fn Booking.work_left(self, now: Size) -> Int {
  claim result == @exact_work_left(now)

  @job.duration - @work_done(now)
}

pub fn Booking.work_done(self, now: Size) -> Int {
  claim result == @exact_work_done(now)

  @is_on.first_items(max(now - @accepted_at, 0)).count(on => on)
}

// Its runs, in order.
pub fn Booking.runs(self) -> List<Run> {
  claim @has_runs(result)

  var runs = List<Run>()
  for slot in @accepted_at..@end() {
    invariant every run in runs { @accepted_at <= run.start < run.end <= slot }
    invariant every i in 1..runs.size { runs[i - 1].end < runs[i].start }
    invariant every run in runs {
      not @runs_in(run.start - 1) and (run.end == slot or not @runs_in(run.end))
    }

    invariant every run in runs {
      every at in run.start..run.end { @runs_in(at) }
    }

    invariant every at in 0..slot {
      if @runs_in(at) {
        any run in runs { run.start <= at < run.end }
      }
    }

    invariant runs.sum(run => run.end - run.start) == @is_on[..slot - @accepted_at].count(on => on)

    if not @runs_in(slot) { continue }
    if @runs_in(slot - 1) {
      runs[runs.size - 1].end += 1
    } else {
      runs.push(Run { start: slot, end: slot + 1 })
    }
  }

  runs
}

// What its slots cost, with a penalty for each start but the first. `prices` begins at slot 0.
pub fn Booking.cost(self, prices: [Price]) -> Cost {
  require @end() <= prices.size
  claim result == @exact_cost(prices)
  claim -(1 << 120) <= result <= 1 << 120

  var price_total: Cost = 0, starts = 0
  for at, on in @is_on {
    if not on { continue }
    price_total += Cost(prices[@accepted_at + at])
    if at == 0 or not @is_on[at - 1] { starts += 1 }
  }

  price_total * Cost(@job.load) + Cost(max(starts - 1, 0)) * Cost(@job.interruption_penalty)
}

// What the job would cost in one run from the slot in which it was accepted.
pub fn Booking.immediate_cost(self, prices: [Price]) -> Cost {
  require @job.duration <= prices.size - @accepted_at
  claim result == @exact_immediate_cost(prices)

  prices[@accepted_at..@accepted_at + @job.duration].sum(price => Cost(price)) * Cost(@job.load)
}

// The part that can no longer be moved: the past, and what a run in progress still owes. If the job
// has just been given more work, that can include slots that it doesn't have yet.
pub fn Booking.committed(self, now: Size) -> Booking {
  require @accepted_at <= now
  claim result.has_past_of(self, now)
  claim result.end() >= min(now, @end())
  claim result.earliest_end() <= @earliest_end()
  claim result.is_on.is_prefix_of(@is_on)
    or (not @is_complete() and @is_on.is_prefix_of(result.is_on))

  // Only a job that's running is committed to slots that haven't begun, and with no break.
  claim every slot: Int {
    if slot >= now and result.runs_in(slot) { @runs_in(now - 1) and result.runs_in(now) }
  }

  // It holds nothing that could have been moved.
  claim every other: Booking {
    if other.completes(self, now) { result.is_on.is_prefix_of(other.is_on) }
  }

  prove every other: Booking {
    if other.completes(self, now) {
      @is_on[..min(now, @end()) - @accepted_at].is_prefix_of(other.is_on)
    }
  } by {
    shares_the_past(self, other, now, min(now, @end()) - @accepted_at)
  }

  if @is_finished(now) { return self }
  var is_on = copy @until_free_to_stop(now)
  spec begun = is_on
  prove every other: Booking {
    if other.completes(self, now) { begun.is_prefix_of(other.is_on) }
  }

  // If what's left is too little for a run of its own, this run has to finish the job.
  left = @job.duration - is_on.count(on => on)
  if left < @job.min_run {
    proof finishes_in_one_run(self, begun.size)
    is_on.grow_by(left, true)
    prove every other: Booking {
      if other.completes(self, now) { is_on.is_prefix_of(other.is_on) }
    } by {
      finishes_in_one_run(other, begun.size)
    }
  }

  Booking { ..self, is_on }
}

// The work that's done, and the rest of a minimum run that's under way.
pub fn Booking.least_duration(self, now: Size) -> Int {
  require @accepted_at <= now <= @end()
  claim result == @exact_least_duration(now)

  @until_free_to_stop(now).count(on => on)
}

// Whether that duration would undo work, or leave a run shorter than the minimum.
pub fn Booking.is_too_late_for(self, duration: SlotCount, now: Size) -> Bool {
  require @accepted_at <= now <= @end()
  claim result == not @can_last(duration, now)

  left = duration - @least_duration(now)
  left < 0 or (not @runs_in(now - 1) and 0 < left < @job.min_run)
}

// Takes new terms. It keeps its slots if they still suit, and otherwise only those that it has to.
pub fn Booking.amended(self, duration: SlotCount, deadline: Int, now: Size) -> Booking {
  require @accepted_at <= now <= @end()
  proved require @is_complete() and @allows(duration, deadline, now)
  claim result.amends(self, duration, deadline, now) and result.is_on.is_prefix_of(@is_on)
  claim result.is_complete() or result.end() >= now
  claim result.earliest_end() <= max(@end(), now + duration - @exact_work_done(now))
  claim if duration == @job.duration and @end() <= deadline { result.is_on == @is_on }

  if duration == @job.duration and @end() <= deadline {
    return Booking { ..self, job: Job { ..@job, deadline } }
  }

  @cut_back(duration, deadline, now)
}

// Stops the job for good as soon as its minimum run allows, and makes its duration what it will
// have run. Returns none if it has never started.
pub fn Booking.canceled(self, now: Size) -> Booking? {
  require @accepted_at <= now <= @end()
  proved require @is_complete()
  claim (result is none) == (@exact_work_done(now) == 0)
  claim if result is some(stopped) { stopped.cancels(self, now) }

  duration = try SlotCount.of(@least_duration(now))
  @cut_back(duration, @job.deadline, now)
}

// Takes new terms, and gives up the slots that were planned after the job is free to stop.
fn Booking.cut_back(self, duration: SlotCount, deadline: Int, now: Size) -> Booking {
  require @accepted_at <= now <= @end()
  proved require @allows(duration, deadline, now)
  claim result.amends(self, duration, deadline, now) and result.is_on.is_prefix_of(@is_on)
  claim result.is_on.count(on => on) == @exact_least_duration(now)
  claim result.is_complete() or result.end() >= now
  claim result.earliest_end() <= now + duration - @exact_work_done(now)

  var is_on = copy @until_free_to_stop(now)

  // A paused job with no work left has already had its last stop.
  if duration == is_on.count(on => on) and is_on.find_last(true) is some(last) {
    is_on.truncate(last + 1)
  }

  Booking { job: Job { ..@job, duration, deadline }, accepted_at: @accepted_at, is_on }
}

// The items of is_on for the slots that have begun, and the rest of a minimum run that's under way.
fn Booking.until_free_to_stop(self, now: Size) -> [Bool] {
  require @accepted_at <= now <= @end()
  claim result.is_prefix_of(@is_on) and has_no_short_run(result, @job.min_run)
  claim @accepted_at + result.size == now + @short_of_minimum(now)
  claim result.count(on => on) == @exact_least_duration(now)
  claim (result.last() == true) == @runs_in(now - 1)
  claim result.count(on => on) == 0 or result.count(on => on) >= @job.min_run by {
    holds_a_whole_run(result, @job.min_run)
  }

  elapsed = now - @accepted_at
  run_start = if @is_on[..elapsed].find_last(false) is some(rest) { rest + 1 } else { 0 }
  size = if run_start < elapsed { max(elapsed, run_start + @job.min_run) } else { elapsed }
  proof has_run_since(self, @accepted_at + run_start, now)
  @is_on[..size]
}

// Runs the job for some more slots from `start`, after all those that it has.
pub fn Booking.add_run(edit self, start: Size, slots: SlotCount) {
  proved require @can_add_run(start, slots, Size.largest())
  claim @job == old @job and @accepted_at == old @accepted_at and @end() == start + slots
  claim @is_on.count(on => on) == (old @is_on).count(on => on) + slots
  claim every slot: Int {
    @runs_in(slot) == ((old self).runs_in(slot) or start <= slot < start + slots)
  }

  @is_on.grow_to(start - @accepted_at, false)
  @is_on.grow_by(slots, true)
}

// Keeps what's committed, and puts the rest of the job in the cheapest slots that have room.
// Returns none if it doesn't fit before its deadline and within `prices`.
pub fn Booking.rebooked(
  self,
  now: Size,
  prices: [Price],
  has_room: pure fn(Int) -> Bool,
) -> Booking? {
  require @accepted_at <= now <= @end() <= prices.size
  proved require @earliest_end() <= prices.size
  claim if result is some(moved) {
    moved.completes(self, now) and now <= moved.end() <= prices.size and every slot: Int {
      if moved.runs_in(slot) and not @runs_in(slot) { now <= slot and has_room(slot) }
    }
  }

  // If the job can be finished where there's room, it finds a booking that costs no more.
  claim every other: Booking {
    if other.completes(self, now) and other.fits(now, prices.size, has_room) {
      result is some(moved) and moved.exact_cost(prices) <= other.exact_cost(prices)
    }
  }

  kept = @committed(now)

  // As Sizes, these show that has_room is only asked about slots from now to the forecast's end.
  owed = Size(kept.end() - now)
  from = now + owed
  offer_count = Size(min(@job.deadline, prices.size) - from)
  for slot in @end()..from {
    invariant every earlier in @end()..slot { has_room(earlier) }

    if not has_room(slot) { return none }
  }

  offers = List<Price?>.filled_by(offer_count, at => {
    if has_room(from + at) { some(prices[from + at]) } else { none }
  })

  spec start = kept
  prove are_priced(offers, start, prices)
  prove every other: Booking {
    if other.completes(self, now) and other.fits(now, prices.size, has_room) {
      other.finishes(start, offers)
    }
  }

  best = Booking { ..self, is_on: try search.cheapest_slots(@job, kept.is_on, offers) }
  proof costs_agree(best, start, offers, prices)
  prove every other: Booking {
    if other.finishes(start, offers) { best.exact_cost(prices) <= other.exact_cost(prices) }
  } by {
    costs_agree(other, start, offers, prices)
  }

  best
}

// The slot that follows its last one has begun.
pub spec fn Booking.has_had_last_stop(self, now: Int) -> Bool { @end() < now }

// Its whole duration has slots, whether or not they've begun.
pub spec fn Booking.is_complete(self) -> Bool { @is_on.count(on => on) == @job.duration }

// When it would end, if the work that has no slots yet came straight after the rest.
pub spec fn Booking.earliest_end(self) -> Int {
  @accepted_at + @is_on.size + @job.duration - @is_on.count(on => on)
}

// The job has that much work without slots, the run wouldn't be short, and there's time to finish.
pub spec fn Booking.can_add_run(self, start: Int, slots: Int, horizon: Int) -> Bool {
  left = @earliest_end() - @end()
  @end() <= start
    and slots <= left
    and start + left <= min(@job.deadline, horizon)
    and (slots >= @job.min_run or @runs_in(start - 1))
}

// The runs are in order, and cover just the slots that it runs in. None is short or late.
pub spec fn Booking.has_runs(self, runs: [Run]) -> Bool {
  (every slot: Int {
    @runs_in(slot) == any run in runs { run.start <= slot < run.end }
  })
    and (every i in 1..runs.size { runs[i - 1].end < runs[i].start })
    and (every run in runs {
      run.end - run.start >= @job.min_run and run.end <= @job.deadline
    })
    and runs.sum(run => run.end - run.start) == @is_on.count(on => on)
}

// It's the same job, and ran in the same slots before `now`.
pub spec fn Booking.has_past_of(self, other: Booking, now: Int) -> Bool {
  @job == other.job
    and @accepted_at == other.accepted_at
    and every slot in 0..now { @runs_in(slot) == other.runs_in(slot) }
}

// It has the other's past, and does the whole job.
pub spec fn Booking.completes(self, other: Booking, now: Int) -> Bool {
  @has_past_of(other, now) and @is_complete()
}

// It has the other's past and its terms, apart from this duration and deadline.
pub spec fn Booking.amends(self, other: Booking, duration: Int, deadline: Int, now: Size) -> Bool {
  @job.duration == duration
    and @job.deadline == deadline
    and @job == Job { ..other.job, duration: @job.duration, deadline: @job.deadline }
    and @accepted_at == other.accepted_at
    and every slot in 0..now { @runs_in(slot) == other.runs_in(slot) }
}

// It's the other, up to the first point at which that can stop for good.
pub spec fn Booking.cancels(self, other: Booking, now: Size) -> Bool {
  @amends(other, other.exact_least_duration(now), other.job.deadline, now)
    and @is_complete()
    and @is_on.is_prefix_of(other.is_on)
}

// The job could have these terms, if it had all the capacity and an endless forecast.
pub spec fn Booking.allows(self, duration: Int, deadline: Int, now: Size) -> Bool {
  @job.min_run <= duration
    and @can_last(duration, now)
    and now + duration - @exact_work_done(now) <= deadline
}

// The duration covers a minimum run that's under way, and leaves a whole one if the job has to
// start.
pub spec fn Booking.can_last(self, duration: Int, now: Size) -> Bool {
  left = duration - @exact_work_done(now)
  if @runs_in(now - 1) { left >= @short_of_minimum(now) } else { left == 0 or left >= @job.min_run }
}

pub spec fn Booking.exact_least_duration(self, now: Size) -> Int {
  @exact_work_done(now) + @short_of_minimum(now)
}

// How many more slots a run that's under way needs to reach its minimum.
pub spec fn Booking.short_of_minimum(self, now: Size) -> Int {
  if @runs_in(now - 1) { max(@job.min_run - @run_so_far(now), 0) } else { 0 }
}

spec fn Booking.run_so_far(self, now: Int) -> Int {
  decreases now - @accepted_at

  if now > @accepted_at and @is_on.get(now - 1 - @accepted_at) == true {
    @run_so_far(now - 1) + 1
  } else {
    0
  }
}

pub spec fn Booking.exact_work_done(self, now: Size) -> Int {
  @job.duration - @exact_work_left(now)
}

// From now on, it runs only before the horizon and where there's room.
pub spec fn Booking.fits(self, now: Int, horizon: Int, has_room: pure fn(Int) -> Bool) -> Bool {
  @end() <= horizon and every slot in max(now, 0)..@end() {
    if @runs_in(slot) { has_room(slot) }
  }
}

pub spec fn Booking.exact_work_left(self, now: Int) -> Int {
  @job.duration - @is_on[..min(max(now - @accepted_at, 0), @is_on.size)].count(on => on)
}

pub spec fn Booking.exact_cost(self, prices: [Price]) -> Int {
  slots = range_list(0, @is_on.size)
  interruptions = max(slots.count(at => @is_start(at)) - 1, 0)
  slots.sum(at => @price_paid(prices, at)) * @job.load + interruptions * @job.interruption_penalty
}

pub spec fn Booking.exact_immediate_cost(self, prices: [Price]) -> Int {
  range_list(0, @job.duration).sum(at => Int(prices.get(@accepted_at + at) else 0)) * @job.load
}

spec fn Booking.price_paid(self, prices: [Price], at: Int) -> Int {
  if @is_on.get(at) == true { prices.get(@accepted_at + at) else 0 } else { 0 }
}

spec fn Booking.is_start(self, at: Int) -> Bool {
  @is_on.get(at) == true and @is_on.get(at - 1) != true
}
