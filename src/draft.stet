// A plan whose jobs can be moved one at a time, and that's within the capacity after every move.
// The capacity only limits the slots from now on, since earlier ones may have had another.

part proofs/draft

import ./booking { Booking, is_final }
import ./job { Cost, Load, Price, SlotCount, add_costs }

pub type Draft {
  pub readonly capacity: Load,
  pub readonly now: Size,
  pub readonly bookings: List<Booking>,
  // The total load in each slot from now to the end of the forecast.
  pub readonly loads: List<Int>,
}
  claim @now + @loads.size <= Size.largest()
  claim is_workable(@bookings, @capacity, @now, @now + @loads.size)
  claim every at, load in @loads { load == total_load(@bookings, @now + at) }
  claim every load in @loads { 0 <= load <= @capacity }

pub fn Draft.new(take bookings: List<Booking>, capacity: Load, now: Size, horizon: Size) -> Draft {
  require now <= horizon
  proved require is_workable(bookings, capacity, now, horizon)
  claim result.bookings == old bookings and result.capacity == capacity and result.now == now
  claim result.horizon() == horizon

  var loads = List.filled(horizon - now, 0)
  for booking in bookings { add_load(edit loads, now, booking, 1) }

  Draft { capacity, now, bookings, loads }
}

pub fn Draft.horizon(self) -> Int { @now + @loads.size }

pub fn Draft.cost(self, prices: [Price]) -> Cost {
  require prices.size == @horizon()
  claim result == total_cost(@bookings, prices)

  add_costs(@bookings.map(booking => booking.cost(prices)))
}

// The same plan under another capacity, or none if it isn't within that.
pub fn Draft.with_capacity(self, capacity: Load) -> Draft? {
  claim (result is not none) == is_within(@bookings, capacity, @now)
  claim if result is some(plan) {
    plan.capacity == capacity
      and plan.bookings == @bookings
      and plan.now == @now
      and plan.loads == @loads
  }

  if @loads.any(load => load > capacity) { return none }
  Draft { ..self, capacity }
}

// The part of the plan that can no longer be moved, or none if that's more than this capacity.
pub fn Draft.committed(self, capacity: Load) -> Draft? {
  claim if result is some(fixed) {
    fixed.capacity == capacity
      and has_jobs_of(fixed, self)
      and every i, booking in fixed.bookings { booking == @bookings[i].committed(@now) }
  }

  // It only gives up if there's no way at all to finish the jobs in that capacity.
  claim every plan: Draft {
    if plan.capacity == capacity and has_jobs_of(plan, self) and plan.is_complete() {
      result is not none
    }
  }

  committed = @bookings.map(booking => booking.committed(@now))
  prove every plan: Draft {
    if has_jobs_of(plan, self) and plan.is_complete() {
      total_load(committed, @now) <= total_load(plan.bookings, @now)
    }
  }

  // The jobs that have to go on all do so without a break, so the next slot is the fullest.
  if committed.sum(booking => i128(booking.load_in(@now))) > capacity { return none }
  Draft.new(committed, capacity, @now, @horizon())
}

// Returns the cheapest booking for one job in the capacity that the others leave.
pub fn Draft.cheapest(self, index: Size, prices: [Price]) -> Booking? {
  require index < @bookings.size and prices.size == @horizon()
  require not @bookings[index].is_finished(@now)
  claim if result is some(moved) { @can_take(index, moved) and moved.end() >= @now }
  claim every other: Booking {
    if @can_take(index, other) {
      result is some(moved) and moved.exact_cost(prices) <= other.exact_cost(prices)
    }
  }

  booking = @bookings[index]
  booking.rebooked(@now, prices, slot => {
    @loads[slot - @now] <= @capacity + booking.load_in(slot) - booking.job.load
  })
}

pub fn Draft.move(edit self, index: Size, take moved: Booking) {
  require index < @bookings.size
  proved require @can_take(index, moved)
  claim @bookings == (old @bookings).with_item_at(index, old moved)
  claim @capacity == old @capacity and @now == old @now and @loads.size == old @loads.size

  add_load(edit @loads, @now, @bookings[index], -1)
  add_load(edit @loads, @now, moved, 1)
  @bookings[index] = moved
}

// Runs a job for some more slots from `start`, if there's room. Returns whether there was.
pub fn Draft.add_run(edit self, index: Size, start: Size, slots: SlotCount) -> Bool {
  require index < @bookings.size and start >= @now
  proved require @bookings[index].can_add_run(start, slots, @horizon())
  claim follows(self, old self)
  claim @bookings == (old @bookings).with_item_at(index, @bookings[index])
  claim @bookings[index].is_on.count(on => on)
    == (old @bookings)[index].is_on.count(on => on) + if result { slots } else { 0 }

  (from, load) = (start - @now, @bookings[index].job.load)
  if @loads[from..from + slots].any(taken => taken + load > @capacity) { return false }

  for at in from..from + slots { @loads[at] += load }
  @bookings[index].add_run(start, slots)
  true
}

// Adds a booking's load to the slots from now on, or with a sign of -1 takes it away.
fn add_load(edit loads: List<Int>, now: Size, booking: Booking, sign: Int) {
  require booking.end() <= now + loads.size
  require sign == 1 or sign == -1
  proved require every load in loads { 0 <= load <= u32.max_value() }
  claim loads.size == old loads.size
  claim every at, load in loads { load == (old loads)[at] + sign * booking.load_in(now + at) }

  for at in 0..booking.end() - now { loads[at] += sign * booking.load_in(now + at) }
}

pub spec fn Draft.can_take(self, index: Int, moved: Booking) -> Bool {
  can_replace(@bookings, index, moved, @capacity, @now, @now + @loads.size)
}

// `moved` is a way to do one of the jobs, within the forecast and the capacity that the rest leave.
pub spec fn can_replace(
  bookings: [Booking],
  index: Int,
  moved: Booking,
  capacity: Int,
  now: Int,
  horizon: Int,
) -> Bool {
  bookings.get(index) is some(booking)
    and moved.completes(booking, now)
    and moved.end() <= horizon
    and every slot: Int {
      if slot >= now {
        total_load(bookings, slot) - booking.load_in(slot) + moved.load_in(slot) <= capacity
      }
    }
}

// The job couldn't do better by moving alone.
pub spec fn Draft.is_settled(self, index: Int, prices: [Price]) -> Bool {
  every other: Booking {
    if @can_take(index, other) {
      @bookings[index].exact_cost(prices) <= other.exact_cost(prices)
    }
  }
}

// No job could do better by moving alone.
pub spec fn is_settled(plan: Draft, prices: [Price]) -> Bool {
  every index in 0..plan.bookings.size { plan.is_settled(index, prices) }
}

// It has the same capacity, the same jobs and the same past.
pub spec fn follows(plan: Draft, earlier: Draft) -> Bool {
  plan.capacity == earlier.capacity and has_jobs_of(plan, earlier)
}

// It has the same jobs and the same past, whatever its capacity.
pub spec fn has_jobs_of(plan: Draft, earlier: Draft) -> Bool {
  plan.now == earlier.now
    and plan.loads.size == earlier.loads.size
    and plan.bookings.size == earlier.bookings.size
    and every i, booking in plan.bookings { booking.has_past_of(earlier.bookings[i], plan.now) }
}

// It follows the earlier plan, and gives every job its whole duration.
pub spec fn completes(plan: Draft, earlier: Draft) -> Bool {
  follows(plan, earlier) and plan.is_complete()
}

pub spec fn Draft.is_complete(self) -> Bool {
  every booking in @bookings { booking.is_complete() }
}

// The bookings are within the capacity and the forecast, and any that's incomplete can be extended.
pub spec fn is_workable(bookings: [Booking], capacity: Int, now: Int, horizon: Int) -> Bool {
  is_within(bookings, capacity, now) and every booking in bookings {
    booking.accepted_at <= now
      and booking.earliest_end() <= horizon
      and (booking.is_complete() or booking.end() >= now)
  }
}

// No slot from now on draws more than the capacity.
pub spec fn is_within(bookings: [Booking], capacity: Int, now: Int) -> Bool {
  every slot: Int {
    if slot >= now { total_load(bookings, slot) <= capacity }
  }
}

pub spec fn total_load(bookings: [Booking], slot: Int) -> Int {
  bookings.sum(booking => if booking.runs_in(slot) { booking.job.load } else { 0 })
}

pub spec fn total_cost(bookings: [Booking], prices: [Price]) -> Int {
  bookings.sum(booking => booking.exact_cost(prices))
}
