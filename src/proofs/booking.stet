// Why rebooking misses nothing. Every complete booking with the same past begins with what's
// committed, and the search ranks those as their real costs do.

part of booking

// A booking that rests in a slot has a whole minimum run still to do.
proof fn a_run_follows_a_rest(booking: Booking, rest: Int) {
  require 0 <= rest < booking.is_on.size and not booking.is_on[rest]
  claim booking.is_on[..rest].count(on => on) + booking.job.min_run <= booking.job.duration
  decreases booking.is_on.size - rest

  if rest + 1 == booking.is_on.size { return }
  if booking.is_on[rest + 1] {
    end = rest + 1 + booking.job.min_run
    prove booking.is_on[rest + 1..end].count(on => on) == booking.job.min_run
  } else {
    a_run_follows_a_rest(booking, rest + 1)
  }
}

// Once less than a minimum run is left, a booking never rests again.
proof fn finishes_in_one_run(booking: Booking, from: Int) {
  require 0 <= from <= booking.is_on.size
  require booking.job.duration - booking.is_on[..from].count(on => on) < booking.job.min_run
  claim every at in from..booking.is_on.size { booking.is_on[at] }
  claim booking.is_on.count(on => on)
    == booking.is_on[..from].count(on => on) + booking.is_on.size - from

  prove every at in from..booking.is_on.size { booking.is_on[at] } by {
    if not booking.is_on[at] { a_run_follows_a_rest(booking, at) }
  }
}

// Another booking with the same past has the same first items, if those are all in the past.
proof fn shares_the_past(booking: Booking, other: Booking, now: Size, size: Int) {
  require other.completes(booking, now)
  require 0 <= size <= min(booking.is_on.size, now - booking.accepted_at)
  claim booking.is_on[..size].is_prefix_of(other.is_on)

  if other.is_on.size < size { prove booking.is_on[..other.is_on.size] == other.is_on }
}

// A booking that's over is the only complete one with its past.
pub proof fn is_final(booking: Booking, other: Booking, now: Size) {
  require booking.is_complete() and booking.end() <= now and other.completes(booking, now)
  claim other == booking

  shares_the_past(booking, other, now, booking.is_on.size)
}

// Slots with no short run hold either no work or a whole minimum run.
proof fn holds_a_whole_run(is_on: [Bool], min_run: SlotCount) {
  require has_no_short_run(is_on, min_run)
  claim is_on.count(on => on) == 0 or is_on.count(on => on) >= min_run
}

// A run that began at `start`, and hasn't stopped, has lasted for all the slots since.
proof fn has_run_since(booking: Booking, start: Size, now: Size) {
  require start <= now and not booking.runs_in(start - 1)
  require every slot in start..now { booking.runs_in(slot) }
  claim booking.run_so_far(now) == now - start
  decreases now

  if start < now { has_run_since(booking, start, now - 1) }
}

// Two bookings with the same past have done as much work, and have been running for as long.
proof fn made_the_same_progress(booking: Booking, other: Booking, now: Size) {
  require other.accepted_at == booking.accepted_at
  require every slot in 0..now { other.runs_in(slot) == booking.runs_in(slot) }
  claim other.exact_work_done(now) == booking.exact_work_done(now)
  claim other.run_so_far(now) == booking.run_so_far(now)
  decreases now

  if now > 0 { made_the_same_progress(booking, other, now - 1) }
}

// Whenever it's looked at, a complete booking has a duration that it can still have.
proof fn can_last_as_booked(booking: Booking, now: Size) {
  require booking.is_complete() and booking.accepted_at <= now
  claim booking.can_last(booking.job.duration, now)
  claim booking.exact_work_left(now) <= max(booking.end() - now, 0)

  elapsed = now - booking.accepted_at
  if booking.is_on.get(elapsed - 1) == false { a_run_follows_a_rest(booking, elapsed - 1) }
}

// If there's a way to do a job on new terms, it isn't too late for them.
pub proof fn is_in_time_for(booking: Booking, moved: Booking, now: Size) {
  claim if booking.accepted_at <= now
      and moved.is_complete()
      and moved.amends(booking, moved.job.duration, moved.job.deadline, now) {
    booking.allows(moved.job.duration, max(moved.end(), now), now)
  } by {
    made_the_same_progress(booking, moved, now)
    can_last_as_booked(moved, now)
  }
}

// What its first slots cost, with a penalty for each start, including the first.
spec fn Booking.cost_of_first(self, prices: [Price], size: Int) -> Int {
  slots = range_list(0, size)
  slots.sum(at => @price_paid(prices, at)) * @job.load
    + slots.count(at => @is_start(at)) * @job.interruption_penalty
}

// A booking that has run has started.
proof fn has_started(booking: Booking, size: Int) {
  require 0 <= size <= booking.is_on.size and booking.is_on[..size].count(on => on) > 0
  claim range_list(0, size).count(at => booking.is_start(at)) > 0
  decreases size

  if booking.is_on[..size - 1].count(on => on) > 0 { has_started(booking, size - 1) }
}

// The offers follow what's kept, and each is its slot's price.
spec fn are_priced(offers: [Price?], kept: Booking, prices: [Price]) -> Bool {
  every at, offer in offers { offer is none or offer == prices.get(kept.end() + at) }
}

spec fn Booking.finishes(self, kept: Booking, offers: [Price?]) -> Bool {
  @job == kept.job
    and @accepted_at == kept.accepted_at
    and search.is_way_to_finish(@job, kept.is_on, offers, @is_on)
}

proof fn first_slots_add_up(
  whole: Booking,
  kept: Booking,
  offers: [Price?],
  prices: [Price],
  size: Int,
) {
  require whole.finishes(kept, offers) and are_priced(offers, kept, prices)
  require 0 <= size <= whole.is_on.size
  claim whole.cost_of_first(prices, size)
    == kept.cost_of_first(prices, min(size, kept.is_on.size))
      + search.added_cost(kept.job, kept.is_on.size, offers, whole.is_on[..size])
  decreases size

  if size == 0 { return }
  first_slots_add_up(whole, kept, offers, prices, size - 1)
  one_more_slot(whole, prices, size - 1)
  one_more_slot(kept, prices, size - 1)
}

proof fn one_more_slot(booking: Booking, prices: [Price], at: Int) {
  require at >= 0
  claim booking.cost_of_first(prices, at + 1)
    == booking.cost_of_first(prices, at)
      + booking.price_paid(prices, at) * booking.job.load
      + if booking.is_start(at) { booking.job.interruption_penalty } else { 0 }
}

// A booking's cost differs from the search's by an amount that depends only on what's kept.
proof fn costs_agree(whole: Booking, kept: Booking, offers: [Price?], prices: [Price]) {
  require whole.finishes(kept, offers) and are_priced(offers, kept, prices)
  claim whole.exact_cost(prices)
    == search.added_cost(kept.job, kept.is_on.size, offers, whole.is_on)
      + kept.cost_of_first(prices, kept.is_on.size)
      - kept.job.interruption_penalty

  first_slots_add_up(whole, kept, offers, prices, whole.is_on.size)
  has_started(whole, whole.is_on.size)
}
