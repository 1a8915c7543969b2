// Decides which plans to make, and which of them to take.
//
// The flat plan is the one that's made afresh by urgency at flat prices, which are all zero. It's
// both a rival to every other plan, and one of the ways to make room.

import ./afresh { afresh }
import ./booking { Booking }
import ./draft { Draft, completes, has_jobs_of, is_settled, is_within, total_cost }
import ./effort {
  keeps_to_its_rounds, max_first_rounds, max_rounds, max_rounds_after_turns, uses_every_round,
}
import ./hopeless { is_hopeless }
import ./improving { Improvement, improved }
import ./job { Load, Price }
import ./orders { by_priority }
import ./turns { in_turns }

// Finds any slots that a new or amended job still needs. Returns none if no way to fit it is found.
pub fn admitted(current: Draft, index: Size, prices: [Price]) -> Draft? {
  require index < current.bookings.size and prices.size == current.horizon()
  proved require every i, booking in current.bookings { i == index or booking.is_complete() }
  claim if result is some(plan) { completes(plan, current) }
  claim if result is some(plan) { is_settled(plan, prices) or uses_every_round() }
  claim every booking: Booking {
    if current.can_take(index, booking) { result is not none }
  }

  claim if result is none { not fits_afresh_or_in_turns(current, prices) }
  claim if result is some(plan) { is_as_cheap_as_afresh(plan.bookings, current, prices) }
  claim if current.bookings[index].is_complete() {
    result is some(plan)
      and total_cost(plan.bookings, prices) <= total_cost(current.bookings, prices)
  }

  claim keeps_to_its_rounds(other_searches: effort.searches_to_admit)

  // A job whose slots still suit it isn't moved for nothing.
  if current.bookings[index].work_left(prices.size) == 0 { return revised(current, prices) }

  if current.cheapest(index, prices) is some(booking) {
    var plan = copy current
    plan.move(index, booking)
    return kept_or_afresh(plan, current, prices)
  }

  // Going by load could plan nearly every job before it found that a light, urgent one has no room.
  if is_hopeless(current, index, prices) { return none }
  rearranged(current, prices)
}

// Plans the jobs within another capacity. Returns none if no way to fit them all is found.
pub fn revised_for_capacity(current: Draft, capacity: Load, prices: [Price]) -> Draft? {
  require prices.size == current.horizon()
  proved require every booking in current.bookings { booking.is_complete() }
  claim if result is some(plan) {
    plan.capacity == capacity and has_jobs_of(plan, current) and plan.is_complete()
  }

  claim if result is some(plan) { is_settled(plan, prices) or uses_every_round() }
  claim if is_within(current.bookings, capacity, current.now) {
    result is some(plan)
      and total_cost(plan.bookings, prices) <= total_cost(current.bookings, prices)
  }

  spec start = current.with_capacity(capacity) else current.committed(capacity)
  claim if result is some(plan) {
    start is some(from) and is_as_cheap_as_afresh(plan.bookings, from, prices)
  }

  claim if result is none and start is some(from) { not fits_afresh_or_in_turns(from, prices) }
  claim keeps_to_its_rounds(other_searches: effort.searches_to_change_capacity)

  if current.with_capacity(capacity) is some(kept) { return revised(kept, prices) }
  fixed = try current.committed(capacity)

  // Going by urgency could plan nearly every job before it found that a heavy one has no room.
  heaviest = by_priority(fixed, :greatest_load)
    .first_where(index => { fixed.bookings[index].work_left(prices.size) > 0 })

  if heaviest is some(index) and is_hopeless(fixed, index, prices) { return none }
  rearranged(fixed, prices)
}

// Makes room by planning every job afresh, or as a last resort in turns. Returns none if no way
// fits them all.
fn rearranged(current: Draft, prices: [Price]) -> Draft? {
  require prices.size == current.horizon()
  claim if result is some(plan) { completes(plan, current) }
  claim if result is some(plan) { is_settled(plan, prices) or uses_every_round() }
  claim if result is none { not fits_afresh_or_in_turns(current, prices) }
  claim if result is some(plan) { is_as_cheap_as_afresh(plan.bookings, current, prices) }
  claim keeps_to_its_rounds(other_searches: effort.searches_to_make_room)

  // The result may never cost more than the flat plan, so here that has to be compared.
  if afresh(current, :most_urgent, prices) is some(plan) {
    best = cheaper(plan, afresh(current, :greatest_load, prices), prices)
    flat_plan = flat_plan_if_cheaper(best, current, prices) else return best
    return improved(flat_plan, prices, max_rounds).plan
  }

  // Here the flat plan is what makes room, and the result can only get cheaper from there.
  if afresh(current, :most_urgent, flat_prices(prices)) is some(flat_plan) {
    plan = improved(flat_plan, prices, max_rounds).plan
    return cheaper(plan, afresh(current, :greatest_load, prices), prices)
  }

  // Neither urgency nor the flat plan fits, which leaves nothing to compare. The first to fit wins.
  if afresh(current, :greatest_load, prices) is some(plan) { return plan }
  if afresh(current, :least_time_to_spare, prices) is some(plan) { return plan }
  if afresh(current, :least_time_to_spare, flat_prices(prices)) is some(plan) {
    return improved(plan, prices, max_rounds).plan
  }

  improved(try in_turns(current), prices, max_rounds_after_turns).plan
}

// Chasing low prices leaves gaps that are too short to use. With flat prices, every job runs as
// early as it can without paying a penalty that it could avoid, which tends to close them.
fn flat_prices(prices: [Price]) -> List<Price> { List.filled(prices.size, Price(0)) }

// Returns the best plan that's found for these prices.
pub fn revised(current: Draft, prices: [Price]) -> Draft {
  require prices.size == current.horizon()
  proved require every booking in current.bookings { booking.is_complete() }
  claim completes(result, current)
  claim is_settled(result, prices) or uses_every_round()
  claim total_cost(result.bookings, prices) <= total_cost(current.bookings, prices)
  claim is_as_cheap_as_afresh(result.bookings, current, prices)
  claim keeps_to_its_rounds(other_searches: effort.searches_to_compare)

  kept_or_afresh(current, current, prices)
}

// Planning afresh can strand a job or cost more, so it has to beat the plan that would be kept.
fn kept_or_afresh(kept: Draft, current: Draft, prices: [Price]) -> Draft {
  require prices.size == current.horizon()
  proved require completes(kept, current)
  claim completes(result, current)
  claim is_settled(result, prices) or uses_every_round()
  claim total_cost(result.bookings, prices) <= total_cost(kept.bookings, prices)
  claim is_as_cheap_as_afresh(result.bookings, current, prices)
  claim keeps_to_its_rounds(other_searches: effort.searches_to_compare)

  Improvement { plan, rounds_used } = take improved(kept, prices, max_first_rounds)
  var best = cheaper(plan, afresh(current, :most_urgent, prices), prices)
  best = cheaper(best, afresh(current, :greatest_load, prices), prices)
  flat_plan = flat_plan_if_cheaper(best, current, prices)

  // The call's other rounds go to the winner, if a job in it might still do better by moving. One
  // might if the plan took no account of the real prices, or if improving was cut short above.
  may_improve = flat_plan is not none or rounds_used == max_first_rounds
  if not may_improve { return best }
  improved(flat_plan else best, prices, max_rounds - rounds_used).plan
}

// The flat plan, if as it stands it's cheaper than the best so far. It can be, since a job that
// chases a low price may split another, whose penalty dwarfs what that saved.
fn flat_plan_if_cheaper(best: Draft, current: Draft, prices: [Price]) -> Draft? {
  require prices.size == current.horizon() == best.horizon()

  flat_plan = try afresh(current, :most_urgent, flat_prices(prices))
  if flat_plan.cost(prices) < best.cost(prices) { flat_plan } else { none }
}

// A tie goes to the first plan, so that no job is moved for nothing.
fn cheaper(take first: Draft, take second: Draft?, prices: [Price]) -> Draft {
  require prices.size == first.horizon()
  require if second is some(plan) { prices.size == plan.horizon() }

  other = second else return first
  if other.cost(prices) < first.cost(prices) { other } else { first }
}

// One of the ways of planning afresh, or taking turns, fits every job.
pub spec fn fits_afresh_or_in_turns(current: Draft, prices: [Price]) -> Bool {
  require prices.size == current.horizon() <= Size.max_items()

  afresh(current, :most_urgent, prices) is not none
    or afresh(current, :most_urgent, flat_prices(prices)) is not none
    or afresh(current, :greatest_load, prices) is not none
    or afresh(current, :least_time_to_spare, prices) is not none
    or afresh(current, :least_time_to_spare, flat_prices(prices)) is not none
    or in_turns(current) is not none
}

// The plan costs no more than planning afresh by urgency, at the real prices or at flat ones, or by
// load, wherever that fits every job.
pub spec fn is_as_cheap_as_afresh(plan: [Booking], current: Draft, prices: [Price]) -> Bool {
  require prices.size == current.horizon() <= Size.max_items()

  is_as_cheap_as(plan, afresh(current, :most_urgent, prices), prices)
    and is_as_cheap_as(plan, afresh(current, :most_urgent, flat_prices(prices)), prices)
    and is_as_cheap_as(plan, afresh(current, :greatest_load, prices), prices)
}

spec fn is_as_cheap_as(plan: [Booking], other: Draft?, prices: [Price]) -> Bool {
  if other is some(fresh) {
    total_cost(plan, prices) <= total_cost(fresh.bookings, prices)
  }
}
