// Decides which jobs to move, and in what order.

part proofs/planning

import ./booking as bookings { Booking }
import ./draft { Draft, completes, follows, has_jobs_of, is_within, total_cost }
import ./hopeless { is_hopeless }
import ./job { Load, Price }
import ./turns { in_turns }
import ./orders { Priority, by_end, by_priority, by_urgency, lists_unfinished }

// The most rounds of improving in one call. Two jobs that are in each other's way can creep along
// a slot at a time, for thousands of rounds.
const max_rounds = 25

// The limit if the jobs take turns. That leaves them in many short runs, which are slow to join up.
const max_rounds_after_turns = 125

// The most rounds that the current plan gets before it's compared with others. The rest are for
// whichever wins, so that a plan at flat prices is never taken without being improved.
const max_first_rounds = 12

// Finds any slots that a new or amended job still needs. Returns none if no way to fit it is found.
pub fn admitted(current: Draft, index: Size, prices: [Price]) -> Draft? {
  require index < current.bookings.size and prices.size == current.horizon()
  proved require every i, booking in current.bookings { i == index or booking.is_complete() }
  claim if result is some(plan) {
    completes(plan, current) and (is_settled(plan, prices) or uses_every_round())
  }

  claim every booking: Booking {
    if current.can_take(index, booking) { result is not none }
  }

  claim if result is none { not fits_afresh(current, prices) }
  claim if result is some(plan) { is_as_cheap_as_afresh(plan.bookings, current, prices) }
  claim if current.bookings[index].is_complete() {
    result is some(plan)
      and total_cost(plan.bookings, prices) <= total_cost(current.bookings, prices)
  }

  claim keeps_to_its_rounds(other_searches: 7)

  // A job whose slots still suit it isn't moved for nothing.
  if current.bookings[index].work_left(prices.size) == 0 { return revised(current, prices) }

  if current.cheapest(index, prices) is some(booking) {
    var plan = copy current
    plan.move(index, booking)
    return kept_or_afresh(plan, current, prices)
  }

  // Going by load could plan nearly every job before it found that a light, urgent one has no room.
  if is_hopeless(current, index, prices) { return none }
  rearranged(current, prices)
}

// Plans the jobs within another capacity. Returns none if no way to fit them all is found.
pub fn within(current: Draft, capacity: Load, prices: [Price]) -> Draft? {
  require prices.size == current.horizon()
  proved require every booking in current.bookings { booking.is_complete() }
  claim if result is some(plan) {
    plan.capacity == capacity
      and has_jobs_of(plan, current)
      and (is_settled(plan, prices) or uses_every_round())
      and plan.is_complete()
  }

  claim if is_within(current.bookings, capacity, current.now) {
    result is some(plan)
      and total_cost(plan.bookings, prices) <= total_cost(current.bookings, prices)
  }

  spec start = current.with_capacity(capacity) else current.committed(capacity)
  claim if result is some(plan) {
    start is some(from) and is_as_cheap_as_afresh(plan.bookings, from, prices)
  }

  claim if result is none and start is some(from) { not fits_afresh(from, prices) }
  claim keeps_to_its_rounds(other_searches: 6)

  if current.with_capacity(capacity) is some(kept) { return revised(kept, prices) }
  fixed = try current.committed(capacity)

  // Going by urgency could plan nearly every job before it found that a heavy one has no room.
  heaviest = by_priority(fixed, :greatest_load)
    .first_where(index => { fixed.bookings[index].work_left(prices.size) > 0 })

  if heaviest is some(index) and is_hopeless(fixed, index, prices) { return none }
  rearranged(fixed, prices)
}

// Makes room by planning every job afresh, or as a last resort in turns. Returns none if no way
// fits them all.
fn rearranged(current: Draft, prices: [Price]) -> Draft? {
  require prices.size == current.horizon()
  claim if result is some(plan) {
    completes(plan, current) and (is_settled(plan, prices) or uses_every_round())
  }

  claim if result is none { not fits_afresh(current, prices) }
  claim if result is some(plan) { is_as_cheap_as_afresh(plan.bookings, current, prices) }
  claim keeps_to_its_rounds(other_searches: 5)

  if afresh(current, :most_urgent, prices) is some(plan) {
    best = cheaper(plan, afresh(current, :greatest_load, prices), prices)
    packed = packed_for_less(best, current, prices) else return best
    return improved(packed, prices)
  }

  if afresh(current, :most_urgent, flat(prices)) is some(packed) {
    return cheaper(improved(packed, prices), afresh(current, :greatest_load, prices), prices)
  }

  if afresh(current, :greatest_load, prices) is some(plan) { return plan }
  if afresh(current, :least_time_to_spare, prices) is some(plan) { return plan }
  if afresh(current, :least_time_to_spare, flat(prices)) is some(packed) {
    return improved(packed, prices)
  }

  improved(try in_turns(current), prices, max_rounds_after_turns)
}

// Chasing low prices leaves gaps that are too short to use. With flat prices, every job runs as
// early as it can without paying a penalty that it could avoid, which tends to close them.
fn flat(prices: [Price]) -> List<Price> { List.filled(prices.size, Price(0)) }

// Returns the best plan that's found for these prices.
pub fn revised(current: Draft, prices: [Price]) -> Draft {
  require prices.size == current.horizon()
  proved require every booking in current.bookings { booking.is_complete() }
  claim completes(result, current) and (is_settled(result, prices) or uses_every_round())
  claim total_cost(result.bookings, prices) <= total_cost(current.bookings, prices)
  claim is_as_cheap_as_afresh(result.bookings, current, prices)
  claim keeps_to_its_rounds(other_searches: 3)

  kept_or_afresh(current, current, prices)
}

// Planning afresh can strand a job or cost more, so it has to beat the plan that would be kept.
fn kept_or_afresh(kept: Draft, current: Draft, prices: [Price]) -> Draft {
  require prices.size == current.horizon()
  proved require completes(kept, current)
  claim completes(result, current) and (is_settled(result, prices) or uses_every_round())
  claim total_cost(result.bookings, prices) <= total_cost(kept.bookings, prices)
  claim is_as_cheap_as_afresh(result.bookings, current, prices)
  claim keeps_to_its_rounds(other_searches: 3)

  var best = copy kept
  rounds_used = improve(edit best, prices, max_first_rounds)
  best = cheaper(best, afresh(current, :most_urgent, prices), prices)
  best = cheaper(best, afresh(current, :greatest_load, prices), prices)

  if packed_for_less(best, current, prices) is some(packed) {
    best = packed
  } else if rounds_used < max_first_rounds {
    return best
  }

  _ = improve(edit best, prices, max_rounds - rounds_used)
  best
}

// The plan by urgency at flat prices, if as it stands it's cheaper than the best so far. It can be,
// since a job that chases a low price may split another, whose penalty dwarfs what that saved.
fn packed_for_less(best: Draft, current: Draft, prices: [Price]) -> Draft? {
  require prices.size == current.horizon() == best.horizon()

  packed = try afresh(current, :most_urgent, flat(prices))
  if packed.cost(prices) < best.cost(prices) { packed } else { none }
}

// A tie goes to the first plan, so that no job is moved for nothing.
fn cheaper(take first: Draft, take second: Draft?, prices: [Price]) -> Draft {
  require prices.size == first.horizon()
  require if second is some(plan) { prices.size == plan.horizon() }

  other = second else return first
  if other.cost(prices) < first.cost(prices) { other } else { first }
}

// Improves a plan in a call that improves no other, and so has all of its rounds.
fn improved(current: Draft, prices: [Price], rounds: Size = max_rounds) -> Draft {
  require prices.size == current.horizon()
  proved require every booking in current.bookings { booking.is_complete() }
  claim completes(result, current)
    and (is_settled(result, prices) or improve_once.calls.size == rounds)
  claim total_cost(result.bookings, prices) <= total_cost(current.bookings, prices)

  var plan = copy current
  _ = improve(edit plan, prices, rounds)
  plan
}

// Moves one job at a time, until none can do better in the capacity that the others leave, or the
// rounds run out. Returns how many it used.
//
// The first round goes by urgency. A job that moves often frees room for its neighbor in time, so
// later rounds sweep the plan backward and forward in turn. That shifts a whole queue in one round,
// where a fixed order could take a round for each job.
fn improve(edit plan: Draft, prices: [Price], rounds: Size) -> Size {
  require prices.size == plan.horizon()
  proved require plan.is_complete()
  claim completes(plan, old plan) and (is_settled(plan, prices) or result == rounds)
  claim total_cost(plan.bookings, prices) <= total_cost((old plan).bookings, prices)
  claim improve_once.calls.size == result and result <= rounds
  claim plans_each_job_at_most(result)

  urgent_first = by_urgency(plan)
  var order = copy urgent_first
  for round in 0..rounds {
    // Each round leaves a whole plan, with the same jobs, past and capacity.
    invariant completes(plan, old plan)
    invariant total_cost(plan.bookings, prices) <= total_cost((old plan).bookings, prices)
    invariant lists_unfinished(order, plan) and lists_unfinished(urgent_first, plan)
    invariant improve_once.calls.size == round and plans_each_job_at_most(round)

    if not improve_once(edit plan, order, prices) { return round + 1 }
    order = by_end(plan, urgent_first, is_backward: round % 2 == 0)
  }

  rounds
}

// One round, in which each job moves to its cheapest slots if it gains. Returns whether any did.
fn improve_once(edit plan: Draft, order: [Int], prices: [Price]) -> Bool {
  require prices.size == plan.horizon()
  proved require plan.is_complete() and lists_unfinished(order, plan)
  claim completes(plan, old plan) and lists_unfinished(order, plan)
  claim total_cost(plan.bookings, prices) <= total_cost((old plan).bookings, prices)
  claim result or is_settled(plan, prices)
  claim plans_each_job_at_most(1)

  var has_moved = false
  for done, index in order {
    invariant completes(plan, old plan) and lists_unfinished(order, plan)
    invariant total_cost(plan.bookings, prices) <= total_cost((old plan).bookings, prices)
    invariant has_moved or every at in 0..done { plan.is_settled(order[at], prices) }
    invariant plans_just(order[..done])

    prove order.has(index)

    // The search finds a booking if there is one, so this rules out the panic.
    prove plan.can_take(index, plan.bookings[index])
    moved = plan.cheapest(index, prices) else panic("a job fits where it already is")
    if moved.cost(prices) < plan.bookings[index].cost(prices) {
      plan.move(index, moved)
      has_moved = true
    }
  }

  proof finished_jobs_are_settled(plan, prices)
  has_moved
}

// Plans every job again, from only what's committed. Each in turn, by priority, takes its cheapest
// slots in the capacity that remains. Returns none if one is left with too little room.
fn afresh(current: Draft, priority: Priority, prices: [Price]) -> Draft? {
  require prices.size == current.horizon()
  claim if result is some(plan) { completes(plan, current) and is_settled(plan, prices) }
  claim plans_each_job_at_most(1)

  var plan = try current.committed(current.capacity)
  spec start = plan.bookings
  order = by_priority(current, priority)
  for done, index in order {
    invariant every i, booking in plan.bookings { booking.is_complete() or order[done..].has(i) }
    invariant follows(plan, current)
    invariant every i, booking in plan.bookings { order[..done].has(i) or booking == start[i] }
    invariant every at in 0..done { plan.is_settled(order[at], prices) }
    invariant plans_just(order[..done])

    moved = try plan.cheapest(index, prices)

    // This job only adds to what it had committed, so it frees no room for those that went before.
    prove not order[..done].has(index)
    prove plan.bookings[index].is_on.is_prefix_of(moved.is_on)
    spec before = plan
    plan.move(index, moved)
    prove plan.is_settled(index, prices) by { settles(before, plan, index, prices) }
    prove every at in 0..done { plan.is_settled(order[at], prices) } by {
      stays_settled(before, plan, index, order[at], prices)
    }
  }

  proof finished_jobs_are_settled(plan, prices)
  plan
}

// No job could do better by moving alone.
pub spec fn is_settled(plan: Draft, prices: [Price]) -> Bool {
  every index in 0..plan.bookings.size { plan.is_settled(index, prices) }
}

// One of the ways of planning afresh, or filling a slot at a time, fits every job.
pub spec fn fits_afresh(current: Draft, prices: [Price]) -> Bool {
  require prices.size == current.horizon() <= Size.max_items()

  afresh(current, :most_urgent, prices) is not none
    or afresh(current, :most_urgent, flat(prices)) is not none
    or afresh(current, :greatest_load, prices) is not none
    or afresh(current, :least_time_to_spare, prices) is not none
    or afresh(current, :least_time_to_spare, flat(prices)) is not none
    or in_turns(current) is not none
}

// The plan costs no more than planning afresh by urgency, at the real prices or at flat ones, or by
// load, wherever that fits every job.
pub spec fn is_as_cheap_as_afresh(plan: [Booking], current: Draft, prices: [Price]) -> Bool {
  require prices.size == current.horizon() <= Size.max_items()

  is_as_cheap_as(plan, afresh(current, :most_urgent, prices), prices)
    and is_as_cheap_as(plan, afresh(current, :most_urgent, flat(prices)), prices)
    and is_as_cheap_as(plan, afresh(current, :greatest_load, prices), prices)
}

spec fn is_as_cheap_as(plan: [Booking], other: Draft?, prices: [Price]) -> Bool {
  if other is some(fresh) {
    total_cost(plan, prices) <= total_cost(fresh.bookings, prices)
  }
}

// The call plans each job no more than this many times, by a search for its slots or in turns.
pub spec fn plans_each_job_at_most(times: Int) -> Bool {
  every index: Size {
    Draft.cheapest(_, index).calls.size + in_turns.calls.size <= times
  }
}

// The call has searched at most once for each of these jobs, and not for any other.
spec fn plans_just(indexes: [Int]) -> Bool {
  every index: Size {
    Draft.cheapest(_, index).calls.size <= if indexes.has(index) { 1 } else { 0 }
  }
}

// The call reaches its limit on rounds of improving.
pub spec fn uses_every_round() -> Bool {
  improve_once.calls.size == max_rounds_after_turns
    or (improve_once.calls.size == max_rounds and not tries_turns())
}

// The call plans each job only in its rounds, in this many other searches and once in turns.
spec fn keeps_to_its_rounds(other_searches: Int) -> Bool {
  plans_each_job_at_most(max_rounds_after_turns + other_searches + 1)
    and (plans_each_job_at_most(max_rounds + other_searches) or tries_turns())
}

pub spec fn tries_turns() -> Bool { in_turns called }
