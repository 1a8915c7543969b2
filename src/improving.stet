// Improves a plan, by moving one job at a time.

import ./draft { Draft, completes, finished_jobs_are_settled, is_settled, total_cost }
import ./effort { plans_each_job_at_most, plans_just }
import ./job { Price }
import ./orders { by_end, by_urgency, lists_unfinished }

pub data Improvement { plan: Draft, rounds_used: Size }

// Moves one job at a time, until none can do better in the capacity that the others leave, or the
// rounds run out.
//
// The first round goes by urgency. A job that moves often frees room for its neighbor in time, so
// later rounds sweep the plan backward and forward in turn. That shifts a whole queue in one round,
// where a fixed order could take a round for each job.
pub fn improved(take plan: Draft, prices: [Price], rounds: Size) -> Improvement {
  require prices.size == plan.horizon()
  proved require plan.is_complete()
  claim completes(result.plan, old plan)
  claim is_settled(result.plan, prices) or result.rounds_used == rounds
  claim total_cost(result.plan.bookings, prices) <= total_cost((old plan).bookings, prices)
  claim improve_once.calls.size == result.rounds_used and result.rounds_used <= rounds
  claim plans_each_job_at_most(result.rounds_used)

  urgent_first = by_urgency(plan)
  var order = copy urgent_first
  for round in 0..rounds {
    // Each round leaves a whole plan, with the same jobs, past and capacity.
    invariant completes(plan, old plan)
    invariant total_cost(plan.bookings, prices) <= total_cost((old plan).bookings, prices)
    invariant lists_unfinished(order, plan) and lists_unfinished(urgent_first, plan)
    invariant improve_once.calls.size == round and plans_each_job_at_most(round)

    has_moved = improve_once(edit plan, order, prices)
    if not has_moved { return Improvement { plan, rounds_used: round + 1 } }
    order = by_end(plan, urgent_first, is_backward: round % 2 == 0)
  }

  Improvement { plan, rounds_used: rounds }
}

// One round, in which each job moves to its cheapest slots if it gains. Returns whether any did.
pub fn improve_once(edit plan: Draft, order: [Int], prices: [Price]) -> Bool {
  require prices.size == plan.horizon()
  proved require plan.is_complete() and lists_unfinished(order, plan)
  claim completes(plan, old plan) and lists_unfinished(order, plan)
  claim total_cost(plan.bookings, prices) <= total_cost((old plan).bookings, prices)
  claim result or is_settled(plan, prices)
  claim plans_each_job_at_most(1)

  var has_moved = false
  for done, index in order {
    invariant completes(plan, old plan) and lists_unfinished(order, plan)
    invariant total_cost(plan.bookings, prices) <= total_cost((old plan).bookings, prices)
    invariant has_moved or every at in 0..done { plan.is_settled(order[at], prices) }
    invariant plans_just(order[..done])

    prove order.has(index)

    // The search finds a booking if there is one, so this rules out the panic.
    prove plan.can_take(index, plan.bookings[index])
    moved = plan.cheapest(index, prices) else panic("a job fits where it already is")
    if moved.cost(prices) < plan.bookings[index].cost(prices) {
      plan.move(index, moved)
      has_moved = true
    }
  }

  proof finished_jobs_are_settled(plan, prices)
  has_moved
}
