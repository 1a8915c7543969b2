// Plans all the jobs afresh, a whole job at a time.

part proofs/afresh

import ./booking { Booking }
import ./draft { Draft, completes, finished_jobs_are_settled, follows, is_settled }
import ./effort { plans_each_job_at_most, plans_just }
import ./job { Price }
import ./orders { Priority, by_priority }

// Plans every job again, from only what's committed. Each in turn, by priority, takes its cheapest
// slots in the capacity that remains. Returns none if one is left with too little room.
pub fn afresh(current: Draft, priority: Priority, prices: [Price]) -> Draft? {
  require prices.size == current.horizon()
  claim if result is some(plan) { completes(plan, current) and is_settled(plan, prices) }
  claim plans_each_job_at_most(1)

  var plan = try current.committed(current.capacity)
  spec start = plan.bookings
  order = by_priority(current, priority)
  for done, index in order {
    invariant every i, booking in plan.bookings { booking.is_complete() or order[done..].has(i) }
    invariant follows(plan, current)
    invariant every i, booking in plan.bookings { order[..done].has(i) or booking == start[i] }
    invariant every at in 0..done { plan.is_settled(order[at], prices) }
    invariant plans_just(order[..done])

    moved = try plan.cheapest(index, prices)

    // This job only adds to what it had committed, so it frees no room for those that went before.
    prove not order[..done].has(index)
    prove plan.bookings[index].is_on.is_prefix_of(moved.is_on)
    spec before = plan
    plan.move(index, moved)
    prove plan.is_settled(index, prices) by { settles(before, plan, index, prices) }
    prove every at in 0..done { plan.is_settled(order[at], prices) } by {
      stays_settled(before, plan, index, order[at], prices)
    }
  }

  proof finished_jobs_are_settled(plan, prices)
  plan
}
