// Decides which jobs to move, and in what order.

import ./draft { Draft, is_workable, total_load }
import ./job { Price }

// Plans every job again, from only what's committed. Each in turn, by urgency, takes its cheapest
// slots in the capacity that remains. Returns none if one is left with too little room.
pub fn afresh(current: Draft, prices: [Price]) -> Draft? {
  require prices.size == current.horizon()
  claim if result is some(plan) { completes(plan, current) }

  committed = current.bookings.map(booking => booking.committed(current.now))
  prove every slot: Int {
    total_load(committed, slot) <= total_load(current.bookings, slot)
  }

  var plan = Draft.new(committed, current.capacity, current.now, prices.size)
  order = by_urgency(current)
  for done, index in order {
    invariant follows(plan, current)
    invariant every i, booking in plan.bookings { booking.is_complete() or order[done..].has(i) }

    plan.move(index, try plan.cheapest(index, prices))
  }

  plan
}

// The indexes of the jobs that aren't over. The sort is stable, so the first accepted wins a tie.
fn by_urgency(plan: Draft) -> List<Int> {
  claim every index: Int {
    result.has(index) == (plan.bookings.get(index) is some(booking) and booking.end() >= plan.now)
  }

  var order = List<Int>()
  for index, booking in plan.bookings {
    if booking.end() >= plan.now { order.push(index) }
  }

  order.sort_by(index => {
    booking = plan.bookings[index]
    (booking.job.deadline, -booking.work_left(plan.now))
  })

  order
}

// It has the same jobs and the same past.
pub spec fn follows(plan: Draft, earlier: Draft) -> Bool {
  plan.capacity == earlier.capacity
    and plan.now == earlier.now
    and plan.loads.size == earlier.loads.size
    and plan.bookings.size == earlier.bookings.size
    and every i, booking in plan.bookings { booking.has_past_of(earlier.bookings[i], plan.now) }
}

pub spec fn completes(plan: Draft, earlier: Draft) -> Bool {
  follows(plan, earlier) and every booking in plan.bookings { booking.is_complete() }
}
