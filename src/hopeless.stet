// Quick tests that no plan at all can fit every job.

import ./draft { Draft }
import ./job { Price }

// Whether it's plain that the jobs can't all be done, however they're moved. It may miss a case.
pub fn is_hopeless(current: Draft, newcomer: Size, prices: [Price]) -> Bool {
  fixed = current.committed()
  is_overloaded(fixed) or fixed.cheapest(newcomer, prices) is none
}

// Puts the work that has no slots yet as late as it can go, and looks for a time by which more work
// is due than the capacity can do.
fn is_overloaded(fixed: Draft) -> Bool {
  var late_loads = List.filled(fixed.loads.size, i128(0))
  for booking in fixed.bookings {
    end = min(booking.job.deadline, fixed.horizon())
    start = end - booking.work_left(booking.end())
    if start < booking.end() { return true }
    for slot in start..end { late_loads[slot - fixed.now] += booking.job.load }
  }

  var unused: i128 = 0
  for at, late_load in late_loads {
    unused += i128(fixed.capacity) - fixed.loads[at] - late_load
    if unused < 0 { return true }
  }

  false
}
