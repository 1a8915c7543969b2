// Quick tests that no plan at all can fit every job.

part proofs/hopeless

import ./booking { Booking }
import ./draft { Draft, completes, total_load }
import ./job { Price }

// Whether it's plain that the jobs can't all be done, however they're moved. It may miss a case.
pub fn is_hopeless(current: Draft, index: Size, prices: [Price]) -> Bool {
  require index < current.bookings.size and prices.size == current.horizon()
  require not current.bookings[index].is_finished(current.now)
  claim every plan: Draft {
    if completes(plan, current) { not result }
  }

  fixed = current.committed(current.capacity) else return true
  prove every plan: Draft {
    if completes(plan, current) { extends(plan, fixed) }
  }

  prove every plan: Draft {
    if extends(plan, fixed) { fixed.can_take(index, plan.bookings[index]) }
  } by {
    each_job_fits_alone(plan, fixed, index)
  }

  is_overloaded(fixed) or fixed.cheapest(index, prices) is none
}

// Puts the work that has no slots yet as late as it can go, and looks for a time by which more work
// is due than the capacity can do.
fn is_overloaded(fixed: Draft) -> Bool {
  claim every plan: Draft {
    if extends(plan, fixed) { not result }
  }

  (now, horizon) = (fixed.now, fixed.horizon())
  var late_loads = List.filled(fixed.loads.size, i128(0))
  for done, booking in fixed.bookings {
    invariant every at, load in late_loads {
      load == total_late_load(fixed.bookings[..done], horizon, now + at)
    }

    invariant every load in late_loads { 0 <= load <= done * u32.max_value() }

    end = min(booking.job.deadline, horizon)
    start = end - booking.work_left(booking.end())
    if start < booking.end() { return true }

    spec before = late_loads
    for slot in start..end {
      invariant every at, load in late_loads {
        load == before[at] + if start <= now + at < slot { booking.job.load } else { 0 }
      }

      late_loads[slot - now] += booking.job.load
    }
  }

  var unused: i128 = 0
  for at, load in late_loads {
    invariant 0 <= unused <= at * u32.max_value()
    invariant unused == unused_capacity(fixed, now + at)

    unused += i128(fixed.capacity) - fixed.loads[at] - load
    prove every plan: Draft {
      if extends(plan, fixed) { unused >= 0 }
    } by {
      leaves_capacity_unused(plan, fixed, now + at + 1)
    }

    if unused < 0 { return true }
  }

  false
}

// It gives every job its whole duration, just by adding slots after those that are fixed.
spec fn extends(plan: Draft, fixed: Draft) -> Bool {
  completes(plan, fixed)
    and every i, booking in fixed.bookings { booking.is_on.is_prefix_of(plan.bookings[i].is_on) }
}
