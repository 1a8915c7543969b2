// Why a plan can be settled without looking at its finished jobs.

part of draft

// A finished job has no other way to run.
pub proof fn finished_jobs_are_settled(plan: Draft, prices: [Price]) {
  claim every index, booking in plan.bookings {
    if booking.has_had_last_stop(plan.now) { plan.is_settled(index, prices) }
  } by {
    prove every other: Booking {
      if other.completes(booking, plan.now) { other == booking }
    } by {
      is_final(booking, other, plan.now)
    }
  }
}
