// Fills the slots one at a time, whatever they cost. That can fit jobs that have to take turns,
// which planning a whole job at a time misses.

import ./booking { Booking }
import ./draft { Draft, completes, follows }
import ./job { shortest_stint }

// Plans every job again, from only what's committed. In each slot the runs that must go on come
// first, and then each other job whose load still fits. Returns none if a job runs out of time.
pub fn in_turns(current: Draft) -> Draft? {
  claim if result is some(plan) { completes(plan, current) }

  var plan = try current.committed(current.capacity)

  // Each job's work that has no slots yet, and the jobs that have any.
  var left = plan.bookings.map(booking => booking.work_left(current.horizon()))
  var waiting = List.filled_by(left.size, index => index)
  for slot in current.now..=current.horizon() {
    invariant follows(plan, current) and is_work_left(left, plan)
    invariant every index in waiting { 0 <= index < left.size }
    invariant every index, work in left { work == 0 or waiting.has(index) }

    waiting.retain(index => left[index] > 0)
    if waiting.is_empty() { return plan }

    // The least time to spare goes first, and then the most urgent, as they stand at this slot.
    waiting.sort_by(index => {
      deadline = plan.bookings[index].job.deadline
      (min(deadline, plan.horizon()) - slot - left[index], deadline, -left[index], index)
    })

    for index in waiting {
      invariant follows(plan, current) and is_work_left(left, plan)
      invariant every i, work in left { work == 0 or waiting.has(i) }

      left[index] -= try take_turn(edit plan, index, slot, left[index])
    }
  }

  none
}

// Gives a job this slot if its load fits, along with any that its run then has to go on for.
// Returns how many it got, or none if it can no longer finish in time.
fn take_turn(edit plan: Draft, index: Size, slot: Size, left: Size) -> Size? {
  require index < plan.bookings.size and slot >= plan.now
  proved require has_work_left(plan.bookings[index], left)
  claim follows(plan, old plan)
  claim plan.bookings == (old plan).bookings.with_item_at(index, plan.bookings[index])
  claim if result is some(slots) { has_work_left(plan.bookings[index], left - slots) }

  booking = plan.bookings[index]
  if left == 0 or booking.end() > slot { return 0 }
  if slot + left > min(booking.job.deadline, plan.horizon()) { return none }

  slots = shortest_stint(booking.job, left, booking.runs_in(slot - 1))
  if plan.add_run(index, slot, slots) { slots } else { 0 }
}

spec fn is_work_left(left: [Int], plan: Draft) -> Bool {
  left.size == plan.bookings.size
    and every index, work in left { has_work_left(plan.bookings[index], work) }
}

// That much of its work has no slots yet, and it's either none or enough for a run of its own.
spec fn has_work_left(booking: Booking, left: Int) -> Bool {
  left == booking.earliest_end() - booking.end() and (left == 0 or left >= booking.job.min_run)
}
