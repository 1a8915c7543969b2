// The orders in which jobs choose their slots.

import ./booking { Booking }
import ./draft { Draft }

// Which job chooses first, when they're all planned afresh. Ties go by urgency.
pub type Priority = most_urgent | greatest_load | least_time_to_spare

// The indexes of the unfinished jobs, in the order in which they choose.
pub fn by_priority(plan: Draft, priority: Priority) -> List<Int> {
  claim lists_unfinished(result, plan)
  claim every j in 0..result.size {
    every i in 0..j { goes_before(plan, priority, result[i], result[j]) }
  }

  by_urgency(plan).sorted_by(index => {
    booking = plan.bookings[index]
    match priority {
      :most_urgent => 0
      :greatest_load => -Int(booking.job.load)
      :least_time_to_spare => {
        min(booking.job.deadline, plan.horizon()) - plan.now - booking.work_left(plan.now)
      }
    }
  })
}

// The indexes of the unfinished jobs. The sort is stable, so the first accepted wins a tie.
pub fn by_urgency(plan: Draft) -> List<Int> {
  claim lists_unfinished(result, plan)
  claim every j in 0..result.size {
    every i in 0..j { is_more_urgent(plan, result[i], result[j]) }
  }

  var order = List<Int>()
  for index, booking in plan.bookings {
    invariant every j in 0..order.size {
      order[j] < index and every i in 0..j { order[i] < order[j] }
    }

    if not booking.is_finished(plan.now) { order.push(index) }
  }

  order.sort_by(index => {
    booking = plan.bookings[index]
    (booking.job.deadline, -booking.work_left(plan.now))
  })

  order
}

// Sorts jobs by when they finish. Those that finish together stay in the order that's given.
pub fn by_end(plan: Draft, indexes: [Int], is_backward: Bool) -> List<Int> {
  proved require every index in indexes { 0 <= index < plan.bookings.size }
  claim every index: Int { result.has(index) == indexes.has(index) }
  claim if are_distinct(indexes) { are_distinct(result) }

  indexes.sorted_by(index => {
    end = plan.bookings[index].end()
    if is_backward { -end } else { end }
  })
}

spec fn goes_before(plan: Draft, priority: Priority, first: Int, second: Int) -> Bool {
  a = plan.bookings.get(first) else return false
  b = plan.bookings.get(second) else return false
  if priority is :greatest_load and a.job.load != b.job.load { return a.job.load > b.job.load }

  (a_spare, b_spare) = (time_to_spare(plan, a), time_to_spare(plan, b))
  if priority is :least_time_to_spare and a_spare != b_spare { return a_spare < b_spare }

  is_more_urgent(plan, first, second)
}

spec fn time_to_spare(plan: Draft, booking: Booking) -> Int {
  min(booking.job.deadline - plan.now, plan.loads.size) - booking.exact_work_left(plan.now)
}

// The earlier deadline comes first, then more work left, and then the job that was accepted first.
spec fn is_more_urgent(plan: Draft, first: Int, second: Int) -> Bool {
  a = plan.bookings.get(first) else return false
  b = plan.bookings.get(second) else return false
  if a.job.deadline != b.job.deadline { return a.job.deadline < b.job.deadline }

  (a_left, b_left) = (a.exact_work_left(plan.now), b.exact_work_left(plan.now))
  if a_left != b_left { a_left > b_left } else { first < second }
}

// It has the index of each unfinished job, once.
pub spec fn lists_unfinished(indexes: [Int], plan: Draft) -> Bool {
  are_distinct(indexes) and every index: Int {
    indexes.has(index)
      == (plan.bookings.get(index) is some(booking) and not booking.has_had_last_stop(plan.now))
  }
}

spec fn are_distinct(indexes: [Int]) -> Bool {
  every j in 0..indexes.size {
    every i in 0..j { indexes[i] != indexes[j] }
  }
}
