// Why no job in a plan that's made afresh could do better by moving alone.

part of afresh

spec fn differ_only_at(before: Draft, after: Draft, index: Int) -> Bool {
  follows(after, before)
    and 0 <= index < before.bookings.size
    and after.bookings == before.bookings.with_item_at(index, after.bookings[index])
}

// Moving a job doesn't change the room that it has.
proof fn settles(before: Draft, after: Draft, moved: Int, prices: [Price]) {
  require differ_only_at(before, after, moved)
  require every other: Booking {
    if before.can_take(moved, other) {
      after.bookings[moved].exact_cost(prices) <= other.exact_cost(prices)
    }
  }

  claim after.is_settled(moved, prices)

  prove every other: Booking {
    if after.can_take(moved, other) { before.can_take(moved, other) }
  }
}

// A job that only gains slots leaves no new room for another.
proof fn stays_settled(before: Draft, after: Draft, moved: Int, index: Int, prices: [Price]) {
  require differ_only_at(before, after, moved) and index != moved
  require before.bookings[moved].is_on.is_prefix_of(after.bookings[moved].is_on)
  require before.is_settled(index, prices)
  claim after.is_settled(index, prices)

  prove every other: Booking {
    if after.can_take(index, other) { before.can_take(index, other) }
  }
}
