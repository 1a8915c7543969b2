// Why the search finds the cheapest way to finish a job. Its table holds `least`, its answer costs
// exactly that, and no way to finish costs less.

part of search

// The least that the work that's left can cost from offers[at] on, or none if it doesn't fit.
spec fn least(job: Job, offers: [Price?], at: Int, left: Int, was_on: Bool) -> Int? {
  claim if result is some(cost) { -left * (1 << 64) <= cost <= left * (1 << 64) }
  decreases (max(offers.size - at, 0), 1)

  if left == 0 { return 0 }
  if at < 0 or left < 0 or at + left > offers.size { return none }
  lesser(least_running(job, offers, at, left, was_on), least(job, offers, at + 1, left, false))
}

// The same, if the job runs in offers[at].
spec fn least_running(job: Job, offers: [Price?], at: Int, left: Int, was_on: Bool) -> Int? {
  claim if result is some(cost) { -left * (1 << 64) <= cost <= left * (1 << 64) }
  decreases (max(offers.size - at, 0), 0)

  slots = if was_on { 1 } else { job.min_run }
  if left < slots or not has_room(offers, at, slots) { return none }
  later = try least(job, offers, at + slots, left - slots, true)
  run_cost(job, offers, at, slots, was_on) + later
}

spec fn lesser(first: Int?, second: Int?) -> Int? {
  a = first else return second
  b = second else return first
  min(a, b)
}

// What it costs to run for some slots from offers[at] on.
spec fn run_cost(job: Job, offers: [Price?], at: Int, slots: Int, was_on: Bool) -> Int {
  claim if slots >= 0 { -slots * (1 << 63) <= result <= (slots + 1) * (1 << 63) }

  if slots <= 0 {
    return if was_on { 0 } else { job.interruption_penalty }
  }

  run_cost(job, offers, at, slots - 1, was_on) + offered_cost(job, offers, at + slots - 1)
}

// The move leads to the least cost, and is stuck only if the work doesn't fit.
spec fn is_best(job: Job, offers: [Price?], at: Int, left: Int, was_on: Bool, move: Move) -> Bool {
  best = least(job, offers, at, left, was_on)
  match move {
    :run => best is not none and best == least_running(job, offers, at, left, was_on)
    :rest => best is not none and best == least(job, offers, at + 1, left, false)
    :stuck => best is none
  }
}

spec fn are_best(job: Job, offers: [Price?], spare: Int, left: Int, moves: ByState<Move>) -> Bool {
  at = offers.size - spare - left
  is_best(job, offers, at, left, false, moves.was_off)
    and is_best(job, offers, at, left, true, moves.was_on)
}

spec fn are_least(
  job: Job,
  offers: [Price?],
  spare: Int,
  left: Int,
  costs: ByState<Cost?>,
) -> Bool {
  at = offers.size - spare - left
  exact(costs.was_off) == least(job, offers, at, left, false)
    and exact(costs.was_on) == least(job, offers, at, left, true)
}

spec fn exact(cost: Cost?) -> Int? { Int(try cost) }

// The least added cost of any way to finish that begins with `so_far`.
spec fn outlook(job: Job, from: Int, offers: [Price?], so_far: [Bool]) -> Int? {
  left = job.duration - so_far.count(on => on)
  later = try least(job, offers, so_far.size - from, left, so_far.last() == true)
  added_cost(job, from, offers, so_far) + later
}

// A way that's on from `start` to its end costs that run more than it did before.
proof fn run_adds_its_cost(job: Job, from: Int, offers: [Price?], way: [Bool], start: Int) {
  require 0 <= from <= start < way.size
  require every at in start..way.size { way[at] }
  claim added_cost(job, from, offers, way)
    == added_cost(job, from, offers, way[..start])
      + run_cost(job, offers, start - from, way.size - start, way.get(start - 1) == true)
  decreases way.size

  if start < way.size - 1 {
    run_adds_its_cost(job, from, offers, way[..way.size - 1], start)
  }
}

// No way to finish beats the outlook that it had after any number of its slots.
proof fn outlook_is_least(job: Job, before: [Bool], offers: [Price?], way: [Bool], done: Int) {
  require is_way_to_finish(job, before, offers, way) and before.size <= done <= way.size
  claim outlook(job, before.size, offers, way[..done]) is some(best)
    and best <= added_cost(job, before.size, offers, way)
  decreases way.size - done

  if done == way.size { return }
  was_on = way.get(done - 1) == true
  next = if way[done] and not was_on { done + job.min_run } else { done + 1 }
  outlook_is_least(job, before, offers, way, next)
  if way[done] {
    run_adds_its_cost(job, before.size, offers, way[..next], done)
  }
}

spec fn has_flat_prices(offers: [Price?]) -> Bool {
  every offer in offers { offer is none or offer == 0 }
}

// A job with work left has to start again, unless it can go straight on.
spec fn least_penalty(job: Job, offers: [Price?], at: Int, left: Int, was_on: Bool) -> Int {
  if left == 0 or (was_on and has_room(offers, at, left)) { 0 } else { job.interruption_penalty }
}

proof fn only_starts_cost(job: Job, offers: [Price?], at: Int, slots: Int, was_on: Bool) {
  require has_flat_prices(offers)
  claim run_cost(job, offers, at, slots, was_on)
    == if was_on { 0 } else { job.interruption_penalty }
  decreases max(slots, 0)

  if slots > 0 { only_starts_cost(job, offers, at, slots - 1, was_on) }
}

// At flat prices, no way to finish costs less than its least_penalty.
proof fn owes_a_penalty(job: Job, offers: [Price?], at: Int, left: Int, was_on: Bool) {
  require has_flat_prices(offers)
  claim if least(job, offers, at, left, was_on) is some(cost) {
    cost >= least_penalty(job, offers, at, left, was_on)
  }

  decreases max(offers.size - at, 0)

  if left <= 0 or at < 0 or at + left > offers.size { return }
  slots = if was_on { 1 } else { job.min_run }
  only_starts_cost(job, offers, at, slots, was_on)
  owes_a_penalty(job, offers, at + slots, left - slots, true)
  owes_a_penalty(job, offers, at + 1, left, false)
}
