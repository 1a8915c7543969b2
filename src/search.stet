// Finds the cheapest slots for one job, by dynamic programming.
//
// A position in the search is a pair: the slots of work that are `left`, and the `spare` slots that
// the job can still sit out. Together they're all the slots that remain, so they also give the
// time. It takes a step, and two bytes, for each such pair.

part proofs/search

import ./job { Cost, Job, Price, has_no_short_run, shortest_stint }

// What's known of a position, for a job that was off in the slot before it and for one that was on.
// A job that was on has already run for its minimum, since a start takes that many slots at once.
data ByState<T> { was_off: T, was_on: T }

type Move = run | rest | stuck

// Extends is_on, which says what the job has done so far, to its whole duration at the least cost.
// `offers` has a price for each slot that follows is_on, or none where the job has no room. Of
// equally cheap answers it returns the earliest. It returns none if the job doesn't fit.
pub fn cheapest_slots(job: Job, take is_on: List<Bool>, offers: [Price?]) -> List<Bool>? {
  proved require has_no_short_run(is_on, job.min_run)
  spec before = old is_on
  claim if result is some(all) { is_way_to_finish(job, before, offers, all) }
  claim if result is some(all) { all == before or all.last() == true }

  // If there's any way to finish, it finds one that costs no more.
  claim every other: List<Bool> {
    if is_way_to_finish(job, before, offers, other) {
      result is some(all)
        and added_cost(job, before.size, offers, all) <= added_cost(job, before.size, offers, other)
    }
  } by {
    outlook_is_least(job, before, offers, other, before.size)
  }

  var left = job.duration - is_on.count(on => on)
  var spare = offers.size - left
  if left < 0 or spare < 0 { return none }

  // Every call also plans at flat prices, which are all zero. A full search there would double the
  // time of some calls.
  prices_are_flat = offers.all(offer => offer is none or offer == 0)
  if prices_are_flat and slots_at_flat_prices(job, is_on, offers) is some(all) { return all }

  moves = best_moves(job, offers, left)
  while left > 0 {
    invariant is_on.size + spare + left == before.size + offers.size
    invariant is_on.count(on => on) + left == job.duration
    invariant left > 0 or is_on == before or is_on.last() == true
    invariant before.is_prefix_of(is_on)
    invariant every at in before.size..is_on.size {
      if is_on[at] { offers[at - before.size] is not none }
    }

    // A start takes a whole minimum run at once, so the job may rest after any move.
    invariant has_no_short_run(is_on, job.min_run)

    // No move gives up any of the least cost.
    invariant outlook(job, before.size, offers, is_on) == outlook(job, before.size, offers, before)
    decreases spare + left

    was_on = is_on.last() == true
    choice = moves[spare][left]
    match if was_on { choice.was_on } else { choice.was_off } {
      :run => {
        slots = if was_on { 1 } else { job.min_run }
        is_on.grow_by(slots, true)
        proof run_adds_its_cost(job, before.size, offers, is_on, is_on.size - slots)
        left -= slots
      }
      :rest => {
        is_on.push(false)
        spare -= 1
      }
      :stuck => return none
    }
  }

  is_on
}

// A shortcut to the same answer, for when prices are flat. The job runs whenever it can, but if it
// has a penalty, it only starts where it can finish. If this gives none, it may still fit.
fn slots_at_flat_prices(job: Job, before: [Bool], offers: [Price?]) -> List<Bool>? {
  spec work = job.duration - before.count(on => on)
  proved require has_no_short_run(before, job.min_run) and has_flat_prices(offers) and work >= 0
  claim if result is some(all) { is_way_to_finish(job, before, offers, all) }
  claim if result is some(all) { all == before or all.last() == true }
  claim if result is some(all) and outlook(job, before.size, offers, before) is some(best) {
    added_cost(job, before.size, offers, all) <= best
  } by {
    owes_a_penalty(job, offers, 0, work, before.last() == true)
  }

  spec owed = least_penalty(job, offers, 0, work, before.last() == true)
  var is_on = copy before, left = job.duration - before.count(on => on)
  while left > 0 {
    invariant before.is_prefix_of(is_on) and is_on.size <= before.size + offers.size
    invariant is_on.count(on => on) + left == job.duration and 0 <= left <= work
    invariant left > 0 or is_on == before or is_on.last() == true

    // It goes straight on if it can, and otherwise pays for just its last start.
    invariant if before.last() == true and has_room(offers, 0, work) {
      is_on.last() == true and is_on.size + left == before.size + work
    }

    invariant added_cost(job, before.size, offers, is_on) <= if left > 0 { 0 } else { owed }
    decreases before.size + offers.size - is_on.size

    (at, was_on) = (is_on.size - before.size, is_on.last() == true)
    if offers.size - at < left or (not was_on and left < job.min_run) { return none }

    pays_no_penalty = was_on or job.interruption_penalty == 0
    slots = if pays_no_penalty { shortest_stint(job, left, was_on) } else { left }
    if offers[at..at + slots].any(offer => offer is none) {
      is_on.push(false)
    } else {
      is_on.grow_by(slots, true)
      proof run_adds_its_cost(job, before.size, offers, is_on, is_on.size - slots)
      proof only_starts_cost(job, offers, at, slots, was_on)
      left -= slots
    }
  }

  is_on
}

// Returns the best move from each position, indexed by [spare][left].
fn best_moves(job: Job, offers: [Price?], work: Size) -> List<List<ByState<Move>>> {
  require work <= offers.size
  claim result.size == offers.size - work + 1
  claim every spare, row in result {
    row.size == work + 1
      and every left in 1..row.size { is_allowed(job, offers, spare, left, row[left]) }
  }

  claim every spare, row in result {
    every left in 1..row.size { are_best(job, offers, spare, left, row[left]) }
  }

  start_costs = List.filled_by(offers.size, at => start_cost(job, offers, at))

  // The least cost of finishing, by the work that's left. Each row overwrites the one before it.
  var costs = List.filled(work + 1, ByState<Cost?> { was_off: none, was_on: none })
  costs[0] = ByState { was_off: 0, was_on: 0 }

  var moves = List<List<ByState<Move>>>()
  for spare in 0..=offers.size - work {
    invariant every left, cost in costs { are_least(job, offers, spare - 1, left, cost) }

    var row = List.filled(work + 1, ByState<Move> { was_off: :stuck, was_on: :stuck })
    for left in 1..work + 1 {
      invariant every done in 1..left { are_best(job, offers, spare, done, row[done]) }

      // The costs below `left` are this row's, and the rest are still the row before's.
      invariant every done in 0..left { are_least(job, offers, spare, done, costs[done]) }

      at = offers.size - spare - left
      rest = costs[left].was_off

      // This only saves time. On a crowded site, most slots have no room.
      if offers[at] is none {
        (move, _) = cheaper(none, rest)
        row[left] = ByState { was_off: move, was_on: move }
        costs[left].was_on = rest
        continue
      }

      go_on = both(slot_cost(job, offers[at]), costs[left - 1].was_on)
      start = if left < job.min_run {
        none
      } else {
        both(start_costs[at], costs[left - job.min_run].was_on)
      }

      // These are the choices that `least` has.
      prove exact(rest) == least(job, offers, at + 1, left, false)
        and exact(go_on) == least_running(job, offers, at, left, true)
        and exact(start) == least_running(job, offers, at, left, false)

      (off_move, off_cost) = cheaper(start, rest)
      (on_move, on_cost) = cheaper(go_on, rest)
      row[left] = ByState { was_off: off_move, was_on: on_move }
      costs[left] = ByState { was_off: off_cost, was_on: on_cost }
    }

    moves.push(row)
  }

  moves
}

// What the shortest run costs from offers[at] on, or none if it doesn't fit there. A job's
// first start is no interruption, but charging for it too adds the same to every answer.
fn start_cost(job: Job, offers: [Price?], at: Size) -> Cost? {
  claim (result is not none) == has_room(offers, at, job.min_run)
  claim if result is some(total) { total == run_cost(job, offers, at, job.min_run, false) }

  if offers.size - at < job.min_run { return none }
  var cost = Cost(job.interruption_penalty)
  for offer in offers[at..at + job.min_run] { cost += try slot_cost(job, offer) }
  cost
}

fn slot_cost(job: Job, offer: Price?) -> Cost? { Cost(try offer) * Cost(job.load) }

fn both(first: Cost?, second: Cost?) -> Cost? {
  proved require if first is some(a) and second is some(b) {
    Cost.min_value() <= a + b <= Cost.max_value()
  }

  (try first) + (try second)
}

// A tie goes to running, since work that's done early can't be hurt by a later forecast.
fn cheaper(run: Cost?, rest: Cost?) -> (Move, Cost?) {
  match (run, rest) {
    (some(running), some(resting)) if resting < running => (:rest, rest)
    (some(_), _) => (:run, run)
    (none, some(_)) => (:rest, rest)
    (none, none) => (:stuck, none)
  }
}

// It follows `before` with slots that have room, and does the whole job with no short run.
pub spec fn is_way_to_finish(job: Job, before: [Bool], offers: [Price?], way: [Bool]) -> Bool {
  before.is_prefix_of(way)
    and way.size <= before.size + offers.size
    and way.count(on => on) == job.duration
    and has_no_short_run(way, job.min_run)
    and every at in before.size..way.size {
      if way[at] { offers[at - before.size] is not none }
    }
}

// What a way's slots cost from way[from] on, where the offers begin, with a penalty for each start.
pub spec fn added_cost(job: Job, from: Int, offers: [Price?], way: [Bool]) -> Int {
  if way.size <= max(from, 0) { return 0 }
  last = way.size - 1
  earlier = added_cost(job, from, offers, way[..last])
  if not way[last] { return earlier }
  penalty = if way.get(last - 1) == true { 0 } else { job.interruption_penalty }
  earlier + offered_cost(job, offers, last - from) + penalty
}

spec fn offered_cost(job: Job, offers: [Price?], at: Int) -> Int {
  if 0 <= at < offers.size and offers[at] is some(price) { Int(price) * job.load } else { 0 }
}

// A move runs only where there's room and work to do, and rests only if there's a slot to spare.
spec fn is_allowed(
  job: Job,
  offers: [Price?],
  spare: Int,
  left: Int,
  moves: ByState<Move>,
) -> Bool {
  at = offers.size - spare - left
  (if moves.was_off is :run { job.min_run <= left and has_room(offers, at, job.min_run) })
    and (if moves.was_on is :run { has_room(offers, at, 1) })
    and (if moves.was_off is :rest or moves.was_on is :rest { spare > 0 })
}

spec fn has_room(offers: [Price?], from: Int, slots: Int) -> Bool {
  0 <= from
    and from + slots <= offers.size
    and every at in from..from + slots { offers[at] is not none }
}
