// Limits and counts the times that one call plans each job.

import ./draft { Draft }
import ./improving { improve_once }
import ./turns { in_turns }

// The most rounds of improving in one call. Two jobs that are in each other's way can creep along
// a slot at a time, for thousands of rounds.
pub const max_rounds = 25

// The limit if the jobs take turns. That leaves them in many short runs, which are slow to join up.
pub const max_rounds_after_turns = 125

// The most rounds that the current plan gets before it's compared with others. The rest are for
// whichever wins, so that the flat plan is never taken without being improved.
pub const max_first_rounds = 12

// A round searches for each job's slots once. These count a call's other searches for any one job.
// Comparing takes one each for the plan by urgency, the plan by greatest load and the flat plan.
pub const searches_to_compare = 3

// Making room may also go by least time to spare, at the real prices and at flat ones.
pub const searches_to_make_room = searches_to_compare + 2

// Before it makes room, a new capacity asks is_hopeless, which searches once.
pub const searches_to_change_capacity = searches_to_make_room + 1

// So does a new or amended job, and before that it looks for slots around the current plan.
pub const searches_to_admit = searches_to_make_room + 2

// Taking turns makes no search, but it counts as planning each job once more.
const plans_in_turns = 1

// Admitting a job takes the most, and so gives the two limits that Planner claims.
claim max_rounds + searches_to_admit == 32
claim max_rounds_after_turns + searches_to_admit + plans_in_turns == 133

// The call plans each job only in its rounds, in this many other searches and in turns.
pub spec fn keeps_to_its_rounds(other_searches: Int) -> Bool {
  plans_each_job_at_most(max_rounds_after_turns + other_searches + plans_in_turns)
    and (plans_each_job_at_most(max_rounds + other_searches) or tries_turns())
}

// The call plans each job no more than this many times, by a search for its slots or in turns.
pub spec fn plans_each_job_at_most(times: Int) -> Bool {
  every index: Size {
    Draft.cheapest(_, index).calls.size + in_turns.calls.size <= times
  }
}

// The call has searched at most once for each of these jobs, and not for any other.
pub spec fn plans_just(indexes: [Int]) -> Bool {
  every index: Size {
    Draft.cheapest(_, index).calls.size <= if indexes.has(index) { 1 } else { 0 }
  }
}

// The call reaches its limit on rounds of improving.
pub spec fn uses_every_round() -> Bool {
  improve_once.calls.size == max_rounds_after_turns
    or (improve_once.calls.size == max_rounds and not tries_turns())
}

pub spec fn tries_turns() -> Bool { in_turns called }
