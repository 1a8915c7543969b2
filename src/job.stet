// What the user asks for, and the numbers that it's measured in.

// What one unit of load costs for one slot, in any unit of money. It may be negative.
pub type Price = i32

// A share of the capacity, in any unit, such as watts.
pub type Load = u32 where it >= 1

// An amount of money. It's wide enough for any price, at any load, in every slot of a forecast.
pub type Cost = i128

pub type Penalty = Int where it >= 0
pub type SlotCount = Int where it >= 1

pub data Job {
  name: Text,
  // How many slots it has to run for in all.
  duration: SlotCount,
  // It has to be done when this slot begins.
  deadline: Int,
  // What it draws while it runs.
  load: Load = 1,
  // Once started, it runs for at least this many slots.
  min_run: SlotCount = 1,
  // What it costs each time that it's stopped before it's done.
  interruption_penalty: Penalty = 0,
}

// The fewest slots that the job can now run for, if neither this run nor a later one is to be
// short. A job that was on has already run for its minimum.
pub fn shortest_stint(job: Job, left: SlotCount, was_on: Bool) -> SlotCount {
  slots = if was_on { 1 } else { job.min_run }
  if left - slots < job.min_run { left } else { slots }
}

// Adds up the costs of several jobs.
pub fn add_costs(costs: [Cost]) -> Cost {
  claim result == costs.sum()

  var total: Cost = 0
  for cost in costs { total = total.checked_add(cost) else cost_overflow() }
  total
}

// Each slot of work takes a byte of memory, and moves a total or a saving by less than 2^65. So no
// machine can hold enough jobs to get here, but the prover knows nothing of memory.
pub fn cost_overflow() -> never { panic("the jobs' total cost doesn't fit in 128 bits") }

// Wherever a run starts, it's still going for each of its first min_run slots.
pub spec fn has_no_short_run(is_on: [Bool], min_run: Int) -> Bool {
  every start in 0..is_on.size {
    if is_on[start] and (start == 0 or not is_on[start - 1]) {
      start + min_run <= is_on.size and every at in start..start + min_run { is_on[at] }
    }
  }
}
