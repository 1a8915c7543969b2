// What the user asks for, and the numbers that it's measured in.

// What one unit of load costs for one slot, in any unit of money. It may be negative.
pub type Price = i32

// A share of the capacity, in any unit, such as watts.
pub type Load = u32 where it >= 1

// An amount of money. It's wide enough for any price, at any load, in every slot of a forecast.
pub type Cost = i128

pub type Penalty = Int where it >= 0
pub type SlotCount = Int where it >= 1

pub data Job {
  name: Text,
  // How many slots it has to run for in all.
  duration: SlotCount,
  // It has to be done when this slot begins.
  deadline: Int,
  // What it draws while it runs.
  load: Load = 1,
  // Once started, it runs for at least this many slots.
  min_run: SlotCount = 1,
  // What it costs each time that it's stopped before it's done.
  interruption_penalty: Penalty = 0,
}

// Wherever a run starts, it's still going for each of its first min_run slots.
pub spec fn has_no_short_run(is_on: [Bool], min_run: Int) -> Bool {
  every start in 0..is_on.size {
    if is_on[start] and (start == 0 or not is_on[start - 1]) {
      start + min_run <= is_on.size and every at in start..start + min_run { is_on[at] }
    }
  }
}
