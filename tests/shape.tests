// Draws the jobs, prices and capacities for a random site.

import offpeak { Job, Load, Price }
import random { Rng }

pub data Shape {
  capacity: Load = 3,
  // No forecast reaches further ahead than this. Jobs are longer, and more, in proportion.
  lookahead: Int = 12,
  // A penalty is usually nothing, this much or twice this much.
  penalty_step: Int = 2,
  // Whether prices, loads, penalties and deadlines go to the ends of their types.
  is_extreme: Bool = false,
  // Whether jobs are changed after they're accepted.
  has_changes: Bool = false,
  // Whether the capacity is changed while the planner runs.
  has_new_capacities: Bool = false,
}

pub fn Shape.prices(self, edit rng: Rng, count: Int) -> List<Price> {
  List.filled_by(count, _ => {
    Price(@or_extreme(edit rng, rng.below(12) - 2, i32.min_value(), i32.max_value()))
  })
}

pub fn Shape.job(self, edit rng: Rng, now: Int) -> Job {
  duration = 1 + rng.below(@lookahead / 2 - 1)
  deadline = now + duration + rng.below(@lookahead * 2 / 3)
  Job {
    // There are few names, so that one is often in use, or used again.
    name: "job {rng.below(@lookahead * 2 / 3)}",
    duration,
    deadline: @or_extreme(edit rng, deadline, Int.min_value(), Int.max_value()),
    load: u32(@or_extreme(edit rng, 1 + rng.below(@capacity), 1, u32.max_value())),
    min_run: 1 + rng.below(min(duration, @lookahead / 4)),
    interruption_penalty: @or_extreme(edit rng, rng.below(3) * @penalty_step, 0, Int.max_value()),
  }
}

// Up to twice the first capacity.
pub fn Shape.new_capacity(self, edit rng: Rng) -> Load {
  usual = 1 + rng.below(min(2 * Int(@capacity), u32.max_value()))
  u32(@or_extreme(edit rng, usual, 1, u32.max_value()))
}

// The job with a duration and a deadline that are usually near its own, and often the same.
pub fn Shape.amended(self, edit rng: Rng, job: Job) -> Job {
  duration = @or_extreme(edit rng, max(@near(edit rng, job.duration), 1), 1, Int.max_value())
  deadline = @near(edit rng, job.deadline)
  Job {
    ..job,
    duration,
    deadline: @or_extreme(edit rng, deadline, Int.min_value(), Int.max_value()),
  }
}

fn Shape.near(self, edit rng: Rng, number: Int) -> Int {
  if rng.below(4) == 0 { return number }
  number.checked_add(rng.below(@lookahead / 2 + 1) - @lookahead / 4) else number
}

fn Shape.or_extreme(self, edit rng: Rng, usual: Int, lowest: Int, highest: Int) -> Int {
  if not @is_extreme { return usual }
  match rng.below(6) {
    0 => lowest + rng.below(2)
    1 | 2 => highest - rng.below(2)
    else => usual
  }
}
