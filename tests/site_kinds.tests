// The four kinds of random site. Each is drawn from a seed, and is returned once all its jobs have
// finished and been forgotten.

import offpeak { Job, Load }
import random { Rng }
import ./shape { Shape }
import ./site as sites { Site }

// A site of the given shape, which makes its calls in any order.
pub fn run_site(shape: Shape, seed: u64) -> Site {
  var rng = random.new(seed)
  var site = Site.new(shape.capacity, shape.prices(edit rng, 4 + rng.below(shape.lookahead - 3)))

  while site.planner.now < 2 * shape.lookahead {
    now = site.planner.now
    match rng.below(10) {
      0..=2 => site.begin_slot()
      3..=5 => site.submit(shape.job(edit rng, now))
      6..=8 => {
        first_slot = rng.below(site.prices.size + 1)
        end = max(now + rng.below(shape.lookahead + 2) - 1, first_slot)
        site.update_forecast(first_slot, shape.prices(edit rng, end - first_slot))
      }
      else => site.forget_finished()
    }

    site.check_plan()
    if shape.has_changes and rng.below(shape.lookahead) < 6 {
      change_a_job(edit site, shape, edit rng)
    }

    if shape.has_new_capacities and rng.below(shape.lookahead) < 4 {
      site.set_capacity(shape.new_capacity(edit rng))
      site.check_plan()
    }
  }

  site.finish()
  site
}

// Amends or cancels one of the jobs, or now and then one that may not be there.
fn change_a_job(edit site: Site, shape: Shape, edit rng: Rng) {
  job = site.machines.get(rng.below(site.machines.size + 1))?.job
    else shape.job(edit rng, site.planner.now)
  if rng.below(4) == 0 {
    site.cancel(job.name)
  } else {
    terms = shape.amended(edit rng, job)
    site.amend(terms.name, terms.duration, terms.deadline)
  }

  site.check_plan()
}

// A site that's offered more work than it can do, while its first jobs are under way. With
// by_amending, each job first asks for as little as it can, and is then amended to its real terms.
pub fn run_tight_site(seed: u64, by_amending: Bool = false) -> Site {
  shape = Shape {}
  var rng = random.new(seed)
  var site = Site.new(shape.capacity, shape.prices(edit rng, 5 + rng.below(4)))
  for number in 0..10 {
    if rng.below(6) == 0 { site.begin_slot() }
    job = tight_job(edit rng, "job {number}", site.planner.now)
    if by_amending {
      site.submit(Job { ..job, duration: job.min_run, deadline: Int.max_value() })
      if rng.below(12) == 0 { site.begin_slot() }
      site.amend(job.name, job.duration, job.deadline)
    } else {
      site.submit(job)
    }

    site.check_plan()
  }

  site.finish()
  site
}

// A site that takes on work at a high capacity, which is then lowered a step at a time for as long
// as it can be, and raised again.
pub fn run_squeezed_site(seed: u64) -> Site {
  var rng = random.new(seed)
  var site = Site.new(7, Shape {}.prices(edit rng, 5 + rng.below(4)))
  for number in 0..6 {
    if rng.below(6) == 0 { site.begin_slot() }
    site.submit(tight_job(edit rng, "job {number}", site.planner.now))
  }

  for capacity in [Load(6), 5, 4, 3, 2, 3, 4, 5] {
    site.set_capacity(capacity)
    site.check_plan()
  }

  site.finish()
  site
}

// A short job that can wait a little, or a longer one that can't, though it may be due later.
fn tight_job(edit rng: Rng, name: Str, now: Int) -> Job {
  is_long = rng.below(3) == 0
  duration = rng.below(2) + if is_long { 4 } else { 1 }
  Job {
    name,
    duration,
    deadline: now + duration + if is_long { 0 } else { 1 + rng.below(3) },
    load: Load(u32(1 + rng.below(2))),
    min_run: 1 + rng.below(duration),
    interruption_penalty: rng.below(3) * 2,
  }
}

// A site whose jobs all want most of the same few slots. As they run, they ask for more, and the
// capacity is lowered whenever it can be.
pub fn run_depot(seed: u64) -> Site {
  var rng = random.new(seed)
  var site = Site.new(6, Shape {}.prices(edit rng, 7))
  for number in 0..7 {
    if rng.below(6) == 0 { site.begin_slot() }
    job = depot_job(edit rng, "job {number}")
    site.submit(job)
    if rng.below(2) == 0 { site.amend(job.name, job.duration + 1, job.deadline) }
    if number >= 3 and site.capacity > 2 { site.set_capacity(site.capacity - 1) }
    site.check_plan()
  }

  site.finish()
  site
}

// A job that can usually be interrupted, and is due at about slot 7.
fn depot_job(edit rng: Rng, name: Str) -> Job {
  Job {
    name,
    duration: 2 + rng.below(4),
    deadline: 6 + rng.below(3),
    load: Load(u32(1 + rng.below(2))),
    min_run: 1 + rng.below(2),
    interruption_penalty: rng.below(3) * 20,
  }
}
