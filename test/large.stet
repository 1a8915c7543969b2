// Runs the built planner at sizes well beyond a household's, and prints how long each takes.

import offpeak {
  AmendRefusal, CancelRefusal, CapacityRefusal, ForecastGap, Job, Load, Planner, Price, Refusal,
}
import random

fn main() {
  timed("200 jobs over a week of quarter hours, with a forecast each hour of the first day", () => {
    busy_week()
  })

  timed("one job that needs half of a week of minutes", () => long_job())
  timed("the same job, amended and canceled as it runs", () => long_job_changed())
  timed("200 jobs over a week of quarter hours, each amended or canceled", () => changed_week())
  timed("200 jobs over a week of quarter hours, under 50 capacities", () => throttled_week())
  timed("three jobs that take turns through a week of minutes", () => long_turns())
  timed("a year of quarter hours, with 20 jobs and a forecast each day", () => year())
}

fn timed(
  title: Str,
  work: fn() fails Refusal | AmendRefusal | CancelRefusal | CapacityRefusal | ForecastGap,
) {
  start = Clock.monotonic()
  work()
  Console.print("{title}: {(Clock.monotonic() - start).ms()} ms")
}

fn busy_week() {
  var rng = random.new(1)
  var planner = with_week_of_jobs(edit rng)
  var commands = 0
  while planner.now <= 672 {
    if planner.now < 96 and planner.now % 4 == 0 {
      planner.update_forecast(0, forecast(edit rng, 672))
    }

    commands += planner.begin_slot().size
  }

  if commands < 400 { panic("a job wasn't started and stopped") }
  if planner.forget_finished().saving <= 0 { panic("waiting saved nothing") }
}

fn long_job() {
  var rng = random.new(2)
  var planner = Planner.new(1, forecast(edit rng, 10_080))
  planner.submit(Job { name: "long", duration: 5040, deadline: 10_080, min_run: 15 })
  if planner.report().saving <= 0 { panic("waiting saved nothing") }
}

fn long_job_changed() {
  var rng = random.new(2)
  var planner = Planner.new(1, forecast(edit rng, 10_080))
  planner.submit(Job { name: "long", duration: 15, deadline: 15, min_run: 15 })
  _ = planner.begin_slot()
  planner.amend("long", 5040, 10_080)
  if planner.report().saving <= 0 { panic("waiting saved nothing") }
  planner.cancel("long")
  if planner.report().saving != 0 { panic("work that was dropped counted as a saving") }
}

fn changed_week() {
  var rng = random.new(1)
  var planner = with_week_of_jobs(edit rng)
  for number in 0..200 {
    if number % 4 == 0 { _ = planner.begin_slot() }
    job = job_due_this_week(edit rng, number)
    if number % 10 == 0 {
      planner.cancel(job.name)
    } else {
      planner.amend(job.name, job.duration, job.deadline) catch refusal {
        if refusal is not :already_finished | :too_late_to_shorten { fail refusal }
      }
    }
  }

  if planner.report().saving <= 0 { panic("waiting saved nothing") }
}

fn throttled_week() {
  var rng = random.new(1)
  var planner = with_week_of_jobs(edit rng)
  for _ in 0..50 {
    capacity = Load(u32(45 + rng.below(40)))
    planner.set_capacity(capacity)
    for slot in planner.now..672 {
      if planner.load_in(slot) > capacity { panic("slot {slot} is over the new capacity") }
    }

    _ = planner.begin_slot()
  }
}

// Each needs two thirds of the week, and only two can run at once.
fn long_turns() {
  var rng = random.new(4)
  var planner = Planner.new(2, forecast(edit rng, 10_080))
  for name in ["a", "b", "c"] {
    planner.submit(Job { name, duration: 6720, deadline: 10_080 })
  }

  for slot in 0..10_080 {
    if planner.load_in(slot) != 2 { panic("slot {slot} isn't just full") }
  }
}

fn year() {
  var rng = random.new(3)
  var planner = Planner.new(60, [])
  for day in 0..365 {
    planner.update_forecast(planner.now, forecast(edit rng, 96))
    for number in 0..20 {
      planner.submit(random_job(edit rng, day * 20 + number, planner.now + 95))
    }

    for _ in 0..96 { _ = planner.begin_slot() }
    if planner.forget_finished().saving <= 0 { panic("waiting saved nothing") }
  }
}

// A planner that has accepted 200 jobs, over a week of quarter hours.
fn with_week_of_jobs(edit rng: random.Rng) -> Planner {
  var planner = Planner.new(60, forecast(edit rng, 672))
  for number in 0..200 { planner.submit(job_due_this_week(edit rng, number)) }
  planner
}

// It's due at any time after the first day.
fn job_due_this_week(edit rng: random.Rng, number: Int) -> Job {
  random_job(edit rng, number, 96 + rng.below(577))
}

// Prices that rise and fall every 96 slots, with noise.
fn forecast(edit rng: random.Rng, slots: Int) -> List<Price> {
  List.filled_by(slots, slot => Price(10 * (slot % 96 - 48).abs() + rng.below(200)))
}

fn random_job(edit rng: random.Rng, number: Int, deadline: Int) -> Job {
  Job {
    name: "job {number}",
    duration: 4 + rng.below(29),
    deadline,
    load: Load(u32(1 + rng.below(11))),
    min_run: 1 + rng.below(4),
    interruption_penalty: rng.below(300),
  }
}
