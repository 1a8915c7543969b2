// Drives the planner as its user would, through random jobs, forecasts and slots. After each step,
// it checks the plan against the plain planner and against machines that only obey the commands.

import offpeak { Cost, Job, Planner, Price }
import random
import ../src/model
import ./plain { Entry, Method, Plan }

// No price or deadline is later than this, which keeps it cheap to try every way to run a job.
const last_slot = 12
const capacity = 3

data Machine { job: Job, accepted_at: Int, is_on: Bool = false, history: Text }

data Site {
  planner: Planner,
  prices: List<Price>,
  machines: List<Machine> = [],
  // How each plan so far was arrived at.
  methods: List<Method> = [],
}

test "the rules hold through any mix of jobs, forecasts and passing time" (seed: u64) {
  _ = run_site(seed)
}

test "the rules hold at many busy sites, which accept and interrupt plenty of jobs" {
  set_time_limit(120s)
  var accepted = 0, interrupted = 0, methods = List<Method>()
  for seed in 0..300 {
    site = run_site(u64(seed))
    accepted += site.machines.size
    interrupted += site.machines.count(machine => model.run_lengths(machine.history).size > 1)
    methods += site.methods
  }

  expect accepted > 900 and interrupted > 150
  for method in Method.all { expect methods.count(used => used == method) >= 30 }
}

// Returns the site, once all its jobs have finished.
fn run_site(seed: u64) -> Site {
  var rng = random.new(seed)
  prices = random_prices(edit rng, 4 + rng.below(last_slot - 3))
  var site = Site { planner: Planner.new(capacity, prices), prices }

  while site.planner.now <= last_slot {
    match rng.below(3) {
      0 => site.begin_slot()
      1 => site.submit(random_job(edit rng, "job {site.machines.size}", site.planner.now))
      else => {
        first_slot = rng.below(min(site.prices.size, last_slot) + 1)
        site.update_forecast(
          first_slot,
          random_prices(edit rng, rng.below(last_slot - first_slot + 1)),
        )
      }
    }

    site.check_plan()
  }

  for machine in site.machines {
    expect not machine.is_on and machine.history.count("#") == machine.job.duration
  }

  report = site.planner.report()
  expect site.planner.forget_finished() == report
  site
}

fn random_prices(edit rng: random.Rng, count: Int) -> List<Price> {
  List.filled_by(count, _ => Price(rng.below(12) - 2))
}

fn random_job(edit rng: random.Rng, name: Str, now: Int) -> Job {
  duration = 1 + rng.below(5)
  Job {
    name,
    duration,
    deadline: min(now + duration + rng.below(8), last_slot),
    load: u32(1 + rng.below(capacity)),
    min_run: 1 + rng.below(min(duration, 3)),
    interruption_penalty: rng.below(3) * 2,
  }
}

fn Site.begin_slot(edit self) {
  for command in @planner.begin_slot() {
    (name, turn_on) = match command {
      :start(named) => (named, true)
      :stop(named) => (named, false)
    }

    edit machine = @machines.first_where(m => m.job.name == name) else panic("an unknown job")
    expect machine.is_on != turn_on
    machine.is_on = turn_on
    expect @machines.sum(m => if m.is_on { Int(m.job.load) } else { 0 }) <= capacity
  }

  for edit machine in @machines {
    machine.history.add(if machine.is_on { "#" } else { "." })
  }

  @prices.grow_to(max(@prices.size, @planner.now), 0)
}

fn Site.submit(edit self, job: Job) {
  before = @plan()
  expected = before.with_job(job, @prices)
  @planner.submit(job) catch _ {
    expect expected is none and @plan() == before
    return
  }

  @machines.push(Machine { job, accepted_at: @planner.now, history: ".".repeat(@planner.now) })
  @check_new_plan(expected else panic("the plain planner refused this job"))
}

fn Site.update_forecast(edit self, first_slot: Int, prices: [Price]) {
  for at, price in prices {
    slot = first_slot + at
    if slot == @prices.size {
      @prices.push(price)
    } else if slot >= @planner.now {
      @prices[slot] = price
    }
  }

  before = @plan()
  @planner.update_forecast(first_slot, prices)
  expect @plan().cost(@prices) <= before.cost(@prices)
  @check_new_plan(before.at_prices(@prices))
}

// The plan is the plain planner's, slot for slot, and no job could do better by moving alone.
fn Site.check_new_plan(edit self, expected: (Plan, Method)) {
  (plan, method) = expected
  expect @plan() == plan
  @methods.push(method)

  for index, entry in plan.entries {
    best_cost = plan.cheapest(index, @prices).map(way => model.cost_of(entry.job, way, @prices))
    expect model.cost_of(entry.job, entry.picture, @prices) == best_cost
  }
}

fn Site.check_plan(self) {
  var immediate_cost: Cost = 0
  for machine in @machines {
    (job, picture) = (machine.job, @picture_of(machine))
    expect picture.pad_end(@planner.now, '.').starts_with(machine.history)
    expect picture.size <= job.deadline and picture.count("#") == job.duration
    expect model.run_lengths(picture).all(length => length >= job.min_run)

    at_once = ".".repeat(machine.accepted_at) + "#".repeat(job.duration)
    immediate_cost += model.cost_of(job, at_once, @prices)
  }

  plan = @plan()
  for slot in 0..=last_slot {
    expect @planner.load_in(slot) == plan.load_in(slot) <= capacity
  }

  expect @planner.report().planned_cost == plan.cost(@prices)
  expect @planner.report().saving == immediate_cost - plan.cost(@prices)
}

// The planner's plan, as its caller sees it.
fn Site.plan(self) -> Plan {
  entries = @machines.map(machine => Entry { job: machine.job, picture: @picture_of(machine) })
  Plan { capacity, now: @planner.now, entries }
}

fn Site.picture_of(self, machine: Machine) -> Text {
  var picture = ""
  for run in @planner.runs(machine.job.name) else panic("an accepted job was lost") {
    picture += ".".repeat(run.start - picture.size) + "#".repeat(run.end - run.start)
  }

  picture
}
