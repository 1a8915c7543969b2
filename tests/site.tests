// Drives the planner as its user would, through random jobs, forecasts and slots. After each step,
// it checks the plan against the slow model and against machines that only obey the commands.

import offpeak { Cost, Job, Planner, Price }
import random
import ../src/model

// No price or deadline is later than this, which keeps it cheap to try every way to run a job.
const last_slot = 12
const capacity = 3

data Machine { job: Job, accepted_at: Int, is_on: Bool = false, history: Text }

data Site { planner: Planner, prices: List<Price>, machines: List<Machine> = [] }

test "the rules hold through any mix of jobs, forecasts and passing time" (seed: u64) {
  _ = run_site(seed)
}

test "the rules hold at many busy sites, which accept and interrupt plenty of jobs" {
  set_time_limit(120s)
  var accepted = 0, interrupted = 0
  for seed in 0..300 {
    machines = run_site(u64(seed))
    accepted += machines.size
    interrupted += machines.count(machine => model.run_lengths(machine.history).size > 1)
  }

  expect accepted > 900 and interrupted > 150
}

// Returns the machines, once they've all finished.
fn run_site(seed: u64) -> List<Machine> {
  var rng = random.new(seed)
  prices = random_prices(edit rng, 4 + rng.below(last_slot - 3))
  var site = Site { planner: Planner.new(capacity, prices), prices }

  while site.planner.now <= last_slot {
    match rng.below(3) {
      0 => site.begin_slot()
      1 => site.submit(random_job(edit rng, "job {site.machines.size}", site.planner.now))
      else => {
        first_slot = rng.below(min(site.prices.size, last_slot) + 1)
        site.update_forecast(
          first_slot,
          random_prices(edit rng, rng.below(last_slot - first_slot + 1)),
        )
      }
    }

    site.check_plan()
  }

  for machine in site.machines {
    expect not machine.is_on and machine.history.count("#") == machine.job.duration
  }

  report = site.planner.report()
  expect site.planner.forget_finished() == report
  site.machines
}

fn random_prices(edit rng: random.Rng, count: Int) -> List<Price> {
  List.filled_by(count, _ => Price(rng.below(12) - 2))
}

fn random_job(edit rng: random.Rng, name: Str, now: Int) -> Job {
  duration = 1 + rng.below(5)
  Job {
    name,
    duration,
    deadline: min(now + duration + rng.below(8), last_slot),
    load: u32(1 + rng.below(capacity)),
    min_run: 1 + rng.below(min(duration, 3)),
    interruption_penalty: rng.below(3) * 2,
  }
}

fn Site.begin_slot(edit self) {
  for command in @planner.begin_slot() {
    (name, turn_on) = match command {
      :start(named) => (named, true)
      :stop(named) => (named, false)
    }

    edit machine = @machines.first_where(m => m.job.name == name) else panic("an unknown job")
    expect machine.is_on != turn_on
    machine.is_on = turn_on
    expect @machines.sum(m => if m.is_on { Int(m.job.load) } else { 0 }) <= capacity
  }

  for edit machine in @machines {
    machine.history.add(if machine.is_on { "#" } else { "." })
  }

  @prices.grow_to(max(@prices.size, @planner.now), 0)
}

fn Site.submit(edit self, job: Job) {
  machine = Machine { job, accepted_at: @planner.now, history: ".".repeat(@planner.now) }
  fits_around_plan = not @ways_to_finish(machine).is_empty()
  before = @plans()
  @planner.submit(job) catch _ {
    expect not fits_around_plan and @plans() == before
    return
  }

  @machines.push(machine)
  @check_no_job_can_do_better()
}

fn Site.update_forecast(edit self, first_slot: Int, prices: [Price]) {
  for at, price in prices {
    slot = first_slot + at
    if slot == @prices.size {
      @prices.push(price)
    } else if slot >= @planner.now {
      @prices[slot] = price
    }
  }

  cost_if_kept = @planned_cost()
  @planner.update_forecast(first_slot, prices)
  expect @planned_cost() <= cost_if_kept
  @check_no_job_can_do_better()
}

fn Site.check_plan(self) {
  var immediate_cost = 0
  for machine in @machines {
    (job, plan) = (machine.job, @plan_of(machine))
    expect plan.starts_with(machine.history)
    expect plan[..job.deadline].count("#") == job.duration and plan.count("#") == job.duration
    expect model.run_lengths(plan).all(length => length >= job.min_run)

    at_once = ".".repeat(machine.accepted_at) + "#".repeat(job.duration)
    immediate_cost += model.cost_of(job, at_once, @prices)
  }

  for slot in 0..=last_slot {
    expect @planner.load_in(slot) == @load_in(slot, "") <= capacity
  }

  expect @planner.report().planned_cost == Cost(@planned_cost())
  expect @planner.report().saving == Cost(immediate_cost - @planned_cost())
}

fn Site.check_no_job_can_do_better(self) {
  for machine in @machines {
    costs = @ways_to_finish(machine).map(way => model.cost_of(machine.job, way, @prices))
    expect model.cost_of(machine.job, @plan_of(machine), @prices) == costs.min()
  }
}

// Every way to finish a machine's job in the capacity that the other jobs leave.
fn Site.ways_to_finish(self, machine: Machine) -> List<Text> {
  (job, now) = (machine.job, @planner.now)
  has_room = List.filled_by(max(min(job.deadline, @prices.size) - now, 0), at => {
    @load_in(now + at, job.name) + job.load <= capacity
  })

  model.ways_to_finish(job, machine.history, has_room)
}

fn Site.load_in(self, slot: Int, except_name: Str) -> Int {
  @machines
    .filter(machine => machine.job.name != except_name and @plan_of(machine)[slot] == '#')
    .sum(machine => Int(machine.job.load))
}

fn Site.planned_cost(self) -> Int {
  @machines.sum(machine => model.cost_of(machine.job, @plan_of(machine), @prices))
}

fn Site.plans(self) -> List<Text> { @machines.map(machine => @plan_of(machine)) }

fn Site.plan_of(self, machine: Machine) -> Text {
  runs = @planner.runs(machine.job.name) else panic("an accepted job was lost")
  model.picture_of(
    List.filled_by(last_slot + 1, slot => runs.any(run => run.start <= slot < run.end))
  )
}
