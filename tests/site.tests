// Drives the planner as its user would, through random jobs, forecasts and slots. After each step,
// it checks the plan against the plain planner and against machines that only obey the commands.

import offpeak { Cost, Job, Planner, Price, Refusal, Report }
import random
import ../src/model
import ./plain { Entry, Method, Plan }

// No forecast reaches further ahead than this, which keeps it cheap to try every way to run a job.
const lookahead = 12
const capacity = 3

// There are few, so that a name is often in use, or used again.
const names: List<Text> = ["a", "b", "c", "d", "e", "f", "g", "h"]

data Machine { job: Job, accepted_at: Int, is_on: Bool = false, history: Text }

data Site {
  planner: Planner,
  prices: List<Price>,
  machines: List<Machine> = [],
  forgotten: List<Machine> = [],
  // What the machines drew in each slot that has begun.
  meter: List<Int> = [],
  // How each plan so far was arrived at.
  methods: List<Method> = [],
}

test "the rules hold through any mix of jobs, forecasts and passing time" (seed: u64) {
  _ = run_site(seed)
}

test "the rules hold at many busy sites, which accept and interrupt plenty of jobs" {
  set_time_limit(120s)
  var accepted = 0, interrupted = 0, names_reused = 0, methods = List<Method>()
  for seed in 0..300 {
    site = run_site(u64(seed))
    accepted += site.forgotten.size
    interrupted += site.forgotten.count(machine => model.run_lengths(machine.history).size > 1)
    names_reused += site.forgotten.size - Set.of(site.forgotten.map(m => m.job.name)).size
    methods += site.methods
  }

  expect accepted > 2000 and interrupted > 300 and names_reused > 500
  for method in Method.all { expect methods.count(used => used == method) >= 30 }
}

// Returns the site, once all its jobs have finished and been forgotten.
fn run_site(seed: u64) -> Site {
  var rng = random.new(seed)
  prices = random_prices(edit rng, 4 + rng.below(lookahead - 3))
  var site = Site { planner: Planner.new(capacity, prices), prices }

  while site.planner.now < 2 * lookahead {
    now = site.planner.now
    match rng.below(10) {
      0..=2 => site.begin_slot()
      3..=5 => site.submit(random_job(edit rng, now))
      6..=8 => {
        first_slot = rng.below(site.prices.size + 1)
        end = max(now + rng.below(lookahead + 2) - 1, first_slot)
        site.update_forecast(first_slot, random_prices(edit rng, end - first_slot))
      }
      else => site.forget_finished()
    }

    site.check_plan()
  }

  site.finish()
  site
}

fn random_prices(edit rng: random.Rng, count: Int) -> List<Price> {
  List.filled_by(count, _ => Price(rng.below(12) - 2))
}

fn random_job(edit rng: random.Rng, now: Int) -> Job {
  duration = 1 + rng.below(5)
  Job {
    name: names[rng.below(names.size)],
    duration,
    deadline: now + duration + rng.below(8),
    load: u32(1 + rng.below(capacity)),
    min_run: 1 + rng.below(min(duration, 3)),
    interruption_penalty: rng.below(3) * 2,
  }
}

// Lets the forecast run out, by when every job has to have finished.
fn Site.finish(edit self) {
  for _ in @planner.now..=@prices.size {
    @begin_slot()
    @check_plan()
  }

  @forget_finished()
  @check_plan()
  expect @machines.is_empty()
}

fn Site.begin_slot(edit self) {
  for command in @planner.begin_slot() {
    (name, turn_on) = match command {
      :start(named) => (named, true)
      :stop(named) => (named, false)
    }

    edit machine = @machines.first_where(m => m.job.name == name) else panic("an unknown job")
    expect machine.is_on != turn_on
    machine.is_on = turn_on
    expect @load() <= capacity
  }

  for edit machine in @machines {
    machine.history.add(if machine.is_on { "#" } else { "." })
  }

  @meter.push(@load())
  @prices.grow_to(max(@prices.size, @planner.now), 0)
}

fn Site.load(self) -> Int {
  @machines.sum(m => if m.is_on { Int(m.job.load) } else { 0 })
}

fn Site.forget_finished(edit self) {
  finished = @machines.filter(machine => machine.is_finished())
  expected = @report_on(finished)
  expect @planner.forget_finished() == expected

  for machine in finished {
    expect @planner.runs(machine.job.name) is none and @planner.report_for(machine.job.name) is none
  }

  @machines.retain(machine => not machine.is_finished())
  @forgotten += finished
}

fn Machine.is_finished(self) -> Bool { not @is_on and @history.count("#") == @job.duration }

fn Site.submit(edit self, job: Job) {
  before = @plan()
  fault = @fault_of(job)
  expected = if fault is none { before.with_job(job, @prices) } else { none }
  @planner.submit(job) catch refusal {
    expect expected is none and refusal == (fault else :no_room) and @plan() == before
    return
  }

  @machines.push(Machine { job, accepted_at: @planner.now, history: ".".repeat(@planner.now) })
  @check_new_plan(expected else panic("the plain planner refused this job"))
}

// Why the job has to be refused, however much room there is.
fn Site.fault_of(self, job: Job) -> Refusal? {
  earliest_end = i128(@planner.now) + i128(job.duration)
  if @machines.any(machine => machine.job.name == job.name) { return :name_in_use }
  if job.min_run > job.duration { return :shorter_than_min_run }
  if job.load > capacity { return :over_capacity }
  if earliest_end > job.deadline { return :deadline_too_soon }
  if earliest_end > @prices.size { return :forecast_too_short }
  none
}

fn Site.update_forecast(edit self, first_slot: Int, prices: [Price]) {
  for at, price in prices {
    slot = first_slot + at
    if slot == @prices.size {
      @prices.push(price)
    } else if slot >= @planner.now {
      @prices[slot] = price
    }
  }

  before = @plan()
  @planner.update_forecast(first_slot, prices)
  expect @plan().cost(@prices) <= before.cost(@prices)
  @check_new_plan(before.at_prices(@prices))
}

// The plan is the plain planner's, slot for slot, and no job could do better by moving alone.
fn Site.check_new_plan(edit self, expected: (Plan, Method)) {
  (plan, method) = expected
  expect @plan() == plan
  @methods.push(method)

  for index, entry in plan.entries {
    best_cost = plan.cheapest(index, @prices).map(way => model.cost_of(entry.job, way, @prices))
    expect model.cost_of(entry.job, entry.picture, @prices) == best_cost
  }
}

fn Site.check_plan(self) {
  for machine in @machines {
    (job, picture) = (machine.job, @picture_of(machine))
    expect picture.pad_end(@planner.now, '.').starts_with(machine.history)
    expect picture.size <= job.deadline and picture.count("#") == job.duration
    expect model.run_lengths(picture).all(length => length >= job.min_run)
    expect @planner.report_for(job.name) == @report_on([machine])
  }

  plan = @plan()
  for slot in -1..=@prices.size {
    expect @planner.load_in(slot) == (@meter.get(slot) else plan.load_in(slot)) <= capacity
  }

  expect @planner.report() == @report_on(@machines)
}

fn Site.report_on(self, machines: [Machine]) -> Report {
  var planned_cost: Cost = 0, immediate_cost: Cost = 0
  for machine in machines {
    at_once = ".".repeat(machine.accepted_at) + "#".repeat(machine.job.duration)
    immediate_cost += model.cost_of(machine.job, at_once, @prices)
    planned_cost += model.cost_of(machine.job, @picture_of(machine), @prices)
  }

  Report { planned_cost, immediate_cost, saving: immediate_cost - planned_cost }
}

// The planner's plan, as its caller sees it.
fn Site.plan(self) -> Plan {
  entries = @machines.map(machine => Entry { job: machine.job, picture: @picture_of(machine) })
  Plan { capacity, now: @planner.now, entries }
}

fn Site.picture_of(self, machine: Machine) -> Text {
  var picture = ""
  for run in @planner.runs(machine.job.name) else panic("an accepted job was lost") {
    picture += ".".repeat(run.start - picture.size) + "#".repeat(run.end - run.start)
  }

  picture
}
