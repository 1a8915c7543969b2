// The harness for the random sites. It makes each call as the planner's user would, and checks the
// answer against the plain planner and against machines that only obey the commands.

import offpeak { AmendRefusal, Cost, Job, Load, Planner, Price, Refusal, Report, SlotCount }
import ../src/model
import ./plain { Choice, Entry, Method, Plan }

// The plain planner tries every way to run a job, so it's only asked about this many slots.
const plain_limit = 12

pub data Machine { job: Job, accepted_at: Int, is_on: Bool = false, history: Text }

pub type Stage = waiting | running | paused | finished

// What made the planner plan again.
pub type Cause = new_job | amendment | cancellation | forecast | capacity

// What has happened at a site, so that a test can tell that its sites reach every case.
pub type Event =
  // A plan was checked against the plain planner's.
  | planned(Cause, Method)
  // These give the stage that the job was at.
  | canceled(Stage)
  | amended(Stage)
  | amendment_refused(AmendRefusal)
  | capacity_refused

pub data Site {
  planner: Planner,
  capacity: Load,
  prices: List<Price>,
  machines: List<Machine> = [],
  forgotten: List<Machine> = [],
  // What the machines drew in each slot that has begun.
  meter: List<Int> = [],
  events: List<Event> = [],
}

pub fn Site.new(capacity: Load, prices: [Price]) -> Site {
  Site { planner: Planner.new(capacity, prices), capacity, prices }
}

// Lets the forecast run out, by when every job has to have finished.
pub fn Site.finish(edit self) {
  for _ in @planner.now..=@prices.size {
    @begin_slot()
    @check_plan()
  }

  @forget_finished()
  @check_plan()
  expect @machines.is_empty()
}

pub fn Site.begin_slot(edit self) {
  for command in @planner.begin_slot() {
    (name, turn_on) = match command {
      :start(named) => (named, true)
      :stop(named) => (named, false)
    }

    edit machine = @machines.first_where(m => m.job.name == name) else panic("an unknown job")
    expect machine.is_on != turn_on
    machine.is_on = turn_on

    // After the capacity is lowered, it may take several stops to come within it.
    if turn_on { expect @load() <= @capacity }
  }

  expect @load() <= @capacity
  for edit machine in @machines {
    machine.history.add(if machine.is_on { "#" } else { "." })
  }

  @meter.push(@load())
  @prices.grow_to(max(@prices.size, @planner.now), 0)
}

fn Site.load(self) -> Int {
  @machines.sum(m => if m.is_on { Int(m.job.load) } else { 0 })
}

pub fn Site.forget_finished(edit self) {
  finished = @machines.filter(machine => machine.is_finished())
  expected = @report_on(finished)
  expect @planner.forget_finished() == expected

  for machine in finished {
    expect @planner.runs(machine.job.name) is none and @planner.report_for(machine.job.name) is none
  }

  @machines.retain(machine => not machine.is_finished())
  @forgotten += finished
}

fn Machine.is_finished(self) -> Bool { not @is_on and @history.count("#") == @job.duration }

pub fn Site.submit(edit self, job: Job) {
  before = @plan()
  fault = @fault_of(job)
  @planner.submit(job) catch refusal {
    expect refusal == (fault else :no_room) and @plan() == before
    if fault is none and @is_small() { expect before.with_job(job, @prices) is none }
    return
  }

  expect fault is none
  @machines.push(Machine { job, accepted_at: @planner.now, history: ".".repeat(@planner.now) })
  if @is_small() {
    expected = before.with_job(job, @prices) else panic("the plain planner refused this job")
    @check_new_plan(:new_job, expected)
  }
}

fn Machine.stage(self) -> Stage {
  if @is_on { return :running }
  if @is_finished() { return :finished }
  if @history.has('#') { :paused } else { :waiting }
}

// The name of one of the jobs, or now and then of none.
pub fn Site.name_of(self, pick: Int) -> Text {
  if @machines.get(pick % (@machines.size + 1)) is some(machine) { return machine.job.name }
  @machines.map(machine => machine.job.name).join("") + "?"
}

pub fn Site.amend(edit self, name: Str, duration: SlotCount, deadline: Int) {
  before = @plan()
  index = @machines.find_where(machine => machine.job.name == name) else {
    expect @planner.amend(name, duration, deadline) fails :unknown_job
    expect @plan() == before
    @events.push(:amendment_refused(:unknown_job))
    return
  }

  machine = @machines[index]
  job = Job { ..machine.job, duration, deadline }
  fault = @fault_of_amending(index, job)
  only_postpones = not machine.is_finished()
    and duration == machine.job.duration
    and deadline >= machine.job.deadline

  @planner.amend(name, duration, deadline) catch refusal {
    expect not only_postpones
    expect refusal == (fault else :no_room) and @plan() == before
    if fault is none and @is_small() { expect before.amended(index, job, @prices) is none }
    @events.push(:amendment_refused(refusal))
    return
  }

  expect fault is none
  if only_postpones { expect @plan().cost(@prices) <= before.cost(@prices) }
  @events.push(:amended(machine.stage()))
  @machines[index].job = job
  if @is_small() {
    expected = before.amended(index, job, @prices) else panic("the plain planner refused this")
    @check_new_plan(:amendment, expected)
  }
}

// Why a job can't have these terms, however much room there is.
fn Site.fault_of_amending(self, index: Int, job: Job) -> AmendRefusal? {
  (machine, plan) = (@machines[index], @plan())
  left = job.duration - machine.history.count("#")
  earliest_end = i128(@planner.now) + i128(left)
  if machine.is_finished() { return :already_finished }
  if job.min_run > job.duration { return :shorter_than_min_run }
  if left < plan.short_of_minimum(plan.entries[index]) { return :too_late_to_shorten }
  if machine.stage() == :paused and 0 < left < job.min_run { return :too_late_to_shorten }
  if earliest_end > job.deadline { return :deadline_too_soon }
  if earliest_end > @prices.size { return :forecast_too_short }
  none
}

pub fn Site.cancel(edit self, name: Str) {
  before = @plan()
  index = @machines.find_where(machine => machine.job.name == name) else {
    expect @planner.cancel(name) fails :unknown_job
    expect @plan() == before
    return
  }

  (stage, remaining) = (@machines[index].stage(), before.canceling(index))
  @planner.cancel(name)
  @events.push(:canceled(stage))
  match stage {
    :waiting => _ = @machines.remove(index)
    :running | :paused => @machines[index].job = remaining.entries[index].job
    :finished => {
      expect @plan() == before
      return
    }
  }

  expect @plan().cost(@prices) <= remaining.cost(@prices)
  if @is_small() { @check_new_plan(:cancellation, remaining.at_prices(@prices)) }
}

fn Site.is_small(self) -> Bool { @prices.size - @planner.now <= plain_limit }

// Why the job has to be refused, however much room there is.
fn Site.fault_of(self, job: Job) -> Refusal? {
  earliest_end = i128(@planner.now) + i128(job.duration)
  if @machines.any(machine => machine.job.name == job.name) { return :name_in_use }
  if job.min_run > job.duration { return :shorter_than_min_run }
  if job.load > @capacity { return :over_capacity }
  if earliest_end > job.deadline { return :deadline_too_soon }
  if earliest_end > @prices.size { return :forecast_too_short }
  none
}

pub fn Site.update_forecast(edit self, first_slot: Int, prices: [Price]) {
  if first_slot > @prices.size {
    expect @planner.update_forecast(first_slot, prices) fails offpeak.ForecastGap { .. }
    return
  }

  for at, price in prices {
    slot = first_slot + at
    if slot == @prices.size {
      @prices.push(price)
    } else if slot >= @planner.now {
      @prices[slot] = price
    }
  }

  before = @plan()
  @planner.update_forecast(first_slot, prices)
  expect @plan().cost(@prices) <= before.cost(@prices)
  if @is_small() { @check_new_plan(:forecast, before.at_prices(@prices)) }
}

pub fn Site.set_capacity(edit self, capacity: Load) {
  (planner_before, before) = (copy @planner, @plan())
  @planner.set_capacity(capacity) catch :no_room {
    expect capacity < @capacity and not before.is_within(capacity)
    expect @planner == planner_before
    if @is_small() { expect before.at_capacity(capacity, @prices) is none }
    @events.push(:capacity_refused)
    return
  }

  if capacity >= @capacity or before.is_within(capacity) {
    expect @plan().cost(@prices) < before.cost(@prices) or @plan().entries == before.entries
  }

  @capacity = capacity
  if @is_small() {
    expected = before.at_capacity(capacity, @prices) else panic("the plain planner refused this")
    @check_new_plan(:capacity, expected)
  }
}

// The plan is the plain planner's, slot for slot, and no job could do better by moving alone.
fn Site.check_new_plan(edit self, cause: Cause, expected: Choice) {
  Choice { plan, method } = expected
  expect @plan() == plan
  @events.push(:planned(cause, method))

  for index, entry in plan.entries {
    best_cost = plan.cheapest(index, @prices).map(way => model.cost_of(entry.job, way, @prices))
    expect model.cost_of(entry.job, entry.picture, @prices) == best_cost
  }
}

pub fn Site.check_plan(self) {
  for machine in @machines {
    (job, picture) = (machine.job, @picture_of(machine))
    expect picture.pad_end(@planner.now, '.').starts_with(machine.history)
    expect picture.size <= job.deadline and picture.count("#") == job.duration
    expect model.run_lengths(picture).all(length => length >= job.min_run)
    expect @planner.report_for(job.name) == @report_on([machine])
  }

  // begin_slot held each of the meter's readings against the capacity of its time.
  plan = @plan()
  expect @planner.capacity == @capacity and plan.is_within(@capacity)
  for slot in -1..=@prices.size {
    expect @planner.load_in(slot) == (@meter.get(slot) else plan.load_in(slot))
  }

  expect @planner.report() == @report_on(@machines)
}

fn Site.report_on(self, machines: [Machine]) -> Report {
  var planned_cost: Cost = 0, immediate_cost: Cost = 0
  for machine in machines {
    at_once = ".".repeat(machine.accepted_at) + "#".repeat(machine.job.duration)
    immediate_cost += model.cost_of(machine.job, at_once, @prices)
    planned_cost += model.cost_of(machine.job, @picture_of(machine), @prices)
  }

  Report { planned_cost, immediate_cost, saving: immediate_cost - planned_cost }
}

// The planner's plan, as its caller sees it.
fn Site.plan(self) -> Plan {
  entries = @machines.map(machine => Entry { job: machine.job, picture: @picture_of(machine) })
  Plan { capacity: @capacity, now: @planner.now, entries }
}

fn Site.picture_of(self, machine: Machine) -> Text {
  var picture = ""
  for run in @planner.runs(machine.job.name) else panic("an accepted job was lost") {
    picture += ".".repeat(run.start - picture.size) + "#".repeat(run.end - run.start)
  }

  picture
}
