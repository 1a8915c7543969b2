// Drives the planner as its user would, through random jobs, forecasts and slots. After each step,
// it checks the plan against the plain planner and against machines that only obey the commands.

import offpeak { AmendRefusal, Cost, Job, Load, Planner, Price, Refusal, Report, SlotCount }
import random { Rng }
import ../src/model
import ./plain { Choice, Entry, Method, Plan }
import ./shape { Shape, depot_job, tight_job }

// The plain planner tries every way to run a job, so it's only asked about this many slots.
const plain_limit = 12

// The ways of planning that tight sites often need. The others have sites of their own.
const tight_methods: List<Method> = [
  :kept,
  :for_less(:afresh(:urgency)),
  :for_less(:afresh(:greatest_load)),
  :for_room(:afresh(:urgency)),
  :for_room(:at_flat_prices(:urgency)),
  :for_room(:afresh(:greatest_load)),
  :for_room(:afresh(:least_time_to_spare)),
  :for_room(:at_flat_prices(:least_time_to_spare)),
]

data Machine { job: Job, accepted_at: Int, is_on: Bool = false, history: Text }

type Stage = waiting | running | paused | finished

// What made the planner plan again.
type Cause = new_job | amendment | cancellation | forecast | capacity

// What has happened at a site, so that a test can tell that its sites reach every case.
type Event =
  // A plan was checked against the plain planner's.
  | planned(Cause, Method)
  // These give the stage that the job was at.
  | canceled(Stage)
  | amended(Stage)
  | amendment_refused(AmendRefusal)
  | capacity_refused

data Site {
  planner: Planner,
  capacity: Load,
  prices: List<Price>,
  machines: List<Machine> = [],
  forgotten: List<Machine> = [],
  // What the machines drew in each slot that has begun.
  meter: List<Int> = [],
  events: List<Event> = [],
}

// Runs this many sites, with the seeds from 0 up, and returns all that happened at them.
fn events_at(sites: Size, run: fn(u64) -> Site) -> List<Event> {
  var events = List<Event>()
  for seed in 0..sites { events += run(u64(seed)).events }
  events
}

fn times(events: [Event], wanted: Event) -> Int { events.count(event => event == wanted) }

fn times_for_any_cause(events: [Event], method: Method) -> Int {
  events.count(event => event is :planned(_, used) and used == method)
}

test "the rules hold through any mix of jobs, forecasts and passing time" (seed: u64) {
  _ = run_site(Shape {}, seed)
}

test "the rules hold at any capacity" (capacity: Load, is_extreme: Bool, seed: u64) {
  _ = run_site(Shape { capacity, is_extreme }, seed)
}

test "the rules hold at many busy sites, which accept and interrupt plenty of jobs" {
  set_time_limit(120s)
  var accepted = 0, interrupted = 0, names_reused = 0, events = List<Event>()
  for seed in 0..300 {
    site = run_site(Shape {}, u64(seed))
    accepted += site.forgotten.size
    interrupted += site.forgotten.count(machine => model.run_lengths(machine.history).size > 1)
    names_reused += site.forgotten.size - Set.of(site.forgotten.map(m => m.job.name)).size
    events += site.events
  }

  expect accepted > 2000 and interrupted > 300 and names_reused > 500
  for method in [
    Method.kept,
    :for_less(:afresh(:urgency)),
    :for_room(:afresh(:urgency)),
    :for_room(:at_flat_prices(:urgency)),
  ] {
    expect times_for_any_cause(events, method) >= 30
  }
}

test "the rules hold at many tight sites, which need every way of planning" {
  set_time_limit(120s)
  events = events_at(2000, seed => run_tight_site(seed))
  for method in tight_methods { expect times_for_any_cause(events, method) >= 30 }
}

test "the rules hold with prices, loads and penalties at the ends of their types" {
  shape = Shape { capacity: u32.max_value(), is_extreme: true }
  var jobs = List<Job>()
  for seed in 0..100 {
    jobs += run_site(shape, u64(seed)).forgotten.map(machine => machine.job)
  }

  expect jobs.count(job => job.load == u32.max_value()) > 50
  expect jobs.count(job => job.deadline == Int.max_value()) > 50
  expect jobs.count(job => job.interruption_penalty == Int.max_value()) > 50
}

test "the rules hold for long jobs, over hundreds of slots" {
  set_time_limit(120s)
  site = run_site(Shape { capacity: each(1, 60), lookahead: 200, is_extreme: each(false, true) }, 1)
  expect site.forgotten.any(machine => machine.job.duration > 50)
}

test "the rules hold when jobs are changed" (capacity: Load, is_extreme: Bool, seed: u64) {
  _ = run_site(Shape { capacity, is_extreme, has_changes: true }, seed)
}

test "the rules hold when long jobs are changed" {
  set_time_limit(120s)
  site = run_site(Shape { capacity: each(1, 60), lookahead: 200, has_changes: true }, 1)
  expect site.forgotten.any(machine => machine.job.duration > 50)
}

test "the rules hold at many sites that change jobs at every stage, and give every refusal" {
  set_time_limit(120s)
  events = events_at(1000, seed => run_site(Shape { has_changes: true }, seed))
  for stage in Stage.all {
    expect times(events, :canceled(stage)) >= 30
    if stage != :finished { expect times(events, :amended(stage)) >= 30 }
  }

  for refusal in AmendRefusal.all { expect times(events, :amendment_refused(refusal)) >= 30 }
}

test "the rules hold at many tight sites, whose amendments need every way of planning" {
  set_time_limit(120s)
  events = events_at(3000, seed => run_tight_site(seed, by_amending: true))
  for method in tight_methods { expect times(events, :planned(:amendment, method)) >= 30 }
}

test "the rules hold when the capacity is changed" (capacity: Load, is_extreme: Bool, seed: u64) {
  _ = run_site(Shape { capacity, is_extreme, has_changes: true, has_new_capacities: true }, seed)
}

test "the rules hold when the capacity is changed under long jobs" {
  set_time_limit(120s)
  shape = Shape {
    capacity: each(1, 60),
    lookahead: 200,
    has_changes: true,
    has_new_capacities: true,
  }

  expect run_site(shape, 1).forgotten.any(machine => machine.job.duration > 50)
}

test "the rules hold at many sites that change their jobs and their capacity" {
  set_time_limit(120s)
  shape = Shape { has_changes: true, has_new_capacities: true }
  events = events_at(800, seed => run_site(shape, seed))
  expect times(events, :capacity_refused) >= 30
  for method in [Method.kept, :for_less(:afresh(:urgency)), :for_room(:afresh(:urgency))] {
    expect times(events, :planned(:capacity, method)) >= 30
  }
}

test "the rules hold at many tight sites, whose capacities need every way of planning" {
  set_time_limit(120s)
  events = events_at(2000, run_squeezed_site)
  for method in tight_methods { expect times(events, :planned(:capacity, method)) >= 30 }
}

test "the rules hold at many depots, whose jobs often have to take turns" {
  set_time_limit(120s)
  events = events_at(500, run_depot)
  method = Method.for_room(:taking_turns)
  expect times_for_any_cause(events, method) >= 200
  expect times(events, :planned(:amendment, method)) >= 30
  expect times(events, :planned(:capacity, method)) >= 30
}

test "the rules hold at many sites with high penalties, where flat prices often cost less" {
  set_time_limit(120s)
  shape = Shape { penalty_step: 1000, has_changes: true, has_new_capacities: true }
  events = events_at(600, seed => run_site(shape, seed))
  method = Method.for_less(:at_flat_prices(:urgency))
  expect times_for_any_cause(events, method) >= 30
  expect events.has(:planned(:amendment, method)) and events.has(:planned(:capacity, method))
}

// A u8 picks one of the site's jobs, since a generated name would seldom be in use.
type Call =
  | submit(Job)
  | amend(u8, SlotCount, Int)
  | cancel(u8)
  | update_forecast(Int, List<Price>)
  | set_capacity(Load)
  | begin_slot
  | forget_finished

test "the rules hold whatever is passed" (capacity: Load, prices: List<Price>, calls: List<Call>) {
  var site = Site.new(capacity, prices)
  for call in calls {
    match call {
      :submit(job) => site.submit(job)
      :amend(pick, duration, deadline) => site.amend(site.name_of(pick), duration, deadline)
      :cancel(pick) => site.cancel(site.name_of(pick))
      :update_forecast(first_slot, new_prices) => site.update_forecast(first_slot, new_prices)
      :set_capacity(new_capacity) => site.set_capacity(new_capacity)
      :begin_slot => site.begin_slot()
      :forget_finished => site.forget_finished()
    }

    site.check_plan()
  }

  site.finish()
}

// Returns the site, once all its jobs have finished and been forgotten.
fn run_site(shape: Shape, seed: u64) -> Site {
  var rng = random.new(seed)
  var site = Site.new(shape.capacity, shape.prices(edit rng, 4 + rng.below(shape.lookahead - 3)))

  while site.planner.now < 2 * shape.lookahead {
    now = site.planner.now
    match rng.below(10) {
      0..=2 => site.begin_slot()
      3..=5 => site.submit(shape.job(edit rng, now))
      6..=8 => {
        first_slot = rng.below(site.prices.size + 1)
        end = max(now + rng.below(shape.lookahead + 2) - 1, first_slot)
        site.update_forecast(first_slot, shape.prices(edit rng, end - first_slot))
      }
      else => site.forget_finished()
    }

    site.check_plan()
    if shape.has_changes and rng.below(shape.lookahead) < 6 { site.change_a_job(shape, edit rng) }
    if shape.has_new_capacities and rng.below(shape.lookahead) < 4 {
      site.set_capacity(shape.new_capacity(edit rng))
      site.check_plan()
    }
  }

  site.finish()
  site
}

// A site that's offered more work than it can do, while its first jobs are under way. With
// by_amending, each job first asks for as little as it can, and is then amended to its real terms.
fn run_tight_site(seed: u64, by_amending: Bool = false) -> Site {
  shape = Shape {}
  var rng = random.new(seed)
  var site = Site.new(shape.capacity, shape.prices(edit rng, 5 + rng.below(4)))
  for number in 0..10 {
    if rng.below(6) == 0 { site.begin_slot() }
    job = tight_job(edit rng, "job {number}", site.planner.now)
    if by_amending {
      site.submit(Job { ..job, duration: job.min_run, deadline: Int.max_value() })
      if rng.below(12) == 0 { site.begin_slot() }
      site.amend(job.name, job.duration, job.deadline)
    } else {
      site.submit(job)
    }

    site.check_plan()
  }

  site.finish()
  site
}

// A site that takes on work at a high capacity, which is then lowered a step at a time for as long
// as it can be, and raised again.
fn run_squeezed_site(seed: u64) -> Site {
  var rng = random.new(seed)
  var site = Site.new(7, Shape {}.prices(edit rng, 5 + rng.below(4)))
  for number in 0..6 {
    if rng.below(6) == 0 { site.begin_slot() }
    site.submit(tight_job(edit rng, "job {number}", site.planner.now))
  }

  for capacity in [Load(6), 5, 4, 3, 2, 3, 4, 5] {
    site.set_capacity(capacity)
    site.check_plan()
  }

  site.finish()
  site
}

// A site whose jobs all want most of the same few slots. As they run, they ask for more, and the
// capacity is lowered whenever it can be.
fn run_depot(seed: u64) -> Site {
  var rng = random.new(seed)
  var site = Site.new(6, Shape {}.prices(edit rng, 7))
  for number in 0..7 {
    if rng.below(6) == 0 { site.begin_slot() }
    job = depot_job(edit rng, "job {number}")
    site.submit(job)
    if rng.below(2) == 0 { site.amend(job.name, job.duration + 1, job.deadline) }
    if number >= 3 and site.capacity > 2 { site.set_capacity(site.capacity - 1) }
    site.check_plan()
  }

  site.finish()
  site
}

fn Site.new(capacity: Load, prices: [Price]) -> Site {
  Site { planner: Planner.new(capacity, prices), capacity, prices }
}

// Lets the forecast run out, by when every job has to have finished.
fn Site.finish(edit self) {
  for _ in @planner.now..=@prices.size {
    @begin_slot()
    @check_plan()
  }

  @forget_finished()
  @check_plan()
  expect @machines.is_empty()
}

fn Site.begin_slot(edit self) {
  for command in @planner.begin_slot() {
    (name, turn_on) = match command {
      :start(named) => (named, true)
      :stop(named) => (named, false)
    }

    edit machine = @machines.first_where(m => m.job.name == name) else panic("an unknown job")
    expect machine.is_on != turn_on
    machine.is_on = turn_on

    // After the capacity is lowered, it may take several stops to come within it.
    if turn_on { expect @load() <= @capacity }
  }

  expect @load() <= @capacity
  for edit machine in @machines {
    machine.history.add(if machine.is_on { "#" } else { "." })
  }

  @meter.push(@load())
  @prices.grow_to(max(@prices.size, @planner.now), 0)
}

fn Site.load(self) -> Int {
  @machines.sum(m => if m.is_on { Int(m.job.load) } else { 0 })
}

fn Site.forget_finished(edit self) {
  finished = @machines.filter(machine => machine.is_finished())
  expected = @report_on(finished)
  expect @planner.forget_finished() == expected

  for machine in finished {
    expect @planner.runs(machine.job.name) is none and @planner.report_for(machine.job.name) is none
  }

  @machines.retain(machine => not machine.is_finished())
  @forgotten += finished
}

fn Machine.is_finished(self) -> Bool { not @is_on and @history.count("#") == @job.duration }

fn Site.submit(edit self, job: Job) {
  before = @plan()
  fault = @fault_of(job)
  @planner.submit(job) catch refusal {
    expect refusal == (fault else :no_room) and @plan() == before
    if fault is none and @is_small() { expect before.with_job(job, @prices) is none }
    return
  }

  expect fault is none
  @machines.push(Machine { job, accepted_at: @planner.now, history: ".".repeat(@planner.now) })
  if @is_small() {
    expected = before.with_job(job, @prices) else panic("the plain planner refused this job")
    @check_new_plan(:new_job, expected)
  }
}

fn Machine.stage(self) -> Stage {
  if @is_on { return :running }
  if @is_finished() { return :finished }
  if @history.has('#') { :paused } else { :waiting }
}

// The name of one of the jobs, or now and then of none.
fn Site.name_of(self, pick: Int) -> Text {
  if @machines.get(pick % (@machines.size + 1)) is some(machine) { return machine.job.name }
  @machines.map(machine => machine.job.name).join("") + "?"
}

// Amends or cancels one of the jobs, or now and then one that may not be there.
fn Site.change_a_job(edit self, shape: Shape, edit rng: Rng) {
  job = @machines.get(rng.below(@machines.size + 1))?.job else shape.job(edit rng, @planner.now)
  if rng.below(4) == 0 {
    @cancel(job.name)
  } else {
    terms = shape.amended(edit rng, job)
    @amend(terms.name, terms.duration, terms.deadline)
  }

  @check_plan()
}

fn Site.amend(edit self, name: Str, duration: SlotCount, deadline: Int) {
  before = @plan()
  index = @machines.find_where(machine => machine.job.name == name) else {
    expect @planner.amend(name, duration, deadline) fails :unknown_job
    expect @plan() == before
    @events.push(:amendment_refused(:unknown_job))
    return
  }

  machine = @machines[index]
  job = Job { ..machine.job, duration, deadline }
  fault = @fault_of_amending(index, job)
  only_postpones = not machine.is_finished()
    and duration == machine.job.duration
    and deadline >= machine.job.deadline

  @planner.amend(name, duration, deadline) catch refusal {
    expect not only_postpones
    expect refusal == (fault else :no_room) and @plan() == before
    if fault is none and @is_small() { expect before.amended(index, job, @prices) is none }
    @events.push(:amendment_refused(refusal))
    return
  }

  expect fault is none
  if only_postpones { expect @plan().cost(@prices) <= before.cost(@prices) }
  @events.push(:amended(machine.stage()))
  @machines[index].job = job
  if @is_small() {
    expected = before.amended(index, job, @prices) else panic("the plain planner refused this")
    @check_new_plan(:amendment, expected)
  }
}

// Why a job can't have these terms, however much room there is.
fn Site.fault_of_amending(self, index: Int, job: Job) -> AmendRefusal? {
  (machine, plan) = (@machines[index], @plan())
  left = job.duration - machine.history.count("#")
  earliest_end = i128(@planner.now) + i128(left)
  if machine.is_finished() { return :already_finished }
  if job.min_run > job.duration { return :shorter_than_min_run }
  if left < plan.short_of_minimum(plan.entries[index]) { return :too_late_to_shorten }
  if machine.stage() == :paused and 0 < left < job.min_run { return :too_late_to_shorten }
  if earliest_end > job.deadline { return :deadline_too_soon }
  if earliest_end > @prices.size { return :forecast_too_short }
  none
}

fn Site.cancel(edit self, name: Str) {
  before = @plan()
  index = @machines.find_where(machine => machine.job.name == name) else {
    expect @planner.cancel(name) fails :unknown_job
    expect @plan() == before
    return
  }

  (stage, remaining) = (@machines[index].stage(), before.canceling(index))
  @planner.cancel(name)
  @events.push(:canceled(stage))
  match stage {
    :waiting => _ = @machines.remove(index)
    :running | :paused => @machines[index].job = remaining.entries[index].job
    :finished => {
      expect @plan() == before
      return
    }
  }

  expect @plan().cost(@prices) <= remaining.cost(@prices)
  if @is_small() { @check_new_plan(:cancellation, remaining.at_prices(@prices)) }
}

fn Site.is_small(self) -> Bool { @prices.size - @planner.now <= plain_limit }

// Why the job has to be refused, however much room there is.
fn Site.fault_of(self, job: Job) -> Refusal? {
  earliest_end = i128(@planner.now) + i128(job.duration)
  if @machines.any(machine => machine.job.name == job.name) { return :name_in_use }
  if job.min_run > job.duration { return :shorter_than_min_run }
  if job.load > @capacity { return :over_capacity }
  if earliest_end > job.deadline { return :deadline_too_soon }
  if earliest_end > @prices.size { return :forecast_too_short }
  none
}

fn Site.update_forecast(edit self, first_slot: Int, prices: [Price]) {
  if first_slot > @prices.size {
    expect @planner.update_forecast(first_slot, prices) fails offpeak.ForecastGap { .. }
    return
  }

  for at, price in prices {
    slot = first_slot + at
    if slot == @prices.size {
      @prices.push(price)
    } else if slot >= @planner.now {
      @prices[slot] = price
    }
  }

  before = @plan()
  @planner.update_forecast(first_slot, prices)
  expect @plan().cost(@prices) <= before.cost(@prices)
  if @is_small() { @check_new_plan(:forecast, before.at_prices(@prices)) }
}

fn Site.set_capacity(edit self, capacity: Load) {
  (planner_before, before) = (copy @planner, @plan())
  @planner.set_capacity(capacity) catch :no_room {
    expect capacity < @capacity and not before.is_within(capacity)
    expect @planner == planner_before
    if @is_small() { expect before.at_capacity(capacity, @prices) is none }
    @events.push(:capacity_refused)
    return
  }

  if capacity >= @capacity or before.is_within(capacity) {
    expect @plan().cost(@prices) < before.cost(@prices) or @plan().entries == before.entries
  }

  @capacity = capacity
  if @is_small() {
    expected = before.at_capacity(capacity, @prices) else panic("the plain planner refused this")
    @check_new_plan(:capacity, expected)
  }
}

// The plan is the plain planner's, slot for slot, and no job could do better by moving alone.
fn Site.check_new_plan(edit self, cause: Cause, expected: Choice) {
  Choice { plan, method } = expected
  expect @plan() == plan
  @events.push(:planned(cause, method))

  for index, entry in plan.entries {
    best_cost = plan.cheapest(index, @prices).map(way => model.cost_of(entry.job, way, @prices))
    expect model.cost_of(entry.job, entry.picture, @prices) == best_cost
  }
}

fn Site.check_plan(self) {
  for machine in @machines {
    (job, picture) = (machine.job, @picture_of(machine))
    expect picture.pad_end(@planner.now, '.').starts_with(machine.history)
    expect picture.size <= job.deadline and picture.count("#") == job.duration
    expect model.run_lengths(picture).all(length => length >= job.min_run)
    expect @planner.report_for(job.name) == @report_on([machine])
  }

  // begin_slot held each of the meter's readings against the capacity of its time.
  plan = @plan()
  expect @planner.capacity == @capacity and plan.is_within(@capacity)
  for slot in -1..=@prices.size {
    expect @planner.load_in(slot) == (@meter.get(slot) else plan.load_in(slot))
  }

  expect @planner.report() == @report_on(@machines)
}

fn Site.report_on(self, machines: [Machine]) -> Report {
  var planned_cost: Cost = 0, immediate_cost: Cost = 0
  for machine in machines {
    at_once = ".".repeat(machine.accepted_at) + "#".repeat(machine.job.duration)
    immediate_cost += model.cost_of(machine.job, at_once, @prices)
    planned_cost += model.cost_of(machine.job, @picture_of(machine), @prices)
  }

  Report { planned_cost, immediate_cost, saving: immediate_cost - planned_cost }
}

// The planner's plan, as its caller sees it.
fn Site.plan(self) -> Plan {
  entries = @machines.map(machine => Entry { job: machine.job, picture: @picture_of(machine) })
  Plan { capacity: @capacity, now: @planner.now, entries }
}

fn Site.picture_of(self, machine: Machine) -> Text {
  var picture = ""
  for run in @planner.runs(machine.job.name) else panic("an accepted job was lost") {
    picture += ".".repeat(run.start - picture.size) + "#".repeat(run.end - run.start)
  }

  picture
}
