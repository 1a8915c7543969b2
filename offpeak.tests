// Examples that are small enough to work out by hand, by subject. tests/ has the random sites.

// ---- Helpers ----

// Draws a job's slots from 0 to its last one, with # where it runs.
fn Planner.picture(self, name: Str) -> Text {
  var picture = ""
  for run in @runs(name) else panic("there's no job named {name}") {
    picture = picture.pad_end(run.start, '.') + "#".repeat(run.end - run.start)
  }

  picture
}

// Every job's picture, in the order in which they were accepted.
fn Planner.pictures(self) -> List<Text> { @bookings.map(booking => @picture(booking.job.name)) }

fn Planner.pass(edit self, slots: Int) {
  for _ in 0..slots { _ = @begin_slot() }
}

fn costs(planned_cost: Cost, immediate_cost: Cost, saving: Cost) -> Report {
  Report { planned_cost, immediate_cost, saving }
}

const light = Job { name: "light", duration: 1, deadline: 2 }
const heavy = Job { name: "heavy", duration: 1, deadline: 2, load: 8 }

// ---- Submitting a job ----

test "a job waits for the cheapest slots before its deadline" {
  var planner = Planner.new(1, [9, 2, 3, 9, 1, 0])
  planner.submit(Job { name: "car", duration: 3, deadline: 5 })
  expect planner.runs("car") == [Run { start: 1, end: 3 }, Run { start: 4, end: 5 }]
  expect planner.runs("bus") is none
}

test "jobs run side by side while their loads fit" {
  var planner = Planner.new(10, [5, 1, 4])
  for name in ["a", "b", "c"] {
    planner.submit(Job { name, duration: 1, deadline: 3, load: 5 })
  }

  expect [-1, 0, 1, 2, 3].map(slot => planner.load_in(slot)) == [0, 0, 10, 5, 0]
}

test "a deadline beyond the forecast is planned within it" {
  var planner = Planner.new(1, [3, 2])
  planner.submit(Job { name: "car", duration: 1, deadline: Int.max_value() })
  expect planner.picture("car") == ".#"
}

test "a job can't have a slot that has begun" {
  var planner = Planner.new(1, [1, 5, 4])
  planner.pass(1)
  planner.submit(Job { name: "car", duration: 1, deadline: 3 })
  expect planner.picture("car") == "..#"
}

test "a job takes the earliest of its cheapest ways at negative prices, and no extra slots" {
  (interruption_penalty, picture) = each((8, "#..#"), (9, "..##"))
  var planner = Planner.new(2, [-5, 3, -1, -7])
  planner.submit(Job { name: "a", duration: 2, deadline: 4, load: 2, interruption_penalty })
  expect planner.picture("a") == picture and planner.report() == costs(-16, -4, 12)
}

// ---- Refusals ----

test "a refusal says why" {
  var planner = Planner.new(2, [1, 1, 1, 1])
  planner.submit(Job { name: "first", duration: 2, deadline: 2, load: 2 })

  job = Job { name: "second", duration: 2, deadline: 9 }
  expect planner.submit(Job { ..job, name: "first" }) fails :name_in_use
  expect planner.submit(Job { ..job, min_run: 3 }) fails :shorter_than_min_run
  expect planner.submit(Job { ..job, load: 3 }) fails :over_capacity
  expect planner.submit(Job { ..job, deadline: 1 }) fails :deadline_too_soon
  expect planner.submit(Job { ..job, deadline: Int.min_value() }) fails :deadline_too_soon
  expect planner.submit(Job { ..job, duration: 5 }) fails :forecast_too_short
  expect planner.submit(Job { ..job, deadline: 3 }) fails :no_room

  planner.submit(job)
  expect planner.picture("first") == "##" and planner.picture("second") == "..##"
}

test "a refused job gets the first reason that applies, and changes nothing" {
  var planner = Planner.new(2, [1, 1])
  planner.submit(Job { name: "a", duration: 1, deadline: 2 })
  before = copy planner

  var job = Job { name: "a", duration: 5, deadline: 1, load: 3, min_run: 6 }
  expect planner.submit(job) fails :name_in_use
  job.name = "b"
  expect planner.submit(job) fails :shorter_than_min_run
  job.min_run = 1
  expect planner.submit(job) fails :over_capacity
  job.load = 1
  expect planner.submit(job) fails :deadline_too_soon
  job.deadline = 9
  expect planner.submit(job) fails :forecast_too_short
  expect planner == before
}

// Callers match on all of these, so one more would stop their programs from building.
test "a new job has just six reasons to be refused" {
  expect Refusal.all == [
    :name_in_use,
    :shorter_than_min_run,
    :over_capacity,
    :deadline_too_soon,
    :forecast_too_short,
    :no_room,
  ]
}

test "each failure has a message of its own" {
  expect Set.of(Refusal.all.map(refusal => "{refusal}")).size == Refusal.all.size
  expect "{Refusal.over_capacity}" == "the job's load is more than the whole capacity"
  expect Set.of(AmendRefusal.all.map(refusal => "{refusal}")).size == AmendRefusal.all.size
  expect "{CancelRefusal.unknown_job}" == "the planner holds no job with that name"
  expect "{CapacityRefusal.no_room}".starts_with("no room was found within that capacity")

  gap = ForecastGap { first_unpriced_slot: 3 }
  expect "{gap}" == "the forecast has to begin no later than slot 3"
}

// ---- Who chooses first ----

test "the more urgent job chooses first, even if it came later" {
  var planner = Planner.new(1, [5, 1, 4, 3])
  planner.submit(Job { name: "later", duration: 1, deadline: 4 })
  expect planner.picture("later") == ".#"
  planner.submit(Job { name: "sooner", duration: 1, deadline: 3 })
  expect planner.picture("sooner") == ".#" and planner.picture("later") == "...#"
}

test "of two equal deadlines, the job with more work chooses first" {
  var planner = Planner.new(1, [1, 2, 3, 4, 5])
  planner.submit(Job { name: "short", duration: 1, deadline: 5 })
  planner.submit(Job { name: "long", duration: 2, deadline: 5 })

  // This one doesn't fit around the plan, so they all choose again.
  planner.submit(Job { name: "urgent", duration: 1, deadline: 1 })
  expect planner.picture("long") == ".##" and planner.picture("short") == "...#"
}

test "only the work that's left counts toward urgency" {
  var planner = Planner.new(1, [1, 1, 1, 2, 3, 4])
  planner.submit(Job { name: "long", duration: 3, deadline: 6 })
  planner.submit(Job { name: "short", duration: 2, deadline: 6 })
  planner.pass(2)
  planner.submit(Job { name: "urgent", duration: 1, deadline: 3 })
  expect planner.picture("short") == "...##" and planner.picture("long") == "##...#"
}

test "of two equally urgent jobs, the one that was accepted first chooses first" {
  var planner = Planner.new(1, [1, 3, 2])
  for name in ["older", "newer"] { planner.submit(Job { name, duration: 1, deadline: 3 }) }
  planner.submit(Job { name: "urgent", duration: 1, deadline: 1 })
  expect planner.picture("older") == "..#" and planner.picture("newer") == ".#"
}

test "a heavy job takes the cheap slot from a light one" {
  var planner = Planner.new(8, [1, 100])
  for job in [light, heavy] { planner.submit(job) }
  expect planner.picture("heavy") == "#" and planner.picture("light") == ".#"
  expect planner.report().planned_cost == 108
}

test "a light job keeps the cheap slot if it can't do without it" {
  var planner = Planner.new(8, [1, 100])
  for job in [Job { ..light, deadline: 1 }, heavy] { planner.submit(job) }
  expect planner.picture("light") == "#" and planner.picture("heavy") == ".#"
  expect planner.report().planned_cost == 801
}

test "a heavy job only takes a light one's slot once that's cheaper" {
  var planner = Planner.new(8, [5, 5])
  for job in [light, heavy] { planner.submit(job) }
  expect planner.picture("light") == "#" and planner.picture("heavy") == ".#"
  expect planner.report().planned_cost == 45

  planner.update_forecast(0, [1, 100])
  expect planner.picture("heavy") == "#" and planner.picture("light") == ".#"
  expect planner.report().planned_cost == 108
}

// The light job has run for one of its two slots when the next one turns cheap.
fn with_light_job_running(min_run: SlotCount) -> Planner {
  var planner = Planner.new(8, [5, 5, 5])
  planner.submit(Job { ..light, duration: 2, deadline: 3, min_run, interruption_penalty: 10 })
  planner.submit(Job { ..heavy, deadline: 3 })
  expect planner.begin_slot() == [:start("light")]
  planner.update_forecast(1, [1, 100])
  planner
}

test "a heavy job interrupts a light one, if that saves more than the penalty" {
  var planner = with_light_job_running(min_run: 1)
  expect planner.picture("light") == "#.#" and planner.picture("heavy") == ".#"
  expect planner.report().planned_cost == 123
  expect planner.begin_slot() == [:stop("light"), :start("heavy")]
}

test "a heavy job doesn't cut a light one's minimum run short" {
  planner = with_light_job_running(min_run: 2)
  expect planner.picture("light") == "##" and planner.picture("heavy") == "..#"
  expect planner.report().planned_cost == 806
}

// ---- Forecasts ----

test "a new forecast moves a job that's waiting" {
  var planner = Planner.new(1, [5, 1, 5])
  planner.submit(Job { name: "car", duration: 1, deadline: 9 })
  planner.update_forecast(2, [5, 0])
  expect planner.picture("car") == "...#"
}

test "a price spike stops a job, but only after its minimum run" {
  var planner = Planner.new(1, [1, 1, 1, 1, 2, 2, 2])
  planner.submit(Job { name: "car", duration: 4, deadline: 7, min_run: 2 })
  expect planner.begin_slot() == [:start("car")]
  planner.update_forecast(1, [90, 90, 90])
  expect planner.picture("car") == "##..##"
}

test "a job that has too little left for another run isn't stopped" {
  var planner = Planner.new(1, [1, 1, 1, 2, 2, 2])
  planner.submit(Job { name: "car", duration: 3, deadline: 6, min_run: 2 })
  planner.pass(2)
  planner.update_forecast(2, [90])
  expect planner.picture("car") == "###"
}

test "a job isn't moved to slots that are only as cheap" {
  var planner = Planner.new(1, [5, 1])
  planner.submit(Job { name: "car", duration: 1, deadline: 2 })
  planner.update_forecast(0, [1, 1])
  expect planner.picture("car") == ".#"
}

test "the urgent job doesn't get a newly cheap slot that the other can't do without" {
  var planner = Planner.new(1, [1, 5, 5, 5])
  planner.submit(Job { name: "backup", duration: 1, deadline: 3 })
  planner.submit(Job { name: "kiln", duration: 3, deadline: 4, min_run: 3 })
  planner.update_forecast(0, [5, 1, 5, 5])
  expect planner.picture("backup") == "#" and planner.picture("kiln") == ".###"
}

test "the urgent job doesn't get a newly cheap slot if the whole plan would cost more" {
  var planner = Planner.new(5, [1, 2, 50])
  planner.submit(Job { name: "lamp", duration: 1, deadline: 2 })
  planner.submit(Job { name: "kiln", duration: 1, deadline: 3, load: 5 })
  planner.update_forecast(0, [40, 2, 50])
  expect planner.picture("lamp") == "#" and planner.picture("kiln") == ".#"
}

test "jobs trade places when that's cheaper, though neither could move alone" {
  var planner = Planner.new(5, [1, 2])
  planner.submit(Job { name: "kiln", duration: 1, deadline: 2, load: 5 })
  planner.submit(Job { name: "lamp", duration: 1, deadline: 2 })
  planner.update_forecast(0, [2, 1])
  expect planner.picture("kiln") == ".#" and planner.picture("lamp") == "#"
}

test "a forecast may begin in the past, but may not leave a gap" {
  var planner = Planner.new(1, [1, 2, 3])
  planner.pass(1)
  planner.update_forecast(-1, [7, 7, 7])
  planner.update_forecast(Int.min_value(), [8])
  planner.update_forecast(3, [])
  expect planner.update_forecast(4, [9]) fails ForecastGap { first_unpriced_slot: 3 }
  expect planner.update_forecast(Int.max_value(), [9]) fails ForecastGap { .. }
  expect planner.prices == [1, 7, 3]
}

test "planning resumes after the forecast has run out" {
  var planner = Planner.new(1, [])
  planner.pass(3)
  job = Job { name: "car", duration: 1, deadline: 9 }
  expect planner.submit(job) fails :forecast_too_short
  planner.update_forecast(3, [4, 2])
  planner.submit(job)
  expect planner.picture("car") == "....#"
}

test "a high estimate makes room in a short forecast, and counts until it's replaced" {
  var planner = Planner.new(1, [1, 1, 1, 1])
  planner.submit(Job { name: "backup", duration: 4, deadline: 1000 })
  car = Job { name: "car", duration: 1, deadline: 2 }
  expect planner.submit(car) fails :no_room

  planner.update_forecast(4, [99])
  planner.submit(car)
  expect planner.pictures() == [".####", "#"] and planner.report().planned_cost == 103

  planner.update_forecast(4, [2])
  expect planner.pictures() == [".####", "#"] and planner.report().planned_cost == 6
}

// ---- Making room ----

test "a job that fits around the plan is accepted, though planning afresh would strand another" {
  var planner = Planner.new(1, [1, 1, 1, 5, 5, 5])
  planner.submit(Job { name: "kiln", duration: 3, deadline: 5, min_run: 3 })
  planner.update_forecast(0, [5, 5, 1, 9, 9, 9])
  planner.submit(Job { name: "backup", duration: 1, deadline: 4 })
  expect planner.picture("kiln") == "###" and planner.picture("backup") == "...#"
}

test "an urgent job interrupts another, but only after its minimum run" {
  var planner = Planner.new(1, [1, 1, 1, 1, 1, 1])
  planner.submit(Job { name: "car", duration: 4, deadline: 6, min_run: 2 })
  planner.pass(1)
  expect planner.submit(Job { name: "backup", duration: 1, deadline: 2 }) fails :no_room
  planner.submit(Job { name: "backup", duration: 1, deadline: 3 })
  expect planner.picture("car") == "##.##" and planner.picture("backup") == "..#"
}

test "jobs that have to make room choose again by urgency, at the real prices" {
  var planner = Planner.new(5, [1, 5, 2, 9])
  planner.submit(Job { name: "kiln", duration: 1, deadline: 3, load: 5 })
  planner.submit(Job { name: "lamp", duration: 1, deadline: 4 })
  expect planner.picture("kiln") == "#" and planner.picture("lamp") == "..#"

  // The flat plan would give the kiln the dear slot, and neither could then move alone.
  planner.submit(Job { name: "urgent", duration: 1, deadline: 1, load: 5 })
  expect planner.picture("kiln") == "..#" and planner.picture("lamp") == ".#"
}

test "a job gives up the cheapest slot to make room for a long run" {
  var planner = Planner.new(1, [5, 1, 5, 5, 4])
  planner.submit(Job { name: "backup", duration: 1, deadline: 3 })
  planner.submit(Job { name: "kiln", duration: 3, deadline: 4, min_run: 3 })
  expect planner.picture("backup") == "#" and planner.picture("kiln") == ".###"
}

test "a job that the flat plan moved for nothing goes back to its cheapest slot" {
  var planner = Planner.new(1, [5, 1, 5, 5, 4, 2])
  planner.submit(Job { name: "backup", duration: 1, deadline: 3 })
  planner.submit(Job { name: "car", duration: 1, deadline: 6 })
  planner.submit(Job { name: "kiln", duration: 3, deadline: 4, min_run: 3 })
  expect planner.picture("kiln") == ".###" and planner.picture("car") == ".....#"
}

test "a job with no time to spare, by its deadline or the forecast's end, chooses first to fit" {
  var planner = Planner.new(2, [5, 5, 5])
  for name in ["a", "b"] { planner.submit(Job { name, duration: 1, deadline: 2 }) }
  planner.submit(Job { name: "c", duration: 3, deadline: each(3, 50) })
  expect planner.pictures() == ["#", ".#", "###"]
  expect planner.report().planned_cost == 25

  before = copy planner
  expect planner.submit(Job { name: "d", duration: 1, deadline: 2 }) fails :no_room
  expect planner == before
}

test "a job gives up the cheapest slot to make room beside one that can't wait" {
  var planner = Planner.new(2, [5, 1, 1, 1])
  planner.submit(Job { name: "a", duration: 1, deadline: 2 })
  planner.submit(Job { name: "b", duration: 2, deadline: 3, min_run: 2 })
  planner.submit(Job { name: "c", duration: 4, deadline: 4 })
  expect planner.pictures() == ["#", ".##", "####"]
  expect planner.report().planned_cost == 15
}

// ---- Taking turns ----

test "a new or amended job is accepted if the jobs fit by taking turns" {
  var planner = Planner.new(2, [5, 6, 9])
  for name in ["a", "b"] { planner.submit(Job { name, duration: 2, deadline: 3 }) }
  duration = each(1, 2)
  planner.submit(Job { name: "c", duration, deadline: 3 })
  if duration == 1 { planner.amend("c", 2, 3) }
  expect planner.pictures() == ["##", "#.#", ".##"] and planner.report().planned_cost == 40

  before = copy planner
  expect planner.submit(Job { name: "d", duration: 1, deadline: 3 }) fails :no_room
  expect planner == before
}

test "jobs that take turns don't cut a minimum run short" {
  var planner = Planner.new(2, [5, 6, 9])
  for (name, min_run) in [("a", 1), ("b", 2), ("c", 1)] {
    planner.submit(Job { name, duration: 2, deadline: 3, min_run })
  }

  expect planner.pictures() == ["#.#", "##", ".##"] and planner.report().planned_cost == 40
}

test "jobs that are due after the forecast's end take turns within it, and move when it grows" {
  var planner = Planner.new(2, [5, 6, 9])
  for (name, deadline) in [("a", 100), ("b", 3), ("c", 50)] {
    planner.submit(Job { name, duration: 2, deadline })
  }

  expect planner.pictures() == [".##", "##", "#.#"] and planner.report() == costs(40, 33, -7)

  planner.update_forecast(3, [1])
  expect planner.pictures() == [".#.#", "##", "#..#"] and planner.report() == costs(24, 33, 9)
}

// ---- The flat plan as a rival ----

fn with_batch_and_car(interruption_penalty: Penalty) -> Planner {
  var planner = Planner.new(1, [5, 1, 5, 9])
  planner.submit(Job { name: "batch", duration: 3, deadline: 4, interruption_penalty })
  planner.submit(Job { name: "car", duration: 1, deadline: 3 })
  planner
}

test "a job gives up the cheapest slot to spare another a penalty" {
  planner = with_batch_and_car(1_000_000)
  expect planner.report().planned_cost == 20
  expect planner.pictures() == [".###", "#"]
}

test "the flat plan isn't taken if it only ties" {
  planner = with_batch_and_car(0)
  expect planner.pictures() == ["#.##", ".#"] and planner.report().planned_cost == 20
}

test "the flat plan is improved before it's taken" {
  var planner = Planner.new(1, [9, 3, 1, 2, 2])
  planner.submit(Job { name: "car", duration: 1, deadline: 3 })
  planner.submit(Job { name: "batch", duration: 3, deadline: 5, interruption_penalty: 1000 })
  expect planner.report().planned_cost == 8
  expect planner.pictures() == [".#", "..###"]
}

// ---- Rounds of improving ----

test "a slot that's freed after a job's turn is offered first to the job that finishes last" {
  var planner = Planner.new(1, [1, 2, 3, 4])
  for name in ["first", "second"] { planner.submit(Job { name, duration: 1, deadline: 3 }) }
  planner.submit(Job { name: "third", duration: 1, deadline: 4 })
  planner.update_forecast(0, [5, 5, 1, 0])
  expect planner.pictures() == ["#", "..#", "...#"]
}

// The batch fills all but one slot of a week around the kiln, so the two can only creep toward its
// end, by a slot in two rounds. Before it are two jobs that strand each other if they choose again.
fn with_creeping_jobs() -> Planner {
  first = List.filled_by(420, slot => Price(if 65 <= slot < 125 { 1000 } else { 2000 }))
  var planner = Planner.new(14, [5, 1, 5, 5] + first)
  planner.submit(Job { name: "a", duration: 1, deadline: 3, load: 14 })
  planner.submit(Job { name: "b", duration: 3, deadline: 4, load: 14, min_run: 3 })
  planner.submit(Job { name: "kiln", duration: 60, deadline: 424, load: 11, min_run: 60 })
  planner.submit(Job {
    name: "batch",
    duration: 359,
    deadline: 425,
    load: 7,
    interruption_penalty: 500,
  })

  planner
}

// Prices that rise and fall each day, and are 1 lower than the day before.
fn falling_week() -> List<Price> {
  List.filled_by(420, slot => Price(1000 + 2 * min(slot % 60, 60 - slot % 60) - slot / 60))
}

test "a call that runs out of rounds keeps what it gained, and the next one carries on" {
  var planner = with_creeping_jobs()
  expect planner.runs("kiln") == [Run { start: 69, end: 129 }]

  // A dearer first day keeps the flat plan from winning.
  var daily = falling_week()
  for slot in 0..60 { daily[slot] += 2 }
  planner.update_forecast(4, daily)
  expect planner.runs("kiln") == [Run { start: 81, end: 141 }]

  cost = planner.report().planned_cost
  planner.update_forecast(4, daily)
  expect planner.report().planned_cost < cost
}

test "jobs that creep leave some rounds for the flat plan" {
  var planner = with_creeping_jobs()
  planner.submit(Job { name: "lamp", duration: 1, deadline: 424 })
  planner.update_forecast(4, falling_week())
  expect planner.runs("batch")?.size == 1
  expect planner.runs("lamp") == [Run { start: 364, end: 365 }]
}

// ---- Canceling and amending ----

// The job has run for three of its five slots, and has been stopped for a dear one.
fn with_paused_job() -> Planner {
  var planner = Planner.new(1, [1, 1, 1, 50, 2, 2])
  planner.submit(Job { name: "a", duration: 5, deadline: 6, min_run: 2, interruption_penalty: 3 })
  expect planner.picture("a") == "###.##" and planner.report().planned_cost == 10
  planner.pass(4)
  planner
}

test "a job that's canceled before it starts is dropped, which frees its slots and its name" {
  var planner = Planner.new(1, [1, 5, 9])
  a = Job { name: "a", duration: 1, deadline: 2 }
  for job in [a, Job { name: "b", duration: 1, deadline: 3 }] { planner.submit(job) }
  expect planner.pictures() == ["#", ".#"]

  planner.cancel("a")
  expect planner.picture("b") == "#" and planner.report() == costs(1, 1, 0)
  expect planner.runs("a") is none and planner.report_for("a") is none
  expect planner.cancel("a") fails :unknown_job
  expect planner.amend("a", 1, 2) fails :unknown_job
  planner.submit(a)
}

test "a running job that's canceled stops once it has run for its minimum" {
  var planner = Planner.new(1, [1, 2, 3, 4, 5, 6])
  planner.submit(Job { name: "car", duration: 4, deadline: 4, min_run: 3 })
  planner.submit(Job { name: "b", duration: 1, deadline: 6 })
  expect planner.picture("b") == "....#"
  planner.pass(1)
  expect planner.amend("car", 2, 4) fails :shorter_than_min_run

  planner.cancel("car")
  expect planner.picture("car") == "###" and planner.picture("b") == "...#"
  expect planner.report_for("car") == costs(6, 6, 0)
  for _ in 1..=2 { expect planner.begin_slot() == [] }
  expect planner.begin_slot() == [:stop("car"), :start("b")]

  before = copy planner
  planner.cancel("car")
  expect planner == before
}

test "canceling a job that takes turns lets another join up its runs" {
  var planner = Planner.new(2, [5, 6, 9])
  for name in ["a", "b", "c"] { planner.submit(Job { name, duration: 2, deadline: 3 }) }
  expect planner.begin_slot() == [:start("a"), :start("b")]

  planner.cancel("a")
  expect planner.pictures() == ["#", "##", ".##"] and planner.report() == costs(31, 27, -4)
  expect planner.begin_slot() == [:stop("a"), :start("c")]
  expect planner.begin_slot() == [:stop("b")]
  expect planner.begin_slot() == [:stop("c")]
}

test "a paused job that's left with no work is finished at once, and pays no penalty" {
  var planner = with_paused_job()
  if each(false, true) { planner.amend("a", 3, 6) } else { planner.cancel("a") }
  expect planner.report() == costs(3, 3, 0)
  expect planner.amend("a", each(1, 3, 5), 6) fails :already_finished

  var forgetful = copy planner
  expect forgetful.forget_finished() == costs(3, 3, 0)
  expect forgetful.runs("a") is none
  for _ in 4..=7 { expect planner.begin_slot() == [] }
}

test "a second run that's under way can't be cut below the minimum" {
  var planner = with_paused_job()
  expect planner.begin_slot() == [:start("a")]
  expect planner.amend("a", 4, 6) fails :too_late_to_shorten
  planner.cancel("a")
  expect planner.picture("a") == "###.##"
}

test "a canceled job can be extended until its stop" {
  var planner = Planner.new(1, [1, 1, 1])
  planner.submit(Job { name: "car", duration: 3, deadline: 3 })
  planner.pass(1)
  planner.cancel("car")
  planner.amend("car", 2, 3)
  expect planner.begin_slot() == []
  expect planner.begin_slot() == [:stop("car")]
}

test "a refused amendment gives the first reason that applies, and changes nothing" {
  var planner = with_paused_job()
  expect planner.amend("b", 1, 0) fails :unknown_job
  expect planner.amend("a", 1, 0) fails :shorter_than_min_run
  expect planner.amend("a", each(2, 4), each(0, 6)) fails :too_late_to_shorten
  expect planner.amend("a", 6, 6) fails :deadline_too_soon
  expect planner.amend("a", 3, 3) fails :deadline_too_soon
  expect planner.amend("a", Int.max_value(), Int.min_value()) fails :deadline_too_soon
  expect planner.amend("a", 6, 9) fails :forecast_too_short
  expect planner.amend("a", Int.max_value() - 1, Int.max_value()) fails :forecast_too_short
  expect planner == with_paused_job()
}

test "a job can be extended during its last slot, and goes straight on" {
  var planner = Planner.new(1, [1, 1, 2, 7, 9])
  planner.submit(Job { name: "backup", duration: 2, deadline: 2, min_run: 2 })
  planner.submit(Job { name: "b", duration: 1, deadline: 4 })
  expect planner.picture("b") == "..#"
  planner.pass(2)

  var too_late = copy planner
  too_late.pass(1)
  expect too_late.amend("backup", 3, 5) fails :already_finished

  planner.amend("backup", 3, 5)
  expect planner.picture("backup") == "###" and planner.picture("b") == "...#"
  expect planner.report().planned_cost == 11
  expect planner.begin_slot() == []
}

test "a sooner deadline moves other jobs, and a later one lets them move back" {
  var planner = Planner.new(1, [9, 5, 1, 1])
  planner.submit(Job { name: "a", duration: 1, deadline: 2 })
  planner.submit(Job { name: "car", duration: 2, deadline: 4, min_run: 2 })
  expect planner.picture("a") == ".#" and planner.picture("car") == "..##"
  expect planner.report().planned_cost == 7
  first = copy planner

  planner.amend("car", 2, 3)
  expect planner.picture("a") == "#" and planner.picture("car") == ".##"
  expect planner.report() == costs(15, 23, 8)

  second = copy planner
  expect planner.amend("car", 2, 2) fails :no_room
  expect planner == second

  planner.amend("car", 2, 4)
  expect planner == first
}

test "an amended job keeps its slots only while they suit it" {
  var planner = Planner.new(1, [5, 1])
  planner.submit(Job { name: "a", duration: 1, deadline: 2 })
  planner.update_forecast(0, [1, 1, 1])
  expect planner.picture("a") == ".#"
  planner.amend("a", 1, 3)
  expect planner.picture("a") == ".#"
  planner.amend("a", 2, 3)
  expect planner.picture("a") == "##"
}

test "less work may find no room, if it needs a longer run" {
  var planner = Planner.new(1, [1, 1, 1, 1, 1])
  planner.submit(Job { name: "car", duration: 4, deadline: 5, min_run: 2 })
  planner.pass(2)
  planner.submit(Job { name: "urgent", duration: 1, deadline: 3 })
  expect planner.amend("car", 3, 5) fails :no_room
  expect planner.picture("car") == "##.##"
}

fn with_x_due_before_y() -> Planner {
  var planner = Planner.new(1, [1, 3, 2])
  planner.submit(Job { name: "x", duration: 1, deadline: 2 })
  planner.submit(Job { name: "y", duration: 1, deadline: 3 })
  planner
}

test "an amended job keeps its place in ties" {
  var planner = with_x_due_before_y()
  planner.amend("x", 1, 3)
  planner.submit(Job { name: "z", duration: 1, deadline: 1 })
  expect planner.pictures() == ["..#", ".#", "#"] and planner.report().planned_cost == 6
}

test "a job that's canceled and submitted again loses its place in ties" {
  var planner = with_x_due_before_y()
  planner.cancel("x")
  planner.submit(Job { name: "x", duration: 1, deadline: 3 })
  planner.submit(Job { name: "z", duration: 1, deadline: 1 })
  expect planner.picture("x") == ".#" and planner.picture("y") == "..#"
  expect planner.picture("z") == "#" and planner.report().planned_cost == 6
}

// ---- Changing the capacity ----

test "a higher capacity lets jobs share the cheapest slot" {
  var planner = Planner.new(1, [1, 5, 9])
  for name in ["a", "b"] { planner.submit(Job { name, duration: 1, deadline: 3 }) }
  expect planner.pictures() == ["#", ".#"]
  expect planner.report() == costs(6, 2, -4)

  planner.set_capacity(2)
  expect planner.capacity == 2
  expect planner.pictures() == ["#", "#"]
  expect planner.report() == costs(2, 2, 0)
  expect planner.begin_slot() == [:start("a"), :start("b")]
}

test "a lower capacity moves the less urgent job, and a higher one lets it move back" {
  var planner = Planner.new(2, [4, 1, 2])
  planner.submit(Job { name: "a", duration: 1, deadline: 3 })
  planner.submit(Job { name: "b", duration: 1, deadline: 2 })
  expect planner.pictures() == [".#", ".#"]

  planner.set_capacity(1)
  expect planner.pictures() == ["..#", ".#"]
  expect planner.report() == costs(3, 8, 5)

  planner.set_capacity(2)
  expect planner.pictures() == [".#", ".#"]
  expect planner.report() == costs(2, 8, 6)
}

test "a capacity that the plan is within moves no job to slots that are only as cheap" {
  var planner = Planner.new(3, [5, 1])
  planner.submit(Job { name: "a", duration: 1, deadline: 2 })
  planner.update_forecast(0, [1, 1])
  expect planner.picture("a") == ".#"
  for capacity in [Load(1), 1, 5] {
    planner.set_capacity(capacity)
    expect planner.capacity == capacity and planner.picture("a") == ".#"
  }
}

test "over_capacity goes by the latest capacity" {
  var planner = Planner.new(8, [3, 2, 1])
  heater = Job { name: "heater", duration: 1, deadline: 3, load: 11 }
  expect planner.submit(heater) fails :over_capacity

  planner.set_capacity(11)
  planner.submit(heater)
  expect planner.picture("heater") == "..#" and planner.report().planned_cost == 11

  planner.cancel("heater")
  planner.set_capacity(6)
  expect planner.submit(Job { name: "car", duration: 1, deadline: 3, load: 7 }) fails :over_capacity
}

test "a lower capacity interrupts a running job, and leaves the past as it was" {
  var planner = Planner.new(2, [1, 2, 3, 9])
  planner.submit(Job { name: "a", duration: 2, deadline: 3, interruption_penalty: 4 })
  planner.submit(Job { name: "b", duration: 2, deadline: 4, interruption_penalty: 4 })
  expect planner.pictures() == ["##", "##"]
  planner.pass(1)

  planner.set_capacity(1)
  expect planner.pictures() == ["##", "#.#"]
  expect planner.report() == costs(11, 6, -5)
  expect [0, 1, 2, 3].map(slot => planner.load_in(slot)) == [2, 1, 1, 0]
  expect planner.begin_slot() == [:stop("b")]
  expect planner.begin_slot() == [:stop("a"), :start("b")]
}

test "a heavy job keeps the cheap slot in a lower capacity, if that costs less" {
  var planner = Planner.new(5, [1, 5, 9])
  for job in [light, Job { ..heavy, load: 4, deadline: 3 }] { planner.submit(job) }
  expect planner.picture("light") == "#" and planner.picture("heavy") == "#"

  planner.set_capacity(4)
  expect planner.picture("light") == ".#" and planner.picture("heavy") == "#"
  expect planner.report() == costs(9, 5, -4)
}

test "jobs give up the cheapest slots to fit in a lower capacity" {
  var planner = Planner.new(2, [9, 1, 1, 9])
  for name in ["a", "b"] {
    planner.submit(Job { name, duration: 2, deadline: 4, min_run: 2 })
  }

  expect planner.pictures() == [".##", ".##"]

  planner.set_capacity(1)
  expect planner.pictures() == ["##", "..##"]
  expect planner.report() == costs(20, 20, 0)
}

test "a lower capacity takes the flat plan, if that spares a job its penalty" {
  var planner = Planner.new(2, [5, 1, 5, 9])
  planner.submit(Job { name: "batch", duration: 3, deadline: 4, interruption_penalty: 1_000_000 })
  planner.submit(Job { name: "car", duration: 1, deadline: 3 })
  expect planner.pictures() == ["###", ".#"] and planner.report().planned_cost == 12

  planner.set_capacity(1)
  expect planner.pictures() == [".###", "#"] and planner.report() == costs(20, 16, -4)
}

test "a capacity is raised and set straight back, if the jobs then fit by taking turns" {
  var planner = Planner.new(2, [5, 6, 7, 2])
  planner.submit(Job { name: "a", duration: 3, deadline: 4, min_run: 3 })
  for name in ["b", "c"] { planner.submit(Job { name, duration: 2, deadline: 3 }) }
  planner.set_capacity(3)
  planner.set_capacity(2)
  expect planner.pictures() == [".###", "##", "#.#"] and planner.report().planned_cost == 38
}

test "running jobs take turns to fit in a lower capacity" {
  var planner = Planner.new(3, [2, 7, 2, 6])
  for name in ["a", "b", "c"] { planner.submit(Job { name, duration: 3, deadline: 4 }) }
  expect planner.begin_slot() == [:start("a"), :start("b"), :start("c")]

  planner.set_capacity(2)
  expect planner.pictures() == ["###", "##.#", "#.##"] and planner.report().planned_cost == 36
  expect planner.begin_slot() == [:stop("c")]
  expect planner.begin_slot() == [:stop("b"), :start("c")]
}

test "a capacity that would make a job miss its deadline is refused, and changes nothing" {
  var planner = Planner.new(2, [1, 1, 1])
  for name in ["a", "b"] { planner.submit(Job { name, duration: 1, deadline: 1 }) }
  before = copy planner
  expect planner.set_capacity(1) fails :no_room
  expect planner == before

  planner.amend("b", 1, 2)
  planner.set_capacity(1)
  expect planner.pictures() == ["#", ".#"]
}

test "a capacity is refused until the minimum runs that are under way fit in it" {
  var planner = Planner.new(2, [1, 1, 1, 1, 1, 1])
  for name in ["a", "b"] {
    planner.submit(Job { name, duration: 4, deadline: 6, min_run: 2 })
  }

  planner.pass(1)
  before = copy planner
  expect planner.set_capacity(1) fails :no_room
  expect planner == before

  planner.pass(1)
  planner.set_capacity(1)
  expect planner.pictures() == ["####", "##..##"]
}

test "a capacity below a job's load is refused only while that job has work left" {
  var planner = Planner.new(8, [1, 1, 1])
  planner.submit(heavy)
  expect planner.set_capacity(7) fails :no_room

  expect planner.begin_slot() == [:start("heavy")]
  planner.set_capacity(7)
  expect planner.amend("heavy", 2, 3) fails :no_room
  planner.amend("heavy", 1, 3)
  planner.submit(light)
  expect planner.begin_slot() == [:stop("heavy"), :start("light")]
  expect planner.load_in(0) == 8
}

test "jobs that ran side by side can't both go straight on once the capacity is lower" {
  var planner = Planner.new(2, [1, 1, 1, 1, 1, 1])
  planner.submit(Job { name: "a", duration: 3, deadline: 6, min_run: 3 })
  planner.submit(Job { name: "b", duration: 2, deadline: 6, min_run: 2 })
  planner.pass(2)
  planner.set_capacity(1)
  expect planner.amend("b", 3, 6) fails :no_room

  planner.amend("b", 4, 6)
  expect planner.pictures() == ["###", "##.##"]
}

test "the capacity can be set before there's a forecast, and after it has run out" {
  var planner = Planner.new(1, [])
  planner.set_capacity(u32.max_value())
  planner.pass(2)
  planner.set_capacity(2)
  planner.update_forecast(2, [1, 5])
  for name in ["a", "b", "c"] { planner.submit(Job { name, duration: 1, deadline: 4 }) }
  expect planner.load_in(2) == 2 and planner.load_in(3) == 1
}

// ---- Reports ----

test "the saving counts loads and penalties, from when each job was accepted" {
  var planner = Planner.new(9, [10, 20, 1, 30, 2])
  planner.submit(Job { name: "car", duration: 2, deadline: 5, load: 3, interruption_penalty: 4 })
  planner.pass(1)
  planner.submit(Job { name: "backup", duration: 1, deadline: 5 })
  expect planner.report_for("car") == costs(13, 90, 77)
  expect planner.report_for("backup") == costs(1, 20, 19)
  expect planner.report_for("bus") is none
  expect planner.report() == costs(14, 110, 96)
}

test "a new forecast reprices only the slots that haven't begun" {
  var planner = Planner.new(1, [1, 2])
  planner.submit(Job { name: "car", duration: 2, deadline: 2 })
  planner.pass(1)
  planner.update_forecast(0, [100, -200])
  expect planner.report() == costs(-199, -199, 0)
}

test "a job that's crowded out of its first slot can have a negative saving" {
  var planner = Planner.new(1, [1, 5])
  for name in ["a", "b"] { planner.submit(Job { name, duration: 1, deadline: 2 }) }
  expect planner.report().saving == -4
}

test "the saving is negative if prices rise after a job has waited" {
  var planner = Planner.new(1, [5, 1])
  planner.submit(Job { name: "car", duration: 1, deadline: 2 })
  expect planner.begin_slot() == []

  planner.update_forecast(0, [100, 9])
  expect planner.picture("car") == ".#" and planner.report() == costs(9, 5, -4)
  expect planner.begin_slot() == [:start("car")]
}

test "work that's dropped is no saving" {
  var planner = Planner.new(8, [30, 20, 10, 5, 8])
  planner.submit(Job { name: "car", duration: 3, deadline: 5, load: 7 })
  expect planner.report() == costs(161, 420, 259)
  planner.pass(1)
  planner.amend("car", 1, 5)
  expect planner.picture("car") == "...#" and planner.report() == costs(35, 210, 175)
}

test "the largest prices and loads are reported exactly" {
  (low, high, load) = (i32.min_value(), i32.max_value(), u32.max_value())
  var planner = Planner.new(load, [high, high, low, low])
  planner.submit(Job { name: "smelter", duration: 2, deadline: 4, load })
  expect planner.report().saving == 2 * Cost(load) * Cost(load)
}

// ---- Stopping and forgetting ----

test "one job is stopped before another is started in its place" {
  var planner = Planner.new(1, [9, 1, 2, 3])
  planner.submit(Job { name: "car", duration: 2, deadline: 4 })
  planner.submit(Job { name: "backup", duration: 1, deadline: 2 })
  expect planner.begin_slot() == []
  expect planner.begin_slot() == [:start("backup")]
  expect planner.begin_slot() == [:stop("backup"), :start("car")]
  expect planner.begin_slot() == []

  // The last stop comes in a slot that the forecast doesn't cover.
  expect planner.begin_slot() == [:stop("car")]
  expect planner.begin_slot() == []
  expect planner.now == 6
}

test "a job can be forgotten once its last stop has been issued, which frees its name" {
  var planner = Planner.new(1, [5, 1, 7, 2])
  backup = Job { name: "backup", duration: 1, deadline: 4 }
  planner.submit(backup)
  planner.pass(2)
  expect planner.forget_finished() == costs(0, 0, 0)

  expect planner.begin_slot() == [:stop("backup")]
  expect planner.submit(backup) fails :name_in_use
  expect planner.forget_finished() == costs(1, 5, 4)
  expect planner.runs("backup") is none and planner.report().planned_cost == 0

  planner.submit(backup)
  expect planner.begin_slot() == [:start("backup")]
}

test "a past slot keeps its load after the jobs that ran in it are forgotten" {
  var planner = Planner.new(9, [1, 1, 1, 1])
  planner.submit(Job { name: "backup", duration: 1, deadline: 1, load: 2 })
  planner.submit(Job { name: "car", duration: 3, deadline: 3, load: 7 })
  for _ in 0..5 {
    planner.pass(1)
    _ = planner.forget_finished()
    expect [-1, 0, 1, 2, 3].map(slot => planner.load_in(slot)) == [0, 9, 7, 7, 0]
  }

  expect planner.runs("backup") is none and planner.runs("car") is none
}
