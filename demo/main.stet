// One night in a house with an 8 kW supply. A slot is an hour, from 18:00, and a price is in cents
// for a kWh. At midnight, the forecast changes.

import offpeak { Job, Planner }

const jobs: List<Job> = [
  Job { name: "car", duration: 5, deadline: 13, load: 7, min_run: 2, interruption_penalty: 20 },
  Job { name: "dishwasher", duration: 2, deadline: 12, load: 2, min_run: 2 },
  Job { name: "backup", duration: 3, deadline: 14 },
]

fn main() {
  var planner = Planner.new(8, [38, 41, 36, 27, 19, 14, 11, 9, 8, 9, 12, 18, 26, 33])
  for job in jobs { planner.submit(job) }
  print_plan(planner)

  while planner.now <= 14 {
    time = clock_time(planner.now)
    if planner.now == 6 {
      Console.print("{time} the wind drops, and prices from 02:00 change")
      planner.update_forecast(8, [45, 40, 10, 8, 9, 30])
      print_plan(planner)
    }

    for command in planner.begin_slot() {
      match command {
        :start(name) => Console.print("{time} start {name}")
        :stop(name) => Console.print("{time} stop {name}")
      }
    }
  }

  report = planner.report()
  Console.print(
    "Paid {report.planned_cost}c in place of {report.immediate_cost}c, saving {report.saving}c."
  )
}

fn print_plan(planner: Planner) {
  for job in jobs {
    runs = planner.runs(job.name) else panic("every job was accepted")
    times = runs.map(run => "{clock_time(run.start)}-{clock_time(run.end)}")
    Console.print("      {job.name.pad_end(10)} {times.join(", ")}")
  }
}

fn clock_time(slot: Int) -> Text { "{((18 + slot) % 24).zero_pad(2)}:00" }
