# offpeak
A Stet package that defers flexible jobs, such as charging, backups and batch work, into the cheapest slots of a changing forecast. It keeps each job's deadline and minimum run, and a capacity that the jobs share. It tells you when to start and stop each one, and what waiting saved.

Add it to your project with `stet add PATH_TO_THIS_FOLDER home/offpeak`.

```stet
import home/offpeak { Job, Planner }

fn main() {
  // A capacity of 8 kW, and a price for each of the next six slots.
  var planner = Planner.new(8, [30, 25, 10, 12, 28, 9])
  planner.submit(Job { name: "car", duration: 2, deadline: 6, load: 7, min_run: 2 })

  // Slot 2 turns out dearer and slot 4 cheaper, so the car moves from slots 2 and 3 to 4 and 5.
  planner.update_forecast(2, [40, 12, 8])

  // A real program makes this call once as each slot begins, by its own clock.
  for slot in 0..=6 {
    for command in planner.begin_slot() {
      match command {
        :start(name) => Console.print("slot {slot}: start {name}")
        :stop(name) => Console.print("slot {slot}: stop {name}")
      }
    }
  }

  Console.print("saved {planner.report().saving}")
}
```
```
slot 4: start car
slot 6: stop car
saved 266
```
demo/main.stet is a longer example, of one night in a house.

## Using it
Slots are numbered from 0, and you choose how long one is. Prices, loads and penalties are whole numbers in your own units. A price is an `i32`, and is for one unit of load for one slot. A job costs its load times the price of each slot that it runs in, plus its penalty for each interruption.

| A `Job`'s field | Meaning | Default |
|-|-|-|
| `name` | What the commands call it. No two jobs in a planner share one. | |
| `duration` | How many slots it needs in all. | |
| `deadline` | It has to be done when this slot begins. | |
| `load` | How much of the capacity it uses while it runs, as a `u32`. | 1 |
| `min_run` | The fewest slots that it may run for at a time. | 1 |
| `interruption_penalty` | What it costs each time that it's stopped before it's done. | 0 |

A duration, a minimum run, a load and the capacity are each at least 1, and a penalty is at least 0. Their types say so, and your own code panics if it makes one that isn't. So skip a job that has nothing to do, or check a number from outside, as with `SlotCount.of(n)`.

| Call | What it does |
|-|-|
| `Planner.new(capacity, prices)` | Starts at slot 0, with a first forecast. |
| `submit(job)` | Accepts and plans a job, or fails with a `Refusal` that says why not. |
| `update_forecast(first_slot, prices)` | Changes or extends the forecast, and plans again. It fails with `ForecastGap` if that would skip a slot. |
| `begin_slot()` | Begins the slot `planner.now`, and returns its stops and then its starts. |
| `runs(name)` | Shows a job's runs, past and future, until it's forgotten. |
| `load_in(slot)` | Shows what a slot drew, or is planned to draw. Forgetting a job doesn't change it. |
| `report()`, `report_for(name)` | Give the planned cost, the cost of starting immediately and the saving, as `i128`s. |
| `forget_finished()` | Drops finished jobs and returns their report. Call it now and then in a program that keeps running. |

The planner assumes that its commands are carried out. An accepted job can't be canceled, and the package has no call that saves a planner across a restart.

## How it plans
Taking the earliest deadline first, it gives each job its cheapest slots in the capacity that remains. It also tries improving the current plan a job at a time: first by urgency, and then sweeping backward and forward by when the jobs finish, until none moves. It keeps whichever plan is cheaper.

So no job could do better by moving alone, but the whole plan can be far from the cheapest, as when a light job holds the one cheap slot that a heavy job needs. A job may also be refused though some rearrangement would fit it. On small, crowded sites, that happened to about 1 in 100 of the jobs that could fit, and to as many as 1 in 10 when the site was full and the deadlines were tight. NOTES.md has an example of each.

Planning one job takes time and memory in proportion to its duration times the slots that it could sit out, and each `submit` or `update_forecast` plans every unfinished job a few times. With 200 jobs over a week of quarter hours, a call takes a few hundredths of a second. One job that needs half of 10,080 slots takes half a second and 50 MB, and one that needs four hours of a day of seconds takes 16 seconds and 2 GB.

A long minimum run adds time in proportion to its length times the slots before the deadline. A planner also keeps the price and the load of every slot that has begun, which is 8 bytes a slot.

## What's proved
These hold after any sequence of calls:
- The planned load never exceeds the capacity.
- No run is shorter than its job's minimum.
- Every accepted job is planned for exactly its duration before its deadline, whatever forecasts and jobs come later.
- At the new prices, a new forecast's plan costs no more than keeping the old one, with penalties counted.
- After a job or a forecast is accepted, no job could do better by moving alone. Each has its cheapest slots in the capacity that the others leave.
- A job with a new name is accepted if it fits around the current plan, within the forecast.
- Prices are never guessed: a job is only planned in slots that a forecast has covered.
- Once a slot has begun, its price and its load never change, and nor does whether a job ran in it. `forget_finished` drops only jobs that have had their last stop, alters no others, and leaves each past slot's load as it was.
- A job is told to start or stop exactly when its plan says so, once, with the stops first. `runs` shows that same plan.
- A report's costs and saving are exact.
- A refused job or forecast changes nothing, and the reason for refusing a job is true. Of `no_room`, that says only that the job doesn't fit around the current plan.
- Every call ends, and none panics, with the one exception below.

The proofs stop here:
- `submit`, `update_forecast`, the reports and `forget_finished` are allowed to panic if a total cost or saving overflows 128 bits. By our own arithmetic, which isn't proved, that would take exabytes of jobs. `new`, `begin_slot`, `runs` and `load_in` have no such exception.
- They don't limit a call's time or memory. A job of tens of thousands of slots can exhaust either, so limit the sizes of jobs and forecasts that come from someone you don't trust.
- They take Stet's standard library as given.

## What's only tested
- That the whole plan is the one that "How it plans" describes: who chooses first, the ways of making room for a job, and which of equally cheap plans is kept. Sorting the jobs by urgency is proved, with its tie rules, but planning in that order is only tested.
- That a call plans each job only a few times. test/replanning.stet times it on crowded sites, but no limit on the sweeps is proved.
- That a new forecast moves nothing unless the plan gets cheaper.
- Which reason a refusal gives when several are true, and the slot that a `ForecastGap` names.

Random sites compare each plan, slot for slot, with that of a plain planner that tries every possibility (tests/plain.tests). They have any capacity, numbers up to the ends of their types, and jobs that are forgotten and names that are used again. That comparison looks up to 12 slots ahead. Sites that look 200 ahead check only the rules in NOTES.md and the reasons for refusals.
