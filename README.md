# offpeak
A Stet package that defers flexible jobs, such as charging, backups and batch work, into the cheapest slots of a changing forecast. It keeps each job's deadline and minimum run, and a capacity that the jobs share. It tells you when to start and stop each one, and what waiting saved.

It doesn't always find the cheapest plan, or room for every job that could fit. [Its limits](#its-limits) says how close it comes, and how long it takes.

Add it to your project with `stet add PATH_TO_THIS_FOLDER home/offpeak`. Then put this program in src/main.stet, and run it with `stet run src/main.stet`.

```stet
import home/offpeak { Job, Planner }

fn main() {
  // A capacity of 8 kW, and a price for each of the next six slots.
  var planner = Planner.new(8, [30, 25, 10, 12, 28, 9])
  planner.submit(Job { name: "car", duration: 2, deadline: 6, load: 7, min_run: 2 })

  // Slot 2 turns out dearer and slot 4 cheaper, so the car moves from slots 2 and 3 to 4 and 5.
  planner.update_forecast(2, [40, 12, 8])

  // A real program makes this call once as each slot begins, by its own clock.
  for slot in 0..=6 {
    for command in planner.begin_slot() {
      match command {
        :start(name) => Console.print("slot {slot}: start {name}")
        :stop(name) => Console.print("slot {slot}: stop {name}")
      }
    }
  }

  Console.print("saved {planner.report().saving}")
}
```
```
slot 4: start car
slot 6: stop car
saved 266
```
demo/main.stet is a longer example, of one night in a house.

## Using it
Slots are numbered from 0, and you choose how long one is. Prices, loads and penalties are whole numbers in your own units. A price is an `i32`, and is for one unit of load for one slot. A job costs its load times the price of each slot that it runs in, plus its penalty for each interruption.

| A `Job`'s field | Meaning | Default |
|-|-|-|
| `name` | What the commands call it. No two jobs in a planner share one. | |
| `duration` | How many slots it needs in all. | |
| `deadline` | It has to be done when this slot begins. | |
| `load` | How much of the capacity it uses while it runs, as a `u32`. | 1 |
| `min_run` | The fewest slots that it may run for at a time. | 1 |
| `interruption_penalty` | What it costs each time that it's stopped before it's done. | 0 |

A duration, a minimum run, a load and the capacity are each at least 1, and a penalty is at least 0. Their types say so, and your own code panics if it makes one that isn't. So skip a job that has nothing to do, or check a number from outside, as with `SlotCount.of(n)`.

| Call | What it does |
|-|-|
| `Planner.new(capacity, prices)` | Starts at slot 0, with a first forecast. |
| `submit(job)` | Accepts and plans a job, or fails with a `Refusal` that says why not. |
| `amend(name, duration, deadline)` | Gives a job a new total duration and a new deadline, and plans again, or fails with an `AmendRefusal`. |
| `cancel(name)` | Calls a job off, and plans the others again. It only fails, with a `CancelRefusal`, if there's no such job. |
| `update_forecast(first_slot, prices)` | Changes or extends the forecast, and plans again. It fails with `ForecastGap` if that would skip a slot. |
| `set_capacity(capacity)` | Sets `planner.capacity` from the slot `planner.now` on, and plans again. It fails with a `CapacityRefusal` if no room is found for the jobs in a lower one. |
| `begin_slot()` | Begins the slot `planner.now`, and returns its stops and then its starts. |
| `runs(name)` | Shows a job's runs, past and future, until it's forgotten. |
| `load_in(slot)` | Shows what a slot drew, or is planned to draw. Forgetting a job doesn't change it, and a past slot may show more than the present capacity. |
| `report()`, `report_for(name)` | Give the planned cost, the cost of starting immediately and the saving, as `i128`s. |
| `forget_finished()` | Drops finished jobs and returns their report. Call it now and then in a program that keeps running. |

The planner assumes that its commands are carried out. The package has no call that saves a planner across a restart.

## Its limits
**A job that's in no hurry can fill a short forecast, and get an urgent one refused** with `no_room`, since prices are never guessed, and every job is planned within the forecast. To avoid that, extend the forecast with high estimates. They count in reports until a later forecast replaces them.

**A lower capacity can be refused, and jobs then go on starting by the old one.** [Changing the capacity](#changing-the-capacity) says what to do then.

### How good the plans are
test/quality.stet measures these two limits.
- **The plan may not be the cheapest of all.** Over 200 nights with four appliances that can't be interrupted, it cost 1.2% more than the best one on average, and 11% more at worst. Over 1,000 nights with two cars that can be interrupted but can't charge together, it was always within 1% of the best if they had no penalty. With a penalty of 50 it cost 3.6% more on average and 14% at worst, and with 1,000 it was 6.1% and 37%. Other jobs and prices can do worse. In particular, a plan can pay an avoidable penalty of any size, if the plan at flat prices doesn't fit or pays one too.
- **A job may be refused though some rearrangement would fit it.** So may a lower capacity. The table is for 3,000 small sites with tight deadlines, where everything could fit. For its last column, a site takes all its jobs at a far higher capacity, and is then set to its own. A depot of 40 vans refused none of 97 cuts of 10% that it could meet.

| How full the sites are | Jobs refused | Sites that refused a job | Capacities refused |
|-|-|-|-|
| At least 80% | 3 of 22,395 | 3 | 3 |
| Completely | 531 of 44,337, or 1 in 83 | 504, or 1 in 6 | 512, or 1 in 6 |

### How long a call takes
Planning one job takes time and memory in proportion to its duration times the slots that it could sit out. A long minimum run adds time in proportion to its length times the slots before the deadline. Each `submit`, `amend`, `cancel`, `update_forecast` or `set_capacity` plans all the unfinished jobs again, but **no call plans a job more than 32 times, or 133 if it tries [taking turns](#how-it-plans),** whatever the prices.

| The planner holds | A call takes |
|-|-|
| 200 jobs over a week of quarter hours | A few hundredths of a second |
| One job that needs half of 10,080 slots | 0.5 seconds and 50 MB |
| One job that needs four hours of a day of seconds | About 20 seconds and 2 GB |

A refusal takes at most about twice as long as accepting a job of that size on the same site. A planner also keeps the price and the load of every slot that has begun, which is 8 bytes a slot.

If a call uses all its rounds of improving the plan, a job may be left that could do better by moving alone, and later calls carry on from there. That has only been seen with long jobs that were made to hem each other in, and in none of 85,000 plans on drawn sites.

## Changing a job
```stet
import home/offpeak { Job, Planner }

fn main() {
  var planner = Planner.new(8, [30, 20, 10, 5, 8])
  planner.submit(Job { name: "car", duration: 3, deadline: 5, load: 7 })
  planner.submit(Job { name: "van", duration: 2, deadline: 5, load: 7 })

  // The van's trip is called off.
  planner.cancel("van")
  _ = planner.begin_slot()

  // The car needs only one slot in all, by the same deadline.
  planner.amend("car", 1, 5)

  // A refusal changes nothing.
  planner.amend("car", 4, 3) catch refusal { Console.print("{refusal}") }

  report = planner.report()
  Console.print("pays {report.planned_cost}, saves {report.saving}")
}
```
```
the work that's left would miss the deadline even if it started now
pays 35, saves 175
```
An amendment's duration is the total, including slots that have begun. The job keeps its other terms, the slot in which it was accepted, and its place in ties. A paused job that's left with no work is finished at once. A refusal gives the first of these that applies:

| `AmendRefusal` | Why |
|-|-|
| `unknown_job` | The planner holds no job with that name. |
| `already_finished` | Its last stop has been issued. Until then it can be extended, even during its last slot. |
| `shorter_than_min_run` | The duration is less than its minimum run. |
| `too_late_to_shorten` | The duration is less than the work done plus the rest of a minimum run that's under way. Or the job is paused, and would have some work left, but less than a minimum run. |
| `deadline_too_soon` | The work that's left would miss the deadline even if it started now, or the deadline has passed. |
| `forecast_too_short` | The work that's left would outlast the forecast even if it started now. |
| `no_room` | No room was found for it beside the other jobs. Even less work can get this, if it needs a longer unbroken run. So does more work for a job that's heavier than a capacity that was set during its last slot. |

| Canceling a job that | Does this |
|-|-|
| has never started | Drops it. It's in no report, and its name is free. |
| is running | Stops it as soon as its present run has reached the minimum. The stop comes from `begin_slot`, as usual. |
| is paused | Finishes it at once. |
| has finished | Nothing. |

A running or paused job is then an ordinary one, whose duration is what it will have run. Work that's dropped is no saving, since a report compares each job with one run of its latest duration, from the slot in which it was first accepted.

## Changing the capacity
```stet
import home/offpeak { Job, Planner }

fn main() {
  var planner = Planner.new(14, [30, 10, 20])
  planner.submit(Job { name: "car", duration: 1, deadline: 3, load: 7 })
  planner.submit(Job { name: "van", duration: 1, deadline: 2, load: 7 })

  // The grid asks for less, so the car leaves slot 1 to the van, and takes slot 2.
  planner.set_capacity(8)

  // Neither could charge at all in this one. A refusal changes nothing.
  planner.set_capacity(6) catch refusal { Console.print("{refusal}") }

  Console.print("capacity {planner.capacity}, pays {planner.report().planned_cost}")
}
```
```
no room was found within that capacity for the jobs that were accepted
capacity 8, pays 210
```
The new capacity holds from the first slot that hasn't begun, until you set another, and all later calls go by it. The call gives no commands. If a running job has to stop, `begin_slot` says so as usual.

A higher capacity, or any that the plan is already within, is never refused, and moves nothing unless the plan gets cheaper. Any other may move jobs to dearer slots, or interrupt them.

**A lower capacity can be refused,** with `no_room`, since the planner never drops a job, misses a deadline or cuts a minimum run short. A capacity can't be forced. The old capacity and plan then stay in force, so **jobs go on starting by the old capacity,** and carrying out the commands can overdraw a supply that really has dropped. In that case, amend or cancel some jobs, or wait for a minimum run to end, and set it again.

## How it plans
Every call that plans takes the same three steps, whose terms are explained below.

1. **It finds a plan that fits every job.** That's the current plan if possible, with a new or amended job in the cheapest slots that the others leave. An amended job keeps its slots if they still *suit* it, which they do if its duration is the same and they end by the new deadline. If the job doesn't fit around the current plan, or a slot that hasn't begun is over a new capacity, the planner *makes room* by taking the first of these six plans that fits. If none does, or a quick test shows that no plan could, the call gets `no_room`.
   - Afresh by urgency.
   - Afresh by urgency at flat prices, which is called the *flat plan*.
   - Afresh by greatest load.
   - Afresh by least time to spare.
   - Afresh by least time to spare at flat prices.
   - Taking turns.
2. **It improves that plan.**
3. **It compares three rivals with it:** afresh by urgency, afresh by greatest load, and the flat plan. Each in turn replaces the best so far if it fits every job and, as it stands, is strictly cheaper at the real prices. The winner is then improved, if it still needs to be.

So a forecast, a cancellation, a capacity that the plan is within, or an amendment that the job's slots still suit, moves nothing unless the plan gets cheaper.

No step changes the slots that have begun, or the rest of a minimum run that's under way. If a running job would then have too little left for a separate run, it has to go straight on, so those slots are set aside too.

**Planning afresh** takes the unfinished jobs in one of three orders, and gives each its cheapest slots in the capacity that remains.

| Order | Who chooses first |
|-|-|
| Urgency | The earliest deadline, then the most work left, and then the first to be accepted. |
| Greatest load | The heaviest job. Ties go by urgency. |
| Least time to spare | The job with the fewest slots from `now` to its deadline, or to the forecast's end if that's sooner, less its work left. Ties go by urgency. |

**Flat prices** are zero in every slot, so each job runs as early as it can without a penalty that it could avoid.

**Taking turns** fills the slots one at a time from `now`. Runs that must go on come first. Then each other job with work left gets the slot if its load still fits, by least time to spare and then urgency, as they stand at that slot.

**Improving** goes in rounds, until no job moves. In a round, each job moves to its cheapest slots in the capacity that the others leave, if it gains by that. The first round goes by urgency, and later ones sweep backward and forward by when the jobs finish. A plan that was made afresh at the real prices needs no rounds.

A call has 25 rounds, of which the current plan may use 12 in step 2, and the rest go to the winner of step 3. It plans a job once in each round, up to five times afresh, and twice to see whether it can fit at all, which makes 32. Taking turns plans a job once more, and gets 125 rounds, since its short runs are slow to join up. That makes 133.

## What's proved
These hold after any sequence of calls. A job is *unfinished* until its last stop has been issued.

**Capacity and jobs**
- No slot that hasn't begun is planned to draw more than the capacity. So each slot draws no more than the capacity that it began with.
- The capacity only changes when `set_capacity` succeeds, and is then the one that you gave.
- No run is shorter than its job's minimum.
- Every job that the planner holds is planned for exactly its latest duration before its latest deadline.
- No call changes a job's terms or drops it, except `amend` and `cancel` for the job that they name, and `forget_finished`.
- An amendment changes just the job's duration and deadline. Canceling drops a job that has never started, changes nothing for one that has finished, and cuts any other's duration to the work done plus the rest of a minimum run that's under way.
- Prices are never guessed: a job is only planned in slots that a forecast has covered.

**Cost**
- At the new prices, a new forecast's plan costs no more than keeping the old one, with penalties counted.
- Raising the capacity, or setting any that the plan is within, is never refused, and never makes the plan dearer.
- Canceling a job that the planner holds, or only giving an unfinished one a later deadline, is never refused. The work that remains then costs no more in total than it did in the old plan.
- After a job, an amendment, a forecast or a capacity is accepted, or an unfinished job is canceled, no job could do better by moving alone, unless the call used all its rounds. Either way, the plan costs no more than planning afresh by urgency, or by greatest load, wherever that fits every job at the real prices. Nor does it cost more, at the real prices, than the flat plan, wherever that fits every job.
- A report's costs and saving are exact.

**Refusals**
- A job with a new name is accepted if it fits around the current plan, within the forecast. So is an amendment to an unfinished job, unless the new deadline has passed.
- A job, an amendment or a capacity never gets `no_room` if planning afresh fits every job: in any of the three orders at the real prices, or by urgency or least time to spare at flat ones. Nor does it if they fit by taking turns.
- Every other reason for refusing a job, an amendment or a cancellation is true.
- A refusal changes nothing.

**Running**
- A job is told to start or stop exactly when its plan says so, once, with the stops first. `runs` shows that same plan.
- Once a slot has begun, its price and its load never change, and nor does whether a job ran in it. `forget_finished` drops only finished jobs, alters no others, and leaves each past slot's load as it was.
- Every call ends, and none panics, apart from the overflow below.
- No call plans a job more than 32 times, or 133 if it tries taking turns.

The proofs stop here:
- `no_room` doesn't mean that no plan exists. Even a capacity that the same jobs were planned within a moment ago can be refused.
- "Planning afresh" means the package's own code for it. It's proved to sort the jobs in each of the three orders, with their tie rules, and that any plan it gives keeps the rules above. That it follows the order, and only gives up when a job has no room, is only tested.
- "Taking turns" also means the package's own code. Any plan that it gives is proved to keep the rules above. Who gets each slot, and that it only gives up when a job runs out of time, is only tested.
- `submit`, `amend`, `cancel`, `update_forecast`, `set_capacity`, the reports and `forget_finished` are allowed to panic if a total cost or saving overflows 128 bits. By our own arithmetic, which isn't proved, that would take exabytes of jobs. `new`, `begin_slot`, `runs` and `load_in` have no such exception.
- They don't limit the time or memory that it takes to plan a job once. A job of tens of thousands of slots can exhaust either, so limit the sizes of jobs and forecasts that come from someone you don't trust.
- They take Stet's standard library as given.

## What's only tested
- That the whole plan is the one that "How it plans" describes: who chooses first, which way of making room is used when several would do, and which of equally cheap plans is kept.
- That ordinary sites don't run out of rounds, and how long calls take. test/replanning.stet checks both on crowded sites.
- That a new forecast, a cancellation, a capacity that the plan is within, or an amendment that the job's slots still suit, moves nothing unless the plan gets cheaper.
- Which reason a refusal gives when several are true, and the slot that a `ForecastGap` names.

Random sites (tests/random_sites.tests) compare each plan, slot for slot, with that of a plain planner that tries every possibility (tests/plain.tests). They have any capacity, which may change as they run, numbers up to the ends of their types, jobs that are amended, canceled and forgotten, and names that are used again. That comparison looks up to 12 slots ahead. Sites that look 200 ahead check only rules 1 to 7 and 10 in NOTES.md and the reasons for refusals.
