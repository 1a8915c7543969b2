# Reviews

## 2027-01-08, after "Change the capacity while the planner runs"
One bug, which is about time. I saw no wrong answer and no panic.

**What I tried,** through a built program that imports the package:
- 700,000 random calls on 10,000 sites, against a planner written in Python from README.md and the tickets. Every plan, refusal, command and report agreed. The sites had many ties, negative and extreme numbers, names used again and forecasts that ran out. About 10,000 lower capacities forced a new plan, and 27,000 were refused.
- Raising the capacity and setting it back, on 64,000 sites whose jobs were known to fit.
- 5,800 timed calls on crowded sites with up to 150 jobs and 672 slots. None took more than 10 times as long as a forecast that changes nothing. Then I built prices by hand to make a call slow.
- The README's three programs, which print what it shows.

### Bug: one forecast takes over three minutes with two jobs
**Input.** A week of minutes, with a kiln that fires for a day, and a batch that needs all but a minute of the other six. They can't run together. The new prices rise and fall each day, and each day is 1 cheaper than the last.
```stet
import home/offpeak { Job, Planner, Price }

fn main() {
  first = List.filled_by(10_080, t => Price(if 1500 <= t < 2940 { 1000 } else { 2000 }))
  daily = List.filled_by(10_080, t => Price(1000 + 2 * min(t % 1440, 1440 - t % 1440) - t / 1440))
  var planner = Planner.new(14, first)
  planner.submit(Job { name: "kiln", duration: 1440, deadline: 10_080, load: 11, min_run: 1440 })
  planner.submit(Job { name: "batch", duration: 8639, deadline: 10_080, load: 7, interruption_penalty: 20_000 })
  planner.update_forecast(0, daily)
  Console.print("{planner.report()}")
}
```
**The right answer** is about a second for `update_forecast`. README.md says that a call "plans every unfinished job a few times", and NOTES.md that a site's calls may take half as long again as planning by urgency alone. Sending `first` again takes 0.5 s. A new planner that's given `daily` and both jobs reaches the very same plan in 0.8 s.

**What it did.** The call took 198 s in one run, and the program 221 s in another, and no slot can begin meanwhile. The plan is right, and costs 131,017,160.

It takes a nearly full site, and days whose prices are nearly alike. These are single runs of variations:

| Change | The new forecast | The old one again |
|-|-|-|
| The batch's duration is 8630, and its penalty 1,000,000 | 20 s | 0.5 s |
| The same, with each day's prices a cosine curve | 23 s | 0.4 s |
| The batch's duration is 8580, and its penalty 1,000,000 | 4.7 s | 0.6 s |
| The batch's duration is 8630, and its penalty 20,000 as above | 0.8 s | 0.6 s |
| The same week in five-minute slots, with one to spare | 1.7 s | 0.015 s |

### For the owner to decide
README.md or NOTES.md names both gaps, so they aren't bugs, but either could hurt a user.

1. **When a lower capacity is refused, the planner goes on starting jobs by the old one.** If the supply really has dropped, a caller who carries out the commands overdraws it. Take capacity 14 and prices 1, 9, 9, with a car of duration 2 and a van of duration 1, both of load 7 and deadline 2. `set_capacity(8)` gives `no_room`, and slot 0 then starts both, for 14. The refusal doesn't say which job is in the way. Canceling may not help either: if two such jobs are each a slot into a minimum run of 3, the capacity is still refused after one is canceled, and 14 is drawn for two more slots. Should there be a way to force a capacity, and learn which jobs suffer?
2. **A capacity can be refused though the same jobs were planned within it a moment ago.** Take capacity 2 and prices 5, 6, 7, 2. Job a has duration 3, minimum run 3 and deadline 4, and b and c each have duration 2 and deadline 3. All are accepted. Set the capacity to 3, and straight back to 2: that gives `no_room`, though moving c alone, from slot 1 back to slot 2, would do. I drew 2,000 depots of 6 to 25 vans over 48 slots, doubled the capacity and set it straight back. That was refused at 105 of the 674 that had turned a van away, and at 3 of the other 1,326. At 585 it was accepted with a dearer plan than before, by up to 13%. Should a lower capacity also try moving only the jobs that are over it?

## 2027-01-08, a second review of the same code
One more bug, which is also about time, and much milder. I saw no wrong answer and no panic. The slow forecast above is still there.

**What I tried,** through built programs that import the package:
- The same calls, timed against the package as it was when it planned by urgency alone (ff8d654), on 24 drawn sites. On 16 of them I also ran it as it was before `set_capacity` (cbe36e4), which gave the same answers and reports in the same time.
- 45,000 calls on 300 sites that look up to 400 slots ahead, each made twice. The second site was moved later in time, had its prices shifted, and had its prices and loads scaled nearly to the ends of their types. The refusals, commands, runs and savings agreed.
- Plans with penalties, against the best one by brute force, on 3,000 nights.
- 40 million slots in one planner, which stayed quick and took 8 bytes a slot. Odd names, and the largest and smallest `Int` as a slot, a duration and a deadline.
- What a caller can do: it can't write or forge a planner's fields, a copy is independent, and `stet prove deps` passes there.
- README.md's figures for the two long jobs, for refusals and for cost, which all hold.
- Making `submit`, `cancel` or `set_capacity` as slow as that forecast, with variations on its jobs. I didn't manage it.

### Bug: a site's refusals take 40 to 1,000 times as long as by urgency alone, where 3 is allowed
**Input.** A week of minutes at 11 kW. Ten vans have all week, and a 7 kW car is due in three hours. A 7 kW taxi can't fit beside the car, and asks again each minute for half an hour.
```stet
import home/offpeak { Job, Planner, Price }

fn main() {
  var planner = Planner.new(11, List.filled_by(10_080, t => Price(20_000 - t)))
  for n in 0..10 {
    planner.submit(Job { name: "van {n}", duration: 480, deadline: 10_080, load: 11 })
  }

  planner.submit(Job { name: "car", duration: 120, deadline: 180, load: 7 })
  start = Clock.monotonic()
  for _ in 0..30 {
    planner.submit(Job { name: "taxi", duration: 90, deadline: 180, load: 7 }) catch :no_room {}
    _ = planner.begin_slot()
  }

  Console.print("{(Clock.monotonic() - start).ms()} ms, refused: {planner.runs("taxi") is none}")
}
```
**The right answer** is under 20 ms. NOTES.md says that a site's refusals may take three times as long as planning by urgency alone, and at ff8d654 this program prints 6 ms. It exempts a single call, but these are all of the site's refusals.

**What it did.** It printed 6,750 ms, about the same in three runs, which is 0.22 s for each refusal. The refusals themselves are right. With the submissions, the site's calls took 11.3 s against 3.2 s, where NOTES.md allows half as long again.

It doesn't need retries, or prices made by hand. I drew 16 sites over 672 slots, each with 100 heavy jobs in no hurry and then 60 light, urgent ones. On all 15 that refused any, the refusals together took about 40 to 110 times as long, though that's 0.2 s at most. On 8 depots where both kinds arrived over two days, it was at most about 3 times. On average a refusal was still quicker than accepting a job, so the owner may prefer to change the rule.

### For the owner to decide
README.md or NOTES.md names both gaps, so they aren't bugs, but either could hurt a user.

1. **A plan can pay a penalty of any size that it could have avoided, even with two jobs.** Take capacity 1 and prices 5, 1, 5, 9. A batch has duration 3, deadline 4 and penalty 1,000,000, and a car has duration 1 and deadline 3. The car gets slot 1 and splits the batch, for 1,000,020. With the car in slot 0 it would be 20, which is what the planner gives if the batch's minimum run is 3. README.md's "11% more at worst" is measured on jobs that can't be interrupted. I drew 1,000 nights with two cars that can't charge together. With no penalty every plan was the best. With a penalty of 50 they cost 4.5% more on average, and with 1,000 it was 23% on average and 118% at worst. Should the planner also try letting the job with the greatest penalty choose first?
2. **A job that's in no hurry can get an urgent one refused, if the forecast is short.** Take capacity 1 and four prices. A backup with duration 4 and deadline 1000 is given all four slots. A car with duration 1 and deadline 2 then gets `no_room`, though the backup has 996 slots to spare. One more price lets the car in, but the refusal doesn't say so, and a caller with day-ahead prices has none to give. Should such a job be allowed to leave work beyond the forecast, or README.md suggest padding the forecast with high prices?
