# Reviews

## 2027-01-08, after "Change the capacity while the planner runs"
One bug, which is about time. I saw no wrong answer and no panic.

**What I tried,** through a built program that imports the package:
- 700,000 random calls on 10,000 sites, against a planner written in Python from README.md and the tickets. Every plan, refusal, command and report agreed. The sites had many ties, negative and extreme numbers, names used again and forecasts that ran out. About 10,000 lower capacities forced a new plan, and 27,000 were refused.
- Raising the capacity and setting it back, on 64,000 sites whose jobs were known to fit.
- 5,800 timed calls on crowded sites with up to 150 jobs and 672 slots. None took more than 10 times as long as a forecast that changes nothing. Then I built prices by hand to make a call slow.
- The README's three programs, which print what it shows.

### Bug: one forecast takes over three minutes with two jobs
**Input.** A week of minutes, with a kiln that fires for a day, and a batch that needs all but a minute of the other six. They can't run together. The new prices rise and fall each day, and each day is 1 cheaper than the last.
```stet
import home/offpeak { Job, Planner, Price }

fn main() {
  first = List.filled_by(10_080, t => Price(if 1500 <= t < 2940 { 1000 } else { 2000 }))
  daily = List.filled_by(10_080, t => Price(1000 + 2 * min(t % 1440, 1440 - t % 1440) - t / 1440))
  var planner = Planner.new(14, first)
  planner.submit(Job { name: "kiln", duration: 1440, deadline: 10_080, load: 11, min_run: 1440 })
  planner.submit(Job { name: "batch", duration: 8639, deadline: 10_080, load: 7, interruption_penalty: 20_000 })
  planner.update_forecast(0, daily)
  Console.print("{planner.report()}")
}
```
**The right answer** is about a second for `update_forecast`. README.md says that a call "plans every unfinished job a few times", and NOTES.md that a site's calls may take half as long again as planning by urgency alone. Sending `first` again takes 0.5 s. A new planner that's given `daily` and both jobs reaches the very same plan in 0.8 s.

**What it did.** The call took 198 s in one run, and the program 221 s in another, and no slot can begin meanwhile. The plan is right, and costs 131,017,160.

It takes a nearly full site, and days whose prices are nearly alike. These are single runs of variations:

| Change | The new forecast | The old one again |
|-|-|-|
| The batch's duration is 8630, and its penalty 1,000,000 | 20 s | 0.5 s |
| The same, with each day's prices a cosine curve | 23 s | 0.4 s |
| The batch's duration is 8580, and its penalty 1,000,000 | 4.7 s | 0.6 s |
| The batch's duration is 8630, and its penalty 20,000 as above | 0.8 s | 0.6 s |
| The same week in five-minute slots, with one to spare | 1.7 s | 0.015 s |

### For the owner to decide
README.md or NOTES.md names both gaps, so they aren't bugs, but either could hurt a user.

1. **When a lower capacity is refused, the planner goes on starting jobs by the old one.** If the supply really has dropped, a caller who carries out the commands overdraws it. Take capacity 14 and prices 1, 9, 9, with a car of duration 2 and a van of duration 1, both of load 7 and deadline 2. `set_capacity(8)` gives `no_room`, and slot 0 then starts both, for 14. The refusal doesn't say which job is in the way. Canceling may not help either: if two such jobs are each a slot into a minimum run of 3, the capacity is still refused after one is canceled, and 14 is drawn for two more slots. Should there be a way to force a capacity, and learn which jobs suffer?
2. **A capacity can be refused though the same jobs were planned within it a moment ago.** Take capacity 2 and prices 5, 6, 7, 2. Job a has duration 3, minimum run 3 and deadline 4, and b and c each have duration 2 and deadline 3. All are accepted. Set the capacity to 3, and straight back to 2: that gives `no_room`, though moving c alone, from slot 1 back to slot 2, would do. I drew 2,000 depots of 6 to 25 vans over 48 slots, doubled the capacity and set it straight back. That was refused at 105 of the 674 that had turned a van away, and at 3 of the other 1,326. At 585 it was accepted with a dearer plan than before, by up to 13%. Should a lower capacity also try moving only the jobs that are over it?
