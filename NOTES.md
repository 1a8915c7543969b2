# Notes

## Rules that must always hold
1. My jobs together never draw more than the capacity, in any slot. A slot that has begun goes by the capacity that it began with, and every later one by the latest.
2. Once a job starts, it runs for at least its minimum.
3. An accepted job gets exactly its latest duration before its latest deadline, whatever forecasts, jobs, amendments, cancellations and capacities come later, unless I cancel it before it starts.
4. A new forecast never leaves me paying more for the work that remains than if I had kept the old plan. Nor does raising the capacity, canceling a job that the planner holds, or only giving an unfinished one a later deadline, and those three are never refused.
5. A slot that has begun never changes: neither what ran in it nor what it cost. If I have a finished job forgotten, I get its final report and can no longer ask about it by name, but its slots still show the load that it drew.
6. The starts and stops that I'm given carry out the plan exactly, with each slot's stops first.
7. The saving that I'm told is what starting immediately would cost, less what the plan costs with its penalties. Work that's dropped is no saving.
8. I never get `no_room` for a job or an amendment that fits around the current plan, for a capacity that the current plan is within, or when the jobs fit by planning afresh or by taking turns, in any of the ways in README.md's "How it plans".
9. After a job, an amendment, a forecast or a capacity is accepted, or an unfinished job is canceled, my plan costs no more at the real prices than planning afresh by urgency, by greatest load, or by urgency at flat prices, wherever that fits every job.
10. A refusal changes nothing.
11. No call plans a job more than the number of times that README.md gives, whatever the prices. A job is only left able to do better by moving alone if the call used all its rounds of improving.

## Other rules
- Of equally cheap slots, a job takes the earliest.
- A job whose duration is less than its minimum run is refused. If there are several reasons to refuse a job, the refusal gives the first that `Refusal` lists.
- Accepting a job or an amendment may move jobs to dearer slots. Even shortening a job may cost more, if it then needs a longer unbroken run.
- A job's first start has no penalty, and nor has a stop that's never followed by a start.
- "Starting immediately" prices each job as if it were alone. So the saving can be negative when jobs compete, as it can when prices rise after a job has waited.
- Prices may be negative. A job still runs for no more than its duration.
- A forecast's prices for slots that have begun are ignored, and a slot that it leaves out keeps its price.
- A job whose deadline is beyond the forecast may move when a longer forecast comes.
- Slots can still begin after the forecast has run out. New jobs are refused until there are enough prices again.
- A finished job keeps its name, and counts in the report, until `forget_finished` is called after its last stop.
- Amending, canceling or setting the capacity takes about as long as submitting.
