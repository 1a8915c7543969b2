# Notes

## Open questions about the spec
- **Does "calls may take half as long again as today" limit each call, or a site's calls together?** It's taken to mean together, as the earlier promise did. A call that takes the plan at flat prices, or lets the jobs take turns, has to improve that plan too, and can take several times as long as it would without.

## Rules that must always hold
1. My jobs together never draw more than the capacity, in any slot. Once the capacity has changed, no slot from then on is planned to draw more than the new one. A slot that has begun goes by the capacity that it began with.
2. Once a job starts, it runs for at least its minimum.
3. An accepted job gets exactly its latest duration before its latest deadline, whatever forecasts, jobs, amendments, cancellations and capacities come later, unless I cancel it before it starts.
4. A new forecast never leaves me paying more than if I had kept the old plan.
5. A slot that has begun never changes: neither what ran in it nor what it cost. If I have a finished job forgotten, I get its final report and can no longer ask about it by name, but its slots still show the load that it drew.
6. The starts and stops that I'm given carry out the plan exactly, with each slot's stops first.
7. The saving that I'm told is what starting immediately would cost, less what the plan costs with its penalties. Work that's dropped is no saving.
8. I never get `no_room` for a job or an amendment that fits around the current plan, for a capacity that the current plan is within, or when the jobs fit by planning afresh in any of the ways in README.md's "How it plans", or by filling the slots one at a time as it describes.
9. After a job, an amendment, a forecast or a capacity is accepted, or an unfinished job is canceled, my plan costs no more at the real prices than planning afresh by urgency, by greatest load, or by urgency at flat prices, wherever that fits every job.
10. Canceling a job that the planner holds, or only giving an unfinished one a later deadline, is never refused. The work that remains then costs no more in total than it did in the old plan.
11. A refusal changes nothing.
12. Raising the capacity is never refused, and never makes my plan dearer.
13. No call plans a job more than the number of times that README.md gives, whatever the prices. A job is only left able to do better by moving alone if the call used all its rounds of improving.

## Other rules
- Of equally cheap slots, a job takes the earliest. A new forecast, a cancellation, a capacity that the plan is within, or an amendment that the job's slots still suit, moves nothing unless the plan gets cheaper. Slots still suit if the duration is the same and they end by the new deadline.
- Accepting a job, an amendment or a lower capacity may move jobs to dearer slots.
- A new capacity holds from the first slot that hasn't begun, until another is set, and later calls go by it. Only those slots decide whether the plan is within it. If the plan isn't, the jobs are planned afresh in the ways that make room for a new job. Setting it gives no commands.
- A capacity can't be forced. If the jobs don't fit in it, the call fails with `no_room`, and jobs go on starting by the old one.
- More work for a job that's heavier than the capacity gets `no_room`, since adding `over_capacity` to `AmendRefusal` would stop programs that list its cases from building.
- A job whose duration is less than its minimum run is refused, and a running job with less than a minimum run left isn't interrupted.
- If there are several reasons to refuse a job, the refusal gives the first that `Refusal` lists. For an amendment, it's the first that `AmendRefusal` lists.
- An amended job keeps its other terms, the slot in which it was accepted, and its place in ties. It can be amended until its last stop has been issued.
- An amendment whose deadline has passed gets `deadline_too_soon`, even if it leaves no work. Shortening a job may get `no_room`, or cost more, if it then needs a longer unbroken run.
- A canceled job that never started is dropped. Any other stops as soon as its minimum run allows, and is then an ordinary job whose duration is what it will have run. Canceling a finished job changes nothing.
- A job's first start has no penalty, and nor has a stop that's never followed by a start.
- "Starting immediately" is one unbroken run of the job's latest duration, from the slot in which it was first accepted, as if it were alone. So the saving can be negative when jobs compete, as it can when prices rise after a job has waited.
- Prices are never guessed. A job whose deadline is beyond the forecast is planned within the forecast, or refused if it doesn't fit there, and may move when a longer forecast comes.
- Prices may be negative. A job still runs for no more than its duration.
- A forecast's prices for slots that have begun are ignored, and a slot that it leaves out keeps its price.
- Slots can still begin after the forecast has run out. New jobs are refused until there are enough prices again.
- A finished job keeps its name, and counts in the report, until `forget_finished` is called after its last stop.
- A refusal takes at most about twice as long as accepting a job of that size on the same site. Amending, canceling or setting the capacity takes about as long as submitting.
