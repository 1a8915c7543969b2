# Notes

## Open questions about the spec
- **Is the time that's allowed for the extra orders a limit on every call?** It's taken as one on a site's calls together: half as long again as planning by urgency alone, and three times as long for refusals. Single calls have taken 2.5 times as long, and refusals 8 times. Urgency can fail at its first few jobs, while rules 8 and 9 need the other orders to be tried to their end.
- **Does "starting immediately" respect the capacity?** No. Each job is compared with one unbroken run from the slot in which it was accepted, as if it were alone. So the saving can be negative when jobs compete, as it can when prices rise after a job has waited.
- **What if a deadline is beyond the forecast?** Prices are never guessed. The job is planned within the forecast, or refused if it doesn't fit there, and may move when a longer forecast comes.

## Rules that must always hold
1. My jobs together never draw more than the capacity, in any slot.
2. Once a job starts, it runs for at least its minimum.
3. An accepted job gets exactly its duration before its deadline, whatever forecasts and jobs come later.
4. A new forecast never leaves me paying more than if I had kept the old plan.
5. A slot that has begun never changes: neither what ran in it nor what it cost. If I have a finished job forgotten, I get its final report and can no longer ask about it by name, but its slots still show the load that it drew.
6. The starts and stops that I'm given carry out the plan exactly, with each slot's stops first.
7. The saving that I'm told is what starting immediately would cost, less what the plan costs with its penalties.
8. I never get `no_room` for a job that fits around the current plan, or when the jobs are planned afresh in any of the ways in README.md's "How it plans".
9. After a job or a forecast is accepted, my plan costs no more than planning afresh by urgency, or by greatest load, wherever that fits every job.

## Other rules
- Of equally cheap slots, a job takes the earliest. A new forecast moves nothing unless the plan gets cheaper.
- Accepting a job may move other jobs to dearer slots.
- A job whose duration is less than its minimum run is refused, and a running job with less than a minimum run left isn't interrupted.
- If there are several reasons to refuse a job, the refusal gives the first that `Refusal` lists.
- A job's first start has no penalty.
- Prices may be negative. A job still runs for no more than its duration.
- A forecast's prices for slots that have begun are ignored, and a slot that it leaves out keeps its price.
- Slots can still begin after the forecast has run out. New jobs are refused until there are enough prices again.
- A finished job keeps its name, and counts in the report, until `forget_finished` is called after its last stop.
