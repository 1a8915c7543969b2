// Why the quick tests never rule out jobs that can be done. By any slot, a real plan has done at
// least as much work as one that leaves everything as late as it can, and within the capacity.

part of hopeless

// What a job would add to a slot, if its work that isn't fixed were left as late as it can be.
spec fn late_load(fixed: Booking, horizon: Int, slot: Int) -> Int {
  end = min(fixed.job.deadline, horizon)
  if end - fixed.exact_work_left(fixed.end()) <= slot < end { fixed.job.load } else { 0 }
}

spec fn total_late_load(bookings: [Booking], horizon: Int, slot: Int) -> Int {
  bookings.sum(booking => late_load(booking, horizon, slot))
}

// The capacity that would then be left over, in all the slots from now until this one.
spec fn unused_capacity(fixed: Draft, until: Int) -> Int {
  decreases until - fixed.now

  if until <= fixed.now { return 0 }
  slot = until - 1
  unused_capacity(fixed, slot)
    + fixed.capacity
    - total_load(fixed.bookings, slot)
    - total_late_load(fixed.bookings, fixed.horizon(), slot)
}

// How many slots of work a real booking is ahead of that, as a slot begins.
spec fn lead(whole: Booking, fixed: Booking, horizon: Int, slot: Int) -> Int {
  unfixed = fixed.exact_work_left(fixed.end())
  late_work_done = unfixed - min(max(min(fixed.job.deadline, horizon) - slot, 0), unfixed)
  fixed.exact_work_left(slot) - late_work_done - whole.exact_work_left(slot)
}

// The leads of the first few jobs, each times its load.
spec fn total_lead(plan: Draft, fixed: Draft, jobs: Int, slot: Int) -> Int {
  decreases jobs

  if jobs <= 0 or jobs > plan.bookings.size or jobs > fixed.bookings.size { return 0 }
  (whole, part) = (plan.bookings[jobs - 1], fixed.bookings[jobs - 1])
  total_lead(plan, fixed, jobs - 1, slot) + lead(whole, part, fixed.horizon(), slot) * part.job.load
}

spec fn finishes(whole: Booking, fixed: Booking, horizon: Int) -> Bool {
  whole.job == fixed.job
    and whole.accepted_at == fixed.accepted_at
    and fixed.is_on.is_prefix_of(whole.is_on)
    and whole.is_complete()
    and whole.end() <= horizon
}

// A job that finishes in time is never behind.
proof fn keeps_pace(whole: Booking, fixed: Booking, horizon: Int, slot: Int) {
  require finishes(whole, fixed, horizon)
  claim whole.exact_work_left(slot) <= max(whole.end() - slot, 0)
  claim whole.exact_work_left(slot) <= fixed.exact_work_left(slot)
  claim if slot <= fixed.end() { whole.exact_work_left(slot) == fixed.exact_work_left(slot) }
}

proof fn lead_changes(whole: Booking, fixed: Booking, horizon: Int, slot: Int) {
  require finishes(whole, fixed, horizon)
  claim lead(whole, fixed, horizon, slot + 1) * fixed.job.load
    == lead(whole, fixed, horizon, slot) * fixed.job.load
      + whole.load_in(slot)
      - fixed.load_in(slot)
      - late_load(fixed, horizon, slot)
}

proof fn total_lead_changes(plan: Draft, fixed: Draft, jobs: Int, slot: Int) {
  require extends(plan, fixed) and 0 <= jobs <= fixed.bookings.size
  claim total_lead(plan, fixed, jobs, slot + 1)
    == total_lead(plan, fixed, jobs, slot)
      + total_load(plan.bookings[..jobs], slot)
      - total_load(fixed.bookings[..jobs], slot)
      - total_late_load(fixed.bookings[..jobs], fixed.horizon(), slot)
  decreases jobs

  if jobs == 0 { return }
  total_lead_changes(plan, fixed, jobs - 1, slot)
  lead_changes(plan.bookings[jobs - 1], fixed.bookings[jobs - 1], fixed.horizon(), slot)
}

// The plan starts level, and never falls behind.
proof fn stays_ahead(plan: Draft, fixed: Draft, jobs: Int, slot: Int) {
  require extends(plan, fixed) and 0 <= jobs <= fixed.bookings.size
  claim total_lead(plan, fixed, jobs, slot) >= 0
  claim if slot == fixed.now { total_lead(plan, fixed, jobs, slot) == 0 }
  decreases jobs

  if jobs == 0 { return }
  stays_ahead(plan, fixed, jobs - 1, slot)
  (whole, part) = (plan.bookings[jobs - 1], fixed.bookings[jobs - 1])
  keeps_pace(whole, part, fixed.horizon(), slot)
}

proof fn leaves_capacity_unused(plan: Draft, fixed: Draft, until: Int) {
  require extends(plan, fixed) and fixed.now <= until <= fixed.horizon()
  claim unused_capacity(fixed, until) >= total_lead(plan, fixed, fixed.bookings.size, until) >= 0
  decreases until

  stays_ahead(plan, fixed, fixed.bookings.size, until)
  if until == fixed.now { return }
  leaves_capacity_unused(plan, fixed, until - 1)
  total_lead_changes(plan, fixed, fixed.bookings.size, until - 1)
}

// With the other jobs cut back to what's fixed, a job still fits where a whole plan has it.
proof fn each_job_fits_alone(plan: Draft, fixed: Draft, index: Int) {
  require extends(plan, fixed) and 0 <= index < fixed.bookings.size
  claim fixed.can_take(index, plan.bookings[index])
}
