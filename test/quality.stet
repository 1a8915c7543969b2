// Measures how far the planner falls short of a perfect one, without regard to how it plans. It
// prints the figures that README.md gives, and fails if they get much worse.

import offpeak { Job, Load, Planner, Price }
import random { Rng }

fn main() {
  check_depot_cuts()
  check_refusals(percent_full: 80, at_most_one_in: 3000)
  check_refusals(percent_full: 100, at_most_one_in: 60)
  check_capacity_refusals(percent_full: 80, at_most_one_in: 500)
  check_capacity_refusals(percent_full: 100, at_most_one_in: 5)
  check_costs()
  check_penalties(penalty: 0, most_on_average: 0.5)
  check_penalties(penalty: 50, most_on_average: 4.5)
  check_penalties(penalty: 1000, most_on_average: 7.0)
}

// A small site with tight deadlines, whose jobs are known to fit.
data Site { capacity: Load, prices: List<Price>, jobs: List<Job> }

fn tight_sites(percent_full: Int) -> List<Site> {
  List.filled_by(3000, seed => {
    var rng = random.new(u64(seed))
    (capacity, slots) = (1 + rng.below(8), 6 + rng.below(19))
    prices = List.filled_by(slots, _ => Price(rng.below(30)))
    jobs = jobs_that_fit(edit rng, capacity, slots, percent_full)
    Site { capacity: Load(u32(capacity)), prices, jobs }
  })
}

fn check_refusals(percent_full: Int, at_most_one_in: Int) {
  var submitted = 0, refused = 0, sites_that_refused = 0
  for site in tight_sites(percent_full) {
    var planner = Planner.new(site.capacity, site.prices)
    refused_before = refused
    for job in site.jobs {
      submitted += 1
      planner.submit(job) catch :no_room { refused += 1 }
    }

    if refused > refused_before { sites_that_refused += 1 }
  }

  Console.print("{percent_full}% full: {sites_that_refused} sites refused {refused} of {submitted}")
  if refused > submitted / at_most_one_in { panic("too many jobs that fit were refused") }
}

// The same sites take their jobs at a capacity that's no limit, and are then given their own.
fn check_capacity_refusals(percent_full: Int, at_most_one_in: Int) {
  sites = tight_sites(percent_full)
  var refused = 0
  for site in sites {
    var planner = Planner.new(u32.max_value(), site.prices)
    for job in site.jobs { planner.submit(job) }
    planner.set_capacity(site.capacity) catch :no_room { refused += 1 }
  }

  Console.print("{percent_full}% full: {refused} sites refused their capacity")
  if refused > sites.size / at_most_one_in { panic("too many capacities that fit were refused") }
}

// Nights of 48 slots at a depot of 40 vans, whose supply is cut by 10%, from 20 chargers to 18.
fn check_depot_cuts() {
  var possible = 0, refused = 0
  for seed in 0..100 {
    var rng = random.new(u64(seed))
    prices = List.filled_by(48, slot => Price(5 + (slot - 28).abs() + rng.below(8)))
    vans = List.filled_by(40, number => {
      Job {
        name: "van {number}",
        duration: 8 + rng.below(23),
        deadline: 40 + rng.below(9),
        load: 7,
      }
    })

    if not can_share(vans, chargers: 18) { continue }
    possible += 1
    var planner = Planner.new(20 * 7, prices)
    for van in vans {
      planner.submit(van) catch :no_room {}
    }

    planner.set_capacity(18 * 7) catch :no_room { refused += 1 }
  }

  Console.print("a depot refused {refused} of {possible} cuts that it could meet")
  if refused > 2 { panic("too many of the depot's cuts were refused") }
}

// Equal jobs that can stop at any time fit, unless more work is due by some slot than can be done.
fn can_share(vans: [Job], chargers: Int) -> Bool {
  for slot in 0..=48 {
    due = vans.sum(van => max(van.duration - max(van.deadline - slot, 0), 0))
    if due > chargers * slot { return false }
  }

  true
}

// Fills a site with runs, and makes each a job that's due within two slots of the run's end.
fn jobs_that_fit(edit rng: Rng, capacity: Int, slots: Int, percent_full: Int) -> List<Job> {
  heaviest = 1 + rng.below(capacity)
  var jobs = List<Job>(), free = List.filled(slots, capacity)
  while free.sum() > capacity * slots * (100 - percent_full) / 100 {
    (duration, load) = (1 + rng.below(slots), 1 + rng.below(heaviest))
    start = rng.below(slots - duration + 1)
    if free[start..start + duration].any(room => room < load) { continue }

    for slot in start..start + duration { free[slot] -= load }
    jobs.push(Job {
      name: "job {jobs.size}",
      duration,
      deadline: start + duration + rng.below(3),
      load: Load(u32(load)),
      min_run: 1 + rng.below(min(duration, 3)),
      interruption_penalty: rng.below(3) * 2,
    })
  }

  rng.shuffle(edit jobs)
  jobs
}

// Nights of 12 hours in a house with an 8 kW supply, where power is cheapest in the small hours.
fn check_costs() {
  var excesses = List<F64>()
  for seed in 0..200 {
    var rng = random.new(u64(seed))
    (prices, jobs) = (night(edit rng), appliances(edit rng))
    excesses.push(excess(jobs, prices, least_cost(jobs, List.filled(12, 8), prices)))
  }

  check_excesses("unbroken jobs", excesses, most_on_average: 2.5)
}

fn night(edit rng: Rng) -> List<Price> {
  List.filled_by(12, hour => Price(5 + 3 * (hour - 7).abs() + rng.below(8)))
}

// How many percent more the plan costs than the best one.
fn excess(jobs: [Job], prices: [Price], best: Int?) -> F64 {
  var planner = Planner.new(8, prices)
  for job in jobs { planner.submit(job) }

  least = best else panic("the planner found a plan")
  if planner.report().planned_cost < least { panic("the planner beat the best plan") }
  100.0 * F64(Int(planner.report().planned_cost) - least) / F64(least)
}

fn check_excesses(title: Str, excesses: [F64], most_on_average: F64) {
  mean = excesses.sum() / F64(excesses.size)
  worst = excesses.max() else panic("there are nights")
  Console.print("{title}: {mean.to_fixed(1)}% too much on average, {worst.to_fixed(0)}% at worst")
  if mean > most_on_average { panic("the plans cost too much more than the best ones") }
}

// They come in any order, and none can be interrupted.
fn appliances(edit rng: Rng) -> List<Job> {
  kinds = [("car", 7, 3), ("water heater", 3, 1), ("dryer", 2, 1), ("dishwasher", 2, 1)]
  var jobs = kinds.map(((name, load, shortest)) => {
    duration = shortest + rng.below(2)
    Job { name, duration, deadline: 10 + rng.below(3), load: Load(u32(load)), min_run: duration }
  })

  rng.shuffle(edit jobs)
  jobs
}

// What the best plan costs, found by trying every start for each job.
fn least_cost(jobs: [Job], free: [Int], prices: [Price]) -> Int? {
  job = jobs.first() else return 0
  var costs = List<Int>()
  for start in 0..=job.deadline - job.duration {
    var left = copy free, cost = 0
    for slot in start..start + job.duration {
      left[slot] -= job.load
      cost += Int(prices[slot]) * job.load
    }

    if left.any(room => room < 0) { continue }

    // allow(may-not-terminate): it goes one call deep for each of the four jobs.
    if least_cost(jobs[1..], left, prices) is some(rest) { costs.push(cost + rest) }
  }

  costs.min()
}

// The same kind of night, with two cars that can't charge together, and can be interrupted.
fn check_penalties(penalty: Int, most_on_average: F64) {
  var excesses = List<F64>()
  for seed in 0..1000 {
    var rng = random.new(u64(seed))
    prices = night(edit rng)
    cars = ["car", "van"].map(name => {
      Job {
        name,
        duration: 2 + rng.below(4),
        deadline: 10 + rng.below(3),
        load: 7,
        interruption_penalty: penalty,
      }
    })

    excesses.push(excess(cars, prices, least_cost_apart(cars[0], cars[1], prices)))
  }

  check_excesses("a penalty of {penalty}", excesses, most_on_average)
}

// The best plan's cost, found by trying every pair of ways to run the jobs that share no slot.
fn least_cost_apart(first: Job, second: Job, prices: [Price]) -> Int? {
  others = ways_to_run(second, prices).sorted_by(way => way.cost)
  totals = ways_to_run(first, prices).filter_map(way => {
    some(way.cost + (try others.first_where(other => (other.slots & way.slots) == 0)).cost)
  })

  totals.min()
}

// `slots` has a bit for each slot in which the job runs.
data Way { slots: Int, cost: Int }

fn ways_to_run(job: Job, prices: [Price]) -> List<Way> {
  var ways = List<Way>()
  for slots in 0..1 << job.deadline {
    var work = 0, price = 0, starts = 0, was_on = false
    for slot in 0..job.deadline {
      is_on = ((slots >> slot) & 1) == 1
      if is_on {
        work += 1
        price += prices[slot]
        if not was_on { starts += 1 }
      }

      was_on = is_on
    }

    cost = price * job.load + (starts - 1) * job.interruption_penalty
    if work == job.duration { ways.push(Way { slots, cost }) }
  }

  ways
}
