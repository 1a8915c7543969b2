// Checks that a new forecast takes about as long as one that changes nothing, which only has to
// plan each job once or twice. Comparing the two leaves out the speed of the machine.

import offpeak { Job, Planner, Price }

// The most times longer that it may take. It's usually under 5, so there's room for a busy machine.
const slowdown_limit = 25

fn main() { tight_queue() }

// Each job is due a slot after its place in the queue, so it can only move once the next one has.
fn tight_queue() {
  rising = List.filled_by(401, slot => Price(slot))
  var planner = Planner.new(1, rising)
  for place in 0..400 {
    planner.submit(Job { name: "job {place}", duration: 1, deadline: place + 2 })
  }

  check_slowdown("a tight queue, as prices turn to falling", planner, rising, rising.reversed())
}

fn check_slowdown(title: Str, planner: Planner, old_prices: [Price], new_prices: [Price]) {
  slowdown = micros_to_replan(planner, new_prices) / max(micros_to_replan(planner, old_prices), 1)
  if slowdown > slowdown_limit { panic("{title}: replanning took {slowdown} times as long") }
}

// The best of three tries, since the machine may pause during any one of them.
fn micros_to_replan(planner: Planner, prices: [Price]) -> Int {
  var best = Int.max_value()
  for _ in 0..3 {
    var trial = copy planner
    start = Clock.monotonic()
    trial.update_forecast(0, prices)
    best = min(best, (Clock.monotonic() - start).micros())
  }

  best
}
