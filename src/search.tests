import random
import ./model

fn search(job: Job, past: Str, offers: [Price?]) -> Text? {
  model.picture_of(try cheapest_slots(job, model.slots_in(past), offers))
}

const basic = Job { name: "job", duration: 4, deadline: 99 }

test "a job takes the cheapest slots, wherever they are" {
  expect search(basic, "", [1, 9, 2, 3, 9, 1, 9]) == "#.##.#"
}

test "a minimum run rules out a lone cheap slot" {
  expect search(Job { ..basic, min_run: 2 }, "", [1, 9, 2, 3, 8, 1, 4]) == "..##.##"
}

test "a job is interrupted only if that saves more than the penalty" {
  expect search(Job { ..basic, interruption_penalty: 7 }, "", [1, 1, 9, 1, 1]) == "##.##"
  expect search(Job { ..basic, interruption_penalty: 8 }, "", [1, 1, 9, 1, 1]) == "####"
}

test "a running job carries on with no penalty and no new minimum" {
  running = Job { ..basic, min_run: 2, interruption_penalty: 5 }
  expect search(running, "###", [9, 1, 1]) == "####"
  expect search(running, "##", [4, 4, 2, 2]) == "####"
  expect search(running, "##", [4, 4, 1, 1]) == "##..##"
}

test "a job doesn't fit in gaps that are shorter than its minimum" {
  expect search(Job { ..basic, min_run: 2 }, "", [1, none, 1, 1, none, 1]) is none
  expect search(basic, "", [1, 1, 1]) is none
}

test "at flat prices, a job with a penalty waits for a gap that holds it, and is split if none does" {
  costly = Job { ..basic, interruption_penalty: 1 }
  expect search(basic, "", [0, none, 0, 0, 0, 0]) == "#.###"
  expect search(costly, "", [0, none, 0, 0, 0, 0]) == "..####"
  expect search(costly, "#", [0, none, 0, none, 0, 0, 0]) == "##...##"
  expect search(costly, "", [0, none, 0, 0, none, 0, 0]) == "..##.##"
}

test "at flat prices, a job stops early if that's the only way to fit its later runs" {
  long = Job { ..basic, duration: 6, min_run: 2 }
  expect search(long, "", [0, 0, 0, none, 0, 0, none, 0, 0]) == "##..##.##"
}

test "the largest prices, load and penalty don't overflow" {
  huge = Job { ..basic, load: u32.max_value(), interruption_penalty: Int.max_value() }
  (low, high) = (i32.min_value(), i32.max_value())
  expect search(huge, "", [high, low, low, high, low, low]) == ".##.##"
}

test "it finds the earliest of the cheapest of all the ways to finish" {
  prices_are_flat = each(false, true)
  var rng = random.new(1), fitted = 0
  for _ in 0..3000 {
    min_run = 1 + rng.below(3)
    past = ".".repeat(rng.below(2)) + "#".repeat(min_run * rng.below(2)) + ".".repeat(rng.below(2))
    drawn = Job {
      ..basic,
      duration: min_run + rng.below(5),
      load: u32(1 + rng.below(3)),
      min_run,
      interruption_penalty: rng.below(8),
    }

    prices = List.filled_by(
      past.size + rng.below(10),
      _ => Price(if prices_are_flat { 0 } else { rng.below(9) - 2 }),
    )
    offers: List<Price?> =
      prices[past.size..].map(price => if rng.below(6) > 0 { some(price) } else { none })

    ways = model.ways_to_finish(drawn, past, offers.map(offer => offer is not none))
    best = ways.min_by(way => model.cost_of(drawn, way, prices))
    found = search(drawn, past, offers)
    expect found.map(way => way.pad_end(prices.size, '.')) == best
    if found is not none { fitted += 1 }
  }

  expect fitted > 1000
}
