// A slow model for the tests, written from the spec. It calls none of the package's code.
// It writes a job's slots as a picture, such as "..##.#", where # is a slot in which it runs.

import ./job { Cost, Job, Price }

pub fn picture_of(is_on: [Bool]) -> Text {
  is_on.map(on => if on { "#" } else { "." }).join("")
}

pub fn slots_in(picture: Str) -> List<Bool> { picture.bytes.map(mark => mark == '#') }

// Leaves off the slots after the last one in which it runs.
pub fn trimmed(picture: Str) -> Text { picture[..(picture.find_last('#') else -1) + 1] }

pub fn run_lengths(picture: Str) -> List<Int> {
  picture.split('.').map(run => Int(run.size)).filter(length => length > 0)
}

pub fn cost_of(job: Job, picture: Str, prices: [Price]) -> Cost {
  var cost = Cost(max(run_lengths(picture).size - 1, 0)) * Cost(job.interruption_penalty)
  for slot, mark in picture.bytes {
    if mark == '#' { cost += Cost(prices[slot]) * Cost(job.load) }
  }

  cost
}

// Every way to follow `past` with slots that have room, and do the whole job with no short run.
// Those that run earlier come first.
pub fn ways_to_finish(job: Job, past: Str, has_room: [Bool]) -> List<Text> {
  var ways: List<Text> = [past]
  for fits in has_room {
    ways = ways.flat_map(way => followed(way, fits and way.count("#") < job.duration))
  }

  ways.filter(way => {
    way.count("#") == job.duration and run_lengths(way).all(length => length >= job.min_run)
  })
}

fn followed(way: Str, may_run: Bool) -> List<Text> {
  if may_run { ["{way}#", "{way}."] } else { ["{way}."] }
}
