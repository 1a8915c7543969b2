import ./model

const heater = Job {
  name: "heater",
  duration: 5,
  deadline: 12,
  load: 3,
  min_run: 2,
  interruption_penalty: 10,
}

// The heater, accepted in slot 2.
fn booked(picture: Str) -> Booking {
  require picture.size <= heater.deadline - 2 and picture.bytes.all(mark => mark is '#' | '.')
  require model.run_lengths(picture).all(length => length >= heater.min_run)

  Booking { job: heater, accepted_at: 2, is_on: model.slots_in(picture) }
}

fn Booking.picture(self) -> Text { model.picture_of(@is_on) }

test "a job pays for its load in each slot, and for each interruption" {
  prices: List<Price> = [99, 99, 1, 2, 3, 4, 5, -6, 7]
  expect booked("#####").cost(prices) == 45
  expect booked(".##.###").cost(prices) == 33 + 10
  expect Booking.new(heater, 2).cost(prices) == 0
}

test "only the past is committed while a job is off" {
  expect booked(".##.###").committed(2).picture() == ""
  expect booked(".##.###").committed(3).picture() == "."
  expect booked(".##.###").committed(6).picture() == ".##."
  expect booked(".##.###").committed(50).picture() == ".##.###"
}

test "a run in progress is committed until it reaches its minimum" {
  expect booked(".#####").committed(4).picture() == ".##"
  expect booked(".#####").committed(6).picture() == ".###"
}

test "a run is committed to the end once the rest is too short to stand alone" {
  expect booked(".#####").committed(7).picture() == ".#####"
}

test "work that has no slots yet is committed if the run has to go straight on" {
  expect booked(".####").committed(7).picture() == ".#####"
  expect booked("##.##").committed(6).picture() == "##.###"
  expect booked(".###").committed(6).picture() == ".###"
}

test "a run that has to go straight on needs room to do so" {
  prices = List.filled(12, Price(1))
  expect booked(".####").rebooked(7, prices, _ => true)?.picture() == ".#####"
  expect booked(".####").rebooked(7, prices, slot => slot != 7) is none
}

test "rebooking keeps what's committed, and stays before the deadline" {
  prices: List<Price> = [0, 0, 9, 9, 9, 9, 1, 1, 1, 2, 2, 2, 0, 0, 0]
  expect booked("#####").rebooked(3, prices, _ => true)?.picture() == "##..###"
  expect booked("#####").rebooked(3, prices, slot => slot != 7)?.picture() == "##....###"
  expect booked("#####").rebooked(3, prices, slot => slot >= 10) is none
}
