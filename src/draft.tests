import ./job { Job }
import ./model

const prices: List<Price> = [5, 1, 2, 4]

fn draft_of(loads: [Load]) -> Draft {
  jobs = loads.map(load => Job { name: "job", duration: 2, deadline: 4, load })
  Draft.new(jobs.map(each_job => Booking.new(each_job, 0)), 5, 0, prices.size)
}

fn Draft.place(edit self, index: Size) -> Text? {
  @move(index, try @cheapest(index, prices))
  model.picture_of(@bookings[index].is_on)
}

test "jobs share a slot up to the capacity, and no further" {
  var draft = draft_of([3, 2, 1, 5])
  expect draft.place(0) == ".##"
  expect draft.place(1) == ".##"
  expect draft.place(2) == "#..#"
  expect draft.place(3) is none
  expect draft.loads == [1, 5, 5, 1]
}

test "a job isn't crowded out by its own load" {
  var draft = draft_of([5])
  expect draft.place(0) == ".##"
  expect draft.place(0) == ".##"
  expect draft.loads == [0, 5, 5, 0]
}

test "runs that have to go on are committed only in a capacity that holds them" {
  jobs = [3, 2].map(load => Job {
    name: "job",
    duration: 2,
    deadline: 4,
    load: Load(u32(load)),
    min_run: 2,
  })

  var draft = Draft.new(jobs.map(each_job => Booking.new(each_job, 0)), 5, 0, prices.size)
  expect draft.place(0) == ".##" and draft.place(1) == ".##"

  under_way = Draft.new(draft.bookings, 5, 2, prices.size)
  expect under_way.committed(5)?.loads == [5, 0]
  expect under_way.committed(4) is none

  // What was drawn in the past doesn't count.
  expect Draft.new(draft.bookings, 5, 3, prices.size).committed(1)?.loads == [0]
}
