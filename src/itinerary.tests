fn booking(post: PostId, due: Int, released: Int, distance: Metres = 0) -> Booking {
  Booking { post, due: due * 60_000, released: released * 60_000, distance }
}

fn span(start: Int, end: Int) -> Span { Span { start: start * 60_000, end: end * 60_000 } }

// Each 100 metres takes a minute.
fn follow(bookings: [Booking]) -> Itinerary { Itinerary(bookings, 600) }

test "a marshal who's early covers a post from when they're due" {
  day = follow([booking(0, 10, 20), booking(1, 30, 40, distance: 500)])
  expect day.duty_at(0) == [span(10, 20)] and day.duty_at(1) == [span(30, 40)]
  expect day.stays[1].minutes_late() is none
}

test "arriving on the dot is in time, and a metre more is a minute late" {
  expect follow([booking(0, 10, 20), booking(1, 30, 40, distance: 1000)]).stays[1].minutes_late()
    is none
  expect follow([booking(0, 10, 20), booking(1, 30, 40, distance: 1001)]).stays[1].minutes_late()
    == 1
}

test "a marshal who's booked twice finishes the first shift" {
  day = follow([booking(0, 10, 35), booking(1, 30, 40, distance: 200)])
  expect day.duty_at(0) == [span(10, 35)] and day.duty_at(1) == [span(37, 40)]
  expect day.stays[1].minutes_late() == 7
}

test "a missed shift covers nothing, and delays the next" {
  day = follow([
    booking(0, 10, 20),
    booking(1, 20, 25, distance: 1000),
    booking(0, 35, 50, distance: 1000),
  ])
  expect day.duty_at(1) == [] and day.duty_at(0) == [span(10, 20), span(40, 50)]
  expect day.stays[2].minutes_late() == 5
}
