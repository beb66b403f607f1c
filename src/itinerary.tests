fn booking(post: PostId, due: Int, released: Int, distance: Metres = 0) -> Booking {
  Booking {
    post,
    due: due * 60_000,
    until: Frozen.of(:clear),
    released: released * 60_000,
    distance,
  }
}

fn span(start: Int, end: Int) -> Span { Span { start: start * 60_000, end: end * 60_000 } }

// Each 100 metres takes a minute.
fn follow(bookings: [Booking], pack: Minutes = 0) -> Itinerary { Itinerary(bookings, 600, pack) }

test "a marshal who's early covers a post from when they're due" {
  day = follow([booking(0, 10, 20), booking(1, 30, 40, distance: 500)])
  expect day.duty_at(0) == [span(10, 20)] and day.duty_at(1) == [span(30, 40)]
  expect day.stays[1].minutes_late() is none
}

test "arriving on the dot is in time, and a metre more is a minute late" {
  expect follow([booking(0, 10, 20), booking(1, 30, 40, distance: 1000)]).stays[1].minutes_late()
    is none
  expect follow([booking(0, 10, 20), booking(1, 30, 40, distance: 1001)]).stays[1].minutes_late()
    == 1
}

test "a marshal who's booked twice finishes the first shift" {
  day = follow([booking(0, 10, 35), booking(1, 30, 40, distance: 200)])
  expect day.duty_at(0) == [span(10, 35)] and day.duty_at(1) == [span(37, 40)]
  expect day.stays[1].minutes_late() == 7
}

test "a missed shift covers nothing, and delays the next" {
  day = follow([
    booking(0, 10, 20),
    booking(1, 20, 25, distance: 1000),
    booking(0, 35, 50, distance: 1000),
  ])
  expect day.duty_at(1) == [] and day.duty_at(0) == [span(10, 20), span(40, 50)]
  expect day.stays[2].minutes_late() == 5
}

fn minutes_of_leaving(day: Itinerary) -> List<Int> { day.stays.map(stay => stay.leaves / 60_000) }

test "packing covers nothing, and delays the move" {
  day = follow([booking(0, 10, 20), booking(1, 25, 40, distance: 500)], pack: 3)
  expect day.duty_at(0) == [span(10, 20)] and day.duty_at(1) == [span(28, 40)]
  expect day.moves() == [Move { from: 0, to: 1, time: span(23, 28) }]
  expect minutes_of_leaving(day) == [23, 43]
}

test "a post is packed up each time it's left, however near the next, and not between its shifts" {
  day = follow(
    [booking(0, 10, 20), booking(0, 25, 30), booking(1, 40, 50), booking(0, 60, 70)],
    pack: 3,
  )
  expect minutes_of_leaving(day) == [20, 33, 53, 73]
}

test "a marshal packs up even after a shift that they missed" {
  day = follow([booking(0, 10, 20), booking(1, 20, 25, distance: 1000)], pack: 3)
  expect day.duty_at(1) == [] and minutes_of_leaving(day) == [23, 36]
}
