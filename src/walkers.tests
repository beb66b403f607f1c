import ./plan { Pass }

fn span(start: Int, end: Int) -> Span { Span { start: start * 60_000, end: end * 60_000 } }

// Waves leave at minutes 100 and 130, and walk a kilometre in 10 to 20 minutes.
fn route(rests: [Rest] = [], passes: [Pass] = []) -> Route {
  Route { name: "Loop", waves: [130, 100], fastest: 600, slowest: 1200, passes, rests }
}

test "a window runs from the first wave's fastest walker to the last wave's slowest" {
  expect window(route(), 1500) == span(115, 160)
  expect window(route(), 1) == Span { start: 6_000_600, end: 7_801_200 }
}

test "a rest delays the posts after it, and the departure from its own" {
  resting = route(rests: [Rest { at: 2000, shortest: 5, longest: 15 }])
  expect window(resting, 1000) == span(110, 150)
  expect window(resting, 2000) == span(120, 185)
  expect window(resting, 3000) == span(135, 205)
}

test "a wave that passes in no time still needs a marshal" {
  expect window(route(), 0) == Span { start: 6_000_000, end: 7_800_001 }
  expect window(Route { ..route(), slowest: 600 }, 1000)
    == Span { start: 6_600_000, end: 8_400_001 }
  expect window(Route { ..route(), waves: [100] }, 0) == Span { start: 6_000_000, end: 6_000_001 }
}

test "every pass of every route has a window" {
  out_and_back = route(passes: [
    Pass { post: 0, at: 1000 },
    Pass { post: 1, at: 2000 },
    Pass { post: 0, at: 3000 },
  ])
  short = route(passes: [Pass { post: 0, at: 0 }])
  expect windows([out_and_back, short], 0)
    == [span(110, 150), span(130, 190), Span { start: 6_000_000, end: 7_800_001 }]
  expect windows([out_and_back, short], 2) == []
}
