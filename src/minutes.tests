fn seconds(start: Int, end: Int) -> Span { Span { start: start * 1000, end: end * 1000 } }
fn period(start: Int, end: Int) -> Period { Period { start, end } }

test "a gap grows to the minutes around it" {
  expect short_of([seconds(59, 61)], [], 1) == [period(0, 2)]
  expect short_of([seconds(60, 120)], [], 1) == [period(1, 2)]
  expect short_of([Span { start: 60_000, end: 120_001 }], [], 1) == [period(1, 3)]
}

test "gaps in the same or the next minute are joined" {
  needed = [seconds(10, 20), seconds(30, 40), seconds(110, 115), seconds(180, 190)]
  expect short_of(needed, [], 1) == [period(0, 2), period(3, 4)]
}

test "rounding doesn't invent a gap" {
  expect short_of([seconds(40, 100)], [seconds(20, 100)], 1) == []
}

test "spans are rounded and joined in any order, even if one is inside another" {
  exact = [seconds(400, 410), seconds(70, 80), seconds(10, 200), seconds(235, 240)]
  expect covering(exact) == [period(0, 4), period(6, 7)]
}
