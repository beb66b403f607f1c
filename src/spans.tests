fn span(start: Int, end: Int) -> Span { Span { start, end } }

test "a handover leaves no gap, and a millisecond's delay does" {
  expect shortages([span(0, 100)], [span(50, 100), span(0, 50)], 1) == []
  expect shortages([span(0, 100)], [span(51, 100), span(0, 50)], 1) == [span(50, 51)]
}

test "nobody is missed while nobody is needed" {
  expect shortages([], [span(0, 10)], 1) == []
  expect shortages([span(30, 40), span(10, 20)], [], 1) == [span(10, 20), span(30, 40)]
}

test "two are present only while their spans overlap" {
  expect shortages([span(0, 100)], [span(0, 60), span(40, 100)], 2) == [span(0, 40), span(60, 100)]
}

test "the lowest count looks only inside its span" {
  present = [span(0, 60), span(40, 100), span(0, 100)]
  expect lowest_count(present, span(40, 60)) == 3
  expect lowest_count(present, span(40, 61)) == 2
  expect lowest_count(present, span(39, 60)) == 2
  expect lowest_count(present, span(90, 101)) == 0
}

test "spans that only touch have no time in common" {
  expect common([span(0, 50)], [span(50, 100)]) == []
  expect common([span(0, 51), span(90, 200)], [span(50, 100)]) == [span(50, 51), span(90, 100)]
}
