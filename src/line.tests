fn words(text: Str) -> List<Text> { Line(1, text).words }

fn time(text: Str) -> Int {
  var line = Line(1, text)
  line.time()
}

fn distance(text: Str) -> Int {
  var line = Line(1, text)
  line.distance()
}

test "a line is split at spaces, apart from quoted names and comments" {
  expect words(` marshal "Ann O'Neill"  # by bike`) == ["marshal", "Ann O'Neill"]
  expect words("junction\tCafé\u{a0}x#y") == ["junction", "Café", "x"]
  expect words(`"Gate #2"`) == ["Gate #2"]
  expect words("  # nothing") == []
  expect words(`junction "Gate`) fails Mistake { line: some(1), message: "a quote isn't closed" }
}

test "a time has hours and two digits of minutes" {
  expect time("9:05") == 545 and time("00:00") == 0 and time("25:30") == 1530
  expect time("99:59") == 5999
  expect time(
    each("", "9", "9:5", "9:60", "9.30", "-1:00", "100:00", ":30", "9:30pm", "9:30:00")
  ) fails Mistake { .. }
}

test "a distance is never rounded or given a unit by guessing" {
  expect distance("1.25 km") == 1250 and distance("300 m") == 300 and distance("0 KM") == 0
  expect distance("9999.999 km") == 9_999_999
  expect distance(
    each("1.2345 km", "1.5 m", "-1 km", "10000 km", "1,5 km", "3", "3 miles", "1e99 km")
  ) fails Mistake { .. }
}

test "a number that's too large is refused, and not cut down" {
  expect distance("9999999 m") == 9_999_999
  expect distance(each("10000000 m", "18446744073709551617 m")) fails Mistake { .. }
  var line = Line(1, "5999 " + each("6000", "18446744073709551617"))
  expect line.minutes() == 5999
  expect line.minutes() fails Mistake { .. }
}

test "a pace can't be zero" {
  var line = Line(7, "0:00")
  expect line.pace() fails Mistake {
    line: some(7),
    message: "expected a pace in minutes and seconds, such as 12:30, but found \"0:00\"",
  }
}
