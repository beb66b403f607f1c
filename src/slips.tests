// The five slips that are refused. draft.tests has which one is reported if there are several.
import random
import server/scenarios
import ./helpers { printed, refusal, refused }
import ./main { run_tool }
import ./parks { one_gate }

const clock_hint = "(times are on the 24-hour clock, so write 1:30 pm as 13:30, "
  + "and 00:15 after midnight as 24:15)"

// Writes a time as an organizer might, with no leading zero.
fn typed(minute: Int) -> Text { "{minute / 60}:{(minute % 60).zero_pad(2)}" }

// Returns the lines of one to three routes, and which of the posts P0 to P3 they pass.
fn draw_routes(edit rng: random.Rng) -> (List<Text>, Set<Int>) {
  var lines = List<Text>(), passed = Set<Int>()
  for id in 0..=rng.below(3) {
    lines.append(["route R{id}", "waves 09:00", "pace 9:00 to 9:00 per km"])
    for km in 0..=rng.below(3) {
      post = rng.below(4)
      lines.push("pass P{post} at {km} km")
      passed.add(post)
    }
  }

  (lines, passed)
}

// Expects the plan to be refused at this line, with a message that has this opening and this hint.
// If there's no such line, it has to be accepted.
fn expect_refused_at(line_number: Int?, lines: [Text], opening: Str, hint: Str = "") {
  answer = refusal(lines.join("\n"))
  if line_number is some(number) {
    expect answer.starts_with("{number}: {opening}") and answer.contains(hint)
  } else {
    expect answer == "accepted"
  }
}

// A wave on the wrong clock

test "an afternoon wave that's written as 1:30 doesn't hide a gap" with scenarios {
  more = """
    route Lunch
      waves 1:30
      pace 10:00 to 20:00 per km
      pass Gate at 1.000 km
    marshal Ann
      shift Gate from 1:15 until clear
    """
  expect run_tool(each("-", "--sheets -"), input: one_gate + more) == refused(
    "line 7: the wave at 01:30 is before 05:00, and more than six hours before the one at 09:00 "
      + clock_hint
  )
}

test "a wave after midnight that's written as 00:15 doesn't hide a gap" with scenarios {
  plan_text = """
    junction Gate
    route Night
      waves 23:30 00:15
      pace 10:00 to 20:00 per km
      pass Gate at 1.000 km
    marshal Ann
      shift Gate from 0 min before Night until clear
    """
  expect run_tool(each("-", "--sheets -"), input: plan_text) == refused(
    "line 3: the wave at 00:15 is before 05:00, and more than six hours before the one at 23:30 "
      + clock_hint
  )
  expect run_tool("-", input: plan_text.replace("00:15", "24:15")).exit_code == 0
}

test "a wave before 05:00 is refused just if another is over six hours later" (seed: u64) {
  var rng = random.new(seed), lines: List<Text> = ["junction Gate"]
  var waves = List<(Int, Int)>()  // line, time
  base = if rng.below(4) == 0 { rng.below(5000) } else { 298 + rng.below(3) }
  for id in 0..=rng.below(3) {
    lines.append(["route R{id}", "pace 9:00 to 9:00 per km", "pass Gate at 1 km"])
    for _ in 0..=rng.below(2) {
      times = List.filled_by(1 + rng.below(2), _ => base + 180 * rng.below(3) + rng.below(2))
      lines.push("waves " + times.map(time => typed(time)).join(" "))
      for time in times { waves.push((lines.size, time)) }
    }
  }

  (number, earliest) = waves.sorted_by(wave => wave.1)[0]
  is_wrong = earliest < 300 and waves.any(wave => wave.1 - earliest > 360)
  expect_refused_at(
    if is_wrong { number } else { none },
    lines,
    "the wave at",
    hint: "24-hour clock",
  )
}

// A shift that starts too early

test "an afternoon shift that's written as 1:15 doesn't hide a gap" with scenarios {
  plan_text = """
    crossing Road needs 2
    route Long
      waves 12:00
      pace 10:00 to 20:00 per km
      pass Road at 4.000 km
    marshal Ann
      shift Road from 12:30 until clear
    marshal Bob
      shift Road from 1:15 until clear
    """
  expect run_tool("-", input: plan_text) == refused(
    "line 9: this shift starts more than three hours before the first wave "
      + "(times are on the 24-hour clock, so write 1:15 pm as 13:15)"
  )
}

test "a shift can start exactly three hours before the earliest wave of any route" with scenarios {
  plan_text = """
    crossing Road needs 2
    route Short
      waves 12:30
      pace 10:00 to 20:00 per km
      pass Road at 1.000 km
    route Long
      waves 12:10 12:00
      pace 10:00 to 20:00 per km
      pass Road at 4.000 km
    marshal Ann
      shift Road from 09:00 until clear
    marshal Bob
      shift Road from 13:15 until clear
    """
  expected = """
    Posts in use
      Post  Time         Routes
      Road  12:40-13:30  Short, Long

    Moves between posts: none

    Uncovered periods: none

    Understaffed road crossings
      Crossing  Time         Length  Marshals
      Road      12:40-13:15  35 min  as few as 1 of 2

    Juniors left alone: none

    Problems: 1 understaffed period.

    """
  expect run_tool("-", input: plan_text) == printed(expected, exit_code: 1)
  run = run_tool("-", input: plan_text.replace("09:00", "08:59"))
  expect run.exit_code == 2 and run.stderr.starts_with("marshal-check: line 11: this shift")
}

test "the first shift that's over three hours early is refused, in any layout" (seed: u64) {
  var rng = random.new(seed), lines: List<Text> = ["junction Gate"]
  var waves = List<Int>(), shifts = List<(Int, Int)>()  // line, start
  var keywords = ["route", "route", "route", "marshal", "marshal", "junior"]
  rng.shuffle(edit keywords)
  base = rng.below(5600)
  for id, keyword in keywords {
    lines.push("{keyword} N{id}")
    if keyword == "route" {
      lines.append(["pace 9:00 to 9:00 per km", "pass Gate at 1 km"])
    }

    for _ in 0..=rng.below(2) {
      if keyword == "route" {
        wave = base + 180 + rng.below(12)
        lines.push("waves {typed(wave)}")
        waves.push(wave)
      } else {
        from = if rng.below(20) == 0 { rng.below(6000) } else { base + rng.below(12) }
        lines.push("shift Gate from {typed(from)} until clear")
        shifts.push((lines.size, from))
      }
    }
  }

  early = shifts.first_where(shift => waves.all(wave => wave - shift.1 > 180))
  expect_refused_at(early.map(shift => shift.0), lines, "this shift starts", hint: "24-hour clock")
}

// A shift until clear at a post on no route

test "a shift until clear where no walker goes doesn't hide a lone junior" with scenarios {
  roster_text = """
    marshal Ann
      shift Gate from 09:00 until clear
    {each("junior", "marshal")} Cy
      shift CarPark from 08:00 until clear
    """
  plan_text = one_gate.replace("route", "junction CarPark\nroute") + roster_text
  expect run_tool(each("-", "--sheets -"), input: plan_text) == refused(
    "line 10: no route passes this shift's post, so it needs a clock time, such as "
      + `"until 10:30", in place of "until clear"`
  )
}

test "the first shift until clear at a post on no route is refused, whoever has it" (seed: u64) {
  var rng = random.new(seed), lines = List.filled_by(4, post => "junction P{post}")
  var endless = List<Int>()
  (routes, passed) = draw_routes(edit rng)
  are_routes_first = rng.below(2) == 0
  if are_routes_first { lines.append(routes) }
  for id in 0..=rng.below(3) {
    lines.push(if rng.below(2) == 0 { "marshal M{id}" } else { "junior M{id}" })
    for _ in 0..rng.below(3) {
      post = rng.below(4)
      until = if rng.below(2) == 0 { "clear" } else { "12:00" }
      lines.push("shift P{post} from {8 + rng.below(4)}:00 until {until}")
      if until == "clear" and not passed.has(post) { endless.push(lines.size) }
    }
  }

  if not are_routes_first { lines.append(routes) }
  expect_refused_at(endless.first(), lines, "no route passes", hint: "needs a clock time")
}

// A crossing on no route

test "a crossing whose pass was forgotten isn't called covered" with scenarios {
  plan_text = one_gate.replace("route", "crossing Road needs 2\nroute")
    + "marshal Ann\n  shift Gate from 09:00 until clear\n"
  expect run_tool(each("-", "--sheets -"), input: plan_text)
    == refused(`line 2: no route passes crossing "Road" (add a pass to each route that crosses it)`)
}

test "the first crossing on no route is refused, even if it's staffed" (seed: u64) {
  var rng = random.new(seed), lines = List<Text>()
  var forgotten = List<Int>()
  (routes, passed) = draw_routes(edit rng)
  for post in 0..5 {
    if post == 4 { lines.append(routes) }
    if rng.below(3) == 0 { lines.push("# A comment has a line number too") }
    is_crossing = rng.below(3) == 0
    lines.push(if is_crossing { "crossing P{post} needs 1" } else { "junction P{post}" })
    if is_crossing and not passed.has(post) { forgotten.push(lines.size) }
    if rng.below(2) == 0 {
      lines.append([
        "path P0 to P{post} 5 m",
        "marshal M{post}",
        "shift P{post} from 8:00 until 12:00",
      ])
    }
  }

  expect_refused_at(forgotten.first(), lines, "no route passes crossing")
}

// A rest beyond its route's last pass

test "a rest at 500 km that was meant for 500 m doesn't hide a gap" with scenarios {
  more = """
      rest at 500 km for 0 to 30 min
    marshal Ann
      shift Gate from 09:10 until 09:20
    """
  expect run_tool(each("-", "--sheets -"), input: one_gate + more) == refused(
    "line 6: this rest, at 500,000 m, is further along than its route's last pass, at 1,000 m"
  )
  expect run_tool("-", input: one_gate + more.replace("500 km", "500 m")).stdout
    .contains("Gate  09:20-09:50  30 min  Loop\n")
}

test "the first rest beyond its own route's last pass is refused, in any layout" (seed: u64) {
  var rng = random.new(seed), lines: List<Text> = ["junction Gate"]
  var strays = List<Int>()
  for id in 0..=rng.below(3) {
    lines.append(["route R{id}", "waves 09:00", "pace 9:00 to 9:00 per km"])
    var keywords = ["pass", "pass", "rest", "rest"], rests = List<(Int, Int)>()  // line, metres
    var walked = 1000 * rng.below(2)
    rng.shuffle(edit keywords)
    for keyword in keywords {
      if keyword == "pass" {
        walked += 1000 * rng.below(2)
        lines.push("pass Gate at {walked} m")
      } else {
        metres = 1000 * rng.below(3) + rng.below(2)
        lines.push("rest at {metres} m for 0 to {rng.below(3)} min")
        rests.push((lines.size, metres))
      }
    }

    strays.append(rests.filter(rest => rest.1 > walked).map(rest => rest.0))
  }

  expect_refused_at(strays.first(), lines, "this rest")
}

// All five

test "a plan that stops just short of being refused is checked as usual" with scenarios {
  plan_text = """
    junction Gate
    junction CarPark
    junction Hut
    route Loop
      waves 10:59
      pace 10:00 to 20:00 per km
      rest at 1000 m for 0 to 30 min
      pass Gate at 1.000 km
    route Dawn
      waves 04:59
      pace 10:00 to 20:00 per km
      pass Gate at 1.000 km
    marshal Ann
      shift Gate from 05:00 until clear
    junior Cy
      shift CarPark from 08:00 until 09:00
    """
  expected = """
    Posts in use
      Post     Time         Routes
      Gate     05:09-05:19  Dawn
      Gate     11:09-11:49  Loop
      CarPark  never        none
      Hut      never        none

    Moves between posts: none

    Uncovered periods: none

    Understaffed road crossings: none

    Juniors left alone
      Junior  Time         Length  Post
      Cy      08:00-09:00  60 min  CarPark

    Problems: 1 unsupervised period.

    """
  expect run_tool("-", input: plan_text) == printed(expected, exit_code: 1)
}
