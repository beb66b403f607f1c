import ./helpers { refusal }
import ./parks { one_gate }
import ./plan { Clearance, PlannedVolunteer, Shift }

test "a route is read with its waves, paces, passes and rests" {
  more = """
      # The way back
      Waves 9:15 09:30
      rest at 1500 m for 0 to 15 min

      pass GATE at 2.25 km
    """
  route = Route {
    name: "Loop",
    waves: [540, 555, 570],
    fastest: 600,
    slowest: 1200,
    passes: [Pass { post: 0, at: 1000 }, Pass { post: 0, at: 2250 }],
    rests: [Rest { at: 1500, shortest: 0, longest: 15 }],
  }

  expect read(one_gate + more).routes == [route]
  expect read("\u{feff}" + (one_gate + more).replace("\n", "\r\n")).routes == [route]
}

test "a plan with nothing to check is refused" {
  expect refusal(each("", "# Soon", "junction Gate")) == "0: the plan has no routes"
}

test "a route has to be complete" {
  expect refusal(one_gate.replace("waves", "#")) == `2: route "Loop" has no waves`
  expect refusal(one_gate.replace("pace", "#")) == `2: route "Loop" has no pace`
  expect refusal(one_gate.replace("pass", "#")) == `2: route "Loop" passes no posts`
}

test "numbers that contradict each other are refused" {
  expect refusal(one_gate.replace("10:00", "20:01")) == "4: the fastest pace has to come first"
  expect refusal(one_gate + "pace 9:00 to 9:00 per km") == "6: this route already has a pace"
  expect refusal(one_gate + "rest at 1 km for 5 to 4 min")
    == "6: the shortest rest has to come first"
  expect refusal(one_gate + "pass Gate at 999 m").starts_with("6: passes go in walking order")
  expect refusal(one_gate + "pass Gate at 3 km\npass Gate at 2 km").starts_with("7: passes go in")
}

test "no word is ignored" {
  expect refusal(one_gate + "junction Park Road")
    == `6: expected the end of the line, but found "Road"`
  expect refusal(one_gate + "pass Gate at 2 km twice")
    == `6: expected the end of the line, but found "twice"`
  expect refusal(one_gate.replace("waves", "wavs"))
    .starts_with("3: expected waves, pace, pass, rest or")
  expect refusal("pass Gate at 1 km").starts_with("1: expected one of junction")
}

// A sound plan, with every form of every kind of line.
const every_form = """
  junction Gate
  crossing Lane
  crossing Road needs 3
  path Gate to Road 300 m
  route Loop
  waves 09:00
  pace 10:00 to 20:00 per km
  pass Gate at 1 km
  rest at 2 km for 0 to 15 min
  pass Road at 2 km
  pass Lane at 3 km
  marshal Ann
  pace 9:00 per km
  pack 5 min
  shift Gate from 09:00 until 10:00
  shift Road from 10:30 until clear
  shift Gate from 11:00 until clear of Loop
  shift Gate from 5 min before Loop until 12:00
  shift Gate from 0 min before Loop pass 1 until clear of Loop pass 1
  junior Ben
  """

// Returns what's said of `every_form` when one of its lines has these words instead.
fn refusal_with(index: Int, words: [Text]) -> Text {
  var lines = every_form.lines().map(written => "{written}")
  lines[index] = words.join(" ")
  refusal(lines.join("\n"))
}

test "a stray or missing word is refused, on every kind of line" {
  for index, written in every_form.lines() {
    words = written.words().map(word => "{word}")
    expect refusal_with(index, words) == "accepted"
    expect refusal_with(index, words + ["oops"]).ends_with(`but found "oops"`)
    for at in 0..=words.size {
      expect refusal_with(index, words[..at] + ["oops"] + words[at..]).starts_with("{index + 1}: ")
    }

    for at in 0..words.size {
      expect refusal_with(index, words[..at] + words[at + 1..]).starts_with("{index + 1}: ")
    }
  }
}

test "a wrong word is refused, unless it's a new name" {
  for index, written in every_form.lines() {
    words = written.words().map(word => "{word}")
    for at in 0..words.size {
      if at == 1 and words[0] is "junction" | "crossing" | "route" | "marshal" | "junior" {
        continue
      }

      message = refusal_with(index, words[..at] + ["oops"] + words[at + 1..])
      expect message.starts_with("{index + 1}: ") and message.contains(`"oops"`)
    }
  }
}

test "a comment doesn't hide what an editor shows as the next line" {
  hidden = "# the way back"
    + each("\r", "\u{b}", "\u{c}", "\u{85}", "\u{2028}", "\u{2029}")
    + "pass Gate at 2 km"
  expect read(one_gate + hidden).routes[0].passes.size == 2
  expect refusal(one_gate + "pass Gate at 1.5 km " + hidden)
    == `6: expected the end of the line, but found "pass"`
}

test "marshals are read with their shifts" {
  roster = """
    marshal "Ann O'Neill"
      shift Gate from 09:00 until 9:30
      pace 4:30 per km
      shift Gate from 10:00 until clear
    junior Ben
    """
  shifts: List<Shift> = [
    Shift { post: 0, start: 540, until: :time(570) },
    Shift { post: 0, start: 600, until: :clear },
  ]

  expect read(one_gate + roster).volunteers == [
    PlannedVolunteer { name: "Ann O'Neill", is_junior: false, pace: 270, pack: 0, shifts },
    PlannedVolunteer { name: "Ben", is_junior: true, pace: none, pack: 0, shifts: [] },
  ]
}

test "a roster that makes no sense is refused" {
  ann = one_gate + "marshal Ann\n"
  expect refusal(ann + "junior ANN") == `7: there's already a marshal named "ANN"`
  expect refusal(ann + "pace 9:00 per km\npace 8:00 per km") == "8: this marshal already has a pace"
  expect refusal(ann + "shift Gate from 23:00 until " + each("23:00", "01:00"))
    .starts_with("7: a shift has to end after")
  expect refusal(ann + "shift Pond from 09:00 until clear").starts_with("7: no junction or")
  expect refusal(ann + "pass Gate at 2 km").starts_with("7: expected shift, pace, pack or")
}

test "a packing time can be anywhere among a volunteer's lines, and is theirs alone" {
  lines: List<Text> = ["pace 9:00 per km", "shift Gate from 09:00 until clear"]
  at = each(0..=2)
  (written, pack) = each(("pack 0 min", 0), ("PACK 4 Min", 4), ("pack 5999 min", 5999))
  own = (lines[..at] + ["{written}"] + lines[at..]).join("\n")
  marshals = read("{one_gate}{each("marshal", "junior")} Ann\n{own}\nmarshal Bob").volunteers
  expect marshals.map(marshal => marshal.pack) == [pack, 0]
}

test "a volunteer has one packing time, in whole minutes below 6,000" {
  ann = one_gate + "marshal Ann\n"
  expect refusal(ann + "pack {each(0, 3)} min\nshift Gate from 09:00 until clear\npack 3 min")
    == "9: this marshal already has a packing time"
  number = each("6000", "-1", "+1", "2.5", "0:05", "5min", "9223372036854775808")
  expect refusal(ann + "pack {number} min")
    == "7: expected whole minutes, below 6000, but found \"{number}\""
}

test "a packing time has to be under a volunteer" {
  expect refusal("pack 3 min\n" + one_gate).starts_with("1: expected one of junction")
  expect refusal(one_gate + "pack 3 min\nmarshal Ann").starts_with("6: expected waves, pace, pass")
  expect refusal(one_gate + "marshal Ann\njunction Pond\npack 3 min")
    .starts_with("8: expected one of junction")
}

test "a shift's route is found by any spelling, even further down, and its end isn't rounded" {
  more = """
    marshal Ann
      shift Gate from 09:00 until CLEAR OF "kings  way" PASS 1
      shift Gate from 09:00 until clear of "King’s Way"
    route "King's Way"
      waves 10:00
      pace 10:00 to 20:00 per km
      pass Gate at 0 m
      pass Gate at 1 m
    """
  expect read(one_gate + more).volunteers[0].shifts.map(shift => shift.until) == [
    :clear_of(Clearance { route: "King's Way", number: 1, ends: 36_000_001 }),
    :clear_of(Clearance { route: "King's Way", number: none, ends: 36_001_200 }),
  ]
}

test "a shift can't wait for a pass that isn't there" {
  ann = one_gate + "junction Pond\nmarshal Ann\n"
  expect refusal(ann + "shift Gate from 09:00 until clear of Lop")
    == `8: there's no route named "Lop"`
  expect refusal(ann + "shift Pond from 09:00 until clear of LOOP" + each("", " pass 1"))
    == `8: route "Loop" doesn't pass this shift's post`
  number = each("0", "2", "9223372036854775807")
  expect refusal(ann + "shift Gate from 09:00 until clear of Loop pass {number}")
    == "8: route \"Loop\" has no pass {number} of this shift's post, which it passes 1 time"
}

test "the number of a pass is whole" {
  number = each("-1", "+1", "1.0", "first", "9223372036854775808")
  expect refusal(one_gate + "marshal Ann\nshift Gate from 09:00 until clear of Loop pass {number}")
    .starts_with("7: expected the number of a pass")
}

// Walkers can first reach Gate at 09:10, and again at 09:25:30.
const twice = one_gate + "pass Gate at 2.55 km\nmarshal Ann\n"

fn start_of(text: Str) -> Int { read(text).volunteers[0].shifts[0].start }

test "a start is counted back from the whole minute of a pass, which is the first unless named" {
  expect start_of(twice + "shift Gate from 0 min before Loop until clear") == 550
  expect start_of(twice + "shift Gate from 5 MIN BEFORE loop pass 1 until clear") == 545
  expect start_of(twice + "shift Gate from 0 min before Loop pass 2 until clear") == 565
  expect start_of(twice + "shift Gate from 7 min before Loop pass 2 until clear") == 558
}

test "a worked-out start has to be from 00:00 to 99:59, however far back it's counted" {
  outside = "8: this shift's start works out to a time outside 00:00 to 99:59"
  night = twice.replace("09:00", "00:00") + "shift Gate from N min before Loop until clear"
  expect start_of(night.replace("N", "10")) == 0
  expect refusal(night.replace("N", each("11", "6000", "9223372036854775807"))) == outside

  // The second pass is at minute 20,000.
  epic = night.replace("2.55 km", "2000 km").replace("Loop until", "Loop pass 2 until")
  expect start_of(epic.replace("N", "14001")) == 5999
  expect refusal(epic.replace("N", "14000")) == outside
}

test "a worked-out start can't be too early, or leave no time before a typed end" {
  expect start_of(twice + "shift Gate from 190 min before Loop until 06:01") == 360
  expect refusal(twice + "shift Gate from 191 min before Loop until clear")
    == "8: this shift starts more than three hours before the first wave "
      + "(its start works out to 05:59)"
  expect refusal(twice + "shift Gate from 5 min before Loop until " + each("09:05", "01:00"))
    == "8: a shift has to end after it starts, and this one's start works out to 09:05"
}

test "a start that's neither a time nor whole minutes is refused" {
  expect refusal(twice + "shift Gate from 9 until clear").starts_with("8: expected a time")
  lead = each("-5", "2.5", "0:05", "9223372036854775808")
  expect refusal(twice + "shift Gate from {lead} min before Loop until clear")
    .starts_with("8: expected whole minutes")
}

test "a crossing needs two marshals unless it says otherwise" {
  crossed = one_gate.replace("route", "crossing Lane\ncrossing Road needs 3\nroute")
  posts = read(crossed + "pass Lane at 2 km\npass Road at 3 km").posts
  expect posts.map(post => post.kind) == [:junction, :crossing(2), :crossing(3)]
  expect refusal(one_gate + "crossing Road needs " + each("0", "-1", "two", ""))
    .starts_with("6: expected a number of marshals")
  expect refusal(one_gate + "junction Fork needs 2").starts_with("6: expected the end")
}
