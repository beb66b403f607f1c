import ./helpers { refusal }
import ./parks { one_gate }
import ./plan { PlannedVolunteer, Shift }

test "a route is read with its waves, paces, passes and rests" {
  more = """
      # The way back
      Waves 9:15 09:30
      rest at 1500 m for 0 to 15 min

      pass GATE at 2.25 km
    """
  route = Route {
    name: "Loop",
    waves: [540, 555, 570],
    fastest: 600,
    slowest: 1200,
    passes: [Pass { post: 0, at: 1000 }, Pass { post: 0, at: 2250 }],
    rests: [Rest { at: 1500, shortest: 0, longest: 15 }],
  }

  expect read(one_gate + more).routes == [route]
  expect read("\u{feff}" + (one_gate + more).replace("\n", "\r\n")).routes == [route]
}

test "a plan with nothing to check is refused" {
  expect refusal(each("", "# Soon", "junction Gate")) == "0: the plan has no routes"
}

test "a route has to be complete" {
  expect refusal(one_gate.replace("waves", "#")) == `2: route "Loop" has no waves`
  expect refusal(one_gate.replace("pace", "#")) == `2: route "Loop" has no pace`
  expect refusal(one_gate.replace("pass", "#")) == `2: route "Loop" passes no posts`
}

test "numbers that contradict each other are refused" {
  expect refusal(one_gate.replace("10:00", "20:01")) == "4: the fastest pace has to come first"
  expect refusal(one_gate + "pace 9:00 to 9:00 per km") == "6: this route already has a pace"
  expect refusal(one_gate + "rest at 1 km for 5 to 4 min")
    == "6: the shortest rest has to come first"
  expect refusal(one_gate + "pass Gate at 999 m").starts_with("6: passes go in walking order")
  expect refusal(one_gate + "pass Gate at 3 km\npass Gate at 2 km").starts_with("7: passes go in")
}

test "no word is ignored" {
  expect refusal(one_gate + "junction Park Road")
    == `6: expected the end of the line, but found "Road"`
  expect refusal(one_gate + "pass Gate at 2 km twice")
    == `6: expected the end of the line, but found "twice"`
  expect refusal(one_gate.replace("waves", "wavs"))
    .starts_with("3: expected waves, pace, pass, rest or")
  expect refusal("pass Gate at 1 km").starts_with("1: expected one of junction")
}

// A sound plan, with every form of every kind of line.
const every_form = """
  junction Gate
  crossing Lane
  crossing Road needs 3
  path Gate to Road 300 m
  route Loop
  waves 09:00
  pace 10:00 to 20:00 per km
  pass Gate at 1 km
  rest at 2 km for 0 to 15 min
  pass Road at 2 km
  pass Lane at 3 km
  marshal Ann
  pace 9:00 per km
  pack 5 min
  shift Gate from 09:00 until 10:00
  shift Road from 10:30 until clear
  shift Gate from 11:00 until clear of Loop
  shift Gate from 5 min before Loop until 12:00
  shift Gate from 0 min before Loop pass 1 until clear of Loop pass 1
  junior Ben
  """

// Returns what's said of `every_form` when one of its lines has these words instead.
fn refusal_with(index: Int, words: [Text]) -> Text {
  var lines = every_form.lines().map(written => "{written}")
  lines[index] = words.join(" ")
  refusal(lines.join("\n"))
}

test "a stray or missing word is refused, on every kind of line" {
  for index, written in every_form.lines() {
    words = written.words().map(word => "{word}")
    expect refusal_with(index, words) == "accepted"
    expect refusal_with(index, words + ["oops"]).ends_with(`but found "oops"`)
    for at in 0..=words.size {
      expect refusal_with(index, words[..at] + ["oops"] + words[at..]).starts_with("{index + 1}: ")
    }

    for at in 0..words.size {
      expect refusal_with(index, words[..at] + words[at + 1..]).starts_with("{index + 1}: ")
    }
  }
}

test "a wrong word is refused, unless it's a new name" {
  for index, written in every_form.lines() {
    words = written.words().map(word => "{word}")
    for at in 0..words.size {
      if at == 1 and words[0] is "junction" | "crossing" | "route" | "marshal" | "junior" {
        continue
      }

      message = refusal_with(index, words[..at] + ["oops"] + words[at + 1..])
      expect message.starts_with("{index + 1}: ") and message.contains(`"oops"`)
    }
  }
}

test "a comment doesn't hide what an editor shows as the next line" {
  hidden = "# the way back"
    + each("\r", "\u{b}", "\u{c}", "\u{85}", "\u{2028}", "\u{2029}")
    + "pass Gate at 2 km"
  expect read(one_gate + hidden).routes[0].passes.size == 2
  expect refusal(one_gate + "pass Gate at 1.5 km " + hidden)
    == `6: expected the end of the line, but found "pass"`
}

test "marshals are read with their shifts" {
  roster = """
    marshal "Ann O'Neill"
      shift Gate from 09:00 until 9:30
      pace 4:30 per km
      shift Gate from 10:00 until clear
    junior Ben
    """
  shifts: List<Shift> = [
    Shift { post: 0, start: 540, until: :time(570) },
    Shift { post: 0, start: 600, until: :clear },
  ]

  expect read(one_gate + roster).volunteers == [
    PlannedVolunteer { name: "Ann O'Neill", is_junior: false, pace: 270, pack: 0, shifts },
    PlannedVolunteer { name: "Ben", is_junior: true, pace: none, pack: 0, shifts: [] },
  ]
}

test "a roster that makes no sense is refused" {
  ann = one_gate + "marshal Ann\n"
  expect refusal(ann + "junior ANN") == `7: there's already a marshal named "ANN"`
  expect refusal(ann + "pace 9:00 per km\npace 8:00 per km") == "8: this marshal already has a pace"
  expect refusal(ann + "shift Gate from 23:00 until " + each("23:00", "01:00"))
    .starts_with("7: a shift has to end after")
  expect refusal(ann + "shift Pond from 09:00 until clear").starts_with("7: no junction or")
  expect refusal(ann + "pass Gate at 2 km").starts_with("7: expected shift, pace, pack or")
}

test "a crossing needs two marshals unless it says otherwise" {
  crossed = one_gate.replace("route", "crossing Lane\ncrossing Road needs 3\nroute")
  posts = read(crossed + "pass Lane at 2 km\npass Road at 3 km").posts
  expect posts.map(post => post.kind) == [:junction, :crossing(2), :crossing(3)]
  expect refusal(one_gate + "crossing Road needs " + each("0", "-1", "two", ""))
    .starts_with("6: expected a number of marshals")
  expect refusal(one_gate + "junction Fork needs 2").starts_with("6: expected the end")
}
