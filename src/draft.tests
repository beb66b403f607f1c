// Which mistake is reported, when a plan has several.
import server/scenarios
import ./helpers { refusal, refused }
import ./main { run_tool }
import ./parks { one_gate, out_and_back }

const misfits: List<Text> = [
  "shift Gate from 1:15 until clear",
  "shift Gate from 5 min before Lop until clear",
  "shift Pond from 5 min before Loop until 12:00",
  "shift Gate from 5 min before Loop pass 0 until clear",
  "shift Gate from 5 min before Loop pass 2 until clear",
  "shift Gate from 191 min before Loop until clear",
  "shift Gate from 6000 min before Loop until clear",
  "shift Gate from 5 min before Loop until 09:05",
  "shift Gate from 12:00 until clear of Lop",
  "shift Pond from 12:00 until clear",
  "shift Pond from 12:00 until clear of Loop",
  "shift Gate from 12:00 until clear of Loop pass 2",
]

test "a typed end before a typed start is reported ahead of a shift that's too early"
    with scenarios {
  more = """
    marshal Ann
      shift Gate from 1:15 until clear
      shift Gate from 23:00 until 01:00
    """
  expect run_tool("-", input: one_gate + more)
    == refused("line 8: a shift has to end after it starts (after midnight, write 01:00 as 25:00)")
}

test "waves are checked first, then crossings, and then shifts, wherever they're written" {
  plan_text = "junction Shed\nmarshal Ann\nshift Shed from 2:00 until clear\ncrossing Road\n"
    + one_gate
    + "waves 1:30"
  expect refusal(plan_text).starts_with("10: the wave at 01:30")
  expect refusal(plan_text.replace("1:30", "13:30")).starts_with("4: no route passes crossing")
  expect refusal(plan_text.replace("1:30", "13:30").replace("crossing", "junction"))
    .starts_with("3: this shift starts")
}

test "a crossing on no route is reported ahead of a shift that's written above it" with scenarios {
  more = """
    junction Shed
    marshal Ann
      shift Shed from 08:00 until clear
    crossing Road
    """
  expect run_tool("-", input: one_gate + more)
    == refused(`line 9: no route passes crossing "Road" (add a pass to each route that crosses it)`)
}

test "of any two shifts that don't fit the routes, the first one written is reported" {
  route = one_gate.replace("junction Gate\n", "")
  for between in ["", "junior Ben\n"] {
    for first in misfits {
      for second in misfits {
        roster = "junction Gate\njunction Pond\nmarshal Ann\n{first}\n{between}{second}\n"
        expect refusal(roster + route).starts_with("4: ")
      }
    }
  }
}

test "a missing pass is reported ahead of a later shift that's too early" with scenarios {
  shifts = """
    shift Gate from 09:00 until clear of Long pass 2
    shift Pond from 09:00 until clear of Long pass 2
    shift Gate from 1:15 until clear
    """
  expect run_tool("-", input: out_and_back + shifts)
    == refused(`line 11: route "Long" has no pass 2 of this shift's post, which it passes 1 time`)
}
