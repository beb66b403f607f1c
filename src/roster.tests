import server/scenarios
import ./helpers { printed, refused }
import ./line { Mistake }
import ./main { report_for, run_tool }
import ./parks { one_gate, walk }
import ./reader

// The last walker leaves Gate at 09:20, and again at 10:40, and leaves Pond at 10:00.
const two_routes = """
  junction Gate
  junction Pond
  junction Shed
  route Loop
    waves 09:00
    pace 10:00 to 20:00 per km
    pass Gate at 1 km
    pass Pond at 3 km
    pass Gate at 5 km
  route Run
    waves 09:00
    pace 4:00 to 6:00 per km
    pass Gate at 1 km
  marshal Ann

  """

// Returns Ann's minutes on duty at a post, counted from 09:00.
fn duty(shifts: Str, post: PostId) -> List<(Int, Int)> {
  on_duty(follow(reader.read(two_routes + shifts)), post)
    .map(span => (span.start / 60_000 - 540, span.end / 60_000 - 540))
}

test "a post is clear after its last pass" {
  expect duty("shift Gate from 09:00 until clear", 0) == [(0, 100)]
  expect duty("shift Gate from 11:00 until clear", 0) == []
  expect duty("shift Shed from 09:00 until clear", 2) fails Mistake { line: some(15), .. }
}

test "a shift until clear of a route waits for that pass alone, which is its last unless named" {
  expect duty("shift Gate from 09:00 until clear of Loop" + each("", " pass 2"), 0) == [(0, 100)]
  expect duty("shift Gate from 09:00 until clear of Loop pass 1", 0) == [(0, 20)]
  expect duty("shift Gate from 09:00 until clear of Run", 0) == [(0, 6)]
}

test "a marshal still goes to a pass that's over, and covers nothing" {
  shifts = "shift Gate from 10:00 until clear of Run\nshift Pond from 10:01 until 11:00"
  expect duty(shifts, 0) == [] and duty(shifts, 1) == [(100, 120)]
}

test "a marshal is as slow as the slowest walker, unless they have a pace" {
  shifts = "shift Pond from 09:00 until clear\nshift Gate from 09:50 until 11:00\n"
  expect duty(shifts, 0) == [(100, 120)]
  expect duty(shifts + "pace 5:00 per km", 0) == [(70, 120)]
}

test "shifts are worked in order of their start" {
  shifts = "shift Gate from 10:10 until 11:00\nshift Pond from 09:00 until 09:40"
  expect duty(shifts, 1) == [(0, 40)] and duty(shifts, 0) == [(80, 120)]
}

test "shifts that start together are worked in the order written" {
  gate = "shift Gate from 09:00 until 09:50\n"
  pond = "shift Pond from 09:00 until 09:05\n"
  expect duty(gate + pond, 0) == [(0, 50)] and duty(gate + pond, 1) == []
  expect duty(pond + gate, 0) == [(45, 50)] and duty(pond + gate, 1) == [(0, 5)]
}

test "a move that can't be timed isn't guessed at" {
  shifts = "shift Gate from 09:00 until 10:00\nshift Shed from 11:00 until 12:00\n"
  expect duty(shifts, 0) fails BadMove {
    volunteer: "Ann",
    from: "Gate",
    to: "Shed",
    reason: :no_way,
  }

  expect duty(shifts + "path Pond to Shed 9999 km", 0) fails BadMove { reason: :too_far, .. }
}

// Moves, as the organizer sees them

test "a marshal who moves on in time leaves no gap" with scenarios {
  roster_text = """
    marshal Ann
      pace 7:00 per km
      shift Gate from 09:00 until 09:35
      shift Gate from 09:35 until 09:36
    marshal Bob
      shift Pond from 09:30 until clear
    marshal Cat
      pace 7:15 per km
      shift Pond from 09:00 until 09:30
      shift Gate from 09:50 until clear
    """
  moves = """
      Marshal  From  To    Distance  Leaves  Arrives  Due    Margin
      Cat      Pond  Gate  2000 m    09:30   09:45    09:50  5 min spare

    """
  run = run_tool("-", input: walk + roster_text)
  expect run.stdout.contains(moves + "\nUncovered periods: none\n")
  expect run.stdout.ends_with("\nNo problems found.\n") and run.exit_code == 0
}

test "a marshal takes the shortest way, along any routes and paths" with scenarios {
  plan_text = """
    junction Gate
    junction Pond
    junction Oak
    junction Hut
    path Gate to Hut 700 m
    route Loop
      waves 09:00
      pace 10:00 to 12:00 per km
      pass Gate at 0.100 km
      pass Pond at 1.000 km
      pass Oak at 1.500 km
      pass Gate at 1.700 km
    route Spur
      waves 10:00
      pace 15:00 to 25:00 per km
      pass Hut at 0.200 km
      pass Oak at 0.600 km
    marshal Ann
      shift Gate from 09:00 until clear
      shift Hut from 09:36 until clear
    marshal Bob
      pace 06:00 per km
      shift Pond from 09:00 until clear
      shift Oak from 09:15 until clear
    """
  expected = """
    Posts in use
      Post  Time         Routes
      Gate  09:01-09:02  Loop
      Gate  09:17-09:21  Loop
      Pond  09:10-09:12  Loop
      Oak   09:15-09:18  Loop
      Oak   10:09-10:15  Spur
      Hut   10:03-10:05  Spur

    Moves between posts
      Marshal  From  To   Distance  Leaves  Arrives  Due    Margin
      Ann      Gate  Hut  600 m     09:21   09:36    09:36  0 min spare
      Bob      Pond  Oak  500 m     09:12   09:15    09:15  0 min spare

    Uncovered periods: none

    Understaffed road crossings: none

    Juniors left alone: none

    No problems found.

    """
  expect run_tool("-", input: plan_text) == printed(expected, exit_code: 0)
}

test "a marshal who sees a wave off leaves just after its time" {
  plan_text = """
    junction Start
    junction Shed
    path Start to Shed 1 km
    route Loop
      waves {each("09:30", "09:00 09:30")}
      pace 10:00 to 20:00 per km
      pass Start at 0 km
    marshal Ann
      shift Start from 08:45 until clear
      shift Shed from 09:50 until 10:00
    """
  expect report_for(plan_text).text.contains("09:31   09:51    09:50  LATE by 1 min\n")
  expect not report_for(plan_text.replace("from 09:50", "from 09:51")).has_problems
}

test "overlapping shifts are a late arrival, even at one post" {
  roster_text = """
    marshal Ann
      shift Gate from 09:00 until 10:00
      shift Gate from 09:45 until clear
    marshal Bob
      shift Pond from 09:30 until clear
    """
  text = report_for(walk + roster_text).text
  expect text.contains("Gate  Gate  0 m       10:00   10:00    09:45  LATE by 15 min\n")
  expect text.ends_with("\nProblems: 1 late arrival.\n")
}

test "a move that can't be timed is refused" with scenarios {
  more =
    "junction Shed\nmarshal Ann\nshift Gate from 8:00 until 9:00\nshift Shed from 9:00 until 9:30"
  expect run_tool("-", input: walk + more)
    == refused(`"Ann" has to go from "Gate" to "Shed", but no route or path joins them`)
  expect run_tool("-", input: walk + more + "\npath Pond to Shed 9998 km")
    == refused(`"Ann" has to go from "Gate" to "Shed", but they're 10,000 km or more apart`)
}

test "a shift at a post that nothing leads to is refused, if the marshal has to move there"
    with scenarios {
  more = """
    junction Shed
    marshal Ann
      shift Gate from 09:00 until clear
      shift Shed from 10:00 until 11:00
    """
  expect run_tool("-", input: one_gate + more)
    == refused(`"Ann" has to go from "Gate" to "Shed", but no route or path joins them`)
}
