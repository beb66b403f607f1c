// Shifts that start before a pass, or end when it's clear. roster.tests has the exact times on
// duty.
import server/scenarios
import ./helpers { printed, refusal, refused }
import ./main { run_tool }
import ./parks { fun_run, one_gate, out_and_back, tied_round }
import ./plan { Clearance }
import ./reader

// Walkers can first reach Gate at 09:10, and again at 09:25:30.
const twice = one_gate + "pass Gate at 2.55 km\nmarshal Ann\n"

fn start_of(text: Str) -> Int { reader.read(text).volunteers[0].shifts[0].start }

// How the times are worked out

test "a start is counted back from the whole minute of a pass, which is the first unless named" {
  expect start_of(twice + "shift Gate from 0 min before Loop until clear") == 550
  expect start_of(twice + "shift Gate from 5 MIN BEFORE loop pass 1 until clear") == 545
  expect start_of(twice + "shift Gate from 0 min before Loop pass 2 until clear") == 565
  expect start_of(twice + "shift Gate from 7 min before Loop pass 2 until clear") == 558
}

test "a shift's route is found by any spelling, even further down, and its end isn't rounded" {
  more = """
    marshal Ann
      shift Gate from 09:00 until CLEAR OF "kings  way" PASS 1
      shift Gate from 09:00 until clear of "King’s Way"
    route "King's Way"
      waves 10:00
      pace 10:00 to 20:00 per km
      pass Gate at 0 m
      pass Gate at 1 m
    """
  expect reader.read(one_gate + more).volunteers[0].shifts.map(shift => shift.until) == [
    :clear_of(Clearance { route: "King's Way", number: 1, ends: 36_000_001 }),
    :clear_of(Clearance { route: "King's Way", number: none, ends: 36_001_200 }),
  ]
}

// How the shifts are worked

test "tied shifts are worked in order of their worked-out starts" with scenarios {
  expected = """
    Posts in use
      Post  Time         Routes
      Gate  09:09-09:25  Long
      Gate  10:25-11:18  Long
      Pond  09:38-10:07  Long

    Moves between posts
      Marshal  From  To    Distance  Leaves  Arrives  Due    Margin
      Ann      Gate  Pond  300 m     09:25   09:28    09:33  5 min spare
      Ann      Pond  Gate  300 m     10:07   10:10    10:20  10 min spare

    Uncovered periods: none

    Understaffed road crossings: none

    Juniors left alone: none

    No problems found.

    """
  expect run_tool("-", input: tied_round) == printed(expected, exit_code: 0)
}

test "other walkers don't hold a marshal back, and the gap is listed" with scenarios {
  plan_text = """
    junction Cafe
    junction Bridge
    marshal Bo
      pace 5:00 per km
      shift Cafe FROM 0 MIN BEFORE "kings way" UNTIL CLEAR OF "King’s Way"
      shift Bridge from 0 min before "King's Way" pass 1 until clear
    route "King's Way"
      waves 10:00
      pace 10:00 to 15:00 per km
      pass Cafe at 2 km
      pass Bridge at 2.5 km
      rest at 1 km for 2 to 4 min
      rest at 2 km for 5 to 10 min
    route Family
      waves 10:15
      pace 12:00 to 20:00 per km
      pass Cafe at 1.5 km
    """
  expected = """
    Posts in use
      Post    Time         Routes
      Cafe    10:22-10:45  King's Way, Family
      Bridge  10:32-10:52  King's Way

    Moves between posts
      Marshal  From  To      Distance  Leaves  Arrives  Due    Margin
      Bo       Cafe  Bridge  500 m     10:44   10:47    10:32  LATE by 15 min

    Uncovered periods
      Post    Time         Length  Routes
      Bridge  10:32-10:47  15 min  King's Way
      Cafe    10:44-10:45  1 min   Family

    Understaffed road crossings: none

    Juniors left alone: none

    Problems: 2 uncovered periods, 1 late arrival.

    """
  expect run_tool("-", input: plan_text) == printed(expected, exit_code: 1)
}

test "any start goes with any end, for juniors too" with scenarios {
  expected = """
    Posts in use
      Post       Time         Routes
      Gate       09:06-09:11  Fun Run
      Gate       09:52-10:22  Fun Run
      Mill Road  09:19-09:31  Fun Run

    Moves between posts
      Marshal  From       To         Distance  Leaves  Arrives  Due    Margin
      Di       Gate       Mill Road  2000 m    09:11   09:19    09:19  0 min spare
      Di       Mill Road  Gate       2000 m    09:31   09:39    09:50  11 min spare
      Cy       Gate       Mill Road  2000 m    09:11   09:19    09:19  0 min spare

    Uncovered periods
      Post  Time         Length  Routes
      Gate  10:00-10:05  5 min   Fun Run

    Understaffed road crossings: none

    Juniors left alone
      Junior  Time         Length  Post
      Cy      08:51-08:56  5 min   Gate

    Problems: 1 uncovered period, 1 unsupervised period.

    """
  expect run_tool("-", input: fun_run) == printed(expected, exit_code: 1)
}

// What's refused

test "a shift can't wait for a pass that isn't there" {
  ann = one_gate + "junction Pond\nmarshal Ann\n"
  expect refusal(ann + "shift Gate from 09:00 until clear of Lop")
    == `8: there's no route named "Lop"`
  expect refusal(ann + "shift Pond from 09:00 until clear of LOOP" + each("", " pass 1"))
    == `8: route "Loop" doesn't pass this shift's post`
  number = each("0", "2", "9223372036854775807")
  expect refusal(ann + "shift Gate from 09:00 until clear of Loop pass {number}")
    == "8: route \"Loop\" has no pass {number} of this shift's post, which it passes 1 time"
}

test "the number of a pass is whole" {
  number = each("-1", "+1", "1.0", "first", "9223372036854775808")
  expect refusal(one_gate + "marshal Ann\nshift Gate from 09:00 until clear of Loop pass {number}")
    .starts_with("7: expected the number of a pass")
}

test "a start that's neither a time nor whole minutes is refused" {
  expect refusal(twice + "shift Gate from 9 until clear").starts_with("8: expected a time")
  lead = each("-5", "2.5", "0:05", "9223372036854775808")
  expect refusal(twice + "shift Gate from {lead} min before Loop until clear")
    .starts_with("8: expected whole minutes")
}

test "a worked-out start has to be from 00:00 to 99:59, however far back it's counted" {
  outside = "8: this shift's start works out to a time outside 00:00 to 99:59"
  night = twice.replace("09:00", "00:00") + "shift Gate from N min before Loop until clear"
  expect start_of(night.replace("N", "10")) == 0
  expect refusal(night.replace("N", each("11", "6000", "9223372036854775807"))) == outside

  // The second pass is at minute 20,000.
  epic = night.replace("2.55 km", "2000 km").replace("Loop until", "Loop pass 2 until")
  expect start_of(epic.replace("N", "14001")) == 5999
  expect refusal(epic.replace("N", "14000")) == outside
}

test "a worked-out start can't be too early, or leave no time before a typed end" {
  expect start_of(twice + "shift Gate from 190 min before Loop until 06:01") == 360
  expect refusal(twice + "shift Gate from 191 min before Loop until clear")
    == "8: this shift starts more than three hours before the first wave "
      + "(its start works out to 05:59)"
  expect refusal(twice + "shift Gate from 5 min before Loop until " + each("09:05", "01:00"))
    == "8: a shift has to end after it starts, and this one's start works out to 09:05"
}

test "a typed end has to be after a worked-out start" with scenarios {
  shifts = """
      shift Pond from 5 min before Long until 09:16
    marshal Bo
      shift Pond from 5 min before Long until 09:15
    """
  expect run_tool("-", input: out_and_back + shifts) == refused(
    "line 12: a shift has to end after it starts, and this one's start works out to 09:15"
  )
}
