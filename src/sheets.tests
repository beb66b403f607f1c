// The volunteers' sheets. juniors.tests has an adult's table of juniors.
import server/scenarios
import ./helpers { printed, refused, squeezed }
import ./main { run_tool, sheets_for }
import ./model
import ./parks { fun_run, out_and_back, tied_round, walk }

test "everyone has a sheet, and the report's verdict follows them" with scenarios {
  expected = """
    Di
      Post       Distance  Due    Margin        Until                    Leaves
      Gate       -         08:56  -             clear of Fun Run pass 1  09:11
      Mill Road  2000 m    09:19  0 min spare   clear of Fun Run         09:31
      Gate       2000 m    09:50  11 min spare  10:00                    10:00
      Gate       0 m       10:05  5 min spare   clear                    10:22
    Don't leave these juniors without an adult
      Junior  Time         Length  Post
      Cy      08:56-09:11  15 min  Gate
      Cy      09:10-09:19  9 min   Gate to Mill Road
      Cy      09:18-09:31  13 min  Mill Road

    Cy (junior)
      Post       Distance  Due    Margin       Until                    Leaves
      Gate       -         08:51  -            clear of Fun Run pass 1  09:11
      Mill Road  2000 m    09:19  0 min spare  clear                    09:31

    Eve (junior): none

    Flo
      Post  Distance  Due    Margin  Until                    Leaves
      Gate  -         10:00  -       clear of Fun Run pass 1  10:00

    Problems: 1 uncovered period, 1 unsupervised period.

    """
  expect run_tool("--sheets -", input: fun_run) == printed(expected, exit_code: 1)
}

test "a sheet is in the order worked, and each shift keeps its own Until" with scenarios {
  plan_text = """
    junction Gate
    junction Pond
    route Loop
      waves 09:00
      pace 10:00 to 20:00 per km
      pass Gate at 1.000 km
      pass Pond at 1.500 km
      pass Gate at 3.000 km
    marshal Ann
      pace 04:00 per km
      shift Gate from 09:45 until clear
      shift Gate from 09:05 until clear of Loop pass 1
      shift Pond from 10 min before Loop until 09:30
      shift Gate from 09:40 until 09:50
    """
  expected = """
    Ann
      Post  Distance  Due    Margin          Until                 Leaves
      Gate  -         09:05  -               clear of Loop pass 1  09:20
      Pond  500 m     09:05  LATE by 17 min  09:30                 09:30
      Gate  500 m     09:40  8 min spare     09:50                 09:50
      Gate  0 m       09:45  LATE by 5 min   clear                 10:00

    Problems: 2 uncovered periods, 2 late arrivals.

    """
  expect run_tool("--sheets -", input: plan_text) == printed(expected, exit_code: 1)
}

test "a sheet shows lateness, and when a late marshal really leaves" {
  roster_text = """
    marshal Ann
      shift Gate from 9:00 until 9:40
      shift Gate from 0 min before loop until clear of LOOP pass 01
      shift Pond from 0 min before Loop until 9:45
    """
  expected = """
    Ann
      Post  Distance  Due    Margin          Until                 Leaves
      Gate  -         09:00  -               09:40                 09:40
      Gate  0 m       09:10  LATE by 30 min  clear of Loop pass 1  09:40
      Pond  2000 m    09:30  LATE by 50 min  09:45                 10:20

    Problems: 2 uncovered periods, 2 late arrivals.

    """
  expect sheets_for(walk + roster_text).text == expected
}

test "a sheet's times move with the waves" with scenarios {
  plan_text = tied_round.replace("09:00 09:10", "09:20 09:30")
  expected = """
    Ann
      Post  Distance  Due    Margin        Until                 Leaves
      Gate  -         09:24  -             clear of Long pass 1  09:45
      Pond  300 m     09:53  5 min spare   clear of Long         10:27
      Gate  300 m     10:40  10 min spare  clear of Long         11:38

    No problems found.

    """
  expect run_tool("--sheets -", input: plan_text) == printed(expected, exit_code: 0)
}

test "with no volunteers, the sheets are just the verdict" {
  expect sheets_for(walk).text == "Problems: 3 uncovered periods.\n"
}

test "a name can't put control characters in a sheet's title" {
  expect sheets_for(walk + "junior \"Zoë\r\u{1b}[8m\"").text
    .starts_with("Zoë\u{fffd}\u{fffd}[8m (junior): none\n\n")
}

test "a refused plan gets no sheets" with scenarios {
  shifts = """
    shift Gate from 190 min before Long until 06:30
    shift Gate from 191 min before Long until clear
    """
  expect run_tool("--sheets -", input: out_and_back + shifts) == refused(
    "line 11: this shift starts more than three hours before the first wave "
      + "(its start works out to 05:59)"
  )
}

test "the sheets match a slow model's" (seed: u64) {
  world = model.World(seed)
  checked = sheets_for(world.plan())
  expect (squeezed(checked.text), checked.has_problems) == world.sheets()
}
