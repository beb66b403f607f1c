// These tests run the real main on a simulated machine.
import server/scenarios { CommandResult, run_command, start_command }
import ./helpers { printed, refused, squeezed }
import ./model
import ./parks { fun_run, one_gate, out_and_back, tied_round, walk }

const example_plan: [u8] = embed "../examples/park-walk.plan"
const example_report: Str = embed "../examples/park-walk.report"

// Runs the real main on a new simulated machine that has just these files.
pub fn run_tool(arguments: Str, input: [u8] = [], files: [(Str, [u8])] = []) -> CommandResult {
  var ended = CommandResult {}
  scenarios.run(main, autostart: false, files: files, () => {
    ended = run_command(arguments, input)
  })

  ended
}

// These skip the machine, for a test that only looks at what's laid out.
pub fn report_for(plan_text: Str) -> Printout { check(plan_text) }
pub fn sheets_for(plan_text: Str) -> Printout { check(plan_text, as_sheets: true) }

test "the example has every kind of problem" with scenarios {
  expect run_tool("example", files: [("example", example_plan)])
    == printed(example_report, exit_code: 1)
}

test "in the example, a shift that's tied to Park Road's first pass ends at 09:40" {
  tied = check(
    (example_plan.utf8() else panic("the example is text")).replace(
      "from 09:15 until 09:40",
      "from 5 min before Challenge pass 1 until clear of Challenge pass 1",
    ),
    as_sheets: true,
  )
  expect tied.text.contains(
    "Park Road  -         09:13  -              clear of Challenge pass 1  09:40\n"
  )
}

test "the largest numbers are exact" {
  plan_text = """
    junction Near
    crossing Far needs 9223372036854775807
    route Epic
      waves 05:00 99:59
      pace 0:01 to 99:59 per km
      pass Near at 0 m
      rest at 0 m for 5999 to 5999 min
      pass Far at 9999.999 km
    marshal Ann
      shift Far from 02:00 until clear
      shift Near from 99:59 until clear
    """
  text = check(plan_text).text
  expect text.contains("Far   107:45-16863:52  Epic")
  expect text.contains("LATE by 2005666 min")

  midnight = check(plan_text.replace("05:00 99:59", "00:00").replace("02:00", "00:00")).text
  expect midnight.contains("Far   102:45-16763:53  Epic")
  expect midnight.contains("LATE by 1999667 min")
}

test "each post's times are listed, with the routes that use it" with scenarios {
  more = """
    junction Shed
    route Night
      waves 23:50
      pace 10:00 to 20:01 per km
      pass Pond at 1 km
    """
  expected = """
    Posts in use
      Post  Time         Routes
      Gate  09:10-09:35  Loop
      Gate  09:50-10:55  Loop
      Pond  09:30-10:15  Loop
      Pond  24:00-24:11  Night
      Shed  never        none

    """
  expect run_tool("-", input: walk + more).stdout.starts_with(expected)
}

test "a marshal who moves on in time leaves no gap" with scenarios {
  roster_text = """
    marshal Ann
      pace 7:00 per km
      shift Gate from 09:00 until 09:35
      shift Gate from 09:35 until 09:36
    marshal Bob
      shift Pond from 09:30 until clear
    marshal Cat
      pace 7:15 per km
      shift Pond from 09:00 until 09:30
      shift Gate from 09:50 until clear
    """
  moves = """
      Marshal  From  To    Distance  Leaves  Arrives  Due    Margin
      Cat      Pond  Gate  2000 m    09:30   09:45    09:50  5 min spare

    """
  run = run_tool("-", input: walk + roster_text)
  expect run.stdout.contains(moves + "\nUncovered periods: none\n")
  expect run.stdout.ends_with("\nNo problems found.\n") and run.exit_code == 0
}

test "a marshal can leave with the last walker, and no sooner" {
  roster_text = """
    marshal Ann
      shift Gate from 09:10 until 10:55
    marshal Bob
      shift Pond from 09:30 until 10:15
    """
  expect not check(walk + roster_text).has_problems

  // A metre further on, the last walker is 1.2 seconds later.
  text = check(walk.replace("at 3 km", "at 3001 m") + roster_text).text
  expect text.contains("Pond  10:15-10:16  1 min   Loop\n")
  expect text.ends_with("\nProblems: 1 uncovered period.\n")
}

test "the last wave needs a marshal to see it off, whether or not others went before" {
  waves = each("09:30", "09:00 09:30")
  plan_text = """
    junction Start
    route Loop
      waves {waves}
      pace 10:00 to 20:00 per km
      pass Start at 0 km
    marshal Ann
      shift Start from 08:45 until 09:30
    """
  text = check(plan_text).text
  expect text.ends_with("\nProblems: 1 uncovered period.\n")
  expect text.contains("Start  09:30-09:31  1 min   Loop\n")
  expect not check(
    plan_text.replace("until 09:30", each("until 09:31", "until clear"))
  ).has_problems
}

test "a marshal who sees a wave off leaves just after its time" {
  plan_text = """
    junction Start
    junction Shed
    path Start to Shed 1 km
    route Loop
      waves {each("09:30", "09:00 09:30")}
      pace 10:00 to 20:00 per km
      pass Start at 0 km
    marshal Ann
      shift Start from 08:45 until clear
      shift Shed from 09:50 until 10:00
    """
  expect check(plan_text).text.contains("09:31   09:51    09:50  LATE by 1 min\n")
  expect not check(plan_text.replace("from 09:50", "from 09:51")).has_problems
}

test "overlapping shifts are a late arrival, even at one post" {
  roster_text = """
    marshal Ann
      shift Gate from 09:00 until 10:00
      shift Gate from 09:45 until clear
    marshal Bob
      shift Pond from 09:30 until clear
    """
  text = check(walk + roster_text).text
  expect text.contains("Gate  Gate  0 m       10:00   10:00    09:45  LATE by 15 min\n")
  expect text.ends_with("\nProblems: 1 late arrival.\n")
}

test "a marshal in transit covers nothing" with scenarios {
  roster_text = """
    marshal Ann
      pace 5:05 per km
      shift Gate from 09:00 until 09:35
      shift Pond from 09:30 until clear
      shift Gate from 10:30 until 10:50
    """
  expected = """
    Moves between posts
      Marshal  From  To    Distance  Leaves  Arrives  Due    Margin
      Ann      Gate  Pond  2000 m    09:35   09:46    09:30  LATE by 16 min
      Ann      Pond  Gate  2000 m    10:15   10:26    10:30  4 min spare

    Uncovered periods
      Post  Time         Length  Routes
      Pond  09:30-09:46  16 min  Loop
      Gate  09:50-10:30  40 min  Loop
      Gate  10:50-10:55  5 min   Loop

    """
  run = run_tool("-", input: walk + roster_text)
  expect run.stdout.contains(expected)
  expect run.stdout.ends_with("\nProblems: 3 uncovered periods, 1 late arrival.\n")
    and run.exit_code == 1
}

test "a crossing is understaffed whenever walkers can find too few marshals" with scenarios {
  roster_text = """
    marshal Ann
      shift Gate from 09:00 until 10:50
    marshal Bob
      shift Gate from 09:15 until 09:40
      shift Gate from 09:50 until 10:45
    marshal Cat
      shift Pond from 09:30 until clear
    """
  expected = """
    Understaffed road crossings
      Crossing  Time         Length  Marshals
      Gate      09:10-09:15  5 min   as few as 1 of 2
      Gate      10:45-10:55  10 min  as few as 0 of 2

    """
  run = run_tool("-", input: walk.replace("junction Gate", "crossing Gate") + roster_text)
  expect run.stdout.contains(expected) and run.exit_code == 1
  expect run.stdout.ends_with("\nProblems: 1 uncovered period, 2 understaffed periods.\n")
}

test "a sheet's times move with the waves" with scenarios {
  plan_text = tied_round.replace("09:00 09:10", "09:20 09:30")
  expected = """
    Ann
      Post  Distance  Due    Margin        Until                 Leaves
      Gate  -         09:24  -             clear of Long pass 1  09:45
      Pond  300 m     09:53  5 min spare   clear of Long         10:27
      Gate  300 m     10:40  10 min spare  clear of Long         11:38

    No problems found.

    """
  expect run_tool("--sheets -", input: plan_text) == printed(expected, exit_code: 0)
}

test "everyone has a sheet, and the report's verdict follows them" with scenarios {
  expected = """
    Di
      Post       Distance  Due    Margin        Until                    Leaves
      Gate       -         08:56  -             clear of Fun Run pass 1  09:11
      Mill Road  2000 m    09:19  0 min spare   clear of Fun Run         09:31
      Gate       2000 m    09:50  11 min spare  10:00                    10:00
      Gate       0 m       10:05  5 min spare   clear                    10:22
    Don't leave these juniors without an adult
      Junior  Time         Length  Post
      Cy      08:56-09:11  15 min  Gate
      Cy      09:10-09:19  9 min   Gate to Mill Road
      Cy      09:18-09:31  13 min  Mill Road

    Cy (junior)
      Post       Distance  Due    Margin       Until                    Leaves
      Gate       -         08:51  -            clear of Fun Run pass 1  09:11
      Mill Road  2000 m    09:19  0 min spare  clear                    09:31

    Eve (junior): none

    Flo
      Post  Distance  Due    Margin  Until                    Leaves
      Gate  -         10:00  -       clear of Fun Run pass 1  10:00

    Problems: 1 uncovered period, 1 unsupervised period.

    """
  expect run_tool("--sheets -", input: fun_run) == printed(expected, exit_code: 1)
}

test "a refused plan gets no sheets" with scenarios {
  shifts = """
    shift Gate from 190 min before Long until 06:30
    shift Gate from 191 min before Long until clear
    """
  expect run_tool("--sheets -", input: out_and_back + shifts) == refused(
    "line 11: this shift starts more than three hours before the first wave "
      + "(its start works out to 05:59)"
  )
}

test "a sheet shows lateness, and when a late marshal really leaves" {
  roster_text = """
    marshal Ann
      shift Gate from 9:00 until 9:40
      shift Gate from 0 min before loop until clear of LOOP pass 01
      shift Pond from 0 min before Loop until 9:45
    """
  expected = """
    Ann
      Post  Distance  Due    Margin          Until                 Leaves
      Gate  -         09:00  -               09:40                 09:40
      Gate  0 m       09:10  LATE by 30 min  clear of Loop pass 1  09:40
      Pond  2000 m    09:30  LATE by 50 min  09:45                 10:20

    Problems: 2 uncovered periods, 2 late arrivals.

    """
  expect check(walk + roster_text, as_sheets: true).text == expected
}

test "with no volunteers, the sheets are just the verdict" {
  expect check(walk, as_sheets: true).text == "Problems: 3 uncovered periods.\n"
}

test "a name can't put control characters in a sheet's title" {
  expect check(walk + "junior \"Zoë\r\u{1b}[8m\"", as_sheets: true).text
    .starts_with("Zoë\u{fffd}\u{fffd}[8m (junior): none\n\n")
}

test "any one problem is enough for exit code 1" with scenarios {
  covered = walk + """
    marshal Ann
      shift Gate from 09:00 until clear
    marshal Bob
      shift Pond from 09:30 until clear

    """
  late = "marshal Cat\nshift Gate from 09:00 until 09:30\nshift Pond from 10:09 until clear"
  (plan_text, last_line, exit_code) = each(
    (covered, "No problems found.", 0),
    (covered.replace("from 09:30", "from 09:31"), "Problems: 1 uncovered period.", 1),
    (covered.replace("junction Pond", "crossing Pond"), "Problems: 1 understaffed period.", 1),
    (covered.replace("marshal Bob", "junior Bob"), "Problems: 1 unsupervised period.", 1),
    (covered + late, "Problems: 1 late arrival.", 1),
    (covered + late.replace("10:09", "10:10"), "No problems found.", 0),
  )
  run = run_tool("-", input: plan_text)
  expect run.stdout.ends_with("\n{last_line}\n") and run.exit_code == exit_code
}

test "a move that can't be timed is refused" with scenarios {
  more =
    "junction Shed\nmarshal Ann\nshift Gate from 8:00 until 9:00\nshift Shed from 9:00 until 9:30"
  expect run_tool("-", input: walk + more)
    == refused(`"Ann" has to go from "Gate" to "Shed", but no route or path joins them`)
  expect run_tool("-", input: walk + more + "\npath Pond to Shed 9998 km")
    == refused(`"Ann" has to go from "Gate" to "Shed", but they're 10,000 km or more apart`)
}

test "a plan that can't be read gets a message and no report" with scenarios {
  expect run_tool("latin", files: [("latin", [0xe9])]) == refused("the plan isn't UTF-8 text")
  expect run_tool("x") == refused(`"x": no such file or folder`)
  expect run_tool("-", input: "") == refused("the plan has no routes")
  expect run_tool("-", input: walk + "waves \u{1b}")
    == refused(`line 9: expected a time such as 09:30, but found "\x1b"`)
  expect run_tool("").exit_code == 2
  expect run_tool("--help").stdout.contains("usage")
}

test "a report that's lost has its own exit code" with scenarios {
  scenarios.run(main, autostart: false, files: [("walk", walk)], () => {
    process = start_command(each("walk", "--sheets walk"))
    process.close_output()
    expect process.wait_for_exit(1m) == 3
  })
}

test "a plan is read from a file, with CR LF, comments and any capitals" with scenarios {
  plan_text = """
    # Saturday
    Crossing "Mill Road"

    route Loop
      waves 9:40  # the late group
      pace 10:00 to 15:00 per km
      waves 9:00
      pass "mill road" at 1 km
    marshal Ann
      shift "Mill Road" from 9:05 until 9:20
      shift "Mill Road" from 9:45 until clear
    marshal Bob
      shift "Mill Road" from 9:10 until 9:30
      shift "Mill Road" from 9:45 until 9:55

    """
  expected = """
    Posts in use
      Post       Time         Routes
      Mill Road  09:10-09:55  Loop

    Moves between posts: none

    Uncovered periods
      Post       Time         Length  Routes
      Mill Road  09:30-09:45  15 min  Loop

    Understaffed road crossings
      Crossing   Time         Length  Marshals
      Mill Road  09:20-09:45  25 min  as few as 0 of 2

    Juniors left alone: none

    Problems: 1 uncovered period, 1 understaffed period.

    """
  saved = plan_text.replace("\n", "\r\n")
  expect run_tool("walk.plan", files: [("walk.plan", saved)]) == printed(expected, exit_code: 1)
}

test "a wave after midnight needs a marshal to see it off too" with scenarios {
  plan_text = """
    junction Start
    junction "Side Gate"
    junction Hut
    path Start to Hut 500 m
    route Night
      waves 23:50 24:20
      pace 10:00 to 20:00 per km
      pass Start at 0.000 km
    route Stroll
      waves 24:00
      pace 10:00 to 20:00 per km
      pass "Side Gate" at 0.000 km
    marshal Ann
      pace 10:00 per km
      shift Start from 23:30 until clear
      shift Hut from 24:25 until 24:40
    marshal Bob
      shift "Side Gate" from 23:30 until 24:00
    """
  expected = """
    Posts in use
      Post       Time         Routes
      Start      23:50-24:21  Night
      Side Gate  24:00-24:01  Stroll
      Hut        never        none

    Moves between posts
      Marshal  From   To   Distance  Leaves  Arrives  Due    Margin
      Ann      Start  Hut  500 m     24:21   24:26    24:25  LATE by 1 min

    Uncovered periods
      Post       Time         Length  Routes
      Side Gate  24:00-24:01  1 min   Stroll

    Understaffed road crossings: none

    Juniors left alone: none

    Problems: 1 uncovered period, 1 late arrival.

    """
  expect run_tool("-", input: plan_text) == printed(expected, exit_code: 1)
}

test "a marshal takes the shortest way, along any routes and paths" with scenarios {
  plan_text = """
    junction Gate
    junction Pond
    junction Oak
    junction Hut
    path Gate to Hut 700 m
    route Loop
      waves 09:00
      pace 10:00 to 12:00 per km
      pass Gate at 0.100 km
      pass Pond at 1.000 km
      pass Oak at 1.500 km
      pass Gate at 1.700 km
    route Spur
      waves 10:00
      pace 15:00 to 25:00 per km
      pass Hut at 0.200 km
      pass Oak at 0.600 km
    marshal Ann
      shift Gate from 09:00 until clear
      shift Hut from 09:36 until clear
    marshal Bob
      pace 06:00 per km
      shift Pond from 09:00 until clear
      shift Oak from 09:15 until clear
    """
  expected = """
    Posts in use
      Post  Time         Routes
      Gate  09:01-09:02  Loop
      Gate  09:17-09:21  Loop
      Pond  09:10-09:12  Loop
      Oak   09:15-09:18  Loop
      Oak   10:09-10:15  Spur
      Hut   10:03-10:05  Spur

    Moves between posts
      Marshal  From  To   Distance  Leaves  Arrives  Due    Margin
      Ann      Gate  Hut  600 m     09:21   09:36    09:36  0 min spare
      Bob      Pond  Oak  500 m     09:12   09:15    09:15  0 min spare

    Uncovered periods: none

    Understaffed road crossings: none

    Juniors left alone: none

    No problems found.

    """
  expect run_tool("-", input: plan_text) == printed(expected, exit_code: 0)
}

test "a sheet is in the order worked, and each shift keeps its own Until" with scenarios {
  plan_text = """
    junction Gate
    junction Pond
    route Loop
      waves 09:00
      pace 10:00 to 20:00 per km
      pass Gate at 1.000 km
      pass Pond at 1.500 km
      pass Gate at 3.000 km
    marshal Ann
      pace 04:00 per km
      shift Gate from 09:45 until clear
      shift Gate from 09:05 until clear of Loop pass 1
      shift Pond from 10 min before Loop until 09:30
      shift Gate from 09:40 until 09:50
    """
  expected = """
    Ann
      Post  Distance  Due    Margin          Until                 Leaves
      Gate  -         09:05  -               clear of Loop pass 1  09:20
      Pond  500 m     09:05  LATE by 17 min  09:30                 09:30
      Gate  500 m     09:40  8 min spare     09:50                 09:50
      Gate  0 m       09:45  LATE by 5 min   clear                 10:00

    Problems: 2 uncovered periods, 2 late arrivals.

    """
  expect run_tool("--sheets -", input: plan_text) == printed(expected, exit_code: 1)
}

test "a shift at a post that nothing leads to is refused, if the marshal has to move there"
    with scenarios {
  more = """
    junction Shed
    marshal Ann
      shift Gate from 09:00 until clear
      shift Shed from 10:00 until 11:00
    """
  expect run_tool("-", input: one_gate + more)
    == refused(`"Ann" has to go from "Gate" to "Shed", but no route or path joins them`)
}

test "the whole report matches a slow model's" (seed: u64) {
  world = model.World(seed)
  checked = check(world.plan())
  expect (squeezed(checked.text), checked.has_problems) == world.report()
}

test "the sheets match a slow model's" (seed: u64) {
  world = model.World(seed)
  checked = check(world.plan(), as_sheets: true)
  expect (squeezed(checked.text), checked.has_problems) == world.sheets()
}
