// The command itself: its input, its exit codes and its example. Each rule's tests are in a file
// that's named for the rule, or for its module.
import server/scenarios { CommandResult, run_command, start_command }
import ./helpers { printed, refused }
import ./parks { walk }

const example_plan: [u8] = embed "../examples/park-walk.plan"
const example_report: Str = embed "../examples/park-walk.report"
const first_plan: Str = embed "../examples/short-walk.plan"
const readme: Str = embed "../README.md"

// Runs the real main on a new simulated machine that has just these files.
pub fn run_tool(arguments: Str, input: [u8] = [], files: [(Str, [u8])] = []) -> CommandResult {
  var ended = CommandResult {}
  scenarios.run(main, autostart: false, files: files, () => {
    ended = run_command(arguments, input)
  })

  ended
}

// These skip the machine, for a test that only looks at what's laid out.
pub fn report_for(plan_text: Str) -> Printout { check(plan_text) }
pub fn sheets_for(plan_text: Str) -> Printout { check(plan_text, as_sheets: true) }

// Whether README.md has the text as an indented block, after a sentence.
fn is_in_readme(text: Str) -> Bool {
  block = text.lines().map(row => if row.is_empty() { "" } else { "    {row}" }).join("\n")
  readme.contains(".\n\n{block}\n\n")
}

test "README.md shows its first plan, and what's really printed for it" {
  expect is_in_readme(first_plan)
  expect is_in_readme(report_for(first_plan).text) and is_in_readme(sheets_for(first_plan).text)
  mended = first_plan.replace("pack 5", "pack 2").replace("from 10:30", "from 10:35")
  expect report_for(mended).text.ends_with("\nNo problems found.\n")
}

test "the example has every kind of problem" with scenarios {
  expect run_tool("example", files: [("example", example_plan)])
    == printed(example_report, exit_code: 1)
}

test "in the example, a shift that's tied to Park Road's first pass ends at 09:40" {
  tied = check(
    (example_plan.utf8() else panic("the example is text")).replace(
      "from 09:15 until 09:40",
      "from 5 min before Challenge pass 1 until clear of Challenge pass 1",
    ),
    as_sheets: true,
  )
  expect tied.text.contains(
    "Park Road  -         09:13  -              clear of Challenge pass 1  09:40\n"
  )
}

test "any one problem is enough for exit code 1" with scenarios {
  covered = walk + """
    marshal Ann
      shift Gate from 09:00 until clear
    marshal Bob
      shift Pond from 09:30 until clear

    """
  late = "marshal Cat\nshift Gate from 09:00 until 09:30\nshift Pond from 10:09 until clear"
  (plan_text, last_line, exit_code) = each(
    (covered, "No problems found.", 0),
    (covered.replace("from 09:30", "from 09:31"), "Problems: 1 uncovered period.", 1),
    (covered.replace("junction Pond", "crossing Pond"), "Problems: 1 understaffed period.", 1),
    (covered.replace("marshal Bob", "junior Bob"), "Problems: 1 unsupervised period.", 1),
    (covered + late, "Problems: 1 late arrival.", 1),
    (covered + late.replace("10:09", "10:10"), "No problems found.", 0),
  )
  run = run_tool("-", input: plan_text)
  expect run.stdout.ends_with("\n{last_line}\n") and run.exit_code == exit_code
}

test "a plan that can't be read gets a message and no report" with scenarios {
  expect run_tool("latin", files: [("latin", [0xe9])]) == refused("the plan isn't UTF-8 text")
  expect run_tool("x") == refused(`"x": no such file or folder`)
  expect run_tool("-", input: "") == refused("the plan has no routes")
  expect run_tool("-", input: walk + "waves \u{1b}")
    == refused(`line 9: expected a time such as 09:30, but found "\x1b"`)
  expect run_tool("").exit_code == 2
  expect run_tool("--help").stdout.contains("usage")
}

test "a report that's lost has its own exit code" with scenarios {
  scenarios.run(main, autostart: false, files: [("walk", walk)], () => {
    process = start_command(each("walk", "--sheets walk"))
    process.close_output()
    expect process.wait_for_exit(1m) == 3
  })
}

test "a plan is read from a file, with CR LF, comments and any capitals" with scenarios {
  plan_text = """
    # Saturday
    Crossing "Mill Road"

    route Loop
      waves 9:40  # the late group
      pace 10:00 to 15:00 per km
      waves 9:00
      pass "mill road" at 1 km
    marshal Ann
      shift "Mill Road" from 9:05 until 9:20
      shift "Mill Road" from 9:45 until clear
    marshal Bob
      shift "Mill Road" from 9:10 until 9:30
      shift "Mill Road" from 9:45 until 9:55

    """
  expected = """
    Posts in use
      Post       Time         Routes
      Mill Road  09:10-09:55  Loop

    Moves between posts: none

    Uncovered periods
      Post       Time         Length  Routes
      Mill Road  09:30-09:45  15 min  Loop

    Understaffed road crossings
      Crossing   Time         Length  Marshals
      Mill Road  09:20-09:45  25 min  as few as 0 of 2

    Juniors left alone: none

    Problems: 1 uncovered period, 1 understaffed period.

    """
  saved = plan_text.replace("\n", "\r\n")
  expect run_tool("walk.plan", files: [("walk.plan", saved)]) == printed(expected, exit_code: 1)
}
