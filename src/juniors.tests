// When a junior is alone, and when an adult is told that they are company.
import server/scenarios
import ./helpers { printed, squeezed }
import ./main { report_for, run_tool, sheets_for }
import ./model
import ./parks { family, one_gate, short_hop, walk }

// Returns the rows under "Juniors left alone", for a roster at the family's walk.
fn alone_rows(roster_text: Str) -> List<Text> {
  squeezed(report_for(family + roster_text).text)
    .lines()
    .filter(row => row.starts_with("Cy ") and not row.contains(" 400 m "))
    .map(row => "{row}")
}

fn minute_of(time: Str) -> Int {
  (time[..2].to_int() else panic("a time has hours")) * 60
    + (time[3..].to_int() else panic("a time has minutes"))
}

// Whether a row such as "Cy 09:00-09:20 20 min Gate" has this name and minute.
fn has_row(text: Str, name: Str, minute: Int) -> Bool {
  text.lines().any(
    row => row.words().list() is [subject, time, ..]
      and subject == name
      and time.cut('-') is (from, some(to))
      and minute_of(from) <= minute < minute_of(to)
  )
}

// On duty, waiting and moving

test "a junior is alone without an adult, whoever else is or isn't there" with scenarios {
  roster_text = """
    marshal Ann
      shift Gate from 09:05 until 09:35
      shift Pond from 10:15 until 10:30
    junior Ben
      shift Gate from 09:00 until clear
    junior Cat
      shift Gate from 09:30 until 09:40
    junior Dee
      shift Pond from 09:30 until 10:30
    """
  expected = """
    Juniors left alone
      Junior  Time         Length  Post
      Ben     09:00-09:05  5 min   Gate
      Dee     09:30-10:15  45 min  Pond
      Ben     09:35-10:55  80 min  Gate
      Cat     09:35-09:40  5 min   Gate

    Problems: 4 unsupervised periods.

    """
  run = run_tool("-", input: walk + roster_text)
  expect run.stdout.ends_with(expected) and run.exit_code == 1
}

test "a junior who moves on and waits without an adult is alone" with scenarios {
  plan_text = """
    junction Gate
    junction Pond
    route Long
      waves 09:00
      pace 10:00 to 20:00 per km
      pass Gate at 1.000 km
      pass Pond at 2.000 km
    marshal Ann
      shift Gate from 09:00 until clear
    marshal Bob
      shift Pond from 09:15 until clear
    marshal Di
      shift Pond from 12:00 until 12:30
    junior Cy
      shift Gate from 09:00 until clear
      shift Pond from 12:00 until 12:30
    """
  expected = """
    Posts in use
      Post  Time         Routes
      Gate  09:10-09:20  Long
      Pond  09:20-09:40  Long

    Moves between posts
      Marshal  From  To    Distance  Leaves  Arrives  Due    Margin
      Cy       Gate  Pond  1000 m    09:20   09:40    12:00  140 min spare

    Uncovered periods: none

    Understaffed road crossings: none

    Juniors left alone
      Junior  Time         Length   Post
      Cy      09:20-09:40  20 min   Gate to Pond
      Cy      09:40-12:00  140 min  Pond

    Problems: 2 unsupervised periods.

    """
  expect run_tool("-", input: plan_text) == printed(expected, exit_code: 1)
}

test "a junior who moves on and waits with an adult isn't alone" with scenarios {
  roster_text = """
    marshal Ann
      shift Gate from 09:00 until clear
      shift Pond from 09:50 until clear
    junior Cy
      shift Gate from 09:00 until clear
      shift Pond from 09:50 until clear
    """
  expected = """
    Posts in use
      Post  Time         Routes
      Gate  09:10-09:20  Long
      Pond  10:00-11:00  Long

    Moves between posts
      Marshal  From  To    Distance  Leaves  Arrives  Due    Margin
      Ann      Gate  Pond  430 m     09:20   09:29    09:50  21 min spare
      Cy       Gate  Pond  430 m     09:20   09:29    09:50  21 min spare

    Uncovered periods: none

    Understaffed road crossings: none

    Juniors left alone: none

    No problems found.

    """
  expect run_tool("-", input: short_hop + roster_text) == printed(expected, exit_code: 0)
}

test "an adult who goes faster, or is still waiting, leaves a junior alone" with scenarios {
  roster_text = """
    marshal Ann
      pace 10:00 per km
      shift Gate from 09:00 until clear
      shift Pond from 09:55 until clear
    junior Cy
      shift Gate from 09:00 until clear
      shift Pond from 09:50 until clear
    """
  expected = """
    Posts in use
      Post  Time         Routes
      Gate  09:10-09:20  Long
      Pond  10:00-11:00  Long

    Moves between posts
      Marshal  From  To    Distance  Leaves  Arrives  Due    Margin
      Ann      Gate  Pond  430 m     09:20   09:25    09:55  30 min spare
      Cy       Gate  Pond  430 m     09:20   09:29    09:50  21 min spare

    Uncovered periods: none

    Understaffed road crossings: none

    Juniors left alone
      Junior  Time         Length  Post
      Cy      09:20-09:29  9 min   Gate to Pond
      Cy      09:50-09:55  5 min   Pond

    Problems: 2 unsupervised periods.

    """
  expect run_tool("-", input: short_hop + roster_text) == printed(expected, exit_code: 1)
}

test "a move that takes no time needs no adult, but a wait at the same post does" {
  roster_text = """
    junction Shed
    path Gate to Shed 0 m
    junior Cy
      shift Gate from 09:00 until 09:30
      shift Shed from 09:30 until 09:40
      shift Shed from 09:50 until 10:00
    marshal Ann
      shift Gate from 09:00 until 09:30
    marshal Bob
      shift Shed from 09:30 until 09:42
    marshal Di
      shift Shed from 09:47 until 10:00
    """
  expect report_for(short_hop + roster_text).text
    .contains("Post\n  Cy      09:42-09:47  5 min   Shed\n\n")
}

// Packing up

test "a junior who packs up and moves on with an adult isn't alone" with scenarios {
  roster_text = """
    marshal Ann
      pace 10:00 per km
      pack 5 min
      shift Gate from 5 min before Family until clear of Family
      shift Pond from 5 min before Family until clear of Family
    junior Ben
      pace 10:00 per km
      pack 5 min
      shift Gate from 5 min before Family until clear of Family
      shift Pond from 5 min before Family until clear of Family
    """
  expected = """
    Ann
      Post  Distance  Due    Margin       Until            Leaves
      Gate  -         09:00  -            clear of Family  09:13
      Pond  400 m     09:20  3 min spare  clear of Family  09:43
    Don't leave these juniors without an adult
      Junior  Time         Length  Post
      Ben     09:00-09:13  13 min  Gate
      Ben     09:12-09:17  5 min   Gate to Pond
      Ben     09:16-09:43  27 min  Pond

    Ben (junior)
      Post  Distance  Due    Margin       Until            Leaves
      Gate  -         09:00  -            clear of Family  09:13
      Pond  400 m     09:20  3 min spare  clear of Family  09:43

    No problems found.

    """
  expect run_tool("--sheets -", input: family + roster_text) == printed(expected, exit_code: 0)
}

test "a junior who's left to pack up is alone, even after their last shift" with scenarios {
  roster_text = """
    marshal Ann
      shift Gate from 09:00 until clear
    marshal Bob
      shift Pond from 09:20 until clear
    junior Cy
      pack 5 min
      shift Gate from 09:00 until clear
    """
  expected = """
    Juniors left alone
      Junior  Time         Length  Post
      Cy      09:07-09:13  6 min   Gate

    Problems: 1 unsupervised period.

    """
  run = run_tool("-", input: family + roster_text)
  expect run.stdout.ends_with(expected) and run.exit_code == 1
}

test "a junior who's packing has company in any adult at that post, and in nobody else" {
  cy = "junior Cy\npack 5 min\nshift Gate from 09:00 until 09:10\n"
  ann = cy + "marshal Ann\nshift Gate from 09:00 until "
  expect alone_rows(ann + "09:15") == []
  expect alone_rows(ann + "09:10\nshift Gate from 09:30 until 09:40") == []
  expect alone_rows(ann + "09:10\npack 5 min") == []
  expect alone_rows(ann + "09:10\npack 3 min") == ["Cy 09:13-09:15 2 min Gate"]

  elsewhere = "marshal Bob\npack 5 min\nshift Pond from 09:00 until 09:10"
  junior = "junior Di\npack 5 min\nshift Gate from 09:00 until 09:10"
  expect alone_rows(ann + "09:10\n" + each(elsewhere, junior)) == ["Cy 09:10-09:15 5 min Gate"]
}

test "an adult who's packing looks after a junior who's waiting, but not one who's on duty" {
  ann = "marshal Ann\npack 5 min\nshift Gate from 09:00 until 09:10\n"
  cy = "junior Cy\nshift Gate from 09:00 until 09:10\nshift Gate from 09:13 until 09:15"
  expect alone_rows(ann + cy) == ["Cy 09:13-09:15 2 min Gate"]
}

test "a junior's packing runs into their other minutes alone, and parts them from a quicker adult" {
  roster_text = """
    marshal Ann
      shift Gate from 09:00 until 09:08
      shift Pond from 09:20 until 09:45
    junior Cy
      pack 2 min
      shift Gate from 09:00 until 09:10
      shift Pond from 09:20 until 09:40
    """
  alone: List<Text> = ["Cy 09:08-09:12 4 min Gate", "Cy 09:12-09:18 6 min Gate to Pond"]
  expect alone_rows(roster_text) == alone

  // They set off together if Ann stays on while Cy packs.
  expect alone_rows(roster_text.replace("09:08", "09:12")) == []
}

// How rows are grouped and ordered

test "a junior's minutes at one post run together, and a move has its own row" with scenarios {
  roster_text = """
    marshal Ann
      shift Gate from 09:00 until 09:25
    marshal Bob
      shift Pond from 10:00 until clear
    junior Cy
      shift Gate from 09:00 until 09:30
      shift Pond from 09:50 until 10:30
    junior Eve
      shift Gate from 09:00 until 09:30
      shift Pond from 10:00 until 10:15
      shift Pond from 10:45 until clear
    """
  expected = """
    Posts in use
      Post  Time         Routes
      Gate  09:10-09:20  Long
      Pond  10:00-11:00  Long

    Moves between posts
      Marshal  From  To    Distance  Leaves  Arrives  Due    Margin
      Cy       Gate  Pond  430 m     09:30   09:39    09:50  11 min spare
      Eve      Gate  Pond  430 m     09:30   09:39    10:00  21 min spare

    Uncovered periods: none

    Understaffed road crossings: none

    Juniors left alone
      Junior  Time         Length  Post
      Cy      09:25-09:30  5 min   Gate
      Eve     09:25-09:30  5 min   Gate
      Cy      09:30-09:39  9 min   Gate to Pond
      Eve     09:30-09:39  9 min   Gate to Pond
      Cy      09:38-10:00  22 min  Pond
      Eve     09:38-10:00  22 min  Pond

    Problems: 6 unsupervised periods.

    """
  expect run_tool("-", input: short_hop + roster_text) == printed(expected, exit_code: 1)
}

test "a junior's rows that start together have posts first, and then moves as they're made" {
  roster_text = """
    junction Shed
    path Gate to Shed 10 m
    junior Cy
      shift Gate from 09:00 until 09:30
      shift Shed from 09:10 until 09:20
      shift Gate from 09:40 until 09:45
      shift Shed from 09:41 until 09:42
      shift Gate from 09:42 until 09:43
    marshal Ann
      shift Gate from 09:00 until 09:30
    """
  expected = """
      Cy      09:30-09:45  15 min  Gate
      Cy      09:30-09:31  1 min   Gate to Shed
      Cy      09:30-09:31  1 min   Shed to Gate
      Cy      09:45-09:46  1 min   Gate to Shed
      Cy      09:45-09:46  1 min   Shed to Gate

    """
  expect report_for(short_hop + roster_text).text.contains("Post\n{expected}\nProblems: ")
}

// An adult's table of juniors

test "an adult's sheet says to stay with a junior between shifts" with scenarios {
  roster_text = """
    marshal Ann
      shift Gate from 09:00 until 10:00
      shift Gate from 15:00 until 16:00
    junior Cy
      shift Gate from 09:00 until 10:00
      shift Gate from 15:00 until 16:00
    """
  expected = """
    Ann
      Post  Distance  Due    Margin         Until  Leaves
      Gate  -         09:00  -              10:00  10:00
      Gate  0 m       15:00  300 min spare  16:00  16:00
    Don't leave these juniors without an adult
      Junior  Time         Length   Post
      Cy      09:00-16:00  420 min  Gate

    Cy (junior)
      Post  Distance  Due    Margin         Until  Leaves
      Gate  -         09:00  -              10:00  10:00
      Gate  0 m       15:00  300 min spare  16:00  16:00

    No problems found.

    """
  expect run_tool("--sheets -", input: one_gate + roster_text) == printed(expected, exit_code: 0)
}

test "each adult's sheet has the minutes when they're company, whoever else is" with scenarios {
  plan_text = """
    junction Gate
    junction Pond
    path Gate to Pond 430 m
    route Loop
      waves 09:00
      pace 10:00 to 20:00 per km
      pass Gate at 1.000 km
      pass Pond at 6.000 km
    route Dusk
      waves 19:00
      pace 10:00 to 20:00 per km
      pass Gate at 1.000 km
    marshal Ann
      shift Gate from 09:00 until clear of Loop
      shift Pond from 10:00 until clear
    marshal Bob
      pack 10 min
      shift Gate from 09:10 until 09:15
    marshal Di
      shift Gate from 19:05 until clear
    junior Cy
      shift Gate from 09:00 until 09:20
      shift Pond from 09:50 until 10:30
    junior Eve
      pack 10 min
      shift Gate from 09:05 until 09:20
    """
  expected = """
    Ann
      Post  Distance  Due    Margin        Until          Leaves
      Gate  -         09:00  -             clear of Loop  09:20
      Pond  430 m     10:00  31 min spare  clear          11:00
    Don't leave these juniors without an adult
      Junior  Time         Length  Post
      Cy      09:00-09:20  20 min  Gate
      Eve     09:05-09:20  15 min  Gate
      Cy      09:20-09:29  9 min   Gate to Pond
      Cy      09:28-09:50  22 min  Pond
      Cy      10:00-10:30  30 min  Pond

    Bob
      Post  Distance  Due    Margin  Until  Leaves
      Gate  -         09:10  -       09:15  09:25
    Don't leave these juniors without an adult
      Junior  Time         Length  Post
      Cy      09:10-09:15  5 min   Gate
      Eve     09:10-09:15  5 min   Gate
      Eve     09:20-09:25  5 min   Gate

    Di
      Post  Distance  Due    Margin  Until  Leaves
      Gate  -         19:05  -       clear  19:20

    Cy (junior)
      Post  Distance  Due    Margin        Until  Leaves
      Gate  -         09:00  -             09:20  09:20
      Pond  430 m     09:50  21 min spare  10:30  10:30

    Eve (junior)
      Post  Distance  Due    Margin  Until  Leaves
      Gate  -         09:05  -       09:20  09:30

    Problems: 2 unsupervised periods.

    """
  expect run_tool("--sheets -", input: plan_text) == printed(expected, exit_code: 1)
}

test "an adult's table is in order of time, then of the juniors as written, with posts first"
    with scenarios {
  plan_text = """
    junction Gate
    junction Shed
    path Gate to Shed 10 m
    route Loop
      waves 09:00
      pace 10:00 to 20:00 per km
      pass Gate at 1.000 km
    junior Eve
      shift Shed from 09:30 until 09:40
    junior Cy
      shift Gate from 09:00 until 09:30
      shift Shed from 09:31 until 09:35
      shift Gate from 09:36 until 09:50
    marshal Ann
      shift Gate from 09:00 until 09:30
      shift Shed from 09:31 until 09:35
      shift Gate from 09:36 until 09:45
    """
  expected = """
    Eve (junior)
      Post  Distance  Due    Margin  Until  Leaves
      Shed  -         09:30  -       09:40  09:40

    Cy (junior)
      Post  Distance  Due    Margin       Until  Leaves
      Gate  -         09:00  -            09:30  09:30
      Shed  10 m      09:31  0 min spare  09:35  09:35
      Gate  10 m      09:36  0 min spare  09:50  09:50

    Ann
      Post  Distance  Due    Margin       Until  Leaves
      Gate  -         09:00  -            09:30  09:30
      Shed  10 m      09:31  0 min spare  09:35  09:35
      Gate  10 m      09:36  0 min spare  09:45  09:45
    Don't leave these juniors without an adult
      Junior  Time         Length  Post
      Cy      09:00-09:30  30 min  Gate
      Cy      09:30-09:35  5 min   Shed
      Cy      09:30-09:31  1 min   Gate to Shed
      Eve     09:31-09:35  4 min   Shed
      Cy      09:35-09:45  10 min  Gate
      Cy      09:35-09:36  1 min   Shed to Gate

    Problems: 3 unsupervised periods.

    """
  expect run_tool("--sheets -", input: plan_text) == printed(expected, exit_code: 1)
}

// This goes by the printed pages alone, with no rule for who counts as company.
test "each minute of a junior's day is listed as alone, or is on an adult's sheet" (seed: u64) {
  plan_text = model.World(seed).plan()
  report_text = report_for(plan_text).text
  pages = sheets_for(plan_text).text.split_text("\n\n").list()
  adults = pages.filter(page => not page.contains(" (junior)"))
  for page in pages {
    rows = page.lines().map(row => row.words().list())
    [name, "(junior)"] = rows[0] else continue
    last = rows[rows.size - 1]
    for minute in minute_of(rows[2][2])..minute_of(last[last.size - 1]) {
      expect has_row(report_text, name, minute) or adults.any(sheet => has_row(sheet, name, minute))
    }
  }
}
