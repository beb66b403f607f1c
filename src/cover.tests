// When a post is in use, and when it has too few marshals.
import server/scenarios
import ./helpers { printed }
import ./main { report_for, run_tool }
import ./parks { walk }

test "each post's times are listed, with the routes that use it" with scenarios {
  more = """
    junction Shed
    route Night
      waves 23:50
      pace 10:00 to 20:01 per km
      pass Pond at 1 km
    """
  expected = """
    Posts in use
      Post  Time         Routes
      Gate  09:10-09:35  Loop
      Gate  09:50-10:55  Loop
      Pond  09:30-10:15  Loop
      Pond  24:00-24:11  Night
      Shed  never        none

    """
  expect run_tool("-", input: walk + more).stdout.starts_with(expected)
}

test "a marshal can leave with the last walker, and no sooner" {
  roster_text = """
    marshal Ann
      shift Gate from 09:10 until 10:55
    marshal Bob
      shift Pond from 09:30 until 10:15
    """
  expect not report_for(walk + roster_text).has_problems

  // A metre further on, the last walker is 1.2 seconds later.
  text = report_for(walk.replace("at 3 km", "at 3001 m") + roster_text).text
  expect text.contains("Pond  10:15-10:16  1 min   Loop\n")
  expect text.ends_with("\nProblems: 1 uncovered period.\n")
}

test "the last wave needs a marshal to see it off, whether or not others went before" {
  waves = each("09:30", "09:00 09:30")
  plan_text = """
    junction Start
    route Loop
      waves {waves}
      pace 10:00 to 20:00 per km
      pass Start at 0 km
    marshal Ann
      shift Start from 08:45 until 09:30
    """
  text = report_for(plan_text).text
  expect text.ends_with("\nProblems: 1 uncovered period.\n")
  expect text.contains("Start  09:30-09:31  1 min   Loop\n")
  expect not report_for(
    plan_text.replace("until 09:30", each("until 09:31", "until clear"))
  ).has_problems
}

test "a wave after midnight needs a marshal to see it off too" with scenarios {
  plan_text = """
    junction Start
    junction "Side Gate"
    junction Hut
    path Start to Hut 500 m
    route Night
      waves 23:50 24:20
      pace 10:00 to 20:00 per km
      pass Start at 0.000 km
    route Stroll
      waves 24:00
      pace 10:00 to 20:00 per km
      pass "Side Gate" at 0.000 km
    marshal Ann
      pace 10:00 per km
      shift Start from 23:30 until clear
      shift Hut from 24:25 until 24:40
    marshal Bob
      shift "Side Gate" from 23:30 until 24:00
    """
  expected = """
    Posts in use
      Post       Time         Routes
      Start      23:50-24:21  Night
      Side Gate  24:00-24:01  Stroll
      Hut        never        none

    Moves between posts
      Marshal  From   To   Distance  Leaves  Arrives  Due    Margin
      Ann      Start  Hut  500 m     24:21   24:26    24:25  LATE by 1 min

    Uncovered periods
      Post       Time         Length  Routes
      Side Gate  24:00-24:01  1 min   Stroll

    Understaffed road crossings: none

    Juniors left alone: none

    Problems: 1 uncovered period, 1 late arrival.

    """
  expect run_tool("-", input: plan_text) == printed(expected, exit_code: 1)
}

test "a marshal in transit covers nothing" with scenarios {
  roster_text = """
    marshal Ann
      pace 5:05 per km
      shift Gate from 09:00 until 09:35
      shift Pond from 09:30 until clear
      shift Gate from 10:30 until 10:50
    """
  expected = """
    Moves between posts
      Marshal  From  To    Distance  Leaves  Arrives  Due    Margin
      Ann      Gate  Pond  2000 m    09:35   09:46    09:30  LATE by 16 min
      Ann      Pond  Gate  2000 m    10:15   10:26    10:30  4 min spare

    Uncovered periods
      Post  Time         Length  Routes
      Pond  09:30-09:46  16 min  Loop
      Gate  09:50-10:30  40 min  Loop
      Gate  10:50-10:55  5 min   Loop

    """
  run = run_tool("-", input: walk + roster_text)
  expect run.stdout.contains(expected)
  expect run.stdout.ends_with("\nProblems: 3 uncovered periods, 1 late arrival.\n")
    and run.exit_code == 1
}

test "a crossing is understaffed whenever walkers can find too few marshals" with scenarios {
  roster_text = """
    marshal Ann
      shift Gate from 09:00 until 10:50
    marshal Bob
      shift Gate from 09:15 until 09:40
      shift Gate from 09:50 until 10:45
    marshal Cat
      shift Pond from 09:30 until clear
    """
  expected = """
    Understaffed road crossings
      Crossing  Time         Length  Marshals
      Gate      09:10-09:15  5 min   as few as 1 of 2
      Gate      10:45-10:55  10 min  as few as 0 of 2

    """
  run = run_tool("-", input: walk.replace("junction Gate", "crossing Gate") + roster_text)
  expect run.stdout.contains(expected) and run.exit_code == 1
  expect run.stdout.ends_with("\nProblems: 1 uncovered period, 2 understaffed periods.\n")
}
