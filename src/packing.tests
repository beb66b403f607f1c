// Packing up. juniors.tests has the company that it needs, and itinerary.tests its exact times.
import server/scenarios
import ./helpers { printed, refusal }
import ./main { run_tool }
import ./parks { family, one_gate }
import ./reader

const packing_dev = """
  marshal Dev
    pace 10:00 per km
    pack 3 min
    shift Gate from 09:00 until clear
    shift Pond from 09:15 until clear

  """

// What it does to the day

test "packing starts at the exact end of a shift, and uses up the time to spare" with scenarios {
  expected = """
    Posts in use
      Post  Time         Routes
      Gate  09:05-09:08  Family
      Pond  09:25-09:38  Family

    Moves between posts
      Marshal  From  To    Distance  Leaves  Arrives  Due    Margin
      Dev      Gate  Pond  400 m     09:11   09:15    09:15  0 min spare

    Uncovered periods: none

    Understaffed road crossings: none

    Juniors left alone: none

    No problems found.

    """
  expect run_tool("-", input: family + packing_dev) == printed(expected, exit_code: 0)
}

test "packing can make a marshal late, and leave a gap at their next post" with scenarios {
  expected = """
    Posts in use
      Post  Time         Routes
      Gate  09:05-09:08  Family
      Pond  09:25-09:38  Family

    Moves between posts
      Marshal  From  To    Distance  Leaves  Arrives  Due    Margin
      Dev      Gate  Pond  400 m     09:23   09:27    09:15  LATE by 12 min

    Uncovered periods
      Post  Time         Length  Routes
      Pond  09:25-09:27  2 min   Family

    Understaffed road crossings: none

    Juniors left alone: none

    Problems: 1 uncovered period, 1 late arrival.

    """
  expect run_tool("-", input: family + packing_dev.replace("3 min", "15 min"))
    == printed(expected, exit_code: 1)
}

test "packing isn't cover, and is needed for a post that's 0 m away" with scenarios {
  plan_text = """
    junction Gate
    junction Pond
    junction Hut
    path Gate to Pond 0 m
    path Pond to Hut 300 m
    route Family
      waves 09:00
      pace 10:00 to 15:00 per km
      pass Gate at 0.500 km
      pass Hut at 2.500 km
    marshal Ann
      pace 10:00 per km
      pack 2 min
      shift Gate from 09:00 until 09:07
      shift Pond from 09:07 until 09:09
      shift Hut from 09:20 until clear
    """
  expected = """
    Posts in use
      Post  Time         Routes
      Gate  09:05-09:08  Family
      Pond  never        none
      Hut   09:25-09:38  Family

    Moves between posts
      Marshal  From  To    Distance  Leaves  Arrives  Due    Margin
      Ann      Gate  Pond  0 m       09:09   09:09    09:07  LATE by 2 min
      Ann      Pond  Hut   300 m     09:11   09:14    09:20  6 min spare

    Uncovered periods
      Post  Time         Length  Routes
      Gate  09:07-09:08  1 min   Family

    Understaffed road crossings: none

    Juniors left alone: none

    Problems: 1 uncovered period, 1 late arrival.

    """
  expect run_tool("-", input: plan_text) == printed(expected, exit_code: 1)
}

test "a sheet's Leaves is when packing ends, and its Due and Until don't change" with scenarios {
  roster_text = """
    marshal Dev
      pace 10:00 per km
      shift Gate from 09:00 until 09:06
      shift Gate from 09:06 until clear
      shift Pond from 09:20 until clear
      PACK 4 Min
    marshal Eve
      pace 10:00 per km
      pack 0 min
      shift Pond from 09:20 until 09:30
    marshal Flo
      pace 10:00 per km
      pack 5 min
    """
  expected = """
    Dev
      Post  Distance  Due    Margin       Until  Leaves
      Gate  -         09:00  -            09:06  09:06
      Gate  0 m       09:06  0 min spare  clear  09:12
      Pond  400 m     09:20  4 min spare  clear  09:42

    Eve
      Post  Distance  Due    Margin  Until  Leaves
      Pond  -         09:20  -       09:30  09:30

    Flo: none

    No problems found.

    """
  expect run_tool("--sheets -", input: family + roster_text) == printed(expected, exit_code: 0)
}

// How it's written

test "a packing time can be anywhere among a volunteer's lines, and is theirs alone" {
  lines: List<Text> = ["pace 9:00 per km", "shift Gate from 09:00 until clear"]
  at = each(0..=2)
  (written, pack) = each(("pack 0 min", 0), ("PACK 4 Min", 4), ("pack 5999 min", 5999))
  own = (lines[..at] + ["{written}"] + lines[at..]).join("\n")
  marshals = reader.read("{one_gate}{each("marshal", "junior")} Ann\n{own}\nmarshal Bob").volunteers
  expect marshals.map(marshal => marshal.pack) == [pack, 0]
}

test "a volunteer has one packing time, in whole minutes below 6,000" {
  ann = one_gate + "marshal Ann\n"
  expect refusal(ann + "pack {each(0, 3)} min\nshift Gate from 09:00 until clear\npack 3 min")
    == "9: this marshal already has a packing time"
  number = each("6000", "-1", "+1", "2.5", "0:05", "5min", "9223372036854775808")
  expect refusal(ann + "pack {number} min")
    == "7: expected whole minutes, below 6000, but found \"{number}\""
}

test "a packing time has to be under a volunteer" {
  expect refusal("pack 3 min\n" + one_gate).starts_with("1: expected one of junction")
  expect refusal(one_gate + "pack 3 min\nmarshal Ann").starts_with("6: expected waves, pace, pass")
  expect refusal(one_gate + "marshal Ann\njunction Pond\npack 3 min")
    .starts_with("8: expected one of junction")
}

test "a packing time that's repeated, too long or under a route is refused" with scenarios {
  (plan_text, number) = each(
    (family + packing_dev + "  pack 3 min\n", 14),
    (family + packing_dev.replace("3 min", "6000 min"), 11),
    (family + "  pack 3 min\n" + packing_dev.replace("  pack 3 min\n", ""), 9),
  )
  run = run_tool("-", input: plan_text)
  expect run.exit_code == 2 and run.stdout == ""
  expect run.stderr.starts_with("marshal-check: line {number}: ")
}
