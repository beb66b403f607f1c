import random
import server/scenarios
import ./helpers { printed, refusal, refused }
import ./main { run_tool }
import ./parks { one_gate, walk }
import ./plan { Footpath }
import ./reader

// Every space that can be inside a line. Unicode has none after U+3000.
const spaces: List<Char> = chars_where(0x3000, c => c.is_space() and c != '\n')

// Unicode's invisible characters, leaving out the thousands of tags after U+FFFF.
const invisibles: List<Char> = chars_where(0xffff, c => unicode.is_default_ignorable(c))

const quote_marks: List<Char> = "'‘’“”".char_list()

fn chars_where(last: Int, is_wanted: fn(Char) -> Bool) -> List<Char> {
  List.filled_by(last + 1, code => u32(code)).filter_map(code => Char.of(code)).filter(is_wanted)
}

fn push_some(edit rng: random.Rng, edit text: Text, choices: [Char]) {
  for _ in 0..=rng.below(2) { text.push_char(choices[rng.below(choices.size)]) }
}

// Types the name another way, which a person would still read as the same name.
fn retyped(edit rng: random.Rng, name: Str) -> Text {
  form = if rng.below(2) == 0 { unicode.nfc(name) } else { unicode.nfd(name) }
  var text = ""
  for c in " {form} ".chars {
    if rng.below(4) == 0 { push_some(edit rng, edit text, invisibles) }
    if rng.below(8) == 0 { push_some(edit rng, edit text, quote_marks) }
    if c == ' ' {
      push_some(edit rng, edit text, spaces)
    } else {
      text.push_char(if rng.below(2) == 0 { unicode.upper_char(c) } else { c })
    }
  }

  text
}

test "a name means one thing" {
  expect refusal(one_gate + "junction gate") == `6: there's already a post named "gate"`
  expect refusal(one_gate + "route LOOP") == `6: there's already a route named "LOOP"`
  expect refusal(one_gate + `junction " "`) == `6: expected a name, but found " "`
  expect refusal(one_gate + "pass Gait at 2 km")
    == `6: no junction or crossing named "Gait" is listed above`
}

test "one person can't be listed twice by spelling their name another way" {
  again = each("ZOË HALL", "Zoe\u{308} Hall", " Zoë Hall\u{a0}", "Zoë  Hall")
  expect refusal(one_gate + "marshal \"Zoë Hall\"\nmarshal \"{again}\"")
    .starts_with("7: there's already a marshal named")
}

test "curly quotes don't join words into one name" {
  expect refusal(one_gate + "marshal “Ann Lee”")
    == `6: expected the end of the line, but found "Lee”"`
}

test "names are the same just if they read the same, however they're typed" (seed: u64) {
  var rng = random.new(seed)
  name = retyped(edit rng, "Zoë de Hall")
  same = retyped(edit rng, "Zoë de Hall")
  other = retyped(
    edit rng,
    each(
      "Zoe de Hall",
      "Zoë deHall",
      "Zoë de Hall 2",
      "Zoë de-Hall",
      "Zoë d`e Hall",
      "Zoë dʼe Hall",
      "„Zoë de Hall",
    ),
  )
  for (keyword, below) in [
    ("junction", ""),
    ("junior", ""),
    ("route", "waves 09:00\npace 9:00 to 9:00 per km\npass Gate at 1 km\n"),
  ] {
    first = "{one_gate}{keyword} \"{name}\"\n{below}"
    expect refusal("{first}{keyword} \"{same}\"\n{below}").contains("there's already a")
    expect refusal("{first}{keyword} \"{other}\"\n{below}") == "accepted"
  }

  expect reader.read("{one_gate}junction \"{name}\"\npath Gate to \"{same}\" 5 m").paths
    == [Footpath { from: 0, to: 1, length: 5 }]
}

test "a marshal whose name was pasted in again doesn't staff a crossing twice" with scenarios {
  pasted = each("Ann\u{a0}Lee", "Ann Lee\u{200b}", "\u{200e}Ann Lee")
  roster_text = """
    marshal "Ann Lee"
      shift Gate from 09:00 until clear
    marshal "{pasted}"
      shift Gate from 09:00 until clear
    marshal Bob
      shift Pond from 09:30 until clear
    """
  run = run_tool("-", input: walk.replace("junction Gate", "crossing Gate") + roster_text)
  expect run.exit_code == 2 and run.stdout == ""
  expect run.stderr.starts_with("marshal-check: line 11: there's already a marshal named")
}

test "a marshal whose apostrophe is curly the second time doesn't count twice" with scenarios {
  plan_text = """
    crossing Road needs 2
    route Long
      waves 12:00
      pace 10:00 to 20:00 per km
      pass Road at 4.000 km
    marshal O'Neill
      shift Road from 12:30 until clear
    marshal O’Neill
      shift Road from 12:30 until clear
    """
  expect run_tool("-", input: plan_text)
    == refused(`line 8: there's already a marshal named "O’Neill"`)
}

test "a post is found with any apostrophe or none, and is spelled as declared" with scenarios {
  plan_text = """
    crossing "King's Road" needs 2
    route Long
      waves 12:00
      pace 10:00 to 20:00 per km
      pass "King's Road" at 4.000 km
    marshal Ann
      shift "King’s Road" from 12:30 until clear
    marshal Anne
      shift "Kings Road" from 12:30 until clear
    """
  expected = """
    Posts in use
      Post         Time         Routes
      King's Road  12:40-13:20  Long

    Moves between posts: none

    Uncovered periods: none

    Understaffed road crossings: none

    Juniors left alone: none

    No problems found.

    """
  expect run_tool("-", input: plan_text) == printed(expected, exit_code: 0)
}
