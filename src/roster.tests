import ./line { Mistake }
import ./reader

// The last walker leaves Gate at 09:20, and again at 10:40, and leaves Pond at 10:00.
const walk = """
  junction Gate
  junction Pond
  junction Shed
  route Loop
    waves 09:00
    pace 10:00 to 20:00 per km
    pass Gate at 1 km
    pass Pond at 3 km
    pass Gate at 5 km
  route Run
    waves 09:00
    pace 4:00 to 6:00 per km
    pass Gate at 1 km
  marshal Ann

  """

// Returns Ann's minutes on duty at a post, counted from 09:00.
fn duty(shifts: Str, post: PostId) -> List<(Int, Int)> {
  on_duty(follow(reader.read(walk + shifts)), post)
    .map(span => (span.start / 60_000 - 540, span.end / 60_000 - 540))
}

test "a post is clear after its last pass" {
  expect duty("shift Gate from 09:00 until clear", 0) == [(0, 100)]
  expect duty("shift Gate from 11:00 until clear", 0) == []
  expect duty("shift Shed from 09:00 until clear", 2) fails Mistake { line: some(15), .. }
}

test "a shift until clear of a route waits for that pass alone, which is its last unless named" {
  expect duty("shift Gate from 09:00 until clear of Loop" + each("", " pass 2"), 0) == [(0, 100)]
  expect duty("shift Gate from 09:00 until clear of Loop pass 1", 0) == [(0, 20)]
  expect duty("shift Gate from 09:00 until clear of Run", 0) == [(0, 6)]
}

test "a marshal still goes to a pass that's over, and covers nothing" {
  shifts = "shift Gate from 10:00 until clear of Run\nshift Pond from 10:01 until 11:00"
  expect duty(shifts, 0) == [] and duty(shifts, 1) == [(100, 120)]
}

test "a marshal is as slow as the slowest walker, unless they have a pace" {
  shifts = "shift Pond from 09:00 until clear\nshift Gate from 09:50 until 11:00\n"
  expect duty(shifts, 0) == [(100, 120)]
  expect duty(shifts + "pace 5:00 per km", 0) == [(70, 120)]
}

test "shifts are worked in order of their start" {
  shifts = "shift Gate from 10:10 until 11:00\nshift Pond from 09:00 until 09:40"
  expect duty(shifts, 1) == [(0, 40)] and duty(shifts, 0) == [(80, 120)]
}

test "shifts that start together are worked in the order written" {
  gate = "shift Gate from 09:00 until 09:50\n"
  pond = "shift Pond from 09:00 until 09:05\n"
  expect duty(gate + pond, 0) == [(0, 50)] and duty(gate + pond, 1) == []
  expect duty(pond + gate, 0) == [(45, 50)] and duty(pond + gate, 1) == [(0, 5)]
}

test "a move that can't be timed isn't guessed at" {
  shifts = "shift Gate from 09:00 until 10:00\nshift Shed from 11:00 until 12:00\n"
  expect duty(shifts, 0) fails BadMove {
    volunteer: "Ann",
    from: "Gate",
    to: "Shed",
    reason: :no_way,
  }

  expect duty(shifts + "path Pond to Shed 9999 km", 0) fails BadMove { reason: :too_far, .. }
}
