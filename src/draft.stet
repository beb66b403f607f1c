// The roster as it's written. Routes may follow it in the plan, so its shifts can only be settled
// once the whole plan has been read.
import ./line { Mistake }
import ./plan { Marshal, Minutes, Pace, PostId, Route, Shift, Until, is_too_early }

const max_minutes_before_first_wave = 180

pub data DraftShift { line: Int, post: PostId, from: Minutes, until: Until }
pub data DraftMarshal { name: Text, is_junior: Bool, pace: Pace?, shifts: List<DraftShift> }

// The plan's routes, by the keys of their names.
pub type Routes = Map<Text, Route>

// Fails at the first shift written that doesn't fit the routes.
pub fn settle(routes: Routes, drafts: [DraftMarshal]) -> List<Marshal> {
  claim succeeds == every marshal in drafts {
    every shift in marshal.shifts { not is_too_early(routes.values(), shift.from * 60_000) }
  }

  first_wave = routes.values().flat_map(route => route.waves).min() else panic("a plan has a wave")
  var marshals = List<Marshal>()
  for draft in drafts {
    var shifts = List<Shift>()
    for shift in draft.shifts { shifts.push(shift.settle(first_wave)) }
    marshals.push(Marshal {
      name: draft.name,
      is_junior: draft.is_junior,
      pace: draft.pace,
      shifts,
    })
  }

  marshals
}

fn DraftShift.settle(self, first_wave: Minutes) -> Shift {
  // A shift from 1:15 that was meant for after lunch would count as cover all morning.
  if first_wave - @from > max_minutes_before_first_wave {
    fail @mistake(
      "this shift starts more than three hours before the first wave "
        + "(times are on the 24-hour clock, so write 1:15 pm as 13:15)"
    )
  }

  Shift { line: @line, post: @post, start: @from, until: @until }
}

fn DraftShift.mistake(self, message: Str) -> Mistake { Mistake { line: @line, message } }
