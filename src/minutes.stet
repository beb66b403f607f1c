// Rounds exact times to the whole minutes that are reported.
import ./spans { Instant, Span }

pub const ms_per_minute = 60_000

// Whole minutes since midnight, from `start` up to but not including `end`.
pub data Period { start: Int, end: Int } where 0 <= start < end

pub fn round_down(time: Instant) -> Int {
  claim result * 60_000 <= time < (result + 1) * 60_000

  time.floor_div(ms_per_minute)
}

pub fn round_up(time: Instant) -> Int {
  claim (result - 1) * 60_000 < time <= result * 60_000

  time.ceil_div(ms_per_minute)
}

// Hours go on past 24 after midnight, as they do in the plan.
pub fn clock(minute: Int) -> Text { "{(minute / 60).zero_pad(2)}:{(minute % 60).zero_pad(2)}" }

// Returns the minutes that the span touches.
pub fn round_out(span: Span) -> Period {
  Period { start: round_down(span.start), end: round_up(span.end) }
}

pub fn Period.length(self) -> Int { @end - @start }

pub fn Period.span(self) -> Span {
  Span { start: @start * ms_per_minute, end: @end * ms_per_minute }
}

pub spec fn lists(periods: [Period], minute: Int) -> Bool {
  any period in periods { period.start <= minute < period.end }
}

// Whether the instant is within a period as it's printed, so that 09:10-09:20 includes 09:20 sharp.
pub spec fn encloses(periods: [Period], instant: Int) -> Bool {
  any period in periods { period.start * 60_000 <= instant <= period.end * 60_000 }
}

spec fn touches(exact: [Span], minute: Int) -> Bool {
  any span in exact {
    span.start < (minute + 1) * 60_000 and minute * 60_000 < span.end
  }
}

pub spec fn are_apart(periods: [Period]) -> Bool {
  every at in 1..periods.size { periods[at - 1].end < periods[at].start }
}

// Returns each minute that a span touches, with neighboring minutes joined into one period. The
// spans can overlap, and can be in any order.
pub fn covering(exact: [Span]) -> List<Period> {
  claim are_apart(result)
  claim result.is_empty() == every instant: Int { not spans.includes(exact, instant) }
  claim every minute: Int {
    lists(result, minute)
      == any instant in minute * 60_000..(minute + 1) * 60_000 { spans.includes(exact, instant) }
  }

  prove every span in exact { spans.includes(exact, span.start) }
  prove every minute: Int {
    every span in exact {
      if span.start < (minute + 1) * 60_000 and minute * 60_000 < span.end {
        spans.includes(exact, max(span.start, minute * 60_000))
      }
    }
  }

  var periods = List<Period>()
  in_order = exact.sorted_by(span => span.start)
  for at, span in in_order {
    // The periods so far hold just the minutes of the spans so far.
    invariant every minute: Int { lists(periods, minute) == touches(in_order[..at], minute) }
    invariant if at > 0 {
      periods[periods.size - 1].start * 60_000 <= in_order[at - 1].start
    }

    start = round_down(span.start)
    end = round_up(span.end)
    if edit periods.last() is some(last) and start <= last.end {
      last.end = max(last.end, end)
    } else {
      periods.push(Period { start, end })
    }
  }

  periods
}

// Returns the minutes in which, at some instant of `needed`, fewer than `wanted` are present.
pub fn short_of(needed: [Span], present: [Span], wanted: Int) -> List<Period> {
  claim are_apart(result)
  claim result.is_empty() == every instant: Int { not is_short(needed, present, wanted, instant) }

  // A gap is never understated.
  claim every instant: Int {
    if is_short(needed, present, wanted, instant) { lists(result, instant.floor_div(60_000)) }
  }

  // There are no false alarms.
  claim every minute: Int {
    if lists(result, minute) {
      any instant in minute * 60_000..(minute + 1) * 60_000 {
        is_short(needed, present, wanted, instant)
      }
    }
  }

  covering(spans.shortages(needed, present, wanted))
}

pub spec fn is_short(needed: [Span], present: [Span], wanted: Int, instant: Int) -> Bool {
  spans.includes(needed, instant) and spans.headcount(present, instant) < wanted
}
