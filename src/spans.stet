// Stretches of time, and the one question that every check asks of them: when are fewer people
// present than are needed?

// Milliseconds since the midnight before the walk. Metres times seconds per kilometre is a whole
// number of milliseconds, so no time is rounded until it's reported.
pub type Instant = Int

// A span includes its start and not its end, so a handover leaves no gap and counts nobody twice.
pub data Span { start: Instant, end: Instant } where 0 <= start < end

pub fn Span.overlaps(self, other: Span) -> Bool { @start < other.end and other.start < @end }

pub fn Span.overlap(self, other: Span) -> Span {
  require @overlaps(other)

  Span { start: max(@start, other.start), end: min(@end, other.end) }
}

pub spec fn includes(spans: [Span], instant: Int) -> Bool {
  any span in spans { span.start <= instant < span.end }
}

pub spec fn headcount(spans: [Span], instant: Int) -> Int {
  spans.count(span => span.start <= instant < span.end)
}

pub spec fn is_in_order(spans: [Span]) -> Bool {
  every at in 1..spans.size { spans[at - 1].end <= spans[at].start }
}

pub fn count_at(spans: [Span], instant: Instant) -> Size {
  claim result == headcount(spans, instant)

  spans.count(span => span.start <= instant < span.end)
}

// Returns the fewest spans that overlap at any instant of `within`.
pub fn lowest_count(spans: [Span], within: Span) -> Size {
  var lowest = count_at(spans, within.start)
  for span in spans {
    // The count only falls where a span ends.
    if within.start < span.end < within.end { lowest = min(lowest, count_at(spans, span.end)) }
  }

  lowest
}

// Returns the times that are in both lists, in no particular order.
pub fn common(ones: [Span], others: [Span]) -> List<Span> {
  claim every instant: Int {
    includes(result, instant) == (includes(ones, instant) and includes(others, instant))
  }

  var found = List<Span>()
  for one in ones {
    for other in others {
      if one.overlaps(other) { found.push(one.overlap(other)) }
    }
  }

  found
}

// Returns the first start or end after `now`, or `limit` if that comes sooner.
fn next_change(spans: [Span], now: Instant, limit: Instant) -> Instant {
  require now < limit
  claim now < result <= limit
  claim every span in spans {
    not now < span.start < result and not now < span.end < result
  }

  var next = limit
  for span in spans {
    if now < span.start < next { next = span.start }
    if now < span.end < next { next = span.end }
  }

  next
}

// Returns the parts of `needed` in which fewer than `wanted` of `present` overlap. The spans that
// are passed in can be in any order. A new part begins whenever anybody comes or goes.
pub fn shortages(needed: [Span], present: [Span], wanted: Int) -> List<Span> {
  claim is_in_order(result)
  claim every instant: Int {
    includes(result, instant)
      == (includes(needed, instant) and headcount(present, instant) < wanted)
  }

  last_end = needed.map(span => span.end).max() else return []
  var found = List<Span>(), now = 0
  while now < last_end {
    next = next_change(present, now, next_change(needed, now, last_end))
    if count_at(needed, now) > 0 and count_at(present, now) < wanted {
      found.push(Span { start: now, end: next })
    }

    now = next
  }

  found
}
