// Follows one marshal through the day, from each post to the next.
import ./minutes { ms_per_minute }
import ./plan { Metres, Minutes, Pace, PostId, Until }
import ./spans { Instant, Span }

// A shift, once its end and the distance from the shift before it have been worked out. `until` is
// its end as planned, and `released` is the instant when that comes. `until` is behind a pointer to
// keep stays small, since every one of them is scanned for every post.
pub data Booking {
  post: PostId,
  due: Instant,
  until: Frozen<Until>,
  released: Instant,
  distance: Metres,
} where due >= 0

// What comes of a booking. A marshal who's early waits until they're due, and one who's too late
// for all of it finishes as they arrive. From then until they leave, they're packing up.
pub data Stay { booking: Booking, arrives: Instant, finishes: Instant, leaves: Instant }
  where finishes <= leaves

// The way from one stay to the next, if it takes any time.
pub data Move { from: PostId, to: PostId, time: Span }

pub type Itinerary { pub readonly stays: List<Stay> }
  // Nobody is late for their first shift.
  claim @stays.size == 0 or @stays[0].arrives == @stays[0].booking.due
  // Nobody is in two places at once.
  claim every later, stay in @stays {
    max(stay.arrives, stay.booking.due) <= stay.finishes <= stay.leaves
      and every earlier in 0..later { @stays[earlier].leaves <= stay.arrives }
  }

// Whether each move takes just as long as it does at this pace, and each shift is seen to its end.
pub spec fn Itinerary.is_walked_at(self, pace: Pace) -> Bool {
  every at, stay in @stays {
    stay.finishes == max(stay.arrives, max(stay.booking.due, stay.booking.released))
      and stay.arrives
        == if at == 0 {
          stay.booking.due
        } else {
          @stays[at - 1].leaves + stay.booking.distance * pace
        }
  }
}

// Whether each post is left just this long after a shift, unless the next one is there too.
pub spec fn Itinerary.is_packed_in(self, pack: Minutes) -> Bool {
  every at, stay in @stays { stay.is_packed_in(pack, @stays.get(at + 1)?.booking.post) }
}

spec fn Stay.is_packed_in(self, pack: Minutes, next_post: PostId?) -> Bool {
  @leaves == @finishes + if next_post == @booking.post { 0 } else { pack * 60_000 }
}

// The bookings are taken in order. A marshal is on time for the first, and never leaves one early
// to make the next.
pub fn Itinerary.new(bookings: [Booking], pace: Pace, pack: Minutes) -> Itinerary {
  claim result.stays.map(stay => stay.booking) == bookings
  claim result.is_walked_at(pace)
  claim result.is_packed_in(pack)

  var stays = List<Stay>()
  for at, booking in bookings {
    invariant every done, stay in stays { stay.is_packed_in(pack, bookings.get(done + 1)?.post) }

    arrives = if stays.last() is some(last) {
      last.leaves + booking.distance * pace
    } else {
      booking.due
    }

    finishes = max(arrives, max(booking.due, booking.released))
    stays_on = bookings.get(at + 1) is some(next) and next.post == booking.post
    leaves = if stays_on { finishes } else { finishes + pack * ms_per_minute }
    stays.push(Stay { booking, arrives, finishes, leaves })
  }

  Itinerary { stays }
}

// Returns the minutes by which the marshal is late, rounded up, or none if they're in time.
pub fn Stay.minutes_late(self) -> Int? {
  claim (result is none) == (@arrives <= @booking.due)
  claim if result is some(late) {
    (late - 1) * 60_000 < @arrives - @booking.due <= late * 60_000
  }

  if @arrives > @booking.due { minutes.round_up(@arrives - @booking.due) } else { none }
}

pub spec fn Stay.covers(self, post: PostId, instant: Int) -> Bool {
  @booking.post == post and @arrives <= instant and @booking.due <= instant < @finishes
}

pub spec fn Itinerary.covers(self, post: PostId, instant: Int) -> Bool {
  any stay in @stays { stay.covers(post, instant) }
}

// Returns the times when the marshal is on duty at a post.
pub fn Itinerary.duty_at(self, post: PostId) -> List<Span> {
  claim every instant: Int {
    spans.headcount(result, instant) == Int(@covers(post, instant))
  }

  var duty = List<Span>()
  for stay in @stays {
    start = max(stay.arrives, stay.booking.due)
    if stay.booking.post == post and start < stay.finishes {
      duty.push(Span { start, end: stay.finishes })
    }
  }

  duty
}

pub spec fn Itinerary.waits(self, post: PostId, instant: Int) -> Bool {
  any stay in @stays {
    stay.booking.post == post and stay.arrives <= instant < stay.booking.due
  }
}

pub spec fn Itinerary.packs(self, post: PostId, instant: Int) -> Bool {
  any stay in @stays {
    stay.booking.post == post and stay.finishes <= instant < stay.leaves
  }
}

pub spec fn Itinerary.is_off_duty_at(self, post: PostId, instant: Int) -> Bool {
  @waits(post, instant) or @packs(post, instant)
}

// Returns the times when the marshal is at a post, waiting for a shift or packing up after one.
pub fn Itinerary.off_duty_at(self, post: PostId) -> List<Span> {
  claim every instant: Int {
    spans.includes(result, instant) == @is_off_duty_at(post, instant)
  }

  var off_duty = List<Span>()
  for stay in @stays {
    if stay.booking.post != post { continue }
    if stay.arrives < stay.booking.due {
      off_duty.push(Span { start: stay.arrives, end: stay.booking.due })
    }

    if stay.finishes < stay.leaves {
      off_duty.push(Span { start: stay.finishes, end: stay.leaves })
    }
  }

  off_duty
}

pub spec fn Itinerary.makes(self, move: Move) -> Bool {
  any next in 1..@stays.size {
    move.from == @stays[next - 1].booking.post
      and move.to == @stays[next].booking.post
      and move.time.start == @stays[next - 1].leaves
      and move.time.end == @stays[next].arrives
  }
}

// Returns the moves in the order that they're made.
pub fn Itinerary.moves(self) -> List<Move> {
  claim every move: Move { result.has(move) == @makes(move) }

  var moves = List<Move>()
  for next in 1..@stays.size {
    (from, to) = (@stays[next - 1], @stays[next])
    if from.leaves < to.arrives {
      time = Span { start: from.leaves, end: to.arrives }
      moves.push(Move { from: from.booking.post, to: to.booking.post, time })
    }
  }

  moves
}

// Returns each post once, in the order first visited.
pub fn Itinerary.posts(self) -> List<PostId> {
  Set.of(@stays.map(stay => stay.booking.post)).keys()
}

pub fn Itinerary.visits(self, post: PostId) -> Bool {
  @stays.any(stay => stay.booking.post == post)
}

pub fn Itinerary.shares_a_post(self, other: Itinerary) -> Bool {
  @stays.any(own => other.visits(own.booking.post))
}

// Whether the instant is between the start of the first shift and leaving the last post.
pub spec fn Itinerary.includes(self, instant: Int) -> Bool {
  @stays.size > 0 and @stays[0].booking.due <= instant < @stays[@stays.size - 1].leaves
}

// A marshal is on duty, waiting, packing or moving for the whole of their day, and at no other
// time.
pub proof fn day_has_no_holes(day: Itinerary, instant: Int) {
  claim day.includes(instant)
    == ((any post: PostId {
      day.covers(post, instant) or day.is_off_duty_at(post, instant)
    })
      or any move: Move {
        day.makes(move) and move.time.start <= instant < move.time.end
      })

  if day.includes(instant) {
    spec at = day.stays.find_where(stay => instant < stay.leaves) else 0
    spec stay = day.stays[at]
    if instant < stay.arrives {
      spec from = day.stays[at - 1]
      spec time = Span { start: from.leaves, end: stay.arrives }
      prove day.makes(Move { from: from.booking.post, to: stay.booking.post, time })
    }
  }
}

pub proof fn waiting_covers_nothing(day: Itinerary, here: PostId, post: PostId, instant: Int) {
  require day.waits(here, instant)
  claim not day.covers(post, instant)
}

pub proof fn packing_covers_nothing(day: Itinerary, here: PostId, post: PostId, instant: Int) {
  require day.packs(here, instant)
  claim not day.covers(post, instant)
}

pub proof fn transit_covers_nothing(day: Itinerary, move: Int, post: PostId, instant: Int) {
  require 1 <= move < day.stays.size
  require day.stays[move - 1].leaves <= instant < day.stays[move].arrives
  claim not day.covers(post, instant)
}

pub proof fn nobody_covers_two_posts(day: Itinerary, one: PostId, other: PostId, instant: Int) {
  require one != other
  claim not (day.covers(one, instant) and day.covers(other, instant))
}
