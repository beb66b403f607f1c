// Finds when each junior is alone, and when each adult is their company. The rules come first, as
// spec functions, then the code that's checked against them, and then what follows for a junior.
import ./findings { Finding, lists }
import ./itinerary { Itinerary, Move }
import ./minutes { Period }
import ./plan { Plan, PostId }
import ./roster { Volunteer }
import ./spans { Span }

spec fn has_adult(volunteers: [Volunteer], post: PostId, instant: Int) -> Bool {
  any volunteer in volunteers {
    not volunteer.is_junior and volunteer.day.covers(post, instant)
  }
}

spec fn has_off_duty_adult(volunteers: [Volunteer], post: PostId, instant: Int) -> Bool {
  any volunteer in volunteers {
    not volunteer.is_junior and volunteer.day.is_off_duty_at(post, instant)
  }
}

// An adult on duty looks after any junior at the post. One who's waiting or packing only looks
// after a junior who's off duty too.
spec fn lacks_adult(
  junior: Volunteer,
  volunteers: [Volunteer],
  post: PostId,
  instant: Int,
) -> Bool {
  not has_adult(volunteers, post, instant)
    and (junior.day.covers(post, instant)
      or (junior.day.is_off_duty_at(post, instant)
        and not has_off_duty_adult(volunteers, post, instant)))
}

spec fn moves_alone(junior: Volunteer, volunteers: [Volunteer], move: Move) -> Bool {
  junior.day.makes(move)
    and not any volunteer in volunteers { not volunteer.is_junior and volunteer.day.makes(move) }
}

// Whether the junior is anywhere without an adult, at some instant of the minute.
spec fn is_alone_in(junior: Volunteer, volunteers: [Volunteer], minute: Int) -> Bool {
  (any post: PostId { is_alone_at(junior, volunteers, post, minute) })
    or is_alone_on_the_way(junior, volunteers, minute)
}

spec fn is_alone_at(junior: Volunteer, volunteers: [Volunteer], post: PostId, minute: Int) -> Bool {
  any instant in minute * 60_000..(minute + 1) * 60_000 {
    lacks_adult(junior, volunteers, post, instant)
  }
}

spec fn is_alone_on_the_way(junior: Volunteer, volunteers: [Volunteer], minute: Int) -> Bool {
  any move: Move {
    moves_alone(junior, volunteers, move)
      and move.time.start < (minute + 1) * 60_000
      and minute * 60_000 < move.time.end
  }
}

spec fn is_supervised(junior: Volunteer, volunteers: [Volunteer], post: PostId) -> Bool {
  every instant: Int { not lacks_adult(junior, volunteers, post, instant) }
}

spec fn is_always_supervised(junior: Volunteer, volunteers: [Volunteer]) -> Bool {
  (every post: PostId { is_supervised(junior, volunteers, post) })
    and every move: Move { not moves_alone(junior, volunteers, move) }
}

pub spec fn are_juniors_supervised(volunteers: [Volunteer]) -> Bool {
  every volunteer in volunteers {
    if volunteer.is_junior { is_always_supervised(volunteer, volunteers) }
  }
}

// Whether this adult is enough to keep the junior from being alone at the post.
spec fn has_company(junior: Volunteer, adult: Volunteer, post: PostId, instant: Int) -> Bool {
  (junior.day.covers(post, instant) and adult.day.covers(post, instant))
    or (junior.day.is_off_duty_at(post, instant)
      and (adult.day.covers(post, instant) or adult.day.is_off_duty_at(post, instant)))
}

// Whether this adult is the junior's company anywhere, at some instant of the minute.
spec fn is_accompanied_in(junior: Volunteer, adult: Volunteer, minute: Int) -> Bool {
  (any post: PostId { is_accompanied_at(junior, adult, post, minute) })
    or is_accompanied_on_the_way(junior, adult, minute)
}

spec fn is_accompanied_at(junior: Volunteer, adult: Volunteer, post: PostId, minute: Int) -> Bool {
  any instant in minute * 60_000..(minute + 1) * 60_000 {
    has_company(junior, adult, post, instant)
  }
}

spec fn is_accompanied_on_the_way(junior: Volunteer, adult: Volunteer, minute: Int) -> Bool {
  any move: Move {
    junior.day.makes(move)
      and adult.day.makes(move)
      and move.time.start < (minute + 1) * 60_000
      and minute * 60_000 < move.time.end
  }
}

// Whether the minutes that each junior among `people` spends alone are listed under their name, and
// no others are.
spec fn lists_alone(found: [Finding], people: [Volunteer], volunteers: [Volunteer]) -> Bool {
  every name: Text {
    every minute: Int {
      lists(found, name, minute) == any person in people {
        person.name == name and person.is_junior and is_alone_in(person, volunteers, minute)
      }
    }
  }
}

pub fn alone(plan: Plan, volunteers: [Volunteer]) -> List<Finding> {
  claim result.is_empty() == are_juniors_supervised(volunteers)
  claim lists_alone(result, volunteers, volunteers)

  var found = List<Finding>()
  for at, volunteer in volunteers {
    invariant found.is_empty() == every done in volunteers[..at] {
      if done.is_junior { is_always_supervised(done, volunteers) }
    }

    if volunteer.is_junior { found.append(times_alone(plan, volunteers, volunteer)) }
  }

  found
}

fn times_alone(plan: Plan, volunteers: [Volunteer], junior: Volunteer) -> List<Finding> {
  claim result.is_empty() == is_always_supervised(junior, volunteers)
  claim every name: Text {
    every minute: Int {
      lists(result, name, minute)
        == (junior.name == name and is_alone_in(junior, volunteers, minute))
    }
  }

  // The report keeps this order for rows that start in the same minute.
  alone_at_posts(plan, volunteers, junior) + alone_on_the_way(plan, volunteers, junior)
}

fn alone_at_posts(plan: Plan, volunteers: [Volunteer], junior: Volunteer) -> List<Finding> {
  claim result.is_empty() == every post: PostId { is_supervised(junior, volunteers, post) }
  claim every finding in result { finding.subject == junior.name }
  claim every minute: Int {
    lists(result, junior.name, minute)
      == any post: PostId { is_alone_at(junior, volunteers, post, minute) }
  }

  var found = List<Finding>()
  posts = junior.day.posts()
  for at, post in posts {
    invariant found.is_empty()
      == every done in posts[..at] { is_supervised(junior, volunteers, done) }
    invariant every finding in found { finding.subject == junior.name }
    invariant every minute: Int {
      lists(found, junior.name, minute)
        == any done in posts[..at] { is_alone_at(junior, volunteers, done, minute) }
    }

    found.append(left_alone(junior, volunteers, post)
      .map(period => Finding { subject: junior.name, period, detail: plan.posts[post].name }))
  }

  found
}

fn alone_on_the_way(plan: Plan, volunteers: [Volunteer], junior: Volunteer) -> List<Finding> {
  claim result.is_empty() == every move: Move { not moves_alone(junior, volunteers, move) }
  claim every finding in result { finding.subject == junior.name }
  claim every minute: Int {
    lists(result, junior.name, minute) == is_alone_on_the_way(junior, volunteers, minute)
  }

  lone_moves(junior, volunteers).map(move => on_the_way(plan, junior, move))
}

// Returns the minutes in which, at some instant, the junior is at the post without an adult.
fn left_alone(junior: Volunteer, volunteers: [Volunteer], post: PostId) -> List<Period> {
  claim result.is_empty() == is_supervised(junior, volunteers, post)
  claim every minute: Int {
    minutes.lists(result, minute) == is_alone_at(junior, volunteers, post, minute)
  }

  minutes.covering(spans_alone(junior, volunteers, post))
}

// Returns the exact times, first those on duty and then those spent waiting or packing.
fn spans_alone(junior: Volunteer, volunteers: [Volunteer], post: PostId) -> List<Span> {
  claim every instant: Int {
    spans.includes(result, instant) == lacks_adult(junior, volunteers, post, instant)
  }

  adults = adults_on_duty(volunteers, post)
  company = adults + adults_off_duty(volunteers, post)
  spans.shortages(junior.day.duty_at(post), adults, wanted: 1)
    + spans.shortages(junior.day.off_duty_at(post), company, wanted: 1)
}

// Returns the junior's moves that no adult makes with them, in order.
fn lone_moves(junior: Volunteer, volunteers: [Volunteer]) -> List<Move> {
  claim every move: Move { result.has(move) == moves_alone(junior, volunteers, move) }

  escorted = adults_moves(volunteers)
  junior.day.moves().filter(move => not escorted.has(move))
}

fn adults_on_duty(volunteers: [Volunteer], post: PostId) -> List<Span> {
  claim every instant: Int {
    spans.headcount(result, instant) == volunteers.count(
      volunteer => not volunteer.is_junior and volunteer.day.covers(post, instant)
    )
  }

  var duty = List<Span>()
  for volunteer in volunteers {
    if not volunteer.is_junior { duty.append(volunteer.day.duty_at(post)) }
  }

  duty
}

fn adults_off_duty(volunteers: [Volunteer], post: PostId) -> List<Span> {
  claim every instant: Int {
    spans.includes(result, instant) == any volunteer in volunteers {
      not volunteer.is_junior and volunteer.day.is_off_duty_at(post, instant)
    }
  }

  var off_duty = List<Span>()
  for volunteer in volunteers {
    if not volunteer.is_junior { off_duty.append(volunteer.day.off_duty_at(post)) }
  }

  off_duty
}

fn adults_moves(volunteers: [Volunteer]) -> List<Move> {
  claim every move: Move {
    result.has(move)
      == any volunteer in volunteers { not volunteer.is_junior and volunteer.day.makes(move) }
  }

  var moves = List<Move>()
  for volunteer in volunteers {
    if not volunteer.is_junior { moves.append(volunteer.day.moves()) }
  }

  moves
}

// Whether the minutes that each junior among `people` spends in the adult's company are listed
// under their name, and no others are.
spec fn lists_accompanied(found: [Finding], people: [Volunteer], adult: Volunteer) -> Bool {
  every name: Text {
    every minute: Int {
      lists(found, name, minute) == any person in people {
        person.name == name and person.is_junior and is_accompanied_in(person, adult, minute)
      }
    }
  }
}

// Returns the times when this adult is a junior's company, whoever else is there.
pub fn accompanied(plan: Plan, volunteers: [Volunteer], adult: Volunteer) -> List<Finding> {
  claim lists_accompanied(result, volunteers, adult)

  var found = List<Finding>()
  for at, volunteer in volunteers {
    invariant lists_accompanied(found, volunteers[..at], adult)

    // In a large walk, most pairs never meet, and this is the quickest way to tell.
    if volunteer.is_junior and volunteer.day.shares_a_post(adult.day) {
      found.append(times_accompanied(plan, volunteer, adult))
    }
  }

  found
}

fn times_accompanied(plan: Plan, junior: Volunteer, adult: Volunteer) -> List<Finding> {
  claim every name: Text {
    every minute: Int {
      lists(result, name, minute)
        == (junior.name == name and is_accompanied_in(junior, adult, minute))
    }
  }

  // These are in the same order as a junior's times alone.
  accompanied_at_posts(plan, junior, adult) + accompanied_on_the_way(plan, junior, adult)
}

fn accompanied_at_posts(plan: Plan, junior: Volunteer, adult: Volunteer) -> List<Finding> {
  claim every finding in result { finding.subject == junior.name }
  claim every minute: Int {
    lists(result, junior.name, minute)
      == any post: PostId { is_accompanied_at(junior, adult, post, minute) }
  }

  var found = List<Finding>()
  posts = junior.day.posts()
  for at, post in posts {
    invariant every minute: Int {
      lists(found, junior.name, minute)
        == any done in posts[..at] { is_accompanied_at(junior, adult, done, minute) }
    }

    found.append(in_company(junior, adult, post)
      .map(period => Finding { subject: junior.name, period, detail: plan.posts[post].name }))
  }

  found
}

fn accompanied_on_the_way(plan: Plan, junior: Volunteer, adult: Volunteer) -> List<Finding> {
  claim every finding in result { finding.subject == junior.name }
  claim every minute: Int {
    lists(result, junior.name, minute) == is_accompanied_on_the_way(junior, adult, minute)
  }

  shared_moves(junior, adult).map(move => on_the_way(plan, junior, move))
}

// Returns the minutes in which, at some instant, this adult is the junior's company at the post.
fn in_company(junior: Volunteer, adult: Volunteer, post: PostId) -> List<Period> {
  claim every minute: Int {
    minutes.lists(result, minute) == is_accompanied_at(junior, adult, post, minute)
  }

  minutes.covering(spans_accompanied(junior, adult, post))
}

fn spans_accompanied(junior: Volunteer, adult: Volunteer, post: PostId) -> List<Span> {
  claim every instant: Int {
    spans.includes(result, instant) == has_company(junior, adult, post, instant)
  }

  duty = adult.day.duty_at(post)
  spans.common(junior.day.duty_at(post), duty)
    + spans.common(junior.day.off_duty_at(post), duty + adult.day.off_duty_at(post))
}

// Returns the junior's moves that this adult makes with them, in order.
fn shared_moves(junior: Volunteer, adult: Volunteer) -> List<Move> {
  claim every move: Move {
    result.has(move) == (junior.day.makes(move) and adult.day.makes(move))
  }

  escorted = adult.day.moves()
  junior.day.moves().filter(move => escorted.has(move))
}

fn on_the_way(plan: Plan, junior: Volunteer, move: Move) -> Finding {
  Finding {
    subject: junior.name,
    period: minutes.round_out(move.time),
    detail: "{plan.posts[move.from].name} to {plan.posts[move.to].name}",
  }
}

// Whether the two are at one post, or side by side between posts.
spec fn are_together(one: Itinerary, other: Itinerary, instant: Int) -> Bool {
  (any own in one.stays {
    any theirs in other.stays {
      own.booking.post == theirs.booking.post
        and max(own.arrives, theirs.arrives) <= instant < min(own.leaves, theirs.leaves)
    }
  })
    or any move: Move {
      one.makes(move) and other.makes(move) and move.time.start <= instant < move.time.end
    }
}

// Whatever a junior is doing at any instant of their day, an adult is with them, or else that
// minute is listed.
pub proof fn no_junior_is_missed(
  plan: Plan,
  volunteers: [Volunteer],
  junior: Volunteer,
  instant: Int,
) {
  require volunteers.has(junior), junior.is_junior, junior.day.includes(instant)
  claim if alone(plan, volunteers) returns found {
    lists(found, junior.name, instant.floor_div(60_000)) or any adult in volunteers {
      not adult.is_junior and are_together(junior.day, adult.day, instant)
    }
  }

  itinerary.day_has_no_holes(junior.day, instant)
  if not is_alone_in(junior, volunteers, instant.floor_div(60_000)) {
    prove every post: PostId { not lacks_adult(junior, volunteers, post, instant) }
  }
}

// Each minute of a junior's day is listed as alone, or else some adult is told of it.
pub proof fn no_junior_is_forgotten(
  plan: Plan,
  volunteers: [Volunteer],
  junior: Volunteer,
  instant: Int,
) {
  require volunteers.has(junior), junior.is_junior, junior.day.includes(instant)

  spec minute = instant.floor_div(60_000)
  claim if alone(plan, volunteers) returns found {
    lists(found, junior.name, minute) or any adult in volunteers {
      not adult.is_junior
        and if accompanied(plan, volunteers, adult) returns told {
          lists(told, junior.name, minute)
        }
    }
  }

  itinerary.day_has_no_holes(junior.day, instant)
  if not is_alone_in(junior, volunteers, minute) {
    prove any adult in volunteers {
      not adult.is_junior and is_accompanied_in(junior, adult, minute)
    }
  }
}
