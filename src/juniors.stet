// Finds when each junior is alone, and when each adult is their company. The rules come first, as
// spec functions, then the code that's checked against them, and then what follows for a junior.
import ./findings { Finding, lists }
import ./itinerary { Itinerary, Move }
import ./minutes { Period }
import ./plan { Plan, PostId }
import ./roster { WorkingVolunteer }
import ./spans { Span }

// The two parts of a junior's day that are listed: the time without any of the walk's adults, and
// the time with one adult, whoever else is there.
type Company = no_adult(volunteers: [WorkingVolunteer]) | adult(read WorkingVolunteer)

spec fn has_adult(volunteers: [WorkingVolunteer], post: PostId, instant: Int) -> Bool {
  any volunteer in volunteers {
    not volunteer.is_junior and volunteer.day.covers(post, instant)
  }
}

spec fn has_off_duty_adult(volunteers: [WorkingVolunteer], post: PostId, instant: Int) -> Bool {
  any volunteer in volunteers {
    not volunteer.is_junior and volunteer.day.is_off_duty_at(post, instant)
  }
}

// An adult on duty looks after any junior at the post. One who's waiting or packing only looks
// after a junior who's off duty too.
spec fn lacks_adult(
  junior: WorkingVolunteer,
  volunteers: [WorkingVolunteer],
  post: PostId,
  instant: Int,
) -> Bool {
  not has_adult(volunteers, post, instant)
    and (junior.day.covers(post, instant)
      or (junior.day.is_off_duty_at(post, instant)
        and not has_off_duty_adult(volunteers, post, instant)))
}

spec fn moves_alone(junior: WorkingVolunteer, volunteers: [WorkingVolunteer], move: Move) -> Bool {
  junior.day.makes(move)
    and not any volunteer in volunteers { not volunteer.is_junior and volunteer.day.makes(move) }
}

// Whether this adult is enough to keep the junior from being alone at the post.
spec fn has_company(
  junior: WorkingVolunteer,
  adult: WorkingVolunteer,
  post: PostId,
  instant: Int,
) -> Bool {
  (junior.day.covers(post, instant) and adult.day.covers(post, instant))
    or (junior.day.is_off_duty_at(post, instant)
      and (adult.day.covers(post, instant) or adult.day.is_off_duty_at(post, instant)))
}

// Whether the junior is at the post with this company.
spec fn is_at_post(junior: WorkingVolunteer, company: Company, post: PostId, instant: Int) -> Bool {
  match company {
    :no_adult(volunteers) => lacks_adult(junior, volunteers, post, instant)
    :adult(adult) => has_company(junior, adult, post, instant)
  }
}

// Whether the junior makes the move with this company.
spec fn is_on_move(junior: WorkingVolunteer, company: Company, move: Move) -> Bool {
  match company {
    :no_adult(volunteers) => moves_alone(junior, volunteers, move)
    :adult(adult) => junior.day.makes(move) and adult.day.makes(move)
  }
}

spec fn is_at_post_in(
  junior: WorkingVolunteer,
  company: Company,
  post: PostId,
  minute: Int,
) -> Bool {
  any instant in minute * 60_000..(minute + 1) * 60_000 {
    is_at_post(junior, company, post, instant)
  }
}

spec fn is_on_the_way_in(junior: WorkingVolunteer, company: Company, minute: Int) -> Bool {
  any move: Move {
    is_on_move(junior, company, move)
      and move.time.start < (minute + 1) * 60_000
      and minute * 60_000 < move.time.end
  }
}

// Whether the junior has this company anywhere, at some instant of the minute.
spec fn is_anywhere_in(junior: WorkingVolunteer, company: Company, minute: Int) -> Bool {
  (any post: PostId { is_at_post_in(junior, company, post, minute) })
    or is_on_the_way_in(junior, company, minute)
}

spec fn is_never_at_post(junior: WorkingVolunteer, company: Company, post: PostId) -> Bool {
  every instant: Int { not is_at_post(junior, company, post, instant) }
}

spec fn is_never_anywhere(junior: WorkingVolunteer, company: Company) -> Bool {
  (every post: PostId { is_never_at_post(junior, company, post) })
    and every move: Move { not is_on_move(junior, company, move) }
}

pub spec fn are_juniors_supervised(volunteers: [WorkingVolunteer]) -> Bool {
  every volunteer in volunteers {
    if volunteer.is_junior { is_never_anywhere(volunteer, :no_adult(volunteers)) }
  }
}

// Whether the minutes in which each junior among `people` has this company are listed under their
// name, and no others are.
spec fn lists_juniors(found: [Finding], people: [WorkingVolunteer], company: Company) -> Bool {
  every name: Text {
    every minute: Int {
      lists(found, name, minute) == any person in people {
        person.name == name and person.is_junior and is_anywhere_in(person, company, minute)
      }
    }
  }
}

// Returns the times when a junior is without an adult.
pub fn alone(plan: Plan, volunteers: [WorkingVolunteer]) -> List<Finding> {
  claim result.is_empty() == are_juniors_supervised(volunteers)
  claim lists_juniors(result, volunteers, :no_adult(volunteers))

  var found = List<Finding>()
  for at, volunteer in volunteers {
    invariant found.is_empty() == every done in volunteers[..at] {
      if done.is_junior { is_never_anywhere(done, :no_adult(volunteers)) }
    }

    if volunteer.is_junior { found.append(times(plan, volunteer, :no_adult(volunteers))) }
  }

  found
}

// Returns the times when this adult is a junior's company, whoever else is there.
pub fn accompanied(
  plan: Plan,
  volunteers: [WorkingVolunteer],
  adult: WorkingVolunteer,
) -> List<Finding> {
  claim lists_juniors(result, volunteers, :adult(adult))

  var found = List<Finding>()
  for at, volunteer in volunteers {
    invariant lists_juniors(found, volunteers[..at], :adult(adult))

    // In a large walk, most pairs never meet, and this is the quickest way to tell.
    if volunteer.is_junior and volunteer.day.shares_a_post(adult.day) {
      found.append(times(plan, volunteer, :adult(adult)))
    }
  }

  found
}

// Returns the times when the junior has this company. Both tables of juniors keep this order for
// rows that start in the same minute.
fn times(plan: Plan, junior: WorkingVolunteer, company: Company) -> List<Finding> {
  claim result.is_empty() == is_never_anywhere(junior, company)
  claim every name: Text {
    every minute: Int {
      lists(result, name, minute)
        == (junior.name == name and is_anywhere_in(junior, company, minute))
    }
  }

  times_at_posts(plan, junior, company) + times_on_the_way(plan, junior, company)
}

// The posts are in the order that the junior first visits them.
fn times_at_posts(plan: Plan, junior: WorkingVolunteer, company: Company) -> List<Finding> {
  claim result.is_empty() == every post: PostId { is_never_at_post(junior, company, post) }
  claim every finding in result { finding.subject == junior.name }
  claim every minute: Int {
    lists(result, junior.name, minute)
      == any post: PostId { is_at_post_in(junior, company, post, minute) }
  }

  var found = List<Finding>()
  posts = junior.day.posts()
  for at, post in posts {
    invariant found.is_empty()
      == every done in posts[..at] { is_never_at_post(junior, company, done) }
    invariant every finding in found { finding.subject == junior.name }
    invariant every minute: Int {
      lists(found, junior.name, minute)
        == any done in posts[..at] { is_at_post_in(junior, company, done, minute) }
    }

    found.append(periods_at(junior, company, post)
      .map(period => Finding { subject: junior.name, period, detail: plan.posts[post].name }))
  }

  found
}

// The moves are in the order that they're made.
fn times_on_the_way(plan: Plan, junior: WorkingVolunteer, company: Company) -> List<Finding> {
  claim result.is_empty() == every move: Move { not is_on_move(junior, company, move) }
  claim every finding in result { finding.subject == junior.name }
  claim every minute: Int {
    lists(result, junior.name, minute) == is_on_the_way_in(junior, company, minute)
  }

  moves_in(junior, company).map(move => Finding {
    subject: junior.name,
    period: minutes.round_out(move.time),
    detail: "{plan.posts[move.from].name} to {plan.posts[move.to].name}",
  })
}

fn periods_at(junior: WorkingVolunteer, company: Company, post: PostId) -> List<Period> {
  claim result.is_empty() == is_never_at_post(junior, company, post)
  claim every minute: Int {
    minutes.lists(result, minute) == is_at_post_in(junior, company, post, minute)
  }

  minutes.covering(match company {
    :no_adult(volunteers) => spans_alone(junior, volunteers, post)
    :adult(adult) => spans_accompanied(junior, adult, post)
  })
}

fn moves_in(junior: WorkingVolunteer, company: Company) -> List<Move> {
  claim every move: Move { result.has(move) == is_on_move(junior, company, move) }

  match company {
    :no_adult(volunteers) => {
      escorted = adults_moves(volunteers)
      junior.day.moves().filter(move => not escorted.has(move))
    }
    :adult(adult) => {
      escorted = adult.day.moves()
      junior.day.moves().filter(move => escorted.has(move))
    }
  }
}

// Returns the exact times, first those on duty and then those spent waiting or packing.
fn spans_alone(
  junior: WorkingVolunteer,
  volunteers: [WorkingVolunteer],
  post: PostId,
) -> List<Span> {
  claim every instant: Int {
    spans.includes(result, instant) == lacks_adult(junior, volunteers, post, instant)
  }

  adults = adults_on_duty(volunteers, post)
  company = adults + adults_off_duty(volunteers, post)
  spans.shortages(junior.day.duty_at(post), adults, wanted: 1)
    + spans.shortages(junior.day.off_duty_at(post), company, wanted: 1)
}

fn spans_accompanied(
  junior: WorkingVolunteer,
  adult: WorkingVolunteer,
  post: PostId,
) -> List<Span> {
  claim every instant: Int {
    spans.includes(result, instant) == has_company(junior, adult, post, instant)
  }

  duty = adult.day.duty_at(post)
  spans.common(junior.day.duty_at(post), duty)
    + spans.common(junior.day.off_duty_at(post), duty + adult.day.off_duty_at(post))
}

fn adults_on_duty(volunteers: [WorkingVolunteer], post: PostId) -> List<Span> {
  claim every instant: Int {
    spans.headcount(result, instant) == volunteers.count(
      volunteer => not volunteer.is_junior and volunteer.day.covers(post, instant)
    )
  }

  var duty = List<Span>()
  for volunteer in volunteers {
    if not volunteer.is_junior { duty.append(volunteer.day.duty_at(post)) }
  }

  duty
}

fn adults_off_duty(volunteers: [WorkingVolunteer], post: PostId) -> List<Span> {
  claim every instant: Int {
    spans.includes(result, instant) == any volunteer in volunteers {
      not volunteer.is_junior and volunteer.day.is_off_duty_at(post, instant)
    }
  }

  var off_duty = List<Span>()
  for volunteer in volunteers {
    if not volunteer.is_junior { off_duty.append(volunteer.day.off_duty_at(post)) }
  }

  off_duty
}

fn adults_moves(volunteers: [WorkingVolunteer]) -> List<Move> {
  claim every move: Move {
    result.has(move)
      == any volunteer in volunteers { not volunteer.is_junior and volunteer.day.makes(move) }
  }

  var moves = List<Move>()
  for volunteer in volunteers {
    if not volunteer.is_junior { moves.append(volunteer.day.moves()) }
  }

  moves
}

// Whether the two are at one post, or side by side between posts.
spec fn are_together(one: Itinerary, other: Itinerary, instant: Int) -> Bool {
  (any own in one.stays {
    any theirs in other.stays {
      own.booking.post == theirs.booking.post
        and max(own.arrives, theirs.arrives) <= instant < min(own.leaves, theirs.leaves)
    }
  })
    or any move: Move {
      one.makes(move) and other.makes(move) and move.time.start <= instant < move.time.end
    }
}

// Whatever a junior is doing at any instant of their day, an adult is with them, or else that
// minute is listed.
pub proof fn junior_is_listed_or_with_an_adult(
  plan: Plan,
  volunteers: [WorkingVolunteer],
  junior: WorkingVolunteer,
  instant: Int,
) {
  require volunteers.has(junior), junior.is_junior, junior.day.includes(instant)
  claim if alone(plan, volunteers) returns found {
    lists(found, junior.name, instant.floor_div(60_000)) or any adult in volunteers {
      not adult.is_junior and are_together(junior.day, adult.day, instant)
    }
  }

  itinerary.day_has_no_holes(junior.day, instant)
  if not is_anywhere_in(junior, :no_adult(volunteers), instant.floor_div(60_000)) {
    prove every post: PostId { not lacks_adult(junior, volunteers, post, instant) }
  }
}

// Each minute of a junior's day is listed as alone, or else some adult is told of it.
pub proof fn junior_is_listed_or_on_a_sheet(
  plan: Plan,
  volunteers: [WorkingVolunteer],
  junior: WorkingVolunteer,
  instant: Int,
) {
  require volunteers.has(junior), junior.is_junior, junior.day.includes(instant)

  spec minute = instant.floor_div(60_000)
  claim if alone(plan, volunteers) returns found {
    lists(found, junior.name, minute) or any adult in volunteers {
      not adult.is_junior
        and if accompanied(plan, volunteers, adult) returns told {
          lists(told, junior.name, minute)
        }
    }
  }

  itinerary.day_has_no_holes(junior.day, instant)
  if not is_anywhere_in(junior, :no_adult(volunteers), minute) {
    prove any adult in volunteers {
      not adult.is_junior and is_anywhere_in(junior, :adult(adult), minute)
    }
  }
}
