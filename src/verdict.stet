// Decides whether the plan has any problems.
import ./cover
import ./findings { Finding }
import ./juniors
import ./plan { Plan }
import ./roster { WorkingVolunteer }

// The verdict, in SPEC.md's terms and with no rounding.
pub spec fn is_all_well(plan: Plan, volunteers: [WorkingVolunteer]) -> Bool {
  cover.are_posts_covered(plan, volunteers)
    and cover.are_crossings_staffed(plan, volunteers)
    and juniors.are_juniors_supervised(volunteers)
    and are_all_in_time(volunteers)
}

spec fn are_all_in_time(volunteers: [WorkingVolunteer]) -> Bool {
  every volunteer in volunteers {
    every stay in volunteer.day.stays { stay.arrives <= stay.booking.due }
  }
}

// The periods that are problems, and the line that counts them along with the late arrivals.
pub data Verdict {
  uncovered: List<Finding>,
  understaffed: List<Finding>,
  alone: List<Finding>,
  last_line: Text,
  has_problems: Bool,
}

pub fn Verdict.new(plan: Plan, volunteers: [WorkingVolunteer]) -> Verdict {
  claim result.has_problems == not is_all_well(plan, volunteers)
  claim result.last_line.starts_with(
    if result.has_problems { "Problems: " } else { "No problems found." }
  )

  uncovered = findings.uncovered(plan, volunteers)
  understaffed = findings.understaffed(plan, volunteers)
  alone = juniors.alone(plan, volunteers)
  problems = [
    (uncovered.size, "uncovered period"),
    (understaffed.size, "understaffed period"),
    (alone.size, "unsupervised period"),
    (count_late(volunteers), "late arrival"),
  ].filter_map(((count, noun)) => if count > 0 { count.with_noun(noun) } else { none })

  Verdict {
    uncovered,
    understaffed,
    alone,
    last_line: summary(problems),
    has_problems: not problems.is_empty(),
  }
}

fn summary(problems: [Text]) -> Text {
  if problems.is_empty() { "No problems found.\n" } else { "Problems: {problems.join(", ")}.\n" }
}

fn count_late(volunteers: [WorkingVolunteer]) -> Int {
  claim result >= 0 and (result == 0) == are_all_in_time(volunteers)

  volunteers.sum(volunteer => volunteer.day.stays.count(stay => stay.minutes_late() is not none))
}
