// Decides whether the plan has any problems.
import ./cover
import ./juniors
import ./plan { Plan }
import ./roster { WorkingVolunteer }

// The verdict, in SPEC.md's terms and with no rounding.
pub spec fn is_all_well(plan: Plan, volunteers: [WorkingVolunteer]) -> Bool {
  cover.are_posts_covered(plan, volunteers)
    and cover.are_crossings_staffed(plan, volunteers)
    and juniors.are_juniors_supervised(volunteers)
    and are_all_in_time(volunteers)
}

spec fn are_all_in_time(volunteers: [WorkingVolunteer]) -> Bool {
  every volunteer in volunteers {
    every stay in volunteer.day.stays { stay.arrives <= stay.booking.due }
  }
}

pub fn count_late(volunteers: [WorkingVolunteer]) -> Int {
  claim result >= 0 and (result == 0) == are_all_in_time(volunteers)

  volunteers.sum(volunteer => volunteer.day.stays.count(stay => stay.minutes_late() is not none))
}
