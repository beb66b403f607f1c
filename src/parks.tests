// The parks that the tests share. Each comment says what sets one apart, so look for one that will
// do before adding another.

// The smallest sound plan. Walkers can be at Gate 09:10-09:20. What a test adds begins at line 6.
pub const one_gate = """
  junction Gate
  route Loop
    waves 09:00
    pace 10:00 to 20:00 per km
    pass Gate at 1.000 km

  """

// Two waves, which pass Gate twice. Walkers can be at Gate 09:10-09:35 and 09:50-10:55, and at Pond
// 09:30-10:15.
pub const walk = """
  junction Gate
  junction Pond
  route Loop
    waves 09:00 09:15
    pace 10:00 to 20:00 per km
    pass Gate at 1 km
    pass Pond at 3 km
    pass Gate at 5 km

  """

// A path gets a marshal from Gate to Pond long before the walkers, in 8.6 minutes at the slowest
// walker's pace. Walkers can be at Gate 09:10-09:20, and at Pond 10:00-11:00.
pub const short_hop = """
  junction Gate
  junction Pond
  path Gate to Pond 430 m
  route Long
    waves 09:00
    pace 10:00 to 20:00 per km
    pass Gate at 1.000 km
    pass Pond at 6.000 km

  """

// The last walker leaves each post on a half minute. Walkers can be at Gate 09:05-09:07:30, and at
// Pond 09:25-09:37:30.
pub const family = """
  junction Gate
  junction Pond
  path Gate to Pond 400 m
  route Family
    waves 09:00
    pace 10:00 to 15:00 per km
    pass Gate at 0.500 km
    pass Pond at 2.500 km

  """

// This ends with Ann's name, so that a test adds just her shifts, from line 10. Walkers can be at
// Gate 09:10-09:15 and 09:30-09:45, and at Pond 09:20-09:30.
pub const out_and_back = """
  junction Gate
  junction Pond
  route Long
    waves 09:00
    pace 10:00 to 15:00 per km
    pass Gate at 1 km
    pass Pond at 2 km
    pass Gate at 3 km
  marshal Ann

  """

// A whole plan with no problems. All of its shifts are tied, and are written out of order.
pub const tied_round = """
  junction Gate
  junction Pond
  path Gate to Pond 300 m
  route Long
    waves 09:00 09:10
    pace 09:30 to 14:10 per km
    pass Gate at 1.000 km
    pass Pond at 4.000 km
    pass Gate at 9.000 km
  marshal Ann
    pace 10:00 per km
    shift Gate from 5 min before Long pass 2 until clear of Long
    shift Pond from 5 min before Long until clear of Long
    shift Gate from 5 min before Long until clear of Long pass 1
  """

// A whole plan with every kind of start and end, a crossing, juniors and two problems.
pub const fun_run = """
  junction Gate
  crossing "Mill Road" needs 2
  route "Fun Run"
    waves 09:00
    pace 06:30 to 10:10 per km
    pass Gate at 1.000 km
    pass "Mill Road" at 3.000 km
    pass Gate at 8.000 km
  marshal Di
    pace 04:00 per km
    shift Gate from 10 min before "Fun Run" until clear of "Fun Run" pass 1
    shift "Mill Road" from 0 min before "Fun Run" until clear of "Fun Run"
    shift Gate from 2 min before "Fun Run" pass 2 until 10:00
    shift Gate from 10:05 until clear
  junior Cy
    pace 04:00 per km
    shift Gate from 15 min before "Fun Run" pass 1 until clear of "Fun Run" pass 1
    shift "Mill Road" from 0 min before "Fun Run" until clear
  junior Eve
  marshal Flo
    shift Gate from 10:00 until clear of "Fun Run" pass 1
  """
