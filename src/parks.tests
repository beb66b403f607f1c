// The parks that the tests share.

// Walkers can be at Gate 09:10-09:20. What a test adds begins at line 6.
pub const one_gate = """
  junction Gate
  route Loop
    waves 09:00
    pace 10:00 to 20:00 per km
    pass Gate at 1.000 km

  """
