import ./reader

const two_routes = """
  junction A
  junction B
  junction C
  junction D
  junction Island
  route Loop
    waves 09:00
    pace 10:00 to 20:00 per km
    pass A at 100 m
    pass B at 1000 m
    pass C at 1500 m
    pass A at 1700 m
  route Spur
    waves 09:00
    pace 10:00 to 20:00 per km
    pass D at 0 m
    pass C at 40 m

  """

test "the shortest way may go against the walkers, or change routes" {
  park = Park(reader.read(two_routes))
  expect park.distance(0, 1) == 700 and park.distance(1, 0) == 700
  expect park.distance(1, 3) == 540
  expect park.distance(4, 4) == 0
  expect park.distance(0, 4) is none
}

test "a path is taken only if it's shorter" {
  park =
    Park(reader.read(two_routes + "path B to A 0.8 km\npath Island to D 5 m\npath D to B 30 m"))
  expect park.distance(0, 1) == 270
  expect park.distance(0, 4) == 245
}
