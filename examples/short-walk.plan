# Posts come first. Put quotes around a name that has spaces.
junction Gate
crossing "Park Road" needs 2
path Gate to "Park Road" 800 m

route Family
  waves 10:00 10:15
  pace 12:00 to 20:00 per km
  pass Gate at 0.5 km
  rest at 1.5 km for 0 to 15 min
  pass "Park Road" at 3 km

marshal Ann
  pace 10:00 per km
  pack 5 min
  shift Gate from 10 min before Family until clear of Family
  shift "Park Road" from 10:35 until clear

junior Ben
  shift "Park Road" from 10:30 until 11:30
