# Three walks around one park. The roster has some mistakes in it.

junction Start
junction Bandstand
junction Boathouse
junction "Oak Fork"
crossing "Park Road" needs 2
path Bandstand to "Oak Fork" 400 m

route Challenge
  waves 09:00 09:10
  pace 9:00 to 14:00 per km
  pass Start at 0 km
  pass Bandstand at 0.8 km
  pass "Park Road" at 2.1 km
  pass "Oak Fork" at 4.5 km
  rest at 4.5 km for 0 to 10 min
  pass "Park Road" at 7.9 km
  pass Boathouse at 9.2 km
  pass Start at 10 km

route Classic
  waves 09:20 09:30
  pace 10:00 to 16:00 per km
  pass Start at 0 km
  pass Bandstand at 0.8 km
  pass "Oak Fork" at 2.6 km
  pass Boathouse at 4.2 km
  pass Start at 5 km

route Family
  waves 09:45
  pace 12:00 to 22:30 per km
  pass Start at 0 km
  pass Bandstand at 0.8 km
  pass Boathouse at 1.7 km
  rest at 1.7 km for 5 to 20 min
  pass Start at 2.5 km

marshal "Ann O'Neill"
  shift Start from 08:45 until clear

marshal Bilal
  pace 11:00 per km
  shift Bandstand from 09:00 until clear
  shift Boathouse from 10:00 until clear

marshal Carmen
  shift "Park Road" from 09:15 until clear

marshal Dev
  pace 4:00 per km  # by bicycle
  shift "Park Road" from 09:15 until 09:40
  shift "Oak Fork" from 09:45 until 10:15
  shift "Park Road" from 10:30 until clear

junior Ellie
  shift "Oak Fork" from 09:40 until clear
