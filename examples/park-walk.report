Posts in use
  Post       Time         Routes
  Start      09:00-09:11  Challenge
  Start      09:20-09:31  Classic
  Start      09:45-09:46  Family
  Start      10:10-11:40  Challenge, Classic, Family
  Bandstand  09:07-09:22  Challenge
  Bandstand  09:28-09:43  Classic
  Bandstand  09:54-10:03  Family
  Boathouse  10:02-11:29  Challenge, Classic, Family
  Oak Fork   09:40-10:23  Challenge, Classic
  Park Road  09:18-09:40  Challenge
  Park Road  10:11-11:11  Challenge

Moves between posts
  Marshal  From       To         Distance  Leaves  Arrives  Due    Margin
  Bilal    Bandstand  Boathouse  900 m     10:03   10:13    10:00  LATE by 13 min
  Dev      Park Road  Oak Fork   1700 m    09:40   09:47    09:45  LATE by 2 min
  Dev      Oak Fork   Park Road  1700 m    10:15   10:22    10:30  8 min spare

Uncovered periods
  Post       Time         Length  Routes
  Boathouse  10:02-10:13  11 min  Classic, Family

Understaffed road crossings
  Crossing   Time         Length  Marshals
  Park Road  10:11-10:30  19 min  as few as 1 of 2

Juniors left alone
  Junior  Time         Length  Post
  Ellie   09:40-09:47  7 min   Oak Fork
  Ellie   10:15-10:23  8 min   Oak Fork

Problems: 1 uncovered period, 1 understaffed period, 2 unsupervised periods, 2 late arrivals.
