#!/bin/sh
# Runs a walk that's far larger than any park's: 200 posts and 2,000 marshals, who each report to
# the first post at dawn and then take an hour at their own. One of them comes seven minutes late.
set -eu

awk 'BEGIN {
  for (post = 0; post < 200; post++) print "junction P" post
  for (route = 0; route < 3; route++) {
    print "route R" route
    print "waves 09:00 11:00"
    print "pace 9:07 to 20:11 per km"
    for (post = 0; post < 200; post++) print "pass P" post " at " post * 25 " m"
  }

  for (post = 0; post < 200; post++) {
    for (hour = 8; hour < 18; hour++) {
      start = (post == 150 && hour == 10) ? ":07" : ":00"
      print "marshal M" post "-" hour
      print "shift P0 from 06:00 until 06:15"
      print "shift P" post " from " hour start " until " hour + 1 ":00"
    }
  }
}' > plan

code=0
"$PROGRAM" plan > out || code=$?
test "$code" = 1
grep -qF 'P150  10:00-10:07  7 min   R0, R1, R2' out
test "$(tail -n 1 out)" = 'Problems: 1 uncovered period.'

# The sheets for the same walk, with the dawn starts tied to it, and one more marshal for the gap.
sed 's/^shift P0 from 06:00 until 06:15$/shift P0 from 180 min before R2 until 06:15/' plan > tied
printf 'marshal Last\nshift P150 from 0 min before R1 until clear of R1\n' >> tied
"$PROGRAM" --sheets tied > out
test "$(grep -c '^  P0  *-  *06:00  -  .* 06:15  *06:15$' out)" = 2000
grep -qF 'P150  -         09:34  -       clear of R1  12:16' out
test "$(tail -n 1 out)" = 'No problems found.'

# Everyone takes as long to pack up as a plan allows, so nobody gets to their own post in time. The
# ten who stay at P0 only pack up once.
awk '{ print } /^marshal / { print "pack 5999 min" }' plan > packed
code=0
"$PROGRAM" --sheets packed > out || code=$?
test "$code" = 1
test "$(grep -c '^  P0  *-  *06:00  -  .* 06:15  *106:14$' out)" = 1990
test "$(tail -n 1 out)" = 'Problems: 199 uncovered periods, 1,990 late arrivals.'

# The same 2,000 with every other one a junior. They all meet at dawn, so each of the 1,000 adults
# is told of all 1,000 juniors.
awk '/^marshal / && ++count % 2 == 0 { $1 = "junior" } { print }' plan > mixed
code=0
"$PROGRAM" --sheets mixed > out || code=$?
test "$code" = 1
test "$(grep -c "^Don't leave these juniors without an adult$" out)" = 1000
test "$(grep -c '^  M[0-9-]*  *06:00-.* P0$' out)" = 1000000
