# Notes

## Rules that must always hold
1. No walker is ever at a post outside the times that it's said to be in use, on any pass of any
   route. Adding a wave never takes away a need for cover.
2. If walkers can be at a post with no marshal, or at a road crossing with too few, even for a
   moment, that whole minute is listed. No other minute is.
3. A marshal who's waiting, packing up or in transit covers nothing, and nobody is counted in two
   places at once.
4. Nobody reaches their next post sooner than their packing time and their walk allow. Whoever can't
   reach it in time is listed, and never as less late than they are.
5. From a junior's first shift until they leave their last post, every minute in which they're
   without an adult is listed as alone, and no other. Each of the rest is on an adult's sheet.
6. Whatever the waves, paces and rests, a volunteer whose shift runs from before a pass until clear
   of it is on duty throughout that pass, or is listed as late.
7. A sheet's Due and Leaves enclose every instant for which that shift is counted as cover.
8. A plan is refused, and is never called covered, if it can't be understood or has any of these:
   - a wave before 05:00, and another more than six hours after it
   - a shift that starts more than three hours before the first wave
   - a shift `until clear` at a post that's on no route
   - a crossing that no route passes
   - a rest that's further along than its route's last pass

## Other rules

### Walkers and cover
- A pass lasts from the first wave's fastest walker to the last wave's slowest, so a post needs
  cover in the lull between two waves. Separate passes don't fill the time between them.
- A rest stop at the same distance as a post keeps walkers at that post.
- A post that a route lists twice at one distance has two passes there.
- A marshal can leave at the very instant that the last walker does, or that another's shift begins.
  If the last walker leaves at 09:20 sharp, the post is in use until 09:20, and a shift that ends
  then leaves no gap.
- A marshal can't leave at the very instant that a whole wave goes by. A wave takes no time to pass
  the start line, or any post if its route has one fixed pace, so it's given a millisecond. If the
  last wave is at 09:30, the start is in use until 09:31, and a shift that ends at 09:30 leaves a
  gap. A marshal who stays until it's clear, with no time to spare for their next post, is late by a
  minute.
- A crossing with nobody at it is listed as both uncovered and understaffed.

### Shifts and moves
- A marshal works their shifts in order of starting time, and ties go in the order written. They're
  on time for the first, and finish each before they set off for the next. So if two overlap,
  they're late for the second, even at the same post.
- A marshal goes to every post on their list and packs up there, even if its shift will be over or
  its walkers gone.
- A late arrival is a problem even if somebody else covers the post.
- Packing starts at the exact instant when a marshal would otherwise have left. In the table of
  moves, times of leaving and arriving are then rounded up, and spare time down.
- A sheet gives a typed end as a clock time, so `9:30` is `09:30`.

### Juniors
- A junior counts as cover, at junctions and crossings alike.
- A junior needs an adult even if another junior is there, no walkers are, or the shift is over
  before they arrive.
- Juniors' moves are matched with adults' one at a time, from each shift to the next, even where a
  shift is over before they arrive. So an adult isn't an escort if only one of them has a shift on
  the way.
- A junior's minutes alone at one post run together if they touch, whether waiting, on duty or
  packing. Each move has its own row, so a minute can be in two. Each row counts as an unsupervised
  period.
- Juniors' rows are in order of starting minute, and then of the juniors as written. Where one
  junior's rows tie, posts come first, in the order that the junior first visits them, and then
  moves, in the order made.
- If a junior has company for only part of a minute, it can be on a sheet and be listed as alone
  too.

### Reading a plan
- Only one mistake is reported, which is the first in this order:
  1. A quote that isn't closed, anywhere in the plan.
  2. The lines, from the top. This includes giving two posts, routes or volunteers one name, and a
     typed end that isn't after a typed start. A route's rests are checked in the order written,
     after its other lines and before anything below it.
  3. Having no routes.
  4. A wave on the wrong clock.
  5. The crossings on no route, in the order declared.
  6. The shifts, in the order written, and each one's start before its end. A shift may start too
     early, name a route or pass that isn't there (`pass 0` included), have a worked-out start
     that's out of range or isn't before its typed end, or be `until clear` at a post on no route.
  7. A move between posts that nothing joins, or that are too far apart.
- In names, capitals pair as in English, so Turkish İ isn't i, nor I ı. A control character in a
  name is shown as U+FFFD, in a table or in a sheet's title.
- Only LF or CR LF ends a line. Any other line break, such as a lone CR, counts as a space, but does
  end a comment.
- Distances are whole metres below 10,000 km, a move included. Times and paces go up to 99:59, and
  rests up to 5,999 minutes. A shift's `N min` or `pass K` is a mistake in its line if it's 2^63 or
  more.
