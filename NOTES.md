# Notes

## Open questions
Where SPEC.md is silent, the program takes the answer given here.

- **Does a post need cover in the lull between two waves of one route?** Yes. A pass lasts from the
  first wave's fastest walker to the last wave's slowest. Separate passes don't fill the time
  between them.
- **How long does a marshal take to change posts?** The spec gives no travel times, so they come
  from the shortest way along the routes and any paths that the plan adds. A marshal whose pace
  isn't given is as slow as the slowest walker.
- **Who is "the last walker" at a post that's passed more than once?** The last of the day, on any
  route, unless the shift names a route with `until clear of`.
- **How many marshals does a road crossing need?** Two, unless the plan says otherwise.
- **Does a junior count as cover?** Yes, at junctions and crossings alike. Time without an adult is
  listed by itself.

## Rules that must always hold
1. No walker is ever at a post outside the times that it's said to be in use, on any pass of any
   route. Adding a wave never takes away a need for cover.
2. If walkers can be at a post with no marshal, even for a moment, that whole minute is listed. No
   other minute is.
3. A marshal who's waiting or in transit covers nothing, and nobody is counted in two places at
   once.
4. A marshal who can't reach a post in time is listed, and never as less late than they are.
5. Every minute in which a road crossing is in use with too few marshals is listed.
6. From a junior's first shift to the end of their last, every minute in which they're without an
   adult is listed, and no other. That includes packing up.
7. A plan that can't be understood is refused, and is never called covered.
8. No shift that starts more than three hours before the first wave is ever counted as cover.
9. Whatever the waves, paces and rests, a volunteer whose shift runs from before a pass until clear
   of it is on duty throughout that pass, or is listed as late.
10. A sheet's Due and Leaves enclose every instant for which that shift is counted as cover.
11. Time spent packing up is never counted as cover.
12. Nobody reaches their next post sooner than their packing time and their walk allow.
13. No plan is accepted with a wave before 05:00 and another more than six hours after it.
14. From a junior's first shift until they leave their last post, every minute is listed as alone or
    is on an adult's sheet.
15. No plan is accepted with a shift `until clear` at a post that's on no route.
16. No plan is accepted with a crossing that no route passes.
17. No plan is accepted with a rest that's further along than its route's last pass.

## Other rules
- A rest stop at the same distance as a post keeps walkers at that post.
- A marshal can leave at the very instant that the last walker does. If that's 09:20 sharp, the post
  is in use until 09:20, and a shift that ends then leaves no gap.
- A marshal can't leave at the very instant that a whole wave goes by. A wave takes no time to pass
  the start line, or any post if its route has one fixed pace, so it's given a millisecond. If the
  last wave is at 09:30, the start is in use until 09:31, and a shift that ends at 09:30 leaves a
  gap. A marshal who stays until it's clear, with no time to spare for their next post, is late by a
  minute.
- One shift can end as another begins, with no gap.
- A marshal works their shifts in order of starting time, and ties go in the order written. They're
  on time for the first, and finish each before they set off for the next.
- If two of a marshal's shifts overlap, they're late for the second, even at the same post.
- A marshal who arrives early counts only from the start of the shift.
- A marshal goes to every post on their list, even if its shift will be over or its walkers gone,
  and packs up there as usual.
- Packing starts at the exact instant when a marshal would otherwise have left, with no rounding.
- A late arrival is a problem even if somebody else covers the post.
- A crossing with nobody at it is listed as both uncovered and understaffed.
- A junior needs an adult even if another junior is there, or no walkers are. They're checked until
  they leave their last post, even if its shift is over before they get there.
- Juniors' moves are matched with adults' one at a time, from each shift to the next, even where a
  shift is over before they arrive. So an adult isn't an escort if only one of them has a shift on
  the way.
- A junior's minutes alone at one post run together if they touch, whether waiting, on duty or
  packing. Each move has its own row, so a minute can be in two. Each row counts as an unsupervised
  period.
- Juniors' rows are in order of starting minute, and then of the juniors as written. Where one
  junior's rows tie, posts come first, in the order first visited, and then moves, in the order
  made.
- An adult's table of juniors is grouped and ordered in the same way, so "first visited" is by the
  junior. If a junior has company for only part of a minute, it can be on a sheet and be listed as
  alone too.
- A junction that's on no route is shown as never in use, which isn't a problem.
- In the table of moves, times of leaving and arriving are rounded up, and spare time down.
- A post that a route lists twice at one distance has two passes there.
- A sheet gives a typed end as a clock time, so `9:30` is `09:30`. A control character in its title
  is shown as U+FFFD, as it is in any table.
- A plan is refused, at its first mistake, if it has no routes, gives two posts, routes or
  volunteers one name, or moves a marshal between posts that nothing joins. Quotes are checked
  first, so one that isn't closed is reported ahead of any other mistake. A route's rests are
  checked where the route ends, after its other lines and before anything below it, and the first
  one written is reported.
- Once the whole plan is read, its waves are checked, then its crossings, then its shifts, and then
  moves are timed. Of the crossings on no route, the first one declared is reported.
- Of the shifts, the first one written is reported, whether it starts too early, names a route or
  pass that isn't there (`pass 0` included), has a worked-out start that's out of range or isn't
  before its typed end, or is `until clear` at a post on no route. Its start is checked first.
- In names, capitals pair as in English, so Turkish İ isn't i, nor I ı.
- Only LF or CR LF ends a line. Any other line break, such as a lone CR, counts as a space, but does
  end a comment.
- Distances are whole metres below 10,000 km, a move included. Times and paces go up to 99:59, and
  rests up to 5,999 minutes. A shift's `N min` or `pass K` is a mistake in its line if it's 2^63 or
  more.
