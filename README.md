# Route Marshal Cover Checker

This command checks the marshal roster of a charity walk. You give it a plan of the routes and the
volunteers' shifts. It works out when walkers can be at each post, and lists the minutes when a post
is unattended, a road crossing has too few marshals or a junior is left alone. It also says whether
each volunteer can reach their next post in time, and can print a sheet for each of them.

Its main checks are [proved](#whats-proved) for every plan. How it reads a plan's words and how it
lays out its pages are [only tested](#whats-only-tested).

## A first plan
This plan is in [examples/short-walk.plan](examples/short-walk.plan). Ann sees the walkers through
Gate, packs up, and then joins Ben, who is a junior, at the road crossing.

    # Posts come first. Put quotes around a name that has spaces.
    junction Gate
    crossing "Park Road" needs 2
    path Gate to "Park Road" 800 m

    route Family
      waves 10:00 10:15
      pace 12:00 to 20:00 per km
      pass Gate at 0.5 km
      rest at 1.5 km for 0 to 15 min
      pass "Park Road" at 3 km

    marshal Ann
      pace 10:00 per km
      pack 5 min
      shift Gate from 10 min before Family until clear of Family
      shift "Park Road" from 10:35 until clear

    junior Ben
      shift "Park Road" from 10:30 until 11:30

Build the program, and give it the plan.

    stet build -o marshal-check
    ./marshal-check examples/short-walk.plan

It prints this report.

    Posts in use
      Post       Time         Routes
      Gate       10:06-10:25  Family
      Park Road  10:36-11:30  Family

    Moves between posts
      Marshal  From  To         Distance  Leaves  Arrives  Due    Margin
      Ann      Gate  Park Road  800 m     10:30   10:38    10:35  LATE by 3 min

    Uncovered periods: none

    Understaffed road crossings
      Crossing   Time         Length  Marshals
      Park Road  10:36-10:38  2 min   as few as 1 of 2

    Juniors left alone
      Junior  Time         Length  Post
      Ben     10:30-10:38  8 min   Park Road

    Problems: 1 understaffed period, 1 unsupervised period, 1 late arrival.

The last walker can be at Gate until 10:25. Ann then takes 5 minutes to pack up and 8 to walk, so
she reaches Park Road at 10:38. By then the first walkers may have crossed, and Ben has been alone
for 8 minutes. If Ann has `pack 2 min` and Ben starts at 10:35, no problems are found.

To get a sheet for each volunteer in place of the report, add `--sheets`.

    ./marshal-check --sheets examples/short-walk.plan

It prints these sheets.

    Ann
      Post       Distance  Due    Margin         Until            Leaves
      Gate       -         09:56  -              clear of Family  10:30
      Park Road  800 m     10:35  LATE by 3 min  clear            11:35
    Don't leave these juniors without an adult
      Junior  Time         Length  Post
      Ben     10:38-11:30  52 min  Park Road

    Ben (junior)
      Post       Distance  Due    Margin  Until  Leaves
      Park Road  -         10:30  -       11:30  11:30

    Problems: 1 understaffed period, 1 unsupervised period, 1 late arrival.

Give `-` in place of a file to read the plan from standard input. The exit code is 0 if there are no
problems, 1 if there are some, 2 if the plan can't be checked and 3 if the report couldn't be
written. There's also [a larger plan](examples/park-walk.plan) with three routes, and
[its report](examples/park-walk.report).

## Writing a plan
Each line begins with one of these words. A `#` begins a comment.

| Line | Meaning |
|-|-|
| `junction` | This is a post that needs one marshal. |
| `crossing` | This is a road crossing, which some route has to pass. It needs two marshals if `needs` is left out. |
| `path` | This is an optional shortcut between two posts. Marshals take the shortest way along any paths and routes, in either direction. |
| `route` | This begins a route, which needs `waves`, a `pace` and at least one `pass`. |
| `waves` | These are the times when groups set off, in any order. |
| `pace` | A pace is in minutes and seconds. A route has its fastest and its slowest. A marshal's is for moving between posts, and is the slowest walker's if it's left out. |
| `pass` | This gives a post's distance from the start. List the posts in walking order, and list a post each time it's passed. |
| `rest` | This is a rest stop, with the shortest and the longest stay. Write 0 if walkers can skip it. It can be anywhere among its route's lines. |
| `marshal`, `junior` | These begin the lines of an adult and of a junior. |
| `pack` | This optional line gives the whole minutes, up to 5,999, that a volunteer takes to [pack up a post](#packing-up). |
| `shift` | This puts the volunteer at a post from one time until another. `until clear` means until the day's last walker has left that post. Either end can also be [tied to one pass](#tying-a-shift-to-the-walkers). |

Times are on the 24-hour clock, and go on counting after midnight, so 01:30 the next morning is
25:30. A shift from `1:15` starts at night and not after lunch.
[Some such slips are refused](#slips-that-are-refused).

Distances are in `km` or `m`. Indentation and capitals don't matter.

Two names are the same if they differ only in capitals, in the number or kind of spaces between
their words, in invisible characters, or in these five marks: `'` `‘` `’` `“` `”`. So a shift at
`"Kings Road"` finds `"King's Road"`, and a plan that lists both `O'Neill` and `O’Neill` is refused.
No other near match is looked for, so somebody who's listed as `Ann` and as `Anne` counts twice.
Reports spell a name as it was declared. Only straight double quotes join words into one name.

## Slips that are refused
Each of these could hide a problem, so the plan gets exit code 2, and no report or sheets.

| Refused | The line that's given |
|-|-|
| The earliest wave of any route is before 05:00, and the latest is more than six hours after it. Write 1:30 pm as `13:30`, and 00:15 after midnight as `24:15`. | The first that has the earliest wave |
| A shift starts more than three hours before the earliest wave of any route. | The shift's |
| A shift is `until clear` at a post that's on no route. Give it a clock time. Such a junction is fine with typed times, or with no shifts. | The shift's |
| No route passes a crossing. | The one that declares it |
| A rest is further along than its own route's last pass. One at just that distance is fine. | The rest's |

These checks can't catch the following, so read "Posts in use" and the sheets against the real walk.

- A crossing that's left off only one route, or off one pass of a route that crosses it twice.
- A junction that's left off its routes. If it's on none, it's shown as "never" in use.
- A wave on the wrong clock that's typed as 05:00 or later, such as `6:00` for 18:00, or that has no
  other more than six hours after it, such as `1:30` for 13:30 beside a wave at 07:00.
- A mistyped shift that starts no more than three hours before the earliest wave, such as `7:00` for
  19:00 when there's a wave at 09:00.
- A rest at the wrong distance that's still within its route, or a pass that's typed too far along.
- A rest that's written twice. It's taken twice, so the first walkers can reach the posts after it
  sooner than the report says.
- Shifts that are left under the wrong volunteer. If only a `marshal` or `junior` line is taken out,
  its shifts go to the volunteer above, and only that person's sheet may show it.
- A shift `until clear` that starts after its post's last walker has gone. It ends as it starts, so
  a junior who's sent there needs no adult for it.

## Tying a shift to the walkers
Ann's first shift has no clock times, so it moves whenever the waves or the paces do.

    shift Gate from 10 min before Family until clear of Family

Family's walkers can be at Gate from 10:06 to 10:25, so she's due at 09:56 and finishes at 10:25. If
a route passes a post more than once, you can name the pass, as in `until clear of Family pass 1`.

Any start goes with any end. `pass K` counts that route's passes of the shift's post, from 1, in
walking order. The route can be anywhere in the plan.

| Written | Meaning | Without `pass K` |
|-|-|-|
| `from N min before ROUTE` | That pass's earliest arrival, rounded down to a whole minute, less N whole minutes. N may be 0. It then counts just as if it were typed. | The first pass |
| `until clear of ROUTE` | The instant when that pass stops needing cover. Other walkers don't hold the marshal back. If the pass is over before the shift starts, they still go there and cover nothing. | The last pass |

While on duty, a marshal covers the post for every route. A plan is refused, with the shift's line,
if the route or the pass isn't there, if the worked-out start is outside 00:00 to 99:59 or more than
three hours before the earliest wave, or if a typed end isn't after it.

## Packing up
Ann takes 5 minutes to pack up a post, so she leaves Gate at 10:30, and Park Road at 11:35.

    marshal Ann
      pace 10:00 per km
      pack 5 min

A volunteer can have one `pack N min` line, anywhere among their `pace` and `shift` lines. Leaving
it out is the same as 0. Each shift ends as usual, and they leave N minutes after they otherwise
would have. Meanwhile they're still at the post, but cover nothing.

They pack up whenever their next shift is at a different post, even one that's 0 m away, and after
their last shift. They don't between two shifts in a row at one post. Leaves, in the table of moves
and on a sheet, is when packing ends. A junior [needs an adult](#juniors) while they pack.

## Sheets
`--sheets` prints a table for each volunteer, in the order written, with a row for each shift in the
order worked. It ends with the report's last line, and has the report's exit code.

Distance is from their previous post, and Margin is as in the report's table of moves. Leaves is
when they really leave, rounded up to a whole minute.

The check counts on an adult staying with a junior, even between shifts. So straight under an
adult's shifts come the minutes in which, at some instant, they count as
[a junior's company](#juniors), whether or not other adults are there too. Ann is Ben's company
from when she reaches Park Road until he leaves.

    Don't leave these juniors without an adult
      Junior  Time         Length  Post
      Ben     10:38-11:30  52 min  Park Road

These rows are grouped, rounded and ordered as in "Juniors left alone", but aren't problems. An
adult with no such minutes has no table.

## Juniors
A junior is checked from the start of their first shift until they leave their last post. Everyone
sets off as soon as a shift is over and they've packed up, and waits at the next post.

| A junior who is | Needs an adult who |
|-|-|
| On duty | Is on duty at that post. |
| Waiting for a shift, or packing up | Is on duty, waiting or packing up at that post. An adult is nowhere before their first shift, or once they've left their last post. |
| Moving | Goes between the same two posts, leaving and arriving at the same instants. Otherwise the whole move is listed, as `Gate to Pond`. A move that takes no time needs nobody. |

A junior who packs up alone is listed, after their last shift too. An adult who's packing is company
just as one who's waiting is.

A pair who walk together need the same pace, and the same `pack` if their shifts end together. A
plan can't tell if a junior goes home between shifts, so that time is checked as a wait at their
next post.

## What's proved
`stet prove --list-claims` has the exact claims. They cover every run that doesn't crash.

- **Reading.** A plan is accepted only if every line was read to its end, with no words left over.

The rest hold for any plan, as it was read. They take its times and distances as typed, and assume
that everyone, adult or junior, goes straight to their next post and waits there.

- **Early shifts.** No plan is accepted with a shift that starts more than three hours before the
  earliest wave.
- **Other slips.** No plan is accepted with a wave before 05:00 and another more than six hours
  later, a shift `until clear` at a post on no route, a crossing on no route, or a rest beyond its
  route's last pass. Each of those checks refuses nothing else.
- **Tied shifts.** A tied start or end is worked out from just the pass that it names. A volunteer
  whose shift runs from before a pass until clear of it is on duty throughout that pass, or is late
  for that shift.
- **Refused shifts.** A shift is refused if it starts too early or outside 00:00 to 99:59, if its
  typed end isn't after its start, if it names a route or pass that isn't there, or if it's
  `until clear` at a post on no route. Checking shifts against the routes refuses no others.
- **Walkers.** Take a walker in any wave of any route, at any mix of allowed paces and rests. For as
  long as they're at a post, it's listed as in use. They find a marshal there, and enough marshals
  at a crossing, or else that time is listed. A marshal whose shift ends just as they leave counts,
  and so does a listed period that ends then.
- **Waves.** As the front of any wave reaches a post, the start line included, a marshal is on duty
  there, and enough at a crossing, or else that minute is listed. A marshal whose shift ends at that
  instant doesn't count.
- **Volunteers.** Each is in the results once, and a junior stays a junior. They work each of their
  shifts once, in order, and are never counted outside those shifts' times. Each move takes exactly
  as long as its distance does at their pace. That the distance is the shortest way is only tested.
- **Packing.** A volunteer leaves a post exactly their packing time after they finish there. If
  their next shift is there too, they don't pack. Nobody reaches their next post sooner than their
  packing time and their walk allow.
- **Transit.** A marshal who's waiting, packing up or in transit covers nothing, and nobody counts
  twice or at two posts at once.
- **Gaps.** A minute is listed as uncovered at a post exactly if, at some instant in it, the post is
  in use and nobody is on duty there. The same goes for too few marshals at each crossing.
- **Juniors.** A minute is listed for a junior exactly if, at some instant in it, they're without
  [the adult that they need](#juniors). So from their first shift until they leave their last post,
  an adult is with them, or else that minute is listed.
- **Company.** A minute is listed for a junior on an adult's sheet exactly if, at some instant in
  it, that adult is their company. From a junior's first shift until they leave their last post,
  every minute is listed as alone or is listed on an adult's sheet.
- **Lateness.** Every late arrival has a row with the marshal, the post and the minutes, rounded up.
- **The verdict.** If no post is uncovered, no crossing is understaffed, no junior is alone and
  nobody is late, the last line is "No problems found." and the exit code is 0. Otherwise that line
  begins with "Problems:" and the code is 1. A plan that's refused gets no report and exits with 2,
  and the code is 3 if the report couldn't be written.
- **Sheets.** Everyone's sheet is printed, and a row is made for each of their shifts. Its Due and
  Leaves enclose every instant for which that shift is counted as cover. The sheets end with the
  report's last line, and have its exit code.

The proofs stop short of the printed page. "Listed" means that what was found reaches the right
section of the report, or the adult's table of juniors. It's only tested that its row then shows the
right name and times, that a table shows all of its rows, and that a sheet has the rows that were
made for its shifts.

## What's only tested
- **Reading.** It's only tested how a line is split into words, what they mean, and which lines are
  refused. Every form of line is tried with a word added, left out and replaced. Which shift's line
  is given is tried with early shifts in any layout, and with every pair of ways for a shift not to
  fit the routes. The line that's given for each of the other slips is tried in generated plans.
- **Names.** It's only tested that nobody is listed twice, as the proofs take each entry to be a
  different person. Names are tried with other capitals, spaces, invisible characters and quote
  marks.
- **Distances.** The shortest way between two posts is compared with a slow search's, in generated
  parks.
- **The report's wording.** Whole reports for generated walks are compared with those of a slow,
  separate model. That tests the times, lengths and layout, the routes' names, the post or move
  where a junior is alone, how minutes are grouped into rows, the order of the rows, the "as few as"
  figure, the rest of the table of moves, and the counts in the last line.
- **The rest of a sheet.** Whole sheets are compared with the same model's. That tests the title,
  Distance, Margin and Until, that Leaves allows for packing, that the times are no wider than they
  need be, and the posts, grouping and order in a table of juniors.

Overflow and indexes are checked at run time.

## Working on the program
Run `stet prove --thorough` and `stet test --thorough --scripts` before you commit.
[NOTES.md](NOTES.md) has the rules that must always hold, and the finer ones that this page leaves
out. A plan goes through the modules in src/ in this order.

| Modules | What they do |
|-|-|
| `reader`, `line`, `names` | They read the text into a draft. |
| `draft`, `slips` | They refuse the slips, and settle the draft as a `plan`. |
| `roster`, `itinerary`, `park` | They work out the day that each volunteer really works. |
| `walkers`, `cover`, `findings`, `juniors`, `verdict` | They find the problems. |
| `report`, `sheets`, `layout` | They lay out what's printed. |

A rule's tests are in the `.tests` file that's named for it, or for its module. The parks that they
share are in src/parks.tests, and the slow model is in src/model.tests.
