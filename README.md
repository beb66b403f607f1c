# Route Marshal Cover Checker

Works out when walkers can be at each junction of a charity walk, and finds the minutes when the
marshal roster leaves them unattended. It also lists understaffed road crossings, juniors who are
left alone, and whether each marshal can reach their next post in time.

    stet build -o marshal-check
    ./marshal-check examples/park-walk.plan

That prints [this report](examples/park-walk.report). Give `-` to read the plan from standard input.
The exit code is 0 if there are no problems, 1 if there are some, 2 if the plan can't be checked and
3 if the report couldn't be written.

## The plan

    # Posts come first. Put quotes around a name that has spaces.
    junction Bandstand
    crossing "Park Road" needs 2
    path Bandstand to "Park Road" 300 m

    route Family
      waves 10:00 10:15
      pace 12:00 to 20:00 per km
      pass Bandstand at 0.8 km
      rest at 1.5 km for 0 to 15 min
      pass "Park Road" at 3 km

    marshal Ann
      pace 10:00 per km
      shift Bandstand from 10:00 until clear
      shift "Park Road" from 10:35 until 11:30

    junior Ben
      shift "Park Road" from 10:35 until clear

| Line | Meaning |
|-|-|
| `junction` | A post that needs one marshal. |
| `crossing` | A road crossing. It needs two marshals if `needs` is left out. |
| `path` | Optional. A shortcut for marshals, who can also follow any route in either direction. |
| `route` | Begins a route, which needs `waves`, a `pace` and at least one `pass`. |
| `waves` | The times when groups set off. |
| `pace` | In minutes and seconds. A route has its fastest and its slowest. A marshal's is for moving between posts, and is the slowest walker's if it's left out. |
| `pass` | A post and its distance from the start, in walking order. List a post each time it's passed. |
| `rest` | A rest stop, with the shortest and the longest stay. Write 0 if walkers can skip it. |
| `marshal`, `junior` | Begins a volunteer's shifts. |
| `shift` | `until clear` means until the day's last walker has left that post. |

Times are on the 24-hour clock, and go on counting after midnight, so 01:30 the next morning is
25:30. Distances are in `km` or `m`. Indentation and capitals don't matter.

## What's proved
For any plan, once it has been read:

- A walker in any wave, at any mix of allowed paces and rests, reaches and leaves a post within the
  time worked out for that pass, and every pass of every route is counted.
- A minute is found to be uncovered exactly if, at some instant in it, the post is in use and nobody
  is on duty there. The same goes for too few marshals at a crossing, and for a junior on duty
  without an adult.
- A marshal in transit covers nothing, and nobody counts twice or at two posts at once.
- Given a marshal's shifts in order, their pace and the distances between their posts, each arrival
  time is exact, and lateness is rounded up to the next minute.

## What's only tested
Reading the plan and refusing a bad one, putting shifts in order and working out their times, choosing
a marshal's pace and shortest way, the "as few as" figure, and gathering every post's and junior's
results into the report and the exit code. Whole reports for generated walks are compared with those
of a slow, separate model. Overflow and indexes are checked at run time.
