# Reviews

## 2027-01-07, at 6685050
**No bug found.** The gaps below are for the owner to decide.

### What was tried
- 20,000 generated plans against a model written for this review, comparing every row of the report
  and the sheets, the last line's counts and the exit code. They mixed tied shifts, packing, juniors
  in pairs, rests at posts, repeated passes, fixed paces, 0 m moves, equal starts and times near
  00:00 and 99:59. All agreed. So did the 24 given cases and the example's report.
- Odd text: a byte order mark, CR LF and lone CR, UTF-16, `#` in names, control and invisible
  characters, accents typed two ways, the same shift or plan twice, and the largest numbers allowed.
- An empty plan, a folder, a link, a pipe, a full disk, closed streams, and a report read as a plan.
- Size: 200 volunteers at 50 posts took 0.01 s, and 10,000 at 2,000 posts took 3 s.

### For the owner to decide
Worst first. Each plan is these lines, followed by the ones given:

    junction Gate
    route Loop
      waves 09:00
      pace 10:00 to 20:00 per km
      pass Gate at 1 km

1. **A wave typed on the 12-hour clock turns off the check for early shifts.** Add a route like
   Loop with `waves 1:30`, and Ann with `shift Gate from 1:15 until clear`, both meant for after
   lunch. It says "No problems found.", though nobody is at Gate for 09:10-09:20. With
   `waves 13:30` the plan is refused. Somebody who types a shift that way may well type its wave
   that way too. A night walk's `waves 23:30 00:15` is taken as given too: a shift
   `from 0 min before` it `until clear` passes, and ends at 23:50, before the second wave sets off.
   Should waves that are out of order, or many hours apart, be refused or pointed out?
2. **An evening shift on the 12-hour clock can cover the morning.** Add a route like Loop with
   `waves 19:00`, and Ann with `shift Gate from 7:00 until clear`. It says "No problems found.",
   with Gate empty for 09:10-09:20. README.md names this limit.
3. **An adult looks after a junior between shifts, but their sheet says that they leave.** Give
   Ann and the junior Cy `shift Gate from 09:00 until 10:00` and
   `shift Gate from 15:00 until 16:00`. It says "No problems found.", because Ann is taken to wait
   with Cy for five hours. Her sheet has "Leaves 10:00" and "300 min spare", and no word of Cy.
   Should a sheet say when somebody is relied on to stay?
4. **A distance that's mistyped can drop a rest without a word.** `rest at 500 km for 0 to 30 min`,
   meant as 500 m, is accepted and delays nobody. A shift at Gate from 09:10 until 09:20 then
   passes, though walkers can be there until 09:50. Should a rest beyond the last pass be pointed
   out?
5. **A crossing that was left off its route isn't a problem.** With `crossing Road`, no `pass` for
   it and Gate covered, it says "No problems found." The report shows Road as "never" in use, as
   NOTES.md says, but the sheets show nothing.
6. **One person can staff a two-person crossing under two spellings,** even ones that look alike:
   `"Ann Smith-Jones"` with a hyphen, and `"Ann Smith–Jones"` with a dash. README.md names this
   limit.
7. **`pack` can add rows, though its ticket says that it needs none.** Ann and the junior Cy both
   have `shift Gate from 09:00 until clear`, and Cy has `pack 10 min`. Cy is listed as alone for
   09:20-09:30, and the exit code is 1. That's the safer answer, and is the first open question in
   NOTES.md.
