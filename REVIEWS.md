# Reviews

## 2027-01-07, at 6685050
**No bug found.** The gaps below are for the owner to decide.

### What was tried
- 20,000 generated plans against a model written for this review, comparing every row of the report
  and the sheets, the last line's counts and the exit code. They mixed tied shifts, packing, juniors
  in pairs, rests at posts, repeated passes, fixed paces, 0 m moves, equal starts and times near
  00:00 and 99:59. All agreed. So did the 24 given cases and the example's report.
- Odd text: a byte order mark, CR LF and lone CR, UTF-16, `#` in names, control and invisible
  characters, accents typed two ways, the same shift or plan twice, and the largest numbers allowed.
- An empty plan, a folder, a link, a pipe, a full disk, closed streams, and a report read as a plan.
- Size: 200 volunteers at 50 posts took 0.01 s, and 10,000 at 2,000 posts took 3 s.

### For the owner to decide
Worst first. Each plan is these lines, followed by the ones given:

    junction Gate
    route Loop
      waves 09:00
      pace 10:00 to 20:00 per km
      pass Gate at 1 km

1. **A wave typed on the 12-hour clock turns off the check for early shifts.** Add a route like
   Loop with `waves 1:30`, and Ann with `shift Gate from 1:15 until clear`, both meant for after
   lunch. It says "No problems found.", though nobody is at Gate for 09:10-09:20. With
   `waves 13:30` the plan is refused. Somebody who types a shift that way may well type its wave
   that way too. A night walk's `waves 23:30 00:15` is taken as given too: a shift
   `from 0 min before` it `until clear` passes, and ends at 23:50, before the second wave sets off.
   Should waves that are out of order, or many hours apart, be refused or pointed out?
2. **An evening shift on the 12-hour clock can cover the morning.** Add a route like Loop with
   `waves 19:00`, and Ann with `shift Gate from 7:00 until clear`. It says "No problems found.",
   with Gate empty for 09:10-09:20. README.md names this limit.
3. **An adult looks after a junior between shifts, but their sheet says that they leave.** Give
   Ann and the junior Cy `shift Gate from 09:00 until 10:00` and
   `shift Gate from 15:00 until 16:00`. It says "No problems found.", because Ann is taken to wait
   with Cy for five hours. Her sheet has "Leaves 10:00" and "300 min spare", and no word of Cy.
   Should a sheet say when somebody is relied on to stay?
4. **A distance that's mistyped can drop a rest without a word.** `rest at 500 km for 0 to 30 min`,
   meant as 500 m, is accepted and delays nobody. A shift at Gate from 09:10 until 09:20 then
   passes, though walkers can be there until 09:50. Should a rest beyond the last pass be pointed
   out?
5. **A crossing that was left off its route isn't a problem.** With `crossing Road`, no `pass` for
   it and Gate covered, it says "No problems found." The report shows Road as "never" in use, as
   NOTES.md says, but the sheets show nothing.
6. **One person can staff a two-person crossing under two spellings,** even ones that look alike:
   `"Ann Smith-Jones"` with a hyphen, and `"Ann Smith–Jones"` with a dash. README.md names this
   limit.
7. **`pack` can add rows, though its ticket says that it needs none.** Ann and the junior Cy both
   have `shift Gate from 09:00 until clear`, and Cy has `pack 10 min`. Cy is listed as alone for
   09:20-09:30, and the exit code is 1. That's the safer answer, and is the first open question in
   NOTES.md.

## 2027-01-07, at 8935488
**No bug found.** This review looked where the one above didn't. Its gaps are for the owner too.

### What was tried
- 4,000 generated plans, each compared with changed copies of itself. All of these held:
  - Reordering its lines, turning its paths round, or writing `km` for `m` finds the same things.
  - Moving the whole day earlier or later moves every time by as much.
  - Without `pack`, the report and the sheets are byte for byte those of the program before that
    ticket (76f0ecf). Adding `pack` never takes away an uncovered or understaffed minute.
  - Adding shifts at just the listed times closes every gap, and giving each junior an adult with
    the same day leaves no junior alone.
  - Every minute that the printed sheets leave short of marshals is listed in the report.
- 30,000 plans with a word or two changed, of which 1,768 were accepted, and the example cut short
  at every byte. Nothing crashed, and the exit code of each changed plan matched its output.
- Numbers as people write them, such as `1,5 km`, `1.500 m`, `1 mi`, `9.00` and `9:00 pm`. Each was
  refused or read rightly. Names in German, Greek and Turkish, and with ligatures.
- Wrong and repeated options, two plans at once, odd file names, a terminal, and slow pipes that
  don't block.
- Size: three routes of 250 laps with 4,000 tied shifts took 1 s. For crowds at one post, see 6.

### For the owner to decide
Worst first. Each plan begins with the five lines given in the review above.

1. **`until clear` at a post on no route is a shift of no length, so a junior there isn't listed.**
   Add `junction CarPark`, Ann with `shift Gate from 09:00 until clear`, and the junior Cy with
   `shift CarPark from 08:00 until clear`. It says "No problems found.", though no adult ever goes
   to CarPark. The only sign is on Cy's sheet, with Due 08:00 and Leaves 08:00. With `until 09:20`,
   Cy is listed for 80 minutes. README.md and NOTES.md don't say when such a post is clear. Should
   the shift be refused, as `until clear of Loop` would be there?
2. **An adult who stays "until clear" is counted until the slowest possible walker has gone.** Give
   Ann `shift Gate from 09:00 until clear`, and the junior Cy `shift Gate from 09:00 until 09:20`.
   It says "No problems found." On the day, the last walker may pass at 09:12. If Ann goes then, as
   SPEC.md says that volunteers do, Cy is alone. Her sheet has both "clear" and "Leaves 09:20".
   Should it say that she has to stay for the later of the two?
3. **Taking out only a volunteer's name hands their shifts to the one above.** Give Ann
   `shift Gate from 09:00 until 09:15`, and follow it with `# marshal Bob` and his
   `shift Gate from 09:15 until clear`. It says "No problems found.", with Ann working both. That
   follows from the format, but the report has no row that shows it. Only her sheet does.
4. **A rest that's pasted twice is taken twice, which can hide the first walkers.** Add
   `rest at 500 m for 10 to 15 min` twice, and Ann with
   `shift Gate from 0 min before Loop until clear`. It says "No problems found.", with Ann due at
   09:30. With one rest, walkers come from 09:20. Should two rests at one distance be refused?
5. **A marshal who leaves at the time on their sheet can be late.** Add `junction Pond`,
   `path Gate to Pond 1 km`, and a route with `waves 09:00`, `pace 10:00 to 20:10 per km`, Gate at
   1 km and Pond at 3 km. Give Ann `pace 9:30 per km`, `shift Gate from 09:00 until clear` and
   `shift Pond from 09:30 until clear`. Her sheet has "Leaves 09:21" and "0 min spare", because
   she's taken to go at 09:20:10. Leaving at 09:21, she's 30 seconds late, and Pond is uncovered.
   The tickets ask for this rounding, and it costs less than a minute.
6. **Thousands of juniors at one post are slow.** With half of the volunteers juniors, each at
   their own pace, and all starting and ending the day at one post, 300 took 0.06 s, 1,000 took
   1.7 s and 3,000 took 39 s. That's far more than one park needs, so it isn't counted as a bug.
