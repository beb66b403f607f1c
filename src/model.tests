// Makes up small walks, and works out their reports slowly, by looking at each post throughout the
// day. It's written from SPEC.md, README.md and NOTES.md, and calls none of the program's code.
import random

const minute = 60_000
const post_count = 3

// Distances are in steps of 250 m and paces in steps of 20 s, so things happen on 5-second ticks,
// or a millisecond after one where a wave leaves the start line.
const tick = 5000

// No made-up walk or roster lasts this many minutes.
const day_length = 120

data Course {
  waves: List<Int>,
  fastest: Int,
  slowest: Int,
  passes: List<(Int, Int)>,      // post, metres
  rests: List<(Int, Int, Int)>,  // metres, shortest, longest
}

// One of a course's passes of a shift's post, counted from 1.
data Tie { course: Int, number: Int? }

type End = time(Int) | clear | clear_of(Tie)

// With a `lead`, `from` is written as so many minutes before that pass.
data Shift { post: Int, from: Int, lead: Tie?, until: End }

data Person { is_junior: Bool, pace: Int?, pack: Int?, shifts: List<Shift> }

pub type World {
  needs: List<Int>,  // 0 for a junction
  paths: List<(Int, Int, Int)>,
  courses: List<Course>,
  people: List<Person>,
}

fn draw(edit rng: random.Rng, low: Int, high: Int) -> Int { low + rng.below(high - low + 1) }

fn draw_course(edit rng: random.Rng) -> Course {
  fastest = 20 * draw(edit rng, 6, 15)
  var passes =
    List.filled_by(draw(edit rng, 1, 4), _ => (draw(edit rng, 0, 2), 250 * draw(edit rng, 0, 8)))
  passes.sort_by(pass => pass.1)
  last = passes[passes.size - 1].1
  Course {
    waves: List.filled_by(draw(edit rng, 1, 3), _ => draw(edit rng, 0, 15)),
    fastest,
    slowest: fastest + 20 * draw(edit rng, 0, 15),
    passes,
    rests: List.filled_by(
      draw(edit rng, 0, 2),
      _ => (250 * draw(edit rng, 0, last / 250), draw(edit rng, 0, 2), draw(edit rng, 2, 5)),
    ),
  }
}

fn is_walked(courses: [Course], post: Int) -> Bool {
  courses.any(course => not course.visits(post).is_empty())
}

// Now and then, picks a pass of the post to tie a shift to.
fn draw_tie(edit rng: random.Rng, courses: [Course], post: Int) -> Tie? {
  course = rng.below(courses.size)
  count = courses[course].visits(post).size
  if count == 0 or rng.below(2) == 0 { return none }
  Tie { course, number: if rng.below(2) == 0 { none } else { draw(edit rng, 1, count) } }
}

// Returns the minute in which the first walker can get there.
fn Tie.arrival(self, courses: [Course], post: Int) -> Int {
  courses[@course].visits(post)[(@number else 1) - 1].0 / minute
}

fn draw_shift(edit rng: random.Rng, courses: [Course]) -> Shift {
  post = draw(edit rng, 0, 2)
  lead = draw_tie(edit rng, courses, post)
  from = if lead is some(tie) {
    arrival = tie.arrival(courses, post)
    draw(edit rng, max(arrival - 5, 0), arrival)
  } else {
    draw(edit rng, 0, 30)
  }

  until: End = if draw_tie(edit rng, courses, post) is some(tie) {
    :clear_of(tie)
  } else if rng.below(3) == 0 and is_walked(courses, post) {
    :clear
  } else {
    :time(from + draw(edit rng, 1, 15))
  }

  Shift { post, from, lead, until }
}

fn draw_person(edit rng: random.Rng, courses: [Course]) -> Person {
  shifts = List.filled_by(draw(edit rng, 0, 3), _ => draw_shift(edit rng, courses))
  pace: Int? = if rng.below(2) == 0 { none } else { 20 * draw(edit rng, 3, 30) }
  pack: Int? = if rng.below(2) == 0 { none } else { draw(edit rng, 0, 5) }
  Person { is_junior: rng.below(3) == 0, pace, pack, shifts }
}

// Somebody who goes round with a partner, though a shift, their pace or their packing time may not
// be quite the same.
fn draw_companion(edit rng: random.Rng, courses: [Course], partner: Person) -> Person {
  other = draw_person(edit rng, courses)
  var shifts = copy partner.shifts
  for edit shift in shifts {
    match rng.below(8) {
      // Another post may not have the pass that a shift is tied to.
      0 if shift.lead is none and shift.until is not :clear_of(_) => {
        post = draw(edit rng, 0, 2)
        if shift.until is not :clear or is_walked(courses, post) { shift.post = post }
      }
      1 => shift.from = draw(edit rng, 0, shift.from)
      2 => shift.until = :time(shift.from + draw(edit rng, 1, 15))
      else => {}
    }
  }

  pace = if rng.below(4) == 0 { other.pace } else { partner.pace }
  pack = if rng.below(4) == 0 { other.pack } else { partner.pack }
  Person { ..other, pace, pack, shifts }
}

fn draw_people(edit rng: random.Rng, courses: [Course]) -> List<Person> {
  var people = List<Person>()
  for _ in 0..draw(edit rng, 0, 7) {
    person = if people.last() is some(partner) and rng.below(3) == 0 {
      draw_companion(edit rng, courses, partner)
    } else {
      draw_person(edit rng, courses)
    }

    people.push(person)
  }

  people
}

pub fn World.new(seed: u64) -> World {
  var rng = random.new(seed)
  courses = List.filled_by(draw(edit rng, 1, 3), _ => draw_course(edit rng))
  World {
    needs: List.filled_by(post_count, post => if is_walked(courses, post) {
      draw(edit rng, 0, 3)
    } else {
      0
    }),
    paths: [(0, 1, 250 * draw(edit rng, 0, 5)), (2, 1, 250 * draw(edit rng, 0, 5))],
    courses,
    people: draw_people(edit rng, courses),
  }
}

fn clock(n: Int) -> Text { "{(n / 60).zero_pad(2)}:{(n % 60).zero_pad(2)}" }

fn Tie.words(self) -> Text {
  "R{@course}" + (@number.map(number => " pass {number}") else "")
}

fn End.words(self) -> Text {
  match self {
    :time(end) => clock(end)
    :clear => "clear"
    :clear_of(tie) => "clear of {tie.words()}"
  }
}

pub fn World.plan(self) -> Text {
  var text = ""
  for post, needs in @needs {
    text.add(if needs == 0 { "junction P{post}\n" } else { "crossing P{post} needs {needs}\n" })
  }

  for (from, to, metres) in @paths { text.add("path P{from} to P{to} {metres} m\n") }
  for id, course in @courses {
    text.add("route R{id}\nwaves {course.waves.map(wave => clock(wave)).join(" ")}\n")
    text.add("pace {clock(course.fastest)} to {clock(course.slowest)} per km\n")
    for (post, metres) in course.passes { text.add("pass P{post} at {metres} m\n") }
    for (metres, low, high) in course.rests {
      text.add("rest at {metres} m for {low} to {high} min\n")
    }
  }

  for id, person in @people {
    text.add(if person.is_junior { "junior M{id}\n" } else { "marshal M{id}\n" })
    if person.pace is some(pace) { text.add("pace {clock(pace)} per km\n") }
    if person.pack is some(pack) { text.add("pack {pack} min\n") }
    for shift in person.shifts {
      from = if shift.lead is some(tie) {
        "{tie.arrival(@courses, shift.post) - shift.from} min before {tie.words()}"
      } else {
        clock(shift.from)
      }

      text.add("shift P{shift.post} from {from} until {shift.until.words()}\n")
    }
  }

  text
}

// Returns the times of each pass, from the first of any wave's walkers to the last.
fn Course.visits(self, post: Int) -> List<(Int, Int)> {
  var visits = @wave_visits(@waves[0], post)
  for wave in @waves {
    for pass, (from, to) in @wave_visits(wave, post) {
      visits[pass] = (min(visits[pass].0, from), max(visits[pass].1, to))
    }
  }

  visits
}

// Walks a wave's first and last walker along the course, and returns their times at each pass.
fn Course.wave_visits(self, wave: Int, post: Int) -> List<(Int, Int)> {
  var front = wave * minute, back = wave * minute
  var visits = List<(Int, Int)>()
  for metres in 0..=2000 by 250 {
    arrival = front
    for (at, low, high) in @rests {
      if at == metres {
        front += low * minute
        back += high * minute
      }
    }

    for pass in @passes {
      if pass == (post, metres) { visits.push((arrival, max(back, arrival + 1))) }
    }

    front += 250 * @fastest
    back += 250 * @slowest
  }

  visits
}

fn World.distance(self, from: Int, to: Int) -> Int {
  var ways = copy @paths, best = [1_000_000; post_count]
  for course in @courses {
    for (a, a_at) in course.passes {
      for (b, b_at) in course.passes { ways.push((a, b, (a_at - b_at).abs())) }
    }
  }

  best[from] = 0
  for _ in 0..post_count {
    for (a, b, metres) in ways {
      best[a] = min(best[a], best[b] + metres)
      best[b] = min(best[b], best[a] + metres)
    }
  }

  best[to]
}

// How somebody got to a shift from the one before it: the post, when they set off, and how far.
data Way { post: Int, left: Int, metres: Int }

// A shift as it's really worked. They're at its post from `arrived` to `packed`, and on duty from
// `from` to `until`. Their first shift has no `way`.
data Duty { person: Int, shift: Shift, way: Way?, arrived: Int, from: Int, until: Int, packed: Int }

// Returns the instant when the shift is over, even if nobody has got there yet.
fn World.end_of(self, shift: Shift) -> Int {
  match shift.until {
    :time(end) => end * minute
    :clear => @courses.flat_map(course => course.visits(shift.post)).map(visit => visit.1).max()
      else panic("a shift until clear is only drawn at a post that's walked")
    :clear_of(tie) => {
      visits = @courses[tie.course].visits(shift.post)
      visits[(tie.number else visits.size) - 1].1
    }
  }
}

// Sends one person round their shifts.
fn World.day_of(self, id: Int) -> List<Duty> {
  person = @people[id]
  pace = person.pace else @courses.map(course => course.slowest).sorted().reversed()[0]
  shifts = person.shifts.sorted_by(shift => shift.from)
  var duties = List<Duty>()
  for index, shift in shifts {
    way = duties.last().map(last => Way {
      post: last.shift.post,
      left: last.packed,
      metres: @distance(last.shift.post, shift.post),
    })

    arrived = if way is some(walk) { walk.left + walk.metres * pace } else { shift.from * minute }
    from = max(arrived, shift.from * minute)
    until = max(from, @end_of(shift))
    is_leaving = index == shifts.size - 1 or shifts[index + 1].post != shift.post
    packed = if is_leaving { until + (person.pack else 0) * minute } else { until }
    duties.push(Duty { person: id, shift, way, arrived, from, until, packed })
  }

  duties
}

// Returns everyone's duties, in the order that the people are written.
fn World.work(self) -> List<Duty> {
  var duties = List<Duty>()
  for id in 0..@people.size { duties.append(@day_of(id)) }
  duties
}

fn rounded_up(instant: Int) -> Int { (instant + minute - 1) / minute }

fn Duty.is_late(self) -> Bool { @arrived > @shift.from * minute }

fn Duty.margin(self) -> Text {
  spare = @shift.from - rounded_up(@arrived)
  if @is_late() { "LATE by {-spare} min" } else { "{spare} min spare" }
}

// Somebody who stays at a post has no row in the table of moves, unless they're late.
fn Duty.move_row(self) -> Text? {
  way = try @way
  if way.post == @shift.post and not @is_late() { return none }
  times = "{clock(rounded_up(way.left))} {clock(rounded_up(@arrived))} {clock(@shift.from)}"
  "M{@person} P{way.post} P{@shift.post} {way.metres} m {times} {@margin()}"
}

fn Duty.sheet_row(self) -> Text {
  distance = @way.map(way => "{way.metres} m") else "-"
  margin: Text = if @way is none { "-" } else { @margin() }
  leaves = clock(rounded_up(@packed))
  "P{@shift.post} {distance} {clock(@shift.from)} {margin} {@shift.until.words()} {leaves}"
}

fn instants(from: Int, to: Int) -> List<Int> {
  List.filled_by(2 * (to - from) * minute / tick, n => from * minute + n / 2 * tick + n % 2)
}

// Returns each run of minutes in which something is ever true.
fn runs(is_true: fn(Int) -> Bool) -> List<(Int, Int)> {
  var found = List<(Int, Int)>(), start = 0
  for now in 0..=day_length {
    if instants(now, now + 1).any(instant => is_true(instant)) { continue }
    if start < now { found.push((start, now)) }
    start = now + 1
  }

  found
}

fn is_during(visits: [(Int, Int)], instant: Int) -> Bool {
  visits.any(((from, to)) => from <= instant < to)
}

fn count_during(spans: [(Int, Int)], instant: Int) -> Int {
  spans.count(((from, to)) => from <= instant < to)
}

fn World.routes_at(self, post: Int, from: Int, to: Int) -> Text {
  var names = List<Text>()
  for id, course in @courses {
    visits = course.visits(post)
    if instants(from, to).any(instant => is_during(visits, instant)) { names.push("R{id}") }
  }

  names.join(", ")
}

fn row(subject: Str, from: Int, to: Int, details: Str) -> (Int, Text) {
  (from, "{subject} {clock(from)}-{clock(to)} {to - from} min {details}")
}

fn titled(title: Str, headings: Str, rows: [Text]) -> Text {
  if rows.is_empty() { "{title}: none\n" } else { "{title}\n{headings}\n{rows.join("\n")}\n" }
}

fn by_time(rows: [(Int, Text)]) -> List<Text> { rows.sorted_by(each => each.0).map(each => each.1) }

fn Duty.is_on(self, now: Int) -> Bool { @from <= now < @until }

fn Duty.is_there(self, now: Int) -> Bool { @arrived <= now < @packed }

fn Duty.comes_with(self, other: Duty) -> Bool {
  @way == other.way and @shift.post == other.shift.post and @arrived == other.arrived
}

// Whether a junior at a post has the adult that they need, given both sides' duties there. On duty
// that's one who's on duty too, and otherwise it's any who's there.
fn has_adult(junior: [Duty], adults: [Duty], now: Int) -> Bool {
  if junior.any(duty => duty.is_on(now)) {
    adults.any(duty => duty.is_on(now))
  } else {
    adults.any(duty => duty.is_there(now))
  }
}

// Returns the rows for the times that a junior is with one of these adults, or else for those that
// they're with none. Each post comes first, and then each move.
fn junior_rows(id: Int, own: [Duty], adults: [Duty], is_with: Bool) -> List<(Int, Text)> {
  var rows = List<(Int, Text)>()
  for post in Set.of(own.map(duty => duty.shift.post)) {
    here = own.filter(duty => duty.shift.post == post)
    others = adults.filter(duty => duty.shift.post == post)
    times =
      runs(now => here.any(duty => duty.is_there(now)) and has_adult(here, others, now) == is_with)
    for (from, to) in times { rows.push(row("M{id}", from, to, "P{post}")) }
  }

  for duty in own {
    way = duty.way else continue
    if adults.any(adult => adult.comes_with(duty)) != is_with { continue }
    for (from, to) in runs(now => way.left <= now < duty.arrived) {
      rows.push(row("M{id}", from, to, "P{way.post} to P{duty.shift.post}"))
    }
  }

  rows
}

// Returns those rows for every junior, earliest first.
fn World.juniors_table(self, adults: [Duty], is_with: Bool) -> List<Text> {
  var rows = List<(Int, Text)>()
  for id, person in @people {
    if person.is_junior { rows.append(junior_rows(id, @day_of(id), adults, is_with)) }
  }

  by_time(rows)
}

// Returns the report, with single spaces between its columns, and whether it has any problems.
pub fn World.report(self) -> (Text, Bool) {
  duties = @work()
  moves = duties.filter_map(duty => duty.move_row())
  var in_use = List<Text>()
  var gaps = List<(Int, Text)>(), thin = List<(Int, Text)>()
  for post, needs in @needs {
    visits = @courses.flat_map(course => course.visits(post))
    staff = duties.filter(duty => duty.shift.post == post).map(duty => (duty.from, duty.until))
    if visits.is_empty() { in_use.push("P{post} never none") }
    for (from, to) in runs(now => is_during(visits, now)) {
      in_use.push("P{post} {clock(from)}-{clock(to)} {@routes_at(post, from, to)}")
    }

    for (from, to) in runs(now => is_during(visits, now) and not is_during(staff, now)) {
      gaps.push(row("P{post}", from, to, @routes_at(post, from, to)))
    }

    for (from, to) in runs(now => is_during(visits, now) and count_during(staff, now) < needs) {
      counts = instants(from, to)
        .filter(now => is_during(visits, now))
        .map(now => count_during(staff, now))
      thin.push(row("P{post}", from, to, "as few as {counts.sorted()[0]} of {needs}"))
    }
  }

  alone = @juniors_table(duties.filter(duty => not @people[duty.person].is_junior), is_with: false)
  var problems = List<Text>()
  late = duties.count(duty => duty.is_late())
  if gaps.size > 0 { problems.push(gaps.size.with_noun("uncovered period")) }
  if thin.size > 0 { problems.push(thin.size.with_noun("understaffed period")) }
  if alone.size > 0 { problems.push(alone.size.with_noun("unsupervised period")) }
  if late > 0 { problems.push(late.with_noun("late arrival")) }

  parts: List<Text> = [
    titled("Posts in use", "Post Time Routes", in_use),
    titled("Moves between posts", "Marshal From To Distance Leaves Arrives Due Margin", moves),
    titled("Uncovered periods", "Post Time Length Routes", by_time(gaps)),
    titled("Understaffed road crossings", "Crossing Time Length Marshals", by_time(thin)),
    titled("Juniors left alone", "Junior Time Length Post", alone),
    if problems.is_empty() { "No problems found." } else { "Problems: {problems.join(", ")}." },
  ]

  (parts.join("\n"), problems.size > 0)
}

// Returns one person's table of shifts and, if any juniors have their company, the table of those.
fn World.sheet(self, id: Int) -> Text {
  own = @day_of(id)
  is_junior = @people[id].is_junior
  title = if is_junior { "M{id} (junior)" } else { "M{id}" }
  shifts = titled(title, "Post Distance Due Margin Until Leaves", own.map(duty => duty.sheet_row()))
  if is_junior { return shifts }
  company = @juniors_table(own, is_with: true)
  if company.is_empty() { return shifts }
  shifts + titled("Don't leave these juniors without an adult", "Junior Time Length Post", company)
}

// Returns the sheets, in the same form as the report.
pub fn World.sheets(self) -> (Text, Bool) {
  var parts = List.filled_by(@people.size, id => @sheet(id))
  (report, has_problems) = @report()
  parts.push(report.lines().last() else panic("a report has a last line"))
  (parts.join("\n"), has_problems)
}
