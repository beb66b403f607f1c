// Reads a plan from its text. README.md describes the format.
import ./draft { Draft, DraftShift, DraftVolunteer, End, PassName, Start }
import ./line { Line, WholeNumber, Written }
import ./names
import ./plan {
  Footpath, Headcount, Kind, Minutes, Pace, Pass, Plan, Post, PostId, Rest, Route,
  are_crossings_on_routes, do_rests_count, has_wave_on_wrong_clock, is_on_a_route, is_too_early,
}
import ./slips

const default_crossing_needs = 2

// The first word of a line that doesn't belong to the lines above it.
type Entry = junction | crossing | path | route | marshal | junior

type Reader {
  lines: Deque<Line>,                   // those that are left, without the blank ones
  draft: Draft = Draft {},              // what has been read so far
  post_ids: Map<Text, PostId> = Map(),  // by the keys of their names
  volunteer_keys: Set<Text> = Set(),
}
  claim every _, route in @draft.routes { do_rests_count(route.rests, route.passes) }

// Whether the line with this number was found to have no words left.
spec fn is_finished(number: Int) -> Bool {
  any Line.finish(line) returned _ { line.number == number }
}

spec fn is_waiting(lines: [Line], number: Int) -> Bool {
  any line in lines { line.number == number }
}

// Whether each line that was waiting is still waiting, or has been finished.
spec fn none_is_lost(before: [Line], after: [Line]) -> Bool {
  every line in before { is_waiting(after, line.number) or is_finished(line.number) }
}

spec fn has_no_words(written: Str, number: Int) -> Bool {
  Line(number, written) returns line and line.is_at_end()
}

pub fn read(text: Str) -> Plan {
  // A plan is only accepted if every line that has words in it was read to its end.
  claim if succeeds {
    every index, written in text.lines() {
      has_no_words(written, index + 1) or is_finished(index + 1)
    }
  }

  claim if succeeds {
    every volunteer in result.volunteers {
      every shift in volunteer.shifts { not is_too_early(result.routes, shift.start * 60_000) }
    }
  }

  claim if succeeds { not has_wave_on_wrong_clock(result.routes) }
  claim if succeeds { are_crossings_on_routes(result.posts, result.routes) }
  claim if succeeds {
    every route in result.routes { do_rests_count(route.rests, route.passes) }
  }

  // Nobody waits for walkers who never come.
  claim if succeeds {
    every volunteer in result.volunteers {
      every shift in volunteer.shifts {
        if shift.until is :clear { is_on_a_route(result.routes, shift.post) }
      }
    }
  }

  // It's the plan that a draft was settled as.
  claim if succeeds {
    any Draft.settle(_) returned settled { result == settled }
  }

  var reader = Reader { lines: Deque() }
  for index, written in text.lines() {
    invariant every done in 0..index {
      has_no_words(text.lines()[done], done + 1) or is_waiting(reader.lines.items(), done + 1)
    }

    line = Line(index + 1, written)
    if not line.is_at_end() { reader.lines.push_back(line) }
  }

  spec with_words = reader.lines.items()
  while reader.lines.pop_front() is some(line) {
    invariant none_is_lost(with_words, reader.lines.items())

    reader.read_entry(line)
  }

  reader.draft.settle()
}

fn Reader.read_entry(edit self, take line: Line) {
  claim if succeeds {
    is_finished(old line.number) and none_is_lost(old @lines.items(), @lines.items())
  }

  entry =
    Entry.all.first_where(entry => line.is_next(entry.name)) else fail line.expected(entry_names())
  line.keyword(entry.name)
  match entry {
    :junction => @read_post(line, is_crossing: false)
    :crossing => @read_post(line, is_crossing: true)
    :path => @read_path(line)
    :route => @read_route(line)
    :marshal => @read_volunteer(line, is_junior: false)
    :junior => @read_volunteer(line, is_junior: true)
  }
}

fn entry_names() -> Text { "one of " + Entry.all.map(entry => entry.name).join(", ") }

// Takes the next line if it begins with the keyword, and steps over that word.
fn Reader.next_line(edit self, keyword: Str) -> Line? {
  edit line = @lines.first() else return none
  if line.accept(keyword) { @lines.pop_front() } else { none }
}

fn Reader.read_post(edit self, take line: Line, is_crossing: Bool) {
  claim if succeeds { is_finished(old line.number) }

  name = line.name()
  kind: Kind = if is_crossing { :crossing(read_needs(edit line)) } else { :junction }
  line.finish()
  key = names.key(name)
  if @post_ids.has(key) { fail line.mistake("there's already a post named \"{name}\"") }
  @post_ids[key] = @draft.posts.size
  @draft.posts.push(Written { line: line.number, value: Post { name, kind } })
}

fn read_needs(edit line: Line) -> Headcount {
  if not line.accept("needs") { return default_crossing_needs }
  line.read("a number of marshals, 1 or more", word => Headcount.of(try word.to_int()))
}

fn Reader.read_post_id(self, edit line: Line) -> PostId {
  name = line.name()
  @post_ids.get(names.key(name))
    else fail line.mistake("no junction or crossing named \"{name}\" is listed above")
}

// path Bandstand to Pond 300 m
fn Reader.read_path(edit self, take line: Line) {
  claim if succeeds { is_finished(old line.number) }

  from = @read_post_id(edit line)
  line.keyword("to")
  to = @read_post_id(edit line)
  length = line.distance()
  line.finish()
  @draft.paths.push(Footpath { from, to, length })
}

// Reads a route, with the lines below its heading that belong to it.
fn Reader.read_route(edit self, take heading: Line) {
  claim if succeeds {
    is_finished(old heading.number) and none_is_lost(old @lines.items(), @lines.items())
  }

  name = heading.name()
  heading.finish()
  key = names.key(name)
  if @draft.routes.has(key) {
    fail heading.mistake("there's already a route named \"{name}\"")
  }

  var waves = List<Minutes>(), passes = List<Pass>(), rests = List<Written<Rest>>()
  var paces: (Pace, Pace)? = none
  loop {
    invariant none_is_lost(old @lines.items(), @lines.items())

    if @next_line("waves") is some(line) {
      waves.append(@read_waves(line))
    } else if @next_line("pace") is some(line) {
      if paces is not none { fail line.mistake("this route already has a pace") }
      paces = read_paces(line)
    } else if @next_line("pass") is some(line) {
      passes.push(@read_pass(line, passes.last()))
    } else if @next_line("rest") is some(line) {
      rests.push(read_rest(line))
    } else {
      break
    }
  }

  @check_section_ends("waves, pace, pass, rest")
  (fastest, slowest) = paces else fail heading.mistake("route \"{name}\" has no pace")
  if waves.is_empty() { fail heading.mistake("route \"{name}\" has no waves") }
  if passes.is_empty() { fail heading.mistake("route \"{name}\" passes no posts") }

  // This slip needs nothing but its own route, and is reported ahead of any mistake below it.
  slips.check_rests(rests, passes)
  @draft.routes[key] = Route {
    name,
    waves,
    fastest,
    slowest,
    passes,
    rests: rests.map(rest => rest.value),
  }
}

// Points to a misspelled line, before it's missed from the section that it was meant for.
fn Reader.check_section_ends(self, keywords: Str) {
  line = @lines.first() else return
  if not Entry.all.any(entry => line.is_next(entry.name)) {
    fail line.expected("{keywords} or {entry_names()}")
  }
}

// waves 09:00 09:15
fn Reader.read_waves(edit self, take line: Line) -> List<Minutes> {
  claim if succeeds { is_finished(old line.number) }

  var waves: List<Minutes> = [line.time()]
  while not line.is_at_end() { waves.push(line.time()) }
  line.finish()
  for wave in waves {
    @draft.waves.push(Written { line: line.number, value: wave })
  }

  waves
}

// pace 10:00 to 18:30 per km
fn read_paces(take line: Line) -> (Pace, Pace) {
  claim if succeeds { is_finished(old line.number) }

  fastest = line.pace()
  line.keyword("to")
  slowest = line.pace()
  line.keyword("per")
  line.keyword("km")
  line.finish()
  if fastest > slowest { fail line.mistake("the fastest pace has to come first") }
  (fastest, slowest)
}

// pass Bandstand at 1.2 km
fn Reader.read_pass(self, take line: Line, previous: Pass?) -> Pass {
  claim if succeeds { is_finished(old line.number) }

  post = @read_post_id(edit line)
  line.keyword("at")
  at = line.distance()
  line.finish()
  if previous is some(before) and at < before.at {
    fail line.mistake("passes go in walking order, but this is nearer the start than the last one")
  }

  Pass { post, at }
}

// rest at 2 km for 0 to 15 min
fn read_rest(take line: Line) -> Written<Rest> {
  claim if succeeds { is_finished(old line.number) }

  line.keyword("at")
  at = line.distance()
  line.keyword("for")
  shortest = line.minutes()
  line.keyword("to")
  longest = line.minutes()
  line.keyword("min")
  line.finish()
  if shortest > longest { fail line.mistake("the shortest rest has to come first") }
  Written { line: line.number, value: Rest { at, shortest, longest } }
}

// Reads a volunteer, with the lines below their name that belong to them.
fn Reader.read_volunteer(edit self, take heading: Line, is_junior: Bool) {
  claim if succeeds {
    is_finished(old heading.number) and none_is_lost(old @lines.items(), @lines.items())
  }

  name = heading.name()
  heading.finish()

  // Somebody who was listed twice could be counted at two posts at once.
  if not @volunteer_keys.add(names.key(name)) {
    fail heading.mistake("there's already a marshal named \"{name}\"")
  }

  var shifts = List<Written<DraftShift>>()
  var pace: Pace? = none
  var pack: Minutes? = none
  loop {
    if @next_line("shift") is some(line) {
      shifts.push(@read_shift(line))
    } else if @next_line("pace") is some(line) {
      if pace is not none { fail line.mistake("this marshal already has a pace") }
      pace = read_volunteer_pace(line)
    } else if @next_line("pack") is some(line) {
      if pack is not none { fail line.mistake("this marshal already has a packing time") }
      pack = read_pack(line)
    } else {
      break
    }
  }

  @check_section_ends("shift, pace, pack")
  @draft.volunteers.push(DraftVolunteer { name, is_junior, pace, pack: pack else 0, shifts })
}

// pace 12:00 per km
fn read_volunteer_pace(take line: Line) -> Pace {
  claim if succeeds { is_finished(old line.number) }

  pace = line.pace()
  line.keyword("per")
  line.keyword("km")
  line.finish()
  pace
}

// pack 5 min
fn read_pack(take line: Line) -> Minutes {
  claim if succeeds { is_finished(old line.number) }

  pack = line.minutes()
  line.keyword("min")
  line.finish()
  pack
}

// shift Bandstand from 09:00 until 10:30
fn Reader.read_shift(self, take line: Line) -> Written<DraftShift> {
  claim if succeeds { is_finished(old line.number) }

  post = @read_post_id(edit line)
  line.keyword("from")
  from = read_start(edit line)
  line.keyword("until")
  until = read_end(edit line)
  line.finish()

  // With two typed times, the mistake is in this line alone, so it's reported ahead of any below
  // it. A start that's tied to a pass can't be compared until the draft is settled.
  if from is :time(start) and until is :time(end) and end <= start {
    fail line.mistake("a shift has to end after it starts (after midnight, write 01:00 as 25:00)")
  }

  Written { line: line.number, value: DraftShift { post, from, until } }
}

// 09:00, or 5 min before Family
fn read_start(edit line: Line) -> Start {
  // Either keyword is enough, so that a slip in the other isn't blamed on the number.
  if not (line.is_ahead(1, "min") or line.is_ahead(2, "before")) { return :time(line.time()) }
  lead = line.whole_number("whole minutes, such as 5")
  line.keyword("min")
  line.keyword("before")
  :before(lead, read_pass_name(edit line))
}

// 10:30, clear, or clear of Family
fn read_end(edit line: Line) -> End {
  if not line.accept("clear") { return :time(line.time()) }
  if line.accept("of") { :clear_of(read_pass_name(edit line)) } else { :clear }
}

// Family, or Family pass 2
fn read_pass_name(edit line: Line) -> PassName {
  route = line.name()
  number: WholeNumber? = if line.accept("pass") {
    line.whole_number("the number of a pass, such as 2")
  } else {
    none
  }

  PassName { route, key: names.key(route), number }
}
