// One line of a plan, read a word at a time. Each number's range is checked here.
import scan
import unicode
import ./plan { Metres, Minutes, Pace }

type Kilometres = Decimal(3)
pub type WholeNumber = Int where it >= 0

// Why a plan was refused. There's no line if the mistake is in the plan as a whole.
pub data Mistake { line: Int?, message: Text }

// Something that can still be refused after its line has been read, with that line's number.
pub data Written<T> { line: Int, value: T }

pub fn Written.mistake(self, message: Str) -> Mistake { Mistake { line: @line, message } }

pub type Line { pub readonly number: Int, words: List<Text>, position: Size = 0 }

// Splits the text at spaces. Double quotes keep a name together, and # begins a comment.
pub fn Line.new(number: Int, text: Str) -> Line {
  var scanner = scan.new(text), words = List<Text>()
  loop {
    _ = scanner.eat_chars_while(c => c.is_space())
    if scanner.is_at_end() { return Line { number, words } }
    if scanner.eat("#") {
      _ = scanner.eat_chars_while(c => not is_line_break(c))
    } else if scanner.eat("\"") {
      words.push(scanner.eat_until('"'))
      if not scanner.eat("\"") {
        fail Mistake { line: number, message: "a quote isn't closed" }
      }
    } else {
      words.push(scanner.eat_chars_while(c => not c.is_space() and c != '#'))
    }
  }
}

// Pasted text can have these in place of a newline. A comment that ran past one would hide words
// that the organizer sees on a line of their own.
fn is_line_break(c: Char) -> Bool {
  c is '\r' | '\u{b}' | '\u{c}' | '\u{85}' | '\u{2028}' | '\u{2029}'
}

pub fn Line.is_at_end(self) -> Bool { @position == @words.size }

pub fn Line.mistake(self, message: Str) -> Mistake { Mistake { line: @number, message } }

pub fn Line.expected(self, what: Str) -> Mistake {
  word = @words.get(@position) else return @mistake("expected {what}, but the line ends")
  @mistake("expected {what}, but found \"{word}\"")
}

// Reads the next word with `parse`, or fails, saying `what` should have been there.
pub fn Line.read<T: Owned>(edit self, what: Str, parse: fn(Str) -> T?) -> T {
  word = @words.get(@position) else fail @expected(what)
  value = parse(word) else fail @expected(what)
  @position += 1
  value
}

pub fn Line.is_next(self, keyword: Str) -> Bool { @is_ahead(0, keyword) }

// Whether the keyword comes after this many more words.
pub fn Line.is_ahead(self, skipped: Size, keyword: Str) -> Bool {
  @words.get(@position + skipped) is some(word) and word.equals_no_case_ascii(keyword)
}

// Steps over the keyword if it comes next, and returns whether it did.
pub fn Line.accept(edit self, keyword: Str) -> Bool {
  if not @is_next(keyword) { return false }
  @position += 1
  true
}

pub fn Line.keyword(edit self, keyword: Str) {
  if not @accept(keyword) { fail @expected("\"{keyword}\"") }
}

pub fn Line.finish(self) {
  claim succeeds == (@position == @words.size)

  if not @is_at_end() { fail @expected("the end of the line") }
}

pub fn Line.name(edit self) -> Text { @read("a name", parse_name) }

pub fn Line.time(edit self) -> Minutes {
  @read("a time such as 09:30", word => Minutes.of(try parse_sixtieths(word)))
}

pub fn Line.pace(edit self) -> Pace {
  @read("a pace in minutes and seconds, such as 12:30", word => Pace.of(try parse_sixtieths(word)))
}

pub fn Line.minutes(edit self) -> Minutes {
  @read("whole minutes, below 6000", word => Minutes.of(try word.parse_digits(10)))
}

pub fn Line.whole_number(edit self, what: Str) -> WholeNumber {
  @read(what, word => WholeNumber.of(try word.parse_digits(10)))
}

// Reads two words, such as "1.25 km" or "300 m".
pub fn Line.distance(edit self) -> Metres {
  is_in_metres = @is_ahead(1, "m")
  metres = @read(
    "a distance such as 1.25 km or 300 m, in whole metres and below 10,000 km",
    word => {
      if is_in_metres {
        Metres.of(try word.parse_digits(10))
      } else {
        Metres.of((try Kilometres.read(word)).units)
      }
    },
  )

  if not (@accept("km") or @accept("m")) { fail @expected("\"km\" or \"m\"") }
  metres
}

fn parse_name(word: Str) -> Text? {
  name = unicode.trim(word)
  if name.is_empty() { none } else { name }
}

// Reads 9:05 or 09:05 as 9 * 60 + 5.
fn parse_sixtieths(word: Str) -> Int? {
  (before, some(after)) = word.cut(':') else return none
  whole = try before.parse_digits(10)
  part = try after.parse_digits(10)
  if whole >= 100 or after.size != 2 or part >= 60 { return none }
  Int(whole) * 60 + Int(part)
}
