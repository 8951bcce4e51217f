// Reads one line of a plan, a word at a time.
import ./length
import ./plane { Point, Side }

// What's wrong with a line, in words for the person who typed it.
pub data Mistake { message: Text }

pub fn mistake(take message: Text) -> Mistake { Mistake { message } }

const blank = ascii_set(" \t")
const word_end = ascii_set(" \t#")

// `rest` begins just after the last word that was read.
pub type Words { pub readonly rest: Str }

pub fn Words.new(line: Str) -> Words { Words { rest: line } }

fn Words.ahead(self) -> Str { @rest[@rest.skip(0, blank)..] }

// A # begins a comment.
pub fn Words.is_finished(self) -> Bool { @ahead().is_empty() or @ahead().starts_with("#") }

fn Words.peek(self) -> Str {
  ahead = @ahead()
  ahead[..(ahead.find_in(word_end) else ahead.size)]
}

fn Words.pass(edit self, size: Size) { @rest = @rest[@rest.skip(0, blank) + size..] }

pub fn Words.expected(self, what: Str) -> Mistake {
  found = if @is_finished() { "the line ends" } else { "found \"{@peek()}\"" }
  mistake("expected {what}, but {found}")
}

// Reads the next word if `meaning` makes something of it.
pub fn Words.read<T: Owned>(edit self, what: Str, meaning: fn(Str) -> T?) -> T {
  value = meaning(@peek()) else fail @expected(what)
  @pass(@peek().size)
  value
}

// Reads the next word if it's this one.
pub fn Words.accept(edit self, keyword: Str) -> Bool {
  is_next = @peek() == keyword
  if is_next { @pass(keyword.size) }
  is_next
}

pub fn Words.keyword(edit self, keyword: Str) {
  if not @accept(keyword) { fail @expected("\"{keyword}\"") }
}

// A name of several words goes in double quotes.
pub fn Words.name(edit self) -> Text {
  if not @ahead().starts_with("\"") {
    return @read("a name", word => if word.is_empty() { none } else { some(Text(word)) })
  }

  (quoted, some(_)) = @ahead()[1..].cut('"') else fail mistake("a name has no closing quote")
  if quoted.is_blank() { fail mistake("a name can't be blank") }

  name = Text(quoted)
  @pass(name.size + 2)
  name
}

pub fn Words.side(edit self) -> Side { @read("north, south, east or west", Side.from_name) }

pub fn Words.length(edit self) -> Int {
  @read("a length of up to 100m, such as 76, 76.5, 1.2m or 30in", length.parse)
}

pub fn Words.point(edit self) -> Point {
  x = @length()
  plane.point(x, @length())
}

// Reads a keyword and its measurement, which has to be in a range.
pub fn Words.measurement(edit self, keyword: Str, low: Int, high: Int) -> Int {
  claim if succeeds { low <= result <= high }

  @keyword(keyword)
  @length_between(keyword, low, high)
}

pub fn Words.length_between(edit self, what: Str, low: Int, high: Int) -> Int {
  claim if succeeds { low <= result <= high }

  value = @length()
  if low <= value <= high { return value }
  fail mistake("the {what} has to be from {length.show(low)} to {length.show(high)}")
}

pub fn Words.finish(self) {
  if not @is_finished() { fail @expected("nothing more") }
}
