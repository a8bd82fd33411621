// Takes one line of a layouts file apart, a word at a time.
import decimal { Places }
import ./amount { Amount }
import ./catalog { Cost }
import ./field { Limits }

// `line` is none if the mistake is something that the whole file lacks.
pub data Mistake { line: Int?, message: Text }

pub type Line { pub readonly number: Int, words: List<Str>, used: Size }

const name_letters = ascii_set_where(c => c is 'a'..='z' | 'A'..='Z' | '0'..='9' | '_' | '-' | '.')

// Some editors begin a new line at these and some don't, so it's unclear where a comment ends.
fn is_line_break(char: Char) -> Bool {
  char is '\r' | '\u{b}' | '\u{c}' | '\u{85}' | '\u{2028}' | '\u{2029}'
}

pub fn Line.new(number: Int, text: Str) -> Line {
  if text.trim().char_list().any(is_line_break) {
    fail Mistake { line: number, message: "this line has a break in it that isn't LF or CR LF" }
  }

  (before_comment, _) = text.cut('#')
  Line { number, words: before_comment.words().list(), used: 0 }
}

pub fn Line.is_finished(self) -> Bool { @used == @words.size }

pub fn Line.mistake(self, message: Str) -> Mistake { Mistake { line: @number, message } }

// Says what should have been in place of the next word.
pub fn Line.expected(self, wanted: Str) -> Mistake {
  word = @words.get(@used) else return @mistake("expected {wanted}, but the line ends")
  @mistake("expected {wanted}, but found `{word}`")
}

// Takes the next word, which `convert` has to accept.
pub fn Line.next<T: Owned>(edit self, wanted: Str, convert: fn(Str) -> T?) -> T {
  word = @words.get(@used) else fail @expected(wanted)
  value = convert(word) else fail @expected(wanted)
  @used += 1
  value
}

// Whether the next word is this one.
pub fn Line.is_at(self, keyword: Str) -> Bool { @words.get(@used) == keyword }

// Takes the next word only if it's this one.
pub fn Line.accept(edit self, keyword: Str) -> Bool {
  if not @is_at(keyword) { return false }
  @used += 1
  true
}

pub fn Line.demand(edit self, keyword: Str) {
  if not @accept(keyword) { fail @expected("`{keyword}`") }
}

pub fn Line.finish(self) {
  if not @is_finished() { fail @expected("the end of the line") }
}

// A name is printed in CSV as it is, so it has nothing that would need quotes.
pub fn Line.name(edit self) -> Text {
  @next("a name made of letters, digits, `_`, `-` and `.`", word => as_name(word))
}

fn as_name(word: Str) -> Text? {
  if word.bytes.all(byte => name_letters.has(byte)) { "{word}" } else { none }
}

// Reads a keyword and then a cost.
pub fn Line.cost(edit self, keyword: Str) -> Cost {
  @demand(keyword)
  @next("a cost from 0 to 1000000", word => Cost.of(try amount.parse(word, 0)))
}

pub fn Line.amount(edit self, decimals: Places) -> Amount {
  @next("a number {precision(decimals)}", word => amount.parse(word, decimals))
}

// Reads LOW..HIGH, or one number that stands for both.
pub fn Line.limits(edit self, decimals: Places) -> Limits {
  limits = @next("a number or LOW..HIGH {precision(decimals)}", word => {
    (low, high) = word.cut_text("..")
    Limits { low: try amount.parse(low, decimals), high: try amount.parse(high else low, decimals) }
  })

  if limits.low > limits.high { fail @mistake("the range's low end is above its high end") }
  limits
}

fn precision(decimals: Places) -> Text {
  "of up to 30 digits, with {decimals.with_noun("decimal", "decimals")}"
}

test "a line is read in order, as far as its comment" {
  var line = Line(7, "  usually -1.5..2 cost 4 # cost 5")
  expect not line.accept("rises") and line.accept("usually")
  expect line.limits(1) == Limits { low: -15, high: 20 }
  expect line.finish() fails Mistake {
    line: 7,
    message: "expected the end of the line, but found `cost`",
  }

  expect line.cost("cost") == 4 and line.is_finished()
  expect line.amount(1) fails Mistake {
    line: 7,
    message: "expected a number of up to 30 digits, with 1 decimal, but the line ends",
  }
}
