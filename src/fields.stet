// What the machine file and the artwork file share: lines of words, comments and numbers.

// Lengths are whole micrometers. Ten meters is more than any engraver's bed, and keeps every
// product of two lengths exact in an Int.
pub const max_length = 10_000_000

pub type Coordinate = Int where -max_length <= it <= max_length
pub type Length = Int where 1 <= it <= max_length

// What's wrong with a line, in words for the person who wrote it.
pub data BadLine { message: Text }

// What's wrong with a file. It has no line number if something is missing.
pub data BadFile { line_number: Int?, message: Text }

type Millimeters = Decimal(3)

// Calls `handle` with each line's number, its first word and the words after that. `#` starts a
// comment.
pub fn each_line(text: Str, handle: fn(Int, Str, [Str]) fails BadLine) {
  // `lines` doesn't end a line at a bare CR, though editors do.
  plain = text.replace("\r\n", "\n").replace("\r", "\n")
  for index, line in plain.lines() {
    (content, _) = line.cut('#')
    words = content.words().list()
    if words.is_empty() { continue }
    handle(index + 1, words[0], words[1..]) catch e {
      fail BadFile { line_number: index + 1, message: e.message }
    }
  }
}

pub fn whole_number(name: Str, word: Str, low: Int, high: Int) -> Int {
  claim if succeeds { low <= result <= high }

  if word.to_int() is some(number) and low <= number <= high { return number }
  fail BadLine { message: "{name} has to be a whole number from {low} to {high}, not `{word}`" }
}

pub fn coordinate(word: Str) -> Coordinate { micrometers("a position", word, -max_length) }

pub fn length(word: Str) -> Length { micrometers("a size", word, 1) }

fn micrometers(name: Str, word: Str, low: Int) -> Int {
  claim if succeeds { low <= result <= max_length }

  if Millimeters.read(word) is some(value) and low <= value.units <= max_length {
    return value.units
  }

  range = "from {millimeters(low)} to {millimeters(max_length)} mm"
  fail BadLine { message: "{name} has to be {range}, with at most 3 decimals, not `{word}`" }
}

// Writes a length for a message.
pub fn millimeters(microns: Int) -> Text {
  Millimeters.units(microns).text().without_trailing_zeros()
}

test coordinate {
  "12"    => 12_000
  "-0.5"  => -500
  "0.001" => 1
  "10000" => 10_000_000
}

test "a length that isn't exact or in range is refused" {
  expect length(
    each("0", "-1", "0.0015", "10000.001", "1,5", "wide", "99999999999999999999")
  ) fails BadLine { .. }
}
