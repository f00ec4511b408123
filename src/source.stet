// Reads the lines that all three input files are made of. A line is a list of words. A word in
// double quotes may have spaces, with \" and \\ for those two characters, and # begins a comment.

// What's wrong with a file, and on which line, unless it's that something was left out.
pub data Mistake { line: Int?, message: Text }

// The words of one line that haven't been read yet.
pub type Line { pub readonly number: Int, words: List<Text>, next: Size = 0 }

type Thousandths = Decimal(3)

const blanks = ascii_set(" \t")

// Returns a file's bytes as text.
pub fn decode(bytes: [u8]) -> Str {
  if bytes.utf8() is some(text) { return text }
  index = bytes.split('\n').list().find_where(line => line.utf8() is none)
  fail Mistake { line: index.map(at => at + 1), message: "it isn't UTF-8 text" }
}

// Calls `handle` for each line that has words. It's a mistake if `handle` leaves some unread.
pub fn each_line(text: Str, handle: fn(edit Line) fails Mistake) {
  for index, content in text.trim_prefix("\u{feff}").lines() {
    var line = Line { number: index + 1, words: split(content, index + 1) }
    if line.is_at_end() { continue }
    handle(edit line)
    if not line.is_at_end() { fail line.mistake("didn't expect '{line.words[line.next]}'") }
  }
}

fn split(content: Str, number: Int) -> List<Text> {
  var words = List<Text>(), at = content.skip(0, blanks)
  while at < content.size and content[at] != '#' {
    if content[at] == '"' {
      words.push(read_quoted(content, edit at, number))
    } else {
      start = at
      while at < content.size and content[at] is not ' ' | '\t' | '#' { at += 1 }
      words.push(content[start..at])
    }

    at = content.skip(at, blanks)
  }

  // An editor may show what follows a CR as a line of its own, so a comment mustn't hide it.
  if content[at..].trim_end().has('\r') {
    fail Mistake { line: number, message: "a line has to end with LF or CR LF, and not CR alone" }
  }

  words
}

// Moves `at` from the opening quote to just past the closing one.
fn read_quoted(content: Str, edit at: Int, number: Int) -> Text {
  var word = ""
  at += 1
  var start = at
  while content.get(at) is some(byte) {
    if byte == '"' {
      word.add(content[start..at])
      at += 1
      return word
    }

    if byte == '\\' and content.get(at + 1) is some('"' | '\\') {
      word.add(content[start..at])
      at += 1
      start = at
    }

    at += 1
  }

  fail Mistake { line: number, message: "a closing quote is missing" }
}

pub fn Line.is_at_end(self) -> Bool { @next >= @words.size }
pub fn Line.mistake(self, message: Str) -> Mistake { Mistake { line: @number, message } }

// In these methods, `what` says what's expected, as in "a radius".
pub fn Line.word(edit self, what: Str) -> Text {
  if @is_at_end() { fail @mistake("expected {what}, but the line ended") }
  @next += 1
  @words[@next - 1]
}

pub fn Line.parsed<T: Owned>(edit self, what: Str, parse: fn(Str) -> T?) -> T {
  word = @word(what)
  parse(word) else fail @mistake("expected {what}, but found '{word}'")
}

pub fn Line.whole(edit self, what: Str, low: Int, high: Int) -> Int {
  word = @word(what)
  if word.to_int() is some(number) and low <= number <= high { return number }
  fail @mistake("expected {what}, a whole number from {low} to {high}, but found '{word}'")
}

// Reads a number with up to three decimal places exactly. The limits are in thousandths too.
pub fn Line.thousandths(edit self, what: Str, low: Int, high: Int) -> Int {
  word = @word(what)
  if Thousandths.read(word) is some(number) and low <= number.units <= high { return number.units }
  range = "from {show_thousandths(low)} to {show_thousandths(high)}"
  fail @mistake("expected {what}, {range} with at most 3 decimals, but found '{word}'")
}

pub fn show_thousandths(units: Int) -> Text {
  Thousandths.units(units).text().without_trailing_zeros()
}
