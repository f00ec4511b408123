fn words_of(text: Str) -> List<Text> {
  var words = List<Text>()
  each_line(text, (edit line) => {
    while not line.is_at_end() { words.push(line.word("a word")) }
  })

  words
}

test "words, comments and quotes" {
  expect words_of("\u{feff}a  b\r\n\n\tc# d\n# e") == ["a", "b", "c"]
  expect words_of(`"a # é" "" "\"\\\n"`) == ["a # é", "", `"\\n`]
  expect words_of("a\n\"b\\\"") fails Mistake {
    line: some(2),
    message: "a closing quote is missing",
  }
}

test "any word can be written in quotes" (word: Text) {
  if word.has('\n') { return }
  escaped = word.replace(`\`, `\\`).replace(`"`, `\"`)
  expect words_of("\"{escaped}\"") == [word]
}

fn length_or_message(text: Str) -> Text {
  var length = 0
  each_line(text, (edit line) => { length = line.thousandths("a length", -500, 9000) }) catch e {
    return e.message
  }

  "{length}"
}

test length_or_message {
  "9"      => "9000"
  "-0.5"   => "-500"
  "1.001"  => "1001"
  "1 2"    => "didn't expect '2'"
  "9.001"  => "expected a length, from -0.5 to 9 with at most 3 decimals, but found '9.001'"
  "1.0001" => "expected a length, from -0.5 to 9 with at most 3 decimals, but found '1.0001'"
  "nan"    => "expected a length, from -0.5 to 9 with at most 3 decimals, but found 'nan'"
}

test "a comment doesn't swallow the lines of a file that ends them with CR alone" {
  expect words_of("# My picture\rcircle 0 0 100\r") fails Mistake {
    line: some(1),
    message: "a line has to end with LF or CR LF, and not CR alone",
  }
}
