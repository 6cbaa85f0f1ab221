table Ending | text: Str {
  lf         | "\n"
  cr_lf      | "\r\n"
  cr         | "\r"
}

// Each is indented, so that a CR and the next line's LF never make one ending.
table Content | text: Str       | has_words: Bool {
  blank       | " "             | false
  comment     | " # no words"   | false
  words       | "\tline a  b"   | true
  commented   | " line a b#c #" | true
}

fn problem(text: Str) -> BadFile? {
  each_line(text, (_, name, _) => {
    if name == "bad" { fail BadLine { message: "it's bad" } }
  }) catch e {
    return e
  }

  none
}

test "every line is read once, with its number, however it ends" (lines: List<(Content, Ending)>) {
  text = lines.map(((content, ending)) => content.text + ending.text).join("")
  var count = 0
  each_line(text, (number, name, values) => {
    expect lines[number - 1].0.has_words
    expect name == "line" and values == ["a", "b"]
    count += 1
  })

  expect count == lines.count(((content, _)) => content.has_words)
  expect problem(text + "bad")?.line_number == lines.size + 1
}
