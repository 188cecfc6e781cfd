table End | text: Str {
  lf      | "\n"
  cr_lf   | "\r\n"
  cr      | "\r"
}

// The reader below takes `wrong` for a mistake.
type Word = left | right | wrong
data Line { words: List<Word>, has_comment: Bool, end: End }

fn Line.content(self) -> Text { @words.map(word => word.name).join(" ") }

fn Line.text(self) -> Text {
  @content() + if @has_comment { "# wrong" } else { "" }
}

// Returns the words of each line that's read, and then any mistake.
fn read(text: Str) -> List<Text> {
  var seen = List<Text>()
  each_line(text, words => {
    if words.has("wrong") { refuse("it's wrong") }
    seen.push(words.join(" "))
  }) catch mistake {
    seen.push(mistake.message)
  }

  seen
}

test "whatever ends its lines, a file has the same words on the same lines" (
  lines: List<Line>,
  last: Line,
) {
  var text = "", expected = List<Text>(), number = 0
  for at, line in lines + [last] {
    written = line.text() + if at < lines.size { line.end.text } else { "" }

    // An LF straight after a CR is the rest of a CR LF, and not an empty line.
    if not (text.ends_with("\r") and written == "\n") { number += 1 }
    text.add(written)
    if line.words.is_empty() or expected.any(each => each.starts_with("line ")) { continue }
    expected.push(if line.words.has(:wrong) { "line {number}: it's wrong" } else { line.content() })
  }

  expect read(text) == expected
}

expect read("\r\n\r\r\n\n\rwrong") == ["line 6: it's wrong"]
