table Ending | text: Str {
  unix       | "\n"
  windows    | "\r\n"
  old_mac    | "\r"
}

table Content | text: Str     | is_skipped: Bool {
  blank       | " "           | true
  comment     | "# 1 2 Ford"  | true
  entry       | "4 2 Weir #2" | false
}

test "each line is passed on with its number, however the lines end" (
  lines: List<(Content, Ending)>,
) {
  var text = "", expected = List<Text>(), found = List<Text>()
  for index, (content, ending) in lines {
    text.add(content.text + ending.text)
    if not content.is_skipped { expected.push("{index + 1}: {content.text}") }
  }

  each_line(text, line => found.push("{line.number}: {line.words.join(" ")}"))
  expect found == expected
}
