table Ending          | text: Str {
  unix                | "\n"
  windows             | "\r\n"
  old_mac             | "\r"
  vertical_tab        | "\u{b}"
  form_feed           | "\u{c}"
  next_line           | "\u{85}"
  line_separator      | "\u{2028}"
  paragraph_separator | "\u{2029}"
}

table Content | text: Str     | is_skipped: Bool {
  blank       | " "           | true
  comment     | "# 1 2 Ford"  | true
  entry       | "4 2 Weir #2" | false
}

test "each line is passed on with its number, however the lines end" (
  lines: List<(Content, Ending)>,
) {
  var text = "", expected = List<Text>(), found = List<Text>()
  for index, (content, ending) in lines {
    text.add(content.text + ending.text)
    if not content.is_skipped { expected.push("{index + 1}: {content.text}") }
  }

  each_line(text, line => found.push("{line.number}: {line.words.join(" ")}"))
  expect found == expected
}

test "just those characters end a line" {
  for code in 0..=0x10ffff {
    character = Char.of(u32(code)) else continue
    var count = 0
    each_line("a{character}b", _ => count += 1)
    expect count == if code is 10..=13 | 0x85 | 0x2028 | 0x2029 { 2 } else { 1 }
  }
}
