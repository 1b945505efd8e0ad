// All that Unicode says ends a line, and so all that an editor may show as doing so.
table Ending | chars: Str {
  lf         | "\n"
  cr_lf      | "\r\n"
  cr         | "\r"
  vt         | "\u{b}"
  ff         | "\u{c}"
  next_line  | "\u{85}"
  line       | "\u{2028}"
  paragraph  | "\u{2029}"
}

// A line as its writer sees it.
data Written { has_word: Bool, has_comment: Bool, ending: Ending }

// Returns what's left of a file for its parser, or none if it's refused.
fn kept(text: Str) -> Text? {
  source = Source { name: "s", text }
  lines = source.lines() catch _ { return none }
  lines.map(line => line.text).join("\n")
}

test "however its lines end, a file is refused or keeps every word outside its comments" (
  lines: List<Written>,
) {
  var text = ""
  for line in lines {
    if line.has_word { text.add("word") }
    if line.has_comment { text.add(" # note") }
    text.add(line.ending.chars)
  }

  match kept(text) {
    some(left) => {
      expect left.count("word") == lines.count(line => line.has_word)
      expect not left.contains("note")
    }
    none => expect lines.any(line => line.has_comment and line.ending is not :lf | :cr_lf)
  }
}

test "a comment may hold any character that doesn't end a line" {
  for code in 0..0x1_0000 {
    character = "{Char.of(u32(code)) else continue}"
    if Ending.all.any(ending => ending.chars == character) { continue }
    expect kept("word # no{character}te\nword") == "word\nword"
  }
}
