// What calendar files and clock files have in common: lines, comments and mistakes.

pub data Source { name: Text, text: Text }

// A line without its comment. `place` is written as in "town.lamps:12".
pub data Line { place: Text, text: Str }

pub data Mistake { place: Text, message: Text }

pub Mistake is Shown {
  fn text(self) -> Text { "{@place}: error: {@message}" }
}

// Only LF and CR LF end a line here, but an editor may show any of these as ending one too.
const other_line_ends = "\r\u{b}\u{c}\u{85}\u{2028}\u{2029}"

// Returns the lines that say something.
pub fn Source.lines(self) -> List<Line> {
  var lines = List<Line>()
  for index, written in @text.lines() {
    start = comment_start(written)
    line = Line { place: "{@name}:{index + 1}", text: written[..start].trim() }
    if written[start..].trim_end().chars.any(c => other_line_ends.chars.has(c)) {
      line.check_characters()
      fail line.mistake(
        "this comment hides more lines, so save the file with LF or CR LF line endings"
      )
    }

    if not line.text.is_empty() { lines.push(line) }
  }

  lines
}

// Returns where the line's comment begins, or its size if it has none.
fn comment_start(line: Str) -> Size {
  for at, byte in line.bytes {
    if byte == '#' and (at == 0 or line[at - 1] is ' ' | '\t') { return at }
  }

  line.size
}

// Outside a comment, these would mislead whoever reads the line.
table Stray      | characters: Str                  | taken_as: Str {
  no_break_space | "\u{a0}\u{202f}"                 | " "
  invisible      | "\u{ad}\u{200b}\u{2060}\u{feff}" | ""
  hash           | "#"                              | " "
}

fn Stray.has(self, c: Char) -> Bool { @characters.chars.has(c) }

fn Stray.message(self, first: Char) -> Text {
  match self {
    :no_break_space => "this line has a no-break space, so replace it with an ordinary one"
    :invisible => {
      code = Int(first).hex(4).upper_ascii()
      "this line has the invisible character U+{code}, so remove it or retype the line"
    }
    :hash => "`#` needs a space before it to begin a comment, and can't be part of a name"
  }
}

// Refuses a line with a stray character. A parser calls this as it comes to each line, so that a
// mistake higher up the file is still the one that's reported.
pub fn Line.check_characters(self) {
  if not @has_stray() { return }
  fail @mistake(Stray.all.filter_map(stray => stray.message(try @first_of(stray))).join("; "))
}

pub fn Line.has_stray(self) -> Bool { Stray.all.any(stray => @first_of(stray) is not none) }

fn Line.first_of(self, stray: Stray) -> Char? { @text.chars.first_where(c => stray.has(c)) }

// Returns the words that a reader would see, even in a line that `check_characters` refuses.
pub fn Line.without_strays(self) -> Text {
  var text = copy @text
  for stray in Stray.all {
    for c in stray.characters.chars { text = text.replace("{c}", stray.taken_as) }
  }

  text
}

pub fn Line.words(self) -> List<Str> { @text.words().list() }
pub fn Line.mistake(self, message: Str) -> Mistake { Mistake { place: @place, message } }

pub fn Line.not_a_time(self, word: Str) -> Mistake {
  @mistake("`{word}` isn't a time from 00:00 to 23:59")
}
