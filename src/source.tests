import ./calendar { Town }
import ./calendar_file
import ./clock_file { ClockFile }

// All that Unicode says ends a line, and so all that an editor may show as doing so.
table Ending | chars: Str {
  lf         | "\n"
  cr_lf      | "\r\n"
  cr         | "\r"
  vt         | "\u{b}"
  ff         | "\u{c}"
  next_line  | "\u{85}"
  line       | "\u{2028}"
  paragraph  | "\u{2029}"
}

// A line as its writer sees it.
data Written { has_word: Bool, has_comment: Bool, ending: Ending }

// Returns what's left of a file for its parser, or none if it's refused.
fn kept(text: Str) -> Text? {
  source = Source { name: "s", text }
  lines = source.lines() catch _ { return none }
  lines.map(line => line.text).join("\n")
}

test "however its lines end, a file is refused or keeps every word outside its comments" (
  lines: List<Written>,
) {
  var text = ""
  for line in lines {
    if line.has_word { text.add("word") }
    if line.has_comment { text.add(" # note") }
    text.add(line.ending.chars)
  }

  match kept(text) {
    some(left) => {
      expect left.count("word") == lines.count(line => line.has_word)
      expect not left.contains("note")
    }
    none => expect lines.any(line => line.has_comment and line.ending is not :lf | :cr_lf)
  }
}

test "a comment may hold any character that doesn't end a line" {
  for code in 0..0x1_0000 {
    character = "{Char.of(u32(code)) else continue}"
    if Ending.all.any(ending => ending.chars == character) { continue }
    expect kept("word # no{character}te\nword") == "word\nword"
  }
}

// Files with every kind of line. The first uses groups that the second declares.
table Sample | text: Str {
  uses       | "calendar late layer 2\n\tfor park, quay\n  on fri to sun, 24 dec\n\n  during 2027-01-01 to 2027-02-01\n  except 1 feb\n  22:00 to 02:00 at 5% # dim\n  02:00 to 04:00 at 9%"
  declares   | "# the town\n\ndelay 3m for park, quay\ngroups square, park\ndelay 6m for square\nlocation 51.53N 0.21W\ngroups quay\t# new\ncalendar base layer 1\n12:00 to 12:00 at 0%\ncalendar fair layer 3\n20:00 to 21:00 at 90%\nsunrise-1h to sunrise at 90%"
  clocks     | "offset +00:00\n\ncovers 2027-01-01 to 2028-03-24\n2027-03-28 01:00 forward 1h # spring\n2027-10-31 02:00 back 1h"
}

type Outcome = accepted(Town, ClockFile) | refused(Text)

// Reads all the samples, with one line of one of them replaced.
fn read_with(changed: Sample, index: Int, line: Str) -> Outcome {
  sources = Sample.all.map(sample => {
    var lines = sample.text.lines().map(each_line => copy each_line)
    if sample == changed { lines[index] = line }
    Source { name: sample.name, text: lines.join("\n") }
  })

  Outcome.accepted(calendar_file.parse(sources[..2]), clock_file.parse(sources[2])) catch e {
    :refused(e.text())
  }
}

fn has_comment(text: Str) -> Bool {
  text.starts_with("#") or text.contains(" #") or text.contains("\t#")
}

const stray_hash = "`#` needs a space before it to begin a comment, and can't be part of a name"

test "wherever a # stands, it begins a comment that's set apart, or its line is refused" {
  sample = each(Sample.all)
  for index, line in sample.text.lines() {
    expect read_with(sample, index, line) is :accepted(_, _)
    for at in 0..=line.size {
      expect read_with(sample, index, "{line[..at]}#{line[at..]}")
        == if has_comment("{line[..at]}#") {
          read_with(sample, index, line[..at])
        } else {
          :refused("{sample.name}:{index + 1}: error: {stray_hash}")
        }
    }
  }
}

test "only a space or a tab sets a comment apart" {
  rule = "22:00 to 02:00 at 5%"
  line = each("{rule}# note", "{rule}#", "{rule}# a # b", "{rule}\u{c}# note", "\u{c}# note")
  expect read_with(:uses, 6, line) == :refused("uses:7: error: {stray_hash}")
}

test "a mistake above a stray # is still the one that's reported" {
  expect read_with(:uses, 1, "for pond\nfor road#2")
    == :refused("uses:2: error: no `groups` line declares `pond`")
  expect read_with(:clocks, 1, "2027-01-01 24:00 back 1h\n2027-01-02 01:00 back 1h#")
    == :refused("clocks:2: error: `24:00` isn't a time from 00:00 to 23:59")
}

const no_break = "this line has a no-break space, so replace it with an ordinary one"

test "wherever a no-break space stands outside a comment, its line is refused for it" {
  sample = each(Sample.all)
  space = each("\u{a0}", "\u{202f}")
  for index, line in sample.text.lines() {
    for at in 0..=line.size {
      // It's put in before this character, and then in place of it.
      for rest in [line[at..], line[min(at + 1, line.size)..]] {
        outcome = read_with(sample, index, "{line[..at]}{space}{rest}")
        if has_comment(line[..at]) {
          expect outcome == read_with(sample, index, line)
        } else {
          expect outcome is :refused(error)
            and error.starts_with("{sample.name}:{index + 1}: error: {no_break}")
        }
      }
    }
  }
}

test "a no-break space is named whatever else is wrong with its line" {
  expect read_with(:uses, 6, "22:00 to 02:00 at 5%\u{a0}# dim")
    == :refused("uses:7: error: {no_break}; {stray_hash}")
  expect read_with(:uses, 6, each("25:00 to 02:00 at\u{a0}5%", "\u{a0} # hides\rmore"))
    == :refused("uses:7: error: {no_break}")
}

test "both kinds of no-break space get one message, and other spaces don't get it" {
  expect read_with(:uses, 6, "22:00 to 02:00 at\u{a0}5\u{202f}%")
    == :refused("uses:7: error: {no_break}")
  space = each("\u{2007}", "\u{2009}")
  expect read_with(:uses, 6, "22:00 to 02:00 at 5{space}%")
    == :refused("uses:7: error: `5{space}%` isn't a level from 0% to 100%")
}

test "wherever an amount goes, a decimal point anywhere in its numbers is refused" {
  (sample, index, line, prefix) = each(
    (Sample.uses, 6, "_ to 02:00 at 5%", "sunset+"),
    (Sample.uses, 6, "22:00 to _ at 5%", "sunrise-"),
    (Sample.declares, 4, "delay _ for square", ""),
    (Sample.clocks, 3, "2027-03-28 01:00 forward _", ""),
    (Sample.clocks, 4, "2027-10-31 02:00 back _", ""),
  )

  expect read_with(sample, index, line.replace("_", "{prefix}0h30m")) is :accepted(_, _)
  for amount in ["15h", "130h", "025h", "30m", "0h30m", "600s", "PT05H", "15"] {
    for at, byte in amount.bytes {
      if not byte.is_digit() { continue }
      for point in [at, at + 1] {
        word = "{prefix}{amount[..point]}.{amount[point..]}"
        expect read_with(sample, index, line.replace("_", word)) is :refused(error)
          and error.starts_with("{sample.name}:{index + 1}: error: `{word}` has a decimal point")
      }
    }
  }
}

test "a decimal point is reported ahead of a sun time's missing sign" {
  expect read_with(:uses, 6, "sunset1.5h to 02:00 at 5%") is :refused(error)
    and error.starts_with("uses:7: error: `sunset1.5h` has a decimal point")
}

test "a full stop after an amount, or a dot in a time, isn't called a decimal point" {
  expect read_with(:declares, 4, "delay 6m. for square")
    == :refused("declares:5: error: `6m.` isn't a number of whole minutes from 1m to 30m")
  expect read_with(:uses, 6, "22.30 to 02:00 at 5%")
    == :refused("uses:7: error: `22.30` isn't a time from 00:00 to 23:59")
}

fn invisible(code: Str) -> Text {
  "this line has the invisible character U+{code}, so remove it or retype the line"
}

test "wherever an invisible character stands outside a comment, its line is refused for it" {
  sample = each(Sample.all)
  (character, code) =
    each(("\u{ad}", "00AD"), ("\u{200b}", "200B"), ("\u{2060}", "2060"), ("\u{feff}", "FEFF"))
  for index, line in sample.text.lines() {
    for at in 0..=line.size {
      outcome = read_with(sample, index, "{line[..at]}{character}{line[at..]}")
      is_byte_order_mark = code == "FEFF" and index == 0 and at == 0
      if has_comment(line[..at]) or is_byte_order_mark {
        expect outcome == read_with(sample, index, line)
      } else {
        also = if line[at..].starts_with("#") { "; {stray_hash}" } else { "" }
        expect outcome == :refused("{sample.name}:{index + 1}: error: {invisible(code)}{also}")
      }
    }
  }
}

test "the error gives a line's first invisible character, not counting a byte-order mark" {
  (line, code) = each(
    ("offset\u{2060} +00:00\u{ad}\u{feff}", "2060"),
    ("\u{feff}offset\u{200b} +00:00", "200B"),
    ("\u{feff}\u{feff}offset +00:00", "FEFF"),
  )

  expect read_with(:clocks, 0, line) == :refused("clocks:1: error: {invisible(code)}")
  expect read_with(:clocks, 0, "{line}\u{a0}")
    == :refused("clocks:1: error: {no_break}; {invisible(code)}")
}
