// Reads the calendar language, and stops at the first mistake.
part sections, declarations

import ./amount { AmountError, parse_amount }
import ./calendar { Calendar, Town, WrittenRule }
import ./dates { Nights, is_weekday, parse_nights }
import ./hours { SunAmount, Event, Hours, HoursError, Time }
import ./layers { Level }
import ./night { parse_clock_time }
import ./program { Delay }
import ./source { Line, Mistake, Source }
import ./sun { Location }

// Each file may use the groups and the location of any other, so their order doesn't matter, except
// to which mistake is reported. That's the first one in this order:
// 1. File by file: a comment that hides lines, a mistake at the top, and a stray character in the
//    line that ends the top.
// 2. File by file: a mistake in a calendar.
// The mentions are gathered first, so that a line isn't blamed for using a group or the location if
// the fault may lie in the line that was meant to declare it.
pub fn parse(sources: [Source]) -> Town {
  files = sources.map(source => Sections.of(source))
  mentions = Mentions.of(files)
  declared = Declarations.of(files, mentions)
  declared.town_with(parse_calendars(files, mentions))
}

fn parse_calendars(files: [Sections], mentions: Mentions) -> List<Calendar> {
  var calendars = List<Calendar>(), names = Names {}
  for file in files {
    lines = file.below
    var start = 0
    for end in 1..=lines.size {
      if end < lines.size and keyword(lines[end]) != "calendar" { continue }
      header = parse_header(lines[start])
      names.declare("calendar", header.name, lines[start])
      calendar = parse_body(header, lines[start + 1..end], mentions)
      if calendar.rules.is_empty() { fail lines[start].mistake("this calendar has no rules") }
      calendars.push(calendar)
      start = end
    }
  }

  calendars
}

fn undeclared(name: Str, line: Line) -> Mistake {
  line.mistake("no `groups` line declares `{name}`")
}

fn breaks_name(c: Char) -> Bool { c.is_space() or c.is_unsafe_to_print() }

fn is_one_word(name: Str) -> Bool { not name.chars.any(breaks_name) }

// The groups or the calendars that have been declared, in order, with the place of each.
type Names { places: Map<Text, Text> = Map() }

fn Names.declare(edit self, kind: Str, name: Str, line: Line) {
  if not is_one_word(name) {
    fail line.mistake("a {kind}'s name has to be one word, which `{name}` isn't")
  }

  if @places.get(name) is some(place) {
    fail line.mistake("the {kind} `{name}` is already declared at {place}")
  }

  @places[name] = line.place
}

fn Names.list(self) -> List<Text> { @places.keys() }

data Header { name: Str, layer: Int }

fn parse_header(line: Line) -> Header {
  line.check_characters()
  ["calendar", name, "layer", digits] =
    line.words() else fail line.mistake("expected a line such as `calendar weekend layer 2`")

  layer = digits.parse_digits(10) else fail line.mistake("`{digits}` isn't a layer's number")
  Header { name, layer }
}

// One of the lines begins with this word, and lists these nights.
spec fn lists_nights(lines: [Line], word: Str, nights: Nights) -> Bool {
  any line in lines {
    keyword(line) == word and parse_night_list(line) returns list and list.has(nights)
  }
}

spec fn lists_group(lines: [Line], name: Text) -> Bool {
  any line in lines {
    keyword(line) == "for" and any item in split_list(line) { item == name }
  }
}

// The calendar's limits are all that its lines list, however many lines that takes, and no more.
spec fn has_limits_of(calendar: Calendar, lines: [Line]) -> Bool {
  (every name: Text { calendar.groups.has(name) == lists_group(lines, name) })
    and (every nights: Nights { calendar.on.has(nights) == lists_nights(lines, "on", nights) })
    and (every nights: Nights {
      calendar.during.has(nights) == lists_nights(lines, "during", nights)
    })
    and every nights: Nights {
      calendar.except.has(nights) == lists_nights(lines, "except", nights)
    }
}

spec fn is_limit(line: Line) -> Bool { keyword(line) is "for" | "on" | "during" | "except" }

// Each of the other lines gives the calendar a rule on its layer, and it has no more.
spec fn has_rules_of(calendar: Calendar, header: Header, lines: [Line]) -> Bool {
  calendar.rules.size == lines.count(line => not is_limit(line))
    and (every rule in calendar.rules { rule.layer == header.layer })
    and every line in lines {
      is_limit(line) or parse_rule(header, line) returns rule and calendar.rules.has(rule)
    }
}

fn parse_body(header: Header, lines: [Line], mentions: Mentions) -> Calendar {
  claim if succeeds {
    has_limits_of(result, lines) and has_rules_of(result, header, lines)
  }

  var calendar = Calendar {}
  for done, line in lines {
    invariant has_limits_of(calendar, lines[..done])
    invariant has_rules_of(calendar, header, lines[..done])

    line.check_characters()
    word = keyword(line)

    // Below a rule, such a line would look as if it only applied to the rules after it.
    if word is "for" | "on" | "during" | "except" and not calendar.rules.is_empty() {
      fail line.mistake("`{word}` applies to the whole calendar, so it goes above the rules")
    }

    match word {
      "groups" => fail line.mistake("`groups` goes at the top of a file, and a calendar uses `for`")
      "location" | "delay" =>
        fail line.mistake("`{word}` goes at the top of a file, above its calendars")
      "for" => for at, name in items(line) {
        invariant every group: Text {
          calendar.groups.has(group)
            == (lists_group(lines[..done], group)
              or any item in split_list(line)[..at] { item == group })
        }

        if not mentions.groups.has(name) { fail undeclared(name, line) }
        calendar.groups.add(name)
      }
      "on" => calendar.on.append(parse_night_list(line))
      "during" => calendar.during.append(parse_night_list(line))
      "except" => calendar.except.append(parse_night_list(line))
      else => {
        rule = parse_rule(header, line)
        if rule.hours.follows_sun() and not mentions.has_location {
          fail line.mistake(
            "this rule follows the sun, so a file needs a line such as `location 51.53N 0.21W` at its top"
          )
        }

        calendar.rules.push(rule)
      }
    }
  }

  calendar
}

fn parse_night_list(line: Line) -> List<Nights> {
  written = items(line)
  list = written.map(item => {
    parse_nights(item.words().list()) catch e { fail line.mistake("`{item}`: {e.message}") }
  })

  // `Friday, 24 December` looks like one night, but a comma means "or".
  for at, item in written {
    if is_weekday(item) and list.get(at + 1) is some(:yearly(_, _) | :once(_, _)) {
      fail line.mistake(
        "`{item}, {written[at + 1]}` would mean every {item} as well, so leave out the weekday or, to mean both, put them on separate lines"
      )
    }
  }

  list
}

fn parse_rule(header: Header, line: Line) -> WrittenRule {
  [start, "to", end, "at", percent] = line.words() else fail line.mistake(
    "expected a rule such as `23:00 to 05:00 at 40%`, or `for`, `on`, `during` or `except`"
  )

  hours = Hours.of(
    parse_rule_time(line, start),
    parse_rule_time(line, end),
  ) catch HoursError(error) {
    fail line.mistake("{start} to {end} {error.message}")
  }

  level = parse_level(percent) else fail line.mistake("`{percent}` isn't a level from 0% to 100%")
  citation = "{line.place}: calendar {header.name}: {start} to {end} at {level}%"
  WrittenRule { layer: header.layer, hours, level, citation }
}

fn parse_rule_time(line: Line, word: Str) -> Time {
  if parse_clock_time(word) is some(at) { return :fixed(at) }
  event =
    Event.all.first_where(event => word.starts_with(event.name)) else fail line.not_a_time(word)

  amount = parse_sun_amount(word[event.name.size..]) catch e {
    expected = "a time such as {event.name}-1h30m, with whole minutes from 1m to 6h"
    fail e.mistake(line, word, expected)
  }

  :sun(event, amount)
}

// Reads what follows `sunset` or `sunrise`. A decimal point is reported ahead of a missing sign.
fn parse_sun_amount(text: Str) -> SunAmount {
  if text.is_empty() { return 0 }
  has_sign = text[0] is '+' | '-'
  minutes = parse_amount(if has_sign { text[1..] } else { text })
  if not has_sign { fail AmountError.unsuitable }
  SunAmount.of(if text[0] == '-' { -minutes } else { minutes }) else fail AmountError.unsuitable
}

fn parse_level(word: Str) -> Level? { Level.of(try (try word.strip_suffix("%")).parse_digits(10)) }

fn keyword(line: Line) -> Str {
  line.text.words().first() else panic("a line is never blank")
}

fn after_first_word(text: Str) -> Str {
  word = text.words().first() else panic("the line's words have been counted")
  text[word.size..].trim()
}

// Returns the items of a line's list. There's always one, and none is empty.
fn items(line: Line) -> List<Str> {
  list = split_list(line)
  if list.has("") {
    fail line.mistake("an item is missing from this line's list")
  }

  list
}

// Returns what follows the keyword, split at commas.
fn split_list(line: Line) -> List<Str> {
  line.text[keyword(line).size..].split(',').map(item => item.trim())
}
