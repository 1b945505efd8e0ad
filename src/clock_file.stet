// Reads the file of clock changes, and stops at the first mistake.
import time { Date }
import ./amount { parse_amount }
import ./clocks { Clocks, Offset }
import ./coverage { Coverage }
import ./night { date_of, parse_clock_time, reading_on_date }
import ./source { Line, Mistake, Source }

pub data ClockFile { clocks: Clocks, coverage: Coverage }

// A clock file with these lines says what the clocks do on this night. Without a `covers` line, it
// covers whole years, from the earliest that's written in its changes to the latest, or every night
// if it has none.
pub spec fn accounts_for(lines: [Line], night: Date) -> Bool {
  if lines.size <= 1 { return true }
  if is_covers_line(lines[1]) { return names_night(lines[1], night) }
  (any line in lines[1..] { date_on(line) is some(date) and date.year <= night.year })
    and any line in lines[1..] { date_on(line) is some(date) and date.year >= night.year }
}

spec fn names_night(line: Line, night: Date) -> Bool {
  line.words() is ["covers", from, "to", to]
    and Date.parse(from) is some(first)
    and Date.parse(to) is some(last)
    and first.day_number() <= night.day_number() <= last.day_number()
}

spec fn date_on(line: Line) -> Date? {
  if line.words() is [day, ..] { Date.parse(day) } else { none }
}

// How many lines come before the changes.
spec fn lines_before_changes(lines: [Line]) -> Int {
  if lines.size > 1 and is_covers_line(lines[1]) { 2 } else { 1 }
}

pub fn parse(source: Source) -> ClockFile {
  // Each line after `offset` and any `covers` is added as a change, once and in order.
  claim if succeeds {
    source.lines() returns all and add_change.calls.size == all.size - lines_before_changes(all)
  }

  claim before add_change(_, line) {
    source.lines() returns all
      and all.get(add_change.calls.size + lines_before_changes(all)) is some(next)
      and line == next
  }

  claim if succeeds {
    source.lines() returns all
      and every night: Date { result.coverage.has(night) == accounts_for(all, night) }
  }

  lines = source.lines()
  first = lines.first() else fail Mistake { place: source.name, message: offset_expected }
  first.check_characters()
  ["offset", word] = first.words() else fail first.mistake(offset_expected)
  offset =
    parse_offset(word) else fail first.mistake("`{word}` isn't an offset from -23:59 to +23:59")

  stated: Coverage? = if lines.get(1) is some(second) and is_covers_line(second) {
    parse_covers(second)
  } else {
    none
  }

  changes = lines[if stated is none { 1 } else { 2 }..]

  var clocks = Clocks.new(offset), dates = List<Date>()
  for done, line in changes {
    invariant dates.size == done and every at, date in dates { date_on(changes[at]) == date }

    dates.push(add_change(edit clocks, line))
  }

  ClockFile { clocks, coverage: stated else Coverage.of_years(dates) }
}

const offset_expected = "a clock file begins with a line such as `offset +00:00`"

fn is_covers_line(line: Line) -> Bool { line.words() is ["covers", ..] }

fn parse_covers(line: Line) -> Coverage {
  claim if succeeds {
    every night: Date { result.has(night) == names_night(line, night) }
  }

  line.check_characters()
  ["covers", from, "to", to] =
    line.words() else fail line.mistake("expected a line such as `covers 2027-01-01 to 2028-03-24`")

  first = parse_date(line, from)
  last = parse_date(line, to)
  if last.is_before(first) { fail line.mistake("the range ends before it starts") }
  Coverage { first, last }
}

// Returns the date that's written on the line.
fn add_change(edit clocks: Clocks, line: Line) -> Date {
  claim if succeeds { date_on(line) == result }

  // The clocks move at the date and time on the line, by its amount and in its direction.
  claim if succeeds {
    line.words() is [day, at, direction, amount]
      and Date.parse(day) is some(date)
      and parse_clock_time(at) is some(time_of_day)
      and parse_amount(amount) returns minutes
      and clocks.is_moved_from(
        old clocks,
        date.day_number() * 24 * 60 + time_of_day,
        if direction == "back" { -minutes } else { minutes },
      )
  }

  line.check_characters()
  if is_covers_line(line) {
    fail line.mistake("a clock file can have one `covers` line, as the next line after `offset`")
  }

  [day, at, direction, amount] = line.words() else fail line.mistake(change_expected)
  date = parse_date(line, day)
  reading = reading_on_date(date, parse_clock_time(at) else fail line.not_a_time(at))
  minutes = parse_amount(amount) catch e {
    fail e.mistake(line, amount, "a number of whole minutes above 0, such as 1h or 30m")
  }

  shift = match direction {
    "forward" => minutes
    "back" => -minutes
    else => fail line.mistake(change_expected)
  }

  offset = Offset.of(clocks.last_offset() + shift)
    else fail line.mistake("this would put the clocks a day or more from UTC")

  if date_of(reading + shift) is none {
    fail line.mistake("this would put the clocks outside the years 0000 to 9999")
  }

  if clocks.has_change_due(reading) {
    fail line.mistake("the clocks already change at this date and time")
  }

  if not clocks.add_change(reading, offset) {
    fail line.mistake("this change has to come later than the one above it")
  }

  date
}

const change_expected = "expected a change such as `2027-03-28 01:00 forward 1h`, or `back 1h`"

fn parse_date(line: Line, word: Str) -> Date {
  Date.parse(word) else fail line.mistake("`{word}` isn't a date such as 2027-03-28")
}

fn parse_offset(word: Str) -> Offset? {
  if word.strip_prefix("-") is some(behind) { return -(try parse_clock_time(behind)) }
  parse_clock_time(try word.strip_prefix("+"))
}
