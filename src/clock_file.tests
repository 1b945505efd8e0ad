fn read(text: Str) -> Clocks { parse(Source { name: "c", text }).clocks }

fn covered(text: Str) -> Text {
  coverage = parse(Source { name: "c", text }).coverage
  "{coverage.first} to {coverage.last}"
}

fn mistake(text: Str) -> Text {
  _ = read(text) catch e { return e.text() }
  "accepted"
}

fn mistake_in(change: Str) -> Text { mistake("offset +01:00\n{change}") }

test "a place whose clocks never change only gives its offset" {
  expect read("# India\noffset +05:30\n") == Clocks.new(330)
  expect read("offset -00:30") == Clocks.new(-30)
}

test "a change is at the time that the clocks would have shown" {
  clocks = read("offset +01:00\n1970-01-01 02:00 forward 1h30m\n1970-01-02 00:00 back 30m")
  expect [59, 60, 1289, 1290].map(at => Int(clocks.offset_at(at))) == [60, 150, 150, 120]
}

test "a change may be of any whole number of minutes" {
  for minutes in 1..1440 {
    expect read("offset +00:00\n2027-03-28 01:00 forward {minutes}m").last_offset() == minutes
    expect read("offset +00:00\n2027-03-28 01:00 back {minutes}m").last_offset() == -minutes
  }
}

test "all of a century's changes take effect, each at its minute" {
  var text = "offset +00:00\n"
  for year in 2000..2100 {
    text.add("{year}-03-28 01:00 forward 1h\n{year}-10-31 02:00 back 1h\n")
  }

  clocks = read(text)
  for year in 2000..2100 {
    // Both changes are at 01:00 UTC.
    spring = Date { year, month: 3, day: 28 }.day_number() * 1440 + 60
    autumn = Date { year, month: 10, day: 31 }.day_number() * 1440 + 60
    expect [spring - 1, spring, autumn - 1, autumn].map(at => Int(clocks.offset_at(at)))
      == [0, 60, 60, 0]
  }
}

test "a file covers the years from its earliest change to its latest, or all if it has none" {
  expect covered("offset +05:30") == "0000-01-01 to 9999-12-31"
  expect covered("offset +00:00\n2027-03-28 01:00 forward 1h\n2030-10-27 02:00 back 1h")
    == "2027-01-01 to 2030-12-31"
}

test "a change's year is the one that's written, even if the clocks go back over New Year" {
  back = "offset +01:00\n2028-01-01 00:30 back 1h"
  expect covered(back) == "2028-01-01 to 2028-12-31"
  expect covered("{back}\n2027-12-31 23:45 forward 1h") == "2027-01-01 to 2028-12-31"
}

test "a `covers` line gives just its nights, and changes outside them still count" {
  changes =
    each("", "2026-03-29 01:00 forward 1h", "2027-10-31 02:00 back 1h\n2030-03-31 01:00 forward 1h")
  range = each("2027-06-01 to 2028-03-24", "2027-06-01 to 2027-06-01")
  text = "offset +00:00\n\n# checked\ncovers {range}\n{changes}"
  expect covered(text) == range
  expect read(text) == read("offset +00:00\n{changes}")
}

test "a `covers` line that's misplaced or repeated" {
  line = "covers 2027-01-01 to 2027-12-31"
  expect mistake("{line}\noffset +00:00") == "c:1: error: {offset_expected}"
  expect mistake_in("{each(line, "2027-03-28 01:00 forward 1h")}\n{line}")
    == "c:3: error: a clock file can have one `covers` line, as the next line after `offset`"
}

test "mistakes in a `covers` line" {
  rest = each("", "2027-01-01", "2027-01-01 - 2027-12-31", "2027-01-01 to 2027-12-31 inclusive")
  expect mistake_in("covers {rest}")
    == "c:2: error: expected a line such as `covers 2027-01-01 to 2028-03-24`"
  expect mistake_in(each("covers 2027-02-29 to 2027-12-31", "covers 2027-01-01 to 2027-02-29"))
    == "c:2: error: `2027-02-29` isn't a date such as 2027-03-28"
  expect mistake_in("covers 2027-01-02 to 2027-01-01")
    == "c:2: error: the range ends before it starts"
}

test "mistakes in the offset" {
  expect mistake("# nothing") == "c: error: {offset_expected}"
  expect mistake("2027-03-28 01:00 forward 1h") == "c:1: error: {offset_expected}"
  word = each("01:00", "+1", "+24:00", "-")
  expect mistake("offset {word}") == "c:1: error: `{word}` isn't an offset from -23:59 to +23:59"
}

test "mistakes in a change" {
  expect mistake_in(each("offset +02:00", "2027-03-28 01:00 ahead 1h"))
    == "c:2: error: {change_expected}"
  expect mistake_in("2027-02-29 01:00 back 1h")
    == "c:2: error: `2027-02-29` isn't a date such as 2027-03-28"
  expect mistake_in("2027-03-28 24:00 back 1h")
    == "c:2: error: `24:00` isn't a time from 00:00 to 23:59"
  amount = each("1", "0m", "-1h", "90s", "hour")
  expect mistake_in("2027-03-28 01:00 back {amount}")
    == "c:2: error: `{amount}` isn't a number of whole minutes above 0, such as 1h or 30m"
}

test "changes that can't happen" {
  expect mistake_in("2027-03-28 01:00 {each("forward 23h", "back 25h", "back 99999h")}")
    == "c:2: error: this would put the clocks a day or more from UTC"
  expect mistake_in(each("9999-12-31 23:30 forward 1h", "0000-01-01 00:30 back 1h"))
    == "c:2: error: this would put the clocks outside the years 0000 to 9999"
  expect mistake_in("2027-10-31 03:00 back 1h\n2027-03-28 02:00 forward 1h")
    == "c:3: error: this change has to come later than the one above it"
}

test "a change that's listed twice is refused" {
  change = "2027-10-31 02:00 {each("back", "forward")} 1h"
  expect mistake_in("{change}\n{change}")
    == "c:3: error: the clocks already change at this date and time"
}
