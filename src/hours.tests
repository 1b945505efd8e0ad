import ./clocks { clocks_changing }
import ./night { parse_clock_time }

// The night of 1 January 1970, by a clock that starts at UTC. The sun is down from 18:00 to 06:00.
const sky = Sky {
  night: Date { year: 1970, month: 1, day: 1 },
  darkness: Darkness { sunset: 18 * 60, sunrise: 30 * 60 },
}

fn fixed(text: Str) -> Time { :fixed(parse_clock_time(text) else panic("not a time")) }

fn laid(start: Time, end: Time, clocks: Clocks = Clocks.new(0)) -> Text {
  if Hours { start, end }.span(sky, clocks) is some(span) { "{span}" } else { "nothing" }
}

test "either end may follow the sun" {
  expect laid(:sun(:sunset, 20), :sun(:sunrise, -20)) == "18:20 to 05:40"
  expect laid(fixed("12:00"), :sun(:sunset, 0)) == "12:00 to 18:00"
  expect laid(:sun(:sunrise, 0), fixed("12:00")) == "06:00 to 12:00"
}

test "hours whose end isn't after their start do nothing, and don't wrap round" {
  expect laid(fixed(each("06:00", "06:01")), :sun(:sunrise, 0)) == "nothing"
  expect laid(:sun(:sunset, 360), :sun(:sunrise, -360)) == "nothing"
  expect laid(fixed("05:59"), :sun(:sunrise, 0)) == "05:59 to 06:00"
}

test "a sun time outside its night is taken as the night's start or end" {
  expect laid(:sun(:sunset, -360), :sun(:sunset, 0), Clocks.new(-60)) == "12:00 to 17:00"
  expect laid(:sun(:sunset, -360), :sun(:sunset, -300), Clocks.new(-60)) == "nothing"
  expect laid(:sun(:sunrise, 0), :sun(:sunrise, 360), Clocks.new(60)) == "07:00 to 12:00"
  expect laid(:sun(:sunrise, 330), fixed("12:00"), Clocks.new(60)) == "nothing"
}

test "an amount is real minutes, across a skipped hour" {
  clocks = clocks_changing(13, 60)  // 01:00 becomes 02:00.
  expect laid(:sun(:sunrise, -301), :sun(:sunrise, 0), clocks) == "00:59 to 07:00"
  expect laid(:sun(:sunrise, -300), :sun(:sunrise, 0), clocks) == "02:00 to 07:00"
}

test "a sun time waits until a repeat is over" {
  clocks = clocks_changing(14, -60)  // 02:00 becomes 01:00.
  (amount, start) = each((-241, "01:59"), (-240, "02:00"), (-181, "02:00"), (-179, "02:01"))
  expect laid(:sun(:sunrise, amount), :sun(:sunrise, 0), clocks) == "{start} to 05:00"
}
