fn span(start: Str, end: Str) -> Span? {
  Span.between(try parse_clock_time(start), try parse_clock_time(end))
}

test "a span may cross midnight" {
  expect span("23:00", "02:00") == Span { start: 660, end: 840 }
  expect span("00:00", "00:01") == Span { start: 720, end: 721 }
}

test "noon begins a night and ends it" {
  expect span("12:00", "17:00") == Span { start: 0, end: 300 }
  expect span("07:00", "12:00") == Span { start: 1140, end: 1440 }
  expect span("12:00", "12:00") == Span { start: 0, end: 1440 }
}

test "a span can't be empty or cross noon" {
  expect span("22:00", "22:00") is none
  expect span("07:00", "17:00") is none
  expect span("11:59", "12:01") is none
  expect span("23:00", "22:00") is none
}

test "spans that only touch don't overlap" {
  evening = Span { start: 300, end: 660 }
  expect evening.overlap(Span { start: 660, end: 840 }) is none
  expect evening.overlap(Span { start: 659, end: 840 }) == Span { start: 659, end: 660 }
}

test "two o'clock in Friday's night is on Saturday" {
  friday = Date { year: 2027, month: 1, day: 8 }
  saturday = Date { year: 2027, month: 1, day: 9 }
  expect reading_in_night(friday, night_time(120)) == reading_on_date(saturday, 120)
}

test "every time reads back as it's written" {
  for at in 0..minutes_per_day { expect parse_clock_time(format_time(at)) == at }
}

expect parse_clock_time(each("", "7:00", "24:00", "12:60", "+1:00", "1200", "12:00:00")) is none
expect "{Span { start: 660, end: 1440 }}" == "23:00 to 12:00"
