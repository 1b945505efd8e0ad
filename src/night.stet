// Times as a clock shows them. A night runs from noon to noon, and is named for its evening's date.
import time { Date }

pub const minutes_per_day = 1440
pub const noon = 720

// Minutes after midnight on a clock's face.
pub type ClockTime = Int where 0 <= it < minutes_per_day

// Minutes on a clock's face after the noon that begins a night. The largest is the next noon.
pub type NightTime = Int where 0 <= it <= minutes_per_day

// A date and a time on the local clock, in minutes after 1970-01-01 00:00. When the clocks change,
// some readings are never shown, and some are shown twice.
pub type Reading = Int

// A part of a night, which includes its start and not its end.
pub data Span { start: NightTime, end: NightTime } where start < end

// How long until a clock that shows `from` next shows `to`, which is a whole day if they're equal.
spec fn minutes_until(from: Int, to: Int) -> Int {
  if from < to { to - from } else { to - from + 24 * 60 }
}

// Returns the part of a night between two times, or none if noon falls between them.
pub fn Span.between(start: ClockTime, end: ClockTime) -> Span? {
  claim (result is none) == (minutes_until(start, 12 * 60) < minutes_until(start, end))
  claim if result is some(span) {
    clock_time(span.start) == start and clock_time(span.end) == end
  }

  first = night_time(start)
  last = if end == noon { minutes_per_day } else { night_time(end) }
  if first < last { Span { start: first, end: last } } else { none }
}

pub fn Span.has(self, at: Int) -> Bool { @start <= at < @end }

// Returns the part of the night that's in both spans, if there is one.
pub fn Span.overlap(self, other: Span) -> Span? {
  start = max(@start, other.start)
  end = min(@end, other.end)
  if start < end { Span { start, end } } else { none }
}

pub Span is Shown {
  fn text(self) -> Text {
    "{format_time(clock_time(@start))} to {format_time(clock_time(@end))}"
  }
}

pub fn night_time(at: ClockTime) -> NightTime { (at + noon) % minutes_per_day }
fn clock_time(at: NightTime) -> ClockTime { (at + noon) % minutes_per_day }

pub fn reading_on_date(date: Date, at: ClockTime) -> Reading {
  date.day_number() * minutes_per_day + at
}

pub fn reading_in_night(night: Date, at: NightTime) -> Reading {
  // The hours after midnight belong to the evening before.
  claim every shown: ClockTime {
    if at == night_time(shown) {
      result == reading_on_date(night, shown) + if shown < 12 * 60 { 24 * 60 } else { 0 }
    }
  }

  reading_on_date(night, noon) + at
}

// Reads a time from 00:00 to 23:59. The hour needs both digits, so that nobody writes 7:00 for
// seven in the evening.
pub fn parse_clock_time(text: Str) -> ClockTime? {
  (hour_digits, some(minute_digits)) = text.cut(':') else return none
  if hour_digits.size != 2 or minute_digits.size != 2 { return none }
  hour = try hour_digits.parse_digits(10)
  minute = try minute_digits.parse_digits(10)
  if hour < 24 and minute < 60 { hour * 60 + minute } else { none }
}

pub fn format_time(at: ClockTime) -> Text { "{(at / 60).zero_pad(2)}:{(at % 60).zero_pad(2)}" }

// Returns none outside the years 0000 to 9999.
pub fn date_of(reading: Reading) -> Date? {
  Date.from_day_number(try time.DayNumber.of(reading.floor_div(minutes_per_day)))
}
