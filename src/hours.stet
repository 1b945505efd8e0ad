// The times that a rule starts and ends at, and where they fall in a night.
import time { Date }
import ./clocks { Clocks, Instant }
import ./night { ClockTime, NightTime, Span, minutes_per_day, night_time, noon, reading_in_night }
import ./sun { Darkness }

pub type Event = sunset | sunrise

// Real minutes after a sunset or a sunrise, up to six hours either way.
pub type SunAmount = Int where -360 <= it <= 360

pub type Time = fixed(ClockTime) | sun(Event, SunAmount)

// A part of any night, as it's written.
pub data Hours { start: Time, end: Time }

// A night in which the sun sets and then rises.
pub data Sky { night: Date, darkness: Darkness }

pub table HoursError | message: Str {
  crosses_noon       | "isn't within one night, which runs from 12:00 to 12:00"
  backward           | "doesn't go forward"
}

// Refuses hours that can't be meant as a part of one night, wherever the town is.
pub fn Hours.of(start: Time, end: Time) -> Hours {
  match (start, end) {
    (:fixed(first), :fixed(last)) => if Span.between(first, last) is none {
      fail HoursError.crosses_noon
    }
    (:sun(first, from), :sun(last, to)) if first == last => if to <= from {
      fail HoursError.backward
    }
    else => if start.starts_in_morning() and end.ends_in_evening() { fail HoursError.crosses_noon }
  }

  Hours { start, end }
}

fn Time.starts_in_morning(self) -> Bool {
  match self {
    :fixed(at) => at < noon
    :sun(event, _) => event == :sunrise
  }
}

fn Time.ends_in_evening(self) -> Bool {
  match self {
    :fixed(at) => at > noon or at == 0
    :sun(event, _) => event == :sunset
  }
}

pub fn Hours.follows_sun(self) -> Bool {
  claim result != (@start is :fixed(_) and @end is :fixed(_))

  @start is :sun(_, _) or @end is :sun(_, _)
}

// Returns where the hours fall in a night, or none if their end isn't after their start. Only sun
// times need a sky.
pub fn Hours.span(self, sky: Sky?, clocks: Clocks) -> Span? {
  claim if self is Hours { start: :fixed(start), end: :fixed(end) } {
    result == Span.between(start, end)
  }

  // They run from their start to their end and no further, so they never wrap round.
  claim if @start.in_night(sky, clocks) is some(start) and @end.in_night(sky, clocks) is some(at) {
    end = if @end == :fixed(noon) { minutes_per_day } else { at }
    if start < end {
      result is some(span) and span.start == start and span.end == end
    } else {
      result is none
    }
  }

  start = try @start.in_night(sky, clocks)
  end = if @end == :fixed(noon) { minutes_per_day } else { try @end.in_night(sky, clocks) }
  if start < end { Span { start, end } } else { none }
}

fn Time.in_night(self, sky: Sky?, clocks: Clocks) -> NightTime? {
  claim match self {
    :fixed(at) => result == (at - 12 * 60).floor_mod(24 * 60)
    :sun(event, amount) => if sky is some(tonight) {
      result == tonight.sun_time(event, amount, clocks)
    }
  }

  match self {
    :fixed(at) => night_time(at)
    :sun(event, amount) => (try sky).sun_time(event, amount, clocks)
  }
}

// Returns the time on the clock's face that takes effect at this sun time.
pub fn Sky.sun_time(self, event: Event, amount: SunAmount, clocks: Clocks) -> NightTime {
  reading = clocks.next_new_reading(@moment_of(event) + amount)
  (reading - reading_in_night(@night, 0)).clamp(0, minutes_per_day)
}

pub fn Sky.moment_of(self, event: Event) -> Instant {
  match event {
    :sunset => @darkness.sunset
    :sunrise => @darkness.sunrise
  }
}
