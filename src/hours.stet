// The times that a rule starts and ends at, and where they fall in a night.
import time { Date }
import ./clocks { Clocks, Instant }
import ./night { ClockTime, NightTime, Span, minutes_per_day, night_time, noon, reading_in_night }
import ./sun { Darkness }

pub type Event = sunset | sunrise

// Real minutes after a sunset or a sunrise, up to six hours either way.
pub type Amount = Int where -360 <= it <= 360

pub type Time = fixed(ClockTime) | sun(Event, Amount)

// A part of any night, as it's written.
pub data Hours { start: Time, end: Time }

// A night in which the sun sets and then rises.
pub data Sky { night: Date, darkness: Darkness }

pub fn Hours.follows_sun(self) -> Bool { @start is :sun(_, _) or @end is :sun(_, _) }

// Returns where the hours fall in a night, or none if their end isn't after their start. Only sun
// times need a sky.
pub fn Hours.span(self, sky: Sky?, clocks: Clocks) -> Span? {
  claim if self is Hours { start: :fixed(start), end: :fixed(end) } {
    result == Span.between(start, end)
  }

  start = try @start.in_night(sky, clocks)
  end = if @end == :fixed(noon) { minutes_per_day } else { try @end.in_night(sky, clocks) }
  if start < end { Span { start, end } } else { none }
}

fn Time.in_night(self, sky: Sky?, clocks: Clocks) -> NightTime? {
  match self {
    :fixed(at) => night_time(at)
    :sun(event, amount) => (try sky).sun_time(event, amount, clocks)
  }
}

// Returns the time on the clock's face that takes effect at this sun time.
pub fn Sky.sun_time(self, event: Event, amount: Amount, clocks: Clocks) -> NightTime {
  reading = clocks.next_new_reading(@moment_of(event) + amount)
  (reading - reading_in_night(@night, 0)).clamp(0, minutes_per_day)
}

pub fn Sky.moment_of(self, event: Event) -> Instant {
  match event {
    :sunset => @darkness.sunset
    :sunrise => @darkness.sunrise
  }
}
