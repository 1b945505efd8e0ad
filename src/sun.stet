// When the sun sets and rises, by Meeus's equations as NOAA's solar calculator has them.
import ./clocks { Instant }
import ./night { minutes_per_day }

// In degrees, with north and east above zero.
pub data Location { latitude: F64, longitude: F64 }

// A sunset and the next sunrise, each to the nearest minute.
pub data Darkness { sunset: Instant, sunrise: Instant }

// The sun sets and rises when its centre is this many degrees above the horizon.
const setting_altitude = -0.833

// Returns the first sunset from `start` on, and the sunrise after it, if that's no later than
// `end`.
pub fn Location.darkness(self, start: Instant, end: Instant) -> Darkness? {
  claim if result is some(dark) { start <= dark.sunset < dark.sunrise <= end }

  daylight = try @first_minute(start - 1, end, is_up: true)
  sunset = try @first_minute(daylight + 1, end, is_up: false)
  sunrise = try @first_minute(sunset + 1, end, is_up: true)
  Darkness { sunset, sunrise }
}

// Returns the first of these minutes that leaves the sun up, or down. It looks half a minute after
// each, so that a crossing belongs to the nearest one.
fn Location.first_minute(self, first: Instant, last: Instant, is_up: Bool) -> Instant? {
  claim if result is some(at) { first <= at <= last }

  // The most that the height can change in a minute, as the earth turns and as the seasons do.
  max_change = 0.0044 * @latitude.to_radians().cos() + 0.00001
  var at = first
  while at <= last {
    height = @height(F64(at) + 0.5)
    if (height > 0.0) == is_up { return at }
    minutes_to_cross = (height.abs() / max_change).to_int() else panic("a height is from -2 to 2")
    at += max(minutes_to_cross, 1)
  }

  none
}

// The sine of the sun's altitude, less what that is at sunset. So it's above zero while the sun is
// up. `at` is an Instant that may have a fraction.
fn Location.height(self, at: F64) -> F64 {
  days = at / F64(minutes_per_day)
  sun = position((days - noon_on_1_january_2000) / 36525.0)
  hour_angle = (days.floor_mod(1.0) * 360.0 - 180.0 + @longitude).to_radians() + sun.lead
  latitude = @latitude.to_radians()
  latitude.sin() * sun.declination.sin()
    + latitude.cos() * sun.declination.cos() * hour_angle.cos()
    - setting_altitude.to_radians().sin()
}

const noon_on_1_january_2000 = 10957.5  // In days after 1970-01-01 00:00 UTC.

// In radians. `lead` is the equation of time: how far the sun is ahead of one that keeps even time.
data Position { declination: F64, lead: F64 }

// `t` is in centuries after noon on 1 January 2000.
fn position(t: F64) -> Position {
  mean_longitude = (280.46646 + t * (36000.76983 + t * 0.0003032)).to_radians()
  anomaly = (357.52911 + t * (35999.05029 - t * 0.0001537)).to_radians()
  eccentricity = 0.016708634 - t * (0.000042037 + t * 0.0000001267)
  centre = anomaly.sin() * (1.914602 - t * (0.004817 + t * 0.000014))
    + (2.0 * anomaly).sin() * (0.019993 - t * 0.000101)
    + (3.0 * anomaly).sin() * 0.000289

  node = (125.04 - t * 1934.136).to_radians()
  longitude = mean_longitude + (centre - 0.00569 - 0.00478 * node.sin()).to_radians()
  tilt_seconds = 21.448 - t * (46.815 + t * (0.00059 - t * 0.001813))
  tilt = (23.0 + 26.0 / 60.0 + tilt_seconds / 3600.0 + 0.00256 * node.cos()).to_radians()

  y = (tilt / 2.0).tan().powi(2)
  lead = y * (2.0 * mean_longitude).sin()
    - 2.0 * eccentricity * anomaly.sin()
    + 4.0 * eccentricity * y * anomaly.sin() * (2.0 * mean_longitude).cos()
    - 0.5 * y * y * (4.0 * mean_longitude).sin()
    - 1.25 * eccentricity * eccentricity * (2.0 * anomaly).sin()

  Position { declination: (tilt.sin() * longitude.sin()).asin(), lead }
}
