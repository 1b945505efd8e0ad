import random
import time

fn seconds(text: Str) -> Int { (time.parse(text) else panic("not a moment")).seconds() }
fn minute(text: Str) -> Instant { seconds("{text}:00Z") / 60 }

// The times were worked out separately, by the steps of NOAA's calculator, which solves for the
// hour angle and doesn't search.
test "sunset and sunrise are within 15 seconds of NOAA's, and go to the nearest minute" {
  (latitude, longitude, sunset, sunrise) = each(
    (51.53, -0.21, "2027-10-30T16:37:52Z", "2027-10-31T06:52:04Z"),
    (51.53, -0.21, "2000-02-11T17:07:17Z", "2000-02-12T07:21:51Z"),
    (65.0, 25.47, "2027-06-21T21:21:05Z", "2027-06-21T23:18:54Z"),
    (65.0, -147.7, "2099-12-21T23:36:43Z", "2099-12-22T20:01:47Z"),
    (65.0, -18.0, "2063-04-30T21:39:37Z", "2063-05-01T04:37:43Z"),
    (-65.0, -64.0, "2000-12-22T03:15:42Z", "2000-12-22T05:13:34Z"),
    (-65.0, 140.0, "2099-08-01T06:02:22Z", "2099-08-01T23:28:17Z"),
    (0.0, 180.0, "2050-03-20T06:10:46Z", "2050-03-20T18:03:57Z"),
    (0.0, -180.0, "2050-11-04T05:46:57Z", "2050-11-04T17:40:03Z"),
    (-33.85, 151.2, "2027-09-23T07:51:50Z", "2027-09-23T19:42:57Z"),
  )

  place = Location { latitude, longitude }
  (set, rise) = (seconds(sunset), seconds(sunrise))
  expect place.height(F64(set - 15) / 60.0) > 0.0 > place.height(F64(set + 15) / 60.0)
  expect place.height(F64(rise - 15) / 60.0) < 0.0 < place.height(F64(rise + 15) / 60.0)
  expect place.darkness(set / 60 - 60, set / 60 + 23 * 60)
    == Darkness { sunset: (set + 30) / 60, sunrise: (rise + 30) / 60 }
}

const london = Location { latitude: 51.53, longitude: -0.21 }

test "a sunset may be at the start and a sunrise at the end, and neither any further out" {
  (sunset, sunrise) = (minute("2027-10-30T16:38"), minute("2027-10-31T06:52"))
  expect london.darkness(sunset, sunrise) == Darkness { sunset, sunrise }
  expect london.darkness(sunset + 1, sunrise) is none
  expect london.darkness(sunset, sunrise - 1) is none
  expect london.darkness(sunset, sunset) is none
}

test "the first sunset counts, and a sunrise before it doesn't" {
  expect london.darkness(minute("2027-10-30T03:00"), minute("2027-11-02T03:00"))
    == Darkness { sunset: minute("2027-10-30T16:38"), sunrise: minute("2027-10-31T06:52") }
}

test "the sun doesn't set and rise in a polar summer or winter" {
  place = Location { latitude: each(69.65, -78.0, 90.0, -90.0), longitude: 18.96 }
  start = minute(each("2027-06-21T11:00", "2027-12-21T11:00"))
  expect place.darkness(start, start + minutes_per_day) is none
}

// Looks at every minute.
fn watch(place: Location, start: Instant, end: Instant) -> Darkness? {
  var sunset: Instant? = none
  for at in start..=end {
    (was_up, is_up) = (place.height(F64(at) - 0.5) > 0.0, place.height(F64(at) + 0.5) > 0.0)
    if was_up and not is_up { sunset = sunset else at }
    if is_up and sunset is some(first) { return Darkness { sunset: first, sunrise: at } }
  }

  none
}

test "the search skips no crossing, anywhere or in any year" (seed: u64) {
  var rng = random.new(seed)
  place = Location { latitude: rng.float() * 180.0 - 90.0, longitude: rng.float() * 360.0 - 180.0 }
  start = minute("0000-01-01T00:00") + rng.below(3_652_425 * minutes_per_day)
  end = start + 2 * minutes_per_day
  expect place.darkness(start, end) == watch(place, start, end)
}

test "the search skips no crossing where the sun only just sets or rises" {
  (latitude, first) =
    each((65.75, "2027-06-15T12:00"), (67.4, "2027-12-15T06:00"), (89.9, "2027-03-12T12:00"))

  place = Location { latitude, longitude: 0.0 }
  for day in 0..12 {
    start = minute(first) + day * minutes_per_day
    end = start + 2 * minutes_per_day
    expect place.darkness(start, end) == watch(place, start, end)
  }
}
