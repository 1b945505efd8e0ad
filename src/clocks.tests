// A clock at UTC, and the readings at which it takes other offsets.
fn clocks_with(changes: [(Int, Int)]) -> Clocks {
  var clocks = Clocks.new(0)
  for (reading, offset) in changes { expect clocks.add_change(reading, offset) }
  clocks
}

// A clock at UTC that changes once, in the night of 1 January 1970.
pub fn clocks_changing(hours_after_noon: Int, offset_minutes: Int) -> Clocks {
  clocks_with([((12 + hours_after_noon) * 60, offset_minutes)])
}

test "a clock that never changes keeps its offset" {
  expect Clocks.new(330).reaches(1000) == 670
  expect Clocks.new(-1439).reaches(0) == 1439
  expect Clocks.new(1439).reaches(0) == -1439
}

test "every skipped time is reached at the jump" {
  clocks = clocks_with([(60, 60)])  // 01:00 becomes 02:00.
  expect [59, 60, 90, 120, 121].map(reading => clocks.reaches(reading)) == [59, 60, 60, 60, 61]
  expect clocks.offset_at(59) == 0 and clocks.offset_at(60) == 60
}

test "a repeated time is reached at its first showing" {
  clocks = clocks_with([(120, -60)])  // 02:00 becomes 01:00.
  expect [59, 60, 90, 119, 120].map(reading => clocks.reaches(reading)) == [59, 60, 90, 119, 180]
}

test "the clocks may change again during a repeated hour" {
  clocks = clocks_with([(120, -60), (90, 0)])  // 02:00 becomes 01:00, then 01:30 becomes 02:30.
  expect [119, 120, 150, 151].map(reading => clocks.reaches(reading)) == [119, 150, 150, 151]
}

test "the next new reading is the clock's own, except in a repeat" {
  clocks = clocks_with([(120, -60), (90, 0)])  // 02:00 becomes 01:00, then 01:30 becomes 02:30.
  expect [119, 120, 149, 150].map(at => clocks.next_new_reading(at)) == [119, 120, 120, 150]
}

test "a repeat may last nearly two days, and have changes within it" {
  clocks = clocks_with([(0, 1439), (2000, -1439), (100, -1438)])
  expect [560, 561, 3438, 3439].map(at => clocks.next_new_reading(at)) == [1999, 2000, 2000, 2001]
}

test "a change has to come after the one before it" {
  var clocks = clocks_with([(60, 60)])
  expect not clocks.add_change(each(0, 90, 120), 0)
  expect clocks == clocks_with([(60, 60)])
  expect clocks.add_change(121, 0)
}
