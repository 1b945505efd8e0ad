// Relates what the local clock reads to real time.
import ./night { Reading, minutes_per_day }

// A real moment, in minutes after 1970-01-01 00:00 UTC.
pub type Instant = Int

// How many minutes the local clock is ahead of UTC.
pub type Offset = Int where -minutes_per_day < it < minutes_per_day

// The clock takes this offset from `at` onward, when it would have read `due`.
data Change { at: Instant, due: Reading, offset: Offset }

pub type Clocks { first_offset: Offset, changes: List<Change> }
  claim every j in 0..@changes.size {
    every i in 0..j { @changes[i].at < @changes[j].at }
  }

  claim every i, change in @changes {
    change.due == change.at + if i == 0 { @first_offset } else { @changes[i - 1].offset }
  }

  // The clocks never move twice for one date and time, even if they come round to it again.
  claim every j in 0..@changes.size {
    every i in 0..j { @changes[i].due != @changes[j].due }
  }

pub fn Clocks.new(offset: Offset) -> Clocks {
  claim every at: Int { result.reading(at) == at + offset }
  claim every at: Int { result.is_settled_before(at) }

  Clocks { first_offset: offset, changes: [] }
}

// All the changes come before this moment.
pub spec fn Clocks.is_settled_before(self, at: Int) -> Bool {
  every change in @changes { change.at < at }
}

// This clock is `before` with one more change: just as that would have shown `shown`, it moves by
// `shift` minutes. Every earlier moment reads as it did.
pub spec fn Clocks.is_moved_from(self, before: Clocks, shown: Int, shift: Int) -> Bool {
  jump = shown - before.last_offset()
  before.is_settled_before(jump)
    and before.reading(jump) == shown
    and @is_settled_before(jump + 1)
    and every at: Int {
      @reading(at) == before.reading(at) + if at < jump { 0 } else { shift }
    }
}

// Adds a change that happens when the clock would have read `reading`. Returns false unless that's
// after all the changes so far.
pub fn Clocks.add_change(edit self, reading: Reading, offset: Offset) -> Bool {
  proved require not @has_change_due(reading)
  claim result == (old self).is_settled_before(reading - (old self).last_offset())
  claim if result {
    @is_moved_from(old self, reading, offset - (old self).last_offset())
  } else {
    self == old self
  }

  at = reading - @last_offset()
  if @changes.last() is some(last) and at <= last.at { return false }
  @changes.push(Change { at, due: reading, offset })
  true
}

pub fn Clocks.has_change_due(self, reading: Reading) -> Bool {
  @changes.any(change => change.due == reading)
}

pub fn Clocks.last_offset(self) -> Offset { @offset_after(@changes.size) }

// What the clock reads at a real moment, which depends on the latest change up to then.
pub spec fn Clocks.reading(self, at: Int) -> Int {
  at
    + if @changes.find_last_where(change => change.at <= at) is some(latest) {
      @changes[latest].offset
    } else {
      @first_offset
    }
}

pub fn Clocks.offset_at(self, at: Instant) -> Offset {
  claim at + result == @reading(at)

  @offset_after(@count_changes(at))
}

// Returns the first moment when the clock shows `reading` or anything later. This one definition
// gives clock changes their meaning: a skipped time is reached at the jump, and a repeated time
// only on its first showing.
pub fn Clocks.reaches(self, reading: Reading) -> Instant {
  claim @reading(result) >= reading
  claim every at: Int {
    if at < result { @reading(at) < reading }
  }

  // No clock is a whole day ahead, so it can't reach the reading any sooner than this.
  var earliest = reading - minutes_per_day
  for count in @count_changes(earliest)..@changes.size {
    candidate = max(earliest, reading - @offset_after(count))
    if candidate < @changes[count].at { return candidate }
    earliest = @changes[count].at
  }

  max(earliest, reading - @last_offset())
}

// Returns what the clock reads at `at`, unless it's repeating itself then. In that case, it returns
// the first reading that the clock has yet to show.
pub fn Clocks.next_new_reading(self, at: Instant) -> Reading {
  claim result >= @reading(at)
  claim every past: Int {
    if past < at { @reading(past) < result }
  }

  claim result == @reading(at) or any past: Int { past < at and @reading(past) + 1 == result }

  // Offsets differ by less than two days, so no repeat lasts longer.
  (first, count) = (@count_changes(at - 2 * minutes_per_day), @count_changes(at))
  var reading = at + @offset_after(count)
  for index in first..count {
    invariant every i in 0..index { @changes[i].due <= reading }
    invariant reading == @reading(at) or any i in 0..index { @changes[i].due == reading }

    reading = max(reading, @changes[index].due)
  }

  prove every past: Int {
    if past < at { @reading(past) < reading }
  } by {
    reads_below(self, past, at, reading)
  }

  prove every i in 0..count { @reading(@changes[i].at - 1) + 1 == @changes[i].due }

  reading
}

// After any moment, the clock runs forward until it's next changed.
proof fn reads_below(clocks: Clocks, past: Int, at: Int, limit: Int) {
  require past < at and clocks.reading(at) <= limit
  require every change in clocks.changes {
    if change.at <= at { change.due <= limit }
  }

  claim clocks.reading(past) < limit
}

// Returns how many changes have happened by `at`.
fn Clocks.count_changes(self, at: Instant) -> Size {
  claim result <= @changes.size
  claim every i, change in @changes { (i < result) == (change.at <= at) }

  @changes.partition_point(change => change.at <= at)
}

// Returns the offset once the first `count` changes have happened.
fn Clocks.offset_after(self, count: Size) -> Offset {
  if count == 0 { @first_offset } else { @changes[count - 1].offset }
}
