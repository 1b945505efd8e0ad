// Lays a night's plan onto real time.
import time { Date }
import ./clocks { Clocks, Instant }
import ./hours { SunAmount, Event, Sky }
import ./layers { Level, Plan, covers }
import ./night { NightTime, minutes_per_day, reading_in_night }

// Real time at one brightness, which includes its start and not its end.
pub data Period { start: Instant, end: Instant, level: Level } where start < end

// What a group does in one night. It has no periods only if the clocks skip the whole night.
pub data Program { periods: List<Period>, end: Instant }

// How many real minutes a group waits before it comes on.
pub type Delay = Int where 1 <= it <= 30

// The real moment at which a time of this night takes effect.
fn moment(clocks: Clocks, night: Date, at: NightTime) -> Instant {
  clocks.reaches(reading_in_night(night, at))
}

// The periods run from `start` to `end`, and each starts where the one before it ends.
spec fn fills(periods: [Period], start: Int, end: Int) -> Bool {
  if periods.size == 0 { return start == end }
  periods[0].start == start
    and periods[periods.size - 1].end == end
    and every i in 1..periods.size { periods[i - 1].end == periods[i].start }
}

spec fn count_levels(periods: [Period], at: Int) -> Int {
  periods.count(period => period.start <= at < period.end)
}

// Any period that has a moment from `start` up to `end` is at this level.
spec fn holds_level(periods: [Period], start: Int, end: Int, level: Int) -> Bool {
  every period in periods {
    if max(start, period.start) < min(end, period.end) { period.level == level }
  }
}

pub fn Program.of(plan: Plan, night: Date, clocks: Clocks) -> Program {
  spec night_start = moment(clocks, night, 0)
  spec night_end = moment(clocks, night, minutes_per_day)

  // The moments are in order, and every real moment of the night has exactly one brightness.
  claim fills(result.periods, night_start, night_end) and result.end == night_end
  claim every at: Int {
    count_levels(result.periods, at) == if night_start <= at < night_end { 1 } else { 0 }
  }

  // Each part of the plan runs once, from when the clock first reaches its start until it first
  // reaches its end.
  claim every stretch in plan.stretches {
    holds_level(
      result.periods,
      moment(clocks, night, stretch.span.start),
      moment(clocks, night, stretch.span.end),
      stretch.level,
    )
  }

  var periods = List<Period>(), start = moment(clocks, night, 0)
  for done, stretch in plan.stretches {
    invariant start
      == moment(clocks, night, if done == 0 { 0 } else { plan.stretches[done - 1].span.end })
    invariant fills(periods, night_start, start) and night_start <= start
    invariant every period in periods { period.end <= start }
    invariant every at: Int {
      count_levels(periods, at) == if night_start <= at < start { 1 } else { 0 }
    }

    invariant every past in plan.stretches[..done] {
      moment(clocks, night, past.span.end) <= start
        and holds_level(
          periods,
          moment(clocks, night, past.span.start),
          moment(clocks, night, past.span.end),
          past.level,
        )
    }

    end = moment(clocks, night, stretch.span.end)
    if start < end {
      add_period(edit periods, Period { start, end, level: stretch.level })
    }

    start = end
  }

  Program { periods, end: start }
}

// The program goes from 0% to a higher level as this period starts. The first one never does.
spec fn comes_on(periods: [Period], index: Int) -> Bool {
  0 < index < periods.size and periods[index - 1].level == 0 and periods[index].level > 0
}

spec fn is_waiting(periods: [Period], delay: Int, at: Int) -> Bool {
  any index, period in periods { comes_on(periods, index) and 0 <= at - period.start < delay }
}

spec fn Program.start(self) -> Int { @periods.first()?.start else @end }

// Keeps the lamps off for a while each time that they're due to come on. They then take the level
// that's due by then, so a wait can swallow whole periods, and it stops at the end of the night.
pub fn Program.delayed(self, delay: Delay) -> Program {
  proved require fills(@periods, @start(), @end)

  // It lasts as long as before, in order, with exactly one brightness at every real moment.
  claim fills(result.periods, @start(), @end) and result.end == @end
  claim every at: Int {
    count_levels(result.periods, at) == if @start() <= at < @end { 1 } else { 0 }
  }

  // The lamps are off throughout each wait, and at the level that's due at every other moment.
  claim every period in result.periods {
    every at in period.start..period.end {
      if is_waiting(@periods, delay, at) {
        period.level == 0
      } else {
        holds_level(@periods, at, at + 1, period.level)
      }
    }
  }

  proof periods_are_in_order(@periods, @start(), @end)
  var periods = List<Period>(), wait_end = Instant.min_value()
  for done, period in @periods {
    spec reached = if done == 0 { @start() } else { @periods[done - 1].end }

    invariant fills(periods, @start(), reached) and @start() <= reached
    invariant every past in periods { past.end <= reached }
    invariant every at: Int {
      count_levels(periods, at) == if @start() <= at < reached { 1 } else { 0 }
    }

    invariant every index in 0..done {
      if comes_on(@periods, index) { @periods[index].start + delay <= wait_end }
    }

    invariant wait_end == Instant.min_value() or any index in 0..done {
      comes_on(@periods, index) and @periods[index].start + delay == wait_end
    }

    invariant every past in periods {
      every at in past.start..past.end {
        if is_waiting(@periods, delay, at) {
          past.level == 0
        } else {
          holds_level(@periods, at, at + 1, past.level)
        }
      }
    }

    if done > 0 and @periods[done - 1].level == 0 and period.level > 0 {
      wait_end = period.start + delay
    }

    ready = wait_end.clamp(period.start, period.end)
    if period.start < ready {
      add_period(edit periods, Period { ..period, end: ready, level: 0 })
    }

    if ready < period.end { add_period(edit periods, Period { ..period, start: ready }) }
  }

  Program { periods, end: @end }
}

// Lengthens the last period instead, if the brightness doesn't change.
fn add_period(edit periods: List<Period>, period: Period) {
  if periods.last() is some(last) and last.level == period.level {
    periods[periods.size - 1] = Period { ..last, end: period.end }
  } else {
    periods.push(period)
  }
}

proof fn periods_are_in_order(periods: [Period], start: Int, end: Int) {
  require fills(periods, start, end)
  claim every j in 0..periods.size {
    every i in 0..j { periods[i].end <= periods[j].start }
  }

  if periods.size > 0 {
    periods_are_in_order(periods[..periods.size - 1], start, periods[periods.size - 1].start)
  }
}

proof fn periods_leave_no_gap(periods: [Period], start: Int, end: Int, at: Int) {
  require fills(periods, start, end)
  claim if start <= at < end {
    any period in periods { period.start <= at < period.end }
  }

  if periods.size > 0 {
    periods_leave_no_gap(periods[..periods.size - 1], start, periods[periods.size - 1].start, at)
  }
}

spec fn has_level(program: Program, at: Int, level: Int) -> Bool {
  any period in program.periods { period.start <= at < period.end and period.level == level }
}

// A delay only ever keeps lamps off, and for no longer than its amount after each time that they're
// due to come on.
pub proof fn delays_only_keep_lamps_off(due: Program, delay: Delay, at: Int, level: Int) {
  require fills(due.periods, due.start(), due.end)

  claim if has_level(due.delayed(delay), at, level) and not has_level(due, at, level) {
    level == 0 and any since: Int {
      at - delay < since <= at and has_level(due, since - 1, 0) and not has_level(due, since, 0)
    }
  }

  periods_are_in_order(due.periods, due.start(), due.end)
  prove if has_level(due.delayed(delay), at, level) { due.start() <= at < due.end }
  periods_leave_no_gap(due.periods, due.start(), due.end, at)
  prove every index, period in due.periods {
    if comes_on(due.periods, index) {
      has_level(due, period.start - 1, 0) and not has_level(due, period.start, 0)
    }
  }
}

// No moment falls between two nights, or in both.
pub proof fn nights_meet(clocks: Clocks, night: Date, next: Date) {
  require next.day_number() == night.day_number() + 1

  claim moment(clocks, night, minutes_per_day) == moment(clocks, next, 0)
}

// The lamps follow the latest time that the clock has shown, which it did at `peak`. So they're
// right by the clock whenever it shows a new time, and they don't go back when it does.
pub proof fn lamps_never_go_back(plan: Plan, night: Date, clocks: Clocks, at: Int, peak: Int) {
  require peak <= at
  require every past: Int {
    if past <= at { clocks.reading(past) <= clocks.reading(peak) }
  }

  claim every stretch in plan.stretches {
    if covers(stretch.span, clocks.reading(peak) - reading_in_night(night, 0)) {
      count_levels(Program.of(plan, night, clocks).periods, at) == 1
        and holds_level(Program.of(plan, night, clocks).periods, at, at + 1, stretch.level)
    }
  }
}

// The clock is showing a time that's no later than one that it has shown before.
spec fn is_repeating(clocks: Clocks, at: Int) -> Bool {
  any past: Int { past < at and clocks.reading(past) >= clocks.reading(at) }
}

// A sun time takes effect at its real moment, whatever the clocks do, except to wait out a repeat
// or to stay within its night.
pub proof fn sun_times_keep_their_moments(
  sky: Sky,
  event: Event,
  amount: SunAmount,
  clocks: Clocks,
) {
  spec due = amount + if event == :sunset { sky.darkness.sunset } else { sky.darkness.sunrise }
  spec actual = moment(clocks, sky.night, sky.sun_time(event, amount, clocks))
  spec start = moment(clocks, sky.night, 0)
  spec end = moment(clocks, sky.night, minutes_per_day)

  claim start <= actual <= end
  claim if due <= start { actual == start } else if due >= end { actual == end }
  claim if start <= due <= end { due <= actual }
  claim if start <= due <= end {
    every at: Int {
      if due <= at < actual { is_repeating(clocks, at) }
    }
  }

  claim actual == end or not is_repeating(clocks, actual)
}
