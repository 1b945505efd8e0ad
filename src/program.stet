// Lays a night's plan onto real time.
import time { Date }
import ./clocks { Clocks, Instant }
import ./hours { Amount, Event, Sky }
import ./layers { Level, Plan, covers }
import ./night { NightTime, minutes_per_day, reading_in_night }

// Real time at one brightness, which includes its start and not its end.
pub data Period { start: Instant, end: Instant, level: Level } where start < end

// What a group does in one night. It has no periods only if the clocks skip the whole night.
pub data Program { periods: List<Period>, end: Instant }

// How many real minutes a group waits before it comes on.
pub type Delay = Int where 1 <= it <= 30

// The real moment at which a time of this night takes effect.
fn moment(clocks: Clocks, night: Date, at: NightTime) -> Instant {
  clocks.reaches(reading_in_night(night, at))
}

// The periods run from `start` to `end`, and each starts where the one before it ends.
spec fn fills(periods: [Period], start: Int, end: Int) -> Bool {
  if periods.size == 0 { return start == end }
  periods[0].start == start
    and periods[periods.size - 1].end == end
    and every i in 1..periods.size { periods[i - 1].end == periods[i].start }
}

spec fn count_levels(periods: [Period], at: Int) -> Int {
  periods.count(period => period.start <= at < period.end)
}

// Any period that has a moment from `start` up to `end` is at this level.
spec fn holds_level(periods: [Period], start: Int, end: Int, level: Int) -> Bool {
  every period in periods {
    if max(start, period.start) < min(end, period.end) { period.level == level }
  }
}

pub fn Program.of(plan: Plan, night: Date, clocks: Clocks) -> Program {
  spec night_start = moment(clocks, night, 0)
  spec night_end = moment(clocks, night, minutes_per_day)

  // The moments are in order, and every real moment of the night has exactly one brightness.
  claim fills(result.periods, night_start, night_end) and result.end == night_end
  claim every at: Int {
    count_levels(result.periods, at) == if night_start <= at < night_end { 1 } else { 0 }
  }

  // Each part of the plan runs once, from when the clock first reaches its start until it first
  // reaches its end.
  claim every stretch in plan.stretches {
    holds_level(
      result.periods,
      moment(clocks, night, stretch.span.start),
      moment(clocks, night, stretch.span.end),
      stretch.level,
    )
  }

  var periods = List<Period>(), start = moment(clocks, night, 0)
  for done, stretch in plan.stretches {
    invariant start
      == moment(clocks, night, if done == 0 { 0 } else { plan.stretches[done - 1].span.end })
    invariant fills(periods, night_start, start) and night_start <= start
    invariant every period in periods { period.end <= start }
    invariant every at: Int {
      count_levels(periods, at) == if night_start <= at < start { 1 } else { 0 }
    }

    invariant every past in plan.stretches[..done] {
      moment(clocks, night, past.span.end) <= start
        and holds_level(
          periods,
          moment(clocks, night, past.span.start),
          moment(clocks, night, past.span.end),
          past.level,
        )
    }

    end = moment(clocks, night, stretch.span.end)
    if start < end {
      add_period(edit periods, Period { start, end, level: stretch.level })
    }

    start = end
  }

  Program { periods, end: start }
}

// Keeps the lamps off for a while each time that they're due to come on. They then take the level
// that's due by then, so a wait can swallow whole periods, and it stops at the end of the night.
pub fn Program.delayed(self, delay: Delay) -> Program {
  var periods = List<Period>(), wait_end = Instant.min_value()
  for done, period in @periods {
    if done > 0 and @periods[done - 1].level == 0 and period.level > 0 {
      wait_end = period.start + delay
    }

    ready = wait_end.clamp(period.start, period.end)
    if period.start < ready {
      add_period(edit periods, Period { ..period, end: ready, level: 0 })
    }

    if ready < period.end { add_period(edit periods, Period { ..period, start: ready }) }
  }

  Program { periods, end: @end }
}

// Lengthens the last period instead, if the brightness doesn't change.
fn add_period(edit periods: List<Period>, period: Period) {
  if periods.last() is some(last) and last.level == period.level {
    periods[periods.size - 1] = Period { ..last, end: period.end }
  } else {
    periods.push(period)
  }
}

// No moment falls between two nights, or in both.
pub proof fn nights_meet(clocks: Clocks, night: Date, next: Date) {
  require next.day_number() == night.day_number() + 1

  claim moment(clocks, night, minutes_per_day) == moment(clocks, next, 0)
}

// The lamps follow the latest time that the clock has shown, which it did at `peak`. So they're
// right by the clock whenever it shows a new time, and they don't go back when it does.
pub proof fn lamps_never_go_back(plan: Plan, night: Date, clocks: Clocks, at: Int, peak: Int) {
  require peak <= at
  require every past: Int {
    if past <= at { clocks.reading(past) <= clocks.reading(peak) }
  }

  claim every stretch in plan.stretches {
    if covers(stretch.span, clocks.reading(peak) - reading_in_night(night, 0)) {
      count_levels(Program.of(plan, night, clocks).periods, at) == 1
        and holds_level(Program.of(plan, night, clocks).periods, at, at + 1, stretch.level)
    }
  }
}

// The clock is showing a time that's no later than one that it has shown before.
spec fn is_repeating(clocks: Clocks, at: Int) -> Bool {
  any past: Int { past < at and clocks.reading(past) >= clocks.reading(at) }
}

// A sun time takes effect at its real moment, whatever the clocks do, except to wait out a repeat
// or to stay within its night.
pub proof fn sun_times_keep_their_moments(sky: Sky, event: Event, amount: Amount, clocks: Clocks) {
  spec due = amount + if event == :sunset { sky.darkness.sunset } else { sky.darkness.sunrise }
  spec actual = moment(clocks, sky.night, sky.sun_time(event, amount, clocks))
  spec start = moment(clocks, sky.night, 0)
  spec end = moment(clocks, sky.night, minutes_per_day)

  claim start <= actual <= end
  claim if due <= start { actual == start } else if due >= end { actual == end }
  claim if start <= due <= end { due <= actual }
  claim if start <= due <= end {
    every at: Int {
      if due <= at < actual { is_repeating(clocks, at) }
    }
  }

  claim actual == end or not is_repeating(clocks, actual)
}
