import ./clocks { clocks_changing }
import ./layers { Rule }
import ./night { Span }

// Times here are hours after noon on this date, by a clock that starts at UTC.
const evening = Date { year: 1970, month: 1, day: 1 }

// Returns the start, end and level of each period, for a plan that takes each level at its hour.
fn periods(levels: [(Int, Int)], clocks: Clocks) -> List<(Int, Int, Int)> {
  rules = levels.map(((hour, level)) => Rule {
    layer: hour,
    span: Span { start: hour * 60, end: minutes_per_day },
    level,
  })

  Program.of(Plan.of(rules), evening, clocks).periods
    .map(period => (period.start / 60 - 12, period.end / 60 - 12, Int(period.level)))
}

test "a program lists only changes of brightness" {
  expect periods([(0, 0), (5, 80), (9, 80), (19, 0)], Clocks.new(0))
    == [(0, 5, 0), (5, 19, 80), (19, 24, 0)]
}

test "a level that lies wholly in the skipped hour is never shown" {
  expect periods([(0, 50), (13, 10), (14, 50)], clocks_changing(13, 60)) == [(0, 23, 50)]
}

test "a level that starts in the skipped time starts at the jump" {
  expect periods([(0, 50), (14, 10)], clocks_changing(13, 120)) == [(0, 13, 50), (13, 22, 10)]
}

test "the lamps hold their level through repeated time" {
  expect periods([(0, 80), (13, 30), (14, 10)], clocks_changing(14, -120))
    == [(0, 13, 80), (13, 16, 30), (16, 26, 10)]
}

test "a night that the clocks skip has no periods" {
  var clocks = Clocks.new(-600)
  expect clocks.add_change(720, 840)
  expect periods([(0, 80), (13, 30)], clocks).is_empty()
}

// Returns the start and level of each period, once a program of 100 minutes has been delayed.
fn delayed_lines(lines: [(Int, Int)], delay: Delay) -> List<(Int, Int)> {
  due = List.filled_by(lines.size, at => Period {
    start: lines[at].0,
    end: lines.get(at + 1)?.0 else 100,
    level: lines[at].1,
  })

  program = Program { periods: due, end: 100 }.delayed(delay)
  expect program.end == 100 and program.periods.last()?.end == due.last()?.end
  program.periods.map(period => (period.start, Int(period.level)))
}

test "a delay moves each line that comes on, and no other" {
  expect delayed_lines([(0, 0), (10, 80), (20, 1), (30, 90), (40, 0), (50, 1), (60, 0)], 3)
    == [(0, 0), (13, 80), (20, 1), (30, 90), (40, 0), (53, 1), (60, 0)]
  expect delayed_lines([(0, 60), (1, 0), (2, 60)], 30) == [(0, 60), (1, 0), (32, 60)]
  expect delayed_lines([], 5).is_empty()
}

test "after a wait, the lamps take the level that's due by then" {
  change = each(11, 14, 15)
  expect delayed_lines([(0, 0), (10, 80), (change, 30)], 5) == [(0, 0), (15, 30)]
  expect delayed_lines([(0, 0), (10, 80), (16, 30)], 5) == [(0, 0), (15, 80), (16, 30)]
}

test "a spell that's no longer than the delay has no line" {
  expect delayed_lines([(0, 0), (10, 80), (each(11, 15), 0)], 5) == [(0, 0)]
  expect delayed_lines([(0, 0), (10, 80), (16, 0)], 5) == [(0, 0), (15, 80), (16, 0)]
}

test "coming on again during a wait starts a new one" {
  expect delayed_lines([(0, 0), (10, 80), (12, 0), (13, 50)], 5) == [(0, 0), (18, 50)]
}

test "a wait stops at the end of the night" {
  expect delayed_lines([(0, 0), (each(95, 99), 80)], 5) == [(0, 0)]
  expect delayed_lines([(0, 0), (94, 80)], 5) == [(0, 0), (99, 80)]
}
