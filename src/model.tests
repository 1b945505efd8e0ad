// Compares the whole command with a slow model, which watches the clock a minute at a time. The
// model is written from the README's words, and calls nothing of the compiler's.
import server/scenarios { CommandResult, run_command }
import ./main

// Every case compiles Friday 1 and Saturday 2 January 2027 for two groups. Times here are minutes
// after the midnight that begins Friday.
const day = 1440
const groups = ["park", "square"]

type Layer = Int where 0 <= it <= 3
type Brightness = Int where 0 <= it <= 2  // In steps of 50%.

// The times that rules and changes can use, in order through a night. There are only a few, so that
// they often tie.
const times = [720, 750, 1380, 1440, 1500, 1530, 1559, 1560, 1620, 2130, 2160]
type TimeIndex = Int where 0 <= it <= 10

table Scope | line: Str                | park: Bool | friday: Bool | saturday: Bool {
  always    | ""                       | true       | true         | true
  square    | "for square"             | false      | true         | true
  fridays   | "on fri"                 | true       | true         | false
  weekend   | "on sat to mon"          | true       | false        | true
  yule      | "during 24 dec to 1 jan" | true       | true         | false
  working   | "except 2027-01-01"      | true       | false        | true
  both      | "for square\non sat"     | false      | false        | true
}

data Entry { layer: Layer, scope: Scope, from: TimeIndex, to: TimeIndex, brightness: Brightness }
  where from < to

table Shift | words: Str    | minutes: Int {
  forward   | "forward 1h"  | 60
  back      | "back 1h"     | -60
  half      | "back 30m"    | -30
  leap      | "forward 13h" | 780
  fall      | "back 13h"    | -780
}

// A change of the clocks in one of the two nights.
data Jump { is_second_night: Bool, at: TimeIndex, shift: Shift }
type Jumps = List<Jump> where it.size <= 3
type Entries = List<Entry> where it.size <= 6

fn Jump.reading(self) -> Int {
  times[@at] + if @is_second_night { day } else { 0 }
}

fn hh_mm(minutes: Int) -> Text {
  "{(minutes / 60 % 24).zero_pad(2)}:{(minutes % 60).zero_pad(2)}"
}

fn date_at(reading: Int) -> Text { "2027-01-0{reading / day + 1}" }

// Each entry takes four lines, and its rule is the last.
fn calendar_text(entries: [Entry]) -> Text {
  var text = "groups park, square\n"
  for index, entry in entries {
    text.add("calendar c{index} layer {entry.layer}\n{entry.scope.line}\n")
    if not entry.scope.line.has('\n') { text.add("\n") }
    text.add("{rule_text(entry)}\n")
  }

  text
}

fn rule_text(entry: Entry) -> Text {
  "{hh_mm(times[entry.from])} to {hh_mm(times[entry.to])} at {entry.brightness * 50}%"
}

fn Entry.governs(self, group: Str, night: Int, at: Int) -> Bool {
  (group == "square" or @scope.park)
    and [@scope.friday, @scope.saturday][night]
    and times[@from] <= at < times[@to]
}

// Returns the offset in each real minute of five days, or none if the jumps can't happen.
fn watch_offsets(jumps: [Jump]) -> List<Int>? {
  var offsets = List<Int>(), offset = 60, done = 0
  for minute in 0..5 * day {
    if jumps.get(done) is some(jump) and minute + offset == jump.reading() {
      offset += jump.shift.minutes
      done += 1
    }

    if offset.abs() >= day { return none }
    offsets.push(offset)
  }

  if done == jumps.size { offsets } else { none }
}

fn model_program(entries: [Entry], offsets: [Int], group: Str, night: Int) -> Text {
  var text = "program {group} {["Fri", "Sat"][night]} {date_at(night * day)}\n"
  var latest = 0, shown: Int? = none
  for minute, offset in offsets {
    reading = minute + offset
    latest = max(latest, reading)
    at = latest - night * day
    if at < 720 { continue }
    level = entries
      .filter(entry => entry.governs(group, night, at))
      .max_by(entry => entry.layer)
      .map(entry => entry.brightness * 50)
    if level is not none and level == shown { continue }

    sign = if offset < 0 { "-" } else { "+" }
    text.add("  {date_at(reading)}T{hh_mm(reading)}{sign}{hh_mm(offset.abs())} ")
    if at >= 720 + day { return text + "end\n" }
    text.add("{level else panic("no rule")}%\n")
    shown = level
  }

  panic("the night never ended")
}

// Returns whether the test holds for some group in some minute of some night.
fn is_ever(holds: fn(Str, Int, Int) -> Bool) -> Bool {
  for group in groups {
    for night in 0..2 {
      for at in 720..720 + day {
        if holds(group, night, at) { return true }
      }
    }
  }

  false
}

// Returns the two lines that name each pair of rules that disagree.
fn model_conflicts(entries: [Entry]) -> List<Text> {
  var pairs = List<Text>()
  for j, b in entries {
    for i, a in entries[..j] {
      if a.layer != b.layer or a.brightness == b.brightness { continue }
      if is_ever(
        (group, night, at) => a.governs(group, night, at) and b.governs(group, night, at)
      ) {
        pairs.push("{rule_line(i, a)}{rule_line(j, b)}")
      }
    }
  }

  pairs
}

fn rule_line(index: Int, entry: Entry) -> Text {
  "  town:{5 + 4 * index}: calendar c{index}: {rule_text(entry)}\n"
}

fn check_against_model(entries: [Entry], jumps: [Jump]) {
  changes =
    jumps.map(jump => "{date_at(jump.reading())} {hh_mm(jump.reading())} {jump.shift.words}")
  scenarios.write_file("town", calendar_text(entries))
  scenarios.write_file("clocks", "offset +01:00\n{changes.join("\n")}")
  run = run_command("town --clocks clocks --from 2027-01-01 --to 2027-01-02")

  offsets = watch_offsets(jumps) else {
    expect run.exit_code == 1 and run.stdout == "" and run.stderr.starts_with("clocks:")
    return
  }

  conflicts = model_conflicts(entries)
  has_gap = is_ever((group, night, at) => not entries.any(entry => entry.governs(group, night, at)))
  if has_gap or not conflicts.is_empty() {
    expect run.exit_code == 1 and run.stdout == ""
    expect run.stderr.contains("no rule covers") == has_gap
    expect run.stderr.count("disagree") == conflicts.size
    for pair in conflicts { expect run.stderr.contains(pair) }
    return
  }

  programs =
    [0, 1].flat_map(night => groups.map(group => model_program(entries, offsets, group, night)))
  expect run == CommandResult { stdout: programs.join("") }
}

test "any calendars are compiled or refused as the model says" (entries: Entries) with scenarios {
  scenarios.run(main.main, autostart: false, () => check_against_model(entries, []))
}

// A base on the lowest layer leaves no gaps, so that most cases get as far as real time.
test "programs match the model across clock changes" (entries: Entries, jumps: Jumps)
    with scenarios {
  base = Entry { layer: 0, scope: :always, from: 0, to: 10, brightness: 1 }
  scenarios.run(main.main, autostart: false, () => {
    check_against_model([base] + entries, jumps.sorted_by(jump => jump.reading()))
  })
}
