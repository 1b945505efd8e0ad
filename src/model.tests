// Compares the whole command with a slow model, which watches the clock a minute at a time. The
// model is written from the README's words, and calls nothing of the compiler's but its list of
// sunsets and sunrises, which sun.tests checks.
import time { Date }
import server/scenarios { CommandResult, run_command }
import ./main
import ./sun { Darkness, Location }

// Days here count from the first night's date, and times are minutes after that date's midnight.
const day = 1440

// The first night to compile, and its weekday counting from Monday as 0.
table Season | first: Str   | weekday: Int {
  january    | "2027-01-01" | 4
  new_year   | "2027-12-30" | 3
  february   | "2027-02-27" | 5
  leap_day   | "2028-02-28" | 0
  autumn     | "2027-10-30" | 5
  epoch      | "1969-12-30" | 1
  far_future | "9000-06-29" | 6
}

fn Season.date(self, days: Int) -> Date {
  Date.parse(@first)?.plus_days(days) else panic("not a date")
}

fn Season.weekday_name(self, days: Int) -> Str {
  ["Mon", "Tue", "Wed", "Thu", "Fri", "Sat", "Sun"][(@weekday + days + 7) % 7]
}

fn Season.night_name(self, night: Int) -> Text { "{@weekday_name(night)} {@date(night)}" }

// The offset before any change.
table Zone  | minutes: Int {
  paris     | 60
  london    | 0
  kathmandu | 345
  st_johns  | -210
  far_east  | 1439
  far_west  | -1439
}

// The groups, in the order that they're declared.
type Group = square | park | quay

// A range of nights reaches at most a day or two past those compiled, so it's shorter than a week
// unless it wraps around.
type NearDay = Int where -1 <= it <= 4
type RangeKind = weekdays | days_of_year | dates
data Range { kind: RangeKind, first: NearDay, last: NearDay } where kind != :dates or first <= last

fn Range.has(self, night: Int) -> Bool {
  if @first <= @last { @first <= night <= @last } else { not (@last < night < @first) }
}

fn Range.words(self, season: Season) -> Text {
  ends = [@first, @last].map(days => match @kind {
    :weekdays => "{season.weekday_name(days)}"
    :days_of_year => "{season.date(days).day} {time.month_names[season.date(days).month - 1]}"
    :dates => "{season.date(days)}"
  })

  if @first == @last { ends[0] } else { ends.join(" to ") }
}

// A line above a calendar's rules.
type Limit = groups(Groups) | nights(Keyword, Ranges)
type Keyword = on | during | except
type Groups = List<Group> where 1 <= it.size <= 2
type Ranges = List<Range> where 1 <= it.size <= 2

// On one line, a single weekday before a day of the year or a date would be a mistake.
fn need_separate_lines(ranges: Ranges) -> Bool {
  ranges is [a, b] and a.kind == :weekdays and a.first == a.last and b.kind != :weekdays
}

// The times that rules and changes can use, in order through a night. There are only a few, so that
// they often tie.
const times = [720, 750, 1380, 1440, 1500, 1530, 1559, 1560, 1620, 2130, 2160]
type TimeIndex = Int where 0 <= it <= 10
type Brightness = Int where 0 <= it <= 2  // In steps of 50%.

// How far north the town is, and how far east of where its zone's noon is the sun's.
table Place | north: Int | east: Int {
  temperate | 51         | 0
  southern  | -34        | 15
  subarctic | 64         | -22
  arctic    | 68         | 0
  late_sun  | 45         | -65
}

fn Place.longitude(self, zone: Zone) -> Int {
  (zone.minutes / 4 + @east + 180).floor_mod(360) - 180
}

table Amount  | words: Str | minutes: Int {
  exact       | ""         | 0
  later       | "+20m"     | 20
  earlier     | "-20m"     | -20
  small_hours | "-5h30m"   | -330
  earliest    | "-6h"      | -360
  latest      | "+360m"    | 360
}

type Mark = clock(Int) | sunset(Amount) | sunrise(Amount)

fn Mark.words(self) -> Text {
  match self {
    :clock(at) => hh_mm(at)
    :sunset(amount) => "sunset{amount.words}"
    :sunrise(amount) => "sunrise{amount.words}"
  }
}

fn is_mistake(from: Mark, to: Mark) -> Bool {
  match (from, to) {
    (:sunset(a), :sunset(b)) | (:sunrise(a), :sunrise(b)) => b.minutes <= a.minutes
    (:sunrise(_), :sunset(_)) => true
    (:sunrise(_), :clock(at)) => at <= day
    (:clock(at), :sunset(_)) => at >= day
    else => false
  }
}

data SunTime { is_sunrise: Bool, amount: Amount }

fn SunTime.mark(self) -> Mark {
  if @is_sunrise { :sunrise(@amount) } else { :sunset(@amount) }
}

data Entry {
  from: TimeIndex,
  to: TimeIndex,
  brightness: Brightness,
  sun_from: SunTime? = none,
  sun_to: SunTime? = none,
} where from < to

// The sun times replace the fixed ones if the town has a place, unless that would be a mistake.
fn Entry.marks(self, place: Place?) -> (Mark, Mark) {
  (from, to) = (Mark.clock(times[@from]), Mark.clock(times[@to]))
  marks = (@sun_from?.mark() else from, @sun_to?.mark() else to)
  if place is none or is_mistake(marks.0, marks.1) { (from, to) } else { marks }
}

const file_names = ["a", "b", "c"]
type FileIndex = Int where 0 <= it <= 2
type Layer = Int where 0 <= it <= 3
type Limits = List<Limit> where it.size <= 4
type Entries = List<Entry> where 1 <= it.size <= 3

data Calendar { file: FileIndex, layer: Layer, limits: Limits, entries: Entries }
type Calendars = List<Calendar> where it.size <= 6

fn Calendar.applies(self, group: Group, night: Int) -> Bool {
  var named = List<Group>(), has_line = Set<Keyword>(), has_match = Set<Keyword>()
  for limit in @limits {
    match limit {
      :groups(groups) => named.extend(groups)
      :nights(keyword, ranges) => {
        has_line.add(keyword)
        if ranges.any(range => range.has(night)) { has_match.add(keyword) }
      }
    }
  }

  (named.is_empty() or named.has(group))
    and has_line.has(:on) == has_match.has(:on)
    and has_line.has(:during) == has_match.has(:during)
    and not has_match.has(:except)
}

table Shift | words: Str    | minutes: Int {
  forward   | "forward 1h"  | 60
  back      | "back 1h"     | -60
  half      | "back 30m"    | -30
  leap      | "forward 13h" | 780
  fall      | "back 13h"    | -780
}

// A change of the clocks, which may come before the nights that are compiled, or after them.
data Jump { night: NearDay, at: TimeIndex, shift: Shift }
type Jumps = List<Jump> where it.size <= 3

fn Jump.reading(self) -> Int { @night * day + times[@at] }

// The nights in a clock file's `covers` line.
data Covers { first: NearDay, last: NearDay } where first <= last
const every_night = Covers { first: -1, last: 4 }

// A group's delay in minutes, or 0 if it has none.
type Wait = Int where 0 <= it <= 30

// What the command is asked to do with the calendars.
type NightCount = Int where 1 <= it <= 3

data Job {
  season: Season,
  nights: NightCount,
  zone: Zone,
  is_saved: Bool,
  waits: [Wait; 3] = [0; 3],
}

fn hh_mm(minutes: Int) -> Text {
  "{(minutes.floor_mod(day) / 60).zero_pad(2)}:{minutes.floor_mod(60).zero_pad(2)}"
}

fn offset_text(offset: Int) -> Text { "{if offset < 0 { "-" } else { "+" }}{hh_mm(offset.abs())}" }

// A rule as it was written. `citation` is the line that an error names it by.
data Rule { calendar: Calendar, from: Mark, to: Mark, level: Int, citation: Text }

// A rule on one night.
data Laid { rule: Rule, start: Int, end: Int }

fn Laid.covers(self, at: Int) -> Bool { @start <= at < @end }

// Writes the calendar files, and returns their rules in order. Some groups are used before the file
// that declares them.
fn write_calendars(calendars: [Calendar], job: Job, place: Place?) -> List<Rule> {
  var rules = List<Rule>()
  for file, name in file_names {
    var lines: List<Text> = [["groups square", "# no groups", "groups park, quay"][file]]
    if name == "b" and place is some(town) {
      east = town.longitude(job.zone)
      latitude = "{town.north.abs()}{if town.north < 0 { "S" } else { "N" }}"
      lines.push("location {latitude} {east.abs()}{if east < 0 { "W" } else { "E" }}")
    }

    // Each file has one group's delay, before, after or apart from the line that declares it.
    delay = "delay {job.waits[file]}m for {Group.all[file].name}"
    if job.waits[file] > 0 {
      lines.insert(if name == "a" { 0 } else { 1 }, delay)
    }

    for index, calendar in calendars {
      if calendar.file != file { continue }
      lines.push("calendar c{index} layer {calendar.layer}")
      for limit in calendar.limits {
        match limit {
          :groups(groups) => lines.push("for {groups.map(group => group.name).join(", ")}")
          :nights(keyword, ranges) if need_separate_lines(ranges) => for range in ranges {
            lines.push("{keyword.name} {range.words(job.season)}")
          }
          :nights(keyword, ranges) =>
            lines.push("{keyword.name} {ranges.map(range => range.words(job.season)).join(", ")}")
        }
      }

      for entry in calendar.entries {
        (from, to) = entry.marks(place)
        level = entry.brightness * 50
        line = "{from.words()} to {to.words()} at {level}%"
        citation = "  {name}:{lines.size + 1}: calendar c{index}: {line}\n"
        rules.push(Rule { calendar, from, to, level, citation })
        lines.push(line)
      }

      lines.push("")
    }

    scenarios.write_file("./{name}", lines.join("\n"))
  }

  rules
}

fn write_clocks(job: Job, covers: Covers?, jumps: [Jump]) {
  changes = jumps.map(jump => {
    "{job.season.date(jump.reading().floor_div(day))} {hh_mm(jump.reading())} {jump.shift.words}"
  })

  var text = "offset {offset_text(job.zone.minutes)}\n"
  if covers is some(nights) {
    text.add("covers {job.season.date(nights.first)} to {job.season.date(nights.last)}\n")
  }

  scenarios.write_file("clocks", text + changes.join("\n"))
}

// Returns the error for the first night that the clock file doesn't cover, if there is one.
fn model_uncovered(job: Job, covers: Covers?, jumps: [Jump]) -> Text? {
  years = jumps.map(jump => job.season.date(jump.reading().floor_div(day)).year).sorted()
  (first, last) = match covers {
    some(nights) => ("{job.season.date(nights.first)}", "{job.season.date(nights.last)}")
    none => ("{try years.first()}-01-01", "{try years.last()}-12-31")
  }

  for night in 0..job.nights {
    if first <= "{job.season.date(night)}" <= last { continue }
    return """
      error: clocks covers the nights {first} to {last}, not {job.season.night_name(night)}
        list every clock change up to the nights you want, and give the nights in a `covers` line\n
      """
  }

  none
}

const first_minute = -2 * day

// Returns the offset in each real minute of nine days, or none if the jumps can't happen.
fn watch_offsets(zone: Zone, jumps: [Jump]) -> List<Int>? {
  if Set.of(jumps.map(jump => jump.reading())).size < jumps.size { return none }
  var offsets = List<Int>(), offset = zone.minutes, done = 0
  for minute in first_minute..7 * day {
    if jumps.get(done) is some(jump) and minute + offset == jump.reading() {
      offset += jump.shift.minutes
      done += 1
    }

    if offset.abs() >= day { return none }
    offsets.push(offset)
  }

  if done == jumps.size { offsets } else { none }
}

// Returns the first minute in which the clock shows this reading, or a later one.
fn watch_for(reading: Int, offsets: [Int]) -> Int {
  for index, offset in offsets {
    if first_minute + index + offset >= reading { return first_minute + index }
  }

  panic("the clock never got there")
}

// Returns a night's sunset and sunrise, if it has both.
fn model_darkness(job: Job, place: Place, offsets: [Int], night: Int) -> Darkness? {
  location = Location { latitude: F64(place.north), longitude: F64(place.longitude(job.zone)) }
  midnight = job.season.date(0).day_number() * day
  var from = midnight + first_minute
  loop {
    next = try location.darkness(from, midnight + 7 * day)
    (sunset, sunrise) = (next.sunset - midnight, next.sunrise - midnight)
    if sunrise > watch_for(night * day + 720 + day, offsets) { return none }
    if sunset >= watch_for(night * day + 720, offsets) { return Darkness { sunset, sunrise } }
    from = next.sunrise
  }
}

// Returns none for a sun time on a night that doesn't have them.
fn Mark.on(self, night: Int, darkness: Darkness?, offsets: [Int]) -> Int? {
  moment = match self {
    :clock(at) => return at
    :sunset(amount) => (try darkness).sunset + amount.minutes
    :sunrise(amount) => (try darkness).sunrise + amount.minutes
  }

  if moment < watch_for(night * day + 720, offsets) { return 720 }
  if moment >= watch_for(night * day + 720 + day, offsets) { return 720 + day }
  var reading = moment + offsets[moment - first_minute]
  while watch_for(reading, offsets) < moment { reading += 1 }  // It has been shown before.
  reading - night * day
}

// Returns each group's rules on a night, or none if they need the sun and it doesn't set and rise.
fn lay_rules(
  rules: [Rule],
  job: Job,
  place: Place?,
  offsets: [Int],
  night: Int,
) -> List<List<Laid>>? {
  darkness = if place is some(town) { model_darkness(job, town, offsets, night) } else { none }
  var by_group = List<List<Laid>>.filled(Group.all.size, [])
  for rule in rules {
    groups = Group.all.filter(group => rule.calendar.applies(group, night))
    if groups.is_empty() { continue }
    start = try rule.from.on(night, darkness, offsets)
    end = try rule.to.on(night, darkness, offsets)
    if end <= start { continue }
    for group in groups { by_group[Int(group)].push(Laid { rule, start, end }) }
  }

  by_group
}

// Returns the lines of one group's program, given the rules that apply to it on this night.
fn model_program(rules: [Laid], offsets: [Int], season: Season, night: Int, wait: Wait) -> Text {
  var text = "", latest = Int.min_value(), shown: Int? = none
  var was_due: Int? = none, minutes_to_wait = 0
  for index, offset in offsets {
    reading = first_minute + index + offset
    latest = max(latest, reading)
    at = latest - night * day
    if at < 720 { continue }
    var level: Int? = none, top = -1
    for laid in rules {
      if laid.covers(at) and laid.rule.calendar.layer > top {
        level = laid.rule.level
        top = laid.rule.calendar.layer
      }
    }

    if was_due == 0 and level is some(due) and due > 0 { minutes_to_wait = wait }
    was_due = level
    if minutes_to_wait > 0 and level is not none {
      level = 0
      minutes_to_wait -= 1
    }

    if level is not none and level == shown { continue }
    text.add("  {season.date(reading.floor_div(day))}T{hh_mm(reading)}{offset_text(offset)} ")
    if at >= 720 + day { return text + "end\n" }
    text.add("{level else panic("no rule")}%\n")
    shown = level
  }

  panic("the night never ended")
}

// Returns each unbroken run of a night's minutes for which the test holds.
fn runs_where(holds: fn(Int) -> Bool) -> List<(Int, Int)> {
  var runs = List<(Int, Int)>(), since: Int? = none
  for at in 720..=720 + day {
    if at < 720 + day and holds(at) {
      since = since else at
    } else if since.take() is some(start) {
      runs.push((start, at))
    }
  }

  runs
}

// Returns each error, without its first word: a pair of rules once, and a gap once for each group.
fn model_errors(nights: [List<List<Laid>>], job: Job) -> List<Text> {
  var errors = List<Text>(), seen = Set<Text>()
  for night in 0..job.nights {
    for group in Group.all {
      rules = nights[night][Int(group)]
      occasion = "for {group.name} on the night of {job.season.night_name(night)}\n"
      for j, b in rules {
        for a in rules[..j] {
          layer = a.rule.calendar.layer
          if b.rule.calendar.layer != layer or a.rule.level == b.rule.level { continue }
          pair = a.rule.citation + b.rule.citation
          for (start, end) in runs_where(at => a.covers(at) and b.covers(at)) {
            if not seen.add(pair) { continue }
            span = "{hh_mm(start)} to {hh_mm(end)}"
            errors.push("two rules on layer {layer} disagree from {span} {occasion}{pair}")
          }
        }
      }

      for (start, end) in runs_where(at => not rules.any(rule => rule.covers(at))) {
        from = rules.first_where(laid => laid.end == start)?.rule.to.words() else "12:00"
        to = rules.first_where(laid => laid.start == end)?.rule.from.words() else "12:00"
        if not seen.add("{group.name} {from} {to}") { continue }
        errors.push("no rule covers {hh_mm(start)} to {hh_mm(end)} {occasion}")
      }
    }
  }

  errors
}

fn run_and_compare(
  calendars: [Calendar],
  job: Job,
  covers: Covers?,
  jumps: [Jump],
  place: Place? = none,
) {
  all_rules = write_calendars(calendars, job, place)
  write_clocks(job, covers, jumps)
  scenarios.write_file("saved", "program old")
  range = "--from {job.season.date(0)} --to {job.season.date(job.nights - 1)}"
  run = run_command("a b c --clocks clocks {range}{if job.is_saved { " --out saved" } else { "" }}")
  saved = scenarios.read_file("saved")

  offsets = watch_offsets(job.zone, jumps) else {
    expect run.exit_code == 1 and run.stdout == "" and saved == "program old"
    expect run.stderr.starts_with("clocks:")
    return
  }

  if model_uncovered(job, covers, jumps) is some(error) {
    expect run == CommandResult { exit_code: 1, stderr: error } and saved == "program old"
    return
  }

  var nights = List<List<List<Laid>>>()
  for night in 0..job.nights {
    nights.push(lay_rules(all_rules, job, place, offsets, night) else {
      error = """
        error: the sun doesn't set and then rise on the night of {job.season.night_name(night)}
          give such nights fixed times, and use `except` in the calendars that follow the sun\n
        """

      expect run == CommandResult { exit_code: 1, stderr: error } and saved == "program old"
      return
    })
  }

  errors = model_errors(nights, job)
  if not errors.is_empty() {
    expect run.exit_code == 1 and run.stdout == "" and saved == "program old"
    reported = run.stderr.split_text("error: ").map(error => copy error)
    expect reported.sorted() == ([""] + errors).sorted()
    return
  }

  var programs = ""
  for night in 0..job.nights {
    for group in Group.all {
      rules = nights[night][Int(group)]
      programs.add("program {group.name} {job.season.night_name(night)}\n")
      programs.add(model_program(rules, offsets, job.season, night, job.waits[Int(group)]))
    }
  }

  if job.is_saved {
    expect run == CommandResult {} and saved == programs
  } else {
    expect run == CommandResult { stdout: programs } and saved == "program old"
  }
}

// The jumps may be in any order.
fn check_against_model(
  calendars: [Calendar],
  job: Job,
  covers: Covers?,
  jumps: [Jump],
  place: Place? = none,
) {
  scenarios.run(main.main, autostart: false, () => {
    run_and_compare(calendars, job, covers, jumps.sorted_by(jump => jump.reading()), place)
  })
}

test "any calendars are compiled or refused as the model says" (calendars: Calendars, job: Job)
    with scenarios {
  check_against_model(calendars, job, none, [])
}

// A base on the lowest layer leaves no gaps, so that more cases get as far as real time.
const base = Calendar {
  file: 1,
  layer: 0,
  limits: [],
  entries: [Entry { from: 0, to: 10, brightness: 1 }],
}

test "programs match the model across clock changes" (calendars: Calendars, job: Job, jumps: Jumps)
    with scenarios {
  check_against_model([base] + calendars, job, every_night, jumps)
}

test "just the nights that the clock file covers are compiled" (
  job: Job,
  covers: Covers?,
  jumps: Jumps,
) with scenarios {
  check_against_model([base], job, covers, jumps)
}

// Most long lists of rules have a conflict. This drops each rule that might cause one.
fn without_conflicts(calendars: [Calendar]) -> List<Calendar> {
  var kept = List<Calendar>(), taken = List<(Int, Entry)>()
  for calendar in calendars {
    var entries = List<Entry>()
    for entry in calendar.entries {
      clashes = taken.any(((layer, other)) => {
        layer == calendar.layer
          and other.brightness != entry.brightness
          and other.from < entry.to
          and entry.from < other.to
      })

      if clashes { continue }
      entries.push(entry)
      taken.push((calendar.layer, entry))
    }

    if not entries.is_empty() { kept.push(Calendar { ..calendar, entries }) }
  }

  kept
}

test "many rules that agree match the model" (calendars: Calendars, job: Job, jumps: Jumps)
    with scenarios {
  check_against_model(without_conflicts([base] + calendars), job, every_night, jumps)
}

test "calendars that follow the sun are compiled or refused as the model says" (
  calendars: Calendars,
  job: Job,
  jumps: Jumps,
  place: Place,
) with scenarios {
  check_against_model(calendars, job, every_night, jumps, place)
}

// Puts each rule on a layer of its own above the base, so that there are no conflicts or gaps.
fn stacked(entries: Entries) -> List<Calendar> {
  [base]
    + List.filled_by(entries.size, at => Calendar { ..base, layer: at + 1, entries: [entries[at]] })
}

test "programs that follow the sun match the model across clock changes" (
  entries: Entries,
  job: Job,
  jumps: Jumps,
  place: Place,
) with scenarios {
  check_against_model(stacked(entries), job, every_night, jumps, place)
}

// Generated cases seldom put a change just before a sun time.
test "each change of the clocks meets each sun time as the model says" with scenarios {
  jump = Jump { night: 0, at: each(0, 1, 4, 7, 9, 10), shift: each(Shift.all) }
  amount = each(Amount.small_hours, :earliest, :latest)
  sunset = SunTime { is_sunrise: false, amount }
  sunrise = SunTime { is_sunrise: true, amount }
  entries: Entries = [
    Entry { from: 0, to: 10, brightness: 0, sun_from: sunset },
    Entry { from: 0, to: 10, brightness: 2, sun_from: sunrise },
  ]

  job = Job { season: :autumn, nights: 2, zone: :paris, is_saved: false }
  check_against_model(stacked(entries), job, every_night, [jump], Place.temperate)
}

// Generated cases seldom change the level or the clocks during a wait.
test "each change of the level or the clocks meets a wait as the model says" with scenarios {
  jump = Jump { night: 0, at: each(5, 7, 10), shift: each(Shift.forward, :back, :half) }
  levels = [0, 0, 0, 0, 2, each(0, 1), each(0, 2), each(0, 1), 0, 2]
  calendars = List.filled_by(levels.size, at => Calendar {
    ..base,
    entries: [Entry { from: at, to: at + 1, brightness: levels[at] }],
  })

  job = Job { season: :autumn, nights: 2, zone: :paris, is_saved: false, waits: [1, 29, 30] }
  check_against_model(calendars, job, every_night, [jump])
}
