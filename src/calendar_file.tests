import time { Date }

fn town(text: Str) -> Town { parse([Source { name: "t", text }]) }

fn mistake(text: Str) -> Text { mistake_among([Source { name: "t", text }]) }

fn mistake_among(files: [Source]) -> Text {
  _ = parse(files) catch e { return e.text() }
  "accepted"
}

// Puts one line into a file that's otherwise right, as line 3.
fn mistake_in(line: Str) -> Text {
  mistake("groups park\ncalendar base layer 1\n{line}\n12:00 to 12:00 at 0%")
}

test "a calendar's rules take its layer, and remember their lines" {
  parsed = town(
    "\u{feff}groups park, Söder # two\r\n\r\ncalendar late layer 7\r\n\t23:00  to 02:00 at 40%\r\n"
  )

  expect parsed.groups == ["park", "Söder"]
  expect parsed.calendars.flat_map(calendar => calendar.rules) == [
    WrittenRule {
      layer: 7,
      hours: Hours { start: :fixed(23 * 60), end: :fixed(2 * 60) },
      level: 40,
      citation: "t:4: calendar late: 23:00 to 02:00 at 40%",
    },
  ]
}

test "every level and any layer is read as it's written" {
  layer = each(0, 1, 10, 256, 70_000, Int.max_value())
  for level in 0..=100 {
    rule = town("calendar c layer {layer}\n22:00 to 23:00 at {level}%").calendars[0].rules[0]
    expect rule.layer == layer and rule.level == level
  }
}

test "a comment runs to the end of its line, and may hold another #" {
  expect town("# groups a # b\ngroups park # was #1, then #2\n  #").groups == ["park"]
}

test "a list may be long" {
  names = List.filled_by(50, index => "g{index}")
  parsed = town(
    "groups {names.join(",")}\ncalendar c layer 1\nfor {names[1..].join(" , ")}\n12:00 to 12:00 at 0%"
  )
  expect parsed.groups == names
  expect names.filter(name => parsed.calendars[0].has_group(name)) == names[1..]
  expect february_days("except 1 feb, 3 feb, 5 feb, 7 feb, 9 feb to 27 feb") == [2, 4, 6, 8, 28]
}

test "capitals matter in a name" {
  expect town("groups park, Park, PARK").groups == ["park", "Park", "PARK"]
  expect mistake_in("for Park") == "t:3: error: no `groups` line declares `Park`"
}

test "a calendar with no `for` is for every group, and a file may use a later file's groups" {
  rule = "12:00 to 12:00 at 0%"
  parsed = parse([
    Source {
      name: "a",
      text: "calendar a layer 1\n{rule}\ncalendar b layer 2\nfor x\nfor z\n{rule}",
    },
    Source { name: "b", text: "groups x, y\ngroups z" },
  ])

  expect parsed.groups.filter(group => parsed.calendars[0].has_group(group)) == ["x", "y", "z"]
  expect parsed.groups.filter(group => parsed.calendars[1].has_group(group)) == ["x", "z"]
}

test "a night has to match `on` and `during`, and not `except`" {
  parsed = town("""
    calendar weekend layer 2
      on fri, sat
      during 1 feb to 13 feb
      during 2027-02-26
      except 2027-02-06
      23:00 to 02:00 at 100%
    """)

  february = Date { year: 2027, month: 2, day: 1 }.through(Date { year: 2027, month: 2, day: 28 })
  expect february.filter(night => parsed.calendars[0].has_night(night)).map(night => Int(night.day))
    == [5, 12, 13, 26]
}

// Returns the days of February 2027 on which a calendar with these lines applies.
fn february_days(lines: Str) -> List<Int> {
  calendar = town("calendar c layer 1\n{lines}\n12:00 to 12:00 at 0%").calendars[0]
  Date { year: 2027, month: 2, day: 1 }.through(Date { year: 2027, month: 2, day: 28 })
    .filter(night => calendar.has_night(night))
    .map(night => Int(night.day))
}

test "a repeated line adds to its list" {
  word = each("on", "during")
  expect february_days("{word} 3 feb, 5 feb\n{word} 9 feb\n{word} 1 feb") == [1, 3, 5, 9]
  expect february_days("except 2 feb to 20 feb, sun\nexcept 22 feb\nexcept thu to sat")
    == [1, 23, 24]
}

test "a list of nights is refused if, and only if, a single weekday comes just before a day" {
  weekdays: List<Str> = ["fri", "SUNDAY"]
  days: List<Str> = ["24 dec", "2027-12-24", "24 December to 2 jan", "2027-12-24 to 2027-12-24"]
  kinds = weekdays + days + ["fri to sat", "fri to fri"]
  word = each("on", "during", "except")
  for a in kinds {
    for b in kinds {
      for c in kinds {
        slip = [(a, b), (b, c)].first_where(pair => weekdays.has(pair.0) and days.has(pair.1))
        expect mistake_in("{word} {a},{b} , {c}") == match slip {
          some((weekday, day)) => "t:3: error: `{weekday}, {day}` would mean every {weekday} as well, so leave out the weekday or, to mean both, put them on separate lines"
          none => "accepted"
        }
      }

      expect mistake_in("{word} {a}\n{word} {b}") == "accepted"
    }
  }
}

test "mistakes in a rule" {
  expect mistake_in("7:00 to 09:00 at 5%") == "t:3: error: `7:00` isn't a time from 00:00 to 23:59"
  expect mistake_in("07:00 to 17:00 at 0%")
    == "t:3: error: 07:00 to 17:00 isn't within one night, which runs from 12:00 to 12:00"
  level = each("101%", "-1%", "50", "%", "12.5%")
  expect mistake_in("22:00 to 23:00 at {level}")
    == "t:3: error: `{level}` isn't a level from 0% to 100%"
  expect mistake_in("22:00 23:00 5%").starts_with("t:3: error: expected a rule such as")
}

test "mistakes in the groups and nights" {
  expect mistake_in("for prak") == "t:3: error: no `groups` line declares `prak`"
  expect mistake_in("except 2027-01-02 to 2027-01-01")
    == "t:3: error: `2027-01-02 to 2027-01-01`: the range ends before it starts"
  (word, list) = each(("for", "park"), ("on", "sat"), ("during", "1 may"), ("except", "sun"))
  expect mistake_in("22:00 to 23:00 at 5%\n{word} {list}")
    == "t:4: error: `{word}` applies to the whole calendar, so it goes above the rules"
}

test "mistakes in declarations" {
  expect mistake("groups high street")
    == "t:1: error: a group's name has to be one word, which `high street` isn't"
  expect mistake("groups a\ngroups b, a") == "t:2: error: the group `a` is already declared at t:1"
  expect mistake_in("groups pond")
    == "t:3: error: `groups` goes at the top of a file, and a calendar uses `for`"
  expect mistake_in("22:00 to 23:00 at 5%\ncalendar base layer 2")
    == "t:4: error: the calendar `base` is already declared at t:2"
  expect mistake_in("calendar next layer 2") == "t:2: error: this calendar has no rules"
  expect mistake("calendar base layer top") == "t:1: error: `top` isn't a layer's number"
  expect mistake(each("calendar base", "22:00 to 23:00 at 5%"))
    == "t:1: error: expected a line such as `calendar weekend layer 2`"
}

test "a name can't hide a space or a control character" {
  name = each("a\u{2003}b", "a\u{1b}b", "a\u{202e}b")
  expect mistake("groups park,{name}")
    == "t:1: error: a group's name has to be one word, which `{name}` isn't"
  expect mistake("groups park,a\u{a0}b").starts_with("t:1: error: this line has a no-break space")
}

test "a name can't be declared again in another file" {
  (kind, text) =
    each(("group", "groups x"), ("calendar", "calendar x layer 1\n12:00 to 12:00 at 0%"))
  expect parse([Source { name: "a", text }, Source { name: "b", text }]) fails Mistake {
    place: "b:1",
    message: "the {kind} `x` is already declared at a:1",
  }
}

test "a line of any one character is skipped or refused" {
  for code in 0..256 {
    line = "{Char(u8(code))}"
    is_skipped = " \t\n\r\u{c}#".contains(line)
    message = match code {
      0xa0 => "this line has a no-break space"
      0xad => "this line has the invisible character U+00AD"
      else => "expected a rule"
    }

    expect mistake_in(line)
      .starts_with(if is_skipped { "accepted" } else { "t:3: error: {message}" })
  }
}

test "a location goes before, among or after the `groups` lines of any one file" {
  (a, b) = each(
    ("location 51.53N 0.21W\ngroups x\ngroups y", ""),
    ("groups x\nlocation 51.53N 0.21W\ngroups y", ""),
    ("groups x, y\nlocation 51.53N 0.21W", ""),
    ("groups x, y", "location 51.53N 0.21W"),
  )

  parsed = parse([
    Source { name: "a", text: "{a}\ncalendar c layer 1\n12:00 to 12:00 at 0%" },
    Source { name: "b", text: b },
  ])

  expect parsed.location == Location { latitude: 51.53, longitude: -0.21 }
  expect parsed.groups == ["x", "y"] and parsed.calendars.size == 1
}

test "degrees go up to the poles and the date line" {
  expect town("location 90S 180.000E").location == Location { latitude: -90.0, longitude: 180.0 }
  expect town("location 0N 007.5W").location == Location { latitude: 0.0, longitude: -7.5 }
  expect town("groups park").location is none
}

test "mistakes in a location's degrees" {
  number = each("", "-5", "+5", ".5", "5.", "5.5.5", "5,5", "1e1", "1.0e1", "nan", "5°", "181")
  latitude = each("{number}N", "90.00000000000000000001S", "91N", "51.53", "51n", "51E", "51NS")
  expect mistake("location {latitude} 0W")
    == "t:1: error: `{latitude}` isn't a latitude from 0 to 90 with N or S, such as 51.53N"
  longitude = each("{number}W", "180.01E", "0.21", "0.21N")
  expect mistake("location 0N {longitude}")
    == "t:1: error: `{longitude}` isn't a longitude from 0 to 180 with E or W, such as 0.21W"
}

test "a location that's incomplete, misplaced or repeated" {
  expect mistake(each("location", "location 51N", "location 51 N 0 W"))
    == "t:1: error: expected a line such as `location 51.53N 0.21W`"
  expect mistake_in("location 51N 0W")
    == "t:3: error: `location` goes at the top of a file, above its calendars"
  text = "location 51N 0W"
  expect mistake("{text}\ngroups park\n{text}")
    == "t:3: error: the location is already given at t:1"
  expect parse([Source { name: "a", text }, Source { name: "b", text }]) fails Mistake {
    place: "b:1",
    message: "the location is already given at a:1",
  }
}

const located = "location 51N 0W\ncalendar c layer 1"

fn hours(text: Str) -> Hours { town("{located}\n{text} at 5%").calendars[0].rules[0].hours }
fn mistake_in_hours(text: Str) -> Text { mistake("{located}\n{text} at 5%") }

test "a sun time may have an amount of up to 6h" {
  expect hours("sunset to sunrise") == Hours { start: :sun(:sunset, 0), end: :sun(:sunrise, 0) }
  expect hours("sunset-6h to 23:00") == Hours { start: :sun(:sunset, -360), end: :fixed(1380) }
  expect hours("sunrise-1m to sunrise+1h30m")
    == Hours { start: :sun(:sunrise, -1), end: :sun(:sunrise, 90) }
  amount = each("+", "+0m", "+20", "20m", "+90s", "+6h1m", "-361m", "+-1h", "--1h", "+1h+1h", "s")
  expect mistake_in_hours("12:00 to sunset{amount}")
    == "t:3: error: `sunset{amount}` isn't a time such as sunset-1h30m, with whole minutes from 1m to 6h"
}

test "a rule can't go from the morning to the evening, whatever its amounts" {
  text = each(
    "sunrise to sunset",
    "sunrise-6h to sunset+6h",
    "sunrise to 12:01",
    "sunrise-6h to 00:00",
    "00:00 to sunset+6h",
    "11:59 to sunset",
  )

  expect mistake_in_hours(text)
    == "t:3: error: {text} isn't within one night, which runs from 12:00 to 12:00"
}

test "any other mix of times is read, even if it may do nothing" {
  text = each(
    "sunrise to 12:00",
    "sunrise to 00:01",
    "12:00 to sunset",
    "23:59 to sunset",
    "sunset to 00:00",
    "sunset to 12:01",
    "00:00 to sunrise",
    "11:59 to sunrise",
    "sunset+6h to sunrise-6h",
  )

  expect mistake_in_hours(text) == "accepted"
}

test "a rule has to go forward between two sunsets, or two sunrises" {
  text = each("sunset+1h to sunset", "sunset to sunset", "sunrise-1h to sunrise-60m")
  expect mistake_in_hours(text) == "t:3: error: {text} doesn't go forward"
}

test "a rule that follows the sun needs a location, which may be in a later file" {
  rule = each("sunset to 23:00 at 5%", "23:00 to sunrise at 5%")
  expect mistake_in(rule)
    == "t:3: error: this rule follows the sun, so a file needs a line such as `location 51.53N 0.21W` at its top"
  expect mistake_in("{rule}\nlocation 51N 0W").starts_with("t:4: error: `location` goes at the top")
  expect parse([
    Source { name: "a", text: "calendar c layer 1\n{rule}" },
    Source { name: "b", text: "location 51N 0W" },
  ]) succeeds
}

test "a delay goes before, among or after the `groups` lines of any file" {
  (a, b) = each(
    ("delay 3m for x, z\ngroups x, y, z\ndelay 30m for y", ""),
    ("groups x\ndelay 3m for x,z\nlocation 51N 0W\ndelay 30m for y\ngroups y, z", ""),
    ("delay\t3m \t for\tx , z # one feeder\ndelay 30m for y", "groups x, y, z"),
    ("groups x, y, z\ndelay 30m for y", "delay 3m for z\ndelay 3m for x"),
  )

  parsed = parse([
    Source { name: "a", text: "{a}\ncalendar c layer 1\n12:00 to 12:00 at 0%" },
    Source { name: "b", text: "{b}\ngroups prompt" },
  ])

  expect parsed.groups.map(group => Int(parsed.delays.get(group) else 0)) == [3, 30, 3, 0]
}

test "a delay's amount is as in a clock file, from 1m to 30m" {
  for minutes in 1..=30 {
    for amount in ["{minutes}m", "{minutes * 60}s", "0h{minutes}m"] {
      expect town("groups x\ndelay {amount} for x").delays.get("x") == minutes
    }
  }

  amount = each("0m", "31m", "1h", "90s", "3", "-3m", "3M", "for", "99999999999999999999m")
  expect mistake("groups x\ndelay {amount} for x")
    == "t:2: error: `{amount}` isn't a number of whole minutes from 1m to 30m"
}

test "a delay's list is read as a calendar's `for` line is" {
  groups = "groups x, y, for, delay, 3m"
  list = each("x, x", "for", "delay,for , 3m", "", "x,", ", x", "x y", "X", "for x", "x, prak")
  delay = "{groups}\n\ndelay 3m for {list}"
  calendar = "{groups}\ncalendar c layer 1\nfor {list}\n12:00 to 12:00 at 0%"
  expect mistake(delay) == mistake(calendar)
  if mistake(delay) == "accepted" {
    expect Set.of(town(delay).delays.keys()) == town(calendar).calendars[0].groups
  }
}

test "a delay that's malformed, misplaced or repeated" {
  line = each("delay", "delay 3m", "delay 3m x", "delay for x", "delay 3 m for x", "delay 3m for,x")
  expect mistake("groups x\n{line}") == "t:2: error: expected a line such as `delay 3m for park`"
  expect mistake_in("delay 3m for park")
    == "t:3: error: `delay` goes at the top of a file, above its calendars"
  expect mistake("groups x, y\ndelay 3m for y\ndelay 3m for x, y")
    == "t:3: error: the group `y` already has a delay at t:2"
  delays = Source { name: "a", text: "delay 3m for x" }
  expect parse([delays, Source { name: "b", text: "groups x" }, delays]) fails Mistake {
    place: "a:1",
    message: "the group `x` already has a delay at a:1",
  }
}

test "an undeclared group in a delay comes before the mistakes below it" {
  below = each(
    "delay 31m for park",
    "delay 3m for park#",
    "location 91N 0W",
    "groups park",
    "calendar c#",
  )
  expect mistake("delay 3m for prak\ngroups park\n{below}")
    == "t:1: error: no `groups` line declares `prak`"
}

test "a `groups` line that can't be read isn't blamed on a delay above it" {
  groups = each("groups park quay", "groups park#", "groups\u{a0}park", "groups x,, park")
  expect mistake("delay 3m for park\n{groups}") == mistake("\n{groups}")
  expect mistake("delay 31m for park\n{groups}").starts_with("t:1: error: `31m` isn't")
}

test "only a mistake that may hide a group is reported in place of a delay's undeclared one" {
  (text, may_hide_group) = each(
    ("groups quay,", true),
    ("groups high street", true),
    ("groups quay#", true),
    ("groups\u{a0}quay", true),
    ("Town\u{200b} lamps", true),
    ("calendar c layer 1 # a\rgroups quay", true),
    ("groups quay, quay", false),
    ("location 51N#", false),
    ("delay 3m for park,", false),
    ("Town lamps", false),
    ("calendar c#", false),
    ("calendar c layer 1\ngroups quay#", false),
  )

  later = Source { name: "b", text }
  expect mistake_among([Source { name: "a", text: "delay 3m for prak\ngroups park" }, later])
    == if may_hide_group {
      mistake_among([later])
    } else {
      "a:1: error: no `groups` line declares `prak`"
    }
}

test "each file's comments and top are checked in its turn, and all before any calendar" {
  hiding = "calendar c layer 1 # a\rb"
  (a, b, place) = each(
    ("location 91N 0W", hiding, "a:1"),
    ("location 91N 0W\n{hiding}", "", "a:2"),
    ("calendar c layer top", hiding, "b:1"),
    ("calendar c layer top", "groups x\ncalendar d#", "b:2"),
    ("calendar c#", "location 91N 0W", "a:1"),
    ("delay 3m for prak\nlocation 91N 0W", "groups x,", "a:2"),
  )

  expect mistake_among([Source { name: "a", text: a }, Source { name: "b", text: b }])
    .starts_with("{place}: error: ")
}

const missing = "an item is missing from this line's list"

test "a list with nothing in it, or nothing after a comma, is missing an item" {
  expect mistake_in(each("for", "for park,", "on fri,")) == "t:3: error: {missing}"
  expect mistake(each("delay 3m for\ngroups park", "groups park,")) == "t:1: error: {missing}"
}

test "any list with an empty item is refused for that, whatever its other items are" {
  (start, item) = each(
    ("groups", "quay"),
    ("delay 3m for", "park"),
    ("calendar c layer 1\nfor", "park"),
    ("calendar c layer 1\non", "fri"),
    ("calendar c layer 1\nduring", "1 may"),
    ("calendar c layer 1\nexcept", "2027-05-01"),
  )

  var list = List<Text>()
  for _ in 0..each(1..=3) { list.push(each(item, "", " \t", "not right")) }
  error = mistake("groups park\n{start} {list.join(",")} # note\n12:00 to 12:00 at 0%")
  expect (error == "t:{start.lines().size + 1}: error: {missing}")
    == list.any(written => written.is_blank())
}

test "if any `groups` line names a group, using that group never changes the error" {
  rule = "12:00 to 12:00 at 0%"
  above = each(
    "",
    "Town lamps",
    "delay6m for quay",
    "locaton 51N 0W",
    rule,
    "calendar",
    "calendar c layer 1",
    "calendar c layer 1\n{rule}",
  )
  (name, groups) = each(
    ("park", "groups park"),
    ("park", "groups quay,park # new"),
    ("park", "groups quay,, park,"),
    ("park", "groups quay park"),
    ("park", "groups park# new"),
    ("park", "groups\u{a0}park"),
    ("park", "groups park\u{2003}"),
    ("park", "groups \u{200e}park"),
    ("park", "\u{feff}groups pa\u{ad}rk"),
    ("high street", "groups quay, high street"),
  )

  // Each has a line that uses the group, and then the same without that line.
  (with_use, without) = each(
    ("delay 3m for {name}", ""),
    ("calendar u layer 2\nfor {name}\n{rule}", "calendar u layer 2\n\n{rule}"),
  )

  declares = Source { name: "d", text: "{above}\n{groups}" }
  errors = [with_use, without].map(text => {
    uses = Source { name: "u", text }
    [
      mistake("{text}\n{declares.text}"),
      mistake_among([uses, declares]),
      mistake_among([declares, uses]),
    ]
  })

  expect errors[0] == errors[1]
  if above != "" { expect not errors[0].has("accepted") }
}

test "a group that no `groups` line names is still undeclared, above a misplaced one" {
  name = each("prak", "par", "groups", "note", "park quay")
  below = "Town lamps\ngroups park, quay # note"
  expect mistake(each("\ndelay 3m for {name}\n{below}", "calendar c layer 1\nfor {name}\n{below}"))
    == "t:2: error: no `groups` line declares `{name}`"
}
