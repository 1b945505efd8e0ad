// Reads the `groups`, `location` and `delay` lines, which serve the calendars of every file.
part of calendar_file

type Declarations {
  groups: Names = Names {},
  location: Given<Location>? = none,
  delays: Map<Text, Given<Delay>> = Map(),  // By the group's name.
}

// Something that can only be given once, and the place of the line that gave it.
data Given<T> { value: T, place: Text }

fn Declarations.of(files: [Sections], mentions: Mentions) -> Declarations {
  // Whatever may hide a group is a mistake, so no run succeeds with a delay's groups unchecked.
  claim if succeeds {
    every file in files { not file.may_hide_group() }
  }

  var declared = Declarations {}
  for file in files { declared.add_top(file, mentions) }
  declared
}

fn Declarations.add_top(edit self, file: Sections, mentions: Mentions) {
  claim if succeeds { not file.may_hide_group() }

  if file.mistake is some(mistake) { fail mistake }
  for done, TopLine { kind, line } in file.top {
    invariant every past in file.top[..done] {
      if past.kind == :groups { lists_only_names(past.line) }
    }

    line.check_characters()
    match kind {
      :groups => @add_groups(line)
      :location => @set_location(line)
      :delay => @add_delay(line, mentions)
    }
  }

  // A stray character may be all that keeps this line out of the top.
  if file.below.first() is some(line) { line.check_characters() }
}

fn Declarations.town_with(self, take calendars: List<Calendar>) -> Town {
  claim every group: Text { result.delays.get(group) == @delays.get(group)?.value }

  var delays = Map<Text, Delay>()
  for group, given in @delays { delays[group] = given.value }
  Town { groups: @groups.list(), location: @location?.value, delays, calendars }
}

fn Declarations.add_groups(edit self, line: Line) {
  claim if succeeds {
    every name in split_list(line) { name != "" and is_one_word(name) }
  }

  for name in items(line) { @groups.declare("group", name, line) }
}

fn Declarations.set_location(edit self, line: Line) {
  if @location is some(earlier) {
    fail line.mistake("the location is already given at {earlier.place}")
  }

  @location = Given { value: parse_location(line), place: line.place }
}

fn parse_location(line: Line) -> Location {
  [_, north, east] =
    line.words() else fail line.mistake("expected a line such as `location 51.53N 0.21W`")

  latitude = parse_degrees(north, 90, "N", "S")
    else fail line.mistake("`{north}` isn't a latitude from 0 to 90 with N or S, such as 51.53N")

  longitude = parse_degrees(east, 180, "E", "W")
    else fail line.mistake("`{east}` isn't a longitude from 0 to 180 with E or W, such as 0.21W")

  Location { latitude, longitude }
}

fn parse_degrees(word: Str, limit: Int, positive: Str, negative: Str) -> F64? {
  if word.strip_suffix(negative) is some(number) { return -(try parse_decimal(number, limit)) }
  parse_decimal(try word.strip_suffix(positive), limit)
}

// Reads a number such as 51 or 51.53. The limit is tested on the digits, before they're rounded.
fn parse_decimal(number: Str, limit: Int) -> F64? {
  (whole_digits, after_point) = number.cut('.')
  whole = try whole_digits.parse_digits(10)
  fraction = after_point else "0"
  if fraction.is_empty() or not fraction.bytes.all(byte => byte.is_digit()) { return none }
  if whole > limit or whole == limit and fraction.bytes.any(byte => byte != '0') { return none }
  number.to_float()
}

// The line may name a group that's declared further on.
fn Declarations.add_delay(edit self, line: Line, mentions: Mentions) {
  // Each group that the line lists gets its amount, and no other group's delay changes.
  claim if succeeds {
    line.words() is [_, word, ..] and parse_delay(word) returns written and every name: Text {
      @delays.get(name)?.value
        == if any item in split_list(for_part(line)) { item == name } {
          some(written)
        } else {
          (old @delays).get(name)?.value
        }
    }
  }

  [_, amount, "for", ..] =
    line.words() else fail line.mistake("expected a line such as `delay 3m for park`")

  delay = parse_delay(amount) catch e {
    fail e.mistake(line, amount, "a number of whole minutes from 1m to 30m")
  }

  list = for_part(line)
  names = items(list)
  for name in names {
    if not mentions.groups.has(name) and not mentions.may_lack_groups {
      fail undeclared(name, line)
    }

    if @delays.get(name) is some(earlier) {
      fail line.mistake("the group `{name}` already has a delay at {earlier.place}")
    }
  }

  for done, name in names {
    invariant every group: Text {
      @delays.get(group)?.value
        == if any item in names[..done] { item == group } {
          some(delay)
        } else {
          (old @delays).get(group)?.value
        }
    }

    @delays[name] = Given { value: delay, place: line.place }
  }
}

// What follows a `delay` line's amount is written as a calendar's `for` line.
fn for_part(line: Line) -> Line {
  Line { ..line, text: after_first_word(after_first_word(line.text)) }
}

fn parse_delay(word: Str) -> Delay {
  Delay.of(parse_amount(word)) else fail AmountError.unsuitable
}
