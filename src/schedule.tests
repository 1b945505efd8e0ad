import ./calendar_file
import ./clocks { Clocks }
import ./source { Source }

// Schedules two groups from Thursday 7 January 2027 to the Saturday after.
fn schedule(calendars: Str) -> Schedule {
  thursday = Date { year: 2027, month: 1, day: 7 }
  town = calendar_file.parse([Source { name: "t", text: "groups park, square\n{calendars}" }])
  nights = thursday.through(Date { ..thursday, day: 9 })
  Schedule.of(town, Almanac.of(town, Clocks.new(0), nights), nights)
}

fn problems(calendars: Str) -> List<Text> {
  _ = schedule(calendars) catch Problems(found) {
    return found.sightings.map(sighting => sighting.text())
  }

  []
}

test "a calendar touches only its own groups and nights" {
  var levels = List<Text>()
  planned = schedule("""
    calendar base layer 1
      12:00 to 12:00 at 10%
    calendar market layer 2
      for square
      on fri
      12:00 to 12:00 at 90%
    """)

  for night in planned.nights {
    for at, plan in planned.plans_on(night) {
      levels.push("{night.day} {planned.town.groups[at]} {plan.stretches[0].level}")
    }
  }

  expect levels
    == ["7 park 10", "7 square 10", "8 park 10", "8 square 90", "9 park 10", "9 square 10"]
}

test "two rules that disagree are named once, at the first night and group" {
  calendars = """
    calendar base layer 1
      12:00 to 12:00 at 10%
    calendar weekend layer 2
      on fri, sat
      23:00 to 02:00 at 90%
    calendar bats layer 2
      01:00 to 04:00 at 5%
    """

  expect problems(calendars) == [
    """
      error: two rules on layer 2 disagree from 01:00 to 02:00 for park on the night of Fri 2027-01-08
        t:6: calendar weekend: 23:00 to 02:00 at 90%
        t:8: calendar bats: 01:00 to 04:00 at 5%
      """,
  ]
}

test "rules of one calendar that disagree are named, pair by pair" {
  calendars = """
    calendar base layer 1
      12:00 to 12:00 at 10%
      22:00 to 01:00 at 90%
      00:00 to 04:00 at 5%
    """

  occasion = "for park on the night of Thu 2027-01-07"
  expect problems(calendars) == [
    """
      error: two rules on layer 1 disagree from 22:00 to 01:00 {occasion}
        t:3: calendar base: 12:00 to 12:00 at 10%
        t:4: calendar base: 22:00 to 01:00 at 90%
      """,
    """
      error: two rules on layer 1 disagree from 00:00 to 04:00 {occasion}
        t:3: calendar base: 12:00 to 12:00 at 10%
        t:5: calendar base: 00:00 to 04:00 at 5%
      """,
    """
      error: two rules on layer 1 disagree from 00:00 to 01:00 {occasion}
        t:4: calendar base: 22:00 to 01:00 at 90%
        t:5: calendar base: 00:00 to 04:00 at 5%
      """,
  ]
}

test "calendars on one layer may differ if they never meet in the range" {
  limit = each("for park", "on thu, sat", "during 2027-01-10")
  calendars = """
    calendar base layer 1
      12:00 to 12:00 at 10%
    calendar a layer 2
      for square
      on fri, sun
      23:00 to 02:00 at 90%
    calendar b layer 2
      {limit}
      23:00 to 02:00 at 5%
    """

  expect problems(calendars).is_empty()
}

test "a gap is reported once for each group" {
  expect problems("calendar base layer 1\n12:00 to 07:00 at 10%") == [
    "error: no rule covers 07:00 to 12:00 for park on the night of Thu 2027-01-07",
    "error: no rule covers 07:00 to 12:00 for square on the night of Thu 2027-01-07",
  ]
}

test "all of a group's gaps are reported, in one night or in several" {
  calendars = """
    calendar base layer 1
      18:00 to 07:00 at 10%
    calendar park-by-day layer 0
      for park
      12:00 to 12:00 at 0%
    calendar market layer 1
      on sat
      07:00 to 09:00 at 10%
    """

  expect problems(calendars) == [
    "error: no rule covers 12:00 to 18:00 for square on the night of Thu 2027-01-07",
    "error: no rule covers 07:00 to 12:00 for square on the night of Thu 2027-01-07",
    "error: no rule covers 09:00 to 12:00 for square on the night of Sat 2027-01-09",
  ]
}

test "problems come night by night, with each night's conflicts before its gaps" {
  calendars = """
    calendar base layer 1
      12:00 to 07:00 at 10%
    calendar day layer 0
      except fri, sat
      12:00 to 12:00 at 0%
    calendar market layer 1
      for park
      on sat
      22:00 to 23:00 at 90%
    calendar bats layer 1
      for square
      on fri, sat
      01:00 to 04:00 at 5%
    """

  expect problems(calendars).map(problem => copy problem.lines()[0]) == [
    "error: two rules on layer 1 disagree from 01:00 to 04:00 for square on the night of Fri 2027-01-08",
    "error: no rule covers 07:00 to 12:00 for park on the night of Fri 2027-01-08",
    "error: no rule covers 07:00 to 12:00 for square on the night of Fri 2027-01-08",
    "error: two rules on layer 1 disagree from 22:00 to 23:00 for park on the night of Sat 2027-01-09",
  ]
}

// On the three nights, the sun sets here at 16:09, 16:11 and 16:12.
const london = "location 51.53N 0.26W"

test "rules that follow the sun are named once, on the first night that they disagree" {
  calendars = """
    {london}
    calendar base layer 1
      12:00 to 12:00 at 10%
    calendar day layer 2
      12:00 to sunset+90m at 0%
    calendar market layer 2
      for square
      17:40 to 20:00 at 90%
    """

  expect problems(calendars) == [
    """
      error: two rules on layer 2 disagree from 17:40 to 17:41 for square on the night of Fri 2027-01-08
        t:6: calendar day: 12:00 to sunset+90m at 0%
        t:9: calendar market: 17:40 to 20:00 at 90%
      """,
  ]
  expect problems(calendars.replace("for square", "on thu")).is_empty()
}

// Returns the times and the night of each of park's gaps, when square has none.
fn gaps_in_park(calendars: Str) -> List<Text> {
  square = "calendar square layer 9\nfor square\n12:00 to 12:00 at 0%"
  problems("{london}\n{square}\n{calendars}").map(problem => {
    problem.replace("error: no rule covers ", "").replace(" for park on the night of", "")
  })
}

test "a gap that moves is reported once, even from noon or to noon" {
  expect gaps_in_park("calendar dark layer 1\nsunset to sunrise at 80%")
    == ["12:00 to 16:09 Thu 2027-01-07", "08:05 to 12:00 Thu 2027-01-07"]
}

test "gaps at the same clock times differ if their written times do" {
  expect gaps_in_park("""
    calendar day layer 1
      12:00 to 16:00 at 0%
    calendar fixed layer 1
      on thu
      16:11 to 12:00 at 80%
    calendar dark layer 1
      except thu
      sunset to 12:00 at 80%
    """)
    == ["16:00 to 16:11 Thu 2027-01-07", "16:00 to 16:11 Fri 2027-01-08"]
}

test "the first rule read gives a gap's edge, whatever its layer" {
  (fixed, dark) = each(
    ("16:11 to 12:00 at 5%", "sunset to 12:00 at 80%\n12:00 to 15:00 at 0%"),
    ("12:00 to 16:11 at 5%", "12:00 to sunset at 80%\n17:00 to 12:00 at 0%"),
  )

  friday = "calendar friday layer {each(0, 2)}\non fri\n{fixed}"
  expect gaps_in_park("calendar dark layer 1\n{dark}\n{friday}").size == 1
  expect gaps_in_park("{friday}\ncalendar dark layer 1\n{dark}").size == 2
}

test "a rule that does nothing gives no edge, and an amount counts by its length" {
  expect gaps_in_park("""
    calendar day layer 1
      17:11 to sunset at 0%
      12:00 to 16:00 at 0%
    calendar a layer 1
      on thu
      sunset+1h to 12:00 at 80%
    calendar b layer 1
      except thu
      sunset+60m to 12:00 at 80%
    """)
    == ["16:00 to 17:09 Thu 2027-01-07"]
}
