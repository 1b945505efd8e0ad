// Rules that disagree, and times that have no rule.
import server/scenarios
import ./helpers { lampcal, one_calendar, refused, with_files }

test "a conflict on the last night names both rules, and nothing is written" with scenarios {
  with_files(() => {
    scenarios.write_file("bats.lamps", "calendar bats layer 2\n02:00 to 04:00 at 5%")
    expect lampcal("town.lamps bats.lamps", "2027-01-04", "2027-01-08") == refused(1, """
      error: two rules on layer 2 disagree from 02:00 to 02:30 for high-street on the night of Fri 2027-01-08
        town.lamps:12: calendar weekend: 22:00 to 02:30 at 100%
        bats.lamps:2: calendar bats: 02:00 to 04:00 at 5%
      """)
  })
}

test "a conflict names its rules in the order of their files on the command line" with scenarios {
  base = "  base.lamps:3: calendar base: 12:00 to 18:00 at 0%"
  bats = "  bats.lamps:2: calendar bats: 17:00 to 18:00 at 5%"
  error = "error: two rules on layer 1 disagree from 17:00 to 18:00 for park on the night of Thu 2027-07-01"
  with_files(() => {
    scenarios.write_file("base.lamps", one_calendar)
    scenarios.write_file("bats.lamps", "calendar bats layer 1\n  17:00 to 18:00 at 5%\n")
    expect lampcal("base.lamps bats.lamps", "2027-07-01") == refused(1, "{error}\n{base}\n{bats}")
    expect lampcal("bats.lamps base.lamps", "2027-07-01") == refused(1, "{error}\n{bats}\n{base}")
  })
}

test "a conflict has its night's times, and quotes its rules as written" with scenarios {
  calendars = """
    groups park
    location 51.55N 0.09W
    calendar everyday layer 1
      12:00 to sunset at 0%
      sunset to 05:30 at 80%
      sunrise to 12:00 at 0%
    """

  with_files(calendars, () => {
    expect lampcal("town.lamps", "2027-06-01", "2027-06-30") == refused(1, """
      error: two rules on layer 1 disagree from 04:48 to 05:30 for park on the night of Tue 2027-06-01
        town.lamps:5: calendar everyday: sunset to 05:30 at 80%
        town.lamps:6: calendar everyday: sunrise to 12:00 at 0%
      """)
  })
}

test "a gap that moves with the sun is reported once" with scenarios {
  calendars = """
    groups park
    location 51.51N 0.07W
    calendar everyday layer 1
      12:00 to 18:00 at 0%
      sunset to sunrise at 80%
      sunrise to 12:00 at 0%
    """

  with_files(calendars, () => {
    expect lampcal("town.lamps", "2027-04-01", "2027-04-30") == refused(1, """
      error: no rule covers 18:00 to 19:33 for park on the night of Thu 2027-04-01
      """)
  })
}

test "a conflict or a gap in the skipped hour is still an error" with scenarios {
  (rules, error) = each(
    ("12:00 to 12:00 at 5%\n01:10 to 01:50 at 9%", "two rules on layer 1 disagree from"),
    ("12:00 to 01:10 at 5%\n01:50 to 12:00 at 9%", "no rule covers"),
  )

  with_files("groups park\ncalendar base layer 1\n{rules}", () => {
    run = lampcal("town.lamps", "2027-03-27")
    expect run.exit_code == 1 and run.stdout == ""
    expect run.stderr.starts_with(
      "error: {error} 01:10 to 01:50 for park on the night of Sat 2027-03-27\n"
    )
  })
}

test "errors come night by night, even for a conflict that a higher layer hides" with scenarios {
  calendars = """
    groups park, square
    calendar base layer 1
      12:00 to 07:00 at 10%
    calendar day layer 0
      for square
      except fri
      12:00 to 12:00 at 0%
    calendar market layer 2
      on fri, sat
      22:00 to 02:00 at 90%
    calendar bats layer 2
      01:00 to 04:00 at 5%
    calendar works layer 5
      23:00 to 05:00 at 0%
    """

  with_files(calendars, () => {
    expect lampcal("town.lamps", "2027-01-07", "2027-01-09") == refused(1, """
      error: no rule covers 07:00 to 12:00 for park on the night of Thu 2027-01-07
      error: two rules on layer 2 disagree from 01:00 to 02:00 for park on the night of Fri 2027-01-08
        town.lamps:10: calendar market: 22:00 to 02:00 at 90%
        town.lamps:12: calendar bats: 01:00 to 04:00 at 5%
      error: no rule covers 07:00 to 12:00 for square on the night of Fri 2027-01-08
      """)
  })
}
