// Which nights a clock file covers.
import server/scenarios
import ./helpers { lampcal, one_calendar, printed, refused, uk_clocks, uncovered, with_files }

test "a night in a year that the clock file doesn't have is refused" with scenarios {
  (weekday, night) = each(("Sat", "2028-07-01"), ("Wed", "2026-07-01"))
  with_files(() => {
    expect lampcal("town.lamps", night)
      == uncovered("2027-01-01 to 2027-12-31", "{weekday} {night}")
  })
}

test "the year's last night is covered, and the error names the one after it" with scenarios {
  with_files(() => {
    scenarios.write_file("base.lamps", one_calendar)
    expect lampcal("base.lamps", "2027-12-31") == printed("""
      program park Fri 2027-12-31
        2027-12-31T12:00+00:00 0%
        2027-12-31T18:00+00:00 80%
        2028-01-01T07:00+00:00 0%
        2028-01-01T12:00+00:00 end
      """)
    expect lampcal("base.lamps", "2027-12-30", "2028-07-01")
      == uncovered("2027-01-01 to 2027-12-31", "Sat 2028-01-01")
  })
}

test "a `covers` line gives the nights that can be compiled" with scenarios {
  with_files(() => {
    scenarios.write_file(
      "town.clocks",
      """
        # checked against the official list
        offset +00:00

        covers 2027-06-01 to 2028-03-24\t# see notice#4
        2027-03-28 01:00 forward 1h
        2027-10-31 02:00 back 1h
        """,
    )
    scenarios.write_file("base.lamps", one_calendar)
    expect lampcal("base.lamps", "2028-03-24") == printed("""
      program park Fri 2028-03-24
        2028-03-24T12:00+00:00 0%
        2028-03-24T18:00+00:00 80%
        2028-03-25T07:00+00:00 0%
        2028-03-25T12:00+00:00 end
      """)
    scenarios.write_file("base.lamps", "groups park\ncalendar base layer 1\n18:00 to 07:00 at 80%")
    expect lampcal("base.lamps", "2027-05-31", "2027-06-02")
      == uncovered("2027-06-01 to 2028-03-24", "Mon 2027-05-31")
  })
}

test "a `covers` line below the changes is a mistake, on any night" with scenarios {
  night = each("2027-07-01", "2028-07-01")
  with_files(clocks: concat([uk_clocks, "covers 2027-01-01 to 2027-12-31\n"]), () => {
    expect lampcal("town.lamps", night) == refused(
      1,
      "town.clocks:4: error: a clock file can have one `covers` line, as the next line after `offset`",
    )
  })
}
