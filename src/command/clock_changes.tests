// Nights on which the clocks skip or repeat some time.
import server/scenarios
import ./helpers { lampcal, one_calendar, printed, with_files }

test "the festival ends once in the hour that's repeated" with scenarios {
  with_files(() => {
    expect lampcal("town.lamps", "2027-10-30").stdout.starts_with("""
      program high-street Sat 2027-10-30
        2027-10-30T12:00+01:00 0%
        2027-10-30T18:00+01:00 80%
        2027-10-30T20:00+01:00 10%
        2027-10-31T01:30+01:00 100%
        2027-10-31T02:30+00:00 30%
        2027-10-31T07:00+00:00 0%
        2027-10-31T12:00+00:00 end
      program park
      """)
  })
}

test "a rule that starts in the skipped hour starts at the jump" with scenarios {
  with_files(() => {
    scenarios.write_file("late.lamps", "calendar late layer 4\n01:30 to 03:00 at 5%")
    expect lampcal("town.lamps late.lamps", "2027-03-27").stdout.contains("""
      T22:00+00:00 100%
        2027-03-28T02:00+01:00 5%
        2027-03-28T03:00+01:00 30%
      """)
  })
}

test "a rule in the skipped hour doesn't run, and does on the next night" with scenarios {
  calendars = """
    {one_calendar}
    calendar late layer 2
      on sat
      01:30 to 03:00 at 5%
    calendar patrol layer 3
      01:10 to 01:50 at 100%
    """

  with_files(calendars, () => {
    expect lampcal("town.lamps", "2027-03-27", "2027-03-28") == printed("""
      program park Sat 2027-03-27
        2027-03-27T12:00+00:00 0%
        2027-03-27T18:00+00:00 80%
        2027-03-28T02:00+01:00 5%
        2027-03-28T03:00+01:00 80%
        2027-03-28T07:00+01:00 0%
        2027-03-28T12:00+01:00 end
      program park Sun 2027-03-28
        2027-03-28T12:00+01:00 0%
        2027-03-28T18:00+01:00 80%
        2027-03-29T01:10+01:00 100%
        2027-03-29T01:50+01:00 80%
        2027-03-29T07:00+01:00 0%
        2027-03-29T12:00+01:00 end
      """)
  })
}

test "a night that the clocks skip has only an end" with scenarios {
  with_files(clocks: "offset -10:00\n2011-12-29 12:00 forward 24h", () => {
    expect lampcal("town.lamps", "2011-12-29").stdout
      .ends_with("program park Thu 2011-12-29\n  2011-12-30T12:00+14:00 end\n")
  })
}
