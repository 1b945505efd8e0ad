// Mistakes in a calendar file or a clock file.
import server/scenarios
import ./helpers { lampcal, one_calendar, printed, refused, with_files }

test "mistakes in the files" with scenarios {
  with_files(() => {
    scenarios.write_file("empty.lamps", "")
    expect lampcal("empty.lamps", "2027-01-08")
      == refused(1, "error: no calendar file has a `groups` line")
    expect lampcal("town.lamps town.clocks", "2027-01-08")
      == refused(1, "town.clocks:1: error: expected a line such as `calendar weekend layer 2`")
    expect lampcal("x.lamps", "2027-01-08")
      == refused(2, "lampcal: \"x.lamps\": no such file or folder")
  })
}

test "a comment can't hide the rest of a file whose lines end with CR" with scenarios {
  error = "error: this comment hides more lines, so save the file with LF or CR LF line endings"
  with_files(() => {
    scenarios.write_file("bats.lamps", "# roost\rcalendar bats layer 9\r02:00 to 04:00 at 5%\r")
    expect lampcal("town.lamps bats.lamps", "2027-07-01") == refused(1, "bats.lamps:1: {error}")
    scenarios.write_file("town.clocks", "offset +00:00 # UK\r2027-03-28 01:00 forward 1h\r")
    expect lampcal("town.lamps", "2027-07-01") == refused(1, "town.clocks:1: {error}")
  })
}

test "a # in a name is refused, and doesn't make two groups into one" with scenarios {
  with_files(() => {
    scenarios.write_file(
      "road.lamps",
      """
        groups road#1, road#2
        calendar base layer 1
          12:00 to 12:00 at 50%
        calendar works layer 2
          for road#2
          22:00 to 05:00 at 0%
        """,
    )
    expect lampcal("road.lamps", "2027-07-01") == refused(
      1,
      "road.lamps:1: error: `#` needs a space before it to begin a comment, and can't be part of a name",
    )
  })
}

test "a no-break space is refused by name" with scenarios {
  with_files(() => {
    scenarios.write_file(
      "base.lamps",
      "groups park\ncalendar base layer 1\n  12:00 to 12:00 at\u{a0}50%\n",
    )
    expect lampcal("base.lamps", "2027-07-01") == refused(
      1,
      "base.lamps:3: error: this line has a no-break space, so replace it with an ordinary one",
    )
  })
}

test "a zero-width space can't make two groups that look the same" with scenarios {
  calendars = "groups park, park\u{200b}\ncalendar base layer 1\n  12:00 to 12:00 at 50%\n"
  with_files(calendars, () => {
    expect lampcal("town.lamps", "2027-07-01") == refused(1, """
      town.lamps:1: error: this line has the invisible character U+200B, so remove it or retype the line
      """)
  })
}

test "a weekday before its date is a mistake, and doesn't mean every week" with scenarios {
  calendars = """
    groups park
    calendar base layer 1
      12:00 to 12:00 at 50%
    calendar christmas layer 2
      on Friday, 24 December
      20:00 to 02:00 at 100%
    """

  with_files(calendars, () => {
    expect lampcal("town.lamps", "2027-01-01", "2027-12-31") == refused(1, """
      town.lamps:5: error: `Friday, 24 December` would mean every Friday as well, so leave out the weekday or, to mean both, put them on separate lines
      """)
  })
}

test "a byte-order mark, a pasted comment, and weekdays that are plainly apart from dates"
    with scenarios {
  calendars = """
    \u{feff}groups park # pasted\u{200b} text
    calendar base layer 1
      12:00 to 12:00 at 50%
    calendar evening layer 2
      on 23 dec, fri
      20:00 to 21:00 at 100%
    calendar late layer 2
      on thu
      on 24 dec
      during fri to sat, 2027-12-31
      22:00 to 23:00 at 10%
    """

  with_files(calendars, () => {
    expect lampcal("town.lamps", "2027-12-23", "2027-12-24") == printed("""
      program park Thu 2027-12-23
        2027-12-23T12:00+00:00 50%
        2027-12-23T20:00+00:00 100%
        2027-12-23T21:00+00:00 50%
        2027-12-24T12:00+00:00 end
      program park Fri 2027-12-24
        2027-12-24T12:00+00:00 50%
        2027-12-24T20:00+00:00 100%
        2027-12-24T21:00+00:00 50%
        2027-12-24T22:00+00:00 10%
        2027-12-24T23:00+00:00 50%
        2027-12-25T12:00+00:00 end
      """)
  })
}

test "a rule from sunrise to sunset is a mistake" with scenarios {
  calendars = """
    groups park
    location 51.51N 0.13W
    calendar everyday layer 1
      sunset to sunrise at 80%
      sunrise to sunset at 0%
    """

  with_files(calendars, () => {
    expect lampcal("town.lamps", "2027-06-01") == refused(1, """
      town.lamps:5: error: sunrise to sunset isn't within one night, which runs from 12:00 to 12:00
      """)
  })
}

test "1.30h is a mistake, and isn't taken as 78 minutes" with scenarios {
  calendars = """
    groups park
    location 51.53N 0.21W
    calendar base layer 1
      12:00 to 12:00 at 50%
    calendar late layer 2
      sunset+1.30h to 23:00 at 30%
    """

  advice =
    "has a decimal point, so write the amount in whole hours and minutes, such as 20m or 1h30m"
  with_files(calendars, () => {
    expect lampcal("town.lamps", "2027-10-20")
      == refused(1, "town.lamps:6: error: `sunset+1.30h` {advice}")
  })

  with_files(one_calendar, "offset +00:00\n2027-03-28 01:00 forward 0.30h", () => {
    expect lampcal("town.lamps", "2027-10-20")
      == refused(1, "town.clocks:2: error: `0.30h` {advice}")
  })
}

test "a delay that's repeated, too long or for an undeclared group is a mistake" with scenarios {
  (delays, error) = each(
    (
      "delay 3m for park\ndelay 3m for lane, park",
      "the group `park` already has a delay at town.lamps:2",
    ),
    (
      "delay 1m for lane\ndelay 31m for park",
      "`31m` isn't a number of whole minutes from 1m to 30m",
    ),
    ("delay 1m for lane\ndelay 2m for prak", "no `groups` line declares `prak`"),
  )

  calendars = """
    groups lane, park
    {delays}
    calendar everyday layer 1
      12:00 to 18:00 at 0%
      18:00 to 12:00 at 80%
    """

  with_files(calendars, () => {
    expect lampcal("town.lamps", "2027-05-03") == refused(1, "town.lamps:3: error: {error}")
  })
}
