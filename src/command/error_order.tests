// Which error is given when several things are wrong.
import server/scenarios
import ./helpers { lampcal, refused, uncovered, with_files }

test "a slip above a `groups` line is blamed, and not a line that uses its groups" with scenarios {
  base = "calendar base layer 1\n  12:00 to 12:00 at 50%\n"
  (other, top, line) = each(
    ("", "delay 3m for park\ndelay6m for ring-road\ngroups park, ring-road", 2),
    ("delay 3m for park\n", "Town lamps 2027\ngroups park", 1),
    ("calendar bats layer 2\nfor park\n02:00 to 04:00 at 5%", "Town lamps 2027\ngroups park", 1),
  )

  with_files(() => {
    scenarios.write_file("other.lamps", other)
    scenarios.write_file("town.lamps", "{top}\n{base}")
    for files in ["other.lamps town.lamps", "town.lamps other.lamps"] {
      expect lampcal(files, "2027-10-30") == refused(
        1,
        "town.lamps:{line}: error: expected a line such as `calendar weekend layer 2`",
      )
    }
  })
}

test "which of two mistakes in the calendar files is reported" with scenarios {
  base = "calendar base layer 1\n  12:00 to 12:00 at 50%"
  (first, second, error) = each(
    (
      "groups park\ncalendar base layer 1\n  12:00 to 12:00 at 500%",
      "location 91N 0W",
      "b.lamps:1: error: `91N` isn't a latitude from 0 to 90 with N or S, such as 51.53N",
    ),
    (
      "delay 3m for prak\ngroups park\nlocation 91N 0W\n{base}",
      "",
      "a.lamps:1: error: no `groups` line declares `prak`",
    ),
    (
      "delay 3m for prak",
      "groups park, high street\n{base}",
      "b.lamps:1: error: a group's name has to be one word, which `high street` isn't",
    ),
    (
      "groups park\n{base}\ncalendar dark layer 2\nsunset to sunrise at 80%\nlocation 51.53N 0.21W",
      "",
      "a.lamps:6: error: `location` goes at the top of a file, above its calendars",
    ),
  )

  with_files(() => {
    scenarios.write_file("a.lamps", first)
    scenarios.write_file("b.lamps", second)
    expect lampcal("a.lamps b.lamps", "2027-07-01") == refused(1, error)
  })
}

test "a night that isn't covered comes after mistakes, and in place of conflicts and gaps"
    with scenarios {
  with_files(() => {
    scenarios.write_file("bad.lamps", "groups park\ncalendar base layer top")
    expect lampcal("bad.lamps", "2028-07-01")
      == refused(1, "bad.lamps:2: error: `top` isn't a layer's number")
    scenarios.write_file("bad.lamps", "")
    expect lampcal("bad.lamps", "2028-07-01")
      == refused(1, "error: no calendar file has a `groups` line")
    scenarios.write_file(
      "bad.lamps",
      "groups park\ncalendar c layer 1\n22:00 to 02:00 at 5%\n23:00 to 03:00 at 9%",
    )
    expect lampcal("bad.lamps", "2028-07-01")
      == uncovered("2027-01-01 to 2027-12-31", "Sat 2028-07-01")
  })
}

test "a night without a sunset comes after one that isn't covered, and before conflicts and gaps"
    with scenarios {
  calendars = """
    groups park
    location 69.65N 18.96E
    calendar dark layer 1
      22:00 to 02:00 at 5%
      sunset to sunrise at 80%
    """

  (last, expected) = each(
    ("2027-07-01", uncovered("2027-04-01 to 2027-06-30", "Thu 2027-07-01")),
    (
      "2027-06-30",
      refused(1, """
        error: the sun doesn't set and then rise on the night of Tue 2027-05-18
          give such nights fixed times, and use `except` in the calendars that follow the sun
        """),
    ),
  )

  with_files(calendars, "offset +02:00\ncovers 2027-04-01 to 2027-06-30", () => {
    expect lampcal("town.lamps", "2027-04-01", last) == expected
  })
}
