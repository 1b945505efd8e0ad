// A plain run of the command, and its options. Its other tests are in command/, by subject.
import file_details
import server/scenarios { CommandResult, check_all_or_nothing }
import ./command/helpers {
  command_line, lampcal, one_calendar, printed, refused, uncovered, with_files,
}

test "Friday's rule governs the small hours of Saturday" with scenarios {
  with_files(() => {
    expect lampcal("town.lamps", "2027-01-08") == printed("""
      program high-street Fri 2027-01-08
        2027-01-08T12:00+00:00 0%
        2027-01-08T18:00+00:00 80%
        2027-01-08T22:00+00:00 100%
        2027-01-09T02:30+00:00 30%
        2027-01-09T07:00+00:00 0%
        2027-01-09T12:00+00:00 end
      program park Fri 2027-01-08
        2027-01-08T12:00+00:00 0%
        2027-01-08T18:00+00:00 80%
        2027-01-08T23:00+00:00 30%
        2027-01-09T07:00+00:00 0%
        2027-01-09T12:00+00:00 end
      """)
  })
}

test "mistakes in the files" with scenarios {
  with_files(() => {
    scenarios.write_file("empty.lamps", "")
    expect lampcal("empty.lamps", "2027-01-08")
      == refused(1, "error: no calendar file has a `groups` line")
    expect lampcal("town.lamps town.clocks", "2027-01-08")
      == refused(1, "town.clocks:1: error: expected a line such as `calendar weekend layer 2`")
    expect lampcal("x.lamps", "2027-01-08")
      == refused(2, "lampcal: \"x.lamps\": no such file or folder")
  })
}

test "a comment can't hide the rest of a file whose lines end with CR" with scenarios {
  error = "error: this comment hides more lines, so save the file with LF or CR LF line endings"
  with_files(() => {
    scenarios.write_file("bats.lamps", "# roost\rcalendar bats layer 9\r02:00 to 04:00 at 5%\r")
    expect lampcal("town.lamps bats.lamps", "2027-07-01") == refused(1, "bats.lamps:1: {error}")
    scenarios.write_file("town.clocks", "offset +00:00 # UK\r2027-03-28 01:00 forward 1h\r")
    expect lampcal("town.lamps", "2027-07-01") == refused(1, "town.clocks:1: {error}")
  })
}

test "a # in a name is refused, and doesn't make two groups into one" with scenarios {
  with_files(() => {
    scenarios.write_file(
      "road.lamps",
      """
        groups road#1, road#2
        calendar base layer 1
          12:00 to 12:00 at 50%
        calendar works layer 2
          for road#2
          22:00 to 05:00 at 0%
        """,
    )
    expect lampcal("road.lamps", "2027-07-01") == refused(
      1,
      "road.lamps:1: error: `#` needs a space before it to begin a comment, and can't be part of a name",
    )
  })
}

test "a no-break space is refused by name" with scenarios {
  with_files(() => {
    scenarios.write_file(
      "base.lamps",
      "groups park\ncalendar base layer 1\n  12:00 to 12:00 at\u{a0}50%\n",
    )
    expect lampcal("base.lamps", "2027-07-01") == refused(
      1,
      "base.lamps:3: error: this line has a no-break space, so replace it with an ordinary one",
    )
  })
}

test "the range has to be in order, and end by the year 9999" with scenarios {
  with_files(() => {
    backward = lampcal("town.lamps", "2027-01-08", "2027-01-07")
    expect backward.exit_code == 2 and backward.stderr.contains("--to is before --from")
    too_late = lampcal("town.lamps", "9999-12-31")
    expect too_late.exit_code == 2 and too_late.stderr.contains("would end in the year 10000")
    scenarios.write_file("town.clocks", "offset +00:00")
    expect lampcal("town.lamps", "9999-12-30").stdout.ends_with("9999-12-31T12:00+00:00 end\n")
    expect lampcal("town.lamps", "0000-01-01").stdout.ends_with("0000-01-02T12:00+00:00 end\n")
  })
}

test "a night that isn't covered comes after mistakes, and in place of conflicts and gaps"
    with scenarios {
  with_files(() => {
    scenarios.write_file("bad.lamps", "groups park\ncalendar base layer top")
    expect lampcal("bad.lamps", "2028-07-01")
      == refused(1, "bad.lamps:2: error: `top` isn't a layer's number")
    scenarios.write_file("bad.lamps", "")
    expect lampcal("bad.lamps", "2028-07-01")
      == refused(1, "error: no calendar file has a `groups` line")
    scenarios.write_file(
      "bad.lamps",
      "groups park\ncalendar c layer 1\n22:00 to 02:00 at 5%\n23:00 to 03:00 at 9%",
    )
    expect lampcal("bad.lamps", "2028-07-01")
      == uncovered("2027-01-01 to 2027-12-31", "Sat 2028-07-01")
  })
}

test "no option can be given twice, so none is dropped" with scenarios {
  (option, value) = each(
    ("--clocks", "next.clocks"),
    ("--from", "2027-07-02"),
    ("--to", "2027-07-03"),
    ("--out", "other"),
  )

  with_files(() => {
    scenarios.write_file("next.clocks", "offset +00:00\n2028-03-26 01:00 forward 1h")
    expect lampcal("town.lamps --out saved {option} {value}", "2027-07-01", "2027-07-02")
      == refused(2, "lampcal: {option} was given twice (see --help)")
    expect scenarios.read_file("saved") is none and scenarios.read_file("other") is none
  })
}

test "--out holds the programs, and a refused run leaves it alone" with scenarios {
  with_files(() => {
    expect lampcal("town.lamps --out programs", "2027-01-08") == CommandResult {}
    scenarios.write_file("bats.lamps", "calendar bats layer 1\n02:00 to 04:00 at 5%")
    expect lampcal("town.lamps bats.lamps --out programs", "2027-01-09").exit_code == 1
    expect scenarios.read_file("programs") == lampcal("town.lamps", "2027-01-08").stdout
  })
}

test "--out can't replace an input" with scenarios {
  input = each("town.lamps", "second.lamps", "./third.lamps", "./town.clocks")
  with_files(() => {
    scenarios.write_file("second.lamps", "groups pond")
    scenarios.write_file("third.lamps", "groups quay")
    before = scenarios.read_file(input.trim_prefix("./")) else panic("no such input")
    run = lampcal("town.lamps second.lamps third.lamps --out {input}", "2027-01-08")
    expect run.exit_code == 2 and run.stderr.contains("--out is one of the inputs")
    expect scenarios.read_file(input.trim_prefix("./")) == before
    expect lampcal("town.lamps second.lamps third.lamps", "2027-01-08").exit_code == 0
  })
}

fn not_programs(name: Str) -> CommandResult {
  refused(2, "lampcal: {name} isn't a file of programs, so --out won't replace it")
}

test "--out without its name doesn't replace the first calendar" with scenarios {
  with_files("groups park\ncalendar base layer 1\n  12:00 to 12:00 at 50%\n", () => {
    scenarios.write_file("bats.lamps", "calendar bats layer 2\n  02:00 to 04:00 at 5%\n")
    expect lampcal("--out bats.lamps town.lamps", "2027-07-01") == not_programs("bats.lamps")
    expect lampcal("bats.lamps town.lamps", "2027-07-01") == printed("""
      program park Thu 2027-07-01
        2027-07-01T12:00+01:00 50%
        2027-07-02T02:00+01:00 5%
        2027-07-02T04:00+01:00 50%
        2027-07-02T12:00+01:00 end
      """)
  })
}

test "--out replaces a file that's empty or begins as programs do" with scenarios {
  contents = each(concat([""]), concat(["program "]), concat(["program x\n", [0xff]]))
  with_files(() => {
    scenarios.write_file("saved", contents)
    expect lampcal("town.lamps --out saved", "2027-01-08") == CommandResult {}
    expect scenarios.read_file("saved") == lampcal("town.lamps", "2027-01-08").stdout
  })
}

test "--out leaves any other file alone, and says so before any mistake" with scenarios {
  text = each(
    "offset +00:00",
    "\n",
    "program",
    "program\tx",
    "programs x",
    "Program x",
    " program x",
    "\u{feff}program x",
    "# program x\nprogram x",
  )
  with_files(() => {
    scenarios.write_file("saved", text)
    scenarios.write_file("bad.lamps", "calendar")
    for files in ["town.lamps", "town.lamps bad.lamps"] {
      expect lampcal("{files} --out saved", "2027-01-08") == not_programs("saved")
      expect scenarios.read_file("saved") == text
    }
  })
}

test "--out leaves alone a file that it could write but can't read" with scenarios {
  text = each("", "program x")
  with_files(() => {
    scenarios.write_file("saved", text)
    scenarios.main_host().edit_disk(disk => {
      with Fs, Disk, FileInfo, FileControl = edit disk {
        file_details.chmod("saved", 0o200) catch e { panic("{e}") }
      }
    })

    expect lampcal("town.lamps --out saved", "2027-01-08")
      == refused(2, "lampcal: \"saved\": access is denied")
    expect scenarios.read_file("saved") == text
  })
}

test "two runs can save to one --out at the same time" with scenarios {
  with_files(() => {
    scenarios.write_file("programs", "")
    scenarios.check_concurrent(
      command_line("town.lamps --out programs", "2027-01-08"),
      command_line("town.lamps --out programs", "2027-01-09"),
    )
  })
}

test "whatever fails, --out holds the old programs or all the new ones" with scenarios {
  with_files(() => {
    scenarios.write_file("programs", "program old")
    check_all_or_nothing(command_line("town.lamps --out programs", "2027-01-08", "2027-01-09"))
  })
}

test "a rule from sunrise to sunset is a mistake" with scenarios {
  calendars = """
    groups park
    location 51.51N 0.13W
    calendar everyday layer 1
      sunset to sunrise at 80%
      sunrise to sunset at 0%
    """

  with_files(calendars, () => {
    expect lampcal("town.lamps", "2027-06-01") == refused(1, """
      town.lamps:5: error: sunrise to sunset isn't within one night, which runs from 12:00 to 12:00
      """)
  })
}

test "a night without a sunset comes after one that isn't covered, and before conflicts and gaps"
    with scenarios {
  calendars = """
    groups park
    location 69.65N 18.96E
    calendar dark layer 1
      22:00 to 02:00 at 5%
      sunset to sunrise at 80%
    """

  (last, expected) = each(
    ("2027-07-01", uncovered("2027-04-01 to 2027-06-30", "Thu 2027-07-01")),
    (
      "2027-06-30",
      refused(1, """
        error: the sun doesn't set and then rise on the night of Tue 2027-05-18
          give such nights fixed times, and use `except` in the calendars that follow the sun
        """),
    ),
  )

  with_files(calendars, "offset +02:00\ncovers 2027-04-01 to 2027-06-30", () => {
    expect lampcal("town.lamps", "2027-04-01", last) == expected
  })
}

test "a delay that's repeated, too long or for an undeclared group is a mistake" with scenarios {
  (delays, error) = each(
    (
      "delay 3m for park\ndelay 3m for lane, park",
      "the group `park` already has a delay at town.lamps:2",
    ),
    (
      "delay 1m for lane\ndelay 31m for park",
      "`31m` isn't a number of whole minutes from 1m to 30m",
    ),
    ("delay 1m for lane\ndelay 2m for prak", "no `groups` line declares `prak`"),
  )

  calendars = """
    groups lane, park
    {delays}
    calendar everyday layer 1
      12:00 to 18:00 at 0%
      18:00 to 12:00 at 80%
    """

  with_files(calendars, () => {
    expect lampcal("town.lamps", "2027-05-03") == refused(1, "town.lamps:3: error: {error}")
  })
}

test "a weekday before its date is a mistake, and doesn't mean every week" with scenarios {
  calendars = """
    groups park
    calendar base layer 1
      12:00 to 12:00 at 50%
    calendar christmas layer 2
      on Friday, 24 December
      20:00 to 02:00 at 100%
    """

  with_files(calendars, () => {
    expect lampcal("town.lamps", "2027-01-01", "2027-12-31") == refused(1, """
      town.lamps:5: error: `Friday, 24 December` would mean every Friday as well, so leave out the weekday or, to mean both, put them on separate lines
      """)
  })
}

test "1.30h is a mistake, and isn't taken as 78 minutes" with scenarios {
  calendars = """
    groups park
    location 51.53N 0.21W
    calendar base layer 1
      12:00 to 12:00 at 50%
    calendar late layer 2
      sunset+1.30h to 23:00 at 30%
    """

  advice =
    "has a decimal point, so write the amount in whole hours and minutes, such as 20m or 1h30m"
  with_files(calendars, () => {
    expect lampcal("town.lamps", "2027-10-20")
      == refused(1, "town.lamps:6: error: `sunset+1.30h` {advice}")
  })

  with_files(one_calendar, "offset +00:00\n2027-03-28 01:00 forward 0.30h", () => {
    expect lampcal("town.lamps", "2027-10-20")
      == refused(1, "town.clocks:2: error: `0.30h` {advice}")
  })
}

test "a zero-width space can't make two groups that look the same" with scenarios {
  calendars = "groups park, park\u{200b}\ncalendar base layer 1\n  12:00 to 12:00 at 50%\n"
  with_files(calendars, () => {
    expect lampcal("town.lamps", "2027-07-01") == refused(1, """
      town.lamps:1: error: this line has the invisible character U+200B, so remove it or retype the line
      """)
  })
}

test "a byte-order mark, a pasted comment, and weekdays that are plainly apart from dates"
    with scenarios {
  calendars = """
    \u{feff}groups park # pasted\u{200b} text
    calendar base layer 1
      12:00 to 12:00 at 50%
    calendar evening layer 2
      on 23 dec, fri
      20:00 to 21:00 at 100%
    calendar late layer 2
      on thu
      on 24 dec
      during fri to sat, 2027-12-31
      22:00 to 23:00 at 10%
    """

  with_files(calendars, () => {
    expect lampcal("town.lamps", "2027-12-23", "2027-12-24") == printed("""
      program park Thu 2027-12-23
        2027-12-23T12:00+00:00 50%
        2027-12-23T20:00+00:00 100%
        2027-12-23T21:00+00:00 50%
        2027-12-24T12:00+00:00 end
      program park Fri 2027-12-24
        2027-12-24T12:00+00:00 50%
        2027-12-24T20:00+00:00 100%
        2027-12-24T21:00+00:00 50%
        2027-12-24T22:00+00:00 10%
        2027-12-24T23:00+00:00 50%
        2027-12-25T12:00+00:00 end
      """)
  })
}

test "a slip above a `groups` line is blamed, and not a line that uses its groups" with scenarios {
  base = "calendar base layer 1\n  12:00 to 12:00 at 50%\n"
  (other, top, line) = each(
    ("", "delay 3m for park\ndelay6m for ring-road\ngroups park, ring-road", 2),
    ("delay 3m for park\n", "Town lamps 2027\ngroups park", 1),
    ("calendar bats layer 2\nfor park\n02:00 to 04:00 at 5%", "Town lamps 2027\ngroups park", 1),
  )

  with_files(() => {
    scenarios.write_file("other.lamps", other)
    scenarios.write_file("town.lamps", "{top}\n{base}")
    for files in ["other.lamps town.lamps", "town.lamps other.lamps"] {
      expect lampcal(files, "2027-10-30") == refused(
        1,
        "town.lamps:{line}: error: expected a line such as `calendar weekend layer 2`",
      )
    }
  })
}

test "which of two mistakes in the calendar files is reported" with scenarios {
  base = "calendar base layer 1\n  12:00 to 12:00 at 50%"
  (first, second, error) = each(
    (
      "groups park\ncalendar base layer 1\n  12:00 to 12:00 at 500%",
      "location 91N 0W",
      "b.lamps:1: error: `91N` isn't a latitude from 0 to 90 with N or S, such as 51.53N",
    ),
    (
      "delay 3m for prak\ngroups park\nlocation 91N 0W\n{base}",
      "",
      "a.lamps:1: error: no `groups` line declares `prak`",
    ),
    (
      "delay 3m for prak",
      "groups park, high street\n{base}",
      "b.lamps:1: error: a group's name has to be one word, which `high street` isn't",
    ),
    (
      "groups park\n{base}\ncalendar dark layer 2\nsunset to sunrise at 80%\nlocation 51.53N 0.21W",
      "",
      "a.lamps:6: error: `location` goes at the top of a file, above its calendars",
    ),
  )

  with_files(() => {
    scenarios.write_file("a.lamps", first)
    scenarios.write_file("b.lamps", second)
    expect lampcal("a.lamps b.lamps", "2027-07-01") == refused(1, error)
  })
}

test "--out is refused as an input before any mistake" with scenarios {
  with_files("groups park\ncalendar base layer top\n", () => {
    expect lampcal("town.lamps --out ./town.clocks", "2027-07-01")
      == refused(2, "lampcal: --out is one of the inputs (see --help)")
  })
}
