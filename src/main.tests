// A plain run of the command, and its options. Its other tests are in command/, by subject.
import server/scenarios
import ./command/helpers { lampcal, printed, refused, with_files }

test "Friday's rule governs the small hours of Saturday" with scenarios {
  with_files(() => {
    expect lampcal("town.lamps", "2027-01-08") == printed("""
      program high-street Fri 2027-01-08
        2027-01-08T12:00+00:00 0%
        2027-01-08T18:00+00:00 80%
        2027-01-08T22:00+00:00 100%
        2027-01-09T02:30+00:00 30%
        2027-01-09T07:00+00:00 0%
        2027-01-09T12:00+00:00 end
      program park Fri 2027-01-08
        2027-01-08T12:00+00:00 0%
        2027-01-08T18:00+00:00 80%
        2027-01-08T23:00+00:00 30%
        2027-01-09T07:00+00:00 0%
        2027-01-09T12:00+00:00 end
      """)
  })
}

test "the range has to be in order, and end by the year 9999" with scenarios {
  with_files(() => {
    backward = lampcal("town.lamps", "2027-01-08", "2027-01-07")
    expect backward.exit_code == 2 and backward.stderr.contains("--to is before --from")
    too_late = lampcal("town.lamps", "9999-12-31")
    expect too_late.exit_code == 2 and too_late.stderr.contains("would end in the year 10000")
    scenarios.write_file("town.clocks", "offset +00:00")
    expect lampcal("town.lamps", "9999-12-30").stdout.ends_with("9999-12-31T12:00+00:00 end\n")
    expect lampcal("town.lamps", "0000-01-01").stdout.ends_with("0000-01-02T12:00+00:00 end\n")
  })
}

test "no option can be given twice, so none is dropped" with scenarios {
  (option, value) = each(
    ("--clocks", "next.clocks"),
    ("--from", "2027-07-02"),
    ("--to", "2027-07-03"),
    ("--out", "other"),
  )

  with_files(() => {
    scenarios.write_file("next.clocks", "offset +00:00\n2028-03-26 01:00 forward 1h")
    expect lampcal("town.lamps --out saved {option} {value}", "2027-07-01", "2027-07-02")
      == refused(2, "lampcal: {option} was given twice (see --help)")
    expect scenarios.read_file("saved") is none and scenarios.read_file("other") is none
  })
}
