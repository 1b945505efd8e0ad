// Rules that follow the sun.
import server/scenarios
import ./helpers { lampcal, park_lamps, printed, refused, with_files }

test "a daylight layer follows the sun across a clock change" with scenarios {
  with_files(park_lamps, () => {
    expect lampcal("town.lamps", "2027-10-30", "2027-10-31") == printed("""
      program park Sat 2027-10-30
        2027-10-30T12:00+01:00 0%
        2027-10-30T17:58+01:00 80%
        2027-10-30T23:00+01:00 30%
        2027-10-31T05:30+00:00 80%
        2027-10-31T06:32+00:00 0%
        2027-10-31T12:00+00:00 end
      program park Sun 2027-10-31
        2027-10-31T12:00+00:00 0%
        2027-10-31T16:56+00:00 80%
        2027-10-31T23:00+00:00 30%
        2027-11-01T05:30+00:00 80%
        2027-11-01T06:34+00:00 0%
        2027-11-01T12:00+00:00 end
      """)
  })
}

test "a sun time in the repeated hour waits, unless it's in the first showing" with scenarios {
  calendars = """
    location 51.50N 0.18W
    groups park, quay
    calendar base layer 1
      12:00 to 12:00 at 0%
    calendar park layer 2
      for park
      sunset to sunrise-6h at 80%
      sunrise-6h to sunrise at 30%
    calendar quay layer 2
      for quay
      sunset to sunrise-5h30m at 80%
      sunrise-5h30m to sunrise at 30%
    """

  with_files(calendars, () => {
    expect lampcal("town.lamps", "2027-10-30") == printed("""
      program park Sat 2027-10-30
        2027-10-30T12:00+01:00 0%
        2027-10-30T17:38+01:00 80%
        2027-10-31T01:52+01:00 30%
        2027-10-31T06:52+00:00 0%
        2027-10-31T12:00+00:00 end
      program quay Sat 2027-10-30
        2027-10-30T12:00+01:00 0%
        2027-10-30T17:38+01:00 80%
        2027-10-31T02:00+00:00 30%
        2027-10-31T06:52+00:00 0%
        2027-10-31T12:00+00:00 end
      """)
  })
}

test "the sun may set after midnight, and a rule that ends before it starts does nothing"
    with scenarios {
  calendars = """
    groups harbour
    location 64.16N 21.94W
    calendar base layer 1
      12:00 to 12:00 at 0%
    calendar everyday layer 2
      sunset to 23:00 at 80%
      sunset to sunrise at 30%
      05:30 to sunrise at 80%
    calendar weekend layer 3
      on fri
      sunset to 01:00 at 100%
    """

  clocks = "offset +00:00"
  with_files(calendars, clocks, () => {
    expect lampcal("town.lamps", "2027-06-18") == printed("""
      program harbour Fri 2027-06-18
        2027-06-18T12:00+00:00 0%
        2027-06-19T00:03+00:00 100%
        2027-06-19T01:00+00:00 30%
        2027-06-19T02:55+00:00 0%
        2027-06-19T12:00+00:00 end
      """)
  })
}

test "a rule that follows the sun stays within its night" with scenarios {
  calendars = """
    groups tunnel
    location 33.85S 151.20E
    calendar base layer 1
      12:00 to 12:00 at 50%
    calendar works layer 2
      on mon
      sunset-6h to sunset at 100%
      sunrise to sunrise+6h at 90%
    """

  clocks = "offset +11:00\n2027-04-04 03:00 back 1h\n2027-10-03 02:00 forward 1h"
  with_files(calendars, clocks, () => {
    expect lampcal("town.lamps", "2027-06-20", "2027-06-22") == printed("""
      program tunnel Sun 2027-06-20
        2027-06-20T12:00+10:00 50%
        2027-06-21T12:00+10:00 end
      program tunnel Mon 2027-06-21
        2027-06-21T12:00+10:00 100%
        2027-06-21T16:54+10:00 50%
        2027-06-22T07:00+10:00 90%
        2027-06-22T12:00+10:00 end
      program tunnel Tue 2027-06-22
        2027-06-22T12:00+10:00 50%
        2027-06-23T12:00+10:00 end
      """)
  })
}

test "the first night that needs the sun to set, when it doesn't, is refused" with scenarios {
  calendars = """
    groups park
    location 69.65N 18.96E
    calendar base layer 1
      12:00 to 12:00 at 0%
    calendar dark layer 2
      except 2027-05-01 to 2027-06-20
      sunset to sunrise at 80%
    """

  clocks = "offset +01:00\n2027-03-28 02:00 forward 1h\n2027-10-31 03:00 back 1h"
  with_files(calendars, clocks, () => {
    expect lampcal("town.lamps", "2027-06-19", "2027-06-22") == refused(1, """
      error: the sun doesn't set and then rise on the night of Mon 2027-06-21
        give such nights fixed times, and use `except` in the calendars that follow the sun
      """)
  })
}
