// Groups that wait before they come on.
import server/scenarios
import ./helpers { lampcal, printed, with_files }

test "delays spread out the groups that a daylight layer brings on" with scenarios {
  calendars = """
    groups high-street, park, ring-road
    location 51.53N 0.21W
    delay 3m for park
    delay 6m for ring-road
    calendar everyday layer 1
      12:00 to 23:00 at 80%
      23:00 to 05:30 at 30%
      05:30 to 12:00 at 80%
    calendar daylight layer 9
      12:00 to sunset+20m at 0%
      sunrise-20m to 12:00 at 0%
    """

  with_files(calendars, () => {
    expect lampcal("town.lamps", "2027-10-30") == printed("""
      program high-street Sat 2027-10-30
        2027-10-30T12:00+01:00 0%
        2027-10-30T17:58+01:00 80%
        2027-10-30T23:00+01:00 30%
        2027-10-31T05:30+00:00 80%
        2027-10-31T06:32+00:00 0%
        2027-10-31T12:00+00:00 end
      program park Sat 2027-10-30
        2027-10-30T12:00+01:00 0%
        2027-10-30T18:01+01:00 80%
        2027-10-30T23:00+01:00 30%
        2027-10-31T05:30+00:00 80%
        2027-10-31T06:32+00:00 0%
        2027-10-31T12:00+00:00 end
      program ring-road Sat 2027-10-30
        2027-10-30T12:00+01:00 0%
        2027-10-30T18:04+01:00 80%
        2027-10-30T23:00+01:00 30%
        2027-10-31T05:30+00:00 80%
        2027-10-31T06:32+00:00 0%
        2027-10-31T12:00+00:00 end
      """)
  })
}

test "a delay from another file applies each time, whichever layer asks" with scenarios {
  calendars = """
    groups lane, close
    calendar everyday layer 1
      12:00 to 17:00 at 0%
      17:00 to 22:00 at 70%
      22:00 to 05:00 at 0%
      05:00 to 07:30 at 50%
      07:30 to 12:00 at 0%
    calendar last-train layer 2
      for lane
      on fri
      23:55 to 00:45 at 100%
    """

  with_files(calendars, () => {
    scenarios.write_file("delays.lamps", "delay 10m for lane, close  # one feeder\n")
    expect lampcal("delays.lamps town.lamps", "2027-01-08") == printed("""
      program lane Fri 2027-01-08
        2027-01-08T12:00+00:00 0%
        2027-01-08T17:10+00:00 70%
        2027-01-08T22:00+00:00 0%
        2027-01-09T00:05+00:00 100%
        2027-01-09T00:45+00:00 0%
        2027-01-09T05:10+00:00 50%
        2027-01-09T07:30+00:00 0%
        2027-01-09T12:00+00:00 end
      program close Fri 2027-01-08
        2027-01-08T12:00+00:00 0%
        2027-01-08T17:10+00:00 70%
        2027-01-08T22:00+00:00 0%
        2027-01-09T05:10+00:00 50%
        2027-01-09T07:30+00:00 0%
        2027-01-09T12:00+00:00 end
      """)
  })
}

test "a delay leaves a program's first line, and any brightening, alone" with scenarios {
  calendars = """
    delay 15m for underpass
    groups underpass
    calendar everyday layer 1
      12:00 to 20:00 at 60%
      20:00 to 04:00 at 1%
      04:00 to 09:00 at 60%
      09:00 to 12:00 at 0%
    """

  with_files(calendars, () => {
    expect lampcal("town.lamps", "2027-05-03", "2027-05-04") == printed("""
      program underpass Mon 2027-05-03
        2027-05-03T12:00+01:00 60%
        2027-05-03T20:00+01:00 1%
        2027-05-04T04:00+01:00 60%
        2027-05-04T09:00+01:00 0%
        2027-05-04T12:00+01:00 end
      program underpass Tue 2027-05-04
        2027-05-04T12:00+01:00 60%
        2027-05-04T20:00+01:00 1%
        2027-05-05T04:00+01:00 60%
        2027-05-05T09:00+01:00 0%
        2027-05-05T12:00+01:00 end
      """)
  })
}

test "a wait swallows a level, a short spell and the last minutes of a night" with scenarios {
  calendars = """
    groups lane
    delay 10m for lane
    calendar off layer 0
      12:00 to 12:00 at 0%
    calendar lit layer 1
      18:00 to 18:05 at 80%
      18:05 to 22:00 at 40%
      05:00 to 05:10 at 60%
      11:55 to 12:00 at 50%
    """

  with_files(calendars, () => {
    expect lampcal("town.lamps", "2027-01-08") == printed("""
      program lane Fri 2027-01-08
        2027-01-08T12:00+00:00 0%
        2027-01-08T18:10+00:00 40%
        2027-01-08T22:00+00:00 0%
        2027-01-09T12:00+00:00 end
      """)
  })
}

test "a delay is in real minutes when the clocks go back" with scenarios {
  calendars = """
    groups depot
    delay 5m for depot
    calendar off layer 0
      12:00 to 12:00 at 0%
    calendar shift layer 1
      01:58 to 06:00 at 90%
    """

  with_files(calendars, () => {
    expect lampcal("town.lamps", "2027-10-30") == printed("""
      program depot Sat 2027-10-30
        2027-10-30T12:00+01:00 0%
        2027-10-31T01:03+00:00 90%
        2027-10-31T06:00+00:00 0%
        2027-10-31T12:00+00:00 end
      """)
  })
}

test "a delay is in real minutes when the clocks go forward" with scenarios {
  calendars = """
    groups depot
    delay 30m for depot
    calendar off layer 0
      12:00 to 12:00 at 0%
    calendar shift layer 1
      00:50 to 06:00 at 90%
    """

  with_files(calendars, () => {
    expect lampcal("town.lamps", "2027-03-27") == printed("""
      program depot Sat 2027-03-27
        2027-03-27T12:00+00:00 0%
        2027-03-28T02:20+01:00 90%
        2027-03-28T06:00+01:00 0%
        2027-03-28T12:00+01:00 end
      """)
  })
}

test "a wait ends with its night, and doesn't follow a 0% that the clocks skip" with scenarios {
  calendars = """
    groups depot
    delay 10m for depot
    calendar base layer 1
      12:00 to 01:10 at 50%
      01:10 to 01:50 at 0%
      01:50 to 07:00 at 90%
      07:00 to 11:55 at 0%
      11:55 to 12:00 at 50%
    """

  with_files(calendars, () => {
    expect lampcal("town.lamps", "2027-03-27", "2027-03-28") == printed("""
      program depot Sat 2027-03-27
        2027-03-27T12:00+00:00 50%
        2027-03-28T02:00+01:00 90%
        2027-03-28T07:00+01:00 0%
        2027-03-28T12:00+01:00 end
      program depot Sun 2027-03-28
        2027-03-28T12:00+01:00 50%
        2027-03-29T01:10+01:00 0%
        2027-03-29T02:00+01:00 90%
        2027-03-29T07:00+01:00 0%
        2027-03-29T12:00+01:00 end
      """)
  })
}
