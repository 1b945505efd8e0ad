groups park
location 51.53N 0.21W

calendar everyday layer 1
  12:00 to 23:00 at 80%
  23:00 to 05:30 at 30%
  05:30 to 12:00 at 80%

calendar daylight layer 9
  12:00 to sunset+20m at 0%
  sunrise-20m to 12:00 at 0%
