#!/bin/sh
# Compiles a year for 1,000 groups that each follow the sun in their own way, and refuses it with a
# mistake in every group. Each run takes a few seconds.
set -eu
. "$(dirname "$0")/helpers.sh"

write_uk_clocks

write_city() {
  awk -v mistake="$1" 'BEGIN {
    print "location 51.53N 0.21W"
    for (g = 0; g < 1000; g++) print "groups g" g
    if (mistake != "gap") print "calendar base layer 0\n12:00 to 12:00 at 50%"
    print "calendar daylight layer 9\n12:00 to sunset at 0%\nsunrise to 12:00 at 0%"
    for (g = 0; g < 1000; g++) {
      printf "calendar own-%d layer 1\n", g
      if (mistake != "no-for" || g >= 500) print "for g" g
      printf "sunset+%dm to 23:00 at %d%%\n", 1 + g % 90, g % 100
      printf "23:00 to sunrise-%dm at 30%%\n", 1 + g % 97
      if (mistake == "overlap") print "03:30 to sunrise at 80%"
    }
  }' > "$1.lamps"
}

# expect_city MISTAKE CODE PROGRAMS ERRORS
expect_city() {
  write_city "$1"
  expect_year "$1.lamps" "$2" "$3" "$4"
}

expect_city none 0 365000 0
expect_city gap 1 0 2000
expect_city overlap 1 0 1000

# Each of 500 calendars disagrees with all the others, apart from the few that have its level.
expect_city no-for 1 0 $((500 * 495 / 2 + 500 * 495))
