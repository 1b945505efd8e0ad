#!/bin/sh
# Compiles a year for 1,000 groups that each follow the sun in their own way, and refuses it with a
# mistake in every group. Each run takes a few seconds.
set -eu

printf 'offset +00:00\n2027-03-28 01:00 forward 1h\n2027-10-31 02:00 back 1h\n' > clocks

write_city() {
  awk -v mistake="$1" 'BEGIN {
    print "location 51.53N 0.21W"
    for (g = 0; g < 1000; g++) print "groups g" g
    if (mistake != "gap") print "calendar base layer 0\n12:00 to 12:00 at 50%"
    print "calendar daylight layer 9\n12:00 to sunset at 0%\nsunrise to 12:00 at 0%"
    for (g = 0; g < 1000; g++) {
      printf "calendar own-%d layer 1\n", g
      if (mistake != "no-for" || g >= 500) print "for g" g
      printf "sunset+%dm to 23:00 at %d%%\n", 1 + g % 90, g % 100
      printf "23:00 to sunrise-%dm at 30%%\n", 1 + g % 97
      if (mistake == "overlap") print "03:30 to sunrise at 80%"
    }
  }' > city
}

expect_run() {
  write_city "$1"
  code=0
  timeout 60 "$PROGRAM" city --clocks clocks --from 2027-01-01 --to 2027-12-31 > out 2> err || code=$?
  found="exit $code, $(grep -c '^program' out || true) programs, $(grep -c '^error' err || true) errors"
  if [ "$found" != "$2" ]; then
    echo "$1: expected $2, but got $found"
    exit 1
  fi
}

expect_run none 'exit 0, 365000 programs, 0 errors'
expect_run gap 'exit 1, 0 programs, 2000 errors'
expect_run overlap 'exit 1, 0 programs, 1000 errors'

# Each of 500 calendars disagrees with all the others, apart from the few that have its level.
expect_run no-for "exit 1, 0 programs, $((500 * 495 / 2 + 500 * 495)) errors"
