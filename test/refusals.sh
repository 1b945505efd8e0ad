#!/bin/sh
# Refuses a city's year with one mistake made many times. That takes about as long as compiling it
# would, which is a second or so, if each error is only worked out once.
set -eu

awk 'BEGIN {
  for (g = 0; g < 400; g++) print "groups g" g
  print "calendar base layer 0\n12:00 to 12:00 at 0%"
  for (m = 1; m <= 12; m++) for (d = 1; d <= 28; d++) {
    printf "calendar dusk-%d-%d layer 1\non 2027-%02d-%02d\n18:00 to 06:00 at 80%%\n", m, d, m, d
  }
  # None of these has its `for`.
  for (g = 0; g < 400; g++) printf "calendar own-%d layer 2\n01:00 to 04:00 at %d%%\n", g, g % 100
}' > city
echo 'offset +00:00' > clocks

code=0
timeout 30 "$PROGRAM" city --clocks clocks --from 2027-01-01 --to 2027-12-31 2> err || code=$?
found="exit code $code and $(grep -c '^error' err || true) errors"
expected="exit code 1 and $((400 * 396 / 2)) errors"
if [ "$found" != "$expected" ]; then
  echo "expected $expected, but got $found"
  exit 1
fi
