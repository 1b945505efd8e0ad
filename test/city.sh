#!/bin/sh
# Compiles a city's year, in which no two groups or nights share their calendars, and checks that
# every group's programs join up with no gap or overlap.
set -eu
. "$(dirname "$0")/helpers.sh"

awk 'BEGIN {
  for (g = 0; g < 1000; g++) print "groups g" g
  print "calendar base layer 0\n12:00 to 12:00 at 0%"
  for (m = 1; m <= 12; m++) for (d = 1; d <= 28; d++) {
    printf "calendar dusk-%d-%d layer 1\non 2027-%02d-%02d\n", m, d, m, d
    printf "18:%02d to 06:%02d at 80%%\n", m + d, m + d
  }
  for (g = 0; g < 1000; g++) {
    printf "calendar own-%d layer 2\nfor g%d\n01:%02d to 04:00 at %d%%\n", g, g, g % 60, g % 50
  }
}' > city
write_uk_clocks

expect_exit 0 city $year --out programs

awk '
  $1 == "program" { group = $2; count++; is_first = 1; next }
  is_first && (group in ends) && ends[group] != $1 { print group, "breaks at", $1; is_broken = 1 }
  { is_first = 0 }
  $2 == "end" { ends[group] = $1 }
  END { if (count != 365000) print count, "programs"; exit is_broken || count != 365000 }
' programs
