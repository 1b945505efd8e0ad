#!/bin/sh
# Compiles a year for 1,000 groups that follow the sun, and again with delays for two in three of
# them. Only the lines at which those groups come on may move, each by its group's amount.
set -eu
. "$(dirname "$0")/helpers.sh"

write_uk_clocks

# No wait here reaches the next line, midnight or a clock change.
awk 'BEGIN {
  print "location 51.53N 0.21W"
  for (g = 0; g < 1000; g++) print "groups g" g
  print "calendar base layer 0\n12:00 to 12:00 at 0%"
  print "calendar dark layer 1\nsunset to 23:00 at 80%\n23:00 to 00:30 at 30%\n03:00 to sunrise at 50%"
}' > city
awk 'BEGIN { for (g = 0; g < 1000; g++) if (g % 3) printf "delay %dm for g%d\n", 1 + g % 30, g }' > delays

expect_exit 0 city $year --out prompt
expect_exit 0 delays city $year --out delayed

awk '
  $1 == "program" { g = substr($2, 2); delay = g % 3 ? 1 + g % 30 : 0 }
  $2 == "80%" || $2 == "50%" {
    at = substr($1, 12, 2) * 60 + substr($1, 15, 2) + delay
    $0 = sprintf("  %s%02d:%02d%s %s", substr($1, 1, 11), at / 60, at % 60, substr($1, 17), $2)
  }
  { print }
' prompt | cmp - delayed
test "$(grep -c '^program' delayed)" = 365000
