#!/bin/sh
# Refuses a city's year with one mistake made many times, for each way that groups and nights can
# share it. Each run takes a few seconds if an error is only worked out once, and a minute or more
# if it's worked out again for every group or night that has it.
set -eu
. "$(dirname "$0")/helpers.sh"

time_limit=30
echo 'offset +00:00' > clocks

# Writes a calendar for each of 336 nights, and one for each of 500 groups, with the given mistake.
write_city() {
  awk -v mistake="$1" 'BEGIN {
    for (g = 0; g < 500; g++) {
      print "groups g" g
      zone[g % 2] = zone[g % 2] (g < 2 ? "g" : ", g") g
    }

    print "calendar base layer 0"
    if (mistake != "gap") print "12:00 to 12:00 at 0%"
    else for (t = 0; t < 710; t++) {
      printf "%02d:%02d to %02d:%02d at 9%%\n", t / 60, t % 60, (t + 1) / 60, (t + 1) % 60
    }

    for (n = 0; n < 336; n++) {
      printf "calendar dusk-%d layer 1\n", n
      if (mistake != "no-on") printf "on 2027-%02d-%02d\n", 1 + n / 28, 1 + n % 28
      printf "18:00 to 06:00 at %d%%\n", n % 84
    }

    for (g = 0; g < 500; g++) {
      # This keeps any two groups from having all the same calendars.
      if (mistake ~ /^own-/) printf "calendar own-%d layer 3\nfor g%d\n20:00 to 21:00 at 5%%\n", g, g
      if (mistake == "gap") continue
      printf "calendar late-%d layer 2\n", g
      if (mistake == "no-on") print "for g" g
      if (mistake ~ /zones/) print "for " zone[g % 2]
      if (mistake ~ /weekends/) print "on fri to sun"
      printf "01:00 to 04:00 at %d%%\n", g % 100
    }
  }' > "$1.lamps"
}

expect_errors() {
  write_city "$1"
  expect_year "$1.lamps" 1 0 "$2"
}

# A calendar disagrees with each one that it meets, apart from the few that have its level.
expect_errors no-for $((500 * 495 / 2))
expect_errors own-no-for $((500 * 495 / 2))
expect_errors own-zones $((500 * 245 / 2))
expect_errors own-zones-weekends $((500 * 245 / 2))
expect_errors no-on $((336 * 332 / 2))
expect_errors gap $((500 * 3))
