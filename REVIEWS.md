# Reviews

## 2027-01-06, at 94c2933
**No bug found.**

### What was tried
- 12,000 random towns against a separate minute-by-minute model, with sun times, delays and up to four
  clock changes, placed near each other and near noon. Programs, conflicts, gaps and sunless nights all
  matched.
- A year in each of 15 real time zones, against the tz database. They include half-hour, midnight and
  whole-day changes. All matched.
- Every sunset and sunrise from 2000 to 2099 at seven places up to 65°, against NOAA's steps. The worst
  was 31 seconds out, with the rounding. Also a year in each of three Arctic towns, and the years 0000
  and 9999.
- 30,000 damaged calendar and clock files, none of which crashed it. Also odd amounts, CR LF, a
  byte-order mark, other encodings, and one file named twice.
- `--out` as an input by way of links, as a device, and running out of room. No input or old program
  was lost.
- Cities of 1,000 to 100,000 groups, and ranges of up to ten years.

### For the owner to decide
These follow README.md and NOTES.md, but could hurt. The first five exit with 0 and give no warning.
1. **A clock file that stops partway through a year still covers all of it.** Without its last line,
   examples/uk.clocks gives `2027-12-01T18:00+01:00` for 18:00, so the lamps run an hour early from
   November on. The same happens if next spring's change is added without the autumn's. Should a file
   that ends on another offset than it began with need a `covers` line?
2. **A comment can swallow part of a list.** With `groups road, lane`, the line `for road #2, lane`
   applies to road alone.
3. **Delays don't spread a surge at noon.** With `delay 5m`, and lamps due on from 11:58 through to
   13:00, the group comes on at 12:00, as does every other that's still waiting. Should a wait carry
   into the next night?
4. **Waits can add up.** With `delay 30m`, and lamps due on from 18:00 to 20:00 apart from one minute off
   at 18:20 and another at 18:50, they stay dark until 19:21.
5. **`during 1 nov to 28 feb` leaves out 29 February,** so a winter calendar drops out for that night in
   2028.
6. **A sunset just before noon is refused, although the sun sets and rises.** At `70.37N 31.11E` and
   +01:00, it sets at 11:57 on 2027-11-19 and rises at 09:33 the next day. The error for that night says
   "the sun doesn't set and then rise". Only the like case of a sunrise after noon has been settled.
7. **Very many calendars are slow.** One night for groups that each have their own calendar takes 1.4 s
   for 10,000 groups, 35 s for 50,000, and 153 s for 100,000. With 100 calendars between them, 100,000
   groups take 0.4 s. A year for 1,000 groups with their own calendars, and a shared fade of 120 rules
   that follow the sun, takes 37 s and 1.5 GB. With 288 shared rules and a calendar for each date as
   well, it was stopped after 100 s, at 2.3 GB. These aren't counted as bugs, since staff are unlikely
   to write such calendars. They'd matter if a city generated one for each lamp.
