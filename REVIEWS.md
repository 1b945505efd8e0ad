# Reviews

## 2027-01-06, at 94c2933
**No bug found.**

### What was tried
- 12,000 random towns against a separate minute-by-minute model, with sun times, delays and up to four
  clock changes, placed near each other and near noon. Programs, conflicts, gaps and sunless nights all
  matched.
- A year in each of 15 real time zones, against the tz database. They include half-hour, midnight and
  whole-day changes. All matched.
- Every sunset and sunrise from 2000 to 2099 at seven places up to 65°, against NOAA's steps. The worst
  was 31 seconds out, with the rounding. Also a year in each of three Arctic towns, and the years 0000
  and 9999.
- 30,000 damaged calendar and clock files, none of which crashed it. Also odd amounts, CR LF, a
  byte-order mark, other encodings, and one file named twice.
- `--out` as an input by way of links, as a device, and running out of room. No input or old program
  was lost.
- Cities of 1,000 to 100,000 groups, and ranges of up to ten years.

### For the owner to decide
These follow README.md and NOTES.md, but could hurt. The first five exit with 0 and give no warning.
1. **A clock file that stops partway through a year still covers all of it.** Without its last line,
   examples/uk.clocks gives `2027-12-01T18:00+01:00` for 18:00, so the lamps run an hour early from
   November on. The same happens if next spring's change is added without the autumn's. Should a file
   that ends on another offset than it began with need a `covers` line?
2. **A comment can swallow part of a list.** With `groups road, lane`, the line `for road #2, lane`
   applies to road alone.
3. **Delays don't spread a surge at noon.** With `delay 5m`, and lamps due on from 11:58 through to
   13:00, the group comes on at 12:00, as does every other that's still waiting. Should a wait carry
   into the next night?
4. **Waits can add up.** With `delay 30m`, and lamps due on from 18:00 to 20:00 apart from one minute off
   at 18:20 and another at 18:50, they stay dark until 19:21.
5. **`during 1 nov to 28 feb` leaves out 29 February,** so a winter calendar drops out for that night in
   2028.
6. **A sunset just before noon is refused, although the sun sets and rises.** At `70.37N 31.11E` and
   +01:00, it sets at 11:57 on 2027-11-19 and rises at 09:33 the next day. The error for that night says
   "the sun doesn't set and then rise". Only the like case of a sunrise after noon has been settled.
7. **Very many calendars are slow.** One night for groups that each have their own calendar takes 1.4 s
   for 10,000 groups, 35 s for 50,000, and 153 s for 100,000. With 100 calendars between them, 100,000
   groups take 0.4 s. A year for 1,000 groups with their own calendars, and a shared fade of 120 rules
   that follow the sun, takes 37 s and 1.5 GB. With 288 shared rules and a calendar for each date as
   well, it was stopped after 100 s, at 2.3 GB. These aren't counted as bugs, since staff are unlikely
   to write such calendars. They'd matter if a city generated one for each lamp.

## 2027-01-06, again, at 006f0ec
**One minor bug found,** in which line an error blames. No wrong program, lost input or crash was seen.

### Bug: a slip above a `groups` line is blamed on a right line, with a false message
With this as t.lamps, run
`lampcal t.lamps --clocks examples/uk.clocks --from 2027-10-30 --to 2027-10-30`:

    delay 3m for park
    delay6m for ring-road
    groups park, ring-road
    calendar base layer 1
      12:00 to 12:00 at 50%

- **The right answer** is a mistake at t.lamps:2. TICKET.md says that a malformed `delay` line is a
  mistake at its line, and that a `delay` line may come before its `groups` line. Line 1 is right, and
  the file compiles once line 2 has its space.
- **The program** prints only ``t.lamps:1: error: no `groups` line declares `park` ``, although line 3
  declares it. It rightly exits with 1 and writes no program, but nothing points to line 2.
- The same happens if line 2 is `Delay 6m for ring-road` or `locaton 51.53N 0.21W`.
- It can name the wrong file too. Put a title, `Town lamps 2027`, without its `#`, at the top of a copy of
  examples/town.lamps. Alone, that's rightly a mistake at its line 1. Add a second file that holds
  `delay 3m for park`, before or after it, and the one error is in that file: ``no `groups` line declares
  `park` ``. A calendar's `for park` in an earlier file gets the same blame.

### What was tried
The first review went through clocks, the sun and damaged files, so this one looked elsewhere.
- 3,000 random towns of 500 nights each against a separate model of `for`, `on`, `during` and `except`.
  They had every way to spell a night, ranges that wrap, leap days in and around 1900, 2000 and 2100,
  groups named like keywords, and shuffled files. All matched.
- A year with sun times and a delay, compiled at once and a night at a time. The two were the same.
- The three example files cut short at every character, files joined together, and programs given as
  calendars.
- About 45 command lines, with pipes, odd paths and file names, wrong dates, and a full or closed output.
- `--out` under four signals, with four runs at once, and with an input replaced during the run. It
  always held the old programs or one run's new ones. A run that's killed leaves a hidden file beside it,
  which the next run removes.
- A year for 5,000 groups with their own calendars and a daylight layer (4 s, 605 MB), 20,000 one-night
  calendars with one conflict (2 s), 16,000 clock changes (0.1 s), 1.9 million conflicts (21 s), and
  every night from 0000 to 9999 for one group (34 s, 1.5 GB).

### For the owner to decide
The seven cases above are still open. These also follow README.md and NOTES.md, but could hurt. Each
exits with 0 and gives no warning.

8. **`--out` can overwrite a calendar.** If its file name is left out, as in `--out *.lamps` with
   bats.lamps and town.lamps, then bats.lamps is replaced by the programs of town.lamps alone. Should
   `--out` refuse a file that holds something other than programs?
9. **`on Friday, 24 December` means every Friday as well,** which is 53 nights in 2027, since the comma
   makes a list.
10. **A calendar or a rule that can never apply is accepted.** Examples are `on 24 dec` with
    `during 31 dec`, and `sunset to 12:30` in London, written for half past midnight.
11. **A calendar that loses its first line joins the one above.** Put `#` before
    `calendar fireworks layer 3` to switch it off, and its rules still run, as part of the calendar above
    it. That's only refused if it has a `for`, `on`, `during` or `except` line, or its rules then conflict.
12. **A file that's cut short at the end of a line can still compile.** Without its last line,
    examples/park.lamps keeps the lamps on until noon. An empty calendar file is accepted beside others.
    With only its first line, examples/uk.clocks covers every night, and July runs an hour late.
13. **Two groups can have names that look the same.** `café` with its accent as one character, and as
    two, are different groups, and so are `park` with and without a zero-width space. Declaring both gives
    two programs that seem to be for one group, and they may differ.
14. **`sunset+1.30h` is 78 minutes after sunset,** and not an hour and a half. README.md doesn't say that
    an amount may have a decimal point.
