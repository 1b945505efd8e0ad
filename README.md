# lampcal

Compiles layered dimming calendars into one program for each group of streetlights and each night,
including the nights when the clocks change. Rules may have fixed times, or follow the sun.

    stet release -o out/lampcal    # builds it
    out/lampcal examples/town.lamps --clocks examples/uk.clocks --from 2027-10-30 --to 2027-10-30

That's the night when the UK's clocks go back. It prints:

    program high-street Sat 2027-10-30
      2027-10-30T12:00+01:00 0%
      2027-10-30T18:00+01:00 80%
      2027-10-30T20:00+01:00 10%
      2027-10-31T01:30+01:00 100%
      2027-10-31T02:30+00:00 30%
      2027-10-31T07:00+00:00 0%
      2027-10-31T12:00+00:00 end
    program park Sat 2027-10-30
      2027-10-30T12:00+01:00 0%
      2027-10-30T18:00+01:00 80%
      2027-10-30T20:00+01:00 10%
      2027-10-31T01:30+01:00 30%
      2027-10-31T07:00+00:00 0%
      2027-10-31T12:00+00:00 end

Each level lasts until the next line. A moment is the local time with its offset from UTC, so it's
never ambiguous. You can name several calendar files. `--from` and `--to` are both included, and
`--out FILE` saves the programs in place of printing them.

**`--out` only replaces a file that's empty, or begins with `program` and a space,** even through a
link. It looks as the run begins. Any other ordinary file is left untouched, as is one that can't be
read, and the exit code is 2. Devices and pipes, such as `/dev/stdout`, aren't checked.

## Calendars

This is examples/town.lamps:

    groups high-street, park

    calendar everyday layer 1
      12:00 to 18:00 at 0%
      18:00 to 23:00 at 80%
      23:00 to 07:00 at 30%
      07:00 to 12:00 at 0%

    calendar weekend layer 2
      for high-street
      on fri, sat
      22:00 to 02:30 at 100%

    calendar lantern-festival layer 3
      during 2027-10-29 to 2027-10-30
      20:00 to 01:30 at 10%   # dim, so that the lanterns show

**A night runs from 12:00 to 12:00, and goes by its evening's date.** So `on fri` governs 02:00 on
Saturday morning.

| Line | What it says |
|-|-|
| `groups A, B` | These groups exist. It goes at the top of a file, and every file can use them. |
| `location 51.53N 0.21W` | Where the town is, for rules that [follow the sun](#following-the-sun). |
| `delay 3m for A, B` | These groups [wait before they come on](#waiting-to-come-on). |
| `calendar NAME layer N` | A calendar begins. A larger N is a higher layer, and 0 is the lowest. |
| `for A, B` | The calendar is only for these groups. Without it, it's for all of them. |
| `on NIGHTS`, `during NIGHTS` | It's only for these nights. With both, a night has to match both. |
| `except NIGHTS` | It isn't for these nights. |
| `22:00 to 02:30 at 100%` | A rule. It includes its start but not its end, and its level is a whole number from 0% to 100%. |

- NIGHTS is a list, with commas, of weekdays (`fri`), days of every year (`24 dec`) and dates
  (`2027-12-24`). Each can be a range that includes both ends, such as `fri to sun`,
  `1 nov to 29 feb` or `2027-12-24 to 2028-01-02`.
- **A comma always means "or".** `on 24 dec, fri` is 24 December and every Friday, and
  `on fri to sat, 24 dec` adds every Saturday too. So a single weekday directly before a day of the year,
  a date or a range of either, as in `on Friday, 24 December`, is a mistake. Leave out the weekday or, to
  mean both, put them on separate lines.
- `for`, `on`, `during` and `except` go above a calendar's rules. Repeat one to add to its list.
- No list may be empty or have an empty item, as in `for park,`.
- Times go from `00:00` to `23:59`. A rule can't cross noon, so the daylight hours take two rules.
  `12:00 to 12:00` is the whole night.
- An amount of time is written as `20m` or `1h30m`, in a rule, a `delay` line or a clock file. One with a
  decimal point, even `1.5h`, is a mistake.
- `#` begins a comment at the start of a line, or after a space or a tab, here and in a clock file.
  Any other `#` outside a comment is a mistake, as in `road#2` or `at 5%# note`. **Take care:**
  `road #2` is `road` and a comment.
- The invisible characters U+00AD, U+200B, U+2060 and U+FEFF are mistakes outside a comment, here and in
  a clock file, as a no-break space is. A byte-order mark may begin a file. **Other names that only look
  alike, such as two encodings of `café`, are different groups.**
- Indentation and blank lines don't matter.

At each minute, the highest layer that has a rule for it wins. It's an error if no rule covers a
minute, or if two rules on one layer give it different levels. If bats.lamps holds

    calendar bats layer 2
      02:00 to 04:00 at 5%

then adding it to the command above gives:

    error: two rules on layer 2 disagree from 02:00 to 02:30 for high-street on the night of Sat 2027-10-30
      examples/town.lamps:12: calendar weekend: 22:00 to 02:30 at 100%
      bats.lamps:2: calendar bats: 02:00 to 04:00 at 5%

After an error in the files, no program is written, and the exit code is 1. It's 2 for a wrong option
or a file that can't be read, and 3 if the programs couldn't be written.

## Following the sun

This is examples/park.lamps. Its daylight layer turns the everyday one off while the sun is up:

    groups park
    location 51.53N 0.21W

    calendar everyday layer 1
      12:00 to 23:00 at 80%
      23:00 to 05:30 at 30%
      05:30 to 12:00 at 80%

    calendar daylight layer 9
      12:00 to sunset+20m at 0%
      sunrise-20m to 12:00 at 0%

On the same night as above, it gives:

    program park Sat 2027-10-30
      2027-10-30T12:00+01:00 0%
      2027-10-30T17:58+01:00 80%
      2027-10-30T23:00+01:00 30%
      2027-10-31T05:30+00:00 80%
      2027-10-31T06:32+00:00 0%
      2027-10-31T12:00+00:00 end

- `location` goes at the top of any one file, before or among its `groups` lines, and serves the whole
  run. It has decimal degrees: 0 to 90 with `N` or `S`, and then 0 to 180 with `E` or `W`.
- Either end of a rule may be `sunset` or `sunrise`, alone or with an amount of up to 6h, as in
  `sunset+20m` or `sunrise-1h30m`. The sun's time is rounded to the nearest minute, and then the amount
  is added in real minutes, across any clock change.
- A night's sunset is the first one in it, even after midnight, and its sunrise is the next after that.
- A sun time outside its night is taken as that night's start or end. One that falls while the clock
  is repeating itself waits until the repeat is over.
- **On a night when a rule's end isn't after its start, it does nothing,** as `05:30 to sunrise` in June.
- A rule can't start in the morning (`sunrise`, or 00:00 to 11:59) and end in the evening (`sunset`, or
  12:01 to 00:00), whatever its amounts. Between two sunsets or two sunrises it has to go forward, so
  `sunset+1h to sunset` is a mistake too.
- Layers, conflicts and gaps go by each night's own times. An error gives the clock times of the first
  night that has it. A gap that moves is reported once for each group, so long as it lies between the
  same written times, such as `18:00` and `sunset`.

If a rule with a sun time applies on a night in which the sun doesn't set and then rise, the exit code
is 1, and the error names the first such night:

    error: the sun doesn't set and then rise on the night of Mon 2027-06-21
      give such nights fixed times, and use `except` in the calendars that follow the sun

**Accuracy.** The sun sets or rises when its centre crosses 0.833° below the horizon. Up to latitude
65°, north or south, in the years 2000 to 2099, that's within 15 seconds of NOAA's solar calculator
(Meeus's equations) before it's rounded. Other places and years use the same equations, with no such
promise. They take no account of hills, height or weather, so the sunset that you see can differ by
minutes.

## Waiting to come on

Lamps draw a surge as they come on. To spread the groups out without copying their calendars, give
them delays:

    groups high-street, park, ring-road
    delay 3m for park
    delay 6m for ring-road

**Each time that a group's program goes from 0% to a higher level, that line comes later by the
amount,** whichever layer asked for it. The lamps stay off meanwhile. So with the daylight layer above,
high-street comes on at 17:58, park at 18:01 and ring-road at 18:04.

- `delay` goes at the top of any file, before or among its `groups` lines. Its amount is from `1m` to
  `30m`, and its list is as in a calendar's `for` line. Only one `delay` line may name each group.
- The amount is in real minutes, across any clock change. If 02:00 becomes 01:00, then `5m` moves
  `01:58+01:00` to `01:03+00:00`.
- Dimming, brightening and going off aren't delayed. Nor is a program's first line, even if it's above
  0%.
- If the level changes during a wait, the lamps still stay off, and then take the level that's due. So
  a lit spell that's no longer than the delay is left out. A wait ends with its night.
- Conflicts and gaps are judged and reported without delays.

## Clock changes

This is examples/uk.clocks:

    offset +00:00
    2027-03-28 01:00 forward 1h
    2027-10-31 02:00 back 1h

The first line is the offset from UTC before any change, and is all that's needed where the clocks
never change. Each change, in order, has the ordinary date and the time on the clock as it's about to
move, and an amount such as `1h` or `30m`. No two may have the same date and time.

**Only the nights that the clock file covers can be compiled.** To say which those are, put one line
such as `covers 2027-01-01 to 2028-03-24` next after `offset`. It goes by the evenings' dates and
includes both ends, and changes dated outside it still count. Without that line, a file with changes
covers the nights from 1 January of the earliest year written in them to 31 December of the latest,
and a file with only `offset` covers every night. If you ask for any other night, the exit code is 1,
and the error names the first:

    error: examples/uk.clocks covers the nights 2027-01-01 to 2027-12-31, not Sat 2028-01-01
      list every clock change up to the nights you want, and give the nights in a `covers` line

A change that's missing within the covered nights can't be noticed. So list every change up to the end
of the last one, which is noon on the day after its date.

**A fixed time in a calendar takes effect when the clock first shows that time, or a later one.**
- **Skipped times** take effect at the jump. If 01:00 becomes 02:00, `01:30 to 03:00` starts at
  02:00, and `01:10 to 01:50` doesn't run.
- **Repeated times** take effect only the first time. If 02:00 becomes 01:00, the lamps keep the level
  that they had at 01:59 until the clock gets to 02:00, so they never go through the hour twice. Only
  the end of a delay can fall in the repeat.

## What's proved, and what's tested

The proofs stop at text: they start from the lines and values that were read, and end before anything
is put into words. They say nothing of a run that crashes or runs out of memory.

Proved of the programs, before any delay:
- In a run that succeeds, every group gets one program for each night from `--from` to `--to`, in order.
  It's made from just the calendars that name that group and that night, by `for`, `on`, `during` and
  `except`.
- Each minute takes its level from the highest layer that has a rule for it.
- A rule covers just the time from its start to its end, or none if its end isn't after its start. One
  with only fixed times covers the same time whatever the sun does.
- A night's times before noon fall on the date after its evening's.
- Every real moment of a night has exactly one brightness. A program's moments are in order, and each
  night ends just as the next begins.
- The lamps follow the latest time that the clock has shown, through any skip or repeat.
- A sun time takes effect at its real moment, whatever the clocks do, except to wait out a repeat or to
  stay within its night. Finding the sunset and the sunrise is only tested.

Proved of delays:
- Each time that a program would go from 0% to a higher level after its first line, the lamps stay off
  for the group's delay, in real minutes, or until the night ends.
- At every other moment they have the level that they would have had anyway, and every moment still has
  exactly one brightness.
- The program of a group with no delay is left as it is.

Proved of errors. In each case the command reports the error, writes no program and exits with 1:
- A night that the clock file doesn't cover is refused. The error is for the first such night.
- A night is refused if a rule follows the sun on it, and no sunset and sunrise were found. The error is
  for the first such night.
- After those checks, the calendars are refused if, and only if, they have a conflict or a gap for some
  group on one of the nights. A conflict is two rules on one layer that disagree, and a gap is a time
  that no rule covers.
- Every conflict and gap is reported, though one error may stand for many nights. Each one that's
  reported is real, for the group, night and times that it gives.
- A conflict names the earlier of its two rules first. That "earlier" goes by file on the command line,
  and then by line, is only tested.

Proved of reading and writing:
- Every file on the command line is read.
- A calendar keeps all that its `for`, `on`, `during` and `except` lines list, and no more. Each of its
  other lines becomes a rule on its layer.
- A `delay` line, once found, gives its amount to each group that it lists, and to no other.
- Each change in the clock file is read, in order. It moves the clocks at its date and time, by its
  amount and in its direction, and affects no earlier moment. They never move twice for one date and
  time.
- The command only starts writing programs after all its files have compiled, and changes no file but
  `--out`. It doesn't write that unless the system has said that it's none of the inputs.
- If `--out` is an ordinary file, it's only written after it's been read, and found to be empty or to
  begin with `program` and a space. The names of standard output and error, and links to them, are let
  off. That those replace nothing is only tested.

These are only tested:
- Splitting a file into calendars, lines, comments, lists and words. Three tests put a `#`, each
  no-break space and each invisible character at each position of every kind of line.
- What each name, weekday, date, range, time, amount, offset, location, layer and level is read as, and
  which of a rule's times is its start.
- That every `groups`, `location` and `delay` line is found, and that every group in a `groups` line is
  kept.
- That the groups, calendars, location, delays and clock changes which were read all reach the compiler,
  unchanged and in order.
- Which mistakes in a file are refused, and that a right file isn't.
- Which line an error blames, and that a group is never called undeclared if a `groups` line names it.
- When the sun sets and rises in a night. Ten sunsets and sunrises are compared with times worked out
  by NOAA's steps, and the search is compared with one that looks at every minute.
- That mistakes in the files are reported before a night that isn't covered, that before one without a
  sunset and a sunrise, and that before conflicts and gaps.
- That an option given twice is refused.
- The text of programs and errors, including each line's date, time and offset.
- That a program has a line only where its brightness changes, and that its text reaches the output.
- That a conflict or a gap is reported only once, with the first night and group that have it, and which
  gaps on different nights count as the same one.
- That `--out` is never left half written, and that it does replace an empty file or old programs.

Eight tests compare the whole command, its errors included, with a model that watches the clock a
minute at a time. They generate calendars with several rules and limits in three files, a delay or none
for each group, up to three clock changes from one of six offsets, a `covers` line or none, and up to
three nights at one of seven times of year. Three of them have rules that follow the sun, at up to five
places, and one changes the level and the clocks during a wait. Three more compile a year for 1,000
groups, with fixed times, sun times and delays, which takes about a second. Others check that a year
with the same mistake made hundreds of times is refused in seconds.

Checked at run time: that a moment which is printed lies in the years 0000 to 9999, that a rule which
follows the sun has a location, and that no sum or index is out of range. The command crashes if one of
those fails, which no known input causes.
