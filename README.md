# lampcal

lampcal is a command for street lighting staff. You write calendars that say how bright each group of
lamps should be through the night, and stack them in layers, such as an everyday base, a weekend pattern
and a festival. lampcal turns them into one program for each group and each night, including the nights
when the clocks change. A program lists the moments at which the brightness changes.

## A first run

You need a calendar file and a clock file. This calendar file is examples/town.lamps. It has two groups
of lamps and three calendars, and a higher layer wins for the hours that it covers:

    groups high-street, park

    calendar everyday layer 1
      12:00 to 18:00 at 0%
      18:00 to 23:00 at 80%
      23:00 to 07:00 at 30%
      07:00 to 12:00 at 0%

    calendar weekend layer 2
      for high-street
      on fri, sat
      22:00 to 02:30 at 100%

    calendar lantern-festival layer 3
      during 2027-10-29 to 2027-10-30
      20:00 to 01:30 at 10%   # dim, so that the lanterns show

The clock file says when the clocks change. This is examples/uk.clocks:

    offset +00:00
    2027-03-28 01:00 forward 1h
    2027-10-31 02:00 back 1h

From the top of this project, build the command, and then compile the night when the UK's clocks go back:

    stet build -o out/lampcal
    out/lampcal examples/town.lamps --clocks examples/uk.clocks --from 2027-10-30 --to 2027-10-30

It prints:

    program high-street Sat 2027-10-30
      2027-10-30T12:00+01:00 0%
      2027-10-30T18:00+01:00 80%
      2027-10-30T20:00+01:00 10%
      2027-10-31T01:30+01:00 100%
      2027-10-31T02:30+00:00 30%
      2027-10-31T07:00+00:00 0%
      2027-10-31T12:00+00:00 end
    program park Sat 2027-10-30
      2027-10-30T12:00+01:00 0%
      2027-10-30T18:00+01:00 80%
      2027-10-30T20:00+01:00 10%
      2027-10-31T01:30+01:00 30%
      2027-10-31T07:00+00:00 0%
      2027-10-31T12:00+00:00 end

Each level lasts until the next line. A moment is the local time with its offset from UTC, so it's
never ambiguous.

You can name several calendar files. `--from` and `--to` are both included, and `--out FILE`
[saves the programs](#saving-the-programs) in place of printing them.

After an error in the files, no program is written, and the exit code is 1. It's 2 for a wrong option
or a file that can't be read, and 3 if the programs couldn't be written.

## Calendars

**A night runs from 12:00 to 12:00, and goes by its evening's date.** So `on fri` governs 02:00 on
Saturday morning.

| Line | What it says |
|-|-|
| `groups A, B` | These groups exist. It goes at the top of a file, and every file can use them. |
| `location 51.53N 0.21W` | Where the town is, for rules that [follow the sun](#following-the-sun). |
| `delay 3m for A, B` | These groups [wait before they come on](#waiting-to-come-on). |
| `calendar NAME layer N` | A calendar begins. A larger N is a higher layer, and 0 is the lowest. |
| `for A, B` | The calendar is only for these groups. Without it, it's for all of them. |
| `on NIGHTS`, `during NIGHTS` | It's only for these nights. With both, a night has to match both. |
| `except NIGHTS` | It isn't for these nights. |
| `22:00 to 02:30 at 100%` | A rule. It includes its start but not its end, and its level is a whole number from 0% to 100%. |

- NIGHTS is a list, with commas, of weekdays (`fri`), days of every year (`24 dec`) and dates
  (`2027-12-24`). Each can be a range that includes both ends, such as `fri to sun`,
  `1 nov to 29 feb` or `2027-12-24 to 2028-01-02`.
- **A comma always means "or".** `on 24 dec, fri` is 24 December and every Friday, and
  `on fri to sat, 24 dec` adds every Saturday too. So a single weekday directly before a day of the year,
  a date or a range of either, as in `on Friday, 24 December`, is a mistake. Leave out the weekday or, to
  mean both, put them on separate lines.
- `for`, `on`, `during` and `except` go above a calendar's rules. Repeat one to add to its list.
- No list may be empty or have an empty item, as in `for park,`.
- Times go from `00:00` to `23:59`. A rule can't cross noon, so the daylight hours take two rules.
  `12:00 to 12:00` is the whole night.
- An amount of time is written as `20m` or `1h30m`, in a rule, a `delay` line or a clock file. One with a
  decimal point, even `1.5h`, is a mistake.
- `#` begins a comment at the start of a line, or after a space or a tab, here and in a clock file.
  Any other `#` outside a comment is a mistake, as in `road#2` or `at 5%# note`. **Take care:**
  `road #2` is `road` and a comment.
- The invisible characters U+00AD, U+200B, U+2060 and U+FEFF are mistakes outside a comment, here and in
  a clock file, as a no-break space is. A byte-order mark may begin a file. **Other names that only look
  alike, such as two encodings of `café`, are different groups.**
- Indentation and blank lines don't matter.

At each minute, the highest layer that has a rule for it wins. It's an error if no rule covers a
minute, or if two rules on one layer give it different levels. If bats.lamps holds

    calendar bats layer 2
      02:00 to 04:00 at 5%

then adding it to the first run's command gives:

    error: two rules on layer 2 disagree from 02:00 to 02:30 for high-street on the night of Sat 2027-10-30
      examples/town.lamps:12: calendar weekend: 22:00 to 02:30 at 100%
      bats.lamps:2: calendar bats: 02:00 to 04:00 at 5%

## Following the sun

This is examples/park.lamps. Its daylight layer turns the everyday one off while the sun is up:

    groups park
    location 51.53N 0.21W

    calendar everyday layer 1
      12:00 to 23:00 at 80%
      23:00 to 05:30 at 30%
      05:30 to 12:00 at 80%

    calendar daylight layer 9
      12:00 to sunset+20m at 0%
      sunrise-20m to 12:00 at 0%

On the first run's night, it gives:

    program park Sat 2027-10-30
      2027-10-30T12:00+01:00 0%
      2027-10-30T17:58+01:00 80%
      2027-10-30T23:00+01:00 30%
      2027-10-31T05:30+00:00 80%
      2027-10-31T06:32+00:00 0%
      2027-10-31T12:00+00:00 end

- `location` goes at the top of any one file, before or among its `groups` lines, and serves the whole
  run. It has decimal degrees: 0 to 90 with `N` or `S`, and then 0 to 180 with `E` or `W`.
- Either end of a rule may be `sunset` or `sunrise`, alone or with an amount of up to 6h, as in
  `sunset+20m` or `sunrise-1h30m`. The sun's time is rounded to the nearest minute, and then the amount
  is added in real minutes, across any clock change.
- A night's sunset is the first one in it, even after midnight, and its sunrise is the next after that.
- A sun time outside its night is taken as that night's start or end. One that falls while the clock
  is repeating itself waits until the repeat is over.
- **On a night when a rule's end isn't after its start, it does nothing,** as `05:30 to sunrise` in June.
- A rule can't start in the morning (`sunrise`, or 00:00 to 11:59) and end in the evening (`sunset`, or
  12:01 to 00:00), whatever its amounts. Between two sunsets or two sunrises it has to go forward, so
  `sunset+1h to sunset` is a mistake too.
- Layers, conflicts and gaps go by each night's own times. An error gives the clock times of the first
  night that has it. A gap that moves is reported once for each group, so long as it lies between the
  same written times, such as `18:00` and `sunset`.

If a rule with a sun time applies on a night in which the sun doesn't set and then rise, the exit code
is 1, and the error names the first such night:

    error: the sun doesn't set and then rise on the night of Mon 2027-06-21
      give such nights fixed times, and use `except` in the calendars that follow the sun

**Accuracy.** The sun sets or rises when its centre crosses 0.833° below the horizon. Up to latitude
65°, north or south, in the years 2000 to 2099, that's within 15 seconds of NOAA's solar calculator
(Meeus's equations) before it's rounded. Other places and years use the same equations, with no such
promise. They take no account of hills, height or weather, so the sunset that you see can differ by
minutes.

## Waiting to come on

Lamps draw a surge as they come on. To spread the groups out without copying their calendars, give
them delays:

    groups high-street, park, ring-road
    delay 3m for park
    delay 6m for ring-road

**Each time that a group's program goes from 0% to a higher level, that line comes later by the
amount,** whichever layer asked for it. The lamps stay off meanwhile. So with the daylight layer above,
high-street comes on at 17:58, park at 18:01 and ring-road at 18:04.

- `delay` goes at the top of any file, before or among its `groups` lines. Its amount is from `1m` to
  `30m`, and its list is as in a calendar's `for` line. Only one `delay` line may name each group.
- The amount is in real minutes, across any clock change. If 02:00 becomes 01:00, then `5m` moves
  `01:58+01:00` to `01:03+00:00`.
- Dimming, brightening and going off aren't delayed. Nor is a program's first line, even if it's above
  0%.
- If the level changes during a wait, the lamps still stay off, and then take the level that's due. So
  a lit spell that's no longer than the delay is left out. A wait ends with its night.
- Conflicts and gaps are judged and reported without delays.

## Clock changes

A clock file's first line, such as `offset +00:00`, is the offset from UTC before any change. That's all
that's needed where the clocks never change. The changes follow in order, as in
`2027-03-28 01:00 forward 1h`. Each has the ordinary date and the time on the clock as it's about to
move, `forward` or `back`, and an amount. No two may have the same date and time.

**Only the nights that the clock file covers can be compiled.** To say which those are, put one line
such as `covers 2027-01-01 to 2028-03-24` next after `offset`. It goes by the evenings' dates and
includes both ends, and changes dated outside it still count. Without that line, a file with changes
covers the nights from 1 January of the earliest year written in them to 31 December of the latest,
and a file with only `offset` covers every night. If you ask for any other night, the exit code is 1,
and the error names the first:

    error: examples/uk.clocks covers the nights 2027-01-01 to 2027-12-31, not Sat 2028-01-01
      list every clock change up to the nights you want, and give the nights in a `covers` line

A change that's missing within the covered nights can't be noticed. So list every change up to the end
of the last one, which is noon on the day after its date.

**A fixed time in a calendar takes effect when the clock first shows that time, or a later one.**
- **Skipped times** take effect at the jump. If 01:00 becomes 02:00, `01:30 to 03:00` starts at
  02:00, and `01:10 to 01:50` doesn't run.
- **Repeated times** take effect only the first time. If 02:00 becomes 01:00, the lamps keep the level
  that they had at 01:59 until the clock gets to 02:00, so they never go through the hour twice. Only
  the end of a delay can fall in the repeat.

## Saving the programs

**`--out` only replaces a file that's empty, or begins with `program` and a space,** even through a
link. Any other ordinary file is left untouched, as is one of the run's inputs or a file that can't be
read, and the exit code is 2. Devices and pipes, such as `/dev/stdout`, aren't read first.

This guard has two limits. It looks only as the run begins, and it takes any file that begins that way
for programs.

## What's proved, and what's only tested

The proofs start from the lines and values that were read, and end before anything is put into words.
They say nothing of a run that crashes or runs out of memory.

### Proved

- **Every moment has one brightness.** A run that succeeds makes one program for each group and each
  night that you ask for. Its moments are in order, every real moment of the night has exactly one
  brightness, and each night ends just as the next begins.
- **The right rule wins.** A program is made from just the calendars that name its group and its night,
  and the hours after midnight belong to the evening before. A rule covers just the time from its start
  to its end. Before any delay, each minute takes its level from the highest layer that covers it.
- **Clock changes are followed.** Before any delay, the lamps follow the latest time that the clock has
  shown. A sun time keeps its real moment, except to wait out a repeat or to stay within its night.
- **A delay only keeps lamps off.** Each time that they're due to come on after a program's first line,
  they stay off for the group's delay, or until the night ends. No other moment or group is affected.
- **Errors are real, and none is missed.** Once the files are read, a night is refused if the clock file
  doesn't cover it, or if it needs a sunset and a sunrise and none were found. After those checks, the
  calendars are refused if, and only if, they have a conflict or a gap on one of the nights. Each is
  reported, though one error may stand for many nights.
- **Your files are spared.** No program is written until all the files have compiled, and no file changes
  but `--out`. That's only written once it has passed the [guard above](#saving-the-programs), which lets
  the names of standard output and error through unread.

### Only tested

- **Reading the files is mostly tested.** That includes splitting them into lines and calendars, what each
  word means, which mistakes are refused, which line is blamed, and that all that was read reaches the
  compiler. It's proved that every file is read, and that no line of a calendar, group of a `delay` line
  or clock change is dropped as those are put together.
- **The times of sunset and sunrise are tested** against ten that were worked out by NOAA's steps, and
  against a search that looks at every minute.
- **The choice and order of errors are tested,** as is reporting a conflict or a gap only once, with the
  first night and group that have it.
- **What's printed is tested.** That includes each date, time and offset, the words of each error, that
  a program has a line only where its brightness changes, and that the text reaches the output.
- **The options and saving are tested.** An option can't be given twice. `--out` does replace old
  programs, is never left half written, and replaces nothing if it names standard output or error.

The tests also compare the whole command with a slow model that watches the clock a minute at a time, on
generated calendars, delays and clock changes. Scripts compile a year for 1,000 groups.

A few things are checked on every run instead: that a printed moment lies in the years 0000 to 9999, that
a rule which follows the sun has a location, and that no sum or index is out of range. The command
crashes if one of those fails, which no known input causes.

## Working on the code

A change has to pass `stet prove --thorough` and then `stet test --thorough --scripts`. To ship it, run
`stet release -o out/lampcal`.

Start at src/main.stet. A run goes through these modules in src/:

| Step | Modules |
|-|-|
| It checks `--out`. | out_guard |
| It reads the files. | calendar_file with sections and declarations, and clock_file |
| It checks the nights, and finds the sun's times. | coverage, almanac and sun |
| It plans each night on the clock's face. | schedule, recipes and layers |
| If that fails, it lists the errors. | problems, conflicts, gaps and sighting |
| It lays each plan onto real time, and writes it. | program, clocks and listing |

A module's tests are beside it. Those of the whole command are in src/main.tests and src/command/, the
slow model is src/model.tests, and the scripts in test/ try the built program.
