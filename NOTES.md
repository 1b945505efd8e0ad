# Notes

## Open questions
None.

## Rules that must always hold
1. Every real moment has exactly one brightness for each group, even when the clocks skip or repeat
   an hour. A program's moments are in order, and it ends just as the next night's begins.
2. The hours after midnight belong to the evening before, so my Friday rule governs two o'clock on
   Saturday morning.
3. A higher layer wins for the hours that it covers, and for no others. A delay applies afterward,
   whichever layer won.
4. If two rules on one layer disagree, I'm told which two. Neither is silently chosen.
5. A clock change never makes the lamps go through part of their calendar twice.
6. A calendar touches only the groups and the nights that it names.
7. If anything is wrong with my calendars, no program is written.
8. No program is ever written for a night that my clock file doesn't cover.
9. A rule that follows the sun governs only from its start to its end on that night. It never wraps
   round, or reaches into another night.
10. A clock change never moves a sun time's real moment, except to wait out a repeat.
11. Calendars with only fixed times have the same programs, conflicts and gaps wherever the town is,
    and whatever the sun does.
12. A delay only ever keeps lamps off, and for no longer than its amount after each time that they're
    due to come on.
13. A group with no delay has just the programs that it would have if no group had one.
14. `--out` never destroys a calendar or a clock file, whether or not the run reads it.
15. I'm never told that a group is undeclared when a `groups` line names it.

## Other rules
- Equal layers conflict even where a higher layer hides both.
- A time that no rule covers is an error. There's no default brightness.
- The list of errors has no limit.
- A conflict names its two rules in the order they were read: by file on the command line, then by
  line.
- Conflicts and gaps are only looked for in the nights being compiled. They're judged by each night's
  times on the clock's face, so one that lies in a skipped hour is still an error.
- On the clock's face, a sun time that waits out a repeat is the first time that hasn't been shown yet.
- Each pair of rules that disagree is reported once, with the first night and group where they do.
  Each gap is reported once for each group. Errors come night by night, conflicts before gaps.
- Two gaps are the same if they lie between the same written times. Where several rules end or start
  at a gap's edge, the first one read gives that time, and one that does nothing that night doesn't
  count. The night's own start and end are `12:00`. `sunset+1h` and `sunset+60m` are the same written
  time.
- Mistakes in the files are looked for first, then a night that the clock file doesn't cover, then a
  night without a sunset and a sunrise, and only then conflicts and gaps.
- A night needs a sunset and a sunrise even if a higher layer hides the rule that follows the sun, or
  the rule only names one of them. They're rounded to the minute before they're judged to be in the
  night, and a sunrise may be at the noon that ends it. A night that the clocks skip has neither, and
  one whose sunrise only comes after its closing noon is refused.
- Reading stops at the first mistake in a file. If the only `location` is misplaced, that's the
  mistake, and a rule above it that follows the sun isn't one.
- A misplaced `groups` line still names its groups, even if it has stray characters or lacks a comma.
  The error is for that line, or for the slip above it.
- The `groups`, `location` and `delay` lines at the top of every file are read before any calendar, so a
  mistake in one is reported first.
- A stray character in a `groups` line at the top of a file, or a name there that's missing or isn't one
  word, may be all that hides a group. So it's reported in place of an undeclared group in an earlier
  `delay` line.
- A missing item is reported before anything else that's wrong in its list.
- One `delay` line may name a group twice, as a `for` line may. "Earlier" goes by file on the command
  line, then by line.
- If the lamps are due to go off, or the night ends, by the time that a wait is over, they don't come
  on for that spell. A wait never carries into the next night's program.
- Each time that the lamps are due to come on starts a whole new wait, even during another. A 0% that
  lies wholly in skipped time isn't in the program, so no wait follows it.
- Degrees are digits, with or without a point and more digits, and then a capital letter. `sunset`
  and `sunrise` are in small letters, and an amount of nothing, as in `sunset+0m`, is a mistake.
- Rules of one calendar share its layer, so they can conflict with each other. Overlapping rules with
  the same level don't conflict.
- Programs come night by night, and within a night in the order that the groups were declared. A
  program has a line for its start, and then only where the brightness changes.
- Only ASCII spaces, tabs and the like separate words or make a line blank. Outside a comment, a
  no-break space (U+00A0, or the narrow U+202F) is a mistake, even alone on a line, and the error says
  to replace it. If the line has an invisible character or a stray `#` too, the error says each.
- Lines end with LF or CR LF. A comment with any other line break inside it, such as a bare CR, is a
  mistake, since it would hide what looks like the next line.
- A name is one word, and capitals matter. No two groups, or two calendars, may share one.
- Weekdays and months may be written in full or by three letters, in capitals or not. `29 feb` only
  matches in a leap year, and a range that ends on `28 feb` leaves it out.
- A range of weekdays may come before a date in a list, even if it's only `fri to fri`.
  `Friday 24 December`, with no comma, is an item that can't be read.
- A calendar with no rules is an error, and so is a run with no groups.
- A clock change may be of any whole number of minutes, at any time that no other change has, as
  long as the clocks stay less than a day from UTC. Noon follows the same rule as any other time, and
  a night that's skipped altogether has a program with only its `end` line.
- Dates are in the years 0000 to 9999, so the last night that can be compiled is 9999-12-30.
- An option can only be given once, so all the clock changes go in one file.
- `--out` is refused if it names one of the inputs, even through a link. That comes first, then
  whether it's a file of programs, and then mistakes in the files.
- Standard output and error count as devices even when the shell sends them to a file, if `--out` names
  them as `/dev/stdout` or `/dev/stderr`, or by number in `/dev/fd` or `/proc/self/fd`, or is a link
  straight to such a name.
