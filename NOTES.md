# Notes

## Open questions
None.

## Rules that must always hold
1. Every real moment has exactly one brightness for each group, even when the clocks skip or repeat
   an hour. A program's moments are in order, and it ends just as the next night's begins.
2. The hours after midnight belong to the evening before, so my Friday rule governs two o'clock on
   Saturday morning.
3. A higher layer wins for the hours that it covers, and for no others. A delay applies afterward,
   whichever layer won.
4. If two rules on one layer disagree, I'm told which two. Neither is silently chosen.
5. A clock change never makes the lamps go through part of their calendar twice.
6. A calendar touches only the groups and the nights that it names.
7. If anything is wrong with my calendars, no program is written.
8. No program is ever written for a night that my clock file doesn't cover.
9. A rule that follows the sun governs only from its start to its end on that night. It never wraps
   round, or reaches into another night.
10. A clock change never moves a sun time's real moment, except to wait out a repeat.
11. Calendars with only fixed times have the same programs, conflicts and gaps wherever the town is,
    and whatever the sun does.
12. A delay only ever keeps its own groups' lamps off, and for no longer than its amount after each
    time that they're due to come on.
13. `--out` never destroys a calendar or a clock file, whether or not the run reads it.
14. I'm never told that a group is undeclared when a `groups` line names it.

## Other rules

### Which error is given
A run stops at the first of these that it finds. Files go in the order of the command line, and then
line by line, which is also what "first" and "earlier" mean below.
1. `--out` is one of the inputs, or else it isn't a file of programs.
2. A calendar file has a comment that hides lines, or else a mistake in the `groups`, `location` and
   `delay` lines at its top, or a stray character in the line after them.
3. A calendar has a mistake.
4. There are no groups.
5. The clock file has a mistake.
6. A night isn't covered.
7. A night lacks a sunset and a sunrise.
8. There are conflicts or gaps. All of these are listed.

Within a list, a missing item comes first. A line isn't blamed for using a group or the location if the
fault may lie in the line that was meant to declare it. So a misplaced `location` or `groups` line still
counts, the latter even with stray characters or a missing comma. And if a `groups` line at the top has a
stray character, or a name that's missing or isn't one word, no `delay` line's group is called undeclared.

### Conflicts and gaps
- They're only looked for in the nights being compiled, and by each night's times on the clock's face.
  So one in a skipped hour is still an error, and a sun time that waits out a repeat counts as the first
  time that hasn't been shown yet.
- Rules on one layer conflict even if they're in the same calendar, or a higher layer hides both.
- They're listed night by night, conflicts before gaps. Each pair of rules is reported once, the earlier
  rule first, with the first night and group where they disagree. Each gap is reported once for each
  group.
- Two gaps are the same if they lie between the same written times. Where several rules end or start
  at a gap's edge, the first one gives that time, and one that does nothing that night doesn't count.
  The night's own start and end are `12:00`. `sunset+1h` and `sunset+60m` are the same written time.

### Programs
- Programs come night by night, and within a night in the order that the groups were declared.
- Each time that the lamps are due to come on starts a whole new wait, even during another. A 0% that
  lies wholly in skipped time isn't in the program, so no wait follows it.
- A night needs a sunset and a sunrise even if a higher layer hides the rule that follows the sun, or
  the rule only names one of them. They're rounded to the minute before they're judged to be in the
  night, and a sunrise may be at the noon that ends it, but no later.
- A clock change may be of any whole number of minutes, as long as the clocks stay less than a day from
  UTC. Noon follows the same rule as any other time. A night that's skipped altogether has no sunset or
  sunrise, and its program has only an `end` line.
- Dates are in the years 0000 to 9999, so the last night that can be compiled is 9999-12-30.
- Standard output and error count as devices even when the shell sends them to a file, if `--out` names
  them as `/dev/stdout` or `/dev/stderr`, or by number in `/dev/fd` or `/proc/self/fd`, or is a link
  straight to such a name.

### How files are written
- Only ASCII spaces, tabs and the like separate words or make a line blank. The stray characters are
  the no-break spaces U+00A0 and U+202F, the invisible ones, and a `#` that begins no comment. An error
  names each kind that its line has.
- Lines end with LF or CR LF. A comment with any other line break inside it, such as a bare CR, is a
  mistake, since it would hide what looks like the next line.
- A name is one word, and capitals matter. No two groups, or two calendars, may share one. One `for` or
  `delay` line may name a group twice.
- A calendar with no rules is a mistake.
- Weekdays and months may be written in full or by three letters, in capitals or not. `29 feb` only
  matches in a leap year, and a range that ends on `28 feb` leaves it out. `fri to fri` counts as a
  range, so it may come before a date in a list.
- Degrees are digits, with or without a point and more digits, and then a capital letter. `sunset`
  and `sunrise` are in small letters, and an amount of nothing, as in `sunset+0m`, is a mistake.
