# Notes

## Open questions
- **Do equal layers still conflict where a higher layer hides both?** The spec says that equal
  layers that disagree are an error, with no exception, so they do.
- **What is the brightness when no rule covers a time?** The spec wants every moment to have one,
  and names no default. Guessing "off" could darken a street, so it's an error.

## Rules that must always hold
1. Every real moment has exactly one brightness for each group, even when the clocks skip or repeat
   an hour. A program's moments are in order, and it ends just as the next night's begins.
2. The hours after midnight belong to the evening before, so my Friday rule governs two o'clock on
   Saturday morning.
3. A higher layer wins for the hours that it covers, and for no others.
4. If two rules on one layer disagree, I'm told which two. Neither is silently chosen.
5. A clock change never makes the lamps go through part of their calendar twice.
6. A calendar touches only the groups and the nights that it names.
7. If anything is wrong with my calendars, no program is written.
