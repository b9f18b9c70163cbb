# Notes

## Open questions about the spec
None.

## Rules that must always hold
1. I get every crossing of the lines that I didn't skip, however long the segments or crowded the
   port, and none that isn't one.
2. I get each crossing once, even on a cell border or exactly at a recorded position.
3. Consecutive segments don't cross at their shared end, even if the ship stood still there.
4. A gap in the recording is never bridged, and a missing depth is never made up.
5. A pass's depth at a crossing lies between the readings on either side, in proportion to the
   distance, and is the reading itself at a recorded position.
6. A line's bias is typical of it: a few wild readings can't drag it away.
7. A log that's damaged, or that stops anywhere partway through a row, is refused with its row
   number. I never get a table from it, or a partial answer that looks whole.
8. No log is ever saved over, by the biases or by a corrected log, whether or not it's the one being
   read, and even if another run saves it at the same time.
9. Every printed correction is less than 0.001 from the best fit. A rejected link's value, or
   another network, has no effect on that fit.
10. The corrected log differs from mine only in its depths, each moved by just its line's printed
    correction. It's saved whole or not at all, and not if the file that I named no longer starts
    with the rows that were leveled.
11. A skipped line is in neither table, and its depths have no effect on any number in them.
12. A held line with no kept link never goes unmentioned.

## Other rules that a user would notice
These are the ones that neither SPEC.md nor README.md gives.

### Reading the log
- A byte order mark is accepted at the start of any row. Spaces around a number aren't.
- An empty log is accepted. Byte order marks with nothing after them are an empty log, alone or
  joined after a whole one.
- The other fields of a five-field row with no position aren't used or checked. So it marks a gap
  even if it has a skipped line's name.
- Two rows of a line may have the same time. Time that runs backward is refused, except at a change
  of line or after a marked gap.
- A last row with no newline is refused for that, whatever it holds. If an earlier row is damaged,
  that's the one reported.
- A log may have up to about 2.1 billion positions, apart from those of skipped lines.
- The log's numbers and LIMIT are rounded to thousandths with a tie going away from zero, and LIMIT
  is compared with a link in whole thousandths.

### Tracks and passes
- No track joins two lines, since turns are often cut out of a log. Nor does any join the rows on
  either side of a skipped line's, even if they're of one line. A crossing inside such a break isn't
  reported, and the summary doesn't count the break as a gap.
- A position with no segment on either side isn't track, and crosses nothing.
- The reading of a pass that stands still is from the row on which the ship arrived, or from the row
  on which it left if the track starts there.
- A pass carries on into a line that starts where the one before it ended, within `--max-gap`. It
  carries on through a skipped line only if the ship stood still all through it, with no gap.
- If a gap comes during a stop, or the ship sails off on a skipped line and comes back to the same
  point, the two passes touch there.

### The tables
- Touching a track without going over it is a crossing, and turning straight back isn't.
- The one crossing of a stretch that two passes share is at the point where the later pass joins it.
- Three passes through one point are three crossings, one for each pair.
- Crossings are listed in the log's order of their second pass's segment, and then of their first's.
  Biases are listed in the order that the log first gives a line a position.
- A bias rounds a tie to the even thousandth, as a crossing's numbers do.
- An empty name in `--skip` matches no line, and nor does `*` in an empty log, so both are errors.

### Leveling
- `--hold` may be repeated, and holds all the lines that it names.
- The printed corrections of a network with no held line may miss a sum of zero by their rounding.
  One that's close to halfway between two thousandths may be rounded either way.
- A run prints the crossings, warns of held lines with no kept link, levels the survey, writes the
  biases and saves the corrected log, in that order. If a step fails, the earlier ones stay done.

### Saving
- A row makes a file a survey log if it has a position in five valid fields, with or without a
  newline.
- A run waits for as long as another is saving the same file. One that finds a log there exits with
  2 if it has printed no table, and otherwise with 3.
- If `--biases` names the place that standard output goes to, both tables are printed there, as they
  are without it.
- `--corrected` exits with 3 if it names a pipe or a terminal, which might get only a part.
- A log of over 2 MB that's in a file isn't kept in memory. So if its rows are overwritten during a
  run, no corrected log is saved, even if it's on standard input or has been moved to another name.
- If the log's name comes to lead to a folder, a pipe or a file that can't be read, no corrected log
  is saved.
