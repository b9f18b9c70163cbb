# Notes

## Open questions about the spec
None.

## Rules that must always hold
1. I get every crossing of the lines that I didn't skip, however long the segments or crowded the
   port, and none that isn't one.
2. I get each crossing once, even on a cell border or exactly at a recorded position.
3. Consecutive segments don't cross at their shared end, even if the ship stood still there.
4. A gap in the recording is never bridged, and a missing depth is never made up.
5. A pass's depth at a crossing lies between the readings on either side, in proportion to the
   distance, and is the reading itself at a recorded position.
6. A line's bias is typical of it: a few wild readings can't drag it away.
7. A damaged log is refused with its row number. I never get a partial answer that looks whole.
8. No log is ever saved over, by the biases or by a corrected log, whether or not it's the one being
   read, and even if another run saves it at the same time.
9. A log that stops partway through a row never gives me a table, wherever in the row it stops.
10. Every printed correction is less than 0.001 from the best fit. A rejected link's value, or
    another network, has no effect on that fit.
11. The corrected log differs from mine only in its depths, each moved by just its line's printed
    correction. It's saved whole or not at all, and not if the file that I named no longer starts
    with the rows that were leveled.
12. A skipped line is in neither table, and its depths have no effect on any number in them.
13. A held line with no kept link never goes unmentioned.

## Other rules that a user would notice
- `--max-gap` is required, since only the science party knows how often its logger writes.
- No track joins two lines, since turns are often cut out of a log. A crossing inside the one step
  from a line's last row to the next line's first isn't reported.
- A row of five fields with no position marks a gap. Its other fields aren't used, so they aren't
  checked.
- A stretch that two passes share is one crossing, at the point where the later pass joins it.
  Turning straight back is no crossing. Touching a track without going over it is one.
- A line's typical bias is the median of its depth minus the other line's, at its crossings with
  other lines. It's relative to the lines crossed, and `--level` doesn't change it.
- A moored ship's jitter counts, so n positions that wander around one spot can cross about n² / 8
  times.
- A gap during a stop makes a crossing: the track on either side is two passes, and they touch.
- The search may be slow for long segments that lie close together, and for exactly retraced track.
- A ship that stands still makes one pass. Its reading is from the row on which it arrived, or from
  the row on which it left if the track starts there.
- A position with no segment on either side isn't track, and crosses nothing.
- A line that starts where the one before it ended, within `--max-gap`, carries on the same pass.
- Three passes through one point are three crossings, one for each pair.
- Crossings are listed in the log's order of their second pass's segment, and then of their first's.
- Biases are listed in the order that the log first gives a line a position. A line's crossings with
  itself are listed, but don't count toward its bias.
- Two rows of a line may have the same time. Time that runs backward is refused, except at a change
  of line or after a marked gap.
- The header may be repeated, so logs can be joined with `cat`. CR LF is accepted, and so is a byte
  order mark at the start of any row. Spaces around a number aren't.
- A last row with no newline is refused for that, whatever it holds. If an earlier row is damaged,
  that's the one reported.
- An empty log is accepted. Byte order marks with nothing after them are an empty log, alone or
  joined after a whole one.
- `--biases` and `--corrected` take a file for a log if any of its rows has a position in five valid
  fields, with or without a newline. They replace any other file, and that includes a compressed log.
- If the `--biases` file becomes a log during the run, it's left alone, no corrected log is saved,
  and the exit code is 3.
- Runs that save one file take turns, and one waits for as long as another is saving it. One that
  finds a log there exits with 2 if it has printed no table, and otherwise with 3.
- If `--biases` names the place that standard output goes to, both tables are printed there, as they
  are without it.
- The summary counts the gaps inside lines, and not the breaks between them.
- Results round a tie to the even thousandth. The log's numbers round one away from zero.
- A log may have up to about 2.1 billion positions, apart from those of skipped lines.
- LIMIT is rounded as a depth is, and so is compared with a link in whole thousandths.
- The exact corrections of a network with no held line sum to zero. The printed ones may miss that
  by their rounding. One that's close to halfway between two thousandths may be rounded either way.
- `--hold` may be repeated, and holds all the lines that it names.
- The warnings for held lines with no kept link come as soon as the crossings have been printed,
  so they're there even if the fit or a save then fails.
- The crossings are printed before the survey is leveled, so they're there even if that fails.
- The corrected log is saved last. If that fails, both tables have already been written.
- `--corrected` can't save to a pipe or a terminal, which might get only a part. That exits with 3.
- A log of over 2 MB that's in a file isn't kept in memory. So if its rows are overwritten during a
  run, no corrected log is saved, even if it's on standard input or has been moved to another name.
- If the log's name comes to lead to a folder, a pipe or a file that can't be read, no corrected log
  is saved.
- A skipped line's rows are checked like any others, so a damaged one still refuses the log.
- No track joins the rows on either side of a skipped line's, even if they're of one line. That's a
  break between lines, and isn't counted as a gap.
- A pass carries on through a skipped line only if the ship stood still all through it, with no gap.
  If it sailed off and came back to the same point, that's two passes, and they touch.
- A row with no position marks a gap even if it has a skipped line's name.
- An empty name in `--skip` matches no line, and nor does `*` in an empty log, so both are errors.
