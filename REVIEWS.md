# Reviews

## 2027-01-09, of commit 4f8eb02
I compared the whole output with a new model in exact integers on 1,900 generated logs of up to
120,000 rows, from a file and from a pipe, with and without AVX-512. They had stops, retraced track,
long names, changing layouts and numbers at each limit. None differed, and none panicked. A log of
2.14 billion positions gave the right answer, and one of 2.15 billion was refused. I also tried
links, named pipes, a full disk, closed streams, joined logs, a 200 MB row, 2.5 million lines and
stray positions at (0, 0).

### Bugs, all fixed since
1. **The biases can be saved over the log.** `crossings -g 15s -b log < log` replaced the log with
   the table of biases, and exited with 0. So did `cat log | crossings -g 15s -b log`, and
   `crossings -g 15s -b log` with empty input, as when `-b` is taken for a flag. It should refuse,
   as it does for `-b log log`: a survey can't be sailed again.
2. **Joined logs can lose a crossing.** Each of these two starts with a byte order mark:
   `A,0,0,0,10` `A,1,10,0,10`, and `B,5,5,-5,11` `B,6,5,5,11`. NOTES.md allows the mark, and joining
   with `cat`, and they cross at (5, 0). The program found no crossing, listed two lines that both
   look like `B`, and exited with 0. If the logs have headers, it refused the second header for a
   bad time.
3. **The biases can be saved over the crossings.** `crossings -g 15s -b out log > out` left only the
   biases in `out`, reported 3 crossings, and exited with 0. README.md says that lost output exits
   with 3.

### For the owner to decide, all settled since in NOTES.md
- **A log that's cut short inside its last depth is accepted,** since the last newline is optional.
  With `B,6,5,5,4000` cut to `B,6,5,5,40`, a crossing that should agree differed by 1,980, with no
  warning. A log that's still being written can be read that way too. Requiring the newline would
  catch it, but would refuse whole logs from tools that leave it out.
- **A moored ship's jitter swamps the table.** One day at a position a second made 872 million
  crossings, in 13 s with the output thrown away. Saved, that's tens of gigabytes. The alternative
  is an option to leave out a line's crossings with itself.
- **Long segments that lie close together are slow,** as README.md says. Its example took 30 s. So
  is track that's retraced exactly: 1,000 passes along y = 0, with 2 million positions about 500
  apart, took 24 s, and that grows with the square of the passes. Positions with any noise in them
  are unlikely to do this. Curing it would take another kind of search.
- **A gap during a stop makes a crossing.** If the ship is at the same point before and after a
  gap, those are two passes, and they're listed as crossing there. The alternative is to call the
  segments on either side consecutive.
- **A row with no position isn't checked,** so `B,noon,,,deep` is a gap and not a damaged row.

## 2027-01-09, of commit 3f12506
This review was mostly of `--skip`, `--level` and `--corrected`. I compared both tables, the summary
and the corrected log with the models in exact fractions on 8,400 new logs, from a file and from a
pipe. They had odd names and patterns, stops across changes of line, held lines, byte order marks,
CR LF, and padding that split them among the cores. I leveled chains, stars, trees, grids and
cliques of up to 200,000 lines from known offsets, a chain of 4 million, and corrections at the limit
of 15 digits. No answer was wrong, and nothing panicked. I also tried links, descriptors, closed and
full streams, signals, files that change during a run, and seven awkward kinds of track, of which
the slowest took 4 s.

### Bugs, both fixed since
Both need a file to change during a run. To hold a run open, as a pager would, they use this log,
whose crossings fill a pipe:

    awk 'BEGIN { for (t = 0; t < 500; t++) printf "A,%d,%d,%d,10\n", t, rand() * 999, rand() * 999
      print "B,0,0,500,11\nB,1,999,500,11" }' > log

1. **The biases are saved over a log that arrives during the run.** With no file named `out`:

       crossings -g 5s -b out log | { read -r _; mv log out; cat > /dev/null; }

   It should refuse and leave `out` alone, by rule 8 of NOTES.md: no log is ever saved over. It does
   with `--level 2 --corrected out` in place of `-b out`. But it replaced the only copy of the log
   with the table of biases, and exited with 0. It also replaced another log that was copied there.
2. **A corrected log is saved although the log's rows have changed.** This one is minor.

       crossings -g 5s --level 2 --corrected out log |
         { read -r _; sed -i 's/,11$/,12/' log; cat > /dev/null; }

   NOTES.md says "If those rows change, it isn't saved", so it should exit with 3 and save nothing.
   It exited with 0, and `out` was a corrected copy of the old rows, without the edit. That happened
   with this log when it was overwritten in place, and with one of 22 MB under `sed -i`. Only the
   large one, overwritten in place, was refused.

### For the owner to decide
- **A log in any other form can be saved over.** `zcat log.gz | crossings -g 15s -b log.gz` replaced
  the compressed log, as NOTES.md says it will. So did `cut -d, -f1-5 raw | crossings -g 15s --level
  1 --corrected raw`, which lost the sixth column. Both exited with 0. The alternative is to replace
  only an empty file or a table of biases.
- **A skipped line can still decide whether two others are compared.** Take `A,0,0,0,10` `A,5,5,0,10`
  `Port,10,5,0,1` `B,15,5,0,11` `B,20,5,5,11`, with `-g 5s`. With `--skip Port` it's one pass, and A
  and B have no bias. With Port's row deleted they touch, and differ by 1. NOTES.md chose this, but
  the ticket says that the other lines are worked out without the skipped one.
- **A damaged row on a skipped line refuses the whole log,** as when the clock is set back by a
  second at the berth. The alternative is not to check the order of a skipped line's times.
- **Holding a line whose links are all rejected holds nothing, with no warning.** On
  examples/survey.csv, `--level 0.3 --hold North1` levels the other three to sum to zero, and exits
  with 0. The ticket for leveling allows that, and only North1's empty fields show it. There's a
  warning now.
- **Ctrl-C during `--corrected` leaves a hidden part of the copy.** FILE isn't made, but a file named
  `.FILE.….saving~` stays beside it, and had 377 MB in my run. README.md doesn't mention it.
  It does now.

## 2027-01-09, of commit 2df5cdb
The code hasn't changed since the last review, so its two bugs stand. This one looked at memory, at
two runs at once, and at the program's surroundings. I measured 23 logs of a day to a week at the
berth, with different kinds of jitter, and a run whose reader had stalled. I took 1,770 crowded logs,
with 24 million crossings, and turned, mirrored, sheared, scaled and moved them out to the grid's
edge, on one to four cores. No name, time, depth, bias or correction changed. I also tried sockets, a
terminal, deleted files, non-blocking pipes fed three bytes at a time, 15 odd file names, and odd
spellings of line names, numbers and `--max-gap`. No table was wrong, and nothing panicked.

### Bugs, both fixed since
1. **Two runs at once save one corrected log over the other.** With no file named `out`:

       for log in examples/survey.csv examples/season.csv; do
         { crossings -g 15s --level 1 --corrected out $log > /dev/null; echo $?; } &
       done; wait

   One should refuse, as it does when they're run in turn. No log is ever saved over, by rule 8 of
   NOTES.md, and that includes a corrected one. But both exited with 0 in 19 tries of 20, and `out`
   had just one of the logs. With two logs of 200 MB, that happened in 1 try of 5. The lost log can
   be made again, but nothing says that it's missing.
2. **A ship that jitters among a few points takes gigabytes before any row is printed.** This is a
   day at the berth, within a square of 10 units, as on a grid in meters:

       awk 'BEGIN { for (t = 0; t < 86400; t++)
         printf "Port,%d,%d,%d,10\n", t, rand() * 10, rand() * 10 }' > log
       crossings -g 5s log > /dev/null

   It should take about what a square of 20 does, which has as many crossings, about 850 million.
   That one printed its first row at once, and took 34 s and 58 MB. README.md says that rows are
   printed as they're found, and only gives a cost in memory for crossings between two lines. But
   this log of under 2 MB printed nothing for 40 s, and took 78 s and 4.8 GB. Two days in a square of
   12 had printed nothing after 130 s, when I stopped it at 16 GB. A week of smoother drift, with a
   standard deviation of 3 units, took 3 GB. `--skip Port` avoids it, if the berth has its own name.

### For the owner to decide
- **Joined logs whose clocks each start afresh can be refused.** If one ends on a line named
  `Transit` and the next starts on one, "time runs backward", even with a header between them. A
  blank row between the logs mends it. The alternative is for a header to mark a gap.
- **A log that's joined twice is accepted.** With examples/survey.csv twice over, each bias is the
  same, but claims four times the comparisons. The alternative is to warn when a line's times repeat.
- **Two lines whose rows alternate have no track,** as when two boats' logs are merged by time.
  `A,0,0,0,10` `B,0,5,-5,11` `A,1,10,0,10` `B,1,5,5,11` gives no crossing, no gap and exit code 0.
  README.md says to keep a line's rows together, but only the count of segments shows that they
  weren't. The alternative is to count the positions that have no segment in the summary.
- **A number that stands for "no reading" is corrected like any depth.** `--corrected` turned -9999
  into -9999.500, and 0 into -0.500, which the next tool would take for readings. README.md allows
  only an empty field or `NaN`. The alternative is an option that names such a number.
