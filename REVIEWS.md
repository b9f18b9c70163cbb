# Reviews

## 2027-01-09, of commit 4f8eb02
I compared the whole output with a new model in exact integers on 1,900 generated logs of up to
120,000 rows, from a file and from a pipe, with and without AVX-512. They had stops, retraced track,
long names, changing layouts and numbers at each limit. None differed, and none panicked. A log of
2.14 billion positions gave the right answer, and one of 2.15 billion was refused. I also tried
links, named pipes, a full disk, closed streams, joined logs, a 200 MB row, 2.5 million lines and
stray positions at (0, 0).

### Bugs, all fixed since
1. **The biases can be saved over the log.** `crossings -g 15s -b log < log` replaced the log with
   the table of biases, and exited with 0. So did `cat log | crossings -g 15s -b log`, and
   `crossings -g 15s -b log` with empty input, as when `-b` is taken for a flag. It should refuse,
   as it does for `-b log log`: a survey can't be sailed again.
2. **Joined logs can lose a crossing.** Each of these two starts with a byte order mark:
   `A,0,0,0,10` `A,1,10,0,10`, and `B,5,5,-5,11` `B,6,5,5,11`. NOTES.md allows the mark, and joining
   with `cat`, and they cross at (5, 0). The program found no crossing, listed two lines that both
   look like `B`, and exited with 0. If the logs have headers, it refused the second header for a
   bad time.
3. **The biases can be saved over the crossings.** `crossings -g 15s -b out log > out` left only the
   biases in `out`, reported 3 crossings, and exited with 0. README.md says that lost output exits
   with 3.

### For the owner to decide, all settled since in NOTES.md
- **A log that's cut short inside its last depth is accepted,** since the last newline is optional.
  With `B,6,5,5,4000` cut to `B,6,5,5,40`, a crossing that should agree differed by 1,980, with no
  warning. A log that's still being written can be read that way too. Requiring the newline would
  catch it, but would refuse whole logs from tools that leave it out.
- **A moored ship's jitter swamps the table.** One day at a position a second made 872 million
  crossings, in 13 s with the output thrown away. Saved, that's tens of gigabytes. The alternative
  is an option to leave out a line's crossings with itself.
- **Long segments that lie close together are slow,** as README.md says. Its example took 30 s. So
  is track that's retraced exactly: 1,000 passes along y = 0, with 2 million positions about 500
  apart, took 24 s, and that grows with the square of the passes. Positions with any noise in them
  are unlikely to do this. Curing it would take another kind of search.
- **A gap during a stop makes a crossing.** If the ship is at the same point before and after a
  gap, those are two passes, and they're listed as crossing there. The alternative is to call the
  segments on either side consecutive.
- **A row with no position isn't checked,** so `B,noon,,,deep` is a gap and not a damaged row.
