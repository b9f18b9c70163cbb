# crossings

When a research ship crosses its own earlier track, the two depth readings ought to agree. This
command reads the ship's log, lists every crossing with its disagreement, and gives each survey
line's typical bias. It can also *level* the survey, which works out a correction for each line, and
save a corrected log.

## From a log to a corrected one
Run these commands in the project's folder. The first builds the program, as tmp/main.

    $ stet build

A log is a CSV file with a row for each position. This one has four survey lines:

    $ head -n 4 examples/survey.csv
    line,time,x,y,depth
    East1,0,0,100,50.0
    East1,10,100,100,51.0
    East1,20,200,100,52.0

Every run needs `--max-gap`, since only you know how often your logger writes. Positions that are
further apart in time than that aren't joined. The program prints the crossings and then the biases,
and the last line is a summary, which goes to standard error.

    $ tmp/main --max-gap 15s examples/survey.csv
    x,y,line_1,time_1,depth_1,line_2,time_2,depth_2,difference
    100.000,100.000,East1,10.000,51.000,North1,306.667,51.400,0.400
    250.000,100.000,East1,25.000,52.500,North2,406.667,52.700,0.200
    250.000,200.000,East2,105.000,54.500,North2,403.333,54.700,0.200

    line,comparisons,bias
    East1,2,-0.300
    East2,1,-0.200
    North1,1,0.400
    North2,2,0.200
    13 positions, 8 segments, 1 gap, 3 crossings

North1 doesn't cross East2, which stopped recording for a minute just there.

The next command levels the survey. `--level 1` ignores a pair of lines that disagree by more than
1, and `--hold East1` says that you trust East1 as it is. `--biases` saves the second table in a
file, and `--corrected` saves the corrected log.

    $ tmp/main --max-gap 15s --level 1 --hold East1 --biases tmp/lines.csv \
        --corrected tmp/level.csv examples/survey.csv > tmp/crossings.csv
    13 positions, 8 segments, 1 gap, 3 crossings
    $ cat tmp/lines.csv
    line,comparisons,bias,network,links,rejected,correction,residual
    East1,2,-0.300,1,2,0,0.000,0.000
    East2,1,-0.200,1,1,0,0.000,0.000
    North1,1,0.400,1,1,0,-0.400,0.000
    North2,2,0.200,1,2,0,-0.200,0.000

The crossings and the biases are still those of your log. To see how well the corrected one agrees,
run it in its turn:

    $ tmp/main --max-gap 15s --biases tmp/after.csv tmp/level.csv
    x,y,line_1,time_1,depth_1,line_2,time_2,depth_2,difference
    100.000,100.000,East1,10.000,51.000,North1,306.667,51.000,0.000
    250.000,100.000,East1,25.000,52.500,North2,406.667,52.500,0.000
    250.000,200.000,East2,105.000,54.500,North2,403.333,54.500,0.000
    13 positions, 8 segments, 1 gap, 3 crossings

The program won't save over a log, even one that it corrected, so remove tmp/level.csv before you
level again.

## The log
The log is a file or standard input, in CSV without quotes. Its header is optional.

| Column | What it holds |
|-|-|
| line | The survey line's name |
| time | Seconds from any origin |
| x, y | Whole numbers from -2147483648 to 2147483647 |
| depth | A number in any unit, or empty or `NaN` if there was no reading |

Times and depths have up to 12 digits before the point, and are rounded to three decimals. No number
stands for a missing reading, so one such as -9999 is compared and corrected like any other depth.

Neighboring rows of one line are joined by a *segment*, unless there's a *gap* between them. That's
a step of more than `--max-gap`, a blank row, or a row whose x and y are both empty or `NaN`. So
keep a line's rows together and in order of time, though you may resume it later. Two lines whose
rows alternate have no track, as when two boats' logs are merged by time.

### Joining logs
You can join logs with `cat`, since the header may be repeated. A header doesn't mark a gap. So if
one log ends on the line that the next starts on, and their clocks start afresh, put a blank row
between them. A log that's joined twice is accepted, and its comparisons are counted again.

### A log that's cut short
Every row ends with a newline, LF or CR LF. If the last one doesn't, the log may have been cut
short, so it's refused as damaged. To mend it, copy it again or wait for the logger to finish. If
you can't, use one of these commands:

    $ echo >> log                # If you know that the last row is whole, add the newline.
    $ sed '$d' log > mended      # If you don't, drop that row.

A log that's cut exactly at the end of a row can't be told from a whole one. And only the end of the
input is checked, so mend each log before you join it to another.

## The results
In the table of **crossings**, pass 1 is the one that comes first in the log. Times and depths are
interpolated along each segment, and `difference` is `depth_2` minus `depth_1`. If a reading is
missing, the crossing is still listed, with empty fields. A stretch that two passes share counts
once.

A line's **bias** is the median of how much deeper it read than the other lines that it crossed, and
`comparisons` says how many crossings that rests on. A line's crossings with itself are listed, but
don't count toward its bias.

| Exit code | What it means |
|-|-|
| 0 | The run succeeded. |
| 1 | The log is too long, or is damaged at the row that the message gives. No table is printed, and no file is changed. |
| 2 | An option is wrong, or a file can't be read. No table is printed, and no file is changed. |
| 3 | Output was lost, the survey couldn't be leveled, or a file couldn't be saved. |

## Leveling the survey
A bias is only relative to the lines crossed, so it can't be applied. `--level LIMIT` fits all the
lines together, and adds five columns to the table of biases.

Two lines that were compared have one *link*, however often they cross. Its value is the median of
one's depth minus the other's. A link whose size is more than LIMIT is rejected as wild, and the
others are kept. Lines that kept links join, directly or through others, are a *network*.

| Column | What it holds |
|-|-|
| network | Its number, from 1, in the order of the networks' first lines in the table |
| links, rejected | How many of the line's links were kept, and how many weren't |
| correction | What to add to its depths. The corrections make the sum of the squares of the kept links' corrected values as small as possible. |
| residual | The largest size of its kept links, once the printed corrections are applied |

A line with no kept link has no network, correction or residual. The lines that `--hold A,B` names
get a correction of exactly 0, and in a network with none of those the corrections sum to zero. So
two networks aren't leveled with each other, unless each has a held line. A held line with no kept
link holds nothing, and standard error says so:

    crossings: warning: --hold: line "North1" has no kept link, so nothing is leveled to it

### Choosing LIMIT
LIMIT is in the depths' unit. It should be more than two sound lines could differ by, from tide,
draft and noise together, and less than a blunder such as a lost bottom.
1. Run without `--level`, and find the largest bias that you believe. Two such lines may be off in
   opposite directions, so start at two or three times that.
2. Run with `--level`, and without `--corrected`. If sound lines have `rejected` links, or the survey
   falls into more networks than it should, raise LIMIT.
3. A `residual` far above the others is a wild link that was kept, and it pulls its neighbors off
   too. Find it among those lines' crossings, and lower LIMIT below it. A line with just one link
   always fits it, so look at the size of its `correction` instead.

### How exact the corrections are
Each printed correction is less than 0.001 from the exact one. If the program can't be sure of that,
it exits with 3 and saves nothing. That happens in two cases:
- A correction would have over 15 digits before the point.
- A network is so long and thin that the fit doesn't settle. A chain of 4 million lines, each of
  which meets only the next, is leveled, and one of 8 million isn't.

### The corrected log
`--corrected FILE` saves a copy of the log. Each position's depth has its line's printed correction
added, and is written with three decimals. Every other byte stays, and so do the depths of a line
with no correction.

If either of these happens, the tables are written, but FILE isn't saved and the exit code is 3:
- A corrected depth would have over 12 digits before the point.
- You gave the log by name, and it no longer starts with the rows that were leveled. It's read again
  just before FILE is put in place, so an edit that comes during or after that read may be missed. A
  log that has only grown, or whose name is gone, gives the rows that were leveled.

## Skipping the berth, the turns and the transits
A ship that drifts at its berth crosses its own track millions of times. If the log gives such
stretches their own line names, `--skip A,B` leaves them out:

    $ tmp/main --max-gap 15s --skip 'Port,Turn*' examples/season.csv
    x,y,line_1,time_1,depth_1,line_2,time_2,depth_2,difference
    100.000,100.000,East1,105.000,51.000,North1,155.000,51.400,0.400

    line,comparisons,bias
    East1,1,-0.400
    North1,1,0.400
    4 positions, 2 segments, 0 gaps, 1 crossing

Without it, that log has five crossings, and four of them are with Port, Turn1 or Turn2.

A name has to match exactly, including its case, but one that ends in `*` matches every line that
starts with what comes before it. Put that in quotes, so that the shell leaves it alone. Anywhere
else, and in `--hold`, `*` is an ordinary character. `--skip` may be repeated.

A skipped line has no track. It's in neither table, the summary doesn't count it, the others are
compared and leveled without it, and `--corrected` copies its rows as they are. Those rows are still
checked for damage, but take no longer than that: a week at the berth, with a position a second,
adds about 0.02 s.

A name that matches no line with a position is a wrong option, and so is holding a skipped line.

## Which files are replaced
`--biases` and `--corrected` refuse to replace a survey log, which is a file that has a position in
any of its rows. **Any other file is replaced, even a compressed log.** If a log is put there during
the run, it's left alone, no corrected log is saved, and the exit code is 3.

The corrected log is saved whole or not at all, so its FILE can't be a pipe. Nor may it be the
`--biases` file, or the place that standard output goes to. Interrupting the save can leave a hidden
partial copy beside FILE, named `.FILE.….saving~`. You can remove it, and the next run that saves
FILE does.

Runs that save the same file take turns, so none replaces a log that another has saved. Other
programs don't take turns. The file is looked at just before it's replaced, and a log that one of
them puts there in the instant between is lost. On a network disk, runs on different machines can
only take turns if the disk shares its locks between them.

## Speed and memory
On four cores, 20 million positions (890 MB, with 2.6 million crossings) take 0.13 s and 120 MB of
memory, or 0.16 s without AVX-512. `python3 bench/cruises.py > tmp/log` makes that log. Rows of
over 64 bytes, or with more than three decimals, are read several times more slowly.

Leveling that log's 3,800 lines adds about 0.1 s, and saving the corrected log about 2 s. If 4,000
lines all cross each other, their 8 million links take 8 s and 1.2 GB. A network of a million lines
can take two minutes. For `--corrected`, a file is read again, but a log that comes by a pipe is
kept in memory, so give a very large one by its name.

Each crossing between two lines keeps 2 to 50 bytes for the biases: 2 in port, where the same lines
cross again and again. A line's crossings with itself take no lasting memory.

If a ship wanders at its mooring and that line isn't skipped, n positions can cross about n² / 8
times. However few points it jitters among, a week's crossings start printing within about a second.
A day's 850 million take about 60 MB, and three days' 7.7 billion take about 120 MB.

Two kinds of track are slow to search, because cells can't separate them:
- **Long segments that lie close together.** 100,000 segments a billion units long and one apart
  take about half a minute.
- **Track that's retraced exactly.** 1,000 passes along one straight line, with 2 million positions
  in all, take about 25 s, and that grows with the square of the passes.

## What's proved
Each stage below is proved by itself, fast paths included. Reading the log's text, writing the
tables and some of the steps between stages are only tested, and are listed further down. The lemmas
are in src/proofs.

**No gap is bridged** (src/track.stet, src/recorder.stet). A segment only joins two neighboring rows
of one line, with no marked gap between them, and with the second from 0 to `--max-gap` later.
Wherever the ship moved between two such rows, there's just one segment, unless they're skipped. The
track on either side of a stop is one pass, and on either side of a gap it's two.

**Rows that are marked as skipped make no track** (the same files). No segment starts or ends at one,
so no crossing takes a position, time or depth from one, and they aren't counted as positions. If
the ship moved during them, the track on either side is two passes.

**Packing loses nothing** (src/leg.stet). Positions, times and depths come out as they went in, and
a missing depth stays missing.

**The search finds every crossing** (src/search.stet). A crossing is a point that two segments
share, unless the later pass came there along the earlier one (`is_crossing` in src/geometry.stet).
The point where one segment of a pass leads to the next counts only as part of the first.
- No pair of segments that cross is missed, whatever cells they're in, and no pair is found twice.
- A pair is accepted for the table just when it really crosses (src/sheet.stet).
- Consecutive segments never cross.

**A crossing's position, times and depths are worked out right** (src/sheet.stet, src/compare.stet).
Each is the nearest thousandth to the exact value, with a tie going to the even one. So a depth lies
between the two readings, and at a recorded position it's the recorded one. It's missing just when
a reading that it needs is.

**A bias is the median** of the differences that were collected for its line (src/bias.stet). If
more than half of them are in some range, so is the bias, however wild the rest are.

**Corrections that pass the check are less than 0.001 from the best fit** to the links that were
collected for their network (src/fit.stet). Every fit is checked, and one that fails isn't used. It
isn't proved that any passes. Here the best fit is the one in which:
- each held line's correction is 0, or if no line is held, the corrections sum to zero, and
- each line that isn't held has corrected links that sum to zero.

Those are the usual equations for least squares. It isn't proved that they have a solution, or that
it makes the sum of the squares smallest.

**No table is written if reading the log fails** (src/main.stet). With `--corrected`, no table is
written until FILE has been checked and not taken for a survey log, and the corrected log is saved
after the tables.

**A new file takes FILE's place only if the last look at FILE found no log** (src/output.stet). That
look comes after the run has got its turn, and no other module changes a file. For a corrected log,
the last check of the named log also found no edit (src/corrected.stet).

**The search's list of what a repeated segment crosses has at most four entries for each repeat**
(src/twins.stet). The rest of its memory is only measured.

## What's checked at run time
- src/sheet.stet divides with floats, and checks each answer in integers. What's proved is that an
  answer that passes is right. The others are worked out again by src/compare.stet.
- src/solver.stet isn't proved. Its answers are only used once they pass src/fit.stet's check.
- When a file is read again for `--corrected`, it's checked for the rows that were leveled: byte by
  byte if it has up to 2 MB, and otherwise by a hash of each 2 MB.
- Overflow and indexes are checked where they aren't proved, apart from vector code that uses
  wrapping arithmetic. A failed check stops the program. It isn't proved that no check fails, or
  that the program ends.

## What's only tested
- **Reading the log** covers turning digits into numbers, recognizing a blank row or a change of
  line, adding every row to the track in its turn, and refusing a damaged row by its number. That
  includes refusing a last row with no newline.
- **Choosing the skipped lines** covers matching their names, marking their rows, leaving them out
  of the table of biases, and refusing a name that matches none or is held.
- **Counting a crossing once** is only tested where more than one pair of segments meets, at a
  recorded position or along a shared stretch. The proofs are about one pair at a time.
- **Printing the crossings** covers running every part of the search in order, and writing each pair
  that's accepted as one row, with the right names, numbers, empty fields and `difference`. It
  includes handing the rows that src/sheet.stet can't do to src/compare.stet, and starting promptly
  for a ship at its berth.
- **Listing the biases** covers collecting each line's differences, and writing the table.
- **Making the links and the networks** covers each pair's median, rejecting a wild link, giving the
  fit just one network's kept links and held lines, and the counts and residuals.
- **Using the fit** covers giving each line its own correction, printing it, and warning of each
  held line that has no kept link.
- **Writing the corrected log** covers changing only its depths, saving it whole or not at all, and
  noticing that the named log was edited.
- **Guarding the saved files** covers recognizing a survey log, and not saving the biases or the
  corrected log over one, over the crossings or over each other. It includes that turns keep runs
  apart, and that just pipes, devices and standard streams are written without a turn. Only the
  order of the steps is proved.
- **The summary's counts, the options and the exit codes** are only tested too.

Each fast part is compared with a plain version on generated input: reading and packing with a
track that takes one row at a time, the search with one that tries every pair, the table's rows
with exact integers, and the biases with sorting. The whole output is compared with a model in
exact fractions, and so are the corrections and the corrected log, with and without skipped lines.

## Finding your way in the code
src/main.stet takes a run through these steps.

1. **Reading.** Each core parses its own part of the log (src/log.stet). Rows that are laid out like
   an earlier one are checked and converted with vector instructions (src/shape.stet), and any other
   goes to the plain parser (src/rows.stet).
2. **Packing.** Up to 63 consecutive segments make a leg, which is packed without loss into about
   three bytes for each position (src/leg.stet). A skipped line makes no legs, so the later steps
   never see its track.
3. **Filing.** src/grid.stet files each segment under the cells that it passes through, a leg at a
   time, using a hashed directory and one packed array.
4. **Searching.** Only segments that share a cell are tested. In open water that means legs whose
   bounds overlap (src/plan.stet), and crowded cells are divided into quarters (src/crowd.stet).
   src/sieve.stet rules out most pairs, 64 at a time, and src/twins.stet tests one segment for
   all of its repeats.
5. **Printing.** src/search.stet works in the order of the table, so rows are printed as they're
   found. src/sheet.stet works them out 64 at a time, with products of 32-bit integers. It leaves
   touches to src/geometry.stet, and very large numbers to src/compare.stet.
6. **Leveling.** src/level.stet finds the networks. For each, src/solver.stet proposes corrections in
   floats, and src/fit.stet refines them until a check in integers shows that they're close enough.
7. **Saving.** src/corrected.stet makes the corrected log. src/output.stet saves both files, and has
   all of the checks on what they may replace.

A module's tests are beside it. Those of the whole command are in src/command, with a file for each
subject, and the scripts in test/ run the built program. `stet prove --thorough` checks the proofs,
and `stet test --thorough --scripts` runs all of the tests.
