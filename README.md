# crossings

Finds where a research ship's tracks cross, compares the depths that it measured on each pass, and
gives each survey line's typical bias. Build it with `stet build`, which writes tmp/main.

    $ tmp/main --max-gap 15s examples/survey.csv
    x,y,line_1,time_1,depth_1,line_2,time_2,depth_2,difference
    100.000,100.000,East1,10.000,51.000,North1,306.667,51.400,0.400
    250.000,100.000,East1,25.000,52.500,North2,406.667,52.700,0.200
    250.000,200.000,East2,105.000,54.500,North2,403.333,54.700,0.200

    line,comparisons,bias
    East1,2,-0.300
    East2,1,-0.200
    North1,1,0.400
    North2,2,0.200
    13 positions, 8 segments, 1 gap, 3 crossings

The last line goes to standard error. North1 doesn't cross East2, which stopped recording for a
minute just there. To get the two tables as two files:

    $ tmp/main --max-gap 15s --biases tmp/biases.csv examples/survey.csv > tmp/crossings.csv

The exit code is 1 for a damaged log, 2 for a wrong option or an unreadable file, and 3 if output
was lost.

## The log
It's a file or standard input, in CSV without quotes. The header `line,time,x,y,depth` is optional.

| Column | What it holds |
|-|-|
| line | The survey line's name. Keep a line's rows together and in order of time. It may be resumed later. |
| time | Seconds from any origin |
| x, y | Whole numbers from -2147483648 to 2147483647 |
| depth | A number in any unit, or empty or `NaN` if there was no reading |

Times and depths have up to 12 digits before the point, and are rounded to three decimals.
Neighboring rows of one line are joined by a segment, unless they're more than `--max-gap` apart in
time. A blank row, or one whose x and y are both empty or `NaN`, also marks a gap.

## The results
- **Crossings.** Pass 1 is the one that comes first in the log. Times and depths are interpolated
  along each segment, and `difference` is `depth_2` minus `depth_1`. If a reading is missing, the
  crossing is still listed, with empty fields. A stretch that two passes share counts once.
- **Biases.** A bias is the median of how much deeper a line read than the other lines that it
  crossed, and `comparisons` says how many crossings that rests on.

## How it works
1. **Reading.** Each core parses its own part of the log. Rows that are laid out like an earlier one
   are checked and converted with vector instructions (src/shape.stet), and any other goes to the
   plain parser (src/rows.stet).
2. **Packing.** Up to 63 consecutive segments make a leg, which is packed without loss into about
   three bytes for each position (src/leg.stet).
3. **Filing.** src/grid.stet files each segment under the cells that it passes through, a leg at a
   time, using a hashed directory and one packed array.
4. **Searching.** Only segments that share a cell are tested. In open water that means legs whose
   bounds overlap (src/plan.stet), and crowded cells are divided into quarters (src/crowd.stet).
   src/sieve.stet rules out most pairs, 64 at a time.
5. **Printing.** src/search.stet works in the order of the table, so rows are printed as they're
   found. src/sheet.stet works them out 64 at a time, with products of 32-bit integers. It leaves
   touches to src/geometry.stet, and very large numbers to src/compare.stet.

On four cores, 20 million positions (890 MB, with 2.6 million crossings) take 0.13 s and 120 MB of
memory, or 0.16 s without AVX-512. `python3 bench/cruises.py > tmp/log` makes that log. Rows of
over 64 bytes, or with more than three decimals, are read several times more slowly.

Each crossing between two lines keeps 2 to 50 bytes for the biases: 2 in port, where the same lines
cross again and again. A ship that wanders at its mooring makes many crossings, and 10,000 such
positions make 11 million. Cells can't separate segments that are far longer than the space between
them, so 100,000 segments a billion units long and one apart take about half a minute.

## What's proved
These are claims about the code that runs, fast paths included. They start from the rows as they
were parsed, and end with the numbers before they're turned into text. The lemmas are in src/proofs.

**No gap is bridged** (src/track.stet, src/recorder.stet).
- Each segment of the track joins two neighboring rows of one line, with no marked gap between
  them, the second no earlier than the first and at most `--max-gap` later. That includes rows that
  are read with vector instructions, and the seam between two parts of the log.
- Each such move is in the track, once. A pass carries on over a stop, and never over a gap.

**Packing loses nothing** (src/leg.stet, src/path.stet, src/steps.stet). Each way of unpacking a leg
gives the positions, times and depths that were packed, and a missing depth stays missing.

**Every crossing is found, once.** `is_crossing` in src/geometry.stet says what a crossing is: a
point that two segments share, unless the later pass came there along the earlier one. A position
between two segments belongs to the first.
- The exact test finds each crossing, at its point, and nothing else. It never finds that a segment
  crosses the one that it carries on from.
- Each crossing belongs to just one of the search's tasks, and that task passes it on. So the cells,
  the directory, the packed array, dividing a crowd and the 16-bit sieve never lose a pair. The
  tasks and their pairs are in the table's order, with no pair twice (src/search.stet).
- Of the pairs on a sheet, just those that cross are marked as rows (src/sheet.stet).

**A row's numbers are right** (src/sheet.stet, src/compare.stet). Its position, times and depths are
the nearest thousandths to the exact values, with a tie going to the even one. So a depth lies
between the two readings, and at a recorded position it's the recorded one. There's a depth just if
the readings that it needs are there.

**A bias is the median** of the line's differences in the tallies, whether they're counted or sorted
(src/bias.stet). However wild fewer than half of them are, it lies within the range of the others.

**No table is written** until the whole log has been read and accepted (src/main.stet).

## What's checked at run time
- The sheet guesses each quotient with floats, and checks the guess by its remainder in integers.
  What's proved is that a guess that passes is right. A row that fails goes to src/compare.stet.
- Overflow and indexes are checked where they aren't proved, apart from vector code that uses
  wrapping arithmetic. A failed check stops the program. The claims are about calls that return,
  so it isn't proved that no check fails, or that the program ends.

## What's only tested
The proofs stop at these jobs:
- **Reading text.** That's cutting the log into parts and adding each in its turn, recognizing a
  blank row or a change of line, turning digits into numbers, and refusing a damaged row by its
  number. The vector parser's numbers are proved to be in range, but not to be those in the text.
- **The definition itself.** That `is_crossing` gives one crossing, and not two or none, at a
  recorded position or along a shared stretch is tested against a model.
- **From the search to the page.** That's running each task in its turn, copying its pairs onto the
  sheet, and writing each marked row once, as text, with its lines' names. A row's `difference` is
  only proved where the sheet works it out.
- **Tallying** each difference between two lines once, and writing the table of biases.
- **The summary's counts,** the options and the exit codes.

Each fast part is compared with a plain version on generated input: reading and packing with a
track that takes one row at a time, the search with one that tries every pair, the table's rows
with exact integers, and the biases with sorting. The whole output is compared with a model in
exact fractions.
