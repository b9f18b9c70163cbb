# crossings

Finds where a research ship's tracks cross, compares the depths that it measured on each pass, and
gives each survey line's typical bias. Build it with `stet build`, which writes tmp/main.

    $ tmp/main --max-gap 15s examples/survey.csv
    x,y,line_1,time_1,depth_1,line_2,time_2,depth_2,difference
    100.000,100.000,East1,10.000,51.000,North1,306.667,51.400,0.400
    250.000,100.000,East1,25.000,52.500,North2,406.667,52.700,0.200
    250.000,200.000,East2,105.000,54.500,North2,403.333,54.700,0.200

    line,comparisons,bias
    East1,2,-0.300
    East2,1,-0.200
    North1,1,0.400
    North2,2,0.200
    13 positions, 8 segments, 1 gap, 3 crossings

The last line goes to standard error. North1 doesn't cross East2, which stopped recording for a
minute just there. To get the two tables as two files:

    $ tmp/main --max-gap 15s --biases tmp/biases.csv examples/survey.csv > tmp/crossings.csv

The exit code is 1 for a damaged log, 2 for a wrong option or an unreadable file, and 3 if output
was lost.

## The log
It's a file or standard input, in CSV without quotes. The header `line,time,x,y,depth` is optional.

| Column | What it holds |
|-|-|
| line | The survey line's name. Keep a line's rows together and in order of time. It may be resumed later. |
| time | Seconds from any origin |
| x, y | Whole numbers from -2147483648 to 2147483647 |
| depth | A number in any unit, or empty or `NaN` if there was no reading |

Times and depths have up to 12 digits before the point, and are rounded to three decimals.
Neighboring rows of one line are joined by a segment, unless they're more than `--max-gap` apart in
time. A blank row, or one whose x and y are both empty or `NaN`, also marks a gap.

## The results
- **Crossings.** Pass 1 is the one that comes first in the log. Times and depths are interpolated
  along each segment, and `difference` is `depth_2` minus `depth_1`. If a reading is missing, the
  crossing is still listed, with empty fields. A stretch that two passes share counts once.
- **Biases.** A bias is the median of how much deeper a line read than the other lines that it
  crossed, and `comparisons` says how many crossings that rests on.

## How it works
src/grid.stet files each segment under the cells that it passes through, using a hashed directory
and one packed array. src/search.stet tests the segments that share a cell, and divides crowded
cells into quarters. All geometry is in exact integers, and only the one cell that holds a crossing
reports it.

On four cores, ten million positions (430 MB, with 770,000 crossings) take 0.8 s and 490 MB of
memory. Each crossing takes about 16 bytes more, and a ship that wanders at its mooring makes many:
10,000 such positions make 11 million. Cells can't separate segments that are far longer than the
space between them, so 100,000 segments across the whole grid, one unit apart, take about a minute.

## What's proved
- No segment spans more time than `--max-gap`, runs backward in time, or joins two lines.
- When two segments are found to cross, it's at one point that lies on both.
- A segment never crosses the one that it carries on from.
- Dividing a cell puts each of its points in exactly one quarter.
- An interpolated value lies between the two readings, within half a thousandth of the exact value.
  At a recorded position the depth is the recorded one, and a missing depth is never made up.
- Of the differences that were gathered for a line, at least half are on each side of its bias or
  equal to it.
- No table is written until the whole log has been read and accepted.

## What's only tested
That every crossing is found, and found only once, is tested and not proved: the grid against a
search of every pair, and the whole output against a model in exact fractions. So are reading the
log, joining the rows that should be joined, honoring marked gaps, marking which segments carry on
from another, choosing the readings to interpolate, gathering each line's differences and writing
the tables. Overflow and indexes are checked at run time where they aren't proved.
