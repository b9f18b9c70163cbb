#!/bin/sh
# Levels a large, awkward network with $PROGRAM, and checks each correction.
set -eu

# Of 4,000 lines, 2,000 cross in a grid, which has a million links, and the rest trail from it in a
# chain, where small errors add up. Their depths differ by up to 10^11.
awk 'function line(name, x1, y1, x2, y2) {
  depth = count++ * 7919 % 1009 * 100000000
  printf "%s,0,%d,%d,%.3f\n%s,1,%d,%d,%.3f\n", name, x1, y1, depth, name, x2, y2, depth
  printf "%.3f,0.000\n", 0 - depth > "expected"
}
BEGIN {
  for (i = 0; i < 1000; i++) line("E" i, -1001, -i, i ? 0 : 1, -i)
  for (i = 0; i < 1000; i++) line("N" i, -i - 1, -1000, -i - 1, 1)
  for (i = 0; i < 2000; i++) line("C" i, i + 1, i % 2, i + 2, 1 - i % 2)
}' > trailing
timeout 60 "$PROGRAM" --max-gap 1s --level 999999999999 --hold E0 --biases levels trailing > /dev/null 2>&1
sed 1d levels | cut -d, -f7- | diff expected -
