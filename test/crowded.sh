#!/bin/sh
# Checks that $PROGRAM divides its crowded cells.
set -eu

# A thousand huge segments make the cells so wide that two million tiny ones share two of them. This
# takes about a second if crowded cells are divided, and many minutes if they aren't.
awk 'BEGIN {
  for (i = 0; i < 2000000; i++) printf "Port,%d,%d,%d,10\n", i, i, i % 2 * 2 - 1
  for (i = 0; i <= 1000; i++) printf "Sea,%d,%d,%d,10\n", i, -1000000 * (i + 1), i % 2 * 2000000000
}' > crowded
timeout 60 "$PROGRAM" --max-gap 1s crowded > crossings 2> summary
echo '2,001,001 positions, 2,000,999 segments, 0 gaps, 0 crossings' | diff - summary
