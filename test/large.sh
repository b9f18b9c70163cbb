#!/bin/sh
# Runs a survey of over four million positions, whose whole answer is known, through $PROGRAM.
set -eu

# 200 lines run east and 200 north over a sloping bottom, each with its own bias. They cross at
# recorded positions and between them. Then the ship sails out of port 500 times, in tiny steps and
# close together, and once across all of those tracks.
awk 'function row(line, x, y, depth) { printf "%s,%d,%d,%d,%.3f\n", line, ++t, x, y, depth }
BEGIN {
  for (i = 0; i < 200; i++) for (j = -5000; j <= 5000; j++)
    row("E" i, j * 400, (i - 100) * 19900, 3000 + j * 0.4 + i % 5)
  for (i = 0; i < 200; i++) for (j = -5000; j <= 5000; j++)
    row("N" i, (i - 100) * 19900, j * 400, 3000 + (i - 100) * 19.9 + i % 3)
  for (i = 0; i < 500; i++) for (j = 0; j < 500; j++) row("P" i, 3000000 + 2 * j, i + j % 2, 10)
  for (j = -1; j <= 501; j++) row("Q", 3000001, j, 10.25)
}' > log

"$PROGRAM" --max-gap 1s --biases biases log > crossings 2> summary
echo '4,250,903 positions, 4,250,002 segments, 0 gaps, 40,500 crossings' | diff - summary

# Each pair of lines crosses once, and disagrees by the difference of their biases.
awk -F, 'NR > 1 {
  expected = $6 == "Q" ? 0.25 : substr($6, 2) % 3 - substr($3, 2) % 5
  if ($9 != expected || seen[$3 "," $6]++) { print "wrong: " $0; exit 1 }
}
END { if (NR != 40501) exit 1 }' crossings

# The median bias of the east lines is 2, and that of the north lines is 1.
awk 'BEGIN {
  print "line,comparisons,bias"
  for (i = 0; i < 200; i++) printf "E%d,200,%.3f\n", i, i % 5 - 1
  for (i = 0; i < 200; i++) printf "N%d,200,%.3f\n", i, i % 3 - 2
  for (i = 0; i < 500; i++) printf "P%d,1,-0.250\n", i
  print "Q,500,0.250"
}' | diff - biases

# Leveling takes each line's bias back off, and then every crossing agrees.
"$PROGRAM" --max-gap 1s --level 4 --hold E0,P0 --biases levels --corrected corrected log > /dev/null 2>&1
awk 'BEGIN {
  print "network,links,rejected,correction,residual"
  for (i = 0; i < 200; i++) printf "1,200,0,%.3f,0.000\n", 0 - i % 5
  for (i = 0; i < 200; i++) printf "1,200,0,%.3f,0.000\n", 0 - i % 3
  for (i = 0; i < 500; i++) print "2,1,0,0.000,0.000"
  print "2,500,0,-0.250,0.000"
}' > expected
cut -d, -f4- levels | diff expected -
[ "$("$PROGRAM" --max-gap 1s --biases biases corrected 2> summary | grep -c ',0.000$')" = 40500 ]
