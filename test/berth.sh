#!/bin/sh
# A ship that jitters at its berth makes billions of crossings, and $PROGRAM prints them as it goes.
set -eu

# Takes a number of days, and awk's expressions for x and y at second t. The first thousand
# crossings usually take well under a second.
starts_promptly() {
  awk "BEGIN { for (t = 0; t < $1 * 86400; t++) printf \"Port,%d,%d,%d,10\\n\", t, $2, $3 }" > log
  count=$(timeout 10 "$PROGRAM" --max-gap 5s log 2> /dev/null | head -n 1000 | wc -l)
  [ "$count" = 1000 ] || { echo "$1 days at $2, $3: only $count rows in 10 s"; exit 1; }
}

starts_promptly 1 'rand() * 10' 'rand() * 10'

# So it is among any number of points, in a square, along a row, or close to one spot.
for side in 2 3 4 5 6 7 8 10 14 20 28 40; do
  starts_promptly 4 "rand() * $side" "rand() * $side"
done
for size in 3 10 30 50 100; do starts_promptly 4 "rand() * $size" 0; done
for reach in 1 2 4; do
  near="500 + (rand() + rand() + rand()) * $reach"
  starts_promptly 4 "$near" "$near"
done

# And if the points are far apart, or it flickers between two for a week before it jitters.
starts_promptly 4 'int(rand() * 6) * 100000' 'int(rand() * 6) * 100000'
starts_promptly 7 '(t < 590000 ? t % 2 : rand() * 10)' '(t < 590000 ? 0 : rand() * 10)'
