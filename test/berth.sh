#!/bin/sh
# A ship that jitters at its berth makes billions of crossings, and $PROGRAM prints them as it goes.
set -eu

# Takes a number of days, and awk's expressions for x and y at second t. The first thousand
# crossings usually take well under a second.
starts_promptly() {
  awk "BEGIN { for (t = 0; t < $1 * 86400; t++) printf \"Port,%d,%d,%d,10\\n\", t, $2, $3 }" > log
  count=$(timeout 10 "$PROGRAM" --max-gap 5s log 2> /dev/null | head -n 1000 | wc -l)
  [ "$count" = 1000 ] || { echo "$1 days at $2, $3: only $count rows in 10 s"; exit 1; }
}

starts_promptly 1 'rand() * 10' 'rand() * 10'
