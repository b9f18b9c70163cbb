#!/bin/sh
# Changes files while $PROGRAM is running.
set -eu

# This log's crossings fill a pipe, which holds a run open as a pager would.
awk 'BEGIN { for (t = 0; t < 500; t++) printf "A,%d,%d,%d,10\n", t, rand() * 999, rand() * 999
  print "B,0,0,500,11\nB,1,999,500,11" }' > survey

# Runs the program on a copy of the survey, and a command once it has begun to print. Takes the exit
# code that's expected, the command and the program's arguments.
meanwhile() {
  expected=$1
  command=$2
  shift 2
  rm -rf log out new
  cp survey log
  { "$PROGRAM" --max-gap 5s "$@" 2> err && echo 0 > code || echo $? > code; } |
    { read -r _; sh -c "$command"; cat > /dev/null; }
  [ "$(cat code)" = "$expected" ] ||
    { echo "$command: exit code $(cat code), not $expected: $(cat err)"; exit 1; }
}

# The biases aren't saved over a log that arrives, and then nor is the corrected log saved.
for options in '' '--level 2 --corrected new'; do
  meanwhile 3 'mv log out' --biases out $options log
  echo 'crossings: --biases would replace a survey log' | diff - err
  cmp survey out
  [ ! -e new ]
done
