#!/bin/sh
# Changes files while $PROGRAM is running.
set -eu
. "$(dirname "$0")/helpers.sh"

# Runs the program on a copy of a log, named log, and a command once it has begun to print. Takes
# the log, the exit code that's expected, the command and the program's arguments.
meanwhile() {
  rm -rf log out new
  cp "$1" log
  expected=$2
  command=$3
  shift 3
  { "$PROGRAM" --max-gap 15s "$@" 2> err && echo 0 > code || echo $? > code; } |
    { read -r _; sh -c "$command"; cat > /dev/null; }
  [ "$(cat code)" = "$expected" ] ||
    { echo "$command: exit code $(cat code), not $expected: $(cat err)"; exit 1; }
}

# Saves what a log's corrected copy should be, in LOG.corrected.
correct() { "$PROGRAM" --max-gap 15s --level 1 --corrected "$1.corrected" "$1" > /dev/null 2>&1; }

# These two take a log, a command, and the name to read the log by if that isn't log.
refuses() {
  meanwhile "$1" 3 "$2" --level 1 --corrected out "${3:-log}"
  echo "crossings: the corrected log wasn't saved: the log no longer starts with the rows that were leveled" |
    diff - err
  [ ! -e out ]
}

saves() {
  meanwhile "$1" 0 "$2" --level 1 --corrected out "${3:-log}"
  cmp "$1.corrected" out
}

# Each log's crossings fill a pipe, which holds a run open as a pager would. The short one is kept
# in memory, and the others are read again from their files.
awk 'BEGIN { for (t = 0; t < 500; t++) printf "A,%d,%d,%d,10\n", t, rand() * 999, rand() * 999
  print "B,0,0,500,11\nB,1,999,500,11" }' > short
{ cat short; awk 'BEGIN { for (t = 0; t < 300000; t++) printf "C,%d,%d,-9,10\n", t, t }'; } > long
cruises 6 2 > season
for survey in short long season; do correct $survey; done

# The biases aren't saved over a log that arrives, and then nor is the corrected log saved.
for options in '' '--level 1 --corrected new'; do
  meanwhile short 3 'mv log out' --biases out $options log
  echo 'crossings: --biases would replace a survey log' | diff - err
  cmp short out
  [ ! -e new ]
done

# Nor is the corrected log saved over one.
meanwhile season 3 'echo Other,0,0,0,1 > out' --level 1 --corrected out log
echo Other,0,0,0,1 | cmp - out

# A corrected log isn't saved if the log has been edited, but the log may grow.
refuses short "sed -i 's/,11\$/,12/' log"
refuses short "sed 's/,11\$/,12/' short > log"
refuses season 'printf D | dd of=log bs=1 seek=20 conv=notrunc 2> /dev/null'
saves season 'echo Late,0,0,0,1 >> log'

# Whatever its size, and however it's changed, it has to start with the rows that were leveled.
for survey in short long; do
  for edit in '1s/10$/19/' '$s/1.$/19/' '1s/^/\n/' 400d '$d' '$s/$/0/' d; do
    refuses $survey "sed -i '$edit' log"
    refuses $survey "sed '$edit' $survey > log"
  done
  refuses $survey 'truncate -s -1 log'
  refuses $survey 'rm log; mkdir log'
  refuses $survey 'rm log; mkfifo log'

  saves $survey 'printf Late,0,0 >> log'
  saves $survey 'sed -i "\$a Late,0,0,0,1" log'
  saves $survey "cp $survey log"
  saves $survey 'rm log'
  saves $survey 'mv log new'

  # A link's name counts as the log's.
  rm -f link
  ln -s log link
  refuses $survey 'sed -i 400d log' link
  saves $survey 'rm log' link

  # Standard input has no name, so it doesn't matter what takes its file's.
  cp $survey input
  saves $survey 'sed -i 400d input' - < input
  cat $survey | saves $survey 'sed -i 400d log' /dev/stdin
done

# No part of a file has been left behind.
[ -z "$(ls -A | grep '^\.\(out\|new\)')" ]
