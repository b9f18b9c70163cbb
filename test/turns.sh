#!/bin/sh
# Runs of $PROGRAM that save the same file take turns.
set -eu

# Starts a run that saves a corrected copy of a log in out, or with -b its biases.
start() {
  { "$PROGRAM" --max-gap 5s --level 1 "$1" out "$2" > "$2.tables" 2> "$2.err" && echo 0 || echo $?; } \
    > "$2.code" &
}

# Checks that a run was refused, with the exit code for what it had printed.
was_refused() {
  grep -q 'would replace a survey log' "$1.err"
  if [ -s "$1.tables" ]; then [ "$(cat "$1.code")" = 3 ]; else [ "$(cat "$1.code")" = 2 ]; fi
}

for n in 1 2 3; do
  printf 'A,0,0,0,1\nA,1,2,2,1\nB,2,0,2,1.%d\nB,3,2,0,1\n' $n > log$n
  "$PROGRAM" --max-gap 5s --level 1 --corrected log$n.corrected log$n > /dev/null 2>&1
done

# Of two corrected logs that are saved at once, just one is. The biases never replace it.
for try in $(seq 40); do
  rm -f out
  [ $((try % 2)) = 0 ] || : > out
  start --corrected log1
  start -b log3
  start --corrected log2
  wait

  if [ "$(cat log1.code)" = 0 ]; then saved=log1 refused=log2; else saved=log2 refused=log1; fi
  [ "$(cat $refused.code)" != 0 ] || { echo "try $try: both runs exited with 0"; exit 1; }
  [ "$(cat $saved.code)" = 0 ]
  cmp $saved.corrected out
  was_refused $refused
  [ "$(cat log3.code)" = 0 ] || was_refused log3
done

# A run that's killed as it saves doesn't keep its turn.
awk 'BEGIN { for (t = 0; t < 2000000; t++) printf "A,%d,%d,0,10\n", t, t }' > long
"$PROGRAM" --max-gap 5s --level 1 --corrected new long > /dev/null 2> err &
until [ -e .new.* ] || [ -s err ]; do :; done
kill -KILL $! 2> /dev/null || true
wait
rm -f new
timeout 20 "$PROGRAM" --max-gap 5s --level 1 --corrected new log1 > /dev/null 2>&1
cmp log1.corrected new

# No part of a file has been left behind.
[ -z "$(ls -A | grep '^\.\(out\|new\)')" ]
