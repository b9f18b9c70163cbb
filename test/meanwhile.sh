#!/bin/sh
# Changes files while $PROGRAM is running.
set -eu

# This log's crossings fill a pipe, which holds a run open as a pager would.
awk 'BEGIN { for (t = 0; t < 500; t++) printf "A,%d,%d,%d,10\n", t, rand() * 999, rand() * 999
  print "B,0,0,500,11\nB,1,999,500,11" }' > survey

# Runs the program on a copy of the survey, and a command once it has begun to print. Takes the exit
# code that's expected, the command and the program's arguments.
meanwhile() {
  expected=$1
  command=$2
  shift 2
  rm -rf log out new
  cp survey log
  { "$PROGRAM" --max-gap 5s "$@" 2> err && echo 0 > code || echo $? > code; } |
    { read -r _; sh -c "$command"; cat > /dev/null; }
  [ "$(cat code)" = "$expected" ] ||
    { echo "$command: exit code $(cat code), not $expected: $(cat err)"; exit 1; }
}

# The biases aren't saved over a log that arrives, and then nor is the corrected log saved.
for options in '' '--level 2 --corrected new'; do
  meanwhile 3 'mv log out' --biases out $options log
  echo 'crossings: --biases would replace a survey log' | diff - err
  cmp survey out
  [ ! -e new ]
done

# A corrected log isn't saved if the log has been edited.
meanwhile 3 "sed -i 's/,11\$/,12/' log" --level 2 --corrected out log
[ ! -e out ]
meanwhile 3 "sed 's/,11\$/,12/' survey > log" --level 2 --corrected out log
[ ! -e out ]

# Whatever its size, and however it's changed, it has to start with the rows that were leveled.
refuses() {
  meanwhile 3 "$1" --level 2 --corrected out log
  echo "crossings: the corrected log wasn't saved: the log no longer starts with the rows that were leveled" |
    diff - err
  [ ! -e out ]
}

saves() {
  meanwhile 0 "$1" --level 2 --corrected out "${2:-log}"
  cmp expected out
}

cp survey short
for row_count in 0 300000; do
  { cat short; awk "BEGIN { for (t = 0; t < $row_count; t++) print \"C,\" t \",\" t \",-9,10\" }"; } > survey
  rm -f expected
  "$PROGRAM" --max-gap 5s --level 2 --corrected expected survey > /dev/null 2>&1
  for edit in '1s/10$/19/' '$s/1.$/19/' '1s/^/\n/' 400d '$d' '$s/$/0/' d; do
    refuses "sed -i '$edit' log"
    refuses "sed '$edit' survey > log"
  done
  refuses 'truncate -s -1 log'
  refuses 'rm log; mkdir log'
  refuses 'rm log; mkfifo log'

  saves 'printf Late,0,0 >> log'
  saves 'sed -i "\$a Late,0,0,0,1" log'
  saves 'cp survey log'
  saves 'rm log'
  saves 'mv log new'

  # A link's name counts as the log's.
  rm -f link
  ln -s log link
  meanwhile 3 "sed -i 400d log" --level 2 --corrected out link
  saves 'rm log' link

  # Standard input has no name, so it doesn't matter what takes its file's.
  cp survey input
  saves 'sed -i 400d input' - < input
  cat survey | saves 'sed -i 400d log' /dev/stdin
done

# Starts a run that saves a corrected copy of a log in out, or with -b its biases.
start() {
  { "$PROGRAM" --max-gap 5s --level 1 "$1" out "$2" > "$2.tables" 2> "$2.err" && echo 0 || echo $?; } \
    > "$2.code" &
}

# Checks that a run was refused, with the exit code for what it had printed.
was_refused() {
  grep -q 'would replace a survey log' "$1.err"
  if [ -s "$1.tables" ]; then [ "$(cat "$1.code")" = 3 ]; else [ "$(cat "$1.code")" = 2 ]; fi
}

for n in 1 2 3; do
  printf 'A,0,0,0,1\nA,1,2,2,1\nB,2,0,2,1.%d\nB,3,2,0,1\n' $n > log$n
  "$PROGRAM" --max-gap 5s --level 1 --corrected log$n.corrected log$n > /dev/null 2>&1
done

# Of two corrected logs that are saved at once, just one is. The biases never replace it.
for try in $(seq 40); do
  rm -f out
  [ $((try % 2)) = 0 ] || : > out
  start --corrected log1
  start -b log3
  start --corrected log2
  wait

  if [ "$(cat log1.code)" = 0 ]; then saved=log1 refused=log2; else saved=log2 refused=log1; fi
  [ "$(cat $refused.code)" != 0 ] || { echo "try $try: both runs exited with 0"; exit 1; }
  [ "$(cat $saved.code)" = 0 ]
  cmp $saved.corrected out
  was_refused $refused
  [ "$(cat log3.code)" = 0 ] || was_refused log3
done

# A run that's killed as it saves doesn't keep its turn.
awk 'BEGIN { for (t = 0; t < 2000000; t++) printf "A,%d,%d,0,10\n", t, t }' > long
rm err
"$PROGRAM" --max-gap 5s --level 1 --corrected new long > /dev/null 2> err &
until [ -e .new.* ] || [ -s err ]; do :; done
kill -KILL $! 2> /dev/null || true
wait
rm -f new
timeout 20 "$PROGRAM" --max-gap 5s --level 1 --corrected new log1 > /dev/null 2>&1
cmp log1.corrected new

# No part of a file has been left behind.
[ -z "$(ls -A | grep '^\.\(out\|new\)')" ]
