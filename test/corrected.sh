#!/bin/sh
# Tests --corrected on real files, links and pipes.
set -eu
. "$(dirname "$0")/helpers.sh"

level='--max-gap 15s --level 1'

# It may not be the log, the biases or standard output, by any name, even if it doesn't exist yet.
cp "$project/examples/survey.csv" log
ln log hard
ln -s log soft
ln -s out to_out
ln -s new to_new
ln -s . here
for name in hard soft out to_out /dev/stdout new to_new here/new; do
  expect_exit 2 $level --biases new --corrected "$name" < log
  [ ! -s out ]
  [ ! -e new ]
done
expect_exit 2 $level --biases to_new --corrected new log
cmp log "$project/examples/survey.csv"

# A pipe can't be saved whole or not at all. And nothing is saved if a table was lost.
mkfifo pipe
expect_exit 3 $level --corrected pipe log
expect_exit 3 $level --biases new --corrected log/new log
expect_exit 3 $level --biases no/folder --corrected new log
[ ! -e new ]

# A large log is copied alike from a file, standard input and a pipe, and only its depths change.
cruises 6 2 > log
expect_exit 0 $level --biases biases --corrected from_file log
expect_exit 0 $level --corrected from_input < log
cat log | STET_CORES=1 expect_exit 0 $level --corrected from_pipe
cmp from_file from_input
cmp from_file from_pipe
awk -F, -v OFS=, 'NR == FNR { correction[$1] = $7; next }
FNR > 1 && $5 != "" && correction[$1] != "" { $5 = sprintf("%.3f", $5 + correction[$1]) }
{ print }' biases log | cmp - from_file
