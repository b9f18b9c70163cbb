#!/bin/sh
# A file is read in spans and a pipe in pieces, on any number of cores. All give the same tables.
set -eu
. "$(dirname "$0")/helpers.sh"

cruises 6 2 > log
"$PROGRAM" --max-gap 5s log > from_file 2>&1
[ "$(wc -l < from_file)" -gt 10000 ]

cat log | "$PROGRAM" --max-gap 5s 2>&1 | cmp - from_file
STET_CORES=1 "$PROGRAM" --max-gap 5s < log 2>&1 | cmp - from_file

# So does the log if it's saved in parts, each with a byte order mark, and they're joined again.
awk 'NR % 1000 == 1 { printf "\357\273\277" } { print }' log > joined
"$PROGRAM" --max-gap 5s joined 2>&1 | cmp - from_file

# A bad row deep in the file is named, and nothing is printed.
sed '300000s/,/;/' log > damaged
expect_exit 1 --max-gap 5s damaged
[ ! -s out ]
grep -q 'row 300000:' err
