#!/bin/sh
# Runs a season with a week at the berth in it through $PROGRAM, and skips all but the survey lines.
set -eu
. "$(dirname "$0")/helpers.sh"

# The week's positions would cross each other tens of billions of times.
cruises 4 6 > season
awk '/^C02B/ {
  while (t < 604800) printf "Berth,%d,%d,%d,12\n", t++, 52000000 + rand() * 200, 610000000 + rand() * 200
}
{ print }' season > log

skip=Berth
for cruise in C00 C01 C02 C03; do
  skip="$skip,${cruise}B,${cruise}C*,${cruise}S*,${cruise}T*,${cruise}R"
done

# No line of this log starts just where another ends, so a blank row can stand in for a skipped one.
survey_row='^C..[LX]'
sed "/$survey_row/!s/.*//" log > survey
"$PROGRAM" --max-gap 5s --level 5 --corrected corrected_survey survey > expected 2>&1
[ "$(wc -l < expected)" -gt 150 ]

run() { timeout 20 "$PROGRAM" --max-gap 5s --level 5 --skip "$skip" "$@" 2>&1; }
run log | cmp - expected
cat log | STET_CORES=1 run | cmp - expected
run --corrected corrected log | cmp - expected

# The survey's rows are corrected as they'd be alone, and the skipped ones stay as they are.
sed "/$survey_row/!s/.*//" corrected | cmp - corrected_survey
grep -v "$survey_row" log > skipped
grep -v "$survey_row" corrected | cmp - skipped
