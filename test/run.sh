#!/bin/sh
# Tests the output and exit codes of the built program, $PROGRAM. It runs in an empty folder.
set -eu

echo 'A,0,0,0,10' | "$PROGRAM" --max-gap 1s 2> summary
echo '1 position, 0 segments, 0 gaps, 0 crossings' | diff - summary
