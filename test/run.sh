#!/bin/sh
# Tests the output and exit codes of the built program, $PROGRAM.
set -eu
. "$(dirname "$0")/helpers.sh"

# This is README.md's example.
cp "$project/examples/survey.csv" log
cat > crossings <<'END'
x,y,line_1,time_1,depth_1,line_2,time_2,depth_2,difference
100.000,100.000,East1,10.000,51.000,North1,306.667,51.400,0.400
250.000,100.000,East1,25.000,52.500,North2,406.667,52.700,0.200
250.000,200.000,East2,105.000,54.500,North2,403.333,54.700,0.200
END
cat > biases <<'END'
line,comparisons,bias
East1,2,-0.300
East2,1,-0.200
North1,1,0.400
North2,2,0.200
END

expect_exit 0 --max-gap 15s log
{ cat crossings; echo; cat biases; } | diff - out
echo '13 positions, 8 segments, 1 gap, 3 crossings' | diff - err

cat log | expect_exit 0 --max-gap 15s --biases saved
diff crossings out
diff biases saved

# This is its example of skipping.
expect_exit 0 --max-gap 15s --skip 'Port,Turn*' "$project/examples/season.csv"
diff - out <<'END'
x,y,line_1,time_1,depth_1,line_2,time_2,depth_2,difference
100.000,100.000,East1,105.000,51.000,North1,155.000,51.400,0.400

line,comparisons,bias
East1,1,-0.400
North1,1,0.400
END
echo '4 positions, 2 segments, 0 gaps, 1 crossing' | diff - err

# This is its example of leveling.
expect_exit 0 --max-gap 15s --level 1 --hold East1 --biases lines --corrected level log
diff crossings out
diff - lines <<'END'
line,comparisons,bias,network,links,rejected,correction,residual
East1,2,-0.300,1,2,0,0.000,0.000
East2,1,-0.200,1,1,0,0.000,0.000
North1,1,0.400,1,1,0,-0.400,0.000
North2,2,0.200,1,2,0,-0.200,0.000
END
expect_exit 0 --max-gap 15s --biases after level
diff - out <<'END'
x,y,line_1,time_1,depth_1,line_2,time_2,depth_2,difference
100.000,100.000,East1,10.000,51.000,North1,306.667,51.000,0.000
250.000,100.000,East1,25.000,52.500,North2,406.667,52.500,0.000
250.000,200.000,East2,105.000,54.500,North2,403.333,54.500,0.000
END

# The biases may be sent to the file that the crossings are going to, by any of its names.
ln -s out link
for name in out link /dev/stdout; do
  expect_exit 0 --max-gap 15s --biases "$name" log
  { cat crossings; echo; cat biases; } | diff - out
done

# They may be sent to standard error too.
ln -s /dev/stderr to_err
for name in /dev/stderr to_err; do
  expect_exit 0 --max-gap 15s --biases "$name" log
  sed '$d' err | diff biases -
done

expect_exit 2 --max-gap 15s --biases log < log
expect_exit 3 --max-gap 15s --biases log/ < log
cmp log "$project/examples/survey.csv"

echo 'North2,420,250' >> log
expect_exit 1 --max-gap 15s log
grep -q 'row 15' err
[ ! -s out ]

expect_exit 2 --max-gap 15s missing
expect_exit 2 log

# A missing log is what's reported, even if the file for the biases can't be looked at either.
ln -s loop loop
expect_exit 2 --max-gap 15s --biases loop missing
echo 'crossings: "missing": no such file or folder' | diff - err
