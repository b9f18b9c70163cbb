# What the scripts share. Each runs in an empty folder, with the built program's path in $PROGRAM.
project=$(dirname "$0")/..

# Runs the program, saves what it prints in the files out and err, and checks its exit code. Takes
# the code that's expected, and the program's arguments.
expect_exit() {
  expected=$1
  shift
  code=0
  "$PROGRAM" "$@" > out 2> err || code=$?
  [ "$code" = "$expected" ] || { echo "$*: exit code $code, not $expected: $(cat err)"; exit 1; }
}

# Prints a realistic log. Takes the number of cruises, and of survey lines in each.
cruises() { python3 "$project/bench/cruises.py" "$1" "$2"; }
