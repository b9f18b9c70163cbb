import ./geometry { Point }
import ./rows { Reading }

// Learns the first row's shape, and returns the fixes that it reads from the others.
fn read_after(first: Str, others: Str) -> List<(Point, Reading)>? {
  :fix(fix) = rows.parse(first) else panic("not a fix")
  var draft = Draft {}
  draft.push(fix.point, fix.reading)
  var shape = try Shape.learn("{first}\n", edit draft)
  count = shape.read_rows(others + " ".repeat(longest_row), 5, edit draft)
  List.filled_by(count, n => (draft.point(n + 1), draft.reading(n + 1)))
}

test "a row that differs only in its last digits is read by the shape" {
  expect read_after(
    "A7,1700000001,-52000011,609999986,12.00",
    "A7,1700000006,-00000001,612345678,99.07\n",
  ) == [(Point { x: -1, y: 612_345_678 }, Reading { time: 1_700_000_006_000, depth: 99_070 })]
  expect read_after("A,1,2,3,NaN", "A,2,3,4,NaN\n")
    == [(Point { x: 3, y: 4 }, Reading { time: 2000, depth: none })]
}

test "any other row is left for the plain parser, as is a gap or a step back in time" {
  row = each("A8,3,2,3,4", "A7,3,2,3,", "A7,3,2,3,45", "A7,3,x,3,4", "A7,9,2,3,4", "A7,2,2,3,4")
  expect read_after("A7,3,2,3,4", "{row}\nA7,3,2,3,4\n") == []
}

test "there's no shape if a number has to be rounded or could go out of range" {
  expect read_after(each("A,1.0005,2,3,4", "A,1,2100000000,3,4", "A,1,2,-2100000000,4"), "") is none
}
