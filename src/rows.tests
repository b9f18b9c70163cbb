test "a fix has a line, a time, a position and a depth" {
  :fix(fix) = parse("Tie 7,12.5,-2147483648,2147483647,40.25") else panic("not a fix")
  expect fix.line == "Tie 7".bytes
  expect fix.point == Point { x: -2147483648, y: 2147483647 }
  expect fix.reading == Reading { time: 12_500, depth: 40_250 }
}

test "a depth may be missing" {
  expect parse(each("A,1,2,3,", "A,1,2,3,NaN")) is :fix(fix) and fix.reading.depth is none
}

test "a blank row, or one with no position, is a gap" {
  expect parse(each("", "A,1,,,40", "A,1,nan,NaN,", ",,,,")) is :gap
}

test "the header is known" { expect parse("line,time,x,y,depth") is :heading }

test "a damaged row is refused" {
  expect parse(each("A", "A,1,2,3", "A,1,2,3,4,", "A,1,,,4,5")) fails :field_count
  expect parse(each("A,,2,3,4", "A,noon,2,3,4", "line,x,y,time,depth")) fails :bad_time
  expect parse(each("A,1,,3,4", "A,1,2.5,3,4", "A,1,2,2147483648,4")) fails :bad_position
  expect parse(each("A,1,2,3,deep", "A,1,2,3,4 ")) fails :bad_depth
}

test "a row ends at its first LF, and just one CR before that is part of the ending" {
  expect first_whole("a\r\nb\n") == "a\r\n".bytes and first_whole("a\r") is none
  expect without_ending(each("a", "a\n", "a\r\n", "a\r")) == "a".bytes
  expect without_ending("a\r\r\n") == "a\r".bytes
}

test "a name has to be safe to print in CSV" {
  expect parse_name("Rån 2") == "Rån 2"
  expect parse_name(each("", "\"A\"", "A\rB", "\u{1b}[2J")) fails :bad_name
  expect parse_name([0xff]) fails :bad_name
}
