// One row of a survey log, which is CSV with the columns in `header`.
import ./geometry { Point }
import ./milli { Milli }

const header = "line,time,x,y,depth"
const byte_order_mark = "\u{feff}"

// What was recorded at a position. There's no depth if the sounder had lost the bottom.
pub data Reading { time: Milli, depth: Milli? }

pub data NamedFix { line: [u8], point: Point, reading: Reading }

pub type Row = heading | gap | fix(NamedFix)

pub table Problem    | message: Str {
  field_count        | "expected five fields: line,time,x,y,depth"
  bad_name           | "a line's name must be UTF-8 text with no quotes or control characters"
  bad_time           | "time must be a number of seconds, with at most 12 digits before the point"
  bad_position       | "x and y must be whole numbers from -2147483648 to 2147483647"
  bad_depth          | "depth must be empty, or a number with at most 12 digits before the point"
  time_runs_backward | "time runs backward within a line"
  no_newline         | "the last row has no newline, so the log may be cut short"
}

// Returns the text's first row with its line ending, or none if the text has no newline.
pub inline fn first_whole(text: [u8]) -> [u8]? { text[..(try text.find('\n')) + 1] }

// Drops a row's LF or CR LF, or the CR of a row that was cut short just before its LF.
pub inline fn without_ending(row: [u8]) -> [u8] {
  text = row.strip_suffix("\n") else row
  text.strip_suffix("\r") else text
}

// Reads a row that has no line ending. Its name is left for `parse_name`, as most rows repeat it.
pub fn parse(text: [u8]) -> Row {
  row = without_marks(text)
  if row.is_empty() { return :gap }
  if row == header.bytes { return :heading }

  (line, some(after_line)) = row.cut(',') else fail Problem.field_count
  (time_field, some(after_time)) = after_line.cut(',') else fail Problem.field_count
  (x, some(after_x)) = after_time.cut(',') else fail Problem.field_count
  (y, some(depth_field)) = after_x.cut(',') else fail Problem.field_count
  if depth_field.has(',') { fail Problem.field_count }
  if is_missing(x) and is_missing(y) { return :gap }

  time = milli.parse(time_field) else fail Problem.bad_time
  point = Point { x: parse_coordinate(x), y: parse_coordinate(y) }
  depth = milli.parse(depth_field)
  if depth is none and not is_missing(depth_field) { fail Problem.bad_depth }
  :fix(NamedFix { line, point, reading: Reading { time, depth } })
}

// Logs may be joined, so any row may be the start of one, or of several if some have no rows.
pub fn without_marks(text: [u8]) -> [u8] {
  var row = text
  while row.strip_prefix(byte_order_mark) is some(rest) { row = rest }
  row
}

// A name that passes can be written to a CSV file or a terminal as it is.
pub fn parse_name(field: [u8]) -> Str {
  name = field.utf8() else fail Problem.bad_name
  if name.is_empty() or name.has('"') { fail Problem.bad_name }
  for symbol in name.chars {
    if symbol.is_unsafe_to_print() { fail Problem.bad_name }
  }

  name
}

fn parse_coordinate(field: [u8]) -> i32 {
  number = field.to_int() else fail Problem.bad_position
  i32.of(number) else fail Problem.bad_position
}

fn is_missing(field: [u8]) -> Bool { field.is_empty() or field.equals_no_case_ascii("nan") }
