// Works out and writes the rows of the table of crossings, 64 at a time and column by column.
//
// It multiplies 32-bit numbers, which vector instructions can. A row that needs larger ones, or has
// a long name, is left to `Crossing`, which is the plain version.
part proofs/sheet

import masks
import cpu/simd512
import ./bits { first_bits, set_bits }
import ./compare { Crossing, Numbers, is_depth, is_nearest }
import ./geometry { Fraction, Meeting, Point, Segment }
import ./leg { Steps }
import ./numerals { Numerals, RowIndex, row_count }
import ./tally { Gatherer, Tally }
import ./track { Pair, SegmentId, Track, exact_test_decides, leg_of, place_of }

const text_bytes = 1 << 18
const label_bytes = 32
const most_row_bytes = 7 * 16 + 2 * label_bytes

// Products of two numbers that are smaller than this, and sums of a few of those, fit in an Int.
const most_factor = 1 << 30

// A difference of two values that are smaller than this is still within `numerals.limit`.
const most_value = numerals.limit / 2

// A line's name and a comma, at the end of `bytes`. The size is 0 if they don't fit.
data Label { bytes: [u8; label_bytes], size: u8 }

pub type Names { texts: [Text], labels: List<Label>, has_long: Bool }

pub fn Names.new(texts: [Text]) -> Names {
  labels = texts.map(name => {
    var label = Label { bytes: [','; label_bytes], size: 0 }
    if name.size < label_bytes {
      label.bytes[label_bytes - 1 - name.size..label_bytes - 1].copy_from(name)
      label.size = u8(name.size + 1)
    }

    label
  })

  Names { texts, has_long: labels.any(label => label.size == 0), labels }
}

type Column = [Int; row_count]

// How far along its segment each row's crossing is. A whole is 0 if it's too large.
data Fractions {
  parts: [i32; row_count] = [0; row_count],
  wholes: [i32; row_count] = [0; row_count],
}

inline fn Fractions.set(edit self, row: RowIndex, at: Fraction) {
  (@parts[row], @wholes[row]) = if at.whole < most_factor {
    (i32(at.part), i32(at.whole))
  } else {
    (0, 0)
  }
}

inline fn segment_in(steps: Steps, row: RowIndex, opens: Bool) -> Segment {
  (x, y) = (steps.starts[leg.x][row], steps.starts[leg.y][row])
  Segment {
    from: Point { x: i32(x), y: i32(y) },
    to: Point { x: i32(x + steps.rises[leg.x][row]), y: i32(y + steps.rises[leg.y][row]) },
    opens,
  }
}

// Some rows of the table.
pub data Section { texts: List<List<u8>>, row_count: Int, tally: Tally }

pub type Sheet {
  size: RowCount = 0,
  earlier_ids: [SegmentId; row_count] = [0; row_count],
  later_ids: [SegmentId; row_count] = [0; row_count],
  earlier: Steps = Steps.new(),
  later: Steps = Steps.new(),
  on_earlier: Fractions = Fractions {},
  on_later: Fractions = Fractions {},
  values: [Column; 7] = [[0; row_count]; 7],
  fields: [Numerals; 7] = [Numerals.new(); 7],
  scratch: [u8; row_count * most_row_bytes] = [0; row_count * most_row_bytes],
  plain_row: List<u8> = [],
  texts: List<List<u8>> = [],
  written: Int = 0,
  gatherer: Gatherer = Gatherer.new(),
}

type RowCount = Int where 0 <= it <= row_count

// The table's numbers.
const east = 0
const north = 1
const time_1 = 2
const depth_1 = 3
const time_2 = 4
const depth_2 = 5
const difference = 6

pub fn Sheet.new() -> Sheet { Sheet {} }

// Adds a row for each of the earlier segments that the later one crosses.
pub inline fn Sheet.add(edit self, track: Track, names: Names, later: SegmentId, earliers: [Int]) {
  var rest = earliers
  while not rest.is_empty() {
    (first, count) = (@size, min(rest.size, row_count - @size))
    for n in 0..count {
      (@earlier_ids[first + n], @later_ids[first + n]) = (rest[n], later)
    }

    (@size, rest) = (first + count, rest[count..])
    if @size == row_count { @flush(track, names) }
  }
}

pub fn Sheet.finish(edit self, track: Track, names: Names) -> Section {
  if @size > 0 { @flush(track, names) }
  Section { texts: @texts.take(), row_count: @written, tally: @gatherer.finish() }
}

// Each mask has a bit for each row: those that cross, those whose numbers are too large for the
// sheet, and those that have no first or no second depth.
data Marks { crossing: u64, large: u64, lacks_first: u64, lacks_second: u64 }

// This mustn't be a simd function: the compiler then gives up on its vector code, because of the
// copies in `write_rows`.
fn Sheet.flush(edit self, track: Track, names: Names) {
  marks = @work_out(track)
  var crossing = marks.crossing, plain = marks.crossing & marks.large
  if names.has_long {
    for row in 0..@size {
      sizes = (names.labels[@earlier.lines[row]].size, names.labels[@later.lines[row]].size)
      if sizes.0 == 0 or sizes.1 == 0 { plain |= crossing & (u64(1) << row) }
    }
  }

  for field in 0..7 {
    @fields[field].set(@values[field], if field == difference { '\n' } else { ',' })
  }

  unmeasured = marks.lacks_first | marks.lacks_second
  for (field, lacking) in [
    (depth_1, marks.lacks_first),
    (depth_2, marks.lacks_second),
    (difference, unmeasured),
  ] {
    for row in set_bits(crossing & lacking) { @fields[field].blank(row) }
  }

  for row in set_bits(crossing & ~plain & ~unmeasured) {
    @gatherer.add(@earlier.lines[row], @later.lines[row], @values[difference][row])
  }

  @written += crossing.count_ones()
  for row in set_bits(plain) {
    @write_rows(names, crossing & first_bits(row))
    @write_plain_row(track, names, row)
    crossing &= ~first_bits(row + 1)
  }

  @write_rows(names, crossing)
  @size = 0
}

// Sets the values.
fn Sheet.work_out(edit self, track: Track) -> Marks {
  // Just the pairs that cross are marked, and any that isn't left to the plain version is right.
  claim every row in 0..row_count {
    if row >= @size { not has_bit(result.crossing, row) }
  }

  claim every row in 0..@size {
    if track.has_steps(@pair(row)) { has_bit(result.crossing, row) == track.crosses(@pair(row)) }
  }

  claim every row in 0..@size {
    if track.has_steps(@pair(row))
        and has_bit(result.crossing, row)
        and not has_bit(result.large, row) {
      @is_right(track, result, row)
    }
  }

  claim @size == old @size and @earlier_ids == old @earlier_ids and @later_ids == old @later_ids

  // Earlier segments are all over the track, so they're all asked for before any is read.
  for id in @earlier_ids[..@size] { track.prefetch_step(id) }
  track.look_up(@later_ids[..@size], true, edit @later)
  track.look_up(@earlier_ids[..@size], false, edit @earlier)

  crossing = @find_crossings(track)
  large = @interpolate()
  marks = Marks {
    crossing,
    large,
    lacks_first: lacking(@earlier, @on_earlier),
    lacks_second: lacking(@later, @on_later),
  }

  prove every row in 0..@size {
    if track.has_steps(@pair(row)) and has_bit(crossing, row) and not has_bit(large, row) {
      @is_right(track, marks, row)
    }
  } by {
    row_is_right(self, track, marks, row)
  }

  marks
}

spec fn Sheet.pair(self, row: RowIndex) -> Pair {
  Pair { earlier: @earlier_ids[row], later: @later_ids[row] }
}

spec fn Sheet.meeting(self, row: RowIndex) -> Meeting {
  Meeting { on_earlier: @on_earlier.at(row), on_later: @on_later.at(row) }
}

// The row has its pair's lines and numbers, and the difference of its depths.
spec fn Sheet.is_right(self, track: Track, marks: Marks, row: RowIndex) -> Bool {
  pair = @pair(row)
  numbers = Numbers {
    x: @values[east][row],
    y: @values[north][row],
    time_1: @values[time_1][row],
    depth_1: if has_bit(marks.lacks_first, row) { none } else { @values[depth_1][row] },
    time_2: @values[time_2][row],
    depth_2: if has_bit(marks.lacks_second, row) { none } else { @values[depth_2][row] },
  }

  numbers.are_right(track, pair, @meeting(row))
    and @values[difference][row] == @values[depth_2][row] - @values[depth_1][row]
    and @earlier.lines[row] == track.legs[leg_of(pair.earlier)].line
    and @later.lines[row] == track.legs[leg_of(pair.later)].line
    and every column in @values { -numerals.limit < column[row] < numerals.limit }
}

// Sets the fractions, and returns the rows that cross. Any that only touch, or miss, or are long,
// are left to the exact test.
simd fn Sheet.find_crossings(edit self, track: Track) -> u64 {
  proved require every row in 0..@size { @is_looked_up(track, row) }
  claim every row in 0..row_count {
    if row < @size {
      @is_decided(track, row, has_bit(result, row))
    } else {
      not has_bit(result, row)
    }
  }

  simd512.enable()
  var is_clear = [0; row_count]
  for n in 0..row_count {
    invariant every row in 0..min(n, @size) { is_clear[row] == 0 or @is_decided(track, row, true) }

    (ax, ay) = (@earlier.rises[leg.x][n], @earlier.rises[leg.y][n])
    (bx, by) = (@later.rises[leg.x][n], @later.rises[leg.y][n])
    between_x = @later.starts[leg.x][n] -% @earlier.starts[leg.x][n]
    between_y = @later.starts[leg.y][n] -% @earlier.starts[leg.y][n]
    (first, second, whole, is_inside) = clear_crossing(ax, ay, bx, by, between_x, between_y)
    (@on_earlier.parts[n], @on_earlier.wholes[n]) = (first, whole)
    (@on_later.parts[n], @on_later.wholes[n]) = (second, whole)
    is_clear[n] = if is_inside { 1 } else { 0 }
    proof if n < @size and is_inside { clear_row_crosses(self, track, n) }
  }

  clear = masks.bitmask_x64(n => is_clear[n] != 0) & first_bits(@size)
  unclear = first_bits(@size) & ~clear
  prove every row in 0..row_count {
    has_bit(unclear, row) == (row < @size and not has_bit(clear, row))
  }

  var crossing = clear
  for row in set_bits(unclear) {
    invariant _rest.mask == unclear and every n in 0..row_count {
      if has_bit(clear, n) or (n < @size and n < _rest.done) {
        @is_decided(track, n, has_bit(crossing, n))
      } else {
        not has_bit(crossing, n)
      }
    }

    if @exact_crossing(track, row) is some(at) {
      @on_earlier.set(row, at.on_earlier)
      @on_later.set(row, at.on_later)
      crossing |= u64(1) << row
    }
  }

  crossing
}

// Segments with headings a and b, the second starting at (x, y) from the first's start, meet at
// `first / whole` and `second / whole`. Returns those, and whether they surely cross there.
inline fn clear_crossing(
  ax: Int,
  ay: Int,
  bx: Int,
  by: Int,
  x: Int,
  y: Int,
) -> (i32, i32, i32, Bool) {
  claim if result.3 {
    meets_inside(ax, ay, bx, by, x, y, result.0, result.1, result.2)
  }

  turn = product(ax, by) -% product(ay, bx)
  first = signed(product(x, by) -% product(y, bx), turn)
  second = signed(product(x, ay) -% product(y, ax), turn)
  whole = signed(turn, turn)
  is_small =
    is_factor(ax) & is_factor(ay) & is_factor(bx) & is_factor(by) & is_factor(x) & is_factor(y)
  is_inside = (0 < first) & (first < whole) & (0 < second) & (second <= whole)
  (i32.wrap(first), i32.wrap(second), i32.wrap(whole), is_inside & is_small & (whole < most_factor))
}

inline fn is_factor(number: Int) -> Bool {
  claim result == (-most_factor <= number < most_factor)

  u64.wrap(number +% most_factor) < 2 * most_factor
}

inline fn product(a: Int, b: Int) -> Int {
  claim if -most_factor <= min(a, b) and max(a, b) <= most_factor {
    result == a * b and -(1 << 60) <= result <= 1 << 60
  }

  Int(i32.wrap(a)) * i32.wrap(b)
}

inline fn signed(number: Int, sign: Int) -> Int {
  if sign < 0 { 0 -% number } else { number }
}

fn Sheet.exact_crossing(self, track: Track, row: RowIndex) -> Meeting? {
  proved require @is_looked_up(track, row)
  claim if track.has_steps(@pair(row)) {
    if result is some(at) {
      track.crosses_at(@pair(row), at) and track.crosses(@pair(row))
    } else {
      not track.crosses(@pair(row))
    }
  }

  earlier = segment_in(@earlier, row, track.opens(@earlier_ids[row]))
  later = segment_in(@later, row, track.opens(@later_ids[row]))
  prove if track.has_steps(@pair(row)) {
    earlier == track.step(@earlier_ids[row]) and later == track.step(@later_ids[row])
  }

  proof exact_test_decides(track, @pair(row))
  proof geometry.onward_only_matters_at_the_end(earlier, track.next_point(@earlier_ids[row]), later)
  at = try geometry.crossing(earlier, none, later)
  if at.on_earlier.part < at.on_earlier.whole { return at }
  geometry.crossing(earlier, track.onward(@earlier_ids[row]), later)
}

// Sets the values, and returns the rows whose numbers are too large for that to be exact.
simd fn Sheet.interpolate(edit self) -> u64 {
  claim every row in 0..row_count { has_bit(result, row) or @is_interpolated(row) }

  simd512.enable()
  var is_large = [0; row_count]
  between(@later, leg.x, 1000, @on_later, edit @values[east], edit is_large)
  between(@later, leg.y, 1000, @on_later, edit @values[north], edit is_large)
  between(@later, leg.time, 1, @on_later, edit @values[time_2], edit is_large)
  between(@later, leg.depth, 1, @on_later, edit @values[depth_2], edit is_large)
  between(@earlier, leg.time, 1, @on_earlier, edit @values[time_1], edit is_large)
  between(@earlier, leg.depth, 1, @on_earlier, edit @values[depth_1], edit is_large)
  subtract(@values[depth_2], @values[depth_1], edit @values[difference])
  masks.bitmask_x64(n => is_large[n] != 0)
}

inline fn subtract(from: Column, taken: Column, edit left: Column) {
  claim every n in 0..row_count { left[n] == from[n] -% taken[n] }

  for n in 0..row_count { left[n] = from[n] -% taken[n] }
}

inline fn between(
  steps: Steps,
  column: leg.Column,
  scale: Int,
  at: Fractions,
  edit values: Column,
  edit is_large: Column,
) {
  claim every row in 0..row_count {
    is_large[row] != 0
      or ((old is_large)[row] == 0 and is_between(steps, column, scale, at, values, row))
  }

  for n in 0..row_count {
    invariant every row in 0..row_count {
      is_large[row] != 0
        or ((old is_large)[row] == 0
          and (row >= n or is_between(steps, column, scale, at, values, row)))
    }

    (start, rise) = (steps.starts[column][n] *% scale, steps.rises[column][n] *% scale)
    (value, is_exact) = nearest(start, rise, at.parts[n], at.wholes[n])
    values[n] = value
    is_large[n] = if is_exact { is_large[n] } else { 1 }
  }
}

// Returns the number that's nearest to `start + rise * part / whole`, and whether it surely is.
// Vectors can only divide floats, so those guess the quotient, and its remainder confirms it. A tie
// goes to the even number, so the quotient is measured from one.
inline fn nearest(start: Int, rise: Int, part: i32, whole: i32) -> (Int, Bool) {
  claim if result.1 {
    is_confirmed(result.0, start, rise, Fraction { part, whole })
  }

  odd = start & 1
  estimate = F64(i32.wrap(rise)).mul_add(F64(part), F64(i32.wrap(odd) *% whole)) / F64(whole)
  quotient = estimate.round_half_even().to_int_clamped(-most_factor, most_factor)
  remainder = product(rise, part) +% product(odd, whole) -% product(quotient, whole)
  is_right = 2 *% signed(remainder, remainder) +% (quotient & 1) <= whole
  value = start -% odd +% quotient
  prove if is_factor(rise) and 0 <= part <= whole < most_factor {
    remainder == rise * part + (odd - quotient) * whole and -(1 << 62) < remainder < 1 << 62
  }

  (value, is_right & (whole > 0) & is_factor(rise) & (-most_value < value) & (value < most_value))
}

// Returns the rows that have no depth. At a recorded position, only its own is needed.
simd fn lacking(steps: Steps, at: Fractions) -> u64 {
  claim every row in 0..row_count {
    has_bit(result, row) == lacks_depth(steps.missing[row], at.parts[row], at.wholes[row])
  }

  simd512.enable()
  masks.bitmask_x64(n => lacks_depth(steps.missing[n], at.parts[n], at.wholes[n]))
}

inline fn lacks_depth(missing: u8, part: i32, whole: i32) -> Bool {
  ((missing & 1 != 0) & (part < whole)) | ((missing & 2 != 0) & (part > 0))
}

// Rows are written from the last byte back, since fields and labels are aligned at their ends.
fn Sheet.write_rows(edit self, names: Names, rows: u64) {
  var at = @scratch.size, rest = rows
  while rest != 0 {
    row = rest.bit_width() - 1
    rest ^= u64(1) << row
    for field in [difference, depth_2, time_2] {
      at = @fields[field].write_before(row, edit @scratch, at)
    }

    at = names.labels[@later.lines[row]].write_before(edit @scratch, at)
    for field in [depth_1, time_1] { at = @fields[field].write_before(row, edit @scratch, at) }
    at = names.labels[@earlier.lines[row]].write_before(edit @scratch, at)
    for field in [north, east] { at = @fields[field].write_before(row, edit @scratch, at) }
  }

  add_text(edit @texts, @scratch[at..])
}

// The lists are all of one size and never grow, so that the allocator can use them again at once.
fn add_text(edit texts: List<List<u8>>, text: [u8]) {
  if text.is_empty() { return }
  if (texts.last()?.size else text_bytes) + text.size > text_bytes {
    var next = List<u8>()
    next.reserve_exact(text_bytes)
    texts.push(next)
  }

  texts[texts.size - 1].extend(text)
}

inline fn Label.write_before(self, edit out: [u8], end: Int) -> Int {
  out[end - label_bytes..end].copy_from(@bytes)
  end - @size
}

fn Sheet.write_plain_row(edit self, track: Track, names: Names, row: RowIndex) {
  pair = Pair { earlier: @earlier_ids[row], later: @later_ids[row] }
  crossing = Crossing.of(track, pair) else panic("the row's segments cross")
  @plain_row.clear()
  crossing.write(names.texts, edit @plain_row)
  add_text(edit @texts, @plain_row)
  if crossing.difference() is some(number) {
    @gatherer.add(crossing.first.line, crossing.second.line, number)
  }
}
