// Works out and writes the rows of the table of crossings, 64 at a time and column by column.
//
// It multiplies 32-bit numbers, which vector instructions can. A row that needs larger ones, or has
// a long name, is left to `Crossing`, which is the plain version.
import masks
import cpu/simd512
import ./bits { first_bits, set_bits }
import ./compare { Crossing }
import ./geometry { Fraction, Point, Segment }
import ./leg { Steps }
import ./numerals { Numerals, Row, row_count }
import ./tally { Gatherer, Tally }
import ./track { Pair, SegmentId, Track }

const text_bytes = 1 << 18
const label_bytes = 32
const most_row_bytes = 7 * 16 + 2 * label_bytes

// Products of two numbers that are smaller than this, and sums of a few of those, fit in an Int.
const most_factor = 1 << 30

// A difference of two values that are smaller than this is still within `numerals.limit`.
const most_value = 5_000_000_000_000

// A line's name and a comma, at the end of `bytes`. The size is 0 if they don't fit.
data Label { bytes: [u8; label_bytes], size: u8 }

pub type Names { texts: [Text], labels: List<Label>, has_long: Bool }

pub fn Names.new(texts: [Text]) -> Names {
  labels = texts.map(name => {
    var label = Label { bytes: [','; label_bytes], size: 0 }
    if name.size < label_bytes {
      label.bytes[label_bytes - 1 - name.size..label_bytes - 1].copy_from(name)
      label.size = u8(name.size + 1)
    }

    label
  })

  Names { texts, has_long: labels.any(label => label.size == 0), labels }
}

type Column = [Int; row_count]

// How far along its segment each row's crossing is. A whole is 0 if it's too large.
data Fractions {
  parts: [i32; row_count] = [0; row_count],
  wholes: [i32; row_count] = [0; row_count],
}

inline fn Fractions.set(edit self, row: Row, at: Fraction) {
  (@parts[row], @wholes[row]) = if at.whole < most_factor {
    (i32(at.part), i32(at.whole))
  } else {
    (0, 0)
  }
}

inline fn segment_in(steps: Steps, row: Row, opens: Bool) -> Segment {
  (x, y) = (steps.starts[leg.x][row], steps.starts[leg.y][row])
  Segment {
    from: Point { x: i32(x), y: i32(y) },
    to: Point { x: i32(x + steps.rises[leg.x][row]), y: i32(y + steps.rises[leg.y][row]) },
    opens,
  }
}

// Some rows of the table.
pub data Section { texts: List<List<u8>>, row_count: Int, tally: Tally }

pub type Sheet {
  size: RowCount = 0,
  earlier_ids: [SegmentId; row_count] = [0; row_count],
  later_ids: [SegmentId; row_count] = [0; row_count],
  earlier: Steps = Steps.new(),
  later: Steps = Steps.new(),
  on_earlier: Fractions = Fractions {},
  on_later: Fractions = Fractions {},
  values: [Column; 7] = [[0; row_count]; 7],
  fields: [Numerals; 7] = [Numerals.new(); 7],
  scratch: [u8; row_count * most_row_bytes] = [0; row_count * most_row_bytes],
  plain_row: List<u8> = [],
  texts: List<List<u8>> = [],
  written: Int = 0,
  gatherer: Gatherer = Gatherer.new(),
}

type RowCount = Int where 0 <= it <= row_count

// The table's numbers.
const east = 0
const north = 1
const time_1 = 2
const depth_1 = 3
const time_2 = 4
const depth_2 = 5
const difference = 6

pub fn Sheet.new() -> Sheet { Sheet {} }

// Adds a row for each of the earlier segments that the later one crosses.
pub inline fn Sheet.add(edit self, track: Track, names: Names, later: SegmentId, earliers: [Int]) {
  var rest = earliers
  while not rest.is_empty() {
    (first, count) = (@size, min(rest.size, row_count - @size))
    for n in 0..count {
      (@earlier_ids[first + n], @later_ids[first + n]) = (rest[n], later)
    }

    (@size, rest) = (first + count, rest[count..])
    if @size == row_count { @flush(track, names) }
  }
}

// Earlier segments are all over the track, so they're all asked for before any is read.
fn Sheet.look_up(edit self, track: Track) {
  for id in @earlier_ids[..@size] { track.prefetch_step(id) }
  track.look_up(@later_ids[..@size], true, edit @later)
  track.look_up(@earlier_ids[..@size], false, edit @earlier)
}

pub fn Sheet.finish(edit self, track: Track, names: Names) -> Section {
  if @size > 0 { @flush(track, names) }
  Section { texts: @texts.take(), row_count: @written, tally: @gatherer.finish() }
}

// Each mask here has a bit for each row. This mustn't be a simd function: the compiler then gives
// up on its vector code, because of the copies in `write_rows`.
fn Sheet.flush(edit self, track: Track, names: Names) {
  @look_up(track)
  var crossing = @find_crossings(track)
  var plain = crossing & @interpolate()
  if names.has_long {
    for row in 0..@size {
      sizes = (names.labels[@earlier.lines[row]].size, names.labels[@later.lines[row]].size)
      if sizes.0 == 0 or sizes.1 == 0 { plain |= crossing & (u64(1) << row) }
    }
  }

  for field in 0..7 {
    @fields[field].set(@values[field], if field == difference { '\n' } else { ',' })
  }

  unmeasured = @blank_missing_depths(crossing)
  for row in set_bits(crossing & ~plain & ~unmeasured) {
    @gatherer.add(@earlier.lines[row], @later.lines[row], @values[difference][row])
  }

  @written += crossing.count_ones()
  for row in set_bits(plain) {
    @write_rows(names, crossing & first_bits(row))
    @write_plain_row(track, names, row)
    crossing &= ~first_bits(row + 1)
  }

  @write_rows(names, crossing)
  @size = 0
}

// Sets the fractions, and returns the rows that cross. Any that only touch, or miss, or are long,
// are left to the exact test.
simd fn Sheet.find_crossings(edit self, track: Track) -> u64 {
  simd512.enable()
  var is_clear = [0; row_count]
  for n in 0..row_count {
    (ax, ay) = (@earlier.rises[leg.x][n], @earlier.rises[leg.y][n])
    (bx, by) = (@later.rises[leg.x][n], @later.rises[leg.y][n])
    between_x = @later.starts[leg.x][n] -% @earlier.starts[leg.x][n]
    between_y = @later.starts[leg.y][n] -% @earlier.starts[leg.y][n]
    turn = product(ax, by) -% product(ay, bx)
    first = signed(product(between_x, by) -% product(between_y, bx), turn)
    second = signed(product(between_x, ay) -% product(between_y, ax), turn)
    whole = signed(turn, turn)
    (@on_earlier.parts[n], @on_earlier.wholes[n]) = (i32.wrap(first), i32.wrap(whole))
    (@on_later.parts[n], @on_later.wholes[n]) = (i32.wrap(second), i32.wrap(whole))

    is_small = is_factor(ax)
      & is_factor(ay)
      & is_factor(bx)
      & is_factor(by)
      & is_factor(between_x)
      & is_factor(between_y)
      & (whole < most_factor)
    is_inside = (0 < first) & (first < whole) & (0 < second) & (second <= whole)
    is_clear[n] = if is_inside & is_small { 1 } else { 0 }
  }

  var crossing = masks.bitmask_x64(n => is_clear[n] != 0) & first_bits(@size)
  for row in set_bits(first_bits(@size) & ~crossing) {
    if @crosses_exactly(track, row) { crossing |= u64(1) << row }
  }

  crossing
}

inline fn is_factor(number: Int) -> Bool { u64.wrap(number +% most_factor) < 2 * most_factor }

// It's right if both numbers are factors.
inline fn product(a: Int, b: Int) -> Int { Int(i32.wrap(a)) * i32.wrap(b) }

inline fn signed(number: Int, sign: Int) -> Int {
  if sign < 0 { 0 -% number } else { number }
}

fn Sheet.crosses_exactly(edit self, track: Track, row: Row) -> Bool {
  earlier = segment_in(@earlier, row, track.opens(@earlier_ids[row]))
  later = segment_in(@later, row, track.opens(@later_ids[row]))
  at = geometry.crossing(earlier, none, later) else return false

  // Where the earlier pass went next only matters at its end.
  if at.on_earlier.part == at.on_earlier.whole
      and geometry.crossing(earlier, track.onward(@earlier_ids[row]), later) is none {
    return false
  }

  @on_earlier.set(row, at.on_earlier)
  @on_later.set(row, at.on_later)
  true
}

// Sets the values, and returns the rows whose numbers are too large for that to be exact.
simd fn Sheet.interpolate(edit self) -> u64 {
  simd512.enable()
  var is_large = [0; row_count]
  for (field, column, scale) in [
    (east, leg.x, 1000),
    (north, leg.y, 1000),
    (time_2, leg.time, 1),
    (depth_2, leg.depth, 1),
  ] {
    between(@later, column, scale, @on_later, edit @values[field], edit is_large)
  }

  for (field, column) in [(time_1, leg.time), (depth_1, leg.depth)] {
    between(@earlier, column, 1, @on_earlier, edit @values[field], edit is_large)
  }

  for n in 0..row_count {
    @values[difference][n] = @values[depth_2][n] -% @values[depth_1][n]
  }

  masks.bitmask_x64(n => is_large[n] != 0)
}

inline fn between(
  steps: Steps,
  column: Int,
  scale: Int,
  at: Fractions,
  edit values: Column,
  edit is_large: Column,
) {
  for n in 0..row_count {
    (start, rise) = (steps.starts[column][n] *% scale, steps.rises[column][n] *% scale)
    (value, is_exact) = nearest(start, rise, at.parts[n], at.wholes[n])
    values[n] = value
    is_large[n] = if is_exact { is_large[n] } else { 1 }
  }
}

// Returns the number that's nearest to `start + rise * part / whole`, and whether it surely is.
// Vectors can only divide floats, so those guess the quotient, and its remainder confirms it. A tie
// goes to the even number, so the quotient is measured from one.
inline fn nearest(start: Int, rise: Int, part: i32, whole: i32) -> (Int, Bool) {
  odd = start & 1
  estimate = F64(i32.wrap(rise)).mul_add(F64(part), F64(i32.wrap(odd) *% whole)) / F64(whole)
  quotient = estimate.round_half_even().to_int_clamped(-most_factor, most_factor)
  remainder = product(rise, part) +% product(odd, whole) -% product(quotient, whole)
  is_nearest = 2 *% signed(remainder, remainder) +% (quotient & 1) <= whole
  value = start -% odd +% quotient
  (value, is_nearest & (whole > 0) & is_factor(rise) & (-most_value < value) & (value < most_value))
}

// Empties the fields that have no reading, and returns the rows that have no difference.
simd fn Sheet.blank_missing_depths(edit self, crossing: u64) -> u64 {
  simd512.enable()
  var unmeasured: u64 = 0
  for row in set_bits(
    crossing & masks.bitmask_x64(n => @earlier.missing[n] | @later.missing[n] != 0)
  ) {
    lacks_first =
      lacks_depth(@earlier.missing[row], @on_earlier.parts[row], @on_earlier.wholes[row])
    lacks_second = lacks_depth(@later.missing[row], @on_later.parts[row], @on_later.wholes[row])
    if lacks_first { @fields[depth_1].blank(row) }
    if lacks_second { @fields[depth_2].blank(row) }
    if lacks_first or lacks_second {
      @fields[difference].blank(row)
      unmeasured |= u64(1) << row
    }
  }

  unmeasured
}

// At a recorded position, only its own depth is needed.
fn lacks_depth(missing: u8, part: i32, whole: i32) -> Bool {
  (missing & 1 != 0 and part < whole) or (missing & 2 != 0 and part > 0)
}

// Rows are written from the last byte back, since fields and labels are aligned at their ends.
fn Sheet.write_rows(edit self, names: Names, rows: u64) {
  var at = @scratch.size, rest = rows
  while rest != 0 {
    row = rest.bit_width() - 1
    rest ^= u64(1) << row
    for field in [difference, depth_2, time_2] {
      at = @fields[field].write_before(row, edit @scratch, at)
    }

    at = names.labels[@later.lines[row]].write_before(edit @scratch, at)
    for field in [depth_1, time_1] { at = @fields[field].write_before(row, edit @scratch, at) }
    at = names.labels[@earlier.lines[row]].write_before(edit @scratch, at)
    for field in [north, east] { at = @fields[field].write_before(row, edit @scratch, at) }
  }

  add_text(edit @texts, @scratch[at..])
}

// The lists are all of one size and never grow, so that the allocator can use them again at once.
fn add_text(edit texts: List<List<u8>>, text: [u8]) {
  if text.is_empty() { return }
  if (texts.last()?.size else text_bytes) + text.size > text_bytes {
    var next = List<u8>()
    next.reserve_exact(text_bytes)
    texts.push(next)
  }

  texts[texts.size - 1].extend(text)
}

inline fn Label.write_before(self, edit out: [u8], end: Int) -> Int {
  out[end - label_bytes..end].copy_from(@bytes)
  end - @size
}

fn Sheet.write_plain_row(edit self, track: Track, names: Names, row: Row) {
  pair = Pair { earlier: @earlier_ids[row], later: @later_ids[row] }
  crossing = Crossing.of(track, pair) else panic("the row's segments cross")
  @plain_row.clear()
  crossing.write(names.texts, edit @plain_row)
  add_text(edit @texts, @plain_row)
  if crossing.difference() is some(number) {
    @gatherer.add(crossing.first.line, crossing.second.line, number)
  }
}
