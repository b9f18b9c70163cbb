// Works out and writes the rows of the table of crossings, 64 at a time and column by column.
//
// It computes in floats, which are exact for whole numbers below 2^53. A row whose numbers could
// pass that, or that has a long name, is left to `Crossing`, which is the plain version.
import masks
import cpu/simd512
import ./bits { first_bits, set_bits }
import ./compare { Crossing }
import ./geometry { Point, Segment }
import ./leg { Steps }
import ./numerals { Numerals, Row, row_count }
import ./search { Pair }
import ./tally { Gatherer, Tally }
import ./track { SegmentId, Track }

const text_bytes = 1 << 18
const label_bytes = 32
const most_row_bytes = 7 * 16 + 2 * label_bytes

// Products of two numbers below this, and their sums, are exact.
const most_factor = 33_554_432.0
const most_product = 1_125_899_906_842_624.0

// A line's name and a comma, at the end of `bytes`. The size is 0 if they don't fit.
data Label { bytes: [u8; label_bytes], size: u8 }

pub type Names { texts: [Text], labels: List<Label>, has_long: Bool }

pub fn Names.new(texts: [Text]) -> Names {
  labels = texts.map(name => {
    var label = Label { bytes: [','; label_bytes], size: 0 }
    if name.size < label_bytes {
      label.bytes[label_bytes - 1 - name.size..label_bytes - 1].copy_from(name)
      label.size = u8(name.size + 1)
    }

    label
  })

  Names { texts, has_long: labels.any(label => label.size == 0), labels }
}

type Column = [F64; row_count]

inline fn segment_in(steps: Steps, row: Row, opens: Bool) -> Segment {
  (x, y) = (steps.starts[leg.x][row], steps.starts[leg.y][row])
  Segment {
    from: Point { x: coordinate(x), y: coordinate(y) },
    to: Point {
      x: coordinate(x + steps.rises[leg.x][row]),
      y: coordinate(y + steps.rises[leg.y][row]),
    },
    opens,
  }
}

inline fn coordinate(number: F64) -> i32 { i32(number.to_int() else panic("it's on the grid")) }

// Some rows of the table.
pub data Section { texts: List<List<u8>>, row_count: Int, tally: Tally }

// A crossing is `on_earlier / wholes` of the way along the earlier segment.
pub type Sheet {
  size: RowCount = 0,
  earlier_ids: [SegmentId; row_count] = [0; row_count],
  later_ids: [SegmentId; row_count] = [0; row_count],
  earlier: Steps = Steps.new(),
  later: Steps = Steps.new(),
  wholes: Column = [0.0; row_count],
  on_earlier: Column = [0.0; row_count],
  on_later: Column = [0.0; row_count],
  values: [Column; 7] = [[0.0; row_count]; 7],
  fields: [Numerals; 7] = [Numerals.new(); 7],
  scratch: [u8; row_count * most_row_bytes] = [0; row_count * most_row_bytes],
  plain_row: List<u8> = [],
  texts: List<List<u8>> = [],
  written: Int = 0,
  gatherer: Gatherer = Gatherer.new(),
}

type RowCount = Int where 0 <= it <= row_count

// The table's numbers.
const east = 0
const north = 1
const time_1 = 2
const depth_1 = 3
const time_2 = 4
const depth_2 = 5
const difference = 6

pub fn Sheet.new() -> Sheet { Sheet {} }

// Adds a row for each of the earlier segments that the later one crosses.
pub inline fn Sheet.add(edit self, track: Track, names: Names, later: SegmentId, earliers: [Int]) {
  var rest = earliers
  while not rest.is_empty() {
    (first, count) = (@size, min(rest.size, row_count - @size))
    for n in 0..count {
      (@earlier_ids[first + n], @later_ids[first + n]) = (rest[n], later)
    }

    (@size, rest) = (first + count, rest[count..])
    if @size == row_count { @flush(track, names) }
  }
}

// Earlier segments are all over the track, so they're all asked for before any is read.
fn Sheet.look_up(edit self, track: Track) {
  for id in @earlier_ids[..@size] { track.prefetch_step(id) }
  track.look_up(@later_ids[..@size], true, edit @later)
  track.look_up(@earlier_ids[..@size], false, edit @earlier)
}

pub fn Sheet.finish(edit self, track: Track, names: Names) -> Section {
  if @size > 0 { @flush(track, names) }
  Section { texts: @texts.take(), row_count: @written, tally: @gatherer.finish() }
}

// Each mask here has a bit for each row. This mustn't be a simd function: the compiler then gives
// up on its vector code, because of the copies in `write_rows`.
fn Sheet.flush(edit self, track: Track, names: Names) {
  @look_up(track)
  var crossing = @find_crossings(track)
  var plain = crossing & @interpolate()
  if names.has_long {
    for row in 0..@size {
      sizes = (names.labels[@earlier.lines[row]].size, names.labels[@later.lines[row]].size)
      if sizes.0 == 0 or sizes.1 == 0 { plain |= crossing & (u64(1) << row) }
    }
  }

  for field in 0..7 {
    @fields[field].set(@values[field], if field == difference { '\n' } else { ',' })
  }

  unmeasured = @blank_missing_depths(crossing)
  for row in set_bits(crossing & ~plain & ~unmeasured) {
    number = @values[difference][row].to_int() else panic("it's within the limit")
    @gatherer.add(@earlier.lines[row], @later.lines[row], number)
  }

  @written += crossing.count_ones()
  for row in set_bits(plain) {
    @write_rows(names, crossing & first_bits(row))
    @write_plain_row(track, names, row)
    crossing &= ~first_bits(row + 1)
  }

  @write_rows(names, crossing)
  @size = 0
}

// Sets the fractions, and returns the rows that cross. Any that only touch, or miss, or are long,
// are left to the exact test.
simd fn Sheet.find_crossings(edit self, track: Track) -> u64 {
  simd512.enable()
  var is_clear = [0; row_count]
  for n in 0..row_count {
    (ax, ay) = (@earlier.rises[leg.x][n], @earlier.rises[leg.y][n])
    (bx, by) = (@later.rises[leg.x][n], @later.rises[leg.y][n])
    between_x = @later.starts[leg.x][n] - @earlier.starts[leg.x][n]
    between_y = @later.starts[leg.y][n] - @earlier.starts[leg.y][n]
    turn = ax * by - ay * bx
    sign = if turn < 0.0 { -1.0 } else { 1.0 }
    whole = turn.abs()
    (first, second) =
      (sign * (between_x * by - between_y * bx), sign * (between_x * ay - between_y * ax))
    (@wholes[n], @on_earlier[n], @on_later[n]) = (whole, first, second)

    size = ax.abs() + ay.abs() + bx.abs() + by.abs() + between_x.abs() + between_y.abs()
    is_inside = (0.0 < first) & (first < whole) & (0.0 < second) & (second <= whole)
    is_clear[n] = if is_inside & (size < most_factor) { 1 } else { 0 }
  }

  var crossing = masks.bitmask_x64(n => is_clear[n] != 0) & first_bits(@size)
  for row in set_bits(first_bits(@size) & ~crossing) {
    if @crosses_exactly(track, row) { crossing |= u64(1) << row }
  }

  crossing
}

fn Sheet.crosses_exactly(edit self, track: Track, row: Row) -> Bool {
  earlier = segment_in(@earlier, row, track.opens(@earlier_ids[row]))
  later = segment_in(@later, row, track.opens(@later_ids[row]))
  at = geometry.crossing(earlier, none, later) else return false

  // Where the earlier pass went next only matters at its end.
  if at.on_earlier.part == at.on_earlier.whole
      and geometry.crossing(earlier, track.onward(@earlier_ids[row]), later) is none {
    return false
  }

  // If both are on one line their fractions may have different wholes, so those are multiplied.
  (first, second) = (F64(at.on_earlier.whole), F64(at.on_later.whole))
  is_shared = at.on_earlier.whole == at.on_later.whole
  @wholes[row] = if is_shared { first } else { first * second }
  @on_earlier[row] = F64(at.on_earlier.part) * if is_shared { 1.0 } else { second }
  @on_later[row] = F64(at.on_later.part) * if is_shared { 1.0 } else { first }
  true
}

// Sets the values, and returns the rows whose numbers are too large for that to be exact.
simd fn Sheet.interpolate(edit self) -> u64 {
  simd512.enable()
  var is_large = [0; row_count]
  for (field, column, scale) in [
    (east, leg.x, 1000.0),
    (north, leg.y, 1000.0),
    (time_2, leg.time, 1.0),
    (depth_2, leg.depth, 1.0),
  ] {
    between(@later, column, scale, @on_later, @wholes, edit @values[field], edit is_large)
  }

  for (field, column) in [(time_1, leg.time), (depth_1, leg.depth)] {
    between(@earlier, column, 1.0, @on_earlier, @wholes, edit @values[field], edit is_large)
  }

  for n in 0..row_count {
    @values[difference][n] = @values[depth_2][n] - @values[depth_1][n]
  }

  masks.bitmask_x64(n => is_large[n] != 0)
}

// A quotient of numbers below 2^51 is a tie only if the exact one is. A tie goes to the even value,
// so the quotient is measured from an even number.
inline fn between(
  steps: Steps,
  column: Int,
  scale: F64,
  parts: Column,
  wholes: Column,
  edit values: Column,
  edit is_large: [Int; row_count],
) {
  for n in 0..row_count {
    (start, rise) = (steps.starts[column][n] * scale, steps.rises[column][n] * scale)
    even = 2.0 * (0.5 * start).floor()
    value =
      even + (rise.mul_add(parts[n], (start - even) * wholes[n]) / wholes[n]).round_half_even()
    values[n] = value
    is_exact =
      ((rise.abs() + 1.0) * wholes[n] < most_product) & (value.abs() < numerals.limit / 2.0)
    is_large[n] = if is_exact { is_large[n] } else { 1 }
  }
}

// Empties the fields that have no reading, and returns the rows that have no difference.
simd fn Sheet.blank_missing_depths(edit self, crossing: u64) -> u64 {
  simd512.enable()
  var unmeasured: u64 = 0
  for row in set_bits(
    crossing & masks.bitmask_x64(n => @earlier.missing[n] | @later.missing[n] != 0)
  ) {
    lacks_first = lacks_depth(@earlier.missing[row], @on_earlier[row], @wholes[row])
    lacks_second = lacks_depth(@later.missing[row], @on_later[row], @wholes[row])
    if lacks_first { @fields[depth_1].blank(row) }
    if lacks_second { @fields[depth_2].blank(row) }
    if lacks_first or lacks_second {
      @fields[difference].blank(row)
      unmeasured |= u64(1) << row
    }
  }

  unmeasured
}

// At a recorded position, only its own depth is needed.
fn lacks_depth(missing: u8, part: F64, whole: F64) -> Bool {
  (missing & 1 != 0 and part < whole) or (missing & 2 != 0 and part > 0.0)
}

// Rows are written from the last byte back, since fields and labels are aligned at their ends.
fn Sheet.write_rows(edit self, names: Names, rows: u64) {
  var at = @scratch.size, rest = rows
  while rest != 0 {
    row = rest.bit_width() - 1
    rest ^= u64(1) << row
    for field in [difference, depth_2, time_2] {
      at = @fields[field].write_before(row, edit @scratch, at)
    }

    at = names.labels[@later.lines[row]].write_before(edit @scratch, at)
    for field in [depth_1, time_1] { at = @fields[field].write_before(row, edit @scratch, at) }
    at = names.labels[@earlier.lines[row]].write_before(edit @scratch, at)
    for field in [north, east] { at = @fields[field].write_before(row, edit @scratch, at) }
  }

  add_text(edit @texts, @scratch[at..])
}

// The lists are all of one size and never grow, so that the allocator can use them again at once.
fn add_text(edit texts: List<List<u8>>, text: [u8]) {
  if text.is_empty() { return }
  if (texts.last()?.size else text_bytes) + text.size > text_bytes {
    var next = List<u8>()
    next.reserve_exact(text_bytes)
    texts.push(next)
  }

  texts[texts.size - 1].extend(text)
}

inline fn Label.write_before(self, edit out: [u8], end: Int) -> Int {
  out[end - label_bytes..end].copy_from(@bytes)
  end - @size
}

fn Sheet.write_plain_row(edit self, track: Track, names: Names, row: Row) {
  pair = Pair { earlier: @earlier_ids[row], later: @later_ids[row] }
  crossing = Crossing.of(track, pair) else panic("the row's segments cross")
  @plain_row.clear()
  crossing.write(names.texts, edit @plain_row)
  add_text(edit @texts, @plain_row)
  if crossing.difference() is some(number) {
    @gatherer.add(crossing.first.line, crossing.second.line, number)
  }
}
