// A leg is a run of up to 64 fixes of one line, packed without loss into about three bytes each.
//
// Each column of a ship's log changes at a nearly steady rate. So a leg has a straight line for
// each column, and a fix keeps only how far above those lines it is, in as few bits as the leg
// needs. Any fix can be read without the others.
part path, steps

import masks
import cpu/simd512
import ./bits { Width, first_bits }
import ./geometry { Bounds, Point, Segment }
import ./milli { Milli }
import ./rows { Reading }
import ./sieve

pub const most_fixes = 64

// This many bytes have to follow the last leg, since it's read a vector at a time.
pub const slack = 64

// A fix's place in its leg.
pub type Place = Int where 0 <= it < most_fixes

// The columns of a fix.
pub const x = 0
pub const y = 1
pub const time = 2
pub const depth = 3

// A leg before it's packed. Fix n has its columns from `values[4 * n]` on, each as a multiple of
// that column's unit. If bit n of `missing` is set, it has no depth, and that column is a filler.
// There is room for one spare fix, since they are written two at a time.
pub data Draft {
  values: [Int; 4 * (most_fixes + 1)] = [0; 4 * (most_fixes + 1)],
  size: FixCount = 0,
  missing: u64 = 0,
  units: [u16; 4] = [1, 1, 1000, 1000],
}

type FixCount = Int where 0 <= it <= most_fixes

// A fix without its line, as claims see it. Its time and depth are in thousandths.
pub spec data Sample { x: Int, y: Int, time: Int, depth: Int? }

pub spec fn sample_of(point: Point, reading: Reading) -> Sample {
  Sample { x: point.x, y: point.y, time: reading.time, depth: reading.depth }
}

// A number of a column is in the range that a log allows.
pub spec fn fits(column: Int, number: Int) -> Bool {
  if column < time {
    -(1 << 31) <= number < 1 << 31
  } else {
    -1_000_000_000_000_000 < number < 1_000_000_000_000_000
  }
}

pub spec fn is_unit(column: Int, unit: Int) -> Bool {
  unit == 1 or (column >= time and (unit == 10 or unit == 100 or unit == 1000))
}

pub spec fn Draft.is_valid(self) -> Bool {
  (every c in 0..4 { is_unit(c, @units[c]) })
    and (every place in 0..@size {
      every c in 0..4 { fits(c, @number(place, c)) }
    })
    and (every place in @size..most_fixes { not has_bit(@missing, place) })
}

pub spec fn Draft.number(self, place: Place, column: Column) -> Int {
  @values[4 * place + column] * @units[column]
}

pub spec fn Draft.sample(self, place: Place) -> Sample {
  Sample {
    x: @number(place, x),
    y: @number(place, y),
    time: @number(place, time),
    depth: if has_bit(@missing, place) { none } else { @number(place, depth) },
  }
}

// It has the other's fixes from `first` on, at its start.
pub spec fn Draft.starts_with(self, other: Draft, first: Size) -> Bool {
  other.size - first <= @size
    and every place in 0..other.size - first { @sample(place) == other.sample(first + place) }
}

pub fn Draft.point(self, place: Place) -> Point {
  Point { x: i32(@values[4 * place + x]), y: i32(@values[4 * place + y]) }
}

pub fn Draft.reading(self, place: Place) -> Reading {
  Reading {
    time: @values[4 * place + time] * @units[time],
    depth: if is_set(@missing, place) { none } else { @values[4 * place + depth] * @units[depth] },
  }
}

pub fn Draft.push(edit self, point: Point, reading: Reading) {
  require @size < most_fixes
  proved require @is_valid()
  claim @is_valid() and @size == old @size + 1 and @starts_with(old self, 0)
  claim @sample(old @size) == sample_of(point, reading)

  at = 4 * @size
  @values[at + x] = point.x
  @values[at + y] = point.y
  @values[at + time] = @in_units(time, reading.time)
  @values[at + depth] = if reading.depth is some(measured) {
    @in_units(depth, measured)
  } else {
    @missing |= u64(1) << @size
    @filler()
  }

  @size += 1
}

// Repeating the last depth costs no bits.
pub fn Draft.filler(self) -> Int {
  if @size > 0 { @values[4 * (@size - 1) + depth] } else { 0 }
}

// Makes the column's unit small enough to divide the number, and returns the quotient.
pub inline fn Draft.in_units(edit self, column: Column, number: Int) -> Int {
  proved require @is_valid()
  claim @is_valid() and @is_rescaled(old self, column) and result * @units[column] == number

  while number % @units[column] != 0 {
    invariant is_unit(column, @units[column]) and @is_rescaled(old self, column)

    spec before = self
    @units[column] /= 10
    for place in 0..@size {
      invariant every i in 0..@values.size {
        @values[i] == before.values[i] * if i % 4 == column and i < 4 * place { 10 } else { 1 }
      }

      @values[4 * place + column] *= 10
    }
  }

  number / @units[column]
}

// It has the other's fixes, and only the column's unit may differ.
pub spec fn Draft.is_rescaled(self, other: Draft, column: Column) -> Bool {
  @size == other.size
    and @missing == other.missing
    and (every c in 0..4 { c == column or @units[c] == other.units[c] })
    and (every place in 0..@size {
      every c in 0..4 { @number(place, c) == other.number(place, c) }
    })
    and (every i in 4 * @size..@values.size { @values[i] == other.values[i] })
}

// Says whether the next fix is at the same point.
pub inline fn Draft.stands_still(self, place: Place) -> Bool {
  (@values[4 * place + x] == @values[4 * place + 4 + x])
    & (@values[4 * place + y] == @values[4 * place + 4 + y])
}

pub fn Draft.move_count(self) -> Int {
  var count = 0
  for place in 0..@size - 1 { count += Int(not @stands_still(place)) }
  count
}

pub fn Draft.drop_first(edit self, count: FixCount) {
  require count <= @size
  proved require @is_valid()
  claim @is_valid() and @size == old @size - count and @starts_with(old self, count)

  @size -= count
  @values.copy_items(4 * count, 0, 4 * @size)
  @missing = if @size == 0 { 0 } else { @missing >> count }
  prove every place in 0..most_fixes {
    has_bit(@missing, place) == (place < @size and has_bit(old @missing, place + count))
  }
}

inline fn is_set(mask: u64, place: Place) -> Bool { (mask >> place) & 1 != 0 }

// Fix n's column is `(base + n * slope + offset) * unit`. The offsets are in the track's bytes from
// `at` on, fix by fix. If any depth is missing, the draft's mask comes just before them.
//
// `slopes` and `formats` have 16 bits for each column, and a format is a unit and an offset's
// width. The base of x or y may lie outside the grid, so those sums are meant to wrap.
pub type Leg {
  x_base: i32,
  y_base: i32,
  time_base: Int,
  depth_base: Int,
  slopes: u64,
  formats: u64,
  at: Size,
  fix_width: u8,
  has_missing: Bool,
  pub readonly size: u8,
  pub readonly opens: Bool = false,
  pub readonly line: u32 = 0,
}

pub type Column = Int where 0 <= it < 4

inline fn slope_in(slopes: u64, column: Column) -> Int {
  Int.wrap(slopes <<% (48 - 16 * column)) >> 48
}

inline fn width_in(formats: u64, column: Column) -> Int { Int((formats >> (16 * column)) & 63) }

inline fn unit_in(formats: u64, column: Column) -> Int {
  Int((formats >> (16 * column + 6)) & 1023)
}

// Returns where a column's offset starts among a fix's bits.
inline fn start_in(formats: u64, column: Column) -> Int {
  sums = (formats & 0x003f_003f_003f_003f) *% 0x0001_0001_0001_0000
  Int((sums >> (16 * column)) & 255)
}

// Gives the leg its place in a track, where `shift` more bytes come before its own.
pub inline fn Leg.placed(self, shift: Size, line: u32, opens: Bool) -> Leg {
  Leg { ..self, at: @at + shift, line, opens }
}

// What the search needs to know of a leg without unpacking it. `courses` has a bit for each of
// east, north, west and south that every step gains, and a leg with any can't cross itself. If it
// holds a course from the leg that it carries on from, it can't cross that either.
pub data Outline { bounds: Bounds, courses: u8, is_short: Bool, holds_course: Bool = false }

// Adds the draft's offsets to the bytes. Values are below 2^50, so no sum of them really wraps.
pub simd fn pack(draft: Draft, edit bytes: List<u8>) -> (Leg, Outline) {
  require draft.size >= 2

  simd512.enable()

  // A row has two fixes. The last two start the ranges off, in case the size is odd.
  size = draft.size
  var slopes = [0; 8], line = [0; 8], climb = [0; 8]
  var low = [0; 8], high = [0; 8], below = [0; 8], above = [0; 8], least = [0; 8], most = [0; 8]
  (first_two, last_two) = (draft.values[..8], draft.values[4 * size - 8..4 * size])
  for k in 0..8 {
    slope = (F64(last_two[4 + k % 4] -% first_two[k % 4]) / F64(size - 1)).round_half_even()
    slopes[k] = (if slope.abs() < 32_768.0 { slope } else { 0.0 }).to_int_clamped(-32_767, 32_767)
  }

  for k in 0..8 {
    (line[k], climb[k]) = (if k < 4 { 0 } else { slopes[k] }, 2 *% slopes[k])
  }

  for k in 0..8 {
    offset = last_two[k] -% line[k] -% slopes[k] *% (size - 2)
    step = last_two[4 + k % 4] -% last_two[k % 4]
    (low[k], high[k], below[k], above[k], least[k], most[k]) =
      (last_two[k], last_two[k], offset, offset, step, step)
  }

  var trend = copy line
  for pair in 0..(size - 1) / 2 {
    for k in 0..8 {
      value = draft.values[8 * pair + k]
      (offset, step) = (value -% trend[k], draft.values[8 * pair + 4 + k] -% value)
      (low[k], high[k]) = (min(low[k], value), max(high[k], value))
      (below[k], above[k]) = (min(below[k], offset), max(above[k], offset))
      (least[k], most[k]) = (min(least[k], step), max(most[k], step))
      trend[k] = trend[k] +% climb[k]
    }
  }

  var bases = [0; 8], spreads = [0; 8]
  for k in 0..8 { bases[k] = min(below[k], below[k ^ 4]) }
  for k in 0..8 { spreads[k] = max(above[k], above[k ^ 4]) -% bases[k] }
  var ranges = [[0; 8]; 4]
  for k in 0..8 {
    (ranges[0][k], ranges[1][k]) = (min(low[k], low[k ^ 4]), max(high[k], high[k ^ 4]))
    (ranges[2][k], ranges[3][k]) = (min(least[k], least[k ^ 4]), max(most[k], most[k ^ 4]))
  }

  has_missing = draft.missing != 0
  if has_missing { bytes.put_le64(draft.missing) }
  leg = Leg.new(draft, bases, slopes, spreads, bytes.size)
  end = bytes.size + (size * leg.fix_width).ceil_div(8)
  bytes.grow_to(end + bits.slack, 0)
  for k in 0..8 { line[k] = line[k] +% bases[k] }
  leg.write_offsets(draft, line, climb, edit bytes)
  bytes.truncate(end)
  (leg, Outline.new(ranges))
}

// `spreads` has each column's largest offset.
fn Leg.new(draft: Draft, bases: [Int; 8], slopes: [Int; 8], spreads: [Int; 8], at: Size) -> Leg {
  var all_slopes: u64 = 0, formats: u64 = 0, fix_width = 0
  for c in 0..4 {
    width = u64.wrap(spreads[c]).bit_width()
    all_slopes |= u64(u16.wrap(slopes[c])) << (16 * c)
    formats |= ((u64(draft.units[c]) << 6) | u64(width)) <<% (16 * c)
    fix_width += width
  }

  Leg {
    x_base: i32.wrap(bases[x]),
    y_base: i32.wrap(bases[y]),
    time_base: bases[time],
    depth_base: bases[depth],
    slopes: all_slopes,
    formats,
    at,
    fix_width: u8(fix_width),
    has_missing: draft.missing != 0,
    size: u8(draft.size),
  }
}

// Takes the least and most of each column, and then of its steps.
fn Outline.new(ranges: [[Int; 8]; 4]) -> Outline {
  (low, high, least, most) = (ranges[0], ranges[1], ranges[2], ranges[3])
  var courses: u8 = 0, longest = 0
  for c in x..=y {
    courses |= (u8(Int(least[c] > 0)) << c) | (u8(Int(most[c] < 0)) << (c + 2))
    longest = max(longest, max(-least[c], most[c]))
  }

  bounds = Bounds { left: i32(low[x]), right: i32(high[x]), bottom: i32(low[y]), top: i32(high[y]) }
  Outline { bounds, courses, is_short: longest < sieve.short_extent }
}

// `line` has the first two fixes without their offsets, and `climb` leads on to the next two.
inline fn Leg.write_offsets(self, draft: Draft, line: [Int; 8], climb: [Int; 8], edit bytes: [u8]) {
  var writer = bits.Writer.new(@at)
  width = Int(@fix_width)
  if width > bits.widest {
    for place in 0..draft.size {
      for c in 0..4 {
        offset = draft.values[4 * place + c] - line[c] - place * slope_in(@slopes, c)
        writer.put(edit bytes, u64(offset), width_in(@formats, c))
      }
    }

    return
  }

  // Each fix fits in a word. Those past the draft's size get one too, which isn't used.
  var trend = copy line, shifts = [0; 8], words = [u64(0); most_fixes]
  for k in 0..8 { shifts[k] = start_in(@formats, k % 4) }
  for group in 0..8 {
    var fields = [u64(0); 32], halves = [u64(0); 16]
    for pair in 0..4 {
      for k in 0..8 {
        offset = draft.values[32 * group + 8 * pair + k] -% trend[k]
        fields[8 * pair + k] = u64.wrap(offset) <<% (shifts[k] & 63)
        trend[k] = trend[k] +% climb[k]
      }
    }

    for k in 0..16 { halves[k] = fields[2 * k] | fields[2 * k + 1] }
    for k in 0..8 { words[8 * group + k] = halves[2 * k] | halves[2 * k + 1] }
  }

  if 2 * width <= bits.widest and draft.size == most_fixes {
    for pair in 0..most_fixes / 2 {
      writer.put(edit bytes, words[2 * pair] | (words[2 * pair + 1] <<% width), 2 * width)
    }
  } else {
    for place in 0..draft.size { writer.put(edit bytes, words[place], width) }
  }
}

// Returns a fix's column, without the base.
inline fn Leg.above_base(self, bytes: [u8], place: Place, column: Column) -> Int {
  position = 8 * @at + place * @fix_width + start_in(@formats, column)
  place * slope_in(@slopes, column) + bits.get(bytes, position, width_in(@formats, column))
}

pub inline fn Leg.point(self, bytes: [u8], place: Place) -> Point {
  Point {
    x: @x_base +% i32.wrap(@above_base(bytes, place, x)),
    y: @y_base +% i32.wrap(@above_base(bytes, place, y)),
  }
}

// Returns a fix's x or y, or its time or depth in thousandths.
inline fn Leg.value(self, bytes: [u8], place: Place, column: Column) -> Int {
  if column == x { return @point(bytes, place).x }
  if column == y { return @point(bytes, place).y }
  base = if column == time { @time_base } else { @depth_base }
  (base + @above_base(bytes, place, column)) * unit_in(@formats, column)
}

// Returns a mask of the fixes that have no depth.
inline fn Leg.missing(self, bytes: [u8]) -> u64 {
  if @has_missing { bytes.load_le64(@at - 8) } else { 0 }
}

pub fn Leg.reading(self, bytes: [u8], place: Place) -> Reading {
  Reading {
    time: @value(bytes, place, time),
    depth: if is_set(@missing(bytes), place) { none } else { @value(bytes, place, depth) },
  }
}

pub inline fn Leg.prefetch_step(self, bytes: [u8], place: Place) {
  bytes.prefetch(@at + ((place * @fix_width) >> 3) + 4)
}
