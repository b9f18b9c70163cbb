// A leg is a run of up to 64 fixes of one line, packed without loss into about three bytes each.
//
// Each column of a ship's log changes at a nearly steady rate. So a leg has a straight line for
// each column, and a fix keeps only how far above those lines it is, in as few bits as the leg
// needs. Any fix can be read without the others.
part path, steps, proofs/leg, proofs/steps

import masks
import cpu/simd512
import cursor/low_bits { bit_at, number_at, word_matches }
import ./bits { Width, first_bits, is_same_before }
import ./geometry { Bounds, Point, Segment }
import ./milli { Milli }
import ./rows { Reading }
import ./sieve

pub const most_fixes = 64

// This many bytes have to follow the last leg, since it's read a vector at a time.
pub const slack = 64

// A fix's place in its leg.
pub type Place = Int where 0 <= it < most_fixes

// The columns of a fix.
pub const x = 0
pub const y = 1
pub const time = 2
pub const depth = 3

// A leg before it's packed. Fix n has its columns from `values[4 * n]` on, each as a multiple of
// that column's unit. If bit n of `missing` is set, it has no depth, and that column is a filler.
// There is room for one spare fix, since they are written two at a time.
pub data Draft {
  values: [Int; 4 * (most_fixes + 1)] = [0; 4 * (most_fixes + 1)],
  size: FixCount = 0,
  missing: u64 = 0,
  units: [u16; 4] = [1, 1, 1000, 1000],
}

type FixCount = Int where 0 <= it <= most_fixes

// A fix without its line, as claims see it. Its time and depth are in thousandths.
pub spec data Sample { x: Int, y: Int, time: Int, depth: Int? }

pub spec fn sample_of(point: Point, reading: Reading) -> Sample {
  Sample { x: point.x, y: point.y, time: reading.time, depth: reading.depth }
}

// A number of a column is in the range that a log allows.
pub spec fn fits(column: Int, number: Int) -> Bool {
  if column < time {
    -(1 << 31) <= number < 1 << 31
  } else {
    -1_000_000_000_000_000 < number < 1_000_000_000_000_000
  }
}

pub spec fn is_unit(column: Int, unit: Int) -> Bool {
  unit == 1 or (column >= time and (unit == 10 or unit == 100 or unit == 1000))
}

pub spec fn Draft.is_valid(self) -> Bool {
  (every c in 0..4 { is_unit(c, @units[c]) })
    and (every place in 0..@size {
      every c in 0..4 { fits(c, @number(place, c)) }
    })
    and (every place in @size..most_fixes { not has_bit(@missing, place) })
}

pub spec fn Draft.number(self, place: Place, column: Column) -> Int {
  @values[4 * place + column] * @units[column]
}

pub spec fn Draft.sample(self, place: Place) -> Sample {
  Sample {
    x: @number(place, x),
    y: @number(place, y),
    time: @number(place, time),
    depth: if has_bit(@missing, place) { none } else { @number(place, depth) },
  }
}

// It has the other's fixes from `first` on, at its start.
pub spec fn Draft.starts_with(self, other: Draft, first: Size) -> Bool {
  other.size - first <= @size
    and every place in 0..other.size - first { @sample(place) == other.sample(first + place) }
}

pub fn Draft.point(self, place: Place) -> Point {
  Point { x: i32(@values[4 * place + x]), y: i32(@values[4 * place + y]) }
}

pub fn Draft.reading(self, place: Place) -> Reading {
  Reading {
    time: @values[4 * place + time] * @units[time],
    depth: if is_set(@missing, place) { none } else { @values[4 * place + depth] * @units[depth] },
  }
}

pub fn Draft.push(edit self, point: Point, reading: Reading) {
  require @size < most_fixes
  proved require @is_valid()
  claim @is_valid() and @size == old @size + 1 and @starts_with(old self, 0)
  claim @sample(old @size) == sample_of(point, reading)

  at = 4 * @size
  @values[at + x] = point.x
  @values[at + y] = point.y
  @values[at + time] = @in_units(time, reading.time)
  @values[at + depth] = if reading.depth is some(measured) {
    @in_units(depth, measured)
  } else {
    @missing |= u64(1) << @size
    @filler()
  }

  @size += 1
}

// Repeating the last depth costs no bits.
pub fn Draft.filler(self) -> Int {
  if @size > 0 { @values[4 * (@size - 1) + depth] } else { 0 }
}

// Makes the column's unit small enough to divide the number, and returns the quotient.
pub inline fn Draft.in_units(edit self, column: Column, number: Int) -> Int {
  proved require @is_valid()
  claim @is_valid() and @is_rescaled(old self, column) and result * @units[column] == number

  while number % @units[column] != 0 {
    spec before = self
    @units[column] /= 10
    for place in 0..@size {
      invariant every i in 0..@values.size {
        @values[i] == before.values[i] * if i % 4 == column and i < 4 * place { 10 } else { 1 }
      }

      @values[4 * place + column] *= 10
    }
  }

  number / @units[column]
}

// It has the other's fixes, and only the column's unit may differ.
pub spec fn Draft.is_rescaled(self, other: Draft, column: Column) -> Bool {
  @size == other.size
    and @missing == other.missing
    and (every c in 0..4 { c == column or @units[c] == other.units[c] })
    and (every place in 0..@size {
      every c in 0..4 { @number(place, c) == other.number(place, c) }
    })
    and (every i in 4 * @size..@values.size { @values[i] == other.values[i] })
}

// Says whether the next fix is at the same point.
pub inline fn Draft.stands_still(self, place: Place) -> Bool {
  (@values[4 * place + x] == @values[4 * place + 4 + x])
    & (@values[4 * place + y] == @values[4 * place + 4 + y])
}

pub fn Draft.move_count(self) -> Int {
  var count = 0
  for place in 0..@size - 1 { count += Int(not @stands_still(place)) }
  count
}

pub fn Draft.drop_first(edit self, count: FixCount) {
  require count <= @size
  proved require @is_valid()
  claim @is_valid() and @size == old @size - count and @starts_with(old self, count)

  @size -= count
  @values.copy_items(4 * count, 0, 4 * @size)
  @missing = if @size == 0 { 0 } else { @missing >> count }
  prove every place in 0..most_fixes {
    has_bit(@missing, place) == (place < @size and has_bit(old @missing, place + count))
  }
}

inline fn is_set(mask: u64, place: Place) -> Bool { (mask >> place) & 1 != 0 }

// Fix n's column is `(base + n * slope + offset) * unit`. The offsets are in the track's bytes from
// `at` on, fix by fix. If any depth is missing, the draft's mask comes just before them.
//
// `slopes` and `formats` have 16 bits for each column, and a format is a unit and an offset's
// width. The base of x or y may lie outside the grid, so those sums are meant to wrap.
pub type Leg {
  x_base: i32,
  y_base: i32,
  time_base: Int,
  depth_base: Int,
  slopes: u64,
  formats: u64,
  at: Size,
  fix_width: u8,
  has_missing: Bool,
  pub readonly size: u8,
  pub readonly opens: Bool = false,
  pub readonly line: u32 = 0,
  bases: ProofOnly<[Int; 4]>,                     // These don't wrap.
  pub readonly samples: ProofOnly<List<Sample>>,  // What was packed.
}
  claim 2 <= @size <= most_fixes and @samples.size == @size
  claim @x_base == i32.wrap(@bases[x]) and @y_base == i32.wrap(@bases[y])
  claim @time_base == @bases[time] and @depth_base == @bases[depth]
  claim @fix_width == start_in(@formats, 3) + width_in(@formats, 3)
  claim every c in 0..4 {
    width_in(@formats, c) <= 52
      and is_unit(c, unit_in(@formats, c))
      and -(1 << 51) < @bases[c] < 1 << 51
  }

// The step that starts at a place. Its ends are the same if the ship stood still.
pub spec fn Leg.step(self, place: Int) -> Segment {
  Segment {
    from: point_in(@samples, place),
    to: point_in(@samples, place + 1),
    opens: @opens and place == 0,
  }
}

// The first point that isn't this one, of those that the steps from `place` on lead to.
pub spec fn Leg.next_point(self, place: Int, point: Point) -> Point? {
  decreases max(@size - place, 0)

  if place + 1 >= @size { return none }
  if @step(place).to != point { @step(place).to } else { @next_point(place + 1, point) }
}

spec fn point_in(samples: [Sample], place: Int) -> Point {
  own = samples.get(place) else return Point { x: 0, y: 0 }
  Point { x: i32.wrap(own.x), y: i32.wrap(own.y) }
}

// The bytes hold the leg's samples.
pub spec fn Leg.is_in(self, bytes: [u8]) -> Bool {
  opaque
  8 * @at + @size * @fix_width <= 8 * bytes.size
    and (@at >= 8 or not @has_missing)
    and every place in 0..Int(@size) {
      @samples[place] == @stored_sample(bytes, place)
        and every c in 0..4 { fits(c, @stored(bytes, place, c)) }
    }
}

spec fn Leg.stored_sample(self, bytes: [u8], place: Int) -> Sample {
  is_missing = @has_missing and bit_at(bytes, 8 * @at - 64 + place) == 1
  Sample {
    x: @stored(bytes, place, x),
    y: @stored(bytes, place, y),
    time: @stored(bytes, place, time),
    depth: if is_missing { none } else { @stored(bytes, place, depth) },
  }
}

spec fn Leg.stored(self, bytes: [u8], place: Int, column: Column) -> Int {
  offset = number_at(bytes, @position(place, column), width_in(@formats, column))
  (@bases[column] + place * slope_in(@slopes, column) + offset) * unit_in(@formats, column)
}

spec fn Leg.position(self, place: Int, column: Column) -> Int {
  8 * @at + place * @fix_width + start_in(@formats, column)
}

pub type Column = Int where 0 <= it < 4

inline fn slope_in(slopes: u64, column: Column) -> Int {
  Int.wrap(slopes <<% (48 - 16 * column)) >> 48
}

inline fn width_in(formats: u64, column: Column) -> Int { Int((formats >> (16 * column)) & 63) }

inline fn unit_in(formats: u64, column: Column) -> Int {
  Int((formats >> (16 * column + 6)) & 1023)
}

// Returns where a column's offset starts among a fix's bits.
inline fn start_in(formats: u64, column: Column) -> Int {
  sums = (formats & 0x003f_003f_003f_003f) *% 0x0001_0001_0001_0000
  Int((sums >> (16 * column)) & 255)
}

// Gives the leg its place in a track, where `shift` more bytes come before its own.
pub inline fn Leg.placed(self, shift: Size, line: u32, opens: Bool) -> Leg {
  claim result.samples == @samples
    and result.size == @size
    and result.line == line
    and result.opens == opens
  claim result.is_moved(self, shift)

  Leg { ..self, at: @at + shift, line, opens }
}

pub spec fn Leg.is_moved(self, from: Leg, shift: Int) -> Bool {
  @at == from.at + shift
    and @samples == from.samples
    and @size == from.size
    and @bases == from.bases
    and @slopes == from.slopes
    and @formats == from.formats
    and @fix_width == from.fix_width
    and @has_missing == from.has_missing
}

// What the search needs to know of a leg without unpacking it. `courses` has a bit for each of
// east, north, west and south that every step gains, and a leg with any can't cross itself. If it
// holds a course from the leg that it carries on from, it can't cross that either.
pub data Outline { bounds: Bounds, courses: u8, is_short: Bool, holds_course: Bool = false }

pub spec fn Outline.is_true_of(self, samples: [Sample]) -> Bool {
  (every own in samples {
    @bounds.left <= own.x <= @bounds.right and @bounds.bottom <= own.y <= @bounds.top
  })
    and every n in 1..samples.size {
      @allows(samples[n].x - samples[n - 1].x, samples[n].y - samples[n - 1].y)
    }
}

pub spec fn Outline.allows(self, east: Int, north: Int) -> Bool {
  (not @is_short or max(max(east, -east), max(north, -north)) < sieve.short_extent)
    and (@courses & 1 == 0 or east > 0)
    and (@courses & 2 == 0 or north > 0)
    and (@courses & 4 == 0 or east < 0)
    and (@courses & 8 == 0 or north < 0)
    and @courses < 16
}

// Adds the draft's offsets to the bytes. Values are below 2^50, so no sum of them really wraps.
pub simd fn pack(draft: Draft, edit bytes: List<u8>) -> (Leg, Outline) {
  require draft.size >= 2
  proved require draft.is_valid()

  // Nothing is lost, and the legs that were packed before are left alone.
  claim result.0.size == draft.size
    and every place in 0..draft.size { result.0.samples[place] == draft.sample(place) }
  claim result.0.is_in(bytes) and (old bytes).is_prefix_of(bytes)
  claim result.1.is_true_of(result.0.samples)

  simd512.enable()

  // A row has two fixes.
  size = draft.size
  var slopes = [0; 8], line = [0; 8], climb = [0; 8]
  (first_two, last_two) = (draft.values[..8], draft.values[4 * size - 8..4 * size])
  for k in 0..8 {
    slope = (F64(last_two[4 + k % 4] -% first_two[k % 4]) / F64(size - 1)).round_half_even()
    slopes[k] = (if slope.abs() < 32_768.0 { slope } else { 0.0 }).to_int_clamped(-32_767, 32_767)
  }

  for k in 0..8 {
    (line[k], climb[k]) = (if k < 4 { 0 } else { slopes[k] }, 2 *% slopes[k])
  }

  ranges = Ranges.of(draft, slopes, line, climb).merged()
  prove every place in 0..size {
    every c in 0..4 { ranges.has(draft, slopes, place, c) }
  }

  has_missing = draft.missing != 0
  if has_missing { bytes.put_le64(draft.missing) }
  leg = Leg.new(draft, ranges, slopes, bytes.size)
  end = bytes.size + (size * leg.fix_width).ceil_div(8)
  bytes.grow_to(end + bits.slack, 0)
  for k in 0..8 { line[k] = line[k] +% ranges.below[k] }
  spec blank = bytes
  leg.write_offsets(draft, line, climb, edit bytes)
  proof bits.same_bits_are_same_bytes(bytes, blank, leg.at)
  spec written = bytes
  bytes.truncate(end)
  proof packed_leg_is_in(leg, draft, written, bytes)
  outline = Outline.new(ranges)
  prove every n in 0..size {
    ranges.has(draft, slopes, n, x) and ranges.has(draft, slopes, n, y)
  }

  prove every n in 0..size {
    ranges.low[x] <= leg.samples[n].x <= ranges.high[x]
      and ranges.low[y] <= leg.samples[n].y <= ranges.high[y]
  }

  prove every n in 1..size {
    ranges.has(draft, slopes, n - 1, x) and ranges.has(draft, slopes, n - 1, y)
  }

  prove every n in 1..size {
    outline.allows(leg.samples[n].x - leg.samples[n - 1].x, leg.samples[n].y - leg.samples[n - 1].y)
  }

  (leg, outline)
}

// The least and most of each lane's values, of their offsets from its slope, and of their steps.
data Ranges {
  low: [Int; 8] = [0; 8],
  high: [Int; 8] = [0; 8],
  below: [Int; 8] = [0; 8],
  above: [Int; 8] = [0; 8],
  least: [Int; 8] = [0; 8],
  most: [Int; 8] = [0; 8],
}

// The last two fixes start the ranges off, in case the size is odd.
inline fn Ranges.of(draft: Draft, slopes: [Int; 8], line: [Int; 8], climb: [Int; 8]) -> Ranges {
  proved require draft.is_valid(), draft.size >= 2, is_slope(slopes, line, climb)
  claim result.is_small()
  claim every place in 0..draft.size {
    every c in 0..4 {
      result.has(draft, slopes, place, c) or result.has(draft, slopes, place, c + 4)
    }
  }

  size = draft.size
  last_two = draft.values[4 * size - 8..4 * size]
  prove every place in 0..size {
    every c in 0..4 { is_small(draft.values[4 * place + c]) }
  }

  var ranges = Ranges {}
  for k in 0..8 {
    invariant ranges.is_small()
      and every j in 0..k { ranges.has(draft, slopes, size - 2 + j / 4, j) }

    prove last_two[k] == draft.values[4 * (size - 2 + k / 4) + k % 4] and is_small(last_two[k])
    offset = last_two[k] -% line[k] -% slopes[k] *% (size - 2)
    step = last_two[4 + k % 4] -% last_two[k % 4]
    (ranges.low[k], ranges.high[k]) = (last_two[k], last_two[k])
    (ranges.below[k], ranges.above[k]) = (offset, offset)
    (ranges.least[k], ranges.most[k]) = (step, step)
  }

  var trend = copy line
  for pair in 0..(size - 1) / 2 {
    invariant ranges.is_small() and every k in 0..8 { trend[k] == (2 * pair + k / 4) * slopes[k] }
    invariant every place in 0..size {
      every c in 0..4 {
        if place < 2 * pair or place >= size - 2 {
          ranges.has(draft, slopes, place, c) or ranges.has(draft, slopes, place, c + 4)
        }
      }
    }

    ranges.widen(draft, pair, trend)

    for k in 0..8 { trend[k] = trend[k] +% climb[k] }
  }

  ranges
}

inline fn Ranges.widen(edit self, draft: Draft, pair: Int, trend: [Int; 8]) {
  proved require 0 <= pair < 31,
    @is_small(),
    every i in 8 * pair..8 * pair + 12 { is_small(draft.values[i]) }
  proved require every k in 0..8 { -(1 << 22) < trend[k] < 1 << 22 }
  claim @is_small() and every k in 0..8 {
    @includes(k, old self, k) and @has_lane(k, draft, 8 * pair + k, trend[k], true)
  }

  for k in 0..8 {
    value = draft.values[8 * pair + k]
    (offset, step) = (value -% trend[k], draft.values[8 * pair + 4 + k] -% value)
    (@low[k], @high[k]) = (min(@low[k], value), max(@high[k], value))
    (@below[k], @above[k]) = (min(@below[k], offset), max(@above[k], offset))
    (@least[k], @most[k]) = (min(@least[k], step), max(@most[k], step))
  }
}

// Gives both of a column's lanes its whole range.
inline fn Ranges.merged(self) -> Ranges {
  proved require @is_small()
  claim result.is_small()
  claim every c in 0..4 {
    result.includes(c, self, c)
      and result.includes(c, self, c + 4)
      and result.below[c] == result.below[c + 4]
  }

  var both = Ranges {}
  for k in 0..8 {
    (both.low[k], both.high[k]) = (min(@low[k], @low[k ^ 4]), max(@high[k], @high[k ^ 4]))
    (both.below[k], both.above[k]) = (min(@below[k], @below[k ^ 4]), max(@above[k], @above[k ^ 4]))
    (both.least[k], both.most[k]) = (min(@least[k], @least[k ^ 4]), max(@most[k], @most[k ^ 4]))
  }

  both
}

fn Leg.new(draft: Draft, ranges: Ranges, slopes: [Int; 8], at: Size) -> Leg {
  proved require draft.is_valid(), draft.size >= 2, ranges.is_small()
  proved require every c in 0..4 { -32_768 < slopes[c] < 32_768 }
  claim result.at == at and result.is_of(draft)
  claim every c in 0..4 {
    result.bases[c] == ranges.below[c]
      and slope_in(result.slopes, c) == slopes[c]
      and ranges.above[c] - ranges.below[c] < 1 << width_in(result.formats, c)
  }

  bases = ranges.below
  var all_slopes: u64 = 0, formats: u64 = 0, fix_width = 0
  for c in 0..4 {
    invariant every later in c..4 {
      field_in(all_slopes, later) == 0 and field_in(formats, later) == 0
    }

    invariant fix_width
      == width_in(formats, 0) + width_in(formats, 1) + width_in(formats, 2) + width_in(formats, 3)
    invariant every done in 0..c {
      slope_in(all_slopes, done) == slopes[done]
        and unit_in(formats, done) == draft.units[done]
        and width_in(formats, done) <= 52
        and ranges.above[done] - bases[done] < 1 << width_in(formats, done)
    }

    width = u64.wrap(ranges.above[c] -% bases[c]).bit_width()
    proof slope_is_set(all_slopes, c, slopes[c])
    proof format_is_set(formats, c, draft.units[c], width)
    all_slopes |= u64(u16.wrap(slopes[c])) << (16 * c)
    formats |= ((u64(draft.units[c]) << 6) | u64(width)) <<% (16 * c)
    fix_width += width
  }

  Leg {
    x_base: i32.wrap(bases[x]),
    y_base: i32.wrap(bases[y]),
    time_base: bases[time],
    depth_base: bases[depth],
    slopes: all_slopes,
    formats,
    at,
    fix_width: u8(fix_width),
    has_missing: draft.missing != 0,
    size: u8(draft.size),
    bases: proof_only([bases[x], bases[y], bases[time], bases[depth]]),
    samples: proof_only(range_list(0, draft.size).map(place => draft.sample(place))),
  }
}

fn Outline.new(ranges: Ranges) -> Outline {
  claim result.bounds.left == ranges.low[x] and result.bounds.right == ranges.high[x]
  claim result.bounds.bottom == ranges.low[y] and result.bounds.top == ranges.high[y]
  claim every east in ranges.least[x]..=ranges.most[x] {
    every north in ranges.least[y]..=ranges.most[y] { result.allows(east, north) }
  }

  Ranges { low, high, least, most, .. } = ranges
  var courses: u8 = 0, longest = 0
  for c in x..=y {
    courses |= (u8(Int(least[c] > 0)) << c) | (u8(Int(most[c] < 0)) << (c + 2))
    longest = max(longest, max(-least[c], most[c]))
  }

  bounds = Bounds { left: i32(low[x]), right: i32(high[x]), bottom: i32(low[y]), top: i32(high[y]) }
  Outline { bounds, courses, is_short: longest < sieve.short_extent }
}

// `line` has the first two fixes without their offsets, and `climb` leads on to the next two.
inline fn Leg.write_offsets(self, draft: Draft, line: [Int; 8], climb: [Int; 8], edit bytes: [u8]) {
  proved require @has_room_for(draft), @is_trend(line, climb)
  claim @is_written(bytes, draft, 4 * draft.size, @position(draft.size, 0))
  claim is_same_before(bytes, old bytes, 8 * @at)

  var writer = bits.Writer.new(@at)
  width = Int(@fix_width)
  proof starts_add_up(@formats)
  if width > bits.widest {
    for place in 0..draft.size {
      invariant @has_written(writer, bytes, old bytes, draft, 4 * place, @position(place, 0))

      for c in 0..4 {
        invariant @has_written(
          writer,
          bytes,
          old bytes,
          draft,
          4 * place + c,
          if c < 4 { @position(place, c) } else { @position(place + 1, 0) },
        )

        offset = draft.values[4 * place + c] - line[c] - place * slope_in(@slopes, c)
        prove offset == @offset_for(draft, place, c)
        writer.put(edit bytes, u64(offset), width_in(@formats, c))
      }
    }

    return
  }

  words = @words(draft, line, climb)
  if 2 * width <= bits.widest and draft.size == most_fixes {
    for pair in 0..most_fixes / 2 {
      invariant @has_written(writer, bytes, old bytes, draft, 8 * pair, @position(2 * pair, 0))

      proof word_has_room(self, draft, 2 * pair)
      proof word_has_room(self, draft, 2 * pair + 1)
      proof bits.joined_words(words[2 * pair], words[2 * pair + 1], width, width)
      spec before = bytes
      writer.put(edit bytes, words[2 * pair] | (words[2 * pair + 1] <<% width), 2 * width)
      proof word_is_written(self, before, bytes, draft, 2 * pair)
      proof word_is_written(self, bytes, bytes, draft, 2 * pair + 1)
    }
  } else {
    for place in 0..draft.size {
      invariant @has_written(writer, bytes, old bytes, draft, 4 * place, @position(place, 0))

      proof word_has_room(self, draft, place)
      spec before = bytes
      writer.put(edit bytes, words[place], width)
      proof word_is_written(self, before, bytes, draft, place)
    }
  }
}

// Returns each fix's offsets in one word. Those past the draft's size get one too, which isn't
// used.
inline fn Leg.words(self, draft: Draft, line: [Int; 8], climb: [Int; 8]) -> [u64; most_fixes] {
  proved require @has_room_for(draft), @is_trend(line, climb), @fix_width <= bits.widest
  claim every place in 0..draft.size { result[place] == @word_for(draft, place) }

  var trend = copy line, shifts = [0; 8], words = [u64(0); most_fixes]
  for k in 0..8 { shifts[k] = start_in(@formats, k % 4) }
  for group in 0..8 {
    var fields = [u64(0); 32], halves = [u64(0); 16]
    for pair in 0..4 {
      invariant every k in 0..8 { trend[k] == line[k] + (4 * group + pair) * climb[k] }
      invariant every i in 0..8 * pair {
        if 8 * group + i / 4 < draft.size {
          fields[i] == @field_for(draft, 8 * group + i / 4, i % 4)
        }
      }

      spec (earlier, start) = (fields, trend)
      for k in 0..8 {
        invariant every j in 0..8 {
          trend[j] == start[j] + if j < k { climb[j] } else { 0 }
        }

        invariant every i in 0..8 * pair + k {
          if 8 * group + i / 4 < draft.size {
            fields[i] == @field_for(draft, 8 * group + i / 4, i % 4)
          }
        }

        offset = draft.values[32 * group + 8 * pair + k] -% trend[k]
        spec place = 8 * group + 2 * pair + k / 4
        prove trend[k] == @bases[k % 4] + place * slope_in(@slopes, k % 4)
        fields[8 * pair + k] = u64.wrap(offset) <<% (shifts[k] & 63)
        trend[k] = trend[k] +% climb[k]
      }
    }

    for k in 0..16 { halves[k] = fields[2 * k] | fields[2 * k + 1] }
    for k in 0..8 {
      invariant every place in 0..min(8 * group + k, draft.size) {
        words[place] == @word_for(draft, place)
      }

      words[8 * group + k] = halves[2 * k] | halves[2 * k + 1]
    }
  }

  words
}

// Returns a fix's column, without the base.
inline fn Leg.above_base(self, bytes: [u8], place: Place, column: Column) -> Int {
  claim @stored(bytes, place, column) == (@bases[column] + result) * unit_in(@formats, column)

  position = 8 * @at + place * @fix_width + start_in(@formats, column)
  place * slope_in(@slopes, column) + bits.get(bytes, position, width_in(@formats, column))
}

pub inline fn Leg.point(self, bytes: [u8], place: Place) -> Point {
  claim if @is_in(bytes) and place < @size {
    result.x == @samples[place].x and result.y == @samples[place].y
  }

  proof sample_is_stored(self, bytes, place)
  Point {
    x: @x_base +% i32.wrap(@above_base(bytes, place, x)),
    y: @y_base +% i32.wrap(@above_base(bytes, place, y)),
  }
}

// Returns a fix's x or y, or its time or depth in thousandths.
inline fn Leg.value(self, bytes: [u8], place: Place, column: Column) -> Int {
  claim if @is_in(bytes) and place < @size { result == @stored(bytes, place, column) }

  if column == x { return @point(bytes, place).x }
  if column == y { return @point(bytes, place).y }
  base = if column == time { @time_base } else { @depth_base }
  (base + @above_base(bytes, place, column)) * unit_in(@formats, column)
}

// Returns a mask of the fixes that have no depth.
inline fn Leg.missing(self, bytes: [u8]) -> u64 {
  claim if @is_in(bytes) {
    every place in 0..Int(@size) { has_bit(result, place) == (@samples[place].depth is none) }
  }

  proof unfold @is_in(bytes)
  if not @has_missing { return 0 }
  mask = bytes.load_le64(@at - 8)
  proof low_bits.load_matches(bytes, @at - 8)
  mask
}

pub fn Leg.reading(self, bytes: [u8], place: Place) -> Reading {
  claim if @is_in(bytes) and place < @size {
    result.time == @samples[place].time and result.depth == @samples[place].depth
  }

  proof sample_is_stored(self, bytes, place)
  Reading {
    time: @value(bytes, place, time),
    depth: if is_set(@missing(bytes), place) { none } else { @value(bytes, place, depth) },
  }
}

pub inline fn Leg.prefetch_step(self, bytes: [u8], place: Place) {
  bytes.prefetch(@at + ((place * @fix_width) >> 3) + 4)
}
