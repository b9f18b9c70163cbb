// A leg is a run of up to 64 fixes of one line, packed without loss into about three bytes each.
//
// Each column of a ship's log changes at a nearly steady rate. So a leg has a straight line for
// each column, and a fix keeps only how far above those lines it is, in as few bits as the leg
// needs. Any fix can be read without the others.
import masks
import cpu/simd512
import ./bits { Width, first_bits }
import ./geometry { Bounds, Point, Segment }
import ./milli { Milli }
import ./rows { Reading }
import ./sieve

pub const most_fixes = 64

// A fix's place in its leg.
pub type Place = Int where 0 <= it < most_fixes

// The columns of a fix.
pub const x = 0
pub const y = 1
pub const time = 2
pub const depth = 3

// A leg before it's packed. Fix n has its columns from `values[4 * n]` on, each as a multiple of
// that column's unit. If bit n of `missing` is set, it has no depth, and that column is a filler.
pub data Draft {
  values: [Int; 4 * most_fixes] = [0; 4 * most_fixes],
  size: FixCount = 0,
  missing: u64 = 0,
  units: [u16; 4] = [1, 1, 1000, 1000],
}

type FixCount = Int where 0 <= it <= most_fixes

pub fn Draft.point(self, place: Place) -> Point {
  Point { x: i32(@values[4 * place + x]), y: i32(@values[4 * place + y]) }
}

pub fn Draft.reading(self, place: Place) -> Reading {
  Reading {
    time: @values[4 * place + time] * @units[time],
    depth: if has_bit(@missing, place) { none } else { @values[4 * place + depth] * @units[depth] },
  }
}

pub fn Draft.push(edit self, point: Point, reading: Reading) {
  require @size < most_fixes

  at = 4 * @size
  @values[at + x] = point.x
  @values[at + y] = point.y
  @values[at + time] = @in_units(time, reading.time)
  @values[at + depth] = if reading.depth is some(measured) {
    @in_units(depth, measured)
  } else {
    @missing |= u64(1) << @size
    @filler()
  }

  @size += 1
}

// Repeating the last depth costs no bits.
pub fn Draft.filler(self) -> Int {
  if @size > 0 { @values[4 * (@size - 1) + depth] } else { 0 }
}

// Makes the column's unit small enough to divide the number, and returns the quotient.
pub inline fn Draft.in_units(edit self, column: Int, number: Int) -> Int {
  while number % @units[column] != 0 {
    @units[column] /= 10
    for place in 0..@size { @values[4 * place + column] *= 10 }
  }

  number / @units[column]
}

// Says whether the next fix is at the same point.
pub inline fn Draft.stands_still(self, place: Place) -> Bool {
  (@values[4 * place + x] == @values[4 * place + 4 + x])
    & (@values[4 * place + y] == @values[4 * place + 4 + y])
}

pub fn Draft.move_count(self) -> Int {
  var count = 0
  for place in 0..@size - 1 { count += Int(not @stands_still(place)) }
  count
}

pub fn Draft.drop_first(edit self, count: FixCount) {
  require count <= @size

  @size -= count
  @values.copy_items(4 * count, 0, 4 * @size)
  @missing = if @size == 0 { 0 } else { @missing >> count }
}

inline fn has_bit(mask: u64, place: Place) -> Bool { (mask >> place) & 1 != 0 }

// Fix n's column c is `(bases[c] + n * slopes[c] + its offset) * units[c]`. The offsets are in a
// page of bytes from `at` on, fix by fix. If any depth is missing, the draft's mask comes just
// before them.
pub type Leg {
  bases: [Int; 4],
  slopes: [i16; 4],
  widths: [u8; 4],
  units: [u16; 4],
  at: u32,
  has_missing: Bool,
  pub readonly size: u8,
  pub readonly page: u32 = 0,
  pub readonly line: u32 = 0,
  pub readonly opens: Bool = false,
}

// Says which of a track's pages and lines are the leg's, and whether it opens a pass.
pub inline fn Leg.placed(self, page: u32, line: u32, opens: Bool) -> Leg {
  Leg { ..self, page, line, opens }
}

// What the search needs to know of a leg without unpacking it. `courses` has a bit for each of
// east, north, west and south that every step gains, and a leg with any can't cross itself. If it
// holds a course from the leg that it carries on from, it can't cross that either.
pub data Outline { bounds: Bounds, courses: u8, is_short: Bool, holds_course: Bool = false }

// Adds the draft's offsets to the page.
pub simd fn pack(draft: Draft, edit page: List<u8>) -> (Leg, Outline) {
  require draft.size >= 2

  simd512.enable()

  size = draft.size
  var slopes = [i16(0); 4]
  for c in 0..4 {
    rise = draft.values[4 * (size - 1) + c] - draft.values[c]
    slopes[c] = i16.of((2 * rise + rise.sign() * (size - 1)) / (2 * (size - 1))) else 0
  }

  // A row has two fixes. The last two start the ranges off, in case the size is odd.
  var line = [0; 8], climb = [0; 8]
  var low = [0; 8], high = [0; 8], below = [0; 8], above = [0; 8], least = [0; 8], most = [0; 8]
  for k in 0..8 {
    (line[k], climb[k]) = (Int(slopes[k % 4]) * (k / 4), 2 * Int(slopes[k % 4]))
    last = draft.values[4 * (size - 2) + k]
    offset = last -% line[k] -% Int(slopes[k % 4]) * (size - 2)
    step = draft.values[4 * (size - 1) + k % 4] -% draft.values[4 * (size - 2) + k % 4]
    (low[k], high[k], below[k], above[k], least[k], most[k]) =
      (last, last, offset, offset, step, step)
  }

  var trend = copy line
  for pair in 0..(size - 1) / 2 {
    for k in 0..8 {
      value = draft.values[8 * pair + k]
      (offset, step) = (value -% trend[k], draft.values[8 * pair + 4 + k] -% value)
      (low[k], high[k]) = (min(low[k], value), max(high[k], value))
      (below[k], above[k]) = (min(below[k], offset), max(above[k], offset))
      (least[k], most[k]) = (min(least[k], step), max(most[k], step))
      trend[k] = trend[k] +% climb[k]
    }
  }

  var bases = [0; 4], widths = [u8(0); 4], courses: u8 = 0, longest = 0
  for c in 0..4 {
    bases[c] = min(below[c], below[c + 4])
    widths[c] = u8((max(above[c], above[c + 4]) - bases[c]).bit_width())
  }

  for c in x..=y {
    (least_step, most_step) = (min(least[c], least[c + 4]), max(most[c], most[c + 4]))
    courses |= (u8(Int(least_step > 0)) << c) | (u8(Int(most_step < 0)) << (c + 2))
    longest = max(longest, max(-least_step, most_step))
  }

  has_missing = draft.missing != 0
  if has_missing { page.put_le64(draft.missing) }
  at = u32(page.size)
  leg = Leg { bases, slopes, widths, units: draft.units, at, has_missing, size: u8(size) }
  end = page.size + (size * leg.fix_width()).ceil_div(8)
  page.grow_to(end + 2 * bits.slack, 0)
  leg.write_offsets(draft, edit page)
  page.truncate(end)

  bounds = Bounds {
    left: i32(min(low[x], low[x + 4])),
    right: i32(max(high[x], high[x + 4])),
    bottom: i32(min(low[y], low[y + 4])),
    top: i32(max(high[y], high[y + 4])),
  }

  (leg, Outline { bounds, courses, is_short: longest < sieve.short_extent })
}

inline fn Leg.write_offsets(self, draft: Draft, edit page: [u8]) {
  var writer = bits.Writer.new(@at)
  width = @fix_width()
  if width > bits.widest {
    for place in 0..draft.size {
      for c in 0..4 {
        offset = draft.values[4 * place + c] - @bases[c] - place * @slopes[c]
        writer.put(edit page, u64(offset), @widths[c])
      }
    }

    return
  }

  // Each fix fits in a word. Those past the draft's size get one too, which isn't used.
  var trend = [0; 8], climb = [0; 8], shifts = [0; 8], words = [u64(0); most_fixes]
  starts = @column_starts()
  for k in 0..8 {
    trend[k] = @bases[k % 4] +% Int(@slopes[k % 4]) * (k / 4)
    (climb[k], shifts[k]) = (2 * Int(@slopes[k % 4]), starts[k % 4])
  }

  for group in 0..8 {
    var fields = [u64(0); 32], halves = [u64(0); 16]
    for pair in 0..4 {
      for k in 0..8 {
        offset = draft.values[32 * group + 8 * pair + k] -% trend[k]
        fields[8 * pair + k] = u64.wrap(offset) <<% (shifts[k] & 63)
        trend[k] = trend[k] +% climb[k]
      }
    }

    for k in 0..16 { halves[k] = fields[2 * k] | fields[2 * k + 1] }
    for k in 0..8 { words[8 * group + k] = halves[2 * k] | halves[2 * k + 1] }
  }

  if 2 * width <= bits.widest and draft.size == most_fixes {
    for pair in 0..most_fixes / 2 {
      writer.put(edit page, words[2 * pair] | (words[2 * pair + 1] <<% width), 2 * width)
    }
  } else {
    for place in 0..draft.size { writer.put(edit page, words[place], width) }
  }
}

inline fn Leg.column_starts(self) -> [Int; 4] {
  (first, second, third) = (Int(@widths[0]), Int(@widths[1]), Int(@widths[2]))
  [0, first, first + second, first + second + third]
}

inline fn Leg.fix_width(self) -> Int { @column_starts()[3] + @widths[3] }

inline fn Leg.value(self, page: [u8], place: Place, column: Int) -> Int {
  position = 8 * Int(@at) + place * @fix_width() + @column_starts()[column]
  @bases[column] + place * @slopes[column] + bits.get(page, position, @widths[column])
}

pub inline fn Leg.point(self, page: [u8], place: Place) -> Point {
  Point { x: i32(@value(page, place, x)), y: i32(@value(page, place, y)) }
}

pub inline fn Leg.reading(self, page: [u8], place: Place) -> Reading {
  is_missing = @has_missing and has_bit(page.load_le64(Int(@at) - 8), place)
  Reading {
    time: @value(page, place, time) * @units[time],
    depth: if is_missing { none } else { @value(page, place, depth) * @units[depth] },
  }
}

// A fix's columns, and how much each rises to the next fix. Times and depths are in thousandths.
// Bit 0 of `missing` is set if this fix has no depth, and bit 1 if the next has none.
pub data Step { starts: [Int; 4], rises: [Int; 4], missing: u8, line: u32 }

pub inline fn Leg.step(self, page: [u8], place: Place) -> Step {
  var starts = [0; 4], rises = [0; 4]
  width = @fix_width()
  if width <= bits.widest {
    position = 8 * Int(@at) + place * width
    var own = bits.starting_at(page, position), next = bits.starting_at(page, position + width)
    for c in 0..4 {
      size = Int(@widths[c] & 63)
      mask = (u64(1) << size) -% 1
      offset = Int.wrap(own & mask)
      starts[c] = @bases[c] + place * @slopes[c] + offset
      rises[c] = Int.wrap(next & mask) - offset + @slopes[c]
      (own, next) = (own >> size, next >> size)
    }
  } else {
    for c in 0..4 {
      starts[c] = @value(page, place, c)
      rises[c] = @value(page, place + 1, c) - starts[c]
    }
  }

  for c in time..=depth {
    (starts[c], rises[c]) = (starts[c] * @units[c], rises[c] * @units[c])
  }

  missing = if @has_missing { u8((page.load_le64(Int(@at) - 8) >> place) & 3) } else { 0 }
  Step { starts, rises, missing, line: @line }
}

// A leg's points, unpacked. `numbers` has an x and a y for each, and then some that mean nothing.
pub data Path {
  numbers: [i32; 2 * most_fixes + 2] = [0; 2 * most_fixes + 2],
  step_count: Place = 0,
  opens: Bool = false,
}

pub fn Leg.unpack(self, page: [u8], edit path: Path) {
  (path.step_count, path.opens) = (@size - 1, @opens)
  for place in 0..=path.step_count {
    point = @point(page, place)
    (path.numbers[2 * place], path.numbers[2 * place + 1]) = (point.x, point.y)
  }
}

// Its ends are the same if the ship stood still.
pub inline fn Path.segment(self, place: Place) -> Segment {
  Segment {
    from: Point { x: @numbers[2 * place], y: @numbers[2 * place + 1] },
    to: Point { x: @numbers[2 * place + 2], y: @numbers[2 * place + 3] },
    opens: @opens and place == 0,
  }
}

// Returns a mask of the steps whose bounds overlap these.
pub inline fn Path.steps_near(self, bounds: Bounds) -> u64 {
  masks.bitmask_x64(place => @segment(place).bounds().overlaps(bounds)) & first_bits(@step_count)
}
