// Unpacks steps from any legs, 64 side by side.
part of leg

pub const step_count = 64
type StepIndex = Int where 0 <= it < step_count

// Each row is a step: the columns of its first fix, and how much each rises to the next fix. Bit 0
// of `missing` is set if the first has no depth, and bit 1 if the next has none.
pub type Steps {
  pub readonly starts: [[Int; step_count]; 4] = [[0; step_count]; 4],
  pub readonly rises: [[Int; step_count]; 4] = [[0; step_count]; 4],
  pub readonly lines: [u32; step_count] = [0; step_count],
  pub readonly missing: [u8; step_count] = [0; step_count],
  x_bases: [i32; step_count] = [0; step_count],
  y_bases: [i32; step_count] = [0; step_count],
  time_bases: [Int; step_count] = [0; step_count],
  depth_bases: [Int; step_count] = [0; step_count],
  slopes: [u64; step_count] = [0; step_count],
  formats: [u64; step_count] = [0; step_count],
  places: [u8; step_count] = [0; step_count],
  own_bits: [u64; step_count] = [0; step_count],
  next_bits: [u64; step_count] = [0; step_count],
}

// The row has the leg's step from this place.
pub spec fn Steps.has_step(self, row: StepIndex, leg: Leg, place: Place) -> Bool {
  require place + 1 < leg.size

  (from, to) = (leg.samples[place], leg.samples[place + 1])
  @is_labeled(row, leg, place)
    and @runs(row, x, from.x, to.x)
    and @runs(row, y, from.y, to.y)
    and @runs(row, time, from.time, to.time)
    and @runs(row, depth, from.depth, to.depth)
}

pub spec fn Steps.runs(self, row: StepIndex, column: Column, from: Int?, to: Int?) -> Bool {
  (start, end) = (@starts[column][row], @starts[column][row] + @rises[column][row])
  fits(column, start) and fits(column, end) and (from else start) == start and (to else end) == end
}

pub spec fn Steps.is_labeled(self, row: StepIndex, leg: Leg, place: Place) -> Bool {
  require place + 1 < leg.size

  @lines[row] == leg.line
    and (@missing[row] & 1 != 0) == (leg.samples[place].depth is none)
    and (@missing[row] & 2 != 0) == (leg.samples[place + 1].depth is none)
}

// Each fix fits in a word.
pub spec fn Leg.is_narrow(self) -> Bool { @fix_width <= bits.widest }

pub fn Steps.new() -> Steps { Steps {} }

// Sets some rows to one step. They can be read after `unpack`, unless it returns false because a
// fix is wider than a word. Those rows have to be set again after that, by `set_wide`.
pub inline fn Steps.set(
  edit self,
  first: StepIndex,
  end: Int,
  leg: Leg,
  bytes: [u8],
  place: Place,
) -> Bool {
  require end <= step_count
  proved require leg.is_in(bytes)
  claim result == leg.is_narrow() and every row in first..end { @is_set(row, leg, bytes, place) }
  claim every row in 0..first { @packed(row) == (old self).packed(row) }

  position = 8 * leg.at + place * leg.fix_width
  (own, next) =
    (bits.starting_at(bytes, position), bits.starting_at(bytes, position + leg.fix_width))
  mask = leg.missing(bytes)
  missing = u8((mask >> place) & 3)
  prove (missing & 1 != 0) == has_bit(mask, place)
    and (missing & 2 != 0) == has_bit(mask, place + 1)
  for row in first..end {
    invariant every done in first..row { @is_set(done, leg, bytes, place) }
    invariant every kept in 0..first { @packed(kept) == (old self).packed(kept) }

    (@x_bases[row], @y_bases[row]) = (leg.x_base, leg.y_base)
    (@time_bases[row], @depth_bases[row]) = (leg.time_base, leg.depth_base)
    (@slopes[row], @formats[row], @places[row]) = (leg.slopes, leg.formats, u8(place))
    (@own_bits[row], @next_bits[row], @lines[row], @missing[row]) = (own, next, leg.line, missing)
  }

  leg.fix_width <= bits.widest
}

pub fn Steps.set_wide(edit self, row: StepIndex, leg: Leg, bytes: [u8], place: Place) {
  proved require leg.is_in(bytes)
  claim if place + 1 < leg.size and (old self).is_labeled(row, leg, place) {
    @has_step(row, leg, place)
  }

  claim @lines == old @lines and @missing == old @missing and @has_others_of(old self, row)

  proof sample_is_stored(leg, bytes, place)
  proof if place < 63 { sample_is_stored(leg, bytes, place + 1) }
  for c in 0..4 {
    invariant if place + 1 < leg.size {
      every done in 0..c { @has_stored(row, done, leg, bytes, place) }
    }

    start = leg.value(bytes, place, c)
    (@starts[c][row], @rises[c][row]) = (start, leg.value(bytes, place + 1, c) - start)
  }
}

// A row that has been set has numbers below 2^51, so only its x and y really wrap.
pub simd fn Steps.unpack(edit self) {
  claim every row in 0..step_count {
    @packed(row) == (old self).packed(row) and every c in 0..4 { @is_unpacked(row, c) }
  }

  simd512.enable()

  for group in 0..step_count / 8 {
    first = 8 * group
    var own = [u64(0); 8], next = [u64(0); 8]
    for k in 0..8 {
      (own[k], next[k]) = (@own_bits[first + k], @next_bits[first + k])
    }

    for c in 0..4 {
      invariant every k in 0..8 { @has_left(first + k, c, own[k], next[k]) }

      for k in 0..8 {
        invariant every row in 0..first + 8 {
          every done in 0..4 {
            if row < first or done < c + Int(row < first + k) { @is_unpacked(row, done) }
          }
        }

        n = first + k
        base: Int = if c == x {
          @x_bases[n]
        } else if c == y {
          @y_bases[n]
        } else if c == time {
          @time_bases[n]
        } else {
          @depth_bases[n]
        }

        (@starts[c][n], @rises[c][n]) =
          start_and_rise(c, base, @slopes[n], @formats[n], @places[n], own[k], next[k])
        width = width_in(@formats[n], c)
        (own[k], next[k]) = (own[k] >> width, next[k] >> width)
      }
    }
  }
}

// The column's offsets are the lowest bits of `own` and `next`.
inline fn start_and_rise(
  column: Column,
  base: Int,
  slopes: u64,
  formats: u64,
  place: u8,
  own: u64,
  next: u64,
) -> (Int, Int) {
  (slope, mask) = (slope_in(slopes, column), (u64(1) << width_in(formats, column)) -% 1)
  (offset, next_offset) = (Int.wrap(own & mask), Int.wrap(next & mask))
  (above_base, rise) = (Int(place) * slope +% offset, slope +% next_offset -% offset)
  if column == x or column == y { return (Int(i32.wrap(base) +% i32.wrap(above_base)), rise) }
  unit = unit_in(formats, column)
  ((base +% above_base) *% unit, rise *% unit)
}
