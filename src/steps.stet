// Unpacks steps from any legs, 64 side by side.
part of leg

pub const step_count = 64
type Row = Int where 0 <= it < step_count

// Each row is a step: the columns of its first fix, and how much each rises to the next fix. Bit 0
// of `missing` is set if the first has no depth, and bit 1 if the next has none.
pub type Steps {
  pub readonly starts: [[Int; step_count]; 4] = [[0; step_count]; 4],
  pub readonly rises: [[Int; step_count]; 4] = [[0; step_count]; 4],
  pub readonly lines: [u32; step_count] = [0; step_count],
  pub readonly missing: [u8; step_count] = [0; step_count],
  x_bases: [i32; step_count] = [0; step_count],
  y_bases: [i32; step_count] = [0; step_count],
  time_bases: [Int; step_count] = [0; step_count],
  depth_bases: [Int; step_count] = [0; step_count],
  slopes: [u64; step_count] = [0; step_count],
  formats: [u64; step_count] = [0; step_count],
  places: [u8; step_count] = [0; step_count],
  own_bits: [u64; step_count] = [0; step_count],
  next_bits: [u64; step_count] = [0; step_count],
}

pub fn Steps.new() -> Steps { Steps {} }

// Sets some rows to one step. They can be read after `unpack`, unless it returns false because a
// fix is wider than a word. Those rows have to be set again after that, by `set_wide`.
pub inline fn Steps.set(
  edit self,
  first: Row,
  end: Int,
  leg: Leg,
  bytes: [u8],
  place: Place,
) -> Bool {
  require end <= step_count

  position = 8 * leg.at + place * leg.fix_width
  (own, next) =
    (bits.starting_at(bytes, position), bits.starting_at(bytes, position + leg.fix_width))
  missing = u8((leg.missing(bytes) >> place) & 3)
  for row in first..end {
    (@x_bases[row], @y_bases[row]) = (leg.x_base, leg.y_base)
    (@time_bases[row], @depth_bases[row]) = (leg.time_base, leg.depth_base)
    (@slopes[row], @formats[row], @places[row]) = (leg.slopes, leg.formats, u8(place))
    (@own_bits[row], @next_bits[row], @lines[row], @missing[row]) = (own, next, leg.line, missing)
  }

  leg.fix_width <= bits.widest
}

pub fn Steps.set_wide(edit self, row: Row, leg: Leg, bytes: [u8], place: Place) {
  for c in 0..4 {
    start = leg.value(bytes, place, c)
    (@starts[c][row], @rises[c][row]) = (start, leg.value(bytes, place + 1, c) - start)
  }
}

// A row that has been set has numbers below 2^51, so only its x and y really wrap.
pub simd fn Steps.unpack(edit self) {
  simd512.enable()

  for first in 0..step_count by 8 {
    var own = [u64(0); 8], next = [u64(0); 8]
    for k in 0..8 {
      (own[k], next[k]) = (@own_bits[first + k], @next_bits[first + k])
    }

    for c in 0..4 {
      for k in 0..8 {
        n = first + k
        (slope, width) = (slope_in(@slopes[n], c), width_in(@formats[n], c))
        mask = (u64(1) << width) -% 1
        (offset, next_offset) = (Int.wrap(own[k] & mask), Int.wrap(next[k] & mask))
        (own[k], next[k]) = (own[k] >> width, next[k] >> width)
        above_base = Int(@places[n]) * slope +% offset
        rise = slope +% next_offset -% offset
        (@starts[c][n], @rises[c][n]) = if c == x or c == y {
          base = if c == x { @x_bases[n] } else { @y_bases[n] }
          (Int(base +% i32.wrap(above_base)), rise)
        } else {
          base = if c == time { @time_bases[n] } else { @depth_bases[n] }
          unit = unit_in(@formats[n], c)
          ((base +% above_base) *% unit, rise *% unit)
        }
      }
    }
  }
}
