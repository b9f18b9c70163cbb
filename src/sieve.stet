// Rules out most pairs of short segments, 64 at a time, before the exact test.
//
// Two segments touch if neither's line is further from the other's middle than that one reaches.
// That takes only their headings and the vector between their middles, which all fit in 16 bits if
// they touch. So middles are meant to wrap: that can let a distant pair through, but can't stop one
// that crosses.
part proofs/sieve

import masks
import ./bits { first_bits }
import ./geometry { Meeting, Point, Segment, is_crossing }

pub const block_size = 64
pub type Lane = Int where 0 <= it < block_size

// A segment is short if its extent is less than this.
pub const short_extent = 1 << 14

// Each lane has a segment as two pairs of 16-bit numbers: the sum of its ends, and its heading
// turned clockwise.
pub type Block {
  middles: [u8; 4 * block_size] = [0; 4 * block_size],
  normals: [u8; 4 * block_size] = [0; 4 * block_size],
}

pub fn Block.new() -> Block { Block {} }

// All that the sieve keeps of a segment.
pub spec data Summary { middle_x: i16, middle_y: i16, normal_x: i16, normal_y: i16 }

pub spec fn summary(from: Point, to: Point) -> Summary {
  Summary {
    middle_x: i16.wrap(Int(from.x) + to.x),
    middle_y: i16.wrap(Int(from.y) + to.y),
    normal_x: i16.wrap(Int(to.y) - from.y),
    normal_y: i16.wrap(Int(from.x) - to.x),
  }
}

pub spec fn Block.lane(self, lane: Lane) -> Summary {
  Summary {
    middle_x: i16.wrap(@middles.load_le16(4 * lane)),
    middle_y: i16.wrap(@middles.load_le16(4 * lane + 2)),
    normal_x: i16.wrap(@normals.load_le16(4 * lane)),
    normal_y: i16.wrap(@normals.load_le16(4 * lane + 2)),
  }
}

// The segment has to be short.
pub inline fn Block.set(edit self, lane: Lane, segment: Segment) {
  claim @lane(lane) == summary(segment.from, segment.to)
  claim every other in 0..block_size { other == lane or @lane(other) == (old self).lane(other) }

  Segment { from, to, .. } = segment
  @middles.store_le32(4 * lane, pair(from.x +% to.x, from.y +% to.y))
  @normals.store_le32(4 * lane, pair(to.y -% from.y, from.x -% to.x))
}

// Sets each lane to a step of a path through these points.
pub inline fn Block.set_path(edit self, xs: [i32; block_size + 1], ys: [i32; block_size + 1]) {
  claim every n in 0..block_size { @lane(n) == step_summary(xs, ys, n) }

  for lane in 0..block_size {
    invariant every n in 0..lane { @lane(n) == step_summary(xs, ys, n) }

    @middles.store_le32(4 * lane, pair(xs[lane] +% xs[lane + 1], ys[lane] +% ys[lane + 1]))
    @normals.store_le32(4 * lane, pair(ys[lane + 1] -% ys[lane], xs[lane] -% xs[lane + 1]))
  }
}

pub spec fn step_summary(xs: [i32; block_size + 1], ys: [i32; block_size + 1], n: Lane) -> Summary {
  summary(Point { x: xs[n], y: ys[n] }, Point { x: xs[n + 1], y: ys[n + 1] })
}

inline fn pair(x: i32, y: i32) -> u32 {
  claim result == Int(u16.wrap(x)) + 65_536 * Int(u16.wrap(y))

  (u32.wrap(x) & 0xffff) | (u32.wrap(y) <<% 16)
}

pub inline fn Block.prefetch(self) {
  for line in 0..4 {
    @middles.prefetch(64 * line)
    @normals.prefetch(64 * line)
  }
}

// A later segment, with each of its pairs repeated to fill a vector.
pub type Probe { middle: [i16; 32], normal: [i16; 32], heading: [i16; 32], opens: Bool }
  claim repeats(@middle, @middle[0], @middle[1])
  claim repeats(@normal, @normal[0], @normal[1])
  claim repeats(@heading, @heading[0], @heading[1])

pub spec fn Probe.is_for(self, later: Summary, opens: Bool) -> Bool {
  @opens == opens
    and repeats(@middle, later.middle_x, later.middle_y)
    and repeats(@normal, later.normal_x, later.normal_y)
    and repeats(@heading, 0 -% later.normal_y, later.normal_x)
}

spec fn repeats(row: [i16; 32], x: i16, y: i16) -> Bool {
  every k in 0..16 { row[2 * k] == x and row[2 * k + 1] == y }
}

pub inline fn Block.probe(self, lane: Lane, opens: Bool) -> Probe {
  claim result.is_for(@lane(lane), opens)

  (middle, normal) = (@middles.load_le32(4 * lane), @normals.load_le32(4 * lane))
  (x, y) = (i16.wrap(normal), i16.wrap(normal >> 16))
  Probe {
    middle: repeated(i16.wrap(middle), i16.wrap(middle >> 16)),
    normal: repeated(x, y),
    heading: repeated(0 -% y, x),
    opens,
  }
}

inline fn repeated(x: i16, y: i16) -> [i16; 32] {
  claim repeats(result, x, y)

  var row = [i16(0); 32]
  for k in 0..32 {
    row[k] = if k % 2 == 0 { x } else { y }
  }

  row
}

// Returns a mask that has each of the first `count` lanes whose segment the probe crosses, and
// perhaps others of those. Call it from a simd function.
pub inline fn Block.candidates(self, count: Size, probe: Probe) -> u64 {
  claim every k in 0..block_size {
    has_bit(result, k) == (k < count and passes_sieve(@lane(k), probe))
  }

  var touching: u64 = 0, parallel: u64 = 0
  for part in 0..4 {
    invariant every k in 0..64 {
      has_bit(touching, k) == (k < 16 * part and may_touch(@lane(k), probe))
    }

    invariant every k in 0..64 {
      has_bit(parallel, k) == (k < 16 * part and turn_to(@lane(k), probe) == 0)
    }

    (between, normals) = @part(part, probe)
    (turn, first, second) =
      (dots(normals, probe.heading), dots(between, probe.normal), dots(between, normals))
    reach = magnitudes(turn)
    (off_first, off_second) = (magnitudes(first), magnitudes(second))
    touching |= u64(masks.bitmask_x16(k => max(off_first[k], off_second[k]) <= reach[k]))
      << (16 * part)
    parallel |= u64(masks.bitmask_x16(k => turn[k] == 0)) << (16 * part)
  }

  touching &= first_bits(count)
  if touching & parallel != 0 { touching &= ~parallel | @joined(probe) }
  touching
}

// No crossing of two short segments is ruled out.
pub proof fn crossing_passes_sieve(earlier: Segment, later: Segment, at: Meeting, probe: Probe) {
  require earlier.extent() < short_extent, later.extent() < short_extent
  require is_crossing(earlier, none, later, at),
    probe.is_for(summary(later.from, later.to), later.opens)
  claim passes_sieve(summary(earlier.from, earlier.to), probe)

  unwrapped_tests_pass(earlier, later, at)
  tests_are_unwrapped(earlier, later, probe)
}

// For segments on the probe's own line, says which it comes to from outside. If it opens a pass,
// it may also start on them.
inline fn Block.joined(self, probe: Probe) -> u64 {
  claim every k in 0..block_size { has_bit(result, k) == may_join(@lane(k), probe) }

  var found: u64 = 0
  own = dots(probe.heading, probe.heading)
  for part in 0..4 {
    invariant every k in 0..64 {
      has_bit(found, k) == (k < 16 * part and may_join(@lane(k), probe))
    }

    (between, normals) = @part(part, probe)
    (along, reach) = (dots(between, probe.heading), magnitudes(dots(normals, probe.normal)))
    mask = masks.bitmask_x16(k => {
      near_end = along[k] -% reach[k]
      (near_end <= own[k]) & (probe.opens | (near_end > 0 -% own[k]))
    })

    found |= u64(mask) << (16 * part)
  }

  found
}

// Returns, for 16 lanes, twice the vector from the probe's middle to theirs, and their normals.
inline fn Block.part(self, part: Int, probe: Probe) -> ([i16; 32], [i16; 32]) {
  require 0 <= part < 4
  claim every k in 0..16 {
    lane = @lane(16 * part + k)
    result.0[2 * k] == lane.middle_x -% probe.middle[0]
      and result.0[2 * k + 1] == lane.middle_y -% probe.middle[1]
      and result.1[2 * k] == lane.normal_x
      and result.1[2 * k + 1] == lane.normal_y
  }

  var between = [i16(0); 32], normals = [i16(0); 32]
  for k in 0..32 {
    between[k] = i16.wrap(@middles.load_le16(64 * part + 2 * k)) -% probe.middle[k]
    normals[k] = i16.wrap(@normals.load_le16(64 * part + 2 * k))
  }

  (between, normals)
}

inline fn dots(a: [i16; 32], b: [i16; 32]) -> [i32; 16] {
  claim every k in 0..16 {
    result[k] == dot(a[2 * k], a[2 * k + 1], b[2 * k], b[2 * k + 1])
  }

  var row = [i32(0); 16]
  for k in 0..16 {
    row[k] = i32(a[2 * k]) * i32(b[2 * k]) +% i32(a[2 * k + 1]) * i32(b[2 * k + 1])
  }

  row
}

inline fn magnitudes(numbers: [i32; 16]) -> [i32; 16] {
  claim every k in 0..16 { result[k] == magnitude(numbers[k]) }

  var row = [i32(0); 16]
  for k in 0..16 { row[k] = max(numbers[k], 0 -% numbers[k]) }
  row
}
