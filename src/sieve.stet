// Rules out most pairs of short segments, 64 at a time, before the exact test.
//
// Two segments touch if neither's line is further from the other's middle than that one reaches.
// That takes only their headings and the vector between their middles, which all fit in 16 bits if
// they touch. So middles are meant to wrap: that can let a distant pair through, but can't stop one
// that crosses.
import masks
import ./bits { first_bits }
import ./geometry { Segment }

pub const block_size = 64
pub type Lane = Int where 0 <= it < block_size

// A segment is short if its extent is less than this.
pub const short_extent = 1 << 14

// Each lane has a segment as two pairs: the sum of its ends, and its heading turned clockwise.
pub type Block {
  middles: [i16; 2 * block_size] = [0; 2 * block_size],
  normals: [i16; 2 * block_size] = [0; 2 * block_size],
}

pub fn Block.new() -> Block { Block {} }

// The segment has to be short.
pub inline fn Block.set(edit self, lane: Lane, segment: Segment) {
  Segment { from, to, .. } = segment
  @middles[2 * lane] = i16.wrap(from.x +% to.x)
  @middles[2 * lane + 1] = i16.wrap(from.y +% to.y)
  @normals[2 * lane] = i16.wrap(to.y -% from.y)
  @normals[2 * lane + 1] = i16.wrap(from.x -% to.x)
}

// Sets each lane to a step of a path, which has an x and a y for each point.
pub inline fn Block.set_path(edit self, path: [i32; 2 * block_size + 2]) {
  var headings = [i16(0); 2 * block_size]
  for k in 0..2 * block_size {
    @middles[k] = i16.wrap(path[k] +% path[k + 2])
    headings[k] = i16.wrap(path[k + 2] -% path[k])
  }

  for k in 0..2 * block_size {
    @normals[k] = headings[k ^ 1] *% if k % 2 == 0 { 1 } else { -1 }
  }
}

// A later segment, with each of its pairs repeated to fill a vector.
pub type Probe { middle: [i16; 32], normal: [i16; 32], heading: [i16; 32], opens: Bool }

pub inline fn Block.probe(self, lane: Lane, opens: Bool) -> Probe {
  (x, y) = (@normals[2 * lane], @normals[2 * lane + 1])
  Probe {
    middle: repeated(@middles[2 * lane], @middles[2 * lane + 1]),
    normal: repeated(x, y),
    heading: repeated(0 -% y, x),
    opens,
  }
}

inline fn repeated(x: i16, y: i16) -> [i16; 32] {
  var row = [i16(0); 32]
  for k in 0..32 {
    row[k] = if k % 2 == 0 { x } else { y }
  }

  row
}

// Returns a mask that has each of the first `count` lanes whose segment the probe crosses, and
// perhaps others of those. Call it from a simd function.
pub inline fn Block.candidates(self, count: Size, probe: Probe) -> u64 {
  var touching: u64 = 0, parallel: u64 = 0
  for part in 0..4 {
    (between, normals) = @part(part, probe)
    (turn, first, second) =
      (dots(normals, probe.heading), dots(between, probe.normal), dots(between, normals))
    reach = magnitudes(turn)
    (off_first, off_second) = (magnitudes(first), magnitudes(second))
    touching |= u64(masks.bitmask_x16(k => max(off_first[k], off_second[k]) <= reach[k]))
      << (16 * part)
    parallel |= u64(masks.bitmask_x16(k => turn[k] == 0)) << (16 * part)
  }

  touching &= first_bits(count)
  if touching & parallel != 0 { touching &= ~parallel | @joined(probe) }
  touching
}

// For segments on the probe's own line, says which it comes to from outside. If it opens a pass,
// it may also start on them.
inline fn Block.joined(self, probe: Probe) -> u64 {
  var found: u64 = 0
  own = dots(probe.heading, probe.heading)
  for part in 0..4 {
    (between, normals) = @part(part, probe)
    (along, reach) = (dots(between, probe.heading), magnitudes(dots(normals, probe.normal)))
    mask = masks.bitmask_x16(k => {
      near_end = along[k] -% reach[k]
      (near_end <= own[k]) & (probe.opens | (near_end > 0 -% own[k]))
    })

    found |= u64(mask) << (16 * part)
  }

  found
}

// Returns, for 16 lanes, twice the vector from the probe's middle to theirs, and their normals.
inline fn Block.part(self, part: Int, probe: Probe) -> ([i16; 32], [i16; 32]) {
  var between = [i16(0); 32], normals = [i16(0); 32]
  for k in 0..32 {
    between[k] = @middles[32 * part + k] -% probe.middle[k]
    normals[k] = @normals[32 * part + k]
  }

  (between, normals)
}

inline fn dots(a: [i16; 32], b: [i16; 32]) -> [i32; 16] {
  var row = [i32(0); 16]
  for k in 0..16 {
    row[k] = i32(a[2 * k]) * i32(b[2 * k]) +% i32(a[2 * k + 1]) * i32(b[2 * k + 1])
  }

  row
}

inline fn magnitudes(numbers: [i32; 16]) -> [i32; 16] {
  var row = [i32(0); 16]
  for k in 0..16 { row[k] = max(numbers[k], 0 -% numbers[k]) }
  row
}
