// Rules out most pairs of short segments, 64 at a time, before the exact test.
//
// Two segments touch if neither's line is further from the other's middle than that one reaches.
// That takes only their headings and the vector between their middles, which all fit in 16 bits if
// they touch. So middles are meant to wrap: that can let a distant pair through, but can't stop one
// that crosses.
import masks
import ./bits { first_bits }
import ./geometry { Segment }

pub const block_size = 64
pub type Lane = Int where 0 <= it < block_size

// A segment is short if its extent is less than this.
pub const short_extent = 1 << 14

// Each lane has a segment as two pairs of 16-bit numbers: the sum of its ends, and its heading
// turned clockwise.
pub type Block {
  middles: [u8; 4 * block_size] = [0; 4 * block_size],
  normals: [u8; 4 * block_size] = [0; 4 * block_size],
}

pub fn Block.new() -> Block { Block {} }

// The segment has to be short.
pub inline fn Block.set(edit self, lane: Lane, segment: Segment) {
  Segment { from, to, .. } = segment
  @middles.store_le32(4 * lane, pair(from.x +% to.x, from.y +% to.y))
  @normals.store_le32(4 * lane, pair(to.y -% from.y, from.x -% to.x))
}

// Sets each lane to a step of a path through these points.
pub inline fn Block.set_path(edit self, xs: [i32; block_size + 1], ys: [i32; block_size + 1]) {
  for lane in 0..block_size {
    @middles.store_le32(4 * lane, pair(xs[lane] +% xs[lane + 1], ys[lane] +% ys[lane + 1]))
    @normals.store_le32(4 * lane, pair(ys[lane + 1] -% ys[lane], xs[lane] -% xs[lane + 1]))
  }
}

inline fn pair(x: i32, y: i32) -> u32 { (u32.wrap(x) & 0xffff) | (u32.wrap(y) <<% 16) }

pub inline fn Block.prefetch(self) {
  for line in 0..4 {
    @middles.prefetch(64 * line)
    @normals.prefetch(64 * line)
  }
}

// A later segment, with each of its pairs repeated to fill a vector.
pub type Probe { middle: [i16; 32], normal: [i16; 32], heading: [i16; 32], opens: Bool }

pub inline fn Block.probe(self, lane: Lane, opens: Bool) -> Probe {
  (middle, normal) = (@middles.load_le32(4 * lane), @normals.load_le32(4 * lane))
  (x, y) = (i16.wrap(normal), i16.wrap(normal >> 16))
  Probe {
    middle: repeated(i16.wrap(middle), i16.wrap(middle >> 16)),
    normal: repeated(x, y),
    heading: repeated(0 -% y, x),
    opens,
  }
}

inline fn repeated(x: i16, y: i16) -> [i16; 32] {
  var row = [i16(0); 32]
  for k in 0..32 {
    row[k] = if k % 2 == 0 { x } else { y }
  }

  row
}

// Returns a mask that has each of the first `count` lanes whose segment the probe crosses, and
// perhaps others of those. Call it from a simd function.
pub inline fn Block.candidates(self, count: Size, probe: Probe) -> u64 {
  var touching: u64 = 0, parallel: u64 = 0
  for part in 0..4 {
    (between, normals) = @part(part, probe)
    (turn, first, second) =
      (dots(normals, probe.heading), dots(between, probe.normal), dots(between, normals))
    reach = magnitudes(turn)
    (off_first, off_second) = (magnitudes(first), magnitudes(second))
    touching |= u64(masks.bitmask_x16(k => max(off_first[k], off_second[k]) <= reach[k]))
      << (16 * part)
    parallel |= u64(masks.bitmask_x16(k => turn[k] == 0)) << (16 * part)
  }

  touching &= first_bits(count)
  if touching & parallel != 0 { touching &= ~parallel | @joined(probe) }
  touching
}

// For segments on the probe's own line, says which it comes to from outside. If it opens a pass,
// it may also start on them.
inline fn Block.joined(self, probe: Probe) -> u64 {
  var found: u64 = 0
  own = dots(probe.heading, probe.heading)
  for part in 0..4 {
    (between, normals) = @part(part, probe)
    (along, reach) = (dots(between, probe.heading), magnitudes(dots(normals, probe.normal)))
    mask = masks.bitmask_x16(k => {
      near_end = along[k] -% reach[k]
      (near_end <= own[k]) & (probe.opens | (near_end > 0 -% own[k]))
    })

    found |= u64(mask) << (16 * part)
  }

  found
}

// Returns, for 16 lanes, twice the vector from the probe's middle to theirs, and their normals.
inline fn Block.part(self, part: Int, probe: Probe) -> ([i16; 32], [i16; 32]) {
  var between = [i16(0); 32], normals = [i16(0); 32]
  for k in 0..32 {
    between[k] = i16.wrap(@middles.load_le16(64 * part + 2 * k)) -% probe.middle[k]
    normals[k] = i16.wrap(@normals.load_le16(64 * part + 2 * k))
  }

  (between, normals)
}

inline fn dots(a: [i16; 32], b: [i16; 32]) -> [i32; 16] {
  var row = [i32(0); 16]
  for k in 0..16 {
    row[k] = i32(a[2 * k]) * i32(b[2 * k]) +% i32(a[2 * k + 1]) * i32(b[2 * k + 1])
  }

  row
}

inline fn magnitudes(numbers: [i32; 16]) -> [i32; 16] {
  var row = [i32(0); 16]
  for k in 0..16 { row[k] = max(numbers[k], 0 -% numbers[k]) }
  row
}
