// Unpacks all of one leg's points.
part of leg

// The numbers after the last point mean nothing.
pub data Path {
  xs: [i32; most_fixes + 1] = [0; most_fixes + 1],
  ys: [i32; most_fixes + 1] = [0; most_fixes + 1],
  step_count: Place = 0,
  opens: Bool = false,
}

pub simd fn Leg.unpack(self, bytes: [u8], edit path: Path) {
  simd512.enable()

  (path.step_count, path.opens) = (@size - 1, @opens)
  if @fix_width >= 32 {
    for place in 0..=path.step_count {
      Point { x: east, y: north } = @point(bytes, place)
      (path.xs[place], path.ys[place]) = (east, north)
    }

    return
  }

  // Sixteen fixes take a whole number of bytes, and fit in a vector.
  (width, x_width, y_width) =
    (u32(@fix_width), width_in(@formats, x) & 31, width_in(@formats, y) & 31)
  (x_slope, y_slope) = (i32(slope_in(@slopes, x)), i32(slope_in(@slopes, y)))
  (x_mask, y_mask) = ((u32(1) << x_width) - 1, (u32(1) << y_width) - 1)
  for group in 0..=path.step_count / 16 {
    start = @at + 2 * group * width
    packed = bytes[start..start + 64]
    var words = [u32(0); 16]
    for k in 0..16 { words[k] = packed.load_le32(4 * k) }
    for k in 0..16 {
      (position, place) = (u32(k) *% width, i32(16 * group + k))
      (word, shift) = (position >> 5, Int(position & 31))
      offsets =
        (words[Int(word & 15)] >> shift) | ((words[Int((word +% 1) & 15)] <<% 1) <<% (31 - shift))
      path.xs[16 * group + k] = @x_base +% place *% x_slope +% i32.wrap(offsets & x_mask)
      path.ys[16 * group + k] =
        @y_base +% place *% y_slope +% i32.wrap((offsets >> x_width) & y_mask)
    }
  }
}

pub inline fn Leg.prefetch(self, bytes: [u8]) {
  for line in 0..4 { bytes.prefetch(@at + 64 * line) }
}

// Its ends are the same if the ship stood still.
pub inline fn Path.segment(self, place: Place) -> Segment {
  Segment {
    from: Point { x: @xs[place], y: @ys[place] },
    to: Point { x: @xs[place + 1], y: @ys[place + 1] },
    opens: @opens and place == 0,
  }
}

// Returns a mask of the steps whose bounds overlap these.
pub inline fn Path.steps_near(self, bounds: Bounds) -> u64 {
  var near: u64 = 0
  for group in 0..4 {
    mask = masks.bitmask_x16(k => @segment(16 * group + k).bounds().overlaps(bounds))
    near |= u64(mask) << (16 * group)
  }

  near & first_bits(@step_count)
}
