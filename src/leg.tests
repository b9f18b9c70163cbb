import random

type Bits = Int where 0 <= it <= 50
type Count = Int where 2 <= it <= most_fixes

// Each column has a steady climb and some noise, of up to these numbers of bits.
fn random_fixes(seed: u64, size: Count, climb: Bits, noise: Bits) -> List<(Point, Reading)> {
  var rng = random.new(seed)
  columns = [1 << 31, 1 << 31, 1_000_000_000_000_000, 1_000_000_000_000_000].map(limit => {
    (start, slope) = (rng.below(2 * limit) - limit, rng.below(2 << climb) - (1 << climb))
    (spread, unit) = (1 << rng.below(noise + 1), 10.pow(rng.below(4)))
    List.filled_by(size, n => {
      ((start + n * slope + rng.below(spread)) / unit * unit).clamp(1 - limit, limit - 1)
    })
  })

  List.filled_by(size, n => {
    measured: Milli? = if seed % 2 == 0 and rng.below(9) == 0 { none } else { columns[depth][n] }
    point = Point { x: i32(columns[x][n]), y: i32(columns[y][n]) }
    (point, Reading { time: columns[time][n], depth: measured })
  })
}

fn packed(fixes: [(Point, Reading)], edit bytes: List<u8>) -> (Leg, Outline) {
  var draft = Draft {}
  for (point, reading) in fixes { draft.push(point, reading) }
  pack(draft, edit bytes)
}

test "packing loses nothing" (seed: u64, size: Count, is_full: Bool, climb: Bits, noise: Bits) {
  fixes = random_fixes(seed, if is_full { most_fixes } else { size }, climb, noise)
  var bytes: List<u8> = [0xff]
  (leg, Outline { bounds, courses, .. }) = packed(fixes, edit bytes)
  bytes.grow_by(slack, 0xff)
  expect List.filled_by(leg.size, n => (leg.point(bytes, n), leg.reading(bytes, n))) == fixes

  (xs, ys) = (fixes.map(fix => fix.0.x), fixes.map(fix => fix.0.y))
  var path = Path {}
  leg.unpack(bytes, edit path)
  expect path.xs[..path.step_count + 1] == xs and path.ys[..path.step_count + 1] == ys
  expect [xs.min(), xs.max(), ys.min(), ys.max()]
    == [bounds.left, bounds.right, bounds.bottom, bounds.top]
  for bit, values in [xs, ys, xs.reversed(), ys.reversed()] {
    is_rising = values.is_sorted() and Set.of(values).size == values.size
    expect is_set(courses, bit) == is_rising
  }
}

test "a steady ship takes a few bits for each fix" {
  fixes = List.filled_by(most_fixes, n => {
    point = Point { x: i32(50_000_000 + 400 * n), y: i32(600_000_000 - n % 7) }
    (point, Reading { time: (1_700_000_000 + n) * 1000, depth: 4_000_000 + n % 3 * 10 })
  })

  var bytes = List<u8>()
  _ = packed(fixes, edit bytes)
  expect bytes.size == most_fixes * 5 / 8
}
