import random
import ./geometry { Point }

type Scale = Int where 1 <= it <= 14

// A path of short steps. A small scale makes them touch and overlap, and so does a coarse grid.
fn random_path(seed: u64, scale: Scale) -> List<Point> {
  var rng = random.new(seed)
  side = 1 << scale
  (left, bottom) = (rng.below((1 << 32) - side) - (1 << 31), [-(1 << 31), -1, 32_767][rng.below(3)])
  step = [1, max((side - 1) / 3, 1), side - 1][rng.below(3)]
  List.filled_by(block_size + 1, _ => {
    (x, y) = (rng.below((side - 1) / step + 1), rng.below((side - 1) / step + 1))
    Point { x: i32(left + x * step), y: i32(bottom + y * step) }
  })
}

fn block_of(path: [Point]) -> Block {
  var block = Block.new()
  for lane in 0..block_size {
    block.set(lane, Segment { from: path[lane], to: path[lane + 1], opens: false })
  }

  block
}

test "no crossing is ruled out" (seed: u64, scale: Scale, opens: Bool) {
  path = random_path(seed, scale)
  block = block_of(path)
  for lane in 0..block_size {
    later = Segment { from: path[lane], to: path[lane + 1], opens }
    if later.from == later.to { continue }
    found = block.candidates(lane, block.probe(lane, opens))
    expect found >> lane == 0
    for other in 0..lane {
      earlier = Segment { from: path[other], to: path[other + 1], opens: true }
      if earlier.from != earlier.to and geometry.crossing(earlier, none, later) is not none {
        expect (found >> other) & 1 == 1
      }
    }
  }
}

test "misses are ruled out, and so is running along a segment" {
  path = [(0, 0), (4, 0), (8, 0), (12, 0), (12, 2), (6, 1), (6, 0), (4, 0)]
  block = block_of(List.filled_by(block_size + 1, n => {
    (x, y) = path[min(n, path.size - 1)]
    Point { x: i32(x), y: i32(y) }
  }))

  found = [2, 4, 5, 6].map(lane => block.candidates(lane - 1, block.probe(lane, false)))
  expect found == [0, 0, 0b10, 0b01]
}

test "a path sets the lanes that its steps would" (seed: u64, scale: Scale) {
  path = random_path(seed, scale)
  var xs = [i32(0); block_size + 1], ys = [i32(0); block_size + 1], block = Block.new()
  for n, point in path { (xs[n], ys[n]) = (point.x, point.y) }
  block.set_path(xs, ys)
  expect block == block_of(path)
}
