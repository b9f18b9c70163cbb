import ./geometry { Point }
import ./recorder { Recorder }

const third = Fraction { part: 1, whole: 3 }

test "a reading is in proportion to the distance, to the nearest thousandth" {
  expect interpolate(1000, 2000, third) == 1333
  expect interpolate(2000, 1000, third) == 1667
  expect interpolate(0, 5, Fraction { part: 1, whole: 2 }) == 2
  expect interpolate(5, 0, Fraction { part: 1, whole: 2 }) == 2
}

test "a missing depth isn't made up, and doesn't spoil the next one" {
  expect depth_between(none, 5, third) is none and depth_between(5, none, third) is none
  expect depth_between(none, 5, Fraction { part: 3, whole: 3 }) == 5
}

test "the largest positions and readings don't overflow" {
  (low, high, most) = (i32(-2147483648), i32(2147483647), 999_999_999_999_999)
  var ship = Recorder.new(Duration.from_ms(1 << 60))
  for line, (from_y, to_y) in [(low, high), (high, low)] {
    for (x, y, time) in [(low, from_y, 0), (high, to_y, most - 1)] {
      depth = if line == 0 { most } else { -most }
      ship.add(Fix { line: LineId(line), point: Point { x, y }, reading: Reading { time, depth } })
    }
  }

  crossing = Crossing.of(ship.finish(), Pair { earlier: 0, later: track.segment_id(1, 0) })
    else panic("they cross")
  expect (crossing.x, crossing.y, crossing.difference()) == (-500, -500, -2 * most)
  expect crossing.first.reading.time == most / 2
}
