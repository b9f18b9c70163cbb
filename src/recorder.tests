import ./geometry { Point }
import ./rows { Reading }
import ./samples { steps }

const first_skipped_line = 8

// Each fix is a line, a time in seconds and an x. Steps of up to 5 seconds are joined.
fn recorder_of(fixes: [(LineId, Int, i32)]) -> Recorder {
  var ship = Recorder.new(5s)
  for fix in fixes { ship.add(fix_of(fix.0, fix.1, fix.2)) }
  ship
}

fn track_of(fixes: [(LineId, Int, i32)]) -> Track { recorder_of(fixes).finish() }

fn fix_of(line: LineId, seconds: Int, x: i32) -> Fix {
  reading = Reading { time: seconds * 1000, depth: none }
  Fix { line, point: Point { x, y: 0 }, reading, is_skipped: line >= first_skipped_line }
}

// Writes a segment as `[0 1]` if it opens a track and as `(0 1]` if not, then `>` and the next x.
fn sketch(track: Track) -> Text {
  parts = steps(track).map(step => {
    onward = if step.onward is some(point) { ">{point.x}" } else { "" }
    "{if step.opens { "[" } else { "(" }}{step.from.point.x} {step.to.point.x}]{onward}"
  })

  parts.join(" ")
}

test "a step of exactly the limit is joined, and a longer one is a gap" {
  track = track_of([(0, 0, 0), (0, 5, 1), (0, 5, 2), (0, 11, 3), (0, 12, 4)])
  expect sketch(track) == "[0 1]>2 (1 2] [3 4]"
  expect (track.position_count, track.segment_count, track.gap_count) == (5, 3, 1)
}

test "a marked gap isn't bridged, however short" {
  var ship = recorder_of([(0, 0, 0), (0, 1, 1)])
  ship.add_gap()
  ship.add(fix_of(0, 1, 2))
  ship.add(fix_of(0, 2, 3))
  track = ship.finish()
  expect sketch(track) == "[0 1] [2 3]" and track.gap_count == 1
}

test "a stop doesn't break the track, which keeps the fixes at its start and its end" {
  track = track_of([(0, 0, 0), (0, 1, 0), (0, 2, 1), (0, 6, 1), (0, 10, 1), (0, 11, 2), (0, 12, 2)])
  expect sketch(track) == "[0 1]>2 (1 2]"
  expect steps(track).flat_map(step => [step.from.reading.time, step.to.reading.time])
    == [1000, 2000, 10_000, 11_000]
}

test "a lone position makes no track" {
  expect sketch(track_of([(0, 0, 0), (0, 10, 1), (0, 11, 1), (0, 20, 2)])) == ""
}

test "two lines are one pass only if the second starts when and where the first ends" {
  expect sketch(track_of([(0, 0, 0), (0, 1, 1), (1, 2, 2), (1, 3, 3)])) == "[0 1] [2 3]"
  expect sketch(track_of([(0, 0, 0), (0, 1, 1), (1, 2, 1), (1, 3, 3)])) == "[0 1]>3 (1 3]"
  expect sketch(track_of([(0, 0, 0), (0, 1, 1), (1, 7, 1), (1, 8, 3)])) == "[0 1] [1 3]"
  expect sketch(track_of([(0, 0, 0), (0, 1, 1), (1, 0, 1), (1, 1, 3)])) == "[0 1] [1 3]"
}

test "time may go back only at a new line or a marked gap" {
  var ship = recorder_of([(0, 9, 0)])
  expect not ship.can_add(fix_of(0, 8, 1))
  expect ship.can_add(fix_of(0, 9, 1)) and ship.can_add(fix_of(1, 8, 1))
  ship.add_gap()
  expect ship.can_add(fix_of(0, 8, 1))
}

test "a skipped line has no track, and its positions and gaps aren't counted" {
  track =
    track_of([(8, 0, 0), (8, 1, 1), (8, 9, 2), (0, 10, 3), (0, 11, 4), (8, 12, 5), (8, 13, 6)])
  expect sketch(track) == "[3 4]"
  expect (track.position_count, track.segment_count, track.gap_count) == (2, 1, 0)
}

test "no track joins a line's rows across a skipped line's, and that isn't a gap" {
  track = track_of([(0, 0, 0), (0, 1, 1), (8, 2, each(1, 2, 3)), (0, 3, 3), (0, 4, 4)])
  expect sketch(track) == "[0 1] [3 4]" and track.gap_count == 0
}

test "a line that carries on from a skipped one owns its start" {
  expect sketch(track_of([(8, 0, 0), (8, 1, 1), (0, 2, 1), (0, 3, 2)])) == "[1 2]"
}

test "a pass carries on through a skipped line only if the ship stands still there" {
  (before, after) = ([(LineId(0), 0, i32(0)), (0, 1, 1)], [(LineId(1), 14, i32(1)), (1, 15, 2)])
  expect sketch(track_of(before + [(8, 2, 1), (8, 6, 1), (9, 10, 1)] + after)) == "[0 1]>2 (1 2]"
  expect sketch(track_of(before + [(8, 2, 1), (8, 6, 7), (8, 10, 1)] + after)) == "[0 1] [1 2]"
  expect sketch(track_of(before + [(8, 2, 1), (8, 10, 1)] + after)) == "[0 1] [1 2]"
}

test "time may not go back within a skipped line either" {
  ship = recorder_of([(8, 9, 0)])
  expect not ship.can_add(fix_of(8, 8, 1)) and ship.can_add(fix_of(9, 8, 1))
}

test "a long track of large numbers reads back" {
  var ship = Recorder.new(Duration.from_ms(1 << 60))
  fixes = List.filled_by(70_000, n => {
    reading = Reading { time: n.pow(3), depth: n % 3 * 400_000_000_000_001 }
    Fix {
      line: 0,
      point: Point { x: i32(n % 2 * 2147483647), y: i32(n % 3 * 1073741823) },
      reading,
    }
  })

  for fix in fixes { ship.add(fix) }
  track = ship.finish()
  expect steps(track).map(step => step.to) == fixes[1..]
}
