// Each fix is a line, a time in seconds and an x. Steps of up to 5 seconds are joined.
fn track_of(fixes: [(LineId, Int, i32)]) -> Track {
  var track = Track.new(5s)
  for fix in fixes { track.add(fix_of(fix.0, fix.1, fix.2)) }
  track
}

fn fix_of(line: LineId, seconds: Int, x: i32) -> Fix {
  Fix { line, point: Point { x, y: 0 }, reading: Reading { time: seconds * 1000, depth: none } }
}

// Writes a segment as `[0 1]` if it opens a track and as `(0 1]` if not, then `>` and the next x.
fn Track.sketch(self) -> Text {
  var parts = List<Text>()
  for place in 0..@fixes.size {
    id = SegmentId(place)
    if not @starts_segment(id) { continue }
    segment = @segment(id)
    onward = if @onward(id) is some(point) { ">{point.x}" } else { "" }
    parts.push("{if segment.opens { "[" } else { "(" }}{segment.from.x} {segment.to.x}]{onward}")
  }

  parts.join(" ")
}

test "a step of exactly the limit is joined, and a longer one is a gap" {
  track = track_of([(0, 0, 0), (0, 5, 1), (0, 5, 2), (0, 11, 3), (0, 12, 4)])
  expect track.sketch() == "[0 1]>2 (1 2] [3 4]"
  expect (track.position_count, track.segment_count, track.gap_count) == (5, 3, 1)
}

test "a marked gap isn't bridged, however short" {
  var track = track_of([(0, 0, 0), (0, 1, 1)])
  track.add_gap()
  track.add(fix_of(0, 1, 2))
  track.add(fix_of(0, 2, 3))
  expect track.sketch() == "[0 1] [2 3]" and track.gap_count == 1
}

test "a stop doesn't break the track, and keeps only its first and last fixes" {
  track = track_of([(0, 0, 0), (0, 1, 0), (0, 2, 1), (0, 6, 1), (0, 10, 1), (0, 11, 2), (0, 12, 2)])
  expect track.sketch() == "[0 1]>2 (1 2]"
  expect track.fixes.map(fix => fix.reading.time) == [1000, 2000, 10_000, 11_000]
}

test "a lone position makes no track" {
  expect track_of([(0, 0, 0), (0, 10, 1), (0, 11, 1), (0, 20, 2)]).sketch() == ""
}

test "two lines are one pass only if the second starts when and where the first ends" {
  expect track_of([(0, 0, 0), (0, 1, 1), (1, 2, 2), (1, 3, 3)]).sketch() == "[0 1] [2 3]"
  expect track_of([(0, 0, 0), (0, 1, 1), (1, 2, 1), (1, 3, 3)]).sketch() == "[0 1]>3 (1 3]"
  expect track_of([(0, 0, 0), (0, 1, 1), (1, 7, 1), (1, 8, 3)]).sketch() == "[0 1] [1 3]"
  expect track_of([(0, 0, 0), (0, 1, 1), (1, 0, 1), (1, 1, 3)]).sketch() == "[0 1] [1 3]"
}

test "time may go back only at a new line or a marked gap" {
  var track = track_of([(0, 9, 0)])
  expect not track.can_add(fix_of(0, 8, 1))
  expect track.can_add(fix_of(0, 9, 1)) and track.can_add(fix_of(1, 8, 1))
  track.add_gap()
  expect track.can_add(fix_of(0, 8, 1))
}
