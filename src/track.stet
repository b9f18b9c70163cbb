// The ship's track: which of the recorded positions are joined by segments.
import ./bits
import ./geometry { Meeting, Point, Segment }
import ./leg { Leg, Outline, Path, Place, Steps, most_fixes }
import ./rows { Reading }

// A line's place in the order in which the log first names them.
pub type LineId = u32

// A leg's place in the track.
pub type LegId = u32

// A segment is known by its leg and the place there of its start, and the next fix is its end.
pub type SegmentId = Int where 0 <= it < most_fixes << 32

pub inline fn segment_id(id: LegId, place: Place) -> SegmentId { Int(id) * most_fixes + place }
pub inline fn leg_of(id: SegmentId) -> LegId { LegId(id / most_fixes) }
pub inline fn place_of(id: SegmentId) -> Place { id % most_fixes }

pub data Fix { line: LineId, point: Point, reading: Reading }

// Each step in a leg is a segment unless the ship stood still, which it didn't in the first. A leg
// that doesn't open a pass starts at the point where the one before it ended.
pub data Track {
  legs: List<Leg> = [],
  outlines: List<Outline> = [],
  bytes: List<u8> = [],
  position_count: Size = 0,
  segment_count: Size = 0,
  gap_count: Size = 0,
}

pub fn Track.unpack(self, id: LegId, edit path: Path) { @legs[id].unpack(@bytes, edit path) }

pub inline fn Track.prefetch_leg(self, id: LegId) { @legs[id].prefetch(@bytes) }

pub inline fn Track.point(self, id: SegmentId) -> Point {
  own = @legs[leg_of(id)]
  own.point(@bytes, place_of(id))
}

// Returns the fix at which a segment starts.
pub fn Track.fix(self, id: SegmentId) -> Fix {
  own = @legs[leg_of(id)]
  Fix { line: own.line, point: @point(id), reading: own.reading(@bytes, place_of(id)) }
}

pub fn Track.segment(self, id: SegmentId) -> Segment {
  Segment { from: @point(id), to: @point(id + 1), opens: @opens(id) }
}

pub fn Track.opens(self, id: SegmentId) -> Bool { place_of(id) == 0 and @legs[leg_of(id)].opens }

// Unpacks a segment into each row of the steps. `has_repeats` only affects the speed.
pub inline fn Track.look_up(self, ids: [SegmentId], has_repeats: Bool, edit steps: Steps) {
  var row = 0, wide: u64 = 0
  while row < ids.size {
    id = ids[row]
    var end = row + 1
    while has_repeats and end < ids.size and ids[end] == id { end += 1 }
    own = @legs[leg_of(id)]
    if not steps.set(row, end, own, @bytes, place_of(id)) {
      wide |= bits.first_bits(end) & ~bits.first_bits(row)
    }

    row = end
  }

  steps.unpack()
  bits.each_set(wide, n => {
    own = @legs[leg_of(ids[n])]
    steps.set_wide(n, own, @bytes, place_of(ids[n]))
  })
}

pub inline fn Track.prefetch_step(self, id: SegmentId) {
  own = @legs[leg_of(id)]
  own.prefetch_step(@bytes, place_of(id))
}

// Returns where the ship went after this segment, or none if the track breaks off there.
pub fn Track.onward(self, id: SegmentId) -> Point? {
  (own, end) = (leg_of(id), @point(id + 1))
  for place in place_of(id) + 2..Int(@legs[own].size) {
    point = @point(segment_id(own, place))
    if point != end { return point }
  }

  next = try @legs.get(own + 1)
  if next.opens { none } else { @point(segment_id(own + 1, 1)) }
}

// Returns where two segments cross, if they do. The earlier one is the first in the log.
pub fn Track.crossing(self, earlier: SegmentId, later: SegmentId) -> Meeting? {
  geometry.crossing(@segment(earlier), @onward(earlier), @segment(later))
}
