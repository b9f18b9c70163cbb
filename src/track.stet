// The ship's track: which of the recorded positions are joined by segments.
import ./geometry { Meeting, Point, Segment }
import ./rows { Reading }

// A line's place in the order in which the log first names them.
pub type LineId = u32

// A segment is known by the place in `Track.fixes` of its start, and the next fix is its end.
pub type SegmentId = u32 where it < 1 << 31

// The segment that starts at a fix, if there is one, and whether another led to the same point.
type Departure = no_segment | opens | continues

pub data Fix { line: LineId, point: Point, reading: Reading }

pub type TooManyPositions {}

// Only fixes that start or end a segment are kept, so a stop of any length leaves at most two: the
// one on which the ship arrived, and the one on which it left.
pub type Track {
  pub readonly fixes: List<Fix> = [],
  departures: List<Departure> = [],
  max_gap: Duration,
  pub readonly position_count: Size = 0,
  pub readonly segment_count: Size = 0,
  pub readonly gap_count: Size = 0,
  latest: Fix? = none,
  state: State = :after_gap,
}
  claim @departures.size == @fixes.size
  // No segment bridges a gap in time, runs backward in time, or joins two lines.
  claim every i in 0..@departures.size {
    if @departures[i] != :no_segment {
      i + 1 < @fixes.size and is_sailed(@fixes[i], @fixes[i + 1], @max_gap)
    }
  }
  claim if @state == :moving { @fixes.size > 0 and @latest == @fixes[@fixes.size - 1] }

// What the ship was doing at the latest fix. While `waiting`, it hasn't moved since the last break.
type State = after_gap | waiting | moving | stopped

spec fn is_sailed(from: Fix, to: Fix, max_gap: Duration) -> Bool {
  from.line == to.line
    and from.point != to.point
    and 0 <= (to.reading.time - from.reading.time) * 1000 <= max_gap.micros()
}

pub fn Track.new(max_gap: Duration) -> Track { Track { max_gap } }

// Records that the log itself marks a gap here.
pub fn Track.add_gap(edit self) { @state = :after_gap }

// Returns false if time runs backward within a line, as when the rows are out of order.
pub fn Track.can_add(self, fix: Fix) -> Bool {
  before = @latest else return true
  @state == :after_gap or before.line != fix.line or before.reading.time <= fix.reading.time
}

pub fn Track.add(edit self, fix: Fix) {
  // A gap that the log marks is never bridged.
  claim if old @state == :after_gap { @departures == old @departures }

  if @fixes.size >= (1 << 31) - 2 { fail TooManyPositions {} }
  @position_count += 1
  before = @latest else fix
  if @state == :after_gap or not is_unbroken(before, fix, @max_gap) {
    if @latest is not none and before.line == fix.line { @gap_count += 1 }
    @state = :waiting
  } else if before.point == fix.point {
    if @state == :moving { @state = :stopped }
  } else {
    if @state != :moving {
      @fixes.push(before)
      @departures.push(:no_segment)
    }

    @departures[@departures.size - 1] = if @state == :waiting { :opens } else { :continues }
    @fixes.push(fix)
    @departures.push(:no_segment)
    @segment_count += 1
    @state = :moving
  }

  @latest = fix
}

// A new line that starts where the last one just ended is the same pass, and doesn't cross it.
fn is_unbroken(before: Fix, fix: Fix, max_gap: Duration) -> Bool {
  0 <= fix.reading.time - before.reading.time <= max_gap.ms()
    and (before.line == fix.line or before.point == fix.point)
}

pub fn Track.starts_segment(self, id: SegmentId) -> Bool { @departures[id] != :no_segment }

pub fn Track.segment(self, id: SegmentId) -> Segment {
  Segment { from: @fixes[id].point, to: @fixes[id + 1].point, opens: @departures[id] == :opens }
}

// Returns where the ship went after this segment, or none if the track breaks off there.
pub fn Track.onward(self, id: SegmentId) -> Point? {
  next = if @starts_segment(id + 1) { id + 1 } else { id + 2 }
  if @departures.get(next) == :continues { @fixes[next + 1].point } else { none }
}

// Returns where two segments cross, if they do. The earlier one is the first in the log.
pub fn Track.crossing(self, earlier: SegmentId, later: SegmentId) -> Meeting? {
  geometry.crossing(@segment(earlier), @onward(earlier), @segment(later))
}
