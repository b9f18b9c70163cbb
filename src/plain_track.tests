// The plain version of a track, which keeps its fixes in one list. Tests compare the packed one
// with it.
import ./geometry { Point, Segment }
import ./track { Fix }

// The segment that starts at a fix, if there is one, and whether another led to the same point.
type Departure = no_segment | opens | continues

// Only fixes that start or end a segment are kept, so a stop of any length leaves at most two: the
// one on which the ship arrived, and the one on which it left.
pub type PlainTrack {
  pub readonly fixes: List<Fix> = [],
  departures: List<Departure> = [],
  max_gap: Duration,
  pub readonly position_count: Size = 0,
  pub readonly segment_count: Size = 0,
  pub readonly gap_count: Size = 0,
  latest: Fix? = none,
  state: State = :after_gap,
}

// What the ship was doing at the latest fix. While `waiting`, it hasn't moved since the last break.
type State = after_gap | waiting | moving | stopped

pub fn PlainTrack.new(max_gap: Duration) -> PlainTrack { PlainTrack { max_gap } }

// Records that the log itself marks a gap here.
pub fn PlainTrack.add_gap(edit self) { @state = :after_gap }

// Returns false if time runs backward within a line, as when the rows are out of order.
pub fn PlainTrack.can_add(self, fix: Fix) -> Bool {
  before = @latest else return true
  @state == :after_gap or before.line != fix.line or before.reading.time <= fix.reading.time
}

pub fn PlainTrack.add(edit self, fix: Fix) {
  if not fix.is_skipped { @position_count += 1 }
  before = @latest else fix
  if @state == :after_gap or not is_unbroken(before, fix, @max_gap) {
    if @latest is not none and before.line == fix.line and not fix.is_skipped { @gap_count += 1 }
    @state = :waiting
  } else if before.point == fix.point {
    if @state == :moving { @state = :stopped }
  } else if fix.is_skipped {
    @state = :waiting
  } else {
    if @state != :moving {
      @fixes.push(before)
      @departures.push(:no_segment)
    }

    @departures[@departures.size - 1] = if @state == :waiting { :opens } else { :continues }
    @fixes.push(fix)
    @departures.push(:no_segment)
    @segment_count += 1
    @state = :moving
  }

  @latest = fix
}

// A new line that starts where the last one just ended is the same pass, and doesn't cross it.
fn is_unbroken(before: Fix, fix: Fix, max_gap: Duration) -> Bool {
  0 <= fix.reading.time - before.reading.time <= max_gap.ms()
    and (before.line == fix.line or before.point == fix.point)
}

pub fn PlainTrack.starts_segment(self, id: Size) -> Bool { @departures[id] != :no_segment }

pub fn PlainTrack.segment(self, id: Size) -> Segment {
  Segment { from: @fixes[id].point, to: @fixes[id + 1].point, opens: @departures[id] == :opens }
}

// Returns where the ship went after this segment, or none if the track breaks off there.
pub fn PlainTrack.onward(self, id: Size) -> Point? {
  next = if @starts_segment(id + 1) { id + 1 } else { id + 2 }
  if @departures.get(next) == :continues { @fixes[next + 1].point } else { none }
}
