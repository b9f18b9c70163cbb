// Joins fixes into legs, never across a gap. Parts of a log can be recorded side by side, and then
// appended in order.
import ./leg { Draft, Outline, most_fixes }
import ./shape { Shape }
import ./track { Fix, LineId, Track }

pub type TooManyPositions {}

// Once there has been a fix, the draft ends with the latest one.
pub type Recorder {
  max_gap: Duration,
  track: Track = Track {},
  draft: Draft = Draft {},
  line: LineId = 0,
  pub readonly is_after_gap: Bool,
  is_broken: Bool = false,  // There has been a break since the last leg.
}
  claim @draft.is_valid()

pub fn Recorder.new(max_gap: Duration) -> Recorder { Recorder { max_gap, is_after_gap: true } }

// Makes a recorder for a part of the log that may carry on from the part before it.
pub fn Recorder.new_part(max_gap: Duration) -> Recorder {
  Recorder { max_gap, is_after_gap: false }
}

// Makes room for this much of a typical log. That saves the copies that growing would leave behind.
pub fn Recorder.reserve(edit self, log_bytes: Int) {
  leg_count = log_bytes / (most_fixes * 32)
  @track.legs.reserve_exact(leg_count)
  @track.outlines.reserve_exact(leg_count)
  @track.bytes.reserve_exact(log_bytes / 8)
}

// Records that the log itself marks a gap here.
pub fn Recorder.add_gap(edit self) { @is_after_gap = true }

inline fn Recorder.latest(self) -> Fix? {
  if @draft.size == 0 { return none }
  Fix {
    line: @line,
    point: @draft.point(@draft.size - 1),
    reading: @draft.reading(@draft.size - 1),
  }
}

// Returns false if time runs backward within a line, as when the rows are out of order.
pub fn Recorder.can_add(self, fix: Fix) -> Bool {
  before = @latest() else return true
  @is_after_gap or before.line != fix.line or before.reading.time <= fix.reading.time
}

pub fn Recorder.add(edit self, fix: Fix) {
  @track.position_count += 1
  before = @latest() else fix
  if @is_after_gap or not is_unbroken(before, fix, @max_gap) {
    if @draft.size > 0 and before.line == fix.line { @track.gap_count += 1 }
    @end_leg(0)
    (@is_after_gap, @is_broken) = (false, true)
  } else if before.line != fix.line {
    @end_leg(0)
  } else if @draft.size == most_fixes {
    @end_leg(1)
  }

  @line = fix.line
  @draft.push(fix.point, fix.reading)
}

// Returns the shape of the row that was just added, if it has one.
pub fn Recorder.learn_shape(edit self, row: [u8]) -> Shape? { Shape.learn(row, edit @draft) }

// Adds rows from the start of the text for as long as they fit the shape and are joined to the fix
// before, and returns how many. The shape has to be from the latest fix's line.
pub inline fn Recorder.add_alike(edit self, edit shape: Shape, text: [u8]) -> Int {
  if @is_after_gap or shape.units != @draft.units { return 0 }
  longest_step = @max_gap.ms() / shape.units[leg.time]
  var count = 0
  loop {
    count += shape.read_rows(text[count * shape.row_size..], longest_step, edit @draft)
    if @draft.size < most_fixes { break }
    @end_leg(1)
  }

  @track.position_count += count
  count
}

// A new line that starts where the last one just ended is the same pass, and doesn't cross it.
fn is_unbroken(before: Fix, fix: Fix, max_gap: Duration) -> Bool {
  // No step that's joined bridges a gap in time, runs backward in time, or moves between lines.
  claim if result and before.point != fix.point { is_sailed(before, fix, max_gap) }

  0 <= fix.reading.time - before.reading.time <= max_gap.ms()
    and (before.line == fix.line or before.point == fix.point)
}

spec fn is_sailed(from: Fix, to: Fix, max_gap: Duration) -> Bool {
  from.line == to.line and 0 <= (to.reading.time - from.reading.time) * 1000 <= max_gap.micros()
}

// Makes a leg of the draft if the ship moved, and leaves only its last `kept` fixes.
fn Recorder.end_leg(edit self, kept: Int) {
  var still = 0
  while still + 1 < @draft.size and @draft.stands_still(still) { still += 1 }
  if still > 0 { @draft.drop_first(still) }
  if @draft.size >= 2 { @push_leg() }
  @draft.drop_first(@draft.size - kept)
}

fn Recorder.push_leg(edit self) {
  (packed, outline) = leg.pack(@draft, edit @track.bytes)
  @track.legs.push(packed.placed(0, @line, @is_broken))
  holds_course = not @is_broken and (@track.outlines.last()?.courses else 0) & outline.courses != 0
  @track.outlines.push(Outline { ..outline, holds_course })
  @track.segment_count += if outline.courses != 0 { @draft.size - 1 } else { @draft.move_count() }
  @is_broken = false
}

// What a recorder has made of a part of the log, and the state that it leaves for the next part.
pub type Part { track: Track, latest: Fix?, is_after_gap: Bool, is_broken: Bool }

pub fn Recorder.into_part(take self) -> Part {
  latest = @latest()
  @end_leg(0)
  Part { track: take @track, latest, is_after_gap: @is_after_gap, is_broken: @is_broken }
}

// The part's first fix has to have been added here too, which joins it to what came before. `lines`
// has the id here of each of the part's lines.
pub fn Recorder.append(edit self, part: Part, lines: [LineId]) {
  latest = part.latest else {
    if part.is_after_gap { @add_gap() }
    return
  }

  @end_leg(0)
  for own in part.track.legs {
    @track.legs.push(own.placed(@track.bytes.size, lines[own.line], own.opens or @is_broken))
    @is_broken = false
  }

  @track.outlines.extend(part.track.outlines)
  @track.position_count += part.track.position_count - 1
  @track.segment_count += part.track.segment_count
  @track.gap_count += part.track.gap_count
  @track.bytes.extend(part.track.bytes)
  if @track.segment_count >= 1 << 31 { fail TooManyPositions {} }

  (@line, @is_after_gap) = (lines[latest.line], part.is_after_gap)
  @is_broken = @is_broken or part.is_broken
  @draft.push(latest.point, latest.reading)
}

pub fn Recorder.finish(take self) -> Track {
  @end_leg(0)
  @track.bytes.grow_by(leg.slack, 0)
  take @track
}
