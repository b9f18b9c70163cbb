// Joins fixes into legs, never across a gap. Parts of a log can be recorded side by side, and then
// appended in order.
//
// A skipped line's fixes make no legs and aren't counted, but still show where a pass breaks off.
import ./leg { Draft, most_fixes }
import ./shape { Shape }
import ./track { Fix, FixRow, LineId, Track, renumbered }

pub type TooManyPositions {}

pub type Recorder {
  pub readonly track: Track,
  draft: Draft = Draft {},
  line: LineId = 0,
  is_skipped: Bool = false,
  pub readonly is_after_gap: Bool,
  is_broken: Bool = false,  // There has been a break since the last leg.
}
  // Once there has been a fix, the draft ends with the latest one.
  claim @track.ends_with(@draft, @line, @is_skipped) and (@draft.size > 0 or @track.rows.is_empty())
  claim @is_broken == @track.breaks_before(@track.rows.size - @draft.size)
  claim every method { @track.max_gap == old @track.max_gap }
  // A marked gap is remembered until the next fix.
  claim every method except [add, add_gap, append] {
    @is_after_gap == old @is_after_gap and (not @is_after_gap or @track.rows == old @track.rows)
  }

pub fn Recorder.new(max_gap: Duration) -> Recorder {
  claim result.track.max_gap == max_gap and result.track.rows.is_empty()

  Recorder { track: Track.new(max_gap), is_after_gap: true }
}

// Makes a recorder for a part of the log that may carry on from the part before it.
pub fn Recorder.new_part(max_gap: Duration) -> Recorder {
  claim result.track.max_gap == max_gap and result.track.rows.is_empty()

  Recorder { track: Track.new(max_gap), is_after_gap: false }
}

// Makes room for this much of a typical log.
pub fn Recorder.reserve(edit self, log_bytes: Int) {
  claim @track.rows == old @track.rows

  @track.reserve(log_bytes)
}

// Records that the log itself marks a gap here.
pub fn Recorder.add_gap(edit self) {
  claim @is_after_gap and @track.rows == old @track.rows

  @is_after_gap = true
}

inline fn Recorder.latest(self) -> Fix? {
  claim is_last(result, @track.rows)

  if @draft.size == 0 { return none }
  Fix {
    line: @line,
    point: @draft.point(@draft.size - 1),
    reading: @draft.reading(@draft.size - 1),
    is_skipped: @is_skipped,
  }
}

spec fn is_last(latest: Fix?, rows: [FixRow]) -> Bool {
  row = rows.last() else return latest is none
  latest is some(fix) and fix.row(row.is_after_gap) == row
}

// Returns false if time runs backward within a line, as when the rows are out of order.
pub fn Recorder.can_add(self, fix: Fix) -> Bool {
  before = @latest() else return true
  @is_after_gap or before.line != fix.line or before.reading.time <= fix.reading.time
}

pub fn Recorder.add(edit self, fix: Fix) {
  // A line is skipped in all of its rows or in none.
  require @draft.size == 0 or fix.line != @line or fix.is_skipped == @is_skipped
  claim @track.rows == old @track.rows + [fix.row(old @is_after_gap)] and not @is_after_gap

  before = @latest() else fix
  is_break = @is_after_gap or not is_unbroken(before, fix, @track.max_gap)
  if is_break and @draft.size > 0 and before.line == fix.line and not fix.is_skipped {
    @track.count_gap()
  }

  is_apart = is_break or before.line != fix.line
  if is_apart or @draft.size == most_fixes { @end_leg() }
  if is_apart { @draft.drop_first(@draft.size) }

  @track.add_fix_rows(1, fix.is_skipped, proof_only([fix.row(@is_after_gap)]))
  @draft.push(fix.point, fix.reading)
  (@line, @is_skipped) = (fix.line, fix.is_skipped)
  (@is_after_gap, @is_broken) = (false, @is_broken or is_break)
}

// Returns the shape of the row that was just added, if it has one.
pub fn Recorder.learn_shape(edit self, row: [u8]) -> Shape? {
  claim @track.rows == old @track.rows

  Shape.learn(row, edit @draft)
}

// Adds rows from the start of the text for as long as they fit the shape and are joined to the fix
// before, and returns how many. The shape has to be from the latest fix's line.
pub inline fn Recorder.add_alike(edit self, edit shape: Shape, text: [u8]) -> Int {
  claim @track.rows.size == (old @track.rows).size + result
    and is_carried_on(@track.rows, old @track.rows)

  if @is_after_gap or shape.units != @draft.units { return 0 }
  longest_step = @track.max_gap.ms() / shape.units[leg.time]
  var count = 0
  loop {
    invariant @track.ends_with(@draft, @line, @is_skipped)
      and (@draft.size > 0 or @track.rows.is_empty())
    invariant @is_broken == @track.breaks_before(@track.rows.size - @draft.size)
    invariant @track.rows.size == (old @track.rows).size + count
      and is_carried_on(@track.rows, old @track.rows)

    spec (first, before) = (@draft.size, @track.rows)
    added = shape.read_rows(text[count * shape.row_size..], longest_step, edit @draft)
    proof steps_are_within(@draft, first, longest_step, @track.max_gap)
    @track.add_fix_rows(added, @is_skipped, proof_only(rows_of(@draft, first, @line, @is_skipped)))
    prove every n in 0..@draft.size {
      @draft.sample(n) == @track.rows[before.size - first + n].sample
        and @track.rows[before.size - first + n].line == @line
    }

    count += added
    if @draft.size < most_fixes { return count }
    @end_leg()
  }
}

proof fn steps_are_within(draft: Draft, first: Size, longest_step: Int, max_gap: Duration) {
  require first > 0,
    draft.is_valid(),
    longest_step * draft.units[leg.time] <= max_gap.ms(),
    max_gap >= 0s
  require every place in first..draft.size { 0 <= shape.time_step(draft, place) <= longest_step }
  claim every place in first..draft.size {
    0 <= (draft.sample(place).time - draft.sample(place - 1).time) * 1000 <= max_gap.micros()
  }
}

// The draft's fixes from `first` on, with no gap marked before any.
spec fn rows_of(draft: Draft, first: Size, line: LineId, is_skipped: Bool) -> [FixRow] {
  range_list(first, draft.size)
    .map(place => FixRow { line, sample: draft.sample(place), is_after_gap: false, is_skipped })
}

// Any new rows are of the latest line, and are skipped if it is.
pub spec fn is_carried_on(rows: [FixRow], before: [FixRow]) -> Bool {
  before.is_prefix_of(rows) and every n in before.size..rows.size {
    before.size > 0
      and rows[n].line == before[before.size - 1].line
      and rows[n].is_skipped == before[before.size - 1].is_skipped
  }
}

// A new line that starts where the last one just ended is the same pass, and doesn't cross it.
fn is_unbroken(before: Fix, fix: Fix, max_gap: Duration) -> Bool {
  // No step that's joined bridges a gap in time, runs backward in time, or moves between lines.
  claim if result and before.point != fix.point { is_sailed(before, fix, max_gap) }

  0 <= fix.reading.time - before.reading.time <= max_gap.ms()
    and (before.line == fix.line or before.point == fix.point)
}

spec fn is_sailed(from: Fix, to: Fix, max_gap: Duration) -> Bool {
  from.line == to.line and 0 <= (to.reading.time - from.reading.time) * 1000 <= max_gap.micros()
}

// Makes a leg of the draft if the ship moved, and leaves only its last fix. A move on a skipped
// line makes no leg, and ends the pass.
fn Recorder.end_leg(edit self) {
  claim @track.rows == old @track.rows and @track.is_complete()
  claim @draft.size == min(old @draft.size, 1)
    and @line == old @line
    and @is_skipped == old @is_skipped

  var still = 0
  while still + 1 < @draft.size and @draft.stands_still(still) {
    invariant 0 <= still <= max(@draft.size - 1, 0)
      and @track.reaches(min(@track.rows.size - @draft.size + still, @track.rows.size - 1))

    still += 1
  }

  if still > 0 { @draft.drop_first(still) }
  if @draft.size < 2 { return }
  if not @is_skipped { @track.add_leg(@draft, @line, @is_broken) }
  @is_broken = @is_skipped
  @draft.drop_first(@draft.size - 1)
}

// What a recorder has made of a part of the log, and the state that it leaves for the next part.
pub type Part {
  pub readonly track: Track,
  latest: Fix?,
  pub readonly is_after_gap: Bool,
  is_broken: Bool,
}
  claim @track.is_complete() and is_last(@latest, @track.rows)
  claim @is_broken == @track.breaks_before(@track.rows.size - 1)

pub fn Recorder.into_part(take self) -> Part {
  claim result.track.rows == @track.rows and result.is_after_gap == @is_after_gap

  latest = @latest()
  @end_leg()
  Part { track: take @track, latest, is_after_gap: @is_after_gap, is_broken: @is_broken }
}

// The part's first fix has to have been added here too, which joins it to what came before. `lines`
// has the id here of each of the part's lines.
pub fn Recorder.append(edit self, part: Part, lines: [LineId]) {
  proved require part.track.rows.is_empty() or @track.leads_to(part.track, lines)
  claim if part.track.rows.is_empty() {
    @track.rows == old @track.rows and @is_after_gap == (old @is_after_gap or part.is_after_gap)
  } else {
    @track.rows == old @track.rows + renumbered(part.track.rows, lines)[1..]
      and @is_after_gap == part.is_after_gap
  }

  latest = part.latest else {
    if part.is_after_gap { @add_gap() }
    return
  }

  @end_leg()
  @track.append(part.track, lines, @is_broken, @is_skipped)
  (@line, @is_skipped, @is_after_gap) = (lines[latest.line], latest.is_skipped, part.is_after_gap)
  @is_broken = (@is_broken and part.track.legs.is_empty()) or part.is_broken
  @draft.drop_first(@draft.size)
  @draft.push(latest.point, latest.reading)
  if @track.segment_count >= 1 << 31 { fail TooManyPositions {} }
}

pub fn Recorder.finish(take self) -> Track {
  claim result.rows == @track.rows and result.max_gap == @track.max_gap and result.is_complete()

  @end_leg()
  @track.pad()
  take @track
}
