// The ship's track: which of the recorded positions are joined by segments.
part proofs/track, proofs/pairs

import masks
import ./bits { set_bits }
import ./cell { Cell, Level, has_point, is_near, passes }
import ./geometry { Meeting, Point, Segment, is_crossing }
import ./leg { Draft, Leg, Outline, Path, Place, Sample, Steps, most_fixes }
import ./rows { Reading }
import ./sieve

// A line's place in the order in which the log first names them.
pub type LineId = u32

// A leg's place in the track.
pub type LegId = u32

// A segment is known by its leg and the place there of its start, and the next fix is its end.
pub type SegmentId = Int where 0 <= it < most_fixes << 32

pub inline fn segment_id(id: LegId, place: Place) -> SegmentId { Int(id) * most_fixes + place }
pub inline fn leg_of(id: SegmentId) -> LegId { LegId(id / most_fixes) }
pub inline fn place_of(id: SegmentId) -> Place { id % most_fixes }

pub data Pair { earlier: SegmentId, later: SegmentId }

// Positions further apart in time than this aren't joined.
pub type MaxGap = Duration where it >= 0s, "can't be negative"

// A fix is skipped if its line isn't part of the survey.
pub data Fix { line: LineId, point: Point, reading: Reading, is_skipped: Bool = false }

// A row of the log that has a position, as claims see it, and whether a gap is marked before it.
pub spec data FixRow { line: Int, sample: Sample, is_after_gap: Bool, is_skipped: Bool }

pub spec fn Fix.row(self, is_after_gap: Bool) -> FixRow {
  FixRow {
    line: @line,
    sample: leg.sample_of(@point, @reading),
    is_after_gap,
    is_skipped: @is_skipped,
  }
}

// No gap is marked before row n, and the row before it is of the same line and at most `max_gap`
// earlier.
pub spec fn is_joined(rows: [FixRow], n: Int, max_gap: Duration) -> Bool {
  0 < n < rows.size
    and not rows[n].is_after_gap
    and rows[n].line == rows[n - 1].line
    and 0 <= (rows[n].sample.time - rows[n - 1].sample.time) * 1000 <= max_gap.micros()
}

// The ship sailed to none of the rows after `from`, up to and including `to`, but for skipped ones.
pub spec fn has_no_track(rows: [FixRow], from: Int, to: Int, max_gap: Duration) -> Bool {
  every n in from + 1..to + 1 {
    if is_joined(rows, n, max_gap) and not rows[n].is_skipped {
      rows[n].sample.x == rows[n - 1].sample.x and rows[n].sample.y == rows[n - 1].sample.y
    }
  }
}

// The ship stayed where it was from row `from` to row `to`, with no gap, though the line may have
// changed. From row 0, the log doesn't start with a gap either.
pub spec fn is_one_stop(rows: [FixRow], from: Int, to: Int, max_gap: Duration) -> Bool {
  every n in (if from <= 0 { 0 } else { from + 1 })..min(to + 1, rows.size) {
    is_stopped(rows, n, max_gap)
  }
}

spec fn is_stopped(rows: [FixRow], n: Int, max_gap: Duration) -> Bool {
  require 0 <= n < rows.size

  (before, own) = (rows[max(n - 1, 0)].sample, rows[n].sample)
  not rows[n].is_after_gap
    and before.x == own.x
    and before.y == own.y
    and 0 <= (own.time - before.time) * 1000 <= max_gap.micros()
}

// The leg's fixes are the rows from `first` on. None is skipped, and there's no gap between any
// two.
pub spec fn is_run(own: Leg, rows: [FixRow], first: Int, max_gap: Duration) -> Bool {
  0 <= first <= rows.size - own.size
    and rows[first].line == own.line
    and (every n in 0..Int(own.size) { own.samples[n] == rows[first + n].sample })
    and (every n in first..first + own.size { not rows[n].is_skipped })
    and (every n in first + 1..first + own.size { is_joined(rows, n, max_gap) })
}

// Each step in a leg is a segment unless the ship stood still, which it didn't in the first. A leg
// that doesn't open a pass starts at the point where the one before it ended.
//
// Only proofs keep the log's `rows`, and the row at which each leg starts.
pub type Track {
  pub readonly max_gap: MaxGap,
  pub readonly legs: List<Leg> = [],
  pub readonly outlines: List<Outline> = [],
  bytes: List<u8> = [],
  row_count: Size = 0,
  pub readonly position_count: Size = 0,
  pub readonly segment_count: Size = 0,
  pub readonly gap_count: Size = 0,
  pub readonly rows: ProofOnly<List<FixRow>> = proof_only([]),
  first_rows: ProofOnly<List<Int>> = proof_only([]),
}
  claim @rows.size == @row_count and @outlines.size == @legs.size and @first_rows.size == @legs.size
  claim @position_count == @rows.count(row => not row.is_skipped)
  claim every n, own in @legs { own.is_in(@bytes) and @outlines[n].is_true_of(own.samples) }
  // No step bridges a marked gap or a gap in time, runs backward in time, joins two lines or has a
  // skipped row at either end.
  claim every n, own in @legs { is_run(own, @rows, @first_rows[n], @max_gap) }
  claim every own in @legs { own.step(0).from != own.step(0).to }
  // No step is in two legs, and no track is left out before a leg.
  claim every n in 0..@legs.size {
    end = end_row(@legs, @first_rows, n)
    end <= @first_rows[n] and has_no_track(@rows, end, @first_rows[n], @max_gap)
  }
  // A pass carries on over a stop, and never over a gap.
  claim every n, own in @legs {
    own.opens != is_one_stop(@rows, end_row(@legs, @first_rows, n), @first_rows[n], @max_gap)
  }
  claim every n, outline in @outlines {
    if outline.holds_course {
      n > 0 and not @legs[n].opens and @outlines[n - 1].courses & outline.courses != 0
    }
  }

// The last row of the first `count` legs.
spec fn end_row(legs: [Leg], first_rows: [Int], count: Int) -> Int {
  if 0 < count <= min(legs.size, first_rows.size) {
    first_rows[count - 1] + legs[count - 1].size - 1
  } else {
    0
  }
}

// All of the track as far as this row is in the legs, and no more.
pub spec fn Track.reaches(self, row: Int) -> Bool {
  end = end_row(@legs, @first_rows, @legs.size)
  end <= max(row, 0) and has_no_track(@rows, end, row, @max_gap)
}

// A leg that started at this row would open a pass.
pub spec fn Track.breaks_before(self, row: Int) -> Bool {
  not is_one_stop(@rows, end_row(@legs, @first_rows, @legs.size), row, @max_gap)
}

pub spec fn Track.is_complete(self) -> Bool { @reaches(@rows.size - 1) }

pub fn Track.new(max_gap: MaxGap) -> Track { Track { max_gap } }

// Makes room for this much of a typical log. That saves the copies that growing would leave behind.
pub fn Track.reserve(edit self, log_bytes: Int) {
  claim identical(self, old self)

  leg_count = log_bytes / (most_fixes * 32)
  @legs.reserve_exact(leg_count)
  @outlines.reserve_exact(leg_count)
  @bytes.reserve_exact(log_bytes / 8)
}

pub inline fn Track.count_gap(edit self) { @gap_count += 1 }

// Adds the rows that the proofs rest on, and counts them as positions unless they're skipped.
pub inline fn Track.add_fix_rows(
  edit self,
  count: Size,
  is_skipped: Bool,
  rows: ProofOnly<List<FixRow>>,
) {
  proved require rows.size == count, every row in rows { row.is_skipped == is_skipped }
  claim @rows == old @rows + rows and @max_gap == old @max_gap
  claim every row in -1..(old @rows).size {
    if (old self).reaches(row) { @reaches(row) }
  }

  claim @legs == old @legs and @first_rows == old @first_rows
  claim every row in -1..(old @rows).size { @breaks_before(row) == (old self).breaks_before(row) }

  @row_count += count
  if not is_skipped { @position_count += count }
  @rows = proof_only(@rows + rows)
}

// The draft has the latest rows, which are all of this line and have no gap between them.
pub spec fn Track.ends_with(self, draft: Draft, line: LineId, is_skipped: Bool) -> Bool {
  first = @rows.size - draft.size
  draft.is_valid()
    and first >= 0
    and @reaches(min(first, @rows.size - 1))
    and (every n in 0..draft.size {
      draft.sample(n) == @rows[first + n].sample
        and @rows[first + n].line == line
        and @rows[first + n].is_skipped == is_skipped
    })
    and (every n in first + 1..@rows.size { is_joined(@rows, n, @max_gap) })
}

pub fn Track.add_leg(edit self, draft: Draft, line: LineId, opens: Bool) {
  proved require @ends_with(draft, line, false), not draft.stands_still(0)
  proved require opens == @breaks_before(@rows.size - draft.size)
  claim not @breaks_before(@rows.size - 1)
  claim @is_complete() and @rows == old @rows and @max_gap == old @max_gap

  (packed, outline) = leg.pack(draft, edit @bytes)
  own = packed.placed(0, line, opens)
  proof leg.moved_leg_is_in(packed, @bytes, own, @bytes, 0)
  proof legs_stay_in(@legs, old @bytes, @bytes)
  holds_course = not opens and (@outlines.last()?.courses else 0) & outline.courses != 0
  @legs.push(own)
  @outlines.push(Outline { ..outline, holds_course })
  @first_rows = proof_only(@first_rows + [@row_count - draft.size])
  @segment_count += if outline.courses != 0 { draft.size - 1 } else { draft.move_count() }
}

// Gives each row the id that its line has in `lines`.
pub spec fn renumbered(rows: [FixRow], lines: [LineId]) -> [FixRow] {
  rows.map(row => FixRow { ..row, line: Int(lines.get(row.line) else 0) })
}

// Each of the rows' lines has an id of its own.
pub spec fn has_ids(rows: [FixRow], lines: [LineId]) -> Bool {
  (every row in rows { 0 <= row.line < lines.size }) and every j in 0..lines.size {
    every i in 0..j { lines[i] != lines[j] }
  }
}

// The part's first row is this track's last.
pub spec fn Track.leads_to(self, part: Track, lines: [LineId]) -> Bool {
  has_ids(part.rows, lines)
    and @rows.last() is some(last)
    and part.rows.first() is some(first)
    and last.sample == first.sample
    and (last.is_after_gap or not first.is_after_gap)
    and last.line == lines[first.line]
    and last.is_skipped == first.is_skipped
}

// If `opens` is true, the part's first leg opens a pass. `is_skipped` is about the row that's in
// both.
pub fn Track.append(edit self, part: Track, lines: [LineId], opens: Bool, is_skipped: Bool) {
  require part.max_gap == @max_gap
  proved require @is_complete(), part.is_complete(), @leads_to(part, lines)
  proved require opens == @breaks_before(@rows.size - 1), is_skipped == part.rows[0].is_skipped
  claim @breaks_before(@rows.size - 1)
    == ((opens and part.legs.is_empty()) or part.breaks_before(part.rows.size - 1))
  claim @rows == old @rows + renumbered(part.rows, lines)[1..]
  claim @is_complete() and @max_gap == old @max_gap

  spec shift = @row_count - 1
  (leg_count, byte_count) = (@legs.size, @bytes.size)
  @bytes.extend(part.bytes)
  for n, own in part.legs {
    invariant @legs.size == leg_count + n and @legs[..leg_count] == old @legs
    invariant every i in 0..n {
      @legs[leg_count + i].is_moved(part.legs[i], byte_count)
        and @legs[leg_count + i].opens == (part.legs[i].opens or (opens and i == 0))
        and lines.get(part.legs[i].line) == @legs[leg_count + i].line
    }

    @legs.push(own.placed(byte_count, lines[own.line], own.opens or (opens and n == 0)))
  }

  @outlines.extend(part.outlines)
  @row_count += part.row_count - 1
  @position_count += part.position_count - Int(not is_skipped)
  @segment_count += part.segment_count
  @gap_count += part.gap_count
  @rows = proof_only(@rows + renumbered(part.rows, lines)[1..])
  @first_rows = proof_only(@first_rows + part.first_rows.map(first => first + shift))

  proof legs_stay_in(old @legs, old @bytes, @bytes)
  prove every n in leg_count..@legs.size {
    @legs[n].is_in(@bytes) and @outlines[n].is_true_of(@legs[n].samples)
  } by {
    leg.moved_leg_is_in(part.legs[n - leg_count], part.bytes, @legs[n], @bytes, byte_count)
  }

  proof stops_are_appended(old @rows, part.rows, lines, @rows, @max_gap)
  proof rows_are_appended(old @rows, part.rows, lines, @rows, @max_gap)
  prove every n in 0..@legs.size { is_run(@legs[n], @rows, @first_rows[n], @max_gap) } by {
    if n < leg_count {
      run_moves((old @legs)[n], old @rows, (old @first_rows)[n], @legs[n], @rows, 0, @max_gap)
    } else {
      run_moves(
        part.legs[n - leg_count],
        part.rows,
        part.first_rows[n - leg_count],
        @legs[n],
        @rows,
        shift,
        @max_gap,
      )
    }
  }

  prove every n in 0..leg_count + 1 {
    end_row(@legs, @first_rows, n) == end_row(old @legs, old @first_rows, n)
  }

  prove every n in leg_count + 1..@legs.size + 1 {
    end_row(@legs, @first_rows, n) == shift + end_row(part.legs, part.first_rows, n - leg_count)
  }
}

// Legs are read a vector at a time, so some bytes have to follow the last.
pub fn Track.pad(edit self) {
  claim identical(self, Track { ..old self, bytes: @bytes })

  @bytes.grow_by(leg.slack, 0)
  proof legs_stay_in(@legs, old @bytes, @bytes)
}

// There's a fix with this id.
pub spec fn Track.has(self, id: Int) -> Bool {
  0 <= id and id / most_fixes < @legs.size and id % most_fixes < @legs[id / most_fixes].size
}

pub spec fn Track.sample(self, id: Int) -> Sample {
  require @has(id)

  @legs[id / most_fixes].samples[id % most_fixes]
}

// There's a step from the fix with this id to the next.
pub spec fn Track.has_step(self, id: SegmentId) -> Bool {
  @legs.get(leg_of(id)) is some(own) and place_of(id) + 1 < own.size
}

pub spec fn Track.step(self, id: SegmentId) -> Segment {
  require @has_step(id)

  @legs[leg_of(id)].step(place_of(id))
}

// The next other point that the pass comes to after this step, if it goes on.
pub spec fn Track.next_point(self, id: SegmentId) -> Point? {
  opaque
  if not @has_step(id) { return none }
  own = @legs[leg_of(id)]
  if own.next_point(place_of(id) + 1, @step(id).to) is some(point) { return point }
  next = try @legs.get(leg_of(id) + 1)
  if next.opens { none } else { next.step(0).to }
}

pub spec fn Track.has_steps(self, pair: Pair) -> Bool {
  @has_step(pair.earlier) and @has_step(pair.later)
}

pub spec fn Track.crosses_at(self, pair: Pair, at: Meeting) -> Bool {
  @has_steps(pair)
    and is_crossing(@step(pair.earlier), @next_point(pair.earlier), @step(pair.later), at)
}

pub spec fn Track.crosses(self, pair: Pair) -> Bool {
  opaque
  any at: Meeting { @crosses_at(pair, at) }
}

// The pair is in the log's order, and crosses at a point in the cell.
pub spec fn Track.crosses_in(self, pair: Pair, cell: Cell) -> Bool {
  opaque
  pair.earlier < pair.later and any at: Meeting {
    @crosses_at(pair, at) and has_point(cell, @step(pair.later), at.on_later)
  }
}

// Each id is that of a step before the later one.
pub spec fn Track.are_before(self, ids: [Int], later: SegmentId) -> Bool {
  every id in ids { 0 <= id < later and @has_step(id) }
}

// The list has kept its ids, and has only gained those of steps before the later one.
pub spec fn Track.gains_steps(self, ids: [Int], before: [Int], later: SegmentId) -> Bool {
  before.is_prefix_of(ids)
    and every n in before.size..ids.size { 0 <= ids[n] < later and @has_step(ids[n]) }
}

// Some point of the leg is in the cell.
pub spec fn Track.enters(self, id: Int, cell: Cell) -> Bool {
  @legs.get(id) is some(own) and any place in 0..own.size - 1 { passes(own.step(place), cell) }
}

// The path has this leg's steps.
pub spec fn Track.is_unpacked(self, id: LegId, path: Path) -> Bool {
  @legs.get(id) is some(own)
    and path.step_count == own.size - 1
    and path.opens == own.opens
    and every place in 0..path.step_count { path.segment(place) == own.step(place) }
}

pub fn Track.unpack(self, id: LegId, edit path: Path) {
  claim @is_unpacked(id, path)

  @legs[id].unpack(@bytes, edit path)
}

pub inline fn Track.prefetch_leg(self, id: LegId) { @legs[id].prefetch(@bytes) }

pub inline fn Track.point(self, id: SegmentId) -> Point {
  claim if @has(id) { result.x == @sample(id).x and result.y == @sample(id).y }

  own = @legs[leg_of(id)]
  own.point(@bytes, place_of(id))
}

// Returns the fix at which a segment starts.
pub fn Track.fix(self, id: SegmentId) -> Fix {
  // It's just what the log gave.
  claim if @has(id) {
    row = @rows[@first_rows[leg_of(id)] + place_of(id)]
    result.row(row.is_after_gap) == row
  }

  own = @legs[leg_of(id)]
  Fix { line: own.line, point: @point(id), reading: own.reading(@bytes, place_of(id)) }
}

pub fn Track.segment(self, id: SegmentId) -> Segment {
  claim if @has_step(id) { result == @step(id) }

  Segment { from: @point(id), to: @point(id + 1), opens: @opens(id) }
}

pub fn Track.opens(self, id: SegmentId) -> Bool { place_of(id) == 0 and @legs[leg_of(id)].opens }

// Unpacks a segment into each row of the steps. `has_repeats` only affects the speed.
pub inline fn Track.look_up(self, ids: [SegmentId], has_repeats: Bool, edit steps: Steps) {
  proved require ids.size <= leg.step_count
  claim every n, id in ids {
    if @has_step(id) { steps.has_step(n, @legs[leg_of(id)], place_of(id)) }
  }

  var row = 0, wide: u64 = 0
  while row < ids.size {
    invariant every n in 0..row {
      leg_of(ids[n]) < @legs.size
        and steps.is_set(n, @legs[leg_of(ids[n])], @bytes, place_of(ids[n]))
    }

    invariant every n in 0..64 {
      has_bit(wide, n) == (n < row and not @legs[leg_of(ids[n])].is_narrow())
    }

    id = ids[row]
    var end = row + 1
    while has_repeats and end < ids.size and ids[end] == id {
      invariant row < end <= ids.size and every n in row..end { ids[n] == id }

      end += 1
    }

    own = @legs[leg_of(id)]
    if not steps.set(row, end, own, @bytes, place_of(id)) {
      wide |= bits.first_bits(end) & ~bits.first_bits(row)
    }

    row = end
  }

  steps.unpack()
  prove every n, id in ids {
    if @has_step(id) and not has_bit(wide, n) { steps.has_step(n, @legs[leg_of(id)], place_of(id)) }
  } by {
    leg.narrow_step_is_unpacked(steps, n, @legs[leg_of(id)], @bytes, place_of(id))
  }

  for n in set_bits(wide) {
    invariant _rest.mask == wide and every k, id in ids {
      if @has_step(id) {
        steps.is_labeled(k, @legs[leg_of(id)], place_of(id))
          and (has_bit(wide, k) and k >= _rest.done
            or steps.has_step(k, @legs[leg_of(id)], place_of(id)))
      }
    }

    own = @legs[leg_of(ids[n])]
    steps.set_wide(n, own, @bytes, place_of(ids[n]))
  }
}

pub inline fn Track.prefetch_step(self, id: SegmentId) {
  own = @legs[leg_of(id)]
  own.prefetch_step(@bytes, place_of(id))
}

// Returns where the ship went after this segment, or none if the track breaks off there.
pub fn Track.onward(self, id: SegmentId) -> Point? {
  claim if @has_step(id) { result == @next_point(id) }

  (own, end) = (leg_of(id), @point(id + 1))
  prove if @has_step(id) { end == @step(id).to }
  for place in place_of(id) + 2..Int(@legs[own].size) {
    invariant @legs[own].next_point(place - 1, end) == @legs[own].next_point(place_of(id) + 1, end)

    point = @point(segment_id(own, place))
    if point != end { return point }
  }

  next = try @legs.get(own + 1)
  if next.opens { none } else { @point(segment_id(own + 1, 1)) }
}

// Returns where two segments cross, if they do. The earlier one is the first in the log.
pub fn Track.crossing(self, earlier: SegmentId, later: SegmentId) -> Meeting? {
  spec pair = Pair { earlier, later }
  claim if @has_steps(pair) {
    if result is some(at) { @crosses_at(pair, at) } else { not @crosses(pair) }
  }

  proof exact_test_decides(self, Pair { earlier, later })
  geometry.crossing(@segment(earlier), @onward(earlier), @segment(later))
}
