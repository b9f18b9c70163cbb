// Why a track's claims last as it grows.
part of track

proof fn legs_stay_in(legs: [Leg], bytes: [u8], more: [u8]) {
  require bytes.is_prefix_of(more), every own in legs { own.is_in(bytes) }
  claim every own in legs { own.is_in(more) }

  prove every own in legs { own.is_in(more) } by { leg.moved_leg_is_in(own, bytes, own, more, 0) }
}

// The longer list has the same samples, skipped rows and joins, `shift` rows further on.
spec fn has_rows(all: [FixRow], rows: [FixRow], shift: Int, max_gap: Duration) -> Bool {
  0 <= shift <= all.size - rows.size
    and (every n in shift..shift + rows.size {
      all[n].sample == rows[n - shift].sample and all[n].is_skipped == rows[n - shift].is_skipped
    })
    and (every n in shift + 1..shift + rows.size {
      is_joined(all, n, max_gap) == is_joined(rows, n - shift, max_gap)
    })
}

proof fn stops_are_appended(
  rows: [FixRow],
  part: [FixRow],
  lines: [LineId],
  all: [FixRow],
  max_gap: MaxGap,
) {
  spec shift = rows.size - 1

  require rows.size > 0, part.size > 0, all == rows + renumbered(part, lines)[1..]
  require rows[shift].sample == part[0].sample, rows[shift].is_after_gap or not part[0].is_after_gap

  claim every from in 0..rows.size {
    every to in 0..rows.size {
      is_one_stop(all, from, to, max_gap) == is_one_stop(rows, from, to, max_gap)
    }
  }

  claim every from in 1..part.size {
    every to in 0..part.size {
      is_one_stop(all, shift + from, shift + to, max_gap) == is_one_stop(part, from, to, max_gap)
    }
  }

  claim every from in 0..rows.size {
    every to in 0..part.size {
      if from == 0 or from < shift or not rows[shift].is_after_gap {
        is_one_stop(all, from, shift + to, max_gap)
          == (is_one_stop(rows, from, shift, max_gap) and is_one_stop(part, 0, to, max_gap))
      }
    }
  }
}

proof fn rows_are_appended(
  rows: [FixRow],
  part: [FixRow],
  lines: [LineId],
  all: [FixRow],
  max_gap: Duration,
) {
  require rows.size > 0,
    part.size > 0,
    has_ids(part, lines),
    all == rows + renumbered(part, lines)[1..]
  require rows[rows.size - 1].sample == part[0].sample,
    rows[rows.size - 1].line == lines[part[0].line],
    rows[rows.size - 1].is_skipped == part[0].is_skipped
  claim has_rows(all, rows, 0, max_gap), has_rows(all, part, rows.size - 1, max_gap)
  claim every n in 0..part.size { all[rows.size - 1 + n].line == lines[part[n].line] }
}

proof fn run_moves(
  own: Leg,
  rows: [FixRow],
  first: Int,
  moved: Leg,
  all: [FixRow],
  shift: Int,
  max_gap: Duration,
) {
  require is_run(own, rows, first, max_gap), has_rows(all, rows, shift, max_gap)
  require moved.samples == own.samples, moved.line == all[shift + first].line
  claim is_run(moved, all, shift + first, max_gap)
}

pub proof fn step_is_in_outline(track: Track, id: Int, place: Int) {
  require 0 <= id < track.legs.size, 0 <= place < track.legs[id].size - 1

  spec step = track.legs[id].step(place)
  spec outline = track.outlines[id]
  spec samples = track.legs[id].samples
  claim step.from.x == samples[place].x and step.from.y == samples[place].y
  claim step.to.x == samples[place + 1].x and step.to.y == samples[place + 1].y
  claim outline.allows(step.to.x - step.from.x, step.to.y - step.from.y)
  claim every point in [step.from, step.to] {
    outline.bounds.left <= point.x <= outline.bounds.right
      and outline.bounds.bottom <= point.y <= outline.bounds.top
  }
}

pub proof fn entered_cell_is_near(track: Track, id: Int, own: Cell) {
  claim if track.enters(id, own) { is_near(own, track.outlines[id].bounds) }

  if track.legs.get(id) is some(sailed) {
    prove every place in 0..sailed.size - 1 {
      if passes(sailed.step(place), own) { is_near(own, track.outlines[id].bounds) }
    } by {
      step_is_in_outline(track, id, place)
    }
  }
}

pub proof fn exact_test_decides(track: Track, pair: Pair) {
  claim if track.has_steps(pair)
      and geometry.crossing(
        track.step(pair.earlier),
        track.next_point(pair.earlier),
        track.step(pair.later),
      ) is some(at) {
    track.crosses_at(pair, at) and track.crosses(pair)
  }

  claim if track.crosses(pair) {
    track.has_steps(pair)
      and geometry.crossing(
        track.step(pair.earlier),
        track.next_point(pair.earlier),
        track.step(pair.later),
      ) is not none
  }

  if track.has_steps(pair) {
    (earlier, onward, later) =
      (track.step(pair.earlier), track.next_point(pair.earlier), track.step(pair.later))
    geometry.only_crossings_are_found(earlier, onward, later)
    prove every at: Meeting {
      if track.crosses_at(pair, at) { geometry.crossing(earlier, onward, later) is not none }
    } by {
      geometry.every_crossing_is_found(earlier, onward, later, at)
    }
  }
}

pub proof fn quarter_is_in_whole(track: Track, id: Int, quarter: Cell, whole: Cell) {
  require cell.is_quarter(quarter, whole)
  claim if track.enters(id, quarter) { track.enters(id, whole) }

  if track.legs.get(id) is some(own) {
    prove every place in 0..own.size - 1 {
      if passes(own.step(place), quarter) { passes(own.step(place), whole) }
    } by {
      cell.passing_a_quarter_passes_the_whole(own.step(place), quarter, whole)
    }
  }
}
