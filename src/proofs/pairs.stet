// What the search may rely on about two segments that cross.
part of track

pub proof fn crossing_is_in_a_cell(track: Track, pair: Pair, level: Level) {
  require pair.earlier < pair.later, track.crosses(pair)
  claim any own: Cell { own.level == level and track.crosses_in(pair, own) }

  prove every at: Meeting {
    if track.crosses_at(pair, at) {
      any own: Cell { own.level == level and track.crosses_in(pair, own) }
    }
  } by {
    found = cell.cell_of(track.step(pair.later), at.on_later, level)
    unfold track.crosses_in(pair, found)
  }
}

pub proof fn crossing_is_in_a_quarter(track: Track, pair: Pair, own: Cell, quarters: [Cell; 4]) {
  require cell.are_quarters(quarters, own)
  claim if track.crosses_in(pair, own) {
    any quarter in quarters { track.crosses_in(pair, quarter) }
  }

  prove every at: Meeting {
    if track.crosses_in(pair, own)
        and track.crosses_at(pair, at)
        and has_point(own, track.step(pair.later), at.on_later) {
      any quarter in quarters { track.crosses_in(pair, quarter) }
    }
  } by {
    cell.point_is_in_a_quarter(own, quarters, track.step(pair.later), at.on_later)
  }
}

// Both segments move, and pass through the cell, where the exact test finds that they cross.
pub spec fn Track.is_found_in(self, pair: Pair, own: Cell) -> Bool {
  if not @has_steps(pair) { return false }
  (earlier, later) = (@step(pair.earlier), @step(pair.later))
  pair.earlier < pair.later
    and @crosses(pair)
    and earlier.from != earlier.to
    and later.from != later.to
    and passes(earlier, own)
    and passes(later, own)
    and geometry.crossing(earlier, @next_point(pair.earlier), later) is some(at)
    and has_point(own, later, at.on_later)
}

pub proof fn crossing_is_found_in(track: Track, pair: Pair, own: Cell) {
  claim if track.crosses_in(pair, own) {
    track.is_found_in(pair, own)
      and track.enters(leg_of(pair.earlier), own)
      and track.enters(leg_of(pair.later), own)
  }

  prove every at: Meeting {
    if track.crosses_in(pair, own)
        and track.crosses_at(pair, at)
        and has_point(own, track.step(pair.later), at.on_later) {
      track.is_found_in(pair, own)
    }
  } by {
    (earlier, onward, later) =
      (track.step(pair.earlier), track.next_point(pair.earlier), track.step(pair.later))
    geometry.every_crossing_is_found(earlier, onward, later, at)
    geometry.only_crossings_are_found(earlier, onward, later)
    cell.same_point_is_in_cell(own, later, at.on_later, earlier, at.on_earlier)
  }
}

// These are the quick tests that the search makes of a pair.
pub spec fn Track.may_cross(self, pair: Pair) -> Bool {
  if not @has_steps(pair) { return false }
  (earlier, later) = (@step(pair.earlier), @step(pair.later))
  pair.earlier + 1 != pair.later
    and earlier.bounds().overlaps(later.bounds())
    and geometry.crossing(earlier, none, later) is not none
}

pub proof fn crossing_passes_quick_tests(track: Track, pair: Pair) {
  claim if track.crosses(pair) { track.may_cross(pair) }

  exact_test_decides(track, pair)
  if track.crosses(pair) {
    (earlier, onward, later) =
      (track.step(pair.earlier), track.next_point(pair.earlier), track.step(pair.later))
    geometry.onward_only_matters_at_the_end(earlier, onward, later)
    if geometry.crossing(earlier, onward, later) is some(at) {
      geometry.crossing_is_in_both_bounds(earlier, onward, later, at)
    }
  }
}

pub proof fn crossing_passes_sieve(track: Track, pair: Pair, probe: sieve.Probe) {
  require track.has_steps(pair)

  spec earlier = track.step(pair.earlier)
  spec later = track.step(pair.later)

  require earlier.extent() < sieve.short_extent, later.extent() < sieve.short_extent
  require probe.is_for(sieve.summary(later.from, later.to), later.opens)

  claim if track.crosses(pair) {
    sieve.passes_sieve(sieve.summary(earlier.from, earlier.to), probe)
  }

  prove every at: Meeting {
    if track.crosses_at(pair, at) {
      sieve.passes_sieve(sieve.summary(earlier.from, earlier.to), probe)
    }
  } by {
    sieve.crossing_passes_sieve(earlier, later, at, probe)
  }
}

// How far a point is along the course that this bit stands for.
spec fn gain(own: Sample, bit: Int) -> Int {
  if bit == 0 { own.x } else if bit == 1 { own.y } else if bit == 2 { -own.x } else { -own.y }
}

proof fn course_gains(track: Track, id: Int, bit: Int, from: Int, to: Int) {
  require 0 <= id < track.legs.size,
    has_bit(track.outlines[id].courses, bit),
    0 <= from <= to < track.legs[id].size
  decreases to
  claim gain(track.legs[id].samples[to], bit) - gain(track.legs[id].samples[from], bit) >= to - from

  if from < to { course_gains(track, id, bit, from, to - 1) }
}

proof fn stop_stays_put(rows: [FixRow], from: Int, to: Int, max_gap: Duration) {
  require 0 <= from <= to < rows.size, is_one_stop(rows, from, to, max_gap)
  decreases to
  claim rows[from].sample.x == rows[to].sample.x and rows[from].sample.y == rows[to].sample.y

  if from < to { stop_stays_put(rows, from, to - 1, max_gap) }
}

// Two steps of one course don't cross, in one leg or in a leg and the one that carries on from it.
proof fn course_never_crosses(track: Track, pair: Pair, bit: Int) {
  spec first = Int(leg_of(pair.earlier))
  spec second = Int(leg_of(pair.later))

  require pair.earlier < pair.later, track.has_steps(pair)
  require first == second or (first + 1 == second and not track.legs[second].opens)
  require has_bit(track.outlines[first].courses, bit), has_bit(track.outlines[second].courses, bit)

  claim not track.may_cross(pair)

  (from, to) = (place_of(pair.earlier), place_of(pair.later))
  (earlier, later) = (track.legs[first], track.legs[second])
  step_is_in_outline(track, first, from)
  step_is_in_outline(track, second, to)
  course_gains(track, first, bit, from, from + 1)
  course_gains(track, second, bit, to, to + 1)
  if first == second {
    course_gains(track, first, bit, from + 1, to)
  } else {
    last = earlier.size - 1
    course_gains(track, first, bit, from + 1, last)
    course_gains(track, second, bit, 0, to)
    (end, start) = (track.first_rows[first] + last, track.first_rows[second])

    // Each leg's fixes are rows of the log, and the ship stood still between the two.
    prove is_run(earlier, track.rows, track.first_rows[first], track.max_gap)
      and is_run(later, track.rows, start, track.max_gap)
    stop_stays_put(track.rows, end, start, track.max_gap)
  }

  // So the later step starts further along the course than the earlier one ends, or carries it on.
  prove gain(earlier.samples[from + 1], bit) < gain(later.samples[to], bit)
    or (track.step(pair.earlier).to == track.step(pair.later).from
      and not track.step(pair.later).opens)
}

// What two legs' outlines say of them if they cross.
pub spec fn Track.legs_may_cross(self, earlier: Int, later: Int) -> Bool {
  0 <= earlier <= later < @legs.size
    and @outlines[later].bounds.overlaps(@outlines[earlier].bounds)
    and (earlier != later or @outlines[later].courses == 0)
    and (earlier + 1 != later or not @outlines[later].holds_course)
}

pub proof fn crossing_legs_may_cross(track: Track, pair: Pair) {
  spec first = Int(leg_of(pair.earlier))
  spec second = Int(leg_of(pair.later))
  claim if pair.earlier < pair.later and track.crosses(pair) { track.legs_may_cross(first, second) }

  crossing_passes_quick_tests(track, pair)
  if pair.earlier < pair.later and track.crosses(pair) {
    step_is_in_outline(track, first, place_of(pair.earlier))
    step_is_in_outline(track, second, place_of(pair.later))
    shared = track.outlines[first].courses & track.outlines[second].courses
    if shared != 0
        and (first == second or (first + 1 == second and track.outlines[second].holds_course)) {
      course_never_crosses(track, pair, masks.first_set_bit(shared))
    }
  }
}
