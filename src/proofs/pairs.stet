// What the search may rely on about two segments that cross.
part of track

pub proof fn crossing_is_in_a_cell(track: Track, pair: Pair, level: Level) {
  require pair.earlier < pair.later, track.crosses(pair)
  claim any own: Cell { own.level == level and track.crosses_in(pair, own) }

  unfold track.crosses(pair)
  prove every at: Meeting {
    if track.crosses_at(pair, at) {
      any own: Cell { own.level == level and track.crosses_in(pair, own) }
    }
  } by {
    found = cell.cell_of(track.step(pair.later), at.on_later, level)
    unfold track.crosses_in(pair, found)
    prove track.crosses_in(pair, found)
  }
}

pub proof fn crossing_is_in_a_quarter(track: Track, pair: Pair, own: Cell, quarters: [Cell; 4]) {
  require cell.are_quarters(quarters, own)
  claim if track.crosses_in(pair, own) {
    any quarter in quarters { track.crosses_in(pair, quarter) }
  }

  unfold track.crosses_in(pair, own)
  prove every at: Meeting {
    if track.crosses_in(pair, own)
        and track.crosses_at(pair, at)
        and has_point(own, track.step(pair.later), at.on_later) {
      any quarter in quarters { track.crosses_in(pair, quarter) }
    }
  } by {
    cell.point_is_in_a_quarter(own, quarters, track.step(pair.later), at.on_later)
    prove every n in 0..4 {
      if has_point(quarters[n], track.step(pair.later), at.on_later) {
        track.crosses_in(pair, quarters[n])
      }
    } by {
      unfold track.crosses_in(pair, quarters[n])
    }
  }
}

// Both segments move, and pass through the cell, where the exact test finds that they cross.
pub spec fn Track.is_found_in(self, pair: Pair, own: Cell) -> Bool {
  if not @has_steps(pair) { return false }
  (earlier, later) = (@step(pair.earlier), @step(pair.later))
  pair.earlier < pair.later
    and @crosses(pair)
    and earlier.from != earlier.to
    and later.from != later.to
    and passes(earlier, own)
    and passes(later, own)
    and geometry.crossing(earlier, @onward(pair.earlier), later) is some(at)
    and has_point(own, later, at.on_later)
}

pub proof fn crossing_is_found_in(track: Track, pair: Pair, own: Cell) {
  claim if track.crosses_in(pair, own) {
    track.is_found_in(pair, own)
      and track.enters(leg_of(pair.earlier), own)
      and track.enters(leg_of(pair.later), own)
  }

  unfold track.crosses_in(pair, own)
  unfold track.crosses(pair)
  prove every at: Meeting {
    if track.crosses_in(pair, own)
        and track.crosses_at(pair, at)
        and has_point(own, track.step(pair.later), at.on_later) {
      track.is_found_in(pair, own)
    }
  } by {
    (earlier, onward, later) =
      (track.step(pair.earlier), track.onward(pair.earlier), track.step(pair.later))
    geometry.every_crossing_is_found(earlier, onward, later, at)
    geometry.only_crossings_are_found(earlier, onward, later)
    cell.same_point_is_in_cell(own, later, at.on_later, earlier, at.on_earlier)
    if geometry.crossing(earlier, onward, later) is some(found) {
      cell.same_point_is_in_cell(own, later, at.on_later, later, found.on_later)
    }
  }
}

// These are the quick tests that the search makes of a pair.
pub spec fn Track.may_cross(self, pair: Pair) -> Bool {
  if not @has_steps(pair) { return false }
  (earlier, later) = (@step(pair.earlier), @step(pair.later))
  pair.earlier + 1 != pair.later
    and earlier.bounds().overlaps(later.bounds())
    and geometry.crossing(earlier, none, later) is not none
}

pub proof fn crossing_passes_quick_tests(track: Track, pair: Pair) {
  claim if track.crosses(pair) { track.may_cross(pair) }

  exact_test_decides(track, pair)
  if track.crosses(pair) {
    (earlier, onward, later) =
      (track.step(pair.earlier), track.onward(pair.earlier), track.step(pair.later))
    geometry.onward_only_matters_at_the_end(earlier, onward, later)
    if geometry.crossing(earlier, onward, later) is some(at) {
      geometry.crossing_is_in_both_bounds(earlier, onward, later, at)
    }

    prove if pair.earlier + 1 == pair.later { earlier.to == later.from and not later.opens }
  }
}

pub proof fn crossing_passes_sieve(track: Track, pair: Pair, probe: sieve.Probe) {
  require track.has_steps(pair)

  spec earlier = track.step(pair.earlier)
  spec later = track.step(pair.later)

  require earlier.extent() < sieve.short_extent, later.extent() < sieve.short_extent
  require probe.is_for(sieve.summary(later.from, later.to), later.opens)

  claim if track.crosses(pair) {
    sieve.passes_sieve(sieve.summary(earlier.from, earlier.to), probe)
  }

  unfold track.crosses(pair)
  prove every at: Meeting {
    if track.crosses_at(pair, at) {
      sieve.passes_sieve(sieve.summary(earlier.from, earlier.to), probe)
    }
  } by {
    sieve.crossing_passes_sieve(earlier, later, at, probe)
  }
}
