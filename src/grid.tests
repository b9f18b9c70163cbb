import ./geometry { Fraction }
import ./samples { random_track, segment_ids, track_of }
import ./track { leg_of }

fn Grid.addresses_of(self, id: LegId) -> List<(i32, i32)> {
  numbers = List.filled_by(@cell_count(), n => n).filter(n => @legs(n).has(id))
  numbers.map(n => (@cell(n).column, @cell(n).row)).sorted()
}

test "a slanting segment is filed along its way, and not under its whole box" {
  grid = Grid.new(track_of([[(-3, 1), (11, 6)]]), 2)
  expect grid.addresses_of(0) == [(-1, 0), (0, 0), (1, 0), (1, 1), (2, 1)]
}

test "a point on a border belongs to the cell above or to the right" {
  grid = Grid.new(track_of([[(1, 1), (4, 1)], [(4, 4), (4, 7)], [(1, 7), (7, 1)]]), 2)
  expect grid.addresses_of(0) == [(0, 0), (1, 0)]
  expect grid.addresses_of(1) == [(1, 1)]
  expect grid.addresses_of(2) == [(0, 1), (1, 0), (1, 1)]
}

type SmallLevel = Level where it <= 3

test "each point of a segment is in one cell, which lists its leg once" (
  seed: u64,
  level: SmallLevel,
) {
  track = random_track(seed, 12, 3, 8)
  grid = Grid.new(track, level)
  for n in 0..grid.cell_count() {
    ids = grid.legs(n)
    expect ids.is_sorted() and Set.of(ids).size == ids.size
  }

  for id in segment_ids(track) {
    for part in 0..=24 {
      at = Fraction { part, whole: 24 }
      holders = List
        .filled_by(grid.cell_count(), n => n)
        .filter(n => grid.cell(n).holds(track.segment(id), at))
      expect holders.size == 1 and grid.legs(holders[0]).has(leg_of(id))
    }
  }
}

test "a few huge segments don't swell the packed array" {
  short = List.filled_by(40_000, x => (x, 0))
  track = track_of([short + [(-2147483648, -2147483648), (2147483647, 2147483647)]])
  expect Grid.new(track, fitting_level(track)).packed.size < 2 * track.legs.size
}
