// Finds every crossing, by testing only the segments that share a cell.
//
// Two segments may share many cells, but their crossing lies in exactly one, and only that cell
// reports it. So there are no duplicates to remove, and cells can be searched side by side.
import parallel
import ./cell { Cell, Level }
import ./geometry { Bounds }
import ./grid { Grid }
import ./track { SegmentId, Track }

const cells_per_task = 256

// A cell with more segments than this is crowded.
const crowd_size = 48

// The quarters of a cell with more segments than this are searched side by side.
const large_crowd_size = 2048

// Two segments that cross. That's all that is kept, since a port can have very many crossings.
pub data Pair { earlier: SegmentId, later: SegmentId }

// Returns the crossings in order of their later segment, and then of their earlier one.
pub fn find_crossings(track: Track) -> List<Pair> {
  search(track, grid.fitting_level(track), crowd_size)
}

fn search(track: Track, level: Level, crowd: Int) -> List<Pair> {
  filed = Grid.new(track, level)
  batches = parallel.filled_by(filed.cell_count().ceil_div(cells_per_task), task => {
    var finder = Finder { crowd }
    first = task * cells_per_task
    for number in first..min(first + cells_per_task, filed.cell_count()) {
      finder.search(track, filed.cell(number), filed.segments(number))
    }

    take finder.found
  })

  var pairs = batches.flatten()
  parallel.sort_by(edit pairs, pair => (pair.later, pair.earlier))
  pairs
}

// One task's results, and scratch space that it reuses from cell to cell.
type Finder { crowd: Int, found: List<Pair> = [], bounds: List<Bounds> = [] }

// The recursion goes down a level each time, so it's at most 32 deep.
fn Finder.search(edit self, track: Track, cell: Cell, ids: [SegmentId]) {
  if ids.size <= @crowd or not gains_by_dividing(track, cell, ids) {
    // Looking for twins costs about as much as testing a segment against a few small crowds.
    if ids.size <= 4 * @crowd {
      @test_pairs(track, cell, ids)
    } else {
      @test_twins(track, cell, ids)
    }
  } else if ids.size <= large_crowd_size {
    for quarter in cell.quarters() { @search(track, quarter, passing(track, quarter, ids)) }
  } else {
    crowd = @crowd
    results = parallel.map(cell.quarters(), quarter => {
      var finder = Finder { crowd }
      finder.search(track, quarter, passing(track, quarter, ids))
      take finder.found
    })

    for found in take results { @found.append(found) }
  }
}

// A segment that spans a cell lands in two or three of its quarters, which leaves as many pairs to
// test as before. So dividing only pays while a fair share of the segments are shorter than that.
fn gains_by_dividing(track: Track, cell: Cell, ids: [SegmentId]) -> Bool {
  cell.level > 0 and 2 * ids.count(id => track.segment(id).extent() < cell.side()) >= ids.size
}

fn passing(track: Track, cell: Cell, ids: [SegmentId]) -> List<SegmentId> {
  ids.filter(id => cell.is_passed_by(track.segment(id)))
}

fn Finder.test_pairs(edit self, track: Track, cell: Cell, ids: [SegmentId]) {
  @bounds.clear()
  for later in ids {
    bounds = track.segment(later).bounds()
    for i, other in @bounds {
      if bounds.overlaps(other) and cross_in(track, cell, ids[i], later) {
        @found.push(Pair { earlier: ids[i], later })
      }
    }

    @bounds.push(bounds)
  }
}

// Searches a crowd that can't be divided, such as a moored ship's position flickering between two
// points for days. Twins have the same ends and lead the same way, so one can be tested for all.
fn Finder.test_twins(edit self, track: Track, cell: Cell, ids: [SegmentId]) {
  groups = ids.group_by(id => (track.segment(id), track.onward(id))).values()
  bounds = groups.map(twins => track.segment(twins[0]).bounds())
  results = parallel.filled_by(groups.size, own => {
    var found = List<Pair>()
    laters = groups[own]

    // The groups are in order of their first members.
    last = laters[laters.size - 1]
    for other in 0..groups.partition_point(twins => twins[0] < last) {
      if bounds[own].overlaps(bounds[other]) and cross_in(track, cell, groups[other][0], last) {
        add_pairs(edit found, groups[other], laters)
      }
    }

    found
  })

  for found in take results { @found.append(found) }
}

// Pairs each of `laters` with each of `earliers` that comes before it.
fn add_pairs(edit found: List<Pair>, earliers: [SegmentId], laters: [SegmentId]) {
  for later in laters {
    for earlier in earliers {
      if earlier >= later { break }
      found.push(Pair { earlier, later })
    }
  }
}

inline fn cross_in(track: Track, cell: Cell, earlier: SegmentId, later: SegmentId) -> Bool {
  // Most segments whose bounds overlap are consecutive, and those never cross.
  if later == earlier + 1 { return false }
  track.crossing(earlier, later) is some(at) and cell.holds(track.segment(later), at.on_later)
}
