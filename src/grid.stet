// Files each segment of a track under the cells that it passes through, a leg at a time.
import parallel
import ./cell { Cell, Level, Place }
import ./directory { Directory }
import ./leg { Path }
import ./track { LegId, Track }

const legs_per_task = 1 << 12
const prefetch_distance = 16

// Cell n's legs are packed[starts[n]..starts[n + 1]], in the order of the log. Cells are
// numbered as the ship first reaches them, so those that are near in `packed` are near in the
// track.
pub type Grid { level: Level, places: List<Place>, starts: List<Int>, packed: List<LegId> }

// Consecutive legs in one cell. Filing these saves most trips to the directory.
data Stint { place: Place, first: LegId, count: u32 }

pub fn Grid.cell_count(self) -> Int { @places.size }

pub fn Grid.cell(self, number: Int) -> Cell {
  Cell { column: @places[number].column, row: @places[number].row, level: @level }
}

pub fn Grid.legs(self, number: Int) -> [LegId] { @packed[@starts[number]..@starts[number + 1]] }

// Chooses cells that are 8 to 16 mean legs wide. With the mean, and not the median, the packed
// array has only a few entries for each leg, even if some span the whole grid.
pub fn fitting_level(track: Track) -> Level {
  total =
    parallel.reduce(track.outlines, 0, (sum, own) => sum + own.bounds.extent(), (a, b) => a + b)
  min((total / max(track.legs.size, 1)).bit_width() + 3, 31)
}

pub fn Grid.new(track: Track, level: Level) -> Grid {
  stints = parallel.filled_by(track.legs.size.ceil_div(legs_per_task), task => {
    first = task * legs_per_task
    list_stints(track, first, min(first + legs_per_task, track.legs.size), level)
  })

  // Number the cells, and count the legs in each.
  var directory = Directory.new(), places = List<Place>(), starts = List<Int>()
  var numbers = List<Int>()
  for batch in stints {
    for i, stint in batch {
      if batch.get(i + prefetch_distance) is some(later) { directory.prefetch(later.place) }

      number = directory.number(stint.place)
      if number == places.size {
        places.push(stint.place)
        starts.push(0)
      }

      starts[number] += stint.count
      numbers.push(number)
    }
  }

  // Turn each count into the cell's end, and fill the cell backward, which leaves its start there.
  var total = 0
  for edit start in starts {
    total += start
    start = total
  }

  starts.push(total)
  var packed = List.filled(total, LegId(0))
  for batch in reverse stints {
    for stint in reverse batch {
      edit start = starts[numbers.pop() else panic("each stint has a number")]
      start -= stint.count
      for i in 0..Int(stint.count) { packed[start + i] = LegId(stint.first + i) }
    }
  }

  Grid { level, places, starts, packed }
}

fn list_stints(track: Track, first: Int, end: Int, level: Level) -> List<Stint> {
  var stints = List<Stint>()
  for index in first..end {
    id = LegId(index)
    bounds = track.outlines[id].bounds
    (west, east) = (bounds.left >> level, bounds.right >> level)
    (south, north) = (bounds.bottom >> level, bounds.top >> level)
    if Int(east) - west + north - south > 1 {
      for place in places_passed(track, id, level) { add_stint(edit stints, place, id) }
    } else {
      // A leg passes through both of the cells that its bounds cover, if they're just two.
      add_stint(edit stints, Place { column: west, row: south }, id)
      if west != east or south != north {
        add_stint(edit stints, Place { column: east, row: north }, id)
      }
    }
  }

  stints
}

fn places_passed(track: Track, id: LegId, level: Level) -> List<Place> {
  var path = Path {}, places = List<Place>()
  track.unpack(id, edit path)
  for step in 0..path.step_count { cell.add_passed(path.segment(step), level, edit places) }
  places.sort_by(place => (place.column, place.row))
  places.dedup()
  places
}

// A leg on a border is in two cells, so either of the last two stints may be the one to lengthen.
inline fn add_stint(edit stints: List<Stint>, place: Place, id: LegId) {
  for edit stint in reverse stints.last_items(2) {
    if stint.place == place and stint.first + stint.count == id {
      stint.count += 1
      return
    }
  }

  stints.push(Stint { place, first: id, count: 1 })
}
