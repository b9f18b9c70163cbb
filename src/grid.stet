// Files each segment of a track under the cells that it passes through.
import parallel
import ./cell { Cell, Level }
import ./directory { Directory }
import ./track { SegmentId, Track }

const fixes_per_task = 1 << 14
const prefetch_distance = 16

// Cell n's segments are packed[starts[n]..starts[n + 1]], in the order of the log. Cells are
// numbered as the ship first reaches them, so those that are near in `packed` are near in the
// track.
pub type Grid { level: Level, places: List<Place>, starts: List<Int>, packed: List<SegmentId> }

data Place { column: i32, row: i32 }

// Consecutive segments in one cell. Filing these saves most trips to the directory.
data Stint { place: Place, first: SegmentId, count: u32 }

pub fn Grid.cell_count(self) -> Int { @places.size }

pub fn Grid.cell(self, number: Int) -> Cell {
  Cell { column: @places[number].column, row: @places[number].row, level: @level }
}

pub fn Grid.segments(self, number: Int) -> [SegmentId] {
  @packed[@starts[number]..@starts[number + 1]]
}

// Chooses cells that are 4 to 8 mean segments wide. With the mean, and not the median, the packed
// array has only a few entries for each segment, even if some span the whole grid.
pub fn fitting_level(track: Track) -> Level {
  total = parallel.fold(
    track.id_count(),
    64,
    0,
    (edit sum, id) => {
      if track.starts_segment(SegmentId(id)) { sum += track.segment(SegmentId(id)).extent() }
    },
    (edit sum, take later) => { sum += later },
  )

  min((total / max(track.segment_count, 1)).bit_width() + 2, 31)
}

pub fn Grid.new(track: Track, level: Level) -> Grid {
  stints = parallel.filled_by(track.id_count().ceil_div(fixes_per_task), task => {
    first = task * fixes_per_task
    list_stints(track, first, min(first + fixes_per_task, track.id_count()), level)
  })

  // Number the cells, and count the segments in each.
  var directory = Directory.new(), places = List<Place>(), starts = List<Int>()
  var numbers = List<Int>()
  for batch in stints {
    for i, stint in batch {
      if batch.get(i + prefetch_distance) is some(later) {
        directory.prefetch(later.place.column, later.place.row)
      }

      number = directory.number(stint.place.column, stint.place.row)
      if number == places.size {
        places.push(stint.place)
        starts.push(0)
      }

      starts[number] += stint.count
      numbers.push(number)
    }
  }

  // Turn each count into the cell's end, and fill the cell backward, which leaves its start there.
  var total = 0
  for edit start in starts {
    total += start
    start = total
  }

  starts.push(total)
  var packed = List.filled(total, SegmentId(0))
  for batch in reverse stints {
    for stint in reverse batch {
      edit start = starts[numbers.pop() else panic("each stint has a number")]
      start -= stint.count
      for i in 0..Int(stint.count) { packed[start + i] = SegmentId(stint.first + i) }
    }
  }

  Grid { level, places, starts, packed }
}

fn list_stints(track: Track, first: Int, end: Int, level: Level) -> List<Stint> {
  var stints = List<Stint>()
  for index in first..end {
    id = SegmentId(index)
    if not track.starts_segment(id) { continue }
    cell.each_passed(track.segment(id), level, (column, row) => {
      place = Place { column, row }
      if edit stints.last() is some(last)
          and last.place == place
          and last.first + last.count == id {
        last.count += 1
      } else {
        stints.push(Stint { place, first: id, count: 1 })
      }
    })
  }

  stints
}
