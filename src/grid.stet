// Files each segment of a track under the cells that it passes through, a leg at a time.
part proofs/grid

import parallel
import ./cell { Cell, Level, Address }
import ./directory { Directory }
import ./leg { Path }
import ./track { LegId, Track, entered_cell_is_near }

const legs_per_task = 1 << 12
const prefetch_distance = 16

// Cell n's legs are packed[starts[n]..starts[n + 1]], in the order of the log. Cells are
// numbered as the ship first reaches them, so those that are near in `packed` are near in the
// track.
pub type Grid { level: Level, addresses: List<Address>, starts: List<Int>, packed: List<LegId> }
  claim @starts.size == @addresses.size + 1
    and every n in 0..@addresses.size { 0 <= @starts[n] <= @starts[n + 1] <= @packed.size }
  claim every n in 0..@addresses.size { are_rising(@packed[@starts[n]..@starts[n + 1]]) }

pub spec fn Grid.nth(self, number: Int) -> Cell {
  require 0 <= number < @addresses.size

  Cell { column: @addresses[number].column, row: @addresses[number].row, level: @level }
}

pub spec fn Grid.is_of(self, track: Track) -> Bool {
  every n in 0..@addresses.size { @files(track, n) }
}

// The cell with this number lists every leg that enters it.
spec fn Grid.files(self, track: Track, number: Int) -> Bool {
  require 0 <= number < @addresses.size

  lists(track, @nth(number), @packed[@starts[number]..@starts[number + 1]])
}

pub spec fn lists(track: Track, cell: Cell, ids: [LegId]) -> Bool {
  every id in 0..track.legs.size {
    if track.enters(id, cell) {
      any own in ids { own == id }
    }
  }
}

pub spec fn are_rising(ids: [LegId]) -> Bool {
  every j in 0..ids.size {
    every i in 0..j { ids[i] < ids[j] }
  }
}

// Consecutive legs in one cell. Filing these saves most trips to the directory.
data Stint { address: Address, first: LegId, count: u32 }

pub fn Grid.cell_count(self) -> Int { @addresses.size }

pub fn Grid.cell(self, number: Int) -> Cell {
  Cell { column: @addresses[number].column, row: @addresses[number].row, level: @level }
}

pub fn Grid.legs(self, number: Int) -> [LegId] { @packed[@starts[number]..@starts[number + 1]] }

// Chooses cells that are 8 to 16 mean legs wide. With the mean, and not the median, the packed
// array has only a few entries for each leg, even if some span the whole grid.
pub fn fitting_level(track: Track) -> Level {
  total =
    parallel.reduce(track.outlines, 0, (sum, own) => sum + own.bounds.extent(), (a, b) => a + b)
  min((total / max(track.legs.size, 1)).bit_width() + 3, 31)
}

pub fn Grid.new(track: Track, level: Level) -> Grid {
  // Each cell that the track enters is in the grid, with all of its legs.
  claim every id in 0..track.legs.size {
    every own: Cell {
      if own.level == level and track.enters(id, own) {
        any n in 0..result.cell_count() { result.nth(n) == own }
      }
    }
  }

  claim result.is_of(track)

  stints = all_stints(track, level)
  (addresses, numbers) = number_cells(stints)
  (starts, packed) = pack(stints, numbers, addresses.size)
  prove every n in 0..addresses.size { are_rising(packed[starts[n]..starts[n + 1]]) } by {
    filed_legs_are_in_order(stints, numbers, addresses, n, 0)
  }

  grid = Grid { level, addresses, starts, packed }
  prove every n in 0..grid.addresses.size { grid.files(track, n) } by {
    filed_legs_are_listed(stints, numbers, grid.addresses, n, 0)
    prove every id in 0..track.legs.size {
      if track.enters(id, grid.nth(n)) { filed(stints, numbers, n, 0).has(id) }
    }
  }

  prove every id in 0..track.legs.size {
    every own: Cell {
      if own.level == level and track.enters(id, own) {
        any n in 0..grid.cell_count() { grid.nth(n) == own }
      }
    }
  } by {
    prove is_listed(stints, own.address(), id)
  }

  grid
}

// Returns the cells in the order in which the ship first reaches them, and each stint's cell.
fn number_cells(stints: [Stint]) -> (List<Address>, List<Int>) {
  claim is_numbering(stints, result.1, result.0)

  var directory = Directory.new(), addresses = List<Address>(), numbers = List<Int>()
  for i, stint in stints {
    invariant directory.addresses == addresses and is_numbering(stints[..i], numbers, addresses)

    if stints.get(i + prefetch_distance) is some(later) { directory.prefetch(later.address) }
    number = directory.number(stint.address)
    if number == addresses.size { addresses.push(stint.address) }
    numbers.push(number)
  }

  (addresses, numbers)
}

// Returns where each cell's legs start, and the packed array. This is a counting sort.
fn pack(stints: [Stint], numbers: [Int], cell_count: Size) -> (List<Int>, List<LegId>) {
  proved require numbers.size == stints.size, every own in numbers { 0 <= own < cell_count }
  claim result.0.size == cell_count + 1
  claim every n in 0..cell_count {
    0 <= result.0[n] <= result.0[n + 1] <= result.1.size
      and result.1[result.0[n]..result.0[n + 1]] == filed(stints, numbers, n, 0)
  }

  var starts = List.filled(cell_count, 0)
  for i, stint in stints {
    invariant every n in 0..cell_count {
      starts[n] + filed(stints, numbers, n, i).size == filed(stints, numbers, n, 0).size
    }

    starts[numbers[i]] += stint.count
  }

  // Turn each count into the cell's end, and fill the cell backward, which leaves its start there.
  var total = 0
  for at in 0..cell_count {
    invariant starts.size == cell_count and total == filed_before(stints, numbers, at)
    invariant every n in 0..cell_count {
      starts[n]
        == if n < at {
          filed_before(stints, numbers, n + 1)
        } else {
          filed(stints, numbers, n, 0).size
        }
    }

    total += starts[at]
    starts[at] = total
  }

  starts.push(total)
  var packed = List.filled(total, LegId(0))
  for i, stint in reverse stints {
    invariant starts.size == cell_count + 1 and starts[cell_count] == total and packed.size == total
    invariant every n in 0..cell_count { is_filled(stints, numbers, n, i, starts[n], packed) }

    spec (before, old_starts) = (packed, starts)
    number = numbers[i]
    starts[number] -= stint.count
    fill(edit packed, starts[number], stint)
    prove every n in 0..cell_count { is_filled(stints, numbers, n, i, starts[n], packed) } by {
      stint_is_filled(stints, numbers, n, i, old_starts[n], old_starts[number], before, packed)
    }
  }

  (starts, packed)
}

inline fn fill(edit packed: [LegId], start: Int, stint: Stint) {
  claim is_stint_at(packed, old packed, start, stint)

  for n in 0..Int(stint.count) { packed[start + n] = LegId(stint.first + n) }
}

fn all_stints(track: Track, level: Level) -> List<Stint> {
  claim are_stints_of(result, track, level, 0, track.legs.size)

  batches = parallel.filled_by(track.legs.size.ceil_div(legs_per_task), task => {
    first = task * legs_per_task
    list_stints(track, first, min(first + legs_per_task, track.legs.size), level)
  })

  var stints = List<Stint>()
  stints.reserve_exact(batches.sum(batch => batch.size))
  for task, batch in batches {
    proof stints_join(
      stints,
      batch,
      track,
      level,
      task * legs_per_task,
      min((task + 1) * legs_per_task, track.legs.size),
    )
    stints.extend(batch)
  }

  stints
}

fn list_stints(track: Track, first: Int, end: Int, level: Level) -> List<Stint> {
  require first <= end
  claim are_stints_of(result, track, level, first, end)

  var stints = List<Stint>()
  for index in first..end {
    // The stints so far are those of the legs before this one.
    invariant are_stints_of(stints, track, level, first, index)

    id = LegId(index)
    spec before = stints
    bounds = track.outlines[id].bounds
    (west, east) = (bounds.left >> level, bounds.right >> level)
    (south, north) = (bounds.bottom >> level, bounds.top >> level)
    if Int(east) - west + north - south > 1 {
      add_stints(edit stints, addresses_passed(track, id, level), id, proof_only(first))
    } else {
      // A leg passes through both of the cells that its bounds cover, if they're just two.
      prove every own: Cell {
        if own.level == level and track.enters(id, own) {
          west <= own.column <= east and south <= own.row <= north
        }
      } by {
        entered_cell_is_near(track, id, own)
      }

      add_stint(edit stints, Address { column: west, row: south }, id, proof_only(first))
      if west != east or south != north {
        add_stint(edit stints, Address { column: east, row: north }, id, proof_only(first))
      }
    }

    // Whichever way it was filed, the leg is listed under each cell that it enters.
    prove every own: Cell {
      if own.level == level and track.enters(id, own) { is_listed(stints, own.address(), id) }
    }
  }

  stints
}

fn addresses_passed(track: Track, id: LegId, level: Level) -> List<Address> {
  claim every own: Cell {
    if own.level == level and track.enters(id, own) { result.has(own.address()) }
  }

  claim every j in 0..result.size {
    every i in 0..j { result[i] != result[j] }
  }

  var path = Path {}, addresses = List<Address>()
  track.unpack(id, edit path)
  for step in 0..path.step_count {
    invariant every own: Cell {
      every done in 0..step {
        if own.level == level and cell.passes(track.legs[id].step(done), own) {
          addresses.has(own.address())
        }
      }
    }

    cell.add_passed(path.segment(step), level, edit addresses)
  }

  addresses.sort_by(address => (address.column, address.row))
  addresses.dedup()
  addresses
}

inline fn add_stints(
  edit stints: List<Stint>,
  addresses: [Address],
  id: LegId,
  first: ProofOnly<Int>,
) {
  proved require first <= id, are_in_order(stints, first, id)
  proved require every j in 0..addresses.size {
    every i in 0..j { addresses[i] != addresses[j] }
  }

  claim are_in_order(stints, first, id + 1)
  claim every own: Address, other: Int {
    is_listed(stints, own, other)
      == (is_listed(old stints, own, other) or (other == id and addresses.has(own)))
  }

  for n, address in addresses {
    invariant every own: Address, other: Int {
      is_listed(stints, own, other)
        == (is_listed(old stints, own, other) or (other == id and addresses[..n].has(own)))
    }

    add_stint(edit stints, address, id, first)
  }
}

// A leg on a border is in two cells, so either of the last two stints may be the one to lengthen.
inline fn add_stint(edit stints: List<Stint>, address: Address, id: LegId, first: ProofOnly<Int>) {
  proved require first <= id,
    are_in_order(stints, first, id + 1),
    not is_listed(stints, address, id)
  claim are_in_order(stints, first, id + 1)
  claim every own: Address, other: Int {
    is_listed(stints, own, other)
      == (is_listed(old stints, own, other) or (own == address and other == id))
  }

  for n in reverse max(stints.size - 2, 0)..stints.size {
    if stints[n].address == address and stints[n].first + stints[n].count == id {
      stints[n].count += 1
      return
    }
  }

  stints.push(Stint { address, first: id, count: 1 })
}
