// Divides a crowded cell until its segments are few enough to test in pairs.
import masks
import parallel
import ./bits { set_bits }
import ./boxes { Boxes, boxes_of, overlapping }
import ./cell { Cell }
import ./geometry { Point, Segment }
import ./sieve { Block, block_size, short_extent }
import ./track { SegmentId, Track }

// The quarters of a cell with more segments than this are divided side by side.
const large_crowd_size = 4096

// About how many pairs the sieve tests in the time that one takes without it.
const sieve_gain = 16

// A leaf is checked for twins if it has more segments than the limit divided by this.
const twin_share = 8

pub data Member { id: SegmentId, segment: Segment }

// A cell that isn't divided further, with its segments in the order of the log.
pub type Leaf { pub readonly size: Size, contents: Contents }

type Contents =
  | short(first: SegmentId, List<Shelf>)
  | long(Cell, List<Member>, List<Boxes>)
  | twins(List<SegmentId>, Twins)

// Some short segments, and how far each one's id is past the leaf's first.
data Shelf { block: Block = Block.new(), offsets: [u32; block_size] = [0; block_size] }

pub inline fn Leaf.id(self, n: Size) -> SegmentId {
  match @contents {
    :short(first, shelves) => first + shelves[n / block_size].offsets[n % block_size]
    :long(_, members, _) => members[n].id
    :twins(ids, _) => ids[n]
  }
}

// A crowd that can't be divided, such as a moored ship's position flickering between two points for
// days. Twins have the same ends and lead the same way, so one is tested for all. `group_of` has
// each segment's group, and `crossed` the groups that each group crosses if it comes later.
data Twins { group_of: List<u32>, groups: List<List<SegmentId>>, crossed: List<List<u32>> }

// Adds the cell's leaves. It's divided if it has more than `limit` short segments, or fewer long
// ones. The recursion goes down a level each time, so it's at most 32 deep.
pub fn divide(
  track: Track,
  cell: Cell,
  take members: List<Member>,
  limit: Int,
  edit leaves: List<Leaf>,
) {
  size = members.size
  if size < 2 { return }
  var longest = 0, small_count = 0
  for member in members {
    longest = max(longest, member.segment.extent())
    small_count += Int(member.segment.extent() < cell.side())
  }

  is_short = longest < short_extent
  most = if is_short { limit } else { limit / sieve_gain }
  if size <= most or not cell.gains_by_dividing(small_count, size) {
    contents: Contents = if size > limit / twin_share and has_many_twins(members) {
      :twins(members.map(member => member.id), Twins.new(track, cell, members))
    } else if is_short and u32.of(members[size - 1].id - members[0].id) is not none {
      :short(members[0].id, shelves_of(members))
    } else {
      :long(cell, members, boxes_of(members, member => member.segment.bounds()))
    }

    leaves.push(Leaf { size, contents })
    return
  }

  var quarters = split(cell, members)
  if size <= large_crowd_size {
    for (quarter, own) in take quarters { divide(track, quarter, own, limit, edit leaves) }
    return
  }

  results = parallel.map_parts(edit quarters, [0, 1, 2, 3, 4], (_, edit one) => {
    var found = List<Leaf>()
    divide(track, one[0].0, one[0].1.take(), limit, edit found)
    found
  })

  for found in take results { leaves.append(found) }
}

// Returns each quarter with its members. A segment that's smaller than the cell goes by its bounds.
simd fn split(cell: Cell, take members: List<Member>) -> List<(Cell, List<Member>)> {
  quarters = cell.quarters()
  (middle, side) = (quarters[3].bounds(), quarters[3].side())

  // Bit n of a choice is set if the member goes in quarter n.
  var counts = [0; 16]
  var choices = members.map(member => {
    own = member.segment.bounds()
    columns = Int(own.left < middle.left) * 0b0101 + Int(own.right >= middle.left) * 0b1010
    rows = Int(own.bottom < middle.bottom) * 0b0011 + Int(own.top >= middle.bottom) * 0b1100
    var choice = columns & rows
    if own.extent() >= 2 * side {
      for n, quarter in quarters {
        if not quarter.is_passed_by(member.segment) { choice &= ~(1 << n) }
      }
    }

    counts[choice] += 1
    u8(choice)
  })

  choices.grow_by(64, 0)  // They are read 64 at a time.
  List.filled_by(4, n => {
    var own = List<Member>(), size = 0
    for choice, count in counts { size += ((choice >> n) & 1) * count }
    own.reserve_exact(size)
    for first in 0..members.size by 64 {
      chosen = masks.bitmask_x64(k => (choices[first + k] >> n) & 1 != 0)
      for k in set_bits(chosen) { own.push(members[first + k]) }
    }

    (quarters[n], own)
  })
}

fn shelves_of(members: [Member]) -> List<Shelf> {
  var shelves = List.filled(members.size.ceil_div(block_size), Shelf {})
  for n, member in members {
    edit shelf = shelves[n / block_size]
    shelf.block.set(n % block_size, member.segment)
    shelf.offsets[n % block_size] = u32(member.id - members[0].id)
  }

  shelves
}

// Guesses whether most segments have several twins, by counting their hashes.
fn has_many_twins(members: [Member]) -> Bool {
  width = members.size.bit_width()
  var is_seen = List.filled(1 << width, false)
  for member in members {
    Segment { from, to, .. } = member.segment
    var hash: u64 = 0
    for number in [from.x, from.y, to.x, to.y] {
      hash = (hash.rotate_left(32) ^ u64.wrap(number)) *% 0xbf58_476d_1ce4_e5b9
    }

    is_seen[Int(hash >> (64 - width))] = true
  }

  4 * is_seen.count(seen => seen) < members.size
}

fn Twins.new(track: Track, cell: Cell, members: [Member]) -> Twins {
  var numbers = Map<(Segment, Point?), u32>(), groups = List<List<SegmentId>>()
  group_of = members.map(member => {
    number = numbers.get_or_insert((member.segment, track.onward(member.id)), u32(numbers.size))
    if number == groups.size { groups.push([]) }
    groups[number].push(member.id)
    number
  })

  kinds = numbers.keys()
  all = boxes_of(kinds, kind => kind.0.bounds())
  crossed = parallel.filled_by(groups.size, own => {
    // The groups are in order of their first members.
    (later, last) = (kinds[own].0, groups[own][groups[own].size - 1])
    var found = List<u32>()
    for other in overlapping(
      all,
      groups.partition_point(twins => twins[0] < last),
      later.bounds(),
    ) {
      if cross_in(cell, kinds[other].0, kinds[other].1, later) { found.push(u32(other)) }
    }

    found
  })

  Twins { group_of, groups, crossed }
}

inline fn cross_in(cell: Cell, earlier: Segment, onward: Point?, later: Segment) -> Bool {
  geometry.crossing(earlier, onward, later) is some(at) and cell.holds(later, at.on_later)
}

// Estimates the work of searching for the segments from `start` up to `end`, in pairs for the
// sieve. They have no more candidates than that.
pub fn Leaf.cost(self, start: Int, end: Int) -> Int {
  match @contents {
    :short(_, _) => (end - start) * end
    :long(_, _, _) => (end - start) * end * sieve_gain
    :twins(_, twins) => twins.group_of[start..end].sum(own => {
      sieve_gain * twins.crossed[own].sum(other => twins.groups[other].size)
    })
  }
}

// Adds each earlier segment that the leaf's nth crosses in this cell, and perhaps some others.
pub inline fn Leaf.add_candidates(self, n: Size, opens: Bool, edit found: List<Int>) {
  match @contents {
    :short(first, shelves) => {
      // Consecutive segments never cross.
      count = n - Int(n > 0 and @id(n - 1) + 1 == @id(n))
      probe = shelves[n / block_size].block.probe(n % block_size, opens)
      for number, shelf in shelves[..count.ceil_div(block_size)] {
        lanes = shelf.block.candidates(count - number * block_size, probe)
        for lane in set_bits(lanes) { found.push(first + shelf.offsets[lane]) }
      }
    }
    :long(cell, members, all) => add_long(cell, members[..n], all, members[n].segment, edit found)
    :twins(ids, twins) => twins.add_crossed(twins.group_of[n], ids[n], edit found)
  }
}

// Asks for what a search for the nth segment will read first.
pub inline fn Leaf.prefetch(self, n: Size) {
  :short(_, shelves) = @contents else return
  for number in [n / block_size, 0] {
    shelves[number].block.prefetch()
    for line in 0..4 { shelves[number].offsets.prefetch(16 * line) }
  }
}

simd fn add_long(
  cell: Cell,
  earliers: [Member],
  all: [Boxes],
  later: Segment,
  edit found: List<Int>,
) {
  for n in overlapping(all, earliers.size, later.bounds()) {
    if cross_in(cell, earliers[n].segment, none, later) { found.push(earliers[n].id) }
  }
}

fn Twins.add_crossed(self, group: u32, later: SegmentId, edit found: List<Int>) {
  for other in @crossed[group] {
    for earlier in @groups[other] {
      if earlier >= later { break }
      found.push(earlier)
    }
  }
}
