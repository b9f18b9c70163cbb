// Divides a crowded cell until its segments are few enough to test in pairs.
part proofs/crowd

import masks
import parallel
import ./bits { set_bits }
import ./boxes { Boxes, box, boxes_of, overlapping }
import ./cell { Cell, passes }
import ./geometry { Bounds, Segment }
import ./member {
  Member, adds_crossed, are_in_order, are_steps, passes_exact_test, has_pair, is_crossed_in,
  pair_of,
}
import ./sieve { Block, block_size, short_extent }
import ./track {
  Pair, SegmentId, Track, crossing_is_found_in, crossing_is_in_a_quarter,
  crossing_passes_quick_tests, crossing_passes_sieve,
}
import ./twins { Twins, has_many_twins }

// The quarters of a cell with more segments than this are divided side by side.
const large_crowd_size = 4096

// About how many pairs the sieve tests in the time that one takes without it.
const sieve_gain = 16

// A leaf is checked for twins if it has more segments than the limit divided by this.
const twin_share = 8

// A cell that isn't divided further, with its segments in the order of the log.
pub type Leaf {
  pub readonly size: Size,
  contents: Contents,
  pub readonly cell: ProofOnly<Cell>,
  pub readonly members: ProofOnly<List<Member>>,
}
  claim @members.size == @size and has_ids(@contents, @members)

pub spec fn Leaf.is_of(self, track: Track) -> Bool {
  opaque
  are_steps(@members, track) and match @contents {
    :short(_, _) => every member in @members { member.segment.extent() < short_extent }
    :long(cell, members, all) => cell == @cell and are_boxed(all, members)
    :twins(_, twins) => twins.are_of(track, @cell, @members)
  }
}

// The pair crosses in this leaf, which has both segments.
pub spec fn Leaf.has(self, track: Track, pair: Pair) -> Bool {
  track.crosses_in(pair, @cell) and has_pair(@members, pair)
}

pub spec fn have(leaves: [Leaf], track: Track, pair: Pair) -> Bool {
  any leaf in leaves { leaf.has(track, pair) }
}

// The leaves are the track's, and have each crossing of these members in the cell.
pub spec fn divides(leaves: [Leaf], track: Track, cell: Cell, members: [Member]) -> Bool {
  (every leaf in leaves { leaf.is_of(track) }) and every pair: Pair {
    if track.crosses_in(pair, cell) and has_pair(members, pair) { have(leaves, track, pair) }
  }
}

type Contents =
  | short(first: SegmentId, List<Shelf>)
  | long(Cell, List<Member>, List<Boxes>)
  | twins(List<SegmentId>, Twins)

// Some short segments, and how far each one's id is past the leaf's first.
data Shelf { block: Block = Block.new(), offsets: [u32; block_size] = [0; block_size] }

pub inline fn Leaf.id(self, n: Size) -> SegmentId {
  claim if n < @size { result == @members[n].id }

  match @contents {
    :short(first, shelves) => first + shelves[n / block_size].offsets[n % block_size]
    :long(_, members, _) => members[n].id
    :twins(ids, _) => ids[n]
  }
}

// Returns the cell's leaves. It's divided if it has more than `limit` short segments, or fewer long
// ones. The recursion goes down a level each time, so it's at most 32 deep.
pub fn divide(track: Track, cell: Cell, take members: List<Member>, limit: Int) -> List<Leaf> {
  proved require are_steps(members, track)
  claim divides(result, track, cell, members)

  size = members.size
  if size < 2 { return [] }

  spec all = members
  var longest = 0, small_count = 0
  for member in members {
    longest = max(longest, member.segment.extent())
    small_count += Int(member.segment.extent() < cell.side())
  }

  is_short = longest < short_extent
  most = if is_short { limit } else { limit / sieve_gain }
  if size <= most or not cell.gains_by_dividing(small_count, size) {
    return [Leaf.new(track, cell, members, is_short, size > limit / twin_share)]
  }

  var quarters = split(cell, members)
  spec shares = quarters

  results = if size <= large_crowd_size {
    List.filled_by(4, n => divide(track, quarters[n].0, quarters[n].1.take(), limit))
  } else {
    var crowds =
      List.filled_by(4, n => Crowd { track, cell: quarters[n].0, members: quarters[n].1.take() })
    prove every n, crowd in crowds {
      identical(crowd.track, track) and crowd.cell == shares[n].0 and crowd.members == shares[n].1
    }

    parallel.map_parts(edit crowds, [0, 1, 2, 3, 4], (_, edit one) => one[0].divide(limit))
  }

  // On one thread or on several, each quarter's leaves have the crossings of its share.
  prove results.size == 4
    and every n in 0..4 { divides(results[n], track, shares[n].0, shares[n].1) }
  leaves = joined(results, proof_only(track))
  prove every pair: Pair {
    if track.crosses_in(pair, cell) and has_pair(all, pair) { have(leaves, track, pair) }
  } by {
    crossing_is_in_a_quarter(track, pair, cell, cell.quarters())
    prove every n in 0..4 {
      if track.crosses_in(pair, shares[n].0) { has_pair(shares[n].1, pair) }
    } by {
      share_fills_quarter(shares[n].1, all, track, shares[n].0)
    }
  }

  leaves
}

// A proof can't follow `divide`'s requirement onto another thread, so this type carries it there.
type Crowd { track: read Track, cell: Cell, members: List<Member> }
  claim are_steps(@members, @track)

fn Crowd.divide(edit self, limit: Int) -> List<Leaf> {
  claim divides(result, old @track, old @cell, old @members)

  divide(@track, @cell, @members.take(), limit)
}

fn Leaf.new(
  track: Track,
  cell: Cell,
  take members: List<Member>,
  is_short: Bool,
  is_large: Bool,
) -> Leaf {
  proved require are_steps(members, track),
    not is_short or every member in members { member.segment.extent() < short_extent }
  claim result.is_of(track) and result.cell == cell and result.members == members

  spec all = members
  size = members.size
  contents: Contents = if is_large and has_many_twins(members) {
    :twins(members.map(member => member.id), Twins.new(track, cell, members))
  } else if is_short and u32.of(members[size - 1].id - members[0].id) is not none {
    :short(members[0].id, shelves_of(members))
  } else {
    :long(cell, members, boxes_of(members, member => member.segment.bounds()))
  }

  Leaf { size, contents, cell: proof_only(cell), members: proof_only(all) }
}

fn joined(take parts: List<List<Leaf>>, track: ProofOnly<Track>) -> List<Leaf> {
  proved require every part in parts {
    every leaf in part { leaf.is_of(track) }
  }

  claim every leaf in result { leaf.is_of(track) }
  claim every pair: Pair {
    every part in parts {
      if have(part, track, pair) { have(result, track, pair) }
    }
  }

  var leaves = List<Leaf>()
  for part in take parts { leaves.append(part) }

  leaves
}

// Returns each quarter with its members. A segment that's smaller than the cell goes by its bounds.
simd fn split(cell: Cell, take members: List<Member>) -> List<(Cell, List<Member>)> {
  proved require are_in_order(members)
  claim result.size == 4 and every n, (quarter, own) in result {
    quarter == cell.quarters()[n] and is_share(own, members, quarter)
  }

  quarters = cell.quarters()
  (middle, side) = (quarters[3].bounds(), quarters[3].side())

  var counts = [0; 16]
  var choices = members.map(member => {
    choice = choose_quarters(member.segment, quarters, middle, side)
    counts[choice] += 1
    choice
  })

  choices.grow_by(64, 0)  // They are read 64 at a time.
  List.filled_by(4, n => {
    var size = 0
    for choice, count in counts { size += ((choice >> n) & 1) * count }
    own = chosen_members(members, choices, n, size)

    // A member was chosen for each quarter that it passes through.
    proof chosen_are_a_share(own, members, choices, n, quarters[n])
    (quarters[n], own)
  })
}

// Sets bit n if the segment goes in quarter n. `middle` is the last quarter, and `side` its side.
inline fn choose_quarters(segment: Segment, quarters: [Cell; 4], middle: Bounds, side: Int) -> u8 {
  proved require middle.left == quarters[3].column * side
    and middle.bottom == quarters[3].row * side
    and side == 1 << quarters[3].level
  proved require every n, quarter in quarters {
    quarter.level == quarters[3].level
      and quarter.column == quarters[3].column - 1 + n % 2
      and quarter.row == quarters[3].row - 1 + n / 2
  }

  claim every n, quarter in quarters {
    if passes(segment, quarter) { has_bit(result, n) }
  }

  own = segment.bounds()
  columns = Int(own.left < middle.left) * 0b0101 + Int(own.right >= middle.left) * 0b1010
  rows = Int(own.bottom < middle.bottom) * 0b0011 + Int(own.top >= middle.bottom) * 0b1100
  var choice = u8(columns & rows)
  prove every n in 0..4 {
    if passes(segment, quarters[n]) { has_bit(choice, n) }
  } by {
    cell.passing_is_near(segment, quarters[n])
  }

  if own.extent() >= 2 * side {
    for n, quarter in quarters {
      if not quarter.is_passed_by(segment) { choice &= ~(u8(1) << n) }
    }
  }

  choice
}

// Returns the members whose choices have this bit set. There are `size` of those.
inline fn chosen_members(members: [Member], choices: [u8], bit: Int, size: Int) -> List<Member> {
  proved require are_in_order(members), 0 <= bit < 4
  claim has_chosen(result, members, choices, bit, members.size)

  var own = List<Member>()
  own.reserve_exact(size)
  for group in 0..members.size.ceil_div(64) {
    first = 64 * group
    chosen = masks.bitmask_x64(k => (choices[first + k] >> bit) & 1 != 0)
    for k in set_bits(chosen) {
      invariant _rest.mask == chosen and has_chosen(own, members, choices, bit, first + _rest.done)

      own.push(members[first + k])
    }
  }

  own
}

fn shelves_of(members: [Member]) -> List<Shelf> {
  claim every n, member in members { is_shelved(result, members[0].id, n, member) }

  var shelves = List.filled(members.size.ceil_div(block_size), Shelf {})
  for n, member in members {
    edit shelf = shelves[n / block_size]
    shelf.block.set(n % block_size, member.segment)
    shelf.offsets[n % block_size] = u32(member.id - members[0].id)
  }

  shelves
}

// Estimates the work of searching for the segments from `start` up to `end`, in pairs for the
// sieve. They have no more candidates than that.
pub fn Leaf.cost(self, start: Int, end: Int) -> Int {
  match @contents {
    :short(_, _) => (end - start) * end
    :long(_, _, _) => (end - start) * end * sieve_gain
    :twins(_, twins) => sieve_gain * twins.most_candidates(start, end)
  }
}

// Adds each earlier segment that the leaf's nth crosses in this cell, and perhaps some others.
pub inline fn Leaf.add_candidates(self, track: Track, n: Size, edit found: List<Int>) {
  proved require @is_of(track), n < @size
  claim adds_crossed(found, old found, track, @cell, @members, n, n)

  spec own = @members
  match @contents {
    :short(first, shelves) => {
      // Consecutive segments never cross.
      id = @id(n)
      count = n - Int(n > 0 and @id(n - 1) + 1 == id)
      probe = shelves[n / block_size].block.probe(n % block_size, track.opens(id))
      for number in 0..count.ceil_div(block_size) {
        shelf = shelves[number]
        lanes = shelf.block.candidates(count - number * block_size, probe)
        prove every i in number * block_size..min((number + 1) * block_size, count) {
          if track.crosses_in(pair_of(own, i, n), @cell) { has_bit(lanes, i - number * block_size) }
        } by {
          pair_passes_tests(track, @cell, own, i, n)
          crossing_passes_sieve(track, pair_of(own, i, n), probe)
        }

        for lane in set_bits(lanes) {
          invariant _rest.mask == lanes
            and adds_crossed(
              found,
              old found,
              track,
              @cell,
              own,
              n,
              min(number * block_size + _rest.done, count),
            )

          prove first + shelf.offsets[lane] == own[number * block_size + lane].id
          found.push(first + shelf.offsets[lane])
        }
      }
    }
    :long(cell, members, all) => add_long(cell, members, all, n, edit found, proof_only(track))
    :twins(ids, twins) =>
      twins.add_candidates(n, ids[n], edit found, proof_only(track), @cell, @members)
  }
}

// Asks for what a search for the nth segment will read first.
pub inline fn Leaf.prefetch(self, n: Size) {
  :short(_, shelves) = @contents else return
  for number in [n / block_size, 0] {
    shelves[number].block.prefetch()
    for line in 0..4 { shelves[number].offsets.prefetch(16 * line) }
  }
}

simd fn add_long(
  cell: Cell,
  members: [Member],
  all: [Boxes],
  n: Size,
  edit found: List<Int>,
  track: ProofOnly<Track>,
) {
  proved require are_steps(members, track), are_boxed(all, members)
  claim adds_crossed(found, old found, track, cell, members, n, n)

  later = members[n].segment
  prove every i in 0..n {
    if track.crosses_in(pair_of(members, i, n), cell) {
      is_crossed_in(cell, members[i].segment, none, later)
    }
  } by {
    pair_passes_tests(track, cell, members, i, n)
  }

  for other in overlapping(all, n, later.bounds()) {
    invariant _rest.is_of(all, n, later.bounds())
      and adds_crossed(found, old found, track, cell, members, n, min(_rest.done, n))

    if passes_exact_test(cell, members[other].segment, none, later) {
      found.push(members[other].id)
    }
  }
}
