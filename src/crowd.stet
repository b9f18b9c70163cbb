// Divides a crowded cell until its segments are few enough to test in pairs.
part proofs/crowd

import masks
import parallel
import ./bits { set_bits }
import ./boxes { Boxes, box, boxes_of, overlapping }
import ./cell { Cell, has_point, passes }
import ./geometry { Bounds, Point, Segment }
import ./sieve { Block, block_size, short_extent }
import ./track {
  Pair, SegmentId, Track, crossing_is_found_in, crossing_is_in_a_quarter,
  crossing_passes_quick_tests, crossing_passes_sieve,
}

// The quarters of a cell with more segments than this are divided side by side.
const large_crowd_size = 4096

// About how many pairs the sieve tests in the time that one takes without it.
const sieve_gain = 16

// A leaf is checked for twins if it has more segments than the limit divided by this.
const twin_share = 8

// The most crossed groups that a leaf remembers for each of its segments.
const most_remembered = 4
const groups_at_once = 64

pub data Member { id: SegmentId, segment: Segment }

// Each is one of the track's steps, and they're in the order of the log.
pub spec fn are_steps(members: [Member], track: Track) -> Bool {
  are_in_order(members) and every member in members {
    track.has_step(member.id) and member.segment == track.step(member.id)
  }
}

pub spec fn has_id(members: [Member], id: Int) -> Bool {
  any member in members { member.id == id }
}

pub spec fn has_pair(members: [Member], pair: Pair) -> Bool {
  has_id(members, pair.earlier) and has_id(members, pair.later)
}

// A cell that isn't divided further, with its segments in the order of the log.
pub type Leaf {
  pub readonly size: Size,
  contents: Contents,
  pub readonly cell: ProofOnly<Cell>,
  pub readonly members: ProofOnly<List<Member>>,
}
  claim @members.size == @size and has_ids(@contents, @members)

pub spec fn Leaf.is_of(self, track: Track) -> Bool {
  opaque
  are_steps(@members, track) and match @contents {
    :short(_, _) => every member in @members { member.segment.extent() < short_extent }
    :long(cell, members, all) => cell == @cell and are_boxed(all, members)
    :twins(_, twins) => twins.are_of(track, @cell, @members)
  }
}

// The pair crosses in this leaf, which has both segments.
pub spec fn Leaf.has(self, track: Track, pair: Pair) -> Bool {
  track.crosses_in(pair, @cell) and has_pair(@members, pair)
}

pub spec fn have(leaves: [Leaf], track: Track, pair: Pair) -> Bool {
  any leaf in leaves { leaf.has(track, pair) }
}

// The leaves are the track's, and have each crossing of these members in the cell.
pub spec fn divides(leaves: [Leaf], track: Track, cell: Cell, members: [Member]) -> Bool {
  (every leaf in leaves { leaf.is_of(track) }) and every pair: Pair {
    if track.crosses_in(pair, cell) and has_pair(members, pair) { have(leaves, track, pair) }
  }
}

type Contents =
  | short(first: SegmentId, List<Shelf>)
  | long(Cell, List<Member>, List<Boxes>)
  | twins(List<SegmentId>, Twins)

// Some short segments, and how far each one's id is past the leaf's first.
data Shelf { block: Block = Block.new(), offsets: [u32; block_size] = [0; block_size] }

pub inline fn Leaf.id(self, n: Size) -> SegmentId {
  claim if n < @size { result == @members[n].id }

  match @contents {
    :short(first, shelves) => first + shelves[n / block_size].offsets[n % block_size]
    :long(_, members, _) => members[n].id
    :twins(ids, _) => ids[n]
  }
}

// A crowd that can't be divided, such as a moored ship's position flickering between two points for
// days. Twins have the same ends and lead the same way, so one is tested for all. `group_of` has
// each segment's group, and `crossed` the groups that each group crosses if it comes later. Where
// those aren't remembered, they're found again for each of its segments.
type Twins { group_of: List<u32>, kinds: Kinds, crossed: List<List<u32>?> }
  // Its memory grows with the segments, and not with their pairs.
  claim @kinds.are_few(@crossed)

// The groups of twins in a cell, with each one's kind and bounds.
data Kinds { cell: Cell, groups: List<List<SegmentId>>, list: List<Kind>, boxes: List<Boxes> }

spec fn Kinds.are_few(self, crossed: [List<u32>?]) -> Bool {
  crossed.size == @groups.size and every n, remembered in crossed {
    if remembered is some(own) { own.size <= most_remembered * @groups[n].size }
  }
}

// Returns the cell's leaves. It's divided if it has more than `limit` short segments, or fewer long
// ones. The recursion goes down a level each time, so it's at most 32 deep.
pub fn divide(track: Track, cell: Cell, take members: List<Member>, limit: Int) -> List<Leaf> {
  proved require are_steps(members, track)
  claim divides(result, track, cell, members)

  size = members.size
  if size < 2 { return [] }

  spec all = members
  var longest = 0, small_count = 0
  for member in members {
    longest = max(longest, member.segment.extent())
    small_count += Int(member.segment.extent() < cell.side())
  }

  is_short = longest < short_extent
  most = if is_short { limit } else { limit / sieve_gain }
  if size <= most or not cell.gains_by_dividing(small_count, size) {
    return [Leaf.new(track, cell, members, is_short, size > limit / twin_share)]
  }

  var quarters = split(cell, members)
  spec shares = quarters

  results = if size <= large_crowd_size {
    List.filled_by(4, n => divide(track, quarters[n].0, quarters[n].1.take(), limit))
  } else {
    var crowds =
      List.filled_by(4, n => Crowd { track, cell: quarters[n].0, members: quarters[n].1.take() })
    prove every n, crowd in crowds {
      identical(crowd.track, track) and crowd.cell == shares[n].0 and crowd.members == shares[n].1
    }

    parallel.map_parts(edit crowds, [0, 1, 2, 3, 4], (_, edit one) => one[0].divide(limit))
  }

  // On one thread or on several, each quarter's leaves have the crossings of its share.
  prove results.size == 4
    and every n in 0..4 { divides(results[n], track, shares[n].0, shares[n].1) }
  leaves = joined(results, proof_only(track))
  prove every pair: Pair {
    if track.crosses_in(pair, cell) and has_pair(all, pair) { have(leaves, track, pair) }
  } by {
    crossing_is_in_a_quarter(track, pair, cell, cell.quarters())
    prove every n in 0..4 {
      if track.crosses_in(pair, shares[n].0) { has_pair(shares[n].1, pair) }
    } by {
      share_fills_quarter(shares[n].1, all, track, shares[n].0)
    }
  }

  leaves
}

// A proof can't follow `divide`'s requirement onto another thread, so this type carries it there.
type Crowd { track: read Track, cell: Cell, members: List<Member> }
  claim are_steps(@members, @track)

fn Crowd.divide(edit self, limit: Int) -> List<Leaf> {
  claim divides(result, old @track, old @cell, old @members)

  divide(@track, @cell, @members.take(), limit)
}

fn Leaf.new(
  track: Track,
  cell: Cell,
  take members: List<Member>,
  is_short: Bool,
  is_large: Bool,
) -> Leaf {
  proved require are_steps(members, track),
    not is_short or every member in members { member.segment.extent() < short_extent }
  claim result.is_of(track) and result.cell == cell and result.members == members

  spec all = members
  size = members.size
  contents: Contents = if is_large and has_many_twins(members) {
    :twins(members.map(member => member.id), Twins.new(track, cell, members))
  } else if is_short and u32.of(members[size - 1].id - members[0].id) is not none {
    :short(members[0].id, shelves_of(members))
  } else {
    :long(cell, members, boxes_of(members, member => member.segment.bounds()))
  }

  Leaf { size, contents, cell: proof_only(cell), members: proof_only(all) }
}

fn joined(take parts: List<List<Leaf>>, track: ProofOnly<Track>) -> List<Leaf> {
  proved require every part in parts {
    every leaf in part { leaf.is_of(track) }
  }

  claim every leaf in result { leaf.is_of(track) }
  claim every pair: Pair {
    every part in parts {
      if have(part, track, pair) { have(result, track, pair) }
    }
  }

  var leaves = List<Leaf>()
  for part in take parts { leaves.append(part) }

  leaves
}

// Returns each quarter with its members. A segment that's smaller than the cell goes by its bounds.
simd fn split(cell: Cell, take members: List<Member>) -> List<(Cell, List<Member>)> {
  proved require are_in_order(members)
  claim result.size == 4 and every n, (quarter, own) in result {
    quarter == cell.quarters()[n] and is_share(own, members, quarter)
  }

  quarters = cell.quarters()
  (middle, side) = (quarters[3].bounds(), quarters[3].side())

  var counts = [0; 16]
  var choices = members.map(member => {
    choice = choose_quarters(member.segment, quarters, middle, side)
    counts[choice] += 1
    choice
  })

  choices.grow_by(64, 0)  // They are read 64 at a time.
  List.filled_by(4, n => {
    var size = 0
    for choice, count in counts { size += ((choice >> n) & 1) * count }
    own = chosen_members(members, choices, n, size)

    // A member was chosen for each quarter that it passes through.
    proof chosen_are_a_share(own, members, choices, n, quarters[n])
    (quarters[n], own)
  })
}

// Sets bit n if the segment goes in quarter n. `middle` is the last quarter, and `side` its side.
inline fn choose_quarters(segment: Segment, quarters: [Cell; 4], middle: Bounds, side: Int) -> u8 {
  proved require middle.left == quarters[3].column * side
    and middle.bottom == quarters[3].row * side
    and side == 1 << quarters[3].level
  proved require every n, quarter in quarters {
    quarter.level == quarters[3].level
      and quarter.column == quarters[3].column - 1 + n % 2
      and quarter.row == quarters[3].row - 1 + n / 2
  }

  claim every n, quarter in quarters {
    if passes(segment, quarter) { has_bit(result, n) }
  }

  own = segment.bounds()
  columns = Int(own.left < middle.left) * 0b0101 + Int(own.right >= middle.left) * 0b1010
  rows = Int(own.bottom < middle.bottom) * 0b0011 + Int(own.top >= middle.bottom) * 0b1100
  var choice = u8(columns & rows)
  prove every n in 0..4 {
    if passes(segment, quarters[n]) { has_bit(choice, n) }
  } by {
    cell.passing_is_near(segment, quarters[n])
  }

  if own.extent() >= 2 * side {
    for n, quarter in quarters {
      if not quarter.is_passed_by(segment) { choice &= ~(u8(1) << n) }
    }
  }

  choice
}

// Returns the members whose choices have this bit set. There are `size` of those.
inline fn chosen_members(members: [Member], choices: [u8], bit: Int, size: Int) -> List<Member> {
  proved require are_in_order(members), 0 <= bit < 4
  claim has_chosen(result, members, choices, bit, members.size)

  var own = List<Member>()
  own.reserve_exact(size)
  for group in 0..members.size.ceil_div(64) {
    first = 64 * group
    chosen = masks.bitmask_x64(k => (choices[first + k] >> bit) & 1 != 0)
    for k in set_bits(chosen) {
      invariant _rest.mask == chosen and has_chosen(own, members, choices, bit, first + _rest.done)

      own.push(members[first + k])
    }
  }

  own
}

fn shelves_of(members: [Member]) -> List<Shelf> {
  claim every n, member in members { is_shelved(result, members[0].id, n, member) }

  var shelves = List.filled(members.size.ceil_div(block_size), Shelf {})
  for n, member in members {
    edit shelf = shelves[n / block_size]
    shelf.block.set(n % block_size, member.segment)
    shelf.offsets[n % block_size] = u32(member.id - members[0].id)
  }

  shelves
}

// Guesses whether most segments have several twins, by counting their hashes. The next member's
// end stands in for where the ship went next.
fn has_many_twins(members: [Member]) -> Bool {
  width = members.size.bit_width()
  var is_seen = List.filled(1 << width, false)
  for n in 1..members.size {
    Segment { from, to, .. } = members[n - 1].segment
    var hash: u64 = 0
    for point in [from, to, members[n].segment.to] {
      both = (u64(u32.wrap(point.x)) << 32) | u32.wrap(point.y)
      hash = (hash.rotate_left(29) ^ both) *% 0xbf58_476d_1ce4_e5b9
    }

    is_seen[Int(hash >> (64 - width))] = true
  }

  4 * is_seen.count(seen => seen) < members.size
}

fn Twins.new(track: Track, cell: Cell, members: [Member]) -> Twins {
  proved require are_steps(members, track)
  claim result.are_of(track, cell, members)

  (list, group_of, groups) = grouped(track, members)
  kinds = Kinds { cell, groups, boxes: boxes_of(list, kind => kind.0.bounds()), list }
  crossed = kinds.to_remember(members.size)
  prove every j in 0..members.size {
    every i in 0..j {
      if track.crosses_in(Pair { earlier: members[i].id, later: members[j].id }, cell) {
        kinds.cross(group_of[i], group_of[j])
      }
    }
  } by {
    pair = Pair { earlier: members[i].id, later: members[j].id }
    crossing_is_found_in(track, pair, cell)
    crossing_passes_quick_tests(track, pair)
  }

  Twins { group_of, kinds, crossed }
}

// A segment, and where the ship went after it.
type Kind = (Segment, Point?)

// Returns each group's kind, each member's group, and the groups in order of their first members.
fn grouped(track: Track, members: [Member]) -> (List<Kind>, List<u32>, List<List<SegmentId>>) {
  proved require are_steps(members, track)
  claim result.0.size == result.2.size and are_grouped(track, members, result.1, result.2)
  claim every n, member in members {
    result.0[result.1[n]] == (member.segment, track.next_point(member.id))
  }

  var numbers = Map<Kind, u32>(), group_of = List<u32>(), groups = List<List<SegmentId>>()
  group_of.reserve_exact(members.size)
  for n, member in members {
    invariant numbers.size == groups.size
      and every at, entry in numbers.entry_list() { entry.value == at }
    invariant are_grouped(track, members[..n], group_of, groups)
    invariant every group in groups {
      every id in group { n > 0 and id <= members[n - 1].id }
    }

    invariant every done in 0..n {
      numbers.entry_list()[group_of[done]].key
        == (members[done].segment, track.next_point(members[done].id))
    }

    number = numbers.get_or_insert((member.segment, track.onward(member.id)), u32(numbers.size))
    if number == groups.size { groups.push([]) }
    groups[number].push(member.id)
    group_of.push(number)
  }

  (numbers.keys(), group_of, groups)
}

// Returns what each group crosses, if that's worth remembering. It pays where crossings are rare,
// and most of all for large groups. Where they're common, printing them takes longer than finding
// them again, so this stops early and lets that begin.
fn Kinds.to_remember(self, segment_count: Size) -> List<List<u32>?> {
  proved require @are_whole()
  claim @are_remembered(result) and @are_few(result)

  var crossed: List<List<u32>?> = List.filled(@groups.size, none), total = 0
  largest_first = List.filled_by(@groups.size, own => own).sorted_by(own => -@groups[own].size)
  for batch in largest_first.chunks(groups_at_once) {
    invariant @are_remembered(crossed) and @are_few(crossed)

    if total > most_remembered * segment_count { break }
    lists = parallel.map(batch, own => @crossed_by(own, @groups[own][@groups[own].size - 1]))
    for n, own in batch {
      invariant @are_remembered(crossed) and @are_few(crossed)

      total += lists[n].size
      if lists[n].size <= most_remembered * @groups[own].size { crossed[own] = lists[n] }
    }
  }

  crossed
}

// Returns the groups that this one crosses, of those that have a member before `end`.
fn Kinds.crossed_by(self, own: Int, end: SegmentId) -> List<u32> {
  claim if @are_whole() { @are_crossed(result, own, end) }

  later = @list[own].0
  count = @groups.partition_point(twins => twins[0] < end)
  var found = List<u32>()
  for other in overlapping(@boxes, count, later.bounds()) {
    invariant every n in 0..min(_rest.done, count) {
      if @are_whole() and @cross(n, own) {
        any done in found { done == n }
      }
    }

    if cross_in(@cell, @list[other].0, @list[other].1, later) { found.push(u32(other)) }
  }

  found
}

inline fn cross_in(cell: Cell, earlier: Segment, onward: Point?, later: Segment) -> Bool {
  claim if is_crossed_in(cell, earlier, onward, later) { result }

  geometry.crossing(earlier, onward, later) is some(at) and cell.holds(later, at.on_later)
}

// Estimates the work of searching for the segments from `start` up to `end`, in pairs for the
// sieve. They have no more candidates than that.
pub fn Leaf.cost(self, start: Int, end: Int) -> Int {
  match @contents {
    :short(_, _) => (end - start) * end
    :long(_, _, _) => (end - start) * end * sieve_gain
    :twins(_, twins) => twins.group_of[start..end].sum(own => {
      some(crossed) = twins.crossed[own] else return end * sieve_gain
      sieve_gain * crossed.sum(other => twins.kinds.groups[other].size)
    })
  }
}

// Adds each earlier segment that the leaf's nth crosses in this cell, and perhaps some others.
pub inline fn Leaf.add_candidates(self, track: Track, n: Size, edit found: List<Int>) {
  proved require @is_of(track), n < @size
  claim adds_crossed(found, old found, track, @cell, @members, n, n)

  spec own = @members
  match @contents {
    :short(first, shelves) => {
      // Consecutive segments never cross.
      id = @id(n)
      count = n - Int(n > 0 and @id(n - 1) + 1 == id)
      probe = shelves[n / block_size].block.probe(n % block_size, track.opens(id))
      for number in 0..count.ceil_div(block_size) {
        shelf = shelves[number]
        lanes = shelf.block.candidates(count - number * block_size, probe)
        prove every i in number * block_size..min((number + 1) * block_size, count) {
          if track.crosses_in(pair_of(own, i, n), @cell) { has_bit(lanes, i - number * block_size) }
        } by {
          pair_passes_tests(track, @cell, own, i, n)
          crossing_passes_sieve(track, pair_of(own, i, n), probe)
        }

        for lane in set_bits(lanes) {
          invariant _rest.mask == lanes
            and adds_crossed(
              found,
              old found,
              track,
              @cell,
              own,
              n,
              min(number * block_size + _rest.done, count),
            )

          prove first + shelf.offsets[lane] == own[number * block_size + lane].id
          found.push(first + shelf.offsets[lane])
        }
      }
    }
    :long(cell, members, all) => add_long(cell, members, all, n, edit found, proof_only(track))
    :twins(ids, twins) => {
      twins.add_crossed(twins.group_of[n], ids[n], edit found, proof_only(track))
      prove every i in 0..n {
        if track.crosses_in(pair_of(own, i, n), @cell) { found.has(own[i].id) }
      } by {
        prove twins.kinds.has_all(found, twins.group_of[i], own[n].id)
      }
    }
  }
}

// The list has only gained steps before the nth member. Among them is each of the first `count`
// members that it crosses in the cell.
pub spec fn adds_crossed(
  found: [Int],
  before: [Int],
  track: Track,
  cell: Cell,
  members: [Member],
  n: Int,
  count: Int,
) -> Bool {
  0 <= n < members.size
    and count <= n
    and track.gains_steps(found, before, members[n].id)
    and every i in 0..count {
      if track.crosses_in(pair_of(members, i, n), cell) { found.has(members[i].id) }
    }
}

// Asks for what a search for the nth segment will read first.
pub inline fn Leaf.prefetch(self, n: Size) {
  :short(_, shelves) = @contents else return
  for number in [n / block_size, 0] {
    shelves[number].block.prefetch()
    for line in 0..4 { shelves[number].offsets.prefetch(16 * line) }
  }
}

simd fn add_long(
  cell: Cell,
  members: [Member],
  all: [Boxes],
  n: Size,
  edit found: List<Int>,
  track: ProofOnly<Track>,
) {
  proved require are_steps(members, track), are_boxed(all, members)
  claim adds_crossed(found, old found, track, cell, members, n, n)

  later = members[n].segment
  prove every i in 0..n {
    if track.crosses_in(pair_of(members, i, n), cell) {
      is_crossed_in(cell, members[i].segment, none, later)
    }
  } by {
    pair_passes_tests(track, cell, members, i, n)
  }

  for other in overlapping(all, n, later.bounds()) {
    invariant _rest.is_of(all, n, later.bounds())
      and adds_crossed(found, old found, track, cell, members, n, min(_rest.done, n))

    if cross_in(cell, members[other].segment, none, later) { found.push(members[other].id) }
  }
}

// Adds the earlier twins of each group that the later segment's crosses.
fn Twins.add_crossed(
  self,
  group: u32,
  later: SegmentId,
  edit found: List<Int>,
  track: ProofOnly<Track>,
) {
  proved require @kinds.are_remembered(@crossed),
    every own in @kinds.groups { is_group(own, track) }
  proved require group < @kinds.groups.size, @kinds.groups[group].has(later)
  claim track.gains_steps(found, old found, later)
  claim every other in 0..@kinds.groups.size {
    if @kinds.cross(other, group) { @kinds.has_all(found, other, later) }
  }

  match @crossed[group] {
    some(crossed) => @kinds.add_earlier(crossed, later, edit found, track)
    none => @kinds.add_earlier(@kinds.crossed_by(group, later), later, edit found, track)
  }
}

fn Kinds.add_earlier(
  self,
  crossed: [u32],
  later: SegmentId,
  edit found: List<Int>,
  track: ProofOnly<Track>,
) {
  proved require every own in @groups { is_group(own, track) }
  claim track.gains_steps(found, old found, later)
  claim every other in crossed { @has_all(found, other, later) }

  for n, other in crossed {
    invariant track.gains_steps(found, old found, later)
      and every done in 0..n { @has_all(found, crossed[done], later) }

    for at, earlier in @groups[other] {
      invariant every done in 0..at { found.has(@groups[other][done]) }

      if earlier >= later { break }
      found.push(earlier)
    }
  }
}
