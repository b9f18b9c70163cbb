// Searches a crowd that can't be divided, such as a moored ship's position flickering between two
// points for days. Twins are segments that make the same move. They cross the same things, so they
// are put in a group, and one is tested for all.
part proofs/twins

import parallel
import ./boxes { Boxes, box, boxes_of, overlapping }
import ./cell { Cell }
import ./geometry { Point, Segment }
import ./member { Member, adds_crossed, are_steps, is_crossed_in, pair_of, passes_exact_test }
import ./track { Pair, SegmentId, Track, crossing_is_found_in, crossing_passes_quick_tests }

// The most crossed groups that a leaf remembers for each of its segments.
const most_remembered = 4

// This many groups are searched side by side, which is enough to keep the cores busy. Their lists
// are held until all are done, and only then can the search stop, so more would waste memory and
// time.
const groups_at_once = 64

// A segment, and where the ship went after it.
data Move { segment: Segment, onward: Point? }

// The groups of twins in a cell, numbered in the order of their first members. For each, it has
// their move, their ids and their bounds. `group_of` has each member's group.
data Groups {
  cell: Cell,
  moves: List<Move>,
  ids: List<List<SegmentId>>,
  boxes: List<Boxes>,
  group_of: List<u32>,
}

// `remembered` has the result of each group's search. Where that's none, the search is made again
// for each of the group's segments.
pub type Twins { groups: Groups, remembered: List<List<u32>?> }
  // Its memory grows with the segments, and not with their pairs.
  claim @groups.are_few(@remembered)

spec fn Groups.are_few(self, remembered: [List<u32>?]) -> Bool {
  remembered.size == @ids.size and every n, found in remembered {
    if found is some(own) { own.size <= most_remembered * @ids[n].size }
  }
}

// Guesses whether most segments have several twins, by counting their hashes. The next member's
// end stands in for where the ship went next.
pub fn has_many_twins(members: [Member]) -> Bool {
  width = members.size.bit_width()
  var is_seen = List.filled(1 << width, false)
  for n in 1..members.size {
    Segment { from, to, .. } = members[n - 1].segment
    var hash: u64 = 0
    for point in [from, to, members[n].segment.to] {
      both = (u64(u32.wrap(point.x)) << 32) | u32.wrap(point.y)
      hash = (hash.rotate_left(29) ^ both) *% 0xbf58_476d_1ce4_e5b9
    }

    is_seen[Int(hash >> (64 - width))] = true
  }

  4 * is_seen.count(seen => seen) < members.size
}

pub fn Twins.new(track: Track, cell: Cell, members: [Member]) -> Twins {
  proved require are_steps(members, track)
  claim result.are_of(track, cell, members)

  groups = Groups.new(track, cell, members)
  remembered = groups.to_remember(members.size)
  prove every j in 0..members.size {
    every i in 0..j {
      if track.crosses_in(Pair { earlier: members[i].id, later: members[j].id }, cell) {
        groups.cross(groups.group_of[i], groups.group_of[j])
      }
    }
  } by {
    pair = Pair { earlier: members[i].id, later: members[j].id }
    crossing_is_found_in(track, pair, cell)
    crossing_passes_quick_tests(track, pair)
  }

  Twins { groups, remembered }
}

fn Groups.new(track: Track, cell: Cell, members: [Member]) -> Groups {
  proved require are_steps(members, track)
  claim result.cell == cell and result.are_whole()
  claim are_grouped(track, members, result.group_of, result.ids)
  claim every n, member in members { result.moves[result.group_of[n]] == move_of(track, member) }

  var numbers = Map<Move, u32>(), group_of = List<u32>(), ids = List<List<SegmentId>>()
  group_of.reserve_exact(members.size)
  for n, member in members {
    invariant numbers.size == ids.size
      and every at, entry in numbers.entry_list() { entry.value == at }
    invariant are_grouped(track, members[..n], group_of, ids)
    invariant every group in ids {
      every id in group { n > 0 and id <= members[n - 1].id }
    }

    invariant every done in 0..n {
      numbers.entry_list()[group_of[done]].key == move_of(track, members[done])
    }

    move = Move { segment: member.segment, onward: track.onward(member.id) }
    number = numbers.get_or_insert(move, u32(numbers.size))
    if number == ids.size { ids.push([]) }
    ids[number].push(member.id)
    group_of.push(number)
  }

  moves = numbers.keys()
  Groups { cell, boxes: boxes_of(moves, move => move.segment.bounds()), moves, ids, group_of }
}

// Returns what each group crosses, if that's worth remembering. It pays where crossings are rare,
// and most of all for large groups. Where they're common, printing them takes longer than finding
// them again, so this stops early and lets that begin.
fn Groups.to_remember(self, segment_count: Size) -> List<List<u32>?> {
  proved require @are_whole()
  claim @are_remembered(result) and @are_few(result)

  var remembered: List<List<u32>?> = List.filled(@ids.size, none), total = 0
  largest_first = List.filled_by(@ids.size, group => group).sorted_by(group => -@ids[group].size)
  for batch in largest_first.chunks(groups_at_once) {
    invariant @are_remembered(remembered) and @are_few(remembered)

    if total > most_remembered * segment_count { break }
    lists = parallel.map(batch, group => @search(group, @ids[group][@ids[group].size - 1]))
    for n, group in batch {
      invariant @are_remembered(remembered) and @are_few(remembered)

      total += lists[n].size
      if lists[n].size <= most_remembered * @ids[group].size { remembered[group] = lists[n] }
    }
  }

  remembered
}

// Returns the groups that this one crosses, of those that have a member before `end`.
fn Groups.search(self, group: Int, end: SegmentId) -> List<u32> {
  claim if @are_whole() { @misses_none(result, group, end) }

  later = @moves[group].segment
  count = @ids.partition_point(twins => twins[0] < end)
  var found = List<u32>()
  for other in overlapping(@boxes, count, later.bounds()) {
    invariant every n in 0..min(_rest.done, count) {
      if @are_whole() and @cross(n, group) {
        any done in found { done == n }
      }
    }

    earlier = @moves[other]
    if passes_exact_test(@cell, earlier.segment, earlier.onward, later) { found.push(u32(other)) }
  }

  found
}

// Returns a bound on the candidates of the members from `start` up to `end`, all together.
pub fn Twins.most_candidates(self, start: Int, end: Int) -> Int {
  @groups.group_of[start..end].sum(group => {
    some(others) = @remembered[group] else return end
    others.sum(other => @groups.ids[other].size)
  })
}

// Adds each earlier member that the nth crosses in the cell, and perhaps some others. `id` is the
// nth's own.
pub inline fn Twins.add_candidates(
  self,
  n: Size,
  id: SegmentId,
  edit found: List<Int>,
  track: ProofOnly<Track>,
  cell: ProofOnly<Cell>,
  members: ProofOnly<List<Member>>,
) {
  proved require @are_of(track, cell, members), n < members.size, id == members[n].id
  claim adds_crossed(found, old found, track, cell, members, n, n)

  @add_for_group(@groups.group_of[n], id, edit found, track)
  prove every i in 0..n {
    if track.crosses_in(pair_of(members, i, n), cell) { found.has(members[i].id) }
  } by {
    prove @groups.has_earlier(found, @groups.group_of[i], id)
  }
}

// Adds the candidates for one segment of the group, from what's remembered or by a new search.
fn Twins.add_for_group(
  self,
  group: u32,
  later: SegmentId,
  edit found: List<Int>,
  track: ProofOnly<Track>,
) {
  proved require @groups.are_remembered(@remembered),
    every own in @groups.ids { is_group(own, track) }
  proved require group < @groups.ids.size, @groups.ids[group].has(later)
  claim track.gains_steps(found, old found, later)
  claim every other in 0..@groups.ids.size {
    if @groups.cross(other, group) { @groups.has_earlier(found, other, later) }
  }

  match @remembered[group] {
    some(others) => @groups.add_earlier(others, later, edit found, track)
    none => @groups.add_earlier(@groups.search(group, later), later, edit found, track)
  }
}

// Adds each of these groups' segments that comes before the later one.
fn Groups.add_earlier(
  self,
  others: [u32],
  later: SegmentId,
  edit found: List<Int>,
  track: ProofOnly<Track>,
) {
  proved require every own in @ids { is_group(own, track) }
  claim track.gains_steps(found, old found, later)
  claim every other in others { @has_earlier(found, other, later) }

  for n, other in others {
    invariant track.gains_steps(found, old found, later)
      and every done in 0..n { @has_earlier(found, others[done], later) }

    for at, earlier in @ids[other] {
      invariant every done in 0..at { found.has(@ids[other][done]) }

      if earlier >= later { break }
      found.push(earlier)
    }
  }
}
