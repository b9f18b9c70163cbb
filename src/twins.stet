// Searches a crowd whose segments repeat, by testing one of each kind for all.
part proofs/twins

import parallel
import ./boxes { Boxes, box, boxes_of, overlapping }
import ./cell { Cell }
import ./geometry { Point, Segment }
import ./member { Member, adds_crossed, are_steps, cross_in, is_crossed_in, pair_of }
import ./track { Pair, SegmentId, Track, crossing_is_found_in, crossing_passes_quick_tests }

// The most crossed groups that a leaf remembers for each of its segments.
const most_remembered = 4
const groups_at_once = 64

// A crowd that can't be divided, such as a moored ship's position flickering between two points for
// days. Twins have the same ends and lead the same way, so one is tested for all. `group_of` has
// each segment's group, and `crossed` the groups that each group crosses if it comes later. Where
// those aren't remembered, they're found again for each of its segments.
pub type Twins { group_of: List<u32>, kinds: Kinds, crossed: List<List<u32>?> }
  // Its memory grows with the segments, and not with their pairs.
  claim @kinds.are_few(@crossed)

// The groups of twins in a cell, with each one's kind and bounds.
data Kinds { cell: Cell, groups: List<List<SegmentId>>, list: List<Kind>, boxes: List<Boxes> }

spec fn Kinds.are_few(self, crossed: [List<u32>?]) -> Bool {
  crossed.size == @groups.size and every n, remembered in crossed {
    if remembered is some(own) { own.size <= most_remembered * @groups[n].size }
  }
}

// Guesses whether most segments have several twins, by counting their hashes. The next member's
// end stands in for where the ship went next.
pub fn has_many_twins(members: [Member]) -> Bool {
  width = members.size.bit_width()
  var is_seen = List.filled(1 << width, false)
  for n in 1..members.size {
    Segment { from, to, .. } = members[n - 1].segment
    var hash: u64 = 0
    for point in [from, to, members[n].segment.to] {
      both = (u64(u32.wrap(point.x)) << 32) | u32.wrap(point.y)
      hash = (hash.rotate_left(29) ^ both) *% 0xbf58_476d_1ce4_e5b9
    }

    is_seen[Int(hash >> (64 - width))] = true
  }

  4 * is_seen.count(seen => seen) < members.size
}

pub fn Twins.new(track: Track, cell: Cell, members: [Member]) -> Twins {
  proved require are_steps(members, track)
  claim result.are_of(track, cell, members)

  (list, group_of, groups) = grouped(track, members)
  kinds = Kinds { cell, groups, boxes: boxes_of(list, kind => kind.0.bounds()), list }
  crossed = kinds.to_remember(members.size)
  prove every j in 0..members.size {
    every i in 0..j {
      if track.crosses_in(Pair { earlier: members[i].id, later: members[j].id }, cell) {
        kinds.cross(group_of[i], group_of[j])
      }
    }
  } by {
    pair = Pair { earlier: members[i].id, later: members[j].id }
    crossing_is_found_in(track, pair, cell)
    crossing_passes_quick_tests(track, pair)
  }

  Twins { group_of, kinds, crossed }
}

// A segment, and where the ship went after it.
type Kind = (Segment, Point?)

// Returns each group's kind, each member's group, and the groups in order of their first members.
fn grouped(track: Track, members: [Member]) -> (List<Kind>, List<u32>, List<List<SegmentId>>) {
  proved require are_steps(members, track)
  claim result.0.size == result.2.size and are_grouped(track, members, result.1, result.2)
  claim every n, member in members {
    result.0[result.1[n]] == (member.segment, track.next_point(member.id))
  }

  var numbers = Map<Kind, u32>(), group_of = List<u32>(), groups = List<List<SegmentId>>()
  group_of.reserve_exact(members.size)
  for n, member in members {
    invariant numbers.size == groups.size
      and every at, entry in numbers.entry_list() { entry.value == at }
    invariant are_grouped(track, members[..n], group_of, groups)
    invariant every group in groups {
      every id in group { n > 0 and id <= members[n - 1].id }
    }

    invariant every done in 0..n {
      numbers.entry_list()[group_of[done]].key
        == (members[done].segment, track.next_point(members[done].id))
    }

    number = numbers.get_or_insert((member.segment, track.onward(member.id)), u32(numbers.size))
    if number == groups.size { groups.push([]) }
    groups[number].push(member.id)
    group_of.push(number)
  }

  (numbers.keys(), group_of, groups)
}

// Returns what each group crosses, if that's worth remembering. It pays where crossings are rare,
// and most of all for large groups. Where they're common, printing them takes longer than finding
// them again, so this stops early and lets that begin.
fn Kinds.to_remember(self, segment_count: Size) -> List<List<u32>?> {
  proved require @are_whole()
  claim @are_remembered(result) and @are_few(result)

  var crossed: List<List<u32>?> = List.filled(@groups.size, none), total = 0
  largest_first = List.filled_by(@groups.size, own => own).sorted_by(own => -@groups[own].size)
  for batch in largest_first.chunks(groups_at_once) {
    invariant @are_remembered(crossed) and @are_few(crossed)

    if total > most_remembered * segment_count { break }
    lists = parallel.map(batch, own => @crossed_by(own, @groups[own][@groups[own].size - 1]))
    for n, own in batch {
      invariant @are_remembered(crossed) and @are_few(crossed)

      total += lists[n].size
      if lists[n].size <= most_remembered * @groups[own].size { crossed[own] = lists[n] }
    }
  }

  crossed
}

// Returns the groups that this one crosses, of those that have a member before `end`.
fn Kinds.crossed_by(self, own: Int, end: SegmentId) -> List<u32> {
  claim if @are_whole() { @are_crossed(result, own, end) }

  later = @list[own].0
  count = @groups.partition_point(twins => twins[0] < end)
  var found = List<u32>()
  for other in overlapping(@boxes, count, later.bounds()) {
    invariant every n in 0..min(_rest.done, count) {
      if @are_whole() and @cross(n, own) {
        any done in found { done == n }
      }
    }

    if cross_in(@cell, @list[other].0, @list[other].1, later) { found.push(u32(other)) }
  }

  found
}

// Returns a bound on the candidates of the members from `start` up to `end`, all together.
pub fn Twins.most_candidates(self, start: Int, end: Int) -> Int {
  @group_of[start..end].sum(own => {
    some(crossed) = @crossed[own] else return end
    crossed.sum(other => @kinds.groups[other].size)
  })
}

// Adds each earlier member that the nth crosses in the cell, and perhaps some others. `id` is the
// nth's own.
pub inline fn Twins.add_candidates(
  self,
  n: Size,
  id: SegmentId,
  edit found: List<Int>,
  track: ProofOnly<Track>,
  cell: ProofOnly<Cell>,
  members: ProofOnly<List<Member>>,
) {
  proved require @are_of(track, cell, members), n < members.size, id == members[n].id
  claim adds_crossed(found, old found, track, cell, members, n, n)

  @add_crossed(@group_of[n], id, edit found, track)
  prove every i in 0..n {
    if track.crosses_in(pair_of(members, i, n), cell) { found.has(members[i].id) }
  } by {
    prove @kinds.has_all(found, @group_of[i], id)
  }
}

// Adds the earlier twins of each group that the later segment's crosses.
fn Twins.add_crossed(
  self,
  group: u32,
  later: SegmentId,
  edit found: List<Int>,
  track: ProofOnly<Track>,
) {
  proved require @kinds.are_remembered(@crossed),
    every own in @kinds.groups { is_group(own, track) }
  proved require group < @kinds.groups.size, @kinds.groups[group].has(later)
  claim track.gains_steps(found, old found, later)
  claim every other in 0..@kinds.groups.size {
    if @kinds.cross(other, group) { @kinds.has_all(found, other, later) }
  }

  match @crossed[group] {
    some(crossed) => @kinds.add_earlier(crossed, later, edit found, track)
    none => @kinds.add_earlier(@kinds.crossed_by(group, later), later, edit found, track)
  }
}

fn Kinds.add_earlier(
  self,
  crossed: [u32],
  later: SegmentId,
  edit found: List<Int>,
  track: ProofOnly<Track>,
) {
  proved require every own in @groups { is_group(own, track) }
  claim track.gains_steps(found, old found, later)
  claim every other in crossed { @has_all(found, other, later) }

  for n, other in crossed {
    invariant track.gains_steps(found, old found, later)
      and every done in 0..n { @has_all(found, crossed[done], later) }

    for at, earlier in @groups[other] {
      invariant every done in 0..at { found.has(@groups[other][done]) }

      if earlier >= later { break }
      found.push(earlier)
    }
  }
}
