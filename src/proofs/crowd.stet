// Why dividing a cell loses no crossing.
part of crowd

spec fn are_in_order(members: [Member]) -> Bool {
  every j in 0..members.size {
    every i in 0..j { members[i].id < members[j].id }
  }
}

// It has some of the members, in order, and among them is each one that passes through the cell.
spec fn is_share(own: [Member], members: [Member], cell: Cell) -> Bool {
  are_in_order(own) and (every member in own { members.has(member) }) and every member in members {
    if passes(member.segment, cell) { own.has(member) }
  }
}

spec fn has_chosen(own: [Member], members: [Member], choices: [u8], bit: Int, count: Int) -> Bool {
  are_in_order(own)
    and (every member in own {
      any i in 0..min(count, members.size) { members[i] == member }
    })
    and every i in 0..min(count, members.size) {
      if has_bit(choices.get(i) else 0, bit) { own.has(members[i]) }
    }
}

proof fn chosen_are_a_share(own: [Member], members: [Member], choices: [u8], bit: Int, cell: Cell) {
  require has_chosen(own, members, choices, bit, members.size), choices.size >= members.size
  require every n, member in members {
    if passes(member.segment, cell) { has_bit(choices[n], bit) }
  }

  claim is_share(own, members, cell)
}

proof fn share_fills_quarter(own: [Member], members: [Member], track: Track, quarter: Cell) {
  require is_share(own, members, quarter), are_steps(members, track)
  claim are_steps(own, track)
  claim every pair: Pair {
    if track.crosses_in(pair, quarter) and has_pair(members, pair) { has_pair(own, pair) }
  }

  prove every pair: Pair {
    if track.crosses_in(pair, quarter) and has_pair(members, pair) { has_pair(own, pair) }
  } by {
    crossing_is_found_in(track, pair, quarter)
  }
}

spec fn has_ids(contents: Contents, members: [Member]) -> Bool {
  match contents {
    :short(first, shelves) => every n, member in members { is_shelved(shelves, first, n, member) }
    :long(_, own, _) => own == members
    :twins(ids, _) => ids == members.map(member => member.id)
  }
}

spec fn is_shelved(shelves: [Shelf], first: Int, n: Int, member: Member) -> Bool {
  n >= 0
    and shelves.get(n / block_size) is some(shelf)
    and first + shelf.offsets[n % block_size] == member.id
    and shelf.block.lane(n % block_size) == sieve.summary(member.segment.from, member.segment.to)
}

spec fn are_boxed(all: [Boxes], members: [Member]) -> Bool {
  every n, member in members { box(all, n) == member.segment.bounds() }
}

spec fn is_crossed_in(cell: Cell, earlier: Segment, onward: Point?, later: Segment) -> Bool {
  later.bounds().overlaps(earlier.bounds())
    and geometry.crossing(earlier, onward, later) is some(at)
    and has_point(cell, later, at.on_later)
}

spec fn is_group(ids: [SegmentId], track: Track) -> Bool {
  (every id in ids { track.has_step(id) }) and every j in 0..ids.size {
    every i in 0..j { ids[i] < ids[j] }
  }
}

spec fn start_in_order(groups: [List<SegmentId>]) -> Bool {
  (every group in groups { group.size > 0 }) and every j in 0..groups.size {
    every i in 0..j { groups[i][0] < groups[j][0] }
  }
}

spec fn are_grouped(
  track: Track,
  members: [Member],
  group_of: [u32],
  groups: [List<SegmentId>],
) -> Bool {
  group_of.size == members.size
    and start_in_order(groups)
    and (every group in groups { is_group(group, track) })
    and every n, member in members {
      group_of[n] < groups.size and groups[group_of[n]].has(member.id)
    }
}

spec fn Kinds.are_whole(self) -> Bool {
  @list.size == @groups.size
    and start_in_order(@groups)
    and every n, kind in @list { box(@boxes, n) == kind.0.bounds() }
}

// A segment of the later group crosses any of the other's that comes before it.
spec fn Kinds.cross(self, earlier: Int, later: Int) -> Bool {
  0 <= earlier < @list.size
    and 0 <= later < @list.size
    and is_crossed_in(@cell, @list[earlier].0, @list[earlier].1, @list[later].0)
}

// The list has each group that this one crosses, of those that have a member before `end`.
spec fn Kinds.are_crossed(self, found: [u32], own: Int, end: Int) -> Bool {
  every n, group in @groups {
    if group.size > 0 and group[0] < end and @cross(n, own) {
      any other in found { other == n }
    }
  }
}

// What's remembered is right.
spec fn Kinds.are_remembered(self, crossed: [List<u32>?]) -> Bool {
  @are_whole() and crossed.size == @groups.size and every n, group in @groups {
    if crossed[n] is some(found) { @are_crossed(found, n, group[group.size - 1]) }
  }
}

spec fn Twins.are_of(self, track: Track, cell: Cell, members: [Member]) -> Bool {
  are_grouped(track, members, @group_of, @kinds.groups)
    and @kinds.are_remembered(@crossed)
    and every j in 0..members.size {
      every i in 0..j {
        if track.crosses_in(pair_of(members, i, j), cell) {
          @kinds.cross(@group_of[i], @group_of[j])
        }
      }
    }
}

pub proof fn leaf_has_steps(leaf: Leaf, track: Track) {
  claim if leaf.is_of(track) { are_steps(leaf.members, track) }
}

pub spec fn pair_of(members: [Member], earlier: Int, later: Int) -> Pair {
  require 0 <= earlier < members.size, 0 <= later < members.size

  Pair { earlier: members[earlier].id, later: members[later].id }
}

proof fn pair_passes_tests(track: Track, cell: Cell, members: [Member], earlier: Int, later: Int) {
  require are_steps(members, track), 0 <= earlier < later < members.size

  spec pair = pair_of(members, earlier, later)
  claim if track.crosses_in(pair, cell) {
    track.crosses(pair)
      and pair.earlier + 1 != pair.later
      and is_crossed_in(cell, members[earlier].segment, none, members[later].segment)
  }

  crossing_is_found_in(track, pair, cell)
  crossing_passes_quick_tests(track, pair)
}

// The list has each of a group's members that comes before the later one.
spec fn Kinds.has_all(self, found: [Int], group: Int, later: Int) -> Bool {
  0 <= group < @groups.size and every id in @groups[group] { id >= later or found.has(id) }
}
