// Why testing one twin for its group loses no crossing.
part of twins

spec fn is_group(ids: [SegmentId], track: Track) -> Bool {
  (every id in ids { track.has_step(id) }) and every j in 0..ids.size {
    every i in 0..j { ids[i] < ids[j] }
  }
}

spec fn start_in_order(groups: [List<SegmentId>]) -> Bool {
  (every group in groups { group.size > 0 }) and every j in 0..groups.size {
    every i in 0..j { groups[i][0] < groups[j][0] }
  }
}

spec fn are_grouped(
  track: Track,
  members: [Member],
  group_of: [u32],
  groups: [List<SegmentId>],
) -> Bool {
  group_of.size == members.size
    and start_in_order(groups)
    and (every group in groups { is_group(group, track) })
    and every n, member in members {
      group_of[n] < groups.size and groups[group_of[n]].has(member.id)
    }
}

spec fn Kinds.are_whole(self) -> Bool {
  @list.size == @groups.size
    and start_in_order(@groups)
    and every n, kind in @list { box(@boxes, n) == kind.0.bounds() }
}

// A segment of the later group crosses any of the other's that comes before it.
spec fn Kinds.cross(self, earlier: Int, later: Int) -> Bool {
  0 <= earlier < @list.size
    and 0 <= later < @list.size
    and is_crossed_in(@cell, @list[earlier].0, @list[earlier].1, @list[later].0)
}

// The list has each group that this one crosses, of those that have a member before `end`.
spec fn Kinds.are_crossed(self, found: [u32], own: Int, end: Int) -> Bool {
  every n, group in @groups {
    if group.size > 0 and group[0] < end and @cross(n, own) {
      any other in found { other == n }
    }
  }
}

// What's remembered is right.
spec fn Kinds.are_remembered(self, crossed: [List<u32>?]) -> Bool {
  @are_whole() and crossed.size == @groups.size and every n, group in @groups {
    if crossed[n] is some(found) { @are_crossed(found, n, group[group.size - 1]) }
  }
}

pub spec fn Twins.are_of(self, track: Track, cell: Cell, members: [Member]) -> Bool {
  are_grouped(track, members, @group_of, @kinds.groups)
    and @kinds.are_remembered(@crossed)
    and every j in 0..members.size {
      every i in 0..j {
        if track.crosses_in(pair_of(members, i, j), cell) {
          @kinds.cross(@group_of[i], @group_of[j])
        }
      }
    }
}

// The list has each of a group's members that comes before the later one.
spec fn Kinds.has_all(self, found: [Int], group: Int, later: Int) -> Bool {
  0 <= group < @groups.size and every id in @groups[group] { id >= later or found.has(id) }
}
