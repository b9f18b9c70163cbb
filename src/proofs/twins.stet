// Why testing one twin for its group loses no crossing.
part of twins

spec fn move_of(track: Track, member: Member) -> Move {
  Move { segment: member.segment, onward: track.next_point(member.id) }
}

spec fn is_group(ids: [SegmentId], track: Track) -> Bool {
  (every id in ids { track.has_step(id) }) and every j in 0..ids.size {
    every i in 0..j { ids[i] < ids[j] }
  }
}

spec fn start_in_order(groups: [List<SegmentId>]) -> Bool {
  (every group in groups { group.size > 0 }) and every j in 0..groups.size {
    every i in 0..j { groups[i][0] < groups[j][0] }
  }
}

spec fn are_grouped(
  track: Track,
  members: [Member],
  group_of: [u32],
  groups: [List<SegmentId>],
) -> Bool {
  group_of.size == members.size
    and start_in_order(groups)
    and (every group in groups { is_group(group, track) })
    and every n, member in members {
      group_of[n] < groups.size and groups[group_of[n]].has(member.id)
    }
}

spec fn Groups.are_whole(self) -> Bool {
  @moves.size == @ids.size
    and start_in_order(@ids)
    and every n, move in @moves { box(@boxes, n) == move.segment.bounds() }
}

// A segment of the later group crosses any of the other's that comes before it.
spec fn Groups.cross(self, earlier: Int, later: Int) -> Bool {
  0 <= earlier < @moves.size
    and 0 <= later < @moves.size
    and is_crossed_in(@cell, @moves[earlier].segment, @moves[earlier].onward, @moves[later].segment)
}

// The list has each group that this one crosses, of those that have a member before `end`.
spec fn Groups.misses_none(self, found: [u32], own: Int, end: Int) -> Bool {
  every n, group in @ids {
    if group.size > 0 and group[0] < end and @cross(n, own) {
      any other in found { other == n }
    }
  }
}

// What's remembered is right.
spec fn Groups.are_remembered(self, remembered: [List<u32>?]) -> Bool {
  @are_whole() and remembered.size == @ids.size and every n, group in @ids {
    if remembered[n] is some(found) { @misses_none(found, n, group[group.size - 1]) }
  }
}

pub spec fn Twins.are_of(self, track: Track, cell: Cell, members: [Member]) -> Bool {
  are_grouped(track, members, @groups.group_of, @groups.ids)
    and @groups.are_remembered(@remembered)
    and every j in 0..members.size {
      every i in 0..j {
        if track.crosses_in(pair_of(members, i, j), cell) {
          @groups.cross(@groups.group_of[i], @groups.group_of[j])
        }
      }
    }
}

// The list has each of a group's members that comes before the later one.
spec fn Groups.has_earlier(self, found: [Int], group: Int, later: Int) -> Bool {
  0 <= group < @ids.size and every id in @ids[group] { id >= later or found.has(id) }
}
