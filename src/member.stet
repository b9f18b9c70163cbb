// The segments of a crowded cell, and the exact test of whether two of them cross in it.
import ./cell { Cell, has_point }
import ./geometry { Point, Segment }
import ./track { Pair, SegmentId, Track }

pub data Member { id: SegmentId, segment: Segment }

// Each is one of the track's steps, and they're in the order of the log.
pub spec fn are_steps(members: [Member], track: Track) -> Bool {
  are_in_order(members) and every member in members {
    track.has_step(member.id) and member.segment == track.step(member.id)
  }
}

pub spec fn are_in_order(members: [Member]) -> Bool {
  every j in 0..members.size {
    every i in 0..j { members[i].id < members[j].id }
  }
}

pub spec fn has_id(members: [Member], id: Int) -> Bool {
  any member in members { member.id == id }
}

pub spec fn has_pair(members: [Member], pair: Pair) -> Bool {
  has_id(members, pair.earlier) and has_id(members, pair.later)
}

pub spec fn pair_of(members: [Member], earlier: Int, later: Int) -> Pair {
  require 0 <= earlier < members.size, 0 <= later < members.size

  Pair { earlier: members[earlier].id, later: members[later].id }
}

pub spec fn is_crossed_in(cell: Cell, earlier: Segment, onward: Point?, later: Segment) -> Bool {
  later.bounds().overlaps(earlier.bounds())
    and geometry.crossing(earlier, onward, later) is some(at)
    and has_point(cell, later, at.on_later)
}

pub inline fn passes_exact_test(
  cell: Cell,
  earlier: Segment,
  onward: Point?,
  later: Segment,
) -> Bool {
  claim if is_crossed_in(cell, earlier, onward, later) { result }

  geometry.crossing(earlier, onward, later) is some(at) and cell.holds(later, at.on_later)
}

// The list has only gained steps before the nth member. Among them is each of the first `count`
// members that it crosses in the cell.
pub spec fn adds_crossed(
  found: [Int],
  before: [Int],
  track: Track,
  cell: Cell,
  members: [Member],
  n: Int,
  count: Int,
) -> Bool {
  0 <= n < members.size
    and count <= n
    and track.gains_steps(found, before, members[n].id)
    and every i in 0..count {
      if track.crosses_in(pair_of(members, i, n), cell) { found.has(members[i].id) }
    }
}
