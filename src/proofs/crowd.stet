// Why dividing a cell loses no crossing.
part of crowd

spec fn are_in_order(members: [Member]) -> Bool {
  every j in 0..members.size {
    every i in 0..j { members[i].id < members[j].id }
  }
}

// It has some of the members, in order, and among them is each one that passes through the cell.
spec fn is_share(own: [Member], members: [Member], cell: Cell) -> Bool {
  are_in_order(own) and (every member in own { members.has(member) }) and every member in members {
    if passes(member.segment, cell) { own.has(member) }
  }
}

spec fn has_chosen(own: [Member], members: [Member], choices: [u8], bit: Int, count: Int) -> Bool {
  are_in_order(own)
    and (every member in own {
      any i in 0..min(count, members.size) { members[i] == member }
    })
    and every i in 0..min(count, members.size) {
      if has_bit(choices.get(i) else 0, bit) { own.has(members[i]) }
    }
}

proof fn share_fills_quarter(own: [Member], members: [Member], track: Track, quarter: Cell) {
  require is_share(own, members, quarter), are_steps(members, track)
  claim are_steps(own, track)
  claim every pair: Pair {
    if track.crosses_in(pair, quarter) and has_pair(members, pair) { has_pair(own, pair) }
  }

  prove every pair: Pair {
    if track.crosses_in(pair, quarter) and has_pair(members, pair) { has_pair(own, pair) }
  } by {
    crossing_is_found_in(track, pair, quarter)
  }
}
