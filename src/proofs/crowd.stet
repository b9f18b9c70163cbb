// Why dividing a cell loses no crossing.
part of crowd

// It has some of the members, in order, and among them is each one that passes through the cell.
spec fn is_share(own: [Member], members: [Member], cell: Cell) -> Bool {
  are_in_order(own) and (every member in own { members.has(member) }) and every member in members {
    if passes(member.segment, cell) { own.has(member) }
  }
}

spec fn has_chosen(own: [Member], members: [Member], choices: [u8], bit: Int, count: Int) -> Bool {
  are_in_order(own)
    and (every member in own {
      any i in 0..min(count, members.size) { members[i] == member }
    })
    and every i in 0..min(count, members.size) {
      if has_bit(choices.get(i) else 0, bit) { own.has(members[i]) }
    }
}

proof fn chosen_are_a_share(own: [Member], members: [Member], choices: [u8], bit: Int, cell: Cell) {
  require has_chosen(own, members, choices, bit, members.size), choices.size >= members.size
  require every n, member in members {
    if passes(member.segment, cell) { has_bit(choices[n], bit) }
  }

  claim is_share(own, members, cell)
}

proof fn share_fills_quarter(own: [Member], members: [Member], track: Track, quarter: Cell) {
  require is_share(own, members, quarter), are_steps(members, track)
  claim are_steps(own, track)
  claim every pair: Pair {
    if track.crosses_in(pair, quarter) and has_pair(members, pair) { has_pair(own, pair) }
  }

  prove every pair: Pair {
    if track.crosses_in(pair, quarter) and has_pair(members, pair) { has_pair(own, pair) }
  } by {
    crossing_is_found_in(track, pair, quarter)
  }
}

spec fn has_ids(contents: Contents, members: [Member]) -> Bool {
  match contents {
    :short(first, shelves) => every n, member in members { is_shelved(shelves, first, n, member) }
    :long(_, own, _) => own == members
    :twins(ids, _) => ids == members.map(member => member.id)
  }
}

spec fn is_shelved(shelves: [Shelf], first: Int, n: Int, member: Member) -> Bool {
  n >= 0
    and shelves.get(n / block_size) is some(shelf)
    and first + shelf.offsets[n % block_size] == member.id
    and shelf.block.lane(n % block_size) == sieve.summary(member.segment.from, member.segment.to)
}

spec fn are_boxed(all: [Boxes], members: [Member]) -> Bool {
  every n, member in members { box(all, n) == member.segment.bounds() }
}

pub proof fn leaf_has_steps(leaf: Leaf, track: Track) {
  claim if leaf.is_of(track) { are_steps(leaf.members, track) }
}

proof fn pair_passes_tests(track: Track, cell: Cell, members: [Member], earlier: Int, later: Int) {
  require are_steps(members, track), 0 <= earlier < later < members.size

  spec pair = pair_of(members, earlier, later)
  claim if track.crosses_in(pair, cell) {
    track.crosses(pair)
      and pair.earlier + 1 != pair.later
      and is_crossed_in(cell, members[earlier].segment, none, members[later].segment)
  }

  crossing_is_found_in(track, pair, cell)
  crossing_passes_quick_tests(track, pair)
}
