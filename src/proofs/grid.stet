// Why the packed array has each cell's legs.
part of grid

spec fn is_listed(stints: [Stint], address: Address, id: Int) -> Bool {
  any stint in stints {
    stint.address == address and stint.first <= id < stint.first + stint.count
  }
}

// They have only legs from `first` up to `end`, and a cell's stints don't overlap.
spec fn are_in_order(stints: [Stint], first: Int, end: Int) -> Bool {
  (every stint in stints { first <= stint.first < stint.first + stint.count <= end })
    and every j in 0..stints.size {
      every i in 0..j {
        stints[i].address != stints[j].address
          or stints[i].first + stints[i].count <= stints[j].first
      }
    }
}

spec fn are_stints_of(stints: [Stint], track: Track, level: Level, first: Int, end: Int) -> Bool {
  are_in_order(stints, first, end) and every id in first..end {
    every own: Cell {
      if own.level == level and track.enters(id, own) { is_listed(stints, own.address(), id) }
    }
  }
}

proof fn stints_join(a: [Stint], b: [Stint], track: Track, level: Level, middle: Int, end: Int) {
  require 0 <= middle <= end,
    are_stints_of(a, track, level, 0, middle),
    are_stints_of(b, track, level, middle, end)
  claim are_stints_of(a + b, track, level, 0, end)
}

spec fn is_numbering(stints: [Stint], numbers: [Int], addresses: [Address]) -> Bool {
  numbers.size == stints.size
    and (every i, number in numbers {
      0 <= number < addresses.size and addresses[number] == stints[i].address
    })
    and every j in 0..addresses.size {
      every i in 0..j { addresses[i] != addresses[j] }
    }
}

// A cell's legs, in the stints from `from` on.
spec fn filed(stints: [Stint], numbers: [Int], number: Int, from: Int) -> [Int] {
  decreases max(stints.size - from, 0)

  stint = stints.get(from) else return []
  rest = filed(stints, numbers, number, from + 1)
  if numbers.get(from) == number {
    range_list(stint.first, stint.first + stint.count) + rest
  } else {
    rest
  }
}

spec fn filed_before(stints: [Stint], numbers: [Int], number: Int) -> Int {
  decreases max(number, 0)
  claim result >= 0

  if number <= 0 { return 0 }
  filed_before(stints, numbers, number - 1) + filed(stints, numbers, number - 1, 0).size
}

proof fn fewer_are_left(stints: [Stint], numbers: [Int], number: Int, from: Int) {
  require 0 <= from
  claim filed(stints, numbers, number, from).size <= filed(stints, numbers, number, 0).size
}

// The end of the cell's part of the packed array has its legs from the stint at `from` on.
spec fn is_filled(
  stints: [Stint],
  numbers: [Int],
  number: Int,
  from: Int,
  start: Int,
  packed: [LegId],
) -> Bool {
  (ids, end) = (filed(stints, numbers, number, from), filed_before(stints, numbers, number + 1))
  0 <= start
    and start + ids.size == end
    and end <= packed.size
    and every i in start..end { packed[i] == ids[i - start] }
}

spec fn is_stint_at(packed: [LegId], before: [LegId], start: Int, stint: Stint) -> Bool {
  packed.size == before.size and every i in 0..packed.size {
    packed[i] == if start <= i < start + stint.count { stint.first + i - start } else { before[i] }
  }
}

proof fn stint_is_filled(
  stints: [Stint],
  numbers: [Int],
  number: Int,
  at: Int,
  start: Int,
  end: Int,
  before: [LegId],
  packed: [LegId],
) {
  require 0 <= at < stints.size, numbers.size == stints.size, number >= 0, numbers[at] >= 0
  require is_filled(stints, numbers, number, at + 1, start, before),
    is_filled(stints, numbers, numbers[at], at + 1, end, before)
  require is_stint_at(packed, before, end - stints[at].count, stints[at])
  claim is_filled(
    stints,
    numbers,
    number,
    at,
    if number == numbers[at] { end - stints[at].count } else { start },
    packed,
  )

  fewer_are_left(stints, numbers, numbers[at], at)
}

proof fn filed_legs_are_listed(
  stints: [Stint],
  numbers: [Int],
  addresses: [Address],
  number: Int,
  from: Int,
) {
  require is_numbering(stints, numbers, addresses),
    0 <= number < addresses.size,
    0 <= from <= stints.size
  decreases stints.size - from
  claim every i in from..stints.size {
    every id in Int(stints[i].first)..stints[i].first + stints[i].count {
      if stints[i].address == addresses[number] { filed(stints, numbers, number, from).has(id) }
    }
  }

  if from < stints.size {
    filed_legs_are_listed(stints, numbers, addresses, number, from + 1)
    stint = stints[from]
    prove every id in Int(stint.first)..stint.first + stint.count {
      if numbers[from] == number { filed(stints, numbers, number, from)[id - stint.first] == id }
    }
  }
}

proof fn filed_legs_are_in_order(
  stints: [Stint],
  numbers: [Int],
  addresses: [Address],
  number: Int,
  from: Int,
) {
  spec ids = filed(stints, numbers, number, from)

  require is_numbering(stints, numbers, addresses),
    0 <= number < addresses.size,
    0 <= from <= stints.size
  require are_in_order(stints, 0, 1 << 48)
  decreases stints.size - from

  claim every j in 0..ids.size {
    every i in 0..j { ids[i] < ids[j] }
  }

  claim every i in 0..from {
    every id in ids {
      numbers[i] != number or stints[i].first + stints[i].count <= id
    }
  }

  if from < stints.size {
    filed_legs_are_in_order(stints, numbers, addresses, number, from + 1)
  }
}
