import random
import ./networks { linked, random_network }

test "a link at the limit is kept, and one past it joins nothing" {
  sign = each(1, -1)
  levels = of_lines(linked(4, [(0, 1, sign * 1001), (1, 2, sign * 1000)]), 1000, [false; 4])
  expect levels.map(own => (own.kept_count, own.rejected_count)) == [(0, 1), (1, 1), (1, 0), (0, 0)]
  expect levels.map(own => own.fitted?.correction) == [none, -sign * 500, sign * 500, none]
}

test "networks are numbered in the order of their first lines" {
  levels = of_lines(linked(6, [(4, 2, 0), (5, 3, 0), (1, 5, 0)]), 0, [false; 6])
  expect levels.map(own => own.fitted?.network) == [none, 1, 2, 1, 2, 1]
}

test "holding a line changes only its own network, and a lone line has none" {
  levels = of_lines(linked(5, [(0, 1, 10), (2, 3, 10)]), 10, [false, true, false, false, true])
  expect levels.map(own => own.fitted?.correction) == [-10, 0, -5, 5, none]
}

test "a residual is what the rounded corrections leave" {
  levels = of_lines(linked(4, [(0, 1, 1), (1, 2, 0), (2, 0, 0), (2, 3, 9)]), 9, [false; 4])
  expect levels.map(own => own.fitted?.correction) == [-3, -2, -2, 7]
  expect levels.map(own => own.fitted?.residual) == [1, 0, 1, 0]
}

test "rejected links and other networks don't change a network's corrections" (seed: u64) {
  var rng = random.new(seed)
  limit = 10.pow(rng.below(15))
  own = random_network(edit rng, 2 + rng.below(20), limit)
  var links = copy own
  for others in random_network(edit rng, 2 + rng.below(20), limit) {
    links.push(others.map(link => Link { ..link, other: link.other + LineId(own.size) }))
  }

  for first in 0..links.size {
    second = LineId(rng.below(links.size))
    if second == first or links[first].any(link => link.other == second) { continue }
    value = limit + 1 + rng.below(limit)
    links[first].push(Link { other: second, value })
    links[second].push(Link { other: LineId(first), value: -value })
  }

  is_held = links.map(_ => rng.chance(0.05))
  expect of_lines(links, limit, is_held)[..own.size].map(level => level.fitted)
    == of_lines(own, limit, is_held[..own.size]).map(level => level.fitted)
}
