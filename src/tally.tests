import random

type Bits = Int where 0 <= it <= 51

test "a tally has each difference between two lines, once" (seed: u64, lines: u8, spread: Bits) {
  var rng = random.new(seed), gatherer = Gatherer.new(), added = List<(LineId, LineId, Int)>()
  for _ in 0..rng.below(400) {
    (first, second) = (LineId(rng.below(Int(lines) + 1)), LineId(rng.below(3)))
    difference = rng.below(2 << spread) - (1 << spread)
    gatherer.add(first, second, difference)
    if first != second { added.push((first, second, difference)) }
  }

  tally = gatherer.finish()
  var found = List<(LineId, LineId, Int)>()
  for run in tally.runs {
    for n in 0..Int(run.count) {
      difference = tally.difference(run, n)
      expect run.least <= difference <= run.most
      found.push((run.first, run.second, difference))
    }
  }

  expect found.sorted() == added.sorted()
}
