// Why counting differences gives the median that sorting them would.
part of bias

// Each source is a run of this line's.
spec fn are_of(line: Int, sources: [Source], tallies: [Tally]) -> Bool {
  every source in sources {
    tallies.get(source.tally) is some(own)
      and own.runs.get(source.run) is some(run)
      and (run.first == line or run.second == line)
  }
}

spec fn listed(line: Int, sources: [Source], tallies: [Tally]) -> [Int] {
  sources.flat_map(source => listed_in(line, source, tallies))
}

spec fn listed_in(line: Int, source: Source, tallies: [Tally]) -> [Int] {
  own = tallies.get(source.tally) else return []
  run = own.runs.get(source.run) else return []
  deeper_in(line, own, run)
}

spec fn are_counts(counts: [Int], reach: Int, differences: [Int]) -> Bool {
  (every own in differences { -reach <= own })
    and every n, count in counts { count == differences.count(own => own == n - reach) }
}

proof fn counts_add_up(differences: [Int], counts: [Int], reach: Int, end: Int) {
  require are_counts(counts, reach, differences), 0 <= end <= counts.size
  decreases end
  claim counts[..end].sum() == differences.count(own => own < end - reach)

  if end > 0 { counts_add_up(differences, counts, reach, end - 1) }
}

proof fn counted_is_nth(differences: [Int], counts: [Int], reach: Int, n: Int, value: Int) {
  require are_counts(counts, reach, differences),
    0 <= n < differences.size,
    0 <= value + reach < counts.size
  require counts[..value + reach].sum() <= n < counts[..value + reach + 1].sum()
  claim is_nth(value, differences, n)

  counts_add_up(differences, counts, reach, value + reach)
}

proof fn sorted_is_nth(sorted: [Int], n: Int) {
  require 0 <= n < sorted.size,
    every j in 0..sorted.size {
      every i in 0..j { sorted[i] <= sorted[j] }
    }

  claim is_nth(sorted[n], sorted, n)
}

proof fn majority_has_the_middle(differences: [Int], low: Int, high: Int) {
  spec size = differences.size

  require 2 * differences.count(own => low <= own <= high) > size

  claim every value: Int {
    if is_nth(value, differences, (size - 1) / 2) or is_nth(value, differences, size / 2) {
      low <= value <= high
    }
  }
}
