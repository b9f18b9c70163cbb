// Each survey line's typical bias: how much deeper it reads than the other lines that it crosses.
part proofs/bias

import parallel
import ./tally { Run, Tally }
import ./track { LineId }

// `typical` is in thousandths, and is none if the line couldn't be compared with any other.
pub data Bias { comparisons: Int, typical: Int? }

// A line's bias against just one other line, in thousandths.
pub data Link { other: LineId, value: Int }

// Where one of a line's runs is.
data Source { tally: u32, run: u32 }

// How much deeper the line read at each of its crossings with another.
spec fn differences_of(line: Int, tallies: [Tally]) -> [Int] {
  tallies.flat_map(own => own.runs.flat_map(run => deeper_in(line, own, run)))
}

spec fn deeper_in(line: Int, own: Tally, run: Run) -> [Int] {
  if line != run.first and line != run.second { return [] }
  range_list(0, run.count)
    .map(n => if line == run.second { own.nth_of(run, n) } else { -own.nth_of(run, n) })
}

// It's the mean of the middle two differences, with a tie rounded to the even number.
spec fn Bias.is_median_of(self, differences: [Int]) -> Bool {
  size = differences.size
  middle = @typical else return @comparisons == 0 and size == 0
  @comparisons == size and any low: Int, high: Int {
    is_nth(low, differences, (size - 1) / 2)
      and is_nth(high, differences, size / 2)
      and is_mean(middle, low, high)
  }
}

// If the differences were sorted, this one would have n others before it.
spec fn is_nth(value: Int, differences: [Int], n: Int) -> Bool {
  differences.count(own => own < value) <= n < differences.count(own => own < value + 1)
}

spec fn is_mean(middle: Int, low: Int, high: Int) -> Bool {
  2 * middle == low + high or (-1 <= 2 * middle - low - high <= 1 and middle % 2 == 0)
}

// However wild fewer than half of a line's differences are, its bias is among the others.
pub proof fn wild_readings_are_outvoted(bias: Bias, differences: [Int], low: Int, high: Int) {
  require bias.is_median_of(differences)
  require 2 * differences.count(own => low <= own <= high) > differences.size
  claim bias.typical is some(middle) and low <= middle <= high

  majority_has_the_middle(differences, low, high)
}

// Returns a bias for each line, in the order of their ids.
pub fn of_lines(line_count: Size, tallies: [Tally]) -> List<Bias> {
  claim result.size == line_count
    and every line, bias in result { bias.is_median_of(differences_of(line, tallies)) }

  sources = sources_of_lines(line_count, tallies)
  parallel.filled_by(line_count, line => of_line(line, sources[line], tallies))
}

// Returns each line's links, in the order of the other lines' ids. So a link is there twice, with
// opposite values.
pub fn links_of_lines(line_count: Size, tallies: [Tally]) -> List<List<Link>> {
  sources = sources_of_lines(line_count, tallies)
  parallel.filled_by(line_count, line => links_of_line(line, sources[line], tallies))
}

fn links_of_line(line: Int, sources: [Source], tallies: [Tally]) -> List<Link> {
  var by_other = Map<LineId, List<Source>>()
  for source in sources {
    run = tallies[source.tally].runs[source.run]
    by_other.get_or_insert(if run.first == line { run.second } else { run.first }, []).push(source)
  }

  var links = by_other.map((other, own) => {
    Link { other, value: of_line(line, own, tallies).typical else panic("no run is empty") }
  })

  links.sort_by_int(link => link.other)
  links
}

fn sources_of_lines(line_count: Size, tallies: [Tally]) -> List<List<Source>> {
  claim result.size == line_count
  claim every line in 0..line_count {
    listed(line, result[line], tallies) == differences_of(line, tallies)
  }

  claim every line in 0..line_count { are_of(line, result[line], tallies) }

  var sources = List.filled(line_count, List<Source>())
  for number, own in tallies {
    invariant sources.size == line_count
    invariant every line in 0..line_count {
      listed(line, sources[line], tallies) == differences_of(line, tallies[..number])
    }

    invariant every line in 0..line_count { are_of(line, sources[line], tallies) }

    for place, run in own.runs {
      invariant sources.size == line_count
      invariant every line in 0..line_count {
        listed(line, sources[line], tallies)
          == differences_of(line, tallies[..number])
            + own.runs[..place].flat_map(done => deeper_in(line, own, done))
      }

      invariant every line in 0..line_count { are_of(line, sources[line], tallies) }

      source = Source { tally: u32(number), run: u32(place) }
      sources[run.first].push(source)
      sources[run.second].push(source)
    }
  }

  sources
}

fn of_line(line: Int, sources: [Source], tallies: [Tally]) -> Bias {
  claim if are_of(line, sources, tallies) { result.is_median_of(listed(line, sources, tallies)) }

  var count = 0, reach = 0
  for n, source in sources {
    invariant if are_of(line, sources, tallies) {
      count == listed(line, sources[..n], tallies).size
    }

    run = tallies[source.tally].runs[source.run]
    count += run.count
    reach = max(reach, max(-run.least, run.most))
  }

  // Many differences in a narrow range are quicker to count than to sort.
  if reach < count {
    counts = counted(line, sources, tallies, reach)
    (low, high) = (nth(counts, (count - 1) / 2) - reach, nth(counts, count / 2) - reach)
    proof if are_of(line, sources, tallies) {
      counted_is_nth(listed(line, sources, tallies), counts, reach, (count - 1) / 2, low)
      counted_is_nth(listed(line, sources, tallies), counts, reach, count / 2, high)
    }

    return Bias { comparisons: count, typical: median([low, high]) }
  }

  var differences = gathered(line, sources, tallies)
  differences.sort()
  proof if count > 0 and count == differences.size {
    sorted_is_nth(differences, (count - 1) / 2)
    sorted_is_nth(differences, count / 2)
  }

  Bias { comparisons: count, typical: median(differences) }
}

fn gathered(line: Int, sources: [Source], tallies: [Tally]) -> List<Int> {
  claim if are_of(line, sources, tallies) { result == listed(line, sources, tallies) }

  var differences = List<Int>()
  for at, source in sources {
    own = tallies[source.tally]
    run = own.runs[source.run]
    for n in 0..Int(run.count) {
      invariant if are_of(line, sources, tallies) {
        differences == listed(line, sources[..at], tallies) + deeper_in(line, own, run)[..n]
      }

      differences.push(deeper(line, own, run, n))
    }
  }

  differences
}

// Returns how often each difference from `-reach` to `reach` occurs.
fn counted(line: Int, sources: [Source], tallies: [Tally], reach: Int) -> List<Int> {
  claim if are_of(line, sources, tallies) {
    are_counts(result, reach, listed(line, sources, tallies))
  }

  var counts = List.filled(2 * reach + 1, 0)
  for at, source in sources {
    invariant if are_of(line, sources, tallies) {
      are_counts(counts, reach, listed(line, sources[..at], tallies))
    }

    own = tallies[source.tally]
    run = own.runs[source.run]
    for n in 0..Int(run.count) {
      invariant if are_of(line, sources, tallies) {
        are_counts(
          counts,
          reach,
          listed(line, sources[..at], tallies) + deeper_in(line, own, run)[..n],
        )
      }

      counts[reach + deeper(line, own, run, n)] += 1
    }
  }

  counts
}

// Returns how much deeper the line read at a run's nth crossing.
inline fn deeper(line: Int, own: Tally, run: Run, n: Int) -> Int {
  (if run.second == line { 1 } else { -1 }) * own.difference(run, n)
}

// Returns the number that n others come before, given how often each number occurs.
fn nth(counts: [Int], n: Int) -> Int {
  require n >= 0
  claim 0 <= result < counts.size and counts[..result].sum() <= n < counts[..result + 1].sum()

  var total = 0
  for number, count in counts {
    total += count
    if total > n { return number }
  }

  panic("there are more than n numbers")
}

// Of an even number, this is the mean of the middle two, with a tie rounded to the even number.
fn median(sorted: [Int]) -> Int? {
  require sorted.is_sorted()
  claim (result is none) == sorted.is_empty()
  claim if result is some(middle) {
    is_mean(middle, sorted[(sorted.size - 1) / 2], sorted[sorted.size / 2])
  }

  // However wild some differences are, at least half are on each side of the bias, or equal to it.
  claim if result is some(middle) {
    (every i in 0..(sorted.size + 1) / 2 { sorted[i] <= middle })
      and (every i in sorted.size / 2..sorted.size { middle <= sorted[i] })
  }

  if sorted.is_empty() { return none }
  sum = i128(sorted[(sorted.size - 1) / 2]) + sorted[sorted.size / 2]
  Int(sum.div_round(2, :half_even) else never)
}
