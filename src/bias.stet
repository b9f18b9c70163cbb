// Each survey line's typical bias: how much deeper it reads than the other lines that it crosses.
import parallel
import ./tally { Tally }

// `typical` is in thousandths, and is none if the line couldn't be compared with any other.
pub data Bias { comparisons: Int, typical: Int? }

// Where one of a line's runs is.
data Source { tally: u32, run: u32 }

// Returns a bias for each line, in the order of their ids.
pub fn of_lines(line_count: Size, tallies: [Tally]) -> List<Bias> {
  var sources = List.filled(line_count, List<Source>())
  for number, own in tallies {
    for place, run in own.runs {
      source = Source { tally: u32(number), run: u32(place) }
      sources[run.first].push(source)
      sources[run.second].push(source)
    }
  }

  parallel.filled_by(line_count, line => of_line(line, sources[line], tallies))
}

fn of_line(line: Int, sources: [Source], tallies: [Tally]) -> Bias {
  var count = 0, reach = 0
  for source in sources {
    run = tallies[source.tally].runs[source.run]
    count += run.count
    reach = max(reach, max(-run.least, run.most))
  }

  // Many differences in a narrow range are quicker to count than to sort.
  if reach < count {
    var counts = List.filled(2 * reach + 1, 0)
    each_difference(line, sources, tallies, difference => { counts[reach + difference] += 1 })
    middle = [nth(counts, (count - 1) / 2) - reach, nth(counts, count / 2) - reach]
    return Bias { comparisons: count, typical: median(middle) }
  }

  var differences = List<Int>()
  each_difference(line, sources, tallies, difference => differences.push(difference))
  differences.sort()
  Bias { comparisons: count, typical: median(differences) }
}

// Visits how much deeper the line read at each of its crossings with another.
inline fn each_difference(line: Int, sources: [Source], tallies: [Tally], visit: fn(Int)) {
  for source in sources {
    own = tallies[source.tally]
    run = own.runs[source.run]
    sign = if run.second == line { 1 } else { -1 }
    own.each_difference(run, difference => visit(sign * difference))
  }
}

// Returns the number that n others come before, given how often each number occurs.
fn nth(counts: [Int], n: Int) -> Int {
  var total = 0
  for number, count in counts {
    total += count
    if total > n { return number }
  }

  panic("there are more than n numbers")
}

// Of an even number, this is the mean of the middle two, with a tie rounded to the even number.
fn median(sorted: [Int]) -> Int? {
  require sorted.is_sorted()
  claim (result is none) == sorted.is_empty()

  // However wild some differences are, at least half are on each side of the bias, or equal to it.
  claim if result is some(middle) {
    (every i in 0..(sorted.size + 1) / 2 { sorted[i] <= middle })
      and (every i in sorted.size / 2..sorted.size { middle <= sorted[i] })
  }

  if sorted.is_empty() { return none }
  sum = i128(sorted[(sorted.size - 1) / 2]) + sorted[sorted.size / 2]
  Int(sum.div_round(2, :half_even) else never)
}
