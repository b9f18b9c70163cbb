// Each survey line's typical bias: how much deeper it reads than the other lines that it crosses.
import parallel
import ./compare { Crossing }
import ./log { Survey }
import ./search { Pair }
import ./track { LineId, Track }

const pairs_per_round = 1 << 16

// `typical` is in thousandths, and is none if the line couldn't be compared with any other.
pub data Bias { comparisons: Int, typical: Int? }

// How much deeper the second line read than the first.
data Comparison { first: LineId, second: LineId, difference: Int }

// Returns a bias for each line, in the order of the survey's names.
pub fn of_lines(survey: Survey, pairs: [Pair]) -> List<Bias> {
  var differences = List.filled(survey.names.size, List<Int>())
  for round in pairs.chunks(pairs_per_round) {
    for found in parallel.map(round, pair => compare_lines(survey.track, pair)) {
      some(comparison) = found else continue
      differences[comparison.first].push(-comparison.difference)
      differences[comparison.second].push(comparison.difference)
    }
  }

  differences.parallel_each((_, edit own) => own.sort())
  differences.map(own => Bias { comparisons: own.size, typical: median(own) })
}

// Where a line crosses itself, its bias is in both readings, so that says nothing about it.
fn compare_lines(track: Track, pair: Pair) -> Comparison? {
  (first, second) = (track.fix(pair.earlier).line, track.fix(pair.later).line)
  if first == second { return none }
  Comparison { first, second, difference: try Crossing(track, pair).difference() }
}

// Of an even number, this is the mean of the middle two, with a tie rounded to the even number.
fn median(sorted: [Int]) -> Int? {
  require sorted.is_sorted()
  claim (result is none) == sorted.is_empty()

  // However wild some differences are, at least half are on each side of the bias, or equal to it.
  claim if result is some(middle) {
    (every i in 0..(sorted.size + 1) / 2 { sorted[i] <= middle })
      and (every i in sorted.size / 2..sorted.size { middle <= sorted[i] })
  }

  if sorted.is_empty() { return none }
  sum = i128(sorted[(sorted.size - 1) / 2]) + sorted[sorted.size / 2]
  Int(sum.div_round(2, :half_even) else never)
}
