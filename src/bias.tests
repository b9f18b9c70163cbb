import ./tally { Gatherer }

test "the median ignores a wild reading" {
  expect median([]) is none
  expect median([7]) == 7
  expect median([400, 500, 9_000_000]) == 500
  expect median([-9_000_000, 400, 500, 600]) == 450
}

test "two lines' biases against each other are opposite" (differences: List<i32>) {
  own = differences.map(difference => Int(difference)).sorted()
  expect median(own.map(difference => -difference).sorted()) == median(own).map(bias => -bias)
}

type Line = u32 where it < 3

test "a bias is the median of the line's sorted differences" (
  parts: List<List<(Line, Line, i16)>>,
  shrink: u8,
) {
  var differences = List.filled(3, List<Int>())
  tallies = parts.map(part => {
    var gatherer = Gatherer.new()
    for (first, second, number) in part {
      difference = Int(number) >> (shrink % 16)
      gatherer.add(first, second, difference)
      if first == second { continue }
      differences[first].push(-difference)
      differences[second].push(difference)
    }

    gatherer.finish()
  })

  expect of_lines(3, tallies)
    == differences.map(own => Bias { comparisons: own.size, typical: median(own.sorted()) })
}

test "a link is the median for one pair of lines, whichever of them came first" (
  parts: List<List<(Line, Line, i16)>>,
  shrink: u8,
) {
  var differences = Map<(LineId, LineId), List<Int>>()
  tallies = parts.map(part => {
    var gatherer = Gatherer.new()
    for (first, second, number) in part {
      difference = (4 * Int(number)) >> (shrink % 18)
      gatherer.add(first, second, difference)
      if first == second { continue }
      differences.get_or_insert((first, second), []).push(-difference)
      differences.get_or_insert((second, first), []).push(difference)
    }

    gatherer.finish()
  })

  lines: List<LineId> = [0, 1, 2]
  expect links_of_lines(3, tallies) == lines.map(line => lines.filter_map(other => {
    own = try differences.get((line, other))
    Link { other, value: try median(own.sorted()) }
  }))
}
