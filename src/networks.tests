// Networks for other tests to use.
import random
import ./bias { Link }
import ./track { LineId }

// Each pair is two lines, and how much deeper the first reads.
pub fn linked(line_count: Int, pairs: [(Int, Int, Int)]) -> List<List<Link>> {
  var links = List.filled(line_count, List<Link>())
  for (first, second, value) in pairs {
    links[first].push(Link { other: LineId(second), value })
    links[second].push(Link { other: LineId(first), value: -value })
  }

  links
}

// Lines that are all joined, by a tree alone or with many links more. No value is above `reach`.
pub fn random_network(edit rng: random.Rng, line_count: Int, reach: Int) -> List<List<Link>> {
  var pairs = List<(Int, Int, Int)>()
  (span, density) = (1 + rng.below(line_count), rng.float().powi(4))
  for line in 1..line_count {
    parent = line - 1 - rng.below(min(line, span))
    for other in 0..line {
      if other == parent or rng.chance(density) {
        pairs.push((line, other, rng.between(-reach, reach)))
      }
    }
  }

  linked(line_count, pairs)
}

// Each line is linked to the next, and reads `value` deeper.
pub fn chain(line_count: Int, value: Int) -> List<List<Link>> {
  linked(line_count, List.filled_by(line_count - 1, line => (line, line + 1, value)))
}
