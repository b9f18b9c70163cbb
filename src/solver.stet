// Solves a network's equations in floats. Nothing here has to be exact, as src/fit.stet checks the
// answers.
//
// Think of each link as a spring. Given a load on each line, the solver finds how far the lines
// move, if some of them are fixed. It uses conjugate gradients, which alone would take a step for
// each line of a long chain. So they're preconditioned by an approximate Gaussian elimination, as
// in Gao, Kyng and Spielman's "Robust and Practical Solution of Laplacian Equations by Approximate
// Elimination", and then take few steps whatever the network's shape.
import math
import random
import ./bias { Link }

// The share of the error that may be left.
const tolerance = 1e-13
const most_steps = 1000

data Spring { to: Int, weight: F64 }

// An eliminated line, and the springs that joined it to the lines that were left.
data Pivot { line: Int, springs: List<Spring>, total_weight: F64 }

pub type Solver { links: [List<Link>], pivots: List<Pivot> }

// Every line has to be joined to a fixed one, directly or through others.
pub fn Solver.new(links: [List<Link>], is_fixed: [Bool]) -> Solver {
  // Lines with few links go first. Shuffling the ties keeps a regular survey from filling in.
  var rng = random.new(0)
  var order = List.filled_by(links.size, line => line).filter(line => not is_fixed[line])
  rng.shuffle(edit order)
  order.sort_by_int(line => links[line].size)
  var turns = List.filled(links.size, order.size)
  for turn, line in order { turns[line] = turn }

  // A spring is kept with whichever of its lines is eliminated first.
  var waiting = List.filled_by(links.size, line => {
    links[line]
      .filter(link => turns[link.other] > turns[line])
      .map(link => Spring { to: link.other, weight: 1.0 })
  })

  var pivots = List<Pivot>()
  for line in order {
    springs = merged(replace(edit waiting[line], []))
    total_weight = join_neighbors(springs, edit rng, (a, b, weight) => {
      if turns[a] < turns[b] { waiting[a].push(Spring { to: b, weight }) }
      if turns[b] < turns[a] { waiting[b].push(Spring { to: a, weight }) }
    })

    pivots.push(Pivot { line, springs, total_weight })
  }

  Solver { links, pivots }
}

// Returns one spring for each line that these lead to, with the weakest first.
fn merged(take springs: List<Spring>) -> List<Spring> {
  springs.sort_by_int(spring => spring.to)
  var joined = List<Spring>()
  for same in springs.chunks_by(spring => spring.to) {
    joined.push(Spring { to: same[0].to, weight: math.sum_of(same, spring => spring.weight) })
  }

  joined.sort_by(spring => spring.weight)
  joined
}

// An exact elimination would join every pair of a line's neighbors. This joins each to one of the
// later ones, at random, so that the weights are right on average. Returns the springs' total.
fn join_neighbors(springs: [Spring], edit rng: random.Rng, join: fn(Int, Int, F64)) -> F64 {
  var totals = List<F64>(), total = 0.0
  for spring in springs {
    total += spring.weight
    totals.push(total)
  }

  last = springs.size - 1
  for n in 0..last {
    later_weight = total - totals[n]
    pick = totals[n] + rng.float() * later_weight
    partner = n + 1 + totals[n + 1..last].partition_point(sum => sum <= pick)
    join(springs[n].to, springs[partner].to, springs[n].weight * later_weight / total)
  }

  total
}

// Returns how far each line moves. A fixed line stays at 0, whatever its load.
pub fn Solver.solve(self, loads: [F64]) -> List<F64> {
  var moves = List.filled(loads.size, 0.0), unmet = copy loads
  var direction = @guess(unmet)
  var error = math.dot(unmet, direction)
  goal = error * tolerance * tolerance
  for _ in 0..most_steps {
    if error <= goal { break }
    pulls = @pulls(direction)
    distance = error / math.dot(direction, pulls)
    for line in 0..loads.size {
      moves[line] += distance * direction[line]
      unmet[line] -= distance * pulls[line]
    }

    guess = @guess(unmet)
    previous = replace(edit error, math.dot(unmet, guess))
    for line, edit own in direction { own = guess[line] + error / previous * own }
  }

  moves
}

// Returns the loads that would cause these moves.
fn Solver.pulls(self, moves: [F64]) -> List<F64> {
  List.filled_by(moves.size, line => {
    math.sum_of(@links[line], link => moves[line] - moves[link.other])
  })
}

// Returns roughly the moves that these loads would cause.
fn Solver.guess(self, loads: [F64]) -> List<F64> {
  var passed = copy loads, moves = List.filled(loads.size, 0.0)
  for pivot in @pivots {
    share = passed[pivot.line] / pivot.total_weight
    for spring in pivot.springs { passed[spring.to] += share * spring.weight }
  }

  for pivot in reverse @pivots {
    pull = math.sum_of(pivot.springs, spring => spring.weight * moves[spring.to])
    moves[pivot.line] = (passed[pivot.line] + pull) / pivot.total_weight
  }

  moves
}
