import ./networks { chain, random_network }

test "the moves that caused some loads are found again" (seed: u64) {
  var rng = random.new(seed)
  links = random_network(edit rng, 2 + rng.below(60), 0)
  is_fixed = List.filled_by(links.size, line => line == 1 or rng.chance(0.05))
  moves = is_fixed.map(fixed => if fixed { 0.0 } else { rng.normal() })
  solver = Solver.new(links, is_fixed)
  for line, found in solver.solve(solver.pulls(moves)) { expect (found - moves[line]).abs() < 1e-9 }
}

test "nothing moves without a load, or if every line is fixed" {
  links = chain(3, 0)
  expect Solver.new(links, [true, false, false]).solve([5.0, 0.0, 0.0]) == [0.0, 0.0, 0.0]
  expect Solver.new(links, [true, true, true]).solve([1.0, 2.0, 3.0]) == [0.0, 0.0, 0.0]
}

test "a chain may have far more lines than the solver has steps" {
  size = 20 * most_steps
  links = chain(size, 0)
  solver = Solver.new(links, List.filled_by(size, line => line == 0))
  for line, found in solver.solve(List.filled_by(size, line => F64(Int(line == size - 1)))) {
    expect (found - F64(line)).abs() < 1e-6
  }
}
