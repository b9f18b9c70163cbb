import random
import ./networks { chain, linked, random_network }

fn none_held(line_count: Int) -> List<Bool> { List.filled(line_count, false) }

test "a loop's misfit is shared among its links" {
  links = linked(3, [(0, 1, -600), (0, 2, 0), (1, 2, 300)])
  expect corrections(links, none_held(3)) == [200, -300, 100]
  expect corrections(links, [true, false, false]) == [0, -500, -100]
  expect corrections(links, [true, false, true]) == [0, -450, 0]
  expect corrections(links, [true, true, true]) == [0, 0, 0]
}

test "a tie is rounded to the even thousandth" {
  expect corrections(chain(2, 1), none_held(2)) == [0, 0]
  expect corrections(chain(2, 3), none_held(2)) == [-2, 2]
  expect corrections(chain(6, 1), none_held(6)) == [-2, -2, 0, 0, 2, 2]
}

test "lines that agree but for their offsets get those back, however large" (seed: u64) {
  var rng = random.new(seed)
  var links = random_network(edit rng, 2 + rng.below(40), 0)
  reach = 10.pow(rng.below(16))
  is_held = links.map(_ => seed % 2 == 0 and rng.chance(0.2))
  var offsets = is_held.map(held => if held { 0 } else { rng.between(-reach, reach) })
  if not is_held.has(true) { offsets[0] -= offsets.sum() }
  for line, edit own in links {
    for edit link in own { link.value = offsets[line] - offsets[link.other] }
  }

  expect corrections(links, is_held).map(own => -own) == offsets
}

test "a long chain of large links is exact, up to the largest correction" {
  value = 1_000_000_000_000_000 - 1
  expect corrections(chain(2001, value), none_held(2001)).map(own => Int(own))
    == List.filled_by(2001, line => (line - 1000) * value)
  expect corrections(chain(2001, value + 1), none_held(2001)) fails :too_large
  expect corrections(chain(20_000, value), none_held(20_000)) fails :too_large
}

test "a small imbalance isn't accepted if it adds up along a chain" {
  links = chain(100, 0)
  is_fixed = List.filled_by(100, line => line == 0)
  margins = margins_for(Solver.new(links, is_fixed), links)
  slope = each(0, unit / 1_000_000, unit / 100, -unit / 100)
  estimates = List.filled_by(100, line => Estimate(i128(line * slope)))
  expect is_within(margins, links, is_fixed, estimates) == (slope.abs() < unit / 100)
}
