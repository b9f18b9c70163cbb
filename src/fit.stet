// The corrections that level one network. At the best fit, each line that isn't held has corrected
// links that sum to zero: that's where the sum of their squares stops falling. Floats propose an
// answer, and it's only accepted once integers show that it's close to that fit.
part proofs/fit

import ./bias { Link }
import ./solver { Solver }

// A number of thousandths, with up to 15 digits before the point.
pub type Correction = Int where -1_000_000_000_000_000_000 < it < 1_000_000_000_000_000_000

pub table Unsure | message: Str {
  too_large      | "a correction would have over 15 digits before the point"
  not_settled    | "the corrections can't be worked out to within 0.001"
}

// Estimates are far finer than corrections: this is one thousandth. They have room for the
// difference of any two corrections.
const unit = 1 << 48
const estimate_limit = i128(1 << 62) * unit
type Estimate = i128 where -estimate_limit < it < estimate_limit

// How far an estimate may be from the best fit.
const widest_margin = unit / 8
type Margin = Int where 0 <= it <= widest_margin

const most_rounds = 20

// Exact corrections, in thousandths. A best fit is always made of fractions.
pub spec data Fractions { numerators: List<Int>, denominator: Int }

spec fn Fractions.of(self, line: Int) -> Int { @numerators.get(line) else 0 }

spec fn Fractions.imbalance(self, line: Int, own: [Link]) -> Int {
  own.sum(link => link.value * @denominator + @of(line) - @of(link.other))
}

spec fn Fractions.is_best_fit(self, links: [List<Link>], is_held: [Bool]) -> Bool {
  @denominator > 0
    and @numerators.size == links.size
    and is_held.size == links.size
    and (is_held.has(true) or @numerators.sum() == 0)
    and every line, own in links {
      if is_held[line] { @of(line) == 0 } else { @imbalance(line, own) == 0 }
    }
}

// The correction is less than a thousandth from the line's exact one.
spec fn Fractions.is_close(self, line: Int, correction: Int) -> Bool {
  -@denominator < correction * @denominator - @of(line) < @denominator
}

spec fn are_inside(links: [List<Link>]) -> Bool {
  every own in links {
    every link in own { link.other < links.size }
  }
}

// `links` has each line's kept links, and they have to join all the lines.
pub fn corrections(links: [List<Link>], is_held: [Bool]) -> List<Correction> {
  require links.size > 0, is_held.size == links.size
  require links.all(own => own.all(link => link.other < links.size))
  claim if succeeds {
    result.size == links.size and every best: Fractions {
      if best.is_best_fit(links, is_held) {
        every line, own in result { best.is_close(line, own) }
      }
    }
  }

  // With no line held, moving them all together changes no link. So the first is fixed, and then
  // the mean is taken off.
  has_held = is_held.has(true)
  is_fixed = List.filled_by(links.size, line => if has_held { is_held[line] } else { line == 0 })
  estimates = estimated(links, is_fixed)
  shift = if has_held { 0 } else { mean(estimates) }
  found = estimates.map(estimate => rounded(estimate - shift))
  prove every best: Fractions {
    if best.is_best_fit(links, is_held) {
      every line, own in found { best.is_close(line, own) }
    }
  } by {
    base = if has_held { 0 } else { best.of(0) }
    prove every margins: List<Margin> {
      if passes(margins, links, is_fixed, estimates) { are_near(estimates, best, base) }
    } by {
      passing_is_near(margins, links, is_fixed, estimates, best, base)
    }

    if not has_held { mean_undoes_base(shift, estimates, best, base) }
  }

  found
}

// Each round works out exactly what's still wrong, and has the solver mend that.
fn estimated(links: [List<Link>], is_fixed: [Bool]) -> List<Estimate> {
  proved require is_fixed.size == links.size, are_inside(links)
  claim if succeeds {
    result.size == links.size
      and any margins: List<Margin> { passes(margins, links, is_fixed, result) }
  }

  solver = Solver.new(links, is_fixed)
  margins = margins_for(solver, links)
  var estimates: List<Estimate> = List.filled(links.size, 0)
  for _ in 0..most_rounds {
    if is_within(margins, links, is_fixed, estimates) { return estimates }
    loads = List.filled_by(links.size, line => F64(-imbalance(line, links[line], estimates)))
    for line, move in solver.solve(loads) { estimates[line] = moved(estimates[line], move) }
  }

  fail Unsure.not_settled
}

// Says whether each estimate is surely within its margin of the best fit. It is if the margins,
// taken as corrections, would unbalance each free line by more than the estimates do.
fn is_within(
  margins: [Margin],
  links: [List<Link>],
  is_fixed: [Bool],
  estimates: [Estimate],
) -> Bool {
  require is_fixed.size == links.size
  claim if result
      and are_inside(links)
      and margins.size == links.size
      and estimates.size == links.size {
    passes(margins, links, is_fixed, estimates)
  }

  for line, own in links {
    if is_fixed[line] {
      if estimates[line] != 0 { return false }
    } else {
      allowed = own.sum(link => i128(margins[line]) - margins[link.other])
      if not (-allowed < imbalance(line, own, estimates) < allowed) { return false }
    }
  }

  true
}

// Returns the sum of a line's corrected links.
fn imbalance(line: Int, own: [Link], estimates: [Estimate]) -> i128 {
  own.sum(link => i128(link.value) * unit + estimates[line] - estimates[link.other])
}

// These margins allow each line an imbalance in proportion to its links, which is what rounding the
// estimates leaves.
fn margins_for(solver: Solver, links: [List<Link>]) -> List<Margin> {
  moves = solver.solve(links.map(own => F64(own.size)))
  var farthest = 1.0
  for move in moves { farthest = max(farthest, move) }
  moves.map(move => {
    (move / farthest * F64(widest_margin)).to_int(0, widest_margin) else fail Unsure.not_settled
  })
}

fn moved(estimate: Estimate, move: F64) -> Estimate {
  if move.is_nan() { fail Unsure.not_settled }
  thousandths = (move / F64(unit)).to_int() else fail Unsure.too_large
  rest = (move - F64(thousandths) * F64(unit)).round().to_int() else panic("it's at most a unit")
  Estimate.of(estimate + i128(thousandths) * unit + rest) else fail Unsure.too_large
}

// Their sum may not fit, so this drops their last bits first.
fn mean(estimates: [Estimate]) -> i128 {
  require estimates.size > 0
  claim is_mean(result, estimates)

  estimates.sum(estimate => estimate / (1 << 24)) / estimates.size * (1 << 24)
}

// The first rounding drops what error is left, so that a tie is seen as one.
fn rounded(estimate: i128) -> Correction {
  claim if succeeds { is_rounded(result, estimate) }

  steps = estimate.div_round(unit >> 16, :half_even) else never
  Correction.of(steps.div_round(1 << 16, :half_even) else never) else fail Unsure.too_large
}
