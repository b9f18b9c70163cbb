// The corrections that level one network. At the best fit, each line that isn't held has corrected
// links that sum to zero: that's where the sum of their squares stops falling. Floats propose an
// answer, and it's only accepted once integers show that it's close to that fit.
import ./bias { Link }
import ./solver { Solver }

// A number of thousandths, with up to 15 digits before the point.
pub type Correction = Int where -1_000_000_000_000_000_000 < it < 1_000_000_000_000_000_000

pub table Unsure | message: Str {
  too_large      | "a correction would have over 15 digits before the point"
  not_settled    | "the corrections can't be worked out to within 0.001"
}

// Estimates are far finer than corrections: this is one thousandth. They have room for the
// difference of any two corrections.
const unit = 1 << 48
const estimate_limit = i128(1 << 62) * unit
type Estimate = i128 where -estimate_limit < it < estimate_limit

// How far an estimate may be from the best fit.
const widest_margin = unit / 8
type Margin = Int where 0 <= it <= widest_margin

const most_rounds = 20

// `links` has each line's kept links, and they have to join all the lines.
pub fn corrections(links: [List<Link>], is_held: [Bool]) -> List<Correction> {
  require links.size > 0, is_held.size == links.size

  if is_held.has(true) {
    return estimated(links, is_held).map(estimate => rounded(estimate))
  }

  // Moving all the lines together changes no link. So hold the first, and then take off the mean.
  estimates = estimated(links, List.filled_by(links.size, line => line == 0))
  shift = mean(estimates)
  estimates.map(estimate => rounded(estimate - shift))
}

// Each round works out exactly what's still wrong, and has the solver mend that.
fn estimated(links: [List<Link>], is_fixed: [Bool]) -> List<Estimate> {
  solver = Solver.new(links, is_fixed)
  margins = margins_for(solver, links)
  var estimates: List<Estimate> = List.filled(links.size, 0)
  for _ in 0..most_rounds {
    if is_within(margins, links, is_fixed, estimates) { return estimates }
    loads = List.filled_by(links.size, line => F64(-imbalance(line, links[line], estimates)))
    for line, move in solver.solve(loads) { estimates[line] = moved(estimates[line], move) }
  }

  fail Unsure.not_settled
}

// Says whether each estimate is surely within its margin of the best fit. It is if the margins,
// taken as corrections, would unbalance each free line by more than the estimates do.
fn is_within(
  margins: [Margin],
  links: [List<Link>],
  is_fixed: [Bool],
  estimates: [Estimate],
) -> Bool {
  for line, own in links {
    if is_fixed[line] {
      if estimates[line] != 0 { return false }
    } else {
      allowed = own.sum(link => i128(margins[line]) - margins[link.other])
      if not (-allowed < imbalance(line, own, estimates) < allowed) { return false }
    }
  }

  true
}

// Returns the sum of a line's corrected links.
fn imbalance(line: Int, own: [Link], estimates: [Estimate]) -> i128 {
  own.sum(link => i128(link.value) * unit + estimates[line] - estimates[link.other])
}

// These margins allow each line an imbalance in proportion to its links, which is what rounding the
// estimates leaves.
fn margins_for(solver: Solver, links: [List<Link>]) -> List<Margin> {
  moves = solver.solve(links.map(own => F64(own.size)))
  var farthest = 1.0
  for move in moves { farthest = max(farthest, move) }
  moves.map(move => {
    (move / farthest * F64(widest_margin)).to_int(0, widest_margin) else fail Unsure.not_settled
  })
}

fn moved(estimate: Estimate, move: F64) -> Estimate {
  if move.is_nan() { fail Unsure.not_settled }
  thousandths = (move / F64(unit)).to_int() else fail Unsure.too_large
  rest = (move - F64(thousandths) * F64(unit)).round().to_int() else panic("it's at most a unit")
  Estimate.of(estimate + i128(thousandths) * unit + rest) else fail Unsure.too_large
}

// Their sum may not fit, so this drops their last bits first.
fn mean(estimates: [Estimate]) -> i128 {
  require estimates.size > 0

  estimates.sum(estimate => estimate / (1 << 24)) / estimates.size * (1 << 24)
}

// The first rounding drops what error is left, so that a tie is seen as one.
fn rounded(estimate: i128) -> Correction {
  steps = estimate.div_round(unit >> 16, :half_even) else never
  Correction.of(steps.div_round(1 << 16, :half_even) else never) else fail Unsure.too_large
}
