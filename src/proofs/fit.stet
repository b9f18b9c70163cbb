// Why estimates that pass `is_within` are near the best fit. If some line were past its margin,
// take the one that's farthest past. None of its neighbors is farther, so its links would be
// unbalanced by at least what the margins allow.
part of fit

spec fn exact_imbalance(line: Int, own: [Link], estimates: [Estimate]) -> Int {
  own.sum(
    link => link.value * unit + estimate_of(line, estimates) - estimate_of(link.other, estimates)
  )
}

spec fn estimate_of(line: Int, estimates: [Estimate]) -> Int {
  if 0 <= line < estimates.size { Int(estimates[line]) } else { 0 }
}

spec fn allowance(line: Int, own: [Link], margins: [Margin]) -> Int {
  own.sum(link => margin_of(line, margins) - margin_of(link.other, margins))
}

spec fn margin_of(line: Int, margins: [Margin]) -> Int {
  if 0 <= line < margins.size { margins[line] } else { 0 }
}

spec fn passes(
  margins: [Margin],
  links: [List<Link>],
  is_fixed: [Bool],
  estimates: [Estimate],
) -> Bool {
  is_fixed.size == links.size and every line, own in links {
    if is_fixed[line] {
      estimate_of(line, estimates) == 0
    } else {
      -allowance(line, own, margins)
        < exact_imbalance(line, own, estimates)
        < allowance(line, own, margins)
    }
  }
}

// The fixed lines all have the correction `base`, and the others are balanced.
spec fn Fractions.is_balanced(self, links: [List<Link>], is_fixed: [Bool], base: Int) -> Bool {
  @denominator > 0 and is_fixed.size == links.size and every line, own in links {
    if is_fixed[line] { @of(line) == base } else { @imbalance(line, own) == 0 }
  }
}

// How far an estimate is above the fit less `base`, times the denominator.
spec fn error(line: Int, estimates: [Estimate], best: Fractions, base: Int) -> Int {
  estimate_of(line, estimates) * best.denominator - (best.of(line) - base) * unit
}

spec fn are_near(estimates: [Estimate], best: Fractions, base: Int) -> Bool {
  every line in 0..estimates.size {
    -widest_margin * best.denominator
      <= error(line, estimates, best, base)
      <= widest_margin * best.denominator
  }
}

// Returns the place of the greatest number.
spec fn peak(numbers: [Int]) -> Int {
  claim if numbers.size > 0 {
    0 <= result < numbers.size and every number in numbers { number <= numbers[result] }
  }

  if numbers.size <= 1 { return 0 }
  last = numbers.size - 1
  earlier = peak(numbers[..last])
  if numbers[last] > numbers[earlier] { last } else { earlier }
}

proof fn errors_add_up(line: Int, own: [Link], estimates: [Estimate], best: Fractions, base: Int) {
  decreases own.size
  claim own.sum(
    link => error(line, estimates, best, base) - error(link.other, estimates, best, base)
  ) == exact_imbalance(line, own, estimates) * best.denominator - best.imbalance(line, own) * unit

  if own.size > 0 {
    errors_add_up(line, own[..own.size - 1], estimates, best, base)
  }
}

// How far an estimate is past its margin, on the side that `sign` gives.
spec fn excess(
  line: Int,
  sign: Int,
  margins: [Margin],
  estimates: [Estimate],
  best: Fractions,
  base: Int,
) -> Int {
  own = error(line, estimates, best, base)
  (if sign > 0 { own } else { -own }) - margin_of(line, margins) * best.denominator
}

proof fn none_is_past(
  sign: Int,
  margins: [Margin],
  links: [List<Link>],
  is_fixed: [Bool],
  estimates: [Estimate],
  best: Fractions,
  base: Int,
) {
  require are_inside(links),
    passes(margins, links, is_fixed, estimates),
    best.is_balanced(links, is_fixed, base)
  claim every line in 0..links.size { excess(line, sign, margins, estimates, best, base) <= 0 }

  excesses =
    range_list(0, links.size).map(line => excess(line, sign, margins, estimates, best, base))
  worst = peak(excesses)
  prove every line in 0..links.size {
    excesses[line] == excess(line, sign, margins, estimates, best, base)
  }

  if links.size > 0 and not is_fixed[worst] {
    // No neighbor is farther past its margin, and that contradicts the check that was passed.
    own = links[worst]
    prove every link in own {
      excess(link.other, sign, margins, estimates, best, base)
        <= excess(worst, sign, margins, estimates, best, base)
    }

    worst_is_unbalanced(worst, own, sign, margins, estimates, best, base)
    errors_add_up(worst, own, estimates, best, base)
    prove false
  }
}

proof fn worst_is_unbalanced(
  line: Int,
  own: [Link],
  sign: Int,
  margins: [Margin],
  estimates: [Estimate],
  best: Fractions,
  base: Int,
) {
  spec total =
    own.sum(link => error(line, estimates, best, base) - error(link.other, estimates, best, base))

  require every link in own {
    excess(link.other, sign, margins, estimates, best, base)
      <= excess(line, sign, margins, estimates, best, base)
  }

  decreases own.size

  claim (if sign > 0 { total } else { -total }) >= allowance(line, own, margins) * best.denominator

  if own.size > 0 {
    worst_is_unbalanced(line, own[..own.size - 1], sign, margins, estimates, best, base)
  }
}

proof fn passing_is_near(
  margins: [Margin],
  links: [List<Link>],
  is_fixed: [Bool],
  estimates: [Estimate],
  best: Fractions,
  base: Int,
) {
  require are_inside(links), estimates.size == links.size
  require passes(margins, links, is_fixed, estimates), best.is_balanced(links, is_fixed, base)
  claim are_near(estimates, best, base)

  none_is_past(1, margins, links, is_fixed, estimates, best, base)
  none_is_past(-1, margins, links, is_fixed, estimates, best, base)
}

spec fn total_of(estimates: [Estimate]) -> Int { estimates.sum() }

proof fn total_is_near(estimates: [Estimate], best: Fractions, base: Int, count: Int) {
  spec total = total_of(estimates[..count]) * best.denominator
    - (best.numerators[..count].sum() - count * base) * unit

  require are_near(estimates, best, base),
    0 <= count <= estimates.size,
    count <= best.numerators.size
  decreases count

  claim -count * widest_margin * best.denominator
    <= total
    <= count * widest_margin * best.denominator

  if count > 0 { total_is_near(estimates, best, base, count - 1) }
}

spec fn is_mean(shift: Int, estimates: [Estimate]) -> Bool {
  -estimates.size * (1 << 25)
    <= shift * estimates.size - total_of(estimates)
    <= estimates.size * (1 << 25)
}

// Taking `shift` off the estimates nearly puts `base` back.
spec fn undoes(shift: Int, best: Fractions, base: Int) -> Bool {
  reach = (widest_margin + (1 << 25)) * best.denominator
  -reach <= shift * best.denominator + base * unit <= reach
}

proof fn mean_undoes_base(shift: Int, estimates: [Estimate], best: Fractions, base: Int) {
  require are_near(estimates, best, base), is_mean(shift, estimates), best.denominator > 0
  require best.numerators.size == estimates.size, estimates.size > 0, best.numerators.sum() == 0
  claim undoes(shift, best, base)

  total_is_near(estimates, best, base, estimates.size)
}

spec fn is_rounded(correction: Int, estimate: Int) -> Bool {
  -(unit / 2 + (unit >> 17)) <= correction * unit - estimate <= unit / 2 + (unit >> 17)
}

// The claims aren't empty: a loop whose links add up to 1 has a best fit, in thirds.
pub proof fn a_loop_has_a_best_fit(links: [List<Link>], best: Fractions) {
  require links.size == 3,
    links[0] == [Link { other: 1, value: 1 }, Link { other: 2, value: 0 }],
    links[1] == [Link { other: 0, value: -1 }, Link { other: 2, value: 0 }],
    links[2] == [Link { other: 0, value: 0 }, Link { other: 1, value: 0 }]
  require best.numerators == [-1, 1, 0], best.denominator == 3
  claim best.is_best_fit(links, [false, false, false])
}
