// Why the whole numbers that `spread` works with give everyone the same rate.
part of shares

proof fn gains_by_weight(fixed: Int, rest: Int, whole: Int, weight: Int, weight_whole: Int) {
  require fixed >= 0, rest >= 0, whole > 0, weight >= 0, weight_whole > 0

  spec gain = rational.ratio(weight, weight_whole).times(rational.ratio(rest * weight_whole, whole))
  claim rational.ratio(fixed, whole).plus(gain) == rational.ratio(fixed + rest * weight, whole)

  rational.ratios_multiply(weight, weight_whole, rest * weight_whole, whole)
  rational.ratios_equal(weight * (rest * weight_whole), weight_whole * whole, rest * weight, whole)
  rational.ratios_add(fixed, whole, rest * weight, whole)
  rational.ratios_equal(
    fixed * whole + rest * weight * whole,
    whole * whole,
    fixed + rest * weight,
    whole,
  )
}

// The rest is why `with_minimums` never holds someone at a minimum that their weight would beat.
// Each round raises some shares, so the rate can only fall, and whoever was short stays short.

// Says that whoever is held has their minimum, and that the others have their weight at this rate.
spec fn Shares.holds(
  self,
  is_held: [Bool],
  minimums: [Fraction],
  weights: [Fraction],
  rate: Rational,
) -> Bool {
  count = @parts.size
  is_held.size == count
    and minimums.size == count
    and weights.size == count
    and every at in 0..count {
      @value(at) == if is_held[at] { minimums[at].value() } else { weights[at].value().times(rate) }
    }
}

spec fn need_minimums(
  is_held: [Bool],
  minimums: [Fraction],
  weights: [Fraction],
  rate: Rational,
) -> Bool {
  minimums.size == is_held.size and weights.size == is_held.size and every at in 0..is_held.size {
    if is_held[at] {
      weights[at].value().times(rate).is_at_most(minimums[at].value())
    }
  }
}

spec fn holds_nobody_back(is_held: [Bool], minimums: [Fraction], weights: [Fraction]) -> Bool {
  every shares: Shares {
    every rate: Rational {
      if shares.holds(is_held, minimums, weights, rate) {
        need_minimums(is_held, minimums, weights, rate)
      }
    }
  }
}

proof fn holding_the_short_is_fair(
  before: Shares,
  was_held: [Bool],
  is_held: [Bool],
  minimums: [Fraction],
  weights: [Fraction],
) {
  require before.parts.size == minimums.size,
    was_held.size == minimums.size,
    is_held.size == minimums.size
  require holds_nobody_back(was_held, minimums, weights)
  require any rate: Rational { before.holds(was_held, minimums, weights, rate) }
  require any at, least in minimums { not least.value().is_at_most(before.value(at)) }
  require every at, least in minimums {
    is_held[at] == (was_held[at] or not least.value().is_at_most(before.value(at)))
  }

  claim holds_nobody_back(is_held, minimums, weights)

  prove every after: Shares, old_rate: Rational, rate: Rational {
    if before.holds(was_held, minimums, weights, old_rate)
        and after.holds(is_held, minimums, weights, rate) {
      need_minimums(is_held, minimums, weights, rate)
    }
  } by {
    if old_rate.is_at_most(rate) {
      prove every at in 0..minimums.size { before.value(at).is_at_most(after.value(at)) } by {
        rational.times_keeps_order(weights[at].value(), old_rate, rate)
      }

      prove every at in 0..minimums.size { after.value(at).is_at_most(before.value(at)) } by {
        nobody_gains_for_free(before, after, at)
      }
    } else {
      prove every at in 0..minimums.size {
        if is_held[at] {
          weights[at].value().times(rate).is_at_most(minimums[at].value())
        }
      } by {
        weight = weights[at].value()
        rational.times_keeps_order(weight, rate, old_rate)
        rational.order_chains(weight.times(rate), weight.times(old_rate), minimums[at].value())
      }
    }
  }
}

proof fn ends_divided(shares: Shares, is_held: [Bool], minimums: [Fraction], weights: [Fraction]) {
  require shares.parts.size == minimums.size, holds_nobody_back(is_held, minimums, weights)
  require any rate: Rational { shares.holds(is_held, minimums, weights, rate) }
  require every at, least in minimums { least.value().is_at_most(shares.value(at)) }
  claim any rate: Rational { shares.is_divided(minimums, weights, rate) }

  prove every rate: Rational {
    if shares.holds(is_held, minimums, weights, rate) { shares.is_divided(minimums, weights, rate) }
  } by {
    prove every at, least in minimums {
      if shares.value(at).is_at_most(least.value()) { shares.value(at) == least.value() }
    } by {
      rational.order_has_no_ties(shares.value(at), least.value())
    }
  }
}

// Both total one, so if no share has fallen, none has risen.
proof fn nobody_gains_for_free(before: Shares, after: Shares, at: Int) {
  require before.parts.size == after.parts.size, 0 <= at < before.parts.size
  require every each in 0..before.parts.size { before.value(each).is_at_most(after.value(each)) }
  claim after.value(at).is_at_most(before.value(at))

  (old_whole, whole) = (before.whole.value(), after.whole.value())
  prove every each in 0..before.parts.size {
    before.parts[each].value() * whole <= after.parts[each].value() * old_whole
  } by {
    rational.ratios_compare(before.parts[each].value(), old_whole, after.parts[each].value(), whole)
  }

  gains_add_up(before.parts, whole, after.parts, old_whole, at)
  rational.ratios_compare(after.parts[at].value(), whole, before.parts[at].value(), old_whole)
}

proof fn gains_add_up(low: [Nat], low_scale: Int, high: [Nat], high_scale: Int, at: Int) {
  require low.size == high.size
  require every each in 0..low.size {
    low[each].value() * low_scale <= high[each].value() * high_scale
  }

  spec gain =
    high.sum(part => part.value()) * high_scale - low.sum(part => part.value()) * low_scale
  claim gain >= 0
  claim if 0 <= at < low.size {
    high[at].value() * high_scale - low[at].value() * low_scale <= gain
  }

  if low.size > 0 {
    gains_add_up(low[..low.size - 1], low_scale, high[..low.size - 1], high_scale, at)
  }
}
