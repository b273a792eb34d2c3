// Ways to divide a whole among people, who are known here only by their positions.
part proofs/shares

import big { Nat }
import ./fraction { Fraction }
import ./rational { Rational }

// The share at a position is its part divided by `whole`.
pub type Shares { pub readonly parts: List<Nat>, pub readonly whole: Nat }
  // The shares total exactly one.
  claim @whole.value() > 0 and @parts.sum(part => part.value()) == @whole.value()

pub fn Shares.get(self, at: Size) -> Fraction {
  require at < @parts.size
  claim result.is_ratio(@parts[at].value(), @whole.value())
  claim result.value() == @value(at)

  Fraction(@parts[at], @whole)
}

pub spec fn Shares.value(self, at: Int) -> Rational {
  require 0 <= at < @parts.size

  rational.ratio(@parts[at].value(), @whole.value())
}

pub spec fn Shares.is_at_least(self, at: Int, least: Fraction) -> Bool {
  0 <= at < @parts.size
    and least.numerator.value() * @whole.value() <= @parts[at].value() * least.denominator.value()
}

pub spec fn Shares.is_exactly(self, at: Int, share: Fraction) -> Bool {
  0 <= at < @parts.size and share.is_ratio(@parts[at].value(), @whole.value())
}

// Says that each share is its fixed share, and its weight at this rate on top.
pub spec fn Shares.is_spread(self, fixed: [Fraction], weights: [Fraction], rate: Rational) -> Bool {
  @parts.size == fixed.size and @parts.size == weights.size and every at in 0..fixed.size {
    @value(at) == fixed[at].value().plus(weights[at].value().times(rate))
  }
}

// Says that each share is its weight at this rate, or its minimum if that's more.
pub spec fn Shares.is_divided(
  self,
  minimums: [Fraction],
  weights: [Fraction],
  rate: Rational,
) -> Bool {
  @parts.size == minimums.size and @parts.size == weights.size and every at in 0..minimums.size {
    @value(at) == rational.larger(weights[at].value().times(rate), minimums[at].value())
  }
}

fn sum(numbers: [Nat]) -> Nat {
  claim result.value() == numbers.sum(number => number.value())

  var total = Nat.zero()
  for number in numbers { total = total.add(number) }
  total
}

// Gives everyone their fixed share, and divides the rest in proportion to the weights. Returns none
// if the fixed shares come to more than one. Some weight has to be above zero.
pub fn spread(fixed: [Fraction], weights: [Fraction]) -> Shares? {
  require fixed.size == weights.size
  claim if result is some(shares) { shares.parts.size == fixed.size }
  claim if result is some(shares) {
    every at in 0..fixed.size {
      if weights[at].is_zero() { shares.is_exactly(at, fixed[at]) }
    }
  }

  // Nobody gets less than their fixed share, and only someone with a weight gets more.
  claim if result is some(shares) {
    every at, least in fixed {
      least.value().is_at_most(shares.value(at))
        and if weights[at].is_zero() { shares.value(at) == least.value() }
    }
  }

  // Everyone's weight counts at the same rate.
  claim if result is some(shares) {
    any rate: Rational { shares.is_spread(fixed, weights, rate) }
  }

  (fixed_parts, fixed_whole) = fraction.over_common_denominator(fixed)
  (weight_parts, _weight_whole) = fraction.over_common_denominator(weights)
  rest = try fixed_whole.checked_sub(sum(fixed_parts))
  total_weight = sum(weight_parts)
  if total_weight.is_zero() { panic("someone has to take the rest") }
  whole = fixed_whole.mul(total_weight)

  var parts = List<Nat>()
  for done in 0..fixed.size {
    invariant parts.size == done
    invariant parts.sum(part => part.value())
      == total_weight.value() * fixed_parts[..done].sum(part => part.value())
        + rest.value() * weight_parts[..done].sum(part => part.value())
    invariant every at in 0..done {
      if weights[at].is_zero() { fixed[at].is_ratio(parts[at].value(), whole.value()) }
    }

    invariant every at in 0..done {
      parts[at].value()
        == total_weight.value() * fixed_parts[at].value() + rest.value() * weight_parts[at].value()
    }

    parts.push(total_weight.mul(fixed_parts[done]).add(rest.mul(weight_parts[done])))
  }

  shares = Shares { parts, whole }
  spec rate = rational.ratio(rest.value() * _weight_whole.value(), shares.whole.value())
  prove every at in 0..fixed.size {
    shares.value(at) == fixed[at].value().plus(weights[at].value().times(rate))
  } by {
    fixed[at].has_value(total_weight.value() * fixed_parts[at].value(), shares.whole.value())
    weights[at].has_value(weight_parts[at].value(), _weight_whole.value())
    gains_by_weight(
      total_weight.value() * fixed_parts[at].value(),
      rest.value(),
      shares.whole.value(),
      weight_parts[at].value(),
      _weight_whole.value(),
    )
  }

  prove every at, least in fixed {
    least.value().is_at_most(shares.value(at))
      and if weights[at].is_zero() { shares.value(at) == least.value() }
  } by {
    rational.plus_never_lowers(least.value(), weights[at].value().times(rate))
  }

  shares
}

// Divides the whole in proportion to the weights, except that whoever would fall below their
// minimum gets exactly that. Returns none if the minimums come to more than one. Some weight has to
// be above zero.
pub fn with_minimums(minimums: [Fraction], weights: [Fraction]) -> Shares? {
  require minimums.size == weights.size
  claim if result is some(shares) { shares.parts.size == minimums.size }
  claim if result is some(shares) {
    every at in 0..minimums.size {
      shares.is_at_least(at, minimums[at])
        and if weights[at].is_zero() { shares.is_exactly(at, minimums[at]) }
    }
  }

  claim if result is some(shares) {
    any rate: Rational { shares.is_divided(minimums, weights, rate) }
  }

  if not fraction.total(minimums).is_at_most(Fraction.one()) { return none }

  // Raising some to their minimums lowers the others, who may then have to be raised too.
  var is_held = weights.map(weight => weight.is_zero())
  loop {
    invariant is_held.size == weights.size

    // Whoever has no weight stays held, and so gets exactly their minimum.
    invariant every at in 0..weights.size {
      if weights[at].is_zero() { is_held[at] }
    }

    invariant holds_nobody_back(is_held, minimums, weights)

    shares = spread(
      List.filled_by(is_held.size, at => if is_held[at] { minimums[at] } else { Fraction.zero() }),
      List.filled_by(is_held.size, at => if is_held[at] { Fraction.zero() } else { weights[at] }),
    ) else panic("some of the minimums can't come to more than all of them")

    prove any rate: Rational { shares.holds(is_held, minimums, weights, rate) }
    is_short = List.filled_by(is_held.size, at => shares.is_below(at, minimums[at]))
    proof if not is_short.has(true) { ends_divided(shares, is_held, minimums, weights) }
    if not is_short.has(true) { return shares }

    spec was_held = is_held
    is_held = List.filled_by(is_held.size, at => is_held[at] or is_short[at])
    proof holding_the_short_is_fair(shares, was_held, is_held, minimums, weights)
  }
}

fn Shares.is_below(self, at: Size, least: Fraction) -> Bool {
  require at < @parts.size
  claim result == not @is_at_least(at, least)
  claim result == not least.value().is_at_most(@value(at))

  proof rational.ratios_compare(
    least.numerator.value(),
    least.denominator.value(),
    @parts[at].value(),
    @whole.value(),
  )
  @parts[at].mul(least.denominator).compare(least.numerator.mul(@whole)) < 0
}
