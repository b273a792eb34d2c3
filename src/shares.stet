// Ways to divide a whole among people, who are known here only by their positions.
import big { Nat }
import ./fraction { Fraction }

// The share at a position is its part divided by `whole`.
pub type Shares { pub readonly parts: List<Nat>, pub readonly whole: Nat }
  // The shares total exactly one.
  claim @whole.value() > 0 and @parts.sum(part => part.value()) == @whole.value()

pub fn Shares.get(self, at: Size) -> Fraction {
  require at < @parts.size
  claim result.is_ratio(@parts[at].value(), @whole.value())

  Fraction(@parts[at], @whole)
}

pub spec fn Shares.is_at_least(self, at: Int, least: Fraction) -> Bool {
  0 <= at < @parts.size
    and least.numerator.value() * @whole.value() <= @parts[at].value() * least.denominator.value()
}

pub spec fn Shares.is_exactly(self, at: Int, share: Fraction) -> Bool {
  0 <= at < @parts.size and share.is_ratio(@parts[at].value(), @whole.value())
}

fn sum(numbers: [Nat]) -> Nat {
  claim result.value() == numbers.sum(number => number.value())

  var total = Nat.zero()
  for number in numbers { total = total.add(number) }
  total
}

// Gives everyone their fixed share, and divides the rest in proportion to the weights. Returns none
// if the fixed shares come to more than one. Some weight has to be above zero.
pub fn spread(fixed: [Fraction], weights: [Fraction]) -> Shares? {
  require fixed.size == weights.size
  claim if result is some(shares) { shares.parts.size == fixed.size }
  claim if result is some(shares) {
    every at in 0..fixed.size {
      if weights[at].is_zero() { shares.is_exactly(at, fixed[at]) }
    }
  }

  (fixed_parts, fixed_whole) = fraction.over_common_denominator(fixed)
  (weight_parts, _) = fraction.over_common_denominator(weights)
  rest = try fixed_whole.checked_sub(sum(fixed_parts))
  total_weight = sum(weight_parts)
  if total_weight.is_zero() { panic("someone has to take the rest") }
  whole = fixed_whole.mul(total_weight)

  var parts = List<Nat>()
  for done in 0..fixed.size {
    invariant parts.size == done
    invariant parts.sum(part => part.value())
      == total_weight.value() * fixed_parts[..done].sum(part => part.value())
        + rest.value() * weight_parts[..done].sum(part => part.value())
    invariant every at in 0..done {
      if weights[at].is_zero() { fixed[at].is_ratio(parts[at].value(), whole.value()) }
    }

    parts.push(total_weight.mul(fixed_parts[done]).add(rest.mul(weight_parts[done])))
  }

  Shares { parts, whole }
}

// Divides the whole in proportion to the weights, except that whoever would fall below their
// minimum gets exactly that. Returns none if the minimums come to more than one. Some weight has to
// be above zero.
pub fn with_minimums(minimums: [Fraction], weights: [Fraction]) -> Shares? {
  require minimums.size == weights.size
  claim if result is some(shares) { shares.parts.size == minimums.size }
  claim if result is some(shares) {
    every at in 0..minimums.size {
      shares.is_at_least(at, minimums[at])
        and if weights[at].is_zero() { shares.is_exactly(at, minimums[at]) }
    }
  }

  if not fraction.total(minimums).is_at_most(Fraction.one()) { return none }

  // Raising some to their minimums lowers the others, who may then have to be raised too.
  var is_held = weights.map(weight => weight.is_zero())
  loop {
    invariant is_held.size == weights.size
    invariant every at in 0..weights.size {
      if weights[at].is_zero() { is_held[at] }
    }

    shares = spread(
      List.filled_by(is_held.size, at => if is_held[at] { minimums[at] } else { Fraction.zero() }),
      List.filled_by(is_held.size, at => if is_held[at] { Fraction.zero() } else { weights[at] }),
    ) else panic("some of the minimums can't come to more than all of them")

    is_short = List.filled_by(is_held.size, at => shares.is_below(at, minimums[at]))
    if not is_short.has(true) { return shares }
    is_held = List.filled_by(is_held.size, at => is_held[at] or is_short[at])
  }
}

fn Shares.is_below(self, at: Size, least: Fraction) -> Bool {
  require at < @parts.size
  claim result == not @is_at_least(at, least)

  @parts[at].mul(least.denominator).compare(least.numerator.mul(@whole)) < 0
}
