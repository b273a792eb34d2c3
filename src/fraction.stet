// Exact fractions. Each edition multiplies the denominators of the one before, so they soon outgrow
// an Int.
part proofs/fraction

import big { Nat }
import ./rational { Rational }

// A number that's zero or more. It's kept in lowest terms, so `==` compares values.
pub type Fraction { pub readonly numerator: Nat, pub readonly denominator: Nat }
  claim @denominator.value() > 0

// A part of a whole, such as a floor or the part of a chapter that was rewritten.
pub type Portion = Fraction where it.is_at_most(Fraction.one()), "can't be more than 100%"

pub type Count = Int where it >= 0

pub spec fn Fraction.value(self) -> Rational {
  rational.ratio(@numerator.value(), @denominator.value())
}

pub spec fn sum_of(fractions: [Fraction]) -> Rational {
  rational.sum(fractions, each => each.value())
}

// Says that the fraction equals `top / bottom`.
pub spec fn Fraction.is_ratio(self, top: Int, bottom: Int) -> Bool {
  @numerator.value() * bottom == top * @denominator.value()
}

pub spec fn Fraction.is_whole(self, count: Int) -> Bool {
  @numerator.value() == count and @denominator.value() == 1
}

pub spec fn Fraction.is_no_more_than(self, other: Fraction) -> Bool {
  @numerator.value() * other.denominator.value() <= other.numerator.value() * @denominator.value()
}

fn nat(count: Count) -> Nat { Nat.from_u64(u64(count)) }

fn divide_exactly(number: Nat, divisor: Nat) -> Nat {
  claim result.value() * divisor.value() == number.value() and divisor.value() > 0

  division = number.div_rem(divisor) else panic("a common divisor isn't zero")
  if not division.remainder.is_zero() { panic("a common divisor leaves no remainder") }
  division.quotient
}

pub fn Fraction.new(top: Nat, bottom: Nat) -> Fraction {
  require not bottom.is_zero()
  claim result.is_ratio(top.value(), bottom.value())
  claim result.value() == rational.ratio(top.value(), bottom.value()) by {
    rational.ratios_equal(
      result.numerator.value(),
      result.denominator.value(),
      top.value(),
      bottom.value(),
    )
  }

  claim if bottom.value() == 1 { result.is_whole(top.value()) }
  claim if top.value() == bottom.value() { result.is_whole(1) }

  // The library doesn't prove that its divisor is the greatest, and the last claim would need that.
  if top.compare(bottom) == 0 { return Fraction.one() }
  common = top.gcd(bottom)
  Fraction { numerator: divide_exactly(top, common), denominator: divide_exactly(bottom, common) }
}

pub fn Fraction.whole(count: Count) -> Fraction {
  claim result.value() == rational.whole(count)

  proof rational.has_one_form(rational.whole(count), count, 1)
  Fraction { numerator: nat(count), denominator: nat(1) }
}

pub fn Fraction.zero() -> Fraction { Fraction.whole(0) }
pub fn Fraction.one() -> Fraction { Fraction.whole(1) }

pub fn Fraction.is_zero(self) -> Bool {
  claim result == (@value() == rational.whole(0))

  @numerator.is_zero()
}

pub fn Fraction.is_at_most(self, other: Fraction) -> Bool {
  claim result == @is_no_more_than(other)
  claim result == @value().is_at_most(other.value())

  proof compare_values(self, other)
  @numerator.mul(other.denominator).compare(other.numerator.mul(@denominator)) <= 0
}

pub fn Fraction.plus(self, other: Fraction) -> Fraction {
  claim result.value() == @value().plus(other.value())

  proof combine_values(self, other)
  top = @numerator.mul(other.denominator).add(other.numerator.mul(@denominator))
  Fraction(top, @denominator.mul(other.denominator))
}

// Returns none if `other` is the larger.
pub fn Fraction.minus(self, other: Fraction) -> Fraction? {
  claim if result is some(rest) { rest.value().plus(other.value()) == @value() }

  proof separate_values(self, other)
  top = try @numerator.mul(other.denominator).checked_sub(other.numerator.mul(@denominator))
  Fraction(top, @denominator.mul(other.denominator))
}

pub fn Fraction.times(self, other: Fraction) -> Fraction {
  claim result.is_ratio(
    @numerator.value() * other.numerator.value(),
    @denominator.value() * other.denominator.value(),
  )
  claim result.value() == @value().times(other.value())

  proof combine_values(self, other)
  Fraction(@numerator.mul(other.numerator), @denominator.mul(other.denominator))
}

pub fn Fraction.over(self, divisor: Fraction) -> Fraction {
  require not divisor.is_zero()
  claim result.value().times(divisor.value()) == @value()

  proof separate_values(self, divisor)
  Fraction(@numerator.mul(divisor.denominator), @denominator.mul(divisor.numerator))
}

// Rounds down. The answer has to fit in an Int.
pub fn Fraction.whole_part(self) -> Int {
  quotient = @numerator.div_rem(@denominator)?.quotient.to_integer().to_int()
  quotient else panic("the whole part fits in an Int")
}

pub fn total(fractions: [Fraction]) -> Fraction {
  claim result.value() == sum_of(fractions)

  var sum = Fraction.zero()
  for done, fraction in fractions {
    invariant sum.value() == sum_of(fractions[..done])

    sum = sum.plus(fraction)
  }

  sum
}

// Returns the numerators that the fractions have over their least common denominator, and that
// denominator.
pub fn over_common_denominator(fractions: [Fraction]) -> (List<Nat>, Nat) {
  claim result.0.size == fractions.size and result.1.value() > 0
  claim every at, fraction in fractions {
    fraction.is_ratio(result.0[at].value(), result.1.value())
  }

  var common = nat(1)
  for fraction in fractions {
    common = common.mul(divide_exactly(fraction.denominator, common.gcd(fraction.denominator)))
  }

  var numerators = List<Nat>()
  for done, fraction in fractions {
    invariant numerators.size == done

    numerators.push(divide_exactly(fraction.numerator.mul(common), fraction.denominator))
  }

  (numerators, common)
}

// Rounds to the nearest, and a half upward. It's for showing, and never for paying.
pub fn Fraction.to_fixed(self, places: Size) -> Text {
  require places >= 1

  scaled = @numerator.mul(nat(10).pow(places)).to_integer()
  rounded =
    scaled.div_rounded(@denominator.to_integer(), :half_up) else panic("a denominator isn't zero")
  digits = "{rounded}".pad_start(places + 1, '0')
  "{digits[..digits.size - places]}.{digits[digits.size - places..]}"
}

pub Fraction is Shown {
  fn text(self) -> Text {
    if @denominator == nat(1) { "{@numerator}" } else { "{@numerator}/{@denominator}" }
  }
}

// Reads "1/3", "12.5%" or "0.25".
pub Fraction is FromText {
  misfit = "must be a fraction, such as \"1/3\", \"12.5%\" or \"0.25\""

  fn read(text: Str) -> Fraction? {
    if text.strip_suffix("%") is some(percent) {
      return (try read_decimal(percent)).over(Fraction.whole(100))
    }

    (top, some(bottom)) = text.cut('/') else return read_decimal(text)
    denominator = try Nat.parse_decimal(bottom)
    if denominator.is_zero() { return none }
    Fraction(try Nat.parse_decimal(top), denominator)
  }
}

fn read_decimal(text: Str) -> Fraction? {
  (whole, after_point) = text.cut('.')
  places = after_point else ""
  Fraction(try Nat.parse_decimal("{whole}{places}"), nat(10).pow(places.size))
}
