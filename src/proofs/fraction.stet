// Why cross-multiplying two fractions gives their sum, product, difference, quotient and order.
part of fraction

proof fn combine_values(left: Fraction, right: Fraction) {
  spec (a, b) = (left.numerator.value(), left.denominator.value())
  spec (c, d) = (right.numerator.value(), right.denominator.value())
  claim left.value().plus(right.value()) == rational.ratio(a * d + c * b, b * d)
  claim left.value().times(right.value()) == rational.ratio(a * c, b * d)

  rational.ratios_add(a, b, c, d)
  rational.ratios_multiply(a, b, c, d)
}

proof fn separate_values(left: Fraction, right: Fraction) {
  spec (a, b) = (left.numerator.value(), left.denominator.value())
  spec (c, d) = (right.numerator.value(), right.denominator.value())
  claim if c * b <= a * d {
    rational.ratio(a * d - c * b, b * d).plus(right.value()) == left.value()
  }

  claim if c > 0 {
    rational.ratio(a * d, b * c).times(right.value()) == left.value()
  }

  if c * b <= a * d {
    rational.ratios_add(a * d - c * b, b * d, c, d)
    rational.ratios_equal((a * d - c * b) * d + c * (b * d), b * d * d, a, b)
  }

  if c > 0 {
    rational.ratios_multiply(a * d, b * c, c, d)
    rational.ratios_equal(a * d * c, b * c * d, a, b)
  }
}

proof fn compare_values(left: Fraction, right: Fraction) {
  claim left.value().is_at_most(right.value()) == left.is_no_more_than(right)

  rational.ratios_compare(
    left.numerator.value(),
    left.denominator.value(),
    right.numerator.value(),
    right.denominator.value(),
  )
}

pub proof fn Fraction.has_value(self, top: Int, bottom: Int) {
  require top >= 0, bottom > 0, @is_ratio(top, bottom)
  claim @value() == rational.ratio(top, bottom)

  rational.ratios_equal(@numerator.value(), @denominator.value(), top, bottom)
}
