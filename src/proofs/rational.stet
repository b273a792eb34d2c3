// The laws of arithmetic, for rationals and their sums.
part of rational

// This is Euclid's algorithm, with the quotients put back together on the way out.
spec fn lowest_terms(top: Int, bottom: Int) -> (Int, Int) {
  require top >= 0, bottom >= 0
  decreases bottom
  claim result.0 * bottom == top * result.1
  claim result.0 >= 0 and result.1 >= 0 and result.0 + result.1 > 0
  claim if bottom > 0 { result.1 > 0 }

  if bottom == 0 { return (1, 0) }
  rest = lowest_terms(bottom, top % bottom)
  (top / bottom * rest.0 + rest.1, rest.0)
}

proof fn same_quotient(a: Int, b: Int, c: Int, d: Int) {
  require a >= 0, b > 0, c >= 0, d > 0, a * d == c * b
  claim a / b == c / d

  prove (a / b) * d <= c
  prove (c / d) * b <= a
}

proof fn same_terms(a: Int, b: Int, c: Int, d: Int) {
  require a >= 0, b > 0, c >= 0, d > 0, a * d == c * b
  decreases b
  claim lowest_terms(a, b) == lowest_terms(c, d)

  same_quotient(a, b, c, d)
  prove (a % b) * d == (c % d) * b
  prove (a % b == 0) == (c % d == 0)
  if a % b > 0 { same_terms(b, a % b, d, c % d) }
}

pub proof fn has_one_form(number: Rational, top: Int, bottom: Int) {
  require top >= 0, bottom > 0, number.is_ratio(top, bottom)
  claim number == ratio(top, bottom)

  same_terms(number.top, number.bottom, top, bottom)
  unfold ratio(top, bottom)
}

pub proof fn ratios_equal(a: Int, b: Int, c: Int, d: Int) {
  require a >= 0, b > 0, c >= 0, d > 0, a * d == c * b
  claim ratio(a, b) == ratio(c, d)

  same_terms(a, b, c, d)
  unfold ratio(a, b)
  unfold ratio(c, d)
}

pub proof fn ratios_compare(a: Int, b: Int, c: Int, d: Int) {
  require a >= 0, b > 0, c >= 0, d > 0
  claim ratio(a, b).is_at_most(ratio(c, d)) == (a * d <= c * b)

  (x, y) = (ratio(a, b), ratio(c, d))
  prove (y.top * x.bottom - x.top * y.bottom) * (b * d) == (c * b - a * d) * (x.bottom * y.bottom)
}

pub proof fn ratios_add(a: Int, b: Int, c: Int, d: Int) {
  require a >= 0, b > 0, c >= 0, d > 0
  claim ratio(a, b).plus(ratio(c, d)) == ratio(a * d + c * b, b * d)

  (x, y) = (ratio(a, b), ratio(c, d))
  unfold x.plus(y)
  ratios_equal(x.top * y.bottom + y.top * x.bottom, x.bottom * y.bottom, a * d + c * b, b * d)
}

pub proof fn ratios_multiply(a: Int, b: Int, c: Int, d: Int) {
  require a >= 0, b > 0, c >= 0, d > 0
  claim ratio(a, b).times(ratio(c, d)) == ratio(a * c, b * d)

  (x, y) = (ratio(a, b), ratio(c, d))
  unfold x.times(y)
  ratios_equal(x.top * y.top, x.bottom * y.bottom, a * c, b * d)
}

pub proof fn wholes_add(a: Int, b: Int) {
  require a >= 0, b >= 0
  claim whole(a).plus(whole(b)) == whole(a + b)

  has_one_form(whole(a + b), a + b, 1)
}

pub proof fn commute(a: Rational, b: Rational) {
  claim a.plus(b) == b.plus(a) and a.times(b) == b.times(a)
}

pub proof fn plus_zero(a: Rational, b: Rational) {
  about a.plus(b)
  claim if a == whole(0) { a.plus(b) == b }
  claim if b == whole(0) { a.plus(b) == a }

  unfold a.plus(b)
  has_one_form(a, a.top, a.bottom)
  has_one_form(b, b.top, b.bottom)
}

pub proof fn times_zero_or_one(a: Rational, b: Rational) {
  about a.times(b)
  claim if a == whole(0) or b == whole(1) { a.times(b) == a }
  claim if b == whole(0) or a == whole(1) { a.times(b) == b }

  unfold a.times(b)
  has_one_form(a, a.top, a.bottom)
  has_one_form(b, b.top, b.bottom)
  has_one_form(whole(0), 0, a.bottom * b.bottom)
}

pub proof fn plus_associates(a: Rational, b: Rational, c: Rational) {
  claim a.plus(b).plus(c) == a.plus(b.plus(c))

  has_one_form(a, a.top, a.bottom)
  has_one_form(c, c.top, c.bottom)
  unfold a.plus(b)
  unfold b.plus(c)
  ratios_add(a.top * b.bottom + b.top * a.bottom, a.bottom * b.bottom, c.top, c.bottom)
  ratios_add(a.top, a.bottom, b.top * c.bottom + c.top * b.bottom, b.bottom * c.bottom)
}

pub proof fn times_associates(a: Rational, b: Rational, c: Rational) {
  claim a.times(b).times(c) == a.times(b.times(c))

  has_one_form(a, a.top, a.bottom)
  has_one_form(c, c.top, c.bottom)
  unfold a.times(b)
  unfold b.times(c)
  ratios_multiply(a.top * b.top, a.bottom * b.bottom, c.top, c.bottom)
  ratios_multiply(a.top, a.bottom, b.top * c.top, b.bottom * c.bottom)
}

pub proof fn distribute(a: Rational, b: Rational, factor: Rational) {
  claim a.plus(b).times(factor) == a.times(factor).plus(b.times(factor))

  (top, bottom) = (factor.top, factor.bottom)
  has_one_form(factor, top, bottom)
  unfold a.plus(b)
  unfold a.times(factor)
  unfold b.times(factor)
  ratios_multiply(a.top * b.bottom + b.top * a.bottom, a.bottom * b.bottom, top, bottom)
  ratios_add(a.top * top, a.bottom * bottom, b.top * top, b.bottom * bottom)
  ratios_equal(
    (a.top * b.bottom + b.top * a.bottom) * top,
    a.bottom * b.bottom * bottom,
    a.top * top * (b.bottom * bottom) + b.top * top * (a.bottom * bottom),
    a.bottom * bottom * (b.bottom * bottom),
  )
}

pub proof fn plus_never_lowers(a: Rational, b: Rational) {
  claim a.is_at_most(a.plus(b))

  has_one_form(a, a.top, a.bottom)
  unfold a.plus(b)
  ratios_compare(a.top, a.bottom, a.top * b.bottom + b.top * a.bottom, a.bottom * b.bottom)
}
