// The laws of arithmetic, for rationals and their sums.
part of rational

// This is Euclid's algorithm, with the quotients put back together on the way out.
spec fn lowest_terms(top: Int, bottom: Int) -> (Int, Int) {
  require top >= 0, bottom >= 0
  decreases bottom
  claim result.0 * bottom == top * result.1
  claim result.0 >= 0 and result.1 >= 0 and result.0 + result.1 > 0
  claim if bottom > 0 { result.1 > 0 }

  if bottom == 0 { return (1, 0) }
  rest = lowest_terms(bottom, top % bottom)
  (top / bottom * rest.0 + rest.1, rest.0)
}

proof fn same_quotient(a: Int, b: Int, c: Int, d: Int) {
  require a >= 0, b > 0, c >= 0, d > 0, a * d == c * b
  claim a / b == c / d

  prove (a / b) * d <= c
  prove (c / d) * b <= a
}

proof fn same_terms(a: Int, b: Int, c: Int, d: Int) {
  require a >= 0, b > 0, c >= 0, d > 0, a * d == c * b
  decreases b
  claim lowest_terms(a, b) == lowest_terms(c, d)

  same_quotient(a, b, c, d)
  prove (a % b) * d == (c % d) * b
  prove (a % b == 0) == (c % d == 0)
  if a % b > 0 { same_terms(b, a % b, d, c % d) }
}

pub proof fn has_one_form(number: Rational, top: Int, bottom: Int) {
  require top >= 0, bottom > 0, number.is_ratio(top, bottom)
  claim number == ratio(top, bottom)

  same_terms(number.top, number.bottom, top, bottom)
}

pub proof fn ratios_equal(a: Int, b: Int, c: Int, d: Int) {
  require a >= 0, b > 0, c >= 0, d > 0, a * d == c * b
  claim ratio(a, b) == ratio(c, d)

  same_terms(a, b, c, d)
}

pub proof fn ratios_compare(a: Int, b: Int, c: Int, d: Int) {
  require a >= 0, b > 0, c >= 0, d > 0
  claim ratio(a, b).is_at_most(ratio(c, d)) == (a * d <= c * b)
}

pub proof fn ratios_add(a: Int, b: Int, c: Int, d: Int) {
  require a >= 0, b > 0, c >= 0, d > 0
  claim ratio(a, b).plus(ratio(c, d)) == ratio(a * d + c * b, b * d)

  (x, y) = (ratio(a, b), ratio(c, d))
  ratios_equal(x.top * y.bottom + y.top * x.bottom, x.bottom * y.bottom, a * d + c * b, b * d)
}

pub proof fn ratios_multiply(a: Int, b: Int, c: Int, d: Int) {
  require a >= 0, b > 0, c >= 0, d > 0
  claim ratio(a, b).times(ratio(c, d)) == ratio(a * c, b * d)

  (x, y) = (ratio(a, b), ratio(c, d))
  ratios_equal(x.top * y.top, x.bottom * y.bottom, a * c, b * d)
}

pub proof fn wholes_add(a: Int, b: Int) {
  require a >= 0, b >= 0
  claim whole(a).plus(whole(b)) == whole(a + b)
}

pub proof fn commute(a: Rational, b: Rational) {
  claim a.plus(b) == b.plus(a) and a.times(b) == b.times(a)
}

pub proof fn plus_zero(a: Rational, b: Rational) {
  about a.plus(b)
  claim if a == whole(0) { a.plus(b) == b }
  claim if b == whole(0) { a.plus(b) == a }
}

pub proof fn times_zero_or_one(a: Rational, b: Rational) {
  about a.times(b)
  claim if a == whole(0) or b == whole(1) { a.times(b) == a }
  claim if b == whole(0) or a == whole(1) { a.times(b) == b }

  unfold a.times(b)
  has_one_form(a, a.top, a.bottom)
  has_one_form(b, b.top, b.bottom)
}

pub proof fn plus_associates(a: Rational, b: Rational, c: Rational) {
  claim a.plus(b).plus(c) == a.plus(b.plus(c))

  has_one_form(a, a.top, a.bottom)
  has_one_form(c, c.top, c.bottom)
  ratios_add(a.top * b.bottom + b.top * a.bottom, a.bottom * b.bottom, c.top, c.bottom)
  ratios_add(a.top, a.bottom, b.top * c.bottom + c.top * b.bottom, b.bottom * c.bottom)
}

pub proof fn times_associates(a: Rational, b: Rational, c: Rational) {
  claim a.times(b).times(c) == a.times(b.times(c))

  has_one_form(a, a.top, a.bottom)
  has_one_form(c, c.top, c.bottom)
  ratios_multiply(a.top * b.top, a.bottom * b.bottom, c.top, c.bottom)
  ratios_multiply(a.top, a.bottom, b.top * c.top, b.bottom * c.bottom)
}

pub proof fn distribute(a: Rational, b: Rational, factor: Rational) {
  claim a.plus(b).times(factor) == a.times(factor).plus(b.times(factor))

  (top, bottom) = (factor.top, factor.bottom)
  has_one_form(factor, top, bottom)
  ratios_multiply(a.top * b.bottom + b.top * a.bottom, a.bottom * b.bottom, top, bottom)
  ratios_add(a.top * top, a.bottom * bottom, b.top * top, b.bottom * bottom)
  ratios_equal(
    (a.top * b.bottom + b.top * a.bottom) * top,
    a.bottom * b.bottom * bottom,
    a.top * top * (b.bottom * bottom) + b.top * top * (a.bottom * bottom),
    a.bottom * bottom * (b.bottom * bottom),
  )
}

pub proof fn plus_never_lowers(a: Rational, b: Rational) {
  claim a.is_at_most(a.plus(b))

  has_one_form(a, a.top, a.bottom)
  unfold a.plus(b)
}

pub proof fn order_has_no_ties(a: Rational, b: Rational) {
  require a.is_at_most(b), b.is_at_most(a)
  claim a == b

  same_terms(a.top, a.bottom, b.top, b.bottom)
}

pub proof fn order_chains(a: Rational, b: Rational, c: Rational) {
  require a.is_at_most(b), b.is_at_most(c)
  claim a.is_at_most(c)
}

pub proof fn times_keeps_order(factor: Rational, a: Rational, b: Rational) {
  require a.is_at_most(b)
  claim factor.times(a).is_at_most(factor.times(b))

  unfold factor.times(a)
  unfold factor.times(b)
  ratios_compare(
    factor.top * a.top,
    factor.bottom * a.bottom,
    factor.top * b.top,
    factor.bottom * b.bottom,
  )
}

pub proof fn plus_swaps(a: Rational, b: Rational, c: Rational) {
  claim a.plus(b).plus(c) == a.plus(c).plus(b)

  plus_associates(a, b, c)
  plus_associates(a, c, b)
}

pub proof fn plus_regroups(a: Rational, b: Rational, c: Rational, d: Rational) {
  claim a.plus(b).plus(c.plus(d)) == a.plus(c).plus(b.plus(d))

  plus_associates(a.plus(b), c, d)
  plus_swaps(a, b, c)
}

pub proof fn distribute_over(factor: Rational, a: Rational, b: Rational) {
  claim factor.times(a.plus(b)) == factor.times(a).plus(factor.times(b))

  distribute(a, b, factor)
}

pub proof fn only_zeros_make_zero(a: Rational, b: Rational) {
  require a.plus(b) == whole(0)
  claim a == whole(0) and b == whole(0)

  order_has_no_ties(a, whole(0))
}

pub proof fn plus_cancels(a: Rational, b: Rational, extra: Rational) {
  require a.plus(extra) == b.plus(extra)
  claim a == b

  (top, bottom) = (extra.top, extra.bottom)
  ratios_compare(
    a.top * bottom + top * a.bottom,
    a.bottom * bottom,
    b.top * bottom + top * b.bottom,
    b.bottom * bottom,
  )
  ratios_compare(
    b.top * bottom + top * b.bottom,
    b.bottom * bottom,
    a.top * bottom + top * a.bottom,
    a.bottom * bottom,
  )
  same_terms(a.top, a.bottom, b.top, b.bottom)
}

pub proof fn times_cancels(a: Rational, b: Rational, factor: Rational) {
  require factor != whole(0), a.times(factor) == b.times(factor)
  claim a == b

  has_one_form(factor, factor.top, factor.bottom)
  inverse = ratio(factor.bottom, factor.top)
  ratios_multiply(factor.top, factor.bottom, factor.bottom, factor.top)
  has_one_form(whole(1), factor.top * factor.bottom, factor.bottom * factor.top)
  times_associates(a, factor, inverse)
  times_associates(b, factor, inverse)
}

pub proof fn sums_agree<A: Exact, B: Exact>(
  items: [A],
  others: [B],
  value: fn(A) -> Rational,
  other_value: fn(B) -> Rational,
) {
  require items.size == others.size
  require every at, item in items { value(item) == other_value(others[at]) }
  claim sum(items, value) == sum(others, other_value)

  if items.size > 0 {
    last = items.size - 1
    sums_agree(items[..last], others[..last], value, other_value)
  }
}

pub proof fn sum_scales<A: Exact, B: Exact>(
  items: [A],
  scaled: [B],
  factor: Rational,
  value: fn(A) -> Rational,
  scaled_value: fn(B) -> Rational,
) {
  require items.size == scaled.size
  require every at, item in items { value(item).times(factor) == scaled_value(scaled[at]) }
  claim sum(items, value).times(factor) == sum(scaled, scaled_value)

  if items.size > 0 {
    last = items.size - 1
    sum_scales(items[..last], scaled[..last], factor, value, scaled_value)
    distribute(sum(items[..last], value), value(items[last]), factor)
  }
}

pub proof fn sum_gains<T: Exact>(
  before: [T],
  after: [T],
  changed: Int,
  gain: Rational,
  value: fn(T) -> Rational,
) {
  require before.size == after.size, 0 <= changed < before.size
  require value(after[changed]) == value(before[changed]).plus(gain)
  require every at, item in before { at == changed or value(after[at]) == value(item) }
  claim sum(after, value) == sum(before, value).plus(gain)

  last = before.size - 1
  if changed == last {
    plus_associates(sum(before[..last], value), value(before[last]), gain)
  } else {
    sum_gains(before[..last], after[..last], changed, gain, value)
    plus_swaps(sum(before[..last], value), gain, value(before[last]))
  }
}
