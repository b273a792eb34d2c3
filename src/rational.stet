// The numbers that fractions stand for. Only claims use these. Each is proved to have just one
// form, which a Fraction isn't, so a claim can compare two with `==`.
part proofs/rational

// A number that's zero or more.
pub spec type Rational { pub readonly top: Int, pub readonly bottom: Int }
  claim @top >= 0 and @bottom > 0 and lowest_terms(@top, @bottom) == (@top, @bottom)

pub spec fn Rational.is_ratio(self, top: Int, bottom: Int) -> Bool {
  @top * bottom == top * @bottom
}

pub spec fn ratio(top: Int, bottom: Int) -> Rational {
  opaque

  require top >= 0, bottom > 0
  claim result.is_ratio(top, bottom)

  terms = lowest_terms(top, bottom)
  proof same_terms(top, bottom, terms.0, terms.1)
  Rational { top: terms.0, bottom: terms.1 }
}

pub spec fn whole(count: Int) -> Rational {
  require count >= 0

  Rational { top: count, bottom: 1 }
}

pub spec fn Rational.plus(self, other: Rational) -> Rational {
  opaque

  ratio(@top * other.bottom + other.top * @bottom, @bottom * other.bottom)
}

pub spec fn Rational.times(self, other: Rational) -> Rational {
  opaque

  ratio(@top * other.top, @bottom * other.bottom)
}

pub spec fn Rational.is_at_most(self, other: Rational) -> Bool {
  @top * other.bottom <= other.top * @bottom
}

pub spec fn larger(a: Rational, b: Rational) -> Rational {
  if a.is_at_most(b) { b } else { a }
}

pub spec fn sum<T: Exact>(items: [T], value: fn(T) -> Rational) -> Rational {
  last = items.last() else return whole(0)
  sum(items[..items.size - 1], value).plus(value(last))
}
