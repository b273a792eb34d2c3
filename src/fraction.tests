fn ratio(top: Count, bottom: Count) -> Fraction { Fraction(nat(top), nat(bottom)) }

test "reads a ratio, a percentage and a decimal" {
  expect Fraction.read(each("1/8", "2/16", "12.5%", "0.125", ".125")) == ratio(1, 8)
  expect Fraction.read(each("0", "0%", "0/7")) == Fraction.zero()
  expect Fraction.read(each("1", "100%", "3/3")) == Fraction.one()
}

test "refuses what isn't a fraction" {
  expect Fraction.read(each("", "%", ".", "1/0", "-1/2", "1/2%", "1/2/3", "1.2.3", " 1", "half"))
    is none
}

test "a portion is at most the whole" {
  expect Portion.of(Fraction.one()) is not none
  expect Portion.of(ratio(101, 100)) is none
}

test "agrees with arithmetic on small numbers" (a: u8, b: u8, c: u8, d: u8) {
  (top, bottom, other_top, other_bottom) = (Int(a), Int(b) + 1, Int(c), Int(d) + 1)
  (x, y) = (ratio(top, bottom), ratio(other_top, other_bottom))
  (left, right) = (top * other_bottom, other_top * bottom)

  expect x.numerator == nat(top / top.gcd(bottom))
  expect Fraction.read("{x}") == x
  expect x.is_at_most(y) == (left <= right)
  expect x.plus(y) == ratio(left + right, bottom * other_bottom)
  expect x.times(y) == ratio(top * other_top, bottom * other_bottom)
  expect x.minus(y) == if left >= right { ratio(left - right, bottom * other_bottom) } else { none }
  if right > 0 { expect x.over(y) == ratio(left, right) }
}

test "stays exact beyond 64 bits" {
  var left = Fraction.one(), taken = List<Fraction>()
  for _ in 0..100 {
    taken.push(left.times(ratio(1, 7)))
    left = left.times(ratio(6, 7))
  }

  expect total(taken).plus(left) == Fraction.one()
}

test "is shown to a number of places" {
  expect [ratio(0, 1), ratio(1, 200), ratio(2, 3), ratio(1999, 20)].map(each => each.to_fixed(2))
    == ["0.00", "0.01", "0.67", "99.95"]
}
