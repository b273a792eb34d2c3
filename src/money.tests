import decimal
import ./fraction { Fraction }
import ./helpers { fractions, ratio }

fn by_weights(weights: [Fraction]) -> Shares {
  shares.spread(weights.map(_ => Fraction.zero()), weights) else panic("nothing is fixed")
}

test "a royalty is rounded to the nearest cent" {
  expect royalty(100.00, ratio(1, 3)) == 33.33
  expect royalty(0.04, ratio(1, 8)) == 0.01
  expect royalty(-0.04, ratio(1, 8)) == -0.01
  expect royalty(0.03, ratio(1, 8)) == 0
}

test "a reserve is rounded down, and nothing is held of a loss" {
  expect reserve(0.20, ratio(1, 3)) == 0.06
  expect reserve(-0.20, ratio(1, 3)) == 0
  expect reserve(Money.units(Int.max_value()), ratio(1, 1)).units == Int.max_value()
}

test "spare cents go to the largest remainders, and then to the earliest" {
  expect pay(1.00, by_weights(fractions("1 1 1"))) == [0.34, 0.33, 0.33]
  expect pay(1.00, by_weights(fractions("1 2"))) == [0.33, 0.67]
  expect pay(0.01, by_weights(fractions("0 1 1"))) == [0, 0.01, 0]
  expect pay(-1.00, by_weights(fractions("1 1 1"))) == [-0.34, -0.33, -0.33]
}

test "the largest and smallest amounts are paid in full" {
  amount = Money.units(each(Int.max_value(), Int.min_value()))
  expect pay(royalty(amount, ratio(1, 1)), by_weights(fractions("0 1"))) == [0, amount]
}

test "agrees with the standard library on weights that fit an Int" (cents: i32, weights: List<u8>) {
  expected = decimal.split_by_weights(cents, weights.map(weight => Int(weight))) else return
  paid = pay(Money.units(cents), by_weights(weights.map(weight => Fraction.whole(weight))))
  expect paid.map(payment => payment.units) == expected
}
