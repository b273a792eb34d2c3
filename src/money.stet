// The only places where anything is rounded: a royalty, its division into payments, and a reserve.
import big { Nat }
import ./fraction { Portion }
import ./shares { Shares }

pub type Money = Decimal(2)

// Money's readers would take "5.000", which may mean five thousand, and "1.23457E+06", which a
// spreadsheet has rounded. So an amount that's entered has to pass this test too.
pub fn is_plainly_written(amount: Str) -> Bool {
  places = amount.cut('.').1 else ""
  places.size <= 2 and not amount.bytes.any(byte => byte is 'e' | 'E')
}

// Rounds to the nearest cent, and half a cent away from zero.
pub fn royalty(receipts: Money, rate: Portion) -> Money {
  claim big.is_rounded_quotient(
    result.units,
    receipts.units * rate.numerator.value(),
    rate.denominator.value(),
    :half_up,
  )

  exact = rate.numerator.to_integer().mul_int(receipts.units)
  cents = exact.div_rounded(rate.denominator.to_integer(), :half_up)?.to_int()
  Money.units(cents else panic("a royalty is no more than the receipts"))
}

// What's held against returns. It's rounded down to the cent, and nothing is held of a loss.
pub fn reserve(earned: Money, part: Portion) -> Money {
  claim is_reserve(result.units, earned.units, part)
  claim 0 <= result.units <= max(earned.units, 0)

  if earned <= 0 { return 0 }
  exact = part.numerator.to_integer().mul_int(earned.units)
  cents = exact.div_rounded(part.denominator.to_integer(), :down)?.to_int()
  Money.units(cents else panic("a reserve is no more than the earnings"))
}

pub spec fn is_reserve(held: Int, earned: Int, part: Portion) -> Bool {
  big.is_rounded_quotient(
    held,
    max(earned, 0) * part.numerator.value(),
    part.denominator.value(),
    :down,
  )
}

// Says that `cents` is less than a cent away from `part / whole` of `amount`.
pub spec fn is_within_a_cent(cents: Int, amount: Int, part: Nat, whole: Nat) -> Bool {
  -whole.value() < cents * whole.value() - amount * part.value() < whole.value()
}

// Divides an amount by the largest remainder method, in which a tie goes to the earlier share. A
// negative amount is divided as the positive one is, so a refund takes back just what was paid.
pub fn pay(amount: Money, shares: Shares) -> List<Money> {
  claim result.size == shares.parts.size
  claim result.sum(payment => payment.units) == amount.units
  claim every at, payment in result {
    is_within_a_cent(payment.units, amount.units, shares.parts[at], shares.whole)
  }

  if amount >= 0 {
    divide_cents(u64(amount.units), shares).map(cents => Money.units(Int(cents)))
  } else {
    divide_cents(u64(-i128(amount.units)), shares).map(cents => Money.units(Int(-i128(cents))))
  }
}

fn divide_cents(amount: u64, shares: Shares) -> List<u64> {
  claim result.size == shares.parts.size and result.sum() == amount
  claim every at, cents in result {
    is_within_a_cent(cents, amount, shares.parts[at], shares.whole)
  }

  spec whole = shares.whole.value()
  var cents = List<u64>(), remainders = List<Nat>()
  for done, part in shares.parts {
    invariant cents.size == done and remainders.size == done
    invariant cents.sum() * whole + remainders.sum(remainder => remainder.value())
      == amount * shares.parts[..done].sum(each => each.value())

    division =
      Nat.from_u64(amount).mul(part).div_rem(shares.whole) else panic("the whole is above zero")
    cents.push(division.quotient.to_u64() else panic("a share is no more than the amount"))
    remainders.push(division.remainder)
  }

  spare = amount - cents.sum()

  // The remainders add up to the spare cents, and each is under a cent, so there are enough of them
  // for nobody to get two.
  prove spare * whole == remainders.sum(remainder => remainder.value())
  for given in 0..spare {
    invariant cents.sum() == amount - spare + given
    invariant every remainder in remainders { remainder.value() < whole }
    invariant (spare - given) * whole <= remainders.sum(remainder => remainder.value())
    invariant every at in 0..cents.size {
      is_within_a_cent(cents[at], amount, shares.parts[at], shares.whole)
        and (remainders[at].value() == 0 or cents[at] * whole < amount * shares.parts[at].value())
    }

    at = find_largest(remainders)
    prove remainders[at].value() > 0 by {
      prove remainders.sum(remainder => remainder.value()) > 0
      sum_bounds(remainders, remainder => remainder.value(), 0, remainders[at].value())
    }

    cents[at] += 1
    remainders[at] = Nat.zero()
  }

  cents
}

fn find_largest(numbers: [Nat]) -> Size {
  var largest: Size = 0
  for at, number in numbers {
    if number.compare(numbers[largest]) > 0 { largest = at }
  }

  largest
}
