import ./helpers { fractions, listed, ratio }

test "the rest is spread by weight, on top of the fixed shares" {
  expect spread(fractions("1/4 1/4 0"), fractions("0 1 2")).map(listed) == fractions("1/4 5/12 1/3")
  expect spread(fractions("1/2 1/2"), fractions("0 1")).map(listed) == fractions("1/2 1/2")
  expect spread(fractions("1/2 51%"), fractions("0 1")) is none
}

test "a minimum that's already met changes nothing" {
  expect with_minimums(fractions("10% 25%"), fractions("3 1")).map(listed) == fractions("3/4 1/4")
}

test "raising one share can push another down to its minimum" {
  shares = with_minimums(fractions("30% 19% 0"), fractions("1 2 7"))
  expect shares.map(listed) == fractions("30% 19% 51%")
}

test "minimums may take the whole, but no more" {
  expect with_minimums(fractions("1/3 2/3 0"), fractions("0 1 5")).map(listed)
    == fractions("1/3 2/3 0")
  expect with_minimums(fractions("1/3 2/3 1%"), fractions("0 1 5")) is none
}

type Small = Int where 0 <= it <= 9

test "each share is its minimum or its weight at one common rate" (people: List<(Small, Small)>) {
  minimums = people.map(person => ratio(person.0, 24))
  weights = people.map(person => Fraction.whole(person.1))
  if weights.all(weight => weight.is_zero()) { return }

  found = with_minimums(minimums, weights)
  expect (found is none) == (people.sum(person => person.0) > 24)
  shares = found.map(listed) else return
  expect fraction.total(shares) == Fraction.one()

  // Whoever is above their minimum has the common rate, and nobody has a lower one.
  for at, share in shares {
    expect minimums[at].is_at_most(share)
    if share == minimums[at] { continue }
    rate = share.over(weights[at])
    for other in 0..shares.size { expect rate.times(weights[other]).is_at_most(shares[other]) }
  }
}
