import ./helpers { fractions, listed, ratio }

fn contract(author: Name, floor: Int = 0) -> Contract {
  Contract { author, floor: ratio(floor, 100), step_down: [ratio(1, 2), ratio(1, 4)] }
}

fn active(floor: Int = 0) -> Author { Author { contract: contract("Ann", floor).terms() } }

fn retired(floor: Int = 0) -> Author {
  Author { contract: contract("Bo", floor).terms(), editions_retired: 1 }
}

test "a step-down advances with each edition, and its last step stays" {
  var authors = next_authors([], [contract("Ann"), contract("Bo")], [], [])
  expect authors[1].keeps() == Fraction.one()

  authors = next_authors(authors, [], ["Bo"], [])
  expect authors[1].keeps() == ratio(1, 2)

  // A new contract doesn't start the steps again.
  authors = next_authors(authors, [contract("Bo", floor: 5)], [], [])
  expect authors[1].keeps() == ratio(1, 4) and authors[1].contract.floor == ratio(5, 100)

  authors = next_authors(authors, [], [], [])
  expect authors[1].keeps() == ratio(1, 4)
  expect next_authors(authors, [], [], ["Bo"])[1].keeps() == Fraction.one()
}

test "with no steps, a retired author keeps it all" {
  expect Author { contract: Contract { author: "Bo" }.terms(), editions_retired: 3 }.keeps()
    == Fraction.one()
}

test "a step-down can't rise" { expect StepDown.of([ratio(1, 4), ratio(1, 2)]) is none }

test "changes that make no sense are refused" {
  authors = [active(), retired()]
  expect next_authors(authors, [contract("Cy"), contract("Cy")], [], []) fails :two_contracts("Cy")
  expect next_authors(authors, [], ["Cy"], []) fails :no_contract("Cy")
  expect next_authors(authors, [], ["Bo"], []) fails :already_retired("Bo")
  expect next_authors(authors, [], [], ["Ann"]) fails :not_retired("Ann")
  expect next_authors(authors, [], ["Ann"], ["Ann"]) fails :not_retired("Ann")
  expect next_authors(authors, [], ["Ann"], []) fails :nobody_active
  expect next_authors([], [], [], []) fails :nobody_active
}

test "what a retired author gives up goes to the active ones, by contribution" {
  found = edition_shares([active(), active(), retired()], fractions("45% 15% 40%"))
  expect listed(found) == fractions("60% 20% 20%")
}

test "only active authors pay for a floor" {
  found = edition_shares([active(), retired(), retired(floor: 10)], fractions("60% 40% 0"))
  expect listed(found) == fractions("70% 20% 10%")
}

test "an active author's floor holds while they pay for another" {
  found = edition_shares([active(), active(floor: 20), retired(floor: 50)], fractions("80% 20% 0"))
  expect listed(found) == fractions("30% 20% 50%")
}

test "active authors with no material share the difference equally" {
  found = edition_shares([active(), active(), retired()], fractions("0 0 1"))
  expect listed(found) == fractions("1/4 1/4 1/2")
}

test "contracts that can't all be kept are refused" {
  expect edition_shares(
    [active(floor: 70), retired()],
    fractions("20% 80%"),
  ) fails Problem.overpromised(ratio(11, 10))
}

test "a chapter has step-downs but no floors" {
  authors = [active(), active(floor: 40), retired(floor: 90)]
  found = chapter_shares(authors, fractions("0 20% 80%"), fractions("60% 20% 20%"))
  expect listed(found) == fractions("30% 30% 40%")
}
