// Who the authors are, and how their contracts turn contributions into shares. In this module, a
// list of contributions has one for each author, in the authors' order, and they total one.
import json { Json }
import ./fraction { Fraction, Portion }
import ./names { Name }
import ./problems { Problem, Term }
import ./rational { Rational }
import ./shares { Shares }

// A contract as it's entered. It can leave out only a term that the author doesn't have.
pub data Contract {
  author: Name,
  floor: Portion? = none,  // the least share of each edition
  step_down: StepDown? = none,
}

// A null term is refused, since it could be meant either to keep the old term or to end it.
pub Contract is Json { null_is_none = false }

// A contract that's in force.
pub data Terms { author: Name, floor: Portion, step_down: StepDown }

pub fn Contract.terms(self) -> Terms {
  Terms { author: @author, floor: @floor else Fraction.zero(), step_down: @step_down else [] }
}

// The part of their contribution that a retired author keeps in the first edition without them, in
// the second, and so on. The last step goes on for good, and with no steps they keep it all.
pub type StepDown = List<Portion>
  where every at in 1..it.size { it[at].is_at_most(it[at - 1]) },
    "is what the author keeps, so it can't rise"

// An author as of one edition.
pub data Author {
  contract: Terms,
  editions_retired: Size = 0,  // 1 in the first edition without them
}

pub fn Author.name(self) -> Str { @contract.author }
pub fn Author.is_retired(self) -> Bool { @editions_retired > 0 }

pub fn position_of(authors: [Author], name: Str) -> Size? {
  authors.find_where(author => author.name() == name)
}

pub fn find_author(authors: [Author], name: Name) -> Size {
  position_of(authors, name) else fail Problem.no_contract(name)
}

pub spec fn keep_places(earlier: [Author], later: [Author]) -> Bool {
  earlier.size <= later.size
    and every at, author in earlier { later[at].contract.author == author.contract.author }
}

pub spec fn have_own_names(authors: [Author]) -> Bool {
  every at, author in authors {
    every other in 0..at { authors[other].contract.author != author.contract.author }
  }
}

// Says that every new contract is in force, and that everyone else's carries on.
pub spec fn have_contracts(authors: [Author], previous: [Author], signed: [Contract]) -> Bool {
  are_in_force = every contract in signed {
    any author in authors { author.contract == contract.terms() }
  }

  are_in_force and every at, author in authors {
    (at < previous.size and author.contract == previous[at].contract)
      or any contract in signed { author.contract == contract.terms() }
  }
}

// Says that nobody's floor or step-down changes, unless a contract of theirs gives its new value.
pub spec fn change_as_signed(authors: [Author], previous: [Author], signed: [Contract]) -> Bool {
  previous.size <= authors.size and every at, author in previous {
    (was, now) = (author.contract, authors[at].contract)
    now == was or any contract in signed {
      contract.author == was.author
        and now.floor.value() == (contract.floor else was.floor).value()
        and now.step_down == (contract.step_down else was.step_down)
    }
  }
}

// Says that time in retirement starts when an author retires, and runs until they return.
pub spec fn have_retirements(
  authors: [Author],
  previous: [Author],
  retiring: [Name],
  returning: [Name],
) -> Bool {
  every at, author in authors {
    author.editions_retired
      == if returning.has(author.contract.author) {
        0
      } else if retiring.has(author.contract.author) {
        1
      } else if at < previous.size and previous[at].editions_retired > 0 {
        previous[at].editions_retired + 1
      } else {
        0
      }
  }
}

// Returns the authors of the next edition. Nobody is ever removed or moved, so a position means the
// same person in every edition.
pub fn next_authors(
  previous: [Author],
  contracts: [Contract],
  retiring: [Name],
  returning: [Name],
) -> List<Author> {
  claim if succeeds {
    keep_places(previous, result) and have_contracts(result, previous, contracts)
  }

  claim if succeeds { change_as_signed(result, previous, contracts) }
  claim if succeeds and have_own_names(previous) {
    have_own_names(result) and have_retirements(result, previous, retiring, returning)
  }

  var authors = copy previous
  for edit author in authors {
    if author.is_retired() { author.editions_retired += 1 }
  }

  var signed = Set<Text>()
  for done, contract in contracts {
    invariant if have_own_names(previous) { have_own_names(authors) }
    invariant every earlier in contracts[..done] { signed.has(earlier.author) }
    invariant have_contracts(authors, previous, contracts[..done])

    if signed.has(contract.author) { fail Problem.two_contracts(contract.author) }
    signed.add(contract.author)
    match position_of(authors, contract.author) {
      some(at) => {
        check_nothing_left_out(contract, authors[at].contract)
        authors[at].contract = contract.terms()
      }
      none => authors.push(Author { contract: contract.terms() })
    }
  }

  // A changed contract with its name typed another way would otherwise make a second author, who
  // would draw a floor of their own.
  if names.find_look_alike(:person, authors.map(author => author.name())) is some(found) {
    fail Problem.looks_like(found.earlier)
  }

  for done, name in retiring {
    invariant if have_own_names(previous) {
      have_retirements(authors, previous, retiring[..done], [])
    }

    edit author = authors[find_author(authors, name)]
    if author.is_retired() { fail Problem.already_retired(name) }
    author.editions_retired = 1
  }

  for name in returning {
    edit author = authors[find_author(authors, name)]

    // Someone who retires in this very edition hadn't retired before it.
    if author.editions_retired < 2 { fail Problem.not_retired(name) }
    author.editions_retired = 0
  }

  if authors.all(author => author.is_retired()) { fail Problem.nobody_active }
  authors
}

// A new contract replaces the whole of the old one, so a term that was forgotten would end.
fn check_nothing_left_out(contract: Contract, replaced: Terms) {
  var missing = List<Term>()
  if contract.floor is none and not replaced.floor.is_zero() { missing.push(:floor) }
  if contract.step_down is none and not replaced.step_down.is_empty() { missing.push(:step_down) }
  if not missing.is_empty() { fail Problem.left_out(contract.author, missing) }
}

// The part of their contribution that the author keeps in this edition.
pub fn Author.keeps(self) -> Portion {
  claim result.value() == @step()

  @contract.step_down.first_items(@editions_retired).last() else Fraction.one()
}

// The step of the contract that applies in this edition.
pub spec fn Author.step(self) -> Rational {
  steps = @contract.step_down
  if @editions_retired == 0 or steps.is_empty() { return rational.whole(1) }
  steps[min(@editions_retired, steps.size) - 1].value()
}

pub spec fn Author.stepped_down(self, contribution: Fraction) -> Rational {
  contribution.value().times(@step())
}

// What the author is owed of a whole edition, once they've retired.
pub spec fn Author.retirement_share(self, contribution: Fraction) -> Rational {
  rational.larger(@stepped_down(contribution), @contract.floor.value())
}

// The share of an edition that the author gets whatever the others get.
fn Author.guarantee(self, contribution: Fraction) -> Fraction {
  claim @contract.floor.is_no_more_than(result)
  claim result.value()
    == if @editions_retired > 0 { @retirement_share(contribution) } else { @contract.floor.value() }

  if not @is_retired() { return @contract.floor }
  stepped_down = contribution.times(@keeps())
  if stepped_down.is_at_most(@contract.floor) { @contract.floor } else { stepped_down }
}

// An active author counts by their contribution, unless no active author has any.
pub spec fn weight_of(authors: [Author], contributions: [Fraction], at: Int) -> Rational {
  require 0 <= at < authors.size, contributions.size == authors.size

  if authors[at].editions_retired > 0 { return rational.whole(0) }
  has_material = any other, author in authors {
    author.editions_retired == 0 and contributions[other].numerator.value() > 0
  }

  if has_material { contributions[at].value() } else { rational.whole(1) }
}

// The proportions in which the active authors gain from step-downs and pay for floors.
fn active_weights(authors: [Author], contributions: [Fraction]) -> List<Fraction> {
  require contributions.size == authors.size
  claim result.size == authors.size
  claim every at, weight in result { weight.value() == weight_of(authors, contributions, at) }
  claim every at, author in authors {
    if author.is_retired() { result[at].is_zero() }
  }

  weights = List.filled_by(authors.size, at => if authors[at].is_retired() {
    Fraction.zero()
  } else {
    contributions[at]
  })

  if weights.any(weight => not weight.is_zero()) { return weights }
  authors.map(author => if author.is_retired() { Fraction.zero() } else { Fraction.one() })
}

// Says that each active author has their weight at one common rate, or their floor if that's more.
pub spec fn divide_by_weight(
  authors: [Author],
  contributions: [Fraction],
  divided: Shares,
) -> Bool {
  contributions.size == authors.size and divided.parts.size == authors.size and any rate: Rational {
    every at, author in authors {
      if author.editions_retired == 0 {
        divided.value(at) == rational.larger(
          weight_of(authors, contributions, at).times(rate),
          author.contract.floor.value(),
        )
      }
    }
  }
}

pub fn edition_shares(authors: [Author], contributions: [Fraction]) -> Shares {
  require contributions.size == authors.size
  claim if succeeds { result.parts.size == authors.size }

  // Nobody is below their floor.
  claim if succeeds {
    every at, author in authors { result.is_at_least(at, author.contract.floor) }
  }

  // A retired author gets their stepped-down contribution or their floor, whichever is more. So
  // they neither gain from a step-down nor pay for a floor.
  claim if succeeds {
    every at, author in authors {
      if author.editions_retired > 0 {
        result.value(at) == author.retirement_share(contributions[at])
      }
    }
  }

  claim if succeeds { divide_by_weight(authors, contributions, result) }

  guarantees = List.filled_by(authors.size, at => authors[at].guarantee(contributions[at]))
  divided = shares.with_minimums(guarantees, active_weights(authors, contributions))
    else fail Problem.overpromised(fraction.total(guarantees))
  prove every at, author in authors {
    if author.is_retired() { divided.value(at) == guarantees[at].value() }
  }

  divided
}

// Floors don't cover a single chapter. What its retired authors give up goes to the active authors
// of the whole edition, since the chapter itself may have none.
pub fn chapter_shares(
  authors: [Author],
  contributions: [Fraction],
  edition_contributions: [Fraction],
) -> Shares {
  require contributions.size == authors.size, edition_contributions.size == authors.size
  claim result.parts.size == authors.size

  // A retired author gets just their stepped-down contribution, and an active one never gets less
  // than they contributed.
  claim every at, author in authors {
    author.is_fair_chapter_share(contributions[at], result.value(at))
  }

  // What's given up is divided in proportion to the weights.
  claim any rate: Rational {
    every at, author in authors {
      result.value(at) == author.stepped_down(contributions[at])
        .plus(weight_of(authors, edition_contributions, at).times(rate))
    }
  }

  kept = List.filled_by(authors.size, at => contributions[at].times(authors[at].keeps()))
  shares.spread(kept, active_weights(authors, edition_contributions))
    else panic("nobody keeps more than their contribution")
}

pub spec fn Author.is_fair_chapter_share(self, contribution: Fraction, share: Rational) -> Bool {
  if @editions_retired > 0 {
    share == @stepped_down(contribution)
  } else {
    contribution.value().is_at_most(share)
  }
}
