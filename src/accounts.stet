// Keeps each author's account from one period to the next.
part proofs/accounts

import ./book { Book }
import ./contracts
import ./fraction { Fraction, Portion }
import ./money { Money }
import ./names { Name }
import ./problems { PeriodRefusal, Problem }
import ./products { KnownShares }
import ./sales { Line, Sale, Settlement }

// What's entered for a period. None of it carries on to the next.
pub data PeriodEntry {
  name: Name,
  sales: List<Sale> = [],
  advances: List<Advance> = [],
  reserve: Portion = Fraction.zero(),  // the part of the earnings that's held against returns
  least_payment: Money = 0,            // A smaller balance is carried.
  pay_out: List<Name> = [],            // the authors for whom there's no reserve or least payment
}

// It was paid outside the accounts, and is earned back on this edition alone.
pub data Advance { author: Name, edition: Name, amount: Money }

pub type Accounts {
  pub readonly book: Book,
  pub readonly periods: List<Period> = [],  // oldest first
  known_shares: KnownShares = Map(),
}
  claim products.are_shares_of(@book, @known_shares)
  claim every period in @periods { period.accounts.size == @book.authors().size }
  claim every period in @periods { sales.have_own_shares(period.settlement.lines, @book) }
  // Each author's earnings so far are all that's been paid and recouped, and is now held and
  // carried.
  claim every author in 0..@book.authors().size { is_balanced(@periods, author) }
  // No payment is negative.
  claim every period in @periods {
    every account in period.accounts { account.row.paid >= 0 }
  }
  // All that's been recouped from an author is what they've earned back, edition by edition.
  claim every author in 0..@book.authors().size {
    @periods.sum(period => period.of(author).row.recouped.units)
      == latest(@periods, author).editions.sum(standing => standing.earned_back.units)
  }
  claim every author in 0..@book.authors().size, edition in 0..@book.editions.size {
    latest(@periods, author).on(edition).is_own(@periods, author, edition)
  }

spec fn is_balanced(periods: [Period], author: Int) -> Bool {
  now = latest(periods, author).row
  periods.sum(period => sales.cents_at(period.settlement.payments, author))
    == periods.sum(period => period.of(author).row.paid.units)
      + periods.sum(period => period.of(author).row.recouped.units)
      + now.held.units
      + now.carried.units
}

spec fn latest(periods: [Period], author: Int) -> Account {
  periods.last()?.of(author) else Account {}
}

spec fn Period.of(self, author: Int) -> Account { @accounts.get(author) else Account {} }

pub data Period {
  name: Name,
  settlement: Settlement,
  accounts: List<Account>,  // one for each of the book's authors
  total: Row,
}

// One author's part of a period.
pub data Account {
  is_open: Bool = false,  // whether they've had an advance or any earnings yet
  row: Row = Row {},
  editions: List<Standing> = [],  // one for each of the book's editions
}

// Before the first period, an account has no editions.
fn Account.on(self, edition: Int) -> Standing { @editions.get(edition) else Standing {} }

// An author's figures on one edition, which include its chapters'.
pub data Standing {
  earned: Money = 0,
  held: Money = 0,
  earned_so_far: Money = 0,
  advanced: Money = 0,     // so far
  earned_back: Money = 0,  // of those advances
}

pub fn Standing.unearned(self) -> Money { @advanced - @earned_back }

pub data Row {
  brought: Money = 0,  // what the last period carried
  earned: Money = 0,
  released: Money = 0,  // what the last period held
  held: Money = 0,
  recouped: Money = 0,  // negative if returns undo what was earned back
  paid: Money = 0,
  carried: Money = 0,  // a debt, or too little to pay
  unearned: Money = 0,
}

pub fn Accounts.new(take book: Book) -> Accounts { Accounts { book } }

// Fails if the entry doesn't fit the book or the earlier periods.
pub fn Accounts.add_period(edit self, entry: PeriodEntry) fails PeriodRefusal {
  // An earlier period's accounts never change.
  claim identical(@book, old @book)
  claim if fails { identical(@periods, old @periods) }
  claim if succeeds {
    @periods.size == (old @periods).size + 1
      and identical(@periods[..@periods.size - 1], old @periods)
  }

  claim if succeeds {
    @periods[@periods.size - 1].follows(old @periods, @book, entry)
  }

  claim if succeeds {
    every advance in entry.advances { advance.is_allowed(@book, old @periods) }
  }

  // Recouping never reaches into an author's other money. It takes no more than their edition
  // brings in this period, with what's released and less what's held.
  claim if succeeds {
    every author in 0..@book.authors().size, edition in 0..@book.editions.size {
      before = latest(old @periods, author).on(edition)
      latest(@periods, author).on(edition).takes_only_its_own(before)
    }
  }

  // Nothing is kept back from an author who's paid out. All that they can still carry is a debt.
  claim if succeeds {
    every at, author in @book.authors() {
      row = latest(@periods, at).row
      if entry.pay_out.has(author.contract.author) { row.held == 0 and row.carried <= 0 }
    }
  }

  for at, advance in entry.advances {
    invariant every earlier in entry.advances[..at] { earlier.is_allowed(@book, @periods) }

    @check_advance(advance) catch problem {
      fail PeriodRefusal { period: entry.name, advance: at, problem }
    }
  }

  period = next_period(@book, @periods, entry, edit @known_shares) catch problem {
    fail PeriodRefusal { period: entry.name, problem }
  }

  prove every author in 0..@book.authors().size, edition in 0..@book.editions.size {
    now = period.of(author).on(edition)
    now.is_own(@periods + [period], author, edition)
      and now.takes_only_its_own(latest(@periods, author).on(edition))
  } by {
    recoups_its_own(@book, @periods, entry, period, author, edition)
  }

  prove every at, author in @book.authors() {
    row = period.of(at).row
    if entry.pay_out.has(author.contract.author) { row.held == 0 and row.carried <= 0 }
  } by {
    keeps_nothing_back(@book, @periods, entry, period, at)
  }

  @periods.push(period)
}

fn Accounts.check_advance(self, advance: Advance) {
  claim if succeeds { advance.is_allowed(@book, @periods) }

  if advance.amount <= 0 { fail Problem.not_above_zero }
  edition = @book.find_edition(advance.edition)
  if contracts.position_of(@book.editions[edition].authors, advance.author) is none {
    fail Problem.no_contract_in(advance.author, advance.edition)
  }

  // A late advance would be recouped from earnings that were paid already, and so make a debt that
  // other editions would have to pay.
  if @periods.first_where(period => period.has_sales_of(edition)) is some(period) {
    fail Problem.already_sold(advance.edition, period.name)
  }
}

fn Period.has_sales_of(self, edition: Size) -> Bool {
  @settlement.lines.any(line => line.product.edition == edition)
}

pub fn Accounts.find_period(self, name: Name) -> Size fails Problem {
  @periods.find_where(period => period.name == name) else fail Problem.unknown_period(name)
}

fn next_period(
  book: Book,
  earlier: [Period],
  entry: PeriodEntry,
  edit known_shares: KnownShares,
) -> Period {
  proved require products.are_shares_of(book, known_shares)
  claim products.are_shares_of(book, known_shares)
  claim if succeeds { result.follows(earlier, book, entry) }

  known = earlier.map(period => period.name[..])
  if names.find_look_alike(:title, [entry.name], known) is not none { fail Problem.two_periods }
  if entry.least_payment < 0 { fail Problem.negative_least_payment }
  check_pay_out(book, entry.pay_out)

  settlement = sales.settle_with(book, entry.sales, edit known_shares)
  var accounts = List<Account>()
  for author in 0..book.authors().size {
    invariant accounts.size == author

    // Each account so far follows from its own author's last one.
    invariant every at, account in accounts {
      account.follows(latest(earlier, at), book, at, entry, settlement)
    }

    before = earlier.last()?.accounts[author] else Account {}
    accounts.push(before.next(book, author, entry, settlement))
  }

  rows = accounts.map(account => account.row)
  Period { name: entry.name, settlement, accounts, total: add_up(rows) }
}

fn check_pay_out(book: Book, pay_out: [Name]) {
  claim if succeeds { are_distinct_authors(pay_out, book) }

  for at, name in pay_out {
    if contracts.position_of(book.authors(), name) is none { fail Problem.unknown_payee(name) }
    if pay_out[..at].has(name) { fail Problem.paid_out_twice(name) }
  }
}

fn Account.next(
  self,
  book: Book,
  author: Size,
  entry: PeriodEntry,
  settlement: Settlement,
) -> Account {
  claim if succeeds { result.follows(self, book, author, entry, settlement) }

  name = book.authors()[author].name()

  // A debt is below even a least payment of zero, so an author who's paid out still carries it.
  is_paid_out = entry.pay_out.has(name)
  reserve: Portion = if is_paid_out { Fraction.zero() } else { entry.reserve }
  least_payment: Money = if is_paid_out { 0 } else { entry.least_payment }

  editions = List.filled_by(
    book.editions.size,
    edition => @on(edition).next(
      earnings(settlement.lines, author, edition),
      advances_to(name, book.editions[edition].name, entry.advances),
      reserve,
    ),
  )

  Account {
    is_open: @is_open
      or entry.advances.any(advance => advance.author == name)
      or settlement.lines.any(line => line.payment_to(author) != 0),
    row: @next_row(settlement.payment_to(author), editions, least_payment),
    editions,
  }
}

fn earnings(lines: [Line], author: Size, edition: Size) -> Money {
  claim if succeeds { result.units == earned_on(edition, author, lines) }

  from_cents(lines.sum(line => if line.product.edition == edition {
    cents(line.payment_to(author))
  } else {
    0
  }))
}

fn advances_to(author: Str, edition: Name, advances: [Advance]) -> Money {
  claim if succeeds { result.units == advanced_to(author, edition, advances) }

  from_cents(advances.sum(advance => if advance.author == author and advance.edition == edition {
    cents(advance.amount)
  } else {
    0
  }))
}

fn Standing.next(self, earned: Money, new_advances: Money, reserve: Portion) -> Standing {
  claim if succeeds {
    result.follows(self, earned.units, new_advances.units, reserve)
  }

  held = money.reserve(earned, reserve)
  earned_so_far = from_cents(cents(@earned_so_far) + cents(earned))
  advanced = from_cents(cents(@advanced) + cents(new_advances))
  earned_back = (earned_so_far - held).clamp(0, advanced)
  Standing { earned, held, earned_so_far, advanced, earned_back }
}

fn Account.next_row(self, earned: Money, editions: [Standing], least_payment: Money) -> Row {
  claim if succeeds {
    result.earned == earned and result.follows(self, editions, least_payment)
  }

  (brought, released) = (@row.carried, @row.held)
  held = from_cents(editions.sum(standing => cents(standing.held)))
  recouped = from_cents(all_earned_back(editions) - all_earned_back(@editions))
  balance =
    from_cents(cents(brought) + cents(earned) + cents(released) - cents(held) - cents(recouped))
  paid: Money = if balance >= least_payment { balance } else { 0 }
  unearned = from_cents(editions.sum(standing => cents(standing.unearned())))
  Row { brought, earned, released, held, recouped, paid, carried: balance - paid, unearned }
}

fn all_earned_back(editions: [Standing]) -> i128 {
  editions.sum(standing => cents(standing.earned_back))
}

fn add_up(rows: [Row]) -> Row {
  claim if succeeds { result.is_total_of(rows) }

  Row {
    brought: from_cents(rows.sum(row => cents(row.brought))),
    earned: from_cents(rows.sum(row => cents(row.earned))),
    released: from_cents(rows.sum(row => cents(row.released))),
    held: from_cents(rows.sum(row => cents(row.held))),
    recouped: from_cents(rows.sum(row => cents(row.recouped))),
    paid: from_cents(rows.sum(row => cents(row.paid))),
    carried: from_cents(rows.sum(row => cents(row.carried))),
    unearned: from_cents(rows.sum(row => cents(row.unearned))),
  }
}

// Sums are worked out in 128 bits, so that only a total can be too large, and never a step to it.
fn cents(amount: Money) -> i128 { i128(amount.units) }
fn from_cents(sum: i128) -> Money { Money.units(Int.of(sum) else fail Problem.total_too_large) }
