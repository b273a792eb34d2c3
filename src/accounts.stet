// Keeps each author's account from one period to the next.
import ./book { Book }
import ./money { Money }
import ./names { Name }
import ./problems { PeriodRefusal, Problem }
import ./products { KnownShares }
import ./sales { Sale, Settlement }

// What's entered for a period. None of it carries on to the next.
pub data PeriodEntry {
  name: Name,
  sales: List<Sale> = [],
  least_payment: Money = 0,  // A smaller balance is carried.
}

pub type Accounts {
  pub readonly book: Book,
  pub readonly periods: List<Period> = [],  // oldest first
  known_shares: KnownShares = Map(),
}
  claim products.are_shares_of(@book, @known_shares)

pub data Period {
  name: Name,
  settlement: Settlement,
  accounts: List<Account>,  // one for each of the book's authors
  total: Row,
}

// One author's part of a period.
pub data Account {
  is_open: Bool = false,  // whether they've earned anything yet
  row: Row = Row {},
}

pub data Row {
  brought: Money = 0,  // what the last period carried
  earned: Money = 0,
  paid: Money = 0,
  carried: Money = 0,  // a debt, or too little to pay
}

pub fn Accounts.new(take book: Book) -> Accounts { Accounts { book } }

// Fails if the entry doesn't fit the book or the earlier periods.
pub fn Accounts.add_period(edit self, entry: PeriodEntry) fails PeriodRefusal {
  period = next_period(@book, @periods, entry, edit @known_shares) catch problem {
    fail PeriodRefusal { period: entry.name, problem }
  }

  @periods.push(period)
}

pub fn Accounts.find_period(self, name: Name) -> Size fails Problem {
  @periods.find_where(period => period.name == name) else fail Problem.unknown_period(name)
}

fn next_period(
  book: Book,
  earlier: [Period],
  entry: PeriodEntry,
  edit known_shares: KnownShares,
) -> Period {
  appearance = names.appearance(entry.name)
  if earlier.any(period => names.appearance(period.name) == appearance) { fail Problem.two_periods }
  if entry.least_payment < 0 { fail Problem.negative_least_payment }

  settlement = sales.settle_with(book, entry.sales, edit known_shares)
  previous = earlier.last()?.accounts else List.filled(book.authors().size, Account {})
  accounts =
    List.filled_by(previous.size, author => previous[author].next(author, entry, settlement))
  total = total_of(accounts.map(account => account.row))
  Period { name: entry.name, settlement, accounts, total }
}

fn Account.next(self, author: Size, entry: PeriodEntry, settlement: Settlement) -> Account {
  brought = @row.carried
  earned = settlement.payment_to(author)
  balance = total(cents(brought) + cents(earned))
  paid: Money = if balance >= entry.least_payment { balance } else { 0 }
  Account {
    is_open: @is_open or settlement.lines.any(line => line.payment_to(author) != 0),
    row: Row { brought, earned, paid, carried: balance - paid },
  }
}

fn total_of(rows: [Row]) -> Row {
  Row {
    brought: total(rows.sum(row => cents(row.brought))),
    earned: total(rows.sum(row => cents(row.earned))),
    paid: total(rows.sum(row => cents(row.paid))),
    carried: total(rows.sum(row => cents(row.carried))),
  }
}

// Sums are worked out in 128 bits, so that only a total can be too large, and never a step to it.
fn cents(amount: Money) -> i128 { i128(amount.units) }
fn total(sum: i128) -> Money { Money.units(Int.of(sum) else fail Problem.total_too_large) }
