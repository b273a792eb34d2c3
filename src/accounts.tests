import random
import ./helpers { accounts_of, example_book, ratio, sales_of, verdict }
import ./histories

// The second edition keeps Ann's 30 pages and Bo's 10 as they are.
fn small_book(royalty: Str = "10%") -> Book {
  Book.from_json("""
    \{"title": "Stet", "editions": [
      \{"name": "1", "royalty": "{royalty}", "contracts": [\{"author": "Ann"}, \{"author": "Bo"}],
       "chapters": [\{"title": "A", "added": 30, "writers": \{"Ann": 1}},
                    \{"title": "B", "added": 10, "writers": \{"Bo": 1}}]},
      \{"name": "2", "royalty": "{royalty}",
       "chapters": [\{"title": "A", "from": [\{"chapter": "A"}]},
                    \{"title": "B", "from": [\{"chapter": "B"}]}]}]}
    """)
}

const ann = 0
const bo = 1
const cy = 2

fn selling(name: Name, rows: Str) -> PeriodEntry { PeriodEntry { name, sales: sales_of(rows) } }

fn rows_of(author: Size, periods: [Period]) -> List<Row> {
  periods.map(period => period.accounts[author].row)
}

test "a debt comes out of later earnings, from any edition" {
  periods = accounts_of(example_book(), [
    selling("H1", "3,,-300,-8997.00\n4,,200,7998.00\n4,Basics,10,49.90"),
    selling("H2", "4,,1000,39990.00"),
  ]).periods

  expect periods[0].accounts.map(account => account.row.paid) == [95.55, 0, 0, 271.40]
  expect periods[0].accounts.map(account => account.row.carried) == [0, -77.96, -156.45, 0]
  expect periods[1].accounts[bo].row == Row { brought: -77.96, earned: 487.38, paid: 409.42 }
  expect periods[1].accounts.map(account => account.row.paid) == [2483.46, 409.42, 143.47, 2727.74]
  expect periods[1].total == Row { brought: -234.41, earned: 5998.50, paid: 5764.09 }
}

test "a balance is carried until it reaches the least payment" {
  periods = accounts_of(small_book(), [
    PeriodEntry { ..selling("1", "1,B,1,499.90"), least_payment: 50.00 },
    PeriodEntry { ..selling("2", "1,B,1,0.10"), least_payment: 50.00 },
  ]).periods

  expect rows_of(bo, periods)
    == [Row { earned: 49.99, carried: 49.99 }, Row { brought: 49.99, earned: 0.01, paid: 50.00 }]
  expect periods.all(period => period.accounts[bo].is_open and not period.accounts[ann].is_open)
}

test "a reserve is held on each edition that earned, and released in the next period" {
  sold = selling("1", "1,B,1,2.00\n2,B,1,2.00\n1,A,-1,-3.00\n2,A,1,9.00")
  periods = accounts_of(small_book(), [
    PeriodEntry { ..sold, reserve: ratio(1, 3) },
    PeriodEntry { name: "2" },
  ]).periods
  expect rows_of(ann, periods)
    == [Row { earned: 0.60, held: 0.30, paid: 0.30 }, Row { released: 0.30, paid: 0.30 }]
  expect rows_of(bo, periods)
    == [Row { earned: 0.40, held: 0.12, paid: 0.28 }, Row { released: 0.12, paid: 0.12 }]
}

test "an edition's chapters are netted with it before anything is held" {
  sold = selling("1", "1,,1,40.00\n1,B,-1,-4.00")
  periods = accounts_of(small_book(), [PeriodEntry { ..sold, reserve: ratio(1, 2) }]).periods
  expect rows_of(bo, periods) == [Row { earned: 0.60, held: 0.30, paid: 0.30 }]
}

fn advancing(take entry: PeriodEntry, author: Name, edition: Name, amount: Money) -> PeriodEntry {
  entry.advances.push(Advance { author, edition, amount })
  entry
}

test "advances add up, and are earned back on their own edition alone" {
  periods = accounts_of(small_book(), [
    advancing(advancing(selling("1", "1,,40,400.00"), "Bo", "2", 60.00), "Bo", "2", 40.00),
    selling("2", "2,B,60,600.00"),
    selling("3", "2,B,-10,-100.00"),
    selling("4", "2,B,70,700.00"),
    selling("5", "2,B,-30,-300.00\n1,B,5,50.00"),
  ]).periods

  expect rows_of(bo, periods) == [
    Row { earned: 10.00, paid: 10.00, unearned: 100.00 },
    Row { earned: 60.00, recouped: 60.00, unearned: 40.00 },
    Row { earned: -10.00, recouped: -10.00, unearned: 50.00 },
    Row { earned: 70.00, recouped: 50.00, paid: 20.00 },
    Row { earned: -25.00, recouped: -10.00, carried: -15.00, unearned: 10.00 },
  ]
  expect rows_of(ann, periods)
    == [Row { earned: 30.00, paid: 30.00 }, Row {}, Row {}, Row {}, Row {}]
  expect periods.all(period => period.accounts[ann].is_open)
}

test "what's held isn't earned back until it's released" {
  first = PeriodEntry { ..selling("1", "1,B,1,100"), reserve: ratio(1, 5) }
  periods = accounts_of(small_book(), [
    advancing(first, "Bo", "1", 9.00),
    PeriodEntry { name: "2" },
  ]).periods
  expect rows_of(bo, periods) == [
    Row { earned: 10.00, held: 2.00, recouped: 8.00, unearned: 1.00 },
    Row { released: 2.00, recouped: 1.00, paid: 1.00 },
  ]
}

test "an advance opens an account, even a retired author's" {
  entry = advancing(PeriodEntry { name: "H1" }, "Bo", "4", 0.01)
  expect accounts_of(example_book(), [entry]).periods[0].accounts.map(account => account.is_open)
    == [false, true, false, false]
}

fn verdict_on_advance(author: Name, edition: Name, amount: Money) -> Text {
  second = advancing(advancing(selling("H2", "4,,1,5"), "Ann", "4", 1.00), author, edition, amount)
  entries = [selling("H1", "3,Tools,0,0"), second, selling("H3", "")]
  verdict(() => accounts_of(example_book(), entries)).trim_prefix(`period "H2", advance 2: `)
}

test "an advance has to be above zero, under a contract, and no later than the first sales" {
  expect verdict_on_advance("Di", "4", 0.01) == "accepted"
  expect verdict_on_advance("Di", "4", each(0, -0.01)) == "the amount has to be above zero"
  expect verdict_on_advance("Di", "2", 1.00) == `Di has no contract in edition "2"`
  expect verdict_on_advance("Ed", "4", 1.00) == `Ed has no contract in edition "4"`
  expect verdict_on_advance("Di", "9", 1.00) == `there's no edition "9"`
  expect verdict_on_advance("Di", "3", 1.00)
    == `it's too late, as edition "3" had sales in period "H1"`
}

test "an account opens with earnings on any product, even if they cancel out, and stays open" {
  periods = accounts_of(small_book(), [
    selling("1", "1,A,1,0.04\n1,B,1,5\n1,B,-1,-5"),
    selling("2", "1,,1,4\n1,B,-1,-1"),
    PeriodEntry { name: "3" },
  ]).periods

  expect periods.map(period => period.accounts[bo].is_open) == [false, true, true]
  expect rows_of(bo, periods) == [Row {}, Row {}, Row {}]
}

test "authors are paid out whatever the least payment, for that period alone" {
  sold = PeriodEntry { ..selling("Q1", "4,,10,400.00"), reserve: ratio(1, 5), least_payment: 50.00 }
  periods = accounts_of(example_book(), [
    sold,
    PeriodEntry { name: "Q2", least_payment: 50.00, pay_out: ["Cy", "Bo"] },
    PeriodEntry { ..sold, name: "Q3" },
  ]).periods

  expect periods[1].accounts.map(account => account.row) == [
    Row { brought: 19.88, released: 4.96, carried: 24.84 },
    Row { brought: 3.91, released: 0.97, paid: 4.88 },
    Row { brought: 2.40, released: 0.60, paid: 3.00 },
    Row { brought: 21.83, released: 5.45, carried: 27.28 },
  ]
  expect periods[1].total == Row { brought: 48.02, released: 11.98, paid: 7.88, carried: 52.12 }
  expect rows_of(cy, periods)[each(0, 2)] == Row { earned: 3.00, held: 0.60, carried: 2.40 }
}

test "being paid out doesn't open an account" {
  entry = PeriodEntry { ..selling("1", "4,Basics,10,40.00"), reserve: ratio(1, 5), pay_out: ["Bo"] }
  accounts = accounts_of(example_book(), [entry]).periods[0].accounts
  expect accounts[ann].row == Row { earned: 10.00, held: 2.00, paid: 8.00 }
  expect not accounts[bo].is_open
}

fn paying_bo_out(entry: PeriodEntry) -> PeriodEntry {
  PeriodEntry { ..entry, reserve: ratio(1, 2), least_payment: 50.00, pay_out: ["Bo"] }
}

test "an author who's paid out in debt has nothing held or paid, and still carries the debt" {
  periods = accounts_of(small_book(), [
    paying_bo_out(selling("1", "1,B,-1,-100.00\n2,B,1,40.00")),
    paying_bo_out(selling("2", "2,B,1,59.90")),
    paying_bo_out(selling("3", "2,B,1,0.20")),
  ]).periods

  expect rows_of(bo, periods) == [
    Row { earned: -6.00, carried: -6.00 },
    Row { brought: -6.00, earned: 5.99, carried: -0.01 },
    Row { brought: -0.01, earned: 0.02, paid: 0.01 },
  ]
}

test "an advance is earned back before an author is paid out, and the rest of it stands" {
  periods = accounts_of(small_book(), [
    paying_bo_out(advancing(selling("1", "1,B,1,20.00\n2,B,1,60.00"), "Bo", "2", 9.00)),
    selling("2", "2,B,1,40.00"),
  ]).periods

  expect rows_of(bo, periods) == [
    Row { earned: 8.00, recouped: 6.00, paid: 2.00, unearned: 3.00 },
    Row { earned: 4.00, recouped: 3.00, paid: 1.00 },
  ]
}

fn verdict_on_pay_out(pay_out: [Name]) -> Text {
  verdict(() => accounts_of(example_book(), [PeriodEntry { name: "H1", pay_out }]))
}

test "anyone in the book can be paid out, but only once in a period" {
  expect verdict_on_pay_out(["Di", "Bo", "Ann", "Cy"]) == "accepted"
  expect verdict_on_pay_out(["Bo", "Di", "Bo"]) == `period "H1": Bo is in "pay_out" twice`
  expect verdict_on_pay_out(["Bo", "bo"])
    == `period "H1": bo is in "pay_out", but isn't one of the book's authors`
}

fn verdict_on_second(entry: PeriodEntry) -> Text {
  verdict(() => accounts_of(small_book(), [PeriodEntry { name: "Jan-Jun" }, entry]))
}

test "a mistake is refused with its period" {
  expect verdict_on_second(PeriodEntry { name: each("Jan-Jun", "Jan\u{2013}Jun") })
    .ends_with(`Jun": an earlier period has this name`)
  expect verdict_on_second(PeriodEntry { name: "JAN-JUN" }) == "accepted"
  expect verdict_on_second(PeriodEntry { name: "H2", least_payment: -0.01 })
    == `period "H2": the least payment can't be negative`
  expect verdict_on_second(selling("H2", "9,,1,1.00")) == `period "H2": there's no edition "9"`
}

const most = "92233720368547758.07"

test "a total that's too large to hold is refused" {
  book = small_book("100%")
  debt = selling("1", "1,A,-1,-{most}")
  expect verdict(() => accounts_of(book, [debt, selling("2", "2,A,1,{most}")])) == "accepted"

  // The first is too much for Ann's row, and the second for the Total.
  more = selling("2", each("2,A,-1,-0.02", "2,B,-1,-0.02"))
  expect verdict(() => accounts_of(book, [debt, more]))
    == `period "2": a total is too large to hold`
}

test "advances that are too large to hold are refused" {
  first = advancing(PeriodEntry { name: "1" }, "Ann", "1", Money.units(Int.max_value()))
  second = advancing(PeriodEntry { name: "2" }, each("Ann", "Bo"), each("1", "2"), 0.01)
  expect verdict(() => accounts_of(small_book(), [first, second]))
    == `period "2": a total is too large to hold`
}

// A plain version of the rules, for one author and in cents. It keeps no running totals, and
// settles each edition's sales by themselves. A period is the last of the `entries` that it's
// given.
data Model { book: Book, author: Size }

fn Model.earned(self, entry: PeriodEntry, edition: Name) -> Int {
  sold = entry.sales.filter(sale => sale.edition == edition)
  sales.settle(@book, sold).payments[@author].units
}

fn Model.is_paid_out(self, entry: PeriodEntry) -> Bool {
  entry.pay_out.has(@book.authors()[@author].name())
}

fn Model.held(self, entries: [PeriodEntry], edition: Name) -> Int {
  entry = entries.last() else return 0
  if @is_paid_out(entry) { return 0 }
  entry.reserve.times(Fraction.whole(max(@earned(entry, edition), 0))).whole_part()
}

fn Model.advanced(self, entries: [PeriodEntry], edition: Name) -> Int {
  entries
    .flat_map(entry => entry.advances)
    .filter(
      advance => advance.edition == edition and advance.author == @book.authors()[@author].name()
    )
    .sum(advance => advance.amount.units)
}

fn Model.earned_back(self, entries: [PeriodEntry], edition: Name) -> Int {
  available = entries.sum(entry => @earned(entry, edition)) - @held(entries, edition)
  min(max(available, 0), @advanced(entries, edition))
}

fn Model.overall(self, figure: fn(Name) -> Int) -> Money {
  Money.units(@book.editions.sum(edition => figure(edition.name)))
}

fn Model.row(self, entries: [PeriodEntry], brought: Money) -> Row {
  (before, entry) = (entries[..entries.size - 1], entries[entries.size - 1])
  earned = @overall(edition => @earned(entry, edition))
  released = @overall(edition => @held(before, edition))
  held = @overall(edition => @held(entries, edition))
  back = @overall(edition => @earned_back(entries, edition))
  recouped = back - @overall(edition => @earned_back(before, edition))
  balance = brought + earned + released - held - recouped
  is_carried = balance < 0 or (balance < entry.least_payment and not @is_paid_out(entry))
  (paid, carried): (Money, Money) = if is_carried { (0, balance) } else { (balance, 0) }

  unearned = @overall(edition => @advanced(entries, edition)) - back
  Row { brought, earned, released, held, recouped, paid, carried, unearned }
}

test "every row agrees with the plain version" (seed: u64) {
  set_time_limit(120s)
  var rng = random.new(seed), book = Book("Stet")
  histories.revise(edit rng, edit book, 3)
  entries = histories.periods(edit rng, book, 5)
  periods = accounts_of(book, entries).periods
  for author in 0..book.authors().size {
    var brought: Money = 0
    for at, row in rows_of(author, periods) {
      expect row == Model { book, author }.row(entries[..at + 1], brought)
      brought = row.carried
    }
  }
}

test "an author's advances change nobody else's account, and cost them nothing on other editions" (
  seed: u64,
) {
  set_time_limit(120s)
  var rng = random.new(seed), book = Book("Stet")
  histories.revise(edit rng, edit book, 3)
  var entries = histories.periods(edit rng, book, 5)
  periods = accounts_of(book, entries).periods
  author = rng.below(book.authors().size)
  edition = rng.below(book.editions.size)
  for edit entry in entries {
    entry.advances.retain(
      advance => advance.author != book.authors()[author].name()
        or advance.edition != book.editions[edition].name
    )
  }

  for at, without in accounts_of(book, entries).periods {
    for other, account in periods[at].accounts {
      if other != author { expect account == without.accounts[other] }
    }

    // The advances only take from what their edition brings in.
    (account, free) = (periods[at].accounts[author], without.accounts[author])
    own = account.editions[edition]
    released: Money = periods.get(at - 1)?.accounts[author].editions[edition].held else 0
    expect account.row.recouped - free.row.recouped <= max(own.earned + released - own.held, 0)
  }
}

test "paying an author out leaves them owed nothing, and changes nobody else's account" (
  seed: u64,
) {
  set_time_limit(120s)
  var rng = random.new(seed), book = Book("Stet")
  histories.revise(edit rng, edit book, 3)
  var entries = histories.periods(edit rng, book, 5)
  without = accounts_of(book, entries).periods
  (author, chosen) = (rng.below(book.authors().size), rng.below(entries.size))
  entries[chosen].pay_out.push_unique(book.authors()[author].name())
  periods = accounts_of(book, entries).periods

  row = periods[chosen].accounts[author].row
  expect row.held == 0 and row.carried <= 0 and row.paid >= 0
  for at, period in periods {
    for other, account in period.accounts {
      expect account.is_open == without[at].accounts[other].is_open
      if other != author { expect account == without[at].accounts[other] }
    }
  }
}
