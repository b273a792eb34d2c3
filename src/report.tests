import json
import random { Rng }
import ./accounts { Advance, PeriodEntry }
import ./contracts { Contract }
import ./entries { BookEntry, ChapterEntry, EditionEntry, SourceEntry }
import ./helpers {
  accounts_of, example_book, example_json, fractions, ratio, settled, shares_in, verdict,
}
import ./histories
import ./names { Name }
import ./problems { Problem, Refusal }
import ./sales { Sale }

// Bo, Cy and Di have retired by the second edition. Bo keeps nothing, Cy has a floor but no pages
// left, and Di keeps half. Ed has a contract, but has never written anything.
const departures = """
  \{"title": "Stet", "editions": [
    \{"name": "1", "royalty": "10%",
     "contracts": [
       \{"author": "Ann"},
       \{"author": "Bo", "step_down": ["0"]},
       \{"author": "Cy", "floor": "5%"},
       \{"author": "Di", "step_down": ["1/2"]}],
     "chapters": [
       \{"title": "Basics", "added": 50, "writers": \{"Ann": 1}},
       \{"title": "Types", "added": 50, "writers": \{"Bo": 3, "Di": 2}},
       \{"title": "Applets", "added": 25, "writers": \{"Cy": 1}}]},
    \{"name": "2", "royalty": "12.5%", "chapter_royalty": "40%",
     "contracts": [\{"author": "Ed"}],
     "joining": ["Ed"],
     "retiring": ["Bo", "Cy", "Di"],
     "chapters": [
       \{"title": "Basics", "from": [\{"chapter": "Basics"}]},
       \{"title": "Records", "from": [\{"chapter": "Types", "pages": 10}]},
       \{"title": "Variants", "from": [\{"chapter": "Types", "pages": 40}]}]}]}
  """

fn statement_for(name: Str, rows: Str) -> Text {
  book = Book.from_json(departures)
  statements(book, settled(book, rows))[contracts.find_author(book.authors(), name)]
}

test "each product shows its own rate and payment, and the top shows their total" {
  expect statement_for("Di", "2,Records,10,50\n2,,2000,80000\n1,,30,1000") == """
    Stet: statement for Di
    Payment: 1,020.00

      edition 1 (copies: 30)
        Royalty, 10% of 1,000.00    100.00
        Contribution (pages: 20)  16.0000%
        Share                     16.0000%
        Payment                      16.00
        Surviving pages: 20 of the 20 that you wrote for edition 1, "Types"

      edition 2 (copies: 2,000)
        Royalty, 12.5% of 80,000.00  10,000.00
        Contribution (pages: 20)      20.0000%
        Step-down to 50% of that     -10.0000%
        Share                         10.0000%
        Payment                       1,000.00
        Surviving pages: 20 of the 20 that you wrote for edition 1, "Types"
          then edition 2, "Records", "Variants"

      edition 2, chapter "Records" (copies: 10)
        Royalty, 40% of 50.00         20.00
        Contribution (pages: 4)    40.0000%
        Step-down to 50% of that  -20.0000%
        Share                      20.0000%
        Payment                        4.00
        Surviving pages: 4 of the 20 that you wrote for edition 1, "Types"
          then edition 2, "Records"

    """
}

test "returns are shown with a minus sign, on a statement and in the summary" {
  returns = "1,,-1200,-50000\n2,Basics,-1,-0.05"
  expect statement_for("Ann", returns) == """
    Stet: statement for Ann
    Payment: -2,000.02

      edition 1 (copies: -1,200)
        Royalty, 10% of -50,000.00  -5,000.00
        Contribution (pages: 50)     40.0000%
        Share                        40.0000%
        Payment                     -2,000.00
        Surviving pages: 50 of the 50 that you wrote for edition 1, "Basics"

      edition 2, chapter "Basics" (copies: -1)
        Royalty, 40% of -0.05         -0.02
        Contribution (pages: 50)  100.0000%
        Share                     100.0000%
        Payment                       -0.02
        Surviving pages: 50 of the 50 that you wrote for edition 1, "Basics"
          then edition 2, "Basics"

    """

  book = Book.from_json(departures)
  expect summary(book, settled(book, returns)) == """
    Stet: royalties

    Product                      Copies    Receipts    Royalty
    edition 1                    -1,200  -50,000.00  -5,000.00
    edition 2, chapter "Basics"      -1       -0.05      -0.02
    Total                                            -5,000.02

    Author    Payment
    Ann     -2,000.02
    Bo      -1,200.00
    Cy      -1,000.00
    Di        -800.00
    Ed           0.00

    """
}

test "a product is shown to an author who has only a floor in it" {
  expect statement_for("Cy", "2,,20,800\n2,Records,10,50") == """
    Stet: statement for Cy
    Payment: 5.00

      edition 2 (copies: 20)
        Royalty, 12.5% of 800.00         100.00
        Contribution (pages: 0)         0.0000%
        Adjustment to the floor of 5%  +5.0000%
        Share                           5.0000%
        Payment                            5.00

    """
}

test "a product is shown to an author who has only what was redistributed" {
  expect statement_for("Ann", "2,Records,10,50") == """
    Stet: statement for Ann
    Payment: 16.00

      edition 2, chapter "Records" (copies: 10)
        Royalty, 40% of 50.00        20.00
        Contribution (pages: 0)    0.0000%
        Redistribution           +80.0000%
        Share                     80.0000%
        Payment                      16.00

    """
}

test "a product is shown to an author who has pages in it, but no share" {
  expect statement_for("Bo", "2,,20,800\n2,Basics,1,5") == """
    Stet: statement for Bo
    Payment: 0.00

      edition 2 (copies: 20)
        Royalty, 12.5% of 800.00     100.00
        Contribution (pages: 30)   30.0000%
        Step-down to 0% of that   -30.0000%
        Share                       0.0000%
        Payment                        0.00
        Surviving pages: 30 of the 30 that you wrote for edition 1, "Types"
          then edition 2, "Records", "Variants"

    """
}

test "an author with neither pages nor a share is shown no product" {
  expect statement_for("Ed", "1,,30,1000\n2,,20,800\n2,Records,10,50")
    == "Stet: statement for Ed\nPayment: 0.00\n"
}

test "a settlement can be printed after another author has joined" {
  var book = Book.from_json(departures)
  settlement = settled(book, "2,,20,800")
  book.add_edition(EditionEntry {
    name: "3",
    royalty: ratio(1, 10),
    contracts: [Contract { author: "Flo" }],
    joining: ["Flo"],
    chapters: [ChapterEntry { title: "Basics", from: [SourceEntry { chapter: "Basics" }] }],
  })

  expect all_statements(book, settlement).ends_with("Stet: statement for Flo\nPayment: 0.00\n")
}

// Settles with the example book. Prints with its first editions, in which Cy has this floor.
fn printed_with(floor: Str, editions: Size, has_summary: Bool) -> List<Text> {
  settlement = settled(example_book(), "4,,50,2000.00")
  entry = json.decode<BookEntry>(example_json.replace(`"5%"`, quoted(floor)))
  book = book_of(entry.title, entry.editions[..editions])
  if has_summary { [all_statements(book, settlement)] } else { statements(book, settlement) }
}

fn book_of(title: Name, editions: [EditionEntry]) -> Book {
  var book = Book(title)
  for edition in editions { book.add_edition(edition) }
  book
}

test "a settlement can't be printed with a corrected book, or one that lacks an edition" {
  has_summary = each(false, true)
  expect printed_with("5%", 4, has_summary) succeeds
  expect printed_with("20%", 4, has_summary) fails Problem.different_book
  expect printed_with("5%", 3, has_summary) fails Problem.different_book
}

test "writing a floor another way doesn't make a different book" {
  shown = printed_with(each("1/20", "0.05"), 4, has_summary: false)
  expect figures<Money>(shown.join("\n"), "Payment:") == [124.20, 24.38, 15.00, 136.42]
}

test "a settlement can be printed with its book loaded again, even after Ed has joined" {
  settlement = settled(example_book(), "4,,50,2000.00")
  var again = example_book()
  shown = statements(again, settlement)
  expect figures<Percentage>(shown[2], "Share") == [5]
  expect figures<Money>(shown[2], "Payment") == [15.00, 15.00]

  again.add_edition(EditionEntry {
    name: "5",
    royalty: ratio(1, 10),
    contracts: [Contract { author: "Ed" }],
    chapters: [ChapterEntry { title: "New", added: 9, writers: Map.of_pairs([("Ed", 1)]) }],
  })

  expect statements(again, settlement)
    == shown + ["Practical Parsing: statement for Ed\nPayment: 0.00\n"]
}

test "a chapter's share that happens to equal the floor isn't put down to the floor" {
  book = Book.from_json(departures.replace(`"author": "Ann"`, `"author": "Ann", "floor": "80%"`))
  shown = statements(book, settled(book, "2,Records,10,50"))[0]
  expect shown == statement_for("Ann", "2,Records,10,50")
}

// Returns the row between Ann's contribution of 50% and her share, which is 90% less Cy's floor.
fn step_for_ann(own_floor: Str, floor_of_cy: Str) -> Text {
  edited = departures
    .replace(`"5%"`, quoted(floor_of_cy))
    .replace(`"author": "Ann"`, `"author": "Ann", "floor": ` + quoted(own_floor))
  book = Book.from_json(edited)
  statements(book, settled(book, "2,,20,800"))[0].lines()[6].words().list().join(" ")
}

test "an active author's share is put down to a floor only if they're held at one" {
  expect step_for_ann("10%", "5%") == "Redistribution +35.0000%"
  expect step_for_ann("0", "90%") == "Redistribution -50.0000%"
  expect step_for_ann("30%", "60%") == "Redistribution, limited by your floor of 30% -20.0000%"
  expect step_for_ann("60%", "30%") == "Adjustment to the floor of 60% +10.0000%"
}

test "a loss is always put down to redistribution, whatever the floors are" {
  (own_floor, floor_of_cy) = (each(0..=9), each(0..=9))
  if own_floor + floor_of_cy > 9 { return }  // Di is owed the last tenth.

  step = step_for_ann("{own_floor}/10", "{floor_of_cy}/10")
  expect step.contains(" -") == (floor_of_cy > 4)
  if step.contains(" -") { expect step.starts_with("Redistribution") }
}

test "an edition's table lists what was cut, and a chapter's doesn't" {
  book = Book.from_json(departures)
  expect shares_table(book, products.find(book, "2", none)) == """
    Stet, edition 2 (pages: 100)
    Author  Status               Pages  Contribution     Share  Exactly
    Ann     active                  50      50.0000%  85.0000%  17/20
    Bo      retired, keeps 0%       30      30.0000%   0.0000%  0
    Cy      retired, keeps 100%      0       0.0000%   5.0000%  1/20
    Di      retired, keeps 50%      20      20.0000%  10.0000%  1/10
    Ed      active                   0       0.0000%   0.0000%  0
    Cut: 25 pages of Applets

    """
  expect not shares_table(book, products.find(book, "2", "Basics")).contains("Cut")
}

// Returns a line for each chapter of the book's latest edition that the entry doesn't wholly take.
fn cuts_by(entry: EditionEntry, book: Book) -> List<Text> {
  latest = book.editions.last() else return []
  var left = Map.of(book.chapters[latest.first..], chapter => (chapter.title, Int(chapter.pages)))
  for source in entry.chapters.flat_map(chapter => chapter.from) {
    if source.edition is none {
      left[source.chapter] -= source.pages else panic("it's generated")
    }
  }

  left.retain((_, count) => count > 0)
  left.map((title, count) => "Cut: {count.with_noun("page", "pages")} of {title}")
}

test "every cut is listed, even if its pages come back later" (seed: u64) {
  set_time_limit(120s)
  var rng = random.new(seed), book = Book("Stet"), expected = List<List<Text>>()
  for _ in 0..5 {
    before = book
    entry = histories.try_revision(edit rng, edit book) else continue
    expected.push(cuts_by(entry, before))
  }

  for edition, cuts in expected {
    shown = shares_table(book, Product { edition })
    expect shown.lines().filter(row => row.starts_with("Cut")).join("\n") == cuts.join("\n")
  }
}

type Percentage = Decimal(4)

// Reads the figure at the end of each row that starts with the label.
fn figures<D: Decimal>(text: Str, label: Str) -> List<D> {
  text.lines().filter(row => row.trim().starts_with(label)).map(row => {
    figure = row.words().last() else panic("the row has a label")
    D.read(figure.trim_prefix("+").trim_suffix("%").replace(",", "")) else panic("it's a number")
  })
}

fn generated_sales(edit rng: Rng, book: Book) -> List<Sale> {
  book.chapters.map(chapter => {
    cents = rng.below(3_000_000) - 1_000_000
    Sale {
      edition: book.editions[chapter.edition].name,
      chapter: if rng.below(2) == 0 { none } else { chapter.title },
      copies: rng.below(3) * cents.sign(),
      receipts: Money.units(cents),
    }
  })
}

fn expect_entry(entry: Str, line: Line, stake: Stake, payment: Money) {
  expect figures<Money>(entry, "Royalty") == [line.royalty]
  expect figures<Money>(entry, "Payment") == [payment]
  expect entry.count("Surviving pages") == stake.ancestry.size

  // Every chapter that the pages passed through is named, between two quotes.
  stops = entry.lines().filter(row => row.trim().starts_with("then"))
  expect stops.sum(row => row.count(`"`)) == 2 * stake.ancestry.sum(origin => origin.route.size)

  // The steps lead to the share. Each of them, and the share, is rounded by up to half a unit.
  steps = ["Contribution", "Step-down", "Adjustment", "Redistribution"].flat_map(
    label => figures<Percentage>(entry, label)
  )
  share = figures<Percentage>(entry, "Share")[0]
  expect 2 * (steps.sum(step => step.units) - share.units).abs() <= steps.size + 1

  // A floor never costs its holder anything, and a step-down never adds.
  expect figures<Percentage>(entry, "Adjustment").all(step => step >= 0)
  expect figures<Percentage>(entry, "Step-down").all(step => step <= 0)

  // That share of the royalty is the payment, but for a cent and the share's own rounding.
  error = payment.units * 1_000_000 - line.royalty.units * share.units
  expect 2 * error.abs() < 2_000_000 + line.royalty.units.abs()
}

test "an author can check the sums on any statement" (seed: u64) {
  set_time_limit(120s)
  var rng = random.new(seed), book = Book("Stet")
  histories.revise(edit rng, edit book, 4)
  settlement = sales.settle(book, generated_sales(edit rng, book))
  stakes = settlement.lines.map(line => products.stakes(book, line.product))
  for author, statement in statements(book, settlement) {
    expect figures<Money>(statement, "Payment:") == [figures<Money>(statement, "Payment ").sum()]

    for at, line in settlement.lines {
      heading = "  {product_name(book, line.product)} ("
      entries = statement.split_text("\n\n").filter(entry => entry.starts_with(heading))
      if stakes[at].get(author) is some(stake)
          and (stake.ancestry.size > 0 or not stake.share.is_zero()) {
        expect entries.size == 1
        expect_entry(entries[0], line, stake, line.payments[author])
      } else {
        expect entries.is_empty()
      }
    }
  }
}

test "later editions never change the statements of sales that were settled" (seed: u64) {
  set_time_limit(120s)
  var rng = random.new(seed), book = Book("Stet")
  var issued = List<(List<Sale>, Settlement, List<Text>)>()
  for _ in 0..3 {
    if histories.try_revision(edit rng, edit book) is none { continue }
    sold = generated_sales(edit rng, book)
    settlement = sales.settle(book, sold)
    issued.push((sold, settlement, statements(book, settlement)))
  }

  for (sold, settlement, printed) in issued {
    expect statements(book, settlement).first_items(printed.size) == printed
    expect all_statements(book, settlement) == all_statements(book, sales.settle(book, sold))
  }
}

type Correction = name | royalty | chapter_royalty | contract | chapter_title | pages

// Each new value is one that `histories` never draws.
fn correct(edit entry: EditionEntry, correction: Correction) {
  match correction {
    :name => entry.name = "Corrected"
    :royalty => entry.royalty = ratio(1, 97)
    :chapter_royalty => entry.chapter_royalty = ratio(1, 97)
    :contract => {
      entry.contracts.retain(contract => contract.author != "Ann")
      entry.contracts.insert(0, Contract { author: "Ann", floor: ratio(1, 97), step_down: [] })
    }
    :chapter_title => entry.chapters[0].title = "Corrected"
    :pages => entry.chapters[0].added = 97
  }
}

test "a settlement is printed with its own book and later editions, and no other book" (seed: u64) {
  set_time_limit(120s)
  var rng = random.new(seed), book = Book("Stet"), entries = List<EditionEntry>()
  while entries.size < 3 {
    entry = histories.try_revision(edit rng, edit book) else continue
    entries.push(entry)
  }

  count = 1 + rng.below(3)
  own = book_of("Stet", entries[..count])
  settlement = sales.settle(own, generated_sales(edit rng, own).filter(_ => rng.below(2) == 0))
  expect statements(book, settlement) succeeds
  expect statements(
    book_of("Stet", entries[..rng.below(count)]),
    settlement,
  ) fails Problem.different_book
  expect statements(book_of("Other", entries), settlement) fails Problem.different_book

  // Later editions may not fit the corrected one, and then there's no book to try.
  correct(edit entries[rng.below(count)], Correction.all[rng.below(Correction.all.size)])
  corrected = book_of("Stet", entries) catch _ { return }
  expect statements(corrected, settlement) fails Problem.different_book
}

fn three_periods() -> Accounts {
  accounts_of(Book.from_json(departures), [
    PeriodEntry { name: "Quiet" },
    PeriodEntry {
      name: "Signing",
      advances: [Advance { author: "Di", edition: "2", amount: 1500.00 }],
    },
    PeriodEntry {
      name: "Launch",
      sales: [
        Sale { edition: "2", chapter: "Records", copies: 10, receipts: 50.00 },
        Sale { edition: "1", chapter: "Types", copies: -1, receipts: -10.00 },
      ],
      reserve: ratio(1, 4),
    },
  ])
}

test "each period has a table, which lists authors from their first advance or earnings" {
  expect accounts_tables(three_periods()) == """
    Stet: accounts for Quiet
    Author  Brought  Earned  Released  Held  Recouped  Paid  Carried  Unearned
    Total      0.00    0.00      0.00  0.00      0.00  0.00     0.00      0.00

    Stet: accounts for Signing
    Author  Brought  Earned  Released  Held  Recouped  Paid  Carried  Unearned
    Di         0.00    0.00      0.00  0.00      0.00  0.00     0.00  1,500.00
    Total      0.00    0.00      0.00  0.00      0.00  0.00     0.00  1,500.00

    Stet: accounts for Launch
    Author  Brought  Earned  Released  Held  Recouped   Paid  Carried  Unearned
    Ann        0.00   16.00      0.00  4.00      0.00  12.00     0.00      0.00
    Bo         0.00   -0.60      0.00  0.00      0.00   0.00    -0.60      0.00
    Di         0.00    3.60      0.00  1.00      3.00   0.00    -0.40  1,497.00
    Total      0.00   19.00      0.00  5.00      3.00  12.00    -1.00  1,497.00

    """
  expect accounts_tables(three_periods())
    == [0, 1, 2].map(at => accounts_tables(three_periods(), at)).join("\n")
}

test "an author's own accounts have their row, their editions and their statement's entries" {
  expect author_accounts(three_periods(), 3) == """
    Stet: accounts for Quiet
    Author  Brought  Earned  Released  Held  Recouped  Paid  Carried  Unearned
    Di         0.00    0.00      0.00  0.00      0.00  0.00     0.00      0.00

    Stet: accounts for Signing
    Author  Brought  Earned  Released  Held  Recouped  Paid  Carried  Unearned
    Di         0.00    0.00      0.00  0.00      0.00  0.00     0.00  1,500.00

      On         Earned  Held  Advanced  Unearned
      edition 2    0.00  0.00  1,500.00  1,500.00

    Stet: accounts for Launch
    Author  Brought  Earned  Released  Held  Recouped  Paid  Carried  Unearned
    Di         0.00    3.60      0.00  1.00      3.00  0.00    -0.40  1,497.00

      On         Earned  Held  Advanced  Unearned
      edition 1   -0.40  0.00      0.00      0.00
      edition 2    4.00  1.00  1,500.00  1,497.00

      edition 1, chapter "Types" (copies: -1)
        Royalty, 10% of -10.00       -1.00
        Contribution (pages: 20)  40.0000%
        Share                     40.0000%
        Earned                       -0.40
        Surviving pages: 20 of the 20 that you wrote for edition 1, "Types"

      edition 2, chapter "Records" (copies: 10)
        Royalty, 40% of 50.00         20.00
        Contribution (pages: 4)    40.0000%
        Step-down to 50% of that  -20.0000%
        Share                      20.0000%
        Earned                         4.00
        Surviving pages: 4 of the 20 that you wrote for edition 1, "Types"
          then edition 2, "Records"

    """
}

test "an author's accounts have the entries of each period's statement, and name nobody else" (
  seed: u64,
) {
  set_time_limit(120s)
  var rng = random.new(seed), book = Book("Stet")
  histories.revise(edit rng, edit book, 3)
  entries = histories.periods(edit rng, book, 4)
  author = rng.below(book.authors().size)
  shown = author_accounts(accounts_of(book, entries), author)
  for other, person in book.authors() { expect shown.contains(person.name()) == (other == author) }

  periods = shown.split_text("\nStet: accounts for ").list()
  expect periods.size == entries.size
  for at, entry in entries {
    statement = statements(book, sales.settle(book, entry.sales))[author]
    expect entries_in(periods[at]) == entries_in(statement.replace("Payment  ", "Earned   "))
  }
}

fn entries_in(text: Str) -> List<Text> {
  text.split_text("\n\n").filter(part => part.starts_with("  edition")).map(part => part.trim())
}

test "later periods and editions never change a period's accounts" (seed: u64) {
  set_time_limit(120s)
  var rng = random.new(seed), book = Book("Stet")
  histories.revise(edit rng, edit book, 1)
  var entries = histories.periods(edit rng, book, 4)
  early = accounts_of(book, entries[..1 + rng.below(4)])

  histories.revise(edit rng, edit book, 2)
  entries.push(PeriodEntry { name: "Later", sales: generated_sales(edit rng, book) })
  late = accounts_of(book, entries)
  for at in 0..early.periods.size {
    expect accounts_tables(late, at) == accounts_tables(early, at)
    for author in 0..early.book.authors().size {
      expect author_accounts(late, author, at) == author_accounts(early, author, at)
    }
  }
}
