// Turns sales into payments.
import big
import csv
import ./book { Book, Snapshot }
import ./money { Money }
import ./names { Name }
import ./problems { Problem }
import ./products { KnownShares, Product }

// A return has negative copies and receipts.
pub data Sale {
  edition: Name,
  chapter: Name? = none,  // none for the whole book
  copies: Int,
  receipts: Money,  // for all of the copies
}

pub Sale is csv.Csv

internal fn Sale.has_opposite_signs(self) -> Bool { @copies.sign() * @receipts.units.sign() < 0 }

// All the sales of one product.
pub type Line {
  pub readonly product: Product,
  pub readonly copies: Int,
  pub readonly receipts: Money,
  pub readonly royalty: Money,
  pub readonly payments: List<Money>,  // one for each author of the product's edition
}
  claim @payments.sum(payment => payment.units) == @royalty.units

// An author who joined in a later edition has no part in it.
pub fn Line.payment_to(self, author: Size) -> Money { @payments.get(author) else 0 }

pub type Settlement {
  pub readonly lines: List<Line>,  // in the book's order, with an edition before its chapters
  pub readonly royalty: Money,
  pub readonly payments: List<Money>,  // one for each author that the book had then
  internal readonly book: Frozen<Snapshot>,
}
  // The payments equal the royalty to the cent.
  claim @royalty.units == @lines.sum(line => line.royalty.units)
  claim @payments.sum(payment => payment.units) == @royalty.units
  // An author's total is the sum of that author's own payments.
  claim every line in @lines { line.payments.size <= @payments.size }
  claim every author, total in @payments { total.units == paid_to(author, @lines) }
  // It was paid by the shares of its own book, which later editions don't alter.
  claim any own: Book {
    identical(own.snapshot.value, @book.value) and every later: Book {
      if later.continues(own) { have_own_shares(@lines, later) }
    }
  }

pub Settlement is Equal  // so that a user can compare settlements

// An author who has joined the book since the settlement has no part in it.
pub fn Settlement.payment_to(self, author: Size) -> Money { @payments.get(author) else 0 }

pub spec fn paid_to(author: Int, lines: [Line]) -> Int {
  lines.sum(line => cents_at(line.payments, author))
}

// An author who joined in a later edition has no payment in an older one's list.
pub spec fn cents_at(payments: [Money], author: Int) -> Int {
  if 0 <= author < payments.size { payments[author].units } else { 0 }
}

// Says that the royalty is the receipts at the product's own rate, to the nearest cent.
pub spec fn Line.has_own_rate(self, book: Book) -> Bool {
  edition = book.editions.get(@product.edition) else return false
  rate = if @product.chapter is none { edition.royalty } else { edition.chapter_royalty }
  big.is_rounded_quotient(
    @royalty.units,
    @receipts.units * rate.numerator.value(),
    rate.denominator.value(),
    :half_up,
  )
}

// Says that each payment is less than a cent from that author's share of the product's royalty.
pub spec fn Line.has_own_shares(self, book: Book) -> Bool {
  if not (products.shares_of(book, @product) returns _) { return false }
  shares = products.shares_of(book, @product)
  @payments.size == shares.parts.size and every at, payment in @payments {
    money.is_within_a_cent(payment.units, @royalty.units, shares.parts[at], shares.whole)
  }
}

pub spec fn have_own_shares(lines: [Line], book: Book) -> Bool {
  every line in lines { line.has_own_shares(book) }
}

pub spec fn Sale.is_of(self, book: Book, product: Product) -> Bool {
  product.is_named(book, @edition, @chapter)
}

pub spec fn copies_of(book: Book, product: Product, sales: [Sale]) -> Int {
  sales.sum(sale => if sale.is_of(book, product) { sale.copies } else { 0 })
}

pub spec fn receipts_of(book: Book, product: Product, sales: [Sale]) -> Int {
  sales.sum(sale => if sale.is_of(book, product) { sale.receipts.units } else { 0 })
}

type Tally { copies: Int = 0, receipts: Money = 0 }

spec fn Tally.adds_up(self, book: Book, product: Product, sales: [Sale]) -> Bool {
  @copies == copies_of(book, product, sales)
    and @receipts.units == receipts_of(book, product, sales)
}

spec fn Line.is_for(self, product: Product, tally: Tally) -> Bool {
  @product == product and @copies == tally.copies and @receipts == tally.receipts
}

pub spec fn Settlement.is_of(self, book: Book, sales: [Sale]) -> Bool {
  // Nobody is paid for a return, or charged for a sale.
  have_one_sign = every sale in sales { sale.copies * sale.receipts.units >= 0 }

  // Each product that was sold has exactly one line.
  have_lines = every sale in sales {
    any line in @lines { sale.is_of(book, line.product) }
  }

  are_distinct = every at, line in @lines {
    every other in 0..at { @lines[other].product != line.product }
  }

  // A line is paid by its own product's sales, rate and shares.
  have_one_sign and have_lines and are_distinct and every line in @lines {
    line.copies == copies_of(book, line.product, sales)
      and line.receipts.units == receipts_of(book, line.product, sales)
      and line.has_own_rate(book)
      and line.has_own_shares(book)
  }
}

// Fails with a Problem if a sale has opposite signs or isn't of this book, or if a total is too
// large to hold.
pub fn settle(book: Book, sales: [Sale]) -> Settlement {
  claim if succeeds { result.is_of(book, sales) }

  var known = KnownShares()
  settle_with(book, sales, edit known)
}

// The same, for a caller who settles the same products again and again.
pub fn settle_with(book: Book, sales: [Sale], edit known: KnownShares) -> Settlement {
  proved require products.are_shares_of(book, known)
  claim products.are_shares_of(book, known)
  claim if succeeds { result.is_of(book, sales) }

  if sales.find_where(sale => sale.has_opposite_signs()) is some(at) {
    fail Problem.opposite_signs(at)
  }

  var lines = List<Line>(), royalty: Money = 0
  var payments = List<Money>.filled(book.authors().size, 0)
  tallies = tally_by_product(book, sales)
  for done, (product, tally) in tallies {
    invariant lines.size == done and products.are_shares_of(book, known)

    // Each line stands for the tally at its own position, which ties it to the sales.
    invariant every at, line in lines { line.is_for(tallies[at].0, tallies[at].1) }

    line = settle_product(book, product, tally, edit known)
    royalty = add(royalty, line.royalty)
    add_each(edit payments, line.payments)
    lines.push(line)
  }

  prove every at in 0..lines.size, later: Book {
    if later.continues(book) { lines[at].has_own_shares(later) }
  } by {
    products.older_shares_stay(book, later, lines[at].product)
  }

  Settlement { lines, royalty, payments, book: book.snapshot }
}

// Sales are added up before anything is rounded, so it doesn't matter how they're split into rows.
fn tally_by_product(book: Book, sales: [Sale]) -> List<(Product, Tally)> {
  claim if succeeds {
    every sale in sales {
      any pair in result { sale.is_of(book, pair.0) }
    }
  }

  claim if succeeds {
    every at, pair in result {
      every other in 0..at { result[other].0 != pair.0 }
    }
  }

  claim if succeeds {
    every pair in result { pair.1.adds_up(book, pair.0, sales) }
  }

  var tallies = Map<Product, Tally>()
  for done, sale in sales {
    invariant every product, tally in tallies { tally.adds_up(book, product, sales[..done]) }
    invariant every product: Product {
      tallies.has(product)
        or (copies_of(book, product, sales[..done]) == 0
          and receipts_of(book, product, sales[..done]) == 0)
    }

    invariant every at in 0..done {
      any product, _ in tallies { sales[at].is_of(book, product) }
    }

    edit tally = tallies.get_or_insert(products.find(book, sale.edition, sale.chapter), Tally {})
    tally.copies = tally.copies.checked_add(sale.copies) else fail Problem.sales_too_large
    tally.receipts = add(tally.receipts, sale.receipts)
  }

  tallies
    .map((product, tally) => (product, tally))
    .sorted_by(((product, _)) => (product.edition, product.chapter else -1))
}

fn settle_product(book: Book, product: Product, tally: Tally, edit known: KnownShares) -> Line {
  proved require products.are_shares_of(book, known)
  claim products.are_shares_of(book, known)
  claim result.is_for(product, tally) and result.has_own_rate(book) and result.has_own_shares(book)

  royalty = money.royalty(tally.receipts, products.royalty_rate(book, product))
  shares = known.get_or_insert_by(product, () => products.shares_of(book, product))
  payments = money.pay(royalty, shares)
  Line { product, copies: tally.copies, receipts: tally.receipts, royalty, payments }
}

fn add(a: Money, b: Money) -> Money { a.checked_add(b) else fail Problem.sales_too_large }

fn add_each(edit totals: List<Money>, amounts: [Money]) {
  claim if succeeds {
    totals.sum(total => total.units)
      == (old totals).sum(total => total.units) + amounts.sum(amount => amount.units)
  }

  claim totals.size == (old totals).size
  claim if succeeds {
    amounts.size <= totals.size and every at, total in totals {
      total.units == (old totals)[at].units + cents_at(amounts, at)
    }
  }

  for at, amount in amounts { totals[at] = add(totals[at], amount) }
}
