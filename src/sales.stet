// Turns sales into payments.
import csv
import ./book { Book }
import ./money { Money }
import ./names { Name }
import ./problems { Problem }
import ./products { Product }

// A return has negative copies and receipts.
pub data Sale {
  edition: Name,
  chapter: Name? = none,  // none for the whole book
  copies: Int,
  receipts: Money,  // for all of the copies
}

pub Sale is csv.Csv

pub fn from_csv(text: Str) -> List<Sale> {
  csv.decode<Sale>(text, ',', csv.RecordOptions { trim_cells: true })
}

// All the sales of one product.
pub type Line {
  pub readonly product: Product,
  pub readonly copies: Int,
  pub readonly receipts: Money,
  pub readonly royalty: Money,
  pub readonly payments: List<Money>,  // one for each author of the product's edition
}
  claim @payments.sum(payment => payment.units) == @royalty.units

pub type Settlement {
  pub readonly lines: List<Line>,  // in the book's order, with an edition before its chapters
  pub readonly royalty: Money,
  pub readonly payments: List<Money>,  // one for each author of the book
}
  // The payments equal the royalty to the cent.
  claim @royalty.units == @lines.sum(line => line.royalty.units)
  claim @payments.sum(payment => payment.units) == @royalty.units

type Tally { copies: Int = 0, receipts: Money = 0 }

// Fails with a Problem if a sale isn't of this book, or a total is too large to hold.
pub fn settle(book: Book, sales: [Sale]) -> Settlement {
  var lines = List<Line>(), royalty: Money = 0
  var payments = List<Money>.filled(book.authors().size, 0)
  for (product, tally) in tally_by_product(book, sales) {
    line = settle_product(book, product, tally)
    royalty = add(royalty, line.royalty)
    add_each(edit payments, line.payments)
    lines.push(line)
  }

  Settlement { lines, royalty, payments }
}

// Sales are added up before anything is rounded, so it doesn't matter how they're split into rows.
fn tally_by_product(book: Book, sales: [Sale]) -> List<(Product, Tally)> {
  var tallies = Map<Product, Tally>()
  for sale in sales {
    edit tally = tallies.get_or_insert(products.find(book, sale.edition, sale.chapter), Tally {})
    tally.copies = tally.copies.checked_add(sale.copies) else fail Problem.sales_too_large
    tally.receipts = add(tally.receipts, sale.receipts)
  }

  tallies
    .map((product, tally) => (product, tally))
    .sorted_by(((product, _)) => (product.edition, product.chapter else -1))
}

fn settle_product(book: Book, product: Product, tally: Tally) -> Line {
  royalty = money.royalty(tally.receipts, products.royalty_rate(book, product))
  payments = money.pay(royalty, products.shares_of(book, product))
  Line { product, copies: tally.copies, receipts: tally.receipts, royalty, payments }
}

fn add(a: Money, b: Money) -> Money { a.checked_add(b) else fail Problem.sales_too_large }

fn add_each(edit totals: List<Money>, amounts: [Money]) {
  claim if succeeds {
    totals.sum(total => total.units)
      == (old totals).sum(total => total.units) + amounts.sum(amount => amount.units)
  }

  for at, amount in amounts { totals[at] = add(totals[at], amount) }
}
