// What the tests of several modules share. Generated books and periods are in histories.tests.
import ./accounts { Accounts, PeriodEntry }
import ./book { Book }
import ./fraction { Fraction }
import ./names { Name }
import ./products
import ./sales { Sale, Settlement }
import ./sales_file
import ./shares { Shares }

pub const example_json: [u8] = embed "../example/book.json"
pub const sales_header = "edition,chapter,copies,receipts\n"

pub fn example_book() -> Book { Book.from_json(example_json) }

// Reads fractions that have spaces between them, as in "1/2 25% 0".
pub fn fractions(text: Str) -> List<Fraction> {
  text.words().map(word => Fraction.read(word) else panic("that's a fraction"))
}

pub fn ratio(top: Int, bottom: Int) -> Fraction { Fraction.whole(top).over(Fraction.whole(bottom)) }

pub fn listed(found: Shares) -> List<Fraction> {
  List.filled_by(found.parts.size, at => found.get(at))
}

pub fn shares_in(book: Book, edition: Name, chapter: Name? = none) -> List<Fraction> {
  products.stakes(book, products.find(book, edition, chapter)).map(stake => stake.share)
}

// Reads the rows of a sales file, which are given without their header.
pub fn sales_of(rows: Str) -> List<Sale> { sales_file.parse(sales_header + rows) }

pub fn settled(book: Book, rows: Str) -> Settlement { sales.settle(book, sales_of(rows)) }

pub fn accounts_of(book: Book, entries: [PeriodEntry]) -> Accounts {
  var kept = Accounts(book)
  for entry in entries { kept.add_period(entry) }
  kept
}

// Returns the words of the attempt's refusal, or "accepted".
pub fn verdict<T, E: Shown>(attempt: fn() -> T fails E) -> Text {
  _ = attempt() catch refusal { return "{refusal}" }
  "accepted"
}
