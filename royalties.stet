// Shares a book's royalties among its original writers and later revisers. This is all that a user
// of the package sees. The command is one such user.
pub module

import csv
import ./src/accounts
import ./src/book as books
import ./src/contracts
import ./src/editions
import ./src/entries
import ./src/extracts
import ./src/fraction
import ./src/ledger
import ./src/lineage
import ./src/money
import ./src/names
import ./src/problems
import ./src/products
import ./src/rational
import ./src/report
import ./src/sales
import ./src/sales_file
import ./src/shares
import ./src/scraps

pub type Name = names.Name
pub type Money = money.Money
pub type Fraction = fraction.Fraction
pub type Portion = fraction.Portion
pub type Count = fraction.Count
pub type Pages = lineage.Pages

// What's entered.
pub type EditionEntry = entries.EditionEntry
pub type ChapterEntry = entries.ChapterEntry
pub type SourceEntry = entries.SourceEntry
pub type Weight = entries.Weight
pub type Contract = contracts.Contract
pub type StepDown = contracts.StepDown
pub type Sale = sales.Sale
pub type PeriodEntry = accounts.PeriodEntry
pub type Advance = accounts.Advance
pub type Ledger = ledger.Ledger
pub type LedgerPeriod = ledger.LedgerPeriod
pub type Periods = ledger.Periods

// A book, which is made by `Book.from_json`, or by `Book(title)` and `add_edition`.
pub type Book = books.Book
pub type Edition = editions.Edition
pub type Author = contracts.Author
pub type Terms = contracts.Terms
pub type Shares = shares.Shares
pub type Chapter = lineage.Chapter
pub type Source = lineage.Source
pub type Extract = extracts.Extract
pub type Cut = books.Cut
pub type Writing = lineage.Writing

// The authors' accounts, which are made by `Accounts(book)` and `add_period`.
pub type Accounts = accounts.Accounts
pub type Period = accounts.Period
pub type Account = accounts.Account
pub type Row = accounts.Row
pub type Standing = accounts.Standing

// The answers, and the refusals.
pub type Product = products.Product
pub type Stake = products.Stake
pub type Origin = products.Origin
pub type Credit = lineage.Credit
pub type Settlement = sales.Settlement
pub type Line = sales.Line
pub type Problem = problems.Problem
pub type Term = problems.Term
pub type Refusal = problems.Refusal
pub type PeriodRefusal = problems.PeriodRefusal
pub type LedgerError = ledger.LedgerError

// These are only for claims. They have to be exported because the spec methods of the types above
// mention them, as `Chapter.contents` does.
pub type Rational = rational.Rational
pub type Scrap = scraps.Scrap

// Finds a whole edition, or one of its chapters.
pub fn find_product(book: Book, edition: Name, chapter: Name? = none) -> Product fails Problem {
  products.find(book, edition, chapter)
}

// Returns the author's position in each list of stakes, payments or statements.
pub fn find_author(book: Book, name: Name) -> Size fails Problem {
  contracts.find_author(book.authors(), name)
}

// Returns the contribution, share and ancestry of each author of the product's edition.
pub fn stakes(book: Book, product: Product) -> List<Stake> { products.stakes(book, product) }

pub fn sales_from_csv(text: Str) -> List<Sale> fails csv.ParseError | csv.RecordError {
  sales_file.parse(text)
}

// Turns sales into payments.
pub fn settle(book: Book, sold: [Sale]) -> Settlement fails Problem { sales.settle(book, sold) }

pub fn shares_table(book: Book, product: Product) -> Text { report.shares_table(book, product) }

// Returns each author's own statement. It fails with `different_book` unless the book is the one
// that the sales were settled with, perhaps loaded again or with later editions.
pub fn statements(book: Book, settlement: Settlement) -> List<Text> fails Problem {
  report.statements(book, settlement)
}

// Returns a summary, followed by every author's statement. It fails as `statements` does.
pub fn all_statements(book: Book, settlement: Settlement) -> Text fails Problem {
  report.all_statements(book, settlement)
}

// Returns a table for each period, or for the one at a position that `Accounts.find_period` gave.
pub fn accounts_tables(kept: Accounts, period: Size? = none) -> Text {
  report.accounts_tables(kept, period)
}

// Returns one author's own accounts, for the same periods.
pub fn author_accounts(kept: Accounts, author: Size, period: Size? = none) -> Text {
  report.author_accounts(kept, author, period)
}
