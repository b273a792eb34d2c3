# Royalties across book editions

A library, and a small command, that shares a book's royalties among its original writers and later
revisers. It follows whose pages survive as chapters are rewritten, merged and split, applies
step-downs and floors, and turns sales into statements that show each share's ancestry. It also
keeps each author's account from period to period. Shares are exact fractions. NOTES.md has the
choices that were made where the spec is silent.

## Running it

    stet build src/royalties/main.stet -o tmp/royalties
    tmp/royalties shares example/book.json
    tmp/royalties shares example/book.json --edition 4 --chapter Tools
    tmp/royalties statements example/book.json example/sales.csv
    tmp/royalties statements example/book.json example/sales.csv --author Bo
    tmp/royalties accounts example/book.json example/ledger.json
    tmp/royalties accounts example/book.json example/ledger.json --period H2 --author Di

The first command after the build ends with:

    Practical Parsing, edition 4 (pages: 160)
    Author  Status              Pages  Contribution     Share  Exactly
    Ann     active                 61      38.1250%  41.4014%  8479/20480
    Bo      retired, keeps 50%     26      16.2500%   8.1250%  13/160
    Cy      retired, keeps 50%      6       3.7500%   5.0000%  1/20
    Di      active                 67      41.8750%  45.4736%  9313/20480

It exits with 1 for a mistake in the book, the sales or the ledger, or a name that isn't in them,
with 2 for a wrong option or a file that can't be read, and with 3 if output was lost.

## Entering a book

A book is a JSON file with a `title` and its `editions`, oldest first, as in example/book.json. A
fraction is a string, such as `"1/3"`, `"12.5%"` or `"0.25"`. Pages are whole numbers, and words
would do as well if the whole book counts in them. Fields in bold are required.

| In | Field | Meaning |
|-|-|-|
| an edition | **`name`**, **`chapters`** | Pages of the previous edition that no chapter takes are cut, and `shares` lists them. |
| | **`royalty`**, `chapter_royalty` | The authors' part of the receipts, and of single chapters' if that differs. |
| | `contracts` | New and changed contracts. The others carry on. |
| | `joining` | Authors who get their first contract here. After the first edition, a contract under a new name is refused unless that name is listed, or is a writer of one of this edition's chapters. A name that's mistyped in both places still makes a new author. |
| | `retiring`, `returning` | Authors for whom this is the first edition without them, or with them again. |
| a contract | **`author`**, `floor` | The author's least share of each edition. |
| | `step_down` | The part of their contribution that they *keep* in each edition after retiring. The last step goes on for good. With none, they keep it all. |
| a chapter | **`title`**, `from` | The sources of its material. |
| | `rewritten`, `added` | The fraction of that material that was rewritten, and the number of new pages. |
| | `writers` | Who gets the rewritten and added pages, by weight, as in `{"Ann": 1, "Di": 2}`. |
| a source | **`chapter`**, `pages` | A chapter of the previous edition, and how many of its pages if not all. A page can be taken only once. |
| | `edition` | An older edition, to bring back pages that were cut. |
| | `by` | An author, active or retired. The source takes that many `pages` of theirs, and nobody else's. |

A new contract replaces the whole of the old one. It's refused if it leaves out `floor` when the old
one has a floor above zero, or `step_down` when the old one has steps. To end a term, write
`"floor": "0"` or `"step_down": []`. The same goes for a `Contract` that's given to the library.

Two authors, two editions, two chapters of an edition or two periods can't have names that look
alike. That comparison ignores spaces, invisible characters, and how an accent, a ligature, an
apostrophe or a dash is typed. The acute accent (´), the backtick and the prime (′) count as
apostrophes, and the minus sign (−) as a dash. For authors, it ignores capitals too. **Other typos
aren't caught, and nor are letters from another alphabet,** such as a Cyrillic А for an A.

Sources without `by` take everyone's pages in proportion, from what's left after earlier editions'
sources and all of this edition's that have `by`. Their order makes no difference. If Ann's 30 pages
and Bo's 10 were merged into "Both", this splits them as they were:

```json
{"title": "A", "from": [{"chapter": "Both", "pages": 30}]},
{"title": "B", "from": [{"chapter": "Both", "pages": 10, "by": "Bo"}]}
```

Pages are entered whole, so a fraction of an author's page goes with the rest. If Bo has 10.5 pages
in a chapter, `by` can take 10 of them. Taking more than an author has left there is refused.

Sales are a CSV file with the columns `edition`, `chapter` (blank for the whole book), `copies` and
`receipts` (for all the copies in that row), as in example/sales.csv. They can be in any order, and
any other column is refused. **All receipts must be in one currency.** They can't have an exponent,
or more than two digits after the point, even zeros, since "5.000" may mean five thousand.

A return is negative in both `copies` and `receipts`, and a sale in which they have opposite signs
is refused. Either may be zero, for free copies or a price correction. Only the receipts decide
what's paid.

## How a share is worked out

1. A chapter's length is the pages that it takes plus those that are added. An author's
   *contribution* is their surviving pages as a part of the edition's, or of the chapter's.
2. A retired author gets their stepped-down contribution or their floor, whichever is more.
3. The active authors divide the rest by contribution, and none goes below their own floor.
4. A single chapter has step-downs but no floors. What's given up goes to the edition's active
   authors.

## Keeping accounts

A ledger is a JSON file with a list of `periods`, oldest first. This is example/ledger.json:

```json
{"periods": [
  {"name": "H1", "sales": "sales.csv", "reserve": "20%",
   "advances": [{"author": "Di", "edition": "4", "amount": "5000.00"}]},
  {"name": "H2", "sales": "returns.csv", "reserve": "20%"},
  {"name": "H3", "sales": "autumn.csv"}
]}
```

A period needs a `name`, unlike any other's. Its other fields are optional, and are for that period
alone. An amount is a string. Like receipts, it has at most two decimals, and no exponent.

| Field | Meaning |
|-|-|
| `sales` | A sales file, found from the ledger's folder. No two periods' paths can lead to one file, however they're spelled, or through a link. A separate copy is accepted. |
| `advances` | Each has an `author`, an `edition` in which they have a contract, and an `amount` above zero. They add up, and were paid outside the ledger. Enter them no later than the first period with a sales row for that edition. |
| `reserve` | The fraction to hold against returns, by default 0. |
| `least_payment` | The smallest balance that's paid, by default 0. |
| `pay_out` | Authors to pay in full, as in `["Bo"]`. Anyone in the book can be named, active or retired. Any other name is refused, and so is one that's listed twice. |

An author in `pay_out` has no reserve and no least payment in that period. Nothing is held, advances
are earned back as usual, and their whole balance is paid. **If that balance is a debt, it's still
carried,** since no payment is negative. Their account stays open for later earnings.

`accounts` prints a table for each period, or for `--period` alone, but always checks the whole
ledger. An author is listed from their first advance or earnings.

    Practical Parsing: accounts for H2
    Author  Brought   Earned  Released    Held  Recouped    Paid  Carried  Unearned
    Ann        0.00    95.55    606.27  101.83      0.00  599.99     0.00      0.00
    Bo         0.00   -77.96    120.17   19.49      0.00   22.72     0.00      0.00
    Cy         0.00  -156.45     78.97   11.99      0.00    0.00   -89.47      0.00
    Di         0.00   271.40    666.20  109.11  1,095.33    0.00  -266.84  1,269.08
    Total      0.00   132.54  1,471.61  242.42  1,095.33  622.71  -356.31  1,269.08

| Column | Meaning, where an edition's earnings include its chapters' |
|-|-|
| Brought | The last period's Carried. |
| Earned | What `statements` gives them for this period's sales. |
| Released | All of the last period's Held. |
| Held | For each edition on which they earned more than zero, the reserve's part of that, rounded down to the cent. |
| Recouped | The change in what's earned back of their advances. For each edition, that's their earnings on it so far less what's now held on it, but never below zero or above their advances for it. Returns can make Recouped negative. |
| Paid | The balance, Brought + Earned + Released - Held - Recouped, if it reaches the least payment. Otherwise nothing. |
| Carried | The rest of the balance. A debt comes out of later balances, from any edition. |
| Unearned | Their advances so far, less what's earned back. |

`--author` prints one author's own accounts, with nobody else's figures. Each period has their row,
their figures on each edition, and their statement's entries.

## What gives no warning

- A reprint that's entered as an edition advances the step-downs.
- `chapter_royalty` doesn't carry on to the next edition.
- The fraction `"1"` means 100%, and not 1%.
- A period that's added just to pay someone out releases everyone's reserve.
- If a ledger is reached through a link, its sales are found from the link's folder.
- Editing an old period changes what it shows as paid, since nothing records what really was.

## Using the library

Run `stet add DIR press/royalties` in your project, where DIR is this folder and `press` is any
scope that you like. royalties.stet lists all that you can then use.

```stet
import press/royalties { Accounts, Advance, Book, PeriodEntry, Sale }

const book_json: [u8] = embed "book.json"

fn main() {
  book = Book.from_json(book_json)  // Or use Book(title), and add_edition for each entry.
  for stake in royalties.stakes(book, royalties.find_product(book, "4", "Tools")) {
    Console.print("{stake.author.name()}: {stake.share}, origins: {stake.ancestry.size}")
  }

  sale = Sale { edition: "4", copies: 50, receipts: 2000.00 }
  settlement = royalties.settle(book, [sale])
  Console.print("{settlement.royalty} is paid as {settlement.payments}")

  var accounts = Accounts(book)
  advance = Advance { author: "Di", edition: "4", amount: 100.00 }
  accounts.add_period(PeriodEntry { name: "H1", sales: [sale], advances: [advance] })
  Console.print("after the advance, {accounts.periods[0].total.paid} is paid")
  Console.print(royalties.accounts_tables(accounts).trim())  // Or use author_accounts.
}
```

`statements` and `all_statements` fail with `Problem.different_book` unless they're given the book
that the sales were settled with. It may have been loaded again, or have gained editions, whose
newcomers get 0.00. After correcting a book, settle its sales again.

The library reads no files, so `Ledger.from_json` refuses only a sales path that's repeated exactly.
It's the command that finds two paths to one file.

In src/, `entries` and `book` take the editions in, `extracts` says whose pages a source takes,
`lineage` traces pages, `contracts` and `shares` turn them into shares, `products` and `sales` give
the answers, `ledger` and `accounts` carry them from period to period, and `report` lays them out.
`rational`, `scraps` and proofs/ are only for the claims, and aren't compiled. The command is in
royalties/.

## What's proved, and what's tested

The proofs are about the library's figures. Reading the files and printing the answers are only
tested. Proved, for every call that returns:

- **Shares.** The shares of each edition and each chapter total exactly one. Adding an edition never
  alters those of an older one or of its chapters, and an edition that's refused changes nothing.
- **Entries.** An edition has the rates that were entered. Each chapter keeps just the part of its
  sources that wasn't rewritten, and its rewritten and added pages go to its writers by weight. That
  its sources are the ones named is only tested.
- **Payments.** They equal the royalty to the cent, in all and for each product (a whole edition or
  a single chapter). An author's total is the sum of their own payments. Each product that was sold
  has one line, which adds up its own sales. Its royalty is those receipts at the product's rate, to
  the nearest cent, and each payment is less than a cent from that author's share of it. A sale
  whose copies and receipts have opposite signs is never accepted.
- **Statements.** Each product's payment on a statement, or in an author's own accounts, is less
  than a cent from the exact share that it's shown with. How those are then printed is only tested,
  and so is that a different book is always refused, and the same one accepted.
- **Moving and splitting.** If an entry only moves, splits or merges the previous edition's
  chapters, with or without `by`, and is accepted, everyone has the contribution to the edition that
  they had, even if the contracts change. That it's accepted is only tested, and so is a move in an
  edition that also writes, cuts or restores.
- **Taking pages.** No chapter gives more pages than it has, in all or of any one author's. A source
  with `pages` takes exactly that many, and with `by` they're all that author's. That the sources
  without `by` take in proportion from what's left, in any order, is only tested.
- **Every page is credited once.** An author's contribution to an edition counts just what they
  wrote for it, and their earlier pages that it took and didn't rewrite. The contributions to an
  edition or a chapter total one, and the pages in an author's ancestry add up to their
  contribution. Where the ancestry says that those pages were written, and which chapters they
  passed through, is only tested.
- **Contracts.** A contract carries on until it's replaced, and time in retirement counts from the
  edition in which the author retired. Nobody's floor or step-down ends or changes, unless a new
  contract of theirs gives its new value. Nobody's share of an edition is below their floor. A
  retired author's is their floor or their contribution at that edition's step, whichever is more.
  The active authors divide the rest by contribution, or equally if none has any, except that
  whoever would fall below their floor gets exactly that.
- **New authors.** After the first edition, each new author is in that edition's `joining` or is one
  of its writers. Everyone in `joining` is new.
- **Single chapters.** A retired author gets just their stepped-down contribution. An active one
  gets their own contribution, and a part of what was given up. That part goes by their contribution
  to the edition, or is equal if no active author has any. That a chapter's contributions are
  counted from its own pages is only tested.
- **Accounts.** Each period's sales are settled as under Payments, every row follows the table of
  columns above, and the Total adds up all the authors' rows. After every period, an author's
  earnings so far equal all that's been paid and recouped, plus what's now held and carried. No
  payment is negative. Adding a period never alters an earlier one's figures, and a period that's
  refused changes no figures. That a new edition leaves earlier periods alone is only tested, and so
  is who is listed in a table.
- **Paying out.** A list that's accepted names only the book's authors, each once. They have nothing
  held in that period, and carry nothing but a debt. Once a period's sales are divided, paying one
  author out changes nobody else's figures in that period. That it changes nobody else's anywhere in
  the ledger is only tested.
- **Advances.** Each one that's accepted is above zero, is under a contract in its edition, and
  comes no later than that edition's first sales. What's earned back of it comes from that author's
  earnings on that edition alone. A period never takes more for it than they earned on that edition
  then, plus what's released and less what's held on it.

No proof says that a valid book, sale or period is accepted, or that a call never panics.

Only tested:

- Against an independent model, on generated histories: each author's pages, share and ancestry,
  with the chapters that it passed through, that valid editions are accepted, which contracts are
  refused as promising too much, and that taking more than an author has left is refused.
- All of the printed text. Statements are compared whole with examples, and those of generated books
  are read back, to check that they list the right products and that their figures add up. Generated
  books also check the list of cuts, and that later editions don't change a statement.
- On generated books and periods: that valid periods are accepted and agree with a plain version of
  the rules, that later periods and editions don't change a period's printed accounts, that paying
  an author out changes nobody else's account in any period, and that an author's own accounts have
  their statements' entries and name nobody else.
- On generated spellings: that names which look the same are refused.
- On generated files: that a row with opposite signs is refused with its line, and any fifth column
  with its name. So are receipts, advances and least payments that have a third decimal or an
  exponent, with their line or their period.
- That no sales file is paid twice. A script tries every pair of 11 kinds of path and link to one.
- By examples: reading the files, the other refusals and the exit codes. Who gets a spare cent is
  also compared with the standard library.
- A script adds the library to a new project, and runs the example above.
- A script runs 20 editions of 100 chapters, 40 authors and a million sales through the command,
  which takes about two seconds and 120 MB for the statements. It runs them again with 190 sources
  that have `by`. Those make the exact fractions much longer: the statements then take about seven
  seconds, or 40 if every chapter has one.
- It also runs a million sales over 40 periods through `accounts`, on the book with `by`. That takes
  about two seconds, or seven with `--author`. Without `by` it's under one, or two.

Checked at run time: that reducing a fraction divides it exactly, that a portion is at most 100%,
that a step-down doesn't rise, and that a name is well formed.
