# Royalties across book editions

This is a library, with a small command, that shares a book's royalties among its original writers
and later revisers. You enter each edition's chapters, where their pages came from, how much was
rewritten, and the authors' contracts. It follows whose pages survive, and turns sales into a
statement for each author. It can also keep their accounts from period to period.

A contract may have a *step-down*, which lowers an author's share once they retire, and a *floor*,
which is the least share that they get. Shares are exact fractions. NOTES.md has the rules that
always hold, and the choices that were made where the spec is silent.

## Turning sales into statements

First build the command, from this folder:

    stet build src/royalties/main.stet -o tmp/royalties

Then give it a book and a file of sales. The example book is in its fourth edition, and Bo has
retired. This prints Bo's statement for the autumn's sales:

```console
$ cat example/autumn.csv
edition,chapter,copies,receipts
4,,1000,39990.00
$ tmp/royalties statements example/book.json example/autumn.csv --author Bo
Practical Parsing: statement for Bo
Payment: 487.38

  edition 4 (copies: 1,000)
    Royalty, 15% of 39,990.00  5,998.50
    Contribution (pages: 26)   16.2500%
    Step-down to 50% of that   -8.1250%
    Share                       8.1250%
    Payment                      487.38
    Surviving pages: 26 of the 40 that you wrote for edition 1, "Grammars"
      then edition 2, "Top-Down", "Bottom-Up"
      then edition 3, "Top-Down", "Bottom-Up"
      then edition 4, "Algorithms"
```

Bo wrote 26 of this edition's 160 pages, and is paid for half of them. The last four lines are the
share's *ancestry*, which says where those pages were written and how they got here. Without
`--author`, the command prints a summary and then everyone's statement.

You can also see the shares without any sales. Add `--chapter Tools` for one chapter's shares, or
leave out `--edition` for every edition's.

```console
$ tmp/royalties shares example/book.json --edition 4
Practical Parsing, edition 4 (pages: 160)
Author  Status              Pages  Contribution     Share  Exactly
Ann     active                 61      38.1250%  41.4014%  8479/20480
Bo      retired, keeps 50%     26      16.2500%   8.1250%  13/160
Cy      retired, keeps 50%      6       3.7500%   5.0000%  1/20
Di      active                 67      41.8750%  45.4736%  9313/20480
```

The command exits with 1 for a mistake in the book, the sales or the ledger, or a name that isn't in
them. It exits with 2 for a wrong option or a file that can't be read, and with 3 if output was
lost.

## Entering a book

A book is a JSON file with a `title` and its `editions`, oldest first, as in example/book.json. A
fraction is a string, such as `"1/3"`, `"12.5%"` or `"0.25"`. Pages are whole numbers, and words
would do as well if the whole book counts in them. Fields in bold are required.

| In | Field | Meaning |
|-|-|-|
| an edition | **`name`**, **`chapters`** | Pages of the previous edition that no chapter takes are cut, and `shares` lists them. |
| | **`royalty`**, `chapter_royalty` | The authors' part of the receipts, and of single chapters' if that differs. |
| | `contracts` | New and changed contracts. The others carry on. |
| | `joining` | Authors who get their first contract here. After the first edition, a contract under a new name is refused unless that name is listed, or is a writer of one of this edition's chapters. A name that's mistyped in both places still makes a new author. |
| | `retiring`, `returning` | Authors for whom this is the first edition without them, or with them again. |
| a contract | **`author`**, `floor` | The author's least share of each edition. |
| | `step_down` | The part of their contribution that they *keep* in each edition after retiring. The last step goes on for good. With none, they keep it all. |
| a chapter | **`title`**, `from` | The sources of its material. |
| | `rewritten`, `added` | The fraction of that material that was rewritten, and the number of new pages. |
| | `writers` | Who gets the rewritten and added pages, by weight, as in `{"Ann": 1, "Di": 2}`. |
| a source | **`chapter`**, `pages` | A chapter of the previous edition, and how many of its pages if not all. A page can be taken only once. |
| | `edition` | An older edition, to bring back pages that were cut. |
| | `by` | An author, active or retired. The source takes that many `pages` of theirs, and nobody else's. |

A new contract replaces the whole of the old one. It's refused if it leaves out `floor` when the old
one has a floor above zero, or `step_down` when the old one has steps. To end a term, write
`"floor": "0"` or `"step_down": []`. The same goes for a `Contract` that's given to the library.

Two authors, two editions, two chapters of an edition or two periods can't have names that look
alike. That comparison ignores spaces, invisible characters, and how an accent, a ligature, an
apostrophe or a dash is typed. The acute accent (´), the backtick and the prime (′) count as
apostrophes, and the minus sign (−) as a dash. For authors, it ignores capitals too. **Other typos
aren't caught, and nor are letters from another alphabet,** such as a Cyrillic А for an A.

Sources without `by` take everyone's pages in proportion, from what's left after earlier editions'
sources and all of this edition's that have `by`. Their order makes no difference. If Ann's 30 pages
and Bo's 10 were merged into "Both", this splits them as they were:

```json
{"title": "A", "from": [{"chapter": "Both", "pages": 30}]},
{"title": "B", "from": [{"chapter": "Both", "pages": 10, "by": "Bo"}]}
```

Pages are entered whole, so a fraction of an author's page goes with the rest. If Bo has 10.5 pages
in a chapter, `by` can take 10 of them. Taking more than an author has left there is refused.

Sources with `by` make the exact fractions much longer. Statements for a million sales of a book
with 20 editions, 100 chapters and 40 authors take about two seconds. They take about seven if every
tenth chapter has such a source, and 40 if they all do.

## Entering sales

Sales are a CSV file with the columns `edition`, `chapter` (blank for the whole book), `copies` and
`receipts` (for all the copies in that row), as in example/sales.csv. They can be in any order, and
any other column is refused. **All receipts must be in one currency.** They can't have an exponent,
or more than two digits after the point, even zeros, since "5.000" may mean five thousand.

A return is negative in both `copies` and `receipts`, and a sale in which they have opposite signs
is refused. Either may be zero, for free copies or a price correction. Only the receipts decide
what's paid.

## How a share is worked out

1. A chapter's length is the pages that it takes plus those that are added. An author's
   *contribution* is their surviving pages as a part of the edition's, or of the chapter's.
2. A retired author gets their stepped-down contribution or their floor, whichever is more.
3. The active authors divide the rest by contribution, and none goes below their own floor.
4. A single chapter has step-downs but no floors. What's given up goes to the edition's active
   authors.

## Keeping accounts

A ledger is a JSON file with a list of `periods`, oldest first. This is example/ledger.json:

```json
{"periods": [
  {"name": "H1", "sales": "sales.csv", "reserve": "20%",
   "advances": [{"author": "Di", "edition": "4", "amount": "5000.00"}]},
  {"name": "H2", "sales": "returns.csv", "reserve": "20%"},
  {"name": "H3", "sales": "autumn.csv"}
]}
```

A period needs a `name`, unlike any other's. Its other fields are optional, and are for that period
alone. An amount is a string. Like receipts, it has at most two decimals, and no exponent.

| Field | Meaning |
|-|-|
| `sales` | A sales file, found from the ledger's folder. No two periods' paths can lead to one file, however they're spelled, or through a link. A separate copy is accepted. |
| `advances` | Each has an `author`, an `edition` in which they have a contract, and an `amount` above zero. They add up, and were paid outside the ledger. Enter them no later than the first period with a sales row for that edition. |
| `reserve` | The fraction to hold against returns, by default 0. |
| `least_payment` | The smallest balance that's paid, by default 0. |
| `pay_out` | Authors to pay in full, as in `["Bo"]`. Anyone in the book can be named, active or retired. Any other name is refused, and so is one that's listed twice. |

An author in `pay_out` has no reserve and no least payment in that period. Nothing is held, advances
are earned back as usual, and their whole balance is paid. **If that balance is a debt, it's still
carried,** since no payment is negative. Their account stays open for later earnings.

`accounts` prints a table for each period, or for `--period` alone, but always checks the whole
ledger. An author is listed from their first advance or earnings.

```console
$ tmp/royalties accounts example/book.json example/ledger.json --period H2
Practical Parsing: accounts for H2
Author  Brought   Earned  Released    Held  Recouped    Paid  Carried  Unearned
Ann        0.00    95.55    606.27  101.83      0.00  599.99     0.00      0.00
Bo         0.00   -77.96    120.17   19.49      0.00   22.72     0.00      0.00
Cy         0.00  -156.45     78.97   11.99      0.00    0.00   -89.47      0.00
Di         0.00   271.40    666.20  109.11  1,095.33    0.00  -266.84  1,269.08
Total      0.00   132.54  1,471.61  242.42  1,095.33  622.71  -356.31  1,269.08
```

| Column | Meaning, where an edition's earnings include its chapters' |
|-|-|
| Brought | The last period's Carried. |
| Earned | What `statements` gives them for this period's sales. |
| Released | All of the last period's Held. |
| Held | For each edition on which they earned more than zero, the reserve's part of that, rounded down to the cent. |
| Recouped | The change in what's earned back of their advances. For each edition, that's their earnings on it so far less what's now held on it, but never below zero or above their advances for it. Returns can make Recouped negative. |
| Paid | The balance, Brought + Earned + Released - Held - Recouped, if it reaches the least payment. Otherwise nothing. |
| Carried | The rest of the balance. A debt comes out of later balances, from any edition. |
| Unearned | Their advances so far, less what's earned back. |

`--author` prints one author's own accounts, with nobody else's figures. Each period has their row,
their figures on each edition, and their statement's entries.

## What gives no warning

- A reprint that's entered as an edition advances the step-downs.
- `chapter_royalty` doesn't carry on to the next edition.
- The fraction `"1"` means 100%, and not 1%.
- A sales file that's cut off in its last number can't be told from a whole one.
- A period that's added just to pay someone out releases everyone's reserve.
- If a ledger is reached through a link, its sales are found from the link's folder.
- Editing an old period changes what it shows as paid, since nothing records what really was.

## Using the library

Run `stet add DIR press/royalties` in your project, where DIR is this folder and `press` is any
scope that you like. royalties.stet lists all that you can then use.

```stet
import press/royalties { Accounts, Advance, Book, PeriodEntry, Sale }

const book_json: [u8] = embed "book.json"

fn main() {
  book = Book.from_json(book_json)  // Or use Book(title), and add_edition for each entry.
  for stake in royalties.stakes(book, royalties.find_product(book, "4", "Tools")) {
    Console.print("{stake.author.name()}: {stake.share}, origins: {stake.ancestry.size}")
  }

  sale = Sale { edition: "4", copies: 50, receipts: 2000.00 }
  settlement = royalties.settle(book, [sale])
  Console.print("{settlement.royalty} is paid as {settlement.payments}")

  var accounts = Accounts(book)
  advance = Advance { author: "Di", edition: "4", amount: 100.00 }
  accounts.add_period(PeriodEntry { name: "H1", sales: [sale], advances: [advance] })
  Console.print("after the advance, {accounts.periods[0].total.paid} is paid")
  Console.print(royalties.accounts_tables(accounts).trim())  // Or use author_accounts.
}
```

Take care with these:

- `statements` and `all_statements` fail with `Problem.different_book` unless they're given the book
  that the sales were settled with. It may have been loaded again, or have gained editions, whose
  newcomers get 0.00. After correcting a book, settle its sales again.
- A `Product`, which is a whole edition or a single chapter, is only for the book that it was found
  in. With another book it may mean something else, or cause a panic.
- Sales that aren't read by `sales_from_csv` skip its checks of the file, such as those for another
  column or a third decimal.
- The library reads no files, so `Ledger.from_json` refuses only a sales path that's repeated
  exactly. It's the command that finds two paths to one file.

## Finding your way in the code

| In src/ | What it does |
|-|-|
| `entries`, `book`, `editions`, `chapters` | They take each edition in, and check it. |
| `stocks`, `extracts`, `lineage` | They say whose pages a source takes, and trace pages to their writers. |
| `contracts`, `shares`, `products` | They turn pages into shares. |
| `sales_file`, `sales` | They read sales, and turn them into payments. |
| `ledger`, `accounts` | They read a ledger, and carry payments from period to period. |
| `report`, royalties/ | They lay the answers out, and run the command. |
| `fraction`, `money`, `names`, `problems` | They have the values and the refusals that the others share. |
| `rational`, `scraps`, proofs/ | They're only for the claims, and aren't compiled. |

A module's tests are beside it, and those of `by` are in by_author.tests. They share helpers.tests,
draw books and periods from histories.tests, and compare with the plain model in model.tests. To
check everything, run `stet prove --thorough` and then `stet test --thorough --scripts`.

## What's proved

These hold of the library's figures, for every call that returns.

- **Shares.** The shares of each edition and each chapter total exactly one, and a new edition never
  alters an older one's.
- **Pages.** Every page of an edition is credited once, and no author's page is taken twice. The
  pages in an ancestry add up to the contribution.
- **Moving.** An edition that only moves, splits or merges the previous one's chapters changes
  nobody's contribution to the edition.
- **Contracts.** Shares follow from contributions by steps 2 to 4 above, so nobody's share of an
  edition is below their floor. A floor or a step-down changes only as a new contract says. After
  the first edition, a contract alone never makes a new author.
- **Payments.** A product's royalty is its own receipts at its own rate, to the nearest cent. The
  payments equal it to the cent, and each is less than a cent from that author's exact share. A
  statement gives each payment with that same share, assuming Stet's model of Maps.
- **Accounts.** Every row follows the table of columns above. An author's earnings so far equal all
  that's been paid and recouped, plus what's held and carried. No payment there is negative, and a
  new period never alters an earlier one.
- **Advances and paying out.** An advance is recouped only from that author's earnings on that
  edition. An author who is paid out has nothing held, and carries nothing but a debt.

## What's only tested

- No proof says that a valid book, sale or period is accepted, or that a call never panics.
- Reading the files and printing the answers are only tested. That includes how amounts are written,
  the words of refusals, the exit codes, and that no sales file is paid twice.
- Generated books are compared with an independent model. Only tests show that a chapter's sources
  are the ones named, that those without `by` take in proportion, that a single chapter's
  contributions come from its own pages, and that an ancestry names the right chapters.
- Generated books and ledgers show that a move changes nothing in an edition that also writes, cuts
  or restores, that a new edition leaves earlier periods alone, and that paying one author out
  changes nobody else's figures anywhere in the ledger.
- Other tests check that look-alike names are refused, that a settlement is printed with its own
  book and no other, and who gets a spare cent.
- The scripts in test/ run the commands and the program on this page, and a million sales through
  both `statements` and `accounts`.
