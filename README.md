# Royalties across book editions

A library, and a small command, that shares a book's royalties among its original writers and later
revisers. It follows whose pages survive as chapters are rewritten, merged and split, applies
step-downs and floors, and turns sales into statements that show each share's ancestry. Shares are
exact fractions. NOTES.md has the choices that were made where the spec is silent.

## Running it

    stet build
    tmp/main shares example/book.json
    tmp/main shares example/book.json --edition 4 --chapter Tools
    tmp/main statements example/book.json example/sales.csv
    tmp/main statements example/book.json example/sales.csv --author Bo

The first command after the build ends with:

    Practical Parsing, edition 4 (pages: 160)
    Author  Status              Pages  Contribution     Share  Exactly
    Ann     active                 61      38.1250%  41.4014%  8479/20480
    Bo      retired, keeps 50%     26      16.2500%   8.1250%  13/160
    Cy      retired, keeps 50%      6       3.7500%   5.0000%  1/20
    Di      active                 67      41.8750%  45.4736%  9313/20480

It exits with 1 for a mistake in the book or the sales, or a name that isn't in the book, with 2 for
a wrong option or a file that can't be read, and with 3 if output was lost.

## Entering a book

A book is a JSON file with a `title` and its `editions`, oldest first, as in example/book.json. A
fraction is a string, such as `"1/3"`, `"12.5%"` or `"0.25"`. Pages are whole numbers, and words
would do as well if the whole book counts in them. Fields in bold are required.

| In | Field | Meaning |
|-|-|-|
| an edition | **`name`**, **`chapters`** | Pages of the previous edition that no chapter takes are cut, and `shares` lists them. |
| | **`royalty`**, `chapter_royalty` | The authors' part of the receipts, and of single chapters' if that differs. |
| | `contracts` | New and changed contracts. The others carry on. |
| | `retiring`, `returning` | Authors for whom this is the first edition without them, or with them again. |
| a contract | **`author`**, `floor` | The author's least share of each edition. |
| | `step_down` | The part of their contribution that they *keep* in each edition after retiring. The last step goes on for good. With none, they keep it all. |
| a chapter | **`title`**, `from` | The sources of its material. |
| | `rewritten`, `added` | The fraction of that material that was rewritten, and the number of new pages. |
| | `writers` | Who gets the rewritten and added pages, by weight, as in `{"Ann": 1, "Di": 2}`. |
| a source | **`chapter`**, `pages` | A chapter of the previous edition, and how many of its pages if not all. A page can be taken only once. |
| | `edition` | An older edition, to bring back pages that were cut. |

Sales are a CSV file with the columns `edition`, `chapter` (blank for the whole book), `copies` and
`receipts` (for all the copies in that row), as in example/sales.csv. A return is negative.

## How a share is worked out

1. A chapter's length is the pages that it takes plus those that are added. An author's
   *contribution* is their surviving pages as a part of the edition's, or of the chapter's.
2. A retired author gets their stepped-down contribution or their floor, whichever is more.
3. The active authors divide the rest by contribution, and none goes below their own floor.
4. A single chapter has step-downs but no floors. What's given up goes to the edition's active
   authors.

## Using the library

```stet
import ./book { Book }
import ./products
import ./sales { Sale }

fn example(book_json: [u8]) {
  book = Book.from_json(book_json)  // Or use Book(title), and add_edition for each entry.
  for stake in products.stakes(book, products.find(book, "4", "Tools")) {
    Console.print("{stake.author.name()}: {stake.share}, origins: {stake.ancestry.size}")
  }

  settlement = sales.settle(book, [Sale { edition: "4", copies: 50, receipts: 2000.00 }])
  Console.print("{settlement.royalty} is paid as {settlement.payments}")
}
```

In src/, `entries` and `book` take the editions in, `lineage` traces pages, `contracts` and `shares`
turn them into shares, `products` and `sales` give the answers, and `report` lays them out.

## What's proved, and what's tested

Proved, for every call that returns:

- The shares of each edition and each chapter total exactly one.
- The payments equal the royalty to the cent, for each product and in all.
- A royalty is the receipts times the rate to the nearest cent, and each payment is less than a cent
  from its exact share. Adding up the sales, and choosing their rate and shares, is only tested.
- An edition that only moves, splits or merges the previous one's chapters credits exactly the same
  pages to the same people. Turning entries into chapters, and credits into contributions, is only
  tested.
- Adding an edition never alters the shares of an older one or of its chapters, and an edition
  that's refused changes nothing.
- Nobody's share of an edition is below the floor in their contract. Carrying contracts from one
  edition to the next is only tested.
- A retired author's share of an edition depends only on their own contract, time in retirement and
  contribution. The size of the step-down is only tested.

Only tested: the amounts of contributions, redistribution and ancestry, and which contracts are
refused as promising too much, all against an independent model on generated histories; reading the
files, and the printed text, by examples. A script runs 20 editions of 100 chapters, 40 authors and a
million sales through the command, which takes about two seconds and 110 MB for the statements.

Checked at run time: that reducing a fraction divides it exactly.
