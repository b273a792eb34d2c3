# Reviews

## 2027-01-08, at 33789d7

One bug, in telling names apart. None was found in the shares, the payments or the accounts.

### Bug: a name that's spaced another way makes a second author, who draws a second floor

```json
{"title": "T", "editions": [
  {"name": "1", "royalty": "10%",
   "contracts": [{"author": "Bo"}, {"author": "J. R. Lee", "floor": "20%"}],
   "chapters": [{"title": "A", "added": 90, "writers": {"Bo": 8, "J. R. Lee": 1}}]},
  {"name": "2", "royalty": "10%",
   "contracts": [{"author": "J.R. Lee", "floor": "25%"}],
   "chapters": [{"title": "A", "from": [{"chapter": "A"}],
                 "added": 10, "writers": {"J.R. Lee": 1}}]}
]}
```

**Input.** Run `statements` on this book, with the sale `2,,100,10000.00`.

**Right answer.** The book is refused. NOTES.md says that two authors can't have names that differ
only in spacing, or in how an apostrophe is typed. With one spelling, Bo gets 750.00 and Lee 250.00.

**What it did.** It exited with 0, and paid Bo 550.00, "J. R. Lee" 200.00 and "J.R. Lee" 250.00. It
does the same for "O'Neil" and "O´Neil" (U+00B4), or with a backtick for the apostrophe. Two
chapters of an edition can have these pairs as titles too. A doubled space and "O’Neil" are refused.

README.md warns that a name mistyped in both places makes a new author, but these are the kinds of
slip that NOTES.md says are caught. A test in src/book.tests wants "Jo Ann" and "Joann" accepted.

### For the owner to decide

These follow the written rules, but could cost someone money with no warning. All were tried, on the
example book and ledger unless a line says otherwise.

1. **A new contract drops the step-down.** Give edition 4 `{"author": "Bo", "floor": "1%"}`, meaning
   only to add a floor. Bo, who is retired, now keeps 100%, and goes from 8.125% to 16.25%.
2. **One sales file can be paid twice.** With `"./sales.csv"` in H3, H1's 7,358.21 is earned again.
   An absolute path or a link does the same.
3. **"5.000" is 5.00.** With Di's advance typed that way, H1 pays her 2,659.83 and not 29.24.
   NOTES.md allows it, though README.md says that an amount has at most two decimals.
4. **A name mistyped in both a contract and `writers`** draws a second floor, as in the book above
   with "Ann" and "Anne". So does "Аnn" with a Cyrillic А, which looks just like "Ann".
5. **Paying out leaves a debt,** which is the open question in NOTES.md. Paid out in H2, Cy carries
   -77.48 and Di -266.84, and H3 takes those back. The ticket says that they carry 0.00.
6. **Nothing records what was really paid.** Change 47988.00 to 4798.00 in H1's sales, and Ann's
   Paid for H1 goes from 2,425.11 to 279.36. If she was paid already, no debt shows.
7. **A sales file that's cut off in its last number is accepted.** autumn.csv, ending in
   `4,,1000,399`, gives a royalty of 59.85 and not 5,998.50.
8. **The library prints a settlement with any book.** Settle, then load the book again with Cy's
   floor at 20%. His statement shows a share of 20% of 300.00, and a payment of 15.00.

### What was tried

- 3,000 random books with ledgers, against a separate model in exact fractions. They mixed `by`,
  restored pages, floors, step-downs, returning authors, tied cents, returns, advances, reserves,
  least payments and `pay_out`. All shares, ancestries and rows agreed, as did the 123 refusals.
- Odd CSV (line ends, quotes, short and long rows, repeated headers and columns), odd numbers and
  fractions, the 64-bit limits, repeated JSON keys, and 30 pairs of odd names.
- The book and the ledger cut short at every byte, links, pipes, odd folder names, a ledger that
  names itself as its sales, and a full disk for the output.
- The library from another project: trying again after a refusal, and adding an edition after
  settling.
- A million sales on 20 editions of 100 chapters, which took about as long as README.md says. The
  worst case found was 104 s: `by` in every chapter, and all 2,000 chapters sold, for 145 MB of
  statements. The same on 8 editions of 30 chapters took 0.2 s.
- Two slips in a copy of src/products.stet, and `stet prove` passed with each. One pays a chapter by
  the pages of the chapter before it, if they're equally long. The other has every ancestry name the
  book's first chapter as its origin. The committed code has neither.

## 2027-01-08, at 950ee04 (second review)

No new bug. The one above is still there, as the code hasn't changed.

### For the owner to decide

These carry on from the list above. Each was tried on the example book and ledger, and exits with 0.

9. **A forgotten source moves money, and only `shares` says so.** Leave "Bottom-Up" out of edition
   4's "Algorithms", and Bo's statement pays 252.69 and not 600.93. Neither `statements` nor
   `accounts` mentions the 36 pages that were cut.
10. **A reprint steps a retired author down.** Enter a paperback of edition 4 as an edition, with the
    same chapters, and Bo goes from 8.125% to 4.0625%.
11. **`chapter_royalty` doesn't carry on,** though contracts do. If that paperback gives only
    `royalty`, 424.15 of "Tools" earns 63.62 and not 106.04.
12. **A new contract drops the floor too,** as it does the step-down in item 1. Give edition 4
    `{"author": "Cy", "step_down": ["60%"]}`, meaning to raise his 50%, and he falls from 5% to 2.25%.
13. **A period that's added just to pay one author out releases everyone's reserve.** Put
    `{"name": "X", "reserve": "20%", "pay_out": ["Bo"]}` after H1. Ann is paid her 606.27 and Cy his
    78.97 before H2's returns come in, and then all four authors are in debt. The ticket's case 4
    asks for such a release, but the ticket's aim was to keep the others' reserve.
14. **A ledger that's reached through a link takes its sales from the link's folder.** With
    current.json linked to 2026/ledger.json, and other sales files of the same names beside the link,
    H3 earned 1.50 and not 5,998.50.
15. **Someone who has written nothing can get a large share.** Let edition 4 rewrite nothing, retire
    Ann, Cy and Di, and have Ed join. Ed has no pages, and gets 20.2083%.
16. **Selling by the chapter gets around a floor.** Sell all four chapters of edition 4 at 10.00 a
    page, and Cy gets 7.50 of 400.00. His floor of 5% would be 20.00.
17. **A fraction without its % sign is refused only above 1.** `"royalty": "1"` pays out all of
    edition 4's 47,388.15.
18. **A ledger's amount may have an exponent, and receipts may not,** though NOTES.md says that
    they're read alike. An advance of "1.23457E+06", as a spreadsheet rounds it, is 1,234,570.00. It
    isn't counted as a bug, since the amount is just what was written.

### What was tried

- 44 names that resemble syntax, such as "null", "--help", "#include", "Total" and "=1+1", or are in
  other scripts. Each was the title, edition, chapter, author and period at once, in all three
  commands. All were paid correctly, or refused for a control character.
- Every value in the book and the ledger, replaced in turn by 33 others of every JSON type. None of
  the 5,511 runs panicked, or printed accounts along with a refusal.
- Amounts and rows as spreadsheets write them, UTF-16, each file joined to itself, the output piped
  back in as sales, and a sales file that's replaced during 500 runs.
- Repeated, empty and misplaced options. A repeated `--author` takes the last. Ledgers in linked
  folders with "../" paths, and in a folder whose name isn't UTF-8.
- The library from another project, with entries built in code, a book with no editions, and `Ledger`.
- Other large shapes: 60 editions, 300 authors, 1,000 periods, and words for pages, with merges and
  `by`. The slowest run took 20 s, to print 850 MB of one author's accounts.
