# Reviews

## 2027-01-08, at 33789d7

One bug, in telling names apart. None was found in the shares, the payments or the accounts.

### Bug: a name that's spaced another way makes a second author, who draws a second floor

```json
{"title": "T", "editions": [
  {"name": "1", "royalty": "10%",
   "contracts": [{"author": "Bo"}, {"author": "J. R. Lee", "floor": "20%"}],
   "chapters": [{"title": "A", "added": 90, "writers": {"Bo": 8, "J. R. Lee": 1}}]},
  {"name": "2", "royalty": "10%",
   "contracts": [{"author": "J.R. Lee", "floor": "25%"}],
   "chapters": [{"title": "A", "from": [{"chapter": "A"}],
                 "added": 10, "writers": {"J.R. Lee": 1}}]}
]}
```

**Input.** Run `statements` on this book, with the sale `2,,100,10000.00`.

**Right answer.** The book is refused. NOTES.md says that two authors can't have names that differ
only in spacing, or in how an apostrophe is typed. With one spelling, Bo gets 750.00 and Lee 250.00.

**What it did.** It exited with 0, and paid Bo 550.00, "J. R. Lee" 200.00 and "J.R. Lee" 250.00. It
does the same for "O'Neil" and "O´Neil" (U+00B4), or with a backtick for the apostrophe. Two
chapters of an edition can have these pairs as titles too. A doubled space and "O’Neil" are refused.

README.md warns that a name mistyped in both places makes a new author, but these are the kinds of
slip that NOTES.md says are caught. A test in src/book.tests wants "Jo Ann" and "Joann" accepted.

### For the owner to decide

These follow the written rules, but could cost someone money with no warning. All were tried, on the
example book and ledger unless a line says otherwise.

1. **A new contract drops the step-down.** Give edition 4 `{"author": "Bo", "floor": "1%"}`, meaning
   only to add a floor. Bo, who is retired, now keeps 100%, and goes from 8.125% to 16.25%.
2. **One sales file can be paid twice.** With `"./sales.csv"` in H3, H1's 7,358.21 is earned again.
   An absolute path or a link does the same.
3. **"5.000" is 5.00.** With Di's advance typed that way, H1 pays her 2,659.83 and not 29.24.
   NOTES.md allows it, though README.md says that an amount has at most two decimals.
4. **A name mistyped in both a contract and `writers`** draws a second floor, as in the book above
   with "Ann" and "Anne". So does "Аnn" with a Cyrillic А, which looks just like "Ann".
5. **Paying out leaves a debt,** which is the open question in NOTES.md. Paid out in H2, Cy carries
   -77.48 and Di -266.84, and H3 takes those back. The ticket says that they carry 0.00.
6. **Nothing records what was really paid.** Change 47988.00 to 4798.00 in H1's sales, and Ann's
   Paid for H1 goes from 2,425.11 to 279.36. If she was paid already, no debt shows.
7. **A sales file that's cut off in its last number is accepted.** autumn.csv, ending in
   `4,,1000,399`, gives a royalty of 59.85 and not 5,998.50.
8. **The library prints a settlement with any book.** Settle, then load the book again with Cy's
   floor at 20%. His statement shows a share of 20% of 300.00, and a payment of 15.00.

### What was tried

- 3,000 random books with ledgers, against a separate model in exact fractions. They mixed `by`,
  restored pages, floors, step-downs, returning authors, tied cents, returns, advances, reserves,
  least payments and `pay_out`. All shares, ancestries and rows agreed, as did the 123 refusals.
- Odd CSV (line ends, quotes, short and long rows, repeated headers and columns), odd numbers and
  fractions, the 64-bit limits, repeated JSON keys, and 30 pairs of odd names.
- The book and the ledger cut short at every byte, links, pipes, odd folder names, a ledger that
  names itself as its sales, and a full disk for the output.
- The library from another project: trying again after a refusal, and adding an edition after
  settling.
- A million sales on 20 editions of 100 chapters, which took about as long as README.md says. The
  worst case found was 104 s: `by` in every chapter, and all 2,000 chapters sold, for 145 MB of
  statements. The same on 8 editions of 30 chapters took 0.2 s.
- Two slips in a copy of src/products.stet, and `stet prove` passed with each. One pays a chapter by
  the pages of the chapter before it, if they're equally long. The other has every ancestry name the
  book's first chapter as its origin. The committed code has neither.
