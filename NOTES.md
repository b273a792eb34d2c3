# Notes

## Open question

May `book.editions` and `book.chapters` become `Frozen` lists? A book still holds a second copy of
them for its settlements to share, and that change would remove it. But a user's program that
compares one with a List, joins it with `+` or edits a copy of it would stop compiling. Copying the
book in each `settle` would remove it too, but a small settlement would take some ten to a hundred
times as long. So the copy stays, as programs have to keep working and nothing may be slower.

## Rules that must always hold

1. The shares of each edition, and of each chapter, total exactly one.
2. The payments equal the royalty to the cent. Each is less than a cent from the author's exact
   share of that product's royalty, in the book that the statement describes. In the accounts, those
   payments are what's Earned.
3. Moving or splitting a chapter without rewriting it never changes anyone's contribution to the
   edition, with or without `by`.
4. A new edition never alters the shares of an older one, and neither a new edition nor a new period
   alters an earlier period's accounts.
5. Nobody's share of an edition is below their floor. A retired author gets their stepped-down
   contribution or their floor, whichever is more, and never pays for someone else's floor.
6. Nobody's floor or step-down ends unless a contract says so.
7. Every page is credited once, and none of any author's is taken twice. Pages taken `by` one author
   never come from another's. The ancestry on a statement adds up to the contribution.
8. After the first edition, a contract alone never makes a new author.
9. After every period, each author's earnings so far equal, to the cent, all that's been paid and
   recouped, plus what's now held and carried. No payment in the accounts is negative, so paying out
   an author in debt holds nothing, pays nothing and carries the debt.
10. An advance is recouped only from that author's earnings on that edition.
11. Paying one author out changes no other author's figures, in any period.
12. No sales file is paid twice in one ledger.

## Other rules

- An edition needs at least one active author.
- A floor outlasts the author's material, until a later edition replaces the contract.
- Active authors share the difference by their contributions to the whole edition, for a single
  chapter's sale too. If none of them has any, they share it equally, even one who has never
  written.
- An edition is refused if the retired authors' shares and the active authors' floors come to more
  than the whole.
- If an author's pages in a chapter have several origins, each gives in proportion, with or without
  `by`. Rewriting falls evenly on all that a chapter takes.
- An ancestry lists only the chapters that those pages passed through.
- A source without `pages` asks for the whole chapter, so it's refused if any of that is taken by
  another. To take or bring back what's left, give its number of pages.
- A new contract doesn't start a step-down again. An author who returns and retires again does start
  again.
- A step-down can't rise from one step to the next.
- Names are looked up exactly. They can't be blank or invisible, begin or end with any kind of
  space, or hold a control character.
- In telling names apart, a combining acute accent that follows a space or begins the name counts as
  "´", and so as an apostrophe. One on a letter doesn't, so "René" and "Rene´" can be two authors.
- A chapter has to have pages, and a title that no other in its edition has. It has writers if, and
  only if, some of it is rewritten or added, and none of them may be retired.
- A product's sales in one file are added up first. Its royalty is then rounded to the nearest cent,
  with half a cent going away from zero. Spare cents go to the largest remainders, and in a tie to
  the author whose first contract was entered earlier.
- A column of the sales that has no name is refused too, even if it's empty, and is given by its
  number.
- Signs are checked for each sale, so a product's total copies and receipts may still differ in
  sign.
- If returns exceed sales, a statement's payment is negative. Only `accounts` carries a debt.
- A statement leaves out a product in which the author has neither a contribution nor a share. Its
  pages and percentages are rounded for showing, and payments come from the exact shares.
- If an author's share of an edition is just their floor, the statement calls the whole step to it
  an adjustment to the floor if it's a gain, and a redistribution limited by their floor if it's a
  loss.
- A book is different from a settlement's if its title differs, or if it lacks or changes any
  edition that there was then, even one that wasn't sold. Listing its authors, chapters, sources or
  writers in another order can make it different too, but writing "1/20" for "5%" doesn't.
- A `sales` path may be absolute, or lead out of the ledger's folder.
- Any sales row ends its edition's advances after that period, even one for a chapter or for 0.00.
  A retired author still has a contract, so they can be given an advance.
- `pay_out` can name an author in a period before they joined. An ill-formed name in it, such as a
  blank one, is refused by its period and its position in the list.
- Paying an author out doesn't cancel what's unearned of their advances.
- An author is listed once they earn on any one product, even if their products cancel out.
- `--author` takes anyone in the book, and shows zeros for periods before they joined. It has no
  Total row.
- A total is too large if it doesn't fit in 64 bits of cents. That goes for figures that `--period`
  or `--author` leaves out, and for an author's earnings so far on an edition.
