import csv
import ./helpers { example_book, sales_of, settled }

test "an older edition's sales are paid by its own shares and rate" {
  expect settled(example_book(), "1,,3,150.00").payments == [6.00, 4.00, 5.00, 0]
  expect settled(example_book(), "2,,3,150.00").payments == [7.20, 4.80, 6.00, 0]
}

test "a chapter's sales go to its own authors, at the chapter rate" {
  expect settled(example_book(), "1,Grammars,1,30.00").payments == [1.00, 2.00, 0, 0]
  expect settled(example_book(), "4, Tools ,1,153.60").payments == [12.07, 0, 3.84, 22.49]
}

test "rows are added up before rounding, in whatever order they come" {
  apart = settled(example_book(), "4,Tools,1,1.99\n" + "1,,1,0.04\n".repeat(100) + "4,,1,9.99")
  expect apart == settled(example_book(), "4,,1,9.99\n4,Tools,1,1.99\n1,,100,4.00")
  expect apart.lines.map(line => line.royalty) == [0.40, 1.50, 0.50]
}

test "a return takes back just what the sale paid" (cents: u32) {
  amount = Money.units(cents)
  expect settled(example_book(), "4,,-1,{-amount}").payments
    == settled(example_book(), "4,,1,{amount}").payments.map(paid => -paid)
}

test "free copies and price corrections are accepted" {
  expect settled(example_book(), "4,,0,-10.00\n4,,5,0").payments == [-0.62, -0.12, -0.08, -0.68]
}

test "a sale is accepted unless its signs are opposite" (copies: Int, cents: Int) {
  book = example_book()
  sale = Sale {
    edition: "4",
    copies: copies * each(0, 1),
    receipts: Money.units(cents * each(0, 1)),
  }

  rows = "\n4,,{sale.copies},{sale.receipts}\n"
  if sale.copies.sign() * sale.receipts.units.sign() < 0 {
    expect settle(book, [sale]) fails Problem.opposite_signs(0)
    expect sales_of(rows) fails csv.RecordError { line: 3, .. }
  } else {
    expect settle(book, sales_of(rows)).lines[0].receipts == sale.receipts
  }
}

test "shares that are known from other sales give the same payments" {
  book = example_book()
  var known = KnownShares()
  for rows in ["4,Tools,1,153.60", "3,Tools,2,80\n4,,1,9.99\n4,Tools,-1,-20", "4,,5,50"] {
    sold = sales_of(rows)
    expect settle_with(book, sold, edit known) == settle(book, sold)
  }

  expect known.size == 3
}

test "with no sales, nobody is paid" { expect settled(example_book(), "").payments == [0, 0, 0, 0] }

test "a sale of something that doesn't exist is refused" {
  expect settled(example_book(), "5,,1,1.00") fails Problem.unknown_edition("5")
  expect settled(example_book(), "4,Lex,1,1.00") fails Problem.unknown_chapter("4", "Lex")
}

test "totals that are too large are refused" {
  rows = each("4,,1,92233720368547758.07\n4,,1,0.01", "4,,9223372036854775807,1.00\n4,,1,1.00")
  expect settled(example_book(), rows) fails Problem.sales_too_large
}
