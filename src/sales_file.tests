import random
import ./helpers { example_book, sales_of }

test "a part of a cent is refused, and so is a file with no chapter column" {
  expect sales_of("4,,1,1.005") fails csv.RecordError { column: "receipts", line: 2, .. }
  expect parse("edition,copies,receipts\n4,1,1.00") fails csv.RecordError { column: "chapter", .. }

  expect parse("edition,Chapter,copies,receipts\n4,Tools,1,1.00") fails csv.RecordError {
    column: "Chapter",
    ..,
  }
}

test "receipts can't have an exponent" {
  receipts = each("1e3", "-0.4e-1", "5E-1")
  expect sales_of("4,,0,{receipts}") fails csv.RecordError { column: "receipts", line: 2, .. }
}

test "only the receipts are held to two decimals, wherever their column is" {
  header = " receipts ,copies,chapter,edition\n"
  expect parse("{header}1.50 ,2,3.100,1e3\n,,,")
    == [Sale { edition: "1e3", chapter: "3.100", copies: 2, receipts: 1.50 }]
  expect parse("{header}\"1.500\",2,,4") fails csv.RecordError { column: "receipts", line: 2, .. }
}

test "the first mistake of its kind is given its own line, whatever blank rows come before it" {
  blank = each("", ",,,", `"","","",""`)
  mistake = each("4,,-1,5.00", "4,,1,5.000")
  rows = "{blank}\n4,,1,1\n{blank}\n{mistake}\n4,,1,1\n{mistake}"
  expect sales_of(rows) fails csv.RecordError { line: 5, .. }
}

test "a row of spaces isn't a blank one" {
  expect sales_of(" ,\t, , ") fails csv.RecordError { column: "edition", line: 2, .. }
}

test "the columns can come in any order" {
  sold = parse("receipts,copies,chapter,edition\n424.15,85,Tools,4")
  expect sales.settle(example_book(), sold).payments == [33.33, 0, 10.60, 62.11]
}

test "no column is ever ignored, wherever it is and whatever it's called" (name: Text, seed: u64) {
  var rng = random.new(seed)
  var columns: List<(Text, Text)> = [
    ("edition", "4"),
    (" chapter", "Tools"),
    ("copies\t", "85"),
    ("receipts", "424.15"),
  ]
  rng.shuffle(edit columns)
  expect parse(file_of(columns))
    == [Sale { edition: "4", chapter: "Tools", copies: 85, receipts: 424.15 }]

  extra: Text = each("x{name}x", "Receipts", "")
  at = rng.below(5)
  columns.insert(at, (extra, each("USD", "")))
  named: Text = if extra.is_empty() { "column {at + 1}" } else { extra }
  expect parse(file_of(columns)) fails csv.RecordError { column: named, line: 1, .. }
}

// Writes a header and one row, from each column's name and cell.
fn file_of(columns: [(Text, Text)]) -> Text {
  var file = csv.Writer.for_programs(',')
  file.write_row(columns.map(column => column.0))
  file.write_row(columns.map(column => column.1))
  file.take_text()
}
