// Reads a sales file. `csv.decode` gives the values, and a reader of plain cells then supplies what
// it leaves out: the other columns, each sale's line, and how its receipts were written.
import csv
import ./money
import ./sales { Sale }

const padding = ascii_set(" \t")  // what `trim_cells` removes

pub fn parse(text: Str) -> List<Sale> {
  var cells = csv.reader(text, ',')
  columns = read_header(edit cells)
  sold = csv.decode<Sale>(text, ',', csv.RecordOptions { trim_cells: true })
  check_rows(edit cells, columns, sold)
  sold
}

// Another column is refused, since it might change what the receipts mean.
fn read_header(edit cells: csv.Reader) -> List<Text> {
  if not cells.next() { return [] }
  columns: List<Text> = cells.row.map(cell => cell.trim_chars(padding))
  allowed = csv.column_names<Sale>()
  if columns.find_where(name => not allowed.has(name)) is some(at) {
    fail csv.RecordError {
      column: if columns[at].is_empty() { "column {at + 1}" } else { columns[at] },
      line: cells.line,
      message: "the only columns allowed are edition, chapter, copies and receipts",
    }
  }

  columns
}

// Goes through the rows from which `sold` was decoded. Opposite signs on any line are reported
// ahead of receipts that aren't plainly written.
fn check_rows(edit cells: csv.Reader, columns: [Text], sold: [Sale]) {
  receipts_at = columns.find("receipts") else panic("`decode` found this column")
  var checked: Size = 0, badly_written_line: Size? = none
  while cells.next() {
    receipts = cells.row[receipts_at].trim_chars(padding)
    if receipts.is_empty() { continue }  // It's a blank row, which `decode` skipped.

    if sold[checked].has_opposite_signs() {
      fail csv.RecordError {
        column: "",
        line: cells.line,
        message: "copies and receipts can't have opposite signs",
      }
    }

    if badly_written_line is none and not money.is_plainly_written(receipts) {
      badly_written_line = cells.line
    }

    checked += 1
  }

  if badly_written_line is some(line) {
    fail csv.RecordError {
      column: "receipts",
      line,
      message: "must be a number with at most 2 decimal places",
    }
  }
}
