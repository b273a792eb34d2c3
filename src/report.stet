// Lays out the library's answers as plain text.
import unicode
import ./accounts { Accounts, Period, Row, Standing }
import ./book { Book }
import ./contracts { Author }
import ./fraction { Fraction }
import ./money { Money }
import ./problems { Problem }
import ./products { Origin, Product, Stake }
import ./sales { Line, Settlement }

// A table of everyone's share of the product. For an edition it also lists what was cut, since a
// chapter that was forgotten is cut too.
pub fn shares_table(book: Book, product: Product) -> Text {
  stakes = products.stakes(book, product)
  var rows: List<List<Text>> = [["Author", "Status", "Pages", "Contribution", "Share", "Exactly"]]
  for stake in stakes {
    rows.push([
      stake.author.name(),
      status(stake.author),
      pages(stake.pages()),
      percent(stake.contribution),
      percent(stake.share),
      "{stake.share}",
    ])
  }

  length = pages(fraction.total(stakes.map(stake => stake.pages())))
  var text = "{book.title}, {product_name(book, product)} (pages: {length})\n"
  text += unicode.format_table(rows, [:left, :left, :right, :right, :right])
  if product.chapter is not none { return text }
  for cut in book.cut_pages(product.edition) {
    text += "Cut: {cut.pages.with_noun("page", "pages")} of {book.chapters[cut.chapter].title}\n"
  }

  text
}

// What each product earned and what each author is paid, followed by every author's statement.
pub fn all_statements(book: Book, settlement: Settlement) -> Text {
  texts = statements(book, settlement)  // This goes first, as it checks the book.
  ([summary(book, settlement)] + texts).join("\n")
}

fn summary(book: Book, settlement: Settlement) -> Text {
  var earned: List<List<Text>> = [["Product", "Copies", "Receipts", "Royalty"]]
  for line in settlement.lines {
    earned.push([
      product_name(book, line.product),
      line.copies.with_commas(),
      amount(line.receipts),
      amount(line.royalty),
    ])
  }

  earned.push(["Total", "", "", amount(settlement.royalty)])

  var paid: List<List<Text>> = [["Author", "Payment"]]
  for at, author in book.authors() {
    paid.push([author.name(), amount(settlement.payment_to(at))])
  }

  "{book.title}: royalties\n\n{unicode.format_table(earned, [:left, :right, :right, :right])}\n"
    + unicode.format_table(paid, [:left, :right])
}

// Returns a statement for each of the book's authors. None shows another author's terms.
pub fn statements(book: Book, settlement: Settlement) -> List<Text> {
  claim before statement_entry(_, line, stake, _, payment) { is_share_of(payment, line, stake) }

  if not book.starts_with(settlement.book) { fail Problem.different_book }

  var texts = List<Text>()
  for at, author in book.authors() {
    texts.push(
      "{book.title}: statement for {author.name()}\nPayment: {amount(settlement.payment_to(at))}\n"
    )
  }

  for line in settlement.lines {
    for at, stake in products.stakes(book, line.product) {
      texts[at] += statement_entry(book, line, stake, "Payment", line.payments[at])
    }
  }

  texts
}

// A table for each period, or for the one that's given.
pub fn accounts_tables(kept: Accounts, only: Size? = none) -> Text {
  chosen(kept, only)
    .map(period => {
      var rows = List<(Text, Row)>()
      for at, account in period.accounts {
        if account.is_open { rows.push((kept.book.authors()[at].name(), account.row)) }
      }

      rows.push(("Total", period.total))
      period_table(kept.book, period, rows)
    })
    .join("\n")
}

// One author's own accounts for the same periods, which show nobody else's figures.
pub fn author_accounts(kept: Accounts, author: Size, only: Size? = none) -> Text {
  claim before statement_entry(_, line, stake, _, payment) { is_share_of(payment, line, stake) }

  book = kept.book
  var stakes = Map<Product, Stake?>()  // Each is traced once, however many periods have it.
  var texts = List<Text>()
  for period in chosen(kept, only) {
    invariant are_stakes_of(book, author, stakes)

    account = period.accounts[author]
    var text = period_table(book, period, [(book.authors()[author].name(), account.row)])
    text += editions_table(book, account.editions)
    for line in period.settlement.lines {
      known =
        stakes.get_or_insert_by(line.product, () => products.stakes(book, line.product).get(author))
      if known is some(stake) {
        prove line.has_own_shares(book)
        prove products.shares_of(book, line.product).is_exactly(author, stake.share)
        text += statement_entry(book, line, stake, "Earned", line.payments[author])
      }
    }

    texts.push(text)
  }

  texts.join("\n")
}

spec fn are_stakes_of(book: Book, author: Size, stakes: Map<Product, Stake?>) -> Bool {
  every product, known in stakes {
    if known is some(stake) and products.shares_of(book, product) returns shares {
      shares.is_exactly(author, stake.share)
    }
  }
}

// Returns nothing if all of the figures are zero.
fn editions_table(book: Book, editions: [Standing]) -> Text {
  var rows: List<List<Text>> = [["On", "Earned", "Held", "Advanced", "Unearned"]]
  for edition, standing in editions {
    sums = [standing.earned, standing.held, standing.advanced, standing.unearned()]
    if sums.any(sum => sum != 0) {
      rows.push(figures_row(product_name(book, Product { edition }), sums))
    }
  }

  if rows.size == 1 { "" } else { "\n" + indent(figures_table(rows)) }
}

fn chosen(kept: Accounts, only: Size?) -> [Period] {
  at = only else return kept.periods
  kept.periods[at..at + 1]
}

fn period_table(book: Book, period: Period, named_rows: [(Text, Row)]) -> Text {
  var rows: List<List<Text>> = [
    ["Author", "Brought", "Earned", "Released", "Held", "Recouped", "Paid", "Carried", "Unearned"],
  ]
  for (name, row) in named_rows {
    rows.push(figures_row(name, [
      row.brought,
      row.earned,
      row.released,
      row.held,
      row.recouped,
      row.paid,
      row.carried,
      row.unearned,
    ]))
  }

  "{book.title}: accounts for {period.name}\n{figures_table(rows)}"
}

fn figures_row(label: Str, sums: [Money]) -> List<Text> { [label] + sums.map(sum => amount(sum)) }

fn figures_table(rows: [List<Text>]) -> Text {
  unicode.format_table(rows, List.filled_by(rows[0].size, at => if at == 0 {
    unicode.Align.left
  } else {
    :right
  }))
}

// Says that the payment is less than a cent from the stake's exact share of the line's royalty.
spec fn is_share_of(payment: Money, line: Line, stake: Stake) -> Bool {
  share = stake.share
  money.is_within_a_cent(payment.units, line.royalty.units, share.numerator, share.denominator)
}

// Returns nothing if the author has neither a contribution nor a share.
fn statement_entry(book: Book, line: Line, stake: Stake, label: Str, payment: Money) -> Text {
  if stake.share.is_zero() and stake.contribution.is_zero() { return "" }
  royalty_rate = rate(products.royalty_rate(book, line.product))
  var rows: List<List<Text>> = [
    ["Royalty, {royalty_rate} of {amount(line.receipts)}", amount(line.royalty)],
  ]
  rows.append(share_steps(stake, line.product))
  rows.push([label, amount(payment)])

  var details = unicode.format_table(rows, [:left, :right])
  for origin in stake.ancestry { details += origin_lines(book, origin) }
  heading = "{product_name(book, line.product)} (copies: {line.copies.with_commas()})\n"
  "\n" + indent(heading + indent(details))
}

// The rows that lead from a contribution to a share.
fn share_steps(stake: Stake, product: Product) -> List<List<Text>> {
  var rows: List<List<Text>> = [
    ["Contribution (pages: {pages(stake.pages())})", percent(stake.contribution)],
  ]

  kept = stake.contribution.times(stake.author.keeps())
  if kept != stake.contribution {
    rows.push([
      "Step-down to {rate(stake.author.keeps())} of that",
      change(stake.contribution, kept),
    ])
  }

  if stake.share != kept {
    rows.push([reason_for_share(stake, product, kept), change(kept, stake.share)])
  }

  rows.push(["Share", percent(stake.share)])
  rows
}

// Says why a share isn't the part of the contribution that was kept. A floor can raise a share, or
// stop it from falling, but it's other people's floors that lower one.
fn reason_for_share(stake: Stake, product: Product, kept: Fraction) -> Text {
  floor = stake.author.contract.floor
  is_at_floor = product.chapter is none and stake.share == floor and not floor.is_zero()
  if not is_at_floor { return "Redistribution" }
  if kept.is_at_most(floor) { return "Adjustment to the floor of {rate(floor)}" }
  "Redistribution, limited by your floor of {rate(floor)}"
}

fn origin_lines(book: Book, origin: Origin) -> Text {
  credit = origin.credit
  chapter = book.chapters[credit.chapter]
  var text =
    "Surviving pages: {pages(credit.surviving)} of the {pages(credit.written)} that you wrote "
      + "for edition {book.editions[chapter.edition].name}, {quoted(chapter.title)}\n"

  for stop in origin.route.chunks_by(at => book.chapters[at].edition) {
    titles = stop.map(at => quoted(book.chapters[at].title)).join(", ")
    text += "  then edition {book.editions[book.chapters[stop[0]].edition].name}, {titles}\n"
  }

  text
}

fn product_name(book: Book, product: Product) -> Text {
  chapter = product.chapter.map(at => ", chapter {quoted(book.chapters[at].title)}") else ""
  "edition {book.editions[product.edition].name}{chapter}"
}

fn status(author: Author) -> Text {
  if author.is_retired() { "retired, keeps {rate(author.keeps())}" } else { "active" }
}

fn pages(count: Fraction) -> Text { count.to_fixed(2).without_trailing_zeros() }
fn percent(part: Fraction) -> Text { "{part.times(Fraction.whole(100)).to_fixed(4)}%" }

fn rate(part: Fraction) -> Text {
  "{part.times(Fraction.whole(100)).to_fixed(4).without_trailing_zeros()}%"
}

fn change(from: Fraction, to: Fraction) -> Text {
  if to.minus(from) is some(gain) { return "+{percent(gain)}" }
  "-{percent(from.minus(to) else panic("one of the two is the larger"))}"
}

fn amount(sum: Money) -> Text { sum.text().with_commas() }
fn quoted(title: Str) -> Text { "\"{title}\"" }
fn indent(text: Str) -> Text { text.lines().map(line => "  {line}\n").join("") }
