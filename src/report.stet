// Lays out the library's answers as plain text.
import unicode
import ./book { Book }
import ./contracts { Author }
import ./fraction { Fraction }
import ./products { Product, Stake }

// A table of everyone's share of the product. For an edition it also lists what was cut, since a
// chapter that was forgotten is cut too.
pub fn shares_table(book: Book, product: Product) -> Text {
  stakes = products.stakes(book, product)
  var rows: List<List<Text>> = [["Author", "Status", "Pages", "Contribution", "Share", "Exactly"]]
  for stake in stakes {
    rows.push([
      stake.author.name(),
      status(stake.author),
      pages(stake.pages()),
      percent(stake.contribution),
      percent(stake.share),
      "{stake.share}",
    ])
  }

  length = pages(fraction.total(stakes.map(stake => stake.pages())))
  var text = "{book.title}, {product_name(book, product)} (pages: {length})\n"
  text += unicode.format_table(rows, [:left, :left, :right, :right, :right])
  if product.chapter is not none { return text }
  for cut in book.cut_pages(product.edition) {
    text += "Cut: {cut.pages.with_noun("page", "pages")} of {book.chapters[cut.chapter].title}\n"
  }

  text
}

fn product_name(book: Book, product: Product) -> Text {
  chapter = product.chapter.map(at => ", chapter \"{book.chapters[at].title}\"") else ""
  "edition {book.editions[product.edition].name}{chapter}"
}

fn status(author: Author) -> Text {
  if author.is_retired() { "retired, keeps {rate(author.keeps())}" } else { "active" }
}

fn pages(count: Fraction) -> Text { count.to_fixed(2).without_trailing_zeros() }
fn percent(part: Fraction) -> Text { "{part.times(Fraction.whole(100)).to_fixed(4)}%" }

fn rate(part: Fraction) -> Text {
  "{part.times(Fraction.whole(100)).to_fixed(4).without_trailing_zeros()}%"
}
