// What can be sold, and each author's stake in it.
import ./book { Book }
import ./contracts { Author }
import ./editions { Edition }
import ./fraction { Fraction, Portion }
import ./lineage { Chapter, Credit }
import ./names { Name }
import ./rational { Rational }
import ./shares { Shares }

// A whole edition, or one of its chapters. Both are positions in the book that it was found in.
pub data Product { edition: Size, chapter: Size? = none }

pub data Stake {
  author: Author,
  contribution: Fraction,
  share: Fraction,
  ancestry: List<Origin>,  // oldest first
}

pub fn Stake.pages(self) -> Fraction {
  claim result.value() == pages_in(@ancestry)

  surviving = @ancestry.map(origin => origin.credit.surviving)
  proof rational.sums_agree(
    @ancestry,
    surviving,
    origin => origin.credit.surviving.value(),
    each => each.value(),
  )
  fraction.total(surviving)
}

pub spec fn pages_in(ancestry: [Origin]) -> Rational {
  rational.sum(ancestry, origin => origin.credit.surviving.value())
}

// Surviving pages, and the later chapters through which they reached the product.
pub data Origin { credit: Credit, route: List<Size> }

pub spec fn Product.is_named(self, book: Book, edition_name: Name, chapter_title: Name?) -> Bool {
  if book.editions.find_where(edition => edition.name == edition_name) != @edition { return false }
  title = chapter_title else return @chapter is none
  edition = book.editions[@edition]
  chapters = book.chapters[edition.first..edition.end]
  @chapter is some(at)
    and chapters.find_where(chapter => chapter.title == title) is some(found)
    and at == edition.first + found
}

pub fn find(book: Book, edition_name: Name, chapter_title: Name?) -> Product {
  claim if succeeds {
    every product: Product {
      product.is_named(book, edition_name, chapter_title) == (product == result)
    }
  }

  claim if succeeds { result.is_named(book, edition_name, chapter_title) }

  edition = book.find_edition(edition_name)
  Product { edition, chapter: chapter_title.map(title => book.find_chapter(edition, title)) }
}

pub fn royalty_rate(book: Book, product: Product) -> Portion {
  edition = book.editions[product.edition]
  if product.chapter is none { edition.royalty } else { edition.chapter_royalty }
}

// The shares are in the order of the edition's authors.
pub fn shares_of(book: Book, product: Product) -> Shares {
  claim result.parts.size == book.editions[product.edition].authors.size
  claim if product.chapter is none { result == book.editions[product.edition].shares }

  edition = book.editions[product.edition]
  chapter = product.chapter else return edition.shares
  if not (edition.first <= chapter < edition.end) { panic("a product's chapter is in its edition") }
  shares_of_last(book.chapters[..chapter + 1], edition)
}

fn shares_of_last(chapters: [Chapter], edition: Edition) -> Shares {
  claim result.parts.size == edition.authors.size

  credits = lineage.trace_credits(chapters, chapters.size - 1)
  contributions = lineage.contributions(credits, edition.authors.size)
  contracts.chapter_shares(edition.authors, contributions, edition.contributions)
}

// The shares of the products that have been met so far. Tracing a chapter's is slow.
pub type KnownShares = Map<Product, Shares>

pub spec fn are_shares_of(book: Book, known: KnownShares) -> Bool {
  every product, found in known {
    shares_of(book, product) returns _ and found == shares_of(book, product)
  }
}

// A new edition never alters the shares of an older one, or of its chapters.
pub proof fn older_shares_stay(earlier: Book, later: Book, product: Product) {
  require later.continues(earlier), product.edition < earlier.editions.size
  claim if shares_of(earlier, product) returns before { shares_of(later, product) == before }
}

// Returns a stake for each of the edition's authors, even one who has nothing in the product.
pub fn stakes(book: Book, product: Product) -> List<Stake> {
  spec sold = book.editions[product.edition]
  spec length = match product.chapter {
    some(at) => rational.whole(book.chapters[at].pages)
    none => lineage.length_of(book.chapters[sold.first..sold.end])
  }

  // Each stake has its own author, and the share by which they're paid.
  claim result.size == sold.authors.size
  claim every at, stake in result {
    stake.author == sold.authors[at] and stake.share.value() == shares_of(book, product).value(at)
  }

  claim every at, stake in result { shares_of(book, product).is_exactly(at, stake.share) }

  // Every page is credited once: the contributions total one, and an ancestry's pages are just that
  // part of the product's length.
  claim rational.sum(result, stake => stake.contribution.value()) == rational.whole(1)
  claim every stake in result {
    pages_in(stake.ancestry) == stake.contribution.value().times(length)
  }

  // The share follows from the contribution that's shown beside it.
  claim every stake in result {
    if product.chapter is not none {
      stake.author.is_fair_chapter_share(stake.contribution, stake.share.value())
    } else {
      stake.author.editions_retired == 0
        or stake.share.value() == stake.author.retirement_share(stake.contribution)
    }
  }

  // What's given up of a chapter is divided by the contributions to its whole edition.
  claim if product.chapter is not none {
    any rate: Rational {
      every at, stake in result {
        stake.share.value() == stake.author.stepped_down(stake.contribution)
          .plus(contracts.weight_of(sold.authors, sold.contributions, at).times(rate))
      }
    }
  }

  edition = book.editions[product.edition]
  (first, end) = product.chapter.map(at => (at, at + 1)) else (edition.first, edition.end)
  credits = lineage.trace_credits(book.chapters[..end], first)
  proof lineage.earlier_have_all_pages(book.chapters, end)
  contributions = lineage.contributions(credits, edition.authors.size)
  product_shares = shares_of(book, product)

  // `shares_of` traces a chapter for itself, and finds these same contributions.
  prove if product.chapter is not none {
    product_shares
      == contracts.chapter_shares(edition.authors, contributions, edition.contributions)
  }

  ancestries = ancestries_of(credits, book.chapters[..end], first, edition.authors.size)
  found = List.filled_by(edition.authors.size, at => Stake {
    author: edition.authors[at],
    contribution: contributions[at],
    share: product_shares.get(at),
    ancestry: ancestries[at],
  })

  proof rational.sums_agree(
    contributions,
    found,
    each => each.value(),
    stake => stake.contribution.value(),
  )
  prove lineage.pages_credited(credits) == length
  prove every at, part in contributions {
    if product.chapter is none { part.value() == edition.contributions[at].value() }
  } by {
    rational.times_cancels(part.value(), edition.contributions[at].value(), length)
  }

  found
}

// Sorts the credits by author, with the oldest first.
fn ancestries_of(
  credits: [Credit],
  chapters: [Chapter],
  first: Size,
  author_count: Size,
) -> List<List<Origin>> {
  claim result.size == author_count
  claim every author, ancestry in result {
    pages_in(ancestry) == lineage.pages_credited_to(author, credits)
  }

  // Routes are found once for each author who is singled out, and once for all the rest.
  singled_out = lineage.singled_out(chapters)
  var known_routes = Map<Size?, List<List<Size>>>()

  var ancestries = List.filled(author_count, List<Origin>())
  for left, credit in reverse credits {
    invariant every author, ancestry in ancestries {
      lineage.pages_credited_to(author, credits[..left]).plus(pages_in(ancestry))
        == lineage.pages_credited_to(author, credits)
    }

    routes = known_routes.get_or_insert_by(
      if singled_out.has(credit.author) { credit.author } else { none },
      () => lineage.routes(chapters, first, credit.author),
    )
    origin = Origin { credit, route: routes[credit.chapter] }
    proof if credit.author < author_count {
      own = ancestries[credit.author]
      prove credits[..left + 1][..left] == credits[..left]
      rational.commute(pages_in(own), credit.surviving.value())
      rational.plus_associates(
        lineage.pages_credited_to(credit.author, credits[..left]),
        credit.surviving.value(),
        pages_in(own),
      )
    }

    ancestries[credit.author].push(origin)
  }

  ancestries
}
