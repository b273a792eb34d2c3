// Keeps each chapter's stock of untaken pages. A page can be taken only once, or its writer would
// be credited twice. A list of stocks has one for each of the book's chapters, in their order.
part proofs/stocks

import ./extracts { Extract }
import ./fraction { Count, Fraction }
import ./lineage { Chapter, Pages, Source }
import ./rational { Rational }
import ./scraps { Scrap, Whose }

// The pages of a chapter that are still there to be taken, and whose they are.
pub type Stock { pub readonly pages: Count, pub readonly extract: Extract }

pub fn Stock.all_of(chapter: Chapter) -> Stock {
  Stock { pages: chapter.pages, extract: Extract.everything() }
}

// There were only this many whole pages to take.
pub data Shortfall { left: Int }

// Takes pages out of a chapter's stock. They're the author's, or everyone's if there's no author.
pub fn take_pages(
  edit untaken: List<Stock>,
  chapters: [Chapter],
  chapter: Size,
  pages: Pages,
  author: Size?,
) -> Source {
  proved require hold_their_pages(untaken, chapters)
  claim if succeeds { result.chapter == chapter and result.pages == pages }
  claim if succeeds { result.holds_its_pages(lineage.contents_of(chapters)) }
  claim if succeeds { is_left(untaken, old untaken, [result], chapters) }

  stock = untaken[chapter]
  pool = stock.extract.by(author)
  available = if author is none {
    Fraction.whole(stock.pages)
  } else {
    lineage.count_pages(chapters[..chapter + 1], pool)
  }

  (extract, left) = stock.extract.split(author, Fraction.whole(pages), available)
    else fail Shortfall { left: available.whole_part() }
  untaken[chapter] = Stock { pages: stock.pages - pages, extract: left }
  taken = Source { chapter, pages, extract }

  proof {
    own = lineage.contents_of(chapters)[chapter]
    lineage.contents_stay(chapters, chapter + 1)

    takes_wanted(taken.extract, pool, own, rational.whole(pages))
    takes_one(old untaken, untaken, taken, chapters)
  }

  taken
}

pub spec fn are_all_of(stocks: [Stock], chapters: [Chapter]) -> Bool {
  stocks.size == chapters.size and every at, stock in stocks {
    stock.pages == chapters[at].pages
      and every author: Size { stock.extract.value(author) == rational.whole(1) }
  }
}

pub spec fn hold_their_pages(stocks: [Stock], chapters: [Chapter]) -> Bool {
  stocks.size == chapters.size and every at, stock in stocks {
    scraps.count_in(stock.extract, lineage.contents_of(chapters)[at], Whose {})
      == rational.whole(stock.pages)
  }
}

// Says that what's left of anyone's pages in a chapter, and what was taken, make up what it had.
pub spec fn are_taken_once(chapters: [Chapter], untaken: [Stock]) -> Bool {
  untaken.size == chapters.size and every at in 0..chapters.size, whose: Whose {
    own = lineage.contents_of(chapters)[at]
    taken = lineage.count_taken(lineage.sources_of(chapters), at, own, whose)
    scraps.count_in(untaken[at].extract, own, whose).plus(taken) == scraps.count(own, whose)
  }
}

// Says that `after` is what the sources leave of `before`.
pub spec fn is_left(
  after: [Stock],
  before: [Stock],
  sources: [Source],
  chapters: [Chapter],
) -> Bool {
  if before.size != chapters.size or not hold_their_pages(after, chapters) { return false }
  pages_add_up = every at, left in after {
    left.pages + lineage.taken_from(at, sources) == before[at].pages
  }

  pages_add_up and every at in 0..after.size, whose: Whose {
    adds_up(after[at], before[at], sources, at, lineage.contents_of(chapters)[at], whose)
  }
}

pub spec fn adds_up(
  after: Stock,
  before: Stock,
  sources: [Source],
  at: Int,
  own: [Scrap],
  whose: Whose,
) -> Bool {
  scraps.count_in(after.extract, own, whose).plus(lineage.count_taken(sources, at, own, whose))
    == scraps.count_in(before.extract, own, whose)
}

pub spec fn takes_only_before(chapters: [Chapter], end: Int) -> Bool {
  every chapter in chapters {
    every source in chapter.sources { source.chapter < end }
  }
}
