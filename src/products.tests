import random { Rng }
import ./contracts { Contract }
import ./entries { ChapterEntry, EditionEntry, SourceEntry }
import ./helpers { fractions, ratio, shares_in }
import ./histories
import ./model { Model }
import ./problems { Refusal }

// Bo's Basics is split in the second edition, where Bo has retired and Ann rewrites half of Types.
fn two_editions() -> Book {
  var book = Book("Stet")
  book.add_edition(EditionEntry {
    name: "1",
    royalty: ratio(1, 10),
    contracts: [Contract { author: "Ann" }, Contract { author: "Bo", step_down: [ratio(1, 2)] }],
    chapters: [ChapterEntry { title: "Basics", added: 30, writers: Map.of_pairs([("Bo", 1)]) }],
  })

  book.add_edition(EditionEntry {
    name: "2",
    royalty: ratio(1, 10),
    chapter_royalty: ratio(1, 4),
    retiring: ["Bo"],
    chapters: [
      ChapterEntry { title: "Values", from: [SourceEntry { chapter: "Basics", pages: 10 }] },
      ChapterEntry {
        title: "Types",
        from: [SourceEntry { chapter: "Basics", pages: 20 }],
        rewritten: ratio(1, 2),
        writers: Map.of_pairs([("Ann", 1)]),
      },
    ],
  })

  book
}

test "each edition and each chapter has its own shares" {
  book = two_editions()
  expect shares_in(book, "1", each(none, "Basics")) == fractions("0 1")
  expect shares_in(book, "2", none) == fractions("2/3 1/3")
  expect shares_in(book, "2", "Values") == fractions("1/2 1/2")
  expect shares_in(book, "2", "Types") == fractions("3/4 1/4")
  expect shares_in(book, "2", "Basics") fails :unknown_chapter("2", "Basics")
  expect shares_in(book, "3", none) fails :unknown_edition("3")
}

test "an ancestry follows only the chapters that lead to the product" {
  book = two_editions()
  credit = Credit { author: 1, chapter: 0, written: ratio(30, 1), surviving: ratio(20, 1) }
  expect stakes(book, find(book, "2", none))[1].ancestry == [Origin { credit, route: [1, 2] }]
  expect stakes(book, find(book, "2", "Types"))[1].ancestry
    == [Origin { credit: Credit { ..credit, surviving: ratio(10, 1) }, route: [2] }]
}

test "a chapter has the book's royalty rate unless it's given another" {
  book = two_editions()
  expect royalty_rate(book, find(book, "1", "Basics")) == ratio(1, 10)
  expect royalty_rate(book, find(book, "2", none)) == ratio(1, 10)
  expect royalty_rate(book, find(book, "2", "Types")) == ratio(1, 4)
}

fn products_of(book: Book, edition: Size) -> List<Product> {
  (first, end) = (book.editions[edition].first, book.editions[edition].end)
  [Product { edition }]
    + List.filled_by(end - first, at => Product { edition, chapter: first + at })
}

fn place(book: Book, at: Size) -> (Text, Text) {
  (book.editions[book.chapters[at].edition].name, book.chapters[at].title)
}

fn expect_ancestry(book: Book, stake: Stake, plain: Model, title: Text?) {
  own = plain.scraps(title).filter(scrap => scrap.author == stake.author.name())
  expect stake.ancestry.size == Set.of(own.map(scrap => scrap.path[0])).size
  expect stake.ancestry.map(origin => origin.credit.chapter).is_sorted()
  for origin in stake.ancestry {
    expect origin.route.is_sorted() and Set.of(origin.route).size == origin.route.size
    expect model.exact(origin.credit.written)
      == plain.written(stake.author.name(), place(book, origin.credit.chapter))
    from_there = own.filter(scrap => scrap.path[0] == place(book, origin.credit.chapter))
    expect model.exact(origin.credit.surviving) == model.sum(from_there.map(scrap => scrap.pages))
    expect Set.of(origin.route.map(at => place(book, at)))
      == Set.of(from_there.flat_map(scrap => copy scrap.path[1..]))
  }
}

// Picks a chapter of any edition, and an author. Checks that one page more than they have left
// there is refused, and adds a chapter that brings back some of them, if they're free.
fn bring_back_by_author(edit rng: Rng, book: Book, plain: Model, edit entry: EditionEntry) {
  at = rng.below(book.chapters.size)
  (edition, chapter) = place(book, at)
  by: Name = book.authors()[rng.below(book.authors().size)].name()
  left = plain.whole_pages_left(by, (edition, chapter))
  source = SourceEntry { chapter, edition, pages: left + 1, by }

  var other = copy book
  found = ChapterEntry { title: "Found", from: [source] }
  too_many = EditionEntry { name: entry.name, royalty: entry.royalty, chapters: [found] }
  other.add_edition(too_many) catch refused {
    expect "{refused}".contains("by {by} from \"{chapter}\", which has {left} whole page")
  }

  expect other == book

  latest = book.editions[book.editions.size - 1].name
  is_in_use = entry.chapters
    .flat_map(each => each.from)
    .any(each => each.chapter == chapter and (each.edition else latest) == edition)
  if left == 0 or is_in_use { return }
  entry.chapters.push(ChapterEntry {
    ..found,
    from: [SourceEntry { ..source, pages: 1 + rng.below(left) }],
  })
}

test "contributions, shares and ancestry agree with a plain model" (seed: u64) {
  set_time_limit(120s)
  var rng = random.new(seed), book = Book("Stet"), plain = Model()
  for edition in 0..5 {
    var entry = histories.revision(edit rng, book)
    if edition > 0 { bring_back_by_author(edit rng, book, plain, edit entry) }
    plain.add_edition(entry)
    edition_shares = plain.edition_shares() else {
      expect book.add_edition(entry) fails Refusal { problem: :overpromised(_), .. }
      return
    }

    book.add_edition(entry)
    for product in products_of(book, edition) {
      title: Text? = product.chapter.map(at => book.chapters[at].title)
      found = stakes(book, product)
      expect found.map(stake => model.exact(stake.contribution)) == plain.contributions(title)
      expect found.map(stake => model.exact(stake.share))
        == (title.map(chapter => plain.chapter_shares(chapter)) else edition_shares)
      for stake in found { expect_ancestry(book, stake, plain, title) }
    }
  }
}

test "rearranging changes no contribution, and no edition changes an older one" (seed: u64) {
  set_time_limit(120s)
  var rng = random.new(seed), book = Book("Stet")
  var seen = List<(Product, List<Stake>)>()
  for edition in 0..6 {
    if edition > 0 and rng.below(2) == 0 {
      expect book.add_edition(histories.rearrangement(edit rng, book)) succeeds
      expect book.editions[edition].contributions == book.editions[edition - 1].contributions
      (previous, first) = (book.editions[edition - 1].first, book.editions[edition].first)
      expect lineage.trace_credits(book.chapters, first)
        == lineage.trace_credits(book.chapters[..first], previous)
    } else if histories.try_revision(edit rng, edit book) is none {
      break
    }

    for product in products_of(book, edition) { seen.push((product, stakes(book, product))) }
  }

  for (product, before) in seen { expect stakes(book, product) == before }
}

// Cuts a page off each source of the chapters that nobody wrote in, and reverses the edition.
fn split_and_moved(entry: EditionEntry) -> EditionEntry {
  var chapters = copy entry.chapters, offcuts = List<ChapterEntry>()
  for edit chapter in chapters {
    if not chapter.writers.is_empty() { continue }
    for edit source in chapter.from {
      pages = source.pages else panic("a generated source gives its pages")
      if pages == 1 { continue }
      offcuts.push(ChapterEntry {
        title: "Offcut {offcuts.size}",
        from: [SourceEntry { ..source, pages: 1 }],
      })

      source.pages = pages - 1
    }
  }

  EditionEntry { ..entry, chapters: (chapters + offcuts).reversed() }
}

test "moving or splitting changes nothing in an edition that also rewrites and cuts" (seed: u64) {
  set_time_limit(120s)
  var rng = random.new(seed), book = Book("Stet")
  for edition in 0..5 {
    var other = copy book
    entry = histories.try_revision(edit rng, edit book) else break
    other.add_edition(split_and_moved(entry))
    expect other.editions[edition].contributions == book.editions[edition].contributions
    expect other.editions[edition].shares == book.editions[edition].shares
  }
}
