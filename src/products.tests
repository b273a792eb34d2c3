import ./contracts { Contract }
import ./entries { ChapterEntry, EditionEntry, SourceEntry }
import ./helpers { fractions, ratio }

// Bo's Basics is split in the second edition, where Bo has retired and Ann rewrites half of Types.
fn two_editions() -> Book {
  var book = Book("Stet")
  book.add_edition(EditionEntry {
    name: "1",
    royalty: ratio(1, 10),
    contracts: [Contract { author: "Ann" }, Contract { author: "Bo", step_down: [ratio(1, 2)] }],
    chapters: [ChapterEntry { title: "Basics", added: 30, writers: Map.of_pairs([("Bo", 1)]) }],
  })

  book.add_edition(EditionEntry {
    name: "2",
    royalty: ratio(1, 10),
    chapter_royalty: ratio(1, 4),
    retiring: ["Bo"],
    chapters: [
      ChapterEntry { title: "Values", from: [SourceEntry { chapter: "Basics", pages: 10 }] },
      ChapterEntry {
        title: "Types",
        from: [SourceEntry { chapter: "Basics", pages: 20 }],
        rewritten: ratio(1, 2),
        writers: Map.of_pairs([("Ann", 1)]),
      },
    ],
  })

  book
}

fn shares_in(edition: Name, chapter: Name?) -> List<Fraction> {
  book = two_editions()
  stakes(book, find(book, edition, chapter)).map(stake => stake.share)
}

test "each edition and each chapter has its own shares" {
  expect shares_in("1", each(none, "Basics")) == fractions("0 1")
  expect shares_in("2", none) == fractions("2/3 1/3")
  expect shares_in("2", "Values") == fractions("1/2 1/2")
  expect shares_in("2", "Types") == fractions("3/4 1/4")
  expect shares_in("2", "Basics") fails :unknown_chapter("2", "Basics")
  expect shares_in("3", none) fails :unknown_edition("3")
}

test "an ancestry follows only the chapters that lead to the product" {
  book = two_editions()
  credit = Credit { author: 1, chapter: 0, written: ratio(30, 1), surviving: ratio(20, 1) }
  expect stakes(book, find(book, "2", none))[1].ancestry == [Origin { credit, route: [1, 2] }]
  expect stakes(book, find(book, "2", "Types"))[1].ancestry
    == [Origin { credit: Credit { ..credit, surviving: ratio(10, 1) }, route: [2] }]
}

test "a chapter has the book's royalty rate unless it's given another" {
  book = two_editions()
  expect royalty_rate(book, find(book, "1", "Basics")) == ratio(1, 10)
  expect royalty_rate(book, find(book, "2", none)) == ratio(1, 10)
  expect royalty_rate(book, find(book, "2", "Types")) == ratio(1, 4)
}
