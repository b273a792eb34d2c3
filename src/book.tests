import ./contracts { Contract }
import ./entries { Weight }
import ./helpers { fractions, ratio }

fn by(name: Name) -> Map<Name, Weight> { Map.of_pairs([(name, 1)]) }

// Ann wrote the 30 pages of Basics, and Bo the 10 of Applets.
fn first_edition() -> Book {
  var book = Book("Stet")
  book.add_edition(EditionEntry {
    name: "1",
    royalty: ratio(1, 10),
    contracts: [Contract { author: "Ann" }, Contract { author: "Bo", step_down: [ratio(1, 2)] }],
    chapters: [
      ChapterEntry { title: "Basics", added: 30, writers: by("Ann") },
      ChapterEntry { title: "Applets", added: 10, writers: by("Bo") },
    ],
  })

  book
}

fn edition(name: Name, chapters: List<ChapterEntry>) -> EditionEntry {
  EditionEntry { name, royalty: ratio(1, 10), chapters }
}

fn moved(title: Name, source: Name, pages: Pages? = none) -> ChapterEntry {
  ChapterEntry { title, from: [SourceEntry { chapter: source, pages }] }
}

test "writers divide the rewritten and the added pages by weight" {
  var book = first_edition()
  revised = ChapterEntry {
    ..moved("Basics", "Basics"),
    rewritten: ratio(1, 3),
    added: 10,
    writers: Map.of_pairs([("Ann", 1), ("Bo", 3)]),
  }

  book.add_edition(edition("2", [revised, moved("Applets", "Applets")]))
  expect book.editions[1].contributions == fractions("1/2 1/2")
}

test "cut pages can come back in a later edition, but only once" {
  var book = first_edition()
  book.add_edition(EditionEntry { ..edition("2", [moved("Basics", "Basics")]), retiring: ["Bo"] })
  expect book.editions[1].contributions == fractions("1 0")

  restored = ChapterEntry { title: "Old", from: [SourceEntry { chapter: "Applets", edition: "1" }] }
  book.add_edition(edition("3", [moved("Basics", "Basics"), restored]))
  expect book.editions[2].contributions == fractions("3/4 1/4")
  expect book.editions[2].shares.get(1) == ratio(1, 8)
  expect book.add_edition(edition("4", [restored])) fails Refusal {
    problem: :too_few_pages("Applets", 10, 0),
    ..,
  }
}

fn refusal(chapters: List<ChapterEntry>) -> Text {
  var book = first_edition()
  book.add_edition(EditionEntry { ..edition("2", chapters), retiring: ["Bo"] }) catch e {
    expect book == first_edition()
    return "{e}".trim_prefix(`edition "2", chapter "A": `)
  }

  "accepted"
}

test "a chapter that makes no sense is refused, and the book stays as it was" {
  empty = ChapterEntry { title: "A" }
  basics = moved("A", "Basics")
  expect refusal([]) == `edition "2": it has no chapters`
  expect refusal([empty]) == "it neither takes nor adds any pages"
  expect refusal([basics, moved("A", "Applets")])
    == "another chapter of this edition has this title"
  expect refusal([moved("A", "Basic")]) == `edition "1" has no chapter "Basic"`
  expect refusal([moved("B", "Basics", 20), moved("A", "Basics", 11)])
    == `it takes 11 pages from "Basics", which has 10 left`
  expect refusal([
    ChapterEntry { ..empty, from: [SourceEntry { chapter: "Basics", edition: "2" }] },
  ]) == `there's no edition "2"`
  expect refusal([ChapterEntry { ..basics, added: Int.max_value(), writers: by("Ann") }])
    == "it has too many pages to count"
  expect refusal([ChapterEntry { ..empty, rewritten: ratio(1, 2), added: 5, writers: by("Ann") }])
    == "it's rewritten, but takes no pages from an earlier chapter"
  expect refusal([ChapterEntry { ..basics, added: 1 }])
    == "it has rewritten or added pages, but no writers"
  expect refusal([ChapterEntry { ..basics, writers: by("Ann") }])
    == "it has writers, but no rewritten or added pages"
  expect refusal([ChapterEntry { ..basics, added: 1, writers: by("Bo") }])
    == "Bo has retired, and can't be one of its writers"
  expect refusal([ChapterEntry { ..basics, added: 1, writers: by("Cy") }]) == "Cy has no contract"
}

test "an edition needs a name of its own, and the first has nothing to take from" {
  var book = first_edition(), blank = Book("Stet")
  entry = EditionEntry {
    ..edition("1", [moved("A", "Basics")]),
    contracts: [Contract { author: "Cy" }],
  }

  expect book.add_edition(entry) fails Refusal { problem: :two_editions, .. }
  expect blank.add_edition(entry) fails Refusal { problem: :no_earlier_edition, .. }
}

test "a rearrangement may name the edition that it takes from, and may change the contracts" {
  var book = first_edition()
  rest = SourceEntry { chapter: "Basics", edition: "1", pages: 23 }
  merged = ChapterEntry { title: "Basics", from: [SourceEntry { chapter: "Applets" }, rest] }
  book.add_edition(EditionEntry {
    ..edition("2", [merged, moved("Applets", "Basics", 7)]),
    contracts: [Contract { author: "Cy", floor: ratio(1, 10) }],
    retiring: ["Bo"],
  })

  expect book.editions[1].contributions == fractions("3/4 1/4 0")
}
