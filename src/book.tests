import ./contracts { Contract, StepDown }
import ./entries { Weight }
import ./fraction { Portion }
import ./helpers { fractions, ratio, verdict }
import ./problems { Term }

fn by(name: Name) -> Map<Name, Weight> { Map.of_pairs([(name, 1)]) }

// Ann wrote the 30 pages of Basics, and Bo the 10 of Applets.
pub fn first_edition() -> Book {
  var book = Book("Stet")
  book.add_edition(EditionEntry {
    name: "1",
    royalty: ratio(1, 10),
    contracts: [Contract { author: "Ann" }, Contract { author: "Bo", step_down: [ratio(1, 2)] }],
    chapters: [
      ChapterEntry { title: "Basics", added: 30, writers: by("Ann") },
      ChapterEntry { title: "Applets", added: 10, writers: by("Bo") },
    ],
  })

  book
}

pub fn edition(name: Name, chapters: List<ChapterEntry>) -> EditionEntry {
  EditionEntry { name, royalty: ratio(1, 10), chapters }
}

pub fn moved(title: Name, source: Name, pages: Pages? = none) -> ChapterEntry {
  ChapterEntry { title, from: [SourceEntry { chapter: source, pages }] }
}

test "writers divide the rewritten and the added pages by weight" {
  var book = first_edition()
  revised = ChapterEntry {
    ..moved("Basics", "Basics"),
    rewritten: ratio(1, 3),
    added: 10,
    writers: Map.of_pairs([("Ann", 1), ("Bo", 3)]),
  }

  book.add_edition(edition("2", [revised, moved("Applets", "Applets")]))
  expect book.editions[1].contributions == fractions("1/2 1/2")
}

test "cut pages can come back in a later edition, but only once" {
  var book = first_edition()
  book.add_edition(EditionEntry { ..edition("2", [moved("Basics", "Basics")]), retiring: ["Bo"] })
  expect book.editions[1].contributions == fractions("1 0")

  restored = ChapterEntry { title: "Old", from: [SourceEntry { chapter: "Applets", edition: "1" }] }
  book.add_edition(edition("3", [moved("Basics", "Basics"), restored]))
  expect book.editions[2].contributions == fractions("3/4 1/4")
  expect book.editions[2].shares.get(1) == ratio(1, 8)
  expect book.add_edition(edition("4", [restored])) fails Refusal {
    problem: :too_few_pages("Applets", 10, 0),
    ..,
  }
}

fn verdict_on(chapters: List<ChapterEntry>) -> Text {
  var book = first_edition()
  entry = EditionEntry { ..edition("2", chapters), retiring: ["Bo"] }
  words = verdict(() => book.add_edition(entry))
  expect words == "accepted" or book == first_edition()
  words.trim_prefix(`edition "2", chapter "A": `)
}

test "a chapter that makes no sense is refused, and the book stays as it was" {
  empty = ChapterEntry { title: "A" }
  basics = moved("A", "Basics")
  expect verdict_on([]) == `edition "2": it has no chapters`
  expect verdict_on([empty]) == "it neither takes nor adds any pages"
  expect verdict_on([basics, moved("A", "Applets")])
    == "another chapter of this edition has this title"
  expect verdict_on([moved("A", "Basic")]) == `edition "1" has no chapter "Basic"`
  expect verdict_on([moved("B", "Basics", 20), moved("A", "Basics", 11)])
    == `it takes 11 pages from "Basics", which has 10 left`
  expect verdict_on([moved("B", "Basics", 20), basics])
    == `it takes 30 pages from "Basics", which has 10 left`
  expect verdict_on([
    ChapterEntry { ..empty, from: [SourceEntry { chapter: "Basics", edition: "2" }] },
  ]) == `there's no edition "2"`
  expect verdict_on([ChapterEntry { ..basics, added: Int.max_value(), writers: by("Ann") }])
    == "it has too many pages to count"
  expect verdict_on([
    ChapterEntry { ..empty, rewritten: ratio(1, 2), added: 5, writers: by("Ann") },
  ]) == "it's rewritten, but takes no pages from an earlier chapter"
  expect verdict_on([ChapterEntry { ..basics, added: 1 }])
    == "it has rewritten or added pages, but no writers"
  expect verdict_on([ChapterEntry { ..basics, writers: by("Ann") }])
    == "it has writers, but no rewritten or added pages"
  expect verdict_on([ChapterEntry { ..basics, added: 1, writers: by("Bo") }])
    == "Bo has retired, and can't be one of its writers"
  expect verdict_on([ChapterEntry { ..basics, added: 1, writers: by("Cy") }])
    == "Cy has no contract"
}

test "an edition needs a name of its own, and the first has nothing to take from" {
  var book = first_edition(), blank = Book("Stet")
  entry = EditionEntry {
    ..edition("1", [moved("A", "Basics")]),
    contracts: [Contract { author: "Cy" }],
  }

  expect book.add_edition(entry) fails Refusal { problem: :two_editions, .. }
  expect blank.add_edition(entry) fails Refusal { problem: :no_earlier_edition, .. }
}

test "a rearrangement may name the edition that it takes from, and may change the contracts" {
  var book = first_edition()
  rest = SourceEntry { chapter: "Basics", edition: "1", pages: 23 }
  merged = ChapterEntry { title: "Basics", from: [SourceEntry { chapter: "Applets" }, rest] }
  book.add_edition(EditionEntry {
    ..edition("2", [merged, moved("Applets", "Basics", 7)]),
    contracts: [Contract { author: "Cy", floor: ratio(1, 10) }],
    joining: ["Cy"],
    retiring: ["Bo"],
  })

  expect book.editions[1].contributions == fractions("3/4 1/4 0")
}

test "a later edition's new author has to write or be joining, and only a new one can join" {
  (name, is_first) = (each<Name>("Bo", "Cy"), each(false, true))
  (signs, writes, joins) = (each(false, true), each(false, true), each(false, true))
  var book = if is_first { Book("Stet") } else { first_edition() }
  var entry = EditionEntry {
    ..edition("2", [ChapterEntry { title: "A", added: 1, writers: by("Ann") }]),
    contracts: [Contract { author: "Ann" }],
  }

  if signs {
    entry.contracts.push(Contract { author: name, floor: ratio(1, 10), step_down: [] })
  }

  if writes {
    entry.chapters.push(ChapterEntry { title: "B", added: 1, writers: by(name) })
  }

  if joins { entry.joining.push(name) }

  is_valid = if name == "Bo" and not is_first {
    not joins
  } else if signs {
    is_first or writes or joins
  } else {
    not writes and not joins
  }

  book.add_edition(entry) catch refused {
    expect not is_valid and "{refused}".contains(name)
    return
  }

  expect is_valid
}

test "a new contract is accepted unless it leaves out a term that its author has" {
  floors: List<Portion?> = [none, ratio(0, 1), ratio(1, 10)]
  step_downs: List<StepDown?> = [none, [], [ratio(0, 1)], [ratio(1, 1)]]
  first = Contract { author: "Ann", floor: each(floors), step_down: each(step_downs) }
  second = Contract { author: "Ann", floor: each(floors), step_down: each(step_downs) }

  var book = first_edition()
  book.add_edition(EditionEntry { ..edition("2", [moved("A", "Basics")]), contracts: [first] })
  book.add_edition(edition("3", [moved("A", "A")]))
  entry = EditionEntry { ..edition("4", [moved("A", "A")]), contracts: [second] }

  var missing = List<Term>()
  if floors[2..].has(first.floor) and second.floor is none { missing.push(:floor) }
  if step_downs[2..].has(first.step_down) and second.step_down is none { missing.push(:step_down) }
  if missing.is_empty() {
    expect book.add_edition(entry) succeeds
  } else {
    expect book.add_edition(entry) fails Refusal {
      edition: "4",
      problem: :left_out("Ann", missing),
      ..,
    }
  }
}
