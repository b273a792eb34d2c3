// Names that look alike, tried on everything that has a name.
import random { Rng }
import ./accounts { Accounts, PeriodEntry }
import ./book { edition, first_edition, moved }
import ./contracts { Contract }

const gaps: List<Text> = ["", " ", "  ", "\u{a0}", "\u{1680}", "\u{2009}", " \u{2060} "]

// Each row has ways to type one piece of a name, which a reader wouldn't tell apart.
const pieces: List<List<Text>> = [
  ["", "\u{feff}", "\u{200b} "],
  ["Zo\u{eb}", "Zoe\u{308}", "Zoe\u{34f}\u{308}"],
  gaps,
  ["O"],
  gaps,
  ["'", "\u{2019}", "\u{2bc}", "`", "\u{ff40}", "\u{2032}", "\u{b4}", "\u{384}", " \u{301}"],
  gaps,
  ["Neil", "N e i l"],
  gaps,
  ["-", "\u{2010}", "\u{2011}", "\u{2013}", "\u{2212}", "\u{207b}"],
  gaps,
  ["Griffin", "Grif\u{ad}fin", "Gri\u{fb03}n"],
  ["", "\u{200b}", "\u{200d}", "\u{fe0f}"],
]

fn typed_somehow(edit rng: Rng) -> Name {
  Name(pieces.map(ways => ways[rng.below(ways.size)]).join(""))
}

type Named = authors | authors_of_one_edition | editions | chapters | periods

// Tries to make a book, or its accounts, in which two things of one kind have these names.
fn accepts_both(kind: Named, first: Name, second: Name) -> Bool {
  var book = first_edition()
  var earlier = edition("2", [moved("A", "Basics")]), later = edition("3", [moved("A", "A")])
  match kind {
    :authors => {
      earlier.contracts = [Contract { author: first }]
      later.contracts = [Contract { author: second }]
    }
    :authors_of_one_edition =>
      later.contracts = [Contract { author: first }, Contract { author: second }]
    :editions => {
      earlier.name = first
      later.name = second
    }
    :chapters => later.chapters = [moved(first, "A", 10), moved(second, "A", 20)]
    :periods => {
      var kept = Accounts(book)
      kept.add_period(PeriodEntry { name: first })
      kept.add_period(PeriodEntry { name: second }) catch _ { return false }
      return true
    }
  }

  earlier.joining = earlier.contracts.map(contract => contract.author)
  later.joining = later.contracts.map(contract => contract.author)
  book.add_edition(earlier)
  book.add_edition(later) catch _ { return false }
  true
}

test "no two authors, editions, chapters of an edition or periods look the same" (seed: u64) {
  var rng = random.new(seed)
  (first, second) = (typed_somehow(edit rng), typed_somehow(edit rng))
  if first != second { expect not accepts_both(each(Named.all), first, second) }
}

test "spaces don't tell two names apart" {
  expect not accepts_both(:chapters, "Part 2", "Part2")
  expect not accepts_both(:editions, "2 rev", "2rev")
  expect not accepts_both(:periods, "H1", "H 1")
  expect not accepts_both(:authors, "Jo Ann", "Joann")

  // A small sigma has another form at the end of a word.
  expect not accepts_both(:authors, "Νικος Λης", each<Name>("ΝΙΚΟΣ ΛΗΣ", "ΝΙΚΟΣΛΗΣ"))
}

test "an acute accent is an apostrophe only if it's on no letter" {
  kind = each(Named.all)
  expect not accepts_both(kind, "\u{b4}t Hart", each<Name>("'t Hart", "\u{301}t Hart"))
  expect accepts_both(kind, "Ren\u{e9}", each<Name>("Rene'", "Rene\u{b4}"))
}

test "names that a reader can tell apart are accepted" {
  kind = each(Named.all)
  expect accepts_both(kind, "Zoe", "Zo\u{eb}")
  expect accepts_both(kind, "O'Neil", each<Name>("ONeil", "O-Neil"))

  // Persian needs a character that takes no room.
  expect accepts_both(kind, "علی\u{200c}رضا", "رضا")

  // Capitals matter in a title about code, but don't make another person.
  expect accepts_both(kind, "String", "string") == (kind is :editions | :chapters | :periods)
}
