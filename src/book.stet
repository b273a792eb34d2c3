// A book and its editions.
part proofs/book

import json
import ./chapters { are_meant_by, have_own_titles, hold_pages_of, is_made_from, make_chapters }
import ./contracts { Author }
import ./entries { BookEntry, ChapterEntry, EditionEntry, SourceEntry }
import ./extracts { Extract }
import ./fraction { Count, Fraction, Portion }
import ./lineage { Chapter, Pages, Source, Writing }
import ./names { Name }
import ./problems { Problem, Refusal }
import ./rational { Rational }
import ./scraps { Scrap, Whose }
import ./shares { Shares }
import ./stocks { Shortfall, Stock }

pub type Book {
  pub readonly title: Name,
  pub readonly editions: List<Edition> = [],
  pub readonly chapters: List<Chapter> = [],  // of all the editions, oldest first
  untaken: List<Stock> = [],                  // each chapter's pages that no later one has taken
  pub readonly snapshot: Frozen<Snapshot>,
}
  claim identical(@snapshot.value, Snapshot {
    title: @title,
    editions: @editions,
    chapters: @chapters,
  })
  claim every edition in @editions { edition.first < edition.end <= @chapters.size }
  claim @chapters.size == (@editions.last()?.end else 0)
  // A name means one edition, and a title one chapter of it.
  claim every at, edition in @editions {
    every other in 0..at { @editions[other].name != edition.name }
  }
  claim every edition in @editions { have_own_titles(@chapters[edition.first..edition.end]) }
  // Every page was either kept from an earlier chapter or written by someone.
  claim every chapter in @chapters { chapter.is_accounted_for() }
  claim lineage.have_all_pages(@chapters)
  // No page is taken twice, even by different editions.
  claim stocks.takes_only_before(@chapters, @chapters.size) and @untaken.size == @chapters.size
  claim every at, chapter in @chapters {
    lineage.taken_by(@chapters, at) + @untaken[at].pages == chapter.pages
  }
  // Nor is any page of any one author's.
  claim stocks.hold_their_pages(@untaken, @chapters) and stocks.are_taken_once(@chapters, @untaken)
  // The contributions that an edition holds are always those that its chapters give.
  claim every edition in @editions {
    lineage.are_contributions(edition.contributions, @chapters[..edition.end], edition.first)
  }

// A book as it was at one time. Each settlement keeps one, and those of one book all share it.
pub type Snapshot { title: Name, editions: List<Edition>, chapters: List<Chapter> }

pub Snapshot is Equal  // so that a user can compare settlements

pub spec fn Snapshot.is_continued_by(self, book: Book) -> Bool {
  @editions.is_prefix_of(book.editions) and @chapters.is_prefix_of(book.chapters)
}

// Returns true if the book is the one in this snapshot, perhaps with more editions.
pub fn Snapshot.is_start_of(self, book: Book) -> Bool {
  claim result == (@title == book.title and @is_continued_by(book))

  @title == book.title
    and @editions == book.editions.first_items(@editions.size)
    and every at, chapter in @chapters { book.chapters.get(at)?.is_same_as(chapter) else false }
}

pub type Edition {
  pub readonly name: Name,
  pub readonly royalty: Portion,
  pub readonly chapter_royalty: Portion,
  pub readonly first: Size,  // Its chapters are the book's `chapters[first..end]`.
  pub readonly end: Size,
  pub readonly authors: List<Author>,
  pub readonly contributions: List<Fraction>,
  pub readonly shares: Shares,
}
  claim contracts.have_own_names(@authors)
  // Every author has a share, and none is below that author's floor.
  claim @shares.parts.size == @authors.size
  claim every at, author in @authors { @shares.is_at_least(at, author.contract.floor) }
  // Every author has a contribution, and they total one.
  claim @contributions.size == @authors.size
    and fraction.sum_of(@contributions) == rational.whole(1)
  // A retired author gets their stepped-down contribution or their floor, whichever is more.
  claim every at, author in @authors {
    if author.editions_retired > 0 {
      @shares.value(at) == author.retirement_share(@contributions[at])
    }
  }
  // The active authors divide the rest by contribution, as far as their own floors allow.
  claim contracts.divide_by_weight(@authors, @contributions, @shares)

pub fn Book.new(title: Name) -> Book {
  Book { title, snapshot: Frozen.of(Snapshot { title, editions: [], chapters: [] }) }
}

// Reads a BookEntry. An unknown field is refused, since a misspelled "floor" would cost someone.
pub fn Book.from_json(text: [u8]) -> Book fails Refusal | json.Error {
  entry = json.decode_strict<BookEntry>(text)
  var book = Book(entry.title)
  for edition in entry.editions { book.add_edition(edition) }
  book
}

// Everyone who has had a contract, as of the latest edition.
pub fn Book.authors(self) -> List<Author> { @editions.last()?.authors else [] }

// Says that this book is `earlier`, perhaps with more editions.
pub spec fn Book.continues(self, earlier: Book) -> Bool {
  earlier.editions.is_prefix_of(@editions) and earlier.chapters.is_prefix_of(@chapters)
}

// Fails if the entry doesn't fit the book.
pub fn Book.add_edition(edit self, entry: EditionEntry) fails Refusal {
  claim if fails { identical(self, old self) }
  claim @continues(old self)
  claim if succeeds { @editions.size == (old @editions).size + 1 }

  // The new edition has the name, the rates and the chapters that were entered.
  claim if succeeds {
    edition = @editions[@editions.size - 1]
    edition.name == entry.name
      and edition.royalty == entry.royalty
      and edition.chapter_royalty == (entry.chapter_royalty else entry.royalty)
  }

  claim if succeeds {
    made = @chapters[(old @chapters).size..]
    made.size == entry.chapters.size
      and every at, chapter in made { entry.chapters[at].describes(chapter, @authors()) }
  }

  // A source takes as many pages as it says, and with `by` they're all that author's.
  claim if succeeds {
    made = @chapters[(old @chapters).size..]
    made.size == entry.chapters.size and every at, chapter in made {
      entries.describe_sources(entry.chapters[at].ordered_sources(), chapter.sources, @authors())
        and hold_pages_of(chapter.sources, old @chapters)
    }
  }

  // Everyone keeps their position, which is how contributions, shares and payments know them. Their
  // contract and their retirement change only as the entry says.
  claim if succeeds {
    (before, after) = ((old self).authors(), @authors())
    contracts.keep_places(before, after)
      and contracts.have_contracts(after, before, entry.contracts)
      and contracts.have_retirements(after, before, entry.retiring, entry.returning)
  }

  // Nobody's floor or step-down ends unless a contract says so.
  claim if succeeds {
    contracts.change_as_signed(@authors(), (old self).authors(), entry.contracts)
  }

  // After the first edition, a contract alone never makes an author.
  claim if succeeds {
    entry.admits(@authors()[(old self).authors().size..], (old @editions).is_empty())
  }

  // Moving, splitting or merging chapters without rewriting them changes nobody's contribution.
  claim if succeeds and (old @editions).last() is some(previous) {
    if entry.only_rearranges(previous.name, (old @chapters)[previous.first..]) {
      lineage.are_unchanged(previous.contributions, @editions[@editions.size - 1].contributions)
    }
  }

  known = @editions.map(edition => edition.name[..])
  if names.find_look_alike(:title, [entry.name], known) is not none {
    fail Refusal { edition: entry.name, problem: :two_editions }
  }

  authors = contracts.next_authors(
    @authors(),
    entry.contracts,
    entry.retiring,
    entry.returning,
  ) catch problem {
    fail Refusal { edition: entry.name, problem }
  }

  @check_newcomers(entry, authors[@authors().size..]) catch problem {
    fail Refusal { edition: entry.name, problem }
  }

  var untaken = copy @untaken
  added = make_chapters(self, entry, authors, edit untaken)
  chapters = @chapters + added
  contributions =
    lineage.contributions(lineage.trace_credits(chapters, @chapters.size), authors.size)
  edition_shares = contracts.edition_shares(authors, contributions) catch problem {
    fail Refusal { edition: entry.name, problem }
  }

  prove identical(chapters[..@chapters.size], @chapters)
    and identical(chapters[@chapters.size..], added)
  proof lineage.later_have_all_pages(chapters, @chapters.size)
  proof if @editions.last() is some(previous)
      and entry.only_rearranges(previous.name, @chapters[previous.first..]) {
    makes_rearrangement(self, previous, entry, chapters, untaken)
    lineage.moving_changes_no_contribution(
      chapters, previous.first, @chapters.size, previous.contributions, contributions,
    )
  }

  @editions.push(Edition {
    name: entry.name,
    royalty: entry.royalty,
    chapter_royalty: entry.chapter_royalty else entry.royalty,
    first: @chapters.size,
    end: chapters.size,
    authors,
    contributions,
    shares: edition_shares,
  })

  prove every at in @chapters.size..chapters.size { lineage.taken_by(chapters, at) == 0 } by {
    stocks.takes_nothing_later(chapters, @chapters.size, at)
  }

  prove every at in 0..@chapters.size {
    lineage.taken_by(chapters, at) == lineage.taken_by(@chapters, at) + lineage.taken_by(added, at)
  }

  prove every at in 0..@chapters.size {
    untaken[at].pages + lineage.taken_by(added, at) == @untaken[at].pages
  } by {
    lineage.taken_by_sources(added, at)
  }

  fresh = added.map(chapter => Stock.all_of(chapter))
  proof stocks.restocks(@chapters, added, @untaken, untaken, fresh)
  @untaken = untaken + fresh
  @chapters = chapters

  // A settlement keeps the snapshot as it was. If nothing shares it, it isn't copied.
  @snapshot.edit_value(snapshot => {
    snapshot.editions.push(@editions[@editions.size - 1])
    snapshot.chapters.extend(added)
  })
}

// A typo in a changed contract would otherwise make a new author, who would draw its floor.
fn Book.check_newcomers(self, entry: EditionEntry, newcomers: [Author]) {
  claim succeeds == entry.admits(newcomers, @editions.is_empty())

  for name in entry.joining {
    if contracts.position_of(newcomers, name) is none { fail Problem.not_new(name) }
  }

  if @editions.is_empty() { return }
  for author in newcomers {
    name = author.name()
    is_writer = entry.chapters.any(chapter => chapter.writers.has(name))
    if not is_writer and not entry.joining.has(name) { fail Problem.not_joining(name) }
  }
}

pub fn Book.find_edition(self, name: Name) -> Size fails Problem {
  @editions.find_where(edition => edition.name == name) else fail Problem.unknown_edition(name)
}

pub fn Book.find_chapter(self, edition_at: Size, title: Name) -> Size fails Problem {
  edition = @editions[edition_at]
  found = @chapters[edition.first..edition.end].find_where(chapter => chapter.title == title)
  edition.first + (found else fail Problem.unknown_chapter(edition.name, title))
}

pub data Cut { chapter: Size, pages: Pages }

// Returns the pages of the previous edition that this one didn't take.
pub fn Book.cut_pages(self, edition_at: Size) -> List<Cut> {
  previous = @editions.get(edition_at - 1) else return []
  edition = @editions[edition_at]
  sources = @chapters[edition.first..edition.end].flat_map(chapter => chapter.sources)

  var cut = List<Cut>()
  for chapter in previous.first..previous.end {
    taken = sources.sum(source => if source.chapter == chapter { source.pages } else { 0 })
    if Pages.of(@chapters[chapter].pages - taken) is some(pages) {
      cut.push(Cut { chapter, pages })
    }
  }

  cut
}
