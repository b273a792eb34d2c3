// A book and its editions.
part proofs/book

import json
import ./chapters { are_meant_by, have_own_titles, hold_pages_of, is_made_from, make_chapters }
import ./contracts { Author }
import ./editions { Edition, make_edition }
import ./entries { BookEntry, ChapterEntry, EditionEntry, SourceEntry }
import ./lineage { Chapter, Pages, Source }
import ./names { Name }
import ./problems { Problem, Refusal }
import ./rational
import ./scraps { Whose }
import ./stocks { Stock }

pub type Book {
  pub readonly title: Name,
  pub readonly editions: List<Edition> = [],
  pub readonly chapters: List<Chapter> = [],  // of all the editions, oldest first
  untaken: List<Stock> = [],                  // each chapter's pages that no later one has taken
  internal readonly snapshot: Frozen<Snapshot>,
}
  claim identical(@snapshot.value, Snapshot {
    title: @title,
    editions: @editions,
    chapters: @chapters,
  })
  claim every edition in @editions { edition.first < edition.end <= @chapters.size }
  claim @chapters.size == (@editions.last()?.end else 0)
  // A name means one edition, and a title one chapter of it.
  claim every at, edition in @editions {
    every other in 0..at { @editions[other].name != edition.name }
  }
  claim every edition in @editions { have_own_titles(@chapters[edition.first..edition.end]) }
  // Every page was either kept from an earlier chapter or written by someone.
  claim every chapter in @chapters { chapter.is_accounted_for() }
  claim lineage.have_all_pages(@chapters)
  // No page is taken twice, even by different editions.
  claim stocks.takes_only_before(@chapters, @chapters.size) and @untaken.size == @chapters.size
  claim every at, chapter in @chapters {
    lineage.taken_by(@chapters, at) + @untaken[at].pages == chapter.pages
  }
  // Nor is any page of any one author's.
  claim stocks.hold_their_pages(@untaken, @chapters) and stocks.are_taken_once(@chapters, @untaken)
  // The contributions that an edition holds are always those that its chapters give.
  claim every edition in @editions {
    lineage.are_contributions(edition.contributions, @chapters[..edition.end], edition.first)
  }

// A second copy of a book, which its settlements share so that settling copies nothing. They can't
// share the book's own lists, since a user's code needs those to be Lists, and not Frozen.
internal type Snapshot { title: Name, editions: List<Edition>, chapters: List<Chapter> }

pub Snapshot is Equal

pub fn Book.new(title: Name) -> Book {
  Book { title, snapshot: Frozen.of(Snapshot { title, editions: [], chapters: [] }) }
}

// Reads a BookEntry. An unknown field is refused, since a misspelled "floor" would cost someone.
pub fn Book.from_json(text: [u8]) -> Book fails Refusal | json.Error {
  entry = json.decode_strict<BookEntry>(text)
  var book = Book(entry.title)
  for edition in entry.editions { book.add_edition(edition) }
  book
}

// Everyone who has had a contract, as of the latest edition.
pub fn Book.authors(self) -> List<Author> { @editions.last()?.authors else [] }

// Says that this book is `earlier`, perhaps with more editions.
pub spec fn Book.continues(self, earlier: Book) -> Bool {
  earlier.editions.is_prefix_of(@editions) and earlier.chapters.is_prefix_of(@chapters)
}

// Returns true if this book continues the one that the snapshot is of, and has its title.
internal fn Book.starts_with(self, snapshot: Snapshot) -> Bool {
  claim every earlier: Book {
    if identical(earlier.snapshot.value, snapshot) {
      result == (@title == earlier.title and @continues(earlier))
    }
  }

  @title == snapshot.title
    and @editions.first_items(snapshot.editions.size) == snapshot.editions
    and every at, chapter in snapshot.chapters { @chapters.get(at)?.is_same_as(chapter) else false }
}

// Fails if the entry doesn't fit the book.
pub fn Book.add_edition(edit self, entry: EditionEntry) fails Refusal {
  claim if fails { identical(self, old self) }
  claim @continues(old self)
  claim if succeeds { @editions.size == (old @editions).size + 1 }

  // The new edition has the name and the rates that were entered.
  claim if succeeds {
    edition = @editions[@editions.size - 1]
    edition.name == entry.name
      and edition.royalty == entry.royalty
      and edition.chapter_royalty == (entry.chapter_royalty else entry.royalty)
  }

  // Each chapter is as it was entered. A source takes as many pages as it says, and with `by`
  // they're all that author's.
  claim if succeeds {
    made = @chapters[(old @chapters).size..]
    made.size == entry.chapters.size and every at, chapter in made {
      entered = entry.chapters[at]
      entered.describes(chapter, @authors())
        and entries.describe_sources(entered.ordered_sources(), chapter.sources, @authors())
        and hold_pages_of(chapter.sources, old @chapters)
    }
  }

  // Everyone keeps their position, which is how contributions, shares and payments know them. Their
  // contract and their retirement change only as the entry says.
  claim if succeeds {
    (before, after) = ((old self).authors(), @authors())
    contracts.keep_places(before, after)
      and contracts.have_contracts(after, before, entry.contracts)
      and contracts.have_retirements(after, before, entry.retiring, entry.returning)
  }

  // Nobody's floor or step-down ends unless a contract says so.
  claim if succeeds {
    contracts.change_as_signed(@authors(), (old self).authors(), entry.contracts)
  }

  // After the first edition, a contract alone never makes an author.
  claim if succeeds {
    entry.admits(@authors()[(old self).authors().size..], (old @editions).is_empty())
  }

  // Moving, splitting or merging chapters without rewriting them changes nobody's contribution.
  claim if succeeds and (old @editions).last() is some(previous) {
    if entry.only_rearranges(previous.name, (old @chapters)[previous.first..]) {
      lineage.are_unchanged(previous.contributions, @editions[@editions.size - 1].contributions)
    }
  }

  // `make_chapters` fails with a Refusal of its own, which can name the chapter.
  {
    @check_edition_name(entry.name)
    authors = contracts.next_authors(@authors(), entry.contracts, entry.retiring, entry.returning)
    @check_newcomers(entry, authors[@authors().size..])

    var untaken = copy @untaken
    added = make_chapters(self, entry, authors, edit untaken)
    edition = make_edition(entry, authors, @chapters + added, @chapters.size)
    proof rearranging_changes_no_contribution(self, entry, edition, added, untaken)
    @append(edition, added, untaken)
  } catch Problem(problem) {
    fail Refusal { edition: entry.name, problem }
  }
}

// This is the only change that's ever made to a book. `untaken` is what the `added` chapters have
// left of the earlier ones.
fn Book.append(
  edit self,
  take edition: Edition,
  take added: List<Chapter>,
  take untaken: List<Stock>,
) {
  proved require @can_append(edition, added, untaken)
  claim identical(@editions, old @editions + [old edition])
  claim identical(@chapters, old @chapters + old added)

  fresh = added.map(chapter => Stock.all_of(chapter))
  proof appending_keeps_count(self, added, untaken, fresh)

  // A settlement keeps the snapshot as it was. If nothing shares it, it isn't copied.
  @snapshot.edit_value(snapshot => {
    snapshot.editions.push(edition)
    snapshot.chapters.extend(added)
  })

  @editions.push(edition)
  @chapters.append(added)
  @untaken = untaken + fresh
}

fn Book.check_edition_name(self, name: Name) {
  claim if succeeds {
    every edition in @editions { edition.name != name }
  }

  known = @editions.map(edition => edition.name[..])
  if names.find_look_alike(:title, [name], known) is not none { fail Problem.two_editions }
}

// A typo in a changed contract would otherwise make a new author, who would draw its floor.
fn Book.check_newcomers(self, entry: EditionEntry, newcomers: [Author]) {
  claim succeeds == entry.admits(newcomers, @editions.is_empty())

  for name in entry.joining {
    if contracts.position_of(newcomers, name) is none { fail Problem.not_new(name) }
  }

  if @editions.is_empty() { return }
  for author in newcomers {
    name = author.name()
    is_writer = entry.chapters.any(chapter => chapter.writers.has(name))
    if not is_writer and not entry.joining.has(name) { fail Problem.not_joining(name) }
  }
}

pub fn Book.find_edition(self, name: Name) -> Size fails Problem {
  @editions.find_where(edition => edition.name == name) else fail Problem.unknown_edition(name)
}

pub fn Book.find_chapter(self, edition_at: Size, title: Name) -> Size fails Problem {
  edition = @editions[edition_at]
  found = @chapters[edition.first..edition.end].find_where(chapter => chapter.title == title)
  edition.first + (found else fail Problem.unknown_chapter(edition.name, title))
}

pub data Cut { chapter: Size, pages: Pages }

// Returns the pages of the previous edition that this one didn't take.
pub fn Book.cut_pages(self, edition_at: Size) -> List<Cut> {
  previous = @editions.get(edition_at - 1) else return []
  edition = @editions[edition_at]
  sources = @chapters[edition.first..edition.end].flat_map(chapter => chapter.sources)

  var cut = List<Cut>()
  for chapter in previous.first..previous.end {
    taken = sources.sum(source => if source.chapter == chapter { source.pages } else { 0 })
    if Pages.of(@chapters[chapter].pages - taken) is some(pages) {
      cut.push(Cut { chapter, pages })
    }
  }

  cut
}
