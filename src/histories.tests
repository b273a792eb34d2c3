// Makes up editions that can follow a book's, and periods of its sales, to test the rules on many
// histories.
import random { Rng }
import ./accounts { Advance, PeriodEntry }
import ./book { Book }
import ./contracts { Contract, StepDown, Terms }
import ./entries { ChapterEntry, EditionEntry, SourceEntry }
import ./fraction { Portion }
import ./helpers { fractions, ratio }
import ./money { Money }
import ./names { Name }
import ./problems { Refusal }
import ./products { Product }
import ./sales { Sale }

const people: List<Name> = ["Ann", "Bo", "Cy", "Di"]
const step_downs: List<Text> = ["", "0", "1/2", "1 2/3 10%"]

fn pick<T: Copy + Owned>(edit rng: Rng, choices: [T]) -> T { choices[rng.below(choices.size)] }

// An edition that only moves, splits and merges the previous one's chapters.
pub fn rearrangement(edit rng: Rng, book: Book) -> EditionEntry {
  var chapters = List.filled_by(1 + rng.below(4), at => ChapterEntry { title: "Chapter {at}" })
  if book.editions.last() is some(previous) {
    names_writers = rng.below(3) > 0
    for at in previous.first..previous.end {
      var sources = if names_writers { sources_by_writers(edit rng, book, at) } else { [] }
      rest = book.chapters[at].pages - sources.sum(source => source.pages else 0)
      split = rng.below(rest + 1)
      for pages in [split, rest - split] {
        if pages > 0 {
          sources.push(SourceEntry { chapter: book.chapters[at].title, pages })
        }
      }

      rng.shuffle(edit sources)
      for source in sources { chapters[rng.below(chapters.size)].from.push(source) }
    }
  }

  chapters.retain(chapter => not chapter.from.is_empty())
  EditionEntry { name: "{book.editions.size + 1}", royalty: ratio(1, 8), chapters }
}

// Takes none, some or all of each author's whole pages in the chapter.
fn sources_by_writers(edit rng: Rng, book: Book, at: Size) -> List<SourceEntry> {
  chapter = book.chapters[at]
  var sources = List<SourceEntry>()
  for stake in products.stakes(book, Product { edition: chapter.edition, chapter: at }) {
    most = stake.pages().whole_part()
    pages = pick(edit rng, [0, rng.below(most + 1), most])
    if pages == 0 { continue }
    sources.push(SourceEntry { chapter: chapter.title, pages, by: stake.author.name() })
  }

  sources
}

// An edition with any kind of change. It's valid, except that its contracts may promise too much.
pub fn revision(edit rng: Rng, book: Book) -> EditionEntry {
  var entry = rearrangement(edit rng, book)
  active = change_authors(edit rng, book, edit entry)

  for edit chapter in entry.chapters { chapter.from.retain(_ => rng.below(5) > 0) }
  if book.editions.size >= 2 and rng.below(2) == 0 {
    from = book.cut_pages(book.editions.size - 1).map(cut => SourceEntry {
      chapter: book.chapters[cut.chapter].title,
      edition: book.editions[book.editions.size - 2].name,
      pages: cut.pages,
    })

    entry.chapters.push(ChapterEntry { title: "Restored", from })
  }

  if entry.chapters.is_empty() or rng.below(2) == 0 {
    entry.chapters.push(ChapterEntry { title: "New" })
  }

  for edit chapter in entry.chapters {
    if chapter.from.is_empty() or rng.below(4) == 0 { chapter.added = 1 + rng.below(30) }
    if not chapter.from.is_empty() {
      chapter.rewritten = pick(edit rng, fractions("0 0 1/3 35% 1"))
    }

    if chapter.added == 0 and chapter.rewritten.is_zero() { continue }
    for _ in 0..2 { chapter.writers[pick(edit rng, active)] = 1 + rng.below(3) }
  }

  // A newcomer who writes needn't be listed.
  entry.joining.retain(
    name => rng.below(2) == 0 or not entry.chapters.any(chapter => chapter.writers.has(name))
  )

  entry
}

// Returns the authors who are then active.
fn change_authors(edit rng: Rng, book: Book, edit entry: EditionEntry) -> List<Name> {
  var active = List<Name>()
  for at, name in people {
    known = book.authors().first_where(author => author.name() == name)
    if known is none and at > 0 and rng.below(3) == 0 { continue }
    if known is none { entry.joining.push(name) }
    if known is none or rng.below(5) == 0 {
      entry.contracts.push(new_contract(edit rng, name, known?.contract))
    }

    was_retired = known?.is_retired() else false
    is_last_chance =
      active.is_empty() and (at == people.size - 1 or book.authors().size < people.size)
    is_retired = not is_last_chance and was_retired != (rng.below(4) == 0)
    if is_retired and not was_retired { entry.retiring.push(name) }
    if was_retired and not is_retired { entry.returning.push(name) }
    if not is_retired { active.push(name) }
  }

  active
}

// It may leave out a term that the author doesn't have.
fn new_contract(edit rng: Rng, author: Name, replaced: Terms?) -> Contract {
  var contract = Contract {
    author,
    floor: pick(edit rng, fractions("0 0 0 5% 1/6 1/3")),
    step_down: StepDown(fractions(pick(edit rng, step_downs)).filter_map(step => Portion.of(step))),
  }

  if rng.below(2) == 0 { return contract }
  both = [contract.terms(), replaced else contract.terms()]
  if both.all(terms => terms.floor.is_zero()) { contract.floor = none }
  if both.all(terms => terms.step_down.is_empty()) { contract.step_down = none }
  contract
}

// Adds a revision and returns it, or returns none if its contracts promise too much.
pub fn try_revision(edit rng: Rng, edit book: Book) -> EditionEntry? {
  entry = revision(edit rng, book)
  book.add_edition(entry) catch Refusal { problem: :overpromised(_), .. } { return none }
  entry
}

// Adds up to `count` revisions, and at least one.
pub fn revise(edit rng: Rng, edit book: Book, count: Size) {
  var tried = 0
  before = book.editions.size
  while tried < count or book.editions.size == before {
    tried += 1
    _ = try_revision(edit rng, edit book)
  }
}

// Valid periods. Some have amounts of a few cents, so that ties and zeros are common.
pub fn periods(edit rng: Rng, book: Book, count: Size) -> List<PeriodEntry> {
  scale = pick(edit rng, [4, 100_000])
  var entries = List<PeriodEntry>(), unsold = copy book.editions
  for at in 0..count {
    var entry = PeriodEntry {
      name: "Period {at + 1}",
      reserve: pick(edit rng, fractions("0 0 1/3 20% 1")),
      least_payment: Money.units(rng.below(2) * rng.below(scale)),
    }

    for edition in unsold {
      for _ in 0..rng.below(4) {
        entry.advances.push(Advance {
          author: pick(edit rng, edition.authors).name(),
          edition: edition.name,
          amount: Money.units(1 + rng.below(scale)),
        })
      }
    }

    for _ in 0..rng.below(5) {
      chapter = pick(edit rng, book.chapters)
      edition = book.editions[chapter.edition].name
      cents = rng.below(30 * scale) - 10 * scale
      entry.sales.push(Sale {
        edition,
        chapter: if rng.below(2) == 0 { none } else { chapter.title },
        copies: cents.sign(),
        receipts: Money.units(cents),
      })

      unsold.retain(other => other.name != edition)
    }

    if rng.below(3) == 0 {
      for author in book.authors() {
        if rng.below(2) == 0 { entry.pay_out.push(author.name()) }
      }

      rng.shuffle(edit entry.pay_out)
    }

    entries.push(entry)
  }

  entries
}
