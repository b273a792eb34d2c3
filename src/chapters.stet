// Makes the chapters of a book's next edition from their entries.
part proofs/chapters

import ./book { Book }
import ./contracts { Author }
import ./entries { ChapterEntry, EditionEntry, SourceEntry }
import ./fraction { Fraction }
import ./lineage { Chapter, Pages, Source, Writing }
import ./names
import ./problems { Problem, Refusal }
import ./stocks { Shortfall, Stock }

// Takes the sources' pages out of `untaken`, and doesn't put them back if it fails.
pub fn make_chapters(
  book: Book,
  entry: EditionEntry,
  authors: [Author],
  edit untaken: List<Stock>,
) -> List<Chapter> {
  proved require stocks.hold_their_pages(untaken, book.chapters)
  claim if succeeds { result.size == entry.chapters.size and result.size > 0 }
  claim if succeeds {
    have_own_titles(result) and stocks.takes_only_before(result, book.chapters.size)
  }

  claim if succeeds {
    stocks.is_left(untaken, old untaken, lineage.sources_of(result), book.chapters)
  }

  claim if succeeds {
    every at, chapter in result {
      are_taken_as(book, chapter.sources, entry.chapters[at].ordered_sources(), authors)
    }
  }

  claim if succeeds {
    every at, chapter in result { is_made_from(book, chapter, entry.chapters[at]) }
  }

  claim if succeeds {
    every at, chapter in result { entry.chapters[at].describes(chapter, authors) }
  }

  claim if succeeds {
    every chapter in result { chapter.is_accounted_for() }
  }

  if entry.chapters.is_empty() { fail Refusal { edition: entry.name, problem: :no_chapters } }

  // The sources that name an author go first, so that the order of entry makes no difference.
  var picked = List<List<Source>>()
  for done, chapter in entry.chapters {
    invariant picked.size == done
      and stocks.is_left(untaken, old untaken, flattened(picked), book.chapters)
    invariant every at, each in picked {
      are_taken_as(book, each, entry.chapters[at].sources_by_author(), authors)
    }

    spec before = untaken
    sources = take_sources(book, chapter.sources_by_author(), authors, edit untaken) catch problem {
      fail Refusal { edition: entry.name, chapter: chapter.title, problem }
    }

    proof stocks.takes_between(
      old untaken,
      before,
      untaken,
      flattened(picked),
      sources,
      [],
      book.chapters,
    )
    picked.push(sources)
  }

  look_alike = names.find_look_alike(:title, entry.chapters.map(chapter => chapter.title[..]))
  prove every at in 0..(look_alike?.at else entry.chapters.size) {
    every other in 0..at { entry.chapters[other].title != entry.chapters[at].title }
  }

  var chapters = List<Chapter>()
  for done, chapter in entry.chapters {
    invariant chapters.size == done and have_own_titles(chapters)
    invariant done <= (look_alike?.at else entry.chapters.size)
    invariant every at, made in chapters { made.title == entry.chapters[at].title }
    invariant stocks.is_left(
      untaken,
      old untaken,
      lineage.sources_of(chapters) + flattened(picked[done..]),
      book.chapters,
    )
    invariant every at, made in chapters {
      are_taken_as(book, made.sources, entry.chapters[at].ordered_sources(), authors)
    }

    {
      if look_alike?.at == done { fail Problem.two_chapters }
      spec before = untaken
      others = take_sources(book, chapter.other_sources(), authors, edit untaken)
      spec more = others
      made = make_chapter(chapter, book.editions.size, picked[done] + others, authors)
      proof takes_others(
        old untaken,
        before,
        untaken,
        chapters,
        made,
        picked[done..],
        more,
        book.chapters,
      )
      chapters.push(made)
    } catch problem {
      fail Refusal { edition: entry.name, chapter: chapter.title, problem }
    }
  }

  chapters
}

fn take_sources(
  book: Book,
  wanted: [SourceEntry],
  authors: [Author],
  edit untaken: List<Stock>,
) -> List<Source> {
  proved require stocks.hold_their_pages(untaken, book.chapters)
  claim if succeeds { are_taken_as(book, result, wanted, authors) }
  claim if succeeds { stocks.is_left(untaken, old untaken, result, book.chapters) }

  var sources = List<Source>()
  for entry in wanted {
    spec before = untaken
    source = take_source(book, entry, authors, edit untaken)
    proof stocks.takes_between(old untaken, before, untaken, sources, [source], [], book.chapters)
    sources.push(source)
  }

  sources
}

fn take_source(
  book: Book,
  source: SourceEntry,
  authors: [Author],
  edit untaken: List<Stock>,
) -> Source {
  proved require stocks.hold_their_pages(untaken, book.chapters)
  claim if succeeds {
    is_meant_by(book, result, source) and source.describes(result, authors)
  }

  claim if succeeds { result.holds_its_pages(lineage.contents_of(book.chapters)) }
  claim if succeeds {
    stocks.is_left(untaken, old untaken, [result], book.chapters)
  }

  edition = match source.edition {
    some(name) => book.find_edition(name)
    none => Size.of(book.editions.size - 1) else fail Problem.no_earlier_edition
  }

  chapter = book.find_chapter(edition, source.chapter)
  if source.by is some(name) and source.pages is none {
    fail Problem.no_page_count(source.chapter, name)
  }

  pages = source.pages else book.chapters[chapter].pages
  author = source.by.map(name => contracts.find_author(authors, name))
  stocks.take_pages(edit untaken, book.chapters, chapter, pages, author) catch Shortfall { left } {
    name = source.by else fail Problem.too_few_pages(source.chapter, pages, left)
    fail Problem.too_few_pages_by(source.chapter, name, pages, left)
  }
}

fn make_chapter(
  entry: ChapterEntry,
  edition: Size,
  take sources: List<Source>,
  authors: [Author],
) -> Chapter {
  claim if succeeds {
    result.is_accounted_for() and identical(result.sources, old sources)
  }

  claim if succeeds { entry.describes(result, authors) }
  claim if succeeds and entry.is_unwritten() { result.is_untouched() }

  if sources.is_empty() and not entry.rewritten.is_zero() { fail Problem.nothing_to_rewrite }

  var length: Int = entry.added
  for source in sources {
    length = length.checked_add(source.pages) else fail Problem.too_long
  }

  pages = Pages.of(length) else fail Problem.no_pages

  rewritten = entry.rewritten.times(Fraction.whole(pages - entry.added))
  writings = divide_writing(rewritten.plus(Fraction.whole(entry.added)), entry, authors)
  kept = Fraction.one().minus(entry.rewritten) else panic("a portion is at most one")
  proof lineage.rewriting_keeps_length(sources, kept.value(), entry.rewritten.value(), entry.added)
  Chapter { edition, title: entry.title, pages, sources, kept, writings }
}

fn divide_writing(pages: Fraction, entry: ChapterEntry, authors: [Author]) -> List<Writing> {
  claim if succeeds { lineage.pages_written(result) == pages.value() }
  claim if succeeds { entry.has_writers_of(result, authors) }

  if entry.writers.is_empty() and not pages.is_zero() { fail Problem.no_writers }
  if pages.is_zero() and not entry.writers.is_empty() { fail Problem.nothing_written }

  weights = entry.writers.map((_, weight) => Fraction.whole(weight))
  total_weight = fraction.total(weights)
  writings = entry.writers.map((name, weight) => {
    author = contracts.find_author(authors, name)
    if authors[author].is_retired() { fail Problem.retired_writer(name) }
    Writing { author, pages: pages.times(Fraction.whole(weight)).over(total_weight) }
  })

  proof if not writings.is_empty() { lineage.weights_divide_all(pages.value(), weights, writings) }

  writings
}

pub spec fn hold_pages_of(sources: [Source], chapters: [Chapter]) -> Bool {
  every source in sources { source.holds_its_pages(lineage.contents_of(chapters)) }
}

pub spec fn have_own_titles(chapters: [Chapter]) -> Bool {
  every at, chapter in chapters {
    every other in 0..at { chapters[other].title != chapter.title }
  }
}

// This says nothing of an entry that brings back an older edition's pages.
spec fn is_meant_by(book: Book, source: Source, entry: SourceEntry) -> Bool {
  latest = book.editions.last() else return false
  chapter = book.chapters.get(source.chapter) else return false
  if not entry.is_from(latest.name) { return true }
  source.chapter >= latest.first
    and chapter.title == entry.chapter
    and source.pages == entry.pages_of(chapter)
}

pub spec fn are_meant_by(book: Book, sources: [Source], wanted: [SourceEntry]) -> Bool {
  sources.size == wanted.size
    and every at, source in sources { is_meant_by(book, source, wanted[at]) }
}

spec fn are_taken_as(
  book: Book,
  sources: [Source],
  wanted: [SourceEntry],
  authors: [Author],
) -> Bool {
  are_meant_by(book, sources, wanted)
    and entries.describe_sources(wanted, sources, authors)
    and hold_pages_of(sources, book.chapters)
}

pub spec fn is_made_from(book: Book, chapter: Chapter, entry: ChapterEntry) -> Bool {
  are_meant_by(book, chapter.sources, entry.ordered_sources())
    and if entry.is_unwritten() { chapter.is_untouched() }
}
