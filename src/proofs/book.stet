// Why adding an edition keeps the book's claims, and why one that only rearranges the latest
// changes nobody's contribution.
part of book

spec fn Book.can_append(self, edition: Edition, added: [Chapter], untaken: [Stock]) -> Bool {
  has_own_name = every earlier in @editions { earlier.name != edition.name }
  has_own_name
    and edition.first == @chapters.size
    and edition.end == @chapters.size + added.size
    and edition.end <= Size.max_items()
    and added.size > 0
    and have_own_titles(added)
    and @supplies(added, untaken)
    and lineage.are_contributions(edition.contributions, @chapters + added, edition.first)
}

// Says that the `added` chapters have just what was written for them and what they took from this
// book, which leaves `untaken`.
spec fn Book.supplies(self, added: [Chapter], untaken: [Stock]) -> Bool {
  stocks.takes_only_before(added, @chapters.size)
    and stocks.is_left(untaken, @untaken, lineage.sources_of(added), @chapters)
    and every chapter in added {
      chapter.is_accounted_for() and hold_pages_of(chapter.sources, @chapters)
    }
}

// Every page is still either in a chapter's stock, or taken once.
proof fn appending_keeps_count(book: Book, added: [Chapter], left: [Stock], fresh: [Stock]) {
  spec (chapters, untaken, first) = (book.chapters + added, left + fresh, book.chapters.size)

  require book.supplies(added, left), stocks.are_all_of(fresh, added)

  claim lineage.have_all_pages(chapters)
  claim stocks.hold_their_pages(untaken, chapters) and stocks.are_taken_once(chapters, untaken)
  claim every at, chapter in chapters {
    lineage.taken_by(chapters, at) + untaken[at].pages == chapter.pages
  }

  lineage.later_have_all_pages(chapters, first)
  prove every at in first..chapters.size { lineage.taken_by(chapters, at) == 0 }

  prove every at in 0..first {
    lineage.taken_by(chapters, at)
      == lineage.taken_by(book.chapters, at) + lineage.taken_by(added, at)
  }

  prove every at in 0..first {
    left[at].pages + lineage.taken_by(added, at) == book.untaken[at].pages
  } by {
    lineage.taken_by_sources(added, at)
  }

  stocks.restocks(book.chapters, added, book.untaken, left, fresh)
}

proof fn rearranging_changes_no_contribution(
  book: Book,
  entry: EditionEntry,
  edition: Edition,
  added: [Chapter],
  untaken: [Stock],
) {
  require book.can_append(edition, added, untaken), book.authors().size <= edition.authors.size
  require added.size == entry.chapters.size
  require every at, chapter in added { is_made_from(book, chapter, entry.chapters[at]) }
  claim if book.editions.last() is some(latest) {
    if entry.only_rearranges(latest.name, book.chapters[latest.first..]) {
      lineage.are_unchanged(latest.contributions, edition.contributions)
    }
  }

  (chapters, first) = (book.chapters + added, book.chapters.size)
  if book.editions.last() is some(latest)
      and entry.only_rearranges(latest.name, book.chapters[latest.first..]) {
    makes_rearrangement(book, latest, entry, chapters, untaken)
    lineage.moving_changes_no_contribution(
      chapters, latest.first, first, latest.contributions, edition.contributions,
    )
  }
}

// An entry goes by titles and a chapter by positions, and in one edition each title has one
// position.
proof fn sources_agree(
  book: Book,
  latest: Edition,
  sources: [Source],
  wanted: [SourceEntry],
  at: Size,
) {
  require book.editions.last() == latest, at < book.chapters.size
  require are_meant_by(book, sources, wanted), every entry in wanted { entry.is_from(latest.name) }

  spec chapter = book.chapters[at]
  claim lineage.taken_from(at, sources)
    == if at < latest.first { 0 } else { wanted.sum(source => source.pages_of(chapter)) }

  if sources.size > 0 {
    last = sources.size - 1
    sources_agree(book, latest, sources[..last], wanted[..last], at)

    // The last source names this chapter's title just when it has this chapter's position.
    prove if at >= latest.first {
      (wanted[last].chapter == chapter.title) == (sources[last].chapter == at)
    }
  }
}

proof fn order_changes_no_total(from: [SourceEntry], chapter: Chapter) {
  spec ordered =
    from.filter(source => source.by is not none) + from.filter(source => source.by is none)
  claim ordered.sum(source => source.pages_of(chapter))
    == from.sum(source => source.pages_of(chapter))

  if from.size > 0 { order_changes_no_total(from[..from.size - 1], chapter) }
}

proof fn chapters_agree(
  book: Book,
  latest: Edition,
  added: [Chapter],
  wanted: [ChapterEntry],
  at: Size,
) {
  require book.editions.last() == latest, at < book.chapters.size, added.size == wanted.size
  require every each, chapter in added { is_made_from(book, chapter, wanted[each]) }
  require every entry in wanted { entry.only_takes_from(latest.name) }
  claim lineage.taken_by(added, at)
    == if at < latest.first { 0 } else { entries.pages_wanted(book.chapters[at], wanted) }

  if added.size > 0 {
    last = added.size - 1
    chapters_agree(book, latest, added[..last], wanted[..last], at)
    sources_agree(book, latest, added[last].sources, wanted[last].ordered_sources(), at)
    order_changes_no_total(wanted[last].from, book.chapters[at])
  }
}

proof fn makes_rearrangement(
  book: Book,
  latest: Edition,
  entry: EditionEntry,
  chapters: [Chapter],
  untaken: [Stock],
) {
  spec first = book.chapters.size

  require book.editions.last() == latest, book.chapters.is_prefix_of(chapters)
  require entry.only_rearranges(latest.name, book.chapters[latest.first..])
  require chapters.size == first + entry.chapters.size
  require every at, chapter in chapters[first..] { is_made_from(book, chapter, entry.chapters[at]) }
  require stocks.is_left(
    untaken,
    book.untaken,
    lineage.sources_of(chapters[first..]),
    book.chapters,
  )

  claim lineage.only_rearranges(chapters, latest.first, first)

  (sources, contents) = (lineage.sources_of(chapters[first..]), lineage.contents_of(book.chapters))
  prove every at in 0..first, whose: Whose {
    lineage.count_taken(sources, at, contents[at], whose)
      == if at < latest.first { rational.whole(0) } else { scraps.count(contents[at], whose) }
  } by {
    chapters_agree(book, latest, chapters[first..], entry.chapters, at)
    lineage.taken_by_sources(chapters[first..], at)
    if at < latest.first {
      lineage.takes_nobodys(sources, at, contents[at], whose)
    } else {
      takes_everyones(book, untaken, sources, at, whose)
    }
  }
}

// Sources that take as many pages as a chapter has, take all of each author's.
proof fn takes_everyones(book: Book, untaken: [Stock], sources: [Source], at: Size, whose: Whose) {
  require at < book.chapters.size, stocks.is_left(untaken, book.untaken, sources, book.chapters)
  require lineage.taken_from(at, sources) == book.chapters[at].pages

  spec own = lineage.contents_of(book.chapters)[at]
  claim lineage.count_taken(sources, at, own, whose) == scraps.count(own, whose)

  lineage.taken_by_sources(book.chapters, at)
  lineage.takes_nobodys(lineage.sources_of(book.chapters), at, own, whose)
  scraps.nobody_has_any(untaken[at].extract, own, whose)
  prove stocks.adds_up(untaken[at], book.untaken[at], sources, at, own, whose)
}
