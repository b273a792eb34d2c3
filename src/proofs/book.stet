// Why an entry that only rearranges the latest edition gives chapters that only rearrange it. An
// entry goes by titles and a chapter by positions, and in one edition each title has one position.
part of book

proof fn sources_agree(
  book: Book,
  latest: Edition,
  sources: [Source],
  wanted: [SourceEntry],
  at: Size,
) {
  require book.editions.last() == latest, at < book.chapters.size
  require are_meant_by(book, sources, wanted), every entry in wanted { entry.is_from(latest.name) }

  spec chapter = book.chapters[at]
  claim lineage.taken_from(at, sources)
    == if at < latest.first { 0 } else { wanted.sum(source => source.pages_of(chapter)) }

  if sources.size > 0 {
    last = sources.size - 1
    sources_agree(book, latest, sources[..last], wanted[..last], at)

    // The last source names this chapter's title just when it has this chapter's position.
    prove if at >= latest.first {
      (wanted[last].chapter == chapter.title) == (sources[last].chapter == at)
    }
  }
}

proof fn order_changes_no_total(from: [SourceEntry], chapter: Chapter) {
  spec ordered =
    from.filter(source => source.by is not none) + from.filter(source => source.by is none)
  claim ordered.sum(source => source.pages_of(chapter))
    == from.sum(source => source.pages_of(chapter))

  if from.size > 0 { order_changes_no_total(from[..from.size - 1], chapter) }
}

proof fn chapters_agree(
  book: Book,
  latest: Edition,
  added: [Chapter],
  wanted: [ChapterEntry],
  at: Size,
) {
  require book.editions.last() == latest, at < book.chapters.size, added.size == wanted.size
  require every each, chapter in added { is_made_from(book, chapter, wanted[each]) }
  require every entry in wanted { entry.only_takes_from(latest.name) }
  claim lineage.taken_by(added, at)
    == if at < latest.first { 0 } else { entries.pages_wanted(book.chapters[at], wanted) }

  if added.size > 0 {
    last = added.size - 1
    chapters_agree(book, latest, added[..last], wanted[..last], at)
    sources_agree(book, latest, added[last].sources, wanted[last].ordered_sources(), at)
    order_changes_no_total(wanted[last].from, book.chapters[at])
  }
}

proof fn makes_rearrangement(
  book: Book,
  latest: Edition,
  entry: EditionEntry,
  chapters: [Chapter],
  untaken: [Stock],
) {
  spec first = book.chapters.size

  require book.editions.last() == latest, book.chapters.is_prefix_of(chapters)
  require entry.only_rearranges(latest.name, book.chapters[latest.first..])
  require chapters.size == first + entry.chapters.size
  require every at, chapter in chapters[first..] { is_made_from(book, chapter, entry.chapters[at]) }
  require stocks.is_left(
    untaken,
    book.untaken,
    lineage.sources_of(chapters[first..]),
    book.chapters,
  )

  claim lineage.only_rearranges(chapters, latest.first, first)

  (sources, contents) = (lineage.sources_of(chapters[first..]), lineage.contents_of(book.chapters))
  prove every at in 0..first, whose: Whose {
    lineage.count_taken(sources, at, contents[at], whose)
      == if at < latest.first { rational.whole(0) } else { scraps.count(contents[at], whose) }
  } by {
    chapters_agree(book, latest, chapters[first..], entry.chapters, at)
    lineage.taken_by_sources(chapters[first..], at)
    if at < latest.first {
      lineage.takes_nobodys(sources, at, contents[at], whose)
    } else {
      takes_everyones(book, untaken, sources, at, whose)
    }
  }
}

// Sources that take as many pages as a chapter has, take all of each author's.
proof fn takes_everyones(book: Book, untaken: [Stock], sources: [Source], at: Size, whose: Whose) {
  require at < book.chapters.size, stocks.is_left(untaken, book.untaken, sources, book.chapters)
  require lineage.taken_from(at, sources) == book.chapters[at].pages

  spec own = lineage.contents_of(book.chapters)[at]
  claim lineage.count_taken(sources, at, own, whose) == scraps.count(own, whose)

  lineage.taken_by_sources(book.chapters, at)
  lineage.takes_nobodys(lineage.sources_of(book.chapters), at, own, whose)
  scraps.nobody_has_any(untaken[at].extract, own, whose)
  prove stocks.adds_up(untaken[at], book.untaken[at], sources, at, own, whose)
}
