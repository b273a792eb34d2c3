// Why what a chapter is made of comes to its length, and how what's taken from it adds up.
part of lineage

proof fn sum_of_zeros(zeros: [Fraction]) {
  require every zero in zeros { zero.is_whole(0) }
  claim fraction.sum_of(zeros) == rational.whole(0)

  if zeros.size > 0 { sum_of_zeros(zeros[..zeros.size - 1]) }
}

proof fn counts_taken(sources: [Source]) {
  claim pages_taken(sources) == rational.whole(sources.sum(source => source.pages))

  if sources.last() is some(last) {
    earlier = sources[..sources.size - 1]
    counts_taken(earlier)
    rational.wholes_add(earlier.sum(source => source.pages), last.pages)
  }
}

pub proof fn rewriting_keeps_length(
  sources: [Source],
  kept: Rational,
  rewritten: Rational,
  added: Int,
) {
  require kept.plus(rewritten) == rational.whole(1), added >= 0

  spec count = sources.sum(source => source.pages)
  spec written = rewritten.times(rational.whole(count)).plus(rational.whole(added))
  claim pages_taken(sources).times(kept).plus(written) == rational.whole(count + added)

  taken = rational.whole(count)
  counts_taken(sources)
  rational.distribute(kept, rewritten, taken)
  rational.plus_associates(kept.times(taken), rewritten.times(taken), rational.whole(added))
  rational.wholes_add(count, added)
}

pub proof fn weights_divide_all(pages: Rational, weights: [Fraction], writings: [Writing]) {
  spec total = fraction.sum_of(weights)

  require total != rational.whole(0), weights.size == writings.size
  require every at, writing in writings {
    writing.pages.value().times(total) == pages.times(weights[at].value())
  }

  claim pages_written(writings) == pages

  scaled = weights.map(weight => weight.value().times(pages))

  rational.sum_scales(writings, scaled, total, each => each.pages.value(), each => each)
  rational.sum_scales(weights, scaled, pages, each => each.value(), each => each)
  rational.times_cancels(pages_written(writings), pages, total)
}

pub proof fn contents_stay(chapters: [Chapter], end: Int) {
  require 0 <= end <= chapters.size
  claim contents_of(chapters)[..end] == contents_of(chapters[..end])

  if end < chapters.size { contents_stay(chapters[..chapters.size - 1], end) }
}

pub proof fn earlier_have_all_pages(chapters: [Chapter], end: Int) {
  require 0 <= end <= chapters.size, have_all_pages(chapters)
  claim have_all_pages(chapters[..end])
}

proof fn counts_sources(sources: [Source], contents: [[Scrap]]) {
  require every source in sources { source.holds_its_pages(contents) }
  claim scraps.count(scraps_taken(sources, contents), Whose {}) == pages_taken(sources)

  if sources.last() is some(last) {
    (earlier, own) = (sources[..sources.size - 1], contents[last.chapter])
    counts_sources(earlier, contents)
    scraps.counts_extracted(last.extract, own, Whose {})
    scraps.counts_join(
      scraps_taken(earlier, contents),
      scraps.extracted(last.extract, own),
      Whose {},
    )
  }
}

proof fn counts_writings(writings: [Writing], chapter: Int) {
  claim scraps.count(scraps_written(writings, chapter), Whose {}) == pages_written(writings)

  if writings.size > 0 { counts_writings(writings[..writings.size - 1], chapter) }
}

proof fn counts_chapter(chapter: Chapter, earlier: [[Scrap]]) {
  require chapter.is_accounted_for(),
    every source in chapter.sources { source.holds_its_pages(earlier) }
  claim scraps.count(chapter.contents(earlier), Whose {}) == rational.whole(chapter.pages)

  (taken, kept) = (scraps_taken(chapter.sources, earlier), chapter.kept.value())
  counts_sources(chapter.sources, earlier)
  counts_writings(chapter.writings, earlier.size)
  scraps.counts_scaled(taken, kept, Whose {})
  scraps.counts_join(
    scraps.scaled(taken, kept),
    scraps_written(chapter.writings, earlier.size),
    Whose {},
  )
}

pub proof fn later_have_all_pages(chapters: [Chapter], first: Int) {
  require 0 <= first <= chapters.size, have_all_pages(chapters[..first])
  require every at in first..chapters.size {
    chapters[at].is_accounted_for() and every source in chapters[at].sources {
      source.holds_its_pages(contents_of(chapters[..first]))
    }
  }

  claim have_all_pages(chapters)

  if first < chapters.size {
    (earlier, last) = (chapters[..chapters.size - 1], chapters[chapters.size - 1])
    later_have_all_pages(earlier, first)
    contents_stay(earlier, first)
    counts_chapter(last, contents_of(earlier))
  }
}

pub proof fn takings_join(
  first: [Source],
  second: [Source],
  chapter: Int,
  own: [Scrap],
  whose: Whose,
) {
  claim count_taken(first + second, chapter, own, whose)
    == count_taken(first, chapter, own, whose).plus(count_taken(second, chapter, own, whose))

  if second.last() is some(last) {
    earlier = second[..second.size - 1]
    takings_join(first, earlier, chapter, own, whose)
    rational.plus_associates(
      count_taken(first, chapter, own, whose),
      count_taken(earlier, chapter, own, whose),
      scraps.count_in(last.extract, own, whose),
    )
  }
}

pub proof fn takes_nobodys(sources: [Source], chapter: Int, own: [Scrap], whose: Whose) {
  require taken_from(chapter, sources) == 0
  claim count_taken(sources, chapter, own, whose) == rational.whole(0)

  if sources.size > 0 {
    takes_nobodys(sources[..sources.size - 1], chapter, own, whose)
  }
}

pub proof fn taken_by_sources(chapters: [Chapter], at: Int) {
  claim taken_by(chapters, at) == taken_from(at, sources_of(chapters))

  if chapters.size > 0 { taken_by_sources(chapters[..chapters.size - 1], at) }
}
