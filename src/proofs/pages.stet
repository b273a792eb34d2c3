// Why every page is credited once. A walk starts with the product's length, and each step only
// hands a chapter's surviving pages on, to its sources and its writers.
part of lineage

spec fn Walk.all_pages(self) -> Rational {
  fraction.sum_of(@surviving).plus(pages_credited(@credits))
}

proof fn sum_of_zeros(zeros: [Fraction]) {
  require every zero in zeros { zero.is_whole(0) }
  claim fraction.sum_of(zeros) == rational.whole(0)

  if zeros.size > 0 { sum_of_zeros(zeros[..zeros.size - 1]) }
}

proof fn starts_with_length(surviving: [Fraction], chapters: [Chapter], first: Int) {
  require 0 <= first <= surviving.size <= chapters.size
  require every at, pages in surviving {
    pages.is_whole(if at < first { 0 } else { chapters[at].pages })
  }

  claim fraction.sum_of(surviving) == length_of(chapters[first..surviving.size])

  if surviving.size == first {
    sum_of_zeros(surviving)
  } else {
    last = surviving.size - 1
    starts_with_length(surviving[..last], chapters, first)
    rational.has_one_form(rational.whole(chapters[last].pages), chapters[last].pages, 1)
    rational.wholes_add(chapters[first..last].sum(chapter => chapter.pages), chapters[last].pages)
  }
}

proof fn step_balances(chapter: Chapter, part: Rational, waiting: Rational, credited: Rational) {
  spec passed_back = pages_taken(chapter.sources).times(part.times(chapter.kept.value()))
  spec written = pages_written(chapter.writings).times(part)
  claim if chapter.is_accounted_for() {
    waiting.plus(passed_back).plus(credited.plus(written))
      == waiting.plus(part.times(rational.whole(chapter.pages))).plus(credited)
  }

  (taken, kept) = (pages_taken(chapter.sources), chapter.kept.value())
  rational.times_associates(taken, kept, part)
  rational.distribute(taken.times(kept), pages_written(chapter.writings), part)
  rational.plus_swaps(waiting.plus(passed_back), credited, written)
  rational.plus_associates(waiting, passed_back, written)
}

proof fn counts_taken(sources: [Source]) {
  claim pages_taken(sources) == rational.whole(sources.sum(source => source.pages))

  if sources.last() is some(last) {
    earlier = sources[..sources.size - 1]
    counts_taken(earlier)
    rational.wholes_add(earlier.sum(source => source.pages), last.pages)
  }
}

pub proof fn rewriting_keeps_length(
  sources: [Source],
  kept: Rational,
  rewritten: Rational,
  added: Int,
) {
  require kept.plus(rewritten) == rational.whole(1), added >= 0

  spec count = sources.sum(source => source.pages)
  spec written = rewritten.times(rational.whole(count)).plus(rational.whole(added))
  claim pages_taken(sources).times(kept).plus(written) == rational.whole(count + added)

  taken = rational.whole(count)
  counts_taken(sources)
  rational.distribute(kept, rewritten, taken)
  rational.plus_associates(kept.times(taken), rewritten.times(taken), rational.whole(added))
  rational.wholes_add(count, added)
}

pub proof fn weights_divide_all(pages: Rational, weights: [Fraction], writings: [Writing]) {
  spec total = fraction.sum_of(weights)

  require total != rational.whole(0), weights.size == writings.size
  require every at, writing in writings {
    writing.pages.value().times(total) == pages.times(weights[at].value())
  }

  claim pages_written(writings) == pages

  scaled = weights.map(weight => weight.value().times(pages))

  rational.sum_scales(writings, scaled, total, each => each.pages.value(), each => each)
  rational.sum_scales(weights, scaled, pages, each => each.value(), each => each)
  rational.times_cancels(pages_written(writings), pages, total)
}
