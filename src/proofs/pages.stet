// Why a chapter's pages are those that it keeps and those that are written for it.
part of lineage

proof fn sum_of_zeros(zeros: [Fraction]) {
  require every zero in zeros { zero.is_whole(0) }
  claim fraction.sum_of(zeros) == rational.whole(0)

  if zeros.size > 0 { sum_of_zeros(zeros[..zeros.size - 1]) }
}

proof fn counts_taken(sources: [Source]) {
  claim pages_taken(sources) == rational.whole(sources.sum(source => source.pages))

  if sources.last() is some(last) {
    earlier = sources[..sources.size - 1]
    counts_taken(earlier)
    rational.wholes_add(earlier.sum(source => source.pages), last.pages)
  }
}

pub proof fn rewriting_keeps_length(
  sources: [Source],
  kept: Rational,
  rewritten: Rational,
  added: Int,
) {
  require kept.plus(rewritten) == rational.whole(1), added >= 0

  spec count = sources.sum(source => source.pages)
  spec written = rewritten.times(rational.whole(count)).plus(rational.whole(added))
  claim pages_taken(sources).times(kept).plus(written) == rational.whole(count + added)

  taken = rational.whole(count)
  counts_taken(sources)
  rational.distribute(kept, rewritten, taken)
  rational.plus_associates(kept.times(taken), rewritten.times(taken), rational.whole(added))
  rational.wholes_add(count, added)
}

pub proof fn weights_divide_all(pages: Rational, weights: [Fraction], writings: [Writing]) {
  spec total = fraction.sum_of(weights)

  require total != rational.whole(0), weights.size == writings.size
  require every at, writing in writings {
    writing.pages.value().times(total) == pages.times(weights[at].value())
  }

  claim pages_written(writings) == pages

  scaled = weights.map(weight => weight.value().times(pages))

  rational.sum_scales(writings, scaled, total, each => each.pages.value(), each => each)
  rational.sum_scales(weights, scaled, pages, each => each.value(), each => each)
  rational.times_cancels(pages_written(writings), pages, total)
}
