// How counts of scraps add up. Each lemma takes off the last scrap, and uses a law of arithmetic.
part of scraps

pub proof fn counts_join(first: [Scrap], second: [Scrap], whose: Whose) {
  claim count(first + second, whose) == count(first, whose).plus(count(second, whose))

  if second.last() is some(last) {
    earlier = second[..second.size - 1]
    counts_join(first, earlier, whose)
    rational.plus_associates(count(first, whose), count(earlier, whose), whose.counted(last))
  }
}

pub proof fn extracts_join(extract: Extract, first: [Scrap], second: [Scrap], whose: Whose) {
  claim count_in(extract, first + second, whose)
    == count_in(extract, first, whose).plus(count_in(extract, second, whose))

  if second.last() is some(last) {
    earlier = second[..second.size - 1]
    extracts_join(extract, first, earlier, whose)
    rational.plus_associates(
      count_in(extract, first, whose),
      count_in(extract, earlier, whose),
      whose.counted(last).times(extract.value(last.author)),
    )
  }
}

// An extract that has the same part of everyone's pages has that part of any count.
pub proof fn counts_evenly(extract: Extract, part: Rational, scraps: [Scrap], whose: Whose) {
  require every author: Size { extract.value(author) == part }
  claim count_in(extract, scraps, whose) == count(scraps, whose).times(part)

  if scraps.last() is some(last) {
    earlier = scraps[..scraps.size - 1]
    counts_evenly(extract, part, earlier, whose)
    rational.distribute(count(earlier, whose), whose.counted(last), part)
  }
}

pub proof fn extracts_add(a: Extract, b: Extract, sum: Extract, scraps: [Scrap], whose: Whose) {
  require every author: Size { sum.value(author) == a.value(author).plus(b.value(author)) }
  claim count_in(sum, scraps, whose) == count_in(a, scraps, whose).plus(count_in(b, scraps, whose))

  if scraps.last() is some(last) {
    earlier = scraps[..scraps.size - 1]
    (pages, in_a, in_b) = (whose.counted(last), a.value(last.author), b.value(last.author))
    extracts_add(a, b, sum, earlier, whose)
    rational.distribute_over(pages, in_a, in_b)
    rational.plus_regroups(
      count_in(a, earlier, whose),
      count_in(b, earlier, whose),
      pages.times(in_a),
      pages.times(in_b),
    )
  }
}

pub proof fn extracts_scale(
  whole: Extract,
  factor: Rational,
  part: Extract,
  scraps: [Scrap],
  whose: Whose,
) {
  require every author: Size { part.value(author) == whole.value(author).times(factor) }
  claim count_in(part, scraps, whose) == count_in(whole, scraps, whose).times(factor)

  if scraps.last() is some(last) {
    earlier = scraps[..scraps.size - 1]
    (pages, in_whole) = (whose.counted(last), whole.value(last.author))
    extracts_scale(whole, factor, part, earlier, whose)
    rational.times_associates(pages, in_whole, factor)
    rational.distribute(count_in(whole, earlier, whose), pages.times(in_whole), factor)
  }
}

pub proof fn extracts_multiply(
  outer: Extract,
  inner: Extract,
  product: Extract,
  scraps: [Scrap],
  whose: Whose,
) {
  require every author: Size {
    product.value(author) == outer.value(author).times(inner.value(author))
  }

  claim count_in(outer, extracted(inner, scraps), whose) == count_in(product, scraps, whose)

  if scraps.last() is some(last) {
    extracts_multiply(outer, inner, product, scraps[..scraps.size - 1], whose)
    rational.times_associates(
      whose.counted(last),
      inner.value(last.author),
      outer.value(last.author),
    )
  }
}

pub proof fn counts_extracted(extract: Extract, scraps: [Scrap], whose: Whose) {
  claim count(extracted(extract, scraps), whose) == count_in(extract, scraps, whose)

  if scraps.size > 0 { counts_extracted(extract, scraps[..scraps.size - 1], whose) }
}

pub proof fn counts_scaled(scraps: [Scrap], factor: Rational, whose: Whose) {
  claim count(scaled(scraps, factor), whose) == count(scraps, whose).times(factor)

  if scraps.last() is some(last) {
    earlier = scraps[..scraps.size - 1]
    counts_scaled(earlier, factor, whose)
    rational.distribute(count(earlier, whose), whose.counted(last), factor)
  }
}

pub proof fn extracts_scaled(
  extract: Extract,
  factor: Rational,
  part: Extract,
  scraps: [Scrap],
  whose: Whose,
) {
  require every author: Size { part.value(author) == extract.value(author).times(factor) }
  claim count_in(extract, scaled(scraps, factor), whose) == count_in(part, scraps, whose)

  if scraps.last() is some(last) {
    extracts_scaled(extract, factor, part, scraps[..scraps.size - 1], whose)
    rational.times_associates(whose.counted(last), factor, extract.value(last.author))
  }
}

// An extract that has no pages has none of anyone's.
pub proof fn nobody_has_any(extract: Extract, scraps: [Scrap], whose: Whose) {
  require count_in(extract, scraps, Whose {}) == rational.whole(0)
  claim count_in(extract, scraps, whose) == rational.whole(0)

  if scraps.last() is some(last) {
    earlier = scraps[..scraps.size - 1]
    rational.only_zeros_make_zero(
      count_in(extract, earlier, Whose {}),
      last.pages.times(extract.value(last.author)),
    )
    nobody_has_any(extract, earlier, whose)
  }
}
