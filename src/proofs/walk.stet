// Why a walk credits just what the chapters are made of. Each step only hands a chapter's surviving
// pages on, to its sources and its writers, so no count of anyone's pages ever changes.
part of lineage

spec fn Walk.count(self, contents: [[Scrap]], whose: Whose) -> Rational {
  count_waiting(@surviving, contents, whose).plus(count_credited(@credits, whose))
}

// Counts the pages in an extract of each chapter.
spec fn count_waiting(extracts: [Extract], contents: [[Scrap]], whose: Whose) -> Rational {
  last = extracts.last() else return rational.whole(0)
  count_waiting(extracts[..extracts.size - 1], contents, whose)
    .plus(scraps.count_in(last, contents.get(extracts.size - 1) else [], whose))
}

proof fn ignores_later(extracts: [Extract], contents: [[Scrap]], later: [Scrap], whose: Whose) {
  require extracts.size <= contents.size
  claim count_waiting(extracts, contents + [later], whose)
    == count_waiting(extracts, contents, whose)

  if extracts.size > 0 {
    ignores_later(extracts[..extracts.size - 1], contents, later, whose)
  }
}

spec fn starts_at(extracts: [Extract], first: Int, extract: Extract) -> Bool {
  every at, each in extracts {
    every author: Size {
      each.value(author) == if at < first { rational.whole(0) } else { extract.value(author) }
    }
  }
}

proof fn starts_with_extract(
  extracts: [Extract],
  contents: [[Scrap]],
  first: Int,
  extract: Extract,
  whose: Whose,
) {
  require 0 <= first <= contents.size,
    extracts.size <= contents.size,
    starts_at(extracts, first, extract)
  claim count_waiting(extracts, contents, whose)
    == scraps.count_in(extract, scraps.joined(contents[first..max(first, extracts.size)]), whose)

  if extracts.size > 0 {
    last = extracts.size - 1
    starts_with_extract(extracts[..last], contents, first, extract, whose)
    if last < first {
      scraps.counts_evenly(extracts[last], rational.whole(0), contents[last], whose)
    } else {
      scraps.extracts_scale(extract, rational.whole(1), extracts[last], contents[last], whose)
      scraps.extracts_join(extract, scraps.joined(contents[first..last]), contents[last], whose)
    }
  }
}

spec fn credits_gain(
  before: [Credit],
  after: [Credit],
  extract: Extract,
  written: [Scrap],
) -> Bool {
  every whose: Whose {
    count_credited(after, whose)
      == count_credited(before, whose).plus(scraps.count_in(extract, written, whose))
  }
}

// One more pass of the loop in `credit_writers`.
proof fn credits_next(
  start: [Credit],
  before: [Credit],
  after: [Credit],
  extract: Extract,
  writings: [Writing],
  chapter: Int,
) {
  require writings.size > 0

  spec writing = writings[writings.size - 1]
  spec earlier = scraps_written(writings[..writings.size - 1], chapter)
  spec pages = writing.pages.value().times(extract.value(writing.author))

  require credits_gain(start, before, extract, earlier)
  require if pages == rational.whole(0) {
    after == before
  } else {
    after.last() is some(credit)
      and after[..after.size - 1] == before
      and credit.author == writing.author
      and credit.chapter == chapter
      and credit.surviving.value() == pages
  }

  claim credits_gain(start, after, extract, scraps_written(writings, chapter))

  prove every whose: Whose {
    count_credited(after, whose) == count_credited(start, whose)
      .plus(scraps.count_in(extract, scraps_written(writings, chapter), whose))
  } by {
    rational.plus_associates(
      count_credited(start, whose),
      scraps.count_in(extract, earlier, whose),
      whose.counted(Scrap { author: writing.author, chapter, pages }),
    )
  }
}

spec fn extracts_gain(
  before: [Extract],
  after: [Extract],
  extract: Extract,
  sources: [Source],
) -> Bool {
  after.size == before.size and every chapters: [Chapter], whose: Whose {
    contents = contents_of(chapters)
    count_waiting(after, contents, whose) == count_waiting(before, contents, whose)
      .plus(scraps.count_in(extract, scraps_taken(sources, contents), whose))
  }
}

spec fn one_gains(before: [Extract], after: [Extract], changed: Int, gain: Extract) -> Bool {
  if after.size != before.size or not (0 <= changed < before.size) { return false }
  others_stay = every at, extract in before { at == changed or identical(after[at], extract) }
  others_stay and every author: Size {
    after[changed].value(author) == before[changed].value(author).plus(gain.value(author))
  }
}

proof fn waiting_gains(
  before: [Extract],
  after: [Extract],
  changed: Int,
  gain: Extract,
  contents: [[Scrap]],
  whose: Whose,
) {
  require one_gains(before, after, changed, gain)

  spec gained = scraps.count_in(gain, contents.get(changed) else [], whose)
  claim count_waiting(after, contents, whose) == count_waiting(before, contents, whose).plus(gained)

  last = before.size - 1
  (earlier, own) = (count_waiting(before[..last], contents, whose), contents.get(last) else [])
  if changed == last {
    scraps.extracts_add(before[last], gain, after[last], own, whose)
    rational.plus_associates(earlier, scraps.count_in(before[last], own, whose), gained)
  } else {
    waiting_gains(before[..last], after[..last], changed, gain, contents, whose)
    rational.plus_swaps(earlier, gained, scraps.count_in(before[last], own, whose))
  }
}

// One more pass of the loop in `pass_back`.
proof fn passes_next(
  start: [Extract],
  before: [Extract],
  after: [Extract],
  extract: Extract,
  sources: [Source],
  gain: Extract,
) {
  require sources.size > 0

  spec (earlier, source) = (sources[..sources.size - 1], sources[sources.size - 1])

  require extracts_gain(start, before, extract, earlier),
    one_gains(before, after, source.chapter, gain)
  require every author: Size {
    gain.value(author) == extract.value(author).times(source.extract.value(author))
  }

  claim extracts_gain(start, after, extract, sources)

  prove every chapters: [Chapter], whose: Whose {
    contents = contents_of(chapters)
    count_waiting(after, contents, whose) == count_waiting(start, contents, whose)
      .plus(scraps.count_in(extract, scraps_taken(sources, contents), whose))
  } by {
    contents = contents_of(chapters)
    (taken, own) = (scraps_taken(earlier, contents), contents.get(source.chapter) else [])
    waiting_gains(before, after, source.chapter, gain, contents, whose)
    scraps.extracts_multiply(extract, source.extract, gain, own, whose)
    scraps.extracts_join(extract, taken, scraps.extracted(source.extract, own), whose)
    rational.plus_associates(
      count_waiting(start, contents, whose),
      scraps.count_in(extract, taken, whose),
      scraps.count_in(gain, own, whose),
    )
  }
}

spec fn keeps_counts(before: Walk, after: Walk, chapter: Chapter) -> Bool {
  every chapters: [Chapter], whose: Whose {
    earlier = contents_of(chapters)
    if earlier.size == after.surviving.size {
      after.count(earlier, whose) == before.count(earlier + [chapter.contents(earlier)], whose)
    }
  }
}

proof fn skips_chapter(before: Walk, after: Walk, chapter: Chapter) {
  spec left = after.surviving.size

  require before.surviving.size == left + 1, identical(before.surviving[..left], after.surviving)
  require after.credits == before.credits
  require every author: Size { before.surviving[left].value(author) == rational.whole(0) }

  claim keeps_counts(before, after, chapter)

  prove every chapters: [Chapter], whose: Whose {
    earlier = contents_of(chapters)
    if earlier.size == left {
      after.count(earlier, whose) == before.count(earlier + [chapter.contents(earlier)], whose)
    }
  } by {
    earlier = contents_of(chapters)
    ignores_later(after.surviving, earlier, chapter.contents(earlier), whose)
    scraps.counts_evenly(
      before.surviving[left],
      rational.whole(0),
      chapter.contents(earlier),
      whose,
    )
  }
}

proof fn step_balances(before: Walk, after: Walk, chapter: Chapter, kept: Extract) {
  spec left = after.surviving.size

  require before.surviving.size == left + 1

  spec (waiting, extract) = (before.surviving[..left], before.surviving[left])
  spec written = scraps_written(chapter.writings, left)

  require every author: Size {
    kept.value(author) == extract.value(author).times(chapter.kept.value())
  }

  require extracts_gain(waiting, after.surviving, kept, chapter.sources)
  require credits_gain(before.credits, after.credits, extract, written)

  claim keeps_counts(before, after, chapter)

  prove every chapters: [Chapter], whose: Whose {
    earlier = contents_of(chapters)
    if earlier.size == left {
      after.count(earlier, whose) == before.count(earlier + [chapter.contents(earlier)], whose)
    }
  } by {
    earlier = contents_of(chapters)
    taken = scraps_taken(chapter.sources, earlier)
    ignores_later(waiting, earlier, chapter.contents(earlier), whose)
    scraps.extracts_join(extract, scraps.scaled(taken, chapter.kept.value()), written, whose)
    scraps.extracts_scaled(extract, chapter.kept.value(), kept, taken, whose)

    (was_waiting, credited) =
      (count_waiting(waiting, earlier, whose), count_credited(before.credits, whose))
    (passed_back, fresh) =
      (scraps.count_in(kept, taken, whose), scraps.count_in(extract, written, whose))
    rational.plus_regroups(was_waiting, passed_back, credited, fresh)
    rational.plus_swaps(was_waiting, credited, passed_back.plus(fresh))
  }
}

proof fn counts_everyone(credits: [Credit]) {
  claim count_credited(credits, Whose {}) == pages_credited(credits)

  if credits.size > 0 { counts_everyone(credits[..credits.size - 1]) }
}

proof fn counts_length(contents: [[Scrap]], chapters: [Chapter]) {
  require contents.size == chapters.size
  require every at, chapter in chapters {
    scraps.count(contents[at], Whose {}) == rational.whole(chapter.pages)
  }

  claim scraps.count(scraps.joined(contents), Whose {}) == length_of(chapters)

  if chapters.size > 0 {
    last = chapters.size - 1
    counts_length(contents[..last], chapters[..last])
    scraps.counts_join(scraps.joined(contents[..last]), contents[last], Whose {})
    rational.wholes_add(chapters[..last].sum(chapter => chapter.pages), chapters[last].pages)
  }
}
