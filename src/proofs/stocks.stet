// Why no page is taken twice. Whatever a source takes of anyone's leaves its chapter's stock.
part of stocks

proof fn takes_wanted(taken: Extract, pool: Extract, own: [Scrap], wanted: Rational) {
  spec available = scraps.count_in(pool, own, Whose {})

  require any part: Rational {
    part.times(available) == wanted and taken.is_part_of(pool, none, part)
  }

  claim scraps.count_in(taken, own, Whose {}) == wanted

  prove every part: Rational {
    if part.times(available) == wanted and taken.is_part_of(pool, none, part) {
      scraps.count_in(taken, own, Whose {}) == wanted
    }
  } by {
    scraps.extracts_scale(pool, part, taken, own, Whose {})
  }
}

proof fn takes_one(before: [Stock], after: [Stock], source: Source, chapters: [Chapter]) {
  require hold_their_pages(before, chapters), after.size == before.size
  require source.holds_its_pages(lineage.contents_of(chapters))

  spec (stock, left) = (before[source.chapter], after[source.chapter])

  require every at, each in before { at == source.chapter or identical(after[at], each) }
  require left.pages + source.pages == stock.pages
  require every author: Size {
    stock.extract.value(author) == left.extract.value(author).plus(source.extract.value(author))
  }

  claim is_left(after, before, [source], chapters)

  contents = lineage.contents_of(chapters)
  own = contents[source.chapter]
  scraps.extracts_add(left.extract, source.extract, stock.extract, own, Whose {})
  rational.wholes_add(left.pages, source.pages)
  rational.plus_cancels(
    scraps.count_in(left.extract, own, Whose {}),
    rational.whole(left.pages),
    rational.whole(source.pages),
  )
  prove every at in 0..after.size, whose: Whose {
    adds_up(after[at], before[at], [source], at, contents[at], whose)
  } by {
    scraps.extracts_add(left.extract, source.extract, stock.extract, own, whose)
  }
}

// More sources can go anywhere among those that were taken earlier.
pub proof fn takes_between(
  start: [Stock],
  before: [Stock],
  after: [Stock],
  front: [Source],
  more: [Source],
  back: [Source],
  chapters: [Chapter],
) {
  require is_left(before, start, front + back, chapters), is_left(after, before, more, chapters)
  claim is_left(after, start, front + more + back, chapters)

  contents = lineage.contents_of(chapters)
  prove every at in 0..after.size, whose: Whose {
    adds_up(after[at], start[at], front + more + back, at, contents[at], whose)
  } by {
    own = contents[at]
    lineage.takings_join(front, more, at, own, whose)

    (in_front, in_back) =
      (lineage.count_taken(front, at, own, whose), lineage.count_taken(back, at, own, whose))
    added = lineage.count_taken(more, at, own, whose)
    rational.plus_swaps(in_front, added, in_back)
    rational.plus_associates(
      scraps.count_in(after[at].extract, own, whose),
      added,
      in_front.plus(in_back),
    )
  }
}

// An edition takes from the earlier chapters, and all of its own are still there to be taken.
pub proof fn restocks(
  earlier: [Chapter],
  added: [Chapter],
  before: [Stock],
  after: [Stock],
  fresh: [Stock],
) {
  spec (chapters, untaken) = (earlier + added, after + fresh)

  require are_taken_once(earlier, before),
    is_left(after, before, lineage.sources_of(added), earlier)
  require lineage.have_all_pages(chapters),
    takes_only_before(chapters, earlier.size),
    are_all_of(fresh, added)

  claim hold_their_pages(untaken, chapters) and are_taken_once(chapters, untaken)

  (contents, sources) = (lineage.contents_of(chapters), lineage.sources_of(chapters))
  (old_sources, new_sources) = (lineage.sources_of(earlier), lineage.sources_of(added))
  lineage.contents_stay(chapters, earlier.size)
  prove every at in earlier.size..chapters.size, whose: Whose {
    scraps.count_in(untaken[at].extract, contents[at], whose) == scraps.count(contents[at], whose)
      and lineage.count_taken(sources, at, contents[at], whose) == rational.whole(0)
  } by {
    scraps.counts_evenly(untaken[at].extract, rational.whole(1), contents[at], whose)
    takes_nothing_later(chapters, earlier.size, at)
    lineage.taken_by_sources(chapters, at)
    lineage.takes_nobodys(sources, at, contents[at], whose)
  }

  prove every at in 0..earlier.size, whose: Whose {
    scraps.count_in(untaken[at].extract, contents[at], whose)
        .plus(lineage.count_taken(sources, at, contents[at], whose))
      == scraps.count(contents[at], whose)
  } by {
    own = contents[at]
    (old_taken, new_taken) = (
      lineage.count_taken(old_sources, at, own, whose),
      lineage.count_taken(new_sources, at, own, whose),
    )
    lineage.takings_join(old_sources, new_sources, at, own, whose)
    rational.plus_associates(scraps.count_in(after[at].extract, own, whose), new_taken, old_taken)
  }
}

proof fn takes_nothing_later(chapters: [Chapter], end: Int, at: Int) {
  require takes_only_before(chapters, end), at >= end
  claim lineage.taken_by(chapters, at) == 0
}
