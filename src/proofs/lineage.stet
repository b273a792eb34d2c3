// Why moving chapters changes no credit. An edition with no writing holds just what it takes, and
// one that only rearranges takes all that the edition before it held.
part of lineage

proof fn holds_what_it_takes(chapters: [Chapter], first: Int, whose: Whose) {
  require 0 <= first <= chapters.size
  require every at in first..chapters.size {
    chapters[at].is_untouched() and every source in chapters[at].sources { source.chapter < first }
  }

  spec old_contents = contents_of(chapters[..first])
  claim scraps.count(scraps.joined(contents_of(chapters)[first..]), whose)
    == scraps.count(scraps_taken(sources_of(chapters[first..]), old_contents), whose)

  if first < chapters.size {
    (earlier, last) = (chapters[..chapters.size - 1], chapters[chapters.size - 1])
    (contents, sources) = (contents_of(earlier), sources_of(earlier[first..]))
    (taken, own) = (scraps_taken(last.sources, old_contents), last.contents(contents))
    holds_what_it_takes(earlier, first, whose)

    contents_stay(earlier, first)
    takes_from_earlier(last.sources, contents, first)
    rational.has_one_form(rational.whole(1), 1, 1)
    scraps.counts_scaled(taken, last.kept.value(), whose)
    prove scraps.count(own, whose) == scraps.count(taken, whose)

    scraps.counts_join(scraps.joined(contents[first..]), own, whose)
    sources_join(sources, last.sources, old_contents)
    scraps.counts_join(scraps_taken(sources, old_contents), taken, whose)
  }
}

proof fn takes_from_earlier(sources: [Source], contents: [[Scrap]], end: Int) {
  require 0 <= end <= contents.size, every source in sources { source.chapter < end }
  claim scraps_taken(sources, contents) == scraps_taken(sources, contents[..end])

  if sources.size > 0 {
    takes_from_earlier(sources[..sources.size - 1], contents, end)
  }
}

proof fn sources_join(first: [Source], second: [Source], contents: [[Scrap]]) {
  claim scraps_taken(first + second, contents)
    == scraps_taken(first, contents) + scraps_taken(second, contents)

  if second.size > 0 {
    earlier = second[..second.size - 1]
    sources_join(first, earlier, contents)
  }
}

proof fn takes_all_from(sources: [Source], contents: [[Scrap]], previous: Size, whose: Whose) {
  require every at, own in contents {
    count_taken(sources, at, own, whose)
      == if at < previous { rational.whole(0) } else { scraps.count(own, whose) }
  }

  claim scraps.count(scraps_taken(sources, contents), whose)
    == scraps.count(scraps.joined(contents[min(previous, contents.size)..]), whose)

  if contents.last() is some(own) {
    earlier = contents[..contents.size - 1]
    takes_all_from(sources, earlier, previous, whose)
    takes_from_last(sources, contents, whose)
    if previous <= earlier.size {
      scraps.counts_join(scraps.joined(earlier[previous..]), own, whose)
    }
  } else {
    takes_from_nothing(sources)
  }
}

proof fn takes_from_nothing(sources: [Source]) {
  claim scraps_taken(sources, []).is_empty()

  if sources.size > 0 { takes_from_nothing(sources[..sources.size - 1]) }
}

// Counts what's taken from the last chapter apart from the rest.
proof fn takes_from_last(sources: [Source], contents: [[Scrap]], whose: Whose) {
  require contents.size > 0

  spec last = contents.size - 1
  claim scraps.count(scraps_taken(sources, contents), whose)
    == scraps.count(scraps_taken(sources, contents[..last]), whose)
      .plus(count_taken(sources, last, contents[last], whose))

  if sources.last() is some(source) {
    earlier = sources[..sources.size - 1]
    own = contents.get(source.chapter) else []
    (from_rest, taken) =
      (scraps_taken(earlier, contents[..last]), scraps.extracted(source.extract, own))
    from_last = count_taken(earlier, last, contents[last], whose)
    takes_from_last(earlier, contents, whose)
    scraps.counts_join(scraps_taken(earlier, contents), taken, whose)
    if source.chapter == last {
      scraps.counts_extracted(source.extract, own, whose)
      rational.plus_associates(
        scraps.count(from_rest, whose),
        from_last,
        scraps.count(taken, whose),
      )
    } else {
      rational.plus_swaps(scraps.count(from_rest, whose), from_last, scraps.count(taken, whose))
    }
  }
}

proof fn same_parts(
  before: [Fraction],
  after: [Fraction],
  old_credits: [Credit],
  credits: [Credit],
) {
  require are_parts_of(before, old_credits), are_parts_of(after, credits)
  require every whose: Whose {
    count_credited(credits, whose) == count_credited(old_credits, whose)
  }

  require pages_credited(old_credits) != rational.whole(0), before.size <= after.size
  claim are_unchanged(before, after)

  counts_everyone(old_credits)
  prove every author in 0..after.size {
    pages_credited_to(author, credits) == pages_credited_to(author, old_credits)
  } by {
    counts_author(old_credits, author)
  }

  prove every author, part in before { after[author].value() == part.value() } by {
    rational.times_cancels(after[author].value(), part.value(), pages_credited(credits))
  }

  prove every author in before.size..after.size { after[author].value() == rational.whole(0) } by {
    has_no_pages(author, old_credits)
    rational.times_cancels(after[author].value(), rational.whole(0), pages_credited(credits))
  }
}

proof fn counts_author(credits: [Credit], author: Int) {
  claim count_credited(credits, Whose { author }) == pages_credited_to(author, credits)

  if credits.size > 0 { counts_author(credits[..credits.size - 1], author) }
}

proof fn has_no_pages(author: Int, credits: [Credit]) {
  require every credit in credits { credit.author != author }
  claim pages_credited_to(author, credits) == rational.whole(0)
}
