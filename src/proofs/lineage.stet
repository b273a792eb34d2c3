// Why moving chapters changes no credit. Once the walk has passed an edition that only rearranges
// the one before, it's just where a walk of that earlier edition starts, so the two end alike.
part of lineage

// Says that each whole number of pages has grown by all that the sources took from its chapter.
spec fn gains_in_full(before: [Fraction], after: [Fraction], sources: [Source]) -> Bool {
  after.size <= before.size and every at, pages in after {
    if before[at].denominator.value() == 1 {
      pages.is_whole(before[at].numerator.value() + taken_from(at, sources))
    }
  }
}

// Describes a walk that has `left` chapters to go, and has passed only untouched ones.
spec fn has_passed(walk: Walk, chapters: [Chapter], first: Int, left: Int) -> Bool {
  0 <= left <= chapters.size
    and walk.credits.is_empty()
    and walk.surviving.size == left
    and every at, pages in walk.surviving {
      pages.is_whole(if at < first { taken_by(chapters[left..], at) } else { chapters[at].pages })
    }
}

proof fn passes_untouched(chapters: [Chapter], previous: Size, first: Size, done: Size) {
  require only_rearranges(chapters, previous, first), done <= chapters.size - first
  require trace_credits(chapters, first) returns _
  decreases done
  claim has_passed(
    trace_credits.given(chapters, first).after(done).walk,
    chapters,
    first,
    chapters.size - done,
  )

  prove trace_credits.given(chapters, first).reaches(done)

  if done > 0 { passes_untouched(chapters, previous, first, done - 1) }
}

proof fn walks_meet(chapters: [Chapter], previous: Size, first: Size) {
  require only_rearranges(chapters, previous, first)
  require trace_credits(chapters, first) returns _
  require trace_credits(chapters[..first], previous) returns _
  claim trace_credits(chapters, first) == trace_credits(chapters[..first], previous)

  spec moved = chapters.size - first
  passes_untouched(chapters, previous, first, moved)

  spec passed = trace_credits.given(chapters, first).after(moved).walk
  spec start = trace_credits.given(chapters[..first], previous).after(0).walk
  prove has_passed(passed, chapters, first, first)
  prove every at in 0..first { passed.surviving[at] == start.surviving[at] } by {
    passed.surviving[at].numerator.equals_by_value(start.surviving[at].numerator)
    passed.surviving[at].denominator.equals_by_value(start.surviving[at].denominator)
  }

  prove passed == start

  prove every done in 0..first + 1 {
    trace_credits.given(chapters, first).after(moved + done).walk
      == trace_credits.given(chapters[..first], previous).after(done).walk
  }
}

proof fn same_parts(before: [Fraction], after: [Fraction], credits: [Credit]) {
  require are_parts_of(before, credits), are_parts_of(after, credits)
  require pages_credited(credits) != rational.whole(0), before.size <= after.size
  claim are_unchanged(before, after)

  prove every author, part in before { after[author].value() == part.value() } by {
    rational.times_cancels(after[author].value(), part.value(), pages_credited(credits))
  }

  prove every author in before.size..after.size { after[author].value() == rational.whole(0) } by {
    has_no_pages(author, credits)
    rational.times_cancels(after[author].value(), rational.whole(0), pages_credited(credits))
  }
}

proof fn has_no_pages(author: Int, credits: [Credit]) {
  require every credit in credits { credit.author != author }
  claim pages_credited_to(author, credits) == rational.whole(0)
}
