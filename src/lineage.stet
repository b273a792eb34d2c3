// Traces the pages of a book or a chapter back to the people who wrote them. A list of chapters
// here holds those of every edition so far, oldest first, and a chapter is known by its position in
// it.
part proofs/lineage

import ./fraction { Fraction }
import ./names { Name }

pub type Pages = Int where it >= 1

// Pages that were taken from an earlier chapter.
pub data Source { chapter: Size, pages: Pages }

// Pages that an author added to a chapter, or rewrote for it.
pub data Writing { author: Size, pages: Fraction }

pub data Chapter {
  edition: Size,
  title: Name,
  pages: Pages,
  sources: List<Source>,
  kept: Fraction,  // the part of the sources' pages that wasn't rewritten
  writings: List<Writing>,
}

// What survives of the pages that an author wrote for a chapter.
pub data Credit { author: Size, chapter: Size, written: Fraction, surviving: Fraction }

// Credits every page of `chapters[first..]`, which are all of one edition. The newest writing comes
// first, and writing of which nothing survives is left out.
pub fn trace_credits(chapters: [Chapter], first: Size) -> List<Credit> {
  require first <= chapters.size

  var walk = Walk.start(chapters, first)
  for chapter in reverse chapters { walk = walk.step(chapter) }
  walk.credits
}

// Moving, splitting or merging chapters without rewriting them changes nobody's credits.
pub proof fn moving_changes_no_credit(chapters: [Chapter], previous: Size, first: Size) {
  require only_rearranges(chapters, previous, first)
  claim if trace_credits(chapters, first) returns after {
    if trace_credits(chapters[..first], previous) returns before { after == before }
  }

  if trace_credits(chapters, first) returns _
      and trace_credits(chapters[..first], previous) returns _ {
    walks_meet(chapters, previous, first)
  }
}

// Says that the edition `chapters[first..]` has no writing of its own, and takes exactly the pages
// of the edition `chapters[previous..first]`.
pub spec fn only_rearranges(chapters: [Chapter], previous: Int, first: Int) -> Bool {
  if not (0 <= previous <= first <= chapters.size) { return false }

  is_unwritten = every at in first..chapters.size {
    chapters[at].is_untouched() and every source in chapters[at].sources { source.chapter < first }
  }

  is_unwritten and every at in 0..first {
    taken_by(chapters[first..], at) == if at < previous { 0 } else { chapters[at].pages }
  }
}

pub spec fn Chapter.is_untouched(self) -> Bool { @kept.is_whole(1) and @writings.is_empty() }

pub spec fn taken_by(later: [Chapter], chapter: Int) -> Int {
  later.sum(each => taken_from(chapter, each.sources))
}

pub spec fn taken_from(chapter: Int, sources: [Source]) -> Int {
  sources.sum(source => if source.chapter == chapter { source.pages } else { 0 })
}

// A trace that's under way. It visits the chapters from the newest to the oldest.
type Walk {
  // For each chapter that's still to be visited, its pages that are known to survive. The last
  // number is complete, since only later chapters take from a chapter.
  surviving: List<Fraction>,
  credits: List<Credit> = [],
}

fn Walk.start(chapters: [Chapter], first: Size) -> Walk {
  claim result.credits.is_empty() and result.surviving.size == chapters.size
  claim every at, pages in result.surviving {
    pages.is_whole(if at < first { 0 } else { chapters[at].pages })
  }

  surviving = List.filled_by(
    chapters.size,
    at => Fraction.whole(if at < first { 0 } else { chapters[at].pages }),
  )
  Walk { surviving }
}

// Visits the last chapter that's left.
fn Walk.step(take self, chapter: Chapter) -> Walk {
  claim result.surviving.size == (old @surviving).size - 1
  claim if chapter.is_untouched()
      and (old @surviving)[result.surviving.size].is_whole(chapter.pages) {
    result.credits == old @credits
      and gains_in_full(old @surviving, result.surviving, chapter.sources)
  }

  pages = @surviving.pop() else panic("there's a number for each chapter")
  if pages.is_zero() { return self }

  part = pages.over(Fraction.whole(chapter.pages))
  pass_back(chapter.sources, part.times(chapter.kept), edit @surviving)
  for writing in chapter.writings {
    @credits.push(Credit {
      author: writing.author,
      chapter: @surviving.size,
      written: writing.pages,
      surviving: writing.pages.times(part),
    })
  }

  self
}

// Adds this part of each source's pages to what survives of the chapter that they came from.
fn pass_back(sources: [Source], part: Fraction, edit surviving: List<Fraction>) {
  claim surviving.size == (old surviving).size
  claim if part.is_whole(1) { gains_in_full(old surviving, surviving, sources) }

  for done, source in sources {
    invariant if part.is_whole(1) { gains_in_full(old surviving, surviving, sources[..done]) }

    edit pages = surviving[source.chapter]
    pages = pages.plus(part.times(Fraction.whole(source.pages)))
  }
}

// Returns each author's part of all the credited pages.
pub fn contributions(credits: [Credit], author_count: Size) -> List<Fraction> {
  claim result.size == author_count

  var pages = List.filled(author_count, Fraction.zero())
  for credit in credits {
    pages[credit.author] = pages[credit.author].plus(credit.surviving)
  }

  all_pages = fraction.total(pages)
  pages.map(own => own.over(all_pages))
}

// For each chapter, returns the later ones through which its material reaches `chapters[first..]`,
// oldest first.
pub fn routes(chapters: [Chapter], first: Size) -> List<List<Size>> {
  var found = List.filled(chapters.size, List<Size>())
  for at, chapter in reverse chapters {
    is_reached = at >= first or not found[at].is_empty()
    if not is_reached or chapter.kept.is_zero() { continue }

    onward = [at] + found[at]
    for source in chapter.sources {
      edit route = found[source.chapter]
      route.extend(onward)
      route.sort()
      route.dedup()
    }
  }

  found
}
