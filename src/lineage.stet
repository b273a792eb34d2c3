// Traces the pages of a book or a chapter back to the people who wrote them. A list of chapters
// here holds those of every edition so far, oldest first, and a chapter is known by its position in
// it.
part proofs/lineage, proofs/pages, proofs/walk

import ./extracts { Extract }
import ./fraction { Fraction }
import ./names { Name }
import ./rational { Rational }
import ./scraps { Scrap, Whose }

pub type Pages = Int where it >= 1

// Pages that were taken from an earlier chapter. The extract says whose they are.
pub data Source { chapter: Size, pages: Pages, extract: Extract }

// Pages that an author added to a chapter, or rewrote for it.
pub data Writing { author: Size, pages: Fraction }

pub data Chapter {
  edition: Size,
  title: Name,
  pages: Pages,
  sources: List<Source>,
  kept: Fraction,  // the part of the sources' pages that wasn't rewritten
  writings: List<Writing>,
}

pub fn Chapter.is_same_as(self, other: Chapter) -> Bool {
  claim result == identical(self, other)

  self == other
    and every at, source in @sources { source.extract.is_same_as(other.sources[at].extract) }
}

// Says that each of the chapter's pages was either kept from a source or written for it.
pub spec fn Chapter.is_accounted_for(self) -> Bool {
  pages_taken(@sources).times(@kept.value()).plus(pages_written(@writings))
    == rational.whole(@pages)
}

pub spec fn pages_taken(sources: [Source]) -> Rational {
  rational.sum(sources, source => rational.whole(source.pages))
}

pub spec fn pages_written(writings: [Writing]) -> Rational {
  rational.sum(writings, writing => writing.pages.value())
}

pub spec fn length_of(chapters: [Chapter]) -> Rational {
  rational.whole(chapters.sum(chapter => chapter.pages))
}

// Returns what each chapter is made of. This is the rule for whose pages survive.
pub spec fn contents_of(chapters: [Chapter]) -> [[Scrap]] {
  claim result.size == chapters.size

  last = chapters.last() else return []
  earlier = contents_of(chapters[..chapters.size - 1])
  earlier + [last.contents(earlier)]
}

// Rewriting falls evenly on all that a chapter takes.
pub spec fn Chapter.contents(self, earlier: [[Scrap]]) -> [Scrap] {
  scraps.scaled(scraps_taken(@sources, earlier), @kept.value())
    + scraps_written(@writings, earlier.size)
}

pub spec fn scraps_taken(sources: [Source], contents: [[Scrap]]) -> [Scrap] {
  last = sources.last() else return []
  scraps_taken(sources[..sources.size - 1], contents)
    + scraps.extracted(last.extract, contents.get(last.chapter) else [])
}

spec fn scraps_written(writings: [Writing], chapter: Int) -> [Scrap] {
  last = writings.last() else return []
  scraps_written(writings[..writings.size - 1], chapter)
    + [Scrap { author: last.author, chapter, pages: last.pages.value() }]
}

// Says that the source's extract comes to its number of pages.
pub spec fn Source.holds_its_pages(self, contents: [[Scrap]]) -> Bool {
  @chapter < contents.size
    and scraps.count_in(@extract, contents[@chapter], Whose {}) == rational.whole(@pages)
}

// Counts what the sources take from a chapter, which is made of `own`.
pub spec fn count_taken(sources: [Source], chapter: Int, own: [Scrap], whose: Whose) -> Rational {
  last = sources.last() else return rational.whole(0)
  earlier = count_taken(sources[..sources.size - 1], chapter, own, whose)
  if last.chapter == chapter {
    earlier.plus(scraps.count_in(last.extract, own, whose))
  } else {
    earlier
  }
}

pub spec fn sources_of(chapters: [Chapter]) -> [Source] {
  chapters.flat_map(chapter => chapter.sources)
}

// Says that what each chapter is made of comes to its length.
pub spec fn have_all_pages(chapters: [Chapter]) -> Bool {
  every at, chapter in chapters {
    scraps.count(contents_of(chapters)[at], Whose {}) == rational.whole(chapter.pages)
  }
}

// What survives of the pages that an author wrote for a chapter.
pub data Credit { author: Size, chapter: Size, written: Fraction, surviving: Fraction }

pub spec fn pages_credited(credits: [Credit]) -> Rational {
  rational.sum(credits, credit => credit.surviving.value())
}

pub spec fn pages_credited_to(author: Int, credits: [Credit]) -> Rational {
  last = credits.last() else return rational.whole(0)
  earlier = pages_credited_to(author, credits[..credits.size - 1])
  if last.author == author { earlier.plus(last.surviving.value()) } else { earlier }
}

pub spec fn count_credited(credits: [Credit], whose: Whose) -> Rational {
  last = credits.last() else return rational.whole(0)
  scrap = Scrap { author: last.author, chapter: last.chapter, pages: last.surviving.value() }
  count_credited(credits[..credits.size - 1], whose).plus(whose.counted(scrap))
}

// Credits every page of `chapters[first..]`, which are all of one edition. The newest writing comes
// first, and writing of which nothing survives is left out.
pub fn trace_credits(chapters: [Chapter], first: Size) -> List<Credit> {
  require first <= chapters.size

  // Each author is credited with just what the chapters hold of theirs, from each origin.
  spec held = scraps.joined(contents_of(chapters)[first..])
  claim every whose: Whose { count_credited(result, whose) == scraps.count(held, whose) }

  // No page is lost or credited twice.
  claim if have_all_pages(chapters) { pages_credited(result) == length_of(chapters[first..]) }

  everything = Extract.everything()
  credits = credit_extract(chapters, first, everything)
  prove every whose: Whose { count_credited(credits, whose) == scraps.count(held, whose) } by {
    scraps.counts_evenly(everything, rational.whole(1), held, whose)
  }

  proof counts_everyone(credits)
  proof if have_all_pages(chapters) {
    counts_length(contents_of(chapters)[first..], chapters[first..])
  }

  credits
}

// Returns the number of pages in an extract of the last chapter.
pub fn count_pages(chapters: [Chapter], extract: Extract) -> Fraction {
  require not chapters.is_empty()
  claim result.value()
    == scraps.count_in(extract, contents_of(chapters)[chapters.size - 1], Whose {})

  credits = credit_extract(chapters, chapters.size - 1, extract)
  pages = credits.map(credit => credit.surviving)
  proof {
    counts_everyone(credits)
    rational.sums_agree(credits, pages, each => each.surviving.value(), each => each.value())
  }

  fraction.total(pages)
}

// Credits this extract of each of `chapters[first..]`.
fn credit_extract(chapters: [Chapter], first: Size, extract: Extract) -> List<Credit> {
  require first <= chapters.size

  spec contents = contents_of(chapters)
  spec held = scraps.joined(contents[first..])
  claim every whose: Whose {
    count_credited(result, whose) == scraps.count_in(extract, held, whose)
  }

  var walk = Walk.start(chapters, first, extract)
  prove every whose: Whose {
    walk.count(contents, whose) == scraps.count_in(extract, held, whose)
  } by {
    starts_with_extract(walk.surviving, contents, first, extract, whose)
  }

  for left, chapter in reverse chapters {
    invariant walk.surviving.size == left

    // Each page is either credited already, or waiting in a chapter that's still to be visited.
    invariant every whose: Whose {
      walk.count(contents_of(chapters[..left]), whose) == scraps.count_in(extract, held, whose)
    }

    walk = walk.step(chapter)
  }

  walk.credits
}

// Moving, splitting or merging chapters without rewriting them changes nobody's credits, from any
// origin.
pub proof fn moving_changes_no_credit(
  chapters: [Chapter],
  previous: Size,
  first: Size,
  whose: Whose,
) {
  require only_rearranges(chapters, previous, first)
  claim if trace_credits(chapters, first) returns after {
    if trace_credits(chapters[..first], previous) returns before {
      count_credited(after, whose) == count_credited(before, whose)
    }
  }

  holds_what_it_takes(chapters, first, whose)
  takes_all_from(sources_of(chapters[first..]), contents_of(chapters[..first]), previous, whose)
}

// Nor does it change anyone's contribution.
pub proof fn moving_changes_no_contribution(
  chapters: [Chapter],
  previous: Size,
  first: Size,
  before: [Fraction],
  after: [Fraction],
) {
  require only_rearranges(chapters, previous, first), previous < first
  require have_all_pages(chapters[..first])
  require are_contributions(before, chapters[..first], previous)
  require are_contributions(after, chapters, first), before.size <= after.size
  claim are_unchanged(before, after)

  (old_credits, credits) =
    (trace_credits(chapters[..first], previous), trace_credits(chapters, first))
  prove every whose: Whose {
    count_credited(credits, whose) == count_credited(old_credits, whose)
  } by {
    moving_changes_no_credit(chapters, previous, first, whose)
  }

  same_parts(before, after, old_credits, credits)
}

// Says that everyone has the contribution that they had, and that a newcomer has none.
pub spec fn are_unchanged(before: [Fraction], after: [Fraction]) -> Bool {
  before.size <= after.size and every author, part in after {
    part.value() == if author < before.size { before[author].value() } else { rational.whole(0) }
  }
}

// Says that the edition `chapters[first..]` has no writing of its own, and takes exactly each
// author's pages of the edition `chapters[previous..first]`.
pub spec fn only_rearranges(chapters: [Chapter], previous: Int, first: Int) -> Bool {
  if not (0 <= previous <= first <= chapters.size) { return false }

  is_unwritten = every at in first..chapters.size {
    chapters[at].is_untouched() and every source in chapters[at].sources { source.chapter < first }
  }

  is_unwritten and every at in 0..first, whose: Whose {
    own = contents_of(chapters[..first])[at]
    count_taken(sources_of(chapters[first..]), at, own, whose)
      == if at < previous { rational.whole(0) } else { scraps.count(own, whose) }
  }
}

pub spec fn Chapter.is_untouched(self) -> Bool { @kept.is_whole(1) and @writings.is_empty() }

pub spec fn taken_by(later: [Chapter], chapter: Int) -> Int {
  later.sum(each => taken_from(chapter, each.sources))
}

pub spec fn taken_from(chapter: Int, sources: [Source]) -> Int {
  sources.sum(source => if source.chapter == chapter { source.pages } else { 0 })
}

// A trace that's under way. It visits the chapters from the newest to the oldest.
type Walk {
  // For each chapter that's still to be visited, its material that's known to survive. The last
  // extract is complete, since only later chapters take from a chapter.
  surviving: List<Extract>,
  credits: List<Credit> = [],
}

fn Walk.start(chapters: [Chapter], first: Size, extract: Extract) -> Walk {
  claim result.credits.is_empty() and result.surviving.size == chapters.size
  claim starts_at(result.surviving, first, extract)

  Walk {
    surviving: List.filled_by(chapters.size, at => if at < first {
      Extract.nothing()
    } else {
      extract
    }),
  }
}

// Visits the last chapter that's left.
fn Walk.step(take self, chapter: Chapter) -> Walk {
  claim result.surviving.size == (old @surviving).size - 1
  claim keeps_counts(old self, result, chapter)

  extract = @surviving.pop() else panic("there's an extract for each chapter")
  if extract.is_nothing() {
    proof skips_chapter(old self, self, chapter)
    return self
  }

  kept = extract.scaled(chapter.kept)
  pass_back(chapter.sources, kept, edit @surviving)
  credit_writers(chapter.writings, @surviving.size, extract, edit @credits)
  proof step_balances(old self, self, chapter, kept)
  self
}

// Credits this extract of what was written for a chapter.
fn credit_writers(
  writings: [Writing],
  chapter: Size,
  extract: Extract,
  edit credits: List<Credit>,
) {
  claim credits_gain(old credits, credits, extract, scraps_written(writings, chapter))

  for done, writing in writings {
    spec before = credits
    surviving = writing.pages.times(extract.part_of(writing.author))
    if not surviving.is_zero() {
      credits.push(Credit { author: writing.author, chapter, written: writing.pages, surviving })
    }

    proof credits_next(old credits, before, credits, extract, writings[..done + 1], chapter)
  }
}

// Adds this extract of each source to what survives of the chapter that it came from.
fn pass_back(sources: [Source], extract: Extract, edit surviving: List<Extract>) {
  claim extracts_gain(old surviving, surviving, extract, sources)

  for done, source in sources {
    spec before = surviving
    gain = extract.times(source.extract)
    surviving[source.chapter] = surviving[source.chapter].plus(gain)
    proof passes_next(old surviving, before, surviving, extract, sources[..done + 1], gain)
  }
}

// Returns each author's part of all the credited pages.
pub fn contributions(credits: [Credit], author_count: Size) -> List<Fraction> {
  claim result.size == author_count
  claim are_parts_of(result, credits)
  claim if author_count > 0 { fraction.sum_of(result) == rational.whole(1) }

  pages = pages_by_author(credits, author_count)
  all_pages = fraction.total(pages)
  parts = pages.map(own => own.over(all_pages))
  proof if author_count > 0 {
    rational.sum_scales(parts, pages, all_pages.value(), each => each.value(), each => each.value())
    rational.times_cancels(fraction.sum_of(parts), rational.whole(1), all_pages.value())
  }

  parts
}

// Says that each author's contribution is their own pages as a part of all that are credited.
pub spec fn are_parts_of(parts: [Fraction], credits: [Credit]) -> Bool {
  has_everyone = every credit in credits { credit.author < parts.size }
  has_everyone and every author, part in parts {
    part.value().times(pages_credited(credits)) == pages_credited_to(author, credits)
  }
}

// Says that these are the authors' contributions to `chapters[first..]`.
pub spec fn are_contributions(parts: [Fraction], chapters: [Chapter], first: Size) -> Bool {
  first <= chapters.size
    and trace_credits(chapters, first) returns _
    and are_parts_of(parts, trace_credits(chapters, first))
}

fn pages_by_author(credits: [Credit], author_count: Size) -> List<Fraction> {
  claim result.size == author_count and fraction.sum_of(result) == pages_credited(credits)
  claim every credit in credits { credit.author < author_count }
  claim every author, own in result { own.value() == pages_credited_to(author, credits) }

  var pages = List.filled(author_count, Fraction.zero())
  proof sum_of_zeros(pages)
  for done, credit in credits {
    invariant pages.size == author_count
      and fraction.sum_of(pages) == pages_credited(credits[..done])

    spec before = pages
    pages[credit.author] = pages[credit.author].plus(credit.surviving)
    proof {
      rational.sum_gains(
        before,
        pages,
        credit.author,
        credit.surviving.value(),
        each => each.value(),
      )
    }
  }

  pages
}

// Returns the authors of whose pages some source takes a different part than of everyone else's.
// All the others have the same routes.
pub fn singled_out(chapters: [Chapter]) -> Set<Size> {
  var authors = Set<Size>()
  for chapter in chapters {
    for source in chapter.sources { authors.extend(source.extract.exceptions()) }
  }

  authors
}

// For each chapter, returns the later ones through which the author's pages in it reach
// `chapters[first..]`, oldest first.
pub fn routes(chapters: [Chapter], first: Size, author: Size) -> List<List<Size>> {
  var found = List.filled(chapters.size, List<Size>())
  for at, chapter in reverse chapters {
    is_reached = at >= first or not found[at].is_empty()
    if not is_reached or chapter.kept.is_zero() { continue }

    onward = [at] + found[at]
    for source in chapter.sources {
      if source.extract.part_of(author).is_zero() { continue }
      edit route = found[source.chapter]
      route.extend(onward)
      route.sort()
      route.dedup()
    }
  }

  found
}
