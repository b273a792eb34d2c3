import ./helpers { fractions, ratio }

const ann = 0
const bo = 1
const cy = 2

fn written_by(author: Size, pages: Pages) -> Chapter {
  writings = [Writing { author, pages: Fraction.whole(pages) }]
  Chapter { edition: 0, title: "New", pages, sources: [], kept: Fraction.one(), writings }
}

// Each source is a chapter, a number of pages, and the length of that chapter.
fn made_from(taken: [(Size, Pages, Pages)], percent_by_cy: Int = 0) -> Chapter {
  sources = taken.map(((chapter, pages, length)) => Source {
    chapter,
    pages,
    extract: Extract.everything().scaled(ratio(pages, length)),
  })

  pages = sources.sum(source => source.pages)
  rewriting = Writing { author: cy, pages: ratio(pages * percent_by_cy, 100) }
  Chapter {
    edition: 1,
    title: "Revised",
    pages,
    sources,
    kept: ratio(100 - percent_by_cy, 100),
    writings: if percent_by_cy > 0 { [rewriting] } else { [] },
  }
}

fn contributions_to(chapters: [Chapter], first: Size) -> List<Fraction> {
  contributions(trace_credits(chapters, first), 3)
}

test "a longer chapter counts for more" {
  expect contributions_to([written_by(ann, 30), written_by(bo, 10)], 0) == fractions("3/4 1/4 0")
}

test "a rewrite takes from everyone in a merged chapter alike" {
  chapters = [written_by(ann, 30), written_by(bo, 10), made_from([(0, 30, 30), (1, 10, 10)], 20)]
  expect contributions_to(chapters, 2) == fractions("60% 20% 20%")
  expect trace_credits(chapters, 2)[1]
    == Credit { author: bo, chapter: 1, written: ratio(10, 1), surviving: ratio(8, 1) }
}

test "pages that are cut count for nothing" {
  chapters = [
    written_by(ann, 30),
    written_by(bo, 10),
    made_from([(0, 10, 30)]),
    made_from([(1, 10, 10)]),
  ]
  expect contributions_to(chapters, 2) == fractions("1/2 1/2 0")
}

test "a split, and a merge back, leave the credits as they were" {
  chapters = [
    written_by(ann, 7),
    made_from([(0, 7, 7)], 30),
    made_from([(1, 3, 7)]),
    made_from([(1, 4, 7)]),
    made_from([(3, 4, 4), (2, 3, 3)]),
  ]
  before = trace_credits(chapters[..2], 1)
  expect trace_credits(chapters[..4], 2) == before
  expect trace_credits(chapters, 4) == before
  expect routes(chapters, 4, ann) == [[1, 2, 3, 4], [2, 3, 4], [4], [4], []]
}

test "nothing comes through a chapter that's wholly rewritten" {
  chapters = [written_by(ann, 8), made_from([(0, 4, 8)], 100), made_from([(0, 4, 8)])]
  expect contributions_to(chapters, 1) == fractions("1/2 0 1/2")
  expect routes(chapters, 1, ann)[0] == [2]
  expect trace_credits(chapters[..2], 1).map(credit => credit.author) == [cy]
}
