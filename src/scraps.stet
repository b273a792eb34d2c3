// What a chapter is made of, in the plainest terms. Only claims use these. A real list of scraps
// would double in length with each merge, which is why `lineage` traces pages backward.
part proofs/scraps

import ./extracts { Extract }
import ./rational { Rational }

// Some of the pages that an author wrote for a chapter.
pub spec data Scrap { author: Size, chapter: Int, pages: Rational }

// Which pages to count. They're everyone's, from any chapter, unless it says otherwise.
pub spec data Whose { author: Int? = none, chapter: Int? = none }

pub spec fn Whose.counted(self, scrap: Scrap) -> Rational {
  is_counted =
    (@author is none or @author == scrap.author) and (@chapter is none or @chapter == scrap.chapter)
  if is_counted { scrap.pages } else { rational.whole(0) }
}

pub spec fn count(scraps: [Scrap], whose: Whose) -> Rational {
  last = scraps.last() else return rational.whole(0)
  count(scraps[..scraps.size - 1], whose).plus(whose.counted(last))
}

// Counts just what's in an extract of the scraps.
pub spec fn count_in(extract: Extract, scraps: [Scrap], whose: Whose) -> Rational {
  last = scraps.last() else return rational.whole(0)
  count_in(extract, scraps[..scraps.size - 1], whose)
    .plus(whose.counted(last).times(extract.value(last.author)))
}

pub spec fn extracted(extract: Extract, scraps: [Scrap]) -> [Scrap] {
  last = scraps.last() else return []
  extracted(extract, scraps[..scraps.size - 1])
    + [Scrap { ..last, pages: last.pages.times(extract.value(last.author)) }]
}

pub spec fn scaled(scraps: [Scrap], factor: Rational) -> [Scrap] {
  last = scraps.last() else return []
  scaled(scraps[..scraps.size - 1], factor) + [Scrap { ..last, pages: last.pages.times(factor) }]
}

pub spec fn joined(lists: [[Scrap]]) -> [Scrap] {
  last = lists.last() else return []
  joined(lists[..lists.size - 1]) + last
}
