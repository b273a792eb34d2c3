// Traces the pages of a book or a chapter back to the people who wrote them. A list of chapters
// here holds those of every edition so far, oldest first, and a chapter is known by its position in
// it.
import ./fraction { Fraction }
import ./names { Name }

pub type Pages = Int where it >= 1

// Pages that were taken from an earlier chapter.
pub data Source { chapter: Size, pages: Pages }

// Pages that an author added to a chapter, or rewrote for it.
pub data Writing { author: Size, pages: Fraction }

pub data Chapter {
  edition: Size,
  title: Name,
  pages: Pages,
  sources: List<Source>,
  kept: Fraction,  // the part of the sources' pages that wasn't rewritten
  writings: List<Writing>,
}

// What survives of the pages that an author wrote for a chapter.
pub data Credit { author: Size, chapter: Size, written: Fraction, surviving: Fraction }

// Credits every page of `chapters[first..]`, which are all of one edition. The newest writing comes
// first, and writing of which nothing survives is left out.
pub fn trace(chapters: [Chapter], first: Size) -> List<Credit> {
  require first <= chapters.size

  // How many pages of each chapter have reached the ones that are being traced. A chapter's number
  // is complete once all the later chapters have been visited.
  var surviving = List.filled_by(
    chapters.size,
    at => Fraction.whole(if at < first { 0 } else { chapters[at].pages }),
  )

  var credits = List<Credit>()
  for at, chapter in reverse chapters {
    pages = surviving.pop() else panic("there's a number for each chapter")
    if pages.is_zero() { continue }

    part = pages.over(Fraction.whole(chapter.pages))
    pass_back(chapter.sources, part.times(chapter.kept), edit surviving)
    for writing in chapter.writings {
      credits.push(Credit {
        author: writing.author,
        chapter: at,
        written: writing.pages,
        surviving: writing.pages.times(part),
      })
    }
  }

  credits
}

// Adds this part of each source's pages to what survives of the chapter that they came from.
fn pass_back(sources: [Source], part: Fraction, edit surviving: List<Fraction>) {
  for source in sources {
    edit pages = surviving[source.chapter]
    pages = pages.plus(part.times(Fraction.whole(source.pages)))
  }
}

// Returns each author's part of all the credited pages.
pub fn contributions(credits: [Credit], author_count: Size) -> List<Fraction> {
  claim result.size == author_count

  var pages = List.filled(author_count, Fraction.zero())
  for credit in credits {
    pages[credit.author] = pages[credit.author].plus(credit.surviving)
  }

  all_pages = fraction.total(pages)
  pages.map(own => own.over(all_pages))
}

// For each chapter, returns the later ones through which its material reaches `chapters[first..]`,
// oldest first.
pub fn routes(chapters: [Chapter], first: Size) -> List<List<Size>> {
  var found = List.filled(chapters.size, List<Size>())
  for at, chapter in reverse chapters {
    is_reached = at >= first or not found[at].is_empty()
    if not is_reached or chapter.kept.is_zero() { continue }

    onward = [at] + found[at]
    for source in chapter.sources {
      edit route = found[source.chapter]
      route.extend(onward)
      route.sort()
      route.dedup()
    }
  }

  found
}
