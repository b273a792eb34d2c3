// An edition that has been accepted, with its authors' contributions and shares.
import ./contracts { Author }
import ./entries { EditionEntry }
import ./fraction { Fraction, Portion }
import ./lineage { Chapter }
import ./names { Name }
import ./rational
import ./shares { Shares }

pub type Edition {
  pub readonly name: Name,
  pub readonly royalty: Portion,
  pub readonly chapter_royalty: Portion,
  pub readonly first: Size,  // Its chapters are the book's `chapters[first..end]`.
  pub readonly end: Size,
  pub readonly authors: List<Author>,
  pub readonly contributions: List<Fraction>,
  pub readonly shares: Shares,
}
  claim contracts.have_own_names(@authors)
  // Every author has a share, and none is below that author's floor.
  claim @shares.parts.size == @authors.size
  claim every at, author in @authors { @shares.is_at_least(at, author.contract.floor) }
  // Every author has a contribution, and they total one.
  claim @contributions.size == @authors.size
    and fraction.sum_of(@contributions) == rational.whole(1)
  // A retired author gets their stepped-down contribution or their floor, whichever is more.
  claim every at, author in @authors {
    if author.editions_retired > 0 {
      @shares.value(at) == author.retirement_share(@contributions[at])
    }
  }
  // The active authors divide the rest by contribution, as far as their own floors allow.
  claim contracts.divide_by_weight(@authors, @contributions, @shares)

// Makes the edition whose own chapters are `chapters[first..]`. Fails if its contracts promise more
// than the whole.
pub fn make_edition(
  entry: EditionEntry,
  take authors: List<Author>,
  chapters: [Chapter],
  first: Size,
) -> Edition {
  proved require contracts.have_own_names(authors) and not authors.is_empty()

  contributions = lineage.contributions(lineage.trace_credits(chapters, first), authors.size)
  divided = contracts.edition_shares(authors, contributions)
  Edition {
    name: entry.name,
    royalty: entry.royalty,
    chapter_royalty: entry.chapter_royalty else entry.royalty,
    first,
    end: chapters.size,
    authors,
    contributions,
    shares: divided,
  }
}
