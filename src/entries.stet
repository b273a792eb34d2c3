// What the lead author enters. Entries refer to each other by name, and `book` checks them.
import json { Json }
import ./contracts { Author, Contract }
import ./fraction { Count, Fraction, Portion }
import ./lineage { Chapter, Pages, Source, Writing }
import ./names { Name }
import ./rational { Rational }

pub data BookEntry { title: Name, editions: Editions }
pub type Editions = List<EditionEntry> where not it.is_empty(), "can't be empty"

pub BookEntry is Json

pub data EditionEntry {
  name: Name,
  royalty: Portion,                  // the authors' part of the receipts
  chapter_royalty: Portion? = none,  // the same for single chapters, if it differs
  contracts: List<Contract> = [],    // only the new and the changed ones
  joining: List<Name> = [],          // new authors, who needn't be listed if they write for it
  retiring: List<Name> = [],         // authors for whom this is the first edition without them
  returning: List<Name> = [],
  chapters: List<ChapterEntry>,
}

// Says that whoever is joining is new, and that after the first edition, whoever is new is joining
// or is a writer.
pub spec fn EditionEntry.admits(self, newcomers: [Author], is_first: Bool) -> Bool {
  are_new = every name in @joining {
    any author in newcomers { author.contract.author == name }
  }

  are_new and every author in newcomers {
    name = author.contract.author
    is_first or @joining.has(name) or any chapter in @chapters { chapter.writers.has(name) }
  }
}

// Says that the entry only moves, splits or merges `chapters`, which are all those of the edition
// `previous`. It writes nothing, and takes every page of each. It may change the contracts.
pub spec fn EditionEntry.only_rearranges(self, previous: Name, chapters: [Chapter]) -> Bool {
  is_unwritten = every entry in @chapters { entry.only_takes_from(previous) }
  is_unwritten and every chapter in chapters { pages_wanted(chapter, @chapters) == chapter.pages }
}

pub spec fn pages_wanted(chapter: Chapter, entries: [ChapterEntry]) -> Int {
  entries.sum(entry => entry.from.sum(source => source.pages_of(chapter)))
}

// A chapter's length isn't entered. It's the pages that it takes plus those that are added, so a
// move or a split can't make anyone's material count for more.
pub data ChapterEntry {
  title: Name,
  from: List<SourceEntry> = [],
  rewritten: Portion = Fraction.zero(),  // the part of the taken pages that passes to the writers
  added: Count = 0,                      // new pages, which go to the writers too
  writers: Map<Name, Weight> = Map(),
}

pub fn ChapterEntry.sources_by_author(self) -> List<SourceEntry> {
  @from.filter(source => source.by is not none)
}

pub fn ChapterEntry.other_sources(self) -> List<SourceEntry> {
  @from.filter(source => source.by is none)
}

pub spec fn ChapterEntry.is_unwritten(self) -> Bool {
  @rewritten.numerator.value() == 0 and @added == 0
}

pub spec fn ChapterEntry.only_takes_from(self, previous: Name) -> Bool {
  @is_unwritten() and every source in @from { source.is_from(previous) }
}

// Says that the chapter has this entry's title and added pages, keeps just what wasn't rewritten,
// and credits what was written to this entry's writers.
pub spec fn ChapterEntry.describes(self, chapter: Chapter, authors: [Author]) -> Bool {
  chapter.title == @title
    and chapter.pages == @added + chapter.sources.sum(source => source.pages)
    and chapter.kept.value().plus(@rewritten.value()) == rational.whole(1)
    and @has_writers_of(chapter.writings, authors)
}

// The sources, in the order in which they're taken.
pub spec fn ChapterEntry.ordered_sources(self) -> [SourceEntry] {
  @sources_by_author() + @other_sources()
}

// Says that each writer has one writing, and that their pages go by their weights.
pub spec fn ChapterEntry.has_writers_of(self, writings: [Writing], authors: [Author]) -> Bool {
  (people, weights) = (@writers.keys(), @writers.values())
  writings.size == @writers.size and any total_weight: Rational {
    every at, writing in writings {
      authors.get(writing.author)?.contract.author == people[at]
        and writing.pages.value().times(total_weight)
          == lineage.pages_written(writings).times(rational.whole(weights[at]))
    }
  }
}

// A chapter's writers divide their pages in proportion to these.
pub type Weight = Int where it >= 1

pub data SourceEntry {
  chapter: Name,
  edition: Name? = none,  // the previous one, unless cut material is being brought back
  pages: Pages? = none,   // the whole chapter, unless it's split or shortened
  by: Name? = none,       // the author whose pages these are, unless they're a mix of what's left
}

// Says that each source has the number of pages that was entered, and that one which is by an
// author has nothing of anyone else's.
pub spec fn describe_sources(wanted: [SourceEntry], sources: [Source], authors: [Author]) -> Bool {
  sources.size == wanted.size
    and every at, source in sources { wanted[at].describes(source, authors) }
}

pub spec fn SourceEntry.describes(self, source: Source, authors: [Author]) -> Bool {
  has_pages = @pages is none or @pages == source.pages
  name = @by else return has_pages
  has_pages and every author: Size {
    authors.get(author)?.contract.author == name
      or source.extract.value(author) == rational.whole(0)
  }
}

pub spec fn SourceEntry.is_from(self, previous: Name) -> Bool {
  @edition is none or @edition == previous
}

pub spec fn SourceEntry.pages_of(self, chapter: Chapter) -> Int {
  if @chapter == chapter.title { @pages else chapter.pages } else { 0 }
}
