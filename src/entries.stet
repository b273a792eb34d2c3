// What the lead author enters. Entries refer to each other by name, and `book` checks them.
import json { Json }
import ./contracts { Contract }
import ./fraction { Count, Fraction, Portion }
import ./lineage { Pages }
import ./names { Name }

pub data BookEntry { title: Name, editions: Editions }
pub type Editions = List<EditionEntry> where not it.is_empty(), "can't be empty"

pub BookEntry is Json

pub data EditionEntry {
  name: Name,
  royalty: Portion,                  // the authors' part of the receipts
  chapter_royalty: Portion? = none,  // the same for single chapters, if it differs
  contracts: List<Contract> = [],    // only the new and the changed ones
  retiring: List<Name> = [],         // authors for whom this is the first edition without them
  returning: List<Name> = [],
  chapters: List<ChapterEntry>,
}

// A chapter's length isn't entered. It's the pages that it takes plus those that are added, so a
// move or a split can't make anyone's material count for more.
pub data ChapterEntry {
  title: Name,
  from: List<SourceEntry> = [],
  rewritten: Portion = Fraction.zero(),  // the part of the taken pages that passes to the writers
  added: Count = 0,                      // new pages, which go to the writers too
  writers: Map<Name, Weight> = Map(),
}

// A chapter's writers divide their pages in proportion to these.
pub type Weight = Int where it >= 1

pub data SourceEntry {
  chapter: Name,
  edition: Name? = none,  // the previous one, unless cut material is being brought back
  pages: Pages? = none,   // the whole chapter, unless it's split or shortened
}
