// A slow and plain version of the rules, which calls none of the library's code. It carries
// everyone's pages forward from edition to edition, where the library traces them back.
import big { Integer }
import ./entries { ChapterEntry, EditionEntry, SourceEntry }
import ./fraction { Fraction }

pub data Ratio { top: Integer, bottom: Integer }

fn reduced(top: Integer, bottom: Integer) -> Ratio {
  common = top.magnitude.gcd(bottom.magnitude).to_integer()
  Ratio {
    top: top.div_rounded(common, :down) else panic("it isn't zero"),
    bottom: bottom.div_rounded(common, :down) else panic("it isn't zero"),
  }
}

pub fn exact(value: Fraction) -> Ratio {
  Ratio { top: value.numerator.to_integer(), bottom: value.denominator.to_integer() }
}

pub fn int(value: Int) -> Ratio {
  Ratio { top: Integer.from_int(value), bottom: Integer.from_int(1) }
}

fn Ratio.add(self, other: Ratio) -> Ratio {
  reduced(@top.mul(other.bottom).add(other.top.mul(@bottom)), @bottom.mul(other.bottom))
}

fn Ratio.sub(self, other: Ratio) -> Ratio { @add(other.mul(int(-1))) }

fn Ratio.mul(self, other: Ratio) -> Ratio {
  reduced(@top.mul(other.top), @bottom.mul(other.bottom))
}

fn Ratio.div(self, other: Ratio) -> Ratio {
  reduced(@top.mul(other.bottom), @bottom.mul(other.top))
}

fn larger(a: Ratio, b: Ratio) -> Ratio {
  if a.sub(b).top.negative { b } else { a }
}

pub fn sum(values: [Ratio]) -> Ratio {
  var total = int(0)
  for value in values { total = total.add(value) }
  total
}

// Some pages of one author's, and each edition and chapter that they've been in.
pub data Scrap { author: Text, pages: Ratio, path: List<(Text, Text)> }

data Person { floor: Ratio, steps: List<Ratio>, retired_in: Int? = none }

pub type Model {
  editions: List<Text> = [],
  people: Map<Text, Person> = Map(),
  chapters: Map<(Text, Text), List<Scrap>> = Map(),
  left: Map<(Text, Text), List<Scrap>> = Map(),  // what no later chapter has taken of each
}

pub fn Model.new() -> Model { Model {} }

pub fn Model.add_edition(edit self, entry: EditionEntry) {
  for contract in entry.contracts {
    edit person = @people.get_or_insert(contract.author, Person { floor: int(0), steps: [] })
    if contract.floor is some(floor) { person.floor = exact(floor) }
    if contract.step_down is some(steps) { person.steps = steps.map(step => exact(step)) }
  }

  for name in entry.retiring { @people[name].retired_in = @editions.size }
  for name in entry.returning { @people[name].retired_in = none }

  var taken = List.filled(entry.chapters.size, List<Scrap>())
  for is_by_author in [true, false] {
    // Each round is measured against what was there at its start, so order can't matter.
    before = copy @left
    for at, chapter in entry.chapters {
      for source in chapter.from {
        if (source.by is not none) != is_by_author { continue }
        taken[at].append(@take_scraps(source, before))
      }
    }
  }

  for at, chapter in entry.chapters {
    var scraps = make_scraps(chapter, taken[at])
    for edit scrap in scraps { scrap.path.push((entry.name, chapter.title)) }
    scraps.retain(scrap => scrap.pages != int(0))
    @chapters[(entry.name, chapter.title)] = scraps
    @left[(entry.name, chapter.title)] = scraps
  }

  @editions.push(entry.name)
}

fn pages_by(author: Text?, scraps: [Scrap]) -> Ratio {
  sum(scraps.filter(scrap => author is none or scrap.author == author).map(scrap => scrap.pages))
}

fn Model.take_scraps(
  edit self,
  source: SourceEntry,
  before: Map<(Text, Text), List<Scrap>>,
) -> List<Scrap> {
  place: (Text, Text) = (source.edition else @editions[@editions.size - 1], source.chapter)
  wanted = source.pages.map(pages => int(pages)) else pages_by(none, @chapters[place])
  part = wanted.div(pages_by(source.by, before[place]))

  var taken = List<Scrap>()
  for at, scrap in before[place] {
    if source.by is some(author) and scrap.author != author { continue }
    pages = scrap.pages.mul(part)
    @left[place][at].pages = @left[place][at].pages.sub(pages)
    taken.push(Scrap { ..scrap, pages })
  }

  taken
}

pub fn Model.whole_pages_left(self, author: Text, place: (Text, Text)) -> Int {
  pages = pages_by(author, @left[place])
  pages.top.div_rounded(pages.bottom, :down)?.to_int() else panic("a chapter is short")
}

fn make_scraps(chapter: ChapterEntry, taken: [Scrap]) -> List<Scrap> {
  var scraps = List<Scrap>(), fresh = int(chapter.added)
  for scrap in taken {
    lost = scrap.pages.mul(exact(chapter.rewritten))
    fresh = fresh.add(lost)
    scraps.push(Scrap { ..scrap, pages: scrap.pages.sub(lost) })
  }

  for author, weight in chapter.writers {
    pages = fresh.mul(int(weight)).div(int(chapter.writers.values().sum()))
    scraps.push(Scrap { author, pages, path: [] })
  }

  scraps
}

// The pages that the author wrote for a chapter of any edition.
pub fn Model.written(self, author: Str, place: (Text, Text)) -> Ratio {
  fresh = @chapters[place].filter(scrap => scrap.author == author and scrap.path.size == 1)
  sum(fresh.map(scrap => scrap.pages))
}

// This and the rest are about the latest edition, or one of its chapters.
pub fn Model.scraps(self, title: Text?) -> List<Scrap> {
  @chapters.entry_list()
    .filter(entry => entry.key.0 == @editions.last() and (title is none or entry.key.1 == title))
    .flat_map(entry => entry.value)
}

pub fn Model.contributions(self, title: Text?) -> List<Ratio> {
  scraps = @scraps(title)
  length = sum(scraps.map(scrap => scrap.pages))
  @people.map(
    (name, _) => sum(scraps.filter(scrap => scrap.author == name).map(scrap => scrap.pages))
      .div(length)
  )
}

fn Model.stepped_down(self, title: Text?) -> List<Ratio> {
  var kept = @contributions(title)
  for at, person in @people.values() {
    since = person.retired_in else continue
    if person.steps.is_empty() { continue }
    kept[at] = kept[at].mul(person.steps[min(@editions.size - since, person.steps.size) - 1])
  }

  kept
}

fn Model.weights(self) -> List<Ratio> {
  is_active = @people.map((_, person) => int(if person.retired_in is none { 1 } else { 0 }))
  contributions = @contributions(none)
  weights = List.filled_by(is_active.size, at => is_active[at].mul(contributions[at]))
  if sum(weights) == int(0) { is_active } else { weights }
}

pub fn Model.chapter_shares(self, title: Text) -> List<Ratio> {
  (kept, weights) = (@stepped_down(title), @weights())
  rate = int(1).sub(sum(kept)).div(sum(weights))
  List.filled_by(kept.size, at => kept[at].add(weights[at].mul(rate)))
}

// Tries every set of people who might be held at their least share. Returns none if no set works.
pub fn Model.edition_shares(self) -> List<Ratio>? {
  (kept, weights, people) = (@stepped_down(none), @weights(), @people.values())
  least = List.filled_by(
    people.size,
    at => larger(people[at].floor, if people[at].retired_in is none { int(0) } else { kept[at] }),
  )

  for held in 0..(1 << people.size) {
    var rest = int(1), weight = int(0)
    for at in 0..people.size {
      if ((held >> at) & 1) == 1 {
        rest = rest.sub(least[at])
      } else {
        weight = weight.add(weights[at])
      }
    }

    if weight == int(0) { continue }
    shares = List.filled_by(people.size, at => larger(least[at], weights[at].mul(rest).div(weight)))
    if sum(shares) == int(1) { return shares }
  }

  none
}
