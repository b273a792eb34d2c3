// Some of a chapter's material. An author's pages in a chapter aren't told apart, so an extract
// just says what part of them it has.
import ./fraction { Fraction }
import ./rational { Rational }

// Most extracts have the same part of everyone's pages, and then cost little more than a Fraction.
pub type Extract {
  common: Fraction,
  own: Map<Size, Fraction> = Map(),  // for the authors whose part isn't the common one
}

pub Extract is Equal

pub spec fn Extract.value(self, author: Size) -> Rational { @part_of(author).value() }

pub fn Extract.part_of(self, author: Size) -> read Fraction { @own.get(author) else @common }

// Returns the authors whose part differs from everyone else's.
pub fn Extract.exceptions(self) -> List<Size> { @own.keys() }

// `==` alone ignores the order of the exceptions, so a proof couldn't use one for the other.
pub fn Extract.is_same_as(self, other: Extract) -> Bool {
  claim result == identical(self, other)

  proof maps_go_by_entries()
  self == other and @exceptions() == other.exceptions()
}

pub fn Extract.nothing() -> Extract {
  claim every author: Size { result.value(author) == rational.whole(0) }

  Extract { common: Fraction.zero() }
}

pub fn Extract.everything() -> Extract {
  claim every author: Size { result.value(author) == rational.whole(1) }

  Extract { common: Fraction.one() }
}

pub fn Extract.is_nothing(self) -> Bool {
  claim if result {
    every author: Size { @value(author) == rational.whole(0) }
  }

  @common.is_zero() and @own.is_empty()
}

pub fn Extract.plus(self, other: Extract) -> Extract {
  claim every author: Size {
    result.value(author) == @value(author).plus(other.value(author))
  }

  @combine(other, :plus)
}

pub fn Extract.times(self, other: Extract) -> Extract {
  claim every author: Size {
    result.value(author) == @value(author).times(other.value(author))
  }

  @combine(other, :times)
}

pub fn Extract.scaled(self, factor: Fraction) -> Extract {
  claim every author: Size { result.value(author) == @value(author).times(factor.value()) }

  @times(Extract { common: factor })
}

// Leaves out everyone else's pages, if there's an author.
pub fn Extract.by(self, author: Size?) -> Extract {
  claim every each: Size {
    result.value(each)
      == if author is none or author == each { @value(each) } else { rational.whole(0) }
  }

  only = author else return self
  var result = Extract.nothing()
  result.set(only, @part_of(only))
  result
}

// Takes `wanted` of the `available` pages that the extract has of the author's, or of everyone's if
// there's no author. Returns what's taken and what's left, or none if there are too few.
pub fn Extract.split(
  self,
  author: Size?,
  wanted: Fraction,
  available: Fraction,
) -> (Extract, Extract)? {
  claim if result is some((taken, left)) {
    every each: Size { left.value(each).plus(taken.value(each)) == @value(each) }
  }

  claim if result is some((taken, _)) {
    any part: Rational {
      part.times(available.value()) == wanted.value() and taken.is_part_of(self, author, part)
    }
  }

  if available.is_zero() { return none }
  part = wanted.over(available)
  rest = try Fraction.one().minus(part)
  spec stays = rest.value()
  left = match author {
    some(only) => @times(Extract { common: Fraction.one(), own: Map.of_pairs([(only, rest)]) })
    none => @scaled(rest)
  }

  taken = @by(author).scaled(part)
  prove every each: Size { left.value(each).plus(taken.value(each)) == @value(each) } by {
    rational.distribute(stays, part.value(), @value(each))
    rational.commute(stays, @value(each))
    rational.commute(part.value(), @value(each))
  }

  prove taken.is_part_of(self, author, part.value())
  (taken, left)
}

// Says that this is that part of the author's pages in `whole`, and has nobody else's.
pub spec fn Extract.is_part_of(self, whole: Extract, author: Size?, part: Rational) -> Bool {
  every each: Size {
    @value(each)
      == if author is none or author == each {
        whole.value(each).times(part)
      } else {
        rational.whole(0)
      }
  }
}

type Operation = plus | times

spec fn Operation.value(self, left: Rational, right: Rational) -> Rational {
  if self is :plus { left.plus(right) } else { left.times(right) }
}

fn Operation.apply(self, left: Fraction, right: Fraction) -> Fraction {
  claim result.value() == @value(left.value(), right.value())

  if self is :plus { left.plus(right) } else { left.times(right) }
}

fn Extract.combine(self, other: Extract, operation: Operation) -> Extract {
  claim every author: Size {
    result.value(author) == operation.value(@value(author), other.value(author))
  }

  var combined = Extract { common: operation.apply(@common, other.common) }
  authors = @exceptions() + other.exceptions()
  for done, author in authors {
    invariant every each: Size {
      if combined.own.has(each) or authors[..done].has(each) {
        combined.value(each) == operation.value(@value(each), other.value(each))
      }
    }

    if combined.own.has(author) { continue }
    combined.set(author, operation.apply(@part_of(author), other.part_of(author)))
  }

  combined
}

fn Extract.set(edit self, author: Size, take part: Fraction) {
  if part != @common { @own[author] = part }
}
