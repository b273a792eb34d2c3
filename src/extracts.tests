import ./helpers { fractions, ratio }

fn parts(extract: Extract) -> List<Fraction> { List.filled_by(3, at => copy extract.part_of(at)) }

fn Extract.split_pages(self, author: Size?, wanted: Int, available: Int) -> (Extract, Extract) {
  @split(author, ratio(wanted, 1), ratio(available, 1)) else panic("there are enough")
}

test "a split can't take more than there is" {
  expect Extract.everything().split(each(none, 1), ratio(1, 1), ratio(each(0, 99), 100)) is none
}

test "a split takes from everyone alike, or from one author alone" {
  (taken, left) = Extract.everything().split_pages(1, 2, 5)
  expect parts(taken) == fractions("0 2/5 0") and parts(left) == fractions("1 3/5 1")

  (half, other_half) = left.split_pages(none, 1, 2)
  expect parts(half) == fractions("1/2 3/10 1/2") and other_half == half
  expect parts(half.split_pages(1, 1, 3).0) == fractions("0 1/10 0")
}

test "extracts are added and multiplied author by author" {
  first = Extract.everything().split_pages(0, 1, 2).1
  second = Extract.everything().scaled(ratio(1, 3)).split_pages(2, 1, 4).1
  expect parts(first.plus(second)) == fractions("5/6 4/3 5/4")
  expect parts(first.times(second)) == fractions("1/6 1/3 1/4")
}

test "an author is an exception only while their part differs" {
  (taken, left) = Extract.everything().split_pages(1, 2, 5)
  expect left.exceptions() == [1] and not taken.is_nothing()
  expect taken.plus(left) == Extract.everything()
  expect taken.times(left.by(0)).is_nothing() and taken.by(0).is_nothing()
}
