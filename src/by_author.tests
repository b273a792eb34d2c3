// Sources that have `by`, from the entry through to the shares, the statements and the refusals.
import json
import ./book { Book }
import ./helpers { fractions, settled, shares_in, verdict }
import ./products { Product }
import ./report { shares_table, statements }

// Ann's 30 pages and Bo's 10 are merged into "Both". Each later edition is given by its chapters.
fn after_merge(later: [Str]) -> Book {
  var editions = """
    \{"name": "1", "royalty": "10%", "contracts": [\{"author": "Ann"}, \{"author": "Bo"}],
     "chapters": [\{"title": "A", "added": 30, "writers": \{"Ann": 1}},
                  \{"title": "B", "added": 10, "writers": \{"Bo": 1}}]},
    \{"name": "2", "royalty": "10%",
     "chapters": [\{"title": "Both", "from": [\{"chapter": "A"}, \{"chapter": "B"}]}]}
    """
  for at, chapters in later {
    editions += `, {"name": "` + "{at + 3}" + `", "royalty": "10%", "chapters": [` + chapters + "]}"
  }

  Book.from_json(`{"title": "Stet", "editions": [` + editions + "]}")
}

fn from_both(title: Str, fields: Str) -> Text {
  `{"title": ` + json.quote(title) + `, "from": [{"chapter": "Both", ` + fields + "}]}"
}

test "merged pages can be split again by their writers" {
  book =
    after_merge([from_both("A", `"pages": 30`) + "," + from_both("B", `"pages": 10, "by": "Bo"`)])
  expect shares_in(book, "3") == fractions("3/4 1/4")
  expect shares_in(book, "3", "A") == fractions("1 0")
  expect shares_in(book, "3", "B") == fractions("0 1")
  expect settled(book, "3,B,10,100.00").payments == [0, 10.00]

  shown = statements(book, settled(book, "3,,10,100.00"))
  for author, title in [`"A"`, `"B"`] {
    expect shown[author].ends_with("""
      that you wrote for edition 1, {title}
            then edition 2, "Both"
            then edition 3, {title}

      """)
  }
}

test "what's left after one author's pages are taken is cut, and can come back" {
  third = from_both("A", `"pages": 30, "by": "Ann"`)
  fourth = `{"title": "A", "from": [{"chapter": "A"}]}, `
  restored = `"edition": "2", "pages": 10`
  book = after_merge([third, fourth + from_both("B", restored + each("", `, "by": "Bo"`))])
  expect shares_in(book, "3") == fractions("1 0")
  expect shares_table(book, Product { edition: 2 }).ends_with("Cut: 10 pages of Both\n")
  expect shares_in(book, "4", "B") == fractions("0 1")
  expect shares_in(book, "4") == fractions("3/4 1/4")
  expect verdict_on([third, fourth + from_both("B", restored + `, "by": "Ann"`)])
    == `edition "4", chapter "B": `
      + `it takes 10 pages by Ann from "Both", which has 0 whole pages of theirs left`
}

test "a source that names no author takes from what the others leave, in either order" {
  chapters = [from_both("Y", `"pages": 18`), from_both("X", `"pages": 4, "by": "Bo"`)]
  first = each(0, 1)
  book = after_merge(["{chapters[first]}, {chapters[1 - first]}"])
  expect products.stakes(book, products.find(book, "3", "Y")).map(stake => stake.pages())
    == fractions("15 3")
  expect shares_in(book, "3") == fractions("15/22 7/22")
}

fn verdict_on(later: [Str]) -> Text { verdict(() => after_merge(later)) }

test "a source can't take pages that its author doesn't have, or that are taken already" {
  place = `edition "3", chapter "X": `
  for pages in [11, 41] {
    expect verdict_on([from_both("X", `"by": "Bo", "pages": ` + "{pages}")])
      == "{place}it takes {pages} "
        + `pages by Bo from "Both", which has 10 whole pages of theirs left`
  }

  expect verdict_on([from_both("X", `"by": "Bo"`)])
    == place + `it takes pages by Bo from "Both", but doesn't say how many`
  expect verdict_on([from_both("X", `"pages": 1, "by": "Zed"`)]) == place + "Zed has no contract"

  chapters = [from_both("Y", `"edition": "2"`), from_both("X", `"pages": 1, "by": "Bo"`)]
  first = each(0, 1)
  expect verdict_on(["{chapters[first]}, {chapters[1 - first]}"])
    == `edition "3", chapter "Y": it takes 40 pages from "Both", which has 39 left`
}
