// The name of a book, an edition, a chapter or an author. Names are compared exactly and printed as
// they are, and a blank chapter in a sale means the whole book.
pub type Name = Text
  where is_name(it), "can't be blank, begin or end with a space, or hold a control character"

fn is_name(text: Str) -> Bool {
  not text.is_empty()
    and text.trim() == text
    and not text.chars.any(char => char.is_unsafe_to_print())
}

expect Name.of(each("Zoë Ngô", "4", "Types, Part 2")) is not none
expect Name.of(each("", " ", "Ann ", "Ann\nBo", "\u{1b}[2J")) is none
