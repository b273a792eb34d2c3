// The name of a book, an edition, a chapter or an author. Names are compared exactly and printed as
// they are, and a blank chapter in a sale means the whole book.
import unicode

pub type Name = Text
  where is_name(it), "can't be blank, begin or end with a space, or hold a control character"

fn is_name(text: Str) -> Bool {
  not text.is_empty()
    and unicode.trim(text) == text
    and not text.chars.any(char => char.is_unsafe_to_print())
}

expect Name.of(each("Zoë Ngô", "4", "Types, Part 2")) is not none
expect Name.of(each("", " ", "Ann ", "Ann\nBo", "\u{1b}[2J")) is none

// A no-break space comes along with pasted text, and would make a second author who looks the same.
expect Name.of(each("\u{a0}", "Ann\u{a0}", "\u{3000}Ann")) is none

// Characters that take no room can't make up a name by themselves.
expect Name.of(each("\u{200b}", "\u{feff} \u{ad}")) is none
