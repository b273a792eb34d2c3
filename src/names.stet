// The name of a book, an edition, a chapter or an author. Names are looked up exactly and printed
// as they are, and a blank chapter in a sale means the whole book.
import unicode

pub type Name = Text
  where is_name(it), "can't be blank, begin or end with a space, or hold a control character"

fn is_name(text: Str) -> Bool {
  text.chars.any(char => not char.is_space() and not unicode.is_default_ignorable(char))
    and unicode.trim(text) == text
    and not text.chars.any(char => char.is_unsafe_to_print())
}

// Capitals can tell two titles apart, but not two people. Editions and periods have titles.
pub type Kind = title | person

// A new name's position, and the earlier name that it looks like.
pub data LookAlike { at: Size, earlier: Text }

// Finds the first of the `added` names that looks like a `known` one, or like one added before it.
pub fn find_look_alike(kind: Kind, added: [Str], known: [Str] = []) -> LookAlike? {
  claim if result is some(found) { found.at < added.size }

  // Until that one, no name is repeated.
  claim every at in 0..(result?.at else added.size) {
    not known.has(added[at]) and every other in 0..at { added[other] != added[at] }
  }

  var seen = Map<Text, Size>()
  for at, name in added {
    key = kind.key(name)
    if known.first_where(other => kind.key(other) == key) is some(earlier) {
      return LookAlike { at, earlier }
    }

    if seen.put(key, at) is some(other) { return LookAlike { at, earlier: added[other] } }
  }

  none
}

fn Kind.key(self, name: Str) -> Text {
  match self {
    :title => appearance(name)
    :person => unicode.name_key(appearance(name))
  }
}

// Names that a reader wouldn't tell apart have the same appearance. It doesn't know about letters
// of different alphabets that look alike.
fn appearance(name: Str) -> Text {
  var seen = "", begins_word = true
  for char in unicode.nfkd(name).chars {
    if unicode.is_default_ignorable(char) { continue }
    match char {
      '`' | '\u{2bc}' | '\u{2018}' | '\u{2019}' | '\u{2032}' => seen.add("'")
      '\u{301}' if begins_word => seen.add("'")  // NFKD turns "´" into a space and this accent.
      '\u{2010}'..='\u{2015}' | '\u{2212}' => seen.add("-")
      else => if not char.is_space() { seen.push_char(char) }
    }

    begins_word = char.is_space()
  }

  seen
}

expect Name.of(each("Zoë Ngô", "4", "Types, Part 2")) is not none
expect Name.of(each("", " ", "Ann ", "Ann\nBo", "\u{1b}[2J")) is none

// A no-break space comes along with pasted text, and would make a second author who looks the same.
expect Name.of(each("\u{a0}", "Ann\u{a0}", "\u{3000}Ann")) is none

// Characters that take no room can't make up a name by themselves.
expect Name.of(each("\u{200b}", "\u{feff} \u{ad}")) is none
