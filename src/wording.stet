// The text that the board has approved. It's refused or kept as it is, and never tidied.
import json { Json }
import unicode

pub type Words = Text
  where has_ink(it), "can't be blank",
    it.chars.all(c => can_print(c)), "has a control character or a damaged one",
    find_stray_accent(it) is none, "has an accent mark with no letter before it"

pub data Wording { nation: Words, english: Words }

pub Wording is Json

// A person's name is often the same in both languages, and is then printed once.
pub type Name = same(Words) | both(Wording)

pub Name is Json { tag = :untagged }

// Returns what's printed, in order.
pub fn Name.parts(self) -> List<Text> {
  match self {
    :same(words) => [words]
    :both(wording) => [wording.nation, wording.english]
  }
}

pub fn Name.in_full(self) -> Text { @parts().join(" ") }

// Texts that read the same on paper give the same result, wherever their spaces are and however
// their accents were typed. Case still counts, since some languages spell different sounds with it.
pub fn as_read(text: Str) -> Text {
  unspaced = text.char_list().filter(c => not c.is_space())
  unicode.nfc(Text.from_chars(unspaced.filter(c => not unicode.is_default_ignorable(c))))
}

spec fn without_spaces(text: Str) -> [Char] { text.char_list().filter(c => not c.is_space()) }

// Adding, removing or changing spaces and line breaks never changes how a text reads.
pub proof fn spacing_is_ignored(one: Str, other: Str) {
  require without_spaces(one) == without_spaces(other)
  claim as_read(one) == as_read(other)
}

// Returns how the name reads in the nation's language and in English. A single name counts as both.
pub fn Name.readings(self) -> (Text, Text) {
  match self {
    :same(words) => (as_read(words), as_read(words))
    :both(wording) => (as_read(wording.nation), as_read(wording.english))
  }
}

// False if the text would leave the paper blank.
pub fn has_ink(text: Str) -> Bool { text.chars.any(c => leaves_ink(c)) }

fn leaves_ink(c: Char) -> Bool { not c.is_space() and not unicode.is_default_ignorable(c) }

// An SVG file can't carry most of these, and U+FFFD is what an editor leaves in place of a letter
// that it couldn't read. Private-use characters are allowed, since some nations' fonts need them.
fn can_print(c: Char) -> Bool {
  if c == '\n' { return true }
  if c is '\u{fffd}'..='\u{ffff}' or sets_direction(c) { return false }
  unicode.category(c) is not :control | :line_separator | :paragraph_separator
}

// These can't be seen in the clerk's file, but can print a name backward.
fn sets_direction(c: Char) -> Bool {
  c is '\u{61c}' | '\u{200e}' | '\u{200f}' | '\u{202a}'..='\u{202e}' | '\u{2066}'..='\u{2069}'
}

fn is_accent(c: Char) -> Bool {
  unicode.category(c) is :nonspacing_mark | :spacing_mark | :enclosing_mark
}

// Lines only break at spaces, so refusing these means that no line begins with an accent.
fn find_stray_accent(text: Str) -> Int? {
  var is_word_start = true
  for at, c in text.char_list() {
    if is_word_start and is_accent(c) { return at }
    is_word_start = c.is_space() or is_word_start and not leaves_ink(c)
  }

  none
}

// Says which character `Words` refuses the text for, if there is one, and where it is.
pub fn point_to_refused(text: Str) -> Text? {
  chars = text.char_list()
  point_to(chars, try (chars.find_where(c => not can_print(c)) else find_stray_accent(text)))
}

pub fn point_to(chars: [Char], at: Int) -> Text { "{code_point(chars[at])} at character {at + 1}" }

// As in U+0301, which names a character even where it can't be seen.
pub fn code_point(c: Char) -> Text { "U+{Int(c).hex(4).upper_ascii()}" }

test "accents, other scripts and line breaks are accepted" {
  text = each("a\u{328}\u{301}", "\u{105}\u{301}", "ᏣᎳᎩ", "ʔa\n\nb", "\u{e000}", " a  b ")
  expect Words.of(text) == text
}

test "blank or damaged text is refused" {
  text =
    each("", " \u{a0}\n", "a\tb", "a\r\nb", "a\u{fffd}", "a\u{ffff}", "a\u{2028}b", "a \u{301}")
  expect Words.of(text) is none
}

test "a line can't begin with an accent" { expect Words.of(each("\u{301}a", "a\n\u{301}")) is none }

test "a character that can't be seen doesn't get damaged text through" {
  expect Words.of(each("\u{200b}", "\u{202e}Joseph", "b\u{a0}\u{301}a")) is none
}
