// The character widths that the clerk supplies. A width is never guessed.
import json { Json }
import unicode
import ./json_errors
import ./mistake { Mistake }
import ./wording

// In the font's own units, of which `units_per_em` make up the type size.
pub type Width = Int where 0 <= it <= 100_000

type Character = Text where it.char_count() == 1, "must be one character (list an accent by itself)"

// The name goes into a style, between quotes.
type Family = Text
  where not it.has_controls(), "has a control character",
    not it.is_blank() and not it.has('\'') and not it.has('\\'),
    "must be a font's name, with no apostrophe or backslash"

data FontFile {
  family: Family,
  units_per_em: Width,
  regular: Map<Character, Width>,
  bold: Map<Character, Width>,
} where units_per_em >= 1, "units_per_em can't be 0"

FontFile is Json

pub type Weight = regular | bold

pub data Face { weight: Weight, widths: Map<Char, Width> }

pub data Font { family: Text, units_per_em: Width, regular: Face, bold: Face }
  where units_per_em >= 1, regular.weight == :regular, bold.weight == :bold

pub Font is Json

pub fn parse(source: [u8]) -> Font {
  file = json.decode_strict<FontFile>(source) catch e {
    message = json_errors.explain(e, source, text => {
      if e.path == "family" { point_to_control(text) } else { none }
    })

    fail Mistake { message }
  }

  Font {
    family: file.family,
    units_per_em: file.units_per_em,
    regular: face(:regular, file.regular),
    bold: face(:bold, file.bold),
  }
}

fn point_to_control(text: Str) -> Text? {
  chars = text.char_list()
  wording.point_to(chars, try chars.find_where(c => unicode.category(c) is :control))
}

fn face(weight: Weight, listed: Map<Character, Width>) -> Face {
  var widths = Map<Char, Width>()
  for character, width in listed { widths[character.char_list()[0]] = width }
  Face { weight, widths }
}

// Returns the characters of `text` that have no width.
pub fn Face.missing(self, text: Str) -> List<Char> {
  Set.of(text.char_list().filter(c => c != '\n' and not @widths.has(c))).into_list()
}

pub spec fn width_in(face: Face, text: Str) -> Int {
  text.char_list().sum(c => face.widths.get(c) else 0)
}

pub fn Face.width(self, text: Str) -> Int {
  claim result == width_in(self, text)

  var total = 0
  for c in text.chars {
    total += @widths.get(c) else panic("text is checked by `missing` first")
  }

  total
}
