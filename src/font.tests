import ./clerk { example }
import ./samples { verdict }

const small = `{"family": "F", "units_per_em": 10, "regular": {"a": 5, "\u0301": 0}, "bold": {}}`

test "an accent has its own width, and an accented letter isn't taken apart" {
  regular = parse(small).regular
  expect regular.width("a\u{301}a") == 10
  expect regular.missing("a\u{e1}\n\u{e1}b").map(c => wording.code_point(c)) == ["U+00E1", "U+0062"]
}

test "a font file that can't be right is refused" {
  (from, to) =
    each((`"a"`, `"a\u0301"`), (`"\u0301"`, `"a"`), ("5", "-5"), ("10", "0"), (`"F"`, `"F'"`))
  expect parse(small.replace(from, to)) fails Mistake { .. }
}

fn verdict_after(from: Str, to: Str) -> Text {
  verdict(() => parse(example().with_font_edited(from, to).font))
}

test "a font's family is refused by its first control character, whatever else it has" {
  // Wording can't have the last two, but a family can.
  before = each("", " ", "Deja", "O'\\", "\u{104b0}\u{200e}", "\u{301}")
  for code in 0..=0xa0 {
    family = json.quote("{before}{Char(u8(code))}\t")
    (first, at) = if code < 0x20 or 0x7f <= code < 0xa0 { (code, 1) } else { (9, 2) }
    expect verdict_after(`"DejaVu Sans"`, family)
      == `"family": has a control character: `
        + "U+{first.hex(4).upper_ascii()} at character {before.char_count() + at}"
  }
}

test "a font's other refusals blame no control character" {
  expect verdict_after("DejaVu", `O'\u200e`)
    == `"family": must be a font's name, with no apostrophe or backslash`
  expect verdict_after(`"A"`, `"A\t"`).ends_with("must be one character (list an accent by itself)")
}
