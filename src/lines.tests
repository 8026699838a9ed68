const face = Face {
  weight: :bold,
  widths: Map.of_pairs([(' ', 1), ('i', 1), ('w', 3), ('\u{301}', 0), ('\u{a0}', 1)]),
}

fn texts(text: Str, room: Int) -> List<Text> {
  lines = wrap(text, face, room)
  check_widths(lines, room)
  lines.map(line => line.text)
}

test "a line takes all the words that fit, to the last unit" {
  expect texts("ww i wi", 8) == ["ww i", "wi"]
  expect texts("ww i wi", 7) == ["ww", "i wi"]
  expect wrap("w\u{301} i\u{301}", face, 5)
    == [Line { text: "w\u{301} i\u{301}", weight: :bold, width: 5 }]
}

test "the clerk's breaks and spaces are kept" {
  expect texts("w\n\n i  i", 20) == ["w", "", " i  i"]
  expect texts("i w\u{a0}w", 7) == ["i", "w\u{a0}w"]
}

test "a word that's too wide is refused, and never cut" {
  expect texts("i www", 8) fails Mistake {
    message: `"www" is too wide for its column: use fewer columns or smaller type`,
  }
}

test "a character with no width is refused" {
  expect texts("\u{ed}x", 8) fails Mistake {
    message: "the bold font has no width for U+00ED (\u{ed}), U+0078 (x)",
  }
}

table Piece | text: Str {
  narrow    | "i"
  accented  | " w\u{301}"
  space     | " "
  paragraph | "\n"
}

test "wrapping loses nothing, and only refuses a word that can't fit" (
  pieces: List<Piece>,
  room: u8,
) {
  text = pieces.map(piece => piece.text).join("")
  one_line = text.replace("\n", " ")
  if one_line.split(' ').any(word => word.count("i") + 3 * word.count("w") > room) {
    expect texts(text, room) fails Mistake { .. }
  } else {
    expect texts(text, room).join(" ") == one_line
  }
}
