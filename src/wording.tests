import ./samples { characters }

test "whatever leaves no ink is neither wording nor a letter for an accent" {
  for c in characters("White_Space") + characters("Default_Ignorable_Code_Point") {
    expect Words.of("{c}") is none and Words.of(" {c}\n{c}") is none
    expect Words.of("{c}\u{301}a") is none and Words.of("a {c}\u{301}") is none
  }
}

test "no character may change the direction of the text" {
  for c in characters("Bidi_Control") { expect Words.of("a{c}b") is none }
}

// Some scripts need these to choose a letter's shape, or to keep two accents in order.
test "any other unseen character may come between a letter and its accent" {
  refused = characters("Bidi_Control")
  for c in characters("Default_Ignorable_Code_Point") {
    text = "a{c}\u{301}"
    expect refused.has(c) or Words.of(text) == text
  }
}
