// Sets wording in lines of one type size and one width, for the ballots and the tally sheets alike.
import ./font { Face, Font, width_in }
import ./lines { Line, spell }
import ./wording { Name, Wording }

// A type size, and the width that its lines may fill. A word that's wider is refused, unless the
// measure `allows_wide_words`, and then it takes a line of its own.
pub data Measure { font: read Font, em: Int, width: Int, allows_wide_words: Bool = false }
  where em >= 1

// The nation's language comes first, and English starts a new line.
pub spec fn in_both(wording: Wording) -> [u8] {
  wording.nation.bytes + ['\n'] + wording.english.bytes
}

pub spec fn spell_name(lines: [Line], name: Name) -> Bool {
  match name {
    :same(words) => spell(lines, words)
    :both(wording) => spell(lines, in_both(wording))
  }
}

// True if each line has the width that the clerk's font gives it, and in type of size `em` is no
// wider than `width`.
pub spec fn fit(lines: [Line], font: Font, em: Int, width: Int) -> Bool {
  every line in lines {
    face = if line.weight == :bold { font.bold } else { font.regular }
    line.width == width_in(face, line.text) and line.width * em <= width * font.units_per_em
  }
}

// True if the lines fit, or one of them is a wide word that this measure allows.
pub spec fn Measure.admits(self, lines: [Line]) -> Bool {
  fit(lines, @font, @em, @width) or @allows_wide_words and lines.any(line => line.width > @room())
}

spec fn Measure.has(self, face: Face) -> Bool {
  identical(face, @font.regular) or identical(face, @font.bold)
}

// In the font's units.
pub fn Measure.room(self) -> Int { (@width * @font.units_per_em).floor_div(@em) }

pub fn Measure.wrap(self, text: Str, face: Face) -> List<Line> {
  proved require @has(face)
  claim if succeeds { spell(result, text) and @admits(result) }
  claim if succeeds {
    every line in result { line.weight == face.weight }
  }

  wrapped = lines.wrap(text, face, @room())
  if not @allows_wide_words { lines.check_widths(wrapped, @room()) }
  wrapped
}

pub fn Measure.both(self, wording: Wording, nation_face: Face, english_face: Face) -> List<Line> {
  proved require @has(nation_face) and @has(english_face)
  claim if succeeds { spell(result, in_both(wording)) and @admits(result) }
  claim if succeeds {
    every line in result {
      line.weight == nation_face.weight or line.weight == english_face.weight
    }
  }

  nation = @wrap(wording.nation, nation_face)
  english = @wrap(wording.english, english_face)
  proof lines.spelled_in_turn(nation, wording.nation, english, wording.english)
  nation + english
}

// The weights differ so that a name in two languages doesn't look like two names.
pub fn Measure.bold_then_regular(self, wording: Wording) -> List<Line> {
  claim if succeeds { spell(result, in_both(wording)) and @admits(result) }

  @both(wording, @font.bold, @font.regular)
}

pub fn Measure.name(self, name: Name) -> List<Line> {
  claim if succeeds { spell_name(result, name) and @admits(result) }

  match name {
    :same(words) => @wrap(words, @font.bold)
    :both(wording) => @bold_then_regular(wording)
  }
}
