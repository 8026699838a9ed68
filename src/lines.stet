// Breaks wording into lines. It only breaks at a space or where the clerk did, since a hyphen would
// change the wording, and only a speaker knows where a word divides.
import ./election { Mistake }
import ./font { Face, Weight }

// `width` and `room` are in the font's units.
pub data Line { text: Text, weight: Weight, width: Int }

pub fn wrap(text: Str, face: Face, room: Int) -> List<Line> {
  missing = face.missing(text)
  if not missing.is_empty() {
    names = missing.map(c => "{font.code_point(c)} ({c})").join(", ")
    fail Mistake { message: "the {face.weight.name} font has no width for {names}" }
  }

  var lines = List<Line>()
  for paragraph in text.split('\n') {
    for line in wrap_paragraph(paragraph, face, room) {
      lines.push(Line { text: line, weight: face.weight, width: face.width(line) })
    }
  }

  lines
}

fn wrap_paragraph(paragraph: Str, face: Face, room: Int) -> List<Text> {
  // Each break stands for one space, and nothing else changes.
  claim if succeeds { result.join(" ") == paragraph }
  claim if succeeds {
    every line in result { face.width(line) <= room }
  }

  words = paragraph.split(' ').list()
  var lines = List<Text>()
  for at, word in words {
    invariant lines.is_empty() == (at == 0)
    invariant lines.join(" ") == words[..at].join(" ")

    if lines.last() is some(line) {
      longer = "{line} {word}"
      if face.width(longer) <= room {
        lines[lines.size - 1] = longer
        continue
      }
    }

    if face.width(word) > room {
      fail Mistake {
        message: "\"{word}\" is too wide for its column: use fewer columns or smaller type",
      }
    }

    lines.push(word)
  }

  proof parts_rejoin(paragraph, words, " ")
  lines
}
