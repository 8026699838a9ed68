// Breaks wording into lines. It only breaks at a space or where the clerk did, since a hyphen would
// change the wording, and only a speaker knows where a word divides.
import ./font { Face, Weight }
import ./mistake { Mistake }
import ./wording

part proofs/lines

// `width` and `room` are in the font's units.
pub data Line { text: Text, weight: Weight, width: Int }

// True if `broken` is `text`, byte for byte, except that some spaces have become line breaks.
pub spec fn only_adds_breaks(broken: [u8], text: [u8]) -> Bool {
  broken.size == text.size and every at in 0..text.size {
    broken[at] == text[at] or text[at] == ' ' and broken[at] == '\n'
  }
}

// Returns the lines' text, with a break between each and the next.
pub spec fn joined(lines: [Line]) -> [u8] {
  last = lines.last() else return []
  if lines.size == 1 {
    last.text.bytes
  } else {
    joined(lines[..lines.size - 1]) + ['\n'] + last.text.bytes
  }
}

// True if the lines, read from the top, say exactly `text`, and break wherever it does.
pub spec fn spell(lines: [Line], text: [u8]) -> Bool {
  lines.size >= 1
    and only_adds_breaks(joined(lines), text)
    and every line in lines { not line.text.bytes.has('\n') }
}

// A word that's wider than `room` takes a line of its own, which `check_widths` refuses.
pub fn wrap(text: Str, face: Face, room: Int) -> List<Line> {
  claim if succeeds { spell(result, text) }
  claim if succeeds {
    every line in result {
      line.weight == face.weight and line.width == font.width_in(face, line.text)
    }
  }

  missing = face.missing(text)
  if not missing.is_empty() {
    names = missing.map(c => "{wording.code_point(c)} ({c})").join(", ")
    fail Mistake { message: "the {face.weight.name} font has no width for {names}" }
  }

  var lines = List<Line>()
  paragraphs = text.split('\n').list()
  for at, paragraph in paragraphs {
    invariant lines.is_empty() == (at == 0)

    // The lines so far spell the paragraphs so far.
    invariant at == 0 or spell(lines, paragraphs[..at].join("\n"))

    texts = wrap_paragraph(paragraph, face, room)
    more = texts.map(line => Line { text: line, weight: face.weight, width: face.width(line) })
    prove spell(more, paragraph) by { paragraph_is_spelled(more, texts) }
    prove if at > 0 { spell(lines + more, paragraphs[..at + 1].join("\n")) } by {
      spelled_in_turn(lines, paragraphs[..at].join("\n"), more, paragraph)
    }

    lines.append(more)
  }

  proof parts_rejoin(text, paragraphs, "\n")
  lines
}

pub fn check_widths(lines: [Line], room: Int) {
  claim succeeds == every line in lines { line.width <= room }

  if lines.first_where(line => line.width > room) is some(word) {
    fail Mistake {
      message: "\"{word.text}\" is too wide for its column: use fewer columns or smaller type",
    }
  }
}

fn wrap_paragraph(paragraph: Str, face: Face, room: Int) -> List<Text> {
  // Each break stands for one space, and nothing else changes.
  claim result.join(" ") == paragraph
  claim result.size >= 1

  words = paragraph.split(' ').list()
  var lines = List<Text>()
  for at, word in words {
    invariant lines.is_empty() == (at == 0)
    invariant lines.join(" ") == words[..at].join(" ")

    if lines.last() is some(line) {
      longer = "{line} {word}"
      if face.width(longer) <= room {
        lines[lines.size - 1] = longer
        continue
      }
    }

    lines.push(word)
  }

  proof parts_rejoin(paragraph, words, " ")
  lines
}
