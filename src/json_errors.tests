import ./election
import ./font
import ./samples { verdict }

type File = election | font

type Damage =
  | latin_1
  | cut_off
  | encoded_half
  | high_half
  | low_half
  | swapped_halves
  | after_backslash

table bytes_of(damage: Damage) -> List<u8> {
  :latin_1         => [0xe9]
  :cut_off         => [0xe2, 0x80]
  :encoded_half    => [0xed, 0xa0, 0x80]
  :high_half       => concat([`\ud800`])
  :low_half        => concat([`\uDFFF`])
  :swapped_halves  => concat([`\udcb0\ud801`])
  :after_backslash => concat([`\\\ud800`])
}

test "in either file, a refusal gives the line of the first thing that's no character" (
  file: File,
  damages: [(Damage, u8); 2],
  is_from_windows: Bool,
) {
  // A whole pair is no mistake. In wording, nor is a backslash that's followed by ud800.
  (whole, string) = match file {
    :election => (samples.example_json.replace("Official", `\ud801\udcb0 \\ud800`), `"english": "`)
    :font => (samples.font_json.replace("DejaVu", `\ud801\udcb0`), `  "`)
  }

  var lines =
    whole.split('\n').map(line => concat([line, if is_from_windows { "\r\n" } else { "\n" }]))
  places = List.filled_by(lines.size, at => at).filter(at => lines[at].contains(string))
  damaged = Map.of(damages, ((damage, pick)) => (places[Int(pick) % places.size], damage))
  for at, damage in damaged {
    lines[at] = lines[at].replace(string, concat([string, bytes_of(damage)]))
  }

  first = damaged.keys().min() else panic("a line is damaged")
  problem = if bytes_of(damaged[first]).is_ascii() {
    "has half of a surrogate pair"
  } else {
    "must be JSON in UTF-8"
  }

  start = if is_from_windows { "\u{feff}" } else { "" }
  source = concat([start, lines.join("")])
  message = match file {
    :election => verdict(() => election.parse(source))
    :font => verdict(() => font.parse(source))
  }

  expect message == "line {first + 1}: {problem}"
}
