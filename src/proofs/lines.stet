// Why the lines of several paragraphs spell the whole text.
part of lines

// Lines that are set one below another spell their texts with a break between them.
pub proof fn spelled_in_turn(above: [Line], first: [u8], below: [Line], second: [u8]) {
  require spell(above, first), spell(below, second)
  claim spell(above + below, first + ['\n'] + second)

  joined_in_turn(above, below)
  breaks_in_turn(joined(above), first, '\n', joined(below), second)
}

proof fn joined_in_turn(above: [Line], below: [Line]) {
  require above.size >= 1, below.size >= 1
  claim joined(above + below) == joined(above) + ['\n'] + joined(below)

  if below.size > 1 {
    joined_in_turn(above, below[..below.size - 1])
    prove (above + below)[..above.size + below.size - 1] == above + below[..below.size - 1]
  } else {
    prove (above + below)[..above.size] == above
  }
}

proof fn breaks_in_turn(above: [u8], first: [u8], between: u8, below: [u8], second: [u8]) {
  require only_adds_breaks(above, first), only_adds_breaks(below, second), between is ' ' | '\n'
  claim only_adds_breaks(above + ['\n'] + below, first + [between] + second)
}

// The lines of one paragraph spell it, if each break stands for a space.
proof fn paragraph_is_spelled(lines: [Line], texts: [Text]) {
  require lines.size >= 1, lines.size == texts.size, not texts.join(" ").bytes.has('\n')
  require every at, line in lines { line.text == texts[at] }
  claim spell(lines, texts.join(" "))

  last = lines.size - 1
  if last > 0 {
    prove texts.join(" ") == texts[..last].join(" ") + [' '] + texts[last]
    paragraph_is_spelled(lines[..last], texts[..last])
    breaks_in_turn(joined(lines[..last]), texts[..last].join(" "), ' ', texts[last], texts[last])
  }
}
