// Why the lines of several paragraphs spell the whole text.
part of lines

// Lines that are set one below another spell their texts with a break between them.
pub proof fn spelled_in_turn(above: [Line], first: [u8], below: [Line], second: [u8]) {
  require spell(above, first), spell(below, second)
  claim spell(above + below, first + ['\n'] + second)

  joined_in_turn(above, below)
}

proof fn joined_in_turn(above: [Line], below: [Line]) {
  require above.size >= 1, below.size >= 1
  claim joined(above + below) == joined(above) + ['\n'] + joined(below)

  if below.size > 1 { joined_in_turn(above, below[..below.size - 1]) }
}

// The lines of one paragraph spell it, if each break stands for a space.
proof fn paragraph_is_spelled(lines: [Line], texts: [Text]) {
  require lines.size >= 1, lines.size == texts.size, not texts.join(" ").bytes.has('\n')
  require every at, line in lines { line.text == texts[at] }
  claim spell(lines, texts.join(" "))

  last = lines.size - 1
  if last > 0 { paragraph_is_spelled(lines[..last], texts[..last]) }
}
