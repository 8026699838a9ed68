// Adds to a JSON error whatever the clerk needs to find the mistake.
import json

const not_utf8 = "must be JSON in UTF-8"
const half_a_pair = "has half of a surrogate pair"

// A `where` has a fixed message, so `point_to_refused` is given the text that broke one, to name a
// character that the clerk may be unable to see.
pub fn explain(error: json.Error, source: [u8], point_to_refused: fn(Str) -> Text?) -> Text {
  if [not_utf8, half_a_pair].has("{error.reason}") and first_damaged_line(source) is some(message) {
    return message
  }

  if error.has_own_message()
      and error.offset is some(offset)
      and leading_string(source[offset..]) is some(text)
      and point_to_refused(text) is some(character) {
    return "{error}: {character}"
  }

  "{error}"
}

// Neither a character nor a JSON string can run on to another line.
fn first_damaged_line(source: [u8]) -> Text? {
  for at, line in source.split('\n').list() {
    if line.utf8() is none { return "line {at + 1}: {not_utf8}" }
    if json.has_lone_surrogate(line) { return "line {at + 1}: {half_a_pair}" }
  }

  none
}

// Returns the JSON string that `source` starts with, if it starts with one.
fn leading_string(source: [u8]) -> Text? {
  var end = 1
  while (try source.get(end)) != '"' {
    end += if source[end] == '\\' { 2 } else { 1 }
  }

  json.unquote(try source[..end + 1].utf8())
}
