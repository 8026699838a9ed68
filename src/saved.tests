// Makes the files that a run would save, and finds things in them.
import ./election { Election }
import ./outputs
import ./readback { Page }
import ./samples { Widths }
import ./typeset
import ./versions

pub fn files_of(sample: Election, widths: Widths = samples.example_widths()) -> Map<Text, Text> {
  var files = Map<Text, Text>()
  sets = typeset.typeset(sample, widths.font())
  outputs.each_file(sample, widths.font(), sets, versions.plan(sample), (name, contents) => {
    expect files.put(name, contents) is none
  })

  files
}

pub fn names_in(files: Map<Text, Text>, folder: Str) -> List<Text> {
  files.keys().filter_map(path => path.strip_prefix("{folder}/").map(name => Text(name)))
}

pub fn pages_in(files: Map<Text, Text>, folder: Str, version: Int) -> List<Page> {
  start = "version-{version.zero_pad(3)}-page-"
  count = names_in(files, folder).count(name => name.starts_with(start))
  List.filled_by(count, done => {
    readback.page(files["{folder}/{start}{(done + 1).zero_pad("{count}".size)}.svg"])
  })
}

// Returns the label at the foot of a ballot or an overlay, without an overlay's equals sign.
pub fn label_on(svg: Str) -> Text {
  label = readback.page(svg).loose_texts.last() else panic("it has a label")
  label.text.trim_prefix(" = ")
}

pub fn listed_mark(files: Map<Text, Text>) -> Text {
  mark = files["proofreading.txt"].lines()[1].strip_prefix("run mark: ") else panic("it's listed")
  expect mark.size == 6 and mark.bytes.all(byte => byte.is_digit())
  mark
}

// One of a district's lines in the print order.
pub data Copies { version: Int, count: Int }

// Reads each district's id and versions off a print order, as the clerk would.
pub fn stacks_in(print_order: Str) -> Map<Text, List<Copies>> {
  Map.of(print_order.split_text("\n\n").list()[1..], part => {
    lines = part.lines()
    (Text(lines[0].cut(':').0), lines[1..].map(line => copies_on(line)))
  })
}

fn copies_on(line: Str) -> Copies {
  ["version", version, copies, _] = line.words().list() else panic("the line is a version's")
  Copies {
    version: version.trim_suffix(":").to_int() else panic("it's a number"),
    count: copies.to_int() else panic("it's a number"),
  }
}
