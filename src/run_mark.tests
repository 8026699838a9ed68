import ./samples

test "marks have six figures, and use all million" {
  widths = samples.example_font()
  var sample = samples.example(), marks = Set<Text>()
  for year in 2_000..2_300 {
    sample.title.english = "Election {year}"
    marks.add(of(sample, widths))
  }

  expect marks.size == 300 and marks.all(mark => mark.size == 6)
  for place in 0..6 {
    expect Set.of(marks.map(mark => mark[place])) == Set.of("0123456789".bytes)
  }
}

test "how the clerk's files are indented makes no difference" {
  sample = election.parse(samples.example_json.replace("\n", "\r\n\t"))
  widths = font.parse(samples.font_json.replace("\n", ""))
  expect of(sample, widths) == of(samples.example(), samples.example_font())
}
