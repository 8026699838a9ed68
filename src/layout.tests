import ./samples
import ./versions { Listing }

test "a rotated name takes its own rows with it" {
  set = typeset.typeset(samples.example(), samples.example_font())[samples.example().grid]
  version = Version { grid: set.grid, listings: [Listing { contest: 0, first: 1 }] }
  chair = lay_out(set, version).placed[1]
  expect chair.panel.sections.map(section => section.role)
    == [:heading, :choice(1), :choice(2), :choice(3), :choice(0)]
  expect [1, 2, 3, 4].map(section => chair.text_row(section) - chair.at.row) == [6, 9, 11, 13]
}
