// Lays out a version's contests, in its order. Its ballots and its overlay are all drawn from the
// one layout, so they can't disagree about where a name is.
import ./block { Block, Section }
import ./flow { Cell, Layout, Panel, covers, ends_before, height, is_in_one_column }
import ./rotation
import ./typeset { Typeset, runs_on }
import ./versions { Version }

pub fn lay_out(set: Typeset, version: Version) -> Layout {
  require set.grid == version.grid
  claim result.placed.size == 1 + version.listings.size
  claim result.placed[0].panel == Panel { contest: none, sections: set.instructions.lead }
  claim every at, listing in version.listings {
    result.placed[1 + at].panel.contest == listing.contest
  }

  claim every at, listing in version.listings {
    result.placed[1 + at].panel.sections == rotated(set.contests[listing.contest], listing.first)
  }

  // Each panel is whole in one column of one page, and starts after all those before it have ended.
  claim every placed in result.placed {
    0 <= placed.at.page < result.pages and is_in_one_column(placed, set.body, set.grid.columns)
  }

  claim every later in 0..result.placed.size {
    every earlier in 0..later { ends_before(result.placed[earlier], result.placed[later].at) }
  }

  // No voter is sent on to a blank page.
  claim every page in 0..result.pages {
    any placed in result.placed { placed.at.page == page }
  }

  // Whether there's a second page doesn't depend on who is first.
  claim (result.pages > 1) == runs_on(set, version.listings.map(listing => listing.contest))

  // The harm: no row of the paper belongs to two panels.
  claim every a, one in result.placed {
    every b, other in result.placed {
      every cell: Cell { a == b or not (covers(one, cell) and covers(other, cell)) }
    }
  }

  var panels: List<Panel> = [Panel { contest: none, sections: set.instructions.lead }]
  for listing in version.listings {
    sections = rotated(set.contests[listing.contest], listing.first)
    panels.push(Panel { contest: listing.contest, sections })
  }

  flow.into_columns(panels, set.body, set.grid.columns)
}

fn rotated(block: Block, first: Int) -> List<Section> {
  require 0 <= first < block.choices.size or first == 0
  claim result.size == block.lead.size + block.choices.size + block.write_ins.size
  claim result[..block.lead.size] == block.lead
  claim block.choices.is_empty() or result[block.lead.size] == block.choices[first]
  claim every choice in block.choices { result[block.lead.size..].has(choice) }

  // The write-in lines stay last, and take no part in the order of the names.
  claim result == block.lead + block.choices[first..] + block.choices[..first] + block.write_ins

  // So a contest that fits a column in the clerk's order fits in every order.
  claim height(result) == height(block.lead) + height(block.choices) + height(block.write_ins) - 2

  if block.choices.is_empty() { return block.lead + block.write_ins }
  choices = rotation.order(first, block.choices.size).map(choice => block.choices[choice])
  block.lead + choices + block.write_ins
}
