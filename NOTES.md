# Notes

## Open questions about the spec
- **Which rotation rules may the board choose?** The spec names none, so there are three common
  ones: names move with each ballot, with each of a district's equal batches, or with each district.
- **How many ballots are printed?** The spec doesn't say, and a rotation that's whole for every
  contest at once can take thousands. So the clerk gives a number for each district.
- **What if the board's numbers don't make whole rotations?** 100 ballots can't be shared equally
  by three candidates, and rotating by district never moves a contest that only one district has.
  The board's rule and numbers are followed, and a warning names each such contest.
- **Are there write-in lines?** The spec has none, so there are none.

## Rules that must always hold
1. My ballot has every contest of my district, once, and no other.
2. The wording is printed as the board approved it, in both languages, with every accent mark.
3. A contest is whole, in one column of one page, and nothing is printed over it.
4. Every candidate is on the ballot once, and over a full rotation each is first equally often.
5. Every oval is on the grid, and the overlay counts it for the name that's printed beside it.
6. A folder of ballots is complete and comes from one run, or it isn't there.
