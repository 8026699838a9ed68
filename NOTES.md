# Notes

## Open questions about the spec
- **Which rotation rules may the board choose?** The spec names none, so there are three common
  ones: names move with each ballot, with each of a district's equal batches, or with each district.
- **How many ballots are printed?** The spec doesn't say, and a rotation that's whole for every
  contest at once can take thousands. So the clerk gives a number for each district.
- **What if the board's numbers don't make whole rotations?** 100 ballots can't be shared equally
  by three candidates, and rotating by district never moves a contest that only one district has.
  Districts of different sizes also make a rotation by district unequal in ballots.
  The board's rule and numbers are followed, and a warning names each such contest.
- **Should a district carry on the rotation where the last one stopped?** By ballot or by batch each
  starts afresh, so the clerk's first candidate gets a spare ballot in every district that has one.
  Three districts of 100 give three candidates 102, 99 and 99 first places, with a warning. Carrying
  on would give 100 each, but one district's order would then depend on another's number.
- **Should the program read the font itself?** The spec gives it only widths, so it can't tell that
  they're wrong, or that the font hides an accent, as the example's does on some capitals.
- **Are there write-in lines?** The spec has none, so there are none.

## Rules that must always hold
1. My ballot has every contest of my district, once, and no other.
2. The wording is printed as the board approved it, in both languages, with every accent mark.
3. A contest is whole, in one column of one page, and nothing is printed over it.
4. Every candidate is on the ballot once, and over a full rotation each is first equally often.
5. Every oval is on the grid, and the overlay counts it for the name that's printed beside it.
6. A folder of ballots is complete and comes from one run, or it isn't there.
7. No two districts' ballots carry the same name.
8. A warning never changes the saved files or the exit code, and ballots are never saved without
   their warnings.

## Other rules
- The nation's language always comes first, and both are the same size. Text runs left to right.
- The program puts no words of its own on a ballot, only the version and page numbers.
- A line breaks only at a space or where the clerk broke it. A word is never hyphenated.
- Wording that leaves no ink is refused, as are control characters, those that set the text's
  direction, and U+FFFD. Other unseen characters, such as joiners, are kept.
- An accent with no letter before it is refused. Anything that leaves ink counts as a letter, since
  some alphabets use figures and signs.
- A refusal for one character gives the first such and its position in that text, counting code
  points from 1, as in `U+200E at character 5`.
- A choice is refused if a space or line break at its start would leave its oval's line blank.
- Candidates start in the clerk's order, and by ballot or by batch each district starts afresh.
- The instructions open the first column. A contest that doesn't fit the rest of a column starts the
  next, and contests are never reordered to fill a gap.
- Districts share a version, and so an overlay, when their contests and orders are the same. Their
  ballots differ only in the district's name.
- An id is made of a to z, digits and hyphens. A district has 1 to 1,000,000 ballots.
- A repeated id or choice, a district with no contests and a contest with no district are refused.
- Choices are repeats if they differ only in spacing, unseen characters or how an accent was typed.
  A question's answers have to differ in each language.
- Districts' names are compared in the same way, nation with nation and English with English. Two
  that match in both are refused.
- A district, or a candidate in a contest, whose name matches an earlier one's in either language
  gets one warning, which names the earliest. A single name counts as both languages.
- Warnings about names come first, for districts and then for contests, in the clerk's order.
- The proofreading list spells out each word, in either language, that has a plain apostrophe or a
  character outside ASCII. It gives those by number, as in `K U+0027 e w a`.
- In a file's name, the page number is padded with zeros to the length of its version's last, and
  the version number to that of the run's last, three figures at least. A sheet's label isn't.
- The output folder's parent has to exist. A link, or a path that ends in `/.` or is `.`, is refused.
