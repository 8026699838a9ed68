# Notes

## Open questions about the spec
None.

## Rules that must always hold
1. My ballot has every contest of my district, once, and no other.
2. The wording is printed as the board approved it, in both languages, with every accent mark.
3. A contest is whole, in one column of one page, and nothing is printed over it.
4. Every candidate is on the ballot once, and over a full rotation each is first equally often.
5. Every oval is on the grid, and the overlay counts it for the name that's printed beside it.
6. A folder of ballots is complete and comes from one run, or it isn't there.
7. No two districts' ballots carry the same name.
8. A warning never changes the saved files or the exit code, and ballots are never saved without
   their warnings.
9. If I print the numbers that the warnings suggest, and none was left out, every candidate in a
   contest is first equally often.
10. Write-in lines never change any ballot's order of candidates, or anyone's tally number.
11. A district's tally sheets have exactly its ballots' candidates and answers, once each, under the
    overlay's numbers.
12. A district's page never changes any ballot's order of candidates, or anyone's tally number.
13. If a ballot's and an overlay's labels match, the overlay counts each oval for the name beside it,
    barring a chance of about one in a million that two runs share a mark.
14. No contest lists two names that differ only in spacing.

## Other rules
- The nation's language always comes first, and both are the same size. Text runs left to right.
- The program puts no words of its own on a ballot, only the version and page numbers and the run mark.
- The run mark may start with zeros. It comes from all that the two files say, and not from their names
  or how they're indented.
- A line breaks only at a space or where the clerk broke it. A word is never hyphenated.
- Wording that leaves no ink is refused, as are control characters, those that set the text's
  direction, and U+FFFD. Other unseen characters, such as joiners, are kept.
- An accent with no letter before it is refused. Anything that leaves ink counts as a letter, since
  some alphabets use figures and signs.
- Where those two rules refuse a character, the message gives the first such and its position in that
  text, counting code points from 1, as in `U+200E at character 5`. So does the refusal of a control
  character in the font's `family`.
- A file that isn't UTF-8, or has half of a surrogate pair, is refused with the first line that has
  either, counting from 1, as in `line 12: must be JSON in UTF-8`.
- A choice is refused if a space or line break at its start would leave its oval's line blank.
- An overlay's `max 2` stands on top of its contest's box, at the right, where the ballot is blank.
- Write-in ovals count among a contest's ovals, so its limit is never above their number.
- A write-in line has the `write_in` wording in regular weight, then the fewest blank rows that make
  18 points, with a line at their foot. The overlay repeats the wording, and not the line.
- Write-in lines don't count toward versions, first places or suggested numbers of ballots.
- Candidates start in the clerk's order. By ballot or by batch each district starts afresh, so that
  its order never depends on another's number, and the first candidate gets a spare ballot in each.
- The board's rule and the clerk's numbers are followed even if they don't make whole rotations.
  Rotating by district never moves a contest that only one district has.
- The instructions open the first column. A contest that doesn't fit the rest of a column starts the
  next, and contests are never reordered to fill a gap.
- Districts share a version, and so an overlay, when their pages, contests and orders are the same.
  Their ballots differ only in the district's name. Pages are the same if all three settings are as
  they apply, whoever gave them.
- A district's `page`, or a setting in it, counts as left out if it's `null`. `{}` counts as given.
- Districts with the same page all leave room for the tallest of their names, and for no other's.
- A refusal of wording starts with the first district that gives that page and prints that wording,
  if there is one, as in `district elders: contest council: it needs 26 rows`. Pages are tried in the
  order of their first districts.
- A word of `continued` that's too wide is refused only if a ballot with those page settings has a
  second page, and only such a district is named. Room is always left for `continued`, with that word on
  a line of its own, so its characters always need widths.
- An id is made of a to z, digits and hyphens. A district's has at most 255 characters.
- A district has 1 to 1,000,000 ballots.
- A repeated id or choice, a district with no contests and a contest with no district are refused.
- Choices are repeats if they differ only in spacing, even a missing space, or in unseen characters or
  how an accent was typed. A question's answers have to differ in each language. A single name counts
  as both languages, so `Ruth` repeats `Ruth / Ruth`. The break between a name's two languages is
  spacing too, so `Ann Lee` repeats `Ann / Lee`. Letters that only look alike are different.
- In a contest with write-ins, a candidate who reads as the `write_in` wording in both languages is
  refused as a repeat. A match in one language is accepted, with no warning.
- Districts' names are compared in the same way, nation with nation and English with English. Two
  that match in both are refused.
- A district, or a candidate in a contest, whose name matches an earlier one's in either language
  gets one warning, which names the earliest. A single name counts as both languages.
- By ballot or by batch, a district whose ballots can't be shared equally among the candidates of
  each of its contests gets a warning with the next larger number that can, unless that's above
  1,000,000. Answers don't count.
- A district gets one warning for versions with too few copies, which names the first in its print
  order. Other districts' copies don't count.
- The warnings come in this order, and each kind in the clerk's: districts' names, candidates' names,
  limits above the number of ovals, contests with unequal first places, districts' suggested numbers,
  and districts' versions with too few copies.
- The warnings are given after the print order, and also if that can't be written, or if the disk
  fails in a way that may have left the folder in place.
- The proofreading list spells out each word, in either language, that has a plain apostrophe or a
  character outside ASCII. It gives those by number, as in `K U+0027 e w a`.
- The proofreading list gives a limit right after its contest's instruction, as in
  `council: vote for 2, with write-ins`, and each write-in oval as `tally W`.
- Every tally sheet has the title, the district's name, `Tally sheet` and `page 1 of 2`, and no ovals.
- On a tally sheet a contest has its title, its instruction and any `max 2`, and then these rows: its
  choices in tally order, `vote_for` + 2 marked `W` if it has write-ins, `Unused votes` and
  `Overvoted ballots`. With a limit, a check to fill in comes last. A question's text is left out.
- A tally row is at least 24 points high, with a third of the paper's width clear for strokes, and a
  box for its total.
- A contest that doesn't fit the rest of a tally sheet starts the next, even if it's too tall for that
  one too. Only then does it run on, between rows, under its title alone.
- Tally sheets have the election's paper and type size, up to 12 points. If a word is then too wide,
  or a row doesn't fit a page under its heading, all the clerk's wording on every district's sheets
  shrinks by half points until it does. The program's own words stay 11 points, and need no widths.
- In a file's name, the page number is padded with zeros to the length of the last in its version or
  its district's tally sheets, and the version number to that of the run's last, three figures at
  least. A sheet's label isn't.
- The output folder's parent has to exist. A link, or a path that ends in `/.` or is `.`, is refused.
