# Notes

## Open questions about the spec
None.

## Rules that must always hold
1. My ballot has every contest of my district, once, and no other.
2. The wording is printed as the board approved it, in both languages, with every accent mark.
3. A contest is whole, in one column of one page, and nothing is printed over it.
4. Every candidate is on the ballot once, and over a full rotation each is first equally often. If I
   print the numbers that the warnings suggest, and none was left out, every rotation is full.
5. Every oval is on the grid, and an overlay whose label matches the ballot's counts it for the name
   beside it, barring a chance of about one in a million that two runs share a mark.
6. A district's tally sheets have exactly its ballots' candidates and answers, once each, under the
   overlay's numbers.
7. Neither write-in lines nor a district's page ever change any ballot's order of candidates, or
   anyone's tally number.
8. No contest lists two names that differ only in spacing, and no two districts' ballots carry the
   same name.
9. A folder of ballots is complete and comes from one run, or it isn't there.
10. A warning never changes the saved files or the exit code, and ballots are never saved without
    their warnings.

## Other rules
These are the ones that neither SPEC.md nor README.md gives.

### The clerk's files
- A file that isn't UTF-8, or has half of a surrogate pair, is refused with the first line that has
  either, counting from 1, as in `line 12: must be JSON in UTF-8`.
- Wording that leaves no ink is refused, as are control characters, those that set the text's
  direction, U+FFFD, and an accent with no letter before it. Anything that leaves ink counts as a
  letter, since some alphabets use figures and signs. Other unseen characters, such as joiners, are kept.
- The refusal of such a character, or of a control character in the font's `family`, gives the first
  one and its position in that text, counting code points from 1, as in `U+200E at character 5`.
- An id is made of a to z, digits and hyphens. A district has 1 to 1,000,000 ballots.
- A repeated id, a district with no contests and a contest with no district are refused.
- A district's `page`, or a setting in it, counts as left out if it's `null`. `{}` counts as given.
- Names read the same if they differ only in spacing, unseen characters or how an accent was typed.
  They're compared nation with nation and English with English, and a single name counts as both.
  - Candidates that match in both languages are repeats, as are those that match from top to bottom,
    so `Ann Lee` repeats `Ann / Lee`. Answers are repeats if they match in either.
  - In a contest with write-ins, the `write_in` wording is compared as a candidate is, but a match in
    one language gets no warning.
  - A district or a candidate that matches earlier ones in a language gets one warning, which names
    the earliest.

### Rotation and versions
- Candidates start in the clerk's order. By ballot or by batch each district starts afresh, so that
  its order never depends on another's number, and the first candidate gets a spare ballot in each.
- The board's rule and the clerk's numbers are followed even if they don't make whole rotations.
  Rotating by district never moves a contest that only one district has.
- Answers and write-in lines don't count toward versions, first places or suggested numbers of ballots.
- Districts share a version, and so an overlay, when their pages, contests and orders are the same.
  Their ballots differ only in the district's name. Pages are the same if all three settings are as
  they apply, whoever gave them.

### Ballots and overlays
- Both languages are the same size. Text runs left to right, and a word is never hyphenated.
- The program puts no words of its own on a ballot, only the figures of its label.
- The run mark may start with zeros. The two files' names and indenting make no difference to it.
- The instructions open the first column. A contest that doesn't fit the rest of a column starts the
  next, and contests are never reordered to fill a gap.
- Districts with the same page all leave room for the tallest of their names, and for no other's.
- A write-in's room is the fewest blank rows that make 18 points, with a line at their foot. The
  overlay repeats the wording, and not the line.
- An overlay's `max 2` stands at the right of its contest's box, where the ballot is blank.

### Wording that doesn't fit
- A refusal of wording starts with the first district that gives that page and prints that wording,
  if there is one, as in `district elders: contest council: it needs 26 rows`. Pages are tried in the
  order of their first districts.
- A word of `continued` that's too wide is refused only if a ballot with those page settings has a
  second page. The room that's always left gives that word a line of its own, so every character of
  `continued` needs a width.
- A choice is refused if a space or line break at its start would leave its oval's line blank.

### Warnings
- The warnings come in this order, and each kind in the clerk's: districts' names, candidates' names,
  limits above the number of ovals, contests with unequal first places, districts' suggested numbers,
  and districts' versions with too few copies.
- Write-in ovals count among a contest's ovals, so its limit is never above their number.
- A district gets one warning for versions with too few copies, which names the first in its print
  order. Other districts' copies don't count.
- The warnings are given after the print order.

### The proofreading list
- It spells out each word, in either language, that has a plain apostrophe or a character outside
  ASCII. It gives those by number, as in `K U+0027 e w a`.
- It gives a limit right after its contest's instruction, as in `council: vote for 2, with write-ins`,
  and each write-in oval as `tally W`.

### Tally sheets
- Every tally sheet has the title, the district's name, `Tally sheet` and `page 1 of 2`, and no ovals.
- A contest has its title, its instruction and any `max 2`, and then these rows: its choices in tally
  order, `vote_for` + 2 marked `W` if it has write-ins, `Unused votes` and `Overvoted ballots`. With a
  limit, a check to fill in comes last. A question's text is left out.
- A row is at least 24 points high, with a third of the paper's width clear for strokes, and a box for
  its total.
- A contest that doesn't fit the rest of a sheet starts the next, even if it's too tall for that one
  too. Only then does it run on, between rows, under its title alone.
- The election's type size is used up to 12 points. If a word is then too wide, or a row doesn't fit a
  page under its heading, all the clerk's wording on every district's sheets shrinks by half points
  until it does. The program's own words stay 11 points.

### The folder
- In a file's name, the page number is padded with zeros to the length of the last in its version or
  its district's tally sheets, and the version number to that of the run's last, three figures at
  least. A sheet's label isn't.
- The folder's parent has to exist. A link, or a path that ends in `/.` or is `.`, is refused.
