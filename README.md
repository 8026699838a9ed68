# Bilingual paper ballot layout

This program is for a tribal nation that prints its own ballots, in its language and in English. The
nation's election *board* approves the wording, and chooses a rule for rotating the candidates' names
so that nobody is always listed first. The *clerk* is the person who prepares the ballots for the
board, and who runs this program.

The clerk writes two files, one that describes the election and one that gives the widths of the
font's characters. From those the program works out the distinct ballots, which are called *versions*,
and flows whole contests into columns, with the ovals on a fixed grid. It also makes what's needed to
proofread the ballots and to count them by hand.

## Making the ballots
Build the program, and run it on the example, whose first language and people are made up:

    stet build
    tmp/main example/election.json example/font.json --out tmp/ballots

It prints the *print order*, which says how many copies of each version every district needs, and how
to stack them:

    PRINT ORDER
    14 versions, 1,180 ballots
    Rotation: the first name moves to the bottom with each of a district's equal batches.
    Mix each district's batches evenly, or a low turnout will favor the top one.

    river: chair, secretary, council-river, water
      version 1: 90 copies
      version 2: 30 copies
      version 3: 60 copies
      version 4: 60 copies
      version 5: 30 copies
      version 6: 90 copies

    lake: chair, secretary, council-river, water
      version 1: 60 copies
      version 2: 20 copies
      version 3: 40 copies
      version 4: 40 copies
      version 5: 20 copies
      version 6: 60 copies

    hills: chair, secretary, council-hills, water
      version 7: 45 copies
      version 8: 45 copies
      version 9: 45 copies
      version 10: 45 copies

    away: chair, secretary
      version 11: 100 copies
      version 12: 100 copies
      version 13: 100 copies
      version 14: 100 copies

Without `--out`, it only checks the two files and prints that order. With it, the folder has to be new
or empty, and gets these files:

| File | What it is |
|-|-|
| `ballots/DISTRICT/version-013-page-1.svg` | This is one page of a ballot. The label `13 (1/1) 665026` at its foot means version 13, page 1 of 1, from the run with that mark. |
| `overlays/version-013-page-1.svg` | This is that page's counting overlay. Print it on clear film, lay it on a marked ballot and line up the corner crosses. Each oval gets a ring and a tally number, which is the same for a candidate on every version, or `W` for a write-in. A contest's limit is on top of its box, as `max 2`. |
| `tally/DISTRICT/page-1.svg` | This is a tally sheet, on which the votes of all the district's versions are added up. It has rows for each tally number, for write-ins, and for unused votes and overvoted ballots. A contest with a limit also gets a check to fill in. |
| `print-order.txt` | This is the print order, as shown above. |
| `proofreading.txt` | This is the list to check the ballots against. It has the run mark, all the wording and limits, words with accents or apostrophes spelled out, each district's contests and any `page` that it gives, how often each candidate is first, and where each oval is. |

The numbers in a file's name get more zeros if they need them to sort in order, as in
`version-0001-page-01.svg`.

**Count a ballot only under an overlay with its whole label.** The last six figures are the *run mark*,
which tells one run's sheets from another's. The example's version 13 and its overlay together read:

    13 (1/1) 665026 = 13 (1/1) 665026

The same two files always give the same mark. Any change to what they say, even to a number of ballots,
gives another, apart from a chance of about one in a million. So after a change, reprint all the ballots
and overlays, or keep the old overlays for the old ballots.

Print at 100%, on a computer that has the font. The exit code is 1 for a mistake in the clerk's
files, and 2 for a wrong option or a file that can't be read or saved.

## The clerk's files
### The election
The first file is like [example/election.json](example/election.json). Each wording is
`{"nation": …, "english": …}`, and `\n` in it starts a new line.
- `title` and `instructions` open the ballot, and `continued` is at the foot of every page but the last.
- `contests` lists the contests in ballot order. Each has an `id`, a `title`, an `instruction`,
  perhaps a `question`, and either `candidates`, which rotate, or `answers`, which don't. A candidate is
  one name or a wording.
  - `vote_for`, from 1 to 99, is how many ovals a voter may fill. If it's left out, as for the
    example's secretary, no limit is shown. It adds no words to the ballot.
  - `"write_ins": true` adds `vote_for` write-in lines below the candidates, of whom there may then
    be none. It can't go with `answers`.
- `write_in` is the wording beside each write-in oval. Give it just if some contest has write-ins.
- `districts` lists the districts. Each has an `id`, a `name`, the ids of its `contests`, and how many
  `ballots` to print. It may also give a `page` of its own, as described below. Its `id` has at most 255
  characters.
- `page` gives the `paper` (`letter`, `legal`, `tabloid` or `a4`), the `columns` (1 to 4) and the
  `type_size` (6 to 24 points). It may be left out, and the default is letter, 2 and 11.
- `rotation` is the board's rule. Its `direction` is `first_to_last` or `last_to_first`, and its `pace`
  is one of these:

| `pace` | The names move | A full rotation of n candidates |
|-|-|-|
| `equal_batches` | after each nth of a district's ballots, which makes few versions | a district's ballots, if n divides them |
| `each_ballot` | after every ballot, which can make thousands of versions | n ballots |
| `each_district` | after each district that votes on the contest | n districts |

### Warnings and repeated names
If a contest's candidates don't end up first on equally many ballots, a warning gives the counts. By
ballot or by batch, another gives each uneven district the next larger number that would be fair, if
that's at most 1,000,000.

**A version's number can give away a vote,** if few voters get that version and the sign-in book shows
who they were. A district that has more than one version, and prints fewer than 5 copies of any, gets a
warning. A low turnout can do the same harm with no warning, since the program counts the ballots that
are printed, and not those that are cast.

A choice that's listed twice in a contest is refused, as are two districts with the same name in both
languages. Districts, or a contest's candidates, that share a name in one language get a warning, as
does a limit above a contest's number of ovals. Spaces never tell names apart, so `LakeDistrict` reads
as `Lake District`.

Warnings go to standard error, and don't change the files or the exit code.

### A district's own page
A district's own `page` gives it large print, say, while the others keep the election's:

    "page": { "columns": 1, "type_size": 18 }

It takes the same three settings. One that's left out comes from the election's `page`, or else from
the default. Districts whose pages differ get different versions and overlays. The proofreading list
has all three settings under the district's name, as in `page: letter, 1 column, 18 points`, so look
there for which paper to load. Tally sheets always follow the election's `page`.

Wording only has to fit the pages that it's printed on. If it doesn't fit a district's own page, the
refusal names the district too. A one-page ballot doesn't print `continued`, but still leaves room for it.

### The font
The second file is like [example/font.json](example/font.json). It gives the font's `family`, its
`units_per_em`, and the width of each character in `regular` and in `bold`. A separate accent mark is a
character too, usually of width 0.

A character with no width, a word that's wider than its column and a contest that's taller than one
are refused by name. Nothing is refused for the tally sheets' sake: their type shrinks if it has to,
and the program's own words need no widths.

## What's proved, and what's only tested
### Proved
A proof covers every election that's accepted. Those about ballots start once the clerk's files have
been read, stop before anything is drawn or saved, and take the sizes of a page's rows and columns
from the code.

- **Contests.** Each of a district's versions has exactly its contests, once each and in order, and
  the copies add up to its number of ballots. There's no version that no district prints.
- **First places, by ballot or by batch.** In each district, each candidate is first equally often if
  the ballots divide evenly, and otherwise the counts differ by at most one. Over several districts,
  those differences can add up.
- **First places, by district.** Each candidate is first on all the ballots of equally many districts
  if those that vote on the contest divide evenly, and otherwise the counts differ by at most one.
  This counts districts, so if their sizes differ, the numbers of ballots may too.
- **Order.** A contest lists every choice once, in the clerk's order, starting from whoever is first
  on that version and wrapping around. A question's answers never move.
- **Write-in lines.** A contest with write-ins has `vote_for` of them, after all its candidates, and
  any other has none. Each has the `write_in` wording in regular weight, and at least 18 points of
  room below it.
- **Write-ins and page settings move no name.** They change no tally number, and make no difference to
  the step that picks who is first on each ballot.
- **Districts' pages.** All of a district's versions have the same page settings, which are the
  election's if it gives none. A contest or a district's name is set only for the pages of districts
  that print it.
- **Tally sheets.** A contest's table has each candidate or answer once, with the whole name and the
  same tally number as on the overlays. Flowing tables onto pages keeps every row once, in order and
  under its table's title, and leaves no page empty or overfull.
- **Whole contests.** Every contest is whole within one column of one page, they come in reading
  order, and no two overlap. The columns are below the title and the district's name, and above the
  `continued` wording. No page is empty.
- **Wording.** A ballot's lines for the title, the instructions, `continued`, each district's
  name and each part of each contest are the clerk's text for that place, byte for byte, with the
  nation's language first. Some spaces become line breaks, and the clerk's own breaks stay.
- **Fit.** By the clerk's character widths, no line on a ballot is too wide for its place, at the
  type size that's meant for it. That covers `continued` on every version that has a second page.
- **Fair numbers.** The number of ballots to suggest for a district is the fewest, from its own up,
  that the candidates of each of its contests can share equally. There's none only if no number up to
  1,000,000 would do.
- **Warnings.** Once the folder is saved, the program always checks for warnings, even if the print
  order can't be printed, unless it's killed.

### Checked on every run
The program refuses an election that breaks one of these rules, and it's proved that none gets through.

- No contest has two candidates whose whole names differ only in spacing, or two answers that do so in
  either language.
- No two districts have the same name.
- Each contest is short enough for a column, and each choice has some wording on its oval's line.

### Only tested
- **Reading.** The clerk's files are read rightly, a good election is accepted, and a bad one gets the
  right refusal.
- **Repeats.** `Ruth` repeats `Ruth / Ruth`, and a candidate can't repeat the `write_in` wording. Apart
  from spacing, the proofs don't say which names read the same.
- **Rotation.** The names move in the board's direction, districts share the right versions, and the
  versions follow the picks of who is first, ballot for ballot. These are compared with a simple model.
- **Districts' pages.** A district gets the settings that it asks for, and they change no tally sheet.
- **One-page ballots.** They don't print `continued`, and aren't refused for its width.
- **Tally sheets.** A table has its contest's title and the right other rows, and a district gets its
  own contests' tables. Wording that fills a ballot still fits its tally sheets, even from a
  district's larger page.
- **Drawing.** None of it is proved, including that it keeps to the sizes of the rows and columns. The
  tests read the SVG files back, with generated elections, two fonts and every page setting, and check
  these things:
  - The paper's size and the font's name are right, and so is the wording, byte for byte.
  - Each line is as wide as the clerk's widths make it, and is inside its box and the margins.
  - Nothing is painted over a word or an oval, and the ovals are on the grid.
  - The overlay's crosses, rings, names and tally numbers match the ballot, and hide none of it.
  - The margins' marks count out the columns and rows that the proofreading list gives.
  - A limit is by its heading and clear of all wording, and a write-in's space is blank.
  - The tally sheets have their headings, rows and room for strokes, and only a contest that's too tall
    for a page runs on.
- **Printing.** Chromium prints a page on one sheet of its paper, at 100%. This is skipped without
  Chromium, and no other browser or real printer is tried.
- **Files.** The proved steps are run on one another's results, each page goes into the right file, and
  the files' names sort in the order of their versions and pages.
- **Run marks.** A run's ballots, overlays and proofreading list have one mark, and runs whose ballots
  or overlays differ share no label.
- **Lists and warnings.** The print order and the proofreading list are right. The right warnings are
  found and printed, and one that suggests a number of ballots gives the fair number.
- **Saving.** The folder is whole or absent after a crash, a power cut or a failing disk, and holds one
  run's files if two save at once. If a failing disk leaves it there, the warnings are still given.

### Not checked
- Letters that only look alike, such as `'` and `ʼ`, count as different.
- Nothing checks that the clerk's widths are the font's. The program's own words are given room for
  characters that average seven tenths of the type size.
- Nothing checks that the font draws stacked accents well. In Chromium, the example's DejaVu Sans Bold
  all but hides the accent of Ę́, Į́ and Ǫ́ inside the letter.
- The tests work out where ink goes from the files, and don't look at the letters, so proofread on paper.

## Working on the program
`stet prove --thorough` proves the claims, and `stet test --thorough --scripts` runs the tests.
[NOTES.md](NOTES.md) has the rules that a change has to keep.

src/main.stet reads the two files with `election` and `font`. Then `typeset` sets the wording,
`versions` plans the rotation, and `outputs` makes each file. A module's tests are beside it, and these
files hold what the tests share:

| Files in src/ | What they do |
|-|-|
| clerk.tests, samples.tests | They build elections, as the clerk's text and as values. |
| saved.tests, readback.tests | They make a run's files, and read them back. |
| inspection.tests, tally_inspection.tests, folder_inspection.tests | They check what was read. |
