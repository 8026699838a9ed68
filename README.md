# Bilingual paper ballot layout

Lays out ballots in a nation's own language and in English. From the clerk's two files it works out
the distinct ballot versions, rotates the candidates by the board's rule, and flows whole contests
into columns, with the ovals on a fixed grid.

    stet build
    tmp/main example/election.json example/font.json                    # checks, and prints the print order
    tmp/main example/election.json example/font.json --out tmp/ballots  # saves the files too

The example's first language and its people are made up. The folder has to be new or empty, and gets:

| File | What it is |
|-|-|
| `ballots/DISTRICT/version-001-page-1.svg` | A ballot page. The label `1 (1/2) 402917` at its foot means version 1, page 1 of 2, from the run with that mark. |
| `overlays/version-001-page-1.svg` | Its counting overlay, for clear film. Line up the corner crosses. Each oval gets a ring and a tally number, which is the same for a candidate on every version, or `W` for a write-in. A contest's limit is on top of its box, as `max 2`. |
| `tally/DISTRICT/page-1.svg` | A tally sheet, for all of the district's versions. It has rows for each tally number, for write-ins, and for unused votes and overvoted ballots. A contest with a limit also gets a check to fill in. |
| `print-order.txt` | How many of each version every district needs, and how to stack them. |
| `proofreading.txt` | The run mark, all the wording and limits, words with accents or apostrophes spelled out, each district's contests and any `page` that it gives, how often each candidate is first, and where each oval is. |

The numbers in a file's name get more zeros if they need them to sort in order, as in
`version-0001-page-01.svg`.

**Count a ballot only under an overlay with its whole label,** run mark and all. Together they read:

    13 (1/1) 402917 = 13 (1/1) 402917

The same two files always give the same mark. Any change to what they say, even to a number of ballots,
gives another, apart from a chance of about one in a million. So after a change, reprint all the ballots
and overlays, or keep the old overlays for the old ballots.

Print at 100%, on a computer that has the font. The exit code is 1 for a mistake in the clerk's
files, and 2 for a wrong option or a file that can't be read or saved.

## The clerk's files
**The election** is like [example/election.json](example/election.json). Each wording is
`{"nation": …, "english": …}`, and `\n` in it starts a new line.
- `title`, `instructions` and `continued`, which is at the foot of every page but the last.
- `contests`, in ballot order. Each has an `id`, a `title`, an `instruction`, perhaps a `question`,
  and either `candidates`, which rotate, or `answers`, which don't. A candidate is one name or a wording.
  - `vote_for`, from 1 to 99, is how many ovals a voter may fill. If it's left out, as for the
    example's secretary, no limit is shown. It adds no words to the ballot.
  - `"write_ins": true` adds `vote_for` write-in lines below the candidates, of whom there may then
    be none. It can't go with `answers`.
- `write_in`, the wording beside each write-in oval. Give it just if some contest has write-ins.
- `districts`. Each has an `id`, a `name`, the ids of its `contests`, and how many `ballots` to print.
  It may also give a `page` of its own, as described below. Its `id` has at most 255 characters.
- `page`, which may be left out: `paper` (`letter`, `legal`, `tabloid` or `a4`), `columns` (1 to 4)
  and `type_size` (6 to 24 points). The default is letter, 2 and 11.
- `rotation`. Its `direction` is `first_to_last` or `last_to_first`, and its `pace` is one of these:

| `pace` | The names move | A full rotation of n candidates |
|-|-|-|
| `equal_batches` | after each nth of a district's ballots, which makes few versions | a district's ballots, if n divides them |
| `each_ballot` | after every ballot, which can make thousands of versions | n ballots |
| `each_district` | after each district that votes on the contest | n districts |

If a contest's candidates don't end up first on equally many ballots, a warning gives the counts. By
ballot or by batch, another gives each uneven district the next larger number that would be fair, if
that's at most 1,000,000.

**A version's number can give away a vote,** if few voters get that version and the sign-in book shows
who they were. A district that has more than one version, and prints fewer than 5 copies of any, gets a
warning. A low turnout can do the same harm with no warning, since the program counts the ballots that
are printed, and not those that are cast.

A choice that's listed twice in a contest is refused, as are two districts with the same name in both
languages. Districts, or a contest's candidates, that share a name in one language get a warning, as
does a limit above a contest's number of ovals. Spaces never tell names apart, so `LakeDistrict` reads
as `Lake District`.

Warnings go to standard error, and don't change the files or the exit code.

**A district's own page** gives it large print, say, while the others keep the election's:

    "page": { "columns": 1, "type_size": 18 }

It takes the same three settings. One that's left out comes from the election's `page`, or else from
the default. Districts whose pages differ get different versions and overlays. The proofreading list
has all three settings under the district's name, as in `page: letter, 1 column, 18 points`, so look
there for which paper to load. Tally sheets always follow the election's `page`.

Wording only has to fit the pages that it's printed on. If it doesn't fit a district's own page, the
refusal names the district too. A one-page ballot doesn't print `continued`, but still leaves room for it.

**The font** is like [example/font.json](example/font.json): its `family`, its `units_per_em`, and
the width of each character in `regular` and in `bold`. A separate accent mark is a character too,
usually of width 0. A character with no width, a word that's wider than its column and a contest
that's taller than one are refused by name. Nothing is refused for the tally sheets' sake: their type
shrinks if it has to, and the program's own words need no widths.

## What's proved, and what's only tested
The proofs about ballots start once the clerk's files have been read, and stop before anything is
drawn or saved. They cover an election that's accepted, and take the sizes of a page's rows and
columns from the code. That a good election is accepted, and that the drawing keeps to those sizes,
is only tested.

Proved:
- **Contests.** Each of a district's versions has exactly its contests, once each and in order, and
  the copies add up to its number of ballots. There's no version that no district prints.
- **First places, by ballot or by batch.** In each district, each candidate is first equally often if
  the ballots divide evenly, and otherwise the counts differ by at most one. Over several districts,
  those differences can add up.
- **First places, by district.** Each candidate is first on all the ballots of equally many districts
  if those that vote on the contest divide evenly, and otherwise the counts differ by at most one.
  This counts districts, so if their sizes differ, the numbers of ballots may too.
- **Order.** A contest lists every choice once, in the clerk's order, starting from whoever is first
  on that version and wrapping around. A question's answers never move.
- **Repeats.** Every run checks each contest, and never lets through two candidates whose whole names
  differ only in spacing, or two answers that do so in either language. That `Ruth` repeats
  `Ruth / Ruth`, and that a candidate can't repeat the `write_in` wording, is only tested.
- **Write-in lines.** A contest with write-ins has `vote_for` of them, after all its candidates, and
  any other has none. Each has the `write_in` wording in regular weight, and at least 18 points of
  room below it.
- **Write-ins and page settings move no name.** They change no tally number, and make no difference to
  the step that picks who is first on each ballot. That the versions follow those picks, ballot for
  ballot, is only tested.
- **Districts' pages.** All of a district's versions have the same page settings, which are the
  election's if it gives none. A contest or a district's name is set only for the pages of districts
  that print it. That a district gets the settings that it asks for is only tested.
- **Tally sheets.** A contest's table has each candidate or answer once, with the whole name and the
  same tally number as on the overlays. Flowing tables onto pages keeps every row once, in order and
  under its table's title, and leaves no page empty or overfull. That a table has its contest's title
  and the right other rows, and that a district gets its own contests' tables, is only tested.
- **Whole contests.** Every contest is whole within one column of one page, they come in reading
  order, and no two overlap. The columns are below the title and the district's name, and above the
  `continued` wording. No page is empty.
- **Wording.** A ballot's lines for the title, the instructions, `continued`, each district's
  name and each part of each contest are the clerk's text for that place, byte for byte, with the
  nation's language first. Some spaces become line breaks, and the clerk's own breaks stay.
- **Fit.** By the clerk's character widths, no line on a ballot is too wide for its place, at the
  type size that's meant for it. That covers `continued` on every version that has a second page. That
  the others don't print it, and aren't refused for its width, is only tested.
- **Fair numbers.** The number of ballots to suggest for a district is the fewest, from its own up,
  that the candidates of each of its contests can share equally. There's none only if no number up to
  1,000,000 would do. That the warning gives this number is only tested.
- **Warnings.** Once the folder is saved, the program always checks for warnings, even if the print
  order can't be printed, unless it's killed. That it finds and prints the right ones is only tested.

Only tested:
- Everything about drawing. The tests read the SVG files back, with generated elections, two fonts
  and every page setting, and check:
  - the paper's size, the font's name, and the wording byte for byte
  - each line's drawn width against the clerk's widths, and that it's inside its box and the margins
  - that nothing is painted over a word or an oval, and that ovals are on the grid
  - that the overlay's crosses, rings, names and tally numbers match the ballot, and hide none of it
  - that the margins' marks count out the columns and rows that the proofreading list gives
  - that a limit is by its heading and clear of all wording, and a write-in's space is blank
  - the tally sheets' headings, rows and room for strokes, and that only a contest that's too tall for
    a page runs on
- That wording that fills a ballot still fits its tally sheets, even from a district's larger page,
  and that districts' pages change no tally sheet.
- That Chromium prints a page on one sheet of its paper, at 100%. This is skipped without Chromium,
  and no other browser or real printer is tried.
- That the proved steps are run on one another's results, and each page goes into the right file.
- That a run's ballots, overlays and proofreading list have one mark, and that runs whose ballots or
  overlays differ share no label.
- That the files' names sort in the order of their versions and pages.
- The direction of rotation and the sharing of versions, against a simple model.
- The print order, the warnings, the proofreading list, and reading or refusing the clerk's files.
- That the folder is whole or absent after a crash, a power cut or a failing disk, and holds one
  run's files if two save at once. If a failing disk leaves it there, the warnings are still given.

That each contest is short enough for a column, that each choice has some wording on its oval's line,
and that no two districts have the same name, is checked on every run. Apart from spacing, which
names read the same is only tested. Letters that only look alike, such as `'` and `ʼ`, count as
different.

Nothing checks that the clerk's widths are the font's, or that the font draws stacked accents well.
The program's own words are given room for characters that average seven tenths of the type size.
In Chromium, the example's DejaVu Sans Bold all but hides the accent of Ę́, Į́ and Ǫ́ inside the letter.
The tests work out where ink goes from the files, and don't look at the letters, so proofread on paper.
