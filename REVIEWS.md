# Reviews

## 2027-01-07, at 1348085, after "Large print for one district"
One small bug, a needless refusal. No ballot, overlay or tally number came out wrong.

### Bugs
1. **A district is refused for `continued` wording that its ballots never print.**
   - Input: the example's two files, with these changes to the election.
     - `"title": {"nation": "Łéyoni", "english": "Ballot"}`
     - `"instructions": {"nation": "Kʼéwa nį́hosi", "english": "Fill in the oval"}`
     - `continued.nation` is one word of 35 letters, `Nį́hosiną́ʼsiłéyoniwémbiną́ąkwewíčhoni`.
     - District `away` has `"contests": ["secretary"]` and
       `"page": {"paper": "legal", "columns": 1, "type_size": 24}`.
   - Right answer: exit code 0. TICKET.md and README.md say that wording only has to fit where it's
     printed. With a short word in its place, each `away` ballot is one page, with no `continued`
     on it. Without `away`'s `page`, the long word is accepted, so it fits the other districts.
   - The program exits with 1: `district away: continued: "Nį́hosiną́ʼsiłéyoniwémbiną́ąkwewíčhoni" is
     too wide for its column: use fewer columns or smaller type`.

### For the owner to decide
Each of these was seen, and README.md or NOTES.md allows it. Unless it says otherwise, the input is
the example, and the run succeeds with no warning.
1. **Should the example use another font?** In Chromium its bold all but hides the acute accents of
   `Ę́ʼzhi Į́na Ǫ́ma`, which looks like `Ęʼzhi Įna Ǫma` at 14 points. The file has them.
2. **Should names that only look alike get a warning?** `Thomas O’Dell Jr.` and `Thomas O'Dell Jr.`
   are accepted in one contest, which could split his votes. So are two districts whose names differ
   only in their apostrophes.
3. **Should a candidate named just `Write-in` be refused?** In `council-hills` it gets a numbered
   oval with no line, above the real write-in, since it matches the wording in English alone.
4. **Should the print order give each district's paper?** With `hills` on legal and the rest on
   letter, it doesn't say so. Someone who prints from the order alone could load the wrong paper.
5. **Should one district's wording shrink everyone's tally sheets?** With `hills` in one column at
   14 points, a 41-letter name there takes `away`'s sheets from 11 points to 8. At the extreme, 106
   `m`s on a 6-point tabloid page take A4 sheets to 1.5 points.
6. **Should one district's name get another's contest refused?** With `hills` and `away` both in one
   column at 18 points, five short names fit `council-hills`. Once `away`'s English name takes two
   lines, it's `district hills: contest council-hills: it needs 20 rows and a column has 19`, with no
   word of `away`. The two share no overlay.
7. **Should spare ballots always favor the clerk's first candidate?** With 110 districts of 50
   ballots and 7 candidates, by ballot, that one is first 880 times and each other 770. It does warn.
8. **Should a one-district contest rotate under `each_district`?** In `council-hills` one candidate
   is first on all 180 ballots. It does warn.
9. **Should unlikely widths get a warning?** With `units_per_em` mistyped as 20480, every line is
   squeezed to a tenth of its width, and can't be read.

### What was tried
- 3,000 generated elections with district pages, write-ins, stacked accents, markup and every
  rotation rule, against a model written for this review. It agreed on which 1,538 are refused, and
  each district that a refusal named did have wording that didn't fit. Like the program, the model
  always leaves room for `continued`. In the rest, 13,862 ballot pages were read back for paper, type
  size, wording, order, first places, and the numbers on their overlays and tally sheets.
- Those that were accepted, again without their district pages. The files and messages match those
  of a97e8c5, from before the ticket, byte for byte, and no tally sheet changed.
- Null, empty, repeated, misspelled and out-of-range page settings. Files that are empty, cut short,
  doubled, swapped, piped, linked, in UTF-16 or have a byte-order mark. Odd ids and font names.
- Output folders that are empty, in use, private or linked, two saves at once, a full standard
  output, and a save that's killed. That leaves only a hidden partial folder, which a rerun clears.
- Size: 110 districts of 1,000,000 ballots save in 4 s, 20,000 districts on 72 kinds of page in 4 s,
  and 60,060 versions in 14 s.
- Ballots under their overlays at 6, 11 and 18 points, and a tally sheet, in Chromium.

## 2027-01-07, at ed9a71e, a second look at the same code
One small bug, a repeated name that gets through. The bug above is still open.

### Bugs
1. **A candidate can be listed twice if one of the two names lacks a space.**
   - Input: the example, with `secretary`'s candidates as
     `["Marie Fontaine", "J.R. Peña", "Ann Bell", "J. R. Peña"]`.
   - Right answer: exit code 1, as a name that's listed twice. NOTES.md says that choices are repeats
     if they differ only in spacing. If that isn't meant to cover a missing space, it promises too much.
   - The program exits with 0 and no warning. He gets tally numbers 2 and 4, which splits his votes.
     `Ann LaFleur` beside `Ann La Fleur` gets through too. Districts with the same `nation` name,
     and `Lake District` and `LakeDistrict` in English, get only the warning for one language.

### For the owner to decide
Each of these was seen. The input is the example, changed as described, and the run succeeds with no
warning.
1. **Should there be a warning when a version number can identify a voter?** With `each_ballot`,
   contests of 5, 7 and 8 candidates, and 280 ballots in each district, `lake` has 280 versions of one
   copy each. The print order says to stack them in order, and each has its number at its foot. Anyone
   who knows the order in which voters signed in can then find each one's ballot.
2. **Should a sheet show which run it's from?** Giving `river` one column at 18 points renumbers the
   other districts' versions. An `away` ballot that was printed before then reads
   `13 (1/1) = 13 (1/1)` under the new overlay 13, which is for `hills`, and Joseph Peña's oval gets
   Marie Fontaine's number. The names do show as a jumble. README.md doesn't say to reprint everything.
3. **Should a `?` that stands for a lost letter be pointed out?** With the file saved as ASCII, the
   title prints as `????kwe Nah?t?i ??yoni 2027`, and the proofreading list spells out no word. If just
   `ʼáwęhsa` becomes `?áwęhsa`, it's spelled out as `áwęhsa`, without the `?` that's printed.
4. **Should two contests with the same title get a warning?** A copy of `chair` under a new id is
   printed twice on one ballot. Two different questions with the same title, instruction and answers
   get identical tally tables, which only their order tells apart.
5. **Should a yes-or-no question with `"vote_for": 2` get a warning?** A ballot with both ovals filled
   is then within the limit.

### What was tried
- 151,098 different characters in a question. Each came back unchanged from the SVG through an XML
  parser, and each that's outside ASCII was spelled out by its number.
- Five refused texts in every wording and name of the example, as typed, as JSON escapes, after a
  byte-order mark and with Windows line ends. All 1,100 messages gave the right character and position.
- Pasted tabs and line breaks, Windows-1252, half a surrogate pair, malformed candidates, and numbers
  such as `1,200` and `1.000`. All were refused with exit code 1.
- Closed standard streams, a full standard error, limits on open files and file size, and an output
  folder that ends in a slash or is the working folder. The folder was whole, or nothing was saved.
- Many contests: 5,010 in 1,000 districts save in 2.4 s. A check of 100 contests on 1,000,000 ballots
  takes 1.4 s and 821 MB, and one of 165,000 versions takes 4.3 s.
- In Chromium: 24 points, four columns, two-figure tally numbers, eight write-in lines, a font that
  isn't installed, soft hyphens and doubled spaces.
