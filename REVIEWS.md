# Reviews
Each describes the program as it was then. Both bugs have since been mended, an undated section with a
style of its own is refused, and the owner has left the other points as they are.

## 2027-01-09, second review, of 21bf0aa
One more bug, in the order and its brackets. The first review's bug, below, is still open. That one
needs periods that share few styles, and this one doesn't, so try a cure on both.

### Bug: one long-lived style puts a sure order in doubt, or gets it wrong
`seriate c.csv --table`, where plain stones slowly fade beneath one unbroken run of carved styles:

    section,year,Plain,A,B,C,D,E,F,G,H
    S01,,900,75,25,,,,,,
    S02,,860,35,105,,,,,,
    S03,,820,,135,45,,,,,
    S04,,780,,55,165,,,,,
    S05,1740,740,,,195,65,,,,
    S06,,700,,,75,225,,,,
    S07,,660,,,,255,85,,,
    S08,,620,,,,95,285,,,
    S09,,580,,,,,315,105,,
    S10,1790,540,,,,,115,345,,
    S11,,500,,,,,,375,125,
    S12,,460,,,,,,135,405,
    S13,,420,,,,,,,435,145
    S14,,380,,,,,,,155,465

**Right answer:** S01 to S14 with no bracket, so S01 to S04 are before 1740. Every style rises and then
fades in that order. I redrew the stones 5,000 times and found each redraw's best order exactly, and no
two sections ever traded places. With the Plain column taken out, the program draws no bracket either.

**What it did:** it brackets S01 to S05 at 11%, so S01 to S04 are only "before 1790". Seeds 1 to 10 each
bracket five sections, and `--resamples 20000` gives 8%.

**With 32 sections, the chart's own order is wrong.** Keep the pattern, with 1,000 stones in each
section, but let Plain fall from 900 by 20 a row, over 17 carved styles. Date only S11, as 1800, and S22,
as 1910. S01 to S32 has no dips at all, but the chart begins S05, S04, S03, S02, S01, S06, so Plain
rises where it should fade. All 32 are unsettled, and S12 to S21 lose their 1800-1910. Seeds 7 and 9
miss the order too, and seeds 2 to 9 call the direction `weak`. Without Plain, all ten seeds give the
right order and no bracket. It doesn't need such tidy counts: in 8 of 20 random samples of 200 stones a
section, the chart had more dips than S01 to S32.

README.md says that the search "may miss the very best". I count this as a bug because a perfect order
exists, plain stones are ordinary, and counting them makes the answer worse.

### For the owner to decide
I saw each of these. None is in the first review's list.
- **One section with a style of its own wipes out every estimate.** Add a column Flag to
  samples/old-hill.csv, and an undated row Veterans with 60 of those alone. It fits at either end, so
  all 15 sections are `1 to 15`, all 11 estimates go, and nothing says which section caused it.
- **In a small cemetery, that section also makes a sure direction `weak`.** With three dated sections
  and Veterans, the chart says that "56% of the resamples came out the other way up". The dated three
  can't change order, so only Veterans moved.
- **Any other column of whole numbers is charted as a style.** A column `Map no` made a section of 100
  stones into 314, and moved the middle one of three to "after 1800", with no bracket and exit 0.
- **A file that's cut short inside its last number is accepted.** 180 became 18, with exit 0.
- **Two ditto marks (`"`) as sections' names swallow a row.** By CSV's rules they quote all that's between
  them, so two rows became one section named `,1710,1,2`, with exit 0. A spreadsheet would quote them.
- **A note that's added inside a saved chart is lost** when `--out` replaces it. The first review saw
  this of pasted counts, but it goes for a `<text>` that staff add by hand too.
- **The name that "sorts first" goes by character codes.** Without a direction, Zed goes at the top
  rather than apple or Église, and 10 rather than 2. NOTES.md doesn't say how names sort.

### What I tried
- Missing brackets, which would be worse than spare ones. I compared 1,900 cemeteries of 6 to 17 sections
  with an exact search, for the chart and for 100 or 200 redraws of each. They had stray styles, wrong
  dates, spans and many ties. The chart's order was always a best one. No pair without a bracket traded
  places in as many as 15% of my redraws, and so few redraws can't judge the 5% line more closely.
- 200 rough cemeteries of 20 to 60 sections, with three seeds each. In 39 some seed found a better order
  than another, but where there was a direction, the worse chart's brackets covered the difference.
- About 1,000 cemeteries built from a known order, with clumps, uneven steps or a long-lived style. Those
  found the bug. In the 300 where I looked, a wrong order never gave an estimate that missed the true year.
- A million resamples, sections of a billion stones, 300 identical sections, 300 dated ones, and 2,000
  styles in five sections. Each took under 4 s and 60 MB.
- `--out` past a limit on file size, onto half a chart, a named pipe, a dangling or looping link, and
  the counts by /dev/fd/3 or a roundabout path. No counts were lost, and no half chart was left.
- Closed input and output, UTF-16, line numbers after cells of several lines, invisible characters, odd
  titles, and Greek, Cyrillic, Hebrew and Arabic names in a browser.

## 2027-01-09, of 2c2ad70
One bug, in the brackets. None in `--top`, in reading the counts or in saving.

### Bug: a cemetery whose order is certain has every section bracketed
`seriate c.csv --table`, on three periods that share no style and have two dates each:

    section,year,Skull,Cherub,Urn,Tablet,Obelisk,Block
    A1,1700,900,100,,,,
    A2,1710,700,300,,,,
    A3,,500,500,,,,
    A4,,300,700,,,,
    A5,,100,900,,,,
    B1,1750,,,900,100,,
    B2,1760,,,700,300,,
    B3,,,,500,500,,
    B4,,,,300,700,,
    B5,,,,100,900,,
    C1,1800,,,,,900,100
    C2,1810,,,,,700,300
    C3,,,,,,500,500
    C4,,,,,,300,700
    C5,,,,,,100,900

**Right answer:** A1 to C5 with no bracket, so A3 is 1710-1750, B3 is 1760-1800 and C3 is after 1810.
That's the only order that keeps the dates and in which every style rises and then fades. Neighbors
differ by 200 stones in 1,000, which is nine standard deviations, so the same goes for every redraw.
README.md says that brackets "show where the counts leave it in doubt", and these leave none.

**What it did:** the order is right, but all 15 sections are unsettled (`1 to 5`, `6 to 10`,
`11 to 15`), with 7%, 9% and 13% on the chart. So all nine estimates are too wide: A3 is before 1750,
B3 is 1710-1800 and C3 is after 1760. Seeds 1 to 10 each bracket 10 or 15 sections, and
`--resamples 20000` gives 7%, 11% and 14%. README.md warns that a resample's miss "can widen a
bracket", but here there was none to widen.

It grows with the number of periods. Take five, A to E, of six sections each. Each period's second
style has 142, 285, 428, 571, 714 and 857 of 1,000 stones. A3 is 1710, A4 is 1715, and each later
period is 50 years on. All 30 sections are bracketed, and the chart's own order is wrong too. It begins
A6, A5, A3, A4, A2, A1, though A1 to E6 has no dips at all. Sharing ten stones each way between
adjacent periods mends that order, but not the brackets. Two periods were fine.

### For the owner to decide
README.md or NOTES.md allows each of these, but each could hurt a user. I saw them all.
- **Totals under a near name are charted.** With a column `Total stones`, Knoll's 40 stones became 80.
  Rows named `Total:` and `Sub-total` became sections. Each exits 0.
- **A mistyped year turns the whole order over.** With Knoll at 1722, 1095 for Brook's 1895 put Brook
  first and gave Elm 1095-1722, as `oldest first` with no bracket.
- **A high `--tolerance` also silences the warning about direction.** With 1768 and 1770 on two sections
  of the same counts, the direction is a coin toss, and is `weak` by default. `--tolerance 60` calls it
  `oldest first`, and gives estimates from it.
- **The table has no star for few stones.** A section of one stone, dated 1722, pinned two undated
  sections to exactly 1722, with nothing in `unsettled`.
- **Counts that were pasted inside a saved chart are lost** when `--out` replaces it, with exit 0.
- **A name like `=1+1` goes into the table as it is,** where a spreadsheet may run it.
- **`--top` is refused on a chart with a direction,** if the section is below the middle. That's the open
  question in NOTES.md. I agree with the refusal, since SPEC.md keeps dated sections in date order.
- **Many styles are slow, and README.md only gives times for ten.** On four cores, 100 sections took
  4 s with 10 styles, 24 s with 40, and 121 s with 100.

### What I tried
- 1,200 random files of up to 7 sections, with ties, spans and bounds, against a separate model of the
  dates, estimates, columns and `--top` (286 turned over, 143 refused). The chart and the table always
  agreed. Wherever I tried every order, none was better.
- 330 made-up cemeteries of one run of styles and up to 72 sections, against their true order, and 200
  with rough or wrong dates, against simulated annealing. Neither was ever better than the chart's order.
  Then 120 with two or three unconnected runs, of which five showed the bug.
- Odd names, years and counts, control characters, markup, a byte order mark, a file twice over, and the
  ends of the options' ranges. `--top` with accents, ß and blank names. Two charts, looked at in a browser.
- `--out` onto the counts by name, link, hard link, /dev/stdin and /dev/stdout, onto a folder and a full
  disk, and onto a table or a link that appeared during the search. Both outputs piped back in.
  No counts were lost. I didn't hit the moment between the last look at `--out` and the save.
