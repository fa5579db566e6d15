# Reviews

## 2027-01-09, of 2c2ad70
One bug, in the brackets. None in `--top`, in reading the counts or in saving.

### Bug: a cemetery whose order is certain has every section bracketed
`seriate c.csv --table`, on three periods that share no style and have two dates each:

    section,year,Skull,Cherub,Urn,Tablet,Obelisk,Block
    A1,1700,900,100,,,,
    A2,1710,700,300,,,,
    A3,,500,500,,,,
    A4,,300,700,,,,
    A5,,100,900,,,,
    B1,1750,,,900,100,,
    B2,1760,,,700,300,,
    B3,,,,500,500,,
    B4,,,,300,700,,
    B5,,,,100,900,,
    C1,1800,,,,,900,100
    C2,1810,,,,,700,300
    C3,,,,,,500,500
    C4,,,,,,300,700
    C5,,,,,,100,900

**Right answer:** A1 to C5 with no bracket, so A3 is 1710-1750, B3 is 1760-1800 and C3 is after 1810.
That's the only order that keeps the dates and in which every style rises and then fades. Neighbors
differ by 200 stones in 1,000, which is nine standard deviations, so the same goes for every redraw.
README.md says that brackets "show where the counts leave it in doubt", and these leave none.

**What it did:** the order is right, but all 15 sections are unsettled (`1 to 5`, `6 to 10`,
`11 to 15`), with 7%, 9% and 13% on the chart. So all nine estimates are too wide: A3 is before 1750,
B3 is 1710-1800 and C3 is after 1760. Seeds 1 to 10 each bracket 10 or 15 sections, and
`--resamples 20000` gives 7%, 11% and 14%. README.md warns that a resample's miss "can widen a
bracket", but here there was none to widen.

It grows with the number of periods. Take five, A to E, of six sections each. Each period's second
style has 142, 285, 428, 571, 714 and 857 of 1,000 stones. A3 is 1710, A4 is 1715, and each later
period is 50 years on. All 30 sections are bracketed, and the chart's own order is wrong too. It begins
A6, A5, A3, A4, A2, A1, though A1 to E6 has no dips at all. Sharing ten stones each way between
adjacent periods mends that order, but not the brackets. Two periods were fine.

### For the owner to decide
README.md or NOTES.md allows each of these, but each could hurt a user. I saw them all.
- **Totals under a near name are charted.** With a column `Total stones`, Knoll's 40 stones became 80.
  Rows named `Total:` and `Sub-total` became sections. Each exits 0.
- **A mistyped year turns the whole order over.** With Knoll at 1722, 1095 for Brook's 1895 put Brook
  first and gave Elm 1095-1722, as `oldest first` with no bracket.
- **A high `--tolerance` also silences the warning about direction.** With 1768 and 1770 on two sections
  of the same counts, the direction is a coin toss, and is `weak` by default. `--tolerance 60` calls it
  `oldest first`, and gives estimates from it.
- **The table has no star for few stones.** A section of one stone, dated 1722, pinned two undated
  sections to exactly 1722, with nothing in `unsettled`.
- **Counts that were pasted inside a saved chart are lost** when `--out` replaces it, with exit 0.
- **A name like `=1+1` goes into the table as it is,** where a spreadsheet may run it.
- **`--top` is refused on a chart with a direction,** if the section is below the middle. That's the open
  question in NOTES.md. I agree with the refusal, since SPEC.md keeps dated sections in date order.
- **Many styles are slow, and README.md only gives times for ten.** On four cores, 100 sections took
  4 s with 10 styles, 24 s with 40, and 121 s with 100.

### What I tried
- 1,200 random files of up to 7 sections, with ties, spans and bounds, against a separate model of the
  dates, estimates, columns and `--top` (286 turned over, 143 refused). The chart and the table always
  agreed. Wherever I tried every order, none was better.
- 330 made-up cemeteries of one run of styles and up to 72 sections, against their true order, and 200
  with rough or wrong dates, against simulated annealing. Neither was ever better than the chart's order.
  Then 120 with two or three unconnected runs, of which five showed the bug.
- Odd names, years and counts, control characters, markup, a byte order mark, a file twice over, and the
  ends of the options' ranges. `--top` with accents, ß and blank names. Two charts, looked at in a browser.
- `--out` onto the counts by name, link, hard link, /dev/stdin and /dev/stdout, onto a folder and a full
  disk, and onto a table or a link that appeared during the search. Both outputs piped back in.
  No counts were lost. I didn't hit the moment between the last look at `--out` and the save.
