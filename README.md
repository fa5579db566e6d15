# seriate

Orders the undated sections of a cemetery by the rise and fall of their gravestone styles, a method
called seriation, and draws the result as an SVG chart. The dates that survive anchor the order, and
brackets show where the counts leave it in doubt.

![The chart of a made-up cemetery](samples/old-hill.svg)

## Running it
Build it with `stet release -o out/seriate`, and then:

    out/seriate samples/old-hill.csv --title "Old Hill Burying Ground" -o samples/old-hill.svg

The input is a UTF-8 CSV file, or `-` for standard input. It has a column named `section`, one named
`year`, and every other column counts the stones of one style. Leave an unknown year blank. A blank
count is 0.

    section,year,Death's head,Cherub,Urn and willow
    Founders' Knoll,1722,71,3,
    Elm Row,,17,61,9
    East Wall,1805,4,38,31

| Option | Default | Meaning |
|-|-|-|
| `-o`, `--out FILE` | print it | where to save the SVG |
| `--title TEXT` | Gravestone styles in order | the chart's heading |
| `--seed N` | 1 | the same counts, options and seed give the same chart |
| `--resamples N` | 200 | how many times to redraw the stones and order them again, up to a million |
| `--tolerance N` | 5 | bracket sections that trade places in over this percent of the resamples |

It exits with 1 for a mistake in the counts, 2 for a bad option or a file that can't be read, and 3
if the chart can't be written.

On four cores, 100 sections of 10 styles take about 2 seconds, and 300 take about 25. A thousand take
many minutes. Fewer resamples are quicker.

## Reading the chart
- **Bars** are each style's share of a section's stones. The pale spindle behind them is the
  narrowest shape that holds them all and only rises and then fades. The search looks for the order
  that leaves the least of the spindles unfilled. It tries many starts, but may miss the very best.
- **The arrow** from older to newer appears only if two known years differ. Otherwise the chart says
  that it can be read from either end.
- **Brackets** come from redrawing each section's stones at random, with replacement, and ordering
  the sections again. Two sections that share no bracket kept their order in at least 95% of the
  resamples, by default. A bracket's figure is how often its two end sections traded places, and
  the sections between them may have done so more often or less.

## What's proved and what's tested
Proved, for every chart that's worked out:
- A dated section is never above one with an earlier year.
- The rows are exactly the sections that were read, with their names, years and counts unchanged.
- Each row's percentages total 100, and each is less than one point from its exact share.
- The chart has a direction exactly when two of its rows have different known years.
- A redrawn section has as many stones as the real one.
- Given the resampled orders, any two rows that trade places more often than the tolerance share a
  bracket, and each bracket's two ends do trade places that often.

Only tested:
- Reading the CSV file, and drawing the SVG. The tests read the SVG back, and check its order, its
  printed percentages and stone counts, its brackets and what it says about direction.
- How good the order is. It's compared with trying every order for up to six sections, and with the
  true order of made-up cemeteries of 60 and 120.
- That the resampling is fair and repeatable, and that its orders are the ones that the brackets use.
- That `--out` never overwrites the counts, and never leaves half a chart.

Indexes and arithmetic that the compiler can't prove safe are checked at run time.
