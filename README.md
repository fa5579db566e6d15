# seriate

Orders the undated sections of a cemetery by the rise and fall of their gravestone styles, a method
called seriation, and draws the result as an SVG chart. The dates that survive anchor the order, and
brackets show where the counts leave it in doubt.

![The chart of a made-up cemetery](samples/old-hill.svg)

## Running it
Build it with `stet release -o out/seriate`, and then:

    out/seriate samples/old-hill.csv --title "Old Hill Burying Ground" -o samples/old-hill.svg

The input is a UTF-8 CSV file, or `-` for standard input. It has a column named `section`, one named
`year`, and every other column counts the stones of one style. A year is from 1000 to 9999, or
blank if it's unknown. A blank count is 0.

    section,year,Death's head,Cherub,Urn and willow
    Founders' Knoll,1722,71,3,
    Elm Row,,17,61,9
    East Wall,1805,4,38,31

A section or a style is refused if its whole name is Total, Totals, Subtotal, Grand total or Sum, in
any case. Remove that row or column, or rename it if it's real. Totals under any other name aren't
noticed, and are drawn as a section or a style.

| Option | Default | Meaning |
|-|-|-|
| `-o`, `--out FILE` | print it | where to save the SVG |
| `--title TEXT` | Gravestone styles in order | the chart's heading |
| `--seed N` | 1 | the same counts, options and seed give the same chart |
| `--resamples N` | 200 | how many times to redraw the stones and order them again, up to a million |
| `--tolerance N` | 5 | bracket sections that trade places in over this percent of the resamples |

It exits with 1 for a mistake in the counts, and 3 if the chart can't be written. It exits with 2 for
a bad option, counts that can't be read, or an `--out` that holds anything but an earlier chart.

On four cores, 100 sections of 10 styles take a few seconds, and 300 take about a minute. A thousand
take many minutes. Fewer resamples are quicker.

## Reading the chart
- **Bars** are each style's share of a section's stones. The pale spindle behind them is the
  narrowest shape that holds them all and only rises and then fades. The search looks for the order
  that leaves the least of the spindles unfilled. It tries many starts, but may miss the very best.
- **The arrow** from older to newer appears only if two known years differ. Otherwise the chart says
  that it can be read from either end.
- **Brackets** come from redrawing each section's stones at random, with replacement, and ordering
  the sections again. Two sections that share no bracket kept their order in at least 95% of the
  resamples, by default. A bracket's figure is how often its two end sections traded places, and
  the sections between them may have done so more often or less. Each resample gets a shorter
  search than the chart, and one that misses its best order can widen a bracket.

## What's proved and what's tested
The proofs begin with the sections as they were read, and end with the chart as it's worked out,
before it's drawn. For every such chart:
- A dated section is never above one with an earlier year, and no year is before 1000.
- The rows are exactly the sections that were read, with their names, years and counts unchanged.
- Each row's percentages total 100, and each is less than one point from its exact share.
- Each style has one column, with its own name. Its bars are that style's shares of the rows, to a
  millionth, and its spindle is the narrowest that holds them and only rises and then fades.
- The chart has a direction exactly when two of its rows have different known years.
- It has as many resamples as were asked for. Each puts every section in a row of its own, and keeps
  the dates. That they come from redrawn stones, by the seed and a good search, is only tested.
- Any two rows that trade places in more of those resamples than the tolerance share a bracket. Each
  bracket's two ends do trade places that often, and never have two different known years.
- A redrawn section has as many stones as the real one, and no style that the real one lacks.
- The sentence about direction says that it's unknown if the chart has none. It says "only weakly"
  exactly when the chart has one, and more resamples than the tolerance were judged upside down.
  Judging that is only tested, as is turning such a resample over when there's no direction.

It's proved that no chart is drawn with a section or a style whose name is known as one for totals.
That those are the five names, however they're spaced or capitalized, is only tested, as is the line
that the refusal gives.

It's also proved that saving the chart is the program's only write to a file, and that it only
happens after `--out` was seen to be missing, empty or no ordinary file, or was read and taken for a
chart. So a file that can't be read is never replaced, unless it's empty. Telling an earlier chart
from other files is only tested. The check is made once, before the search, so a file that's saved
under that name during the run is overwritten.

Only tested:
- Reading the CSV file, with generated files in any order of rows and columns, and passing on the
  command's options.
- Drawing the SVG. The tests read generated charts back. They check the order, the years and stone
  counts, that each bar, percentage and spindle stands under its own style, each bracket's rows and
  figure, the captions, and that no end is called older without a direction.
- Which percentages are rounded up, and the order of the columns.
- How good the order is. It's compared with trying every order for up to six sections, and with the
  true order of made-up cemeteries of up to 120. Long runs of styles that leave no doubt are tested
  to get no bracket.
- That the resampling is fair. Redraws, and one pair's swaps, are compared with their exact odds.
- That ties are broken evenly, on a few small cemeteries. An equally good order that the search
  seldom reaches can still be picked less often than the others.
- That the same counts, options and seed give the same chart, on one core or several.
- That `--out` never leaves half a chart.

Indexes and arithmetic that the compiler can't prove safe are checked at run time, and it isn't
proved that the search ends.
