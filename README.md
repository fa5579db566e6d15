# seriate

Orders the undated sections of a cemetery by the rise and fall of their gravestone styles, a method
called seriation, and draws the result as an SVG chart. The dates that survive anchor the order, and
brackets show where the counts leave it in doubt. From those dates it estimates each section's years,
which it can also give as a table.

![The chart of a made-up cemetery](samples/old-hill.svg)

## Running it
Build it with `stet release -o out/seriate`, and then:

    out/seriate samples/old-hill.csv --title "Old Hill Burying Ground" -o samples/old-hill.svg

The input is a UTF-8 CSV file, or `-` for standard input. It has a column named `section`, one named
`year`, and every other column counts the stones of one style. A blank count is 0.

    section,year,Death's head,Cherub,Urn and willow
    Founders' Knoll,1722,71,3,
    Elm Row,,17,61,9
    East Wall,1790-1815,4,38,31

A year cell is like `1722`, `1790-1815`, `after 1830` or `before 1900`, or blank if nothing is known.
The section's date lies somewhere in that range, which includes the years named. Each year is from
1000 to 9999. Words may be in any case, and the dash may be an en dash, with or without spaces.

A section or a style is refused if its whole name is Total, Totals, Subtotal, Grand total or Sum, in
any case. Remove that row or column, or rename it if it's real. Totals under any other name aren't
noticed, and are drawn as a section or a style.

Among two or more sections, one with a blank year is refused if no other section has a stone of any of
its styles, since nothing can place it. Give it a date or remove its row. Any date lets it through, and
so does one stone of a shared style. **But a section that shares very few stones, or has a very wide
date, can still put everything under one bracket.**

| Option | Default | Meaning |
|-|-|-|
| `-o`, `--out FILE` | print it | where to save the chart or the table |
| `--table` | | give a CSV table instead of the chart |
| `--title TEXT` | Gravestone styles in order | the chart's heading |
| `--top NAME` | | turn the order over if this section is below the middle |
| `--seed N` | 1 | the same counts, options and seed give the same result |
| `--resamples N` | 200 | how many times to redraw the stones and order them again, up to a million |
| `--tolerance N` | 5 | bracket sections that trade places in over this percent of the resamples |

`--tolerance` also sets the warning about direction, which is called weak if more than that percent of
the resamples come out upside down. So raising it can hide that warning too.

`--top` takes a section's name, in any case and with any extra spaces. If that section has more rows
above it than below it, the chart or the table is turned over, and the styles run in the order that
they flourish from the new top. Otherwise nothing changes. The section keeps its neighbors, so it
needn't end up in the first row. `--top` is a bad option if no section has that name. **A chart whose
dates give it a direction, even a weak one, is never turned over,** since its older sections have to
stay at the top. There, naming a section that's below the middle is a bad option too.

It exits with 1 for a mistake in the counts, and 3 if the chart or the table can't be written. It
exits with 2 for a bad option, counts that can't be read, or an `--out` that it won't replace. A
chart only replaces an earlier chart or an empty file, and a table only replaces an empty file. Any
notes that were added inside a chart go when it's replaced.

On four cores, 100 sections of 10 styles take a few seconds, and 300 take about a minute. A thousand
take many minutes. Many styles are slower: 40 take about five times as long as 10. Fewer resamples are
quicker.

## Reading the chart
- **Bars** are each style's share of a section's stones. The pale spindle behind them is the
  narrowest shape that holds them all and only rises and then fades. The search looks for the order
  that leaves the least of the spindles unfilled. It tries many starts, but may miss the very best.
- **The arrow** from older to newer appears only if some date is *wholly earlier* than another: its
  last year is less than the other's first. Otherwise the chart says that it can be read from either
  end. Where dates overlap, even by one year, the styles decide their order.
- **Brackets** come from redrawing each section's stones at random, with replacement, and ordering
  the sections again. Two sections that share no bracket kept their order in at least 95% of the
  resamples, by default. A bracket's figure is how often its two end sections traded places, and
  the sections between them may have done so more often or less. Each resample gets a shorter
  search than the chart, and one that misses its best order can widen or narrow a bracket.
- **Estimates** are in italics, where they say more than the section's own date. The earliest year is
  the greatest first year among its own date and those of the sections above it that share no bracket
  with it. The latest is the least last year among its own and those below it that share none.
  Nothing is interpolated, and without the arrow there are no estimates.

**An estimate dates the section as a whole, not each stone. A wrong known date gives wrong
estimates.**

## Reading the table
`--table` gives a line for each of the chart's rows, from the top.

    place,section,stones,known,earliest,latest,unsettled,direction
    4,Chapel Yard,85,1768,1768,1768,4 to 5,oldest first
    5,Strangers' Corner,12,,1722,1838,4 to 6,oldest first

- `known` is the section's own date. `earliest` and `latest` are its estimate's ends, or its own
  date's if there's no more to say. Each is blank if it's missing.
- `unsettled` is the first and last places that the section's brackets reach, or blank.
- `direction` is `oldest first`, `weak` if the chart would say "only weakly", or `unknown`.

## What's proved and what's tested
The proofs begin with the sections as they were read, and end with the chart as it's worked out,
before it's drawn or written as a table. They say what holds if a chart is made. That good counts and
options aren't refused is only tested.

Proved of every chart:
- No section is above one whose date is wholly earlier, and no year is before 1000.
- The rows are exactly the sections that were read, with their names, dates and counts unchanged.
- Each row's percentages total 100, and each is less than one point from its exact share.
- Each style has one column, with its own name. Its bars are that style's shares of the rows, to a
  millionth, and its spindle is the narrowest that holds them and only rises and then fades.
- The chart has a direction exactly when some row's date is wholly earlier than another's. Otherwise
  its note says that the direction is unknown, and that the dates overlap if it has two different ones.
- A direction is called weak exactly when more resamples than the tolerance were judged upside down.
  The table says `unknown` or `weak` in the same cases as the chart.
- There are as many resamples as were asked for. Each has every section once, and keeps the dates.
- The order that a resample's search gives leaves no more of the spindles unfilled than the chart's
  order would, with the same redrawn stones. Adding up what's unfilled is only tested.
- A redrawn section has as many stones as the real one, and no style that the real one lacks.
- Any two sections that trade places in more resamples than the tolerance share a bracket. Each
  bracket's two ends do trade places that often, and neither's date is wholly earlier than the other's.
- Estimates follow the rule in "Reading the chart". They never run backward or go outside the section's
  own date. Without a direction, a section has only its own date.
- No section or style has a name that the program takes for totals.
- Among two or more sections, each undated one has a stone of a style that another has a stone of.

**It isn't proved that the search finds the best order, for the chart or for a resample.** A miss can
still give a wrong order, a bracket that the counts don't call for, or too narrow a one. What the search
is tested on is listed below, and it may miss elsewhere.

Proved of `--top`:
- The named section is never below the middle.
- The chart is the one that was found, or its exact reverse. The percentages stay the same, and each
  bracket joins the same sections and has the same figure.

Proved of `--out`:
- Saving the chart or the table is the program's only write to a file.
- It first looks at what's there. It only saves if it finds nothing, an empty file, something like a pipe
  that's no ordinary file, or, when saving a chart, a file that it has read and takes for a chart. So a
  file that can't be read is never replaced, unless it's empty. But a file that appears between the last
  look and the save is overwritten.

Only tested:
- Reading the CSV file and the forms of its dates, with generated files in any order of rows and
  columns, and passing on the command's options.
- That the five names for totals are recognized in any case and spacing, and what each refusal says. That
  includes which line is given for a section that shares no style.
- That `--top` matches the right name, changes nothing for a section exactly in the middle, and is only
  refused for an unknown name or because of the dates.
- Drawing the SVG. The tests read generated charts back. They check the order, the dates,
  estimates and stone counts, that each bar, percentage and spindle stands under its own style, each
  bracket's rows and figure, the captions, and that no end is called older without a direction.
  One that's turned over is compared with the same chart the other way up.
- Writing the table, and that it agrees with the chart. Generated ones are read back and compared.
- Which percentages are rounded up, and the order of the columns.
- How good the order is. It's compared with trying every order for up to six sections, and with the
  true order of made-up cemeteries of up to 120.
- That counts which leave no doubt get their true order and no bracket, in three kinds of cemetery:
  - one long run of styles, of up to 100 sections
  - such a run over plain stones that fade, rise or peak, of up to 32 sections, and one of 60
  - up to seven periods that share no style and have two dates each, with or without plain stones, and
    one cemetery of 15 such periods
- That an order is as good as the true one with only 200 stones a section, in 20 redraws of one cemetery
  of each of the last two kinds.
- That a period which could go either way up is bracketed, while the others aren't.
- That resamples come from fairly redrawn stones. Redraws, and one pair's swaps, are compared with
  their exact odds.
- Judging whether a resample is upside down, and turning it over if the chart has no direction.
- That ties are broken evenly, on a few small cemeteries. An equally good order that the search
  seldom reaches can still be picked less often than the others.
- That the same counts, options and seed give the same chart, on one core or several.
- That `--out` tells an earlier chart from any other file, looks again after the search, and never
  leaves half a chart or half a table.

Indexes and arithmetic that the compiler can't prove safe are checked at run time, and it isn't
proved that the search ends.
