# seriate

Some sections of an old cemetery have lost their records, and their inscriptions have worn away. If you
count the stones of each style in every section, and give the few dates that you know, `seriate` puts the
sections in order. It looks for the order in which each style grows popular and then fades, which is a
method called seriation. It draws that order as an SVG chart or lists it as a CSV table, brackets the
sections that the counts leave in doubt, and estimates each section's years from the known dates.

![The chart of a made-up cemetery of 14 sections](samples/old-hill.svg)

## An example
The file samples/small.csv has the counts of five sections, two of which have no date.

    section,year,Skull,Cherub,Urn
    Brook Side,1830-1845,,6,54
    Chapel Yard,1768,40,41,
    Elm Row,,9,48,18
    Knoll,1722,71,3,
    Well Path,,26,24,

From the top of the project, build the program and make the chart.

    stet build -o out/seriate
    out/seriate samples/small.csv --title "Old Hill" -o out/small.svg

Open out/small.svg in a browser, and you'll see this.

![The chart of the five sections](samples/small.svg)

To get the same order as a table, run this command.

    out/seriate samples/small.csv --table

It prints these lines.

    place,section,stones,known,earliest,latest,unsettled,direction
    1,Knoll,74,1722,1722,1722,,oldest first
    2,Well Path,50,,1722,1845,2 to 3,oldest first
    3,Chapel Yard,81,1768,1768,1768,2 to 3,oldest first
    4,Elm Row,75,,1768,1845,,oldest first
    5,Brook Side,60,1830-1845,1830,1845,,oldest first

Elm Row's styles put it between Chapel Yard and Brook Side, so it dates from 1768 to 1845. Well Path is so
like Chapel Yard that either could come first. They share a bracket, and Well Path's estimate doesn't rely
on Chapel Yard's date.

To build a copy for other people, use `stet release -o out/seriate`, which runs the proofs and the tests
first.

## Writing the counts
The counts are a UTF-8 CSV file, or `-` for standard input. One column is named `section` and one `year`,
and every other column counts the stones of one style. A blank count is 0.

A year cell is like `1722`, `1790-1815`, `after 1830` or `before 1900`, or blank if nothing is known.
The section's date lies somewhere in that range, which includes the years named. Words may be in any
case, and the dash may be an en dash, with or without spaces. Each year is from 1000 to 9999. A missing
century is never guessed, and a mistyped year that's still in that range isn't noticed.

A section or a style is refused if its whole name is Total, Totals, Subtotal, Grand total or Sum, in
any case. Remove that row or column, or rename it if it's real. Totals under any other name aren't
noticed, and are drawn as a section or a style.

Among two or more sections, one with a blank year is refused if no other section has a stone of any of
its styles, since nothing can place it. Give it a date or remove its row. Any date lets it through, and
so does one stone of a shared style. **But everything can still go under one bracket if a section shares
very few stones or has a very wide date, or if two undated sections share a style only with each other.**

## Options
| Option | Default | Meaning |
|-|-|-|
| `-o`, `--out FILE` | print it | Save the chart or the table in this file. |
| `--table` | | Give a CSV table instead of the chart. |
| `--title TEXT` | Gravestone styles in order | Set the chart's heading. |
| `--top NAME` | | Turn the order over if this section is below the middle. |
| `--seed N` | 1 | Choose the random draws. The same counts, options and seed give the same result. |
| `--resamples N` | 200 | Redraw the stones and order them again this many times, up to a million. |
| `--tolerance N` | 5 | Bracket sections that trade places in over this percent of the resamples. |

`--out` only lets a chart replace an earlier chart or an empty file, and a table replace an empty file.
Any notes or counts that were added inside a chart go when it's replaced.

`--tolerance` also sets the warning about direction, which is called weak if more than that percent of
the resamples come out upside down. So raising it can hide that warning too.

`--top` takes a section's name, in any case and with any extra spaces. If that section has more rows
above it than below it, the chart or the table is turned over, and the styles run in the order that
they flourish from the new top. Otherwise nothing changes. The section keeps its neighbors, so it
needn't end up in the first row. `--top` is a bad option if no section has that name. **A chart whose
dates give it a direction, even a weak one, is never turned over,** since its older sections have to
stay at the top. There, naming a section that's below the middle is a bad option too.

The program exits with 1 for a mistake in the counts. It exits with 2 for a bad option, counts that can't
be read, or an `--out` that it won't replace, and with 3 if the chart or the table can't be written.

## How long it takes
These times are for made-up cemeteries, on four cores and with the default 200 resamples. They vary with
the counts and from run to run.

| Sections | Styles | Time |
|-|-|-|
| 30 | 10 | under a second |
| 100 | 10 | about 7 seconds |
| 100 | 40 | 35 to 50 seconds |
| 200 | 10 | about 45 seconds |
| 300 | 10 | 115 to 140 seconds |

Fewer resamples are quicker, so the 300 sections took 30 seconds with `--resamples 20`. A thousand took
six and a half minutes with only one resample, so expect them to take half an hour or more with 200.

## Reading the chart
- **The bars** are each style's share of a section's stones. The pale spindle behind them is the
  narrowest shape that holds them all and only rises and then fades. The search looks for the order
  that leaves the least of the spindles unfilled. It tries many starts, but may miss the very best.
- **The arrow** from older to newer appears only if some date is *wholly earlier* than another, which
  means that its last year is less than the other's first. The chart then has a *direction*. Otherwise it
  says that it can be read from either end. Where dates overlap, even by one year, the styles decide
  their order.
- **The brackets** come from *resamples*, each of which redraws every section's stones at random, with
  replacement, and orders the sections again. Two sections that share no bracket kept their order in at
  least 95% of the resamples, by default. A bracket's figure is how often its two end sections traded
  places, and the sections between them may have done so more often or less. Each resample gets a
  shorter search than the chart, and one that misses its best order can widen or narrow a bracket.
- **The estimates** are in italics, where they say more than the section's own date. The earliest year is
  the greatest first year among its own date and those of the sections above it that share no bracket
  with it. The latest is the least last year among its own and those below it that share none.
  Nothing is interpolated. Without a direction there are no estimates, but a weak one gives them.

**An estimate dates the section as a whole, not each stone. A wrong known date gives wrong
estimates.**

## Reading the table
The table has a line for each of the chart's rows, from the top.
- `known` is the section's own date. `earliest` and `latest` are its estimate's ends, or its own
  date's if there's no more to say. Each is blank if it's missing.
- `unsettled` is the first and last places that the section's brackets reach, or blank.
- `direction` is `oldest first`, `weak` if the chart would say "only weakly", or `unknown`.

## What's proved and what's tested
What's proved holds for every input, while what's tested has only been tried on examples. The proofs
begin with the sections as they were read, and end with the chart as it's worked out, before it's drawn
or written as a table. They say what holds if a chart is made, so it's only tested that good counts and
options aren't refused. Indexes and arithmetic that the compiler can't prove safe are checked as the
program runs.

### Your counts are shown as you gave them
It's proved that the rows are exactly the sections that were read, with their names, dates and counts
unchanged. Each row's percentages total 100, and each is less than one point from its exact share. Each
style has one column, with its own name. Its bars are that style's shares to a millionth, and its spindle
is the narrowest that holds them and only rises and then fades. No chart has a year before 1000, a name
that the program takes for totals, or, among other sections, an undated one that shares no style.

Reading the file, its dates and the options is only tested. So are recognizing the five names for totals,
the words and the line of each refusal, which percentages are rounded up, and the order of the columns.

### The known dates are kept
It's proved that no section is above one whose date is wholly earlier, in the chart or in any resample.
The chart has a direction exactly when some date is wholly earlier than another. Otherwise its note says
that the direction is unknown, and that the dates overlap if it has two different ones. The estimates
follow the rule in "Reading the chart", and never run backward or go outside the section's own date.
Without a direction, a section has only its own date.

### The order is a good one
**It isn't proved that the search finds the best order, for the chart or for a resample,** or even that
it ends. A miss can give a wrong order, a bracket that the counts don't call for, or too narrow a one.
The search is only tested, in these ways, and it may miss elsewhere.
- Its order is compared with trying every order for up to six sections, and with the true order of
  made-up cemeteries of up to 120.
- Three kinds of cemetery whose counts leave no doubt get their true order and no bracket. The first is
  one long run of styles, of up to 100 sections. The second is such a run over plain stones that fade,
  rise or peak, of up to 32 sections and once of 60. The third has up to seven periods, and once 15, that
  share no style and have two dates each, with or without plain stones.
- With only 200 stones a section, the order is as good as the true one in 20 redraws of one cemetery of
  each of the last two kinds.

### The brackets show the doubt
It's proved that any two sections that trade places in more resamples than the tolerance share a bracket.
Each bracket's two ends do trade places that often, and neither's date is wholly earlier than the other's.
There are as many resamples as you asked for, and each has every section once, with as many stones as the
real one and no style that it lacks. The order that a resample's search gives leaves no more of the
spindles unfilled than the chart's order would with the same stones. A direction is called weak exactly
when more resamples than the tolerance were judged upside down.

Adding up what's unfilled is only tested, and so are judging whether a resample is upside down and turning
it over. Tests also check that the stones are redrawn fairly, and that a period which could go either way
up is bracketed while the others aren't. They check on a few small cemeteries that ties are broken evenly,
but an equally good order that the search seldom reaches can still be picked less often than the others.

### The picture and the table say what was worked out
It's proved that the table calls the direction `unknown` or `weak` in the same cases as the chart. The rest
of drawing and writing is only tested. The tests read generated charts back, and check their rows, bars,
spindles, brackets and captions, and that the table agrees with them. They also check that the same counts,
options and seed give the same chart, on one core or several.

### `--top` only turns the order over
It's proved that the named section is never below the middle, and that the chart is either the one that
was found or its exact reverse. The percentages stay the same, and each bracket joins the same sections
and has the same figure. It's only tested that `--top` matches the right name, changes nothing for a
section exactly in the middle, and is only refused for an unknown name or because of the dates.

### `--out` spares your files
It's proved that saving the chart or the table is the program's only write to a file, and that it first
looks at what's there. It only saves if it finds nothing, an empty file, something like a pipe that's no
ordinary file, or, when saving a chart, a file that it has read and takes for a chart. So a file that
can't be read is never replaced, unless it's empty. **But a file that appears between the last look and
the save is overwritten.**

It's only tested that `--out` tells an earlier chart from any other file, looks again after the search,
and never leaves half a chart or half a table.
