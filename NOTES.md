# Notes

## Open questions about the spec
None.

## Rules that must always hold
1. No section is above one whose date is wholly earlier, in the chart or any resample, whatever their
   styles suggest. A date is wholly earlier than another if its last year is less than the other's
   first.
2. Every section I counted is on the chart exactly once, with its own counts.
3. Each row's printed percentages total 100, none is a whole point off, and the row's stone count is
   beside them.
4. The chart says which end is older exactly when some date is wholly earlier than another. So it
   never does without at least two different known dates.
5. Sections whose order changes under resampling, more often than the tolerance, share a bracket. No
   bracket is drawn without such a change.
6. The same counts, options and seed always give the same chart.
7. Saving a chart or a table never destroys my counts.
8. A row or a column named Total, Totals, Subtotal, Grand total or Sum, or a year before 1000, never
   reaches a chart or a table, and I'm told its line.
9. Every estimated year comes from a known date. A section's earliest is the greatest first year
   among its own date and those above it that share no bracket with it. Its latest is the least last
   year among its own and those below it that share none. Without a direction, it has only its own.
10. An estimate never runs backward or goes outside the section's own date.
11. The table and the chart agree, for the same counts, options and seed.
12. `--out` never replaces a table, and a table never replaces a file that isn't empty.
13. In a chart or a table that's made with `--top`, the named section is never below the middle.
14. `--top` only ever turns the whole order over. It never changes a section's neighbors, its
    percentages, or its brackets and their figures.
15. Where the counts leave no doubt, a run of styles over a long-lived one gets its right order and no
    bracket. So do periods that share no style and have two dates each.
16. No resample is given an order that fits its stones worse than the chart's order does.
17. An undated section that shares no style is never charted or listed among others, and I'm told its
    line.

## Other rules
- The order of the file's rows makes no difference to the chart.
- Cells may be separated by commas, semicolons, tabs or bars. Blank rows and extra spaces are ignored.
- Quotes follow CSV's rules: a cell that has any is quoted whole, with no spaces outside the quotes.
  Lines end in LF or CR LF. Anything else is refused with its line.
- Only the first mistake in a file is reported. Its message quotes a name or a cell in the case that
  it was written in, without the extra spaces.
- Two sections, or two columns, can't have the same name, even in a different case.
- In a span, or after `after` or `before`, a year is exactly four digits. A year by itself may also
  have a plus sign or zeros before it. Any dash but a plain one or an en dash is refused.
- The chart writes a date as the table does, in lower case and with a plain dash.
- An open end is never filled in with 1000 or 9999. So `after 1830` and `1830-9999` are different
  dates, and the second says more.
- A year's century is never guessed. A slip that's still from 1000 to 9999 isn't noticed.
- Sections whose dates overlap, or are the same, needn't be neighbors. Their styles place them, and
  undated sections may come between.
- A direction that's only weak gives estimates as any other does.
- A section with no stones is refused with its line, since its percentages can't total 100.
- A section that shares no style is only reported if the file has no other mistake. Of several, it's
  the first in the file. Two undated sections that only share a style with each other are let through.
- A section has at most a billion stones, which keeps the arithmetic exact.
- Percentages are rounded down, and the points left over go to the largest remainders. Of two that
  tie, the style that's earlier in the file gets the point.
- A style that's present always has a visible bar, even if it prints as 0%. One that's absent has no
  bar and no figure.
- Styles are drawn from left to right in the order that they flourish, and one with no stones is last.
  One with under a millionth of every section comes just before those, wherever it occurs. Styles
  that tie keep the file's order, whichever way up the chart is.
- Without a direction, the end section whose name sorts first is at the top, unless `--top` turns the
  chart over. A resample that comes out upside down is turned over before it's compared.
- A `--top` that names no section is refused before the search. One that the dates rule out is only
  refused after it. Either message has the name as it was typed.
- With a direction, the chart warns if more resamples than the tolerance come out upside down.
- Each of the equally good orders that one stage of the search finds is as likely to be chosen, so
  sections that the counts can't tell apart are bracketed. A later stage only counts if it does better.
- Two sections are bracketed when they trade places in more than the tolerance, which is 5% of the
  resamples unless it's set. `--tolerance 0` brackets every change.
- Brackets may overlap, and one that lies inside another is left out. Their figures are rounded up.
- A section with fewer than 20 stones is starred, since resampling can understate its doubt.
- A chart only replaces a file that's empty or looks like seriate's charts, whole and with nothing
  before, between or after them. Any other may hold counts or be a table, so it's refused with exit
  2, which may include a chart that an editor has saved again. One that can't be read to find out
  gives exit 3. Text that was pasted inside a chart isn't noticed.
- `--out` is looked at before the search, so that a refusal is quick, and again just before the save.
- The table gives each name as it is, so a spreadsheet may take one that begins with = for a formula.
