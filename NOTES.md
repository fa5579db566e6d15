# Notes

## Open questions about the spec
None.

## Rules that must always hold
1. No section is above one whose date is wholly earlier, in the chart or any resample, whatever their
   styles suggest. A date is wholly earlier than another if its last year is less than the other's
   first.
2. Every section I counted is on the chart exactly once, with its own counts.
3. Each row's printed percentages total 100, none is a whole point off, and the row's stone count is
   beside them.
4. The chart says which end is older exactly when some date is wholly earlier than another. So it
   never does without at least two different known dates.
5. Sections whose order changes under resampling, more often than the tolerance, share a bracket. No
   bracket is drawn without such a change.
6. The same counts, options and seed always give the same chart, in whatever order the file has its
   rows, and a table that agrees with that chart.
7. Saving never destroys my counts or a table, and a table never replaces a file that isn't empty.
8. These never reach a chart or a table, and I'm told their line: a row or a column named Total, Totals,
   Subtotal, Grand total or Sum, a year before 1000, and, among other sections, an undated one that
   shares no style.
9. Every estimated year comes from a known date, and an estimate never runs backward or goes outside
   the section's own date. Its earliest is the greatest first year among that date and those above it
   that share no bracket with it. Its latest is the least last year among that date and those below it
   that share none. Without a direction, a section has only its own date.
10. The section that `--top` names is never below the middle. `--top` only ever turns the whole order
    over, so it never changes a section's neighbors, its percentages, or its brackets and their figures.
11. Where the counts leave no doubt, a run of styles over a long-lived one gets its right order and no
    bracket. So do periods that share no style and have two dates each.
12. No resample is given an order that fits its stones worse than the chart's order does.

## Other rules
Reading the counts:
- Cells may be separated by commas, semicolons, tabs or bars. Blank rows and extra spaces are ignored.
- Quotes follow CSV's rules: a cell that has any is quoted whole, with no spaces outside the quotes.
  Lines end in LF or CR LF. Anything else is refused with its line.
- Only the first mistake in a file is reported, and a section that shares no style only if there's no
  other kind. The message quotes a name or a cell in the case that it was written in, without the extra
  spaces.
- Two sections, or two columns, can't have the same name, even in a different case.
- In a span, or after `after` or `before`, a year is exactly four digits. A year by itself may also
  have a plus sign or zeros before it. Any dash but a plain one or an en dash is refused.
- An open end is never filled in with 1000 or 9999. So `after 1830` and `1830-9999` are different
  dates, and the second says more.
- A section with no stones, or with over a billion, is refused with its line.

The order and its brackets:
- Sections whose dates overlap, or are the same, needn't be neighbors. Undated ones may come between.
- Without a direction, the end section whose name sorts first is at the top, unless `--top` turns the
  chart over. Names sort by character codes, so Zion Plot comes before apple Walk, and 10 before 2.
- Without a direction, a resample that comes out upside down is turned over before it's compared.
- Each of the equally good orders that one stage of the search finds is as likely to be chosen, so
  sections that the counts can't tell apart are bracketed. A later stage only counts if it does better.
- Brackets may overlap, and one that lies inside another is left out. Their figures are rounded up.

The chart and the table:
- Both write a date in lower case and with a plain dash.
- Percentages are rounded down, and the points left over go to the largest remainders. Of two that
  tie, the style that's earlier in the file gets the point.
- A style that's present always has a visible bar, even if it prints as 0%. One that's absent has no
  bar and no figure.
- Styles are drawn from left to right in the order that they flourish, and one with no stones is last.
  One with under a millionth of every section comes just before those, wherever it occurs. Styles
  that tie keep the file's order, whichever way up the chart is.
- The chart stars a section with fewer than 20 stones, since resampling can understate its doubt.
- The table gives each name as it is, so a spreadsheet may take one that begins with = for a formula.

`--top` and `--out`:
- Of several refusals, a mistake in the counts comes first, then a `--top` that names no section, and
  then an `--out` that can't be replaced. Those come before the search. A `--top` that the dates rule
  out is only refused after it, and `--out` is then looked at again.
- A message about `--top` has the name as it was typed.
- A file counts as an earlier chart if it looks like one or more of seriate's, whole and with nothing
  before, between or after them. So a chart that an editor has saved again may be refused. A file that
  can't be read to find out gives exit 3.
