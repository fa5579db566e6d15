# Notes

## Open questions about the spec
- **How often must an order change to earn a bracket?** With enough resamples almost any two
  neighbors trade places once. So two sections are bracketed when they trade places in more than 5%
  of the resamples. `--tolerance 0` brackets every change.
- **What is a known date?** Here it's one year for a section. A range or a full date is refused, so
  staff have to choose the year that stands for the section.
- **What about a section with no stones?** Its percentages can't total 100, so the file is refused
  with the line to remove. The section is never left out silently.

## Rules that must always hold
1. Sections with known dates stay in date order, whatever their styles suggest.
2. Every section I counted is on the chart exactly once, with its own counts.
3. Each row's printed percentages total 100, none is a whole point off, and the row's stone count is
   beside them.
4. Without at least two different known dates, the chart never says which end is older.
5. Sections whose order changes under resampling share a bracket, and no bracket is drawn without
   such a change.
6. The same counts and seed always give the same chart.
7. Saving a chart never destroys my counts.
