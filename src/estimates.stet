// What the known dates say about each section's years, once the sections are in order.
//
// `dates` has each section's own date, from the chart's top row down, with the oldest first.
import ./dates { Date, Year, is_wholly_earlier }
import ./doubt { Bracket, share_bracket }

// A row goes by its own date, and those of the rows that share no bracket with it.
spec fn goes_by(row: Int, other: Int, brackets: [Bracket]) -> Bool {
  other == row or not share_bracket(row, other, brackets)
}

// It's the greatest first year among those dates, from the top down to the row.
pub spec fn is_earliest(year: Year?, row: Int, dates: [Date], brackets: [Bracket]) -> Bool {
  0 <= row < dates.size
    and (year is none
      or any at in 0..=row { goes_by(row, at, brackets) and dates[at].first == year })
    and every at in 0..=row {
      if goes_by(row, at, brackets) and dates[at].first is some(first) {
        year is some(greatest) and first <= greatest
      }
    }
}

// It's the least last year among those dates, from the row down to the bottom.
pub spec fn is_latest(year: Year?, row: Int, dates: [Date], brackets: [Bracket]) -> Bool {
  0 <= row < dates.size
    and (year is none
      or any at in row..dates.size { goes_by(row, at, brackets) and dates[at].last == year })
    and every at in row..dates.size {
      if goes_by(row, at, brackets) and dates[at].last is some(last) {
        year is some(least) and least <= last
      }
    }
}

pub spec fn is_in_order(dates: [Date]) -> Bool {
  every below in 0..dates.size {
    every above in 0..below { not is_wholly_earlier(dates[below], dates[above]) }
  }
}

pub fn estimate(row: Size, dates: [Date], brackets: [Bracket]) -> Date {
  require row < dates.size
  proved require is_in_order(dates)
  claim is_earliest(result.first, row, dates, brackets)
  claim is_latest(result.last, row, dates, brackets)

  // A Date that ran backward would panic as it was made, so this says that none does.
  claim never panics

  Date { first: earliest(row, dates, brackets), last: latest(row, dates, brackets) }
}

fn earliest(row: Size, dates: [Date], brackets: [Bracket]) -> Year? {
  require row < dates.size
  claim is_earliest(result, row, dates, brackets)

  (top, _) = doubt.reach(row, brackets)
  var greatest = dates[row].first
  for above in 0..top {
    // The year so far is one that a date gave.
    invariant greatest == dates[row].first or any at in 0..above { dates[at].first == greatest }

    if dates[above].first is some(year) { greatest = max(year, greatest else year) }
  }

  greatest
}

fn latest(row: Size, dates: [Date], brackets: [Bracket]) -> Year? {
  require row < dates.size
  claim is_latest(result, row, dates, brackets)

  (_, bottom) = doubt.reach(row, brackets)
  var least = dates[row].last
  for below in bottom + 1..dates.size {
    // The year so far is one that a date gave.
    invariant least == dates[row].last or any at in bottom + 1..below { dates[at].last == least }

    if dates[below].last is some(year) { least = min(year, least else year) }
  }

  least
}
