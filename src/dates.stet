// What the known dates say about an order.
//
// An order is a list of section numbers, from the chart's top row to its bottom row. `years` has
// each section's year by its number.
import ./survey { Year }

// No section comes before one with an earlier year.
pub spec fn keeps_dates(order: [Size], years: [Year?]) -> Bool {
  every below in 0..order.size {
    every above in 0..below {
      if years.get(order[above]) is some(some(first))
          and years.get(order[below]) is some(some(second)) {
        first <= second
      }
    }
  }
}

pub fn is_later(year: Year?, other: Year?) -> Bool {
  year is some(first) and other is some(second) and first > second
}

// Deals the dated sections back into their rows by year. The undated ones stay where they are.
pub fn sort_dated(edit order: List<Size>, years: [Year?]) {
  require every section in order { section < years.size }
  claim is_permutation(order, old order)
  claim keeps_dates(order, years)

  for row in 0..order.size {
    if years[order[row]] is none { continue }
    for other in row + 1..order.size {
      invariant is_permutation(order, old order)

      // The rows above are final, and this row has the earliest year that has been seen so far.
      invariant every above in 0..row {
        every below in above + 1..order.size {
          not is_later(years[order[above]], years[order[below]])
        }
      }

      invariant every below in row + 1..other {
        not is_later(years[order[row]], years[order[below]])
      }

      if is_later(years[order[row]], years[order[other]]) { order.swap(row, other) }
    }
  }
}

// Styles rise and fade just the same when an order is read backward. Only two different years can
// tell which end is older.
pub fn fix_direction(years: [Year?]) -> Bool {
  claim result == any one in years {
    any other in years { one is not none and other is not none and one != other }
  }

  years.any(one => years.any(other => is_later(one, other)))
}

test "dated sections trade rows, and undated ones stay put" {
  var order: List<Size> = [0, 1, 2, 3, 4]
  sort_dated(edit order, [1800, none, 1700, none, 1750])
  expect order == [2, 1, 4, 3, 0]
}

test "an order that keeps the dates is left alone, even where years tie" {
  var order: List<Size> = [2, 0, 3, 1]
  sort_dated(edit order, [1700, 9999, 1700, none])
  expect order == [2, 0, 3, 1]
}

expect not fix_direction([none, none])
expect not fix_direction([1790, none])
expect not fix_direction([1790, none, 1790])
expect fix_direction([1790, none, 1791])
