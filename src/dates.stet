// Dates, and what they say about an order.
//
// An order is a list of section numbers, from the chart's top row to its bottom row. `dates` has
// each section's date by its number.

pub type Year = Int where 1000 <= it <= 9999

// Some time from `first` to `last`, both included. An end that isn't known is none, so an undated
// section has neither.
pub data Date { first: Year? = none, last: Year? = none }
  where if first is some(from) and last is some(to) { from <= to }

pub const undated = Date {}

pub fn Date.in_year(year: Year) -> Date { Date { first: year, last: year } }

// Reads a year cell that has no extra spaces. Returns none if it's in none of the forms.
pub fn Date.parse(cell: Str) -> Date? {
  if cell.is_empty() { return undated }
  if cell.to_int() is some(number) { return Date.in_year(try Year.of(number)) }

  words = cell.lower_ascii().replace("–", "-")
  if words.strip_prefix("after ") is some(year) { return Date { first: try parse_end(year) } }
  if words.strip_prefix("before ") is some(year) { return Date { last: try parse_end(year) } }

  (start, end) = words.cut('-')
  (first, last) = (try parse_end(start), try parse_end(try end))
  if first <= last { Date { first, last } } else { none }
}

fn parse_end(text: Str) -> Year? {
  digits = text.trim()
  if digits.size == 4 { Year.of(try digits.parse_digits(10)) } else { none }
}

pub fn Date.text(self) -> Text {
  match (@first, @last) {
    (none, none) => ""
    (some(first), none) => "after {first}"
    (none, some(last)) => "before {last}"
    (some(first), some(last)) => if first == last { "{first}" } else { "{first}-{last}" }
  }
}

// The claims go by this, and the code by `is_later`, so that one slip can't change both.
pub spec fn is_wholly_earlier(one: Date, other: Date) -> Bool {
  one.last is some(last) and other.first is some(first) and last < first
}

// No section comes before one whose date is wholly earlier.
pub spec fn keeps_dates(order: [Size], dates: [Date]) -> Bool {
  every below in 0..order.size {
    every above in 0..below {
      if dates.get(order[above]) is some(upper) and dates.get(order[below]) is some(lower) {
        not is_wholly_earlier(lower, upper)
      }
    }
  }
}

// Where two dates overlap, even by one year, neither is later.
pub fn is_later(date: Date, other: Date) -> Bool {
  date.first is some(first) and other.last is some(last) and first > last
}

// Deals the dated sections back into their rows by date. The undated ones stay where they are.
pub fn sort_dated(edit order: List<Size>, dates: [Date]) {
  require every section in order { section < dates.size }
  claim is_permutation(order, old order)
  claim keeps_dates(order, dates)
  claim if keeps_dates(old order, dates) { order == old order }

  for row in 0..order.size {
    if dates[order[row]].first is none { continue }
    for other in row + 1..order.size {
      invariant is_permutation(order, old order)

      // The rows above are final, and this row is later than none that has been seen so far.
      invariant every above in 0..row {
        every below in above + 1..order.size {
          not is_later(dates[order[above]], dates[order[below]])
        }
      }

      invariant every below in row + 1..other {
        not is_later(dates[order[row]], dates[order[below]])
      }

      if is_later(dates[order[row]], dates[order[other]]) { order.swap(row, other) }
    }
  }
}

// Styles rise and fade just the same when an order is read backward. Only two dates that don't
// overlap can tell which end is older.
pub fn is_direction_known(dates: [Date]) -> Bool {
  claim result == any one in dates {
    any other in dates { is_wholly_earlier(one, other) }
  }

  dates.any(one => dates.any(other => is_later(one, other)))
}
