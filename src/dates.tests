// Sections that each have one year or none.
pub fn in_years(years: [Year?]) -> List<Date> {
  years.map(year => Date { first: year, last: year })
}

// Years so close together that dates often meet and overlap.
pub type NearYear = Int where 1700 <= it <= 1703

pub fn between(one: NearYear?, other: NearYear?) -> Date {
  if one is some(first) and other is some(last) and first > last {
    return Date { first: last, last: first }
  }

  Date { first: one.map(year => Year(year)), last: other.map(year => Year(year)) }
}

test "dated sections trade rows, and undated ones stay put" {
  var order: List<Size> = [0, 1, 2, 3, 4]
  sort_dated(edit order, in_years([1800, none, 1700, none, 1750]))
  expect order == [2, 1, 4, 3, 0]
}

test "an order that keeps the dates is left alone, even where years tie" {
  var order: List<Size> = [2, 0, 3, 1]
  sort_dated(edit order, in_years([1700, 9999, 1700, none]))
  expect order == [2, 0, 3, 1]
}

test "a span that overlaps two dates doesn't keep them from trading rows" {
  var order: List<Size> = [0, 1, 2]
  sort_dated(edit order, [
    Date { first: 1801 },
    Date { first: 1750, last: 1850 },
    Date { last: 1800 },
  ])
  expect order == [2, 1, 0]
}

expect not is_direction_known(in_years([none, none]))
expect not is_direction_known(in_years([1790, none]))
expect not is_direction_known(in_years([1790, none, 1790]))
expect is_direction_known(in_years([1790, none, 1791]))
expect not is_direction_known([Date { first: 1750, last: 1790 }, Date { first: 1790 }])
expect not is_direction_known([Date { first: 1000 }, Date { first: 9999 }])
expect not is_direction_known([Date { last: 1000 }, Date { last: 9999 }])
expect is_direction_known([Date { first: 1791 }, Date { last: 1790 }])

expect [Date { first: 1790, last: 1815 }, Date { first: 1830 }, Date { last: 1900 }].map(
  date => date.text()
) == ["1790-1815", "after 1830", "before 1900"]

expect in_years([1800, none]).map(date => date.text()) == ["1800", ""]

test "each end of a span or a bound is from 1000 to 9999" {
  for number in 0..=10_010 {
    (after, before) = (Date.parse("after {number}"), Date.parse("before {number}"))
    (from, to) = (Date.parse("{number}-9999"), Date.parse("1000-{number}"))
    if "{number}".size == 4 {
      year = Year(number)
      expect after == Date { first: year } and before == Date { last: year }
      expect from == Date { first: year, last: 9999 } and to == Date { first: 1000, last: year }
    } else {
      expect [after, before, from, to].all(date => date is none)
    }
  }
}
