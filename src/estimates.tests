import ./dates { NearYear, between, is_later }

fn estimates_of(cells: [Str], spans: [(Size, Size)] = []) -> List<Text> {
  own = cells.map(cell => Date.parse(cell) else panic("it's a date"))
  brackets = spans.map(((first, last)) => Bracket { first, last, swaps: 1 })
  List.filled_by(own.size, row => estimate(row, own, brackets).text())
}

test "an undated section lies between the known years, and nothing is interpolated" {
  expect estimates_of(["", "1722", "", "", "1838", ""])
    == ["before 1722", "1722", "1722-1838", "1722-1838", "1838", "after 1838"]
}

test "a span is narrowed by the tightest dates, which needn't be the nearest" {
  expect estimates_of(["1790-1850", "1700-1900", "1750-1880", "1760-1830"])
    == ["1790-1830", "1790-1830", "1790-1830", "1790-1830"]
}

test "a bound only tells of the sections on one side of it" {
  expect estimates_of(["before 1750", "", "after 1830"]) == ["before 1750", "", "after 1830"]
  expect estimates_of(["after 1790", "", "before 1790"]) == ["1790", "1790", "1790"]
}

test "a date in a section's bracket is passed over, but not one in a bracket that overlaps it" {
  expect estimates_of(["1700", "1750", "", "", "1800"], [(1, 2), (2, 3)])
    == ["1700", "1750", "1700-1800", "1750-1800", "1800"]
}

test "only known dates count, and not a neighbor's estimate" {
  expect estimates_of(["1700", "", "", "1800"], [(0, 2)])
    == ["1700", "before 1800", "before 1800", "1800"]
}

type Place = Int where 0 <= it <= 7
type Ends = List<(NearYear?, NearYear?)> where it.size <= 8

// This tries each year in turn, and doesn't use the brackets' reach.
test "an estimate has just the years that the settled rows leave, and at least one" (
  ends: Ends,
  spans: List<(Place, Place)>,
) {
  var own = List<Date>()
  for (one, other) in ends {
    date = between(one, other)
    if not own.any(above => is_later(above, date)) { own.push(date) }
  }

  brackets = spans
    .filter(((first, last)) => first < last < own.size)
    .map(((first, last)) => Bracket { first, last, swaps: 1 })
  for row in 0..own.size {
    found = estimate(row, own, brackets)
    var allowed = 0
    for year in 1699..=1704 {
      var is_allowed = true
      for at, date in own {
        if at != row
            and brackets.any(each => each.first <= min(at, row) and max(at, row) <= each.last) {
          continue
        }

        if at <= row and year < (date.first else 0) { is_allowed = false }
        if at >= row and year > (date.last else 10_000) { is_allowed = false }
      }

      expect is_allowed == ((found.first else 0) <= year <= (found.last else 10_000))
      if is_allowed { allowed += 1 }
    }

    expect allowed > 0
  }
}
