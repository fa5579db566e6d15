import random
import ./survey { Count, Counts }

type Few = Int where 0 <= it <= 5
type NearYear = Int where 1700 <= it <= 1703
type SmallCemetery = List<(Few, Few, Few, NearYear?)> where 1 <= it.size <= 6

// Sections in their true order, with five styles that peak one after another.
fn clear_cemetery(size: Size) -> Shares {
  Shares.of(List<Counts>.filled_by(size, section => {
    era = 4.0 * F64(section) / F64(size - 1)
    List<Count>.filled_by(5, style => {
      (10_000.0 * (-(era - F64(style)).powi(2)).exp()).to_int(0, 10_000)
        else panic("exp is at most 1")
    })
  }))
}

// Tries every order that begins with `placed` and keeps the dates.
fn least_dips(shares: Shares, years: [Year?], placed: List<Size>) -> Int {
  if placed.size == years.size { return shares.dips(placed) }

  var least = Int.max_value()
  for next in 0..years.size {
    if placed.has(next) { continue }
    if years[next] is some(year) and placed.any(above => (years[above] else 0) > year) { continue }
    least = min(least, least_dips(shares, years, placed + [next]))
  }

  least
}

test "a small cemetery gets as good an order as trying them all" (
  sections: SmallCemetery,
  seed: u8,
) {
  shares = Shares.of(sections.map(((a, b, c, _)) => [a, b, c + 1]))
  years: List<Year?> = sections.map(section => section.3)
  var rng = random.new(seed)
  expect shares.dips(best_order(shares, years, 100, edit rng)) == least_dips(shares, years, [])
}

test "a large cemetery's order is recovered, and two dates turn it the right way up" {
  var years = List<Year?>.filled(60, none), rng = random.new(each(1..4))
  is_backward = each(false, true)
  years[20] = 1750
  years[25] = if is_backward { 1740 } else { 1760 }
  truth = List<Size>.filled_by(60, row => if is_backward { 59 - row } else { row })
  expect best_order(clear_cemetery(60), years, 4, edit rng) == truth
}

test "dates win over styles that contradict them" {
  var rng = random.new(1)
  expect best_order(clear_cemetery(4), [1720, 1700, 1730, 1710], 4, edit rng) == [1, 3, 0, 2]
}

test "sections that can't be told apart come out in every order" {
  shares = Shares.of([[4, 0, 0], [0, 4, 0], [0, 0, 4]])
  var seen = Set<List<Size>>(), rng = random.new(1)
  for _ in 0..100 {
    seen.add(best_order(shares, [none, none, none], 4, edit rng))
  }

  expect seen.size == 6
}

test "the best order is found where no rough order leads to it" {
  shares = Shares.of([[1, 1, 1], [4, 0, 4], [3, 4, 5], [3, 3, 1], [0, 0, 1]])
  years: List<Year?> = [1700, 1700, none, 1702, 1701]
  var rng = random.new(0)
  expect shares.dips(best_order(shares, years, 100, edit rng)) == least_dips(shares, years, [])
}
