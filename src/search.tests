import random
import ./cemeteries { periods_of }
import ./dates { NearYear, between, in_years, undated }
import ./survey { Count, Counts }

type Few = Int where 0 <= it <= 5
type SmallCemetery = List<(Few, Few, Few, NearYear?)> where 1 <= it.size <= 6

// Sections in their true order, with five styles that peak one after another.
fn clear_cemetery(size: Size) -> Shares {
  Shares.of(List<Counts>.filled_by(size, section => {
    era = 4.0 * F64(section) / F64(size - 1)
    List<Count>.filled_by(5, style => {
      (10_000.0 * (-(era - F64(style)).powi(2)).exp()).to_int(0, 10_000)
        else panic("exp is at most 1")
    })
  }))
}

// Returns every order that begins with `placed` and keeps the dates.
fn all_orders(dates: [Date], placed: List<Size> = []) -> List<List<Size>> {
  if placed.size == dates.size { return [placed] }

  var orders = List<List<Size>>()
  for next in 0..dates.size {
    if placed.has(next) { continue }
    if dates[next].last is some(last) and placed.any(above => (dates[above].first else 0) > last) {
      continue
    }

    orders.append(all_orders(dates, placed + [next]))
  }

  orders
}

fn least_dips(shares: Shares, dates: [Date]) -> Int {
  all_orders(dates).map(order => shares.dips(order)).min() else panic("some order keeps the dates")
}

// Expects that `count` orders are equally good, and that a resample's search gives each its share.
fn expect_even_ties(shares: Shares, dates: [Date], count: Size) {
  least = least_dips(shares, dates)
  best = all_orders(dates).filter(order => shares.dips(order) == least)
  expect best.size == count

  var seen = Map<List<Size>, Int>(), rng = random.new(1)
  for _ in 0..1000 * count { seen.increment(best_order(shares, dates, 16, edit rng)) }

  // Chance alone moves each of these by about 30.
  for order in best { expect 900 < (seen.get(order) else 0) < 1100 }
}

test "a small cemetery gets as good an order as trying them all" (
  sections: SmallCemetery,
  seed: u8,
) {
  shares = Shares.of(sections.map(((a, b, c, _)) => [a, b, c + 1]))
  dates = sections.map(section => between(section.3, section.3))
  var rng = random.new(seed)
  expect shares.dips(best_order(shares, dates, 100, edit rng)) == least_dips(shares, dates)
}

type SpannedCemetery = List<(Few, Few, Few, NearYear?, NearYear?)> where 1 <= it.size <= 6

test "with spans and bounds too, the order is as good as trying them all" (
  sections: SpannedCemetery,
  seed: u8,
) {
  shares = Shares.of(sections.map(((a, b, c, _, _)) => [a, b, c + 1]))
  dates = sections.map(section => between(section.3, section.4))
  var rng = random.new(seed)
  expect shares.dips(best_order(shares, dates, 100, edit rng)) == least_dips(shares, dates)
}

test "where dates overlap by one year the styles decide, and a year later they don't" {
  (first, expected) = each((1800, [0, 1, 2, 3]), (1801, [0, 2, 1, 3]))
  dates = [
    Date { last: 1700 },
    Date { first, last: 1850 },
    Date { first: 1750, last: 1800 },
    Date { first: 1900 },
  ]
  var rng = random.new(1)
  expect best_order(clear_cemetery(4), dates, 4, edit rng) == expected
}

test "a large cemetery's order is recovered, and two dates turn it the right way up" {
  var dates = List.filled(60, undated), rng = random.new(each(1..4))
  is_backward = each(false, true)
  dates[20] = Date.in_year(1750)
  dates[25] = Date.in_year(if is_backward { 1740 } else { 1760 })
  truth = List<Size>.filled_by(60, row => if is_backward { 59 - row } else { row })
  expect best_order(clear_cemetery(60), dates, 4, edit rng) == truth
}

test "dates win over styles that contradict them" {
  var rng = random.new(1)
  expect best_order(clear_cemetery(4), in_years([1720, 1700, 1730, 1710]), 4, edit rng)
    == [1, 3, 0, 2]
}

test "sections that can't be told apart come out in every order" {
  shares = Shares.of([[4, 0, 0], [0, 4, 0], [0, 0, 4]])
  var seen = Set<List<Size>>(), rng = random.new(1)
  for _ in 0..100 {
    seen.add(best_order(shares, in_years([none, none, none]), 4, edit rng))
  }

  expect seen.size == 6
}

test "the best order is found where no rough order leads to it" {
  shares = Shares.of([[1, 1, 1], [4, 0, 4], [3, 4, 5], [3, 3, 1], [0, 0, 1]])
  dates = in_years([1700, 1700, none, 1702, 1701])
  var rng = random.new(0)
  expect shares.dips(best_order(shares, dates, 100, edit rng)) == least_dips(shares, dates)
}

test "sections that share no style with the dated ones go above them as often as below" {
  shares = Shares.of([[90, 10, 0, 0], [10, 90, 0, 0], [0, 0, 90, 10], [0, 0, 10, 90]])
  expect_even_ties(shares, in_years([1700, 1720, none, none]), 4)
}

test "an order that's hard to reach is picked as often as an equally good one" {
  shares = Shares.of([[1, 0, 1, 0], [1, 0, 2, 0], [1, 0, 0, 0], [1, 1, 0, 1], [1, 1, 0, 1]])
  expect_even_ties(shares, in_years([none, 1710, none, 1700, 1700]), 4)
}

// Where there are more ties than starts, only this keeps the choice even.
test "a split pair joins up above the dated sections as often as below" {
  shares = Shares.of([[90, 10, 0, 0], [10, 90, 0, 0], [0, 0, 90, 10], [0, 0, 10, 90]])
  var above = 0, rng = random.new(1)
  for _ in 0..1000 {
    if settle_sections([2, 0, 1, 3], shares, in_years([1700, 1720, none, none]), edit rng)[0] != 0 {
      above += 1
    }
  }

  expect 450 < above < 550
}

test "each of the cheapest rows is as likely to be picked" {
  var picks = [0; 6], rng = random.new(1)
  for _ in 0..3000 { picks[pick_cheapest([5, 5, 2, 2, 9, 2], edit rng)] += 1 }
  for row in [2, 3, 5] { expect 900 < picks[row] < 1100 }
}

// With 420 stones, periods of up to six sections change in exactly even steps.
fn period_shares(sizes: [Size]) -> Shares { Shares.of(periods_of(sizes, stones: 420)) }

test "a period that's upside down around its dates is turned over" {
  dates = in_years([none, none, 1700, 1701, none, none, 1750, 1751])
  var rng = random.new(each(1..5))
  expect settle_blocks([5, 4, 2, 3, 1, 0, 6, 7], period_shares([6, 2]), dates, edit rng)
    == [0, 1, 2, 3, 4, 5, 6, 7]
}

test "a block that fits in several places goes to each of them, either way up" {
  dates = in_years([1700, 1701, 1750, 1751, none, none])
  var seen = Set<List<Size>>(), rng = random.new(1)
  for _ in 0..100 {
    seen.add(settle_blocks([0, 1, 2, 3, 4, 5], period_shares([2, 2, 2]), dates, edit rng))
  }

  expect seen
    == Set.of(all_orders(dates).filter(order => period_shares([2, 2, 2]).dips(order) == 0))
  expect seen.size == 6
}

test "moving a block keeps the dates, and never adds to the dips" (
  sections: SpannedCemetery,
  seed: u8,
) {
  shares = Shares.of(sections.map(((a, b, c, _, _)) => [a, b, c + 1]))
  dates = sections.map(section => between(section.3, section.4))
  allowed = all_orders(dates)
  var rng = random.new(seed)
  start = allowed[rng.below(allowed.size)]
  for row in 1..start.size {
    var order = copy start
    move_block(edit order, row, shares, dates, edit rng)
    expect allowed.has(order) and shares.dips(order) <= shares.dips(start)
  }
}

test "a lead only replaces the order that was found if it's better" {
  (shares, dates) = (period_shares([3]), in_years([none, none, none]))
  var rng = random.new(each(1..9))
  expect best_from_leads([2, 1, 0], [[0, 1, 2]], shares, dates, edit rng) == [2, 1, 0]
  expect shares.dips(best_from_leads([1, 2, 0], [[0, 1, 2]], shares, dates, edit rng)) == 0
}

test "an order that's grown keeps each period around its own dates" {
  dates =
    List.filled_by(60, row => if row % 6 is 2 | 3 { Date.in_year(1700 + row) } else { undated })
  var rng = random.new(each(1..5))
  expect grow(period_shares(List.filled(10, 6)), dates, edit rng) == List.filled_by(60, row => row)
}

test "sections take their turns outward from the dated ones" {
  var rng = random.new(each(1..5))
  dates = in_years([none, none, none, 1700])
  expect outward_from_dates(period_shares([4]), dates, edit rng) == [3, 2, 1, 0]
}
