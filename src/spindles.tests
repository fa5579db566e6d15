type Few = Int where 0 <= it <= 5

fn shares_of(tallies: [(Few, Few, Few)]) -> Shares {
  Shares.of(tallies.map(((a, b, c)) => [a, b, c + 1]))
}

// Once the bars have narrowed, they never widen again.
fn rises_then_fades(bars: [Share]) -> Bool {
  var has_narrowed = false
  for row in 1..bars.size {
    if bars[row] > bars[row - 1] and has_narrowed { return false }
    if bars[row] < bars[row - 1] { has_narrowed = true }
  }

  true
}

expect outline([1, 5, 2, 0, 4, 3]) == [1, 5, 4, 4, 4, 3]

test "dips are the shares that are missing between wider bars" {
  shares = Shares.of([[8, 2], [5, 5], [10, 90]])
  expect shares.dips([0, 1, 2]) == 0
  expect shares.dips([1, 0, 2]) == 300_000
  expect shares.dips([0, 2, 1]) == 400_000
}

test "an order has no dips exactly when every style rises and then fades" (
  first: (Few, Few, Few),
  rest: List<(Few, Few, Few)>,
) {
  shares = shares_of([first] + rest)
  order = List<Size>.filled_by(rest.size + 1, section => section)
  expect (shares.dips(order) == 0)
    == [0, 1, 2].all(style => rises_then_fades(shares.bars(style, order)))
}

test "insertion costs match trying each row" (first: (Few, Few, Few), rest: List<(Few, Few, Few)>) {
  shares = shares_of([first] + rest)
  others = List<Size>.filled_by(rest.size, row => rest.size - row)
  costs = shares.insertion_costs(0, others)
  for row in 0..=others.size {
    var order = copy others
    order.insert(row, 0)
    expect costs[row] - costs[0] == shares.dips(order) - shares.dips([0] + others)
  }
}

test "block costs match trying each row, either way up" (
  first: (Few, Few, Few),
  rest: List<(Few, Few, Few)>,
  cut: u8,
) {
  shares = shares_of([first] + rest)
  order = List<Size>.filled_by(rest.size + 1, section => section)
  size = 1 + Int(cut) % order.size
  (upright, others) = (order[..size], order[size..])
  base = shares.block_costs(upright, others)[0] - shares.dips(order)
  for block in [copy upright, upright.reversed()] {
    for row, cost in shares.block_costs(block, others) {
      expect cost - base == shares.dips(others[..row] + block + others[row..])
    }
  }
}
