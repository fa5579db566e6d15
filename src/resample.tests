import random

test "a redrawn section has as many stones, and no new styles" (some_counts: List<u8>, seed: u8) {
  counts: Counts = some_counts.map(count => Int(count)) + [1, 0]
  var rng = random.new(seed)
  drawn = redraw(counts, edit rng)
  expect drawn.sum() == counts.sum()
  for style, count in counts { expect count > 0 or drawn[style] == 0 }
}

test "each outcome comes up as often as drawing stones one by one would give" {
  var rng = random.new(1), seen = Map<List<Count>, Int>()
  for _ in 0..27_000 { seen.increment(redraw([1, 1, 1], edit rng)) }

  // Three draws from three stones can go 27 ways.
  expect seen.size == 10
  for outcome, times in seen {
    ways = if outcome.has(3) { 1 } else if outcome.has(2) { 3 } else { 6 }
    expect (times - 1000 * ways).abs() < 4 * (1000 * ways).isqrt()
  }
}

test "large counts have the right mean and spread" {
  stones = each(100, 1_000_000)
  var rng = random.new(1), sum = 0.0, squares = 0.0
  for _ in 0..1000 {
    hits = redraw([stones / 5, stones / 5 * 4], edit rng)[0]
    deviations = F64(hits - stones / 5) / (0.16 * F64(stones)).sqrt()
    sum += deviations
    squares += deviations * deviations
  }

  expect (sum / 1000.0).abs() < 0.1 and 0.85 < squares / 1000.0 < 1.15
}

test "the largest section can be redrawn" {
  var rng = random.new(1)
  expect (redraw([500_000_000, 499_999_999, 1], edit rng)[0] - 500_000_000).abs() < 100_000
}
