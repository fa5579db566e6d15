// The whole percentages that are printed on a row.
import ./survey { Counts }

type Points = Decimal(0)

// Rounding each share by itself could total 99 or 101. So each is rounded down, and the points left
// over go to the largest remainders.
pub fn percentages(counts: Counts) -> List<Int> {
  claim are_fair(result, counts)

  shares = Points.units(100).split_by_weights(counts.map(count => Int(count)))
    else panic("a section has at least one stone")
  shares.map(share => share.units)
}

// They total 100, and each is less than one point from its exact share.
pub spec fn are_fair(percents: [Int], counts: [Int]) -> Bool {
  stones = counts.sum()
  percents.size == counts.size and percents.sum() == 100 and every style in 0..counts.size {
    (percents[style] - 1) * stones < 100 * counts[style] < (percents[style] + 1) * stones
  }
}

expect percentages([7]) == [100]
expect percentages([1, 1, 1]) == [34, 33, 33]
expect percentages([1, 0, 2]) == [33, 0, 67]
expect percentages([1, 1, 1, 1, 1, 1]) == [17, 17, 17, 17, 16, 16]
expect percentages([1, 999_999_999]) == [0, 100]

test "the points left over go to the largest remainders, and then to the earlier style" (
  some_counts: List<u8>,
) {
  counts: Counts = some_counts.map(count => Int(count)) + [1]
  stones = counts.sum()
  var expected = counts.map(count => 100 * count / stones)
  claimants = List
    .filled_by(counts.size, style => style)
    .sorted_by(style => (-(100 * counts[style] % stones), style))
  for style in claimants[..100 - expected.sum()] { expected[style] += 1 }
  expect percentages(counts) == expected
}
