// Asks what the counts might have been if other stones had happened to survive (the bootstrap).
import random { Rng }
import ./survey { Count, Counts }

// An outcome this much less likely than the commonest is too rare for a 53-bit draw to pick.
const negligible = 1e-18

// Draws as many stones as the section has, each from its own stones with replacement.
pub fn redraw(counts: Counts, edit rng: Rng) -> Counts {
  claim result.size == counts.size and result.sum() == counts.sum()
  claim every style, count in counts { count > 0 or result[style] == 0 }

  var drawn = List<Count>(), to_draw = counts.sum(), pool = counts.sum()
  for style, count in counts {
    invariant drawn.sum() + to_draw == counts.sum() and 0 <= to_draw
    invariant pool == counts[style..].sum() and (pool > 0 or to_draw == 0)

    hits = binomial(to_draw, count, pool, edit rng)
    drawn.push(hits)
    to_draw -= hits
    pool -= count
  }

  drawn
}

// Returns how many of `draws` hit, if each has `chances` in `pool`. Only the plausible outcomes are
// weighed, outward from the commonest, so a mistyped huge count can't keep the program for hours.
fn binomial(draws: Count, chances: Count, pool: Count, edit rng: Rng) -> Count {
  require chances <= pool
  claim result <= draws
  claim if 0 < chances == pool { result == draws }
  claim if chances == 0 { result == 0 }

  if chances == 0 { return 0 }
  if chances == pool { return draws }

  odds = F64(chances) / F64(pool - chances)
  commonest = (draws + 1) * chances / pool
  var weights: List<F64> = [1.0], weight = 1.0, fewest = commonest
  while fewest > 0 and weight > negligible {
    weight *= F64(fewest) / F64(draws - fewest + 1) / odds
    weights.push(weight)
    fewest -= 1
  }

  weights.reverse()
  weight = 1.0
  while fewest + weights.size <= draws and weight > negligible {
    hits = fewest + weights.size
    weight *= F64(draws - hits + 1) / F64(hits) * odds
    weights.push(weight)
  }

  fewest + (rng.weighted(weights) else panic("the weights are from 0 to 1, and one is 1"))
}
