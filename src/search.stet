// Searches for the order with the least dips, among those that keep the known dates.
//
// The search has two stages, and this file has them in turn.
// 1. `best_from_random_starts` settles many random orders by moving one section at a time
//    (`settle_sections`), and keeps the best. That finds the broad order, but can leave a whole run
//    of sections upside down or out of place.
// 2. `best_from_leads` settles a few promising orders by moving whole blocks as well
//    (`settle_blocks`). Those leads are the first stage's order, and some that `grow` builds
//    outward from the dated sections. doubt.stet runs this stage again, with the chart's order as
//    its lead.
//
// Every choice by chance comes from `rng`, so drawing from it in another order changes the charts.
import random { Rng }
import ./dates { Date, is_later, keeps_dates, sort_dated, undated }
import ./spindles { Shares, places_in }

// On made-up cemeteries, more passes than this found no better orders.
const rough_passes = 4

// An order that's grown and then settled takes about as long as two starts.
const starts_per_grown_order = 8

// The order holds each section number below `size` exactly once.
pub spec fn is_order(order: [Int], size: Int) -> Bool { is_permutation(order, range_list(0, size)) }

// Returns the best order that's found, with an effort that grows with `starts`. Of equally good
// orders, `rng` picks one, so that resampling exposes sections that the counts can't tell apart.
pub fn best_order(shares: Shares, dates: [Date], starts: Int, edit rng: Rng) -> List<Size> {
  claim is_order(result, dates.size)
  claim keeps_dates(result, dates)

  found = best_from_random_starts(shares, dates, starts, edit rng)
  var leads: List<List<Size>> = [found]
  for _ in 0..starts / starts_per_grown_order { leads.push(grow(shares, dates, edit rng)) }
  best_from_leads(found, leads, shares, dates, edit rng)
}

// The first stage moves single sections.

// Returns the best order that's reached from `starts` random ones, by moving one section at a time.
fn best_from_random_starts(
  shares: Shares,
  dates: [Date],
  starts: Int,
  edit rng: Rng,
) -> List<Size> {
  claim is_order(result, dates.size)
  claim keeps_dates(result, dates)

  var first = random_order(dates.size, edit rng)
  sort_dated(edit first, dates)

  // Each is listed once, so that one that's easier to reach is no likelier to be picked.
  var best: List<List<Size>> = [first], least = shares.dips(first)
  for start in 0..starts {
    // The proof finds these invariants by itself, but only by a long search.
    invariant every tied in best { is_order(tied, dates.size) and keeps_dates(tied, dates) }

    var order = random_order(dates.size, edit rng)

    // Each kind of start reaches orders that the others miss.
    match start % 4 {
      0 | 1 => rough_out(edit order, shares)
      2 => unfold(edit order, shares, unfolding_passes(shares, dates.size, start / 4))
      else => {}
    }

    // A start is as likely to run against the dates as with them, so try it both ways up.
    for _ in 0..2 {
      // The orders still hold every section, and the best ones keep the dates.
      invariant is_order(order, dates.size)
        and every tied in best { is_order(tied, dates.size) and keeps_dates(tied, dates) }

      // Reversing only rearranges the sections.
      proof permutation_transitive(order.reversed(), order, range_list(0, dates.size))
      order.reverse()
      settled = settle_sections(order, shares, dates, edit rng)
      proof permutation_transitive(settled, order, range_list(0, dates.size))

      dips = shares.dips(settled)
      if dips < least {
        (best, least) = ([settled], dips)
      } else if dips == least {
        best.push_unique(settled)
      }
    }
  }

  best[rng.below(best.size)]
}

// Repeatedly moves each section toward where its styles are centered. This finds the broad sweep of
// a large cemetery, which moving one section at a time can miss.
fn rough_out(edit order: List<Size>, shares: Shares) {
  claim is_permutation(order, old order)

  for _ in 0..rough_passes {
    centers = shares.style_centers(order)
    order.sort_by(section => shares.section_center(section, centers))
  }
}

// Roughing out can leave a long run of styles folded back on itself, and no move of one section
// mends that. This takes the same averages without sorting between passes (reciprocal averaging),
// so that the folds fade.
fn unfold(edit order: List<Size>, shares: Shares, passes: Int) {
  claim is_permutation(order, old order)

  var places = places_in(order)
  for _ in 0..passes {
    centers = shares.centers_among(places)
    places = List.filled_by(order.size, section => shares.section_center(section, centers))

    // Averaging draws the places together, so spread them out again.
    (some(low), some(high)) = (places.min(), places.max()) else panic("there's a section")
    if low == high { break }
    for edit place in places { place = (place - low) / (high - low) }
  }

  order.sort_by(section => places[section])
}

// The passes that a run of styles needs grow with the square of its length. But that many would
// blur each of several shorter, unconnected runs into a point, so the attempts take turns at a
// half, a quarter and an eighth as many.
fn unfolding_passes(shares: Shares, sections: Size, attempt: Size) -> Int {
  longest_run = min(shares.by_style.size, sections)
  (3 * longest_run * longest_run) >> (attempt % 4)
}

// Puts the dated sections in order, and then moves one section at a time until no move helps.
fn settle_sections(start: [Size], shares: Shares, dates: [Date], edit rng: Rng) -> List<Size> {
  claim is_permutation(result, start)
  claim keeps_dates(result, dates)

  var order = copy start, has_improved = true
  sort_dated(edit order, dates)

  // Taking turns from the top down would send more misplaced sections down than up.
  var turns = copy start
  rng.shuffle(edit turns)
  while has_improved {
    has_improved = false
    for section in turns {
      if move_section(edit order, section, shares, dates, edit rng) { has_improved = true }
    }
  }

  order
}

// Moves a section to the best row that its date allows. Returns true if that lessened the dips.
fn move_section(
  edit order: List<Size>,
  section: Size,
  shares: Shares,
  dates: [Date],
  edit rng: Rng,
) -> Bool {
  claim is_permutation(order, old order)
  claim if keeps_dates(old order, dates) { keeps_dates(order, dates) }

  from = order.find(section) else panic("every section is in the order")
  order.remove(from)
  costs = shares.insertion_costs(section, order)

  (first, last) = allowed_rows(dates[section], dates[section], from, order, dates)
  to = first + pick_cheapest(costs[first..=last], edit rng)
  order.insert(to, section)
  costs[to] < costs[from]
}

// The second stage moves whole blocks.

// Settles each of `leads`, and returns the best of them if it has less dips than `found`. A tie
// goes to `found`, so that the choice of leads doesn't favor one of several equally good orders.
pub fn best_from_leads(
  found: [Size],
  leads: [List<Size>],
  shares: Shares,
  dates: [Date],
  edit rng: Rng,
) -> List<Size> {
  proved require is_order(found, dates.size) and keeps_dates(found, dates)
  proved require every lead in leads { is_order(lead, dates.size) }
  claim is_order(result, dates.size)
  claim keeps_dates(result, dates)
  claim every lead in leads {
    if keeps_dates(lead, dates) and shares.dips(lead) returns limit { shares.dips(result) <= limit }
  }

  var better = List<List<Size>>(), least = shares.dips(found)
  for at, lead in leads {
    // Whichever order would be returned has the least dips so far, and no lead so far has less.
    invariant if better.is_empty() { shares.dips(found) == least }
    invariant every tied in better {
      is_order(tied, dates.size) and keeps_dates(tied, dates) and shares.dips(tied) == least
    }

    invariant every done in leads[..at] {
      if keeps_dates(done, dates) and shares.dips(done) returns limit { least <= limit }
    }

    settled = settle_blocks(lead, shares, dates, edit rng)
    proof permutation_transitive(settled, lead, range_list(0, dates.size))

    dips = shares.dips(settled)
    if dips < least {
      (better, least) = ([settled], dips)
    } else if dips == least and not better.is_empty() {
      better.push_unique(settled)
    }
  }

  if better.is_empty() { copy found } else { better[rng.below(better.size)] }
}

// Orders the dated sections, and then fits the others in one at a time. Where periods share no
// style, this keeps each one around its own dates, which a start that ignores the dates seldom
// does.
fn grow(shares: Shares, dates: [Date], edit rng: Rng) -> List<Size> {
  claim is_order(result, dates.size)

  turns = outward_from_dates(shares, dates, edit rng)
  dated = dates.count(date => date != undated)
  var order = settle_sections(turns[..dated], shares, dates, edit rng)
  for at in dated..turns.size {
    invariant is_permutation(order, turns[..at])

    order.push(turns[at])
    _ = move_section(edit order, turns[at], shares, dates, edit rng)
  }

  order
}

// Lists the dated sections first, and after them always the one that's most like any so far.
fn outward_from_dates(shares: Shares, dates: [Date], edit rng: Rng) -> List<Size> {
  claim is_order(result, dates.size)

  var turns = random_order(dates.size, edit rng)

  // Each section's distance from the nearest that has had its turn. A dated one's is -1 so that it
  // goes before even an undated twin at 0, since `grow` needs all of the dated ones first.
  var distances = dates.map(date => if date == undated { Int.max_value() } else { -1 })
  for at in 0..turns.size {
    nearest = turns[at..].find_min_by(section => distances[section]) else panic("one is left")
    turns.swap(at, at + nearest)
    for other in turns[at + 1..] {
      distances[other] = min(distances[other], shares.distance(turns[at], other))
    }
  }

  turns
}

// Moves whole blocks of sections, and then single ones, until neither helps. A run of sections
// that's upside down or out of place only gets worse if one of them leaves it, so
// `settle_sections` can't mend that.
fn settle_blocks(start: [Size], shares: Shares, dates: [Date], edit rng: Rng) -> List<Size> {
  claim is_permutation(result, start)
  claim keeps_dates(result, dates)
  claim if keeps_dates(start, dates) and shares.dips(start) returns limit {
    shares.dips(result) <= limit
  }

  var order = copy start
  sort_dated(edit order, dates)
  loop {
    var moved = copy order
    for row in 1..moved.size { move_block(edit moved, row, shares, dates, edit rng) }
    settled = settle_sections(moved, shares, dates, edit rng)

    // An equally good order is taken too, so that a block that fits in two ways is seen in both.
    (before, after) = (shares.dips(order), shares.dips(settled))
    if after <= before { order = settled }
    if after >= before { return order }
  }
}

// Moves the block around `row` to the best row that its dates allow, and turns it over if that's
// better. Its dated sections stay in order either way.
fn move_block(edit order: List<Size>, row: Size, shares: Shares, dates: [Date], edit rng: Rng) {
  claim is_permutation(order, old order)

  (from, end) = block_around(row, order, shares) else return
  block = copy order[from..end]
  var turned = block.reversed()
  sort_dated(edit turned, dates)
  order.remove_range(from, end)

  // The block's greatest first year says how far up it can go, and its least last year how far
  // down. Each is a date with one open end, since as one date they would often run backward.
  latest = Date { first: block.filter_map(section => dates[section].first).max() }
  earliest = Date { last: block.filter_map(section => dates[section].last).min() }
  (first, last) = allowed_rows(latest, earliest, from, order, dates)

  upright_costs = shares.block_costs(block, order)[first..=last]
  turned_costs = shares.block_costs(turned, order)[first..=last]
  choice = pick_cheapest(upright_costs + turned_costs, edit rng)
  to = first + choice % upright_costs.size
  order = order[..to] + (if choice < upright_costs.size { block } else { turned }) + order[to..]
}

// Returns the first row of a block, and the row after its last. It holds `row` and the one above,
// and reaches out to a greater step between neighbors on each side. A run that's out of place ends
// in greater steps than any inside it, so it's such a block. Where a block's greatest steps tie,
// only the first gives it, since moving it again for each would be slow.
fn block_around(row: Size, order: [Size], shares: Shares) -> (Size, Size)? {
  require 0 < row < order.size
  claim if result is some((from, end)) { from < end <= order.size }

  step = shares.distance(order[row - 1], order[row])
  var from = row - 1, end = row + 1
  while from > 0 {
    above = shares.distance(order[from - 1], order[from])
    if above == step { return none }
    if above > step { break }
    from -= 1
  }

  while end < order.size and shares.distance(order[end - 1], order[end]) <= step { end += 1 }
  (from, end)
}

// Both stages use the rest.

// Returns the first and last rows of `others` at which the sections that were taken out at `from`
// can go back in. They can't rise past a section that `latest` is later than, or sink past one
// that's later than `earliest`.
fn allowed_rows(
  latest: Date,
  earliest: Date,
  from: Size,
  others: [Size],
  dates: [Date],
) -> (Size, Size) {
  var first = from, last = from
  while first > 0 and not is_later(latest, dates[others[first - 1]]) { first -= 1 }
  while last < others.size and not is_later(dates[others[last]], earliest) { last += 1 }
  (first, last)
}

fn random_order(size: Size, edit rng: Rng) -> List<Size> {
  claim is_order(result, size)

  var order = List<Size>.filled_by(size, section => section)
  prove order == range_list(0, size)
  rng.shuffle(edit order)
  order
}

// Returns the position of the least cost, with the same chance for each of several that tie.
fn pick_cheapest(costs: [Int], edit rng: Rng) -> Size {
  require costs.size > 0
  claim result < costs.size and every cost in costs { costs[result] <= cost }

  var cheapest = 0, ties = 1
  for at in 1..costs.size {
    if costs[at] > costs[cheapest] { continue }
    ties = if costs[at] < costs[cheapest] { 1 } else { ties + 1 }
    if ties == 1 or rng.below(ties) == 0 { cheapest = at }
  }

  cheapest
}
