// Measures how far an order is from one in which every style rises and then fades.
//
// A style's outline is the narrowest spindle that holds all of its bars. A bar that falls short of
// the outline has a wider bar somewhere on each side, and the shortfall is its dip. An order has no
// dips exactly when every style has a single peak, and the search looks for the least in total.
import ./survey { Counts }

// Shares are whole millionths of a section's stones, so that equally good orders tie exactly.
pub const whole = 1_000_000

pub type Share = Int where 0 <= it <= whole

// Each style's share of each section.
pub type Shares { pub readonly by_style: List<List<Share>> }

// It's the style's part of the section's stones, rounded down to a millionth.
pub spec fn is_share(share: Int, counts: [Int], style: Int) -> Bool {
  counts.get(style) is some(count)
    and share * counts.sum() <= count * 1_000_000 < (share + 1) * counts.sum()
}

pub fn Shares.of(sections: [Counts]) -> Shares {
  require sections.size > 0
  claim result.by_style.size == sections[0].size
  claim every style, shares in result.by_style {
    shares.size == sections.size
      and every section, share in shares { is_share(share, sections[section], style) }
  }

  stones = sections.map(counts => counts.sum())
  by_style = List.filled_by(sections[0].size, style => {
    List<Share>.filled_by(
      sections.size,
      section => sections[section][style] * whole / stones[section],
    )
  })

  Shares { by_style }
}

// Returns one style's bars, from the top row down.
pub fn Shares.bars(self, style: Size, order: [Size]) -> List<Share> {
  order.map(section => @by_style[style][section])
}

// The widths hold all of the bars and never dip, and none is wider than it has to be for that.
pub spec fn is_outline(widths: [Int], bars: [Int]) -> Bool {
  widths.size == bars.size and every row, width in widths {
    bars[row] <= width
      and (every above in 0..=row {
        every below in row..widths.size { min(widths[above], widths[below]) <= width }
      })
      and (any above in 0..=row { width <= bars[above] })
      and (any below in row..bars.size { width <= bars[below] })
  }
}

spec fn is_widest(width: Int, bars: [Int], from: Int, to: Int) -> Bool {
  0 <= from
    and to <= bars.size
    and (every row in from..to { bars[row] <= width })
    and any row in from..to { bars[row] == width }
}

// A width is the lesser of the widest bar down to its row, and the widest from there on.
spec fn is_width_at(row: Int, width: Int, bars: [Int]) -> Bool {
  0 <= row < bars.size
    and (every above in 0..=row {
      every below in row..bars.size { min(bars[above], bars[below]) <= width }
    })
    and (any above in 0..=row { width <= bars[above] })
    and (any below in row..bars.size { width <= bars[below] })
}

pub fn outline(bars: [Share]) -> List<Share> {
  claim is_outline(result, bars)

  var widths = List<Share>(), widest: Share = 0
  for row, bar in bars {
    // After this pass, each row's width is the widest bar from the top down to it.
    invariant widths.size == row
    invariant if row == 0 { widest == 0 } else { is_widest(widest, bars, 0, row) }
    invariant every done in 0..row { is_widest(widths[done], bars, 0, done + 1) }

    widest = max(widest, bar)
    widths.push(widest)
  }

  widest = 0
  for row, bar in reverse bars {
    invariant if row == bars.size { widest == 0 } else { is_widest(widest, bars, row, bars.size) }

    // The rows above still have the first pass's widths, and the rest are final.
    invariant every left in 0..row { is_widest(widths[left], bars, 0, left + 1) }
    invariant every done in row..bars.size { is_width_at(done, widths[done], bars) }

    widest = max(widest, bar)
    widths[row] = min(widths[row], widest)
  }

  widths
}

pub fn Shares.dips(self, order: [Size]) -> Int {
  var total = 0
  for style in 0..@by_style.size {
    bars = @bars(style, order)
    total += outline(bars).sum() - bars.sum()
  }

  total
}

// Returns how unlike two sections are. In an order without dips, no section is more like a farther
// one than like a nearer one on the same side.
pub fn Shares.distance(self, one: Size, other: Size) -> Int {
  @by_style.sum(shares => (shares[one] - shares[other]).abs())
}

// Returns a cost for each row at which `section` could be inserted in `others`. The costs differ
// from one another just as the resulting orders' dips do, and take one sweep each way to find.
//
// That works because an outline's area is the sum of the running maximum from the top and the one
// from the bottom, less an amount that's the same for every order.
//
// `block_costs` of one section would pick the same rows. This is kept for speed: it's the search's
// inner loop, and with `block_costs` in its place 100 sections took about 1.7 times as long.
pub fn Shares.insertion_costs(self, section: Size, others: [Size]) -> List<Int> {
  var costs = List.filled(others.size + 1, 0)
  for shares in @by_style {
    var down = Sweep { bar: shares[section] }, up = Sweep { bar: shares[section] }
    for passed in 0..others.size {
      from_bottom = others.size - 1 - passed
      costs[passed + 1] += down.pass(shares[others[passed]])
      costs[from_bottom] += up.pass(shares[others[from_bottom]])
    }
  }

  costs
}

// A bar on its way in from one end of its column.
type Sweep { bar: Share, widest: Share = 0, saved: Int = 0 }

// Moves the bar past another. Returns how much the sum of the running maximum from that end has
// changed since the start.
fn Sweep.pass(edit self, other: Share) -> Int {
  @saved += max(@bar - @widest, 0)
  @widest = max(@widest, other)
  @widest - @saved
}

// Returns a cost for each row at which the sections of `block` could be inserted together in
// `others`. These too differ just as the dips do, even from those of the block in another order.
pub fn Shares.block_costs(self, block: [Size], others: [Size]) -> List<Int> {
  down = @sweep_block(block, others)
  up = @sweep_block(block.reversed(), others.reversed())
  List.filled_by(others.size + 1, row => down[row] + up[others.size - row])
}

// Returns the sum of the running maximum from the top for each row that the block could begin at,
// less an amount that doesn't depend on that row or on the block's order.
fn Shares.sweep_block(self, block: [Size], others: [Size]) -> List<Int> {
  var costs = List.filled(others.size + 1, 0), peaks = List<Share>.filled(block.size, 0)
  for shares in @by_style {
    var peak: Share = 0
    for at, section in block {
      peak = max(peak, shares[section])
      peaks[at] = peak
    }

    // The block's first `covered` rows are as wide as a bar above them. The rest have their own
    // running maximum, which adds up to `uncovered`.
    var covered = 0, uncovered = peaks.sum(), widest: Share = 0, saved = 0
    costs[0] += uncovered
    for passed, other in others {
      widest = max(widest, shares[other])
      saved += max(peak - widest, 0)
      while covered < peaks.size and peaks[covered] <= widest {
        uncovered -= peaks[covered]
        covered += 1
      }

      costs[passed + 1] += covered * widest + uncovered - saved
    }
  }

  costs
}

// Returns the row that each style is centered on, as an average that's weighted by its bars. A
// style with no bars gets the place after the last row.
pub fn Shares.style_centers(self, order: [Size]) -> List<F64> { @centers_among(places_in(order)) }

// The same, for sections that may lie between rows. `places` has each one's by its number.
pub fn Shares.centers_among(self, places: [F64]) -> List<F64> {
  @by_style.map(shares => center(shares, places))
}

// The same, for one style, whose bars stand at those places.
pub fn center(bars: [Share], places: [F64]) -> F64 {
  var moment = 0.0, area = 0
  for at, bar in bars {
    moment += places[at] * F64(bar)
    area += bar
  }

  if area == 0 { F64(places.size) } else { moment / F64(area) }
}

// Returns each section's row, by its number.
pub fn places_in(order: [Size]) -> List<F64> {
  var places = List.filled(order.size, 0.0)
  for row, section in order { places[section] = F64(row) }
  places
}

// Returns the row that a section's styles are centered on, on average.
pub fn Shares.section_center(self, section: Size, style_centers: [F64]) -> F64 {
  var moment = 0.0
  for style, shares in @by_style { moment += F64(shares[section]) * style_centers[style] }
  moment / F64(whole)
}
