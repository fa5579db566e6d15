// Cemeteries whose right order is known, and which are hard for the search.
import random { Rng }
import ./cemeteries { periods_of }
import ./chart { Settings }
import ./dates { Date, Year }
import ./helpers { table_of }
import ./spindles { Shares }
import ./survey

// Each of these files has its sections in their true order, with 1,000 stones each.
const fading_plain: Str = embed "fixtures/fading-plain.csv"
const long_run_over_plain: Str = embed "fixtures/long-run-over-plain.csv"
const three_periods: Str = embed "fixtures/three-periods.csv"
const five_periods: Str = embed "fixtures/five-periods.csv"
const reversible_period: Str = embed "fixtures/reversible-period.csv"

// Expects the whole table, which it works out from the file alone. The sections are in the file's
// order, and only those in the places `unsettled` are bracketed. An undated one lies between the
// nearest years that aren't in its bracket.
fn expect_true_order(file: Str, unsettled: (Size, Size)? = none) {
  rows = file.lines()[1..].map(line => line.split(',').list())
  years = rows.map(cells => cells[1])
  var expected = List<Text>()
  for at, cells in rows {
    (place, name, year) = (at + 1, cells[0], cells[1])
    (top, bottom) = if unsettled is some((first, last)) and first <= place <= last {
      (first, last)
    } else {
      (place, place)
    }

    earliest = (years[..top - 1] + [year]).last_where(each => not each.is_empty()) else ""
    latest = ([year] + years[bottom..]).first_where(each => not each.is_empty()) else ""
    bracket = if top == bottom { "" } else { "{top} to {bottom}" }
    expected.push("{place},{name},1000,{year},{earliest},{latest},{bracket},oldest first")
  }

  expect table_of(file) == expected
}

test "plain stones that slowly fade put no section in doubt" { expect_true_order(fading_plain) }

test "plain stones don't turn over the start of a long run of carved styles" {
  set_time_limit(120s)
  expect_true_order(long_run_over_plain)
}

test "three periods that share no style get no bracket" { expect_true_order(three_periods) }

test "five periods that are dated in the middle are each the right way up" {
  expect_true_order(five_periods)
}

// The second period's two dated sections have nearly the same counts.
test "a period that could go either way up is bracketed, and the others aren't" {
  expect_true_order(reversible_period, unsettled: (6, 11))
}

// The rest of the cemeteries are drawn. Their sections are listed in their true order, in which no
// style dips, and have so many stones that no redraw changes that.
data Plot { year: Year?, counts: survey.Counts }

const stones = 100_000

// How the plain stones' share goes, at the first section, one between and the last.
table Trend | percents: [Int; 3] {
  fading    | [90, 60, 30]
  rising    | [10, 50, 90]
  peaking   | [30, 90, 40]
}

// Gives every section plain stones, which take the place of some of its others.
fn with_plain(plots: [Plot], trend: Trend, between: Size) -> List<Plot> {
  [first, middle, last] = trend.percents
  List.filled_by(plots.size, row => {
    (end, rows) = if row < between { (first, between) } else { (last, plots.size - 1 - between) }
    plain = stones * (middle * rows + (end - middle) * (row - between).abs()) / (100 * rows)
    carved = plots[row].counts.map(count => survey.Count(count * (stones - plain) / stones))
    Plot { year: plots[row].year, counts: carved + [plain] }
  })
}

// Each style gives way to the next over two sections. Two of all the sections are dated.
fn run_of_styles(size: Size, edit rng: Rng) -> List<Plot> {
  sections = List<survey.Counts>.filled_by(size, row => {
    var counts = List<survey.Count>.filled((size + 3) / 2, 0)
    counts[row / 2] = if row % 2 == 0 { stones * 3 / 4 } else { stones / 4 }
    counts[row / 2 + 1] = stones - counts[row / 2]
    counts
  })

  with_years(sections, two_rows(size, edit rng))
}

// Each period has from three to six sections, of which two are dated.
fn dated_periods(periods: Size, edit rng: Rng) -> List<Plot> {
  var sizes = List<Size>(), dated = List<Size>()
  for _ in 0..periods {
    size = 3 + rng.below(4)
    dated.append(two_rows(size, edit rng).map(row => sizes.sum() + row))
    sizes.push(size)
  }

  with_years(periods_of(sizes, stones), dated)
}

// Gives each of the `dated` rows a year that agrees with the order.
fn with_years(sections: [survey.Counts], dated: [Size]) -> List<Plot> {
  List.filled_by(sections.size, row => Plot {
    year: if dated.has(row) { Year(1700 + row) } else { none },
    counts: sections[row],
  })
}

fn two_rows(size: Size, edit rng: Rng) -> List<Size> {
  first = rng.below(size)
  [first, (first + 1 + rng.below(size - 1)) % size]
}

// Each section is named by its true row. They're shuffled, so that the search can't begin from it.
fn shuffled_chart(plots: [Plot], resamples: chart.Resamples, edit rng: Rng) -> chart.Chart {
  var sections = List.filled_by(plots.size, row => survey.Section {
    name: "{row}",
    date: Date { first: plots[row].year, last: plots[row].year },
    counts: plots[row].counts,
  })

  rng.shuffle(edit sections)
  styles = List.filled_by(plots[0].counts.size, style => "Style {style}")
  settings = Settings { seed: rng.below(1000), resamples, tolerance: 0 }
  chart.arrange(survey.Survey { styles, sections }, settings)
}

fn expect_sure(plots: [Plot], edit rng: Rng) {
  shares = Shares.of(plots.map(plot => plot.counts))
  expect shares.dips(List.filled_by(plots.size, row => row)) == 0

  arranged = shuffled_chart(plots, 8, edit rng)
  expect arranged.rows.map(row => row.section.name) == List.filled_by(plots.size, row => "{row}")
  expect arranged.brackets == [] and arranged.backward_trials == 0
}

type RunSize = Int where 12 <= it <= 32
type Periods = Int where 4 <= it <= 7

test "a run of styles over plain stones gets its true order and no bracket" (
  size: RunSize,
  trend: Trend,
  seed: u16,
) {
  set_time_limit(120s)
  var rng = random.new(seed)
  expect_sure(with_plain(run_of_styles(size, edit rng), trend, size / 2), edit rng)
}

test "periods with two dates each get their true order and no bracket" (
  periods: Periods,
  plain: Trend?,
  seed: u16,
) {
  set_time_limit(120s)
  var rng = random.new(seed)
  plots = dated_periods(periods, edit rng)

  // If the plain stones peaked inside a period, they could make its own styles dip.
  third = plots.find_where(plot => plot.counts[4] > 0) else panic("there's a third period")
  expect_sure(if plain is some(trend) { with_plain(plots, trend, third) } else { plots }, edit rng)
}

// Half of the resamples turn it over, so all 30 agree with the chart once in a billion times.
test "a period with only one date is bracketed, and the others aren't" (
  periods: Periods,
  seed: u16,
) {
  set_time_limit(120s)
  var rng = random.new(seed), plots = dated_periods(periods, edit rng)
  style = rng.below(2 * periods)
  rows = List<Size>.filled_by(plots.size, row => row).filter(row => plots[row].counts[style] > 0)
  plots[rows.filter(row => plots[row].year is not none)[rng.below(2)]].year = none

  brackets = shuffled_chart(plots, 30, edit rng).brackets
  expect brackets.map(bracket => (bracket.first, bracket.last)) == [(rows[0], rows[rows.size - 1])]
}
