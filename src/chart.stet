// Works out all that the chart says. Where it goes on the page is left to picture.stet.
//
// Here `row` is always a Row, `at` is its position from the top, and `number` is its section's
// position in the survey.
import random
import ./dates { Date, is_direction_known, is_later, is_wholly_earlier }
import ./doubt { Bracket, Percent, Trial, are_turned_over, covers_every_change, is_earned }
import ./estimates { estimate, is_earliest, is_in_order, is_latest }
import ./percent { are_fair, percentages }
import ./search { is_order }
import ./spindles { Share, Shares, is_outline, is_share }
import ./survey { Section, Survey }

// The chart's search only runs once, so it can afford far more starts than a resample's. A quarter
// of them are for unfolding long runs, and this leaves about 100 for the other kinds. It
// isn't finely tuned, but another number can change the chart that a seed gives.
const starts = 140

// All of the resampled orders are held in memory.
pub type Resamples = Int where 1 <= it <= 1_000_000

pub data Settings { seed: Int, resamples: Resamples, tolerance: Percent }

// `percents` is in the survey's order of styles, as the section's counts are.
pub data Row { section: Section, percents: List<Int> }

// One style's spindle. `style` is its place in a row's counts, and the lists go down the rows.
pub data Column { style: Size, name: Text, bars: List<Share>, outline: List<Share> }

pub type Direction = oldest_first | unknown

pub type Chart {
  pub readonly rows: List<Row>,
  pub readonly columns: List<Column>,
  pub readonly direction: Direction,
  pub readonly brackets: List<Bracket>,
  pub readonly estimates: List<Date>,  // each row's earliest and latest years
  pub readonly backward_trials: Size,  // how many resamples came out upside down
  pub readonly settings: Settings,
  resampling: ProofOnly<Resampling>,  // where the brackets came from
}
  // No section is above one whose date is wholly earlier.
  claim every below, lower in @rows {
    every upper in @rows[..below] {
      not is_wholly_earlier(lower.section.date, upper.section.date)
    }
  }
  // No year has lost its century.
  claim every row in @rows {
    (if row.section.date.first is some(year) { year >= 1000 })
      and if row.section.date.last is some(year) { year >= 1000 }
  }
  claim every row in @rows { are_fair(row.percents, row.section.counts) }
  // An end is called older exactly when some row's date is wholly earlier than another's.
  claim (@direction is :oldest_first) == any one in @rows {
    any other in @rows { is_wholly_earlier(one.section.date, other.section.date) }
  }
  // Each style has one column, whose bars are that style's shares of the rows.
  claim is_order(@columns.map(column => column.style), @columns.size)
  claim every row in @rows { row.section.counts.size == @columns.size }
  claim every column in @columns { is_drawn_from(column, @rows) }
  // The doubt comes from resampling these rows, with the settings that the chart names.
  claim @resampling.settings == @settings
  claim is_resampling_of(@resampling, @rows, @brackets)
  claim @backward_trials == @resampling.trials.count(trial => trial.runs_backward())
  // A bracket never puts in doubt what the dates of its two ends have settled.
  claim every bracket in @brackets {
    bracket.first < bracket.last < @rows.size
      and not is_wholly_earlier(@rows[bracket.first].section.date, @rows[bracket.last].section.date)
  }
  // Estimates come from the known dates. Without a direction, a section has only its own.
  claim @estimates.size == @rows.size
  claim every at, years in @estimates {
    if @direction is :unknown {
      years == dates_of(@rows)[at]
    } else {
      is_earliest(years.first, at, dates_of(@rows), @brackets)
        and is_latest(years.last, at, dates_of(@rows), @brackets)
    }
  }
  // No estimate goes outside its section's own date.
  claim every at, row in @rows { is_within(@estimates[at], row.section.date) }

// The resamples of the sections as the search ordered them, and the brackets that those gave. It
// stays as it is when a chart is turned over.
type Resampling {
  sections: List<Section>,
  settings: Settings,
  trials: List<Trial>,
  brackets: List<Bracket>,
}
  claim @trials == doubt.run_trials(@sections, @settings.resamples, @settings.seed)
  claim @trials.size == @settings.resamples
  claim covers_every_change(@brackets, @trials, @sections.size, @settings.tolerance)
  claim every bracket in @brackets {
    is_earned(bracket, @trials, @sections.size, @settings.tolerance)
  }

fn Resampling.of(take sections: List<Section>, settings: Settings) -> Resampling {
  trials = doubt.run_trials(sections, settings.resamples, settings.seed)
  brackets = doubt.find_brackets(trials, sections.size, settings.tolerance)
  Resampling { sections, settings, trials, brackets }
}

// The rows and their brackets are the resampling's, from one end or from the other.
spec fn is_resampling_of(found: Resampling, rows: [Row], brackets: [Bracket]) -> Bool {
  (found.sections == rows.map(row => row.section) and brackets == found.brackets)
    or (found.sections == rows.reversed().map(row => row.section)
      and are_turned_over(brackets, found.brackets, rows.size))
}

spec fn is_within(inner: Date, outer: Date) -> Bool {
  (if outer.first is some(bound) { inner.first is some(year) and bound <= year })
    and if outer.last is some(bound) { inner.last is some(year) and year <= bound }
}

pub spec fn is_drawn_from(column: Column, rows: [Row]) -> Bool {
  column.bars.size == rows.size
    and is_outline(column.outline, column.bars)
    and every at, row in rows { is_share(column.bars[at], row.section.counts, column.style) }
}

pub fn arrange(survey: Survey, settings: Settings) -> Chart {
  // No section is lost, repeated or changed.
  claim is_permutation(result.rows.map(row => row.section), survey.sections)
  claim every column in result.columns { survey.styles.get(column.style) == column.name }
  claim result.settings == settings

  dates = survey.sections.map(section => section.date)
  shares = Shares.of(survey.sections.map(section => section.counts))
  direction: Direction = if is_direction_known(dates) { :oldest_first } else { :unknown }

  var rng = random.stream(settings.seed, 0)
  var order = search.best_order(shares, dates, starts, edit rng)

  // Either way up is as good, so go by the end sections' names, and a new seed won't flip the
  // chart.
  if direction is :unknown and order[0] > order[order.size - 1] { order.reverse() }

  rows = order.map(number => row_of(survey.sections[number]))
  proof permutation_map(order, range_list(0, dates.size), number => survey.sections[number])
  prove range_list(0, dates.size).map(number => survey.sections[number]) == survey.sections
  prove rows.map(row => row.section) == order.map(number => survey.sections[number])

  resampling = Resampling.of(rows.map(row => row.section), settings)
  Resampling { trials, brackets, .. } = resampling

  // A bracket's ends traded places in some trial, and every trial keeps the dates.
  prove every bracket in brackets {
    bracket.first < bracket.last < rows.size
      and not is_later(rows[bracket.last].section.date, rows[bracket.first].section.date)
  } by {
    prove any trial in trials { trial.places[bracket.first] > trial.places[bracket.last] }
  }

  backward_trials = trials.count(trial => trial.runs_backward())
  columns = columns_of(survey, shares, order, rows)
  estimates = estimates_of(dates_of(rows), direction, brackets)
  Chart {
    rows,
    columns,
    direction,
    brackets,
    estimates,
    backward_trials,
    settings,
    resampling: proof_only(resampling),
  }
}

// It's the same chart from the other end, so each section has the same neighbors, percentages and
// brackets. The columns' order is left open.
pub spec fn is_reverse(turned: Chart, chart: Chart) -> Bool {
  turned.rows == chart.rows.reversed()
    and turned.estimates == chart.estimates.reversed()
    and are_turned_over(turned.brackets, chart.brackets, chart.rows.size)
    and (every column in turned.columns {
      any before in chart.columns { column.style == before.style and column.name == before.name }
    })
    and turned.direction == chart.direction
    and turned.backward_trials == chart.backward_trials
    and turned.settings == chart.settings
}

// The section has no more rows above it than below it.
pub spec fn is_in_upper_half(section: Section, chart: Chart) -> Bool {
  any above, row in chart.rows {
    row.section == section and above <= chart.rows.size - 1 - above
  }
}

// Returns the chart the way up that leaves `top` no lower than the middle. That's none if it would
// have to be turned over and has a direction, since later dates would then be above earlier ones.
pub fn Chart.with_top(self, top: Section) -> Chart? {
  proved require any row in @rows { row.section == top }
  claim (result is none) == (not is_in_upper_half(top, self) and @direction is :oldest_first)
  claim if result is some(chart) {
    is_in_upper_half(top, chart)
      and if is_in_upper_half(top, self) { identical(chart, self) } else { is_reverse(chart, self) }
  }

  upper_half = @rows[..@rows.size.ceil_div(2)]
  if upper_half.any(row => row.section == top) { return self }
  if @direction is :unknown { @turned_over() } else { none }
}

// Nothing is resampled, since the same seed would redraw other stones for rows in another order.
fn Chart.turned_over(self) -> Chart {
  proved require @direction is :unknown
  claim is_reverse(result, self)

  rows = @rows.reversed()
  var columns = @columns.map(column => column.turned_over())
  prove every column in columns { is_drawn_from(column, rows) }

  // Each style still has one column.
  prove columns.map(column => column.style) == @columns.map(column => column.style)
  sort_columns(edit columns, rows)
  proof permutation_transitive(
    columns.map(column => column.style),
    @columns.map(column => column.style),
    range_list(0, columns.size),
  )

  Chart {
    ..self,
    rows,
    columns,
    brackets: doubt.turn_over(@brackets, rows.size),
    estimates: @estimates.reversed(),
  }
}

fn Column.turned_over(self) -> Column {
  bars = @bars.reversed()
  Column { style: @style, name: @name, outline: spindles.outline(bars), bars }
}

// With a direction, this means that the dates only fix it weakly.
pub fn Chart.is_often_backward(self) -> Bool {
  doubt.is_over(@settings.tolerance, @backward_trials, @settings.resamples)
}

fn row_of(section: Section) -> Row { Row { section, percents: percentages(section.counts) } }

fn dates_of(rows: [Row]) -> List<Date> { rows.map(row => row.section.date) }

fn estimates_of(own: [Date], direction: Direction, brackets: [Bracket]) -> List<Date> {
  proved require is_in_order(own)
  claim result.size == own.size
  claim every at, date in own { is_within(result[at], date) }

  match direction {
    :unknown => copy own
    :oldest_first => List.filled_by(own.size, at => estimate(at, own, brackets))
  }
}

fn columns_of(survey: Survey, shares: Shares, order: [Size], rows: [Row]) -> List<Column> {
  require shares.by_style.size == survey.styles.size
  claim is_order(result.map(column => column.style), survey.styles.size)
  claim every column in result {
    survey.styles.get(column.style) == column.name
      and shares.by_style.get(column.style) is some(own)
      and column.bars.size == order.size
      and (every at, number in order { own.get(number) == column.bars[at] })
      and is_outline(column.outline, column.bars)
  }

  var columns = List<Column>.filled_by(survey.styles.size, style => {
    bars = shares.bars(style, order)
    Column { style, name: survey.styles[style], outline: spindles.outline(bars), bars }
  })

  // Each style has one column before the sort, and so after it too.
  prove columns.map(column => column.style) == range_list(0, survey.styles.size)
  sort_columns(edit columns, rows)
  columns
}

// The styles go in the order that they flourish, so that the spindles step across the page.
fn sort_columns(edit columns: List<Column>, rows: [Row]) {
  claim is_permutation(columns, old columns)
  claim is_permutation(
    columns.map(column => column.style),
    (old columns).map(column => column.style),
  )

  places = List.filled_by(rows.size, at => F64(at))
  columns.sort_by(column => {
    // The bars can't tell this, since a share of under a millionth is 0 too.
    is_absent = rows.all(row => row.section.counts[column.style] == 0)
    (is_absent, spindles.center(column.bars, places), column.style)
  })
}
