// The sentences on the chart.
import ./chart { Chart, Row, Settings }
import ./dates { undated }

const few_stones = 20
pub const few_stones_mark = "*"

pub fn subtitle(chart: Chart) -> Text {
  sections = chart.rows.size.with_noun("section", "sections")
  stones = chart.rows.sum(row => row.section.counts.sum()).with_noun("stone", "stones")
  dated = chart.rows.count(row => row.section.date != undated)
  "{sections} · {stones} · {dated.with_noun("known date", "known dates")}"
}

pub fn notes(chart: Chart) -> List<Text> {
  var notes: List<Text> = [
    direction_note(chart),
    "Each bar is a style's share of a section's stones. Where a bar falls short of its pale spindle, the style dips instead of simply rising and fading.",
    bracket_note(chart),
  ]
  if has_estimates(chart) {
    notes.push(
      "An estimate, in italics, is not a known date. It follows from the section's own date, if it has one, and those of the sections above and below it that share no bracket with it."
    )
  }

  if chart.rows.any(has_few_stones) {
    notes.push(
      "{few_stones_mark} Fewer than {few_stones} stones. Resampling so few can understate the doubt about a section's place."
    )
  }

  notes
}

// A row's estimate is blank unless it says more than the section's own date.
pub fn estimate(chart: Chart, row: Size) -> Text {
  years = chart.estimates[row]
  if years == chart.rows[row].section.date { "" } else { years.text() }
}

pub fn has_estimates(chart: Chart) -> Bool {
  chart.estimates != chart.rows.map(row => row.section.date)
}

// A resample only has the styles that were found, so a section of one stone never changes at all.
pub fn has_few_stones(row: Row) -> Bool { row.section.counts.sum() < few_stones }

// This rounds up, so that a bracket never seems to be within the tolerance.
pub fn share_of_resamples(times: Size, chart: Chart) -> Text {
  "{(100 * times).ceil_div(chart.settings.resamples)}%"
}

fn direction_note(chart: Chart) -> Text {
  claim if chart.direction is :unknown {
    result
      == if has_different_dates(chart.rows) {
        "Direction unknown: the known dates all overlap, so the order can be read from either end."
      } else {
        "Direction unknown: without two different known dates, the order can be read from either end."
      }
  }

  claim result.starts_with("The known dates put the older sections at the top, but only weakly")
    == (chart.direction is :oldest_first
      and chart.backward_trials * 100 > chart.settings.tolerance * chart.settings.resamples)

  match chart.direction {
    :unknown if has_different_dates(chart.rows) =>
      "Direction unknown: the known dates all overlap, so the order can be read from either end."
    :unknown =>
      "Direction unknown: without two different known dates, the order can be read from either end."
    :oldest_first if chart.is_often_backward() => {
      share = share_of_resamples(chart.backward_trials, chart)
      "The known dates put the older sections at the top, but only weakly: {share} of the resamples came out the other way up."
    }
    :oldest_first => "The known dates put the older sections at the top. Rows show order, and not equal steps of time."
  }
}

fn has_different_dates(rows: [Row]) -> Bool {
  claim result == any one in rows {
    any other in rows {
      one.section.date != undated
        and other.section.date != undated
        and one.section.date != other.section.date
    }
  }

  known = rows.map(row => row.section.date).filter(date => date != undated)
  known.any(date => date != known[0])
}

fn bracket_note(chart: Chart) -> Text {
  claim result.starts_with("No two sections traded places") == chart.brackets.is_empty()

  Settings { seed, resamples, tolerance } = chart.settings
  share = if tolerance == 0 { "any" } else { "over {tolerance}%" }
  how_often = "in {share} of {resamples.with_noun("resample", "resamples")} (seed {seed})"
  if chart.brackets.is_empty() { return "No two sections traded places {how_often}." }
  "Sections that traded places {how_often} share a bracket. Its figure is how often its two ends did."
}
