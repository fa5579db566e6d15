// Writes a chart's rows as the CSV table that --table gives.
import ./chart { Chart }
import ./dates { Year }
import ./doubt

const header = "place,section,stones,known,earliest,latest,unsettled,direction\n"

pub fn write(chart: Chart) -> Text {
  var text: Text = header
  for at, row in chart.rows {
    cells: List<Text> = [
      "{at + 1}",
      name_cell(row.section.name),
      "{row.section.counts.sum()}",
      row.section.date.text(),
      year_cell(chart.estimates[at].first),
      year_cell(chart.estimates[at].last),
      unsettled_cell(chart, at),
      direction_cell(chart),
    ]
    text.add(cells.join(",") + "\n")
  }

  text
}

// A name has no line breaks, since they were read as spaces.
fn name_cell(name: Str) -> Text {
  if name.has(',') or name.has('"') { "\"" + name.replace("\"", "\"\"") + "\"" } else { name }
}

fn year_cell(year: Year?) -> Text { year.map(number => "{number}") else "" }

fn unsettled_cell(chart: Chart, row: Size) -> Text {
  (top, bottom) = doubt.reach(row, chart.brackets)
  if top == bottom { "" } else { "{top + 1} to {bottom + 1}" }
}

fn direction_cell(chart: Chart) -> Str {
  claim (result == "unknown") == (chart.direction is :unknown)
  claim (result == "weak")
    == (chart.direction is :oldest_first
      and chart.backward_trials * 100 > chart.settings.tolerance * chart.settings.resamples)

  match chart.direction {
    :unknown => "unknown"
    :oldest_first => if chart.is_often_backward() { "weak" } else { "oldest first" }
  }
}
