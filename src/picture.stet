// Draws a chart as an SVG file. Lengths are in pixels.
import markup
import ./captions
import ./chart { Chart, Column, Row }
import ./dates { undated }
import ./doubt { Bracket }
import ./spindles { Share }
import ./svg { number, point, text_width }

const stylesheet: Html = embed "style.html"
const estimates_heading = "Estimate"
const brackets_heading = "Unsettled"

// These have to agree with the stylesheet.
const ink_count = 7
const title_size = 26.0
const body_size = 13.0
const heading_size = 12.0

const margin = 32.0
const gutter = 18.0
const line_height = 18.0
const row_height = 32.0
const bar_height = 18.0
const full_bar = 170.0   // the width of 100%, in every column
const label_room = 32.0  // a narrower bar has its percentage beside it
const narrowest_column = 96.0
const lane_width = 36.0
const narrowest_page = 640.0

// Where each part of the table goes across the page, and where its rows begin and end.
type Layout {
  names: F64,
  years: F64,
  estimates: F64?,  // none if the chart has no such column
  slots: List<Slot>,
  stones_end: F64,
  lanes: List<Size>,  // for each bracket, counting outward from the table
  top: F64,
  bottom: F64,
  width: F64,
}

// The place for one style's column.
type Slot { center: F64, heading: List<Text> }

pub fn draw(chart: Chart, title: Str) -> Text {
  layout = lay_out(chart, title)
  var parts: List<Html> = [
    svg.text("title", margin, margin + 22.0, title),
    svg.text("subtitle", margin, margin + 46.0, captions.subtitle(chart)),
    draw_headings(layout),
  ]
  if chart.direction is :oldest_first { parts.push(draw_time_arrow(layout)) }
  for at, row in chart.rows { parts.push(draw_row(row, at, layout)) }
  parts.push(draw_estimates(chart, layout))
  for at, column in chart.columns { parts.push(draw_column(column, at, chart.rows, layout)) }
  parts.push(draw_brackets(chart, layout))

  var y = layout.bottom + line_height
  for note in captions.notes(chart) {
    for line in svg.wrap(note, body_size, layout.width - 2.0 * margin) {
      y += line_height
      parts.push(svg.text("note", margin, y, line))
    }

    y += 5.0
  }

  (width, height) = (number(layout.width.ceil()), number((y + margin - 8.0).ceil()))
  page: Html = """
    <svg xmlns='http://www.w3.org/2000/svg' width='{width}' height='{height}' viewBox='0 0 {width} {height}'>
    <title>{title}</title>
    {stylesheet}<rect class='paper' width='100%' height='100%'/>
    {parts}</svg>

    """
  page.xml()
}

// True if a file looks like one or more of `draw`'s, with nothing before, between or after them.
pub fn is_drawing(file: [u8]) -> Bool {
  file.starts_with("<svg ") and file.utf8_lossy().split_text("<svg ")[1..].all(part => {
    (body, after) = part.cut_text("</svg>")
    body.contains("<rect class='paper' ") and after is some(rest) and rest.trim().is_empty()
  })
}

fn lay_out(chart: Chart, title: Str) -> Layout {
  names = margin + if chart.direction is :oldest_first { 52.0 } else { 10.0 }
  years = names + widest(chart.rows.map(row => row.section.name) + ["Section"], body_size) + gutter
  years_width = widest(chart.rows.map(row => row.section.date.text()) + ["9999"], body_size)

  var x = years + years_width + gutter, estimates: F64? = none
  if captions.has_estimates(chart) {
    estimates = x
    cells = List.filled_by(chart.rows.size, row => captions.estimate(chart, row))
    x += widest(cells + [estimates_heading], body_size) + gutter
  }

  var slots = List<Slot>(), heading_lines = 1
  for column in chart.columns {
    peak = column.bars.max() else panic("a chart has at least one row")
    room = max(bar_width(peak), narrowest_column)
    heading = svg.wrap(column.name, heading_size, room)
    width = max(room, widest(heading, heading_size)) + gutter
    heading_lines = max(heading_lines, heading.size)
    slots.push(Slot { center: x + width / 2.0, heading })
    x += width
  }

  stones_end = x + gutter + widest(chart.rows.map(stone_count) + ["Stones"], body_size)
  top = margin + 76.0 + F64(heading_lines) * line_height
  lanes = assign_lanes(chart.brackets)
  brackets_width = if lanes.max() is some(outermost) {
    max(F64(outermost + 1) * lane_width, text_width(brackets_heading, heading_size) + 8.0)
  } else {
    0.0
  }

  content_end = max(stones_end + gutter + brackets_width, margin + text_width(title, title_size))
  width = max(content_end + margin, narrowest_page)
  Layout {
    names,
    years,
    estimates,
    slots,
    stones_end,
    lanes,
    top,
    bottom: top + F64(chart.rows.size) * row_height,
    width,
  }
}

// Gives each bracket the innermost lane that's free for its rows. They come from the top down.
fn assign_lanes(brackets: [Bracket]) -> List<Size> {
  var lanes = List<Size>(), taken_through = List<Size>()
  for bracket in brackets {
    lane = taken_through.find_where(row => row < bracket.first) else taken_through.size
    taken_through.grow_to(lane + 1, 0)
    taken_through[lane] = bracket.last
    lanes.push(lane)
  }

  lanes
}

fn widest(lines: [Text], font_size: F64) -> F64 {
  var width = 0.0
  for line in lines { width = max(width, text_width(line, font_size)) }
  width
}

fn Layout.middle(self, row: Size) -> F64 { @top + (F64(row) + 0.5) * row_height }

fn Layout.baseline(self, row: Size) -> F64 { @middle(row) + 4.0 }

fn Layout.heading_baseline(self) -> F64 { @top - 10.0 }

// The stripes and rules run from `left` to `right`.
fn Layout.left(self) -> F64 { @names - 10.0 }

fn Layout.right(self) -> F64 { @stones_end + gutter }

fn bar_width(share: Share) -> F64 { full_bar * F64(share) / F64(spindles.whole) }

fn stone_count(row: Row) -> Text { row.section.counts.sum().with_commas() }

fn draw_headings(layout: Layout) -> Html {
  y = layout.heading_baseline()
  rules =
    [layout.top, layout.bottom].map(at => "M{point(layout.left(), at)} H{number(layout.right())}")
  Html.join([
    svg.text("heading", layout.names, y, "Section"),
    svg.text("heading", layout.years, y, "Year"),
    svg.text("heading right", layout.stones_end, y, "Stones"),
    svg.path("rule", rules.join(" ")),
  ])
}

fn draw_time_arrow(layout: Layout) -> Html {
  x = margin + 16.0
  tip = layout.bottom - 22.0
  Html.join([
    svg.text("end", x, layout.baseline(0), "older"),
    svg.path("arrow", "M{point(x, layout.top + 27.0)} V{number(tip - 3.0)} m-4,-6 l4,6 l4,-6"),
    svg.text("end", x, layout.bottom - 12.0, "newer"),
  ])
}

fn draw_row(row: Row, at: Size, layout: Layout) -> Html {
  var parts = List<Html>()
  if at % 2 == 1 {
    y = layout.middle(at) - row_height / 2.0
    parts.push(
      svg.rect("stripe", layout.left(), y, layout.right() - layout.left(), row_height - 0.5)
    )
  }

  baseline = layout.baseline(at)
  parts.push(svg.text("section", layout.names, baseline, row.section.name))
  if row.section.date != undated {
    parts.push(svg.text("year", layout.years, baseline, row.section.date.text()))
  }

  parts.push(svg.text("stones right", layout.stones_end, baseline, stone_count(row)))
  if captions.has_few_stones(row) {
    parts.push(svg.text("few", layout.stones_end + 2.0, baseline, captions.few_stones_mark))
  }

  Html.join(parts)
}

fn draw_estimates(chart: Chart, layout: Layout) -> Html {
  x = layout.estimates else return ""
  var parts: List<Html> = [svg.text("heading", x, layout.heading_baseline(), estimates_heading)]
  for row in 0..chart.rows.size {
    cell = captions.estimate(chart, row)
    if not cell.is_empty() {
      parts.push(svg.text("inferred", x, layout.baseline(row), cell))
    }
  }

  Html.join(parts)
}

fn draw_column(column: Column, place: Size, rows: [Row], layout: Layout) -> Html {
  Slot { center, heading } = layout.slots[place]
  var parts = List<Html>()
  for at, line in heading {
    y = layout.heading_baseline() - F64(heading.size - 1 - at) * (heading_size + 3.0)
    parts.push(svg.text("style", center, y, line))
  }

  parts.push(svg.path("spine", "M{point(center, layout.top)} V{number(layout.bottom)}"))
  parts.push(svg.path("spindle", spindle_steps(column.outline, center, layout)))
  for at, row in rows {
    if row.section.counts[column.style] == 0 { continue }

    // Even one stone among thousands has to show.
    width = max(bar_width(column.bars[at]), 1.0)
    y = layout.middle(at) - bar_height / 2.0
    parts.push(svg.rect("bar", center - width / 2.0, y, width, bar_height))

    label = "{row.percents[column.style]}%"
    parts.push(
      if width >= label_room {
        svg.text("percent inside", center, layout.baseline(at), label)
      } else {
        svg.text("percent", center + width / 2.0 + 5.0, layout.baseline(at), label)
      }
    )
  }

  "<g class='ink{place % ink_count}'>\n{parts}</g>\n"
}

// Goes down the right of the outline and up its left, with a curve from each row to the next.
fn spindle_steps(outline: [Share], center: F64, layout: Layout) -> Text {
  var steps = "", last: (F64, F64)? = none
  for side in [1.0, -1.0] {
    for count in 0..outline.size {
      row = if side > 0.0 { count } else { outline.size - 1 - count }
      x = center + side * bar_width(outline[row]) / 2.0
      (enter, leave) =
        (layout.middle(row) - side * bar_height / 2.0, layout.middle(row) + side * bar_height / 2.0)
      if last is some((last_x, last_y)) {
        bend = (last_y + enter) / 2.0
        steps.add(" C{point(last_x, bend)} {point(x, bend)} {point(x, enter)}")
      } else {
        steps.add("M{point(x, enter)}")
      }

      steps.add(" V{number(leave)}")
      last = (x, leave)
    }
  }

  steps + " Z"
}

fn draw_brackets(chart: Chart, layout: Layout) -> Html {
  if chart.brackets.is_empty() { return "" }

  var parts: List<Html> = [
    svg.text("heading", layout.right() + 8.0, layout.heading_baseline(), brackets_heading),
  ]
  for at, bracket in chart.brackets {
    x = layout.right() + (F64(layout.lanes[at]) + 0.65) * lane_width
    top = layout.middle(bracket.first) - bar_height / 2.0
    bottom = layout.middle(bracket.last) + bar_height / 2.0

    // The line leaves a gap for the label.
    middle = (top + bottom) / 2.0
    upper_half = "M{point(x - 10.0, top)} H{number(x)} V{number(middle - 9.0)}"
    lower_half = "M{point(x - 10.0, bottom)} H{number(x)} V{number(middle + 9.0)}"
    parts.push(svg.path("bracket", "{upper_half} {lower_half}"))
    parts.push(
      svg.text("swaps", x, middle + 4.0, captions.share_of_resamples(bracket.swaps, chart))
    )
  }

  Html.join(parts)
}
