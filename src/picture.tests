// These tests go by what the finished SVG shows.
import ./cemeteries { Dating, Few, Tallies, Tally, file_of }
import ./helpers { chart_of }
import ./svg_reader {
  attribute, beside, content, elements, figure, is_level, length, nearest, section_labels, uprights,
}

fn drawing_of(file: Str) -> Text { draw(chart_of(file), "Title") }

test "what's printed keeps the rules" (tallies: Tallies) {
  drawing = drawing_of(file_of(tallies))
  labels = section_labels(drawing)
  expect labels.map(content).sorted().join("") == "01234567"[..tallies.size]

  var above = List<Dating>(), is_anchored = false
  for label in labels {
    tally = tallies[content(label).to_int() else panic("sections are named by number")]
    percents = beside(drawing, label, "percent")
    expect percents.sum(text => text.trim_suffix("%").to_int() else panic("it's a number")) == 100
    expect beside(drawing, label, "stones").join("").replace(",", "")
      == "{tally.skulls + tally.cherubs + tally.urns + 1}"
    expect beside(drawing, label, "year").join("") == tally.date.cell
    expect above.all(date => date.first <= tally.date.last)
    if above.any(date => date.last < tally.date.first) { is_anchored = true }
    above.push(tally.date)
  }

  expect ["old", "new", "class='arrow'"].all(
    word => drawing.replace("bold", "").contains(word) == is_anchored
  )
  expect drawing.contains("Direction unknown") == not is_anchored
}

// Lengths are written to two decimal places.
fn is_near(one: F64, other: F64) -> Bool { (one - other).abs() < 0.02 }

// This goes by where things are on the page, and takes its numbers from the file alone.
fn expect_own_styles(drawing: Str, tallies: [Tally]) {
  labels = section_labels(drawing)
  rows = labels.map(label => {
    tally = tallies[content(label).to_int() else panic("sections are named by number")]
    [tally.skulls, tally.cherubs, Int(tally.urns) + 1]
  })

  headings = elements(drawing, "style")
  expect headings.map(content).sorted() == ["Cherub", "Skull", "Urn"]
  for heading in headings {
    style = ["Skull", "Cherub", "Urn"].find(content(heading)) else panic("it's one of the three")
    center = length(heading, "x")
    shares = rows.map(counts => F64(counts[style]) / F64(counts.sum()))
    for row, label in labels {
      bars = elements(drawing, "bar").filter(bar => {
        is_level(label, length(bar, "y"), length(bar, "y") + length(bar, "height"))
          and is_near(length(bar, "x") + length(bar, "width") / 2.0, center)
      })

      percents = elements(drawing, "percent").filter(percent => {
        length(percent, "y") == length(label, "y") and nearest(headings, percent) == heading
      })

      expect bars.size == percents.size and bars.size == min(rows[row][style], 1)
      for bar in bars {
        expect is_near(length(bar, "width"), max(170.0 * shares[row], 1.0))
      }

      for percent in percents { expect (figure(percent) - 100.0 * shares[row]).abs() < 1.0 }

      // The spindle reaches as far as the widest bars on both sides of this row do.
      reach = 85.0 * min(shares[..=row].max() else 0.0, shares[row..].max() else 0.0)
      edges = elements(drawing, "spindle").map(spindle => {
        uprights(spindle)
          .filter(((_, top, bottom)) => is_level(label, top, bottom))
          .map(edge => edge.0)
          .sorted()
      })

      expect edges.count(
        xs => xs.size == 2 and is_near(xs[0], center - reach) and is_near(xs[1], center + reach)
      ) == 1
    }
  }
}

test "each bar, percentage and spindle stands under its own style" (tallies: Tallies) {
  expect_own_styles(drawing_of(file_of(tallies)), tallies)
}

test "no bar runs into another, and every note is on the page in full" (tallies: Tallies) {
  arranged = chart_of(file_of(tallies))
  drawing = draw(arranged, "Title")
  bars = elements(drawing, "bar").sorted_by(bar => (length(bar, "y"), length(bar, "x")))
  for at in 1..bars.size {
    (left, right) = (bars[at - 1], bars[at])
    expect length(left, "y") + length(left, "height") < length(right, "y")
      or length(left, "x") + length(left, "width") < length(right, "x")
  }

  lines = elements(drawing, "note")
  expect lines.map(content).join(" ").replace("&#39;", "'") == captions.notes(arranged).join(" ")
  var y =
    elements(drawing, "section").map(label => length(label, "y")).max() else panic("there's a row")
  for line in lines {
    expect y + body_size < length(line, "y") < length(drawing, "height")
    y = length(line, "y")
  }
}

test "bars are centered under their own style, at one scale" {
  drawing = drawing_of("section,year,Urn,Skull\nA,1800,9,1\nB,1700,1,3")
  headings = elements(drawing, "style")
  expect headings.map(content) == ["Skull", "Urn"]

  bars = elements(drawing, "bar")
  expect bars.map(bar => length(bar, "width")) == [127.5, 17.0, 42.5, 153.0]
  for at, bar in bars {
    expect (length(bar, "x") + length(bar, "width") / 2.0 - length(headings[at / 2], "x")).abs()
      < 0.02
  }

  expect elements(drawing, "percent").map(content) == ["75%", "10%", "25%", "90%"]
  expect elements(drawing, "end").sorted_by(end => length(end, "y")).map(content)
    == ["older", "newer"]
}

test "the Year column is as wide as its dates" {
  drawing = drawing_of("section,year,Urn\nA,{each("1700", "1700 – 1800", "BEFORE 1750")},1")
  ([year], [bar]) =
    (elements(drawing, "year"), elements(drawing, "bar")) else panic("there's one of each")
  expect right_end(year) + gutter < length(bar, "x")
}

test "an estimate stands in its own column, where it says more than the known date" (
  tallies: Tallies,
) {
  arranged = chart_of(file_of(tallies))
  drawing = draw(arranged, "Title")
  labels = section_labels(drawing)
  for row, label in labels {
    (known, years) = (beside(drawing, label, "year").join(""), arranged.estimates[row].text())
    expect beside(drawing, label, "inferred").join("|") == if years == known { "" } else { years }
  }

  cells = elements(drawing, "inferred")
  if cells.is_empty() {
    expect not drawing.lower_ascii().contains("estimate")
    return
  }

  expect elements(drawing, "note").any(line => content(line).starts_with("An estimate, in italics"))
  [heading] = elements(drawing, "heading").filter(each => content(each) == "Estimate")
    else panic("the column has one heading")
  for cell in cells {
    expect length(cell, "x") == length(heading, "x")
    expect elements(drawing, "year").all(year => right_end(year) < length(cell, "x"))
    expect elements(drawing, "bar").all(bar => right_end(cell) < length(bar, "x"))
  }
}

fn right_end(label: Str) -> F64 { length(label, "x") + text_width(content(label), body_size) }

test "estimates take the forms of dates, in italics where a known date is bold" {
  drawing = drawing_of(
    "section,year,Urn,Skull\nA,,0,900\nB,1722,200,700\nC,,500,400\nD,1838,700,200\nE,,900,0"
  )
  expect elements(drawing, "inferred").map(content) == ["before 1722", "1722-1838", "after 1838"]
  expect drawing.contains(".year \{ font-weight: bold;")
    and drawing.contains(".inferred \{ font-style: italic;")
}

test "a rare style shows, and an absent one doesn't" {
  drawing = drawing_of("section,year,Urn,Skull,Cherub\nA,,9999,1,0")
  expect elements(drawing, "bar").map(bar => length(bar, "width")) == [169.98, 1.0]
  expect elements(drawing, "percent").map(content) == ["100%", "0%"]
}

test "names can't break the file" {
  drawing = drawing_of("section,year,<script>\nA & \u{1}B,,1")
  expect elements(drawing, "style").map(content) == ["&lt;script&gt;"]
  expect elements(drawing, "section").map(content) == ["A &amp; \u{fffd}B"]
}

test "a bracket spans just the sections in doubt" {
  drawing = drawing_of("section,year,Urn,Skull\nA,1700,0,90\nB,,50,50\nC,,50,50\nD,1800,90,0")
  rows = elements(drawing, "section").map(label => length(label, "y"))
  [bracket] = elements(drawing, "bracket") else panic("there should be one bracket")
  steps = attribute(bracket, "d") else panic("a path has steps")
  ends = steps.words().filter_map(step => step.cut(',').1?.to_float())
  expect rows[0] < ends[0] < rows[1] and rows[2] < ends[1] < rows[3]
  expect elements(drawing, "swaps").size == 1
  expect drawing.contains("Sections that traded places in over 5% of 20 resamples (seed 1)")
}

test "each bracket spans its own rows, beside its own figure" (tallies: Tallies, tolerance: Few) {
  // With so few urns, many sections are in doubt.
  file = file_of(tallies.map(tally => Tally { ..tally, urns: tally.urns % 5 }))
  arranged = chart_of(file, tolerance: 5 * tolerance)
  expect brackets_in(draw(arranged, "Title")) == arranged.brackets
}

// The chart has to be from 20 resamples.
fn brackets_in(drawing: Str) -> List<Bracket> {
  labels = section_labels(drawing)

  var seen = List<Bracket>(), lines = List<(F64, F64, F64)>()
  for path in elements(drawing, "bracket") {
    [(x, top, _), (_, _, bottom)] = uprights(path) else panic("a bracket has two halves")
    [label] = elements(drawing, "swaps")
        .filter(swaps => length(swaps, "x") == x and is_level(swaps, top, bottom))
      else panic("a bracket has one figure")
    (some(first), some(last)) = (
      labels.find_where(row => is_level(row, top, bottom)),
      labels.find_last_where(row => is_level(row, top, bottom)),
    ) else panic("a bracket spans rows")
    seen.push(Bracket {
      first,
      last,
      swaps: (figure(label) / 5.0).to_int(0, 20) else panic("it's up to 100%"),
    })

    // No bracket is drawn over another, or off the page.
    expect lines.all(line => line.0 != x or line.2 < top or bottom < line.1)
    expect x + lane_width / 2.0 < length(drawing, "width")
    lines.push((x, top, bottom))
  }

  expect elements(drawing, "swaps").size == seen.size
  seen
}

// Returns what each row says, from the top down, with its percentages in order of size.
fn rows_in(drawing: Str) -> List<Text> {
  section_labels(drawing).map(label => {
    ["section", "year", "inferred", "percent", "stones", "few"]
      .map(class => beside(drawing, label, class).sorted().join(" "))
      .join("|")
  })
}

test "a chart that's turned over says the same, from the other end" (
  drawn: Tallies,
  tolerance: Few,
  seed: u8,
) {
  // These dates all include 1750, so there's no direction. With so few urns, there's much doubt.
  tallies = drawn.map(tally => Tally {
    ..tally,
    date: if tally.date.first <= 1750 <= tally.date.last { tally.date } else { :unknown },
    urns: tally.urns % 20,
  })

  found = chart_of(file_of(tallies), seed, tolerance: 5 * tolerance)
  bottom = tallies.size - 1
  turned = found.with_top(found.rows[bottom].section) else panic("it has no direction")
  (upright, drawing) = (draw(found, "Title"), draw(turned, "Title"))

  expect rows_in(drawing) == rows_in(upright).reversed()
  expect brackets_in(drawing).reversed() == brackets_in(upright).map(bracket => Bracket {
    ..bracket,
    first: bottom - bracket.last,
    last: bottom - bracket.first,
  })

  expect_own_styles(drawing, tallies)
  for class in ["title", "subtitle", "note", "heading", "arrow"] {
    expect elements(drawing, class) == elements(upright, class)
  }

  // Each style is centered no higher than the one to its left, and one with no stones is last.
  centers = turned.columns.map(column => {
    moment = List.filled_by(tallies.size, row => row * column.bars[row]).sum()
    if column.bars.sum() == 0 { 99.0 } else { F64(moment) / F64(column.bars.sum()) }
  })

  expect every at in 0..2 { centers[at] <= centers[at + 1] }
}

test "a settled order has no brackets, and says so" {
  drawing = drawing_of("section,year,Urn,Skull\nA,1700,0,90\nB,,50,50\nD,1800,90,0")
  expect elements(drawing, "bracket").is_empty() and not drawing.contains(brackets_heading)
  expect drawing.contains("No two sections traded places in over 5% of 20 resamples (seed 1).")
}

test "brackets that share a row get different lanes" {
  brackets = [(0, 2), (1, 3), (2, 4), (3, 5), (6, 7)].map(((first, last)) => Bracket {
    first,
    last,
    swaps: 1,
  })

  expect assign_lanes(brackets) == [0, 1, 2, 0, 0]
}

test "a section with few stones is marked" {
  drawing = drawing_of("section,year,Urn,Skull\nA,1700,0,19\nB,1800,20,0")
  expect elements(drawing, "section").map(label => beside(drawing, label, "few").size) == [1, 0]
  expect drawing.contains("* Fewer than 20 stones")
  expect not drawing_of("section,year,Urn\nA,,20").contains("Fewer than")
}

test "the chart warns when its dates barely fix the direction" {
  start = "section,year,Urn,Skull\nA,,10,90\nB,1750,50,50\nD,,90,10\n"
  expect drawing_of(start + "C,1751,50,50").contains("only weakly")
  expect not drawing_of(start + "C,1751,80,20").contains("only weakly")
}
