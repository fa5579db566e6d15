import csv
import ./cemeteries { Tallies, Tally, file_of }
import ./doubt { Percent }
import ./helpers { chart_of, table_of }
import ./picture
import ./svg_reader { beside, content, elements, is_level, section_labels, uprights }

// Returns the lines below the header.
fn lines_of(rows: Str, tolerance: Percent = 5) -> List<Text> {
  table_of("section,year,Skull,Cherub,Urn\n{rows}", tolerance)
}

test "undated sections get the years around them, and names are quoted" {
  rows = """
    Pine Walk,1838,0,100,300
    "Elm Row, north",,200,200,0
    Knoll,1722,320,80,0
    New Ground,,0,20,380
    "The ""Old"" Yard",,390,10,0
    East Wall,,50,270,80
    """
  expect lines_of(rows) == [
    `1,"The ""Old"" Yard",400,,,1722,,oldest first`,
    `2,Knoll,400,1722,1722,1722,,oldest first`,
    `3,"Elm Row, north",400,,1722,1838,,oldest first`,
    `4,East Wall,400,,1722,1838,,oldest first`,
    `5,Pine Walk,400,1838,1838,1838,,oldest first`,
    `6,New Ground,400,,1838,,,oldest first`,
  ]
}

test "a date in the same bracket gives no estimate" {
  rows = """
    Knoll,1722,380,20,0
    Well Path,,204,196,0
    Chapel Yard,1768,200,200,0
    Elm Row,,40,240,120
    Pine Walk,1838,0,40,360
    """
  expect lines_of(rows) == [
    "1,Knoll,400,1722,1722,1722,,oldest first",
    "2,Well Path,400,,1722,1838,2 to 3,oldest first",
    "3,Chapel Yard,400,1768,1768,1768,2 to 3,oldest first",
    "4,Elm Row,400,,1768,1838,,oldest first",
    "5,Pine Walk,400,1838,1838,1838,,oldest first",
  ]
}

test "dates that all overlap give no direction, and each section has only its own" {
  rows = """
    Knoll,1750-1790,380,20,0
    Elm Row,,160,200,40
    Chapel Yard,1790,20,180,200
    Brook Side,after 1790,0,20,380
    """
  expect lines_of(rows) == [
    "1,Brook Side,400,after 1790,1790,,,unknown",
    "2,Chapel Yard,400,1790,1790,1790,,unknown",
    "3,Elm Row,400,,,,,unknown",
    "4,Knoll,400,1750-1790,1750,1790,,unknown",
  ]
}

test "spans that overlap are ordered by their styles, and narrow each other" {
  rows = """
    Well Path,1700-1800,380,20,0
    Knoll,1790-1850,160,200,40
    Elm Row,1750-1830,20,180,200
    Brook Side,1801-1900,0,20,380
    """
  expect lines_of(rows) == [
    "1,Well Path,400,1700-1800,1700,1800,,oldest first",
    "2,Knoll,400,1790-1850,1790,1830,,oldest first",
    "3,Elm Row,400,1750-1830,1790,1830,,oldest first",
    "4,Brook Side,400,1801-1900,1801,1900,,oldest first",
  ]
}

test "the direction is weak on every line, unless the tolerance allows the doubt" {
  (tolerance, ending) = each((5, ",weak"), (50, ",oldest first"))
  rows = "A,,10,90,\nB,1750,48,52,\nC,1751,54,46,\nD,,90,10,"
  expect lines_of(rows, tolerance).count(line => line.ends_with(ending)) == 4
}

test "nothing but a comma or a quote gets a name quoted, and stones have no commas" {
  expect lines_of("\"=St Mary's; <é>|\r\n\tnorth\",,1000000000,,")
    == ["1,=St Mary's; <é>| north,1000000000,,,,,unknown"]
}

type Tenths = Int where 0 <= it <= 5

// Both are read back from their text.
test "the table says what the chart shows" (tallies: Tallies, tenths: Tenths, seed: u8) {
  // With so few urns, many sections are in doubt.
  file = file_of(tallies.map(tally => Tally { ..tally, urns: tally.urns % 20 }))
  found = chart_of(file, seed, tolerance: 10 * tenths)
  expect_agreement(found)
  if found.with_top(found.rows[tallies.size - 1].section) is some(turned) {
    expect_agreement(turned)
  }
}

fn expect_agreement(arranged: Chart) {
  drawing = picture.draw(arranged, "Title")
  labels = section_labels(drawing)
  notes = elements(drawing, "note").map(content).join(" ")
  direction = if elements(drawing, "arrow").is_empty() {
    "unknown"
  } else if notes.contains("only weakly") {
    "weak"
  } else {
    "oldest first"
  }

  bracketed = elements(drawing, "bracket").map(path => {
    [(_, top, _), (_, _, bottom)] = uprights(path) else panic("a bracket has two halves")
    List
      .filled_by(labels.size, at => at + 1)
      .filter(place => is_level(labels[place - 1], top, bottom))
  })

  lines = csv.rows(write(arranged), ',')[1..]
  expect lines.size == labels.size
  for at, label in labels {
    known = beside(drawing, label, "year").join("")
    shown = beside(drawing, label, "inferred").first() else known
    years = dates.Date.parse(shown) else panic("it's in one of the forms")
    places = bracketed.filter(each => each.has(at + 1)).flat_map(each => each).sorted()
    expected: List<Text> = [
      "{at + 1}",
      content(label),
      beside(drawing, label, "stones").join(""),
      known,
      year_cell(years.first),
      year_cell(years.last),
      if places.is_empty() { "" } else { "{places[0]} to {places[places.size - 1]}" },
      direction,
    ]
    expect lines[at] == expected
  }
}
