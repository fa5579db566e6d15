// These tests read the finished SVG back, as a person would read the chart.
import ./chart { Settings }
import ./survey

fn drawing_of(file: Str) -> Text {
  draw(
    chart.arrange(survey.parse(file), Settings { seed: 1, resamples: 20, tolerance: 5 }),
    "Title",
  )
}

// Returns the elements that have this class. Each is on a line of its own.
fn elements(drawing: Str, class: Str) -> List<Str> {
  drawing.lines()
    .filter(line => attribute(line, "class") is some(names) and names.words().has(class))
}

fn attribute(element: Str, name: Str) -> Str? {
  rest = try element.cut_text(" {name}='").1
  rest.cut('\'').0
}

fn length(element: Str, name: Str) -> F64 {
  attribute(element, name)?.to_float() else panic("the element has that length")
}

fn content(element: Str) -> Str {
  rest = element.cut('>').1 else panic("the element has content")
  rest.cut('<').0
}

// Returns the texts of this class that are level with `label`, from left to right.
fn beside(drawing: Str, label: Str, class: Str) -> List<Str> {
  level = elements(drawing, class).filter(element => length(element, "y") == length(label, "y"))
  level.sorted_by(element => length(element, "x")).map(content)
}

type Few = Int where 0 <= it <= 9

table Date | cell: Str {
  unknown  | ""
  early    | "1700"
  middle   | "1750"
  far      | "9999"
}

data Tally { date: Date, skulls: Few, cherubs: Few, urns: u16 }
type Tallies = List<Tally> where 1 <= it.size <= 8

test "what's printed keeps the rules" (tallies: Tallies) {
  var file = "section,year,Skull,Cherub,Urn\n"
  for at, tally in tallies {
    file.add("{at},{tally.date.cell},{tally.skulls},{tally.cherubs},{Int(tally.urns) + 1}\n")
  }

  drawing = drawing_of(file)
  labels = elements(drawing, "section").sorted_by(label => length(label, "y"))
  expect labels.map(content).sorted().join("") == "01234567"[..tallies.size]

  var years = List<Str>()
  for label in labels {
    tally = tallies[content(label).to_int() else panic("sections are named by number")]
    percents = beside(drawing, label, "percent")
    expect percents.sum(text => text.trim_suffix("%").to_int() else panic("it's a number")) == 100
    expect beside(drawing, label, "stones").join("").replace(",", "")
      == "{tally.skulls + tally.cherubs + tally.urns + 1}"
    expect beside(drawing, label, "year").join("") == tally.date.cell
    if tally.date is not :unknown { years.push(tally.date.cell) }
  }

  expect years.is_sorted()
  is_anchored = years.first() != years.last()
  expect ["old", "new", "class='arrow'"].all(
    word => drawing.replace("bold", "").contains(word) == is_anchored
  )
  expect drawing.contains("Direction unknown") == not is_anchored
}

test "bars are centered under their own style, at one scale" {
  drawing = drawing_of("section,year,Urn,Skull\nA,1800,9,1\nB,1700,1,3")
  headings = elements(drawing, "style")
  expect headings.map(content) == ["Skull", "Urn"]

  bars = elements(drawing, "bar")
  expect bars.map(bar => length(bar, "width")) == [127.5, 17.0, 42.5, 153.0]
  for at, bar in bars {
    expect (length(bar, "x") + length(bar, "width") / 2.0 - length(headings[at / 2], "x")).abs()
      < 0.02
  }

  expect elements(drawing, "percent").map(content) == ["75%", "10%", "25%", "90%"]
  expect elements(drawing, "end").sorted_by(end => length(end, "y")).map(content)
    == ["older", "newer"]
}

test "a rare style shows, and an absent one doesn't" {
  drawing = drawing_of("section,year,Urn,Skull,Cherub\nA,,9999,1,0")
  expect elements(drawing, "bar").map(bar => length(bar, "width")) == [169.98, 1.0]
  expect elements(drawing, "percent").map(content) == ["100%", "0%"]
}

test "names can't break the file" {
  drawing = drawing_of("section,year,<script>\nA & \u{1}B,,1")
  expect elements(drawing, "style").map(content) == ["&lt;script&gt;"]
  expect elements(drawing, "section").map(content) == ["A &amp; \u{fffd}B"]
}

test "a bracket spans just the sections in doubt" {
  drawing = drawing_of("section,year,Urn,Skull\nA,1700,0,90\nB,,50,50\nC,,50,50\nD,1800,90,0")
  rows = elements(drawing, "section").map(label => length(label, "y"))
  [bracket] = elements(drawing, "bracket") else panic("there should be one bracket")
  steps = attribute(bracket, "d") else panic("a path has steps")
  ends = steps.words().filter_map(step => step.cut(',').1?.to_float())
  expect rows[0] < ends[0] < rows[1] and rows[2] < ends[1] < rows[3]
  expect elements(drawing, "swaps").size == 1
  expect drawing.contains("Sections that traded places in over 5% of 20 resamples (seed 1)")
}

test "a settled order has no brackets, and says so" {
  drawing = drawing_of("section,year,Urn,Skull\nA,1700,0,90\nB,,50,50\nD,1800,90,0")
  expect elements(drawing, "bracket").is_empty() and not drawing.contains(brackets_heading)
  expect drawing.contains("No two sections traded places in over 5% of 20 resamples (seed 1).")
}

test "brackets that share a row get different lanes" {
  brackets = [(0, 2), (1, 3), (2, 4), (3, 5), (6, 7)].map(((first, last)) => Bracket {
    first,
    last,
    swaps: 1,
  })

  expect assign_lanes(brackets) == [0, 1, 2, 0, 0]
}

test "a section with few stones is marked" {
  drawing = drawing_of("section,year,Urn,Skull\nA,1700,0,19\nB,1800,20,0")
  expect elements(drawing, "section").map(label => beside(drawing, label, "few").size) == [1, 0]
  expect drawing.contains("* Fewer than 20 stones")
  expect not drawing_of("section,year,Urn\nA,,20").contains("Fewer than")
}

test "the chart warns when its dates barely fix the direction" {
  start = "section,year,Urn,Skull\nA,,10,90\nB,1750,50,50\nD,,90,10\n"
  expect drawing_of(start + "C,1751,50,50").contains("only weakly")
  expect not drawing_of(start + "C,1751,80,20").contains("only weakly")
}
