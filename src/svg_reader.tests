// Reads a finished SVG back, as a person would read the chart. It uses none of the drawing code.

// Returns the elements that have this class. Each is on a line of its own.
pub fn elements(drawing: Str, class: Str) -> List<Str> {
  drawing.lines()
    .filter(line => attribute(line, "class") is some(names) and names.words().has(class))
}

pub fn attribute(element: Str, name: Str) -> Str? {
  rest = try element.cut_text(" {name}='").1
  rest.cut('\'').0
}

pub fn length(element: Str, name: Str) -> F64 {
  attribute(element, name)?.to_float() else panic("the element has that length")
}

pub fn content(element: Str) -> Str {
  rest = element.cut('>').1 else panic("the element has content")
  rest.cut('<').0
}

// Returns the texts of this class that are level with `label`, from left to right.
pub fn beside(drawing: Str, label: Str, class: Str) -> List<Str> {
  level = elements(drawing, class).filter(element => length(element, "y") == length(label, "y"))
  level.sorted_by(element => length(element, "x")).map(content)
}

// Returns the sections' labels, from the top of the page down.
pub fn section_labels(drawing: Str) -> List<Str> {
  elements(drawing, "section").sorted_by(label => length(label, "y"))
}

// True if a label's baseline lies between these heights.
pub fn is_level(label: Str, top: F64, bottom: F64) -> Bool { top < length(label, "y") < bottom }

pub fn figure(label: Str) -> F64 {
  content(label).strip_suffix("%")?.to_float() else panic("the label is a percentage")
}

// Returns the heading that a label is most nearly under.
pub fn nearest(headings: [Str], label: Str) -> Str {
  headings.min_by(heading => (length(heading, "x") - length(label, "x")).abs())
    else panic("there's a heading")
}

const commands = ascii_set("MCHVZ")

// Returns a path's upright strokes, each as its x, its top and its bottom.
pub fn uprights(path: Str) -> List<(F64, F64, F64)> {
  steps = attribute(path, "d") else panic("a path has steps")
  var strokes = List<(F64, F64, F64)>(), x = 0.0, y = 0.0
  for step in steps.words() {
    (first, second) = step.trim_chars(commands).cut(',')
    if first.to_float() is some(value) {
      if step.starts_with("V") {
        strokes.push((x, min(y, value), max(y, value)))
        y = value
      } else {
        x = value
        y = second?.to_float() else y
      }
    }
  }

  strokes
}
