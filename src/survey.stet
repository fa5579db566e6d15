// The staff's counts, and how they're read from a spreadsheet's CSV file.
import csv
import unicode
import ./dates { Date, undated }

// This is far beyond any cemetery, and keeps the arithmetic on shares exact.
pub const max_stones = 1_000_000_000

const separators: List<csv.Separator> = [',', ';', '\t', '|']
const names_of_totals: List<Text> = ["total", "totals", "subtotal", "grand total", "sum"]

pub type Count = Int where 0 <= it <= max_stones

// One section's stones, by style. Without any stones it would have no percentages.
pub type Counts = List<Count> where 1 <= it.sum() <= max_stones

pub data Section { name: Text, date: Date, counts: Counts }

pub data Survey { styles: List<Text>, sections: List<Section> }
  where sections.size > 0 and every section in sections { section.counts.size == styles.size }

// It's matched as the sections' names are with each other, so at most one of them has it.
pub fn Section.is_named(self, name: Str) -> Bool {
  unicode.name_key(@name) == unicode.name_key(tidy(name))
}

// Only the name tells, since real counts can happen to add up.
pub fn is_total(name: Str) -> Bool { names_of_totals.has(unicode.name_key(tidy(name))) }

// Among several sections, each has a date, or a stone of some style that another has a stone of.
pub spec fn can_be_placed(sections: [Section]) -> Bool {
  sections.size == 1 or every section in sections {
    section.date != undated or any other in sections {
      other.name != section.name and any style, count in section.counts {
        count > 0 and other.counts.get(style) is some(theirs) and theirs > 0
      }
    }
  }
}

// What's wrong with the file, in words for the person who has to mend it.
pub data Mistake { message: Text }

// Which column holds what.
type Columns { count: Size, section: Size, year: Size, styles: List<Size> }

// Returns the sections in order of name. Staff often list them in the order that they expect, and
// that mustn't sway the search.
pub fn parse(bytes: [u8]) -> Survey {
  claim if succeeds {
    every section in result.sections { not is_total(section.name) }
  }

  claim if succeeds {
    every style in result.styles { not is_total(style) }
  }

  claim if succeeds { can_be_placed(result.sections) }

  text = bytes.utf8() else fail Mistake { message: "the file isn't UTF-8 text" }
  rows = read_rows(text) catch e {
    fail Mistake { message: "{e.kind.message()}" }.on_line(e.line)
  }

  (header_line, header) = rows.first() else fail Mistake { message: "the file is empty" }
  columns = find_columns(header) catch e { fail e.on_line(header_line) }

  var sections = List<Section>(), names = Set<Text>()
  for (line, cells) in rows[1..] {
    section = parse_section(cells, header, columns) catch e { fail e.on_line(line) }
    if not names.add(unicode.name_key(section.name)) {
      fail Mistake { message: "section \"{section.name}\" is listed twice" }.on_line(line)
    }

    sections.push(section)
  }

  if sections.is_empty() {
    fail Mistake { message: "there are no sections below the header" }
  }

  if sections.size > 1 and sections.find_where(section => section.is_lone(sections)) is some(at) {
    advice = "so give it a date or remove its row"
    message = "section \"{sections[at].name}\" shares no style with the others, {advice}"
    fail Mistake { message }.on_line(rows[at + 1].0)
  }

  sections.sort_by(section => section.name[..])
  Survey { styles: columns.styles.map(column => header[column]), sections }
}

// It would fit at either end of any order, and so put all of the others under its bracket.
fn Section.is_lone(self, sections: [Section]) -> Bool {
  @date == undated and not sections.any(other => other.name != @name and @shares_style(other))
}

fn Section.shares_style(self, other: Section) -> Bool {
  for style, count in @counts {
    if count > 0 and other.counts[style] > 0 { return true }
  }

  false
}

fn tidy(cell: Str) -> Text { unicode.words(cell).join(" ") }

fn Mistake.on_line(self, line: Int) -> Mistake { Mistake { message: "line {line}: {@message}" } }

// Returns each row that isn't blank, with its line number.
fn read_rows(text: Str) -> List<(Int, List<Text>)> {
  var reader = csv.reader(text, separator_of(text)), rows = List<(Int, List<Text>)>()
  while reader.next() {
    cells = reader.row.map(cell => tidy(cell))
    if cells.any(cell => not cell.is_empty()) { rows.push((reader.line, cells)) }
  }

  rows
}

// Any of these may be in the names too, so counting cells can mislead. If none of them gives a
// header, the file will be refused, and the guess only serves to say why.
fn separator_of(text: Str) -> csv.Separator {
  for separator in separators {
    if has_header(text, separator) { return separator }
  }

  csv.guess_separator(text)
}

// True if the first row that isn't blank has cells named section and year.
fn has_header(text: Str, separator: csv.Separator) -> Bool {
  var reader = csv.reader(text, separator)
  while reader.next() catch _ { return false } {
    keys = reader.row.map(cell => unicode.name_key(tidy(cell)))
    if keys.any(key => not key.is_empty()) { return keys.has("section") and keys.has("year") }
  }

  false
}

fn find_columns(header: [Text]) -> Columns {
  claim if succeeds {
    every column in result.styles { column < header.size and not is_total(header[column]) }
  }

  keys = header.map(name => unicode.name_key(name))
  (some(section), some(year)) = (keys.find("section"), keys.find("year"))
    else fail Mistake { message: "the header needs columns named \"section\" and \"year\"" }

  var styles = List<Size>()
  for column, key in keys {
    if key.is_empty() { fail Mistake { message: "column {column + 1} has no name" } }
    refuse_total(header[column], "column", "style")
    if keys[..column].has(key) {
      fail Mistake { message: "two columns are named \"{header[column]}\"" }
    }

    if column != section and column != year { styles.push(column) }
  }

  if styles.is_empty() {
    fail Mistake { message: "the header needs a column for each style" }
  }

  Columns { count: header.size, section, year, styles }
}

fn parse_section(cells: [Text], header: [Text], columns: Columns) -> Section {
  if cells.size != columns.count {
    fail Mistake { message: "expected {columns.count} cells, but found {cells.size}" }
  }

  name = cells[columns.section]
  if name.is_empty() { fail Mistake { message: "the section has no name" } }
  refuse_total(name, "row", "section")

  date = parse_date(cells[columns.year])
  counts = columns.styles.map(column => parse_count(cells[column], header[column]))
  stones = counts.sum()
  if stones == 0 {
    fail Mistake { message: "section \"{name}\" has no stones, so it can't be placed" }
  }

  if stones > max_stones {
    fail Mistake { message: "section \"{name}\" has over a billion stones" }
  }

  Section { name, date, counts }
}

fn refuse_total(name: Str, part: Str, kind: Str) {
  if not is_total(name) { return }
  fail Mistake {
    message: "\"{name}\" looks like totals, so remove that {part}, or rename it if it's a real {kind}",
  }
}

fn parse_date(cell: Str) -> Date {
  forms = "like 1790, 1790-1815 (earlier year first), after 1830 or before 1900"
  Date.parse(cell) else fail Mistake {
    message: "the year must be blank or {forms}, with years from 1000 to 9999, not \"{cell}\"",
  }
}

fn parse_count(cell: Str, style: Str) -> Count {
  if cell.is_empty() { return 0 }
  if cell.to_int() is some(number) and Count.of(number) is some(count) { return count }
  fail Mistake { message: "\"{style}\" must be a whole number from 0 to a billion, not \"{cell}\"" }
}
