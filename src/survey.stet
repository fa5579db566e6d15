// The staff's counts, and how they're read from a spreadsheet's CSV file.
import csv
import unicode
import ./dates { Date, undated }

// This is far beyond any cemetery, and keeps the arithmetic on shares exact.
pub const max_stones = 1_000_000_000

const separators: List<csv.Separator> = [',', ';', '\t', '|']
const names_of_totals: List<Text> = ["total", "totals", "subtotal", "grand total", "sum"]

pub type Count = Int where 0 <= it <= max_stones

// One section's stones, by style. Without any stones it would have no percentages.
pub type Counts = List<Count> where 1 <= it.sum() <= max_stones

pub data Section { name: Text, date: Date, counts: Counts }

pub data Survey { styles: List<Text>, sections: List<Section> }
  where sections.size > 0 and every section in sections { section.counts.size == styles.size }

// Two names match if they have the same key, which ignores case and extra spaces.
fn key_of(name: Str) -> Text { unicode.name_key(tidy(name)) }

fn tidy(cell: Str) -> Text { unicode.words(cell).join(" ") }

// No two sections' names match, so at most one of them has it.
pub fn Section.is_named(self, name: Str) -> Bool { key_of(@name) == key_of(name) }

// Only the name tells, since real counts can happen to add up.
pub fn is_total(name: Str) -> Bool { names_of_totals.has(key_of(name)) }

// Among several sections, each has a date, or a stone of some style that another has a stone of.
pub spec fn can_be_placed(sections: [Section]) -> Bool {
  sections.size == 1 or every section in sections {
    section.date != undated or any other in sections {
      other.name != section.name and any style, count in section.counts {
        count > 0 and other.counts.get(style) is some(theirs) and theirs > 0
      }
    }
  }
}

// What's wrong with the file, in words for the person who has to mend it.
pub data Mistake { message: Text }

fn Mistake.on_line(self, line: Int) -> Mistake { Mistake { message: "line {line}: {@message}" } }

// A row of the file that isn't blank.
type FileRow { line: Int, cells: List<Text> }

// The columns' names, and which column holds what.
type Header { names: List<Text>, section: Size, year: Size, styles: List<Size> }

// A section, and the line that it was read from.
type Listed { line: Int, section: Section }

// Returns the sections in order of name. Staff often list them in the order that they expect, and
// that mustn't sway the search.
pub fn parse(bytes: [u8]) -> Survey {
  claim if succeeds {
    every section in result.sections { not is_total(section.name) }
  }

  claim if succeeds {
    every style in result.styles { not is_total(style) }
  }

  claim if succeeds { can_be_placed(result.sections) }

  rows = read_rows(bytes)
  first = rows.first() else fail Mistake { message: "the file is empty" }
  header = parse_header(first.cells) catch e { fail e.on_line(first.line) }
  listed = parse_sections(rows[1..], header)

  // This comes after every other check, and before the sort, so that the section that's reported is
  // the first such in the file.
  refuse_lone_section(listed)

  sections = listed.map(each => each.section).sorted_by(section => section.name[..])
  Survey { styles: header.styles.map(column => header.names[column]), sections }
}

fn read_rows(bytes: [u8]) -> List<FileRow> {
  text = bytes.utf8() else fail Mistake { message: "the file isn't UTF-8 text" }
  var reader = csv.reader(text, separator_of(text)), rows = List<FileRow>()
  while reader.next() catch e {
    fail Mistake { message: "{e.kind.message()}" }.on_line(e.line)
  } {
    cells = reader.row.map(cell => tidy(cell))
    if cells.any(cell => not cell.is_empty()) { rows.push(FileRow { line: reader.line, cells }) }
  }

  rows
}

// Any of these may be in the names too, so counting cells can mislead. If none of them gives a
// header, the file will be refused, and the guess only serves to say why.
fn separator_of(text: Str) -> csv.Separator {
  for separator in separators {
    if has_header(text, separator) { return separator }
  }

  csv.guess_separator(text)
}

// True if the first row that isn't blank has cells named section and year.
fn has_header(text: Str, separator: csv.Separator) -> Bool {
  var reader = csv.reader(text, separator)
  while reader.next() catch _ { return false } {
    keys = reader.row.map(cell => key_of(cell))
    if keys.any(key => not key.is_empty()) { return keys.has("section") and keys.has("year") }
  }

  false
}

fn parse_header(names: [Text]) -> Header {
  claim if succeeds {
    every column in result.styles {
      column < result.names.size and not is_total(result.names[column])
    }
  }

  keys = names.map(name => key_of(name))
  (some(section), some(year)) = (keys.find("section"), keys.find("year"))
    else fail Mistake { message: "the header needs columns named \"section\" and \"year\"" }

  var styles = List<Size>()
  for column, key in keys {
    if key.is_empty() { fail Mistake { message: "column {column + 1} has no name" } }
    refuse_total(names[column], "column", "style")
    if keys[..column].has(key) {
      fail Mistake { message: "two columns are named \"{names[column]}\"" }
    }

    if column != section and column != year { styles.push(column) }
  }

  if styles.is_empty() {
    fail Mistake { message: "the header needs a column for each style" }
  }

  Header { names, section, year, styles }
}

// Returns the sections in the file's order.
fn parse_sections(rows: [FileRow], header: Header) -> List<Listed> {
  claim if succeeds {
    every each in result { not is_total(each.section.name) }
  }

  if rows.is_empty() {
    fail Mistake { message: "there are no sections below the header" }
  }

  var listed = List<Listed>(), keys = Set<Text>()
  for FileRow { line, cells } in rows {
    section = parse_section(cells, header) catch e { fail e.on_line(line) }
    if not keys.add(key_of(section.name)) {
      fail Mistake { message: "section \"{section.name}\" is listed twice" }.on_line(line)
    }

    listed.push(Listed { line, section })
  }

  listed
}

fn parse_section(cells: [Text], header: Header) -> Section {
  if cells.size != header.names.size {
    fail Mistake { message: "expected {header.names.size} cells, but found {cells.size}" }
  }

  name = cells[header.section]
  if name.is_empty() { fail Mistake { message: "the section has no name" } }
  refuse_total(name, "row", "section")

  date = parse_date(cells[header.year])
  counts = header.styles.map(column => parse_count(cells[column], header.names[column]))
  stones = counts.sum()
  if stones == 0 {
    fail Mistake { message: "section \"{name}\" has no stones, so it can't be placed" }
  }

  if stones > max_stones {
    fail Mistake { message: "section \"{name}\" has over a billion stones" }
  }

  Section { name, date, counts }
}

fn refuse_total(name: Str, part: Str, kind: Str) {
  if not is_total(name) { return }
  fail Mistake {
    message: "\"{name}\" looks like totals, so remove that {part}, or rename it if it's a real {kind}",
  }
}

fn parse_date(cell: Str) -> Date {
  forms = "like 1790, 1790-1815 (earlier year first), after 1830 or before 1900"
  Date.parse(cell) else fail Mistake {
    message: "the year must be blank or {forms}, with years from 1000 to 9999, not \"{cell}\"",
  }
}

fn parse_count(cell: Str, style: Str) -> Count {
  if cell.is_empty() { return 0 }
  if cell.to_int() is some(number) and Count.of(number) is some(count) { return count }
  fail Mistake { message: "\"{style}\" must be a whole number from 0 to a billion, not \"{cell}\"" }
}

fn refuse_lone_section(listed: [Listed]) {
  claim if succeeds { can_be_placed(listed.map(each => each.section)) }

  if listed.size == 1 { return }
  lone = listed.first_where(each => each.section.is_lone(listed)) else return
  advice = "so give it a date or remove its row"
  message = "section \"{lone.section.name}\" shares no style with the others, {advice}"
  fail Mistake { message }.on_line(lone.line)
}

// It would fit at either end of any order, and so put all of the others under its bracket.
fn Section.is_lone(self, listed: [Listed]) -> Bool {
  @date == undated
    and not listed.any(other => other.section.name != @name and @shares_style(other.section))
}

fn Section.shares_style(self, other: Section) -> Bool {
  for style, count in @counts {
    if count > 0 and other.counts[style] > 0 { return true }
  }

  false
}
