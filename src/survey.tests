import random
import ./dates { Year, undated }

pub const year_rule = "the year must be blank or like 1790, 1790-1815 (earlier year first), "
  + "after 1830 or before 1900, with years from 1000 to 9999"

pub const lone_advice = "shares no style with the others, so give it a date or remove its row"

// Returns why the file is refused, or "" if it's accepted.
fn refusal(file: [u8]) -> Text {
  _ = parse(file) catch e { return e.message }
  ""
}

test "sections are read in order of name, and blank cells are undated or zero" {
  expect parse("section,year,Cherub,Urn\nWest,1790,3,\nEast,,1,2\n") == Survey {
    styles: ["Cherub", "Urn"],
    sections: [
      Section { name: "East", date: undated, counts: [1, 2] },
      Section { name: "West", date: Date.in_year(1790), counts: [3, 0] },
    ],
  }
}

test "a spreadsheet's habits are accepted" {
  file = "\u{feff}\"Urn and\nwillow\"; Year ;SECTION\r\n;;\r\n 4 ;1801; Old  yard\r\n\r\n"
  expect parse(file) == Survey {
    styles: ["Urn and willow"],
    sections: [Section { name: "Old yard", date: Date.in_year(1801), counts: [4] }],
  }
}

test "commas in the names, or a blank line at the top, don't hide the separator" {
  file = each(
    "section;year;Urn, willow, drape;Skull, bones, wings\nRow 1, east;1700;1;2\n",
    " \nsection|year|Urn, willow, drape|Skull, bones, wings\nRow 1, east|1700|1|2\n",
  )

  expect parse(file) == Survey {
    styles: ["Urn, willow, drape", "Skull, bones, wings"],
    sections: [Section { name: "Row 1, east", date: Date.in_year(1700), counts: [1, 2] }],
  }
}

test "a bad header is refused" {
  expect refusal("") == "the file is empty"
  expect refusal([0xff]) == "the file isn't UTF-8 text"
  expect refusal("section,Urn\nA,1")
    == `line 1: the header needs columns named "section" and "year"`
  expect refusal("section,year\nA,") == "line 1: the header needs a column for each style"
  expect refusal("section,year,,Urn") == "line 1: column 3 has no name"
  expect refusal("section,year,Urn,urn") == `line 1: two columns are named "urn"`
  expect refusal("section,year,Urn") == "there are no sections below the header"
}

test "a bad row is refused with its line" {
  start = "section,year,Cherub,Urn\nA,,1,1\n\n"
  expect refusal(start + "B,,1") == "line 4: expected 4 cells, but found 3"
  expect refusal(start + ",,1,1") == "line 4: the section has no name"
  expect refusal(start + "a,,1,1") == `line 4: section "a" is listed twice`
  expect refusal(start + "B,,0,") == `line 4: section "B" has no stones, so it can't be placed`
  expect refusal(start + "B,,1000000000,0") == ""
  expect refusal(start + "B,,1000000000,1") == `line 4: section "B" has over a billion stones`
  expect refusal(start + "B,,\"1,1") == "line 4: a quote isn't closed"

  year = each("0", "10000", "c. 1790", "1800-1790")
  expect refusal(start + "B,{year},1,1") == "line 4: {year_rule}, not \"{year}\""

  count = each("-1", "2.5", "few", "1000000001", "99999999999999999999")
  expect refusal(start + "B,,1,{count}")
    == "line 4: \"Urn\" must be a whole number from 0 to a billion, not \"{count}\""
}

test "a year of four digits is read as written, and no shorter one is completed" {
  for year in -10..=10_010 {
    file = "section,year,Urn\nA,1722,1\nB,{year},1"
    if year > 0 and "{year}".size == 4 {
      expect parse(file).sections[1].date == Date.in_year(Year(year))
    } else {
      expect refusal(file) == "line 3: {year_rule}, not \"{year}\""
    }
  }
}

fn date_in(cell: Str) -> Date { parse("section,year,Urn\nA,{cell},1").sections[0].date }

test "spans and bounds are read in any case, with either dash and any spaces" {
  expect date_in(each("1790-1815", "1790–1815", " 1790  - 1815", "1790\u{a0}– 1815", "1790 -1815"))
    == Date { first: 1790, last: 1815 }
  expect date_in(each("after 1830", "AFTER  1830", " After\t1830 ")) == Date { first: 1830 }
  expect date_in(each("before 1900", "BEFORE  1900", "beFore 1900")) == Date { last: 1900 }
  expect date_in(each("1800-1800", "+1800", "01800")) == Date { first: 1800, last: 1800 }
}

test "a date in any other form is refused with its line" {
  cell = each(
    "1790-95",
    "1815-1790",
    "1791-1790",
    "c. 1800",
    "1790s",
    "1790-",
    "-1790",
    "-",
    "1790--1815",
    "1790-1800-1815",
    "1790—1815",
    "1790 1815",
    "1790 to 1815",
    "1790-+1815",
    "01790-1815",
    "0999-1815",
    "1790-10000",
    "1790-05-01",
    "after",
    "after1830",
    "after 999",
    "after +1830",
    "after 1790-1815",
    "after 1790 before 1815",
    "before 10000",
    "before -1900",
    "1900 before",
  )
  expect refusal("section,year,Urn\nA,1700-1750,1\nB,{cell},1")
    == "line 3: {year_rule}, not \"{cell}\""
}

test "a damaged file is read or refused, without a panic" (position: u8, new_byte: u8?) {
  var file = copy "section,year,\"Urn, plain\",Cherub\nA,1790,1,\nB,,2,3\n".bytes
  at = Int(position) % file.size
  if new_byte is some(byte) { file[at] = byte } else { file.truncate(at) }
  _ = refusal(file)
}

table Oddity | words: Str {
  plain      | "yard"
  comma      | "yard, north"
  quote      | "\"Old\" yard"
  others     | "a;b|c"
  accent     | "Pré"
}

table Mark  | separator: Str {
  comma     | ","
  semicolon | ";"
  tab       | "\t"
  bar       | "|"
}

type Third = Int where 0 <= it < max_stones / 3
data Entry { name: Oddity, date: Date, counts: [Third; 3] }
type Entries = List<Entry> where 1 <= it.size <= 30

fn quoted(cell: Str) -> Text { "\"" + cell.replace("\"", "\"\"") + "\"" }

test "every section is read with its own date and counts, however the file is arranged" (
  entries: Entries,
  mark: Mark,
  seed: u8,
) {
  var rng = random.new(seed), columns = [0, 1, 2, 3, 4]
  rng.shuffle(edit columns)
  styles = columns.filter(column => column < 3)

  var sections = List<Section>(), rows = List<List<Text>>()
  for number, entry in entries {
    name = "{number.zero_pad(2)} {entry.name.words}"
    counts = [entry.counts[0], entry.counts[1], entry.counts[2] + 1]
    sections.push(Section { name, date: entry.date, counts: styles.map(style => counts[style]) })

    rows.push(
      counts.map(count => if count == 0 { "" } else { "{count}" })
        + [quoted(name), entry.date.text()]
    )
  }

  rng.shuffle(edit rows)
  header: List<Text> = ["Skull", "Cherub", "Urn", "section", "year"]
  lines = ([header] + rows).map(cells => columns.map(column => cells[column]).join(mark.separator))
  expect parse(lines.join("\n")) == Survey { styles: styles.map(style => header[style]), sections }
}

type Marks = List<Mark> where it.size <= 8

// As a spreadsheet does, this only quotes a name that holds the file's own separator.
test "any separator is found, whichever others are in the names" (
  mark: Mark,
  in_style: Marks,
  in_section: Marks,
  has_blank_line: Bool,
) {
  [style, name] = [in_style, in_section].map(marks => {
    "a" + marks.map(inner => "{inner.separator}b").join("")
  }) else panic("there are two names")

  lines = [["section", "year", style], [name, "1700", "1"]].map(cells => {
    cells
      .map(cell => if cell.contains(mark.separator) { quoted(cell) } else { cell })
      .join(mark.separator)
  })

  expect parse((if has_blank_line { " \n" } else { "" }) + lines.join("\n")) == Survey {
    styles: [style.replace("\t", " ")],
    sections: [Section { name: name.replace("\t", " "), date: Date.in_year(1700), counts: [1] }],
  }
}

table Total   | words: Str {
  total       | "Total"
  totals      | "Totals"
  subtotal    | "Subtotal"
  grand_total | "Grand total"
  sum         | "Sum"
}

table Gap  | spaces: Str {
  single   | " "
  double   | "  "
  tab      | "\t"
  no_break | "\u{a0}"
}

// Each bit of `capitals` gives one letter's case.
data Spelling { total: Total, capitals: u16, gap: Gap, is_padded: Bool }

fn Spelling.name(self) -> Text {
  var name = ""
  for at, letter in @total.words.bytes {
    name.push_char(
      Char(if (@capitals >> at) % 2 == 1 { letter.upper_ascii() } else { letter.lower_ascii() })
    )
  }

  name
}

fn Spelling.cell(self) -> Text {
  padding = if @is_padded { @gap.spaces } else { "" }
  padding + @name().replace(" ", @gap.spaces) + padding
}

type Place = Int where 0 <= it <= 3

test "a column of totals is refused with its line, wherever it is and however it's spelled" (
  spelling: Spelling,
  place: Place,
  blank_lines: Place,
) {
  var header: List<Text> = ["section", "year", "Urn"], row: List<Text> = ["A", "1700", "4"]
  header.insert(place, spelling.cell())
  row.insert(place, "7")
  expect refusal("\n".repeat(blank_lines) + header.join(",") + "\n" + row.join(","))
    == "line {blank_lines + 1}: \"{spelling.name()}\" looks like totals, "
      + "so remove that column, or rename it if it's a real style"
}

// A spreadsheet may have added up the years too, and mending such a figure would be no help.
test "a row of totals is refused with its line, wherever it is and whatever its figures" (
  spelling: Spelling,
  place: Place,
  year: Int?,
  count: Int,
) {
  var rows: List<Text> = ["1700,A,4", "", ",B,3"]
  rows.insert(place, "{year.map(number => "{number}") else ""},{spelling.cell()},{count}")
  expect refusal("year,section,Urn\n" + rows.join("\n"))
    == "line {place + 2}: \"{spelling.name()}\" looks like totals, "
      + "so remove that row, or rename it if it's a real section"
}

test "a longer name is accepted, even if its figures are the totals" (spelling: Spelling) {
  name = each("{spelling.name()} Plot", "Old {spelling.name()}", "{spelling.name()}ner")
  survey = parse("section,year,Urn,Skull,{name}\nA,,1,2,3\nB,,4,5,9\n{name},,5,7,12")
  expect survey.styles[2] == name
  expect survey.sections.has(Section { name, date: undated, counts: [5, 7, 12] })
}

table YearCell | cell: Str {
  blank        | ""
  spaces       | "  "
  year         | "1790"
  span         | "1000-9999"
  bound        | "after 1000"
}

// Most sections have one style of the five, and some have one stone of a second.
type Style = Int where 0 <= it < 5
data SparseRow { year: YearCell, style: Style, stray: Style? }
type SparseRows = List<SparseRow> where 1 <= it.size <= 6

test "the first undated section that shares no style is refused, and no other is" (
  rows: SparseRows,
) {
  var file = "section,year,A,B,C,D,E\n", holders = [0; 5]
  for at, row in rows {
    var cells: List<Text> = ["", "0", "", "0", ""]
    if row.stray is some(style) { cells[style] = "1" }
    cells[row.style] = "60"
    for style, cell in cells {
      if cell is "1" | "60" { holders[style] += 1 }
    }

    // The names sort the other way, and the blank lines are counted too.
    file.add("\nPlot {9 - at},{row.year.cell},{cells.join(",")}\n")
  }

  lone = rows.find_where(row => {
    row.year is :blank | :spaces
      and holders[row.style] == 1
      and holders[row.stray else row.style] == 1
  })

  expect refusal(file)
    == if rows.size > 1 and lone is some(at) {
      "line {2 * at + 3}: section \"Plot {9 - at}\" {lone_advice}"
    } else {
      ""
    }
}

test "any other mistake is reported before a section that shares no style" {
  start = "section,year,Urn,Flag\nVeterans,,,60\nKnoll,1722,9,\n"
  expect refusal(start) == "line 2: section \"Veterans\" {lone_advice}"
  expect refusal(start + "Elm,95,1,") == "line 4: {year_rule}, not \"95\""
  expect refusal(start + "knoll,,1,") == `line 4: section "knoll" is listed twice`
  expect refusal(start + "Elm,,0,") == `line 4: section "Elm" has no stones, so it can't be placed`
}
