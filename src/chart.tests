import ./helpers { chart_of }

const header = "section,year,Urn,Obelisk,Skull,Cherub\n"

fn chart_of_rows(rows: Str, seed: Int = 1) -> Chart { chart_of(header + rows, seed) }

fn Chart.with_top_row(self, at: Size) -> Chart? { @with_top(@rows[at].section) }

fn Chart.names(self) -> Text { @rows.map(row => row.section.name).join(" ") }

test "two different years put the oldest section first, and the styles follow" {
  chart = chart_of_rows("A,,5,,5,90\nB,1820,90,,0,10\nC,,0,,90,10\nD,1750,0,,50,50")
  expect chart.direction == :oldest_first
  expect chart.names() == "C D A B"
  expect chart.columns.map(column => column.name) == ["Skull", "Cherub", "Urn", "Obelisk"]
  expect chart.rows[2].percents == [5, 0, 5, 90]
}

test "with fewer than two different years, the direction is unknown and goes by name" {
  (late, early) = each(("", ""), ("1820", ""), ("", "1720"), ("1790", "1790"))
  chart =
    chart_of_rows("A,,5,,5,90\nB,{late},90,,0,10\nC,,0,,90,10\nD,{early},0,,50,50", each(1..5))
  expect chart.direction == :unknown
  expect chart.names() == "B A D C"
}

test "sections get estimates from the dates around them, but only with a direction" {
  (late, expected) = each(
    ("after 1801", "before 1800,1750-1800,after 1750,after 1801"),
    ("after 1800", "after 1800,,1750-1800,"),
  )
  chart = chart_of_rows("A,,5,,5,90\nB,{late},90,,0,10\nC,,0,,90,10\nD,1750-1800,0,,50,50")
  expect chart.estimates.map(years => years.text()).join(",") == expected
}

test "the order of the file's rows doesn't matter, even where the counts tie" {
  seed = each(1..5)
  expect chart_of_rows("A,1800,1,,,\nB,1800,,1,,\nC,1800,,,1,", seed).names()
    == chart_of_rows("C,1800,,,1,\nA,1800,1,,,\nB,1800,,1,,", seed).names()
}

expect chart_of_rows("Only,1790,1,,,").names() == "Only"

// No order of these is sure, and the dates barely tell which way up they go.
const doubtful = "A,,1,,9,3\nB,1750,3,,5,5\nC,1751,4,,4,5\nD,,6,1,1,4\nE,,7,3,,2\nF,,3,9,,1"

test "the doubt on a chart is what its seed, resamples and tolerance give" {
  settings = Settings {
    seed: each(1, 2, -7),
    resamples: each(1, 30),
    tolerance: each(0, 5, 40, 100),
  }

  chart = chart_of(header + doubtful, settings.seed, settings.resamples, settings.tolerance)
  trials = doubt.run_trials(chart.rows.map(row => row.section), settings.resamples, settings.seed)
  expect chart.settings == settings
  expect chart.brackets == doubt.find_brackets(trials, 6, settings.tolerance)
  expect chart.backward_trials == trials.count(trial => trial.runs_backward())
}

test "a style with no stones is last, even after one too rare to have a share" {
  chart = chart_of_rows("A,1700,0,1,3000000,0\nB,1800,0,0,0,5")
  expect chart.columns.last()?.name == "Urn"
}

test "the seed chooses among the chart's equally good orders" {
  rows = "A,1800,1,,,\nB,1800,,1,,\nC,1800,,,1,"
  expect Set.of(List.filled_by(30, seed => chart_of_rows(rows, seed).names()))
    == Set.of(["A B C", "A C B", "B A C"])
}

const undated_run = "A,,5,,5,90\nB,,90,,0,10\nC,,0,,90,10\nD,,0,,50,50"

fn Chart.upside_down(self) -> Chart {
  @with_top_row(@rows.size - 1) else panic("it has no direction")
}

fn Chart.styles(self) -> Text { @columns.map(column => column.name).join(" ") }

test "a chart is turned over only for a row that's below the middle" {
  even = chart_of_rows(undated_run)
  expect even.with_top_row(each(0, 1))?.names() == "B A D C"
  expect even.with_top_row(each(2, 3))?.names() == "C D A B"

  odd = chart_of_rows(undated_run + "\nE,,50,,0,50")
  expect odd.with_top_row(2)?.names() == "B E A D C"
  expect odd.with_top_row(3)?.names() == "C D A E B"
}

expect chart_of_rows("Only,,1,,,").with_top_row(0)?.names() == "Only"

test "a chart with a direction is never turned over" {
  chart = chart_of_rows("A,,5,,5,90\nB,1820,90,,0,10\nC,,0,,90,10\nD,1750,0,,50,50")
  expect chart.with_top_row(each(0, 1))?.names() == "C D A B"
  expect chart.with_top_row(each(2, 3)) is none
}

test "the styles flourish from the new top, and one with no stones is still last" {
  expect chart_of_rows(undated_run).styles() == "Urn Cherub Skull Obelisk"
  expect chart_of_rows(undated_run).upside_down().styles() == "Skull Cherub Urn Obelisk"
}

test "styles that tie keep the file's order, either way up" {
  chart = chart_of_rows("A,1800,5,0,5,0\nB,1800,0,5,0,5")
  expect chart.styles() == "Urn Skull Obelisk Cherub"
  expect chart.upside_down().styles() == "Obelisk Cherub Urn Skull"
}

test "a style too rare to have a share stays just before those with no stones" {
  expect chart_of_rows("A,1800,0,1,3000000,0\nB,1800,0,0,0,5").upside_down().styles()
    == "Cherub Skull Obelisk Urn"
}

test "brackets are turned over with their sections, and still come from the top down" {
  twins = "B,,300,,,100\nC,,296,,,104\nD,,0,,200,200\nE,,0,,202,198\nF,,0,,204,196"
  chart = chart_of_rows("A,,400,,,\n{twins}\nG,,,,400,\nH,,150,,20,230", each(1..5))
  turned = chart.upside_down()
  expect chart.brackets.size > 1 and turned.brackets.size == chart.brackets.size
  expect turned.brackets.map(bracket => bracket.first).is_sorted()
  for at, bracket in turned.brackets.reversed() {
    expect turned.rows[bracket.first] == chart.rows[chart.brackets[at].last]
    expect turned.rows[bracket.last] == chart.rows[chart.brackets[at].first]
    expect bracket.swaps == chart.brackets[at].swaps
  }
}
