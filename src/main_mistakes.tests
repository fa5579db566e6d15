// What the command does with a mistake in the counts, and with counts that only look like one.
import server/scenarios { CommandResult, read_file, run_command, write_file }
import ./main { with_tool }
import ./survey

// However the counts come in and the chart would go out, there's the message and nothing else.
fn expect_mistake(file: Str, message: Str) {
  write_file("c.csv", file)
  for command in ["c.csv", "-", "c.csv -o chart.svg", "c.csv --table", "- --table -o chart.svg"] {
    expect run_command(command, input: file)
      == CommandResult { exit_code: 1, stderr: "seriate: {message}\n" }
  }

  expect read_file("chart.svg") is none
}

test "a mistake in the counts exits with 1, and a file that can't be read with 2" with scenarios {
  with_tool(() => {
    expect run_command("-", input: "section,year,Urn\nA,1\n")
      == CommandResult { exit_code: 1, stderr: "seriate: line 2: expected 3 cells, but found 2\n" }
    expect run_command("x")
      == CommandResult { exit_code: 2, stderr: "seriate: \"x\": no such file or folder\n" }
  })
}

test "a mistake in the counts is reported before a missing --top or a taken --out" with scenarios {
  with_tool(() => {
    expect run_command("- --top Hillside -o counts.csv", input: "section,year,Urn\nA,1\n")
      == CommandResult { exit_code: 1, stderr: "seriate: line 2: expected 3 cells, but found 2\n" }
  })
}

test "a column of totals is refused" with scenarios {
  with_tool(() => {
    advice = "looks like totals, so remove that column, or rename it if it's a real style"
    rows = "Knoll,1722,36,4,0,40\nElm Row,,10,25,5,40\nEast Wall,1805,0,10,30,40\n"
    expect_mistake("section,year,Skull,Cherub,Urn,Total\n{rows}", "line 1: \"Total\" {advice}")
    expect_mistake(
      "\nsum;section;year;Skull;Cherub\n7;Knoll;1722;36;4\n",
      "line 2: \"sum\" {advice}",
    )
  })
}

test "a row of totals is refused" with scenarios {
  with_tool(() => {
    advice = "looks like totals, so remove that row, or rename it if it's a real section"
    start = "section,year,Skull,Cherub,Urn\nKnoll,1722,36,4,0\n"
    expect_mistake(
      start + "Elm Row,,10,25,5\nEast Wall,1805,0,10,30\n GRAND  total ,,46,39,35\n",
      "line 5: \"GRAND total\" {advice}",
    )
    expect_mistake(
      start + "Subtotal,1750,1,2,3\nEast Wall,1805,0,10,30\n",
      "line 3: \"Subtotal\" {advice}",
    )
  })
}

test "a short year is refused" with scenarios {
  with_tool(() => {
    header = "section,year,Skull,Cherub,Urn\n"
    expect_mistake(
      header + "Knoll,1722,36,4,0\nElm Row,,10,25,5\nEast Wall,95,0,10,30\n",
      "line 4: {survey.year_rule}, not \"95\"",
    )
    expect_mistake(header + "Knoll,999,36,4,0\n", "line 2: {survey.year_rule}, not \"999\"")
    expect_mistake(
      header + "Knoll,1700-1750,36,4,0\nElm Row,1790-95,10,25,5\n",
      "line 3: {survey.year_rule}, not \"1790-95\"",
    )
  })
}

test "longer names are charted, and so are the first and last years" with scenarios {
  with_tool(() => {
    rows = "Total Abstinence Plot,1000,3,1,4\nSumner Lot,9999,1,5,6\nEast Wall,,4,6,10\n"
    write_file("c.csv", "section,year,Skull,Summit cross,Totally plain\n{rows}")
    expect run_command("c.csv -o chart.svg") == CommandResult {}
    expect read_file("chart.svg") is some(saved) and saved.contains(">Total Abstinence Plot<")
  })
}

test "an undated section with a style of its own is refused" with scenarios {
  with_tool(() => {
    file = """
      section,year,Skull,Cherub,Urn,Flag
      Knoll,1722,900,100,,0
      Elm Row,1770,200,600,200,
      Veterans,,0,,,60
      Brook Side,1820,,100,900,0
      """
    expect_mistake(file, "line 4: section \"Veterans\" {survey.lone_advice}")
  })
}

test "a section with a style of its own is listed if it has a date, or is the only one"
    with scenarios {
  with_tool(() => {
    file = """
      section,year,Skull,Cherub,Urn,Flag
      Knoll,1722,900,100,,
      Elm Row,,200,600,200,
      Brook Side,1820,,100,900,
      Veterans,after 1865,,,,60
      """
    expect run_command("- --table", input: file).stdout.lines()[1..] == [
      "1,Knoll,1000,1722,1722,1722,,oldest first",
      "2,Elm Row,1000,,1722,1820,,oldest first",
      "3,Brook Side,1000,1820,1820,1820,,oldest first",
      "4,Veterans,60,after 1865,1865,,,oldest first",
    ]

    alone = "section,year,Skull,Cherub,Urn,Flag\nVeterans,,,,,60\n"
    expect run_command("- --table", input: alone).stdout.lines()[1..]
      == ["1,Veterans,60,,,,,unknown"]
  })
}
