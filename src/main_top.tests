// What the command does with --top.
import server/scenarios { CommandResult, read_file, run_command, write_file }
import ./main { three_dated, with_tool }
import ./main_out { refused }
import ./svg_reader { content, elements }

// Without --top, Brook Side is first and Knoll is last.
const undated = """
  section,year,Skull,Cherub,Urn
  Knoll,,380,20,0
  Well Path,,240,160,0
  Chapel Yard,,80,280,40
  Elm Row,,0,160,240
  Brook Side,,0,20,380

  """

const anchored = undated.replace("Knoll,", "Knoll,1722").replace("Row,", "Row,1838")

const against_dates = "it's below the middle, and the known dates put the older sections at the top"

// Returns what --table prints with this --top, below the header.
fn table_with_top(name: Str, file: Str) -> List<Text> {
  ended = run_command("- --table --top '{name}'", input: file)
  expect ended.exit_code == 0 and ended.stderr == ""
  expect ended.stdout.lines()[0] == "place,section,stones,known,earliest,latest,unsettled,direction"
  ended.stdout.lines()[1..].map(line => "{line}")
}

// However the result would go out, there's the message and nothing else.
fn expect_bad_top(name: Str, file: Str, reason: Str) {
  earlier = run_command("counts.csv").stdout
  write_file("earlier.svg", earlier)
  for options in ["", "--table", "-o new", "--table -o new", "-o earlier.svg"] {
    expect run_command("- --top '{name}' {options}", input: file) == CommandResult {
      exit_code: 2,
      stderr: "seriate: --top \"{name}\" can't be used: {reason}\n",
    }
  }

  expect read_file("new") is none and read_file("earlier.svg") == earlier
}

// Where it's allowed.

test "--top turns the order over for a section that's below the middle" with scenarios {
  with_tool(() => {
    expect table_with_top("Knoll", undated) == [
      "1,Knoll,400,,,,,unknown",
      "2,Well Path,400,,,,,unknown",
      "3,Chapel Yard,400,,,,,unknown",
      "4,Elm Row,400,,,,,unknown",
      "5,Brook Side,400,,,,,unknown",
    ]
  })
}

test "--top matches a name in any case and spacing, and doesn't move it among the others"
    with scenarios {
  with_tool(() => {
    expect table_with_top(" well  PATH", undated.replace("Yard,", "Yard,1768")) == [
      "1,Knoll,400,,,,,unknown",
      "2,Well Path,400,,,,,unknown",
      "3,Chapel Yard,400,1768,1768,1768,,unknown",
      "4,Elm Row,400,,,,,unknown",
      "5,Brook Side,400,,,,,unknown",
    ]
    expect table_with_top("E\u{301}GLISE\u{a0}\tnord", undated.replace("Knoll", "église  Nord"))[0]
      == "1,église Nord,400,,,,,unknown"
  })
}

test "--top changes nothing for a section that's in the middle or above it" with scenarios {
  with_tool(() => {
    name = each("Chapel Yard", "Elm Row", "Brook Side")
    expect run_command("- --top '{name}'", input: undated) == run_command("-", input: undated)
    expect table_with_top(name, undated) == [
      "1,Brook Side,400,,,,,unknown",
      "2,Elm Row,400,,,,,unknown",
      "3,Chapel Yard,400,,,,,unknown",
      "4,Well Path,400,,,,,unknown",
      "5,Knoll,400,,,,,unknown",
    ]
  })
}

test "--top turns the brackets and the styles over too" with scenarios {
  with_tool(() => {
    file = """
      section,year,Obelisk,Urn,Skull,Cherub
      Knoll,,0,0,380,20
      Well Path,,0,0,204,196
      Chapel Yard,,0,0,200,200
      Elm Row,,0,120,40,240
      Pine Walk,,0,280,0,120
      Brook Side,,0,380,0,20
      """
    expect table_with_top("Knoll", file) == [
      "1,Knoll,400,,,,,unknown",
      "2,Well Path,400,,,,2 to 3,unknown",
      "3,Chapel Yard,400,,,,2 to 3,unknown",
      "4,Elm Row,400,,,,,unknown",
      "5,Pine Walk,400,,,,,unknown",
      "6,Brook Side,400,,,,,unknown",
    ]

    expect run_command("- --top Knoll -o chart.svg", input: file) == CommandResult {}
    saved = read_file("chart.svg") else panic("the chart was saved")
    expect elements(saved, "style").map(content) == ["Skull", "Cherub", "Urn", "Obelisk"]
  })
}

test "--top turns over dates that all overlap" with scenarios {
  with_tool(() => {
    file = """
      section,year,Skull,Cherub,Urn
      Knoll,1750-1790,380,20,0
      Elm Row,,160,200,40
      Chapel Yard,1790,20,180,200
      Brook Side,after 1790,0,20,380
      """
    expect table_with_top("Elm Row", file) == [
      "1,Knoll,400,1750-1790,1750,1790,,unknown",
      "2,Elm Row,400,,,,,unknown",
      "3,Chapel Yard,400,1790,1790,1790,,unknown",
      "4,Brook Side,400,after 1790,1790,,,unknown",
    ]
  })
}

test "--top is allowed where it agrees with the dates" with scenarios {
  with_tool(() => {
    expect table_with_top(each("Knoll", "Well Path", "Chapel Yard"), anchored) == [
      "1,Knoll,400,1722,1722,1722,,oldest first",
      "2,Well Path,400,,1722,1838,,oldest first",
      "3,Chapel Yard,400,,1722,1838,,oldest first",
      "4,Elm Row,400,1838,1838,1838,,oldest first",
      "5,Brook Side,400,,1838,,,oldest first",
    ]
  })
}

// Where it's refused.

test "--top is refused if no section has that name" with scenarios {
  with_tool(() => {
    name = each("Hillside", "Well", "WellPath", "Skull", "section", "", " ")
    expect_bad_top(name, undated, "no section has that name")
  })
}

test "--top is refused if it would put later dates above earlier ones" with scenarios {
  with_tool(() => {
    expect_bad_top(each("Elm Row", "brook side"), anchored, against_dates)
  })
}

test "--top is refused even if the dates only fix the direction weakly" with scenarios {
  with_tool(() => {
    file = "section,year,Urn,Skull\nA,,10,90\nB,1750,48,52\nC,1751,54,46\nD,,90,10"
    expect table_with_top("A", file)[0].ends_with(",weak")
    expect_bad_top("D", file, against_dates)
  })
}

test "a missing --top is refused before --out is, and one against the dates after it"
    with scenarios {
  with_tool(() => {
    write_file("c.csv", three_dated)
    write_file("notes.txt", "Ask about the north wall.\n")
    expect run_command("c.csv --top Hillside -o notes.txt") == CommandResult {
      exit_code: 2,
      stderr: "seriate: --top \"Hillside\" can't be used: no section has that name\n",
    }

    expect run_command("c.csv --top 'Brook Side' -o notes.txt") == refused
    expect read_file("notes.txt") == "Ask about the north wall.\n"
    expect_bad_top("Brook Side", three_dated, against_dates)
  })
}
