// These tests run the real main on a simulated machine.
import file_details
import sim
import server/scenarios {
  CommandResult, check_all_or_nothing, main_host, read_file, read_file_bytes, run_command,
  write_file,
}
import ./helpers { chart_of }
import ./svg_reader { content, elements }

const counts = "section,year,Skull,Cherub,Urn\nA,,5,90,5\nB,1820,0,10,90\nC,1720,90,10,0\n"

const refused = CommandResult {
  exit_code: 2,
  stderr: "seriate: --out would overwrite a file that isn't a chart\n",
}

const table_refused = CommandResult {
  exit_code: 2,
  stderr: "seriate: --out would overwrite a file that isn't empty\n",
}

fn with_tool(scene: fn()) {
  scenarios.run(main, autostart: false, files: [("counts.csv", counts)], scene)
}

test "the counts come from a file or from standard input" with scenarios {
  with_tool(() => {
    from_file = run_command("counts.csv")
    expect from_file.exit_code == 0 and from_file.stderr == ""
    expect from_file.stdout.starts_with("<svg ") and from_file.stdout.ends_with("</svg>\n")
    expect run_command("-", input: counts) == from_file
  })
}

test "a mistake in the counts exits with 1, and a file that can't be read with 2" with scenarios {
  with_tool(() => {
    expect run_command("-", input: "section,year,Urn\nA,1\n")
      == CommandResult { exit_code: 1, stderr: "seriate: line 2: expected 3 cells, but found 2\n" }
    expect run_command("x")
      == CommandResult { exit_code: 2, stderr: "seriate: \"x\": no such file or folder\n" }
  })
}

// However the counts come in and the chart would go out, there's the message and nothing else.
fn expect_mistake(file: Str, message: Str) {
  write_file("c.csv", file)
  for command in ["c.csv", "-", "c.csv -o chart.svg", "c.csv --table", "- --table -o chart.svg"] {
    expect run_command(command, input: file)
      == CommandResult { exit_code: 1, stderr: "seriate: {message}\n" }
  }

  expect read_file("chart.svg") is none
}

test "a column of totals is refused" with scenarios {
  with_tool(() => {
    advice = "looks like totals, so remove that column, or rename it if it's a real style"
    rows = "Knoll,1722,36,4,0,40\nElm Row,,10,25,5,40\nEast Wall,1805,0,10,30,40\n"
    expect_mistake("section,year,Skull,Cherub,Urn,Total\n{rows}", "line 1: \"Total\" {advice}")
    expect_mistake(
      "\nsum;section;year;Skull;Cherub\n7;Knoll;1722;36;4\n",
      "line 2: \"sum\" {advice}",
    )
  })
}

test "a row of totals is refused" with scenarios {
  with_tool(() => {
    advice = "looks like totals, so remove that row, or rename it if it's a real section"
    start = "section,year,Skull,Cherub,Urn\nKnoll,1722,36,4,0\n"
    expect_mistake(
      start + "Elm Row,,10,25,5\nEast Wall,1805,0,10,30\n GRAND  total ,,46,39,35\n",
      "line 5: \"GRAND total\" {advice}",
    )
    expect_mistake(
      start + "Subtotal,1750,1,2,3\nEast Wall,1805,0,10,30\n",
      "line 3: \"Subtotal\" {advice}",
    )
  })
}

test "a short year is refused" with scenarios {
  with_tool(() => {
    header = "section,year,Skull,Cherub,Urn\n"
    expect_mistake(
      header + "Knoll,1722,36,4,0\nElm Row,,10,25,5\nEast Wall,95,0,10,30\n",
      "line 4: {survey.year_rule}, not \"95\"",
    )
    expect_mistake(header + "Knoll,999,36,4,0\n", "line 2: {survey.year_rule}, not \"999\"")
    expect_mistake(
      header + "Knoll,1700-1750,36,4,0\nElm Row,1790-95,10,25,5\n",
      "line 3: {survey.year_rule}, not \"1790-95\"",
    )
  })
}

test "an undated section with a style of its own is refused" with scenarios {
  with_tool(() => {
    file = """
      section,year,Skull,Cherub,Urn,Flag
      Knoll,1722,900,100,,0
      Elm Row,1770,200,600,200,
      Veterans,,0,,,60
      Brook Side,1820,,100,900,0
      """
    expect_mistake(file, "line 4: section \"Veterans\" {survey.lone_advice}")
  })
}

test "a section with a style of its own is listed if it has a date, or is the only one"
    with scenarios {
  with_tool(() => {
    file = """
      section,year,Skull,Cherub,Urn,Flag
      Knoll,1722,900,100,,
      Elm Row,,200,600,200,
      Brook Side,1820,,100,900,
      Veterans,after 1865,,,,60
      """
    expect run_command("- --table", input: file).stdout.lines()[1..] == [
      "1,Knoll,1000,1722,1722,1722,,oldest first",
      "2,Elm Row,1000,,1722,1820,,oldest first",
      "3,Brook Side,1000,1820,1820,1820,,oldest first",
      "4,Veterans,60,after 1865,1865,,,oldest first",
    ]

    alone = "section,year,Skull,Cherub,Urn,Flag\nVeterans,,,,,60\n"
    expect run_command("- --table", input: alone).stdout.lines()[1..]
      == ["1,Veterans,60,,,,,unknown"]
  })
}

test "longer names are charted, and so are the first and last years" with scenarios {
  with_tool(() => {
    rows = "Total Abstinence Plot,1000,3,1,4\nSumner Lot,9999,1,5,6\nEast Wall,,4,6,10\n"
    write_file("c.csv", "section,year,Skull,Summit cross,Totally plain\n{rows}")
    expect run_command("c.csv -o chart.svg") == CommandResult {}
    expect read_file("chart.svg") is some(saved) and saved.contains(">Total Abstinence Plot<")
  })
}

test "the title can be chosen" with scenarios {
  with_tool(() => {
    expect run_command("counts.csv --title Hillside").stdout.contains(">Hillside</text>")
  })
}

test "the resampling can be set, within its ranges" with scenarios {
  with_tool(() => {
    expect run_command("counts.csv --seed 9 --resamples 30 --tolerance 0").stdout
      .contains("in any of 30 resamples (seed 9)")
    expect run_command("counts.csv --resamples 0").exit_code == 2
    expect run_command("counts.csv --tolerance 101").exit_code == 2
  })
}

test "the chart is drawn with the options that were given" with scenarios {
  with_tool(() => {
    expect run_command("counts.csv --seed -9 --resamples 30 --tolerance 12 --title Hill").stdout
      == picture.draw(chart_of(counts, seed: -9, resamples: 30, tolerance: 12), "Hill")
  })
}

test "--out saves what would be printed" with scenarios {
  with_tool(() => {
    write_file("chart.svg", each("", run_command("counts.csv --title Earlier").stdout))
    expect run_command("counts.csv -o chart.svg") == CommandResult {}
    expect read_file("chart.svg") == run_command("counts.csv").stdout
    expect run_command("counts.csv -o missing/chart.svg").exit_code == 3
  })
}

test "--out never overwrites the counts" with scenarios {
  with_tool(() => {
    expect run_command(each("counts.csv -o ./counts.csv", "- -o counts.csv"), input: counts)
      == refused
    expect read_file("counts.csv") == counts
  })
}

test "--out spares counts that were changed on their way in, and another survey's" with scenarios {
  with_tool(() => {
    // As in `grep -v Empty all.csv | seriate - -o all.csv`.
    all = counts + "Empty,,0,0,0\n"
    write_file("all.csv", all)
    expect run_command(each("- -o all.csv", "counts.csv -o all.csv"), input: counts) == refused
    expect read_file("all.csv") == all
  })
}

test "--out spares counts that had to be converted on their way in" with scenarios {
  with_tool(() => {
    // As in `tail -n +2 kept.csv | seriate - -o kept.csv`, or the same with sed or iconv.
    kept = each(
      concat(["Old Hill, as counted in May\n", counts]),
      concat([counts.replace("section", "plot")]),
      concat([[0xff, 0xfe], counts.bytes.flat_map(byte => [byte, 0])]),
      concat(["\u{feff};;\r\nUrn; Year ;SECTION\r\n4;1801;\"Old yard"]),
      concat(["section,year,St", [0xe8], "le\nA,,1"]),
    )

    write_file("kept.csv", kept)
    expect run_command("- -o kept.csv", input: counts) == refused
    expect read_file_bytes("kept.csv") == kept
  })
}

test "--out spares a file that only begins as a chart does" with scenarios {
  with_tool(() => {
    start = "<svg xmlns='http://www.w3.org/2000/svg' width='"
    kept = each(
      start,
      start + "9'><text>{counts}</text></svg>\n",
      run_command("counts.csv").stdout + counts,
    )
    write_file("kept", kept)
    expect run_command("counts.csv -o kept") == refused and read_file("kept") == kept
  })
}

test "--out spares counts that have a chart after them" with scenarios {
  with_tool(() => {
    // As `seriate c.csv >> kept.csv` leaves them.
    small = "section,year,Skull\nA,1700,1\n"
    write_file("c.csv", small)
    kept = small + run_command("c.csv").stdout
    write_file("kept.csv", kept)
    expect run_command("c.csv -o kept.csv") == refused and read_file("kept.csv") == kept
  })
}

test "--out spares counts that are between two charts" with scenarios {
  with_tool(() => {
    printed = run_command("counts.csv").stdout
    kept = printed + counts + printed
    write_file("kept", kept)
    expect run_command("counts.csv -o kept") == refused and read_file("kept") == kept
  })
}

type Contents = List<u8> where it.size > 0

// Counts can be kept in any format, so a chart is the only thing that's known not to hold any.
test "--out leaves alone whatever isn't a chart" (kept: Contents) with scenarios {
  with_tool(() => {
    write_file("kept", kept)
    expect run_command("counts.csv -o kept --resamples 1") == refused
    expect read_file_bytes("kept") == kept
  })
}

type Piece = counts | chart | cut_short(percent: PartWay)
type PartWay = Int where 1 <= it <= 99
type Pieces = List<Piece> where it.size <= 4

test "--out replaces what >> has built up only if it's all whole charts" (pieces: Pieces)
    with scenarios {
  with_tool(() => {
    command = "counts.csv --resamples 1 --title '<svg </svg>'"
    printed = run_command(command).stdout
    var kept = ""
    for piece in pieces {
      kept.add(match piece {
        :counts => counts
        :chart => printed
        :cut_short(percent) => printed.first_bytes(printed.size * percent / 100)
      })
    }

    write_file("kept", kept)
    ended = run_command("{command} -o kept")
    if pieces.all(piece => piece is :chart) {
      expect ended == CommandResult {} and read_file("kept") == printed
    } else {
      expect ended == refused and read_file("kept") == kept
    }
  })
}

fn set_mode(path: Path, mode: Int) {
  main_host().edit_disk(disk => {
    with Fs, Disk, FileInfo, FileControl = edit disk { file_details.chmod(path, mode) }
  })
}

test "--out spares counts that it can't read, though it could replace them" with scenarios {
  with_tool(() => {
    write_file("kept.csv", counts)
    set_mode("kept.csv", each(0o200, 0o000))
    expect run_command("counts.csv -o kept.csv") == CommandResult {
      exit_code: 3,
      stderr: "seriate: the chart wasn't written: \"kept.csv\": access is denied\n",
    }

    expect read_file("kept.csv") == counts
  })
}

test "--out spares counts whichever call to the disk fails" with scenarios {
  with_tool(() => {
    write_file("kept.csv", counts)
    calls_before = each(0..20)
    main_host().edit_disk(disk => { disk.failing_calls = [calls_before] })
    ended = run_command("- -o kept.csv", input: counts)
    has_failed = main_host().edit_disk(disk => disk.failing_calls.is_empty())
    expect ended.exit_code == if has_failed { 3 } else { 2 }
    expect calls_before < 19 or not has_failed  // So every call has had its turn.
    expect read_file("kept.csv") == counts
  })
}

test "--out replaces an earlier chart" with scenarios {
  with_tool(() => {
    expect run_command("counts.csv -o chart.svg --title a,section,year,b") == CommandResult {}
    expect run_command("counts.csv -o chart.svg") == CommandResult {}
    expect read_file("chart.svg") == run_command("counts.csv").stdout
  })
}

test "whatever fails, the saved chart is the old one or the new one" with scenarios {
  with_tool(() => {
    write_file("chart.svg", run_command("counts.csv --title Earlier").stdout)
    check_all_or_nothing("counts.csv -o chart.svg --resamples 1")
  })
}

const spanned = """
  section,year,Skull,Cherub,Urn
  Knoll,BEFORE  1750,380,20,0
  Elm Row,1700 – 1800,240,160,0
  Chapel Yard,1768-1768,80,280,40
  East Wall,1760-1850,0,200,200
  Pine Walk,after 1830,0,80,320
  New Ground,,0,0,400

  """

const spanned_table = """
  place,section,stones,known,earliest,latest,unsettled,direction
  1,Knoll,400,before 1750,,1750,,oldest first
  2,Elm Row,400,1700-1800,1700,1768,,oldest first
  3,Chapel Yard,400,1768,1768,1768,,oldest first
  4,East Wall,400,1760-1850,1768,1850,,oldest first
  5,Pine Walk,400,after 1830,1830,,,oldest first
  6,New Ground,400,,1830,,,oldest first

  """

test "--table prints the table instead of the chart, whatever the title" with scenarios {
  with_tool(() => {
    write_file("c.csv", spanned)
    command = each("c.csv --table", "- --table", "--table c.csv --title Hill")
    expect run_command(command, input: spanned) == CommandResult { stdout: spanned_table }
  })
}

test "the table and the chart are worked out alike, with the options that were given"
    with scenarios {
  with_tool(() => {
    doubtful = "section,year,Urn,Skull\nA,,1,9\nB,1750,4,5\nC,after 1751,5,4\nD,,9,1\nE,,9,1"
    (seed, resamples, tolerance) = (each(-9, 4), each(1, 30), each(0, 60))
    command = "- --seed {seed} --resamples {resamples} --tolerance {tolerance} --title Hill"
    arranged = chart_of(doubtful, seed, resamples, tolerance)
    expect run_command(command, input: doubtful).stdout == picture.draw(arranged, "Hill")
    expect run_command("{command} --table", input: doubtful).stdout == listing.write(arranged)
  })
}

test "dates a year apart leave all in doubt, unless the tolerance allows it" with scenarios {
  with_tool(() => {
    file = """
      section,year,Skull,Urn
      Knoll,,90,10
      Elm Row,1750,52,48
      Well Path,1751,46,54
      Brook Side,,10,90
      """
    expect run_command("- --table", input: file).stdout.lines()[1..] == [
      "1,Knoll,100,,,,1 to 4,weak",
      "2,Elm Row,100,1750,1750,1750,1 to 4,weak",
      "3,Well Path,100,1751,1751,1751,1 to 4,weak",
      "4,Brook Side,100,,,,1 to 4,weak",
    ]

    tolerant = "- --table --tolerance 50 --resamples 400 --seed 7"
    expect run_command(tolerant, input: file).stdout.lines()[1..] == [
      "1,Knoll,100,,,1750,,oldest first",
      "2,Elm Row,100,1750,1750,1750,,oldest first",
      "3,Well Path,100,1751,1751,1751,,oldest first",
      "4,Brook Side,100,,1751,,,oldest first",
    ]
  })
}

test "without a direction, the top end is chosen by its name's character codes" with scenarios {
  with_tool(() => {
    file = "Skull\tYear\tCherub\tSection\tUrn\r\n380\t\t20\tapple Walk\t\r\n"
      + "40\t\t320\tElm Row\t40\r\n\t\t20\tZion Plot\t380\r\n"
    expect run_command("- --table", input: file).stdout.lines()[1..] == [
      "1,Zion Plot,400,,,,,unknown",
      "2,Elm Row,400,,,,,unknown",
      "3,apple Walk,400,,,,,unknown",
    ]
  })
}

test "--out saves a table in a new file or an empty one" with scenarios {
  with_tool(() => {
    if each(false, true) { write_file("t.csv", "") }
    expect run_command("- --table -o t.csv", input: spanned) == CommandResult {}
    expect read_file("t.csv") == spanned_table

    write_file("c.csv", three_dated)
    expect run_command("{each("counts.csv", "c.csv")} --table -o missing/t.csv") == CommandResult {
      exit_code: 3,
      stderr: "seriate: the table wasn't written: \"missing/t.csv\": no such file or folder\n",
    }
  })
}

test "a table never replaces a chart" with scenarios {
  with_tool(() => {
    write_file("c.csv", spanned)
    expect run_command("c.csv -o chart.svg") == CommandResult {}
    expect run_command("c.csv --table -o chart.svg") == table_refused
    expect read_file("chart.svg") == run_command("c.csv").stdout
  })
}

test "a table replaces nothing that isn't empty, even if it can't be read" (kept: Contents)
    with scenarios {
  with_tool(() => {
    write_file("kept", kept)
    set_mode("kept", each(0o600, 0o200))
    expect run_command("counts.csv --table -o kept --resamples 1") == table_refused
    expect read_file_bytes("kept") == kept
  })
}

test "--out never replaces a table, with or without notes or a chart beside it" with scenarios {
  with_tool(() => {
    write_file("c.csv", spanned)
    printed = run_command("c.csv").stdout
    kept = each(
      spanned_table,
      spanned_table + "Ask the sexton\n",
      spanned_table + printed,
      printed + spanned_table,
    )
    write_file("kept", kept)
    expect run_command("c.csv -o kept") == refused
    expect run_command("c.csv --table -o kept") == table_refused
    expect read_file("kept") == kept
  })
}

test "--out spares a table that another run saves during the search" with scenarios {
  with_tool(() => {
    (command, expected) = each(("- -o t.csv", refused), ("- --table -o t.csv", table_refused))

    // The first operation is the look at t.csv before the search, so the second comes after it.
    (slow, quick) = sim.pause_at_file_operation(
      2,
      1m,
      () => run_command(command, input: counts),
      _ => run_command("- --table -o t.csv", input: spanned),
    )

    expect quick == CommandResult {} and slow == expected
    expect read_file("t.csv") == spanned_table
  })
}

test "whatever fails, a table is saved whole or not at all" with scenarios {
  with_tool(() => {
    if each(false, true) { write_file("t.csv", "") }
    check_all_or_nothing("counts.csv --table -o t.csv --resamples 1")
  })
}

// Without --top, Brook Side is first and Knoll is last.
const undated = """
  section,year,Skull,Cherub,Urn
  Knoll,,380,20,0
  Well Path,,240,160,0
  Chapel Yard,,80,280,40
  Elm Row,,0,160,240
  Brook Side,,0,20,380

  """

// Returns what --table prints with this --top, below the header.
fn table_with_top(name: Str, file: Str) -> List<Text> {
  ended = run_command("- --table --top '{name}'", input: file)
  expect ended.exit_code == 0 and ended.stderr == ""
  expect ended.stdout.lines()[0] == "place,section,stones,known,earliest,latest,unsettled,direction"
  ended.stdout.lines()[1..].map(line => "{line}")
}

test "--top turns the order over for a section that's below the middle" with scenarios {
  with_tool(() => {
    expect table_with_top("Knoll", undated) == [
      "1,Knoll,400,,,,,unknown",
      "2,Well Path,400,,,,,unknown",
      "3,Chapel Yard,400,,,,,unknown",
      "4,Elm Row,400,,,,,unknown",
      "5,Brook Side,400,,,,,unknown",
    ]
  })
}

test "--top matches a name in any case and spacing, and doesn't move it among the others"
    with scenarios {
  with_tool(() => {
    expect table_with_top(" well  PATH", undated.replace("Yard,", "Yard,1768")) == [
      "1,Knoll,400,,,,,unknown",
      "2,Well Path,400,,,,,unknown",
      "3,Chapel Yard,400,1768,1768,1768,,unknown",
      "4,Elm Row,400,,,,,unknown",
      "5,Brook Side,400,,,,,unknown",
    ]
    expect table_with_top("E\u{301}GLISE\u{a0}\tnord", undated.replace("Knoll", "église  Nord"))[0]
      == "1,église Nord,400,,,,,unknown"
  })
}

test "--top changes nothing for a section that's in the middle or above it" with scenarios {
  with_tool(() => {
    name = each("Chapel Yard", "Elm Row", "Brook Side")
    expect run_command("- --top '{name}'", input: undated) == run_command("-", input: undated)
    expect table_with_top(name, undated) == [
      "1,Brook Side,400,,,,,unknown",
      "2,Elm Row,400,,,,,unknown",
      "3,Chapel Yard,400,,,,,unknown",
      "4,Well Path,400,,,,,unknown",
      "5,Knoll,400,,,,,unknown",
    ]
  })
}

test "--top turns the brackets and the styles over too" with scenarios {
  with_tool(() => {
    file = """
      section,year,Obelisk,Urn,Skull,Cherub
      Knoll,,0,0,380,20
      Well Path,,0,0,204,196
      Chapel Yard,,0,0,200,200
      Elm Row,,0,120,40,240
      Pine Walk,,0,280,0,120
      Brook Side,,0,380,0,20
      """
    expect table_with_top("Knoll", file) == [
      "1,Knoll,400,,,,,unknown",
      "2,Well Path,400,,,,2 to 3,unknown",
      "3,Chapel Yard,400,,,,2 to 3,unknown",
      "4,Elm Row,400,,,,,unknown",
      "5,Pine Walk,400,,,,,unknown",
      "6,Brook Side,400,,,,,unknown",
    ]

    expect run_command("- --top Knoll -o chart.svg", input: file) == CommandResult {}
    saved = read_file("chart.svg") else panic("the chart was saved")
    expect elements(saved, "style").map(content) == ["Skull", "Cherub", "Urn", "Obelisk"]
  })
}

test "--top turns over dates that all overlap" with scenarios {
  with_tool(() => {
    file = """
      section,year,Skull,Cherub,Urn
      Knoll,1750-1790,380,20,0
      Elm Row,,160,200,40
      Chapel Yard,1790,20,180,200
      Brook Side,after 1790,0,20,380
      """
    expect table_with_top("Elm Row", file) == [
      "1,Knoll,400,1750-1790,1750,1790,,unknown",
      "2,Elm Row,400,,,,,unknown",
      "3,Chapel Yard,400,1790,1790,1790,,unknown",
      "4,Brook Side,400,after 1790,1790,,,unknown",
    ]
  })
}

const anchored = undated.replace("Knoll,", "Knoll,1722").replace("Row,", "Row,1838")

test "--top is allowed where it agrees with the dates" with scenarios {
  with_tool(() => {
    expect table_with_top(each("Knoll", "Well Path", "Chapel Yard"), anchored) == [
      "1,Knoll,400,1722,1722,1722,,oldest first",
      "2,Well Path,400,,1722,1838,,oldest first",
      "3,Chapel Yard,400,,1722,1838,,oldest first",
      "4,Elm Row,400,1838,1838,1838,,oldest first",
      "5,Brook Side,400,,1838,,,oldest first",
    ]
  })
}

// However the result would go out, there's the message and nothing else.
fn expect_bad_top(name: Str, file: Str, reason: Str) {
  earlier = run_command("counts.csv").stdout
  write_file("earlier.svg", earlier)
  for options in ["", "--table", "-o new", "--table -o new", "-o earlier.svg"] {
    expect run_command("- --top '{name}' {options}", input: file) == CommandResult {
      exit_code: 2,
      stderr: "seriate: --top \"{name}\" can't be used: {reason}\n",
    }
  }

  expect read_file("new") is none and read_file("earlier.svg") == earlier
}

test "--top is refused if no section has that name" with scenarios {
  with_tool(() => {
    name = each("Hillside", "Well", "WellPath", "Skull", "section", "", " ")
    expect_bad_top(name, undated, "no section has that name")
  })
}

const against_dates = "it's below the middle, and the known dates put the older sections at the top"

test "--top is refused if it would put later dates above earlier ones" with scenarios {
  with_tool(() => {
    expect_bad_top(each("Elm Row", "brook side"), anchored, against_dates)
  })
}

test "--top is refused even if the dates only fix the direction weakly" with scenarios {
  with_tool(() => {
    file = "section,year,Urn,Skull\nA,,10,90\nB,1750,48,52\nC,1751,54,46\nD,,90,10"
    expect table_with_top("A", file)[0].ends_with(",weak")
    expect_bad_top("D", file, against_dates)
  })
}

const three_dated = """
  section,year,Skull,Cherub,Urn
  Knoll,1722,380,20,0
  Elm Row,,160,200,40
  Brook Side,1838,0,20,380

  """

test "a missing --top is refused before --out is, and one against the dates after it"
    with scenarios {
  with_tool(() => {
    write_file("c.csv", three_dated)
    write_file("notes.txt", "Ask about the north wall.\n")
    expect run_command("c.csv --top Hillside -o notes.txt") == CommandResult {
      exit_code: 2,
      stderr: "seriate: --top \"Hillside\" can't be used: no section has that name\n",
    }

    expect run_command("c.csv --top 'Brook Side' -o notes.txt") == refused
    expect read_file("notes.txt") == "Ask about the north wall.\n"
    expect_bad_top("Brook Side", three_dated, against_dates)
  })
}

test "a mistake in the counts is reported before a missing --top or a taken --out" with scenarios {
  with_tool(() => {
    expect run_command("- --top Hillside -o counts.csv", input: "section,year,Urn\nA,1\n")
      == CommandResult { exit_code: 1, stderr: "seriate: line 2: expected 3 cells, but found 2\n" }
  })
}

const three_sections_chart: [u8] = embed "fixtures/three-sections.svg"

test "a small chart is drawn exactly, with its estimate, its star and an escaped style"
    with scenarios {
  with_tool(() => {
    file = """
      section,year,Urn & willow,Skull,Cherub
      Brook Side,after 1830,400,0,0
      Knoll,1722,0,12,0
      Elm Row,,100,100,100
      """
    expect run_command("- --title 'Old Hill'", input: file).stdout.bytes == three_sections_chart
  })
}

const sample_counts: [u8] = embed "../samples/old-hill.csv"
const sample_chart: [u8] = embed "../samples/old-hill.svg"

// After a change that's meant to alter the chart, make it again with README.md's command.
test "the sample's chart is the one in README.md" with scenarios {
  with_tool(() => {
    printed = run_command("- --title 'Old Hill Burying Ground'", input: sample_counts).stdout
    expect printed.bytes == sample_chart
  })
}

test "--help explains the command" with scenarios {
  with_tool(() => {
    expect run_command("--help").stdout.starts_with("usage: seriate [options] FILE")
    expect run_command("--help").stdout.contains("--top NAME")
  })
}
