// These tests run the real main on a simulated machine, and read what it prints. The rest of the
// command's tests are in main_mistakes.tests, main_out.tests and main_top.tests.
import server/scenarios { CommandResult, read_file, run_command, write_file }
import ./helpers { chart_of }

// Every run of the tool starts with these in counts.csv.
pub const counts = "section,year,Skull,Cherub,Urn\nA,,5,90,5\nB,1820,0,10,90\nC,1720,90,10,0\n"

pub fn with_tool(scene: fn()) {
  scenarios.run(main, autostart: false, files: [("counts.csv", counts)], scene)
}

pub const spanned = """
  section,year,Skull,Cherub,Urn
  Knoll,BEFORE  1750,380,20,0
  Elm Row,1700 – 1800,240,160,0
  Chapel Yard,1768-1768,80,280,40
  East Wall,1760-1850,0,200,200
  Pine Walk,after 1830,0,80,320
  New Ground,,0,0,400

  """

pub const spanned_table = """
  place,section,stones,known,earliest,latest,unsettled,direction
  1,Knoll,400,before 1750,,1750,,oldest first
  2,Elm Row,400,1700-1800,1700,1768,,oldest first
  3,Chapel Yard,400,1768,1768,1768,,oldest first
  4,East Wall,400,1760-1850,1768,1850,,oldest first
  5,Pine Walk,400,after 1830,1830,,,oldest first
  6,New Ground,400,,1830,,,oldest first

  """

pub const three_dated = """
  section,year,Skull,Cherub,Urn
  Knoll,1722,380,20,0
  Elm Row,,160,200,40
  Brook Side,1838,0,20,380

  """

const three_sections_chart: [u8] = embed "fixtures/three-sections.svg"

const sample_counts: [u8] = embed "../samples/old-hill.csv"
const sample_chart: [u8] = embed "../samples/old-hill.svg"
const example_counts: Str = embed "../samples/small.csv"
const example_chart: Str = embed "../samples/small.svg"
const readme: Str = embed "../README.md"

// The command line and the chart.

test "--help explains the command" with scenarios {
  with_tool(() => {
    expect run_command("--help").stdout.starts_with("usage: seriate [options] FILE")
    expect run_command("--help").stdout.contains("--top NAME")
  })
}

test "the counts come from a file or from standard input" with scenarios {
  with_tool(() => {
    from_file = run_command("counts.csv")
    expect from_file.exit_code == 0 and from_file.stderr == ""
    expect from_file.stdout.starts_with("<svg ") and from_file.stdout.ends_with("</svg>\n")
    expect run_command("-", input: counts) == from_file
  })
}

test "the title can be chosen" with scenarios {
  with_tool(() => {
    expect run_command("counts.csv --title Hillside").stdout.contains(">Hillside</text>")
  })
}

test "the resampling can be set, within its ranges" with scenarios {
  with_tool(() => {
    expect run_command("counts.csv --seed 9 --resamples 30 --tolerance 0").stdout
      .contains("in any of 30 resamples (seed 9)")
    expect run_command("counts.csv --resamples 0").exit_code == 2
    expect run_command("counts.csv --tolerance 101").exit_code == 2
  })
}

test "the chart is drawn with the options that were given" with scenarios {
  with_tool(() => {
    expect run_command("counts.csv --seed -9 --resamples 30 --tolerance 12 --title Hill").stdout
      == picture.draw(chart_of(counts, seed: -9, resamples: 30, tolerance: 12), "Hill")
  })
}

test "a small chart is drawn exactly, with its estimate, its star and an escaped style"
    with scenarios {
  with_tool(() => {
    file = """
      section,year,Urn & willow,Skull,Cherub
      Brook Side,after 1830,400,0,0
      Knoll,1722,0,12,0
      Elm Row,,100,100,100
      """
    expect run_command("- --title 'Old Hill'", input: file).stdout.bytes == three_sections_chart
  })
}

// After a change that's meant to alter the chart, save the charts in samples/ again, with the
// titles that these two tests give.
test "the sample's chart is the one in README.md" with scenarios {
  with_tool(() => {
    printed = run_command("- --title 'Old Hill Burying Ground'", input: sample_counts).stdout
    expect printed.bytes == sample_chart
  })
}

test "README.md's example gives the chart and the table that it shows" with scenarios {
  with_tool(() => {
    write_file("small.csv", example_counts)
    expect run_command("small.csv --title 'Old Hill' -o small.svg") == CommandResult {}
    expect read_file("small.svg") == example_chart
    for shown in [example_counts, run_command("small.csv --table").stdout] {
      expect readme.contains("\n\n    {shown.lines().join("\n    ")}\n\n")
    }
  })
}

// The table.

test "--table prints the table instead of the chart, whatever the title" with scenarios {
  with_tool(() => {
    write_file("c.csv", spanned)
    command = each("c.csv --table", "- --table", "--table c.csv --title Hill")
    expect run_command(command, input: spanned) == CommandResult { stdout: spanned_table }
  })
}

test "the table and the chart are worked out alike, with the options that were given"
    with scenarios {
  with_tool(() => {
    doubtful = "section,year,Urn,Skull\nA,,1,9\nB,1750,4,5\nC,after 1751,5,4\nD,,9,1\nE,,9,1"
    (seed, resamples, tolerance) = (each(-9, 4), each(1, 30), each(0, 60))
    command = "- --seed {seed} --resamples {resamples} --tolerance {tolerance} --title Hill"
    arranged = chart_of(doubtful, seed, resamples, tolerance)
    expect run_command(command, input: doubtful).stdout == picture.draw(arranged, "Hill")
    expect run_command("{command} --table", input: doubtful).stdout == listing.write(arranged)
  })
}

test "dates a year apart leave all in doubt, unless the tolerance allows it" with scenarios {
  with_tool(() => {
    file = """
      section,year,Skull,Urn
      Knoll,,90,10
      Elm Row,1750,52,48
      Well Path,1751,46,54
      Brook Side,,10,90
      """
    expect run_command("- --table", input: file).stdout.lines()[1..] == [
      "1,Knoll,100,,,,1 to 4,weak",
      "2,Elm Row,100,1750,1750,1750,1 to 4,weak",
      "3,Well Path,100,1751,1751,1751,1 to 4,weak",
      "4,Brook Side,100,,,,1 to 4,weak",
    ]

    tolerant = "- --table --tolerance 50 --resamples 400 --seed 7"
    expect run_command(tolerant, input: file).stdout.lines()[1..] == [
      "1,Knoll,100,,,1750,,oldest first",
      "2,Elm Row,100,1750,1750,1750,,oldest first",
      "3,Well Path,100,1751,1751,1751,,oldest first",
      "4,Brook Side,100,,1751,,,oldest first",
    ]
  })
}

test "without a direction, the top end is chosen by its name's character codes" with scenarios {
  with_tool(() => {
    file = "Skull\tYear\tCherub\tSection\tUrn\r\n380\t\t20\tapple Walk\t\r\n"
      + "40\t\t320\tElm Row\t40\r\n\t\t20\tZion Plot\t380\r\n"
    expect run_command("- --table", input: file).stdout.lines()[1..] == [
      "1,Zion Plot,400,,,,,unknown",
      "2,Elm Row,400,,,,,unknown",
      "3,apple Walk,400,,,,,unknown",
    ]
  })
}
