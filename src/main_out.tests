// What the command saves with --out, and what it never replaces.
import file_details
import sim
import server/scenarios {
  CommandResult, check_all_or_nothing, main_host, read_file, read_file_bytes, run_command,
  write_file,
}
import ./main { counts, spanned, spanned_table, three_dated, with_tool }

pub const refused = CommandResult {
  exit_code: 2,
  stderr: "seriate: --out would overwrite a file that isn't a chart\n",
}

const table_refused = CommandResult {
  exit_code: 2,
  stderr: "seriate: --out would overwrite a file that isn't empty\n",
}

type Contents = List<u8> where it.size > 0

type Piece = counts | chart | cut_short(percent: PartWay)
type PartWay = Int where 1 <= it <= 99
type Pieces = List<Piece> where it.size <= 4

fn set_mode(path: Path, mode: Int) {
  main_host().edit_disk(disk => {
    with Fs, Disk, FileInfo, FileControl = edit disk { file_details.chmod(path, mode) }
  })
}

// What's saved.

test "--out saves what would be printed" with scenarios {
  with_tool(() => {
    write_file("chart.svg", each("", run_command("counts.csv --title Earlier").stdout))
    expect run_command("counts.csv -o chart.svg") == CommandResult {}
    expect read_file("chart.svg") == run_command("counts.csv").stdout
    expect run_command("counts.csv -o missing/chart.svg").exit_code == 3
  })
}

test "--out replaces an earlier chart" with scenarios {
  with_tool(() => {
    expect run_command("counts.csv -o chart.svg --title a,section,year,b") == CommandResult {}
    expect run_command("counts.csv -o chart.svg") == CommandResult {}
    expect read_file("chart.svg") == run_command("counts.csv").stdout
  })
}

test "--out saves a table in a new file or an empty one" with scenarios {
  with_tool(() => {
    if each(false, true) { write_file("t.csv", "") }
    expect run_command("- --table -o t.csv", input: spanned) == CommandResult {}
    expect read_file("t.csv") == spanned_table

    write_file("c.csv", three_dated)
    expect run_command("{each("counts.csv", "c.csv")} --table -o missing/t.csv") == CommandResult {
      exit_code: 3,
      stderr: "seriate: the table wasn't written: \"missing/t.csv\": no such file or folder\n",
    }
  })
}

// What a chart never replaces.

test "--out never overwrites the counts" with scenarios {
  with_tool(() => {
    expect run_command(each("counts.csv -o ./counts.csv", "- -o counts.csv"), input: counts)
      == refused
    expect read_file("counts.csv") == counts
  })
}

test "--out spares counts that were changed on their way in, and another survey's" with scenarios {
  with_tool(() => {
    // As in `grep -v Empty all.csv | seriate - -o all.csv`.
    all = counts + "Empty,,0,0,0\n"
    write_file("all.csv", all)
    expect run_command(each("- -o all.csv", "counts.csv -o all.csv"), input: counts) == refused
    expect read_file("all.csv") == all
  })
}

test "--out spares counts that had to be converted on their way in" with scenarios {
  with_tool(() => {
    // As in `tail -n +2 kept.csv | seriate - -o kept.csv`, or the same with sed or iconv.
    kept = each(
      concat(["Old Hill, as counted in May\n", counts]),
      concat([counts.replace("section", "plot")]),
      concat([[0xff, 0xfe], counts.bytes.flat_map(byte => [byte, 0])]),
      concat(["\u{feff};;\r\nUrn; Year ;SECTION\r\n4;1801;\"Old yard"]),
      concat(["section,year,St", [0xe8], "le\nA,,1"]),
    )

    write_file("kept.csv", kept)
    expect run_command("- -o kept.csv", input: counts) == refused
    expect read_file_bytes("kept.csv") == kept
  })
}

test "--out spares a file that only begins as a chart does" with scenarios {
  with_tool(() => {
    start = "<svg xmlns='http://www.w3.org/2000/svg' width='"
    kept = each(
      start,
      start + "9'><text>{counts}</text></svg>\n",
      run_command("counts.csv").stdout + counts,
    )
    write_file("kept", kept)
    expect run_command("counts.csv -o kept") == refused and read_file("kept") == kept
  })
}

test "--out spares counts that have a chart after them" with scenarios {
  with_tool(() => {
    // As `seriate c.csv >> kept.csv` leaves them.
    small = "section,year,Skull\nA,1700,1\n"
    write_file("c.csv", small)
    kept = small + run_command("c.csv").stdout
    write_file("kept.csv", kept)
    expect run_command("c.csv -o kept.csv") == refused and read_file("kept.csv") == kept
  })
}

test "--out spares counts that are between two charts" with scenarios {
  with_tool(() => {
    printed = run_command("counts.csv").stdout
    kept = printed + counts + printed
    write_file("kept", kept)
    expect run_command("counts.csv -o kept") == refused and read_file("kept") == kept
  })
}

// Counts can be kept in any format, so a chart is the only thing that's known not to hold any.
test "--out leaves alone whatever isn't a chart" (kept: Contents) with scenarios {
  with_tool(() => {
    write_file("kept", kept)
    expect run_command("counts.csv -o kept --resamples 1") == refused
    expect read_file_bytes("kept") == kept
  })
}

test "--out replaces what >> has built up only if it's all whole charts" (pieces: Pieces)
    with scenarios {
  with_tool(() => {
    command = "counts.csv --resamples 1 --title '<svg </svg>'"
    printed = run_command(command).stdout
    var kept = ""
    for piece in pieces {
      kept.add(match piece {
        :counts => counts
        :chart => printed
        :cut_short(percent) => printed.first_bytes(printed.size * percent / 100)
      })
    }

    write_file("kept", kept)
    ended = run_command("{command} -o kept")
    if pieces.all(piece => piece is :chart) {
      expect ended == CommandResult {} and read_file("kept") == printed
    } else {
      expect ended == refused and read_file("kept") == kept
    }
  })
}

test "--out spares counts that it can't read, though it could replace them" with scenarios {
  with_tool(() => {
    write_file("kept.csv", counts)
    set_mode("kept.csv", each(0o200, 0o000))
    expect run_command("counts.csv -o kept.csv") == CommandResult {
      exit_code: 3,
      stderr: "seriate: the chart wasn't written: \"kept.csv\": access is denied\n",
    }

    expect read_file("kept.csv") == counts
  })
}

// A table replaces nothing that isn't empty, and nothing replaces a table.

test "a table never replaces a chart" with scenarios {
  with_tool(() => {
    write_file("c.csv", spanned)
    expect run_command("c.csv -o chart.svg") == CommandResult {}
    expect run_command("c.csv --table -o chart.svg") == table_refused
    expect read_file("chart.svg") == run_command("c.csv").stdout
  })
}

test "a table replaces nothing that isn't empty, even if it can't be read" (kept: Contents)
    with scenarios {
  with_tool(() => {
    write_file("kept", kept)
    set_mode("kept", each(0o600, 0o200))
    expect run_command("counts.csv --table -o kept --resamples 1") == table_refused
    expect read_file_bytes("kept") == kept
  })
}

test "--out never replaces a table, with or without notes or a chart beside it" with scenarios {
  with_tool(() => {
    write_file("c.csv", spanned)
    printed = run_command("c.csv").stdout
    kept = each(
      spanned_table,
      spanned_table + "Ask the sexton\n",
      spanned_table + printed,
      printed + spanned_table,
    )
    write_file("kept", kept)
    expect run_command("c.csv -o kept") == refused
    expect run_command("c.csv --table -o kept") == table_refused
    expect read_file("kept") == kept
  })
}

test "--out spares a table that another run saves during the search" with scenarios {
  with_tool(() => {
    (command, expected) = each(("- -o t.csv", refused), ("- --table -o t.csv", table_refused))

    // The first operation is the look at t.csv before the search, so the second comes after it.
    (slow, quick) = sim.pause_at_file_operation(
      2,
      1m,
      () => run_command(command, input: counts),
      _ => run_command("- --table -o t.csv", input: spanned),
    )

    expect quick == CommandResult {} and slow == expected
    expect read_file("t.csv") == spanned_table
  })
}

// When the disk fails.

test "--out spares counts whichever call to the disk fails" with scenarios {
  with_tool(() => {
    write_file("kept.csv", counts)
    calls_before = each(0..20)
    main_host().edit_disk(disk => { disk.failing_calls = [calls_before] })
    ended = run_command("- -o kept.csv", input: counts)
    has_failed = main_host().edit_disk(disk => disk.failing_calls.is_empty())
    expect ended.exit_code == if has_failed { 3 } else { 2 }
    expect calls_before < 19 or not has_failed  // So every call has had its turn.
    expect read_file("kept.csv") == counts
  })
}

test "whatever fails, the saved chart is the old one or the new one" with scenarios {
  with_tool(() => {
    write_file("chart.svg", run_command("counts.csv --title Earlier").stdout)
    check_all_or_nothing("counts.csv -o chart.svg --resamples 1")
  })
}

test "whatever fails, a table is saved whole or not at all" with scenarios {
  with_tool(() => {
    if each(false, true) { write_file("t.csv", "") }
    check_all_or_nothing("counts.csv --table -o t.csv --resamples 1")
  })
}
