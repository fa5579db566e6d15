// The command line. This is the only module that reads or writes anything.
import cli
import io
import system
import ./chart
import ./doubt
import ./listing
import ./picture
import ./survey

// Orders cemetery sections by the rise and fall of their gravestone styles.
data Options {
  file: cli.FileOrDash,  // a CSV file with the columns section, year and one for each style, or -
  out: cli.File?,  // save the chart or the table here instead of printing it
  is_table: Bool,  // give a CSV table of each section's place and years instead of the SVG chart
  title: Text = "Gravestone styles in order",  // the chart's heading
  top: Text?,  // turn the order over if this section is below the middle and the dates allow it
  seed: Int = 1,  // the same seed gives the same chart
  resamples: chart.Resamples = 200,  // how many times to redraw the stones and order them again
  tolerance: doubt.Percent = 5,  // bracket sections that trade places in over this percent of those
}

Options is cli.Cli {
  file as "FILE", out as "-o --out", is_table as "--table", top as "--top NAME"
}

type Failure =
  | unreadable(io.Error)
  | mistake(survey.Mistake)
  | top_is_missing(Text)
  | top_is_against_dates(Text)
  | out_is_taken
  | unwritten(io.Error)

// Saving the chart or the table is the only write, and it's only made where `may_replace` allowed
// it.
claim never uses files except [files.read, io.save_or_print]

claim before io.save_or_print(out, _) {
  if out is some(path) {
    if listing.write called {
      last may_replace(path, true) returned true
    } else {
      last may_replace(path, false) returned true
    }
  }
}

// Totals are never drawn or listed as a section or a style.
claim before picture.draw(drawn, _) { has_no_totals(drawn) }
claim before listing.write(listed) { has_no_totals(listed) }

spec fn has_no_totals(arranged: chart.Chart) -> Bool {
  (every row in arranged.rows { not survey.is_total(row.section.name) })
    and every column in arranged.columns { not survey.is_total(column.name) }
}

// Nor is a section that nothing can place.
claim before picture.draw(drawn, _) { has_no_lone_section(drawn) }
claim before listing.write(listed) { has_no_lone_section(listed) }

spec fn has_no_lone_section(arranged: chart.Chart) -> Bool {
  survey.can_be_placed(arranged.rows.map(row => row.section))
}

// The section that --top names is never below the middle.
spec fn follows_top(arranged: chart.Chart, top: Text?) -> Bool {
  if top is some(name) { is_in_upper_half(name, arranged) }
}

spec fn is_in_upper_half(name: Str, arranged: chart.Chart) -> Bool {
  any above, row in arranged.rows {
    row.section.is_named(name) and above <= arranged.rows.size - 1 - above
  }
}

fn main() -> u8 {
  options = cli.read<Options>("seriate") catch e { return cli.report(e) }
  run(options) catch failure {
    return match failure {
      :mistake(mistake) => io.report(1, "seriate: {system.unquoted_line(mistake.message)}")
      :unreadable(e) => io.report(2, "seriate: {e}")
      :top_is_missing(name) => report_top(name, "no section has that name")
      :top_is_against_dates(name) => report_top(
        name,
        "it's below the middle, and the known dates put the older sections at the top",
      )
      :out_is_taken if options.is_table =>
        io.report(2, "seriate: --out would overwrite a file that isn't empty")
      :out_is_taken => io.report(2, "seriate: --out would overwrite a file that isn't a chart")
      :unwritten(e) if options.is_table => io.report(3, "seriate: the table wasn't written: {e}")
      :unwritten(e) => io.report(3, "seriate: the chart wasn't written: {e}")
    }
  }

  0
}

fn report_top(name: Str, reason: Str) -> u8 {
  message = "--top \"{name}\" can't be used: {reason}"
  io.report(2, "seriate: {system.unquoted_line(message)}")
}

fn run(options: Options) {
  claim before picture.draw(drawn, _) { has_no_totals(drawn) and follows_top(drawn, options.top) }
  claim before listing.write(listed) { has_no_totals(listed) and follows_top(listed, options.top) }

  claim before picture.draw(drawn, _) { has_no_lone_section(drawn) }
  claim before listing.write(listed) { has_no_lone_section(listed) }

  // --top only ever turns the whole order over.
  claim before picture.draw(drawn, _) {
    any chart.arrange(_, _) returned first {
      identical(drawn, first) or (options.top is not none and chart.is_reverse(drawn, first))
    }
  }

  claim before listing.write(listed) {
    any chart.arrange(_, _) returned first {
      identical(listed, first) or (options.top is not none and chart.is_reverse(listed, first))
    }
  }

  input = io.reader_or_stdin(options.file.path()).read_all() catch e { fail Failure.unreadable(e) }
  counted = survey.parse(input) catch e { fail Failure.mistake(e) }
  if options.top is some(name) and not counted.sections.any(section => section.is_named(name)) {
    fail Failure.top_is_missing(name)
  }

  out = options.out?.path()
  check_out(out, options.is_table)

  Options { seed, resamples, tolerance, .. } = options
  found = chart.arrange(counted, chart.Settings { seed, resamples, tolerance })
  prove has_no_totals(found)
  arranged = if options.top is some(name) { apply_top(found, name) } else { found }
  text = if options.is_table {
    listing.write(arranged)
  } else {
    picture.draw(arranged, options.title)
  }

  // The search can take minutes, and another run may have saved a table there meanwhile.
  check_out(out, options.is_table)
  io.save_or_print(out, add => add(text)) catch e { fail Failure.unwritten(e) }
}

fn apply_top(found: chart.Chart, name: Str) -> chart.Chart {
  claim if succeeds { is_in_upper_half(name, result) }
  claim if succeeds { identical(result, found) or chart.is_reverse(result, found) }
  claim if succeeds and has_no_totals(found) { has_no_totals(result) }
  claim if succeeds and has_no_lone_section(found) { has_no_lone_section(result) }

  at = found.rows.find_where(row => row.section.is_named(name))
    else panic("every section has a row")
  arranged = found.with_top(at) else fail Failure.top_is_against_dates(name)
  prove is_permutation(arranged.rows, found.rows)
  proof permutation_map(arranged.rows, found.rows, row => row.section)
  arranged
}

fn check_out(out: Path?, is_table: Bool) {
  path = out else return
  is_free = may_replace(path, is_table) catch e { fail Failure.unwritten(e) }
  if not is_free { fail Failure.out_is_taken }
}

// The counts may have come through standard input, converted on the way from a file of any format.
// And staff add notes to tables. So the only contents that are safe to replace are an earlier
// chart's, and only another chart takes their place.
fn may_replace(path: Path, is_table: Bool) -> Bool {
  // Only what was seen allows it, and never a failure to look.
  claim if succeeds and result {
    any io.stat(looked_at) returned found {
      looked_at == path
        and if found is some(seen) and seen.kind is :file and seen.size > 0 {
          not is_table and any io.read(opened, _) returned contents {
            opened == path and picture.is_drawing(contents)
          }
        }
    }
  }

  stat = io.stat(path) else return true
  stat.kind is not :file or stat.size == 0 or (not is_table and picture.is_drawing(io.read(path)))
}
