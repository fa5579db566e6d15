// The command line. This is the only module that reads or writes anything.
import cli
import io
import system
import ./chart { Chart }
import ./doubt
import ./listing
import ./picture
import ./survey { Section, Survey }

// Orders cemetery sections by the rise and fall of their gravestone styles.
data Options {
  file: cli.FileOrDash,  // a CSV file with the columns section, year and one for each style, or -
  out: cli.File?,  // save the chart or the table here instead of printing it
  is_table: Bool,  // give a CSV table of each section's place and years instead of the SVG chart
  title: Text = "Gravestone styles in order",  // the chart's heading
  top: Text?,  // turn the order over if this section is below the middle and the dates allow it
  seed: Int = 1,  // the same seed gives the same chart
  resamples: chart.Resamples = 200,  // how many times to redraw the stones and order them again
  tolerance: doubt.Percent = 5,  // bracket sections that trade places in over this percent of those
}

Options is cli.Cli {
  file as "FILE", out as "-o --out", is_table as "--table", top as "--top NAME"
}

// What the command gives, and the messages' words for it and for what a file must be to make way.
table Output | noun: LogLine | replaceable: LogLine {
  chart      | "chart"       | "a chart"
  table      | "table"       | "empty"
}

fn Options.output(self) -> Output {
  if @is_table { :table } else { :chart }
}

// The section that --top names, and that name as it was typed.
type Top { section: Section, typed: Text }

type Failure =
  | unreadable(io.Error)
  | mistake(survey.Mistake)
  | top_is_missing(Text)
  | top_is_against_dates(Text)
  | out_is_taken
  | unwritten(io.Error)

fn main() -> u8 {
  options = cli.read<Options>("seriate") catch e { return cli.report(e) }
  run(options) catch failure { return report(failure, options.output()) }
  0
}

// The order of these steps decides which refusal comes first. The search can take minutes, so
// whatever can be checked without it is checked before it.
fn run(options: Options) {
  Options { seed, resamples, tolerance, .. } = options
  (out, output) = (options.out?.path(), options.output())

  input = io.reader_or_stdin(options.file.path()).read_all() catch e { fail Failure.unreadable(e) }
  counted = survey.parse(input) catch e { fail Failure.mistake(e) }
  top = find_top(counted, options.top)
  check_out(out, output)

  found = chart.arrange(counted, chart.Settings { seed, resamples, tolerance })
  prove has_no_totals(found)  // Without this repeat, the rule on totals needs a long search.
  shown = apply_top(found, top)
  text = render(shown, options)

  // Another run may have saved a table there during the search.
  check_out(out, output)
  io.save_or_print(out, add => add(text)) catch e { fail Failure.unwritten(e) }
}

fn find_top(counted: Survey, name: Text?) -> Top? {
  typed = try name
  section = counted.sections.first_where(each => each.is_named(typed))
    else fail Failure.top_is_missing(typed)
  Top { section, typed }
}

fn apply_top(found: Chart, top: Top?) -> Chart {
  proved require if top is some(named) {
    any row in found.rows { row.section == named.section }
  }

  // These repeat three of the rules on `render`, below, which can't be proved without them.
  claim if succeeds and has_no_lone_section(found) { has_no_lone_section(result) }
  claim if succeeds and top is some(named) { chart.is_in_upper_half(named.section, result) }
  claim if succeeds {
    identical(result, found) or (top is not none and chart.is_reverse(result, found))
  }

  Top { section, typed } = top else return found
  arranged = found.with_top(section) else fail Failure.top_is_against_dates(typed)

  // A chart that's turned over has the same sections, so none of them is newly alone.
  prove is_permutation(arranged.rows, found.rows)
  proof permutation_map(arranged.rows, found.rows, row => row.section)
  arranged
}

fn render(shown: Chart, options: Options) -> Text {
  // So the rules on `render`, below, are about just what's drawn or listed.
  claim before picture.draw(drawn, _) { identical(drawn, shown) }
  claim before listing.write(listed) { identical(listed, shown) }

  match options.output() {
    :chart => picture.draw(shown, options.title)
    :table => listing.write(shown)
  }
}

fn check_out(out: Path?, output: Output) {
  path = out else return
  is_free = may_replace(path, output) catch e { fail Failure.unwritten(e) }
  if not is_free { fail Failure.out_is_taken }
}

// The counts may have come through standard input, converted on the way from a file of any format.
// And staff add notes to tables. So the only contents that are safe to replace are an earlier
// chart's, and only another chart takes their place.
fn may_replace(path: Path, output: Output) -> Bool {
  // Only what was seen allows it, and never a failure to look.
  claim if succeeds and result {
    any io.stat(looked_at) returned found {
      looked_at == path
        and if found is some(seen) and seen.kind is :file and seen.size > 0 {
          output is :chart and any io.read(opened, _) returned contents {
            opened == path and picture.is_drawing(contents)
          }
        }
    }
  }

  stat = io.stat(path) else return true
  if stat.kind is not :file or stat.size == 0 { return true }
  output is :chart and picture.is_drawing(io.read(path))
}

// Prints the message, and returns the exit code.
fn report(failure: Failure, output: Output) -> u8 {
  match failure {
    :mistake(mistake) => io.report(1, "seriate: {system.unquoted_line(mistake.message)}")
    :unreadable(e) => io.report(2, "seriate: {e}")
    :top_is_missing(name) => report_top(name, "no section has that name")
    :top_is_against_dates(name) => report_top(
      name,
      "it's below the middle, and the known dates put the older sections at the top",
    )
    :out_is_taken =>
      io.report(2, "seriate: --out would overwrite a file that isn't {output.replaceable}")
    :unwritten(e) => io.report(3, "seriate: the {output.noun} wasn't written: {e}")
  }
}

fn report_top(name: Str, reason: Str) -> u8 {
  message = "--top \"{name}\" can't be used: {reason}"
  io.report(2, "seriate: {system.unquoted_line(message)}")
}

// The rest of this file has the rules for the whole program.

// Every chart and table comes from `render`, so each rule on what they show is only stated once.
claim never uses picture.draw except [render]
claim never uses listing.write except [render]

// Totals are never shown as a section or a style.
claim before render(shown, _) { has_no_totals(shown) }

// Nor is a section that nothing can place.
claim before render(shown, _) { has_no_lone_section(shown) }

// The section that --top names is never below the middle.
claim before render(shown, options) {
  if options.top is some(name) {
    any row in shown.rows {
      row.section.is_named(name) and chart.is_in_upper_half(row.section, shown)
    }
  }
}

// --top only ever turns the whole order over.
claim before render(shown, options) {
  any chart.arrange(_, _) returned found {
    identical(shown, found) or (options.top is not none and chart.is_reverse(shown, found))
  }
}

// Saving the chart or the table is the only write, and it's only made where `may_replace` allowed
// it.
claim never uses files except [files.read, io.save_or_print]

claim before io.save_or_print(out, _) {
  if out is some(path) {
    if listing.write called {
      last may_replace(path, :table) returned true
    } else {
      last may_replace(path, :chart) returned true
    }
  }
}

spec fn has_no_totals(arranged: Chart) -> Bool {
  (every row in arranged.rows { not survey.is_total(row.section.name) })
    and every column in arranged.columns { not survey.is_total(column.name) }
}

spec fn has_no_lone_section(arranged: Chart) -> Bool {
  survey.can_be_placed(arranged.rows.map(row => row.section))
}
