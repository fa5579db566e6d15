// The command line. This is the only module that reads or writes anything.
import cli
import io
import system
import ./chart
import ./doubt
import ./picture
import ./survey

// Orders cemetery sections by the rise and fall of their gravestone styles.
data Options {
  file: cli.FileOrDash,  // a CSV file with the columns section, year and one for each style, or -
  out: cli.File?,  // save the SVG here instead of printing it
  title: Text = "Gravestone styles in order",  // the chart's heading
  seed: Int = 1,  // the same seed gives the same chart
  resamples: chart.Resamples = 200,  // how many times to redraw the stones and order them again
  tolerance: doubt.Percent = 5,  // bracket sections that trade places in over this percent of those
}

Options is cli.Cli { file as "FILE", out as "-o --out" }

type Failure = unreadable(io.Error) | mistake(survey.Mistake) | out_is_taken | unwritten(io.Error)

// Saving the chart is the only write, and it's only made where `may_replace` allowed it.
claim never uses files except [files.read, io.save_or_print]

claim before io.save_or_print(out, _) {
  if out is some(path) { last may_replace(path) returned true }
}

// Totals are never drawn as a section or a style.
claim before picture.draw(drawn, _) {
  (every row in drawn.rows { not survey.is_total(row.section.name) })
    and every column in drawn.columns { not survey.is_total(column.name) }
}

fn main() -> u8 {
  options = cli.read<Options>("seriate") catch e { return cli.report(e) }
  run(options) catch failure {
    return match failure {
      :mistake(mistake) => io.report(1, "seriate: {system.unquoted_line(mistake.message)}")
      :unreadable(e) => io.report(2, "seriate: {e}")
      :out_is_taken => io.report(2, "seriate: --out would overwrite a file that isn't a chart")
      :unwritten(e) => io.report(3, "seriate: the chart wasn't written: {e}")
    }
  }

  0
}

fn run(options: Options) {
  input = io.reader_or_stdin(options.file.path()).read_all() catch e { fail Failure.unreadable(e) }
  counted = survey.parse(input) catch e { fail Failure.mistake(e) }

  out = options.out?.path()
  if out is some(path) {
    is_free = may_replace(path) catch e { fail Failure.unwritten(e) }
    if not is_free { fail Failure.out_is_taken }
  }

  Options { seed, resamples, tolerance, .. } = options
  arranged = chart.arrange(counted, chart.Settings { seed, resamples, tolerance })
  drawing = picture.draw(arranged, options.title)
  io.save_or_print(out, add => add(drawing)) catch e { fail Failure.unwritten(e) }
}

// The counts may have come through standard input, converted on the way from a file of any format.
// So the only contents that are safe to replace are an earlier chart's.
fn may_replace(path: Path) -> Bool {
  // Only what was seen allows it, and never a failure to look.
  claim if succeeds and result {
    any io.stat(looked_at) returned found {
      looked_at == path
        and if found is some(seen) and seen.kind is :file and seen.size > 0 {
          any io.read(opened, _) returned contents {
            opened == path and picture.is_drawing(contents)
          }
        }
    }
  }

  stat = io.stat(path) else return true
  stat.kind is not :file or stat.size == 0 or picture.is_drawing(io.read(path))
}
