// The command line. This is the only module that reads or writes anything.
import cli
import io
import system
import ./chart
import ./doubt
import ./picture
import ./survey

// Orders cemetery sections by the rise and fall of their gravestone styles.
data Options {
  file: cli.FileOrDash,  // a CSV file with the columns section, year and one for each style, or -
  out: cli.File?,  // save the SVG here instead of printing it
  title: Text = "Gravestone styles in order",  // the chart's heading
  seed: Int = 1,  // the same seed gives the same chart
  resamples: chart.Resamples = 200,  // how many times to redraw the stones and order them again
  tolerance: doubt.Percent = 5,  // bracket sections that trade places in over this percent of those
}

Options is cli.Cli { file as "FILE", out as "-o --out" }

type Failure = unreadable(io.Error) | mistake(survey.Mistake) | out_is_counts | unwritten(io.Error)

// Saving the chart is the only write, and it's never to a file that was found to hold counts.
claim never uses files except [files.read, io.save_or_print]

claim before io.save_or_print(out, _) {
  if out is some(path) { last holds_counts(path) returned false }
}

fn main() -> u8 {
  options = cli.read<Options>("seriate") catch e { return cli.report(e) }
  run(options) catch failure {
    return match failure {
      :mistake(mistake) => io.report(1, "seriate: {system.unquoted_line(mistake.message)}")
      :unreadable(e) => io.report(2, "seriate: {e}")
      :out_is_counts => io.report(2, "seriate: --out would overwrite the counts")
      :unwritten(e) => io.report(3, "seriate: the chart wasn't written: {e}")
    }
  }

  0
}

fn run(options: Options) {
  input = io.reader_or_stdin(options.file.path()).read_all() catch e { fail Failure.unreadable(e) }
  counted = survey.parse(input) catch e { fail Failure.mistake(e) }

  out = options.out?.path()
  if out is some(path) {
    is_counts = holds_counts(path) catch e { fail Failure.unwritten(e) }
    if is_counts { fail Failure.out_is_counts }
  }

  Options { seed, resamples, tolerance, .. } = options
  arranged = chart.arrange(counted, chart.Settings { seed, resamples, tolerance })
  drawing = picture.draw(arranged, options.title)
  io.save_or_print(out, add => add(drawing)) catch e { fail Failure.unwritten(e) }
}

// This goes by contents and not by name, since the counts may have come through standard input, and
// been sorted or filtered on the way.
fn holds_counts(path: Path) -> Bool {
  stat = io.stat(path) else return false
  stat.kind is :file and stat.size > 0 and survey.has_header(io.read(path))
}
