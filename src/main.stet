// The command line. This is the only module that reads or writes anything.
import cli
import io
import system
import ./chart
import ./doubt
import ./picture
import ./survey

// Orders cemetery sections by the rise and fall of their gravestone styles.
data Options {
  file: cli.FileOrDash,  // a CSV file with the columns section, year and one for each style, or -
  title: Text = "Gravestone styles in order",  // the chart's heading
  seed: Int = 1,  // the same seed gives the same chart
  resamples: chart.Resamples = 200,  // how many times to redraw the stones and order them again
  tolerance: doubt.Percent = 5,  // bracket sections that trade places in over this percent of those
}

Options is cli.Cli { file as "FILE" }

fn main() -> u8 {
  options = cli.read<Options>("seriate") catch e { return cli.report(e) }
  input = io.reader_or_stdin(options.file.path()).read_all() catch e {
    return io.report(2, "seriate: {e}")
  }

  counted = survey.parse(input) catch e {
    return io.report(1, "seriate: {system.unquoted_line(e.message)}")
  }

  Options { seed, resamples, tolerance, .. } = options
  arranged = chart.arrange(counted, chart.Settings { seed, resamples, tolerance })
  drawing = picture.draw(arranged, options.title)
  io.write_stdout(drawing) catch e {
    return io.report(3, "seriate: the chart wasn't written: {e}")
  }

  0
}
