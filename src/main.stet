// The command line. This is the only module that reads or writes anything.
import cli
import io
import system
import ./chart
import ./picture
import ./survey

// Orders cemetery sections by the rise and fall of their gravestone styles.
data Options {
  file: cli.FileOrDash,  // a CSV file with the columns section, year and one for each style, or -
  title: Text = "Gravestone styles in order",  // the chart's heading
  seed: Int = 1,  // the same seed gives the same chart
}

Options is cli.Cli { file as "FILE" }

fn main() -> u8 {
  options = cli.read<Options>("seriate") catch e { return cli.report(e) }
  input = io.reader_or_stdin(options.file.path()).read_all() catch e {
    return io.report(2, "seriate: {e}")
  }

  counted = survey.parse(input) catch e {
    return io.report(1, "seriate: {system.unquoted_line(e.message)}")
  }

  drawing =
    picture.draw(chart.arrange(counted, chart.Settings { seed: options.seed }), options.title)
  io.write_stdout(drawing) catch e {
    return io.report(3, "seriate: the chart wasn't written: {e}")
  }

  0
}
