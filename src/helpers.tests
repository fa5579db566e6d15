// How the tests get from a file of counts to its chart and its table.
import ./chart { Chart, Resamples, Settings }
import ./doubt { Percent }
import ./listing
import ./survey

// The defaults are the command's, but with a tenth of its resamples.
pub fn chart_of(
  file: Str,
  seed: Int = 1,
  resamples: Resamples = 20,
  tolerance: Percent = 5,
) -> Chart {
  chart.arrange(survey.parse(file), Settings { seed, resamples, tolerance })
}

// Returns the table's lines below its header, from as many resamples as the command's.
pub fn table_of(file: Str, tolerance: Percent = 5) -> List<Text> {
  listing.write(chart_of(file, resamples: 200, tolerance: tolerance))
    .lines()[1..]
    .map(line => "{line}")
}
