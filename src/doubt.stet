// Finds the sections whose order changes when the counts are resampled.
import parallel
import random { Rng }
import ./dates { Date, is_direction_known, is_wholly_earlier, keeps_dates }
import ./resample { redraw }
import ./search { is_order }
import ./spindles { Shares }
import ./survey { Section }

// Each resample gets a shorter search than the chart does. A miss can hide a change of order, so
// misses have to be rare.
const starts = 16

pub type Percent = Int where 0 <= it <= 100

// Where one resample put the chart's sections: `places[row]` is the new row of the one in `row`.
pub data Trial { places: List<Size> }

// Rows `first` to `last`, whose two end sections traded places in `swaps` of the trials.
pub data Bracket { first: Size, last: Size, swaps: Size }

// Orders `count` resamples of `rows`, which are the sections as the chart has them.
pub fn run_trials(rows: [Section], count: Size, seed: Int) -> List<Trial> {
  claim result.size == count
  claim every trial in result { is_possible(trial, rows) }

  has_direction = is_direction_known(rows.map(section => section.date))
  parallel.filled_by(count, number => {
    // The chart's own search uses stream 0.
    var rng = random.stream(seed, number + 1)
    run_trial(rows, has_direction, edit rng)
  })
}

fn run_trial(rows: [Section], has_direction: Bool, edit rng: Rng) -> Trial {
  proved require has_direction == is_direction_known(rows.map(section => section.date))
  claim is_possible(result, rows)

  shares = Shares.of(rows.map(section => redraw(section.counts, edit rng)))
  order = reorder(shares, rows.map(section => section.date), edit rng)
  trial = Trial.of(order)

  // Without a direction, an order that's upside down is the same order.
  proof permutation_transitive(order.reversed(), order, range_list(0, rows.size))
  if not has_direction and trial.runs_backward() { Trial.of(order.reversed()) } else { trial }
}

// Orders one resample, whose sections are numbered by their rows in the chart.
fn reorder(shares: Shares, dates: [Date], edit rng: Rng) -> List<Size> {
  claim is_order(result, dates.size) and keeps_dates(result, dates)

  // No section is moved, and so put in doubt, for an order that fits worse than the chart's.
  spec as_charted = range_list(0, dates.size)
  claim if keeps_dates(as_charted, dates) and shares.dips(as_charted) returns limit {
    shares.dips(result) <= limit
  }

  // A search that only began from the chart's order would miss the doubt that lies far from it.
  found = search.best_order(shares, dates, starts, edit rng)
  charted = List<Size>.filled_by(dates.size, row => row)
  search.best_from_leads(found, [charted], shares, dates, edit rng)
}

// Each section has a row to itself, and none is above one whose date is wholly earlier.
pub spec fn is_possible(trial: Trial, rows: [Section]) -> Bool {
  trial.places.size == rows.size and every one, place in trial.places {
    place < rows.size and every other, other_place in trial.places {
      (one == other or place != other_place)
        and if is_wholly_earlier(rows[one].date, rows[other].date) { place < other_place }
    }
  }
}

fn Trial.of(order: [Size]) -> Trial {
  proved require is_order(order, order.size)
  claim result.places.size == order.size
  claim every row, place in result.places { order.get(place) == row }

  var places = List<Size>.filled(order.size, 0)
  for place, row in order {
    invariant every placed in order[..place] { order.get(places[placed]) == placed }

    places[row] = place
  }

  Trial { places }
}

// True if the trial is more like the chart upside down than like the chart, by rank correlation.
pub fn Trial.runs_backward(self) -> Bool {
  var agreement = 0
  for row, place in @places { agreement += (2 * row - (@places.size - 1)) * place }
  agreement < 0
}

pub fn is_over(tolerance: Percent, times: Size, trials: Size) -> Bool {
  times * 100 > tolerance * trials
}

pub spec fn swaps_of(trials: [Trial], upper: Int, lower: Int) -> Int {
  trials.count(
    trial => trial.places.get(upper) is some(a) and trial.places.get(lower) is some(b) and a > b
  )
}

// Any two rows that trade places in over `tolerance` percent of the trials share a bracket.
pub spec fn covers_every_change(
  brackets: [Bracket],
  trials: [Trial],
  rows: Int,
  tolerance: Int,
) -> Bool {
  every upper in 0..rows {
    every lower in upper + 1..rows {
      if swaps_of(trials, upper, lower) * 100 > tolerance * trials.size {
        any bracket in brackets { bracket.first <= upper and lower <= bracket.last }
      }
    }
  }
}

// A bracket's two ends do trade places that often.
pub spec fn is_earned(bracket: Bracket, trials: [Trial], rows: Int, tolerance: Int) -> Bool {
  bracket.first < bracket.last < rows
    and bracket.swaps == swaps_of(trials, bracket.first, bracket.last)
    and bracket.swaps * 100 > tolerance * trials.size
}

// Brackets may overlap. Merging them would chain a run of close neighbors into one bracket, and
// hide that its first section is surely before its last.
pub fn find_brackets(trials: [Trial], rows: Size, tolerance: Percent) -> List<Bracket> {
  require every trial in trials { trial.places.size == rows }
  claim covers_every_change(result, trials, rows, tolerance)
  claim every bracket in result { is_earned(bracket, trials, rows, tolerance) }

  var brackets = List<Bracket>()
  for first in 0..rows {
    invariant every earlier in brackets { earlier.first < first }
    invariant every upper in 0..first {
      every lower in upper + 1..rows {
        if swaps_of(trials, upper, lower) * 100 > tolerance * trials.size {
          any earlier in brackets { earlier.first <= upper and lower <= earlier.last }
        }
      }
    }

    bracket = longest_bracket(trials, first, rows, tolerance) else continue
    if brackets.all(earlier => earlier.last < bracket.last) { brackets.push(bracket) }
  }

  brackets
}

fn longest_bracket(trials: [Trial], first: Size, rows: Size, tolerance: Percent) -> Bracket? {
  require every trial in trials { trial.places.size == rows }
  claim if result is some(bracket) {
    bracket.first == first and is_earned(bracket, trials, rows, tolerance)
  }

  claim every lower in first + 1..rows {
    if swaps_of(trials, first, lower) * 100 > tolerance * trials.size {
      result is some(bracket) and lower <= bracket.last
    }
  }

  for last in reverse first + 1..rows {
    swaps = trials.count(trial => trial.places[first] > trial.places[last])
    if is_over(tolerance, swaps, trials.size) { return Bracket { first, last, swaps } }
  }

  none
}

// Each bracket joins the same sections, counted from the other end, and has the same figure.
pub spec fn are_turned_over(turned: [Bracket], brackets: [Bracket], rows: Int) -> Bool {
  turned.size == brackets.size and every at, bracket in turned {
    before = brackets[brackets.size - 1 - at]
    bracket.first + before.last == rows - 1
      and bracket.last + before.first == rows - 1
      and bracket.swaps == before.swaps
  }
}

// Returns the same brackets on a chart that's turned over, from its new top down.
pub fn turn_over(brackets: [Bracket], rows: Size) -> List<Bracket> {
  claim are_turned_over(result, brackets, rows)

  brackets.reversed().map(bracket => Bracket {
    first: rows - 1 - bracket.last,
    last: rows - 1 - bracket.first,
    swaps: bracket.swaps,
  })
}

pub spec fn share_bracket(one: Int, other: Int, brackets: [Bracket]) -> Bool {
  any bracket in brackets {
    bracket.first <= one <= bracket.last and bracket.first <= other <= bracket.last
  }
}

// Returns the first and last rows that a row's brackets reach. If it's in none, both are the row.
pub fn reach(row: Size, brackets: [Bracket]) -> (Size, Size) {
  claim result.0 <= row <= result.1
  claim every other: Int {
    (result.0 <= other <= result.1) == (other == row or share_bracket(row, other, brackets))
  }

  var top = row, bottom = row
  for bracket in brackets {
    if bracket.first <= row <= bracket.last {
      top = min(top, bracket.first)
      bottom = max(bottom, bracket.last)
    }
  }

  (top, bottom)
}
