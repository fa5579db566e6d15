import ./dates { Date, Year, undated }
import ./survey

fn trials_of(orders: [List<Size>]) -> List<Trial> { orders.map(order => Trial.of(order)) }

// The sections have to be named in the chart's order.
fn resampled(rows: Str, seed: Int = 1, count: Size = 100) -> List<Trial> {
  run_trials(survey.parse("section,year,Skull,Cherub,Urn\n{rows}").sections, count, seed)
}

fn spans(trials: [Trial]) -> List<(Int, Int)> {
  find_brackets(trials, trials[0].places.size, 5).map(bracket => (bracket.first, bracket.last))
}

test "a bracket needs more swaps than the tolerance" {
  trials = trials_of([[0, 1, 2], [0, 1, 2], [0, 1, 2], [1, 0, 2]])
  expect find_brackets(trials, 3, each(0, 24)) == [Bracket { first: 0, last: 1, swaps: 1 }]
  expect find_brackets(trials, 3, 25) == []
}

test "overlapping brackets stay apart, and one inside another is left out" {
  expect spans(trials_of([[1, 0, 2, 3], [0, 2, 1, 3]])) == [(0, 1), (1, 2)]
  expect spans(trials_of([[0, 3, 2, 1, 4]])) == [(1, 3)]
}

test "a row reaches as far as its own brackets, and not those that they overlap" {
  brackets = [(1, 2), (2, 4), (4, 5)].map(((first, last)) => Bracket { first, last, swaps: 1 })
  expect List.filled_by(7, row => reach(row, brackets))
    == [(0, 0), (1, 2), (1, 4), (2, 4), (2, 5), (4, 5), (6, 6)]
}

test "clear counts get no brackets, with or without dates" {
  (early, late) = each(("1700", "1800"), ("", ""), ("1750", "1750"))
  trials = resampled("A,{early},900,100,0\nB,,500,500,0\nC,,100,800,100\nD,{late},0,300,700")
  expect spans(trials) == []
  expect not trials.any(trial => trial.runs_backward())
}

test "near twins are bracketed, unless their dates settle it" {
  expect spans(resampled("A,1700,95,5,0\nB,,50,45,5\nC,,49,45,6\nD,1800,0,30,70")) == [(1, 2)]
  expect spans(resampled("A,1700,95,5,0\nB,1740,50,45,5\nC,1741,49,45,6\nD,1800,0,30,70")) == []
}

test "near twins are bracketed if their dates share even one year" {
  (first, expected) = each((1740, 1), (1741, 0))
  rows = "A,1700,95,5,0\nB,1720-1740,50,45,5\nC,after {first},49,45,6\nD,1800,0,30,70"
  expect spans(resampled(rows)) == List.filled(expected, (1, 2))
}

test "sections that tie are bracketed, though resampling can't change their counts" {
  expect spans(resampled("A,,50,0,0\nB,,50,0,0\nC,1750,50,50,0\nD,1800,0,30,70")) == [(0, 1)]
}

test "two dates on sections that look alike leave the direction in doubt" {
  trials = resampled("A,,90,10,0\nB,1750,20,60,20\nC,1751,20,60,20\nD,,0,10,90")
  expect 30 < trials.count(trial => trial.runs_backward()) < 70
  expect spans(trials) == [(0, 3)]
}

test "the seed decides the trials" {
  rows = "A,,5,1,0\nB,,3,3,1\nC,,3,3,2\nD,,1,3,3"
  expect resampled(rows, 7) == resampled(rows, 7)
  expect resampled(rows, 7) != resampled(rows, 8)
}

// Of 4,096 equally likely redraws, C has more skulls than B in 525, and as many in 886. It belongs
// above B in all of the first and half of the second, which makes 968, give or take 27.
test "two sections trade places as often as their counts make likely" {
  trials = resampled("A,1700,50,0,0\nB,,3,1,0\nC,,2,2,0\nD,1800,0,50,0", count: 4096)
  expect (trials.count(trial => trial.places[1] > trial.places[2]) - 968).abs() < 3 * 27
}

test "a trial runs backward if its sections are nearer to their rows upside down" (
  size: u8,
  seed: u8,
) {
  var order = List<Size>.filled_by(Int(size) % 8, row => row), rng = random.new(seed)
  rng.shuffle(edit order)

  var upright = 0, upside_down = 0
  for place, row in order {
    upright += (place - row).pow(2)
    upside_down += (order.size - 1 - place - row).pow(2)
  }

  expect Trial.of(order).runs_backward() == (upside_down < upright)
}

// This one is as near to either way up.
expect not Trial.of([1, 3, 0, 2]).runs_backward()

test "a pair that could go at either end is put at each in half of the trials" {
  file = "section,year,A,B,C,D\na,1700,90,10,0,0\nb,1720,10,90,0,0\nc,,0,0,90,10\nd,,0,0,10,90"
  trials = run_trials(survey.parse(file).sections, 2500, each(1, 2))

  // Chance alone moves this by about 25.
  expect (trials.count(trial => trial.places[2] < trial.places[0]) - 1250).abs() < 3 * 25
}

// Fourteen sections that are all alike have so many orders that a repeat means a shared stream.
test "no resample repeats another, even one of the next seed's" {
  rows = List.filled_by(14, number => "{number},,1,0,0").join("\n")
  trials = resampled(rows, 1, 20) + resampled(rows, 2, 20)
  expect Set.of(trials.map(trial => trial.places)).size == 40
}

// Each style gives way to the next over that many sections, so no section has more than two. Only
// this order and its reverse are without dips, and 1,200 stones a section leave no doubt of it.
fn relay(lengths: [Int], dated: [Int]) -> List<Section> {
  var sections = List<Section>()
  for style, length in lengths + [1] {
    for step in 0..length {
      var counts = List<survey.Count>.filled(lengths.size + 1, 0)
      counts[style] = 1200 - 1200 * step / length
      if step > 0 { counts[style + 1] = 1200 - counts[style] }

      row = sections.size
      date = if dated.has(row) { Date.in_year(1700 + row) } else { undated }
      sections.push(Section { name: "{row}", date, counts })
    }
  }

  sections
}

test "a long run of styles that leaves no doubt gets no bracket" {
  set_time_limit(120s)
  expect spans(run_trials(relay(List.filled(11, 4), [3, 17]), 100, 1)) == []
}

type Length = Int where 2 <= it <= 4
type Lengths = List<Length> where 1 <= it.size <= 14

type Slack = Int where 0 <= it <= 20

test "spans and bounds around the true years leave a sure order as it is" (
  lengths: Lengths,
  slacks: List<(Slack?, Slack?)>,
  seed: u8,
) {
  var rows = relay(lengths.map(length => Int(length)), [])
  for at, (before, after) in slacks {
    row = 7 * at % rows.size
    rows[row].date = Date {
      first: before.map(years => Year(1700 + row - years)),
      last: after.map(years => Year(1700 + row + years)),
    }
  }

  expect run_trials(rows, 1, seed) == [Trial { places: List.filled_by(rows.size, row => row) }]
}

test "where the counts leave no doubt, a resample changes nothing" (
  lengths: Lengths,
  dates: [u8; 3],
  seed: u8,
) {
  // The rows past the end have no section, so there may be from none to three dates.
  rows = relay(lengths.map(length => Int(length)), dates.map(date => Int(date) % 64))
  expect run_trials(rows, 1, seed) == [Trial { places: List.filled_by(rows.size, row => row) }]
}
