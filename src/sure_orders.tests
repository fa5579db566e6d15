// Cemeteries whose right order is known, and which are hard for the search.
import random { Rng }
import ./cemeteries { periods_of }
import ./chart { Settings }
import ./dates { Date, Year }
import ./helpers { table_of }
import ./spindles { Shares }
import ./survey

test "plain stones that slowly fade put no section in doubt" {
  file = """
    section,year,Plain,A,B,C,D,E,F,G,H
    S01,,900,75,25,,,,,,
    S02,,860,35,105,,,,,,
    S03,,820,,135,45,,,,,
    S04,,780,,55,165,,,,,
    S05,1740,740,,,195,65,,,,
    S06,,700,,,75,225,,,,
    S07,,660,,,,255,85,,,
    S08,,620,,,,95,285,,,
    S09,,580,,,,,315,105,,
    S10,1790,540,,,,,115,345,,
    S11,,500,,,,,,375,125,
    S12,,460,,,,,,135,405,
    S13,,420,,,,,,,435,145
    S14,,380,,,,,,,155,465
    """
  expected = """
    1,S01,1000,,,1740,,oldest first
    2,S02,1000,,,1740,,oldest first
    3,S03,1000,,,1740,,oldest first
    4,S04,1000,,,1740,,oldest first
    5,S05,1000,1740,1740,1740,,oldest first
    6,S06,1000,,1740,1790,,oldest first
    7,S07,1000,,1740,1790,,oldest first
    8,S08,1000,,1740,1790,,oldest first
    9,S09,1000,,1740,1790,,oldest first
    10,S10,1000,1790,1790,1790,,oldest first
    11,S11,1000,,1790,,,oldest first
    12,S12,1000,,1790,,,oldest first
    13,S13,1000,,1790,,,oldest first
    14,S14,1000,,1790,,,oldest first
    """
  expect table_of(file).join("\n") == expected
}

test "plain stones don't turn over the start of a long run of carved styles" {
  file = """
    section,year,Plain,A,B,C,D,E,F,G,H,I,J,K,L,M,N,O,P,Q
    S01,,900,75,25,,,,,,,,,,,,,,,
    S02,,880,30,90,,,,,,,,,,,,,,,
    S03,,860,,105,35,,,,,,,,,,,,,,
    S04,,840,,40,120,,,,,,,,,,,,,,
    S05,,820,,,135,45,,,,,,,,,,,,,
    S06,,800,,,50,150,,,,,,,,,,,,,
    S07,,780,,,,165,55,,,,,,,,,,,,
    S08,,760,,,,60,180,,,,,,,,,,,,
    S09,,740,,,,,195,65,,,,,,,,,,,
    S10,,720,,,,,70,210,,,,,,,,,,,
    S11,1800,700,,,,,,225,75,,,,,,,,,,
    S12,,680,,,,,,80,240,,,,,,,,,,
    S13,,660,,,,,,,255,85,,,,,,,,,
    S14,,640,,,,,,,90,270,,,,,,,,,
    S15,,620,,,,,,,,285,95,,,,,,,,
    S16,,600,,,,,,,,100,300,,,,,,,,
    S17,,580,,,,,,,,,315,105,,,,,,,
    S18,,560,,,,,,,,,110,330,,,,,,,
    S19,,540,,,,,,,,,,345,115,,,,,,
    S20,,520,,,,,,,,,,120,360,,,,,,
    S21,,500,,,,,,,,,,,375,125,,,,,
    S22,1910,480,,,,,,,,,,,130,390,,,,,
    S23,,460,,,,,,,,,,,,405,135,,,,
    S24,,440,,,,,,,,,,,,140,420,,,,
    S25,,420,,,,,,,,,,,,,435,145,,,
    S26,,400,,,,,,,,,,,,,150,450,,,
    S27,,380,,,,,,,,,,,,,,465,155,,
    S28,,360,,,,,,,,,,,,,,160,480,,
    S29,,340,,,,,,,,,,,,,,,495,165,
    S30,,320,,,,,,,,,,,,,,,170,510,
    S31,,300,,,,,,,,,,,,,,,,525,175
    S32,,280,,,,,,,,,,,,,,,,180,540
    """
  expected = """
    1,S01,1000,,,1800,,oldest first
    2,S02,1000,,,1800,,oldest first
    3,S03,1000,,,1800,,oldest first
    4,S04,1000,,,1800,,oldest first
    5,S05,1000,,,1800,,oldest first
    6,S06,1000,,,1800,,oldest first
    7,S07,1000,,,1800,,oldest first
    8,S08,1000,,,1800,,oldest first
    9,S09,1000,,,1800,,oldest first
    10,S10,1000,,,1800,,oldest first
    11,S11,1000,1800,1800,1800,,oldest first
    12,S12,1000,,1800,1910,,oldest first
    13,S13,1000,,1800,1910,,oldest first
    14,S14,1000,,1800,1910,,oldest first
    15,S15,1000,,1800,1910,,oldest first
    16,S16,1000,,1800,1910,,oldest first
    17,S17,1000,,1800,1910,,oldest first
    18,S18,1000,,1800,1910,,oldest first
    19,S19,1000,,1800,1910,,oldest first
    20,S20,1000,,1800,1910,,oldest first
    21,S21,1000,,1800,1910,,oldest first
    22,S22,1000,1910,1910,1910,,oldest first
    23,S23,1000,,1910,,,oldest first
    24,S24,1000,,1910,,,oldest first
    25,S25,1000,,1910,,,oldest first
    26,S26,1000,,1910,,,oldest first
    27,S27,1000,,1910,,,oldest first
    28,S28,1000,,1910,,,oldest first
    29,S29,1000,,1910,,,oldest first
    30,S30,1000,,1910,,,oldest first
    31,S31,1000,,1910,,,oldest first
    32,S32,1000,,1910,,,oldest first
    """
  expect table_of(file).join("\n") == expected
}

test "three periods that share no style get no bracket" {
  file = """
    section,year,Skull,Cherub,Urn,Tablet,Obelisk,Cross
    A1,1700,900,100,,,,
    A2,1710,700,300,,,,
    A3,,500,500,,,,
    A4,,300,700,,,,
    A5,,100,900,,,,
    B1,1750,,,900,100,,
    B2,1760,,,700,300,,
    B3,,,,500,500,,
    B4,,,,300,700,,
    B5,,,,100,900,,
    C1,1800,,,,,900,100
    C2,1810,,,,,700,300
    C3,,,,,,500,500
    C4,,,,,,300,700
    C5,,,,,,100,900
    """
  expected = """
    1,A1,1000,1700,1700,1700,,oldest first
    2,A2,1000,1710,1710,1710,,oldest first
    3,A3,1000,,1710,1750,,oldest first
    4,A4,1000,,1710,1750,,oldest first
    5,A5,1000,,1710,1750,,oldest first
    6,B1,1000,1750,1750,1750,,oldest first
    7,B2,1000,1760,1760,1760,,oldest first
    8,B3,1000,,1760,1800,,oldest first
    9,B4,1000,,1760,1800,,oldest first
    10,B5,1000,,1760,1800,,oldest first
    11,C1,1000,1800,1800,1800,,oldest first
    12,C2,1000,1810,1810,1810,,oldest first
    13,C3,1000,,1810,,,oldest first
    14,C4,1000,,1810,,,oldest first
    15,C5,1000,,1810,,,oldest first
    """
  expect table_of(file).join("\n") == expected
}

test "five periods that are dated in the middle are each the right way up" {
  file = """
    section,year,Skull,Cherub,Urn,Tablet,Obelisk,Cross,Block,Slant,Flush,Bronze
    A1,,858,142,,,,,,,,
    A2,,715,285,,,,,,,,
    A3,1710,572,428,,,,,,,,
    A4,1715,429,571,,,,,,,,
    A5,,286,714,,,,,,,,
    A6,,143,857,,,,,,,,
    B1,,,,858,142,,,,,,
    B2,,,,715,285,,,,,,
    B3,1760,,,572,428,,,,,,
    B4,1765,,,429,571,,,,,,
    B5,,,,286,714,,,,,,
    B6,,,,143,857,,,,,,
    C1,,,,,,858,142,,,,
    C2,,,,,,715,285,,,,
    C3,1810,,,,,572,428,,,,
    C4,1815,,,,,429,571,,,,
    C5,,,,,,286,714,,,,
    C6,,,,,,143,857,,,,
    D1,,,,,,,,858,142,,
    D2,,,,,,,,715,285,,
    D3,1860,,,,,,,572,428,,
    D4,1865,,,,,,,429,571,,
    D5,,,,,,,,286,714,,
    D6,,,,,,,,143,857,,
    E1,,,,,,,,,,858,142
    E2,,,,,,,,,,715,285
    E3,1910,,,,,,,,,572,428
    E4,1915,,,,,,,,,429,571
    E5,,,,,,,,,,286,714
    E6,,,,,,,,,,143,857
    """
  expected = """
    1,A1,1000,,,1710,,oldest first
    2,A2,1000,,,1710,,oldest first
    3,A3,1000,1710,1710,1710,,oldest first
    4,A4,1000,1715,1715,1715,,oldest first
    5,A5,1000,,1715,1760,,oldest first
    6,A6,1000,,1715,1760,,oldest first
    7,B1,1000,,1715,1760,,oldest first
    8,B2,1000,,1715,1760,,oldest first
    9,B3,1000,1760,1760,1760,,oldest first
    10,B4,1000,1765,1765,1765,,oldest first
    11,B5,1000,,1765,1810,,oldest first
    12,B6,1000,,1765,1810,,oldest first
    13,C1,1000,,1765,1810,,oldest first
    14,C2,1000,,1765,1810,,oldest first
    15,C3,1000,1810,1810,1810,,oldest first
    16,C4,1000,1815,1815,1815,,oldest first
    17,C5,1000,,1815,1860,,oldest first
    18,C6,1000,,1815,1860,,oldest first
    19,D1,1000,,1815,1860,,oldest first
    20,D2,1000,,1815,1860,,oldest first
    21,D3,1000,1860,1860,1860,,oldest first
    22,D4,1000,1865,1865,1865,,oldest first
    23,D5,1000,,1865,1910,,oldest first
    24,D6,1000,,1865,1910,,oldest first
    25,E1,1000,,1865,1910,,oldest first
    26,E2,1000,,1865,1910,,oldest first
    27,E3,1000,1910,1910,1910,,oldest first
    28,E4,1000,1915,1915,1915,,oldest first
    29,E5,1000,,1915,,,oldest first
    30,E6,1000,,1915,,,oldest first
    """
  expect table_of(file).join("\n") == expected
}

test "a period that could go either way up is bracketed, and the others aren't" {
  file = """
    section,year,Skull,Cherub,Urn,Tablet,Obelisk,Cross
    A1,1700,900,100,,,,
    A2,1710,700,300,,,,
    A3,,500,500,,,,
    A4,,300,700,,,,
    A5,,100,900,,,,
    B1,,,,858,142,,
    B2,,,,715,285,,
    B3,1760,,,501,499,,
    B4,1762,,,499,501,,
    B5,,,,286,714,,
    B6,,,,143,857,,
    C1,1800,,,,,900,100
    C2,1810,,,,,700,300
    C3,,,,,,500,500
    C4,,,,,,300,700
    C5,,,,,,100,900
    """
  expected = """
    1,A1,1000,1700,1700,1700,,oldest first
    2,A2,1000,1710,1710,1710,,oldest first
    3,A3,1000,,1710,1760,,oldest first
    4,A4,1000,,1710,1760,,oldest first
    5,A5,1000,,1710,1760,,oldest first
    6,B1,1000,,1710,1800,6 to 11,oldest first
    7,B2,1000,,1710,1800,6 to 11,oldest first
    8,B3,1000,1760,1760,1760,6 to 11,oldest first
    9,B4,1000,1762,1762,1762,6 to 11,oldest first
    10,B5,1000,,1710,1800,6 to 11,oldest first
    11,B6,1000,,1710,1800,6 to 11,oldest first
    12,C1,1000,1800,1800,1800,,oldest first
    13,C2,1000,1810,1810,1810,,oldest first
    14,C3,1000,,1810,,,oldest first
    15,C4,1000,,1810,,,oldest first
    16,C5,1000,,1810,,,oldest first
    """
  expect table_of(file).join("\n") == expected
}

// The rest of the cemeteries are drawn. Their sections are listed in their true order, in which no
// style dips, and have so many stones that no redraw changes that.
data Plot { year: Year?, counts: survey.Counts }

const stones = 100_000

// How the plain stones' share goes, at the first section, one between and the last.
table Trend | percents: [Int; 3] {
  fading    | [90, 60, 30]
  rising    | [10, 50, 90]
  peaking   | [30, 90, 40]
}

// Gives every section plain stones, which take the place of some of its others.
fn with_plain(plots: [Plot], trend: Trend, between: Size) -> List<Plot> {
  [first, middle, last] = trend.percents
  List.filled_by(plots.size, row => {
    (end, rows) = if row < between { (first, between) } else { (last, plots.size - 1 - between) }
    plain = stones * (middle * rows + (end - middle) * (row - between).abs()) / (100 * rows)
    carved = plots[row].counts.map(count => survey.Count(count * (stones - plain) / stones))
    Plot { year: plots[row].year, counts: carved + [plain] }
  })
}

// Each style gives way to the next over two sections. Two of all the sections are dated.
fn run_of_styles(size: Size, edit rng: Rng) -> List<Plot> {
  sections = List<survey.Counts>.filled_by(size, row => {
    var counts = List<survey.Count>.filled((size + 3) / 2, 0)
    counts[row / 2] = if row % 2 == 0 { stones * 3 / 4 } else { stones / 4 }
    counts[row / 2 + 1] = stones - counts[row / 2]
    counts
  })

  with_years(sections, two_rows(size, edit rng))
}

// Each period has from three to six sections, of which two are dated.
fn dated_periods(periods: Size, edit rng: Rng) -> List<Plot> {
  var sizes = List<Size>(), dated = List<Size>()
  for _ in 0..periods {
    size = 3 + rng.below(4)
    dated.append(two_rows(size, edit rng).map(row => sizes.sum() + row))
    sizes.push(size)
  }

  with_years(periods_of(sizes, stones), dated)
}

// Gives each of the `dated` rows a year that agrees with the order.
fn with_years(sections: [survey.Counts], dated: [Size]) -> List<Plot> {
  List.filled_by(sections.size, row => Plot {
    year: if dated.has(row) { Year(1700 + row) } else { none },
    counts: sections[row],
  })
}

fn two_rows(size: Size, edit rng: Rng) -> List<Size> {
  first = rng.below(size)
  [first, (first + 1 + rng.below(size - 1)) % size]
}

// Each section is named by its true row. They're shuffled, so that the search can't begin from it.
fn shuffled_chart(plots: [Plot], resamples: chart.Resamples, edit rng: Rng) -> chart.Chart {
  var sections = List.filled_by(plots.size, row => survey.Section {
    name: "{row}",
    date: Date { first: plots[row].year, last: plots[row].year },
    counts: plots[row].counts,
  })

  rng.shuffle(edit sections)
  styles = List.filled_by(plots[0].counts.size, style => "Style {style}")
  settings = Settings { seed: rng.below(1000), resamples, tolerance: 0 }
  chart.arrange(survey.Survey { styles, sections }, settings)
}

fn expect_sure(plots: [Plot], edit rng: Rng) {
  shares = Shares.of(plots.map(plot => plot.counts))
  expect shares.dips(List.filled_by(plots.size, row => row)) == 0

  arranged = shuffled_chart(plots, 8, edit rng)
  expect arranged.rows.map(row => row.section.name) == List.filled_by(plots.size, row => "{row}")
  expect arranged.brackets == [] and arranged.backward_trials == 0
}

type RunSize = Int where 12 <= it <= 32
type Periods = Int where 4 <= it <= 7

test "a run of styles over plain stones gets its true order and no bracket" (
  size: RunSize,
  trend: Trend,
  seed: u16,
) {
  set_time_limit(120s)
  var rng = random.new(seed)
  expect_sure(with_plain(run_of_styles(size, edit rng), trend, size / 2), edit rng)
}

test "periods with two dates each get their true order and no bracket" (
  periods: Periods,
  plain: Trend?,
  seed: u16,
) {
  set_time_limit(120s)
  var rng = random.new(seed)
  plots = dated_periods(periods, edit rng)

  // If the plain stones peaked inside a period, they could make its own styles dip.
  third = plots.find_where(plot => plot.counts[4] > 0) else panic("there's a third period")
  expect_sure(if plain is some(trend) { with_plain(plots, trend, third) } else { plots }, edit rng)
}

// Half of the resamples turn it over, so all 30 agree with the chart once in a billion times.
test "a period with only one date is bracketed, and the others aren't" (
  periods: Periods,
  seed: u16,
) {
  set_time_limit(120s)
  var rng = random.new(seed), plots = dated_periods(periods, edit rng)
  style = rng.below(2 * periods)
  rows = List<Size>.filled_by(plots.size, row => row).filter(row => plots[row].counts[style] > 0)
  plots[rows.filter(row => plots[row].year is not none)[rng.below(2)]].year = none

  brackets = shuffled_chart(plots, 30, edit rng).brackets
  expect brackets.map(bracket => (bracket.first, bracket.last)) == [(rows[0], rows[rows.size - 1])]
}
