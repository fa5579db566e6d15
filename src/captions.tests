import ./doubt { Percent }
import ./helpers { chart_of }

// The dates of B and C point the right way, but their counts are close enough to cross.
fn weakly_dated(tolerance: Percent, seed: Int = 1) -> Chart {
  file = "section,year,Urn,Skull\nA,,10,90\nB,1750,48,52\nC,1751,54,46\nD,,90,10"
  chart_of(file, seed, resamples: 50, tolerance: tolerance)
}

test "the warning needs more upside-down resamples than the tolerance" {
  seed = each(1..4)
  percent = 2 * weakly_dated(0, seed).backward_trials
  expect 5 < percent < 50

  expect notes(weakly_dated(each(0, percent - 1), seed))[0]
    == "The known dates put the older sections at the top, but only weakly: {percent}% of the resamples came out the other way up."
  expect notes(weakly_dated(each(percent, 100), seed))[0]
    == "The known dates put the older sections at the top. Rows show order, and not equal steps of time."
}

fn note_on_dates(one: Str, other: Str) -> Text {
  file = "section,year,Urn,Skull\nA,,10,90\nB,{one},50,50\nC,{other},90,10"
  notes(chart_of(file, resamples: 1))[0]
}

test "different dates that give no direction are said to overlap" {
  (one, other) =
    each(("1750-1790", "1790"), ("after 1700", "after 1800"), ("before 1790", "after 1790"))
  expect note_on_dates(one, other)
    == "Direction unknown: the known dates all overlap, so the order can be read from either end."
}

test "one date isn't said to overlap itself, however it's written" {
  (one, other) =
    each(("", ""), ("", "after 1800"), ("1800", "1800-1800"), ("1700-1800", "1700 – 1800"))
  expect note_on_dates(one, other)
    == "Direction unknown: without two different known dates, the order can be read from either end."
}

test "a share of the resamples is rounded up" {
  file = "section,year,Urn\nA,,1"
  arranged = chart_of(file, resamples: 300)
  expect [1, 15, 16, 300].map(times => share_of_resamples(times, arranged))
    == ["1%", "5%", "6%", "100%"]
}

test "the subtitle counts the sections, the stones and the known dates" {
  file = "section,year,Urn,Skull\nA,,1000,1\nB,1750,20,30\nC,,0,4"
  expect subtitle(chart_of(file, resamples: 1)) == "3 sections · 1,055 stones · 1 known date"
}

test "spans and bounds count as known dates" {
  file = "section,year,Urn\nA,1700-1800,1\nB,after 1750,1\nC,before 1900,1\nD,,1"
  expect subtitle(chart_of(file, resamples: 1)) == "4 sections · 4 stones · 3 known dates"
}

test "the note on brackets names the settings, and says if there are none" {
  expect notes(weakly_dated(7, seed: 3))[2]
    == "Sections that traded places in over 7% of 50 resamples (seed 3) share a bracket. Its figure is how often its two ends did."
  expect notes(weakly_dated(99, seed: 2))[2]
    == "No two sections traded places in over 99% of 50 resamples (seed 2)."
}
