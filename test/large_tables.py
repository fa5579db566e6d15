#!/usr/bin/env python3
"""Checks the built program's table and chart for a large, noisy cemetery, once with spans for its
dates and once turned over by --top."""
import random

from large_helpers import SECTIONS, noisy_counts, run, run_table, texts


def check_estimates_from_spans(lines):
    """With spans and bounds around most of the true years, the table and the chart follow the rule."""
    rng, spanned, known = random.Random(2), lines[:1], {}
    for place, line in enumerate(lines[1:]):
        name, _, counts = line.split(",", 2)
        first, last = 1700 + place - rng.randrange(25), 1700 + place + rng.randrange(25)
        forms = [(f"{first}-{last}", first, last), (f"after {first}", first, None),
                 (f"before {last}", None, last), ("", None, None)]
        known[name] = rng.choice(forms)
        spanned.append(f"{name},{known[name][0]},{counts}")
    table = run_table(spanned, "--resamples", "40")
    chart = run(spanned, "--resamples", "40")
    assert [row["section"] for row in table] == texts(chart, "section")

    inferred = []
    for at, row in enumerate(table):
        assert abs(at - int(row["section"].split()[-1])) <= SECTIONS // 10, row
        cell, own_first, own_last = known[row["section"]]
        top, bottom = map(int, row["unsettled"].split(" to ")) if row["unsettled"] else (at + 1, at + 1)
        first = max(filter(None, [known[each["section"]][1] for each in [row] + table[:top - 1]]), default=None)
        last = min(filter(None, [known[each["section"]][2] for each in [row] + table[bottom:]]), default=None)
        assert (row["known"], row["earliest"], row["latest"]) == (cell, str(first or ""), str(last or "")), row
        if (first, last) != (own_first, own_last):
            inferred.append(f"before {last}" if not first else f"after {first}" if not last
                            else f"{first}" if first == last else f"{first}-{last}")
    assert inferred and texts(chart, "inferred") == inferred


def check_turning_over(lines):
    """Without the dates, the first section that's below the middle turns the table and the chart over."""
    undated = lines[:1] + [",,".join(line.split(",", 2)[::2]) for line in lines[1:]]
    upright = run_table(undated, "--resamples", "40")
    top = ["--top", upright[SECTIONS // 2]["section"], "--resamples", "40"]
    turned = run_table(undated, *top)
    assert len(turned) == SECTIONS and any(row["unsettled"] for row in turned)
    for at, (row, before) in enumerate(zip(turned, reversed(upright))):
        ends = [str(SECTIONS + 1 - int(place)) for place in before["unsettled"].split()[::-2]]
        assert row == {**before, "place": str(at + 1), "unsettled": " to ".join(ends)}, row

    upright_chart, turned_chart = run(undated, "--resamples", "40"), run(undated, *top)
    for name in ("section", "style", "swaps"):
        assert texts(turned_chart, name) == texts(upright_chart, name)[::-1], name


check_estimates_from_spans(noisy_counts())
check_turning_over(noisy_counts())
