#!/usr/bin/env python3
"""Runs the built program on large cemeteries, and reads its charts with a real XML parser.

Each check_ function is one scenario: a noisy cemetery, the same with spans for dates, the same
turned over by --top, and a long run of styles that leaves no doubt."""
import csv
import math
import os
import random
import subprocess
import xml.etree.ElementTree as xml

SECTIONS, STYLES = 120, 10


def noisy_counts():
    """Each section's name ends with its true place, and begins with noise that hides it."""
    rng = random.Random(1)
    lines = ["section,year," + ",".join(f"<Style {style}>" for style in range(STYLES))]
    for place in range(SECTIONS):
        era = place / (SECTIONS - 1) * (STYLES - 1)
        fashion = [math.exp(-((era - style) ** 2)) for style in range(STYLES)]
        stones = rng.choices(range(STYLES), fashion, k=rng.randint(20, 150))
        counts = [stones.count(style) for style in range(STYLES)]
        if place == 60:  # the most stones that a section may have
            counts = [count * 10**9 // len(stones) for count in counts]
            counts[4] += 10**9 - sum(counts)
        year = 1700 + place if place % 30 == 10 else ""
        lines.append(f"{rng.randrange(1000)} & {place},{year}," + ",".join(map(str, counts)))
    return lines


def use_one_core():
    os.sched_setaffinity(0, [min(os.sched_getaffinity(0))])


def run(lines, *options, setup=None):
    with open("counts.csv", "w") as file:
        file.write("\n".join(lines))
    command = [os.environ["PROGRAM"], "counts.csv", *options]
    return subprocess.run(command, check=True, stdout=subprocess.PIPE, preexec_fn=setup).stdout


def run_table(lines, *options):
    return list(csv.DictReader(run(lines, "--table", *options).decode().splitlines()))


def having(chart, name):
    """Returns the chart's elements that have this class."""
    return [each for each in xml.fromstring(chart).iter() if name in each.get("class", "").split()]


def texts(chart, name):
    return [label.text for label in having(chart, name)]


def check_noisy_cemetery(lines):
    """Its order is near the true one, and its chart depends on neither the rows' order nor the cores."""
    chart = run(lines)
    places = [int(name.split()[-1]) for name in texts(chart, "section")]
    assert sorted(places) == list(range(SECTIONS))
    assert max(abs(row - place) for row, place in enumerate(places)) <= SECTIONS // 10, places
    assert texts(chart, "year") == ["1710", "1740", "1770", "1800"]

    totals = {label.get("y"): 0 for label in having(chart, "stones")}
    for label in having(chart, "percent"):
        totals[label.get("y")] += int(label.text.rstrip("%"))
    assert list(totals.values()) == [100] * SECTIONS
    assert "1,000,000,000" in texts(chart, "stones")
    assert having(chart, "bracket"), "neighbors this close can't all be settled"

    run(lines[:1] + lines[:0:-1], "--out", "chart.svg")
    with open("chart.svg", "rb") as saved:
        assert saved.read() == chart, "a second run, on the rows in reverse, gave another chart"

    if hasattr(os, "sched_setaffinity"):
        alone = run(lines, "--resamples", "20", setup=use_one_core)
        assert alone == run(lines, "--resamples", "20"), "the number of cores changed the chart"


def check_estimates_from_spans(lines):
    """With spans and bounds around most of the true years, the table and the chart follow the rule."""
    rng, spanned, known = random.Random(2), lines[:1], {}
    for place, line in enumerate(lines[1:]):
        name, _, counts = line.split(",", 2)
        first, last = 1700 + place - rng.randrange(25), 1700 + place + rng.randrange(25)
        forms = [(f"{first}-{last}", first, last), (f"after {first}", first, None),
                 (f"before {last}", None, last), ("", None, None)]
        known[name] = rng.choice(forms)
        spanned.append(f"{name},{known[name][0]},{counts}")
    table = run_table(spanned, "--resamples", "40")
    chart = run(spanned, "--resamples", "40")
    assert [row["section"] for row in table] == texts(chart, "section")

    inferred = []
    for at, row in enumerate(table):
        assert abs(at - int(row["section"].split()[-1])) <= SECTIONS // 10, row
        cell, own_first, own_last = known[row["section"]]
        top, bottom = map(int, row["unsettled"].split(" to ")) if row["unsettled"] else (at + 1, at + 1)
        first = max(filter(None, [known[each["section"]][1] for each in [row] + table[:top - 1]]), default=None)
        last = min(filter(None, [known[each["section"]][2] for each in [row] + table[bottom:]]), default=None)
        assert (row["known"], row["earliest"], row["latest"]) == (cell, str(first or ""), str(last or "")), row
        if (first, last) != (own_first, own_last):
            inferred.append(f"before {last}" if not first else f"after {first}" if not last
                            else f"{first}" if first == last else f"{first}-{last}")
    assert inferred and texts(chart, "inferred") == inferred


def check_turning_over(lines):
    """Without the dates, the first section that's below the middle turns the table and the chart over."""
    undated = lines[:1] + [",,".join(line.split(",", 2)[::2]) for line in lines[1:]]
    upright = run_table(undated, "--resamples", "40")
    top = ["--top", upright[SECTIONS // 2]["section"], "--resamples", "40"]
    turned = run_table(undated, *top)
    assert len(turned) == SECTIONS and any(row["unsettled"] for row in turned)
    for at, (row, before) in enumerate(zip(turned, reversed(upright))):
        ends = [str(SECTIONS + 1 - int(place)) for place in before["unsettled"].split()[::-2]]
        assert row == {**before, "place": str(at + 1), "unsettled": " to ".join(ends)}, row

    upright_chart, turned_chart = run(undated, "--resamples", "40"), run(undated, *top)
    for name in ("section", "style", "swaps"):
        assert texts(turned_chart, name) == texts(upright_chart, name)[::-1], name


def check_long_run_of_styles():
    """Each of 30 styles gives way to the next in turn, so only one order is without dips."""
    relay = ["section,year," + ",".join(f"Style {style}" for style in range(30))]
    for place in range(100):
        counts = [round(1000 * max(1 - abs(place * 29 / 99 - style), 0)) for style in range(30)]
        year = 1700 + place if place in (5, 40) else ""
        relay.append(f"{place},{year}," + ",".join(map(str, counts)))
    chart = run(relay, "--resamples", "8")
    assert [int(name) for name in texts(chart, "section")] == list(range(100)), "the order is folded"
    assert not having(chart, "bracket"), "these counts leave no doubt"


check_noisy_cemetery(noisy_counts())
check_estimates_from_spans(noisy_counts())
check_turning_over(noisy_counts())
check_long_run_of_styles()
