#!/usr/bin/env python3
"""Checks the built program's charts of two large cemeteries: a noisy one, and a long run of styles
that leaves no doubt."""
import os

from large_helpers import SECTIONS, having, noisy_counts, run, texts


def use_one_core():
    os.sched_setaffinity(0, [min(os.sched_getaffinity(0))])


def check_noisy_cemetery(lines):
    """Its order is near the true one, and its chart depends on neither the rows' order nor the cores."""
    chart = run(lines)
    places = [int(name.split()[-1]) for name in texts(chart, "section")]
    assert sorted(places) == list(range(SECTIONS))
    assert max(abs(row - place) for row, place in enumerate(places)) <= SECTIONS // 10, places
    assert texts(chart, "year") == ["1710", "1740", "1770", "1800"]

    totals = {label.get("y"): 0 for label in having(chart, "stones")}
    for label in having(chart, "percent"):
        totals[label.get("y")] += int(label.text.rstrip("%"))
    assert list(totals.values()) == [100] * SECTIONS
    assert "1,000,000,000" in texts(chart, "stones")
    assert having(chart, "bracket"), "neighbors this close can't all be settled"

    run(lines[:1] + lines[:0:-1], "--out", "chart.svg")
    with open("chart.svg", "rb") as saved:
        assert saved.read() == chart, "a second run, on the rows in reverse, gave another chart"

    if hasattr(os, "sched_setaffinity"):
        alone = run(lines, "--resamples", "20", setup=use_one_core)
        assert alone == run(lines, "--resamples", "20"), "the number of cores changed the chart"


def check_long_run_of_styles():
    """Each of 30 styles gives way to the next in turn, so only one order is without dips."""
    relay = ["section,year," + ",".join(f"Style {style}" for style in range(30))]
    for place in range(100):
        counts = [round(1000 * max(1 - abs(place * 29 / 99 - style), 0)) for style in range(30)]
        year = 1700 + place if place in (5, 40) else ""
        relay.append(f"{place},{year}," + ",".join(map(str, counts)))
    chart = run(relay, "--resamples", "8")
    assert [int(name) for name in texts(chart, "section")] == list(range(100)), "the order is folded"
    assert not having(chart, "bracket"), "these counts leave no doubt"


check_noisy_cemetery(noisy_counts())
check_long_run_of_styles()
