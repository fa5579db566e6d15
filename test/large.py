#!/usr/bin/env python3
"""Runs the built program on a large, noisy cemetery, and reads its chart with a real XML parser."""
import csv
import math
import os
import random
import subprocess
import xml.etree.ElementTree as xml

SECTIONS, STYLES = 120, 10


def made_up_counts():
    """Each section's name ends with its true place, and begins with noise that hides it."""
    rng = random.Random(1)
    lines = ["section,year," + ",".join(f"<Style {style}>" for style in range(STYLES))]
    for place in range(SECTIONS):
        era = place / (SECTIONS - 1) * (STYLES - 1)
        fashion = [math.exp(-((era - style) ** 2)) for style in range(STYLES)]
        stones = rng.choices(range(STYLES), fashion, k=rng.randint(20, 150))
        counts = [stones.count(style) for style in range(STYLES)]
        if place == 60:  # the most stones that a section may have
            counts = [count * 10**9 // len(stones) for count in counts]
            counts[4] += 10**9 - sum(counts)
        year = 1700 + place if place % 30 == 10 else ""
        lines.append(f"{rng.randrange(1000)} & {place},{year}," + ",".join(map(str, counts)))
    return lines


def use_one_core():
    os.sched_setaffinity(0, [min(os.sched_getaffinity(0))])


def run(lines, *options, setup=None):
    with open("counts.csv", "w") as file:
        file.write("\n".join(lines))
    command = [os.environ["PROGRAM"], "counts.csv", *options]
    return subprocess.run(command, check=True, stdout=subprocess.PIPE, preexec_fn=setup).stdout


lines = made_up_counts()
printed = run(lines)
run(lines[:1] + lines[:0:-1], "--out", "chart.svg")
with open("chart.svg", "rb") as saved:
    assert saved.read() == printed, "a second run, on the rows in reverse, gave another chart"

if hasattr(os, "sched_setaffinity"):
    alone = run(lines, "--resamples", "20", setup=use_one_core)
    assert alone == run(lines, "--resamples", "20"), "the number of cores changed the chart"


def having(name):
    return [each for each in xml.fromstring(printed).iter() if name in each.get("class", "").split()]


places = [int(label.text.split()[-1]) for label in having("section")]
assert sorted(places) == list(range(SECTIONS))
assert max(abs(row - place) for row, place in enumerate(places)) <= SECTIONS // 10, places
assert [label.text for label in having("year")] == ["1710", "1740", "1770", "1800"]

totals = {label.get("y"): 0 for label in having("stones")}
for label in having("percent"):
    totals[label.get("y")] += int(label.text.rstrip("%"))
assert list(totals.values()) == [100] * SECTIONS
assert "1,000,000,000" in [label.text for label in having("stones")]
assert having("bracket"), "neighbors this close can't all be settled"


# Each of 30 styles gives way to the next in turn, so only one order is without dips.
relay = ["section,year," + ",".join(f"Style {style}" for style in range(30))]
for place in range(100):
    counts = [round(1000 * max(1 - abs(place * 29 / 99 - style), 0)) for style in range(30)]
    year = 1700 + place if place in (5, 40) else ""
    relay.append(f"{place},{year}," + ",".join(map(str, counts)))
printed = run(relay, "--resamples", "8")
assert [int(label.text) for label in having("section")] == list(range(100)), "the order is folded"
assert not having("bracket"), "these counts leave no doubt"


# The noisy cemetery again, with spans and bounds around the true years of most of its sections.
rng, spanned, known = random.Random(2), lines[:1], {}
for place, line in enumerate(lines[1:]):
    name, _, counts = line.split(",", 2)
    first, last = 1700 + place - rng.randrange(25), 1700 + place + rng.randrange(25)
    forms = [(f"{first}-{last}", first, last), (f"after {first}", first, None),
             (f"before {last}", None, last), ("", None, None)]
    known[name] = rng.choice(forms)
    spanned.append(f"{name},{known[name][0]},{counts}")
table = list(csv.DictReader(run(spanned, "--table", "--resamples", "40").decode().splitlines()))
printed = run(spanned, "--resamples", "40")
assert [row["section"] for row in table] == [label.text for label in having("section")]

inferred = []
for at, row in enumerate(table):
    assert abs(at - int(row["section"].split()[-1])) <= SECTIONS // 10, row
    cell, own_first, own_last = known[row["section"]]
    top, bottom = map(int, row["unsettled"].split(" to ")) if row["unsettled"] else (at + 1, at + 1)
    first = max(filter(None, [known[each["section"]][1] for each in [row] + table[:top - 1]]), default=None)
    last = min(filter(None, [known[each["section"]][2] for each in [row] + table[bottom:]]), default=None)
    assert (row["known"], row["earliest"], row["latest"]) == (cell, str(first or ""), str(last or "")), row
    if (first, last) != (own_first, own_last):
        inferred.append(f"before {last}" if not first else f"after {first}" if not last
                        else f"{first}" if first == last else f"{first}-{last}")
assert inferred and [label.text for label in having("inferred")] == inferred


# The noisy cemetery without its dates, turned over by the first section that's below the middle.
undated = lines[:1] + [",,".join(line.split(",", 2)[::2]) for line in lines[1:]]
upright = list(csv.DictReader(run(undated, "--table", "--resamples", "40").decode().splitlines()))
top = ["--top", upright[SECTIONS // 2]["section"], "--resamples", "40"]
turned = list(csv.DictReader(run(undated, "--table", *top).decode().splitlines()))
assert len(turned) == SECTIONS and any(row["unsettled"] for row in turned)
for at, (row, before) in enumerate(zip(turned, reversed(upright))):
    ends = [str(SECTIONS + 1 - int(place)) for place in before["unsettled"].split()[::-2]]
    assert row == {**before, "place": str(at + 1), "unsettled": " to ".join(ends)}, row

printed = run(undated, "--resamples", "40")
shown = {name: [label.text for label in having(name)] for name in ("section", "style", "swaps")}
printed = run(undated, *top)
for name, texts in shown.items():
    assert [label.text for label in having(name)] == texts[::-1], name
