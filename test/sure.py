#!/usr/bin/env python3
"""Runs the built program on cemeteries that are hard for the search, larger and on more seeds than
src/sure_orders.tests has time for. Each is made in its true order, as a list of (year, counts)."""
import csv
import itertools
import os
import random
import subprocess


def over_plain(size, dated):
    """Plain stones fade from 90% to 28%, beneath one run of carved styles."""
    sections = []
    for row in range(size):
        carved = 100 + 620 * row // (size - 1)
        counts = [0] * ((size + 3) // 2)
        counts[row // 2] = carved // 4 if row % 2 else carved * 3 // 4
        counts[row // 2 + 1] = carved - counts[row // 2]
        sections.append((1700 + row if row in dated else "", [1000 - carved] + counts))
    return sections


def periods(count, size, dated):
    """Each period has two styles of its own, and a date in each of its `dated` rows."""
    sections = []
    for period, row in itertools.product(range(count), range(size)):
        counts = [0] * (2 * count)
        counts[2 * period + 1] = 1000 * (row + 1) // (size + 1)
        counts[2 * period] = 1000 - counts[2 * period + 1]
        sections.append((1700 + len(sections) if row in dated else "", counts))
    return sections


def run(sections, seed, resamples):
    """Returns the table's true rows, and its lines. The names begin with noise that hides the order."""
    rng = random.Random(seed)
    lines = ["section,year," + ",".join(f"Style {style}" for style in range(len(sections[0][1])))]
    for row, (year, counts) in enumerate(sections):
        lines.append(f"{rng.randrange(1000)} {row},{year}," + ",".join(map(str, counts)))
    command = [os.environ["PROGRAM"], "-", "--table", "--seed", str(seed), "--resamples", str(resamples)]
    printed = subprocess.run(command, input="\n".join(lines), text=True, check=True, stdout=subprocess.PIPE)
    table = list(csv.DictReader(printed.stdout.splitlines()))
    return [int(line["section"].split()[1]) for line in table], table


def expect_sure(sections, seed, resamples):
    order, table = run(sections, seed, resamples)
    assert order == list(range(len(sections))), (seed, order)
    assert {(line["unsettled"], line["direction"]) for line in table} == {("", "oldest first")}, (seed, table)


def dips(rows):
    total = 0
    for bars in zip(*([count * 10**6 // sum(counts) for count in counts] for counts in rows)):
        total += sum(min(max(bars[:at + 1]), max(bars[at:])) - bar for at, bar in enumerate(bars))
    return total


for seed in range(1, 11):
    expect_sure(over_plain(32, [10, 21]), seed, 40)
    expect_sure(periods(7, 5, [seed % 4, 4 if seed % 2 else seed % 4 + 1]), seed, 40)

expect_sure(over_plain(60, [7, 46]), 1, 20)
expect_sure(periods(15, 6, [2, 3]), 1, 20)

# With only 200 stones a section the true order has dips, and may not be the best. But none that's
# worse should be found.
for seed, made in itertools.product(range(20), [over_plain(32, [10, 21]), periods(7, 5, [1, 2])]):
    rng, sections = random.Random(seed), []
    for year, counts in made:
        stones = rng.choices(range(len(counts)), counts, k=200)
        sections.append((year, [stones.count(style) for style in range(len(counts))]))
    order, _ = run(sections, seed, 1)
    assert dips([sections[row][1] for row in order]) <= dips([counts for _, counts in sections]), (seed, order)
