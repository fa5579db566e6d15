"""What large.py and large_tables.py share. It makes their counts, runs the built program, and reads
its charts with a real XML parser."""
import csv
import math
import os
import random
import subprocess
import xml.etree.ElementTree as xml

SECTIONS, STYLES = 120, 10


def noisy_counts():
    """Each section's name ends with its true place, and begins with noise that hides it."""
    rng = random.Random(1)
    lines = ["section,year," + ",".join(f"<Style {style}>" for style in range(STYLES))]
    for place in range(SECTIONS):
        era = place / (SECTIONS - 1) * (STYLES - 1)
        fashion = [math.exp(-((era - style) ** 2)) for style in range(STYLES)]
        stones = rng.choices(range(STYLES), fashion, k=rng.randint(20, 150))
        counts = [stones.count(style) for style in range(STYLES)]
        if place == 60:  # the most stones that a section may have
            counts = [count * 10**9 // len(stones) for count in counts]
            counts[4] += 10**9 - sum(counts)
        year = 1700 + place if place % 30 == 10 else ""
        lines.append(f"{rng.randrange(1000)} & {place},{year}," + ",".join(map(str, counts)))
    return lines


def run(lines, *options, setup=None):
    with open("counts.csv", "w") as file:
        file.write("\n".join(lines))
    command = [os.environ["PROGRAM"], "counts.csv", *options]
    return subprocess.run(command, check=True, stdout=subprocess.PIPE, preexec_fn=setup).stdout


def run_table(lines, *options):
    return list(csv.DictReader(run(lines, "--table", *options).decode().splitlines()))


def having(chart, name):
    """Returns the chart's elements that have this class."""
    return [each for each in xml.fromstring(chart).iter() if name in each.get("class", "").split()]


def texts(chart, name):
    return [label.text for label in having(chart, name)]
