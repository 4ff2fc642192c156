#!/usr/bin/env python3
"""Runs the built program, $PROGRAM, on a made-up cave of 100,000 stations whose true shape is known.

The cave is a chain of 2,500 rings, and one reading in every hundredth ring is reversed.
"""
import math
import os
import random
import re
import subprocess
from pathlib import Path
from xml.etree import ElementTree

RINGS, RING_SIZE, RADIUS = 2500, 40, 50
random.seed(1)
truth = {}
lines = ["*entrance 0.0 50 0 0"]
planted = set()


def outputs(notebook_lines):
    Path("cave.txt").write_text("\n".join(notebook_lines))
    command = [os.environ["PROGRAM"], "cave.txt", "--stations", "--plan", "plan.svg", "--side", "side.svg"]
    printed = subprocess.run(command, check=True, stdout=subprocess.PIPE, text=True).stdout
    return printed, [Path(picture).read_bytes() for picture in ["plan.svg", "side.svg"]]


def add_reading(start, end, is_reversed=False):
    east, north, up = (b - a for a, b in zip(truth[start], truth[end]))
    run = math.hypot(east, north)
    compass = (math.degrees(math.atan2(east, north)) + 180 * is_reversed) % 360
    slope = math.degrees(math.atan2(up, run))
    lines.append(f"{start} {end} {math.hypot(run, up):.9f} {compass:.9f} {slope:.9f} 1 1 1 1")
    if is_reversed:
        planted.add(len(lines))


for ring in range(RINGS):
    for at in range(RING_SIZE):
        angle = math.tau * at / RING_SIZE
        truth[f"{ring}.{at}"] = (
            70 * ring + RADIUS * math.cos(angle),
            RADIUS * math.sin(angle),
            -10 * (ring % 7) + (random.uniform(-2, 2) if at else 0),
        )
    if ring > 0:
        add_reading(f"{ring - 1}.0", f"{ring}.0")
    for at in range(RING_SIZE):
        add_reading(f"{ring}.{at}", f"{ring}.{(at + 1) % RING_SIZE}", ring % 100 == 50 and at == 7)

report, pictures = outputs(lines)

readings = len(lines) - 1
assert f"Readings: {readings} ({readings} used, 0 excluded, 0 not connected" in report
assert f"Loops: {RINGS} ({len(planted)} missing badly)" in report

# In a perfect ring, reversing the reading on the opposite side closes it just as well.
exact = re.findall(r"line (\d+) .* compass .* leaves 0.00 m", report)
assert {int(line) for line in exact} == planted | {line + RING_SIZE // 2 for line in planted}

# A reversal should only disturb its own ring.
rows = re.findall(r"^(\d+\.\d+) +(\S+) +(\S+) +(\S+)", report, re.MULTILINE)
assert len(rows) == len(truth)
for name, *position in rows:
    if int(name.split(".")[0]) % 100 != 50:
        assert math.dist(map(float, position), truth[name]) < 0.01, name

for picture in ["plan.svg", "side.svg"]:
    root = ElementTree.parse(picture).getroot()
    assert len(root.findall("{*}polygon")) == readings
    assert root.find("{*}g[@id='walls']/{*}path[@class='dashed']").get("d"), picture


def with_backsight(line):
    start, end, tape, compass, slope, walls = line.split(maxsplit=5)
    back_compass = (float(compass) + 180) % 360
    return f"{start} {end} {tape} {compass}/{back_compass:.9f} {slope}/{-float(slope):.9f} {walls}"


# Exact backsights double the readings, and change no length, loop or position.
both_ways, _ = outputs(lines[:1] + [with_backsight(line) for line in lines[1:]])

assert f"Readings: {2 * readings} ({2 * readings} used" in both_ways
assert f"Legs read more than once: {readings} (0 disagreeing)" in both_ways
assert re.findall(r"line (\d+) .* compasses reversed .* leaves 0.00 m", both_ways) == exact
unchanged = re.compile(r"^(?:\d|Loops|  Loop).*", re.MULTILINE)
assert unchanged.findall(both_ways) == unchanged.findall(report)
for picture in ["plan.svg", "side.svg"]:
    assert len(ElementTree.parse(picture).getroot().findall("{*}polygon")) == readings


def with_own_name(number, line):
    start, end, rest = line.split(maxsplit=2)
    return f"{start} n{number} {rest}", f"*same {end} n{number}"


# Every reading ends at a name of its own, so that only *same lines hold the cave together.
renamed, same_lines = zip(*(with_own_name(number, line) for number, line in enumerate(lines[1:])))
joined, joined_pictures = outputs([lines[0], *renamed, *same_lines])

assert len(re.findall(r" n\d+", joined)) == readings
assert re.sub(r"[, ] also .*", "", joined) == report
assert joined_pictures == pictures
