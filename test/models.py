#!/usr/bin/env python3
"""Gives the built program, $PROGRAM, a large batch of three models, and works the lists out again
from the calibration files that it writes. Then it keeps the pairs of a smaller run. It starts in an
empty folder."""
import csv
import math
import os
import random
import shutil
import subprocess
from decimal import Decimal
from pathlib import Path

COUNT = 1500

# Each model's sensitivity in dB, and its bands: from Hz, to Hz, dB and degrees.
MODELS = {
    "big one": ("2", [(40, 1000, "0.4", "25"), (1000, 12000, "0.8", "12.5")]),
    "K10": ("0.3", [(1000, 16000, "1", "180")]),
    "K2": ("1", [(20, 100, "1", "20"), (100, 20000, "0.5", "10")]),
}

rng = random.Random(1)


def thousandths(number):
    return int(Decimal(number) * 1000)


def write_measurement(serial, model):
    offset, tilt, ripple = (rng.gauss(0, 1) for _ in range(3))
    polarity, delay = rng.choice([0, 0, 180]), rng.gauss(0, 3)
    lines = [f"Serial: {serial}", f"Model: {model.swapcase()}", "Rig: East"]
    for step in range(-18, 15):
        octave = step / 3
        level = offset + tilt * octave / 5 + ripple * math.sin(octave) / 2
        lines.append(f"{1000 * 2 ** octave:.2f} {level:.2f} {polarity + delay * octave:.1f}")
    Path(f"in/{serial}.txt").write_text("\n".join(lines))


def read_calibration(serial, model):
    """Returns the level and the phase at each frequency, all in thousandths."""
    lines = Path(f"out/calibration/{serial}.txt").read_text().splitlines()
    assert f"* Model: {model}" in lines, serial
    rows = (map(thousandths, line.split()) for line in lines if not line.startswith("*"))
    return {frequency: (level, phase) for frequency, level, phase in rows}


def limits_of(bands):
    """Returns each grid frequency with its limits on response and phase, all in thousandths."""
    edges = {edge for band in bands for edge in band[:2]}
    steps = {round(1000 * 2 ** (k / 12), 2) for k in range(-100, 100)}
    limits = []
    for frequency in sorted(edges | {f for f in steps if min(edges) < f < max(edges)}):
        here = [band for band in bands if band[0] <= frequency <= band[1]]
        decibels, degrees = (min(thousandths(band[i]) for band in here) for i in (2, 3))
        limits.append((round(1000 * frequency), decibels, degrees))
    return limits


def compare(a, b, sensitivity, limits):
    """Returns the numbers that the pairs list should have, or None if the two can't be a pair."""
    reference = thousandths(1000)
    difference = abs(a[reference][0] - b[reference][0])
    margin, largest_angle = (sensitivity - difference, reference), 0
    for frequency, decibels, degrees in limits:
        response = (a[frequency][0] - a[reference][0]) - (b[frequency][0] - b[reference][0])
        margin = min(margin, (decibels - abs(response), frequency))
        angle = min(abs(a[frequency][1] - b[frequency][1] + turn) for turn in (-360000, 0, 360000))
        largest_angle = max(largest_angle, angle)
        if margin[0] < 0 or angle > degrees:
            return None
    return [*margin, difference, largest_angle]


def run(out, *arguments):
    command = [os.environ["PROGRAM"], "--models", "models", "-c", "rig.txt", "-o", out, *arguments]
    return subprocess.run(command, check=True, stdout=subprocess.PIPE, text=True).stdout


def rows_of(path):
    return list(csv.reader(Path(path).read_text().splitlines()))[1:]


os.mkdir("models")
os.mkdir("in")
Path("rig.txt").write_text("Rig: East\n10 1 5\n30000 -1 -5\n")
for index, (name, (sensitivity, bands)) in enumerate(reversed(MODELS.items())):
    rows = "".join("%s %s %s %s\n" % band for band in bands)
    Path(f"models/{index}.txt").write_text(f"Model: {name}\nSensitivity: {sensitivity}\n{rows}")

model_of = {str(serial): rng.choice(list(MODELS)) for serial in range(COUNT)}
for serial, model in model_of.items():
    write_measurement(serial, model)

printed = run("out", "in")
all_pairs, all_unpaired = rows_of("out/pairs.csv"), rows_of("out/unpaired.csv")
for names in [row[4] for row in all_pairs], [row[2] for row in all_unpaired]:
    assert names == sorted(names, key=str.lower) and set(names) == set(MODELS)

for (name, (sensitivity, bands)), line in zip(MODELS.items(), printed.splitlines()):
    sensitivity, limits = thousandths(sensitivity), limits_of(bands)
    curves = {s: read_calibration(s, name) for s, model in model_of.items() if model == name}
    assert all(list(curve) == [limit[0] for limit in limits] for curve in curves.values())
    partners = {serial: set() for serial in curves}
    for a in curves:
        for b in curves:
            if a < b and compare(curves[a], curves[b], sensitivity, limits):
                partners[a].add(b)
                partners[b].add(a)

    pairs = [row for row in all_pairs if row[4] == name]
    unpaired = {serial: int(count) for serial, count, model in all_unpaired if model == name}
    assert line == f"{name}: {len(pairs)} pairs, {len(unpaired)} microphones unpaired"
    assert sorted([serial for row in pairs for serial in row[:2]] + list(unpaired)) == sorted(curves)
    for first, second, margin, at, _, difference, angle in pairs:
        listed = [thousandths(number) for number in (margin, at, difference, angle)]
        assert listed == compare(curves[first], curves[second], sensitivity, limits), first

    for serials in [row[0] for row in pairs], list(unpaired):
        assert serials == sorted(serials, key=lambda serial: (len(partners[serial]), serial))

    # A possible partner of an unpaired microphone is taken, and not by an easier one.
    partner_of = {row[i]: row[1 - i] for row in pairs for i in (0, 1)}
    for serial, count in unpaired.items():
        assert count == len(partners[serial]), serial
        assert all(len(partners[partner_of[other]]) <= count for other in partners[serial]), serial

assert run("again", "out/calibration") == printed
for path in Path("out").rglob("*.*"):
    assert path.read_bytes() == Path("again", *path.parts[1:]).read_bytes(), path

# Some of an earlier run's pairs were boxed, and more microphones have come since.
shutil.copytree("in", "stock", ignore=shutil.ignore_patterns("*7.txt"))
run("earlier", "stock")
boxed = rng.sample(rows_of("earlier/pairs.csv"), 200)
assert any(row not in all_pairs for row in boxed)
Path("boxed.csv").write_text("first,second\n" + "".join(",".join(row) + "\n" for row in boxed))
printed = run("kept", "--keep", "boxed.csv", "in")

# The others go as they would in a run without the boxed ones.
shutil.copytree("in", "loose", ignore=lambda *_: {f"{s}.txt" for row in boxed for s in row[:2]})
run("rest", "loose")
pairs, unpaired = boxed + rows_of("rest/pairs.csv"), rows_of("rest/unpaired.csv")
assert rows_of("kept/pairs.csv") == sorted(pairs, key=lambda row: row[4].lower())
assert rows_of("kept/unpaired.csv") == unpaired
assert printed.endswith(f"\n{len(pairs)} pairs, {len(unpaired)} microphones unpaired, 0 files set aside\n")
for path in Path("out/calibration").iterdir():
    assert path.read_bytes() == Path("kept/calibration", path.name).read_bytes(), path
