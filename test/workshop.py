#!/usr/bin/env python3
"""Gives the built program, $PROGRAM, a large batch from three rigs, and checks what it writes
against a plain floating-point model. It starts in an empty folder."""
import bisect
import csv
import math
import os
import random
import subprocess
from pathlib import Path

COUNT = 2000
BANDS = [(20, 100, 1.0), (100, 8000, 0.5), (8000, 20000, 1.5)]
ROUNDING = 0.0021  # Two curves are each rounded to 0.001 dB when read, and again on the grid.

# Each rig's frequencies, separator, decimal mark and encoding.
RIGS = {
    "East": ([round(10 * 2 ** (k / 24), 2) for k in range(270)], ", ", ".", "utf-8"),
    "Øst": ([round(25000 / 2 ** (k / 7), 1) for k in range(75)], ";", ",", "latin-1"),
    "FFT": ([k * 18.75 for k in range(1, 1281)], "\t", ",", "utf-8-sig"),
}

rng = random.Random(1)


def random_curve(frequencies, spread):
    offset, tilt, ripple = (rng.gauss(0, spread) for _ in range(3))
    octaves = (math.log2(f / 1000) for f in frequencies)
    return [offset + tilt * x / 5 + ripple * math.sin(x) for x in octaves]


def write(path, header, rig, levels):
    """Writes a file as this rig would, and returns its curve in order of frequency."""
    frequencies, separator, mark, encoding = RIGS[rig]
    points = [(f, round(level, 4)) for f, level in zip(frequencies, levels)]
    rows = [separator.join(str(n).replace(".", mark) for n in (*point, 0)) for point in points]
    Path(path).write_bytes("\r\n".join([*header, f"Rig: {rig}", *rows, ""]).encode(encoding))
    return sorted(points)


def level_at(points, frequency):
    above = bisect.bisect_left(points, (frequency,))
    (f0, level0), (f1, level1) = points[above - 1], points[above]
    return level0 + (level1 - level0) * math.log(frequency / f0) / math.log(f1 / f0)


def run(out, measurements):
    options = ["-t", "tolerance.txt", "-c", "rigs", "-o", out]
    subprocess.run([os.environ["PROGRAM"], *options, measurements], check=True)


def rows_of(path):
    return list(csv.reader(Path(path).read_text().splitlines()))[1:]


os.mkdir("rigs")
os.mkdir("in")
Path("tolerance.txt").write_text("".join("%s %s %s\n" % band for band in BANDS))
corrections = {
    rig: write(f"rigs/{index}.txt", [], rig, random_curve(RIGS[rig][0], 2))
    for index, rig in enumerate(RIGS)
}

microphones = {}
for serial in map(str, range(COUNT)):
    rig = rng.choice(list(RIGS))
    is_corrected = rng.random() < 0.2
    levels = random_curve(RIGS[rig][0], 1)
    if not is_corrected:
        offsets = dict(corrections[rig])
        levels = [level + offsets[f] for f, level in zip(RIGS[rig][0], levels)]
    header = [f"Serial: {serial}"] + (["Korrigeret: ja"] if is_corrected else [])
    microphones[serial] = (write(f"in/{serial}.frd", header, rig, levels), rig, is_corrected)

run("out", "in")

octave_steps = {round(1000 * 2 ** (k / 12), 2) for k in range(-100, 100)}
grid = sorted({20, 100, 8000, 20000} | {f for f in octave_steps if 20 < f < 20000})
limits = [round(1000 * min(db for low, high, db in BANDS if low <= f <= high)) for f in grid]

written = {}
for serial, (points, rig, is_corrected) in microphones.items():
    lines = Path(f"out/calibration/{serial}.txt").read_text(encoding="utf-8").splitlines()
    rows = [[float(cell) for cell in line.split()] for line in lines if not line.startswith("*")]
    assert [row[0] for row in rows] == grid, serial
    for frequency, level, _ in rows:
        offset = 0 if is_corrected else level_at(corrections[rig], frequency)
        assert abs(level - (level_at(points, frequency) - offset)) <= ROUNDING, (serial, frequency)
    written[serial] = [round(1000 * row[1]) for row in rows]


def is_match(a, b):
    return all(abs(x - y) <= limit for x, y, limit in zip(written[a], written[b], limits))


pairs = rows_of("out/pairs.csv")
unpaired = dict(rows_of("out/unpaired.csv"))
assert pairs and unpaired
assert sorted([serial for row in pairs for serial in row[:2]] + list(unpaired)) == sorted(written)
for first, second, _, _ in pairs:
    assert is_match(first, second), (first, second)
for serial, count in unpaired.items():
    matches = [other for other in written if other != serial and is_match(serial, other)]
    assert len(matches) == int(count) and not any(other in unpaired for other in matches), serial

run("again", "out/calibration")
for path in Path("out").rglob("*.*"):
    assert path.read_bytes() == Path("again", *path.parts[1:]).read_bytes(), path
