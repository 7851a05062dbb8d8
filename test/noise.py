#!/usr/bin/env python3
"""Checks the built program's vector instructions against plain arithmetic, on a million samples of
loud noise. The other tests run vector code a lane at a time."""
import csv
import json
import math
import os
import random
import subprocess
from collections import Counter
from pathlib import Path

import scan_file

SETUP = Path(__file__).parent.parent / "examples" / "setup.json"
setup = json.loads(SETUP.read_text())
wall, level = setup["wall_mm"], setup["reporting_level_percent"]
angle = math.radians(setup["beam_angle_deg"])
curve = [(point["path_mm"], point["amplitude"]) for point in setup["reference_curve"]]


def reference(path):
    path = min(max(path, curve[0][0]), curve[-1][0])
    for (x0, y0), (x1, y1) in zip(curve, curve[1:]):
        if path <= x1:
            return y0 + (y1 - y0) * (path - x0) / (x1 - x0)


# The first shot is as long and as late as the format allows.
rng = random.Random(7)
timings = [(0, 76_295, 65_535)]
timings += [(rng.randrange(9000), rng.randrange(1, 90_000), rng.randrange(2000)) for _ in range(950)]

scan = bytearray(scan_file.file_header(len(timings)))
expected, borderline, poor_places = {}, set(), []
for shot, (start_ns, interval_ps, count) in enumerate(timings):
    around, probe = rng.randrange(2_000_000), rng.randrange(-80_000, 80_000)
    contact, sign = rng.randrange(55, 101), rng.choice((-1, 1))
    amplitudes = [int(rng.expovariate(1 / 2000)) for _ in range(count)]
    aim = dict(probe_um=probe, sign=sign, start_ns=start_ns, interval_ps=interval_ps)
    scan += scan_file.shot(scan_file.samples(amplitudes), around_um=around, contact=contact, **aim)
    if contact < setup["min_contact_percent"]:
        poor_places.append(around // 1000 % 1000)

    for sample, amplitude in enumerate(amplitudes):
        time_us = start_ns / 1e3 + sample * interval_ps / 1e6 - setup["wedge_delay_us"]
        path = max(time_us, 0) * setup["velocity_m_s"] / 2000
        strength = 100 * amplitude / reference(path)
        if 0 < abs(strength - level) < 0.0005:
            borderline.add((shot, sample))
        elif strength > level:
            depth = wall - abs(path * math.cos(angle) % (2 * wall) - wall)
            expected[shot, sample] = (depth, probe / 1000 + sign * path * math.sin(angle), strength)

command = [os.environ["PROGRAM"], SETUP, "-", "--samples", "samples.csv"]
run = subprocess.run(command, input=scan, stdout=subprocess.PIPE)
assert run.returncode == 1, run.returncode
findings, stretches = [part.splitlines()[2:] for part in run.stdout.decode().split("\n\n")[2:4]]

with open("samples.csv") as file:
    rows = list(csv.DictReader(file))
listed = {(int(row["shot"]), int(row["sample"])): row for row in rows}
assert len(listed) == len(rows), "a sample is listed twice"
order = [(int(row["finding"]), int(row["shot"]), int(row["sample"])) for row in rows]
assert order == sorted(order)
assert len(expected) > 100_000 and set(listed) - borderline == set(expected)

for key, (depth, offset, strength) in expected.items():
    row = listed[key]
    assert 0 <= float(row["depth_mm"]) <= wall, row
    assert abs(float(row["depth_mm"]) - depth) <= 0.01, (row, depth)
    assert abs(float(row["offset_mm"]) - offset) <= 0.01, (row, offset)
    assert abs(float(row["strength_percent"]) - strength) <= 0.051, (row, strength)

reported = {line.split()[0]: int(line.split()[-1].replace(",", "")) for line in findings}
assert reported == Counter(row["finding"] for row in rows)

assert poor_places
for place in poor_places:
    [line] = [line for line in stretches if int(line.split()[0]) <= place < int(line.split()[1])]
    assert "poor contact" in line.lower(), (place, line)

# A stream is written another way than a plain file is.
command[-1] = "/dev/stdout"
streamed = subprocess.run(command, input=scan, stdout=subprocess.PIPE)
assert streamed.stdout == Path("samples.csv").read_bytes() + run.stdout
