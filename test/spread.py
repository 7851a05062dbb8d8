#!/usr/bin/env python3
"""Checks the built program's beam spread against trying every bead sample, on a scan of random
echoes. Where each sample is, and whether it's weld shape, come from a run without the setting."""
import csv
import json
import math
import os
import random
import subprocess
from pathlib import Path

import scan_file

example = json.loads((Path(__file__).parent.parent / "examples" / "setup.json").read_text())
setup = {**example, "circumference_mm": 60, "reporting_level_percent": 20}
SPREAD, TOLERANCE, SAMPLES, ANGLE = 4, 1, 3000, math.radians(setup["beam_angle_deg"])
STEP_MM, LAP_UM = 25_000 * 3.24e-6 / 2, 1000 * setup["circumference_mm"]
curve = [(point["path_mm"], point["amplitude"]) for point in setup["reference_curve"]]

# The scan is over 8 MB, so a file of it is read on all cores.
rng = random.Random(3)
shots = []
for _ in range(2000):
    sign = rng.choice((-1, 1))
    amplitudes = [0] * SAMPLES
    for _ in range(40):
        amplitudes[rng.randrange(850, 2200)] = rng.randrange(9000)
    around, probe = 500 * rng.randrange(120), -sign * rng.randrange(20_000, 70_000)
    shots.append((around, probe, rng.randrange(57, 90), sign, amplitudes))


def scan_of(order):
    scan = bytearray(scan_file.file_header(len(order)))
    for around, probe, contact, sign, amplitudes in (shots[shot] for shot in order):
        aim = dict(probe_um=probe, sign=sign, start_ns=5000, interval_ps=25_000)
        samples = scan_file.samples(amplitudes)
        scan += scan_file.shot(samples, around_um=around, contact=contact, **aim)
    return scan


def run(settings, order, is_piped=False):
    """Returns each listed sample's row and kind, by its shot and its number."""
    Path("setup.json").write_text(json.dumps(settings))
    Path("scan").write_bytes(scan_of(order))
    command = [os.environ["PROGRAM"], "setup.json", "-" if is_piped else "scan", "--samples", "csv"]
    done = subprocess.run(command, input=scan_of(order) if is_piped else b"", capture_output=True)
    assert done.returncode == 1, done
    findings = [line.split() for line in done.stdout.decode().split("\n\n")[2].splitlines()[2:]]
    kinds = {words[0]: words[2] for words in findings}
    with open("csv") as file:
        rows = [{**row, "kind": kinds[row["finding"]]} for row in csv.DictReader(file)]
    listed = {(order[int(row["shot"])], int(row["sample"])): row for row in rows}
    assert len(listed) == len(rows), "a sample is listed twice"
    return listed


def strength_of(shot, sample):
    path = sample * STEP_MM
    (x0, y0), (x1, y1) = next(pair for pair in zip(curve, curve[1:]) if path <= pair[1][0])
    return 100 * shots[shot][4][sample] / (y0 + (y1 - y0) * (path - x0) / (x1 - x0))


def is_beside(a_um, b_um):
    return min((a_um - b_um) % LAP_UM, (b_um - a_um) % LAP_UM) <= 500 * setup["beam_width_mm"]


def explains(bead, echo, slack):
    """With a slack of 1, each limit is as much looser as it may be, and with -1, as much tighter."""
    a, b = shots[bead[0]], shots[echo[0]]
    if not is_beside(a[0], b[0]) or a[3] != b[3] or min(a[2], b[2]) < setup["min_contact_percent"]:
        return False

    down = bead[1] * STEP_MM * math.cos(ANGLE)
    ahead = bead[1] * STEP_MM * math.sin(ANGLE) + a[3] * (a[1] - b[1]) / 1000
    if abs(math.hypot(ahead, down) - echo[1] * STEP_MM) > TOLERANCE + 0.01 * slack:
        return False

    off_axis = abs(math.degrees(math.atan2(ahead, down) - ANGLE)) - 0.01 * slack
    weak, strong = strength_of(*echo) - 0.001 * slack, strength_of(*bead)
    is_near = off_axis <= SPREAD and weak < strong
    return weak < 100 and (is_near or (off_axis <= 2 * SPREAD and weak < strong / 2))


in_order, with_spread = range(len(shots)), {**setup, "beam_spread_deg": SPREAD}
before, after = run(setup, in_order), run(with_spread, in_order)
beads = {key for key, row in before.items() if row["kind"] == "shape"}
nearby = {um: [it for it in beads if is_beside(shots[it[0]][0], um)] for um in range(0, LAP_UM, 500)}
assert before.keys() == after.keys()
assert sum(row["kind"] == "spread" for row in after.values()) > 1000

for key, row in after.items():
    was = before[key]
    assert all(row[name] == was[name] for name in was if name not in ("finding", "kind")), row
    if row["kind"] == "spread":
        bead = int(row["bead_shot"]), int(row["bead_sample"])
        assert was["kind"] == "flaw" and bead in beads and explains(bead, key, 1), row
    else:
        assert (row["kind"], row["bead_shot"], row["bead_sample"]) == (was["kind"], "", ""), row
        sources = nearby[shots[key[0]][0]] if row["kind"] == "flaw" else []
        assert not any(explains(bead, key, -1) for bead in sources), row

assert list(run(with_spread, in_order, is_piped=True).items()) == list(after.items())

shuffled = run(with_spread, rng.sample(in_order, len(shots)), is_piped=True)
assert shuffled.keys() == after.keys()
for key, row in after.items():
    assert (shuffled[key]["finding"], shuffled[key]["kind"]) == (row["finding"], row["kind"]), row
