#!/usr/bin/env python3
"""Runs the built program on the longest pipe that a setup may give, with a stretch for each
millimeter and the highest join_under_mm. The first slivers all join, and the rest never can."""
import json
import os
import subprocess
from pathlib import Path

import scan_file

CIRCUMFERENCE, JOINED = 1_000_000, 100_003
POOR, UNSEEN, SUSPECT = "POOR CONTACT", "NOT EXAMINED", "SUSPECT"

setup = {
    "wall_mm": 2,
    "circumference_mm": CIRCUMFERENCE,
    "outline": [{"depth_mm": depth, "left_mm": -1, "right_mm": 1} for depth in (0, 2)],
    "beam_angle_deg": 45,
    "beam_width_mm": 1,
    "reference_curve": [{"path_mm": path, "amplitude": 9000} for path in (0, 100)],
    "reporting_level_percent": 50,
    "min_contact_percent": 60,
    "join_under_mm": 100,
}
Path("setup.json").write_text(json.dumps(setup))

statuses = [(POOR, UNSEEN)[mm % 2] for mm in range(JOINED)]
statuses += [(SUSPECT, UNSEEN, POOR)[mm % 3] for mm in range(CIRCUMFERENCE - JOINED)]

aim = dict(probe_um=1000, sign=-1, start_ns=900, interval_ps=1)
shots = []
for mm, status in enumerate(statuses):
    if status != UNSEEN:
        contact, amplitude = (20, 1) if status == POOR else (90, 9000)
        samples = scan_file.samples([amplitude])
        shots.append(scan_file.shot(samples, around_um=1000 * mm + 500, contact=contact, **aim))

scan = scan_file.scan(shots)
run = subprocess.run([os.environ["PROGRAM"], "setup.json", "-"], input=scan, stdout=subprocess.PIPE)
assert run.returncode == 1, run.returncode

table, ending = run.stdout.decode().split("  status\n")[1].split("\n\n")
rows = [line.split(maxsplit=2) for line in table.splitlines()]
expected = [["0", str(JOINED), POOR]]
expected += [[str(mm), str(mm + 1), statuses[mm]] for mm in range(JOINED, CIRCUMFERENCE)]
assert rows == expected, (len(rows), rows[:5], rows[-5:])
assert ending.endswith(
    "NOT CLEAR: 299999 mm suspect, 400002 mm with poor contact, 299999 mm not examined.\n"
), ending
