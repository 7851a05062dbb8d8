#!/usr/bin/env python3
"""Runs the built program on the longest pipe that a setup may give, with all 33 check points. Each
point gets a lap of its own, and the last two points' laps each leave out one strip."""
import json
import os
import subprocess
from pathlib import Path

import scan_file

WALL, WIDTH, CIRCUMFERENCE, FACE = 1000, 50, 1_000_000, 20
SKIPPED = {(31, 700_000), (32, 800_000)}

setup = {
    "wall_mm": WALL,
    "circumference_mm": CIRCUMFERENCE,
    "outline": [{"depth_mm": depth, "left_mm": -FACE, "right_mm": FACE} for depth in (0, WALL)],
    "beam_angle_deg": 45,
    "beam_width_mm": WIDTH,
    "velocity_m_s": 2000,
    "reference_curve": [{"path_mm": path, "amplitude": 9000} for path in (0, 10_000)],
    "reporting_level_percent": 50,
    "min_contact_percent": 60,
    "one_side_is_enough": True,
}
Path("setup.json").write_text(json.dumps(setup))

# Each shot has one sample, which is just inside the nearer face, after a bounce, or is at the root.
aims = [
    (sign, FACE - 1, 2 * WALL - (layer + 0.5) * WALL / 16) for sign in (-1, 1) for layer in range(16)
]
shots = []
for point, (sign, off_center, down) in enumerate(aims + [(1, 0, WALL)]):
    probe_um, start_ns = round(1000 * sign * (off_center + down)), round(1000 * down * 2**0.5)
    aim = dict(probe_um=probe_um, sign=-sign, start_ns=start_ns, interval_ps=1)
    for start in range(0, CIRCUMFERENCE, WIDTH):
        if (point, start) not in SKIPPED:
            around_um = 1000 * (start + WIDTH // 2)
            shots.append(scan_file.shot(scan_file.samples([1]), around_um=around_um, **aim))

scan = scan_file.scan(shots)
run = subprocess.run([os.environ["PROGRAM"], "setup.json", "-"], input=scan, stdout=subprocess.PIPE)
assert run.returncode == 1, run.returncode
assert run.stdout.decode().endswith("""
     0   700000  clear
700000   700050  NOT EXAMINED
700050   800000  clear
800000   800050  NOT EXAMINED
800050  1000000  clear

NOT CLEAR: 0 mm suspect, 0 mm with poor contact, 100 mm not examined.
"""), run.stdout.decode()[-600:]
