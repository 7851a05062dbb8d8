#!/usr/bin/env python3
"""Runs the built program with beam spread on a probe that rests on a root echo of about 200%. Each
run needs about a second, and would need minutes if every echo were tried against every shot."""
import json
import math
import os
import random
import subprocess
from pathlib import Path

import scan_file

SHOTS, SAMPLES, LIMIT_S = 120_000, 1400, 20

example = json.loads((Path(__file__).parent.parent / "examples" / "setup.json").read_text())
Path("setup.json").write_text(json.dumps({**example, "beam_spread_deg": 3}))
echo = [100 + round(16000 * math.exp(-((0.081 * i - 41.5) ** 2))) for i in range(SAMPLES)]


def report(jitter):
    """Each position, in micrometers, and each amplitude varies by up to `jitter`."""
    rng = random.Random(5)

    def vary(value):
        return value + rng.randint(-jitter, jitter)

    traces = [scan_file.samples([vary(it) for it in echo]) for _ in range(500)]
    with open("scan", "wb") as scan:
        scan.write(scan_file.file_header(SHOTS))
        for _ in range(SHOTS):
            place = dict(around_um=vary(5000), probe_um=vary(-35_000), sign=1)
            samples = rng.choice(traces)
            scan.write(scan_file.shot(samples, start_ns=5000, interval_ps=50_000, **place))

    command = [os.environ["PROGRAM"], "setup.json", "scan"]
    run = subprocess.run(command, stdout=subprocess.PIPE, text=True, timeout=LIMIT_S)
    assert run.returncode == 1, run.returncode
    return run.stdout


for jitter, spread in ((0, "0"), (50, "80,853")):
    text = report(jitter)
    assert f"reference: 3,600,000\nPut down to beam spread: {spread}\n" in text, text
