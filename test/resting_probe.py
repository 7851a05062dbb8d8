#!/usr/bin/env python3
"""Runs the built program with beam spread on a probe that rests on a root echo of about 200%. Each
run needs about a second, and would need minutes if every echo were tried against every shot."""
import json
import math
import os
import random
import struct
import subprocess
from pathlib import Path

SHOTS, SAMPLES, LIMIT_S = 120_000, 1400, 20

example = json.loads((Path(__file__).parent.parent / "examples" / "setup.json").read_text())
Path("setup.json").write_text(json.dumps({**example, "beam_spread_deg": 3}))
echo = [100 + round(16000 * math.exp(-((0.081 * i - 41.5) ** 2))) for i in range(SAMPLES)]


def report(jitter):
    """Each position, in micrometers, and each amplitude varies by up to `jitter`."""
    rng = random.Random(5)

    def vary(value):
        return value + rng.randint(-jitter, jitter)

    traces = [struct.pack(f"<{SAMPLES}H", *map(vary, echo)) for _ in range(500)]
    with open("scan", "wb") as scan:
        scan.write(b"WELDSCN1" + struct.pack("<I", SHOTS))
        for _ in range(SHOTS):
            header = (vary(5000), vary(-35_000), 5000, 50_000, SAMPLES, 90, b"R")
            scan.write(struct.pack("<IiIIHBc", *header) + rng.choice(traces))

    command = [os.environ["PROGRAM"], "setup.json", "scan"]
    run = subprocess.run(command, stdout=subprocess.PIPE, text=True, timeout=LIMIT_S)
    assert run.returncode == 1, run.returncode
    return run.stdout


for jitter, spread in ((0, "0"), (50, "80,853")):
    text = report(jitter)
    assert f"reference: 3,600,000\nPut down to beam spread: {spread}\n" in text, text
