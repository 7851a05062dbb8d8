#!/usr/bin/env python3
"""Writes a made-up raster scan of a 24-inch pipe's girth weld, or its setup, to standard output.

    python3 examples/make_raster.py setup LEVEL_PERCENT [SPREAD_DEG] > raster.json
    python3 examples/make_raster.py regular|irregular > raster.scan

There's a shot at every millimeter around, from 66 standoffs on each side: 252,780 shots of 3,000
samples, in 1.5 GB. Most samples are low noise. The root and the cap echo all the way around, and
there are a few short flaws and a patch of poor contact. An irregular scan is in no order, and its
shots differ a little in position, length and timing.
"""
import json
import math
import random
import struct
import sys
from array import array
from pathlib import Path

EXAMPLE = json.loads((Path(__file__).parent / "setup.json").read_text())
WALL, CIRCUMFERENCE, ANGLE = 20, 1915, math.radians(60)
DELAY_NS, INTERVAL_PS, SAMPLES = 5000, 25_000, 3000
STEP_MM = INTERVAL_PS * 3.24e-6 / 2
STANDOFFS = range(15, 81)

# From and to (around the pipe), offset, depth, and strength as a fraction of the reference.
FLAWS = [(120, 160, -6.2, 10, 1.3), (800, 810, 2.0, 5, 0.8), (1400, 1425, 0.0, 19.5, 1.8)]
POOR_CONTACT = range(600, 630)


def setup(level):
    return {**EXAMPLE, "circumference_mm": CIRCUMFERENCE, "reporting_level_percent": level}


def reference(path):
    curve = [(point["path_mm"], point["amplitude"]) for point in EXAMPLE["reference_curve"]]
    path = min(max(path, curve[0][0]), curve[-1][0])
    for (x0, y0), (x1, y1) in zip(curve, curve[1:]):
        if path <= x1:
            return y0 + (y1 - y0) * (path - x0) / (x1 - x0)


def echo(standoff, past_center, down, strength):
    """Returns (sample, amplitude) pairs for a reflector, at a depth as seen through the bounces."""
    across = standoff + past_center
    path = across * math.sin(ANGLE) + down * math.cos(ANGLE)
    miss = across * math.cos(ANGLE) - down * math.sin(ANGLE)
    peak = strength * reference(path) * math.exp(-((miss / 2.5) ** 2))
    middle = round(path / STEP_MM)
    samples = range(max(middle - 40, 0), min(middle + 40, SAMPLES)) if peak > 20 else []
    return [(i, peak * math.exp(-(((i * STEP_MM - path) / 0.7) ** 2))) for i in samples]


def write_scan(out, is_irregular):
    rng = random.Random(1)
    noise = array("H", (round(60 * math.sqrt(2 * rng.expovariate(1))) for _ in range(1 << 22)))
    beads = {
        standoff: echo(standoff, 3, WALL + 0.8, 0.75) + echo(standoff, 9, 2 * WALL + 1, 0.65)
        for standoff in STANDOFFS
    }

    shots = [(sign, it, mm) for sign in (1, -1) for it in STANDOFFS for mm in range(CIRCUMFERENCE)]
    if is_irregular:
        rng.shuffle(shots)

    def jitter(most):
        return rng.randrange(most) if is_irregular else 0

    out.write(b"WELDSCN1" + struct.pack("<I", len(shots)))
    for sign, standoff, around in shots:
        echoes = beads[standoff]
        for start, end, offset, depth, strength in FLAWS:
            if start <= around <= end:
                for down in (depth, 2 * WALL - depth):
                    echoes = echoes + echo(standoff, sign * offset, down, strength)

        at = rng.randrange(len(noise) - SAMPLES)
        amplitudes = noise[at : at + SAMPLES]
        for i, amplitude in echoes:
            amplitudes[i] += round(amplitude)

        count = SAMPLES - jitter(200)
        header = (
            1000 * around + jitter(300),
            -sign * 1000 * standoff + jitter(300),
            DELAY_NS + jitter(100),
            INTERVAL_PS + jitter(20),
            count,
            25 if around in POOR_CONTACT else 92,
            b"R" if sign > 0 else b"L",
        )
        out.write(struct.pack("<IiIIHBc", *header) + amplitudes[:count].tobytes())


if __name__ == "__main__":
    match sys.argv[1:]:
        case ["setup", level]:
            print(json.dumps(setup(float(level))))
        case ["setup", level, spread]:
            print(json.dumps({**setup(float(level)), "beam_spread_deg": float(spread)}))
        case ["regular" | "irregular" as order]:
            write_scan(sys.stdout.buffer, order == "irregular")
        case _:
            sys.exit(__doc__)
