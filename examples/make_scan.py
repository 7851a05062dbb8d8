#!/usr/bin/env python3
"""Writes a made-up scan of the weld in setup.json to standard output.

    python3 examples/make_scan.py [STEP_MM] > demo.scan

STEP_MM is the distance between shots around the pipe, and is 2 unless it's given. `shot` shows how
to write the format. Echoes are placed by mirroring each reflector in the walls, which is the
opposite of how the program finds them.
"""
import math
import random
import struct
import sys

WALL, CIRCUMFERENCE, ANGLE = 20, 1000, math.radians(60)
MM_PER_US, DELAY_US, INTERVAL_US, SAMPLES = 3.24, 5, 0.05, 1400
REFERENCE = [(0, 16000), (10, 16000), (40, 8000), (80, 4000), (120, 2500)]
STANDOFFS = range(20, 82, 2)

# From and to (around the pipe), offset, depth, and strength as a fraction of the reference.
FLAWS = [
    (120, 160, -6.2, 10, 1.3),  # a lack of fusion on the left face
    (400, 410, 2.0, 5, 0.8),  # slag
    (986, 12, 0.0, 19.5, 1.8),  # a root crack, across the datum
    (700, 720, 0.0, 12, 0.3),  # pores that are too weak to report
]
POOR_CONTACT = (600, 630)
SKIPPED = (850, 870)


def is_within(around, start, end):
    return start <= around <= end if start <= end else around >= start or around <= end


def reference(path):
    for (x0, y0), (x1, y1) in zip(REFERENCE, REFERENCE[1:]):
        if path <= x1:
            return y0 + (y1 - y0) * (path - x0) / (x1 - x0)


def reflectors(around, sign):
    """Yields each reflector's offset, its depth as seen through the bounces, and its strength."""
    for start, end, offset, depth, strength in FLAWS:
        if is_within(around, start, end):
            yield offset, depth, strength
            yield offset, 2 * WALL - depth, strength
    if is_within(around, 200, 330):
        yield 3 * sign, WALL + 0.8, 1.1  # the root bead's far slope
    if is_within(around, 500, 540):
        yield 9 * sign, 2 * WALL + 1, 0.9  # the cap's


def shot(around, standoff, sign, noise):
    probe = -sign * standoff
    amplitudes = list(noise)
    for offset, down, strength in reflectors(around, sign):
        across = (offset - probe) * sign
        path = across * math.sin(ANGLE) + down * math.cos(ANGLE)
        miss = across * math.cos(ANGLE) - down * math.sin(ANGLE)
        step = INTERVAL_US * MM_PER_US / 2
        for i in range(max(round(path / step) - 15, 0), min(round(path / step) + 15, SAMPLES)):
            fade = math.exp(-((miss / 0.8) ** 2) - ((i * step - path) / 0.4) ** 2)
            amplitudes[i] += round(strength * reference(path) * fade)

    contact = 25 if is_within(around, *POOR_CONTACT) else 92
    header = struct.pack(
        "<IiIIHBc",
        round(around * 1000),
        round(probe * 1000),
        round(DELAY_US * 1000),
        round(INTERVAL_US * 1_000_000),
        SAMPLES,
        contact,
        b"R" if sign > 0 else b"L",
    )
    return header + struct.pack(f"<{SAMPLES}H", *amplitudes)


def main():
    step = float(sys.argv[1]) if len(sys.argv) > 1 else 2
    places = [i * step for i in range(math.ceil(CIRCUMFERENCE / step))]
    places = [around for around in places if not is_within(around, *SKIPPED)]
    noise = random.Random(1).choices(range(300), k=SAMPLES)

    out = sys.stdout.buffer
    out.write(b"WELDSCN1" + struct.pack("<I", 2 * len(STANDOFFS) * len(places)))
    for sign in (1, -1):
        for standoff in STANDOFFS:
            for around in places:
                out.write(shot(around, standoff, sign, noise))


if __name__ == "__main__":
    main()
