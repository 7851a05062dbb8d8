"""Packs scans for the scripts here, in the format that README.md sets out."""
import struct


def file_header(shot_count):
    return b"WELDSCN1" + struct.pack("<I", shot_count)


def samples(amplitudes):
    return struct.pack(f"<{len(amplitudes)}H", *amplitudes)


def shot(packed_samples, *, around_um, probe_um, sign, start_ns, interval_ps, contact=90):
    """`sign` is 1 for a probe that faces right, and -1 for one that faces left."""
    count, facing = len(packed_samples) // 2, b"R" if sign > 0 else b"L"
    header = (around_um, probe_um, start_ns, interval_ps, count, contact, facing)
    return struct.pack("<IiIIHBc", *header) + packed_samples


def scan(packed_shots):
    return file_header(len(packed_shots)) + b"".join(packed_shots)
