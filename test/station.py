#!/usr/bin/env python3
"""Simulates years of a station whose firmware changes twice, and checks that $PROGRAM recovers
every record. Python's struct module writes the log, so it shares no code with the program.

    station.py [RECORDS]    leaves station.log in the working folder
"""
import math, os, pathlib, random, struct, subprocess, sys, time

LAYOUTS = pathlib.Path(__file__).resolve().parent.parent / "examples" / "station.layouts"


def encode(layout, clock, event, heat, volts, signal):
    """Returns a record, and its counter, temperature and battery as the layout keeps them."""
    if layout == "v3":
        packed = (volts | signal << 12).to_bytes(3, "little")
        return struct.pack("<BIIh", 0xA5, clock, event, heat) + packed, event, heat, volts

    event, heat, volts = event % 65536, (heat + 4000) // 50, volts // 20
    pair = (heat, volts) if layout == "v1" else (volts, heat)
    record = struct.pack(">BIHBBHx", 0xA5, clock, event, *pair, signal)
    return record, event, heat * 50 - 4000, volts * 20


def simulate(count):
    """Returns the log, and the rows of CSV that it should give."""
    rng = random.Random(1)
    log, rows, clock = bytearray(), [], 900_000_000
    for event in range(count):
        if rng.randrange(20_000) == 0:  # a stretch of erased flash
            size = rng.randrange(1, 500)
            rows.append(f"{len(log)},{size},gap,no,,,,,")
            log += b"\xff" * size

        layout = ("v1", "v2", "v3")[3 * event // count]
        clock += rng.randrange(30, 90)
        sun = math.sin(clock / 86400 * math.tau)
        heat, volts, signal = int(900 + 1400 * sun), int(2550 + 150 * sun), rng.randrange(10, 950)
        record, event, heat, volts = encode(layout, clock, event, heat, volts, signal)
        readings = f"{clock},{event},{heat / 100:.2f},{volts / 100:.2f},{signal}"
        rows.append(f"{len(log)},{len(record)},{layout},no,{readings}")
        log += record

    return log, rows


log, expected = simulate(int(sys.argv[1]) if len(sys.argv) > 1 else 2_000_000)
pathlib.Path("station.log").write_bytes(log)
began = time.monotonic()
command = [os.environ["PROGRAM"], LAYOUTS, "station.log", "--show", "records"]
printed = subprocess.run(command, check=True, capture_output=True, text=True).stdout
print(f"{len(log):,} bytes in {time.monotonic() - began:.2f} s")

header, *rows = printed.splitlines()
assert header == "start,bytes,layout,ambiguous,time,event,temperature,battery,signal", header
for row, truth in zip(rows, expected):
    assert row == truth, f"expected {truth}, but got {row}"
assert len(rows) == len(expected), f"expected {len(expected)} rows, but got {len(rows)}"
