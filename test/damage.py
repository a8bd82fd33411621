#!/usr/bin/env python3
"""Flips bits in a long log and sets its clock back, and checks what $PROGRAM --audit says of that.

    damage.py [RECORDS]    leaves damaged.log in the working folder
"""
import os, pathlib, random, re, struct, subprocess, sys

LAYOUTS = pathlib.Path(__file__).resolve().parent.parent / "examples" / "station.layouts"

# The mishaps that set the clock back, and how each one's jump ends.
REMARKS = {"reset": "", "reboot": " across a gap", "crash": " across other records"}


def record(clock, event):
    return struct.pack("<BIIh", 0xA5, clock, event, 1000) + b"\xc4\x49\x06"


def simulate(count):
    """Returns a log of v3 records, and the lines that its strays and jumps should have."""
    rng = random.Random(1)
    log, strays, jumps, clock = bytearray(), [], [], 900_000_000
    for event in range(count):
        # Mishaps are ten records apart, so that each has sound neighbors. The counter goes up in
        # twos, which leaves room for a crash's record.
        mishaps = ["flip", "reset", "reboot", "crash", None]
        mishap = rng.choice(mishaps) if event % 10 == 5 and event < count - 1 else None
        if mishap == "reboot":
            log += b"\xff" * rng.randrange(1, 9)
        elif mishap == "crash":  # an extra record, whose time is far from both of its neighbors'
            garbled = clock ^ (1 << rng.randrange(10, 32))
            strays.append(f"  bytes {len(log)}..{len(log) + 13}: time {garbled}")
            log += record(garbled, 2 * event - 1)

        span, earlier = f"  bytes {len(log)}..{len(log) + 13}", clock
        clock += -rng.randrange(1, 500) if mishap in REMARKS else rng.randrange(30, 90)
        stored = clock ^ (1 << rng.randrange(9, 32)) if mishap == "flip" else clock
        if mishap == "flip":
            strays.append(f"{span}: time {stored}")
        elif mishap:
            jumps.append(f"{span}: time {earlier} to {clock}{REMARKS[mishap]}")
        log += record(stored, 2 * event)

    return log, strays, jumps


def run(*options):
    """Returns the summary's paragraphs, and the lines of the CSV."""
    command = [os.environ["PROGRAM"], LAYOUTS, "damaged.log", *options]
    printed = subprocess.run(command, check=True, capture_output=True, text=True).stdout
    summary, csv = printed.split("\n\nRecords:\n")
    return summary.split("\n\n"), csv.splitlines()


def costs_in(text):
    return [int(cost) for cost in re.findall(r"at a cost of (\d+)$", text, re.MULTILINE)]


log, strays, jumps = simulate(int(sys.argv[1]) if len(sys.argv) > 1 else 1_000_000)
pathlib.Path("damaged.log").write_bytes(log)
plain_summary, plain_rows = run()
(*summary, costs, stray_section, jump_section), rows = run("--audit")

assert summary == plain_summary, "--audit changed the summary"
assert [row.rsplit(",", 3)[0] for row in rows] == plain_rows, "--audit changed the other columns"

[total] = costs_in(summary[0])
assert sum(costs_in(costs)) == total, costs
assert sum(int(row.rsplit(",", 3)[1]) for row in rows[1:]) == total, "the rows don't add up"

assert stray_section.splitlines() == ["Stray readings:", *strays], stray_section[:500]
assert jump_section.splitlines() == ["Jumps:", *jumps], jump_section[:500]
assert sum(row.endswith(",time") for row in rows) == len(strays), "the CSV has other strays"
