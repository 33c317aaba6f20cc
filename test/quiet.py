#!/usr/bin/env python3
"""Plans a year of 3,000 quiet services with the built program, where millions of pairs tie.

Each checksum is of the report that the program printed when it still read every tied pair in full.
A run is timed against one that may move nothing, so that the machine's speed doesn't matter.
"""
import os
import subprocess
import sys
import zlib
from pathlib import Path

MAKER = Path(__file__).parent.parent / "sample" / "make_quiet_estate.py"
FILES = ["history.csv", "--prices", "prices.csv", "--apart", "apart.csv"]


def run(options):
    """Returns the report's checksum, and the processor time that it took."""
    before = os.times().children_user
    report = subprocess.check_output([os.environ["PROGRAM"], *FILES, *options.split()])
    return zlib.crc32(report), os.times().children_user - before


def check(places, checksums, most_times_slower=15):
    subprocess.check_call([sys.executable, MAKER, ".", "3000", *map(str, places)])
    _, unmoved = run("--current today.csv --max-moves 0")
    for options, expected in checksums.items():
        checksum, seconds = run(options)
        case = f"to {places} places, with [{options}]"
        assert checksum == expected, f"{case}, the report has changed"
        slower = seconds / unmoved
        assert slower <= most_times_slower, f"{case}, it took {slower:.0f} times as long as no moves"


# On one core, no time goes in waiting for the others.
if hasattr(os, "sched_setaffinity"):
    os.sched_setaffinity(0, [max(os.sched_getaffinity(0))])

check(
    (2, 2),
    {
        "": 3103817234,
        "--current today.csv": 1361271667,
        "--current today.csv --max-moves 100": 1407618608,
    },
)
check((1, 1), {"": 1350768244})

# With a third place, pairs only nearly tie in that resource, and its busy hours have to be read.
check((2, 3), {"": 2758745672}, most_times_slower=30)
check((3, 2), {"": 3663365343}, most_times_slower=30)
check((3, 3), {"": 3366254062}, most_times_slower=30)
