#!/usr/bin/env python3
"""Writes one history of 4 MB in several ways, and checks that the built program gives one report.

A cell of two lines makes it use the plain reader, which the streaming one has to agree with.
"""
import os
import random
import subprocess
import sys
from pathlib import Path

maker = Path(__file__).resolve().parent.parent / "sample" / "make_estate.py"
subprocess.run([sys.executable, maker, ".", "100", "6"], check=True)
header, *rows = [line.split(",") for line in Path("history.csv").read_text().splitlines()]


def csv(some_rows, columns=(0, 1, 2, 3), cell="{}", ending="\n"):
    lines = (",".join(cell.format(row[at]) for at in columns) for row in [header] + some_rows)
    return "".join(line + ending for line in lines)


def run(text, path="export.csv"):
    Path("export.csv").write_bytes(text.encode())
    command = [os.environ["PROGRAM"], path, "--prices", "prices.csv", "--apart", "apart.csv"]
    done = subprocess.run(command, input=text.encode(), capture_output=True)
    return done.returncode, done.stdout.decode(), done.stderr.decode()


expected = run(csv(rows, ending=',"two\nlines"\n'))
assert expected[0] == 0, expected

by_hour = sorted(rows, key=lambda row: row[1])
exports = {
    "by service": csv(rows),
    "by hour": csv(by_hour),
    "newest first": csv(rows[::-1]),
    "shuffled": csv(random.Random(1).sample(rows, len(rows))),
    "by service, with other columns first": csv(rows, columns=(1, 0, 3, 2)),
    "by hour, with other columns first": csv(by_hour, columns=(1, 0, 3, 2)),
    "from a spreadsheet": "\ufeff" + csv(rows, ending="\r\n"),
    "quoted": csv(rows, cell='"{}"'),
}
for way, text in exports.items():
    assert run(text) == expected, way
assert run(csv(by_hour), path="/dev/stdin") == expected

stray = "over four weeks between 2026-02-15 23:00 and 2026-04-05 00:00 have no rows. Is a date wrong?"
late_row = ["office-1", "2026-04-05T00:00:00Z", "1", "1"]
assert run(csv(rows + [late_row])) == (2, "", f"canshare: export.csv: {stray}\n")

repeated = f"line {len(rows) + 2}: office-1 already has a row for 2026-01-05 00:00"
assert run(csv(rows + rows[:1])) == (2, "", f"canshare: export.csv: {repeated}\n")
