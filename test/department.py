#!/usr/bin/env python3
"""Plans 600 services with the built program, and works out its figures again from the files.

Tests in Stet run vector code a lane at a time, so this is what tries the real instructions.
"""
import csv
import os
import re
import subprocess
import sys
from collections import defaultdict
from pathlib import Path

from plain_gaps import WEEK, filled

HOURS, PLANNING_HOURS = 13 * WEEK, 11 * WEEK


def thousandths(text):
    return round(float(text.replace(",", "")) * 1000)


def rows_of(name):
    with open(name) as file:
        return list(csv.reader(file))


def load(services, resource, hours):
    return list(map(sum, zip(*(filled(history[name][resource][:hours]) for name in services))))


def table(title):
    section = next(part for part in report.split("\n\n") if part.startswith(title))
    return [re.split(" {2,}", line.strip()) for line in section.splitlines()[2:]]


maker = Path(__file__).resolve().parent.parent / "sample" / "make_estate.py"
subprocess.run([sys.executable, maker, ".", "600", "13"], check=True)
report = subprocess.check_output(
    [os.environ["PROGRAM"], "history.csv", "--prices", "prices.csv", "--apart", "apart.csv"],
    text=True,
)

rows = rows_of("history.csv")[1:]
hour_of = {stamp: at for at, stamp in enumerate(sorted({row[1] for row in rows}))}
history = defaultdict(lambda: ([None] * HOURS, [None] * HOURS))
for name, stamp, *amounts in rows:
    for resource, amount in enumerate(amounts):
        history[name][resource][hour_of[stamp]] = thousandths(amount)
sizes = {name: list(map(thousandths, figures)) for name, *figures in rows_of("prices.csv")[1:]}
rules = [set(rule) for rule in rows_of("apart.csv")]

placed, bill, short_hours = [], 0, {}
for server, size, price, *peaks, names in table("HOSTING PLAN"):
    services = names.split(", ")
    placed += services
    bill += thousandths(price)
    assert thousandths(price) == sizes[size][2], server
    assert all(len(rule.intersection(services)) <= 1 for rule in rules), server
    short = set()
    for resource, peak in enumerate(peaks):
        limit = sizes[size][resource] * 80 // 100
        assert max(load(services, resource, PLANNING_HOURS)) == thousandths(peak) <= limit, server
        whole = load(services, resource, HOURS)
        short.update(hour for hour in range(PLANNING_HOURS, HOURS) if whole[hour] > limit)
    if short:
        short_hours[server] = len(short)

assert sorted(placed) == sorted(history)
assert short_hours == {row[0]: int(row[1]) for row in table("SERVERS THAT RAN SHORT")}
alone, shared, saving = map(thousandths, re.findall(r"([\d,.]+) a month", report))
assert shared == bill == alone - saving and saving > alone / 2
