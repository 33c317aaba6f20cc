#!/usr/bin/env python3
"""Plans some awkward estates plainly, and compares each table with the built program's.

The claims stop at the planner's and the backtest's results. This goes from the files to the
printed figures, on the real vector instructions, and reads every hour of every pair.
"""
import os
import random
import re
import subprocess
from datetime import datetime, timedelta
from fractions import Fraction
from functools import cache
from itertools import combinations
from operator import add
from pathlib import Path

from plain_gaps import WEEK, filled

RESOURCES = (0, 1)


def amount_text(thousandths):
    return "" if thousandths is None else f"{thousandths // 1000}.{thousandths % 1000:03}"


def money(hundredths):
    return f"{hundredths // 100:,}.{hundredths % 100:02}"


def hour_text(hour, form="%Y-%m-%d %H:%M"):
    return (datetime(2026, 3, 4, 7) + timedelta(hours=hour)).strftime(form)


def any_readings(rng, planning, hours, step):
    """Returns multiples of `step`, which may grow once the planning hours are over."""
    most, busy_hour = rng.choice([0, 3000, 8000, 30_000, 70_000]), rng.randrange(24)
    gap_rate, growth = rng.choice([0, 0, 0.002, 0.02]), rng.choice([1, 1, 1.2, 2])
    readings = []
    for hour in range(hours):
        level = most * (1 if (hour - busy_hour) % 24 < 6 else 0.3)
        amount = int(level * rng.random() * (growth if hour >= planning else 1)) // step * step
        readings.append(None if rng.random() < gap_rate else amount)
    return readings


def run(history, sizes, rules, headroom, more):
    rows = [
        f"{name},{hour_text(hour, '%Y-%m-%dT%H:00:00Z')},{amount_text(cpu)},{amount_text(memory)}\n"
        for name, readings in history.items()
        for hour, (cpu, memory) in enumerate(zip(*readings))
        if (cpu, memory) != (None, None)
    ]
    Path("history.csv").write_text("service,hour,cpu,memory\n" + "".join(rows))
    rows = [
        f"{name},{amount_text(cpu)},{amount_text(memory)},{price / 100:.2f}\n"
        for cpu, memory, price, name in sizes
    ]
    Path("prices.csv").write_text("size,cpu,memory,price\n" + "".join(rows))
    Path("apart.csv").write_text("".join(",".join(rule) + "\n" for rule in rules))
    options = f"--prices prices.csv --apart apart.csv --headroom {headroom} --tightest 999"
    command = [os.environ["PROGRAM"], "history.csv", *options.split(), *more.split()]
    return subprocess.check_output(command, text=True)


def table(report, title):
    """Returns the cells of a section's rows, whose first cell ends with a digit."""
    section = next((part for part in report.split("\n\n") if part.startswith(title)), "")
    rows = [re.split(" {2,}", line.strip()) for line in section.splitlines()]
    return [row for row in rows if row[0][-1].isdigit()]


def hosting_text(hosts, size_on, pins):
    rows = [["service", "server", "size", "pinned"]] + [
        [name, host, size_on[host][3], "yes" if name in pins else "no"]
        for name, host in sorted(hosts.items())
    ]
    return "".join(",".join(row if pins else row[:3]) + "\n" for row in rows)


def check(seed, count, planning, step, headroom, hosts_today=0, spare_moves=None, pin_rate=0):
    """`spare_moves` is how many moves are allowed besides the evictions."""
    rng, hours = random.Random(seed), planning + 2 * WEEK
    names = [f"s{at:03}" for at in range(count)]
    history = {
        name: [any_readings(rng, planning, hours, step) for _ in RESOURCES] for name in names
    }
    for name, absent_hour in zip(names, [0, planning - 1, planning, hours - 1]):
        history[name][0][absent_hour] = history[name][1][absent_hour] = None
    # One-off peaks with a gap inside: in each period, and across the end of the planning hours.
    for at, start in enumerate([20, 50, planning - 2, planning - 2, planning + 30, planning + 60]):
        history[names[4 + at]][at % 2][start : start + 5] = [80_000, None, None, None, 76_000]
    sizes = [
        (1000 * cores, 1000 * gib, 1000 + 301 * cores + 100 * gib, f"c{cores}-m{gib}")
        for cores in (4, 8, 16, 48, 96, 160)
        for gib in (4, 8, 16, 48, 96, 160)
    ]
    rules = [rng.sample(names, rng.randint(2, 6)) for _ in range(count // 4)]
    hosts = [f"{rng.choice(['rack', 'NEW', 'Old'])}-{at}" for at in range(hosts_today)]
    today = {name: rng.choice(hosts) for name in names if hosts and rng.random() < 0.9}
    size_today = {host: rng.choice(sizes) for host in today.values()}

    @cache
    def load(group, resource, known):
        if len(group) == 1:
            return filled(history[group[0]][resource][:known])
        return list(map(sum, zip(*(load((name,), resource, known) for name in group))))

    @cache
    def peak(group):
        return tuple(max(load(group, resource, planning)) for resource in RESOURCES)

    def holds(size, loads, free=headroom):
        return all(100 * loads[at] <= (100 - free) * size[at] for at in RESOURCES)

    @cache
    def cheapest(loads):
        fitting = [size for size in sizes if holds(size, loads)]
        return min(fitting, key=lambda size: size[2], default=None)

    def price(group):
        return cheapest(peak(group))[2]

    def breaks_rule(group):
        return any(len(set(rule) & set(group)) > 1 for rule in rules)

    @cache
    def merit(a, b):
        sums = (map(add, load(a, at, planning), load(b, at, planning)) for at in RESOURCES)
        both = tuple(map(max, sums))
        if not cheapest(both) or breaks_rule(a + b):
            return (0,)
        spared = [peak(a)[at] + peak(b)[at] - both[at] for at in RESOURCES]
        return (price(a) + price(b) - cheapest(both)[2], *spared)

    def tightest(some_groups, some_hours, known):
        """Returns how full the first of the fullest hours is, and its cells in a table."""
        uses = (
            (load(group, at, known)[hour], cheapest(peak(group))[at], hour, at)
            for group in some_groups
            for hour in some_hours
            for at in RESOURCES
        )
        used, capacity, hour, at = max(uses, key=lambda use: Fraction(use[0], use[1]))
        tenths = -(-1000 * used // capacity)
        demand = f"{amount_text(used)} of {capacity // 1000} {['cores', 'GiB'][at]}"
        return Fraction(used, capacity), [hour_text(hour), f"{tenths / 10:.1f}%", demand]

    def has_gap(group, hour):
        return any(history[name][at][hour] is None for name in group for at in RESOURCES)

    def outcome(some_groups, some_hours):
        short = overloaded = estimated = 0
        for group in some_groups:
            size = cheapest(peak(group))
            for hour in some_hours:
                loads = [load(group, at, hours)[hour] for at in RESOURCES]
                short += not holds(size, loads)
                overloaded += not holds(size, loads, free=0)
                estimated += not holds(size, loads) and has_gap(group, hour)
        counts = [f"{figure:,}" for figure in (short, overloaded, estimated)]
        return counts + tightest(some_groups, some_hours, hours)[1]

    # Only services that can stay together are pinned, so that there's a plan.
    kept, pins, evicted = {host: () for host in size_today}, set(), {}
    for name, host in rng.sample(list(today.items()), int(pin_rate * len(today))):
        together = tuple(sorted(kept[host] + (name,)))
        if not breaks_rule(together) and cheapest(peak(together)):
            kept[host] = together
            pins.add(name)

    for name, host in today.items():
        if name in pins:
            continue
        if breaks_rule(together := tuple(sorted(kept[host] + (name,)))):
            evicted[name] = "apart"
        elif not cheapest(peak(together)):
            evicted[name] = "no room"
        else:
            kept[host] = together

    # Each group's server, with the oldest group first.
    groups = {(name,): None for name in names if name in evicted or name not in today}
    groups = dict(sorted([*groups.items(), *((group, host) for host, group in kept.items())]))

    def staying(group, host):
        return sum(name in today and today[name] == host for name in group)

    def merged(pair):
        leading = [side for side in pair if pins.intersection(side)] or pair
        sides = [(-staying(side, groups[side]), groups[side]) for side in leading if groups[side]]
        others = {group: host for group, host in groups.items() if group not in pair}
        return {**others, tuple(sorted(sum(pair, ()))): min(sides)[1] if sides else None}

    def moves(some_groups):
        return len(today) - sum(staying(*item) for item in some_groups.items())

    max_moves = count if spare_moves is None else len(evicted) + spare_moves
    while True:
        pairs = [pair for pair in combinations(groups, 2) if merit(*pair)[0] > 0]
        pairs = [pair for pair in pairs if not all(map(pins.intersection, pair))]
        pairs.sort(key=lambda pair: merit(*pair), reverse=True)
        best = next((pair for pair in pairs if moves(merged(pair)) <= max_moves), None)
        if not best:
            break
        groups = merged(best)

    labels = (f"new-{at}" if hosts else str(at) for at in range(1, 2 * count))
    unused = (label for label in labels if label not in map(str.lower, size_today))
    servers = {groups[group] or next(unused): group for group in sorted(groups)}
    alone, bill = sum(price((name,)) for name in names), sum(map(price, groups))

    Path("today.csv").write_text(hosting_text(today, size_today, pins))
    options = "--save plan.csv" + (" --current today.csv" if hosts else "")
    options += "" if spare_moves is None else f" --max-moves {max_moves}"
    report = run(history, sizes, rules, headroom, options)

    # No two sizes cost the same, so a server's present size never has a tie to win.
    size_on = {host: cheapest(peak(group)) for host, group in servers.items()}
    planned = {name: host for host, group in servers.items() for name in group}
    assert Path("plan.csv").read_text() == hosting_text(planned, size_on, pins)
    assert re.findall(r"Pinned +(\d+) services", report) == ([str(len(pins))] if pins else [])

    bills = [alone, bill, alone - bill]
    if hosts:
        bill_today = sum(size[2] for size in size_today.values())
        bills = [bill_today, alone, bill, abs(bill_today - bill)]
        assert f"\nMoves       {moves(groups)} services\n" in report
        why = {name: "saving" for name in today} | evicted
        assert table(report, "MOVES") == [
            [name, today.get(name, "-"), planned[name], why.get(name, "new")]
            for name in names
            if today.get(name) != planned[name]
        ]
        rows = [
            [host, *(side[host][3] if host in side else "-" for side in (size_today, size_on))]
            for host in sorted(size_today | size_on)
        ]
        assert table(report, "SERVER CHANGES") == [row for row in rows if row[1] != row[2]]

    assert re.findall(r"([\d,.]+) a month", report) == list(map(money, bills))
    assert table(report, "HOSTING PLAN") == [
        [at, cheapest(peak(group))[3], money(price(group))]
        + [*map(amount_text, peak(group)), ", ".join(group)]
        for at, group in servers.items()
    ]

    rows = [(at, *tightest([group], range(planning), planning)) for at, group in servers.items()]
    rows.sort(key=lambda row: -row[1])
    assert table(report, "TIGHTEST HOURS") == [[at, *cells] for at, _, cells in rows]

    held_back = range(planning, hours)
    weeks = {"1": held_back[:WEEK], "2": held_back[WEEK:]}
    assert table(report, "HELD-BACK") == [[at, *outcome(sorted(groups), weeks[at])] for at in weeks]
    rows = [[at, *outcome([group], held_back)] for at, group in servers.items()]
    assert table(report, "SERVERS THAT RAN SHORT") == [row for row in rows if row[1] != "0"] != []

    periods = (range(planning), held_back)
    rows = [
        [sum(has_gap([name], hour) for hour in some) for some in periods] + [name] for name in names
    ]
    rows.sort(key=lambda row: (-row[0], -row[1]))
    assert table(report, "MISSING") == [list(map(str, row)) for row in rows if row[0] + row[1]]


# The first history is small enough for the plain reader. In the last, a great many pairs tie.
check(seed=1, count=20, planning=500, step=1, headroom=0)
check(seed=2, count=60, planning=1100, step=1, headroom=20)
check(seed=3, count=130, planning=128, step=2000, headroom=35)

# From today's hosting: on crowded servers, and then with moves that run out.
check(seed=4, count=50, planning=200, step=1, headroom=20, hosts_today=5)
check(seed=5, count=60, planning=200, step=1, headroom=20, hosts_today=30, spare_moves=7)
check(seed=6, count=90, planning=128, step=2000, headroom=35, hosts_today=70, spare_moves=20)

# The same, with some of the services pinned.
check(seed=7, count=50, planning=200, step=1, headroom=20, hosts_today=5, pin_rate=0.2)
check(8, count=60, planning=200, step=1, headroom=20, hosts_today=30, spare_moves=7, pin_rate=0.3)
check(seed=9, count=90, planning=128, step=2000, headroom=35, hosts_today=70, pin_rate=0.3)
