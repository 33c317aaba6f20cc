"""Makes up the load that the command is tuned on: python3 make_large_department.py FOLDER [SERVICES]

Writes a year of readings twice, as by_service.csv and by_hour.csv, with prices.csv and apart.csv.
The same arguments always give the same files. For 3,000 services, each history is 1.1 GB.
"""
import random
import sys
from datetime import datetime, timedelta
from pathlib import Path

HOURS = [datetime(2026, 1, 1) + timedelta(hours=at) for at in range(365 * 24)]
HEADER = "service,hour,cpu,memory\n"

# Whether each kind of service is busy at a time.
KINDS = {
    "office": lambda time: time.weekday() < 5 and 8 <= time.hour < 17,
    "evening": lambda time: 17 <= time.hour < 22,
    "night": lambda time: time.hour < 4,
    "month": lambda time: (time + timedelta(days=3)).month != time.month,
    "steady": lambda time: True,
}

# Each family's GiB and price for a core.
FAMILIES = {"compute": (2, 31), "general": (4, 35), "memory": (8, 46)}


def price_list():
    rows = [
        f"{family}-{cores},{cores},{cores * gib},{8 + price * cores * 0.98 ** step:.2f}\n"
        for family, (gib, price) in FAMILIES.items()
        for step, cores in enumerate([2, 4, 8, 16, 32, 64, 96])
    ]
    return "size,cpu,memory,price\n" + "".join(rows)


def readings(busy, rng):
    """Returns a service's cpu and memory cells for each hour, or None where it has no row."""
    cores = min(max(rng.lognormvariate(0.7, 1.0), 0.1), 40)
    memory = cores * rng.uniform(1, 6)
    quiet, noise, delay = rng.uniform(0.05, 0.3), rng.uniform(0.05, 0.2), rng.randrange(3)
    gap_rate = rng.uniform(0.002, 0.03) if rng.random() < 0.25 else 0
    start = rng.randrange(len(HOURS) // 2) if rng.random() < 0.01 else 0
    cells = [None] * start
    for at in range(start, len(HOURS)):
        level = 1 if busy[at - delay] else quiet
        cpu = cores * level * (1 + noise * rng.triangular(-3, 3))
        gib = memory * (0.6 + 0.4 * level) * (1 + noise * rng.triangular(-1, 1))
        if rng.random() >= gap_rate:
            cells.append(f"{cpu:.3f},{gib:.3f}\n")
        else:
            cells.append(rng.choice([None, None, ",\n", f",{gib:.3f}\n"]))
    return cells


def main(folder, service_count):
    folder.mkdir(parents=True, exist_ok=True)
    rng = random.Random(1)
    busy = {kind: [is_busy(time) for time in HOURS] for kind, is_busy in KINDS.items()}
    stamps = [time.isoformat() + "Z" for time in HOURS]
    kinds = rng.choices(list(KINDS), weights=[7, 3, 4, 2, 4], k=service_count)
    services = {f"{kind}-{at}": readings(busy[kind], rng) for at, kind in enumerate(kinds)}
    with open(folder / "by_service.csv", "w") as out:
        out.write(HEADER)
        for name, cells in services.items():
            out.write("".join(f"{name},{stamp},{cell}" for stamp, cell in zip(stamps, cells) if cell))
    with open(folder / "by_hour.csv", "w") as out:
        out.write(HEADER)
        for stamp, cells in zip(stamps, zip(*services.values())):
            out.write("".join(f"{name},{stamp},{cell}" for name, cell in zip(services, cells) if cell))
    rules = [rng.sample(list(services), rng.randint(2, 4)) for _ in range(service_count // 6)]
    (folder / "apart.csv").write_text("".join(",".join(rule) + "\n" for rule in rules))
    (folder / "prices.csv").write_text(price_list())


if __name__ == "__main__":
    if len(sys.argv) not in (2, 3):
        sys.exit(__doc__)
    main(Path(sys.argv[1]), int(sys.argv[2]) if len(sys.argv) == 3 else 3000)
