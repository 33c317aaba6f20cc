"""Makes up a department: python3 make_estate.py FOLDER SERVICES WEEKS

Writes history.csv, prices.csv and apart.csv. The same arguments always give the same files.
"""
import random
import sys
from datetime import datetime, timedelta
from pathlib import Path

PRICES = """size,cpu,memory,price
small,4,16,140
medium,8,32,270
medium-memory,8,64,360
large,16,64,530
large-memory,16,128,700
huge,32,128,1040
"""

# Whether each kind of service is busy, by day of the week and hour of the day.
KINDS = {
    "office": lambda day, hour: day < 5 and 8 <= hour < 16,
    "batch": lambda day, hour: hour < 3,
    "portal": lambda day, hour: 17 <= hour < 21,
    "archive": lambda day, hour: day >= 5 and 6 <= hour < 18,
}


def write_service(out, name, is_busy, stamps, rng):
    cores = 1 + 9 * rng.random()
    memory = cores * (1 + 3 * rng.random())
    delay = int(3 * rng.random())
    late_growth = 1.4 if rng.random() < 0.1 else 1
    gap_rate = 0.02 if rng.random() < 0.25 else 0
    for at, stamp in enumerate(stamps):
        if rng.random() < gap_rate:
            continue
        day, hour = divmod((at - delay) % 168, 24)
        level = (1 if is_busy(day, hour) else 0.1) * (0.7 + 0.3 * rng.random())
        if at >= len(stamps) - 168:
            level *= late_growth
        out.write(f"{name},{stamp},{cores * level:.3f},{memory * (0.4 + 0.6 * level):.3f}\n")


def main(folder, service_count, weeks):
    folder.mkdir(parents=True, exist_ok=True)
    monday = datetime(2026, 1, 5)
    stamps = [(monday + timedelta(hours=at)).isoformat() + "Z" for at in range(weeks * 168)]
    kinds = [list(KINDS)[at % len(KINDS)] for at in range(service_count)]
    names = [f"{kind}-{at // len(KINDS) + 1}" for at, kind in enumerate(kinds)]
    rng = random.Random(1)
    with open(folder / "history.csv", "w") as out:
        out.write("service,hour,cpu,memory\n")
        for name, kind in zip(names, kinds):
            write_service(out, name, KINDS[kind], stamps, rng)
    rules = [",".join(names[at : at + 3]) + "\n" for at in range(0, service_count - 2, 7)]
    (folder / "apart.csv").write_text("".join(rules))
    (folder / "prices.csv").write_text(PRICES)


if __name__ == "__main__":
    if len(sys.argv) != 4:
        sys.exit(__doc__)
    main(Path(sys.argv[1]), int(sys.argv[2]), int(sys.argv[3]))
