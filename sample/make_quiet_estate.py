"""Makes up a year of quiet services: python3 make_quiet_estate.py FOLDER SERVICES [CPU MEMORY]

Each uses 0.02 to 0.10 cores and 0.20 to 0.30 GiB at random, read to CPU and MEMORY decimal places,
which are 2 unless they're given. Writes history.csv, prices.csv, apart.csv, and today.csv, which
has each on its own server and one in ten pinned. The same arguments always give the same files.
For 3,000 services, the history is 1 GB.
"""
import random
import sys
from datetime import datetime, timedelta
from pathlib import Path

HOURS = [datetime(2026, 1, 1) + timedelta(hours=at) for at in range(365 * 24)]


def digit_tables(low, high, places):
    """Returns a table for each decimal place, which turns a random byte into a reading's digit."""
    readings = [f"{low + (high - low) * (byte + 0.5) / 256:.{places}f}" for byte in range(256)]
    return [bytes(ord(reading[2 + place]) for reading in readings) for place in range(places)]


def main(folder, service_count, cpu_places=2, memory_places=2):
    folder.mkdir(parents=True, exist_ok=True)
    names = [f"s{at:05}" for at in range(service_count)]

    # Every row is as wide as the next, so a whole column of digits can be filled in at once.
    cells = f"0.{'c' * cpu_places},0.{'m' * memory_places}\n"
    blank = "".join(f"NUMBER,{time.isoformat()}Z,{cells}" for time in HOURS).encode()
    width = len(blank) // len(HOURS)
    columns = [
        (blank.index(b"c"), digit_tables(0.02, 0.10, cpu_places)),
        (blank.index(b"m"), digit_tables(0.20, 0.30, memory_places)),
    ]
    rng = random.Random(1)
    with open(folder / "history.csv", "wb") as out:
        out.write(b"service,hour,cpu,memory\n")
        for name in names:
            rows = bytearray(blank.replace(b"NUMBER", name.encode()))
            for start, tables in columns:
                draws = rng.randbytes(len(HOURS))
                for place, table in enumerate(tables):
                    rows[start + place :: width] = draws.translate(table)
            out.write(rows)
    today = [f"{name},r{at},small,{'no' if at % 10 else 'yes'}\n" for at, name in enumerate(names)]
    (folder / "today.csv").write_text("service,server,size,pinned\n" + "".join(today))
    (folder / "prices.csv").write_text("size,cpu,memory,price\nsmall,4,16,140\nlarge,16,64,530\n")
    (folder / "apart.csv").write_text("")


if __name__ == "__main__":
    if len(sys.argv) not in (3, 5):
        sys.exit(__doc__)
    main(Path(sys.argv[1]), *map(int, sys.argv[2:]))
