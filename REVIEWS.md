# Reviews

## 2027-01-08, after pinning was added

### What was tried
- 12,000 small random estates against a planner written from NOTES.md, with pins, clashes, limits on
  moves, many ties, free sizes and odd names. The saved plans and MOVES all agreed, and each plan
  that had no limit on moves was unchanged when given back.
- 1,000 histories of about a megabyte or more through both readers, in many layouts, and some cut
  short, doubled or damaged. The reports and the refusals agreed.
- Odd `pinned` cells and headings, prices, times and options. Saving through links, over an input,
  to a pipe, and with the report going to a full disk or a closed output.
- A year of 3,000 services in nine shapes of demand, with none to all pinned, and some of up to 9,000.

### Bug: thousands of quiet, similar services take minutes
**Input.** A year of services that each use 0.02 to 0.10 cores and 0.20 to 0.30 GiB, read to two
decimal places. Each has its own server today, and one in ten is pinned. Save this as quiet.py:

    import random, sys
    from datetime import datetime, timedelta
    n, r = int(sys.argv[1]), random.Random(1)
    hours = [(datetime(2026, 1, 1) + timedelta(hours=h)).isoformat() for h in range(8760)]
    with open("history.csv", "w") as past, open("today.csv", "w") as today:
        past.write("service,hour,cpu,memory\n")
        today.write("service,server,size,pinned\n")
        for s in range(n):
            today.write(f"s{s},r{s},small,{'no' if s % 10 else 'yes'}\n")
            for h in hours:
                past.write(f"s{s},{h}Z,{r.uniform(.02, .1):.2f},{r.uniform(.2, .3):.2f}\n")
    open("prices.csv", "w").write("size,cpu,memory,price\nsmall,4,16,140\nlarge,16,64,530\n")
    open("apart.csv", "w")

Then run:

    python3 quiet.py 9000    # writes about 3 GB
    canshare history.csv --prices prices.csv --apart apart.csv --current today.csv

**Right answer.** A plan within seconds. The ticket says that "thousands of services must still take
seconds at most, however many are pinned", and README.md gives "several seconds" where many pairs tie.

**What it did.** It printed a plan and exited with 0, but took this long on four cores:

| Services | Run | Time | Memory |
|-|-|-|-|
| 3,000 | as above | 16 s | 0.5 GB |
| 6,000 | as above | 81 s | 1.5 GB |
| 9,000 | as above | 176 s | 3.1 GB |
| 9,000 | with `--max-moves 100` | 190 s | 3.1 GB |
| 9,000 | without `--current` | 179 s | 3.1 GB |

So it doesn't need pins. The same history takes about a second with every service pinned, or with
`--max-moves 0`. With readings to three decimal places, the 9,000 take 32 s.

### For the owner to decide
These follow the rules as they're written, but could hurt.
1. **A slip in the `pinned` heading drops every pin.** With `pinned?`, or `pinned` and a no-break
   space, the column is ignored like any other. A `payroll` marked `yes` moved from r2 to r1 with
   exit 0, and the only sign was that the report had no `Pinned` line. Saving over today's hosting
   then erased the column. Should a heading that's nearly `pinned` be refused, or ignored columns be
   named in the report?
2. **Saving over today's hosting can lose what was typed there.** Other columns, such as `licence`,
   are dropped without a word. If `--current` is forgotten, `--save today.csv` also replaces the
   pins and the servers' names. Should either be refused?
3. **A gap at a peak's edge can count as idle,** as README.md warns. Payroll idles at 0.05 cores,
   has no reading at one 03:00, and then runs at 3 cores from 04:00. It was put on a 4-core server
   with a backup that takes 3 cores at 03:00. The report lists the one missing hour.
4. **`--save out.txt > out.txt` loses the report, and exits with 0.** The saved plan replaces it, so
   the list of moves is gone. Should that be refused, as saving over an input is?
