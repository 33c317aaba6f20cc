# Reviews

## 2027-01-08, after pinning was added

### What was tried
- 12,000 small random estates against a planner written from NOTES.md, with pins, clashes, limits on
  moves, many ties, free sizes and odd names. The saved plans and MOVES all agreed, and each plan
  that had no limit on moves was unchanged when given back.
- 1,000 histories of about a megabyte or more through both readers, in many layouts, and some cut
  short, doubled or damaged. The reports and the refusals agreed.
- Odd `pinned` cells and headings, prices, times and options. Saving through links, over an input,
  to a pipe, and with the report going to a full disk or a closed output.
- A year of 3,000 services in nine shapes of demand, with none to all pinned, and some of up to 9,000.

### Bug: thousands of quiet, similar services take minutes
**Input.** A year of services that each use 0.02 to 0.10 cores and 0.20 to 0.30 GiB, read to two
decimal places. Each has its own server today, and one in ten is pinned. Save this as quiet.py:

    import random, sys
    from datetime import datetime, timedelta
    n, r = int(sys.argv[1]), random.Random(1)
    hours = [(datetime(2026, 1, 1) + timedelta(hours=h)).isoformat() for h in range(8760)]
    with open("history.csv", "w") as past, open("today.csv", "w") as today:
        past.write("service,hour,cpu,memory\n")
        today.write("service,server,size,pinned\n")
        for s in range(n):
            today.write(f"s{s},r{s},small,{'no' if s % 10 else 'yes'}\n")
            for h in hours:
                past.write(f"s{s},{h}Z,{r.uniform(.02, .1):.2f},{r.uniform(.2, .3):.2f}\n")
    open("prices.csv", "w").write("size,cpu,memory,price\nsmall,4,16,140\nlarge,16,64,530\n")
    open("apart.csv", "w")

Then run:

    python3 quiet.py 9000    # writes about 3 GB
    canshare history.csv --prices prices.csv --apart apart.csv --current today.csv

**Right answer.** A plan within seconds. The ticket says that "thousands of services must still take
seconds at most, however many are pinned", and README.md gives "several seconds" where many pairs tie.

**What it did.** It printed a plan and exited with 0, but took this long on four cores:

| Services | Run | Time | Memory |
|-|-|-|-|
| 3,000 | as above | 16 s | 0.5 GB |
| 6,000 | as above | 81 s | 1.5 GB |
| 9,000 | as above | 176 s | 3.1 GB |
| 9,000 | with `--max-moves 100` | 190 s | 3.1 GB |
| 9,000 | without `--current` | 179 s | 3.1 GB |

So it doesn't need pins. The same history takes about a second with every service pinned, or with
`--max-moves 0`. With readings to three decimal places, the 9,000 take 32 s.

### For the owner to decide
These follow the rules as they're written, but could hurt.
1. **A slip in the `pinned` heading drops every pin.** With `pinned?`, or `pinned` and a no-break
   space, the column is ignored like any other. A `payroll` marked `yes` moved from r2 to r1 with
   exit 0, and the only sign was that the report had no `Pinned` line. Saving over today's hosting
   then erased the column. Should a heading that's nearly `pinned` be refused, or ignored columns be
   named in the report?
2. **Saving over today's hosting can lose what was typed there.** Other columns, such as `licence`,
   are dropped without a word. If `--current` is forgotten, `--save today.csv` also replaces the
   pins and the servers' names. Should either be refused?
3. **A gap at a peak's edge can count as idle,** as README.md warns. Payroll idles at 0.05 cores,
   has no reading at one 03:00, and then runs at 3 cores from 04:00. It was put on a 4-core server
   with a backup that takes 3 cores at 03:00. The report lists the one missing hour.
4. **`--save out.txt > out.txt` loses the report, and exits with 0.** The saved plan replaces it, so
   the list of moves is gone. Should that be refused, as saving over an input is?

## 2027-01-08, a second look

### What was tried
This went where the review above didn't. No plan broke a rule, and nothing panicked or hung.
- 1,500 random plans of up to 700 services, with gaps, pins, held-back weeks, up to 70 sizes, and
  readings and prices up to their limits. The peaks, tightest hours, held-back tables and missing
  readings all matched figures worked out from NOTES.md.
- The year of 3,000 services shuffled, with a cell of two lines, padded to 5 GB, through a pipe, and
  on one to three cores. The report was the same each time. Stray dates from the year 1 to 9999.
- Price lists of 1 to 20,000 sizes (13 s at most), one rule that names up to 9,000 services (12 s at
  most), and up to 18 million rules.
- Files cut short, or replaced during a run. Signals while planning and while saving, which left
  the old file whole, and six runs saving to one file at once.

### Bug, a small one: a refusal doesn't name every service that can't be sized
**Input.** An empty apart.csv, and these two files:

    service,hour,cpu,memory                 size,cpu,memory,price
    big,2026-01-01T00:00:00Z,99,1           small,4,16,140
    dark,2026-01-01T00:00:00Z,,1            large,16,64,530

    canshare history.csv --prices prices.csv --apart apart.csv --check-weeks 0

**Right answer.** A refusal that names both. NOTES.md says that "every such service is named",
whether it's too large for every size or has no reading in the planning hours.

**What it did.** It exited with 2 and `the planning hours have no readings for dark (cpu)`. `big` is
only named on a second run, once `dark` has a reading. If that's wanted, NOTES.md should say so.

### For the owner to decide
These follow the rules as they're written, but could hurt. The numbers go on from the list above.

5. **An edit to today's hosting during a run is lost.** With `--current today.csv --save today.csv`
   and 3,000 services, `portal-7` was marked `yes` 0.4 s into a run of 1 s. The saved file had it on
   another server and marked `no`, with exit 0. A slow run leaves minutes for this. Should the save
   be refused if the file has changed since it was read?
6. **A file that's cut short can pass for a whole one.** Each of these exited with 0 and no warning.
   Should a last line with no line ending be warned of?
   - Today's hosting cut to `b,r2,small,` from `b,r2,small,yes`: `b` moved.
   - A last reading of 48 GiB cut to `4`: the service got a 16 GiB server.
   - A last price of 530 cut to `53`: the plan chose that size, at 53.00.
   - A history in order of service, cut while it was being read, with no separation rules: the plan
     had 1,296 of the 3,000 services. Of 300 random cuts of a smaller one, 45 were accepted.
7. **A date that's wrong by under four weeks changes the plan.** Add the row
   `office-1,2026-03-21T09:00:00Z,1,1` to README.md's sample, which ends on 1 March. The bill goes
   from 2,100.00 to 2,610.00, and "0 of 3 servers would have run short" in two weeks that have only
   that row. The report does say that 100.0% of their hours were filled in. In the large year, one
   row 22 days early added 15% to the bill. Should a far shorter stretch with no rows be pointed out?
8. **A service that starts just before the held-back weeks can count as idle.** `portal` takes 3
   cores by day and 0.05 by night, and its first four readings are the last planning evening. Its
   other 1,004 planning hours counted as 0.05, and it was put on 4 cores with another like it. The
   report shows 112 overloaded hours, but it exits with 0. Four hours later, it would have been
   refused. Should a service need a day or a week of readings to be planned on?
9. **Keeping two sets of services apart can take minutes.** "No public service with an internal one"
   needs a row for each pair. With every third service of `make_estate.py tmp N 8` public, 3,000
   services (2 million rows) took 10 s, 6,000 (8 million) 61 s, and 9,000 (18 million) 186 s.
   README.md warns only of 14 s. Is such a rule expected at that size?
10. **`--max-moves` can be refused when it's enough.** With `a`, `b`, `c` and `d` on one server, and
    `a` kept apart from each, moving `a` would do. `--max-moves 1` exits with 1 and "has to be at
    least 3, since that many services can't stay where they are". README.md says that evictions
    aren't always the fewest, but the message reads as if they were.
11. **A price of `1.040` is read as 1.04,** though NOTES.md allows two decimal places at most. In a
    list that has 140 and 530, and a point for thousands, the largest size becomes the cheapest, and
    the plan uses it. Should a third place be refused even if it's zero?
