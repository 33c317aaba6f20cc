# Services That Can Share

`canshare` compares the hourly demand of every pair of hosted services, and puts those whose peaks
fall at different times on one server. It prints a hosting plan, its tightest hours, how it would
have fared in weeks held back for checking, and which readings were missing.

It starts with each service on the cheapest size that holds it, and merges the pair of services or
groups that saves most, until no pair saves. That isn't always the cheapest plan possible: it misses
a saving that needs three services to move at once.

## Try it

    stet build -o tmp/canshare
    python3 sample/make_estate.py tmp 12 8    # makes up 12 services and 8 weeks
    tmp/canshare tmp/history.csv --prices tmp/prices.csv --apart tmp/apart.csv

The report begins:

    Planned on  2026-01-05 00:00 to 2026-02-15 23:00 UTC (1,008 hours)
    Headroom    20% of each server's processor and memory
    Each alone  12 servers, 4,150.00 a month
    Shared      3 servers, 2,100.00 a month
    Saving      2,050.00 a month (49.4%)

    HOSTING PLAN
    Server  Size      Price  Peak cores  Peak GiB  Services
         1  huge   1,040.00      22.129    81.264  archive-1, archive-3, batch-2, batch-3, office-1, office-2
         2  large    530.00       7.880    12.639  archive-2, portal-1
         3  large    530.00       9.175    42.606  batch-1, office-3, portal-2, portal-3

| Option | Default | Meaning |
|-|-|-|
| `--headroom PERCENT` | 20 | The share of each server's capacity that has to stay free, 0 to 99 |
| `--check-weeks N` | 2 | How many of the last weeks to hold back |
| `--tightest N` | 10 | How many servers to list the tightest hour of |

It exits with 0 for a plan, 1 if a service is too large for every size, 2 for bad input, and 3 if
the output couldn't be written.

## The files
All three are CSV. `cpu` is in cores and `memory` in GiB, as plain decimals up to 1000000. Columns
may come in any order, and others are ignored.

**The history** has a row for each service and hour, in any order. An empty cell or an absent row is
a missing reading, and NOTES.md says what it counts as.

    service,hour,cpu,memory
    payroll,2026-03-02T09:00:00Z,3.25,12
    payroll,2026-03-02T11:00:00+01:00,,12.5

**The price list** has each size's monthly price, in any one currency.

    size,cpu,memory,price
    small,4,16,140.00

**The separation file** has no header. No two services on one row may share a server. It's required,
so that it can't be forgotten, but it may be empty.

    payroll,public-site
    database-1,database-2,database-3

## How fast it is
A year of 3,000 services (26 million rows, 1.1 GB) takes about 0.4 s on four cores, and 150 MB of
memory, once the file is in the system's cache. `slow/large_department.sh` makes that load up and
checks its report.

- **Reading.** All cores read the history a block at a time, so its text isn't held, unless it comes
  from a pipe. A history that has a mistake or a cell of several lines, or that's nearly all gaps,
  goes to a plain reader instead. That's far slower, and takes twice the file's size in memory.
- **Comparing.** A few busy hours show the most that a pair could save. All of a pair's hours are
  read only if it could be the best, so the merges are the same as if every pair were read in full.
  Where a great many pairs tie, as when all readings are whole numbers, it can take several seconds.

## How sure it is
**Proved,** for every input:
- The vector code that reads all of a pair's hours finds exactly their highest sum (src/peaks.stet).
- In every planning hour, a group's demand is the sum of its services' (src/ledgers.stet).
- Filling gaps leaves real readings alone. A missing one counts as more than zero, and as at least
  the highest of the readings it's filled from at that time of day (src/gaps.stet).
- The size that's chosen for a peak is the cheapest that keeps the headroom (src/prices.stet).

**Checked on every run:** every service is placed exactly once, services that must stay apart don't
share, and each server is a listed size that keeps its headroom in every planning hour. It's proved
that the check passes exactly those plans, if each server has a group that the planner has added up
(src/hosting.stet), and that the planner returns no other.

**Only tested:**
- Reading the files, including noticing which readings are missing. The streaming reader is compared
  with the plain one, and test/exports.py has the built program read one history in many layouts.
- That the held-back weeks don't affect the plan.
- That the planner passes its check, never raises the bill, and merges as a plain version does. That
  includes finding each group's own peak and busy hours, and never passing over the best pair.
- The report's figures. test/department.py works out the peaks, the bill and the short hours of a
  600-service plan again from the files.
