# Services That Can Share

`canshare` compares the hourly demand of every pair of hosted services, and puts those whose peaks
fall at different times on one server. It prints a hosting plan, its tightest hours, how it would
have fared in weeks held back for checking, and which readings were missing.

It starts with each service on the cheapest size that holds it, and merges the pair of services or
groups that saves most, until no pair saves. That isn't always the cheapest plan possible: it misses
a saving that needs three services to move at once. It can also start from today's hosting.

## Try it

    stet build -o tmp/canshare
    python3 sample/make_estate.py tmp 12 8    # makes up 12 services and 8 weeks
    tmp/canshare tmp/history.csv --prices tmp/prices.csv --apart tmp/apart.csv

The report begins:

    Planned on  2026-01-05 00:00 to 2026-02-15 23:00 UTC (1,008 hours)
    Headroom    20% of each server's processor and memory
    Kept apart  2 rules
    Each alone  12 servers, 4,150.00 a month
    Shared      3 servers, 2,100.00 a month
    Saving      2,050.00 a month (49.4%)

    HOSTING PLAN
    Server  Size      Price  Peak cores  Peak GiB  Services
         1  huge   1,040.00      22.129    81.264  archive-1, archive-3, batch-2, batch-3, office-1, office-2
         2  large    530.00       7.880    12.639  archive-2, portal-1
         3  large    530.00       9.175    42.606  batch-1, office-3, portal-2, portal-3

| Option | Default | Meaning |
|-|-|-|
| `--headroom PERCENT` | 20 | The share of each server's capacity that has to stay free, 0 to 99 |
| `--check-weeks N` | 2 | How many of the last weeks to hold back |
| `--tightest N` | 10 | How many servers to list the tightest hour of |
| `--current FILE` | none | Today's hosting, to plan from |
| `--max-moves N` | no limit | How many services may leave today's server. It needs `--current` |
| `--save FILE` | none | Where to write the plan, in the form that `--current` reads |

It exits with 0 for a plan, 1 if there can't be one, 2 for bad input, and 3 if the report or the
saved plan couldn't be written. There's no plan if a service is too large for every size, the
services pinned to a server can't share it, or the evictions exceed `--max-moves`. A service with
no readings to plan on is bad input, and that refusal also names any services that are too large.

## Planning from today's hosting
With `--current`, each server keeps its services, taken in order of name, and evicts any that would
break a separation rule or fit no size with those kept so far. Evicted and new services start alone,
and then groups merge as usual. A merged group takes the server on which more of its services
already are, and one with no server gets a name like `new-1`.

A move is a listed service ending on another server. Resizing, and placing a new service, aren't
moves. With `--max-moves`, each step takes the best merge that stays within it, evictions included.

The report names the servers, and gives today's bill and the `Saving` or `Extra` against it. MOVES
lists the moved and new services, and why: `apart`, `no room`, `saving` or `new`. SERVER CHANGES
lists the servers that are resized, added or given up.

It has these limits:
- **Evictions aren't always the fewest.** A service that's early by name may push out several.
- **Moves aren't always the best spent.** The merge that saves most goes first, however many of the
  moves it uses.
- **A server is never split just to save.** So a plan may cost more than "Each alone", but only with
  `--current`.

`--save` may name the file given to `--current`, but none of the other three. The file is replaced
whole or not at all, and only once the report has been printed in full. So a disk that fills up can
give exit 3 after a report.

A saved plan has only the columns `service`, `server` and `size`, and `pinned` if `--current` has it.
So a file whose header has those three isn't replaced if it has a named column that the plan would
lack, such as `licence`, or `pinned` when `--current` is forgotten. The refusal names each such
column, and exits with 2. Any other file is replaced.

## Pinning a service
A service that today's hosting marks as `pinned` never moves.
- Each server keeps its pinned services first, and then takes its others in order of name.
- Two groups that each have a pinned service never merge. If just one has, the merged group takes
  its server, however many services that moves. Those moves count towards `--max-moves`.
- A server with pinned services may still be resized, and take in others.
- If the services pinned to one server break a separation rule, or no size holds them together,
  there's no plan, and it exits with 1. The message names the server and the services of the first
  such clash.

If the file has the column, the report has a `Pinned` line, even for 0. The saved plan then has the
column too, with `yes` for the same services and `no` for the rest.

## The files
All are CSV. `cpu` is in cores and `memory` in GiB, as plain decimals up to 1000000. Columns
may come in any order, and others are ignored.

**The history** has a row for each service and hour, in any order. An empty cell or an absent row is
a missing reading, and NOTES.md says what it counts as. A history is refused if over four weeks on
end have no row at all, since a date is probably wrong.

    service,hour,cpu,memory
    payroll,2026-03-02T09:00:00Z,3.25,12
    payroll,2026-03-02T11:00:00+01:00,,12.5

A gap in the middle of a peak counts as busy. But nothing can show whether a gap at a peak's very
start or end, or one that covers a whole peak, was busy. Such a gap may count as no more than the
service's idle level, so look at the report's missing readings for services whose peaks are rare.
A peak that runs on into the held-back weeks ends there as far as the plan is concerned.

**The price list** has each size's monthly price, in any one currency. A third decimal place is
refused even if it's zero, since `1.040` may mean 1,040.

    size,cpu,memory,price
    small,4,16,140.00

**The separation file** has no header. No two services on one row may share a server. It's required,
so that it can't be forgotten, but it may be empty.

    payroll,public-site
    database-1,database-2,database-3

**Today's hosting** has a row for each service that has a server. One that it leaves out is new. A
plan that's saved without `--current` names its servers by their numbers.

    service,server,size
    payroll,rack-12,small

It may also have a column `pinned`, for services that can't leave their server. A cell is `yes`,
`no` or empty (no), ignoring case and spaces around it, and anything else is refused.

    service,server,size,pinned
    payroll,rack-12,small,yes
    wiki,rack-12,small,

If there's no such column, the file is refused when a heading contains `pinned`, ignoring case and
everything but the letters A to Z, as `pinned?` and `is_pinned` do. Other slips, such as `pin`, go
unnoticed, so check the report's `Pinned` line. Beside the column, `pinned by` and the like are
ignored.

## What it can't tell
These give a plan with no warning, so check for them yourself.
- **A file that was cut short** can pass for a whole one. That may drop services or a pin, or shrink
  the last reading or price.
- **A file that's edited during a run** isn't noticed. A pin that's added to today's hosting
  meanwhile is ignored, and is lost if the plan is saved over that file.
- **A date that's wrong by under four weeks** is believed. It can stretch the history, so that the
  bill rises and the held-back weeks fall where there are no readings.
- **A new service's few readings may have missed its peak.** Its missing hours are filled from those
  readings, so it may be planned as idle. Look at the report's missing readings.

## How fast it is
A year of 3,000 services (26 million rows, 1.1 GB) takes about 0.4 s on four cores, and 150 MB of
memory, once the file is in the system's cache. `slow/large_department.sh` makes that load up and
checks its report. Planning it from today's hosting takes 0.3 to 0.5 s, whatever the limit on moves,
and however many services are pinned.

Quiet, similar services take longer, since nearly all their pairs tie. These times are for a year of
services that each use 0.02 to 0.10 cores and 0.20 to 0.30 GiB, at random, read to two decimal
places, on four cores. `sample/make_quiet_estate.py` makes them up.

| Services | Time | From a server each, with one in ten pinned | Memory |
|-|-|-|-|
| 3,000 | 0.8 s | 0.8 s | 250 MB |
| 9,000 | 5 to 7 s | 5 to 7 s | 1.1 GB |

They took up to twice as long on a busy machine, and so do readings to three decimal places.

- **Reading.** All cores read the history a block at a time, so its text isn't held, unless it comes
  from a pipe. A history that has a mistake or a cell of several lines, or that's nearly all gaps,
  goes to a plain reader instead. That's far slower, and takes twice the file's size in memory.
  A stray date can take more to refuse: one row of 2062 in that year took 3.5 s and 4.2 GB.
- **Comparing.** A few busy hours show the most that a pair could save. All of a pair's hours are
  read only if it could be the best, so the merges are the same as if every pair were read in full.
  A very long separation file slows it down: 800,000 rows take about 5 s, and 2 million about 14 s.

## How sure it is
The proofs cover every input, and are about runs that finish. None says that the program can't panic
or run forever. The proofs and checks of a plan go by what was read from the files. Reading those,
and writing out the report and the saved plan, are only tested, apart from the parts named below.

**Proved of the plan** (src/planner.stet), given each service's demand in the planning hours:
- A server's two peaks are exactly the most that its services use together in any hour, and each
  comes with the first hour that has it. Its size is the cheapest that keeps the headroom.
- The vector code that reads all of a pair's hours finds exactly their highest sum (src/peaks.stet).
- Each merge saves as much as any allowed merge could, and no allowed merge of two of the plan's
  servers would still save. A merge is allowed if it breaks no separation rule, keeps the headroom,
  moves no pinned service and is within `--max-moves`. That last part goes by the planner's own
  count of its moves, which is checked on every run.
- "Each alone" is the sum of each service's cheapest size.
- With no pins and no limit on moves, the planner refuses only when a service is too large for every
  size.

**Proved of moving and saving:**
- No plan moves a pinned service: its server has the name that it has today. The plan pins exactly
  the services that today's hosting did (src/changes.stet). Both hold only for the pins that were
  read. Refusing a heading that's nearly `pinned` is only tested.
- A service is evicted as `apart` only if a rule parts it from the services kept so far, and as
  `no room` only if no size holds it with them (src/groups.stet). That those are its own server's
  services, taken in the right order, is only tested.
- The services chosen for MOVES are just those that are new or whose server's name differs from
  today's, once each and in order. For saving, each service is given its server in the plan, and
  that server's size (src/changes.stet). That no two servers get the same name is only tested.
- No file is changed unless the planner has returned a plan, and then only by the library's call
  that replaces a file whole (src/main.stet).

**Proved of missing readings and the held-back weeks,** given which readings are missing:
- Every real reading is used unchanged, in its own hour.
- Every missing one is filled as NOTES.md says. It counts as more than zero, and as at least the
  service's highest reading at that time of day. If there's a reading on each side of it, it also
  counts as at least the lower of the nearest two. For a gap in the planning hours, only readings
  in those hours count (src/periods.stet, src/gaps.stet).
- Changing the held-back weeks' readings or gaps changes no service's demand in a planning hour, if
  the history still ends in the same hour. Its last row decides which weeks are held back.
- For each server, and for each held-back week, the short, overloaded and estimated hours are those
  that a plain count gives, and no hour is fuller than the tightest (src/backtest.stet).

**Proved of reading the history,** in parts. These guard against a gap being taken for a reading.
That no real reading is lost, and so taken for a gap, is only tested.
- The plain reader takes a blank cell for a missing reading. Once it has parsed the rows, each hour
  either has the amount that a row gave it, or is marked as missing (src/history.stet).
- In the fast reader, for large files, the parsers never take an empty cell for a reading
  (src/scanner.stet, src/shapes.stet). The part that stores the readings marks as missing just the
  hours for which it was handed none (src/shelves.stet).
- Given which hours have a row, the earliest stretch of over four weeks without one is found, and
  no shorter one is taken for it (src/history.stet). Noting those hours, and refusing the history
  for it, are only tested.

**Checked on every run,** which panics and prints no plan if a check fails:
- Every service is placed exactly once, services that must stay apart don't share, and each server
  is a listed size that keeps its headroom in every planning hour. It's proved that no plan which
  breaks one of these passes the check (src/soundness.stet).
- Each merge saves money, and has just the combined peak and the saving that it was chosen for.
- Without `--current`, the plan costs no more than a server for each service.
- With it, the moves are counted again from the servers' names. They're as many as the planner
  counted, and within `--max-moves`.

**Only tested:**
- The rest of reading the files: finding rows and cells, the value of a number or a time, and
  getting each reading to the right service and hour. Both readers are compared with the values
  that a history was written from, and with each other on damaged ones. test/exports.py has the
  built program read one history in many layouts.
- Reading the separation rules, the price list and today's hosting, refusing names that look the
  same, and handing the options, such as the headroom, to the planner.
- That the search ends and passes its checks, how it breaks ties, which server a group with no pins
  takes, when the evictions are too many, and that pins are refused only if they clash. The planner
  is compared with a plain one, also where most pairs tie. test/quiet.py checks how long those take.
- That a plan costs no more than today's hosting, if that has every service and keeps the rules.
- That a plan saved with no limit on moves, and given back, has no moves or server changes, and that
  a crash or a failing disk leaves the old file or the new.
- That saving removes no named column from a file of hosting.
- That the whole command gives the same plan whatever the held-back weeks have, refuses a
  service that has no readings to plan on, and names every service that can't be sized.
- Choosing each server's tightest planning hour from its two peaks, and printing the report.
  test/plain_report.py works out every table again from the readings, with its own planner.
  test/department.py does that for the peaks, the bill and the short hours of 600 services.
