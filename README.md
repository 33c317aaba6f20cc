# Services That Can Share

A department often pays for a server for each service, sized for a peak that lasts a few hours.
`canshare` reads each service's hourly use of processor and memory, finds those whose peaks fall at
different times, and plans shared servers for them to cut the bill. It keeps apart any services that
mustn't share, and leaves part of every server free, which is called its headroom. It also holds
back the last weeks of the history, to show how the plan would have fared in them.

It starts with each service on the cheapest size that holds it, and merges the pair of services or
groups that saves most, until no pair saves. That isn't always the cheapest plan possible, since it
misses a saving that needs three services to move at once.

## Try it
Run these from the top of the project. They build the program, make up 12 services with 8 weeks of
readings, print a plan, and save it.

    stet build -o tmp/canshare
    python3 sample/make_estate.py tmp 12 8
    cd tmp
    ./canshare history.csv --prices prices.csv --apart apart.csv --save plan.csv

The report begins:

    Planned on  2026-01-05 00:00 to 2026-02-15 23:00 UTC (1,008 hours)
    Headroom    20% of each server's processor and memory
    Kept apart  2 rules
    Each alone  12 servers, 4,150.00 a month
    Shared      3 servers, 2,100.00 a month
    Saving      2,050.00 a month (49.4%)

    HOSTING PLAN
    Server  Size      Price  Peak cores  Peak GiB  Services
         1  huge   1,040.00      22.129    81.264  archive-1, archive-3, batch-2, batch-3, office-1, office-2
         2  large    530.00       7.880    12.639  archive-2, portal-1
         3  large    530.00       9.175    42.606  batch-1, office-3, portal-2, portal-3

plan.csv now lists each service with its server and that server's size. Once a plan is in use, give
it back as today's hosting, and the next plan will start from it.

    ./canshare history.csv --prices prices.csv --apart apart.csv --current plan.csv

The readings haven't changed, so nothing needs to move:

    Today       3 servers, 2,100.00 a month
    Each alone  12 servers, 4,150.00 a month
    Shared      3 servers, 2,100.00 a month
    Saving      0.00 a month
    Moves       0 services

## The files
All the files are CSV. `cpu` is in cores and `memory` in GiB, as plain decimals up to 1000000.
Columns may come in any order, and others are ignored.

**The history** has a row for each service and hour, in any order. An empty cell or an absent row is
a missing reading, and NOTES.md says what it counts as. A history is refused if over four weeks on
end have no row at all, since a date is probably wrong.

    service,hour,cpu,memory
    payroll,2026-03-02T09:00:00Z,3.25,12
    payroll,2026-03-02T11:00:00+01:00,,12.5

**The price list** has each size's monthly price, in any one currency. A third decimal place is
refused even if it's zero, since `1.040` may mean 1,040.

    size,cpu,memory,price
    small,4,16,140.00

**The separation file** has no header. No two services on one row may share a server. It's required,
so that it can't be forgotten, but it may be empty.

    payroll,public-site
    database-1,database-2,database-3

**Today's hosting** is optional. It has a row for each service that has a server, and a service that
it leaves out is new. It may have a column `pinned`, for services that can't leave their server. A
cell there is `yes`, `no` or empty (no), ignoring case and spaces around it. Anything else is
refused, and the refusal names the service.

    service,server,size,pinned
    payroll,rack-12,small,yes
    wiki,rack-12,small,

If there's no such column, the file is refused when a heading contains `pinned`, ignoring case and
everything but the letters A to Z, as `pinned?` and `is_pinned` do. Other slips, such as `pin`, go
unnoticed, so check the report's `Pinned` line. Beside the column, `pinned by` and the like are
ignored.

## Options and exit codes
Name the history, and then give these options.

| Option | Default | Meaning |
|-|-|-|
| `--prices FILE` | required | The price list |
| `--apart FILE` | required | The separation file |
| `--headroom PERCENT` | 20 | The share of each server's capacity that has to stay free, 0 to 99 |
| `--check-weeks N` | 2 | How many of the last weeks to hold back |
| `--tightest N` | 10 | How many servers to list the tightest hour of |
| `--current FILE` | none | Today's hosting, to plan from |
| `--max-moves N` | no limit | How many services may leave today's server. It needs `--current` |
| `--save FILE` | none | Where to write the plan, in the form that `--current` reads |

The program exits with 0 for a plan, 1 if there can't be one, 2 for bad input, and 3 if the report
or the saved plan couldn't be written. There's no plan if a service is too large for every size, if
the services pinned to a server can't share it, or if more services have to leave their servers than
`--max-moves` allows. A service with no readings to plan on is bad input, and that refusal also
names any services that are too large.

## Reading the report
The plan is made from the planning hours, which are all those before the held-back weeks.

**The summary** compares two bills. "Shared" is the plan's. "Each alone" is the cheapest size for
each service with the same headroom, and isn't what you pay today.

**HOSTING PLAN** gives each server's size and price, and the most processor and memory that its
services use together in any planning hour.

**TIGHTEST HOURS** shows the planning hour in which each server is fullest, with the fullest server
first. `Full` is the share of the whole server that's in use, in processor or in memory, whichever
is greater. With 20% headroom it can't be over 80%, and a server near that has little room to grow.

    Server  Hour               Full  Demand
         1  2026-01-12 11:00  69.2%  22.129 of 32 cores
         3  2026-01-13 15:00  66.6%  42.606 of 64 GiB

**HELD-BACK WEEKS** tries the plan on readings that had no say in it, and has a row for each week.

    Week  Short  Overloaded  Estimated  Tightest hour      Full  Demand
       1      0           0          0  2026-02-17 12:00  68.4%  21.869 of 32 cores
       2      0           0          0  2026-02-27 15:00  67.5%  21.596 of 32 cores

- `Short` counts the hours in which a server would have had less than its headroom. Two servers that
  are short in the same hour count twice.
- `Overloaded` counts those of the short hours in which demand was more than the whole server has.
- `Estimated` counts those of the short hours in which one of the server's readings was missing, so
  that the demand is partly a guess.
- The last three columns give the week's fullest hour on any server.

Zeros mean that the plan would have held, but first look at the line above the table that says how
much of those weeks was filled in, if any was. If any server was short, SERVERS THAT RAN SHORT gives
the same figures for each such server, and you may want more headroom. Running short doesn't change
the exit code.

**MISSING READINGS** counts each service's hours that had to be filled in.

## Planning from today's hosting
With `--current`, each server keeps its pinned services, and then takes its others in order of name.
It evicts one that would break a separation rule with those kept so far, or else would fit no size
with them. Those that it keeps start as one group. Evicted and new services start alone, on no
server, and then groups merge as usual. A merged group takes the server on which more of its
services already are, and one with no server gets a name like `new-1`.

A move is a listed service ending on another server. Resizing a server and placing a new service
aren't moves. With `--max-moves`, each step takes the best merge that stays within the limit, and
evictions count towards it.

The report then names the servers, and gives today's bill and the `Saving` or `Extra` against it.
MOVES lists the moved and new services, and says why: `apart`, `no room`, `saving` or `new`. SERVER
CHANGES lists the servers that are resized, added or given up.

It has these limits:
- **Evictions aren't always the fewest.** A service that's early by name may push out several.
- **Moves aren't always the best spent.** The merge that saves most goes first, however many of the
  moves it uses.
- **A server is never split just to save.** So a plan may cost more than "Each alone", but only with
  `--current`.

### Pinned services
A pinned service never moves, though its server may still be resized, and take in others.
- Two groups that each have a pinned service never merge. If just one has, the merged group takes
  its server, however many services that moves. Those moves count towards `--max-moves`.
- If the services pinned to one server break a separation rule, or no size holds them together,
  there's no plan. The message names the server and the services of the first such clash.
- If today's hosting has the column, the report has a `Pinned` line, even for 0.

## Saving a plan
A saved plan has only the columns `service`, `server` and `size`, and `pinned` if today's hosting
has it, with `yes` for the same services and `no` for the rest. Without `--current`, its servers are
named by their numbers.

`--save` may name the file given to `--current`, but none of the other three. The file is replaced
whole or not at all, and only once the report has been printed in full. So a disk that fills up can
give exit 3 after a report.

A file whose header has `service`, `server` and `size` isn't replaced if it has a named column that
the plan would lack, such as `licence`, or `pinned` when `--current` is forgotten. The refusal names
each such column, and exits with 2. Any other file is replaced.

**Don't redirect the report to the `--save` file.** With `--save out.txt > out.txt`, the plan
replaces the report, which is lost with its list of moves, and the program still exits with 0.

## What it can't tell
These give a plan with no warning, so check for them yourself.
- **A gap at a peak's very start or end, or over a whole peak,** may count as no more than the
  service's idle level, though a gap in the middle of a peak counts as busy. So look at the report's
  missing readings for services whose peaks are rare. A peak that runs on into the held-back weeks
  ends there as far as the plan is concerned.
- **A new service's few readings may have missed its peak.** Its missing hours are filled from those
  readings, so it may be planned as idle. Look at the report's missing readings.
- **A date that's wrong by under four weeks** is believed. It can stretch the history, so that the
  bill rises and the held-back weeks fall where there are no readings.
- **A file that was cut short** can pass for a whole one. That may drop services or a pin, or shrink
  the last reading or price.
- **A file that's edited during a run** isn't noticed. A pin that's added to today's hosting
  meanwhile is ignored, and is lost if the plan is saved over that file.

## How fast it is
A year of 3,000 services (26 million rows, 1.1 GB) takes about 0.4 s on four cores, and 150 MB of
memory, once the file is in the system's cache. `slow/large_department.sh` makes that load up and
checks its report. Planning it from today's hosting takes 0.3 to 0.5 s, whatever the limit on moves,
and however many services are pinned.

Quiet, similar services take longer, since nearly all their pairs tie. These times are for a year of
services that each use 0.02 to 0.10 cores and 0.20 to 0.30 GiB, at random, read to two decimal
places, on four cores. `sample/make_quiet_estate.py` makes them up.

| Services | Time | From a server each, with one in ten pinned | Memory |
|-|-|-|-|
| 3,000 | 0.8 s | 0.8 s | 250 MB |
| 9,000 | 5 to 7 s | 5 to 7 s | 1.1 GB |

They took up to twice as long on a busy machine, and so do readings to three decimal places.

- **Reading.** All cores read the history a block at a time, so its text isn't held, unless it comes
  from a pipe. A history that has a mistake or a cell of several lines, or that's nearly all gaps,
  goes to a plain reader instead. That's far slower, and takes twice the file's size in memory.
  A stray date can take more to refuse: one row of 2062 in that year took 3.5 s and 4.2 GB.
- **Comparing.** A few busy hours show the most that a pair could save. All of a pair's hours are
  read only if it could be the best, so the merges are the same as if every pair were read in full.
  A very long separation file slows it down: 800,000 rows take about 5 s, and 2 million about 14 s.

## How sure it is
A proof covers every input, but only runs that finish. None says that the program can't crash or run
forever. The proofs and checks of a plan go by what was read from the files, and reading them is
mostly only tested.

### What is proved
**The plan**
- A server's peaks are exactly the most that its services use together in a planning hour, and the
  first hour of each is found. Its size is the cheapest that keeps the headroom.
- Comparing two groups in every hour finds exactly their highest combined demand.
- "Each alone" is the sum of each service's cheapest size.
- Each merge saves as much as any allowed merge could, and none that would save is left at the end.
  A merge is allowed if it keeps the separation rules, the headroom, the pins and `--max-moves`, by
  the program's own count of its moves.
- With good input, no pins and no limit on moves, a plan is refused only if a service is too large
  for every size.

**Moving and saving**
- No plan moves a service that was read as pinned, and the plan has exactly those pins.
- A service is evicted only if a rule parts it from the services kept so far, or no size holds it
  with them.
- The services chosen for MOVES are just those that are new or whose server's name has changed, once
  each. The plan to be saved gives each service its planned server and size.
- No file is changed unless there's a plan, and then only by asking for it to be replaced whole.

**Missing readings and the held-back weeks,** once it's known which readings are missing
- Every real reading is used unchanged, in its own hour.
- Every missing one is filled as NOTES.md says, and so never counts as zero.
- The held-back readings change no service's demand in a planning hour, so long as the history still
  ends in the same hour.
- The short, overloaded and estimated hours of each server and each week are counted exactly, and no
  held-back hour is fuller than the one that's found to be tightest.

**Parts of reading the history**
- An empty cell is never taken for a reading, and an hour that's given no reading is marked as
  missing. Each step is proved by itself, and how they fit together is only tested.
- Given which hours have a row, the first stretch of over four weeks without one is found, and no
  shorter one is taken for it.

### What is checked on every run
If one of these checks fails, the program stops and prints no plan.
- Every service is placed exactly once, services that must stay apart don't share, and each server
  is a listed size that keeps its headroom in every planning hour. It's proved that this check
  passes no plan that breaks one of those rules.
- Each merge saves money, and has just the peak and the saving that it was chosen for.
- Without `--current`, the plan costs no more than a server for each service.
- With it, the moves are counted again. They match the program's own count, and are within
  `--max-moves`.

### What is only tested
- The rest of reading the files and options is only tested. That includes losing no reading, giving
  each to the right service and hour, and refusing bad input, such as a four-week gap, names that
  look the same, a heading that's nearly `pinned` or a service that can't be sized.
- So is the rest of planning: that it ends and passes its checks, how ties are broken, which
  services a server tries to keep and in what order, which server a group with no pins takes, and
  that pins and evictions are refused only when they should be. Plans are compared with a slow,
  plain planner's.
- Tests show that a plan costs no more than today's hosting, if that has every service and keeps the
  rules, and that the whole command gives the same plan whatever the held-back weeks have.
- They show that a plan saved with no limit on moves is unchanged when it's given back, that no two
  servers get one name, that saving removes no named column from a file of hosting, and that a crash
  or a failing disk leaves the old file or the new.
- Choosing each server's tightest planning hour, writing out the report and the saved plan, and the
  time that quiet services take are only tested too.

## Working on it
NOTES.md has the rules that must always hold. `stet prove --thorough` runs the proofs, and
`stet test --thorough --scripts` runs the tests. The scripts in slow/ try the largest loads.

Start at src/main.stet, which is the command, and src/planner.stet, which states what a plan
promises. src/search.stet finds the best pair, and src/soundness.stet checks the finished plan. The
tests of the whole command are in src/command/, by subject.
