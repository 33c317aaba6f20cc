# Notes

## Open questions
- Should the history and the price list refuse a name that's made only of unusual spaces, such as a
  no-break or a zero-width space? They accept it, but today's hosting refuses it as no name. So a
  plan that has such a service or size can be saved, and is then refused when it's given back,
  against rule 10.

## Rules that must always hold
1. Every service is placed exactly once.
2. Services that must stay apart never share a server.
3. Each server keeps the required headroom, in processor and memory, in every planning hour.
4. Combined peaks match a plain version exactly, and however fast it's found, the plan is the one
   that reading every pair in full would give.
5. Missing readings never count as idle. Each counts as at least its stand-in, and as at least the
   lower of the two readings around it. Both are defined below.
6. The weeks held back for checking have no say in the plan.
7. Without `--current`, the plan never costs more than giving each service a server of its own. With
   it, the plan costs no more than today's hosting, if that has every service, and keeps the
   separation rules and the headroom.
8. No more services move than `--max-moves` allows, and MOVES lists every service whose server
   differs from today's, and no other.
9. No pin is broken or lost. No plan moves a pinned service, a saved plan pins exactly the services
   that today's hosting did, and a heading that reads as `pinned` never has its pins dropped without
   a word.
10. A plan saved with no limit on moves, and given back with the same inputs, has no moves or server
    changes.
11. The file given to `--save` is replaced whole or not at all, and is untouched if there's no plan.
    Saving never removes a named column from a file of hosting.

## Other rules
### The history
- It runs from the earliest row of any service to the latest. A service that started late or stopped
  early has missing readings for the rest.
- The held-back weeks are the last 168-hour stretches, and needn't begin on a Monday. At least one
  hour has to be left to plan on.
- A timestamp has to be the start of an hour in UTC. Times of day, and the report's, are in UTC.
- Two rows for one service and hour are refused, even if they agree.
- A history that lacks over 99% of its rows is refused, since a date is probably mistyped. That's
  tested before the limit of four weeks (672 hours) with no row, whose message gives the hours on
  either side of the earliest such stretch. A row with empty cells counts as a row.
- A missing reading counts as its stand-in, or as the lower of the two readings around it if that's
  more. Processor and memory are taken separately.
  - The stand-in is the service's highest reading at that time of day. If that hour of the week has
    no reading above zero, it's the highest reading of all, and if every reading is zero, one core
    or one GiB.
  - The readings around it are the service's nearest real ones before and after, however far away,
    and even if they're zero. If there's none on one side, it counts as its stand-in.
  - A gap in the planning hours is filled from those hours alone. One in the held-back weeks is
    filled from the whole history, so that it can't hide growth.

### Names and numbers
- Names are compared exactly, apart from spaces around them, so the separation file and today's
  hosting have to spell services and sizes as the other files do. A byte-order mark is only ignored
  at the start of a file.
- Two services, two sizes or two of today's servers are refused if their names look the same: they
  differ only in upper and lower case, in invisible characters, in kinds of space, in how an accent
  is encoded, or in several of those. Case goes by Unicode's full default folding, so `straße` looks
  like `STRASSE`, but the Turkish `ı` doesn't look like `I`, nor `İ` like `i`.
- Order of name is by Unicode code point, so `Z` comes before `a`, and `new-10` before `new-2`.
- Readings are rounded up to a thousandth, and capacities down. How full a server is rounds up.
- A price is at most 10,000,000,000. An exponent moves its point before its places are counted, so
  `1.040e3` is 1,040, and `1040e-3` is refused.

### Other refusals
- An option that's given twice is refused, so that no file or limit is dropped without a word.
- A separation rule is refused if it names an unknown service, one service twice, or only one.
- Today's hosting is refused for an empty name, a service that's repeated or isn't in the history,
  an unlisted size, or a server with two sizes. It may have a header and no rows.
- One refusal names every service that can't be sized. It's enough to lack either processor or
  memory readings in the planning hours, as when a service started in the held-back weeks. One that
  lacks one resource and is too large in the other is named for both.

### Ties
- If pairs save the same, the one that spares most processor goes first, then most memory, and then
  the oldest groups. The starting groups' ages go by their first service's name, pinned or not.
- Of equally cheap sizes, the server's present one wins, or else the first.
- If two merging groups have no pins, and equally many services still on their own servers, they
  take the server that's first by name.
- A service that both breaks a separation rule and has no room is evicted as `apart`.

### The report and the saved plan
- "Kept apart" is always shown, and counts the separation file's rows that name services, repeats
  included.
- In the hosting plan's Services column, a name that has a comma or a double quote is put in double
  quotes, with its own doubled. Everywhere else, names are printed without them.
- New servers are numbered in the plan's order, from `new-1`, skipping names that look like any of
  today's, even one that's given up.
- A saved plan's lines end in LF.
- The file at `--save` is looked at once there's a plan, and only its header counts. A second column
  of one name would be lost, so it's refused too. Stray quotes, lines that end in a lone CR and
  bytes that aren't UTF-8 don't stop it from being hosting, but a header whose quote is never closed
  does, and so does UTF-16. An ordinary file that can't be read isn't replaced, and it exits with 3.
