#!/bin/sh
# Plans 9,000 services with the built program, $PROGRAM, when half or all of them are pinned.
# Millions of pairs would save but for their pins, which is too many to look at one at a time.
set -eu

python3 "$(dirname "$0")/../sample/make_estate.py" . 9000 1
cut -d, -f1 history.csv | uniq | tail -n +2 > names

pins_in() { grep ',yes$' "$1" | cut -d, -f1,2 | sort; }

for every in 2 1; do
  echo service,server,size,pinned > today.csv
  awk -v every=$every '{ print $0 "," $0 ",huge," (NR % every ? "no" : "yes") }' names >> today.csv
  timeout 20 "$PROGRAM" history.csv --prices prices.csv --apart apart.csv --check-weeks 0 \
    --current today.csv --save plan.csv > report
  [ "$(pins_in plan.csv)" = "$(pins_in today.csv)" ] || { echo "the pins have changed"; exit 1; }
done
