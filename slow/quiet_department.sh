#!/bin/sh
# Plans a year of 9,000 quiet services with the built program, $PROGRAM. It takes 3 GB in a
# temporary folder. Each checksum is of the report that took the untuned program two minutes.
set -eu

folder=$(mktemp -d)
trap 'rm -r "$folder"' EXIT
python3 "$(dirname "$0")/../sample/make_quiet_estate.py" "$folder" 9000

check() {
  expected=$1
  shift
  found=$(timeout 30 "$PROGRAM" "$folder/history.csv" --prices "$folder/prices.csv" \
    --apart "$folder/apart.csv" "$@" | cksum)
  [ "$found" = "$expected" ] || { echo "with [$*], the report has changed or is late"; exit 1; }
}

check "2733509888 91899"
check "1259071316 501743" --current "$folder/today.csv"
