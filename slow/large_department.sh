#!/bin/sh
# Plans a year of 3,000 services with the built program, $PROGRAM, from both kinds of export and
# from a pipe. Making up the files takes about a minute, and 2.3 GB in a temporary folder.
set -eu

folder=$(mktemp -d)
trap 'rm -r "$folder"' EXIT
python3 "$(dirname "$0")/../sample/make_large_department.py" "$folder"

# The checksum is of the report that the program printed before it was tuned, plus its
# "Kept apart" line.
check() {
  found=$("$PROGRAM" "$1" --prices "$folder/prices.csv" --apart "$folder/apart.csv" | cksum)
  [ "$found" = "3428236952 79519" ] || { echo "the report on $1 has changed"; exit 1; }
}

check "$folder/by_service.csv"
check "$folder/by_hour.csv"
cat "$folder/by_hour.csv" | check /dev/stdin
