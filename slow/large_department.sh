#!/bin/sh
# Plans a year of 3,000 services with the built program, $PROGRAM, from both kinds of export and
# from a pipe. Making up the files takes about a minute, and 2.3 GB in a temporary folder.
set -eu

folder=$(mktemp -d)
trap 'rm -r "$folder"' EXIT
python3 "$(dirname "$0")/../sample/make_large_department.py" "$folder"

# The checksum is of the report that the program printed before it was tuned, plus its
# "Kept apart" line.
check() {
  found=$("$PROGRAM" "$1" --prices "$folder/prices.csv" --apart "$folder/apart.csv" | cksum)
  [ "$found" = "3428236952 79519" ] || { echo "the report on $1 has changed"; exit 1; }
}

check "$folder/by_service.csv"
check "$folder/by_hour.csv"
cat "$folder/by_hour.csv" | check /dev/stdin

# Plans from today.csv, and expects the given number of moves within seconds.
replan() {
  moves=$1
  shift
  timeout 10 "$PROGRAM" "$folder/by_service.csv" --prices "$folder/prices.csv" \
    --apart "$folder/apart.csv" --current "$folder/today.csv" "$@" > "$folder/report"
  grep -qx "Moves  *$moves services" "$folder/report" || { echo "expected $moves moves"; exit 1; }
}

# With a server for each service, millions of pairs would still save when the moves run out.
cut -d, -f1 "$folder/by_service.csv" | uniq |
  sed '1s/$/,server,size/; 2,$s/.*/&,&,general-96/' > "$folder/today.csv"
replan 0 --max-moves 0
replan 1,000 --max-moves 1000
replan 2,894 --save "$folder/today.csv"
replan 0
