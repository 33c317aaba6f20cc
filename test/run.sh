#!/bin/sh
# Tests the output and exit codes of the built program, $PROGRAM. It runs in an empty folder.
set -eu

# Runs a command, saves what it prints in the files out and err, and checks its exit code.
expect_exit() {
  expected_code=$1
  shift
  code=0
  "$@" > out 2> err || code=$?
  if [ "$code" != "$expected_code" ]; then
    echo "$*: expected exit code $expected_code, but got $code: $(cat err)"
    exit 1
  fi
}

expect_text() {
  grep -qF -- "$2" "$1" || { echo "expected '$2' in $1, but got: $(cat "$1")"; exit 1; }
}

cat > history.csv <<END
service,hour,cpu,memory
web,2026-03-02T00:00:00Z,0.2,1
web,2026-03-02T01:00:00Z,3,1
batch,2026-03-02T00:00:00Z,3,1
batch,2026-03-02T01:00:00Z,0.2,1
END
printf 'size,cpu,memory,price\nsmall,4,8,100\n' > prices.csv

expect_exit 0 "$PROGRAM" history.csv --prices prices.csv --apart /dev/null --check-weeks 0
expect_text out '1 server, 100.00 a month'

# A file may be a pipe.
echo web,batch |
  expect_exit 0 "$PROGRAM" history.csv --prices prices.csv --apart /dev/stdin --check-weeks 0
expect_text out 'Saving      0.00 a month'

expect_exit 2 "$PROGRAM" history.csv --prices prices.csv --apart missing
expect_text err 'no such file or folder'

plan() { "$PROGRAM" history.csv --prices prices.csv --apart /dev/null --check-weeks 0 "$@"; }
plan_unseen() { plan "$@" > /dev/full; }

expect_exit 0 plan --save plan.csv
expect_text plan.csv 'web,1,small'

mkdir folder
for unwritable in missing/plan.csv plan.csv/below folder /dev/full; do
  expect_exit 3 plan --save "$unwritable"
  expect_text err "couldn't be saved"
  [ ! -s out ] || { echo "a plan was printed for $unwritable"; exit 1; }
done

# A pipe has no columns to lose, so it isn't read, which would wait for ever.
mkfifo pipe
expect_exit 3 timeout 20 "$PROGRAM" history.csv --prices prices.csv --apart /dev/null \
  --check-weeks 0 --save pipe

# A link leads to the columns that would be lost.
echo service,server,size,licence > typed.csv
ln -s typed.csv link.csv
expect_exit 2 plan --save link.csv
expect_text err licence

# A plan whose report is lost isn't saved.
echo earlier > plan.csv
expect_exit 3 plan_unseen --save plan.csv
expect_text plan.csv earlier

expect_exit 0 "$PROGRAM" --help
expect_text out usage
