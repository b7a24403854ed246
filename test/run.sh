#!/bin/sh
# Tests the output and exit codes of the built program, $PROGRAM. It runs in an empty folder.
set -eu

# Runs a command, saves what it prints in the files out and err, and checks its exit code.
expect_exit() {
  expected_code=$1
  shift
  code=0
  "$@" > out 2> err || code=$?
  if [ "$code" != "$expected_code" ]; then
    echo "$*: expected exit code $expected_code, but got $code: $(cat err)"
    exit 1
  fi
}

expect_text() {
  grep -qF -- "$2" "$1" || { echo "expected '$2' in $1, but got: $(cat "$1")"; exit 1; }
}

example=$(dirname "$0")/../example
settle_example() {
  "$PROGRAM" "$example/invoices.csv" "$example/receipts.csv" --credits "$example/credits.csv" \
    --fee-allowance 20 "$@"
}

expect_exit 0 settle_example
diff "$example/report.txt" out

# README.md shows part of that report.
grep -A2 '^R-2:' out > short
grep -A2 '^    R-2:' "$example/../README.md" | cut -c5- | diff - short

expect_exit 0 settle_example --decisions "$example/decisions.csv"
expect_text out 'APPLIED (4)'
expect_text out 'Why: a person chose this, and the amount is exact.'

# With the list of payers, R-5 is applied just as README.md shows.
expect_exit 0 settle_example --payers "$example/payers.csv"
grep -A2 '^R-5:' out > listed
grep -A2 '^    R-5:' "$example/../README.md" | cut -c5- | diff - listed

expect_exit 1 "$PROGRAM" "$example/receipts.csv" "$example/invoices.csv"
expect_text err "there's no column with this name"

expect_exit 2 "$PROGRAM" missing missing
expect_text err 'no such file or folder'

mkdir books
: > books/journal.csv
expect_exit 0 settle_example --journal books/journal.csv --post
diff "$example/report.txt" out
cp books/journal.csv first_batch
expect_exit 0 settle_example --journal books/journal.csv --post
expect_text out 'POSTED (3)'
cmp first_batch books/journal.csv

if [ -w /dev/full ]; then
  settle_to_full_disk() { settle_example "$@" > /dev/full; }
  expect_exit 3 settle_to_full_disk
  expect_text err 'the output is incomplete'

  expect_exit 3 settle_to_full_disk --decisions "$example/decisions.csv" \
    --journal books/journal.csv --post
  cmp first_batch books/journal.csv
fi

# README.md's second month adds just the rows that it shows.
cp "$example/receipts.csv" receipts.csv
echo 'R-6,CEDAR CAFE,rest of 1006,2027-01-20,450.00' >> receipts.csv
echo 'R-7,MULLER GMBH,INV-1003,2027-01-21,15.00' >> receipts.csv
expect_exit 0 "$PROGRAM" "$example/invoices.csv" receipts.csv --credits "$example/credits.csv" \
  --fee-allowance 20 --decisions "$example/decisions.csv" --journal books/journal.csv --post
expect_text out 'could have paid the fee posted with R-2'
sed -nE 's/^    ((batch|[0-9]+),.*)/\1/p' "$example/../README.md" | diff - books/journal.csv
