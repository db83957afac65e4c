#!/bin/sh
# The example with promises, on the usual number of trials.
set -eu

riverside=$(dirname "$0")/../examples/riverside.json

# Takes the exit code to expect, and every month's least and most.
run_with() {
  sed "/most_issued/s/20/$3, \"least_issued_per_month\": $2/" "$riverside" > program.json
  code=0
  "$PROGRAM" program.json > report || code=$?
  [ "$code" = "$1" ] || { echo "from $2 to $3 a month: the exit code was $code"; exit 1; }
}

expect_row() {
  tr -s ' ' < report | grep -qxF -- "$1" || { echo "expected '$1' in: $(cat report)"; exit 1; }
}

run_with 0 5 20
housed=$(sed -n 's/^On average, \(.*\) households.*/\1/p' report)
awk "BEGIN { exit !($housed >= 69) }" || { echo "a least of 5 houses only $housed"; exit 1; }

run_with 0 9 9
expect_row 'Total 108 108 108.0'

run_with 1 10 10
expect_row 'Total 120 120 120.0'
