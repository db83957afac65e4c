#!/bin/sh
# The example with promises, on the usual number of trials.
. "$(dirname "$0")/helpers.sh"

# Takes the exit code to expect, and every month's least and most.
run_with() {
  sed "/most_issued/s/20/$3, \"least_issued_per_month\": $2/" "$riverside" > "from_$2_to_$3.json"
  expect_exit "$1" "from_$2_to_$3.json"
}

run_with 0 5 20
expect_housed 69

run_with 0 9 9
expect_row 'Total 108 108 108.0'

run_with 1 10 10
expect_row 'Total 120 120 120.0'
