#!/bin/sh
# The owner has checked the reports in reports/, so they have to stay the same to the byte.
. "$(dirname "$0")/helpers.sh"

# Takes a report's name, the exit code to expect, and any options.
expect_report() {
  report=$here/reports/$1
  expected_code=$2
  shift 2
  expect_exit "$expected_code" "$report.json" "$@"
  diff "$report.txt" out
}

expect_report budget_5540000 0
expect_report budget_5544000 0
expect_report from_july 0 --seed 2
expect_report too_near_the_limit 1
expect_report this_year_is_tight 0 --trials 1000
expect_report next_year_is_tight 0 --trials 1000

expect_report one_promised_monthly 0 --trials 2000
expect_report own_months 0 --trials 2000
expect_report kept_back 0 --trials 2000
expect_report own_plan 0 --trials 1000
expect_report own_plan_a_cent_over 1 --trials 2000
expect_report promises_unfilled 0 --trials 2000
expect_report closed_month 0 --trials 2000

expect_report reserve_to_the_cent 0 --trials 2000
expect_report reserve_a_cent_short 0 --trials 2000
expect_report reserve_for_next_year 0 --trials 2000
expect_report reserve_not_needed 0 --trials 2000
expect_report reserve_already_drawn_on 0 --trials 2000
expect_report reserve_short_of_promises 1 --trials 2000
expect_report reserve_of_0 0 --trials 2000

expect_report move_outs_cost_more 1 --trials 2000
expect_report lasting_cost 0 --trials 2000
expect_report owes_just_the_budget 0 --trials 2000
expect_report owes_a_cent_more 0 --trials 2000
expect_report issued_again 0 --trials 2000
expect_report sooner_with_a_gap 0 --trials 2000
expect_report sooner_for_one 0 --trials 2000
expect_report sooner_past_a_closed_month 0 --trials 2000

expect_report reserve_shared 0 --trials 2000
expect_report reserve_shared_a_cent_short 0 --trials 2000
expect_report searches_expire 0 --trials 2000
expect_report vouchers_run_out 0 --trials 8000
expect_report money_held_back 0 --trials 1000 --limit 1 --seed 3
