#!/bin/sh
# The largest inputs that the limits allow.
. "$(dirname "$0")/helpers.sh"

# The most trials.
expect_exit 0 "$riverside" --trials 1000000
expect_text out 'of 1,000,000 fresh trials'

# The most vouchers, at the highest rents.
cat > largest.json <<'END'
{
  "year_starts": "2027-01", "plan_from": "2027-01", "budget": 10000000000000, "spent_so_far": 0,
  "vouchers": 1000000, "housed": 990000, "monthly_payments": 99000000000, "searching": [5000],
  "search_months": 24, "most_issued_per_month": 1000,
  "new_payment": { "low": 100000, "high": 100000 },
  "percent_who_find": { "low": 0, "high": 100 },
  "percent_who_leave_yearly": { "low": 0, "high": 100 },
  "percent_rent_increase": { "low": 0, "high": 100 }
}
END
expect_exit 0 largest.json --trials 1000
expect_text out '0 of 1,000 fresh trials overspent'

# The most vouchers, all free, so the search has a million starts to choose from.
cat > widest.json <<'END'
{
  "year_starts": "2027-01", "plan_from": "2027-11", "budget": 4820, "spent_so_far": 0,
  "next_year_budget": 10000000000000,
  "vouchers": 1000000, "housed": 0, "monthly_payments": 0, "searching": [], "search_months": 4,
  "new_payment": { "low": 1200, "high": 1200 },
  "percent_who_find": { "low": 100, "high": 100 },
  "percent_who_leave_yearly": { "low": 0, "high": 0 },
  "percent_rent_increase": { "low": 5, "high": 5 }
}
END
expect_exit 0 widest.json --trials 1000
expect_row '2027-11 4 4.0'
expect_row '2027-12 999,996 999,996.0'

# The most vouchers. A household is owed the same next year whether its voucher is January's or
# November's, and more if it's June's. So all of November's can go out in January.
cat > soonest.json <<'END'
{
  "year_starts": "2027-01", "plan_from": "2027-01", "budget": 10000000000000, "spent_so_far": 0,
  "next_year_budget": 2689320000, "most_issued_per_month": 0,
  "months": [
    { "month": "2027-01", "most": 100000 }, { "month": "2027-06", "most": 100000 },
    { "month": "2027-11", "most": 100000 }, { "month": "2027-12", "most": 100000 }
  ],
  "vouchers": 1000000, "housed": 0, "monthly_payments": 0, "searching": [], "search_months": 4,
  "new_payment": { "low": 1000, "high": 1000 },
  "percent_who_find": { "low": 100, "high": 100 },
  "percent_who_leave_yearly": { "low": 0, "high": 0 },
  "percent_rent_increase": { "low": 12, "high": 12 }
}
END
expect_exit 0 soonest.json --trials 1000
expect_row '2027-01 100,000 100,000.0'
expect_row '2027-12 100,000 100,000.0'
expect_row 'Total 200,000 200,000.0'

# The most vouchers, all free, at the highest rents and rises, so the ceilings are at their largest.
cat > dearest.json <<'END'
{
  "year_starts": "2027-01", "plan_from": "2027-11", "budget": 10000000000000, "spent_so_far": 0,
  "vouchers": 1000000, "housed": 0, "monthly_payments": 0, "searching": [], "search_months": 24,
  "new_payment": { "low": 100000, "high": 100000 },
  "percent_who_find": { "low": 100, "high": 100 },
  "percent_who_leave_yearly": { "low": 0, "high": 0 },
  "percent_rent_increase": { "low": 100, "high": 100 }
}
END
expect_exit 0 dearest.json --trials 1000

# Each first pays $108,333.33, and next year that's doubled for the last month.
expect_row 'Total $108,333,330,000.00'
expect_row 'Owed next year $10,000,000,000,000.00 $1,408,333,290,000.00 $1,408,333,290,000.00 0'

# The most vouchers, all of them promised twice, so December's promise finds none free.
sed 's/"search_months": 24/&, "least_issued_per_month": 1000000/' dearest.json > promised.json
expect_exit 0 promised.json --trials 1000
expect_row 'Total 2,000,000 2,000,000 1,000,000.0'
expect_text out "A promised voucher wasn't free in 1,000 of 1,000 fresh trials."

# The same promises on the largest reserve, alone and with the largest budgets.
sed 's/"search_months": 24/&, "reserve": 10000000000000/' promised.json > richest.json
expect_exit 0 richest.json --trials 1000
expect_text out 'The $10,000,000,000,000.00 reserve was needed in 0 of 1,000 fresh trials.'
sed 's/"budget": 10000000000000/"budget": 0/' richest.json > reserved.json
expect_exit 0 reserved.json --trials 1000
expect_text out 'The $10,000,000,000,000.00 reserve was needed in 1,000 of 1,000 fresh trials.'
