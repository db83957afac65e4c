{
  "year_starts": "2026-10",
  "plan_from": "2027-05",
  "budget": 24000.12,
  "spent_so_far": 14000.07,
  "vouchers": 7,
  "housed": 2,
  "monthly_payments": 2000.01,
  "searching": [1, 0, 2],
  "search_months": 3,
  "least_issued_per_month": 2,
  "most_issued_per_month": 2,
  "new_payment": { "low": 1000, "high": 1000 },
  "percent_who_find": { "low": 0, "high": 0 },
  "percent_who_leave_yearly": { "low": 0, "high": 0 },
  "percent_rent_increase": { "low": 0, "high": 0 }
}
