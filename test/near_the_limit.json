{
  "year_starts": "2027-01", "plan_from": "2027-04", "budget": 38286365, "spent_so_far": 9900000,
  "next_year_budget": 100000000,
  "vouchers": 3305, "housed": 3000, "monthly_payments": 3300000, "searching": [5],
  "search_months": 12, "most_issued_per_month": 25,
  "new_payment": { "low": 900, "high": 1500 },
  "percent_who_find": { "low": 72, "high": 92 },
  "percent_who_leave_yearly": { "low": 19, "high": 58 },
  "percent_rent_increase": { "low": 7, "high": 8 }
}
