{
  "year_starts": "2027-01",
  "plan_from": "2027-12",
  "budget": 50000,
  "spent_so_far": 50500,
  "vouchers": 9,
  "housed": 5,
  "monthly_payments": 5000,
  "searching": [],
  "search_months": 4,
  "new_payment": { "low": 1000, "high": 1000 },
  "percent_who_find": { "low": 100, "high": 100 },
  "percent_who_leave_yearly": { "low": 0, "high": 0 },
  "percent_rent_increase": { "low": 0, "high": 0 },
  "next_year_budget": 200000,
  "most_issued_per_month": 3,
  "reserve": 5500
}
