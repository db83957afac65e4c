{
  "year_starts": "2027-01",
  "plan_from": "2027-08",
  "budget": 3000,
  "spent_so_far": 0,
  "vouchers": 7,
  "housed": 0,
  "monthly_payments": 0,
  "searching": [],
  "search_months": 4,
  "new_payment": { "low": 1000, "high": 1000 },
  "percent_who_find": { "low": 100, "high": 100 },
  "percent_who_leave_yearly": { "low": 0, "high": 0 },
  "percent_rent_increase": { "low": 5, "high": 5 },
  "next_year_budget": 42000,
  "most_issued_per_month": 1
}
