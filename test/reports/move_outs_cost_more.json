{
  "year_starts": "2027-01",
  "plan_from": "2027-10",
  "budget": 8000,
  "spent_so_far": 4500,
  "vouchers": 5,
  "housed": 5,
  "monthly_payments": 500,
  "searching": [],
  "search_months": 4,
  "new_payment": { "low": 2000, "high": 2000 },
  "percent_who_find": { "low": 100, "high": 100 },
  "percent_who_leave_yearly": { "low": 100, "high": 100 },
  "percent_rent_increase": { "low": 0, "high": 0 },
  "next_year_budget": 200000,
  "least_issued_per_month": 0,
  "most_issued_per_month": 0,
  "months": [
    { "month": "2027-11", "least": 5, "most": 5 }
  ]
}
