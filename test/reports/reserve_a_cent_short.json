{
  "year_starts": "2027-01",
  "plan_from": "2027-11",
  "budget": 43000,
  "spent_so_far": 30000,
  "vouchers": 20,
  "housed": 3,
  "monthly_payments": 3000,
  "searching": [],
  "search_months": 4,
  "new_payment": { "low": 1000, "high": 1000 },
  "percent_who_find": { "low": 100, "high": 100 },
  "percent_who_leave_yearly": { "low": 0, "high": 0 },
  "percent_rent_increase": { "low": 0, "high": 0 },
  "next_year_budget": 500000,
  "most_issued_per_month": 15,
  "months": [{ "month": "2027-12", "most": 2 }],
  "reserve": 4999.99
}
