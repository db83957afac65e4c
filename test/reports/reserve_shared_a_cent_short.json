{
  "year_starts": "2027-01",
  "plan_from": "2027-10",
  "budget": 11000,
  "spent_so_far": 9000,
  "next_year_budget": 60000,
  "reserve": 33999.99,
  "vouchers": 12,
  "housed": 1,
  "monthly_payments": 1000,
  "searching": [],
  "search_months": 4,
  "most_issued_per_month": 3,
  "new_payment": { "low": 1000, "high": 1000 },
  "percent_who_find": { "low": 100, "high": 100 },
  "percent_who_leave_yearly": { "low": 0, "high": 0 },
  "percent_rent_increase": { "low": 0, "high": 0 }
}
