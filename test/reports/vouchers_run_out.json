{
  "year_starts": "2027-01",
  "plan_from": "2027-01",
  "budget": 5560000,
  "spent_so_far": 0.0,
  "next_year_budget": 6600000.0,
  "vouchers": 450,
  "housed": 410,
  "monthly_payments": 451230.75,
  "searching": [9, 6, 4],
  "search_months": 4,
  "new_payment": { "low": 900.0, "high": 1500.0 },
  "percent_who_find": { "low": 55, "high": 75 },
  "percent_who_leave_yearly": { "low": 9, "high": 15 },
  "percent_rent_increase": { "low": 2, "high": 6 }
}
