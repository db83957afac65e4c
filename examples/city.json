{
  "year_starts": "2027-01",
  "plan_from": "2027-01",
  "budget": 128000000.00,
  "spent_so_far": 0.00,
  "next_year_budget": 140000000.00,

  "vouchers": 11000,
  "housed": 9000,
  "monthly_payments": 9900000.00,
  "searching": [180, 120, 80],

  "search_months": 4,
  "most_issued_per_month": 400,
  "new_payment": { "low": 900.00, "high": 1500.00 },
  "percent_who_find": { "low": 55, "high": 75 },
  "percent_who_leave_yearly": { "low": 9, "high": 15 },
  "percent_rent_increase": { "low": 2, "high": 6 }
}
