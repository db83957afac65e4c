test "a cent over either budget is overspending, and exactly the budget isn't" {
  most = Cost { spent: 100, owed: 200 }
  expect not most.is_over(most)
  expect Cost { spent: 101, owed: 0 }.is_over(most)
  expect Cost { spent: 0, owed: 201 }.is_over(most)
}

// These were worked out separately, in exact fractions.
test "allowances match the binomial distribution" {
  expect allowance(100_000, 0.05, 0.0025) == 4807
  expect allowance(100_000, 0.0001, 0.0025) == 1
  expect allowance(1000, 0.05, 0.0025) == 31
  expect allowance(1000, 0.5, 0.0025) == 455
  expect allowance(1000, 0.9999, 0.0025) == 997
  expect allowance(117, 0.05, 0.0025) == 0
  expect allowance(116, 0.05, 0.0025) is none
  expect allowance(1000, 0.0, 0.1) is none
}
