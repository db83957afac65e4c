import ./samples

test "a cent over either budget is overspending, and exactly the budget isn't" {
  most = Cost { spent: 100, owed: 200 }
  expect not most.is_over(most)
  expect Cost { spent: 101, owed: 0 }.is_over(most)
  expect Cost { spent: 0, owed: 201 }.is_over(most)
}

test "the reserve covers either year to its last cent, but only once" {
  most = funds(Program { ..samples.clockwork(), budget: 1, next_year_budget: 2, reserve: 0.5 })
  for (spent, owed) in [(150, 200), (100, 250), (120, 230)] {
    expect not Cost { spent, owed }.exceeds(most)
    expect Cost { spent: spent + 1, owed }.exceeds(most)
    expect Cost { spent, owed: owed + 1 }.exceeds(most)
  }
}

test "budget that goes unspent isn't added to the reserve" {
  most = funds(Program { ..samples.clockwork(), budget: 1, next_year_budget: 2, reserve: 0.5 })
  expect Cost { spent: 0, owed: 251 }.exceeds(most)
  expect Cost { spent: 151, owed: 0 }.exceeds(most)
}

// These were worked out separately, in exact fractions.
test "allowances match the binomial distribution" {
  expect allowance(100_000, 0.05, 0.0025) == 4807
  expect allowance(100_000, 0.0001, 0.0025) == 1
  expect allowance(1000, 0.05, 0.0025) == 31
  expect allowance(1000, 0.5, 0.0025) == 455
  expect allowance(1000, 0.9999, 0.0025) == 997
  expect allowance(117, 0.05, 0.0025) == 0
  expect allowance(116, 0.05, 0.0025) is none
  expect allowance(1000, 0.0, 0.1) is none
}
