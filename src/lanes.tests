import arrays
import ./ledger
import ./samples { Few, Sketch, exactly }

fn expect_same_as_ledger(entered: Program, seed: u64, plan: Plan) {
  trials: [Trial; width] = arrays.filled_by(k => Trial(entered, seed, k))
  for k, outcome in Batch(entered, trials).run(entered, plan) {
    year = ledger.follow(entered, trials[k], plan)
    expect (outcome.cost.spent, outcome.cost.owed) == (year.spent, year.owed)
    expect outcome.issued[entered.first_month()..].map(count => Int(count))
      == year.months.map(month => Int(month.issued))
  }
}

test "every lane agrees with the ledger" (sketch: Sketch, seed: u64, plan: [Few; 12]) {
  expect_same_as_ledger(sketch.program(), seed, arrays.map(plan, count => Count(count)))
}

test "every lane agrees with the ledger when the example runs out of vouchers" {
  expect_same_as_ledger(samples.riverside(), 1, [0, 150, 3, 20, 0, 0, 90, 1, 20, 20, 20, 60])
}

test "the highest rents, rising fastest through the longest search, fit in a lane" {
  entered = Program {
    ..samples.clockwork(),
    vouchers: 80,
    housed: 20,
    monthly_payments: 2_000_000,
    search_months: 24,
    new_payment: samples.payments(program.max_payment_cents, program.max_payment_cents),
    percent_who_find: exactly(60),
    percent_rent_increase: exactly(100),
  }

  expect_same_as_ledger(entered, 1, [10, 0, 0, 0, 0, 10, 0, 0, 0, 0, 0, 40])
}
