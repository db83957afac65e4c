import ./ledger
import ./samples { Few, Schedule, Sketch, exactly }

fn expect_same_as_ledger(entered: Program, seed: u64, plan: Plan) {
  for k, outcome in Batch(entered, numbered_trials(entered, seed, 0)).run(entered, plan) {
    trial = Trial(entered, seed, k)
    year = ledger.follow(entered, trial, plan)
    expect outcome.finds == trial.finds
    expect (outcome.cost.spent, outcome.cost.owed) == (year.spent, year.owed)
    expect outcome.issued[entered.first_month()..].map(count => Int(count))
      == year.months.map(month => Int(month.issued))
  }
}

test "every lane agrees with the ledger" (sketch: Sketch, seed: u64, counts: [Few; 12]) {
  var plan: Plan = [0; 12]
  for month, count in counts { plan[month] = count }
  expect_same_as_ledger(sketch.program(), seed, plan)
}

test "every lane agrees with the ledger when vouchers are promised" (
  sketch: Sketch,
  schedule: Schedule,
  seed: u64,
  counts: [Few; 12],
) {
  entered = schedule.applied_to(sketch.program())
  expect_same_as_ledger(entered, seed, samples.beyond_promises(entered, counts))
}

test "every lane agrees with the ledger when the example runs out of vouchers" {
  expect_same_as_ledger(samples.riverside(), 1, [0, 150, 3, 20, 0, 0, 90, 1, 20, 20, 20, 60])
}

test "the highest rents, rising fastest through the longest search, fit in a lane" {
  entered = Program {
    ..samples.clockwork(),
    vouchers: 80,
    housed: 20,
    monthly_payments: 2_000_000,
    search_months: 24,
    new_payment: samples.payments(program.max_payment_cents, program.max_payment_cents),
    percent_who_find: exactly(60),
    percent_rent_increase: exactly(100),
  }

  expect_same_as_ledger(entered, 1, [10, 0, 0, 0, 0, 10, 0, 0, 0, 0, 0, 40])
}

test "every lane agrees with the ledger when groups are too large for one tally" {
  entered = Program {
    ..samples.riverside(),
    plan_from: samples.clockwork_from(9).plan_from,
    spent_so_far: 40_000_000,
    vouchers: 8300,
    housed: 4100,
    monthly_payments: 4_510_000.30,
  }

  expect_same_as_ledger(entered, 1, [0, 0, 0, 0, 0, 0, 0, 0, 0, 4100, 200, 200])
}
