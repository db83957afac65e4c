import ./lanes { Batch }
import ./samples { Few, Sketch }

// Gives each lane the budgets that the plan overspends by a cent, first this year's and then next
// year's, and returns the strains.
fn strains_a_cent_over(entered: Program, seed: u64, plan: Plan) -> List<F32> {
  batch = Batch(entered, lanes.numbered_trials(entered, seed, 0))
  outcomes = batch.run(entered, plan)
  budgets = risk.budgets(entered)
  var strains = List<F32>()
  for year in Year.all {
    var books = copy batch.before_plan
    for k, outcome in outcomes {
      (spent, owed) = (outcome.cost.spent - books.spent[k], outcome.cost.owed - books.owed[k])
      books.spent[k] = if year is :this_year { budgets.spent - spent + 1 } else { -(1 << 60) }
      books.owed[k] = if year is :this_year { -(1 << 60) } else { budgets.owed - owed + 1 }
    }

    strains.extend(
      Ceilings(batch.odds, entered, books).strains(entered, books, plan, batch.odds.trials)
    )
  }

  strains
}

test "a plan that's a cent over either budget is never cleared" (
  sketch: Sketch,
  seed: u64,
  counts: [Few; 12],
  more_vouchers: u8,
) {
  small = sketch.program()
  entered = Program {
    ..small,
    vouchers: small.vouchers + more_vouchers,
    most_issued_per_month: small.most_issued_per_month.map(pace => program.Count(pace * 5)),
  }

  var plan: Plan = [0; 12]
  for month in sketch.first_month..12 { plan[month] = min(counts[month] * 4, entered.pace(month)) }
  expect strains_a_cent_over(entered, seed, plan).all(strain => strain > 1.0)
}

test "a plan that's a cent over isn't cleared by the closest ceilings, with nothing left to chance" {
  cents = each(1, 3, 367, 100_001, program.max_payment_cents)
  entered = Program {
    ..samples.clockwork_from(each(0, 10)),
    vouchers: 48,
    search_months: 1,
    new_payment: samples.payments(cents, cents),
    percent_rent_increase: samples.exactly(each(0, 50, 100)),
  }

  var plan: Plan = [0; 12]
  plan[entered.first_month()] = each(17, 48)
  expect strains_a_cent_over(entered, 1, plan).all(strain => strain > 1.0)
}

test "a large plan's ceilings are within a fifth of what it costs" {
  entered = Program { ..samples.riverside(), vouchers: 3000, most_issued_per_month: 400 }
  plan: Plan = [0, 0, 40, 400, 400, 400, 400, 400, 58, 0, 0, 0]
  expect strains_a_cent_over(entered, 1, plan).all(strain => 1.0 < strain < 1.2)
}

test "a month is followed only until it's over budget in every lane" {
  entered = Program { ..samples.clockwork(), vouchers: 1_000_000, budget: 240_000 }
  batch = Batch(entered, lanes.numbered_trials(entered, 1, 0))
  ceilings = Ceilings(batch.odds, entered, batch.before_plan)
  expect ceilings.months.all(month => month.reach == 32)

  // Twenty households use all of next year's budget.
  var plan: Plan = [0; 12]
  plan[11] = each(21, 33, 1_000_000)
  expect ceilings.strains(entered, batch.before_plan, plan, batch.odds.trials)
    .all(strain => strain > 1.0)
}

test "a plan that's a cent over the reserve, but only in both years together, is never cleared" {
  roomy = Program { ..samples.riverside(), vouchers: 3000, most_issued_per_month: 400 }
  plan: Plan = [each(0, 1, 100); 12]
  batch = Batch(roomy, lanes.numbered_trials(roomy, 1, 0))
  for k, outcome in batch.run(roomy, plan) {
    entered = Program {
      ..roomy,
      budget: 0,
      next_year_budget: 0,
      reserve: samples.amount(outcome.cost.spent + outcome.cost.owed - 1),
    }

    ceilings = Ceilings(batch.odds, entered, batch.before_plan)
    expect ceilings.strains(entered, batch.before_plan, plan, batch.odds.trials)[k] > 1.0
  }
}
