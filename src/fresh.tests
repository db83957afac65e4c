import ./chance { Trial }
import ./ledger
import ./samples

test "each trial is the one with its number, even in a batch that's partly filled" {
  entered = samples.riverside()
  plan: Plan = [90, 0, 5, 5, 5, 5, 5, 40, 5, 5, 5, 5]
  ran = run(entered, 9, 100, 35, plan)
  expect ran.endings.size == 35

  var issued = [0; 12]
  for at, ending in ran.endings {
    trial = Trial(entered, 9, 100 + at)
    year = ledger.follow(entered, trial, plan)
    expect ending.cost == Cost { spent: year.spent, owed: year.owed }
    expect ending.move_ins == year.months.sum(month => month.issued) * Int(trial.finds)
    for month in 0..12 { issued[month] += year.months[month].issued }
  }

  expect ran.issued == issued
}

test "a trial's promises are filled only if every month's is, in full" {
  entered = Program { ..samples.riverside(), vouchers: 450, promised: [7; 12] }
  endings = run(entered, 9, 100, 35, [9; 12]).endings
  for at, ending in endings {
    year = ledger.follow(entered, Trial(entered, 9, 100 + at), [9; 12])
    expect ending.fills_promises == year.months.all(month => month.issued >= 7)
  }

  expect 0 < endings.count(ending => ending.fills_promises) < 35
}
