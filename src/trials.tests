import ./chance { Trial }
import ./ledger
import ./risk
import ./samples { Few, Sketch }

test "each trial is the one with its number, even in a batch that's partly filled" {
  entered = samples.riverside()
  outcomes = Trials(entered, 9, 100, 19).run([5; 12])
  expect outcomes.size == 19
  for at, outcome in outcomes {
    expect outcome.cost.spent == ledger.follow(entered, Trial(entered, 9, 100 + at), [5; 12]).spent
  }
}

test "a plan overspends just when it goes on to its breaking point" (
  sketch: Sketch,
  counts: [Few; 12],
  affordable: Few,
) {
  var plan: Plan = [0; 12]
  for month in sketch.first_month..12 { plan[month] = counts[month] / 2 }
  entered = samples.with_tight_budgets(sketch.program(), program.stopped_after(plan, affordable))
  trials = Trials(entered, 0, 0, 16)
  points = trials.breaking_points(plan)
  for count in 0..=plan.sum() {
    outcomes = trials.run(program.stopped_after(plan, count))
    expect outcomes.map(outcome => outcome.cost.is_over(risk.budgets(entered)))
      == points.map(point => point.count <= count)
    for at, point in points {
      if point.count == count {
        expect point.only_this_year == (outcomes[at].cost.owed <= entered.next_budget().units)
      }
    }
  }
}
