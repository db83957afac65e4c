import ./ledger
import ./plain { Trials }
import ./samples { Additions, Few, Mix, Sketch, Squeeze }

test "each trial is the one with its number, even in a batch that's partly filled" {
  entered = samples.riverside()
  outcomes = Trials(entered, 9, 100, 19).run([5; 12])
  expect outcomes.size == 19
  for at, outcome in outcomes {
    expect outcome.cost.spent == ledger.follow(entered, Trial(entered, 9, 100 + at), [5; 12]).spent
  }
}

test "a plan overspends just when it goes on to its breaking point" (
  sketch: Sketch,
  additions: Additions,
  more_vouchers: Few?,
  counts: [Few; 12],
  affordable: Few,
) {
  set_time_limit(120s)
  mix = each(Mix.all)
  added = additions.only(mix)
  loose = added.schedule.applied_to(sketch.program(4 * (more_vouchers else 0)))
  var plan = samples.beyond_promises(loose, counts)

  // The lanes don't rely on the pace, so a plain program's plan may be above it.
  if mix is :plain {
    for month in sketch.first_month..12 { plan[month] = counts[month] / 2 }
  }

  tight = samples.with_tight_budgets(loose, loose.stopped_after(plan, affordable))
  entered = samples.with_reserve(tight, added.reserved)
  trials = Trials(entered, 0, 0, 16)
  points = trials.breaking_points(plan)
  for count in 0..=entered.all_extras(plan) {
    outcomes = trials.run(entered.stopped_after(plan, count))
    expect outcomes.map(
      outcome => samples.overspends(entered, outcome.cost.spent, outcome.cost.owed)
    ) == points.map(point => point.count <= count)
    for at, point in points {
      if point.count == count {
        cost = outcomes[at].cost
        expect point.span
          == if samples.overspends(entered, 0, cost.owed) {
            :next_year
          } else if samples.overspends(entered, cost.spent, 0) {
            :this_year
          } else {
            :both_years
          }
      }
    }
  }
}

// A batch's spare lanes hold fresh trials, which the search mustn't see.
test "an estimate adds up the first practice trials, and no others" {
  (count, trials) = each((1, 1), (250, 250), (300, 256))
  entered = Program { ..samples.riverside(), next_year_budget: 7_000_000 }
  plan: Plan = [20; 12]
  outcomes = Trials(entered, 3, 7, trials).run(plan)
  expect Practice(entered, 3, 7, count).estimate(plan) == Estimate {
    trials,
    overspent: outcomes.count(
      outcome => samples.overspends(entered, outcome.cost.spent, outcome.cost.owed)
    ),
    issued: outcomes.sum(outcome => outcome.issued.sum(issued => Int(issued))),
    move_ins: outcomes.sum(outcome => outcome.move_ins()),
    spent: outcomes.sum(outcome => outcome.cost.spent),
  }
}

// The plans are asked about in turn, so later ones meet what earlier ones left behind.
fn expect_same_as_plain(entered: Program, count: Size, asked: [(Size, Plan)]) -> Practice {
  var practice = Practice(entered, 3, 7, count)
  trials = Trials(entered, 3, 7, count)
  expect practice.voucher_move_ins == trials.run([0; 12]).sum(outcome => Int(outcome.finds))
  expect practice.unavoidable() == trials.run(entered.promised)
    .count(outcome => samples.overspends(entered, outcome.cost.spent, outcome.cost.owed))
  for (allowed, plan) in asked {
    expect practice.stopping(allowed, plan) == trials.stopping(allowed, plan)
    expect practice.scored(plan) == trials.scored(plan)
  }

  practice
}

test "watching some trials gives the answers that following them all does" (
  sketch: Sketch,
  additions: Additions,
  squeeze: Squeeze,
  more_vouchers: u8,
  questions: [(Few, [Few; 12]); 3],
) {
  set_time_limit(120s)
  added = additions.only(each(Mix.all))
  loose = added.schedule.applied_to(sketch.program(more_vouchers))
  entered = samples.with_reserve(squeeze.applied_to(loose), added.reserved)
  asked =
    questions.map(((allowed, counts)) => (Size(allowed), samples.beyond_promises(loose, counts)))
  _ = expect_same_as_plain(entered, 300, asked)
}

test "the example gets the answers of following every trial, though most are never watched" {
  entered = samples.with_reserve(samples.riverside(), each((0, 0), (1, 1)))
  practice = expect_same_as_plain(entered, 2000, [
    (80, [20; 12]),
    (80, [0, 0, 13, 20, 20, 20, 20, 20, 20, 20, 20, 20]),
    (40, [0, 0, 0, 0, 0, 1, 20, 20, 20, 20, 20, 20]),
    (80, [0, 0, 0, 0, 0, 0, 0, 0, 0, 0, 0, 20]),
  ])

  expect practice.watched.sum(batch => batch.places.size) < practice.count / 2
}

test "of trials that overspend at the same voucher, the first ones say why the plan stops" {
  // Every trial is over this year's budget at once, and over next year's if its household stays.
  entered = Program {
    ..samples.clockwork(),
    budget: 0,
    next_year_budget: 0,
    percent_who_leave_yearly: samples.exactly(53),
  }

  plan: Plan = [1; 12]
  _ = expect_same_as_plain(entered, 200, List.filled_by(24, allowed => (Size(allowed), plan)))
}
