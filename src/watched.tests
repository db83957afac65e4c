import ./lanes { Batch }
import ./samples { Few, Schedule, Sketch }

// The plans are asked about in turn, so later ones meet the stretches that earlier ones left.
fn expect_same_as_batch(entered: Program, plans: [Plan]) -> Watched {
  batch = Baseline(Batch(entered, lanes.numbered_trials(entered, 1, 0)), entered)
  var watched = Watched(entered, [], batch)
  for plan in plans {
    expect watched.breaking_points(entered, plan) == batch.breaking_points(entered, plan)
  }

  watched
}

// A month has up to three stretches here, and eight parts or more are its full pace.
test "remembered stretches give the points that following every household does" (
  sketch: Sketch,
  pace: u8,
  more_vouchers: Few,
  parts: [[Few; 12]; 3],
  affordable: Few,
  reserved: (Few, Few)?,
) {
  set_time_limit(120s)
  small = sketch.program()
  most = Int(pace) * 2 / 3
  roomy = Program {
    ..small,
    vouchers: small.vouchers + more_vouchers * most,
    most_issued_per_month: most,
  }

  plans = parts.map(counts => {
    var plan: Plan = [0; 12]
    for month in sketch.first_month..12 {
      plan[month] = min(counts[month], 8) * roomy.pace(month) / 8
    }

    plan
  })

  tight = roomy.stopped_after(plans[0], plans[0].sum() * affordable / 12)
  entered = samples.with_reserve(samples.with_tight_budgets(roomy, tight), reserved else (0, 0))
  _ = expect_same_as_batch(entered, plans + plans[..1])
}

test "so they do when vouchers are promised" (
  sketch: Sketch,
  schedule: Schedule,
  more_vouchers: u8,
  counts: [[Few; 12]; 3],
  affordable: Few,
) {
  small = sketch.program()
  entered = schedule.applied_to(Program { ..small, vouchers: small.vouchers + more_vouchers })
  plans = counts.map(extras => samples.beyond_promises(entered, extras))
  tight = entered.stopped_after(plans[0], affordable)
  _ = expect_same_as_batch(samples.with_tight_budgets(entered, tight), plans + plans[..1])
}

test "a month's stretches begin after its promise, and end at its own most" {
  var roomy = Program { ..samples.riverside(), vouchers: 1500, most_issued_per_month: 100 }
  (roomy.own_most[1], roomy.own_most[2]) = (160, 10)
  roomy.promised = [10; 12]
  full: Plan = [100, 160, 10, 100, 100, 100, 100, 100, 100, 100, 100, 100]
  entered = samples.with_tight_budgets(roomy, roomy.stopped_after(full, 400))
  watched = expect_same_as_batch(entered, [full, entered.stopped_after(full, 390), full])
  expect watched.months[..3].map(month => month.known.size) == [2, 3, 0]
}

test "so they do for plans like a search's, with a month's last stretch cut short by the pace" {
  roomy = Program { ..samples.riverside(), vouchers: 1500, most_issued_per_month: 150 }
  best: Plan = [0, 0, 40, 150, 150, 150, 58, 0, 0, 0, 0, 0]
  entered = samples.with_reserve(samples.with_tight_budgets(roomy, best), each((0, 0), (1, 1)))
  watched = expect_same_as_batch(entered, [
    [150; 12],
    [0, 0, 0, 150, 150, 150, 150, 150, 0, 0, 0, 0],
    best,
    [0, 0, 64, 150, 150, 150, 128, 0, 0, 0, 0, 0],
    [0, 1, 129, 149, 150, 150, 65, 0, 0, 0, 0, 1],
  ])

  expect watched.months[3].known.size == 3
}

test "so they do when a stretch costs too much to remember" {
  dear = Program {
    ..samples.riverside(),
    vouchers: 1500,
    most_issued_per_month: 100,
    new_payment: samples.payments(9_000_000, program.max_payment_cents),
  }

  plan: Plan = [100; 12]
  entered = samples.with_tight_budgets(dear, dear.stopped_after(plan, 350))
  expect expect_same_as_batch(entered, [plan, plan]).months[0].known.is_empty()
}

test "so they do when the vouchers run out inside a stretch" {
  // 131 are free, and the budgets are about what those cost.
  unpaced = Program { ..samples.riverside(), most_issued_per_month: none }
  plan: Plan = [each(131, 132, 150), 0, 0, 0, 0, 0, 0, 0, 0, 0, 0, 0]
  _ = expect_same_as_batch(samples.with_tight_budgets(unpaced, plan), [plan, plan])
}
