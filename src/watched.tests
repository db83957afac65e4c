import ./lanes { Batch }
import ./samples { Additions, Few, Mix, Sketch }

// The plans are asked about in turn, so later ones meet the stretches that earlier ones left.
fn expect_same_as_batch(entered: Program, plans: [Plan]) -> Watched {
  batch = Baseline(Batch(entered, lanes.numbered_trials(entered, 1, 0)), entered)
  var watched = Watched(entered, [], batch)
  for plan in plans {
    expect watched.breaking_points(entered, plan) == batch.breaking_points(entered, plan)
  }

  watched
}

// With `fast_pace` in place of the sketch's, a month has up to three stretches, and a count of
// eight or more is its full pace.
test "remembered stretches give the points that following every household does" (
  sketch: Sketch,
  additions: Additions,
  fast_pace: u8?,
  more_vouchers: Few,
  counts: [[Few; 12]; 3],
  affordable: Few,
) {
  set_time_limit(120s)
  var roomy = sketch.program(20 * more_vouchers), unit = 1
  if fast_pace is some(pace) {
    most = Int(pace) * 2 / 3
    roomy = Program { ..sketch.program(most * more_vouchers), most_issued_per_month: most }
    unit = most.ceil_div(8)
  }

  added = additions.only(each(Mix.all))
  loose = added.schedule.applied_to(roomy)
  plans = counts.map(extras => samples.beyond_promises(loose, extras, unit))
  afforded = loose.stopped_after(plans[0], loose.all_extras(plans[0]) * affordable / 12)
  entered = samples.with_reserve(samples.with_tight_budgets(loose, afforded), added.reserved)
  _ = expect_same_as_batch(entered, plans + plans[..1])
}

test "a month's stretches begin after its promise, and end at its own most" {
  var roomy = Program { ..samples.riverside(), vouchers: 1500, most_issued_per_month: 100 }
  (roomy.own_most[1], roomy.own_most[2]) = (160, 10)
  roomy.promised = [10; 12]
  full: Plan = [100, 160, 10, 100, 100, 100, 100, 100, 100, 100, 100, 100]
  entered = samples.with_tight_budgets(roomy, roomy.stopped_after(full, 400))
  watched = expect_same_as_batch(entered, [full, entered.stopped_after(full, 390), full])
  expect watched.months[..3].map(month => month.known.size) == [2, 3, 0]
}

test "points are right for plans like a search's, with a month's last stretch cut short by the pace" {
  roomy = Program { ..samples.riverside(), vouchers: 1500, most_issued_per_month: 150 }
  best: Plan = [0, 0, 40, 150, 150, 150, 58, 0, 0, 0, 0, 0]
  entered = samples.with_reserve(samples.with_tight_budgets(roomy, best), each((0, 0), (1, 1)))
  watched = expect_same_as_batch(entered, [
    [150; 12],
    [0, 0, 0, 150, 150, 150, 150, 150, 0, 0, 0, 0],
    best,
    [0, 0, 64, 150, 150, 150, 128, 0, 0, 0, 0, 0],
    [0, 1, 129, 149, 150, 150, 65, 0, 0, 0, 0, 1],
  ])

  expect watched.months[3].known.size == 3
}

test "points are right when a stretch costs too much to remember" {
  dear = Program {
    ..samples.riverside(),
    vouchers: 1500,
    most_issued_per_month: 100,
    new_payment: samples.payments(9_000_000, program.max_payment_cents),
  }

  plan: Plan = [100; 12]
  entered = samples.with_tight_budgets(dear, dear.stopped_after(plan, 350))
  expect expect_same_as_batch(entered, [plan, plan]).months[0].known.is_empty()
}

test "points are right when the vouchers run out inside a stretch" {
  // 131 are free, and the budgets are about what those cost.
  unpaced = Program { ..samples.riverside(), most_issued_per_month: none }
  plan: Plan = [each(131, 132, 150), 0, 0, 0, 0, 0, 0, 0, 0, 0, 0, 0]
  _ = expect_same_as_batch(samples.with_tight_budgets(unpaced, plan), [plan, plan])
}
