import ./samples { Few, Schedule, Sketch, clockwork, exactly, one_month }

fn year_of(entered: Program, plan: Plan) -> Year { follow(entered, Trial(entered, 1, 0), plan) }

test "payments start in the month after an apartment is found" {
  year = year_of(clockwork(), one_month(2, 3))
  expect year.months[2] == Statement { issued: 3, free: 7, searching: 3, housed: 0, paid: 0 }
  expect year.months[3] == Statement { issued: 0, free: 7, searching: 0, housed: 3, paid: 300_000 }
  expect (year.spent, year.owed) == (9 * 300_000, 12 * 300_000)
}

test "the last month's vouchers cost nothing this year, and a full year next" {
  year = year_of(clockwork(), one_month(11, 10))
  expect (year.spent, year.owed) == (0, 12 * 1_000_000)
}

test "an unused voucher expires, and only then can be issued again" {
  entered = Program { ..clockwork(), percent_who_find: exactly(0), searching: [0, 0, 0, 4] }
  year = year_of(entered, [10; 12])
  expect year.months.map(month => month.issued) == [6, 4, 0, 0, 6, 4, 0, 0, 6, 4, 0, 0]
  expect (year.spent, year.owed) == (0, 0)
}

fn issued_by(entered: Program, plan: Plan) -> List<Size> {
  year_of(entered, plan).months.map(month => month.issued)
}

test "a voucher is kept back for each that's promised later, even if it would be back by then" {
  entered = Program {
    ..samples.clockwork_from(8),
    percent_who_leave_yearly: exactly(100),
    promised: one_month(11, 4),
  }

  expect issued_by(entered, [10; 12]) == [6, 0, 6, 4]
}

test "a promise is filled before a later one, and what's unfilled isn't carried over" {
  entered = Program {
    ..samples.clockwork_from(8),
    percent_who_find: exactly(0),
    search_months: 2,
    promised: [0, 0, 0, 0, 0, 0, 0, 0, 7, 7, 1, 7],
  }

  expect issued_by(entered, entered.promised) == [7, 3, 1, 7]
  expect issued_by(entered, [10; 12]) == [7, 3, 1, 9]
}

test "no plan leaves a promise unfilled that issuing only the promises would fill" (
  sketch: Sketch,
  schedule: Schedule,
  counts: [Few; 12],
) {
  entered = schedule.applied_to(sketch.program())
  issued = issued_by(entered, samples.beyond_promises(entered, counts))
  var has_gone_beyond = false
  for later, filled in issued_by(entered, entered.promised) {
    promised = entered.promised[entered.first_month() + later]
    expect min(issued[later], promised) == filled
    expect filled == promised or not has_gone_beyond
    if issued[later] > promised { has_gone_beyond = true }
  }
}

test "a household that moves out is paid for through that month" {
  entered = Program {
    ..clockwork(),
    housed: 3,
    monthly_payments: 1000.01,
    percent_who_leave_yearly: exactly(100),
  }

  year = year_of(entered, [0; 12])
  expect year.months[0].paid == 100_001
  expect year.months[1].free == 10
  expect (year.spent, year.owed) == (100_001, 0)
}

test "a new rent rises with the market until it's signed, and then once a year" {
  entered = Program {
    ..clockwork(),
    new_payment: samples.payments(100_050, 100_050),
    percent_rent_increase: exactly(12),
  }

  year = year_of(entered, one_month(2, 1))

  // 3% of $1,000.50 is $30.015, which rounds up. 12% of $1,030.52 is $123.6624.
  expect year.spent == 9 * 103_052
  expect year.owed == 3 * 103_052 + 9 * 115_418
}

test "the highest rent is rounded once after the longest search" {
  entered = Program { ..clockwork(), new_payment: samples.payments(9_999_999, 9_999_999) }
  trial = Trial { ..Trial(entered, 1, 0), increase: 9999 }

  // $99,999.99 times 99.99% times 35/12 is $291,637.4708…
  expect after_month(new_search(0, 1), entered, trial, 34)
    is :housed(Lease { cents: 39_163_746, .. })
}

test "everyone housed is paid for when the money is gone" {
  entered = Program { ..clockwork(), budget: 0, spent_so_far: 5, housed: 4, monthly_payments: 4000 }
  year = year_of(entered, [0; 12])
  expect year.months.all(month => month.housed == 4 and month.paid == 400_000)
  expect year.spent == 500 + 12 * 400_000
}

// Each margin is about four standard deviations.
test "households find, leave and renew at the rates that were entered" {
  many = Program { ..clockwork(), vouchers: 5000 }
  finding = year_of(Program { ..many, percent_who_find: exactly(70) }, one_month(0, 5000))
  expect (finding.months[4].housed - 3500).abs() < 130

  housed = Program { ..many, housed: 5000, monthly_payments: 500_000 }
  leaving = year_of(Program { ..housed, percent_who_leave_yearly: exactly(20) }, [0; 12])
  expect (leaving.owed / (12 * 10_000) - 4000).abs() < 115

  rising = year_of(Program { ..housed, percent_rent_increase: exactly(10) }, [0; 12])
  expect (rising.months[5].paid - 52_500_000).abs() < 140_000
  expect rising.months[11].paid == 55_000_000
}
