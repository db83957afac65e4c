import ./samples

// Half of the households find an apartment within two months, and the rest give their voucher back.
fn half_find() -> Program {
  Program {
    ..samples.clockwork_from(9),
    vouchers: 120,
    search_months: 2,
    percent_who_find: samples.exactly(50),
  }
}

fn months_of_steps(entered: Program) -> List<Month> {
  steps(Practice(entered, 1, 0, 64)).map(step => step.month)
}

test "December's vouchers come first, and then those that may be back by December" {
  expect months_of_steps(half_find())[..24]
    == List.filled(12, Month(11)) + List.filled(12, Month(9))
}

test "the steps are no smaller if December is closed, or nearly" {
  var entered = half_find()
  entered.own_most[11] = each(0, 1)
  practice = Practice(entered, 1, 0, 64)
  expect step_size(practice, practice.estimate([0; 12])) == 10
}

test "the steps start from the promises, and share out the vouchers that those leave" {
  var entered = half_find()
  entered.promised[11] = 60
  expect steps(Practice(entered, 1, 0, 64))[0].plan[9..] == [0, 0, 65]
}

test "the steps end when every trial overspends" {
  expect months_of_steps(Program { ..half_find(), next_year_budget: 0 }) == [11]
}

test "there are no steps if no voucher would house anyone" {
  expect months_of_steps(Program { ..half_find(), percent_who_find: samples.exactly(0) }).is_empty()
  expect months_of_steps(Program { ..half_find(), most_issued_per_month: 0 }).is_empty()
}
