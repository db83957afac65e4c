// Why counting the months of tenants who pay the same gives what each of them costs, added up.
part of tenants

// These households are all housed already, and on the same side of the odd cent.
spec fn pay_the_same(entered: Program, first: Int, count: Int) -> Bool {
  if entered.housed == 0 or first + count > entered.housed { return false }
  with_odd_cent = entered.monthly_payments.units % entered.housed
  first >= with_odd_cent or first + count <= with_odd_cent
}

// The fields of `Months`.
spec type Kind = raised | stayers_raised | stayers_waits

spec fn months_of(told: model.Story, kind: Kind) -> Int {
  raised = max(min(told.until, 12) - told.renewal, 0)
  match kind {
    :raised => raised
    :stayers_raised => if told.until > 12 { raised } else { 0 }
    :stayers_waits => if told.until > 12 { told.renewal - told.issued } else { 0 }
  }
}

spec fn all_months(entered: Program, trial: Trial, first: Int, count: Int, kind: Kind) -> Int {
  if count <= 0 { return 0 }
  all_months(entered, trial, first, count - 1, kind)
    + months_of(model.tenant(entered, trial, first + count - 1), kind)
}

spec fn Months.add_to(
  self,
  before: Months,
  odds: Odds,
  entered: Program,
  first: Int,
  count: Int,
) -> Bool {
  every k in 0..width {
    trial = odds.trials[k]
    @raised[k] == before.raised[k] + all_months(entered, trial, first, count, :raised)
      and @stayers_raised[k]
        == before.stayers_raised[k] + all_months(entered, trial, first, count, :stayers_raised)
      and @stayers_waits[k]
        == before.stayers_waits[k] + all_months(entered, trial, first, count, :stayers_waits)
  }
}

spec fn Months.are_of(self, odds: Odds, entered: Program, first: Int, count: Int) -> Bool {
  @add_to(Months {}, odds, entered, first, count)
}

// All are housed in the plan's first month, and in each later one, those that haven't left are.
spec fn is_in_use(entered: Program, trial: Trial, first: Int, count: Int, month: Int) -> Bool {
  in_use = model.shares(entered, trial, first, count, :in_use(month))
  if month <= entered.first_month() {
    return in_use == if month < entered.first_month() { 0 } else { count }
  }

  in_use
    == model.shares(entered, trial, first, count, :in_use(month - 1))
      - model.freed(entered, trial, first, count, month)
}

proof fn tenants_start_together(entered: Program, trial: Trial) {
  claim model.start_together(entered, trial, 0, entered.housed, entered.first_month())
}

proof fn tenants_in_use(entered: Program, trial: Trial, first: Int, count: Int, month: Int) {
  require first >= 0, count >= 0, first + count <= entered.housed
  claim is_in_use(entered, trial, first, count, month)
}

// The months that these households are paid for before `end`, added up month by month.
spec fn months_paid(entered: Program, trial: Trial, first: Int, count: Int, end: Int) -> Int {
  if end <= entered.first_month() { return 0 }
  months_paid(entered, trial, first, count, end - 1)
    + model.shares(entered, trial, first, count, :in_use(end - 1))
}

// That's the same as adding them up household by household.
proof fn one_more_is_paid(entered: Program, trial: Trial, first: Int, count: Int, end: Int) {
  require first >= 0, count >= 0, first + count <= entered.housed, end >= entered.first_month()

  spec until = model.tenant(entered, trial, first + count - 1).until
  claim months_paid(entered, trial, first, count, end)
    == if count == 0 {
      0
    } else {
      months_paid(entered, trial, first, count - 1, end) + min(until, end) - entered.first_month()
    }

  if end > entered.first_month() {
    one_more_is_paid(entered, trial, first, count, end - 1)
    unfold model.share(entered, trial, first + count - 1, :in_use(end - 1))
  }
}

// What tenants cost, given their rent and totals of their months. It's linear in those totals.
spec fn alike_costs(
  rent: Int,
  increase: Int,
  start: Int,
  paid: Int,
  stayers: Int,
  raised: Int,
  early: Int,
  waits: Int,
) -> (Int, Int) {
  once = model.raised(rent, increase, 12)
  twice = model.raised(once, increase, 12)
  late = early + waits - (12 - start) * stayers
  (
    rent * paid + (once - rent) * raised,
    once * 12 * stayers + (twice - once) * early - (once - rent) * late,
  )
}

proof fn one_tenant_costs(told: model.Story) {
  require 0 <= told.issued < 12, told.first_paid == told.issued, told.until > told.issued
  require told.issued <= told.renewal < told.issued + 12
  claim (told.share(:spent), told.share(:owed)) == alike_costs(
    told.cents,
    told.increase,
    told.issued,
    min(told.until, 12) - told.issued,
    Int(told.until > 12),
    months_of(told, :raised),
    months_of(told, :stayers_raised),
    months_of(told, :stayers_waits),
  )

  model.payments_multiply_out(told, told.first_paid, min(told.until, 12))
  model.payments_multiply_out(told, 12, 24)
}

proof fn costs_multiply_out(entered: Program, trial: Trial, first: Int, count: Int) {
  require first >= 0, count >= 0, pay_the_same(entered, first, count)
  claim (
    model.shares(entered, trial, first, count, :spent),
    model.shares(entered, trial, first, count, :owed),
  )
    == alike_costs(
      model.tenant(entered, trial, first).cents,
      trial.increase,
      entered.first_month(),
      months_paid(entered, trial, first, count, 12),
      model.shares(entered, trial, first, count, :in_use(12)),
      all_months(entered, trial, first, count, :raised),
      all_months(entered, trial, first, count, :stayers_raised),
      all_months(entered, trial, first, count, :stayers_waits),
    )

  one_more_is_paid(entered, trial, first, count, 12)
  if count > 0 {
    household = first + count - 1
    told = model.tenant(entered, trial, household)
    costs_multiply_out(entered, trial, first, count - 1)
    one_tenant_costs(told)

    // The last household is a tenant who pays the same as the first.
    prove model.story(entered, trial, household) == told by {
      unfold model.story(entered, trial, household)
    }

    prove told.cents == model.tenant(entered, trial, first).cents
    prove model.share(entered, trial, household, :spent) == told.share(:spent)
    prove model.share(entered, trial, household, :owed) == told.share(:owed)
    prove model.share(entered, trial, household, :in_use(12)) == Int(told.until > 12)
  }
}
