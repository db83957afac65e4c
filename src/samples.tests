// Programs for the tests of every module.
import ./chance
import ./ledger
import ./program { Amount, Payment, PaymentRange, Percent, PercentRange, Program }

pub const riverside_json: [u8] = embed "../examples/riverside.json"

pub fn riverside() -> Program {
  program.parse(riverside_json) catch e { panic("{e}") }
}

pub fn percent(hundredths: Int) -> Percent {
  Percent.of(program.Hundredths.units(hundredths)) else panic("not a percentage")
}

pub fn exactly(whole: Int) -> PercentRange {
  PercentRange { low: percent(whole * 100), high: percent(whole * 100) }
}

pub fn amount(cents: Int) -> Amount {
  Amount.of(program.Usd.units(cents)) else panic("not an amount")
}

pub fn payments(low_cents: Int, high_cents: Int) -> PaymentRange {
  low = Payment.of(program.Usd.units(low_cents)) else panic("not a payment")
  high = Payment.of(program.Usd.units(high_cents)) else panic("not a payment")
  PaymentRange { low, high }
}

// Ten free vouchers, and nothing left to chance: everyone finds a $1,000 apartment at once, and
// stays.
pub fn clockwork() -> Program {
  Program {
    ..riverside(),
    budget: 1_000_000,
    next_year_budget: none,
    vouchers: 10,
    housed: 0,
    monthly_payments: 0,
    searching: [],
    most_issued_per_month: none,
    new_payment: payments(100_000, 100_000),
    percent_who_find: exactly(100),
    percent_who_leave_yearly: exactly(0),
    percent_rent_increase: exactly(0),
  }
}

pub fn clockwork_from(month: program.Month) -> Program {
  base = clockwork()
  Program { ..base, plan_from: base.year_starts.plus_months(month) else panic("it's in 2027") }
}

// Generated tests take one of these, as any of them makes a program that staff could enter.
pub data Sketch {
  first_month: program.Month,
  housed: Few,
  searching: (Few, Few),
  free: Few,
  search_months: program.SearchMonths,
  pace: Few?,
  cents: (Cents, Cents, Cents),
  rates: [(Rate, Rate); 3],
}

pub type Few = Int where 0 <= it <= 12
pub type SlowPace = Int where 1 <= it <= 8
pub type Cents = Int where 0 <= it <= program.max_payment_cents
pub type Rate = Int where 0 <= it <= 10_000

pub fn Sketch.program(self, more_vouchers: Int = 0) -> Program {
  base = riverside()
  var searching = List.filled_by(@search_months, _ => 0)
  searching[0] += @searching.0
  searching[@search_months - 1] += @searching.1
  ranges =
    @rates.map(((a, b)) => PercentRange { low: percent(min(a, b)), high: percent(max(a, b)) })
  Program {
    ..base,
    plan_from: base.year_starts.plus_months(@first_month) else panic("it's a month of 2027"),
    spent_so_far: amount(@first_month * 123_456),
    vouchers: @housed + searching.sum() + @free + more_vouchers,
    housed: @housed,
    monthly_payments: amount(if @housed == 0 { 0 } else { max(1, @housed * @cents.0 - @free) }),
    searching: searching.map(count => program.Count(count)),
    search_months: @search_months,
    most_issued_per_month: @pace,
    new_payment: payments(min(@cents.1, @cents.2), max(@cents.1, @cents.2)),
    percent_who_find: ranges[0],
    percent_who_leave_yearly: ranges[1],
    percent_rent_increase: ranges[2],
  }
}

// Staff's own numbers. Each month may have a promise, and room for some more beyond it.
pub data Schedule { promised: [Few?; 12], room: [Few?; 12] }

pub fn Schedule.applied_to(self, entered: Program) -> Program {
  var scheduled = entered
  for month in entered.first_month()..12 {
    promised = min((@promised[month] else 0) / 2, entered.vouchers)
    if @room[month] is some(room) { scheduled.own_most[month] = promised + room }
    scheduled.promised[month] = min(promised, scheduled.pace(month))
  }

  scheduled
}

// The plan that issues vouchers in just one month.
pub fn one_month(month: program.Month, count: program.Count) -> program.Plan {
  var plan: program.Plan = [0; 12]
  plan[month] = count
  plan
}

// The plan that has these many units beyond each promise, or as many as staff can issue.
pub fn beyond_promises(entered: Program, counts: [Few; 12], unit: Int = 1) -> program.Plan {
  var plan: program.Plan = [0; 12]
  for month in entered.first_month()..12 {
    plan[month] = min(entered.promised[month] + counts[month] * unit, entered.pace(month))
  }

  plan
}

// Sets both budgets to what one trial of a plan costs, so that other trials fall on both sides.
pub fn with_tight_budgets(entered: Program, plan: program.Plan) -> Program {
  year = ledger.follow(entered, chance.Trial(entered, 0, 0), plan)
  Program { ..entered, budget: amount(year.spent), next_year_budget: amount(year.owed) }
}

// Budgets that just pay for one plan, and perhaps for some more payments.
pub data Squeeze { first: program.Month, counts: [Few; 12], spare_payments: (Few, Few) }

pub fn Squeeze.applied_to(self, entered: Program) -> Program {
  var plan = copy entered.promised
  for month in @first..12 {
    plan[month] = min(plan[month] + @counts[month], entered.pace(month))
  }

  tight = with_tight_budgets(entered, plan)
  payment = entered.new_payment.high.units
  Program {
    ..tight,
    budget: amount(tight.budget.units + @spare_payments.0 * payment),
    next_year_budget: amount(tight.next_budget().units + @spare_payments.1 * 12 * payment),
  }
}

// Moves these twelfths of each budget into a reserve. What just fitted both budgets still does, but
// now one year can use what the other doesn't.
pub fn with_reserve(entered: Program, twelfths: (Few, Few)) -> Program {
  (budget, next_budget) = (entered.budget.units, entered.next_budget().units)
  (now, next) = (budget * twelfths.0 / 12, next_budget * twelfths.1 / 12)
  Program {
    ..entered,
    budget: amount(budget - now),
    next_year_budget: amount(next_budget - next),
    reserve: amount(entered.reserve.units + now + next),
  }
}

// What staff may add to a sketch. `reserved` is for `with_reserve`.
pub data Additions { schedule: Schedule, reserved: (Few, Few) }

// Which of those a program has. To try them all on each generated input, use `each(Mix.all)`.
pub table Mix | has_schedule: Bool | has_reserve: Bool {
  plain       | false              | false
  promises    | true               | false
  reserve     | false              | true
  both        | true               | true
}

// Those that the mix leaves out then change nothing.
pub fn Additions.only(self, mix: Mix) -> Additions {
  Additions {
    schedule: if mix.has_schedule {
      @schedule
    } else {
      Schedule { promised: [none; 12], room: [none; 12] }
    },
    reserved: if mix.has_reserve { @reserved } else { (0, 0) },
  }
}

// Spends the reserve on this year first, and then sees whether the rest is enough for next year.
pub fn overspends(entered: Program, spent: Int, owed: Int) -> Bool {
  left = entered.reserve.units - max(spent - entered.budget.units, 0)
  left < 0 or owed > entered.next_budget().units + left
}

// Leaves nothing to chance: everyone finds an apartment at once, and stays for good or for a month.
// Renewals fall in random months, so if rents rise, nobody is housed yet.
pub fn without_chance(entered: Program, everyone_leaves: Bool) -> Program {
  increase = entered.percent_rent_increase.low
  Program {
    ..entered,
    housed: if increase > 0 { 0 } else { entered.housed },
    monthly_payments: if increase > 0 { 0 } else { entered.monthly_payments },
    new_payment: PaymentRange { low: entered.new_payment.high, high: entered.new_payment.high },
    percent_who_find: exactly(100),
    percent_who_leave_yearly: exactly(if everyone_leaves { 100 } else { 0 }),
    percent_rent_increase: PercentRange { low: increase, high: increase },
  }
}

// A program that leaves nothing to chance, and whose money just pays for some plan.
pub data Certain { sketch: Sketch, everyone_leaves: Bool, squeeze: Squeeze, additions: Additions }

pub fn Certain.program(self, mix: Mix, more_vouchers: Int = 0) -> Program {
  added = @additions.only(mix)
  loose =
    added.schedule.applied_to(without_chance(@sketch.program(more_vouchers), @everyone_leaves))
  with_reserve(@squeeze.applied_to(loose), added.reserved)
}
