import ./plain { Trials }
import ./program { Amount, Program }
import ./samples { Additions, Certain, Few, Mix, Sketch, SlowPace, Squeeze, clockwork }

// The search runs on the real practice trials, and the plain ones judge what it finds.
fn best_on(entered: Program, seed: u64, count: Size, allowed: Size) -> Plan {
  var practice = Practice(entered, seed, 0, count)
  best_plan(edit practice, allowed)
}

fn best_for(entered: Program) -> Plan { best_on(entered, 1, 16, 0) }

fn overspent(practice: Trials, plan: Plan) -> Size {
  practice.run(plan)
    .count(outcome => samples.overspends(practice.entered, outcome.cost.spent, outcome.cost.owed))
}

test "with money to spare, every voucher goes out as soon as staff can issue it" {
  expect best_for(clockwork()) == [10, 0, 0, 0, 0, 0, 0, 0, 0, 0, 0, 0]
  expect best_for(Program { ..clockwork(), most_issued_per_month: 4 })
    == [4, 4, 2, 0, 0, 0, 0, 0, 0, 0, 0, 0]
}

test "a month's own most replaces the usual one, whether it's higher or lower" {
  var entered = Program { ..clockwork(), most_issued_per_month: 2 }
  (entered.own_most[0], entered.own_most[2]) = (0, 5)
  expect best_for(entered) == [0, 2, 5, 2, 1, 0, 0, 0, 0, 0, 0, 0]
}

test "the promises are paid for first, and stay in the plan if the money is gone" {
  entered = Program { ..clockwork(), vouchers: 30, most_issued_per_month: 3, promised: [1; 12] }
  expect best_for(Program { ..entered, next_year_budget: 15 * 12_000 })
    == [3, 2, 1, 1, 1, 1, 1, 1, 1, 1, 1, 1]
  expect best_for(Program { ..entered, budget: 67_000, next_year_budget: 1_000_000 })
    == [1, 1, 1, 1, 1, 1, 1, 1, 1, 1, 2, 3]
  expect best_for(Program { ..entered, budget: 0, next_year_budget: 0 }) == [1; 12]
}

test "next year's budget limits the total, to the cent" {
  expect best_for(Program { ..clockwork(), next_year_budget: 84_000 }).sum() == 7
  expect best_for(Program { ..clockwork(), next_year_budget: 83_999.99 }).sum() == 6
}

test "the reserve goes to whichever year lacks money, and is shared if both do" {
  // November's households each cost $1,000 this year, and everyone costs $12,000 next year.
  entered = Program {
    ..samples.clockwork_from(10),
    most_issued_per_month: 5,
    budget: 0,
    reserve: 38_000,
  }

  expect best_for(Program { ..entered, next_year_budget: 120_000, reserve: 3000 })[10..] == [3, 5]
  expect best_for(Program { ..entered, budget: 5000, next_year_budget: 58_000 })[10..] == [5, 3]
  expect best_for(Program { ..entered, next_year_budget: 48_000 })[10..] == [2, 5]
  expect best_for(Program { ..entered, next_year_budget: 47_999.99 })[10..] == [5, 1]
}

test "a tight year delays vouchers no longer than it has to" {
  // Seven payments for each of three households, and six for each of seven, make $63,000.
  entered = Program { ..clockwork(), budget: 63_000, next_year_budget: 120_000 }
  expect best_for(entered) == [0, 0, 0, 0, 3, 7, 0, 0, 0, 0, 0, 0]
}

test "nothing is issued if those already housed need all the money" {
  entered = Program { ..clockwork(), budget: 10_000, housed: 1, monthly_payments: 1000 }
  expect best_for(entered) == [0; 12]
}

test "a plan keeps to the pace, the months left and the allowance" (
  sketch: Sketch,
  affordable: Few,
  allowed: Few,
) {
  entered = samples.with_tight_budgets(sketch.program(), [affordable / 4; 12])
  practice = Trials(entered, 0, 0, 16)
  plan = best_on(entered, 0, 16, allowed)
  for month, count in plan { expect count <= entered.pace(month) }
  expect plan[..entered.first_month()].sum() == 0
  expect overspent(practice, plan) <= allowed or plan.sum() == 0
}

test "no plan at all houses more, when nothing is left to chance" {
  base = clockwork()
  entered = Program {
    ..base,
    plan_from: base.year_starts.plus_months(8) else panic("that's 2027-09"),
    most_issued_per_month: 2,
    budget: each(0, 2000, 5000, 9000),
    next_year_budget: each(36_000, 60_000, 96_000),
  }

  practice = Trials(entered, 1, 0, 1)
  var most = 0
  for code in 0..81 {
    plan: Plan = [0, 0, 0, 0, 0, 0, 0, 0, code % 3, code / 3 % 3, code / 9 % 3, code / 27]
    if overspent(practice, plan) == 0 { most = max(most, plan.sum()) }
  }

  expect best_on(entered, 1, 1, 0).sum() == most
}

test "a voucher that fits only in an earlier month is issued then" {
  // Each household is paid for once, and September's $1,010 is the only payment that fits.
  entered = Program {
    ..samples.clockwork_from(8),
    budget: 1010,
    next_year_budget: 100_000,
    most_issued_per_month: 2,
    percent_who_leave_yearly: samples.exactly(100),
    percent_rent_increase: samples.exactly(12),
  }

  expect best_for(entered)[8..] == [1, 0, 0, 2]
}

// Everyone is paid for once and leaves, so a voucher is free again after two months. Only
// December's are owed anything next year.
fn short_stays(first_month: Month) -> Program {
  Program { ..samples.clockwork_from(first_month), percent_who_leave_yearly: samples.exactly(100) }
}

test "October's vouchers are issued again in December, whether or not rents are left to chance" {
  entered = Program {
    ..short_stays(9),
    budget: 2000,
    next_year_budget: 49_000,
    reserve: 4000,
    vouchers: 7,
    most_issued_per_month: 5,
    new_payment: samples.payments(each(100_000, 95_000), 100_000),
  }

  expect best_for(entered)[9..] == [5, 1, 4]
}

test "no plan for three months houses more by issuing vouchers again, whichever year is tight" {
  set_time_limit(120s)
  (vouchers, pace) = (each(1..=9), each(1..=5))
  loose = Program { ..short_stays(9), vouchers, most_issued_per_month: pace }
  practice = Trials(loose, 1, 0, 1)
  choices = loose.pace(9) + 1
  for code in 0..choices.pow(3) {
    var rival: Plan = [0; 12]
    for later in 0..3 { rival[9 + later] = code / choices.pow(later) % choices }
    found = best_on(samples.with_tight_budgets(loose, rival), 1, 1, 0)
    expect merit(practice, found).0 >= merit(practice, rival).0
  }
}

test "a voucher that would house nobody isn't moved to a month in which none is free" {
  entered = Program { ..clockwork(), percent_who_find: samples.exactly(0) }
  expect best_for(entered) == [10, 0, 0, 0, 10, 0, 0, 0, 10, 0, 0, 0]
}

test "a move that the first trial can pay for isn't made if another can't" {
  // December's household costs the same in every trial. November's is owed a little more next year,
  // unless it leaves.
  entered = Program {
    ..samples.clockwork_from(10),
    vouchers: 1,
    next_year_budget: 12_240,
    percent_who_leave_yearly: samples.exactly(99),
    percent_rent_increase: samples.exactly(12),
  }

  expect best_on(entered, u64(each(0..20)), 64, 3)[10..] == [0, 1]
}

// This program is too large for every start to be tried.
fn best_for_large(budget: Amount, next_year_budget: Amount, increase: Int) -> Plan {
  best_for(Program {
    ..clockwork(),
    budget,
    next_year_budget,
    vouchers: 6000,
    most_issued_per_month: 500,
    percent_rent_increase: samples.exactly(increase),
  })
}

// The best starts were worked out separately, by trying all 6,000. In the second and third, some
// vouchers then go out sooner.
test "a large program's best start is found, even far from its best whole month" {
  expect best_for_large(2_001_000, 100_000_000, 0) == [0, 0, 0, 0, 0, 0, 0, 0, 167, 500, 500, 500]
  expect best_for_large(7_003_000, 14_400_000, 0) == [0, 0, 0, 1, 250, 500, 449, 0, 0, 0, 0, 0]
  expect best_for_large(100_000_000, 16_200_000, 12) == [500, 485, 0, 0, 0, 0, 0, 0, 0, 0, 0, 219]
  expect best_for_large(12_200_000, 15_125_000, 5) == [403, 500, 297, 0, 0, 0, 0, 0, 0, 0, 0, 0]
}

// A greater result is a better plan: more move-ins, or as many with vouchers issued sooner.
fn merit(practice: Trials, plan: Plan) -> (Int, List<Int>) {
  outcomes = practice.run(plan)
  issued = List.filled_by(12, month => outcomes.sum(outcome => Int(outcome.issued[month])))
  (outcomes.sum(outcome => outcome.move_ins()), issued)
}

// Tries every month to start in, and every count to start with.
fn expect_no_start_beats(practice: Trials, allowed: Size, plan: Plan) {
  found = merit(practice, plan)
  var unstopped = copy practice.entered.promised
  for month in reverse practice.entered.first_month()..12 {
    for count in practice.entered.promised[month]..=practice.entered.pace(month) {
      unstopped[month] = count
      expect merit(practice, practice.stopping(allowed, unstopped).0) <= found
    }
  }
}

test "no other start houses more, or as many sooner, when nothing is left to chance" (
  certain: Certain,
  more_vouchers: Few?,
) {
  set_time_limit(120s)
  entered = certain.program(each(Mix.all), 2 * (more_vouchers else 0))
  expect_no_start_beats(Trials(entered, 0, 0, 1), 0, best_on(entered, 0, 1, 0))
}

test "no other start houses more, or as many sooner, in a small program with vouchers to spare" (
  sketch: Sketch,
  squeeze: Squeeze,
  pace: SlowPace,
  allowed: Few,
) {
  set_time_limit(120s)
  entered = Program { ..sketch.program(), vouchers: 200, most_issued_per_month: pace }
  practice = Trials(squeeze.applied_to(entered), 0, 0, 16)
  expect_no_start_beats(practice, allowed, best_on(practice.entered, 0, 16, allowed))
}

type Free = Int where 30 <= it <= 60
type ShortSearch = Int where 1 <= it <= 4
type Effort = skip | a_third | all_it_can

// A program with five months left, whose staff can issue its free vouchers in one to three months.
data Autumn { free: Free, months_to_issue: Thirds, search_months: ShortSearch, leaving: Few }
type Thirds = Int where 1 <= it <= 3

fn Autumn.program(self) -> Program {
  Program {
    ..samples.clockwork_from(7),
    spent_so_far: 154_000,
    vouchers: 20 + @free,
    housed: 20,
    monthly_payments: 22_000,
    search_months: @search_months,
    most_issued_per_month: @free / @months_to_issue,
    new_payment: samples.riverside().new_payment,
    percent_who_find: samples.riverside().percent_who_find,
    percent_who_leave_yearly: samples.exactly(3 * @leaving),
  }
}

fn autumn_plan(entered: Program, efforts: [Effort]) -> Plan {
  var plan: Plan = [0; 12]
  for later, effort in efforts {
    month = 7 + later
    plan[month] = entered.promised[month] + match effort {
      :skip => 0
      :a_third => entered.most_extras(month) / 3
      :all_it_can => entered.most_extras(month)
    }
  }

  plan
}

// The budgets just pay for one of the other plans, so that there's always a rival that uses them
// up. The search isn't sure to find the very best, so it may be 3% and a voucher short.
test "no plan of any shape houses many more, even if vouchers run out" (
  autumn: Autumn,
  additions: Additions,
  afforded: [Effort; 5],
  is_next_year_tight: Bool,
) {
  set_time_limit(120s)
  mix = each(Mix.plain, :promises, :reserve)
  added = additions.only(mix)
  loose = added.schedule.applied_to(autumn.program())
  (count, allowed) = (256, 12)
  costs = Trials(loose, 0, 0, count).run(autumn_plan(loose, afforded)).map(outcome => outcome.cost)
  rank = count - 1 - allowed / 2
  (spent, owed) = (costs.map(cost => cost.spent).sorted(), costs.map(cost => cost.owed).sorted())
  tight = Program {
    ..loose,
    budget: samples.amount(spent[rank]),
    next_year_budget: if is_next_year_tight or mix.has_reserve {
      samples.amount(owed[rank])
    } else {
      10_000_000
    },
  }

  entered = samples.with_reserve(tight, added.reserved)
  practice = Trials(entered, 0, 0, count)
  found = merit(practice, best_on(entered, 0, count, allowed)).0
  one_voucher = practice.run([0; 12]).sum(outcome => Int(outcome.finds))
  for code in 0..3.pow(5) {
    efforts = List.filled_by(5, later => Effort.all[code / 3.pow(later) % 3])
    rival = autumn_plan(entered, efforts)
    if overspent(practice, rival) <= allowed {
      expect found + one_voucher >= merit(practice, rival).0 * 97 / 100
    }
  }
}
