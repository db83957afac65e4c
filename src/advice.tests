import ./ledger
import ./program { Plan }
import ./samples { Certain, Few, Mix, Schedule, Sketch, SlowPace, clockwork, one_month }
import ./chance

const quick = Settings { limit: 5, trials: 1000, seed: 1 }

test "a plan that fails on fresh trials gives way to the next, on other fresh trials" {
  entered = Program { ..clockwork(), budget: 60_000, next_year_budget: 60_000 }
  failed = Check(entered, quick, one_month(0, 6), 250, 31)
  check = first_passing(entered, quick, failed, :second) else panic("five fit")
  expect (check.plan, check.first_trial, check.overspent) == (one_month(0, 5), 1250, 0)
}

// None of these trials may overspend.
const strictest = Settings { ..quick, limit: 0.6 }

test "when three plans fail, issuing nothing gets a fourth run of trials, and may fail too" {
  :recommended(passed) =
    advise(samples.riverside(), Settings { ..strictest, seed: 97 }) else panic("nothing is safe")
  expect (passed.plan, passed.first_trial, passed.overspent) == ([0; 12], 3250, 0)

  entered = Program { ..samples.riverside(), budget: 5_520_000 }
  :none_met(failed) = advise(entered, Settings { ..strictest, seed: 3 }) else panic("it's risky")
  expect (failed.plan, failed.first_trial) == ([0; 12], 3250)
}

test "none meets the limit if those already housed cost a cent too much, this year or next" {
  full = Program {
    ..clockwork(),
    housed: 2,
    monthly_payments: 2000,
    budget: 24_000,
    next_year_budget: 24_000,
  }

  expect advise(full, quick) is :recommended(Check { overspent: 0, .. })
  expect advise(Program { ..full, spent_so_far: 0.01 }, quick)
    is :none_met(Check { overspent: 1000, .. })
  expect advise(Program { ..full, next_year_budget: 23_999.99 }, quick)
    is :none_met(Check { overspent: 1000, .. })
}

test "staff's own plan passes if the reserve covers both years' shortfalls, and not a cent less" {
  // It spends $2,000 and owes $48,000, which is $500 and $8,000 over.
  own = Program {
    ..samples.clockwork_from(10),
    budget: 1500,
    next_year_budget: 40_000,
    most_issued_per_month: 2,
    promised: [0, 0, 0, 0, 0, 0, 0, 0, 0, 0, 2, 2],
  }

  expect advise(Program { ..own, reserve: 8500 }, quick) is :recommended(Check { overspent: 0, .. })
  expect advise(Program { ..own, reserve: 8499.99 }, quick)
    is :none_met(Check { overspent: 1000, .. })
}

test "none meets the limit if issuing nothing is within it, but too near it to be sure" {
  entered = Program { ..samples.riverside(), budget: 5_478_000 }
  :none_met(check) = advise(entered, quick) else panic("about 44 overspend, and only 31 may")
  expect check.plan == [0; 12] and 31 < check.overspent < 50
}

test "a limit that the trials are too few to show is refused" {
  expect advise(clockwork(), Settings { ..quick, limit: 0.59 }) fails TooFewTrials {}
  expect advise(clockwork(), Settings { ..quick, limit: 0.6 }) is :recommended(_)
}

test "any program gets advice that its own fresh trials bear out" (
  sketch: Sketch,
  affordable: Few,
) {
  set_time_limit(120s)
  entered = samples.with_tight_budgets(sketch.program(), [affordable / 4; 12])
  match advise(entered, quick) {
    :recommended(check) => expect check.overspent <= 31
    :none_met(check) => expect check.overspent > 31
  }
}

// How many households a plan houses by the ledger, or none if it overspends.
fn housed_within_funds(entered: Program, plan: Plan) -> Int? {
  year = ledger.follow(entered, chance.Trial(entered, 0, 0), plan)
  if samples.overspends(entered, year.spent, year.owed) { return none }
  year.months.sum(month => month.issued)
}

// The proofs of rules 8 and 9 suppose this of a program that leaves nothing to chance.
test "with one rent, and rates that are all or nothing, every trial turns out the same" (
  sketch: Sketch,
  seed: u64,
  counts: [Few; 12],
  everyone_leaves: Bool,
  everyone_finds: Bool,
) {
  certain = samples.without_chance(sketch.program(), everyone_leaves)
  entered = Program { ..certain, percent_who_find: samples.exactly(100 * Int(everyone_finds)) }
  var plan: Plan = [0; 12]
  for month, count in counts { plan[month] = count }
  endings = fresh.run(entered, seed, 0, 40, plan).endings
  expect endings.all(ending => ending == endings[0])
}

test "when nothing is left to chance, no month could house one more household" (certain: Certain) {
  set_time_limit(120s)
  expect_no_room_left(certain.program(each(Mix.plain, :reserve)))
}

fn expect_no_room_left(entered: Program) {
  :recommended(check) = advise(entered, quick) else panic("the budgets pay for a plan")
  housed = housed_within_funds(entered, check.plan) else panic("the plan overspends")
  for month in entered.first_month()..12 {
    var more = copy check.plan
    more[month] = min(more[month] + 1, entered.pace(month))
    expect not (housed_within_funds(entered, more) is some(count) and count > housed)
  }
}

test "when nothing is left to chance, each month has what's really issued, or its promise" (
  certain: Certain,
  more_vouchers: Few,
) {
  set_time_limit(120s)
  entered = certain.program(:promises, 2 * more_vouchers)
  plan = recommended(entered, quick).plan
  expect plan[..entered.first_month()].sum() == 0
  for later, statement in ledger.follow(entered, chance.Trial(entered, 0, 0), plan).months {
    month = entered.first_month() + later
    expect plan[month] == max(statement.issued, entered.promised[month])
  }
}

test "when nothing is left to chance, no voucher could go out sooner, and none could be added" (
  certain: Certain,
  mix: Mix,
  more_vouchers: Few,
) {
  set_time_limit(120s)
  entered = certain.program(mix, 4 * more_vouchers)
  plan = recommended(entered, quick).plan
  housed = housed_within_funds(entered, plan) else panic("the plan overspends")
  for to in entered.first_month()..12 {
    for from in to + 1..12 {
      if plan[from] == entered.promised[from] or plan[to] == entered.pace(to) { continue }
      var moved = copy plan
      (moved[from], moved[to]) = (plan[from] - 1, plan[to] + 1)
      expect not (housed_within_funds(entered, moved) is some(count) and count >= housed)
    }
  }

  expect_no_room_left(entered)
}

test "the advice is between each month's least and most, however short the money is" (
  sketch: Sketch,
  schedule: Schedule,
  affordable: Few,
) {
  set_time_limit(480s)
  loose = schedule.applied_to(Program { ..sketch.program(), vouchers: 80 })
  entered = samples.with_tight_budgets(loose, [affordable / 2; 12])
  given = advise(entered, quick)
  (:recommended(check) | :none_met(check)) = given
  for month, count in check.plan {
    expect entered.promised[month] <= count <= entered.pace(month)
  }

  match given {
    :recommended(_) => expect check.overspent <= 31
    :none_met(_) => expect check.overspent > 31 and check.plan == entered.promised
  }
}

fn recommended(entered: Program, settings: Settings) -> Check {
  :recommended(check) = advise(entered, settings) else panic("no plan met the limit")
  check
}

// Only one of these trials may overspend, so most first plans fail. One that passes issues about 80
// vouchers with the lower budget, and 90 with the higher. A third plan may issue far fewer, but has
// December's 20, which cost nothing this year. The last three programs move money into the reserve,
// which leaves them at least the funds of the first, so they should do as well on average.
test "a plan that fails isn't halved or given up when the trials are few for the limit" {
  set_time_limit(120s)
  (budget, next_year_budget, reserve, least, average) = each(
    (5_650_000, 6_600_000, 0, 25, 60),
    (6_000_000, 6_600_000, 0, 55, 70),
    (5_000_000, 6_600_000, 650_000, 20, 60),
    (5_650_000, 5_000_000, 1_600_000, 20, 60),
    (0, 0, 12_250_000, 20, 60),
  )
  entered = Program {
    ..samples.riverside(),
    budget: samples.amount(budget * 100),
    next_year_budget: samples.amount(next_year_budget * 100),
    reserve: samples.amount(reserve * 100),
  }

  totals = List.filled_by(
    20,
    at => recommended(entered, Settings { ..quick, limit: 1, seed: u64(at + 1) }).plan.sum(),
  )

  expect totals.all(total => total >= least)
  expect totals.sum() >= average * totals.size
}

type Tight = this_year | next_year | both_years

// Sets the tight budgets so that a plan overspends in about `over` of 10,000 trials.
fn with_risk(entered: Program, plan: Plan, tight: Tight, over: Int) -> Program {
  endings = fresh.run(entered, 0, 0, 10_000, plan).endings
  rank = endings.size - 1 - if tight is :both_years { over / 2 } else { over }
  spent = samples.amount(endings.map(ending => ending.cost.spent).sorted()[rank])
  owed = samples.amount(endings.map(ending => ending.cost.owed).sorted()[rank])
  Program {
    ..entered,
    budget: if tight is :next_year { 1_000_000_000 } else { spent },
    next_year_budget: if tight is :this_year { 1_000_000_000 } else { owed },
  }
}

// It leaves plenty to chance, has vouchers to spare, and is small enough for the search to try
// every start.
fn chancy(sketch: Sketch, pace: SlowPace) -> Program {
  Program {
    ..sketch.program(),
    vouchers: 200,
    most_issued_per_month: pace,
    new_payment: samples.riverside().new_payment,
    percent_who_find: samples.riverside().percent_who_find,
  }
}

// About one seed in twenty has its first plan fail, so each program gets a few.
test "whatever the luck, the advice issues as many as a plan that's well within the limit" (
  sketch: Sketch,
  pace: SlowPace,
  skipped: (Few, Few),
  tight: Tight,
  first_seed: u32,
) {
  set_time_limit(120s)
  var safe: Plan = [0; 12]
  for month in min(sketch.first_month + skipped.0, 10)..12 - skipped.1 / 2 {
    if month >= sketch.first_month { safe[month] = pace }
  }

  entered = with_risk(chancy(sketch, pace), safe, tight, 100)
  for later in 0..3 {
    settings = Settings { limit: 5, trials: 8000, seed: u64(first_seed) + u64(later) }
    expect recommended(entered, settings).plan.sum() >= safe.sum()
  }
}

// The risk is just within the limit, so the practice trials often make it look too high.
test "whatever the luck, vouchers that add no risk are issued if any plan is recommended" (
  sketch: Sketch,
  pace: SlowPace,
  seed: u64,
) {
  set_time_limit(120s)
  entered = with_risk(chancy(sketch, pace), [0; 12], :this_year, 330)
  if advise(entered, Settings { limit: 5, trials: 8000, seed }) is :recommended(check) {
    expect check.plan[11] == pace
  }
}

fn move_ins(check: Check) -> Int { check.run.endings.sum(ending => ending.move_ins) }

// A voucher that's issued in August may expire in time to be issued again in December.
test "a program that runs out of vouchers houses as many as by issuing in August and December" {
  entered = Program {
    ..samples.riverside(),
    vouchers: 450,
    budget: 5_560_000,
    most_issued_per_month: none,
  }

  settings = Settings { limit: 5, trials: 8000, seed: 1 }
  given = recommended(entered, settings)
  by_hand: Plan = [0, 0, 0, 0, 0, 0, 0, 28, 0, 0, 0, 450]
  other = Check(entered, settings, by_hand, given.first_trial, given.allowed)
  expect other.passes(settings)
  expect move_ins(given) >= move_ins(other)
}
