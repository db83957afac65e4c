import ./samples { Few, Sketch }

test "the middle trial and the spread are those that sorting gives" (
  first: (Few, Few),
  more: List<Few>,
  outliers: List<u32>,
) {
  cents: List<Int> =
    [first.0, first.1] + more.map(amount => Int(amount)) + outliers.map(amount => Int(amount))
  var order = List.filled_by(cents.size, at => at)
  order.sort_by_int(at => cents[at])

  endings = cents.map(spent => Ending { cost: Cost { spent, owed: 0 }, move_ins: 0 })
  spread = Spread(endings, 6, ending => ending.cost.spent)
  expect spread.middle == cents[order[cents.size / 2]]
  expect spread.high == cents[order[(cents.size * 95).ceil_div(100) - 1]]

  expect middle_trial(endings, spread.middle) == order[cents.size / 2]
}

// With these, from 1 to about 100 trials may overspend.
type FewTrials = Int where 1000 <= it <= 1600
type WholeLimit = Int where 1 <= it <= 8

test "any report says that its trials are few exactly when fewer than 40 may overspend" (
  sketch: Sketch,
  affordable: Few,
  is_certain: Bool,
  trials: FewTrials,
  limit: WholeLimit,
  seed: u64,
) {
  set_time_limit(120s)
  loose = if is_certain {
    samples.without_chance(sketch.program(), false)
  } else {
    sketch.program()
  }

  entered = samples.with_tight_budgets(loose, [affordable / 4; 12])
  settings = Settings { limit: risk.Limit(samples.percent(limit * 100)), trials, seed }
  report = text(entered, settings, advice.advise(entered, settings))

  lines = report.lines()
  at = lines.find_where(line => line.starts_with("To be 99% sure")) else panic("no such line")
  allowed = lines[at].words().list().last_items(2)[0].to_int() else panic("not a number")
  remark = "These are few trials for this limit, so the advice may be too cautious. Raise --trials."
  expect lines[at + 1] == if allowed < 40 { remark } else { "" }
  expect report.count("few trials") == Int(allowed < 40)
}

// Five vouchers are free, and one is promised for each of the last two months.
fn promising() -> Program {
  var entered = Program { ..samples.clockwork_from(10), vouchers: 5 }
  (entered.promised[10], entered.promised[11]) = (1, 1)
  entered
}

fn opening(entered: Program) -> Text {
  settings = Settings { limit: 5, trials: 2000, seed: 1 }
  report = text(entered, settings, advice.advise(entered, settings))
  report.cut_text(" fresh trials overspent").0
}

test "a report with promises shows them beside the plan" {
  expect opening(promising()) == """
    Issue this many vouchers each month, or all the free ones if there are fewer.
    Beyond a month's promise, keep back a free voucher for each one promised later.
    On average, 5.0 households move in with them.

    Month    Promised  Issue  Average issued
    2027-11         1      4             4.0
    2027-12         1      1             1.0
    Total           2      5             5.0

    A promised voucher wasn't free in 0 of 2,000 fresh trials.

    0 of 2,000
    """
}

test "if no plan met the limit, it shows the promises alone, even those that can't be filled" {
  expect opening(Program { ..promising(), vouchers: 1, budget: 999.99 }) == """
    No plan met the limit on fresh trials, not even issuing only the promised vouchers, shown below.
    On average, 1.0 households move in with them.

    Month    Promised  Issue  Average issued
    2027-11         1      1             1.0
    2027-12         1      1             0.0
    Total           2      2             1.0

    A promised voucher wasn't free in 2,000 of 2,000 fresh trials.

    2,000 of 2,000
    """
}

test "the reserve is needed in a trial that's over either budget, whether or not it's enough" {
  entered = Program { ..samples.clockwork(), budget: 1, next_year_budget: 2, reserve: 0.01 }
  costs = [(100, 200), (101, 0), (0, 201), (101, 201), (900, 0), (0, 0)]
  endings = costs.map(((spent, owed)) => Ending { cost: Cost { spent, owed }, move_ins: 0 })
  expect reserve_needed(entered, endings) == "The $0.01 reserve was needed in 4 of 6 fresh trials."
}

// The amount in one column of a report's row for next year, in cents.
fn owed_cents(report: Str, column: Size) -> Int {
  row = report.cut_text("\nOwed next year  ").1 else panic("no such row")
  amount = row.words().get(column) else panic("no such column")
  amount.replace("$", "").replace(",", "").replace(".", "").to_int() else panic("not an amount")
}

type Nudge = Int where -1 <= it <= 1

test "any report warns of a lasting cost exactly when there's a reserve and the middle trial is over" (
  sketch: Sketch,
  affordable: Few,
  is_certain: Bool,
  reserved: (Few, Few)?,
  is_short: Bool,
  nudge: Nudge,
) {
  set_time_limit(120s)
  loose = if is_certain {
    samples.without_chance(sketch.program(), false)
  } else {
    sketch.program()
  }

  tight = samples.with_tight_budgets(loose, [affordable / 4; 12])
  var entered = samples.with_reserve(tight, reserved else (0, 0))
  next_budget = if is_short { 0 } else { entered.next_budget().units }
  entered.next_year_budget = samples.amount(max(next_budget + nudge, 0))
  settings = Settings { limit: 5, trials: 1000, seed: 1 }
  report = text(entered, settings, advice.advise(entered, settings))

  over = owed_cents(report, 1) - owed_cents(report, 0)
  is_due = entered.reserve > 0 and over > 0
  expect report.count("The middle trial owes") == Int(is_due)
  if is_due {
    rest = report.cut_text("reserve was needed in").1 else panic("no such line")
    expect rest.lines()[1]
      == "The middle trial owes {dollars(over)} more than next year's budget. That can recur after the reserve is gone."
  }
}
