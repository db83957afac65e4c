// The advice, in words and tables.
import unicode
import ./advice { Advice, Check, Settings }
import ./chance { Trial }
import ./lanes { Outcome }
import ./ledger
import ./program { Hundredths, Program, Usd }
import ./risk { Cost }

const none_met = """
  No plan met the limit on fresh trials, not even issuing no vouchers, which is shown below.
  Paying for everyone who is already housed or searching may take more than is budgeted.

  """

pub fn text(entered: Program, settings: Settings, given: Advice) -> Text {
  (:recommended(check) | :none_met(check)) = given
  opening = match given {
    :recommended(_) if check.plan.sum() > 0 => recommendation(entered, check)
    :recommended(_) => "Issue no vouchers for the rest of the year.\n"
    :none_met(_) => none_met
  }

  [opening, evidence(entered, settings, check), example_year(entered, settings, check)].join("\n")
}

fn recommendation(entered: Program, check: Check) -> Text {
  var rows: List<List<Text>> = [["Month", "Issue", "Average issued"]]
  for month in entered.first_month()..12 {
    issued = average(check, outcome => Int(outcome.issued[month]))
    rows.push([month_name(entered, month), check.plan[month].with_commas(), tenths(issued)])
  }

  issued = average(check, outcome => outcome.issued.sum(count => Int(count)))
  rows.push(["Total", check.plan.sum().with_commas(), tenths(issued)])
  move_ins = average(check, outcome => outcome.move_ins()) / F64(chance.certain)
  """
    Issue this many vouchers each month, or all the free ones if there are fewer.
    On average, {tenths(move_ins)} households move in with them.

    {columns(rows)}
    """
}

fn evidence(entered: Program, settings: Settings, check: Check) -> Text {
  budgets = risk.budgets(entered)
  share = Hundredths.from_ratio(check.overspent * 100, settings.trials, :up)
    else panic("it's at most 100")
  rows: List<List<Text>> = [
    ["", "Budget", "Middle trial", "95% are within", "Trials over"],
    cost_row("Spent this year", check.outcomes.map(outcome => outcome.cost.spent), budgets.spent),
    cost_row("Owed next year", check.outcomes.map(outcome => outcome.cost.owed), budgets.owed),
  ]
  """
    {check.overspent.with_commas()} of {settings.trials.with_commas()} fresh trials overspent ({share}%).
    To be 99% sure of the {settings.limit.text().without_trailing_zeros()}% limit, at most {check.allowed.with_commas()} may.

    {columns(rows)}
    A trial overspends if it's over either budget.
    Owed next year is twelve months of payments for everyone left housed, if none of them moves out.

    """
}

fn cost_row(title: Str, take cents: List<Int>, budget: Int) -> List<Text> {
  cents.sort_by_int(amount => amount)
  [
    title,
    dollars(budget),
    dollars(cents[cents.size / 2]),
    dollars(cents[(cents.size * 95).ceil_div(100) - 1]),
    cents.count(amount => amount > budget).with_commas(),
  ]
}

// Averages wouldn't add up to whole vouchers or cents, so this replays one real trial.
fn example_year(entered: Program, settings: Settings, check: Check) -> Text {
  var by_spending = List.filled_by(check.outcomes.size, at => at)
  by_spending.sort_by_int(at => check.outcomes[at].cost.spent)
  middle = by_spending[by_spending.size / 2]
  year =
    ledger.follow(entered, Trial(entered, settings.seed, check.first_trial + middle), check.plan)
  if (Cost { spent: year.spent, owed: year.owed }) != check.outcomes[middle].cost {
    panic("the ledger and the lanes disagree about a trial")
  }

  var rows: List<List<Text>> = [["Month", "Issued", "Free", "Searching", "Housed", "Paid"]]
  rows.push(["Earlier", "", "", "", "", dollars(entered.spent_so_far.units)])
  for later, month in year.months {
    counts =
      [month.issued, month.free, month.searching, month.housed].map(count => count.with_commas())
    rows.push([month_name(entered, entered.first_month() + later)] + counts + [dollars(month.paid)])
  }

  rows.push(["Total", "", "", "", "", dollars(year.spent)])
  "The trial with the middle spending, month by month:\n\n{columns(rows)}"
}

fn average(check: Check, measure: fn(Outcome) -> Int) -> F64 {
  check.outcomes.sum(outcome => F64(measure(outcome))) / F64(check.outcomes.size)
}

fn columns(rows: [List<Text>]) -> Text {
  unicode.format_table(rows, [:left, :right, :right, :right, :right, :right])
}

fn month_name(entered: Program, month: Int) -> Text {
  "{entered.year_starts.plus_months(month) else panic("the budget year ends by 9999")}"
}

fn tenths(number: F64) -> Text { number.to_fixed(1).with_commas() }

fn dollars(cents: Int) -> Text { "${Usd.units(cents).text().with_commas()}" }
