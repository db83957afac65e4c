// The advice, in words and tables.
import parallel
import sorted
import unicode
import ./advice { Advice }
import ./chance { Trial }
import ./checks { Check }
import ./fresh { Ending }
import ./ledger
import ./program { Hundredths, Program, Usd }
import ./risk { Cost }
import ./settings as run_settings { Settings }

const none_met = """
  No plan met the limit on fresh trials, not even issuing no vouchers, which is shown below.
  Paying for everyone who is already housed or searching may take more than is budgeted.

  """

const promises_not_met = "No plan met the limit on fresh trials, not even issuing only the promised vouchers, shown below.\n"

const issue_these =
  "Issue this many vouchers each month, or all the free ones if there are fewer.\n"

const keep_back =
  "Beyond a month's promise, keep back a free voucher for each one promised later.\n"

// If fewer trials than this may overspend, luck can cut the advice short, even to issuing none.
const enough_allowed = 40

const few_trials =
  "These are few trials for this limit, so the advice may be too cautious. Raise --trials.\n"

pub fn text(entered: Program, settings: Settings, given: Advice) -> Text uses nothing {
  (:recommended(check) | :none_met(check)) = given
  opening = match given {
    :recommended(_) if has_promises(entered) => issue_these + keep_back + schedule(entered, check)
    :recommended(_) if check.plan.sum() > 0 => issue_these + schedule(entered, check)
    :recommended(_) => "Issue no vouchers for the rest of the year.\n"
    :none_met(_) if has_promises(entered) => promises_not_met + schedule(entered, check)
    :none_met(_) => none_met
  }

  budgets = risk.budgets(entered)
  (spent, owed) = parallel.both_complete(
    () => Spread(check.run.endings, budgets.spent, ending => ending.cost.spent),
    () => Spread(check.run.endings, budgets.owed, ending => ending.cost.owed),
  )

  [
    opening,
    evidence(entered, settings, check, spent, owed),
    example_year(entered, settings, check, spent.middle),
  ].join("\n")
}

fn has_promises(entered: Program) -> Bool { entered.promised.sum() > 0 }

// The plan and what comes of it. Promises are only mentioned if there are some.
fn schedule(entered: Program, check: Check) -> Text {
  trials = F64(check.run.endings.size)
  var rows: List<List<Text>> = [["Month", "Promised", "Issue", "Average issued"]]
  for month in entered.first_month()..12 {
    counts = [entered.promised[month], check.plan[month]].map(count => count.with_commas())
    rows.push(
      [month_name(entered, month)] + counts + [tenths(F64(check.run.issued[month]) / trials)]
    )
  }

  totals = [entered.promised.sum(), check.plan.sum()].map(total => total.with_commas())
  rows.push(["Total"] + totals + [tenths(F64(check.run.issued.sum()) / trials)])
  if not has_promises(entered) {
    for edit row in rows { _ = row.remove(1) }
  }

  move_ins = check.run.endings.sum(ending => F64(ending.move_ins)) / trials / F64(chance.certain)
  """
    On average, {tenths(move_ins)} households move in with them.

    {columns(rows)}{if has_promises(entered) { unfilled(check.run.endings) } else { "" }}
    """
}

fn unfilled(endings: [Ending]) -> Text {
  count = endings.count(ending => not ending.fills_promises)
  "\nA promised voucher wasn't free in {count.with_commas()} of {endings.size.with_commas()} fresh trials.\n"
}

fn evidence(
  entered: Program,
  settings: Settings,
  check: Check,
  spent: Spread,
  owed: Spread,
) -> Text {
  share = Hundredths.from_ratio(check.overspent * 100, settings.trials, :up)
    else panic("it's at most 100")
  rows: List<List<Text>> = [
    ["", "Budget", "Middle trial", "95% are within", "Trials over"],
    spent.row("Spent this year"),
    owed.row("Owed next year"),
  ]
  """
    {check.overspent.with_commas()} of {settings.trials.with_commas()} fresh trials overspent ({share}%).
    To be 99% sure of the {settings.limit.text().without_trailing_zeros()}% limit, at most {check.allowed.with_commas()} may.
    {if check.allowed < enough_allowed { few_trials } else { "" }}
    {columns(rows)}
    {overspending(entered, check.run.endings)}{lasting_cost(entered, owed)}
    Owed next year is twelve months of payments for everyone left housed, if none of them moves out.

    """
}

// The reserve is only mentioned if there is one. It was needed even where it wasn't enough.
fn overspending(entered: Program, endings: [Ending]) -> Text {
  if entered.reserve == 0 { return "A trial overspends if it's over either budget." }
  budgets = risk.budgets(entered)
  needed = endings.count(ending => ending.cost.is_over(budgets))
  """
    A trial overspends if it's over either budget, unless the reserve covers it.
    The {dollars(entered.reserve.units)} reserve was needed in {needed.with_commas()} of {endings.size.with_commas()} fresh trials.
    """
}

// The reserve is spent once, but the households that it pays for may stay for years.
fn lasting_cost(entered: Program, owed: Spread) -> Text {
  if entered.reserve == 0 or owed.middle <= owed.budget { return "" }
  "\nThe middle trial owes {dollars(owed.middle - owed.budget)} more than next year's budget. That can recur after the reserve is gone."
}

// How the trials compare with one budget. Amounts are in cents, and 95% are within `high`.
data Spread { budget: Int, middle: Int, high: Int, trials_over: Size }

inline fn Spread.new(endings: [Ending], budget: Int, cents: fn(Ending) -> Int) -> Spread {
  Spread {
    budget,
    middle: ranked(endings, endings.size / 2, cents),
    high: ranked(endings, (endings.size * 95).ceil_div(100) - 1, cents),
    trials_over: endings.count(ending => cents(ending) > budget),
  }
}

// Returns the amount that sorting would put at `rank`. Amounts are first counted in bands, so that
// only one band's have to be copied.
inline fn ranked(endings: [Ending], rank: Size, cents: fn(Ending) -> Int) -> Int {
  require rank < endings.size

  var low = cents(endings[0]), high = low
  for ending in endings {
    (low, high) = (min(low, cents(ending)), max(high, cents(ending)))
  }

  shift = ((high - low) / bands).bit_width()
  var counts = [0; bands]
  for ending in endings { counts[(cents(ending) - low) >> shift] += 1 }

  var band = 0, left: Int = rank
  while left >= counts[band] { (band, left) = (band + 1, left - counts[band]) }
  var amounts = List<Int>()
  for ending in endings {
    if (cents(ending) - low) >> shift == band { amounts.push(cents(ending)) }
  }

  sorted.select_nth(edit amounts, left, (a, b) => a < b)
  amounts[left]
}

const bands = 1024

fn Spread.row(self, title: Str) -> List<Text> {
  [title, dollars(@budget), dollars(@middle), dollars(@high), @trials_over.with_commas()]
}

// Returns the trial that would be in the middle if they were sorted by spending, and then by
// number.
fn middle_trial(endings: [Ending], middle_spent: Int) -> Size {
  var to_pass = endings.size / 2 - endings.count(ending => ending.cost.spent < middle_spent)
  for at, ending in endings {
    if ending.cost.spent != middle_spent { continue }
    if to_pass == 0 { return at }
    to_pass -= 1
  }

  panic("some trial spent the middle amount")
}

// Averages wouldn't add up to whole vouchers or cents, so this replays one real trial.
fn example_year(entered: Program, settings: Settings, check: Check, middle_spent: Int) -> Text {
  middle = middle_trial(check.run.endings, middle_spent)
  year =
    ledger.follow(entered, Trial(entered, settings.seed, check.first_trial + middle), check.plan)
  if (Cost { spent: year.spent, owed: year.owed }) != check.run.endings[middle].cost {
    panic("the ledger and the lanes disagree about a trial")
  }

  var rows: List<List<Text>> = [["Month", "Issued", "Free", "Searching", "Housed", "Paid"]]
  rows.push(["Earlier", "", "", "", "", dollars(entered.spent_so_far.units)])
  for later, month in year.months {
    counts =
      [month.issued, month.free, month.searching, month.housed].map(count => count.with_commas())
    rows.push([month_name(entered, entered.first_month() + later)] + counts + [dollars(month.paid)])
  }

  rows.push(["Total", "", "", "", "", dollars(year.spent)])
  "The trial with the middle spending, month by month:\n\n{columns(rows)}"
}

fn columns(rows: [List<Text>]) -> Text {
  unicode.format_table(rows, [:left, :right, :right, :right, :right, :right])
}

fn month_name(entered: Program, month: program.Month) -> Text { "{entered.calendar_month(month)}" }

fn tenths(number: F64) -> Text { number.to_fixed(1).with_commas() }

fn dollars(cents: Int) -> Text { "${Usd.units(cents).text().with_commas()}" }
