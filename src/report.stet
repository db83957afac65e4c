// The advice, in words and tables.
import parallel
import sorted
import unicode
import ./advice { Advice }
import ./chance { Trial }
import ./checks { Check }
import ./fresh { Ending }
import ./ledger
import ./program { Hundredths, Program, Usd }
import ./risk { Cost }
import ./settings as run_settings { Settings }

// Each part of the report is a list of lines, with no newlines in them.
type Lines = List<Text>

const none_met: Lines = [
  "No plan met the limit on fresh trials, not even issuing no vouchers, which is shown below.",
  "Paying for everyone who is already housed or searching may take more than is budgeted.",
]

const promises_not_met: Lines = [
  "No plan met the limit on fresh trials, not even issuing only the promised vouchers, shown below.",
]

const issue_none: Lines = ["Issue no vouchers for the rest of the year."]

const issue_these: Lines = [
  "Issue this many vouchers each month, or all the free ones if there are fewer.",
]

const keep_back: Lines = [
  "Beyond a month's promise, keep back a free voucher for each one promised later.",
]

// If fewer trials than this may overspend, luck can cut the advice short, even to issuing none.
const enough_allowed = 40

const few_trials =
  "These are few trials for this limit, so the advice may be too cautious. Raise --trials."

pub fn text(entered: Program, settings: Settings, given: Advice) -> Text uses nothing {
  (:recommended(check) | :none_met(check)) = given
  opening = match given {
    :recommended(_) if has_promises(entered) => issue_these + keep_back + schedule(entered, check)
    :recommended(_) if check.plan.sum() > 0 => issue_these + schedule(entered, check)
    :recommended(_) => issue_none
    :none_met(_) if has_promises(entered) => promises_not_met + schedule(entered, check)
    :none_met(_) => none_met
  }

  budgets = risk.budgets(entered)
  (spent, owed) = parallel.both_complete(
    () => Spread(check.run.endings, budgets.spent, ending => ending.cost.spent),
    () => Spread(check.run.endings, budgets.owed, ending => ending.cost.owed),
  )

  sections = [
    opening,
    evidence(settings, check),
    costs(entered, check.run.endings, spent, owed),
    example_year(entered, settings, check, spent.middle),
  ]
  sections.map(lines => lines.join("\n") + "\n").join("\n")
}

fn has_promises(entered: Program) -> Bool { entered.promised.sum() > 0 }

// The plan and what comes of it. Promises are only mentioned if there are some.
fn schedule(entered: Program, check: Check) -> Lines {
  (endings, trials) = (check.run.endings, F64(check.run.endings.size))
  var rows: List<List<Text>> = [
    schedule_row(entered, "Month", "Promised", "Issue", "Average issued"),
  ]
  for month in entered.first_month()..12 {
    rows.push(
      schedule_row(
        entered,
        month_name(entered, month),
        entered.promised[month].with_commas(),
        check.plan[month].with_commas(),
        tenths(F64(check.run.issued[month]) / trials),
      )
    )
  }

  rows.push(
    schedule_row(
      entered,
      "Total",
      entered.promised.sum().with_commas(),
      check.plan.sum().with_commas(),
      tenths(F64(check.run.issued.sum()) / trials),
    )
  )

  move_ins = endings.sum(ending => F64(ending.move_ins)) / trials / F64(chance.certain)
  var lines: Lines = ["On average, {tenths(move_ins)} households move in with them.", ""]
  lines += columns(rows)
  if has_promises(entered) { lines += ["", unfilled(endings)] }
  lines
}

fn schedule_row(
  entered: Program,
  title: Str,
  promised: Str,
  issue: Str,
  average: Str,
) -> List<Text> {
  if has_promises(entered) { [title, promised, issue, average] } else { [title, issue, average] }
}

fn unfilled(endings: [Ending]) -> Text {
  count = endings.count(ending => not ending.fills_promises)
  "A promised voucher wasn't free in {count.with_commas()} of {endings.size.with_commas()} fresh trials."
}

fn evidence(settings: Settings, check: Check) -> Lines {
  share = Hundredths.from_ratio(check.overspent * 100, settings.trials, :up)
    else panic("it's at most 100")
  var lines: Lines = [
    "{check.overspent.with_commas()} of {settings.trials.with_commas()} fresh trials overspent ({share}%).",
    "To be 99% sure of the {settings.limit.text().without_trailing_zeros()}% limit, at most {check.allowed.with_commas()} may.",
  ]
  if check.allowed < enough_allowed { lines.push(few_trials) }
  lines
}

// The reserve is only mentioned if there is one.
fn costs(entered: Program, endings: [Ending], spent: Spread, owed: Spread) -> Lines {
  var lines = columns([
    ["", "Budget", "Middle trial", "95% are within", "Trials over"],
    spent.row("Spent this year"),
    owed.row("Owed next year"),
  ])
  lines.push("")
  if entered.reserve == 0 {
    lines.push("A trial overspends if it's over either budget.")
  } else {
    lines.push("A trial overspends if it's over either budget, unless the reserve covers it.")
    lines.push(reserve_needed(entered, endings))
    if owed.middle > owed.budget { lines.push(lasting_cost(owed)) }
  }

  lines.push(
    "Owed next year is twelve months of payments for everyone left housed, if none of them moves out."
  )
  lines
}

// It was needed even where it wasn't enough.
fn reserve_needed(entered: Program, endings: [Ending]) -> Text {
  budgets = risk.budgets(entered)
  needed = endings.count(ending => ending.cost.is_over(budgets))
  "The {dollars(entered.reserve.units)} reserve was needed in {needed.with_commas()} of {endings.size.with_commas()} fresh trials."
}

// The reserve is spent once, but the households that it pays for may stay for years.
fn lasting_cost(owed: Spread) -> Text {
  "The middle trial owes {dollars(owed.middle - owed.budget)} more than next year's budget. That can recur after the reserve is gone."
}

// How the trials compare with one budget. Amounts are in cents, and 95% are within `high`.
data Spread { budget: Int, middle: Int, high: Int, trials_over: Size }

inline fn Spread.new(endings: [Ending], budget: Int, cents: fn(Ending) -> Int) -> Spread {
  Spread {
    budget,
    middle: ranked(endings, endings.size / 2, cents),
    high: ranked(endings, (endings.size * 95).ceil_div(100) - 1, cents),
    trials_over: endings.count(ending => cents(ending) > budget),
  }
}

// Returns the amount that sorting would put at `rank`. Amounts are first counted in bands, so that
// only one band's have to be copied.
inline fn ranked(endings: [Ending], rank: Size, cents: fn(Ending) -> Int) -> Int {
  require rank < endings.size

  var low = cents(endings[0]), high = low
  for ending in endings {
    (low, high) = (min(low, cents(ending)), max(high, cents(ending)))
  }

  shift = ((high - low) / bands).bit_width()
  var counts = [0; bands]
  for ending in endings { counts[(cents(ending) - low) >> shift] += 1 }

  var band = 0, left: Int = rank
  while left >= counts[band] { (band, left) = (band + 1, left - counts[band]) }
  var amounts = List<Int>()
  for ending in endings {
    if (cents(ending) - low) >> shift == band { amounts.push(cents(ending)) }
  }

  sorted.select_nth(edit amounts, left, (a, b) => a < b)
  amounts[left]
}

const bands = 1024

fn Spread.row(self, title: Str) -> List<Text> {
  [title, dollars(@budget), dollars(@middle), dollars(@high), @trials_over.with_commas()]
}

// Returns the trial that would be in the middle if they were sorted by spending, and then by
// number.
fn middle_trial(endings: [Ending], middle_spent: Int) -> Size {
  var to_pass = endings.size / 2 - endings.count(ending => ending.cost.spent < middle_spent)
  for at, ending in endings {
    if ending.cost.spent != middle_spent { continue }
    if to_pass == 0 { return at }
    to_pass -= 1
  }

  panic("some trial spent the middle amount")
}

// Averages wouldn't add up to whole vouchers or cents, so this replays one real trial.
fn example_year(entered: Program, settings: Settings, check: Check, middle_spent: Int) -> Lines {
  middle = middle_trial(check.run.endings, middle_spent)
  year =
    ledger.follow(entered, Trial(entered, settings.seed, check.first_trial + middle), check.plan)
  if (Cost { spent: year.spent, owed: year.owed }) != check.run.endings[middle].cost {
    panic("the ledger and the lanes disagree about a trial")
  }

  var rows: List<List<Text>> = [["Month", "Issued", "Free", "Searching", "Housed", "Paid"]]
  rows.push(["Earlier", "", "", "", "", dollars(entered.spent_so_far.units)])
  for later, month in year.months {
    counts =
      [month.issued, month.free, month.searching, month.housed].map(count => count.with_commas())
    rows.push([month_name(entered, entered.first_month() + later)] + counts + [dollars(month.paid)])
  }

  rows.push(["Total", "", "", "", "", dollars(year.spent)])
  ["The trial with the middle spending, month by month:", ""] + columns(rows)
}

fn columns(rows: [List<Text>]) -> Lines {
  unicode.format_table(rows, [:left, :right, :right, :right, :right, :right])
    .lines()
    .map(line => copy line)
}

fn month_name(entered: Program, month: program.Month) -> Text { "{entered.calendar_month(month)}" }

fn tenths(number: F64) -> Text { number.to_fixed(1).with_commas() }

fn dollars(cents: Int) -> Text { "${Usd.units(cents).text().with_commas()}" }
