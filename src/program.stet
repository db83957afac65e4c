// What staff enter about their housing program, and the checks on it.
import format { Flat }
import json { Json }
import time { YearMonth }

// These limits are what keeps the lanes' rounding exact, and their counts within their widths.
pub const max_vouchers = 1_000_000
pub const max_search_months = 24
pub const max_payment_cents = 10_000_000

pub type Usd = Decimal(2)
pub type Amount = Usd where 0 <= it <= 10_000_000_000_000

// What the program pays for a household in a month.
pub type Payment = Usd where 0 <= it <= 100_000
pub type Hundredths = Decimal(2)
pub type Percent = Hundredths where 0 <= it <= 100
pub type Count = Int where 0 <= it <= max_vouchers
pub type SearchMonths = Int where 1 <= it <= max_search_months

// Months are counted from the start of the budget year, so 12 is the first month of the next one.
pub type Month = Int where 0 <= it < 12

// How many vouchers to issue in each month, if that many are free.
pub type Plan = [Count; 12]

// How many vouchers a plan has before month `end`.
pub spec fn planned(plan: Plan, end: Int) -> Int {
  claim result >= 0
  claim if 0 <= end <= 12 { result == plan[..end].sum() }

  if not (0 < end <= 12) { 0 } else { planned(plan, end - 1) + plan[end - 1] }
}

// It's none if no plan could have so many.
pub spec fn with_more(plan: Plan, month: Month, count: Size) -> Plan? {
  if plan[month] + count > max_vouchers { return none }
  var more = plan
  more[month] = plan[month] + count
  more
}

// Moves vouchers from one month to another. It's none if no plan could have those numbers.
pub spec fn with_moved(plan: Plan, from: Month, to: Month, count: Size) -> Plan? {
  if count > plan[from] { return none }
  var fewer = plan
  fewer[from] = plan[from] - count
  with_more(fewer, to, count)
}

pub spec fn is_part_of(smaller: Plan, plan: Plan) -> Bool {
  every month in 0..12 { smaller[month] <= plan[month] }
}

// Whether `cents` is right for a lease whose first payment is `months` after plan_from: today's
// payment plus a twelfth of the yearly increase for each month, to the nearest cent, with half a
// cent going up. The increase is in hundredths of a percent, so `exact` is in 120,000ths of a cent.
pub spec fn is_first_payment(cents: Int, today: Int, increase: Int, months: Int) -> Bool {
  exact = today * 120_000 + today * increase * months
  exact - 60_000 < cents * 120_000 <= exact + 60_000
}

pub data PaymentRange { low: Payment, high: Payment } where low <= high, "low is above high"
pub data PercentRange { low: Percent, high: Percent } where low <= high, "low is above high"

pub data Program {
  year_starts: YearMonth,
  plan_from: YearMonth,
  budget: Amount,
  spent_so_far: Amount,
  next_year_budget: Amount?,
  reserve: Amount = 0,  // as it stood when the year began
  vouchers: Count,
  housed: Count,
  monthly_payments: Amount,
  searching: List<Count>,  // Item n is how many households have already searched for n months.
  search_months: SearchMonths,
  most_issued_per_month: Count?,
  new_payment: PaymentRange,
  percent_who_find: PercentRange,
  percent_who_leave_yearly: PercentRange,
  percent_rent_increase: PercentRange,

  // `parse` works these out from the file's `least_issued_per_month` and `months`.
  promised: Plan = [0; 12],
  own_most: [Size?; 12] = [none; 12],
}
  where year_starts.plus_months(11) is not none, "the budget year must end by 9999",
    0 <= year_starts.months_until(plan_from) < 12,
    "plan_from must be one of the twelve months from year_starts",
    searching.size <= search_months, "searching has more entries than search_months",
    housed + searching.sum() <= vouchers, "housed and searching add up to more than vouchers",
    monthly_payments.units <= housed * max_payment_cents,
    "monthly_payments is over 100,000 for each housed household",
    housed == 0 or monthly_payments > 0, "monthly_payments is 0, but some households are housed",
    housed == 0 or year_starts.months_until(plan_from) == 0 or spent_so_far > 0,
    "spent_so_far is 0, but some households are housed and plan_from is after year_starts",
    every month in 0..12 {
      if month < year_starts.months_until(plan_from) {
        promised[month] == 0
      } else {
        promised[month] <= min(own_most[month] else most_issued_per_month else vouchers, vouchers)
      }
    }

pub Program is Json {
  skip promised
  skip own_most
}

// Staff's own numbers for one month.
data Entry { month: YearMonth, least: Size?, most: Size? }

data File { program: Flat<Program>, least_issued_per_month: Size?, months: List<Entry> = [] }

File is Json

pub table Problem | message: Str {
  outside_year    | "is outside the budget year"
  listed_twice    | "is listed twice in months"
  above_vouchers  | "has a least that's above vouchers"
  above_most      | "has a least that's above its most"
}

pub data BadMonth { month: YearMonth, problem: Problem }

pub BadMonth is Shown {
  fn text(self) -> Text { "{@month} {@problem.message}" }
}

// Unknown fields are refused, since a misspelled optional one would silently change the advice.
pub fn parse(source: [u8]) -> Program {
  file = json.decode_strict<File>(source)
  given = file.program.value
  entries = by_month(file.months, given.year_starts)
  var own_most: [Size?; 12] = [none; 12]
  for month in given.first_month()..12 { own_most[month] = entries[month]?.most }

  var entered = Program { ..given, promised: [0; 12], own_most }
  for month in entered.first_month()..12 {
    least = entries[month]?.least else file.least_issued_per_month else 0
    name = entered.calendar_month(month)
    if least > entered.vouchers { fail BadMonth { month: name, problem: :above_vouchers } }
    if least > entered.pace(month) { fail BadMonth { month: name, problem: :above_most } }
    entered.promised[month] = least
  }

  entered
}

fn by_month(listed: [Entry], year_starts: YearMonth) -> [Entry?; 12] {
  var entries: [Entry?; 12] = [none; 12]
  for entry in listed {
    month = Month.of(year_starts.months_until(entry.month))
      else fail BadMonth { month: entry.month, problem: :outside_year }
    if entries[month] is not none { fail BadMonth { month: entry.month, problem: :listed_twice } }
    entries[month] = entry
  }

  entries
}

pub fn Program.first_month(self) -> Month {
  // The model counts from this too, so it needs a claim of its own.
  claim result == 12 * (@plan_from.year - @year_starts.year) + @plan_from.month - @year_starts.month

  @year_starts.months_until(@plan_from)
}

pub fn Program.calendar_month(self, month: Month) -> YearMonth {
  @year_starts.plus_months(month) else panic("the budget year ends by 9999")
}

pub fn Program.next_budget(self) -> Amount { @next_year_budget else @budget }

// The most that a plan may issue in a month.
pub fn Program.pace(self, month: Month) -> Count {
  min(@own_most[month] else @most_issued_per_month else @vouchers, @vouchers)
}

// How many free vouchers a month has to keep back before it issues any beyond its own promise.
pub fn Program.kept_back(self, month: Month) -> Size {
  claim result == @promised_from(month + 1)

  @promised[month + 1..].sum()
}

pub spec fn Program.promised_from(self, month: Int) -> Int {
  claim 0 <= result <= max(12 - month, 0) * max_vouchers
  claim if 0 <= month <= 12 { result == @promised[month..].sum() }
  decreases 12 - month

  if not (0 <= month < 12) { 0 } else { @promised[month] + @promised_from(month + 1) }
}

// A plan's extras are the vouchers that it issues beyond the promises.
pub fn Program.extras(self, plan: Plan, month: Month) -> Count {
  max(plan[month] - @promised[month], 0)
}

pub fn Program.most_extras(self, month: Month) -> Count { @pace(month) - @promised[month] }

pub fn Program.all_extras(self, plan: Plan) -> Size {
  claim result == @extras_before(plan, 12)

  var total = 0
  for month in 0..12 { total += @extras(plan, month) }

  total
}

pub spec fn Program.extras_before(self, plan: Plan, end: Int) -> Int {
  claim 0 <= result <= max(end, 0) * max_vouchers

  if not (0 < end <= 12) { 0 } else { @extras_before(plan, end - 1) + @extras(plan, end - 1) }
}

// Returns the plan that issues only the promises after this one's first `count` extras.
pub fn Program.stopped_after(self, plan: Plan, count: Size) -> Plan {
  claim @stops_after(result, plan, count)

  var stopped = plan, left = count
  for month, edit wanted in stopped {
    invariant left == max(count - @extras_before(plan, month), 0)

    wanted = min(wanted, @promised[month] + left)
    left -= max(wanted - @promised[month], 0)
  }

  stopped
}

pub spec fn Program.stops_after(self, stopped: Plan, plan: Plan, count: Int) -> Bool {
  every month in 0..12 {
    stopped[month]
      == min(plan[month], @promised[month] + max(count - @extras_before(plan, month), 0))
  }
}

// Whether staff could carry out a plan: it has nothing in the past, and every other month is
// between its least and its most.
pub spec fn Program.can_issue(self, plan: Plan) -> Bool {
  every month in 0..12 {
    if month < @first_month() {
      plan[month] == 0
    } else {
      @promised[month] <= plan[month] <= @vouchers
        and plan[month] <= (@own_most[month] else @most_issued_per_month else plan[month])
    }
  }
}

// Staff enter only a total, which is shared evenly. The first households get the odd cents.
pub fn Program.current_payment_cents(self, household: Count) -> Int {
  require household < @housed
  claim 0 <= result <= max_payment_cents

  total = @monthly_payments.units
  total / @housed + Int(household < total % @housed)
}
