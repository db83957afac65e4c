// When a trial counts as overspent, and how many of them a limit allows.
import ./model
import ./program { Hundredths, Program }

// The highest chance of overspending that staff accept, as a percentage.
pub type Limit = Hundredths where 0 < it < 100, "must be above 0 and below 100"

// What a trial spends this year and owes for the next, or the budgets for those. Both are in cents.
pub data Cost { spent: Int, owed: Int }

pub fn budgets(entered: Program) -> Cost {
  Cost { spent: entered.budget.units, owed: entered.next_budget().units }
}

pub inline fn Cost.is_over(self, budgets: Cost) -> Bool {
  claim result == (@spent > budgets.spent or @owed > budgets.owed)

  (@spent > budgets.spent) | (@owed > budgets.owed)
}

// The stretches of time that a cost is held to a limit over.
pub type Span = this_year | next_year | both_years

// A value for each span.
pub data BySpan<T> { this_year: T, next_year: T, both_years: T }

pub inline fn BySpan.new<T>(value: fn(Span) -> T) -> BySpan<T> {
  BySpan {
    this_year: value(:this_year),
    next_year: value(:next_year),
    both_years: value(:both_years),
  }
}

pub inline fn BySpan.of(self, span: Span) -> edit T {
  match span {
    :this_year => @this_year
    :next_year => @next_year
    :both_years => @both_years
  }
}

// A loop over `Span.all` would do the same, but makes slower vector code.
pub inline fn BySpan.edit_each(edit self, change: fn(Span, edit T)) {
  change(:this_year, edit @this_year)
  change(:next_year, edit @next_year)
  change(:both_years, edit @both_years)
}

pub spec fn least(values: BySpan<Int>) -> Int {
  min(min(values.this_year, values.next_year), values.both_years)
}

pub inline fn Cost.over(self, span: Span) -> Int {
  claim result == span.cents(@spent, @owed)

  match span {
    :this_year => @spent
    :next_year => @owed
    :both_years => @spent + @owed
  }
}

// The most cents that a trial may cost. Either year may use the whole reserve, but the two together
// have it only once.
pub type Funds = BySpan<Int>

pub fn funds(entered: Program) -> Funds {
  claim every spent: Int {
    every owed: Int {
      cover(result, spent, owed) == (model.shortfall(entered, spent, owed) <= entered.reserve.units)
    }
  }

  (given, reserve) = (budgets(entered), entered.reserve.units)
  Funds {
    this_year: given.spent + reserve,
    next_year: given.owed + reserve,
    both_years: given.spent + given.owed + reserve,
  }
}

pub spec fn Span.cents(self, spent: Int, owed: Int) -> Int {
  match self {
    :this_year => spent
    :next_year => owed
    :both_years => spent + owed
  }
}

pub spec fn cover(funds: Funds, spent: Int, owed: Int) -> Bool {
  spent <= funds.this_year and owed <= funds.next_year and spent + owed <= funds.both_years
}

pub inline fn Cost.exceeds(self, funds: Funds) -> Bool {
  claim result == not cover(funds, @spent, @owed)

  (@spent > funds.this_year) | (@owed > funds.next_year) | (@spent + @owed > funds.both_years)
}

// Returns the largest count of overspent trials that's still good evidence of a true chance below
// `chance`: if it were `chance`, so few would be seen at most `doubt` of the time. This is the
// exact binomial test. Returns none if there are too few trials for even a count of 0 to be enough.
pub fn allowance(trials: Size, chance: F64, doubt: F64) -> Size? {
  require 0.0 <= chance < 1.0

  // The first terms are too small for a float, so each is kept as its logarithm.
  var log_term = F64(trials) * (1.0 - chance).ln(), total = 0.0
  var allowed: Size? = none
  for count in 0..trials {
    total += log_term.exp()
    if total > doubt { break }
    allowed = count
    log_term += (F64(trials - count) / F64(count + 1) * chance / (1.0 - chance)).ln()
  }

  allowed
}
