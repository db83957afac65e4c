// Holds back money from a search, when the trials are too few for it to aim for less risk.
import ./attempts { Attempt }
import ./checks { Check }
import ./program { Amount, Program, Usd }
import ./risk { BySpan, Span }

// Lowers the funds that the search is given, after a check has failed. The budgets go first,
// since a cent off the reserve is a cent off each year.
pub fn hold_back(edit cautious: Program, entered: Program, failed: Check, attempt: Attempt) {
  (given, real) = (risk.funds(cautious), risk.funds(entered))
  wanted = BySpan(span => {
    costs = failed.run.endings.map(ending => ending.cost.over(span)).sorted()
    lowered(given.of(span), real.of(span), costs, failed.allowed, attempt)
  })

  // With a reserve, the two years together may need a larger cut than theirs add up to. That comes
  // from next year, where a household costs the most.
  cut = BySpan(span => given.of(span) - wanted.of(span))
  more = (cut.both_years - cut.this_year - cut.next_year).clamp(0, cautious.reserve.units)
  cautious.next_year_budget = less(cautious.next_budget(), cut.next_year + more)
  cautious.budget = less(cautious.budget, cut.this_year)

  left = risk.funds(cautious)
  excess = Span.all.map(span => left.of(span) - wanted.of(span)).max() else panic("there are three")
  cautious.reserve = less(cautious.reserve, excess)
}

// Takes as many of the cents as there are.
fn less(amount: Amount, cents: Int) -> Amount { Amount(Usd.units(max(amount.units - cents, 0))) }

// Takes from `given` what the `real` funds lacked for only half the allowed trials to be over them,
// and a margin. Even funds that lacked nothing need that, as the next plan may lean on them more.
// The middle trial's cost is always left, so that one costly trial can't take it all.
fn lowered(given: Int, real: Int, costs: [Int], allowed: Size, attempt: Attempt) -> Int {
  (middle, high) = (costs[costs.size / 2], costs[costs.size * 95 / 100])
  lacked = max(costs[costs.size - 1 - allowed / 2] - real, 0)
  margin = (high - middle) * attempt.margin_percent / 100
  min(max(given - lacked - margin, middle), given)
}
