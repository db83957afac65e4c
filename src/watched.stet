// A batch of the practice trials that are followed exactly.
//
// The search's plans share most of their households. So each month's are cut into stretches, and a
// stretch's cost is remembered. It's only followed again to see just where in it a trial
// overspends.
import ./books as lane_books { Books }
import ./chance
import ./lanes { Batch, BreakingPoint }
import ./odds { Row, block, width }
import ./program { Month, Plan, Program }
import ./risk { Cost }
import ./searchers { Group }

// A month has at most this many stretches, each a whole number of blocks.
const max_stretches = 8

// What a stretch adds, in cents. One that costs over $42 million in some lane isn't remembered.
type Costs { spent: Row<u32> = [0; width], owed: Row<u32> = [0; width] }

inline fn Costs.between(spent: Row<Int>, owed: Row<Int>, after: Books) -> Costs? {
  var costs = Costs {}, all_bits = 0
  for k in 0..width {
    (more_spent, more_owed) = (after.spent[k] - spent[k], after.owed[k] - owed[k])
    (costs.spent[k], costs.owed[k]) = (u32.wrap(more_spent), u32.wrap(more_owed))
    all_bits |= more_spent | more_owed
  }

  if all_bits <= u32.max_value() { costs } else { none }
}

// `places` says which trial is in each lane. Any lanes after those are spare.
pub type Watched {
  pub readonly places: List<Size>,
  pub readonly entered: ProofOnly<Program>,
  pub readonly batch: Batch,
  known: List<List<Costs>>,  // the cost of each month's first stretches
}
  claim @batch.is_for(@entered)

pub fn Watched.new(entered: Program, places: [Size], batch: Batch) -> Watched {
  proved require batch.is_for(entered)
  claim result.entered == entered and result.places == places and result.batch == batch

  Watched {
    places,
    entered: proof_only(entered),
    batch,
    known: List.filled_by(12, _ => List<Costs>()),
  }
}

// See Batch.breaking_points, which gives the same answers.
pub simd fn Watched.breaking_points(edit self, entered: Program, plan: Plan) -> Row<BreakingPoint> {
  proved require entered == @entered and entered.can_issue(plan)
  claim @entered == old @entered and @places == old @places and @batch == old @batch

  budgets = risk.budgets(entered)
  var books = copy @batch.before_plan, issued = 0
  var points = [BreakingPoint { count: plan.sum() + 1, only_this_year: false }; width]
  var unbroken = width - retire_overspent(edit books, budgets, (k, cost) => {
    points[k] = BreakingPoint { count: 0, only_this_year: cost.owed <= budgets.owed }
  })

  for month in entered.first_month()..12 {
    free = @batch.before_plan.free_in_every_lane(entered, month)
    length = max(min(entered.pace(), free).ceil_div(max_stretches).round_up(block), block)
    edit known = @known[month]
    for nth in 0..plan[month].ceil_div(length) {
      if unbroken == 0 { return points }
      size = min(plan[month] - nth * length, length)

      // If vouchers may run out, each lane may have its own households.
      if issued + size > free { return @batch.breaking_points(entered, plan) }

      is_whole = size == min(entered.pace() - nth * length, length)
      if is_whole and known.get(nth) is some(costs) and costs.fit(books, budgets) {
        costs.add_to(edit books)
      } else {
        (spent, owed) = (books.spent, books.owed)
        first = chance.newcomer(month, nth * length)
        group = Group {
          first,
          month,
          months_left: entered.search_months,
          sizes: [u32(size); width],
        }

        prove group.is_in_model(@batch.odds, entered) by {
          lanes.stretch_is_in_model(group, @batch.odds, entered)
        }

        affordable = searchers.follow_and_count(edit books, @batch.odds, entered, group)
        if is_whole and known.size == nth and Costs.between(spent, owed, books) is some(added) {
          if nth == 0 { known.reserve(min(entered.pace(), free).ceil_div(length)) }
          known.push(added)
        }

        unbroken -= retire_overspent(edit books, budgets, (k, _) => {
          (this_year, next_year) = affordable.counts(k)
          count = issued + min(this_year, next_year) + 1
          points[k] = BreakingPoint { count, only_this_year: this_year < next_year }
        })
      }

      issued += size
    }
  }

  points
}

// Passes `note` each lane that's overspent, and then gives that lane more money than any plan could
// spend, so that it needs no more attention. Returns how many there were.
inline fn retire_overspent(edit books: Books, budgets: Cost, note: fn(Int, Cost)) -> Size {
  if (Costs {}).fit(books, budgets) { return 0 }
  var count = 0
  for k in 0..width {
    if not books.cost(k).is_over(budgets) { continue }
    note(k, books.cost(k))
    (books.spent[k], books.owed[k], count) = (-(1 << 62), -(1 << 62), count + 1)
  }

  count
}

// Whether every lane can add these and be within both budgets.
inline fn Costs.fit(self, books: Books, budgets: Cost) -> Bool {
  var signs = 0
  for k in 0..width { signs |= budgets.spent - books.spent[k] - Int(@spent[k]) }
  for k in 0..width { signs |= budgets.owed - books.owed[k] - Int(@owed[k]) }
  signs >= 0
}

inline fn Costs.add_to(self, edit books: Books) {
  for k in 0..width { books.spent[k] += Int(@spent[k]) }
  for k in 0..width { books.owed[k] += Int(@owed[k]) }
}
