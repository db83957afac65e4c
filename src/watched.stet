// A batch of the practice trials that are followed exactly.
//
// The search's plans share most of their households. So each month's are cut into stretches, and a
// stretch's cost is remembered. It's only followed again to see just where in it a trial
// overspends.
import masks
import ./books as lane_books { Books }
import ./chance
import ./lanes { Batch, BreakingPoint }
import ./odds { Row, block, width }
import ./program { Month, Plan, Program }
import ./risk { Cost }
import ./searchers { Group }

// A month has at most this many stretches, each a whole number of blocks.
const max_stretches = 8

type Costs { spent: Row<Int>, owed: Row<Int> }

// `places` says which trial is in each lane. Any lanes after those are spare.
pub type Watched {
  pub readonly places: List<Size>,
  batch: Batch,
  known: List<List<Costs>>,  // the cost of each month's first stretches
}

pub fn Watched.new(places: [Size], batch: Batch) -> Watched {
  Watched { places, batch, known: List.filled_by(12, _ => List<Costs>()) }
}

// See Batch.breaking_points, which gives the same answers.
pub simd fn Watched.breaking_points(edit self, entered: Program, plan: Plan) -> Row<BreakingPoint> {
  budgets = risk.budgets(entered)
  var books = copy @batch.before_plan, issued = 0
  var unbroken = lanes_within(books, budgets)
  var points = [BreakingPoint { count: plan.sum() + 1, only_this_year: false }; width]
  for k in 0..width {
    if (unbroken >> k) & 1 == 0 {
      points[k] = BreakingPoint { count: 0, only_this_year: books.owed[k] <= budgets.owed }
    }
  }

  for month in entered.first_month()..12 {
    free = @batch.before_plan.free_in_every_lane(entered, month)
    length = max(min(entered.pace(), free).ceil_div(max_stretches).round_up(block), block)
    for first in 0..plan[month] by length {
      if unbroken == 0 { return points }
      size = min(plan[month] - first, length)

      // If vouchers may run out, each lane may have its own households.
      if issued + size > free { return @batch.breaking_points(entered, plan) }

      is_whole = size == length or first + size == entered.pace()
      if is_whole
          and @known[month].get(first / length) is some(costs)
          and add_if_within(edit books, costs, budgets, unbroken) {
        issued += size
        continue
      }

      before = Costs { spent: books.spent, owed: books.owed }
      group = Group {
        first: chance.newcomer(month, first),
        month,
        months_left: entered.search_months,
        sizes: [u32(size); width],
      }

      affordable = searchers.follow_and_count(edit books, @batch.odds, entered, group)
      if is_whole and @known[month].size == first / length {
        var costs = copy before
        for k in 0..width { costs.spent[k] = books.spent[k] -% before.spent[k] }
        for k in 0..width { costs.owed[k] = books.owed[k] -% before.owed[k] }
        @known[month].push(costs)
      }

      var breaking = u64(unbroken & ~lanes_within(books, budgets))
      unbroken &= lanes_within(books, budgets)
      while breaking != 0 {
        k = masks.first_set_bit(breaking)
        (this_year, next_year) = affordable.counts(k)
        points[k] = BreakingPoint {
          count: issued + min(this_year, next_year) + 1,
          only_this_year: this_year < next_year,
        }

        breaking = masks.clear_first_set_bit(breaking)
      }

      issued += size
    }
  }

  points
}

inline fn lanes_within(books: Books, budgets: Cost) -> u32 {
  masks.bitmask_x32(k => not books.cost(k).is_over(budgets))
}

// Adds the costs, unless that would take any of these lanes over a budget.
inline fn add_if_within(edit books: Books, costs: Costs, budgets: Cost, lanes_wanted: u32) -> Bool {
  over = masks.bitmask_x32(
    k => Cost {
      spent: books.spent[k] +% costs.spent[k],
      owed: books.owed[k] +% costs.owed[k],
    }.is_over(budgets)
  )
  if over & lanes_wanted != 0 { return false }
  for k in 0..width { books.spent[k] = books.spent[k] +% costs.spent[k] }
  for k in 0..width { books.owed[k] = books.owed[k] +% costs.owed[k] }
  true
}
