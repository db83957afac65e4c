// A batch of the practice trials that are followed exactly.
//
// The search's plans share most of their households. So each month's extras are cut into stretches,
// and a stretch's cost is remembered. It's only followed again to see just where in it a trial
// overspends.
import ./books as lane_books { Books }
import ./chance
import ./lanes { Baseline, BreakingPoint }
import ./model
import ./odds as lane_odds { Odds, Row, block, width }
import ./payments { Affordable }
import ./program { Count, Month, Plan, Program }
import ./risk { BySpan, Cost, Funds, Span }
import ./searchers { Group }
import ./stopping

part proofs/watched

// A month has at most this many stretches, each a whole number of blocks.
const max_stretches = 8

// What a stretch adds, in cents. One that costs over $42 million in some lane isn't remembered.
type Costs { spent: Row<u32> = [0; width], owed: Row<u32> = [0; width] }

inline fn Costs.between(spent: Row<Int>, owed: Row<Int>, after: Books) -> Costs? {
  claim if result is some(costs) {
    every k in 0..width {
      after.spent[k] == spent[k] + costs.spent[k] and after.owed[k] == owed[k] + costs.owed[k]
    }
  }

  var costs = Costs {}, are_whole = true
  for k in 0..width {
    (more_spent, more_owed) = (after.spent[k] - spent[k], after.owed[k] - owed[k])
    (costs.spent[k], costs.owed[k]) = (u32.wrap(more_spent), u32.wrap(more_owed))
    are_whole = are_whole & (costs.spent[k] == more_spent) & (costs.owed[k] == more_owed)
  }

  if are_whole { costs } else { none }
}

// `places` says which trial is in each lane. Any lanes after those are spare.
pub type Watched {
  pub readonly places: List<Size>,
  pub readonly entered: ProofOnly<Program>,
  pub readonly batch: Baseline,
  months: List<Stretches>,
}
  claim @batch.is_for(@entered) and @months.size == 12

  // What's remembered is never stale, and is never another stretch's.
  claim every month, stretches in @months { stretches.are_right(@batch, @entered, month) }

// One month's stretches. `free` vouchers are neither in use nor kept back in any lane, before the
// plan's extras.
type Stretches {
  free: Int,
  length: Size,
  known: List<Costs> = [],  // the cost of the first ones
}

inline fn Stretches.new(batch: Baseline, entered: Program, month: Month) -> Stretches {
  claim result.are_right(batch, entered, month)

  free = batch.books.free_in_every_lane(entered, month) - entered.kept_back(month)
  length = max(min(entered.most_extras(month), free).ceil_div(max_stretches).round_up(block), block)
  Stretches { free, length }
}

pub fn Watched.new(entered: Program, places: [Size], batch: Baseline) -> Watched {
  proved require batch.is_for(entered)
  claim result.entered == entered and result.places == places and result.batch == batch

  months = List.filled_by(12, month => Stretches(batch, entered, month))
  Watched { places, entered: proof_only(entered), batch, months }
}

// How far a plan's extras have been followed. A lane is broken once its point is known.
type Progress {
  books: Books,
  points: Row<BreakingPoint>,
  total: Size,
  issued: Size = 0,
  unbroken: Size = width,
}

// See Baseline.breaking_points, which gives the same answers.
pub simd fn Watched.breaking_points(edit self, entered: Program, plan: Plan) -> Row<BreakingPoint> {
  proved require entered == @entered and entered.can_issue(plan)
  claim @entered == old @entered and @places == old @places and @batch == old @batch
  claim every k, point in result {
    stopping.breaks_at(entered, @batch.odds.trials[k], plan, point.count)
  }

  var progress = Progress(@batch, entered, plan)
  for month in entered.first_month()..12 {
    invariant progress.issued == entered.extras_before(plan, month)
      and progress.is_right(@batch.odds, entered, plan)

    if not @months[month].follow(edit progress, @batch, entered, plan, month) {
      return if progress.unbroken == 0 {
        progress.points
      } else {
        @batch.breaking_points(entered, plan)
      }
    }
  }

  progress.points
}

inline fn Progress.new(batch: Baseline, entered: Program, plan: Plan) -> Progress {
  proved require batch.is_for(entered) and entered.can_issue(plan)
  claim result.issued == entered.extras_before(plan, entered.first_month())
    and result.is_right(batch.odds, entered, plan)

  (funds, total) = (risk.funds(entered), entered.all_extras(plan))
  points = [BreakingPoint { count: total + 1 }; width]
  var progress = Progress { books: batch.books, points, total }
  var first = copy points
  are_over = batch.books.are_over(funds)
  for k in 0..width {
    invariant every done in 0..k { not are_over[done] or first[done].count == 0 }

    if not are_over[k] { continue }
    cost = progress.books.cost(k)
    first[k] = BreakingPoint.soonest(BySpan(span => Int(cost.over(span) <= funds.of(span))))
  }

  proof opening_books(batch, entered, plan)
  progress.retire_overspent(first, batch.odds, entered, plan)
  progress
}

// Follows a month of the plan. Returns false if it stops early, because every lane is broken, or
// because vouchers may run out, when each lane may have its own households.
inline fn Stretches.follow(
  edit self,
  edit progress: Progress,
  batch: Baseline,
  entered: Program,
  plan: Plan,
  month: Month,
) -> Bool {
  proved require batch.is_for(entered)
    and entered.can_issue(plan)
    and month >= entered.first_month()
    and @are_right(batch, entered, month)
  proved require progress.issued == entered.extras_before(plan, month)
    and progress.is_right(batch.odds, entered, plan)
  claim @are_right(batch, entered, month) and progress.is_right(batch.odds, entered, plan)
  claim if result { progress.issued == entered.extras_before(plan, month + 1) }

  (funds, extras) = (risk.funds(entered), entered.extras(plan, month))
  var done = 0, nth = 0
  while done < extras {
    invariant nth >= 0 and 0 <= done <= extras and (done == nth * @length or done == extras)
    invariant progress.issued == entered.extras_before(plan, month) + done

    size = min(extras - done, @length)
    if progress.unbroken == 0 or progress.issued + size > @free { return false }

    spec before = progress
    proof stretch_is_issued(self, batch, entered, plan, month, done, size)
    is_whole = size == min(entered.most_extras(month) - done, @length)
    if is_whole and @known.get(nth) is some(costs) and costs.fit(progress.books, funds) {
      costs.add_to(edit progress.books)
      progress.issued += size
      proof known_stretch_is_right(
        before,
        progress,
        costs,
        batch.odds,
        entered,
        plan,
        newcomer(entered, month, done),
        size,
      )
    } else {
      added = progress.follow(batch.odds, entered, plan, month, done, size)
      if is_whole and @known.size == nth and added is some(costs) {
        if nth == 0 {
          @known.reserve(min(entered.most_extras(month), @free).ceil_div(@length))
        }

        @known.push(costs)
      }
    }

    (done, nth) = (done + size, nth + 1)
  }

  true
}

// Follows `size` of a month's extras, after the first `done`, and returns what they cost.
inline fn Progress.follow(
  edit self,
  odds: Odds,
  entered: Program,
  plan: Plan,
  month: Month,
  done: Count,
  size: Count,
) -> Costs? {
  proved require month >= entered.first_month()
    and entered.promised[month] + done + size <= program.max_vouchers
  proved require @is_right(odds, entered, plan) and @issued + size <= @total
  proved require are_issued(odds, entered, plan, @issued, newcomer(entered, month, done), size)
  claim @is_right(odds, entered, plan) and @issued == old @issued + size
  claim if result is some(costs) {
    costs.are_of(odds, entered, newcomer(entered, month, done), size)
  }

  (spent, owed) = (@books.spent, @books.owed)
  first = chance.newcomer(month, entered.promised[month] + done)
  group = Group { first, month, months_left: entered.search_months, sizes: [u32(size); width] }
  proof lanes.stretch_is_in_model(group, odds, entered)
  spec before = self
  affordable = searchers.follow_and_count(edit @books, odds, entered, group)
  prove every k in 0..width {
    @books.spent[k] == spent[k] + model.shares(entered, odds.trials[k], first, size, :spent)
      and @books.owed[k] == owed[k] + model.shares(entered, odds.trials[k], first, size, :owed)
  }

  added = Costs.between(spent, owed, @books)
  var points = copy @points
  are_over = @books.are_over(risk.funds(entered))
  for k in 0..width {
    if not are_over[k] { continue }
    counts = affordable.counts(k)
    points[k] = BreakingPoint.soonest(BySpan(span => @issued + counts.of(span) + 1))
  }

  @issued += size
  proof points_are_right(before, self, points, group, affordable, odds, entered, plan, size)
  @retire_overspent(points, odds, entered, plan)
  added
}

// Gives each lane that's newly overspent its point, and then more money than any plan could spend,
// so that it needs no more attention.
inline fn Progress.retire_overspent(
  edit self,
  points: Row<BreakingPoint>,
  odds: Odds,
  entered: Program,
  plan: Plan,
) {
  proved require @is_counted() and @awaits(points, odds, entered, plan)
  claim @is_right(odds, entered, plan) and @issued == old @issued

  are_over = @books.are_over(risk.funds(entered))
  if are_over == [false; width] { return }
  for k in 0..width {
    invariant @is_counted() and @total == old @total and @issued == old @issued

    if not are_over[k] or @points[k].count <= @total { continue }
    @points[k] = points[k]
    (@books.spent[k], @books.owed[k], @unbroken) = (-(1 << 60), -(1 << 60), @unbroken - 1)
  }
}

// Whether every lane can add these and not overspend.
inline fn Costs.fit(self, books: Books, funds: Funds) -> Bool {
  claim if result {
    every k in 0..width {
      risk.cover(funds, books.spent[k] + @spent[k], books.owed[k] + @owed[k])
    }
  }

  var is_over = false
  for k in 0..width {
    cost = Cost { spent: books.spent[k] + Int(@spent[k]), owed: books.owed[k] + Int(@owed[k]) }
    is_over = is_over | cost.exceeds(funds)
  }

  not is_over
}

inline fn Costs.add_to(self, edit books: Books) {
  claim every k in 0..width {
    books.spent[k] == (old books).spent[k] + @spent[k]
      and books.owed[k] == (old books).owed[k] + @owed[k]
  }

  for k in 0..width { books.spent[k] += Int(@spent[k]) }
  for k in 0..width { books.owed[k] += Int(@owed[k]) }
}
