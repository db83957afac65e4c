// Thirty-two trials side by side, one in each SIMD lane. They give the ledger's answers to the
// cent.
//
// The ledger steps through the months. Here a household's luck is compared with a table of odds,
// which gives the months when it moves in and out, and its payments are then multiplied out.
// Households that were there before the plan are followed once, and shared by every plan.
import ./books as lane_books { Books }
import ./chance { Chance, Trial }
import ./model
import ./odds as lane_odds { Odds, Row, width }
import ./payments { Affordable }
import ./program { Month, Plan, Program }
import ./risk { BySpan, Cost, Funds, Span }
import ./searchers { Group }
import ./stopping
import ./tenants

part proofs/lanes

// `cost` and `issued` are as in the ledger's Year, and `finds` is as in the Trial.
pub data Outcome { cost: Cost, issued: [u32; 12], finds: Chance }

// How many households are expected to move in with the plan's vouchers, times `chance.certain`.
pub fn Outcome.move_ins(self) -> Int { @issued.sum(count => Int(count)) * Int(@finds) }

pub fn Outcome.fills(self, promised: Plan) -> Bool {
  every month in 0..12 { @issued[month] >= promised[month] }
}

pub data Batch { odds: Odds, before_plan: Books }

// Each lane's books are the model's for its trial, before any plan.
pub spec fn Batch.is_for(self, entered: Program) -> Bool {
  every k in 0..width { @before_plan.are_before_plan(k, entered, @odds.trials[k]) }
}

pub spec fn Outcome.is_of(self, entered: Program, trial: Trial, plan: Plan) -> Bool {
  @cost.spent == model.total(entered, trial, plan, :spent)
    and @cost.owed == model.total(entered, trial, plan, :owed)
    and @finds == trial.finds
    and every month in 0..12 { @issued[month] == model.issued(entered, trial, plan, month) }
}

pub const blank_trials = [chance.blank_trial; width]

// Lane k has the trial numbered `first + k`.
pub fn numbered_trials(entered: Program, seed: u64, first: Size) -> Row<Trial> {
  claim every k in 0..width { result[k] == model.numbered(entered, seed, first + k) }

  var trials = blank_trials
  for k in 0..width { trials[k] = Trial(entered, seed, first + k) }
  trials
}

pub fn Batch.new(entered: Program, trials: Row<Trial>) -> Batch {
  claim result.odds.trials == trials and result.is_for(entered)

  odds = Odds(trials)
  var books = Books { spent: [entered.spent_so_far.units; width] }
  spec opening = books
  tenants.follow(edit books, odds, entered)

  var first: Int = entered.housed
  for searched, count in entered.searching {
    invariant first == model.households_before(entered, searched)
    invariant every k in 0..width { books.add_shares(opening, k, entered, trials[k], 0, first) }

    group = Group {
      first,
      month: entered.first_month(),
      months_left: entered.search_months - searched,
      sizes: [u32(count); width],
    }

    prove every k in 0..width {
      model.search_together(entered, trials[k], first, count, group.month, group.months_left)
    } by {
      model.earlier_searchers(entered, trials[k], searched)
    }

    searchers.follow(edit books, odds, entered, group)

    first += count
  }

  Batch { odds, before_plan: books }
}

pub fn Batch.run(self, entered: Program, plan: Plan) -> [Outcome; width] {
  proved require @is_for(entered)
  claim every k, outcome in result { outcome.is_of(entered, @odds.trials[k], plan) }
  claim every outcome in result {
    every month in 0..12 { outcome.issued[month] <= plan[month] }
  }

  var books = @before_plan
  var outcomes = [Outcome { cost: Cost { spent: 0, owed: 0 }, issued: [0; 12], finds: 0 }; width]
  for month in entered.first_month()..12 {
    invariant every k in 0..width { books.are_up_to(k, entered, @odds.trials[k], plan, month) }
    invariant every k in 0..width {
      every other in 0..12 {
        outcomes[k].issued[other]
          == if other < month { model.issued(entered, @odds.trials[k], plan, other) } else { 0 }
      }
    }

    group = @newcomers(books, entered, plan, month)
    searchers.follow(edit books, @odds, entered, group)
    for k in 0..width { outcomes[k].issued[month] = group.sizes[k] }
  }

  for k in 0..width {
    (outcomes[k].cost, outcomes[k].finds) = (books.cost(k), @odds.finds[k])
  }

  outcomes
}

// The books once the promises are issued, as far as vouchers are free.
pub fn Batch.with_promises(self, entered: Program) -> Books {
  proved require @is_for(entered)
  claim every k in 0..width {
    result.are_up_to(k, entered, @odds.trials[k], entered.promised, 12)
  }

  var books = @before_plan
  for month in entered.first_month()..12 {
    invariant every k in 0..width {
      books.are_up_to(k, entered, @odds.trials[k], entered.promised, month)
    }

    if entered.promised[month] == 0 { continue }
    searchers.follow(
      edit books,
      @odds,
      entered,
      @newcomers(books, entered, entered.promised, month),
    )
  }

  books
}

// A batch whose books already have the whole year's promises. Those are filled alike whatever the
// plan, so only its extras are left to follow.
pub data Baseline { odds: Odds, books: Books }

pub spec fn Baseline.is_for(self, entered: Program) -> Bool {
  every k in 0..width {
    @books.are_up_to(k, entered, @odds.trials[k], entered.promised, 12)
  }
}

pub fn Baseline.new(batch: Batch, entered: Program) -> Baseline {
  proved require batch.is_for(entered)
  claim result.odds == batch.odds and result.is_for(entered)

  Baseline { odds: batch.odds, books: batch.with_promises(entered) }
}

pub type Vouchers = Int where 0 <= it <= 12 * program.max_vouchers + 1

pub data BreakingPoint {
  count: Vouchers,  // the fewest of a plan's first extras that overspend, or all of them plus 1
  span: Span = :next_year,  // whose funds they exceed
}

// For each span, the fewest of the extras so far that exceed its funds, or all of them plus 1.
pub type Points = BySpan<Int>

// One extra may exceed several spans' funds at once. Next year is blamed first, since saving money
// this year, as the search does by waiting, wouldn't make room for that extra. Both years come
// last, so without a reserve it's never them. See `commonest_span` for ties between trials.
const blame_order: [Span; 3] = [:next_year, :this_year, :both_years]

pub inline fn BreakingPoint.soonest(points: Points) -> BreakingPoint {
  claim result.count == risk.least(points)

  span = blame_order.min_by(other => points.of(other)) else panic("there are three")
  BreakingPoint { count: points.of(span), span }
}

// The books have every promise, but only the extras of the months that have been followed.
type Followed { books: Books, points: BySpan<Row<Int>> }

inline fn Followed.points_in(self, lane: Int) -> Points {
  require 0 <= lane < width

  BySpan(span => @points.of(span)[lane])
}

// A later extra only adds to the cost, so this one pass answers for every stopping point.
pub simd fn Baseline.breaking_points(self, entered: Program, plan: Plan) -> Row<BreakingPoint> {
  proved require @is_for(entered) and entered.can_issue(plan)
  claim every k, point in result {
    stopping.breaks_at(entered, @odds.trials[k], plan, point.count)
  }

  funds = risk.funds(entered)
  var followed = Followed(self, entered, proof_only(plan)), month: Int = entered.first_month()
  while month < 12 and not followed.books.are_all_over(funds) {
    invariant followed.is_up_to(@odds, entered, plan, month)

    followed.add_extras(self, entered, plan, month)
    month += 1
  }

  prove every k in 0..width {
    stopping.breaks_at(entered, @odds.trials[k], plan, risk.least(followed.points_in(k)))
  } by {
    first_point_breaks(entered, @odds.trials[k], plan, month, followed.points_in(k))
  }

  var points = [BreakingPoint { count: 0 }; width]
  for k in 0..width { points[k] = BreakingPoint.soonest(followed.points_in(k)) }
  points
}

inline fn Followed.new(baseline: Baseline, entered: Program, plan: ProofOnly<Plan>) -> Followed {
  proved require baseline.is_for(entered) and entered.can_issue(plan)
  claim result.is_up_to(baseline.odds, entered, plan, entered.first_month())

  (books, funds) = (baseline.books, risk.funds(entered))
  followed = Followed { books, points: BySpan(span => opening_points(books, funds, span)) }
  prove every k in 0..width {
    followed.is_up_to_in(k, baseline.odds, entered, plan, entered.first_month())
  } by {
    stopping.before_any_extra(entered, baseline.odds.trials[k], plan)
  }

  followed
}

// There are no extras so far, so a point is 0 if the promises exceed the funds, and otherwise 1.
inline fn opening_points(books: Books, funds: Funds, span: Span) -> Row<Int> {
  claim every k in 0..width {
    result[k] == Int(span.cents(books.spent[k], books.owed[k]) <= funds.of(span))
  }

  var points = [0; width]
  for k in 0..width { points[k] = Int(books.cost(k).over(span) <= funds.of(span)) }
  points
}

inline fn Followed.add_extras(
  edit self,
  baseline: Baseline,
  entered: Program,
  plan: Plan,
  month: Month,
) {
  spec odds = baseline.odds
  proved require month >= entered.first_month() and @is_up_to(odds, entered, plan, month)
  claim @is_up_to(odds, entered, plan, month + 1)

  (funds, extras) = (risk.funds(entered), entered.extras(plan, month))
  if extras == 0 { return }

  group = baseline.extra_newcomers(@books, entered, plan, month)
  spec before = self
  affordable = searchers.follow_and_count(edit @books, baseline.odds, entered, group)
  @points = BySpan(span => @moved_points(span, funds, affordable, extras))
  prove every k in 0..width { @is_up_to_in(k, odds, entered, plan, month + 1) } by {
    points_move_on(group, affordable, before, self, odds, entered, plan, k)
  }
}

// A point moves on by the month's extras that fit in its span's funds.
inline fn Followed.moved_points(
  self,
  span: Span,
  funds: Funds,
  affordable: Affordable,
  extras: Int,
) -> Row<Int> {
  claim every k in 0..width {
    is_over = span.cents(@books.spent[k], @books.owed[k]) > funds.of(span)
    result[k] == @points.of(span)[k] + if is_over { affordable.counts(k).of(span) } else { extras }
  }

  var counts = [0; width], points = @points.of(span)
  for k in 0..width { counts[k] = affordable.counts(k).of(span) }
  for k in 0..width {
    points[k] += if @books.cost(k).over(span) > funds.of(span) { counts[k] } else { extras }
  }

  points
}

fn Batch.newcomers(self, books: Books, entered: Program, plan: Plan, month: Month) -> Group {
  proved require month >= entered.first_month()
  proved require every k in 0..width { books.are_up_to(k, entered, @odds.trials[k], plan, month) }
  claim result.is_in_model(@odds, entered)
    and result.month == month
    and result.first == model.first_newcomer(month)
  claim every k in 0..width {
    result.sizes[k] == model.issued(entered, @odds.trials[k], plan, month)
  }

  prove every k in 0..width {
    books.held[month][k] == model.up_to(entered, @odds.trials[k], plan, month, :in_use(month))
      and model.search_together(
        entered,
        @odds.trials[k],
        model.first_newcomer(month),
        chance.intake_size,
        month,
        entered.search_months,
      )
  } by {
    model.newcomers(entered, @odds.trials[k], month)
  }

  (promised, kept_back) = (u32(entered.promised[month]), u32(entered.kept_back(month)))
  var sizes = [u32(0); width]
  for k in 0..width {
    free = u32(entered.vouchers) - books.held[month][k]
    sizes[k] = min(u32(plan[month]), max(min(promised, free), free.saturating_sub(kept_back)))
  }

  Group { first: chance.newcomer(month, 0), month, months_left: entered.search_months, sizes }
}

// The books already count the month's promise among the vouchers that are in use.
fn Baseline.extra_newcomers(
  self,
  books: Books,
  entered: Program,
  plan: Plan,
  month: Month,
) -> Group {
  proved require month >= entered.first_month()
  proved require every k in 0..width {
    are_stopped_at(books, k, entered, @odds.trials[k], plan, month)
  }

  claim result.is_in_model(@odds, entered)
    and result.month == month
    and result.first == stopping.first_extra(entered, month)
  claim every k in 0..width {
    result.sizes[k] == stopping.extras_issued(entered, @odds.trials[k], plan, month)
  }

  prove every k in 0..width {
    spare = entered.vouchers - books.held[month][k] - entered.promised_from(month + 1)
    stopping.extras_issued(entered, @odds.trials[k], plan, month)
      == min(entered.extras(plan, month), max(spare, 0))
  } by {
    stopping.extras_take_spares(entered, @odds.trials[k], plan, month)
  }

  (extras, kept_back) = (u32(entered.extras(plan, month)), u32(entered.kept_back(month)))
  var sizes = [u32(0); width]
  for k in 0..width {
    free = u32(entered.vouchers) - books.held[month][k]
    sizes[k] = min(extras, free.saturating_sub(kept_back))
  }

  first = chance.newcomer(month, entered.promised[month])
  group = Group { first, month, months_left: entered.search_months, sizes }
  proof stretch_is_in_model(group, @odds, entered)
  group
}
