// Why the lanes' outcomes and breaking points are the model's.
part of lanes

pub proof fn fills_as_the_model_does(outcome: Outcome, entered: Program, trial: Trial, plan: Plan) {
  require outcome.is_of(entered, trial, plan)
  claim outcome.fills(entered.promised) == model.fills_promises(entered, trial, plan)
}

pub proof fn move_ins_are_the_models(outcome: Outcome, entered: Program, trial: Trial, plan: Plan) {
  require outcome.is_of(entered, trial, plan)
  claim outcome.move_ins() == model.move_ins(entered, trial, plan)
}

// Any run of a month's newcomers is a group that the model knows.
pub proof fn stretch_is_in_model(group: Group, odds: Odds, entered: Program) {
  spec nth = group.first - (group.month + 1) * (1 << 20)

  require group.month >= entered.first_month(), group.months_left == entered.search_months
  require every size in group.sizes { 0 <= nth <= (1 << 20) - size }

  claim group.is_in_model(odds, entered)
}

// A figure, with every promise, and the plan's extras from before `month`.
spec fn stopped_at(
  entered: Program,
  trial: Trial,
  plan: Plan,
  month: Int,
  figure: model.Figure,
) -> Int {
  stopping.after(entered, trial, plan, entered.extras_before(plan, month), figure)
}

spec fn are_stopped_at(
  books: Books,
  lane: Int,
  entered: Program,
  trial: Trial,
  plan: Plan,
  month: Int,
) -> Bool {
  0 <= lane < width and every figure: model.Figure {
    if lane_books.is_kept(figure) {
      books.figure(lane, figure) == stopped_at(entered, trial, plan, month, figure)
    }
  }
}

// `count` is the fewest extras from before `month` that are over one budget, or all of them
// plus 1.
spec fn is_point(
  entered: Program,
  trial: Trial,
  plan: Plan,
  month: Int,
  figure: model.Figure,
  count: Int,
) -> Bool {
  budget = stopping.budget(entered, figure)
  if stopped_at(entered, trial, plan, month, figure) <= budget {
    return count == entered.extras_before(plan, month) + 1
  }

  0 <= count <= entered.extras_before(plan, month)
    and stopping.after(entered, trial, plan, count, figure) > budget
    and (count == 0 or stopping.after(entered, trial, plan, count - 1, figure) <= budget)
}

spec fn are_points(
  entered: Program,
  trial: Trial,
  plan: Plan,
  month: Int,
  this_year: Int,
  next_year: Int,
) -> Bool {
  is_point(entered, trial, plan, month, :spent, this_year)
    and is_point(entered, trial, plan, month, :owed, next_year)
}

proof fn point_moves_on(
  group: Group,
  lane: Int,
  entered: Program,
  trial: Trial,
  plan: Plan,
  figure: model.Figure,
  point: Int,
  count: Int,
  done: Int,
) {
  spec month = group.month
  spec budget = stopping.budget(entered, figure)

  require 0 <= lane < width, figure is :spent | :owed
  require month >= entered.first_month(), group.first == stopping.first_extra(entered, month)
  require group.sizes[lane] == stopping.extras_issued(entered, trial, plan, month),
    group.sizes[lane] <= done
  require group.affords(
    lane,
    entered,
    trial,
    figure,
    budget - stopped_at(entered, trial, plan, month, figure),
    count,
    done,
  )
  require is_point(entered, trial, plan, month, figure, point)

  spec more = if stopped_at(entered, trial, plan, month + 1, figure) > budget {
    count
  } else {
    entered.extras(plan, month)
  }

  claim is_point(entered, trial, plan, month + 1, figure, point + more)

  size = Int(group.sizes[lane])
  stopping.within_month(entered, trial, plan, month, entered.extras(plan, month))
  stopping.shares_only_grow(entered, trial, group.first, min(size, count), size)
  if count < size {
    stopping.within_month(entered, trial, plan, month, count)
    stopping.within_month(entered, trial, plan, month, count + 1)
  }
}

proof fn points_move_on(
  group: Group,
  affordable: payments.Affordable,
  before: Books,
  after: Books,
  odds: Odds,
  entered: Program,
  plan: Plan,
  lane: Int,
  this_year: Int,
  next_year: Int,
) {
  require 0 <= lane < width

  spec trial = odds.trials[lane]
  spec month = group.month

  require month >= entered.first_month(), group.first == stopping.first_extra(entered, month)
  require group.sizes[lane] == stopping.extras_issued(entered, trial, plan, month),
    group.sizes[lane] <= affordable.counted
  require are_stopped_at(before, lane, entered, trial, plan, month),
    after.add_shares(before, lane, entered, trial, group.first, group.sizes[lane])
  require group.is_counted_in(lane, affordable, before, odds, entered)
  require are_points(entered, trial, plan, month, this_year, next_year)

  spec now = if after.spent[lane] > stopping.budget(entered, :spent) {
    affordable.counts(lane).0
  } else {
    entered.extras(plan, month)
  }

  spec later = if after.owed[lane] > stopping.budget(entered, :owed) {
    affordable.counts(lane).1
  } else {
    entered.extras(plan, month)
  }

  claim are_points(entered, trial, plan, month + 1, this_year + now, next_year + later)

  (paid_now, paid_later) = affordable.counts(lane)
  stopping.within_month(entered, trial, plan, month, entered.extras(plan, month))
  point_moves_on(group, lane, entered, trial, plan, :spent, this_year, paid_now, affordable.counted)
  point_moves_on(
    group, lane, entered, trial, plan, :owed, next_year, paid_later, affordable.counted,
  )
}

proof fn first_point_breaks(
  entered: Program,
  trial: Trial,
  plan: Plan,
  month: Int,
  this_year: Int,
  next_year: Int,
) {
  require entered.first_month() <= month <= 12,
    are_points(entered, trial, plan, month, this_year, next_year)
  require month == 12 or min(this_year, next_year) <= entered.extras_before(plan, month)
  claim stopping.breaks_at(entered, trial, plan, min(this_year, next_year))

  stopping.costs_only_grow(entered, trial, plan, min(this_year, next_year) - 1, this_year - 1)
  stopping.costs_only_grow(entered, trial, plan, min(this_year, next_year) - 1, next_year - 1)
}
