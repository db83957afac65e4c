// Why the lanes' outcomes and breaking points are the model's.
part of lanes

pub proof fn fills_as_the_model_does(outcome: Outcome, entered: Program, trial: Trial, plan: Plan) {
  require outcome.is_of(entered, trial, plan)
  claim outcome.fills(entered.promised) == model.fills_promises(entered, trial, plan)
}

pub proof fn move_ins_are_the_models(outcome: Outcome, entered: Program, trial: Trial, plan: Plan) {
  require outcome.is_of(entered, trial, plan)
  claim outcome.move_ins() == model.move_ins(entered, trial, plan)
}

// Any run of a month's newcomers is a group that the model knows.
pub proof fn stretch_is_in_model(group: Group, odds: Odds, entered: Program) {
  spec nth = group.first - (group.month + 1) * (1 << 20)

  require group.month >= entered.first_month(), group.months_left == entered.search_months
  require every size in group.sizes { 0 <= nth <= (1 << 20) - size }

  claim group.is_in_model(odds, entered)
}

// A figure, with every promise, and the plan's extras from before `month`.
spec fn stopped_at(
  entered: Program,
  trial: Trial,
  plan: Plan,
  month: Int,
  figure: model.Figure,
) -> Int {
  stopping.after(entered, trial, plan, entered.extras_before(plan, month), figure)
}

spec fn are_stopped_at(
  books: Books,
  lane: Int,
  entered: Program,
  trial: Trial,
  plan: Plan,
  month: Int,
) -> Bool {
  0 <= lane < width and every figure: model.Figure {
    if lane_books.is_kept(figure) {
      books.figure(lane, figure) == stopped_at(entered, trial, plan, month, figure)
    }
  }
}

// `count` is the fewest extras from before `month` that exceed one span's funds, or all of them
// plus 1.
spec fn is_point(
  entered: Program,
  trial: Trial,
  plan: Plan,
  month: Int,
  span: Span,
  count: Int,
) -> Bool {
  most = risk.funds(entered).cents(span)
  if stopping.cost(entered, trial, plan, entered.extras_before(plan, month), span) <= most {
    return count == entered.extras_before(plan, month) + 1
  }

  0 <= count <= entered.extras_before(plan, month)
    and stopping.cost(entered, trial, plan, count, span) > most
    and (count == 0 or stopping.cost(entered, trial, plan, count - 1, span) <= most)
}

spec fn are_points(
  entered: Program,
  trial: Trial,
  plan: Plan,
  month: Int,
  this_year: Int,
  next_year: Int,
  both_years: Int,
) -> Bool {
  is_point(entered, trial, plan, month, :this_year, this_year)
    and is_point(entered, trial, plan, month, :next_year, next_year)
    and is_point(entered, trial, plan, month, :both_years, both_years)
}

proof fn point_moves_on(
  group: Group,
  lane: Int,
  entered: Program,
  trial: Trial,
  plan: Plan,
  span: Span,
  point: Int,
  count: Int,
  done: Int,
) {
  spec month = group.month
  spec most = risk.funds(entered).cents(span)

  require 0 <= lane < width
  require month >= entered.first_month(), group.first == stopping.first_extra(entered, month)
  require group.sizes[lane] == stopping.extras_issued(entered, trial, plan, month),
    group.sizes[lane] <= done
  require group.affords(
    lane,
    entered,
    trial,
    span,
    most - stopping.cost(entered, trial, plan, entered.extras_before(plan, month), span),
    count,
    done,
  )
  require is_point(entered, trial, plan, month, span, point)

  spec more = if stopping.cost(entered, trial, plan, entered.extras_before(plan, month + 1), span)
      > most {
    count
  } else {
    entered.extras(plan, month)
  }

  claim is_point(entered, trial, plan, month + 1, span, point + more)

  size = Int(group.sizes[lane])
  stopping.within_month(entered, trial, plan, month, entered.extras(plan, month))
  stopping.shares_only_grow(entered, trial, group.first, min(size, count), size)
  if count < size {
    stopping.within_month(entered, trial, plan, month, count)
    stopping.within_month(entered, trial, plan, month, count + 1)
  }
}

proof fn points_move_on(
  group: Group,
  affordable: payments.Affordable,
  before: Books,
  after: Books,
  odds: Odds,
  entered: Program,
  plan: Plan,
  lane: Int,
  this_year: Int,
  next_year: Int,
  both_years: Int,
) {
  require 0 <= lane < width

  spec trial = odds.trials[lane]
  spec month = group.month

  require month >= entered.first_month(), group.first == stopping.first_extra(entered, month)
  require group.sizes[lane] == stopping.extras_issued(entered, trial, plan, month),
    group.sizes[lane] <= affordable.counted
  require are_stopped_at(before, lane, entered, trial, plan, month),
    after.add_shares(before, lane, entered, trial, group.first, group.sizes[lane])
  require group.is_counted_in(lane, affordable, before, odds, entered)
  require are_points(entered, trial, plan, month, this_year, next_year, both_years)

  spec now = if after.spent[lane] > risk.funds(entered).this_year {
    affordable.counts(lane).0
  } else {
    entered.extras(plan, month)
  }

  spec later = if after.owed[lane] > risk.funds(entered).next_year {
    affordable.counts(lane).1
  } else {
    entered.extras(plan, month)
  }

  spec in_all = if after.spent[lane] + after.owed[lane] > risk.funds(entered).both_years {
    affordable.counts(lane).2
  } else {
    entered.extras(plan, month)
  }

  claim are_points(
    entered,
    trial,
    plan,
    month + 1,
    this_year + now,
    next_year + later,
    both_years + in_all,
  )

  (paid_now, paid_later, paid_in_all) = affordable.counts(lane)
  stopping.within_month(entered, trial, plan, month, entered.extras(plan, month))
  point_moves_on(
    group, lane, entered, trial, plan, :this_year, this_year, paid_now, affordable.counted,
  )
  point_moves_on(
    group, lane, entered, trial, plan, :next_year, next_year, paid_later, affordable.counted,
  )
  point_moves_on(
    group, lane, entered, trial, plan, :both_years, both_years, paid_in_all, affordable.counted,
  )
}

proof fn first_point_breaks(
  entered: Program,
  trial: Trial,
  plan: Plan,
  month: Int,
  this_year: Int,
  next_year: Int,
  both_years: Int,
) {
  spec first = min(min(this_year, next_year), both_years)

  require entered.first_month() <= month <= 12,
    are_points(entered, trial, plan, month, this_year, next_year, both_years)
  require month == 12 or first <= entered.extras_before(plan, month)

  claim stopping.breaks_at(entered, trial, plan, first)

  stopping.costs_only_grow(entered, trial, plan, first - 1, this_year - 1)
  stopping.costs_only_grow(entered, trial, plan, first - 1, next_year - 1)
  stopping.costs_only_grow(entered, trial, plan, first - 1, both_years - 1)
}
