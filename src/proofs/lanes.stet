// Why the lanes' outcomes and breaking points are the model's.
part of lanes

pub proof fn fills_as_the_model_does(outcome: Outcome, entered: Program, trial: Trial, plan: Plan) {
  require outcome.is_of(entered, trial, plan)
  claim outcome.fills(entered.promised) == model.fills_promises(entered, trial, plan)
}

pub proof fn move_ins_are_the_models(outcome: Outcome, entered: Program, trial: Trial, plan: Plan) {
  require outcome.is_of(entered, trial, plan)
  claim outcome.move_ins() == model.move_ins(entered, trial, plan)
}

// Any run of a month's newcomers is a group that the model knows.
pub proof fn stretch_is_in_model(group: Group, odds: Odds, entered: Program) {
  spec nth = group.first - model.first_newcomer(group.month)

  require group.month >= entered.first_month(), group.months_left == entered.search_months
  require every size in group.sizes { 0 <= nth <= chance.intake_size - size }

  claim group.is_in_model(odds, entered)
}

// A figure, with every promise, and the plan's extras from before `month`.
spec fn stopped_at(
  entered: Program,
  trial: Trial,
  plan: Plan,
  month: Int,
  figure: model.Figure,
) -> Int {
  stopping.after(entered, trial, plan, entered.extras_before(plan, month), figure)
}

spec fn are_stopped_at(
  books: Books,
  lane: Int,
  entered: Program,
  trial: Trial,
  plan: Plan,
  month: Int,
) -> Bool {
  0 <= lane < width and every figure: model.Figure {
    if lane_books.is_kept(figure) {
      books.figure(lane, figure) == stopped_at(entered, trial, plan, month, figure)
    }
  }
}

// `count` is the fewest extras from before `month` that exceed one span's funds, or all of them
// plus 1.
spec fn is_point(
  entered: Program,
  trial: Trial,
  plan: Plan,
  month: Int,
  span: Span,
  count: Int,
) -> Bool {
  most = risk.funds(entered).of(span)
  if stopping.cost(entered, trial, plan, entered.extras_before(plan, month), span) <= most {
    return count == entered.extras_before(plan, month) + 1
  }

  0 <= count <= entered.extras_before(plan, month)
    and stopping.cost(entered, trial, plan, count, span) > most
    and (count == 0 or stopping.cost(entered, trial, plan, count - 1, span) <= most)
}

spec fn are_points(entered: Program, trial: Trial, plan: Plan, month: Int, points: Points) -> Bool {
  every span in Span.all { is_point(entered, trial, plan, month, span, points.of(span)) }
}

spec fn Followed.is_up_to_in(
  self,
  lane: Int,
  odds: Odds,
  entered: Program,
  plan: Plan,
  month: Int,
) -> Bool {
  require 0 <= lane < width

  are_stopped_at(@books, lane, entered, odds.trials[lane], plan, month)
    and are_points(entered, odds.trials[lane], plan, month, @points_in(lane))
}

spec fn Followed.is_up_to(self, odds: Odds, entered: Program, plan: Plan, month: Int) -> Bool {
  every k in 0..width { @is_up_to_in(k, odds, entered, plan, month) }
}

proof fn point_moves_on(
  group: Group,
  lane: Int,
  entered: Program,
  trial: Trial,
  plan: Plan,
  span: Span,
  point: Int,
  count: Int,
  done: Int,
) {
  spec month = group.month
  spec most = risk.funds(entered).of(span)

  require 0 <= lane < width
  require month >= entered.first_month(), group.first == stopping.first_extra(entered, month)
  require group.sizes[lane] == stopping.extras_issued(entered, trial, plan, month),
    group.sizes[lane] <= done
  require group.affords(
    lane,
    entered,
    trial,
    span,
    most - stopping.cost(entered, trial, plan, entered.extras_before(plan, month), span),
    count,
    done,
  )
  require is_point(entered, trial, plan, month, span, point)

  spec more = if stopping.cost(entered, trial, plan, entered.extras_before(plan, month + 1), span)
      > most {
    count
  } else {
    entered.extras(plan, month)
  }

  claim is_point(entered, trial, plan, month + 1, span, point + more)

  size = Int(group.sizes[lane])
  stopping.within_month(entered, trial, plan, month, entered.extras(plan, month))
  stopping.shares_only_grow(entered, trial, group.first, min(size, count), size)
  if count < size {
    stopping.within_month(entered, trial, plan, month, count)
    stopping.within_month(entered, trial, plan, month, count + 1)
  }
}

proof fn points_move_on(
  group: Group,
  affordable: Affordable,
  before: Followed,
  after: Followed,
  odds: Odds,
  entered: Program,
  plan: Plan,
  lane: Int,
) {
  require 0 <= lane < width

  spec (trial, month, books) = (odds.trials[lane], group.month, after.books)
  spec (points, moved) = (before.points_in(lane), after.points_in(lane))
  spec counts = affordable.counts(lane)

  require month >= entered.first_month(), group.first == stopping.first_extra(entered, month)
  require group.sizes[lane] == stopping.extras_issued(entered, trial, plan, month),
    group.sizes[lane] <= affordable.counted
  require before.is_up_to_in(lane, odds, entered, plan, month),
    books.add_shares(before.books, lane, entered, trial, group.first, group.sizes[lane])
  require group.is_counted_in(lane, affordable, before.books, odds, entered)
  require every span in Span.all {
    is_over = span.cents(books.spent[lane], books.owed[lane]) > risk.funds(entered).of(span)
    moved.of(span)
      == points.of(span) + if is_over { counts.of(span) } else { entered.extras(plan, month) }
  }

  claim after.is_up_to_in(lane, odds, entered, plan, month + 1)

  stopping.within_month(entered, trial, plan, month, entered.extras(plan, month))
  prove every span in Span.all {
    is_point(entered, trial, plan, month + 1, span, moved.of(span))
  } by {
    (point, count) = (points.of(span), counts.of(span))
    point_moves_on(group, lane, entered, trial, plan, span, point, count, affordable.counted)
  }
}

proof fn first_point_breaks(
  entered: Program,
  trial: Trial,
  plan: Plan,
  month: Int,
  points: Points,
) {
  spec first = risk.least(points)

  require entered.first_month() <= month <= 12, are_points(entered, trial, plan, month, points)
  require month == 12 or first <= entered.extras_before(plan, month)

  claim stopping.breaks_at(entered, trial, plan, first)

  prove every span in Span.all {
    first == 0
      or stopping.cost(entered, trial, plan, first - 1, span) <= risk.funds(entered).of(span)
  } by {
    stopping.costs_only_grow(entered, trial, plan, first - 1, points.of(span) - 1)
  }
}
