// What a plan costs if it stops after some of its extras, in the model. None of this runs.
import ./chance { Trial }
import ./model { Figure }
import ./program { Plan, Program }

// A figure, with those of the promises and the plan's first `count` extras that come before month
// `end`.
pub spec fn partly(
  entered: Program,
  trial: Trial,
  plan: Plan,
  count: Int,
  end: Int,
  figure: Figure,
) -> Int {
  if end <= entered.first_month() or end > 12 { return model.before_plan(entered, trial, figure) }
  wanted = entered.promised[end - 1] + max(count - entered.extras_before(plan, end - 1), 0)
  issued = min(wanted, model.issued(entered, trial, plan, end - 1))
  partly(entered, trial, plan, count, end - 1, figure)
    + model.shares(entered, trial, end * (1 << 20), issued, figure)
}

pub spec fn after(entered: Program, trial: Trial, plan: Plan, count: Int, figure: Figure) -> Int {
  opaque

  partly(entered, trial, plan, count, 12, figure)
}

// How many of a month's extras are really issued.
pub spec fn extras_issued(entered: Program, trial: Trial, plan: Plan, month: program.Month) -> Int {
  max(model.issued(entered, trial, plan, month) - entered.promised[month], 0)
}

// The household that gets the first of them.
pub spec fn first_extra(entered: Program, month: program.Month) -> Int {
  (month + 1) * (1 << 20) + entered.promised[month]
}

pub spec fn budget(entered: Program, figure: Figure) -> Int {
  if figure is :spent {
    entered.budget.units
  } else {
    (entered.next_year_budget else entered.budget).units
  }
}

pub spec fn is_over(entered: Program, trial: Trial, plan: Plan, count: Int) -> Bool {
  after(entered, trial, plan, count, :spent) > budget(entered, :spent)
    or after(entered, trial, plan, count, :owed) > budget(entered, :owed)
}

// `count` is the fewest of the plan's first extras that overspend, or all of them plus 1.
pub spec fn breaks_at(entered: Program, trial: Trial, plan: Plan, count: Int) -> Bool {
  0 <= count <= entered.extras_before(plan, 12) + 1
    and (count == 0 or not is_over(entered, trial, plan, count - 1))
    and (count > entered.extras_before(plan, 12) or is_over(entered, trial, plan, count))
}

pub proof fn extras_only_grow(entered: Program, plan: Plan, month: Int, later: Int) {
  require month <= later <= 12
  claim entered.extras_before(plan, month) <= entered.extras_before(plan, later)
  decreases later - month

  if month < later { extras_only_grow(entered, plan, month, later - 1) }
}

pub proof fn none_planned_yet(entered: Program, plan: Plan, month: Int) {
  require entered.can_issue(plan), month <= entered.first_month()
  claim entered.extras_before(plan, month) == 0

  if month > 0 { none_planned_yet(entered, plan, month - 1) }
}

// Months that the count goes all the way through are as they are in the whole plan.
proof fn whole_months(
  entered: Program,
  trial: Trial,
  plan: Plan,
  count: Int,
  end: Int,
  figure: Figure,
) {
  require end <= 12, entered.extras_before(plan, end) <= count
  claim partly(entered, trial, plan, count, end, figure)
    == model.up_to(entered, trial, plan, end, figure)

  if end > entered.first_month() { whole_months(entered, trial, plan, count, end - 1, figure) }
}

// Months that it doesn't reach add nothing.
proof fn empty_months(
  entered: Program,
  trial: Trial,
  plan: Plan,
  count: Int,
  from: Int,
  end: Int,
  figure: Figure,
) {
  require entered.first_month() <= from <= end <= 12, count <= entered.extras_before(plan, from)
  claim partly(entered, trial, plan, count, end, figure)
    == partly(entered, trial, plan, count, from, figure)

  if from < end {
    empty_months(entered, trial, plan, count, from, end - 1, figure)
  }
}

pub proof fn at_month_start(entered: Program, trial: Trial, plan: Plan, month: Int) {
  require entered.first_month() <= month <= 12
  claim every figure: Figure {
    after(entered, trial, plan, entered.extras_before(plan, month), figure)
      == model.up_to(entered, trial, plan, month, figure)
  } by {
    whole_months(entered, trial, plan, entered.extras_before(plan, month), month, figure)
    empty_months(entered, trial, plan, entered.extras_before(plan, month), month, 12, figure)
  }
}

pub proof fn within_month(entered: Program, trial: Trial, plan: Plan, month: Int, more: Int) {
  require entered.first_month() <= month < 12, 0 <= more <= plan[month]

  spec count = entered.extras_before(plan, month) + more
  spec issued = min(more, model.issued(entered, trial, plan, month))
  claim every figure: Figure {
    after(entered, trial, plan, count, figure)
      == model.up_to(entered, trial, plan, month, figure)
        + model.shares(entered, trial, (month + 1) * (1 << 20), issued, figure)
  } by {
    whole_months(entered, trial, plan, count, month, figure)
    empty_months(entered, trial, plan, count, month + 1, 12, figure)
  }
}

proof fn stopped_up_to(
  entered: Program,
  trial: Trial,
  plan: Plan,
  stopped: Plan,
  count: Int,
  end: Int,
  figure: Figure,
) {
  require end <= 12, entered.stops_after(stopped, plan, count)
  claim model.up_to(entered, trial, stopped, end, figure)
    == partly(entered, trial, plan, count, end, figure)

  if end > entered.first_month() {
    month = end - 1
    stopped_up_to(entered, trial, plan, stopped, count, month, figure)
    stopped_up_to(entered, trial, plan, stopped, count, month, :in_use(month))
    if entered.extras_before(plan, month) <= count {
      whole_months(entered, trial, plan, count, month, :in_use(month))
    }
  }
}

// So `is_over` is about the plan that `Program.stopped_after` gives.
pub proof fn is_stopped_plan(
  entered: Program,
  trial: Trial,
  plan: Plan,
  stopped: Plan,
  count: Int,
) {
  require entered.stops_after(stopped, plan, count)
  claim model.overspends(entered, trial, stopped) == is_over(entered, trial, plan, count)

  stopped_up_to(entered, trial, plan, stopped, count, 12, :spent)
  stopped_up_to(entered, trial, plan, stopped, count, 12, :owed)
}

// No newcomer costs less than nothing.
pub proof fn shares_only_grow(entered: Program, trial: Trial, first: Int, count: Int, more: Int) {
  require first >= (entered.first_month() + 1) * (1 << 20), count <= more
  claim 0
    <= model.shares(entered, trial, first, count, :spent)
    <= model.shares(entered, trial, first, more, :spent)
  claim 0
    <= model.shares(entered, trial, first, count, :owed)
    <= model.shares(entered, trial, first, more, :owed)

  if more > 0 {
    shares_only_grow(entered, trial, first, min(count, more - 1), more - 1)
    household = first + more - 1
    told = model.story(entered, trial, household)

    model.payments_bounds(told, told.first_paid, min(told.until, 12))
  }
}

proof fn partly_only_grows(
  entered: Program,
  trial: Trial,
  plan: Plan,
  count: Int,
  more: Int,
  end: Int,
) {
  require count <= more, end <= 12
  claim partly(entered, trial, plan, count, end, :spent)
    <= partly(entered, trial, plan, more, end, :spent)
  claim partly(entered, trial, plan, count, end, :owed)
    <= partly(entered, trial, plan, more, end, :owed)

  if end > entered.first_month() {
    partly_only_grows(entered, trial, plan, count, more, end - 1)
    (earlier, issued) =
      (entered.extras_before(plan, end - 1), model.issued(entered, trial, plan, end - 1))
    shares_only_grow(
      entered,
      trial,
      end * (1 << 20),
      min(count - earlier, issued),
      min(more - earlier, issued),
    )
  }
}

// A later voucher only adds to the cost.
pub proof fn costs_only_grow(entered: Program, trial: Trial, plan: Plan, count: Int, more: Int) {
  claim if count <= more {
    after(entered, trial, plan, count, :spent) <= after(entered, trial, plan, more, :spent)
      and after(entered, trial, plan, count, :owed) <= after(entered, trial, plan, more, :owed)
  }

  if count <= more { partly_only_grows(entered, trial, plan, count, more, 12) }
}

// Before a month issues any, it has no more vouchers out than if none of the plan's had come back.
pub proof fn in_use_at_most(entered: Program, trial: Trial, plan: Plan, end: Int, month: Int) {
  require end <= 12
  claim model.up_to(entered, trial, plan, end, :in_use(month))
    <= model.before_plan(entered, trial, :in_use(month)) + program.planned(plan, end)
  claim model.up_to(entered, trial, plan, end, :in_use(month))
    >= model.before_plan(entered, trial, :in_use(month))

  if end > entered.first_month() {
    in_use_at_most(entered, trial, plan, end - 1, month)
    model.intake_dwindles(
      entered,
      trial,
      end * (1 << 20),
      model.issued(entered, trial, plan, end - 1),
      end - 1,
      month,
    )
  }
}

pub proof fn stopped_total(entered: Program, plan: Plan, stopped: Plan, count: Int, end: Int) {
  require entered.stops_after(stopped, plan, count), count >= 0, end <= 12
  claim entered.extras_before(stopped, end) == min(entered.extras_before(plan, end), count)

  if end > 0 { stopped_total(entered, plan, stopped, count, end - 1) }
}

pub proof fn whole_plan(entered: Program, plan: Plan) {
  claim entered.stops_after(plan, plan, entered.extras_before(plan, 12))
}

pub proof fn nothing_costs_nothing(entered: Program, trial: Trial, end: Int) {
  claim every figure: Figure {
    model.up_to(entered, trial, [0; 12], end, figure) == model.before_plan(entered, trial, figure)
  }

  if end > 0 { nothing_costs_nothing(entered, trial, end - 1) }
}
