// What a plan costs if it stops after some of its extras, in the model. None of this runs.
import ./chance { Trial }
import ./model { Figure }
import ./program { Plan, Program }
import ./risk { Span }

// A figure, with those of the promises and the plan's first `count` extras that come before month
// `end`.
pub spec fn partly(
  entered: Program,
  trial: Trial,
  plan: Plan,
  count: Int,
  end: Int,
  figure: Figure,
) -> Int {
  if end <= entered.first_month() or end > 12 { return model.before_plan(entered, trial, figure) }
  wanted = entered.promised[end - 1] + max(count - entered.extras_before(plan, end - 1), 0)
  issued = min(wanted, model.issued(entered, trial, plan, end - 1))
  partly(entered, trial, plan, count, end - 1, figure)
    + model.shares(entered, trial, model.first_newcomer(end - 1), issued, figure)
}

pub spec fn after(entered: Program, trial: Trial, plan: Plan, count: Int, figure: Figure) -> Int {
  opaque

  partly(entered, trial, plan, count, 12, figure)
}

// How many of a month's extras are really issued.
pub spec fn extras_issued(entered: Program, trial: Trial, plan: Plan, month: program.Month) -> Int {
  max(model.issued(entered, trial, plan, month) - entered.promised[month], 0)
}

// The household that gets the first of them.
pub spec fn first_extra(entered: Program, month: program.Month) -> Int {
  model.first_newcomer(month) + entered.promised[month]
}

// What `count` households cost over a span, starting with the one numbered `first`.
pub spec fn shares(entered: Program, trial: Trial, first: Int, count: Int, span: Span) -> Int {
  span.cents(
    model.shares(entered, trial, first, count, :spent),
    model.shares(entered, trial, first, count, :owed),
  )
}

// What the promises and the plan's first `count` extras cost over a span.
pub spec fn cost(entered: Program, trial: Trial, plan: Plan, count: Int, span: Span) -> Int {
  span.cents(after(entered, trial, plan, count, :spent), after(entered, trial, plan, count, :owed))
}

pub spec fn is_over(entered: Program, trial: Trial, plan: Plan, count: Int) -> Bool {
  spent = after(entered, trial, plan, count, :spent)
  not risk.cover(risk.funds(entered), spent, after(entered, trial, plan, count, :owed))
}

// `count` is the fewest of the plan's first extras that overspend, or all of them plus 1.
pub spec fn breaks_at(entered: Program, trial: Trial, plan: Plan, count: Int) -> Bool {
  0 <= count <= entered.extras_before(plan, 12) + 1
    and (count == 0 or not is_over(entered, trial, plan, count - 1))
    and (count > entered.extras_before(plan, 12) or is_over(entered, trial, plan, count))
}

pub proof fn extras_only_grow(entered: Program, plan: Plan, month: Int, later: Int) {
  require month <= later <= 12
  claim entered.extras_before(plan, month) <= entered.extras_before(plan, later)
  decreases later - month

  if month < later { extras_only_grow(entered, plan, month, later - 1) }
}

// Months that the count goes all the way through are as they are in the whole plan.
proof fn whole_months(
  entered: Program,
  trial: Trial,
  plan: Plan,
  count: Int,
  end: Int,
  figure: Figure,
) {
  require end <= 12, entered.extras_before(plan, end) <= count
  claim partly(entered, trial, plan, count, end, figure)
    == model.up_to(entered, trial, plan, end, figure)

  if end > entered.first_month() { whole_months(entered, trial, plan, count, end - 1, figure) }
}

// Going on for `more` of a month's extras adds just those of them that are issued.
proof fn partly_with_more(
  entered: Program,
  trial: Trial,
  plan: Plan,
  month: program.Month,
  more: Int,
  end: Int,
  figure: Figure,
) {
  require entered.first_month() <= month, 0 <= more <= entered.extras(plan, month), end <= 12

  spec count = entered.extras_before(plan, month)
  spec issued = min(more, extras_issued(entered, trial, plan, month))
  claim partly(entered, trial, plan, count + more, end, figure)
    == partly(entered, trial, plan, count, end, figure)
      + if end > month {
        model.shares(entered, trial, first_extra(entered, month), issued, figure)
      } else {
        0
      }

  if end > entered.first_month() {
    partly_with_more(entered, trial, plan, month, more, end - 1, figure)
    if end <= month {
      extras_only_grow(entered, plan, end, month)
    } else if end == month + 1 {
      model.shares_join(
        entered,
        trial,
        model.first_newcomer(end - 1),
        entered.promised[month],
        issued,
      )
    } else {
      extras_only_grow(entered, plan, month + 1, end - 1)
    }
  }
}

pub proof fn within_month(
  entered: Program,
  trial: Trial,
  plan: Plan,
  month: program.Month,
  more: Int,
) {
  require entered.first_month() <= month, 0 <= more <= entered.extras(plan, month)

  spec count = entered.extras_before(plan, month)
  spec issued = min(more, extras_issued(entered, trial, plan, month))
  claim every figure: Figure {
    after(entered, trial, plan, count + more, figure)
      == after(entered, trial, plan, count, figure)
        + model.shares(entered, trial, first_extra(entered, month), issued, figure)
  } by {
    partly_with_more(entered, trial, plan, month, more, 12, figure)
  }
}

proof fn newcomers_are_in_use(entered: Program, trial: Trial, month: program.Month, count: Int) {
  require entered.first_month() <= month, 0 <= count <= chance.intake_size
  claim model.shares(entered, trial, model.first_newcomer(month), count, :in_use(month)) == count
}

// Before a month's extras, the vouchers in use are the earlier months' and its own promise's.
proof fn in_use_before_extras(
  entered: Program,
  trial: Trial,
  plan: Plan,
  month: program.Month,
  end: Int,
) {
  require entered.first_month() <= month < end <= 12

  spec count = entered.extras_before(plan, month)
  spec filled = min(entered.promised[month], model.issued(entered, trial, plan, month))
  claim partly(entered, trial, plan, count, end, :in_use(month))
    == model.up_to(entered, trial, plan, month, :in_use(month)) + filled

  if end == month + 1 {
    whole_months(entered, trial, plan, count, month, :in_use(month))
    model.never_overcommits(entered, trial, plan, month)
    newcomers_are_in_use(entered, trial, month, filled)
  } else {
    in_use_before_extras(entered, trial, plan, month, end - 1)
    promised = min(entered.promised[end - 1], model.issued(entered, trial, plan, end - 1))
    model.intake_dwindles(entered, trial, model.first_newcomer(end - 1), promised, end - 1, month)
  }
}

// So its extras are issued from the rest, but for those that are kept back.
pub proof fn extras_take_spares(entered: Program, trial: Trial, plan: Plan, month: program.Month) {
  require entered.first_month() <= month

  spec free = entered.vouchers
    - after(entered, trial, plan, entered.extras_before(plan, month), :in_use(month))
  claim extras_issued(entered, trial, plan, month)
    == min(entered.extras(plan, month), max(free - entered.promised_from(month + 1), 0))

  in_use_before_extras(entered, trial, plan, month, 12)
}

proof fn one_voucher_each(entered: Program, trial: Trial, first: Int, count: Int, month: Int) {
  claim model.shares(entered, trial, first, count, :in_use(month)) <= max(count, 0)

  if count > 0 { one_voucher_each(entered, trial, first, count - 1, month) }
}

// A month has no more vouchers out than if none of the plan's extras had come back.
pub proof fn extras_in_use_at_most(
  entered: Program,
  trial: Trial,
  plan: Plan,
  end: Int,
  month: Int,
) {
  require entered.can_issue(plan), entered.first_month() <= end <= 12

  spec count = entered.extras_before(plan, end)
  claim after(entered, trial, plan, count, :in_use(month))
    <= after(entered, trial, plan, 0, :in_use(month)) + count

  if end > entered.first_month() {
    last = program.Month(end - 1)
    extras = entered.extras(plan, last)
    extras_in_use_at_most(entered, trial, plan, last, month)
    within_month(entered, trial, plan, last, extras)
    one_voucher_each(
      entered,
      trial,
      first_extra(entered, last),
      min(extras, extras_issued(entered, trial, plan, last)),
      month,
    )
  }
}

proof fn stopped_up_to(
  entered: Program,
  trial: Trial,
  plan: Plan,
  stopped: Plan,
  count: Int,
  end: Int,
  figure: Figure,
) {
  require end <= 12, entered.stops_after(stopped, plan, count)
  claim model.up_to(entered, trial, stopped, end, figure)
    == partly(entered, trial, plan, count, end, figure)

  if end > entered.first_month() {
    month = end - 1
    stopped_up_to(entered, trial, plan, stopped, count, month, figure)
    stopped_up_to(entered, trial, plan, stopped, count, month, :in_use(month))
    if entered.extras_before(plan, month) <= count {
      whole_months(entered, trial, plan, count, month, :in_use(month))
    } else {
      model.promise_is_filled_alike(entered, trial, plan, stopped, month)
    }
  }
}

// A plan that stops before its first extra issues only the promises.
pub proof fn before_any_extra(entered: Program, trial: Trial, plan: Plan) {
  require entered.can_issue(plan)
  claim entered.extras_before(plan, entered.first_month()) == 0
  claim every figure: Figure {
    after(entered, trial, plan, 0, figure)
      == model.up_to(entered, trial, entered.promised, 12, figure)
  } by {
    stopped_up_to(entered, trial, plan, entered.promised, 0, 12, figure)
  }
}

// So `is_over` is about the plan that `Program.stopped_after` gives.
pub proof fn is_stopped_plan(
  entered: Program,
  trial: Trial,
  plan: Plan,
  stopped: Plan,
  count: Int,
) {
  require entered.stops_after(stopped, plan, count)
  claim model.overspends(entered, trial, stopped) == is_over(entered, trial, plan, count)

  stopped_up_to(entered, trial, plan, stopped, count, 12, :spent)
  stopped_up_to(entered, trial, plan, stopped, count, 12, :owed)
}

// No newcomer costs less than nothing.
pub proof fn shares_only_grow(entered: Program, trial: Trial, first: Int, count: Int, more: Int) {
  require first >= model.first_newcomer(entered.first_month()), count <= more
  claim 0
    <= model.shares(entered, trial, first, count, :spent)
    <= model.shares(entered, trial, first, more, :spent)
  claim 0
    <= model.shares(entered, trial, first, count, :owed)
    <= model.shares(entered, trial, first, more, :owed)

  if more > 0 {
    shares_only_grow(entered, trial, first, min(count, more - 1), more - 1)
    household = first + more - 1
    told = model.story(entered, trial, household)

    model.payments_bounds(told, told.first_paid, min(told.until, 12))
  }
}

proof fn partly_only_grows(
  entered: Program,
  trial: Trial,
  plan: Plan,
  count: Int,
  more: Int,
  end: Int,
) {
  require count <= more, end <= 12
  claim partly(entered, trial, plan, count, end, :spent)
    <= partly(entered, trial, plan, more, end, :spent)
  claim partly(entered, trial, plan, count, end, :owed)
    <= partly(entered, trial, plan, more, end, :owed)

  if end > entered.first_month() {
    partly_only_grows(entered, trial, plan, count, more, end - 1)
    (earlier, issued) =
      (entered.extras_before(plan, end - 1), model.issued(entered, trial, plan, end - 1))
    shares_only_grow(
      entered,
      trial,
      model.first_newcomer(end - 1),
      min(entered.promised[end - 1] + max(count - earlier, 0), issued),
      min(entered.promised[end - 1] + max(more - earlier, 0), issued),
    )
  }
}

// A later extra only adds to the cost.
pub proof fn costs_only_grow(entered: Program, trial: Trial, plan: Plan, count: Int, more: Int) {
  claim if count <= more {
    after(entered, trial, plan, count, :spent) <= after(entered, trial, plan, more, :spent)
      and after(entered, trial, plan, count, :owed) <= after(entered, trial, plan, more, :owed)
  }

  if count <= more { partly_only_grows(entered, trial, plan, count, more, 12) }
}

// Before a month issues any, it has no more vouchers out than if none of the plan's had come back.
pub proof fn in_use_at_most(entered: Program, trial: Trial, plan: Plan, end: Int, month: Int) {
  require end <= 12
  claim model.up_to(entered, trial, plan, end, :in_use(month))
    <= model.before_plan(entered, trial, :in_use(month)) + program.planned(plan, end)
  claim model.up_to(entered, trial, plan, end, :in_use(month))
    >= model.before_plan(entered, trial, :in_use(month))

  if end > entered.first_month() {
    in_use_at_most(entered, trial, plan, end - 1, month)
    model.intake_dwindles(
      entered,
      trial,
      model.first_newcomer(end - 1),
      model.issued(entered, trial, plan, end - 1),
      end - 1,
      month,
    )
  }
}

pub proof fn stopped_total(entered: Program, plan: Plan, stopped: Plan, count: Int, end: Int) {
  require entered.stops_after(stopped, plan, count), count >= 0, end <= 12
  claim entered.extras_before(stopped, end) == min(entered.extras_before(plan, end), count)

  if end > 0 { stopped_total(entered, plan, stopped, count, end - 1) }
}
