// Facts about the model that the proofs of the ledger and the lanes rest on.
part of model

pub proof fn odds_only_fall(monthly: Chance, months: Int, more: Int) {
  require 0 <= months <= more
  claim odds_of_lasting(monthly, more) <= odds_of_lasting(monthly, months)
  decreases more - months

  if months < more { odds_only_fall(monthly, months, more - 1) }
}

// The odds only fall, so the months that are lasted through are the first ones.
pub proof fn lasts_first_months(drawn: Int, monthly: Chance, most: Int) {
  claim every month in 1..most + 1 {
    (drawn < odds_of_lasting(monthly, month)) == (month <= months_lasted(drawn, monthly, most))
  }

  if most > 0 { lasts_first_months(drawn, monthly, most - 1) }
}

pub proof fn shares_join(entered: Program, trial: Trial, first: Int, count: Int, more: Int) {
  require count >= 0, more >= 0
  claim every figure: Figure {
    shares(entered, trial, first, count + more, figure)
      == shares(entered, trial, first, count, figure)
        + shares(entered, trial, first + count, more, figure)
  }

  if more > 0 { shares_join(entered, trial, first, count, more - 1) }
}

pub proof fn households_add_up(entered: Program, months: Int) {
  require 0 <= months <= entered.searching.size
  claim households_before(entered, months) == entered.housed + entered.searching[..months].sum()
  claim households_before(entered, months) <= entered.vouchers
}

pub proof fn households_only_grow(entered: Program, months: Int, more: Int) {
  require months <= more
  claim households_before(entered, months) <= households_before(entered, more)
  decreases more - months

  if months < more { households_only_grow(entered, months, more - 1) }
}

proof fn searched_for(entered: Program, household: Int, searched: Int, most: Int) {
  require 0 <= searched <= most
  require households_before(entered, searched) <= household
  require household < households_before(entered, searched + 1)
  claim months_searched(entered, household, most) == searched

  if searched < most { searched_for(entered, household, searched, most - 1) }
}

// Households that start to search in the same month, with as many months left.
pub spec fn search_together(
  entered: Program,
  trial: Trial,
  first: Int,
  count: Int,
  month: Int,
  months_left: Int,
) -> Bool {
  every household in first..first + count {
    story(entered, trial, household) == searcher(entered, trial, household, month, months_left)
  }
}

pub proof fn earlier_searchers(entered: Program, trial: Trial, searched: Int) {
  require 0 <= searched < entered.searching.size

  spec first = households_before(entered, searched)
  spec count = entered.searching[searched]
  spec left = entered.search_months - searched
  claim search_together(entered, trial, first, count, entered.first_month(), left)

  households_add_up(entered, searched + 1)
  prove every household in first..first + count {
    story(entered, trial, household)
      == searcher(entered, trial, household, entered.first_month(), left)
  } by {
    searched_for(entered, household, searched, entered.search_months - 1)
  }
}

pub proof fn newcomers(entered: Program, trial: Trial, month: Int) {
  require 0 <= month < 12

  spec first = first_newcomer(month)
  claim search_together(entered, trial, first, chance.intake_size, month, entered.search_months)
}

pub proof fn payments_bounds(told: Story, from: Int, until: Int) {
  require told.cents >= 0, told.increase >= 0
  claim told.payments(from, until) >= max(until - from, 0) * told.payment(from) >= 0
  decreases until - from

  if from < until { payments_bounds(told, from + 1, until) }
}

proof fn first_tenants_shares(entered: Program, trial: Trial, count: Int) {
  require 0 <= count <= entered.housed

  spec paid = entered.monthly_payments.units
  claim range_list(0, count).sum(household => tenant(entered, trial, household).cents)
    == if entered.housed == 0 {
      0
    } else {
      count * (paid / entered.housed) + min(count, paid % entered.housed)
    }

  if count > 0 { first_tenants_shares(entered, trial, count - 1) }
}

// Households that are numbered from `first`, and all get their vouchers in `issue_month`.
pub spec fn is_intake(entered: Program, first: Int, count: Int, issue_month: Int) -> Bool {
  count <= chance.intake_size
    and ((first == 0 and issue_month == entered.first_month())
      or (first == first_newcomer(issue_month) and entered.first_month() <= issue_month < 12))
}

// They hold no vouchers before that month, and no more in any month than in the one before.
pub proof fn intake_dwindles(
  entered: Program,
  trial: Trial,
  first: Int,
  count: Int,
  issue_month: Int,
  month: Int,
) {
  require is_intake(entered, first, count, issue_month)

  spec in_use = shares(entered, trial, first, count, :in_use(month))
  claim 0 <= in_use <= if month < issue_month { 0 } else { max(count, 0) }
  claim if month > issue_month {
    in_use <= shares(entered, trial, first, count, :in_use(month - 1))
  }

  if count > 0 {
    intake_dwindles(entered, trial, first, count - 1, issue_month, month)
  }
}

proof fn plan_dwindles(entered: Program, trial: Trial, plan: Plan, end: Int, month: Int) {
  require entered.first_month() < month, end <= month, end <= 12
  claim up_to(entered, trial, plan, end, :in_use(month))
    <= up_to(entered, trial, plan, end, :in_use(month - 1))

  if end <= entered.first_month() {
    count = households_before(entered, entered.searching.size)
    intake_dwindles(entered, trial, 0, count, entered.first_month(), month)
  } else {
    plan_dwindles(entered, trial, plan, end - 1, month)
    intake_dwindles(
      entered,
      trial,
      first_newcomer(end - 1),
      issued(entered, trial, plan, end - 1),
      end - 1,
      month,
    )
  }
}

pub proof fn within_vouchers(entered: Program, trial: Trial, plan: Plan, end: Int, month: Int) {
  require entered.first_month() <= end <= 12, entered.first_month() <= month < 12
  claim 0 <= up_to(entered, trial, plan, end, :in_use(month)) <= entered.vouchers
  decreases (end, month)

  if end == entered.first_month() {
    count = households_before(entered, entered.searching.size)
    intake_dwindles(entered, trial, 0, count, entered.first_month(), month)
  } else {
    within_vouchers(entered, trial, plan, end - 1, month)
    intake_dwindles(
      entered,
      trial,
      first_newcomer(end - 1),
      issued(entered, trial, plan, end - 1),
      end - 1,
      month,
    )
    if month >= end {
      plan_dwindles(entered, trial, plan, end, month)
      within_vouchers(entered, trial, plan, end, month - 1)
    }
  }
}

// As `month` begins, there's a free voucher for each that's promised from then on.
spec fn is_covered(entered: Program, trial: Trial, plan: Plan, month: Int) -> Bool {
  month >= 12
    or entered.vouchers - up_to(entered, trial, plan, month, :in_use(month))
      >= entered.promised_from(month)
}

// A voucher that's left free in one month is still free as the next begins.
proof fn next_is_covered(entered: Program, trial: Trial, plan: Plan, month: Int) {
  require entered.first_month() <= month < 12

  spec count = issued(entered, trial, plan, month)
  spec left = entered.vouchers - up_to(entered, trial, plan, month, :in_use(month)) - count
  claim if left >= entered.promised_from(month + 1) { is_covered(entered, trial, plan, month + 1) }

  within_vouchers(entered, trial, plan, month, month)
  intake_dwindles(entered, trial, first_newcomer(month), count, month, month)
  plan_dwindles(entered, trial, plan, month + 1, month + 1)
}

proof fn covered_from_then_on(entered: Program, trial: Trial, plan: Plan, month: Int, later: Int) {
  require entered.first_month() <= month < later < 12
  require issued(entered, trial, plan, month) > entered.promised[month]
  claim is_covered(entered, trial, plan, later)

  if later > month + 1 { covered_from_then_on(entered, trial, plan, month, later - 1) }
  next_is_covered(entered, trial, plan, later - 1)
}

pub spec fn differ_only_in_extras(entered: Program, plan: Plan, other: Plan) -> Bool {
  every month in 0..12 {
    min(plan[month], entered.promised[month]) == min(other[month], entered.promised[month])
  }
}

// Two such plans go alike until one issues an extra, and from then on both can fill every promise.
proof fn alike_or_covered(entered: Program, trial: Trial, plan: Plan, other: Plan, end: Int) {
  require differ_only_in_extras(entered, plan, other), entered.first_month() <= end <= 12
  claim (is_covered(entered, trial, plan, end) and is_covered(entered, trial, other, end))
    or every figure: Figure {
      up_to(entered, trial, plan, end, figure) == up_to(entered, trial, other, end, figure)
    }

  if end > entered.first_month() {
    month = end - 1
    alike_or_covered(entered, trial, plan, other, month)

    // If either plan issues an extra, both leave a free voucher for each later promise.
    next_is_covered(entered, trial, plan, month)
    next_is_covered(entered, trial, other, month)
  }
}

pub proof fn promise_is_filled_alike(
  entered: Program,
  trial: Trial,
  plan: Plan,
  other: Plan,
  month: Int,
) {
  require differ_only_in_extras(entered, plan, other), entered.first_month() <= month < 12
  claim min(issued(entered, trial, plan, month), entered.promised[month])
    == min(issued(entered, trial, other, month), entered.promised[month])

  alike_or_covered(entered, trial, plan, other, month)
}

// How many of these households give their vouchers back as `month` begins.
pub spec fn freed(entered: Program, trial: Trial, first: Int, count: Int, month: Int) -> Int {
  if count <= 0 { return 0 }
  freed(entered, trial, first, count - 1, month)
    + Int(story(entered, trial, first + count - 1).until == month)
}

pub spec fn start_together(
  entered: Program,
  trial: Trial,
  first: Int,
  count: Int,
  start: Int,
) -> Bool {
  every household in first..first + count {
    story(entered, trial, household).issued == start
      and story(entered, trial, household).until > start
  }
}

pub proof fn in_use_falls(
  entered: Program,
  trial: Trial,
  first: Int,
  count: Int,
  start: Int,
  month: Int,
) {
  require count >= 0, start_together(entered, trial, first, count, start)
  claim shares(entered, trial, first, count, :in_use(month))
    == if month < start {
      0
    } else {
      before = if month == start {
        count
      } else {
        shares(entered, trial, first, count, :in_use(month - 1))
      }

      before - freed(entered, trial, first, count, month)
    }

  claim freed(entered, trial, first, count, start) == 0

  if count > 0 { in_use_falls(entered, trial, first, count - 1, start, month) }
}

// Payments can be multiplied out: the first one for each month, and each rise from its renewal on.
pub proof fn payments_multiply_out(told: Story, from: Int, until: Int) {
  spec once = raised(told.cents, told.increase, 12)
  spec twice = raised(once, told.increase, 12)
  claim told.payments(from, until)
    == told.cents * max(until - from, 0)
      + (once - told.cents) * max(until - max(from, told.renewal), 0)
      + (twice - once) * max(until - max(from, told.renewal + 12), 0)

  decreases until - from

  if from < until { payments_multiply_out(told, from + 1, until) }
}
