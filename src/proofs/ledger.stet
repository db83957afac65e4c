// Why the ledger gives the model's figures. Each voucher is at some point in its household's story,
// and what's been paid, plus what the rest of those stories will add, is the model's figure so far.
part of ledger

spec fn household_of(voucher: Voucher) -> Household? {
  match voucher {
    :free => none
    :searching(search) => search.household
    :housed(lease) => lease.household
  }
}

// The lease is as the story has it when `month` begins, before any renewal in that month.
spec fn has_terms(lease: Lease, story: model.Story, month: Int) -> Bool {
  renewals = Int(month > story.renewal) + Int(month > story.renewal + 12)
  lease.cents == story.payment(month - 1) and lease.renewal == story.renewal + 12 * renewals
}

spec fn is_on_course(voucher: Voucher, entered: Program, trial: Trial, month: Int) -> Bool {
  match voucher {
    :free => true
    :searching(search) => {
      story = model.story(entered, trial, search.household)
      searched = month - story.issued
      most = searched + search.months_left
      story == model.searcher(entered, trial, search.household, story.issued, most)
        and entered.first_month() <= story.issued <= month < story.first_paid
        and search.odds == model.odds_of_lasting(trial.keeps_searching, searched)
    }
    :housed(lease) => {
      story = model.story(entered, trial, lease.household)
      0 <= story.issued <= story.first_paid <= month < story.until
        and story.until == story.first_paid + model.months_housed(trial, lease.household)
        and story.increase == trial.increase
        and story.renewal >= story.first_paid
        and lease.odds == model.odds_of_lasting(trial.stays, month - story.first_paid)
        and has_terms(lease, story, month)
    }
  }
}

// What a voucher's household adds to a figure, leaving out what's paid before `month`.
spec fn ahead(voucher: Voucher, entered: Program, trial: Trial, month: Int, figure: Figure) -> Int {
  household = household_of(voucher) else return 0
  story = model.story(entered, trial, household)
  if figure is not :spent { return story.share(figure) }
  story.payments(max(story.first_paid, month), min(story.until, 12))
}

spec fn outlook(
  vouchers: [Voucher],
  entered: Program,
  trial: Trial,
  month: Int,
  figure: Figure,
) -> Int {
  vouchers.sum(voucher => ahead(voucher, entered, trial, month, figure))
}

// Whether a figure is still to be settled when `month` begins.
spec fn is_open(figure: Figure, month: Int) -> Bool {
  if figure is :in_use(asked) { asked >= month } else { true }
}

spec fn goes_on(
  voucher: Voucher,
  next: Voucher,
  entered: Program,
  trial: Trial,
  month: Int,
) -> Bool {
  is_on_course(next, entered, trial, month + 1) and every figure: Figure {
    paid = if figure is :spent { payment(voucher, trial, month) } else { 0 }
    if is_open(figure, month + 1) {
      ahead(voucher, entered, trial, month, figure)
        == paid + ahead(next, entered, trial, month + 1, figure)
    }
  }
}

spec fn is_in_step(
  vouchers: [Voucher],
  entered: Program,
  trial: Trial,
  plan: Plan,
  month: Int,
  spent: Int,
) -> Bool {
  (every voucher in vouchers { is_on_course(voucher, entered, trial, month) })
    and every figure: Figure {
      if is_open(figure, month) {
        model.up_to(entered, trial, plan, month, figure)
          == outlook(vouchers, entered, trial, month, figure)
            + if figure is :spent { spent } else { 0 }
      }
    }
}

// `next` is the voucher a month further on in its household's story.
spec fn is_next(
  voucher: Voucher,
  next: Voucher,
  entered: Program,
  trial: Trial,
  month: Int,
) -> Bool {
  household = household_of(voucher) else return next is :free
  is_over = month + 1 == model.story(entered, trial, household).until
  if is_on_course(voucher, entered, trial, month) and (month < 12 or voucher is :searching(_)) {
    is_on_course(next, entered, trial, month + 1)
      and if is_over { next is :free } else { household_of(next) == household }
  } else {
    true
  }
}

proof fn next_goes_on(voucher: Voucher, next: Voucher, entered: Program, trial: Trial, month: Int) {
  require is_on_course(voucher, entered, trial, month), month < 12 or voucher is :searching(_)
  require is_next(voucher, next, entered, trial, month)
  claim goes_on(voucher, next, entered, trial, month)
}

proof fn lasts_as_told(trial: Trial, household: Household, most: Int) {
  spec found = chance.luck(trial.key, household, :when_found)
  spec left = chance.luck(trial.key, household, :when_left)
  claim every months in 1..most + 1 {
    (found < model.odds_of_lasting(trial.keeps_searching, months))
      == (months <= model.months_waited(trial, household, most))
  }

  claim every months in 1..13 {
    (left < model.odds_of_lasting(trial.stays, months))
      == (months < model.months_housed(trial, household))
  }

  model.lasts_first_months(left, trial.stays, 12)
}

proof fn search_ends_as_told(search: Search, entered: Program, trial: Trial, month: Int) {
  spec story = model.story(entered, trial, search.household)
  spec searched = month - story.issued
  spec odds = chance.both(search.odds, trial.keeps_searching)
  spec today = model.asked_today(entered.new_payment, trial, search.household)
  claim if is_on_course(:searching(search), entered, trial, month) {
    if chance.luck(trial.key, search.household, :when_found) >= odds {
      story.first_paid == month + 1
        and story.until == month + 1 + model.months_housed(trial, search.household)
        and story.cents == model.raised(today, trial.increase, month + 1 - entered.first_month())
    } else if search.months_left == 1 {
      story.until == month + 1
    } else {
      story.until >= story.first_paid > month + 1
        and odds == model.odds_of_lasting(trial.keeps_searching, searched + 1)
    }
  }

  if is_on_course(:searching(search), entered, trial, month) {
    most = searched + search.months_left
    lasts_as_told(trial, search.household, most)
    prove odds == model.odds_of_lasting(trial.keeps_searching, searched + 1)
  }
}

spec fn is_start(voucher: Voucher, entered: Program, trial: Trial, number: Int) -> Bool {
  is_on_course(voucher, entered, trial, entered.first_month())
    and if number < model.households_before(entered, entered.searching.size) {
      household_of(voucher) is some(household) and household == number
    } else {
      voucher is :free
    }
}

proof fn starts_in_step(vouchers: [Voucher], entered: Program, trial: Trial, plan: Plan) {
  require vouchers.size == entered.vouchers
  require every number, voucher in vouchers { is_start(voucher, entered, trial, number) }
  claim is_in_step(
    vouchers,
    entered,
    trial,
    plan,
    entered.first_month(),
    entered.spent_so_far.units,
  )

  prove every figure: Figure {
    outlook(vouchers, entered, trial, entered.first_month(), figure) == model.shares(
      entered,
      trial,
      0,
      model.households_before(entered, entered.searching.size),
      figure,
    )
  } by {
    first_outlook(vouchers, entered, trial, figure)
  }
}

proof fn first_outlook(vouchers: [Voucher], entered: Program, trial: Trial, figure: Figure) {
  require every number, voucher in vouchers { is_start(voucher, entered, trial, number) }

  spec count = min(vouchers.size, model.households_before(entered, entered.searching.size))
  claim outlook(vouchers, entered, trial, entered.first_month(), figure)
    == model.shares(entered, trial, 0, count, figure)

  if vouchers.size > 0 {
    last = vouchers.size - 1
    first_outlook(vouchers[..last], entered, trial, figure)
    prove is_start(vouchers[last], entered, trial, last)

    // Nobody's payments begin before the plan does, so a whole story is still ahead.
    prove model.story(entered, trial, last).first_paid >= entered.first_month()
        or last >= model.first_newcomer(0) by {
      unfold model.story(entered, trial, last)
    }

    // That's the household's share.
    prove ahead(vouchers[last], entered, trial, entered.first_month(), figure)
        == if last < count { model.share(entered, trial, last, figure) } else { 0 } by {
      unfold model.share(entered, trial, last, figure)
    }
  }
}

spec fn free_count(vouchers: [Voucher]) -> Int { vouchers.count(voucher => voucher is :free) }

spec fn is_wanted(
  wanted: Int,
  vouchers: [Voucher],
  entered: Program,
  plan: Plan,
  month: Month,
) -> Bool {
  spare = free_count(vouchers) - entered.promised_from(month + 1)
  wanted == min(plan[month], max(entered.promised[month], spare))
}

// The first free vouchers go to the month's newcomers, in order.
spec fn is_issue(
  before: [Voucher],
  after: [Voucher],
  entered: Program,
  month: Month,
  wanted: Count,
) -> Bool {
  after.size == before.size and every at, voucher in before {
    nth = free_count(before[..at])
    if voucher is :free and nth < wanted {
      after[at] is :searching(search)
        and search.household == model.first_newcomer(month) + nth
        and search.months_left == entered.search_months
        and search.odds == chance.certain
    } else {
      after[at] == voucher
    }
  }
}

proof fn issuing_adds(
  before: [Voucher],
  after: [Voucher],
  entered: Program,
  trial: Trial,
  month: Month,
  wanted: Count,
  figure: Figure,
) {
  require month >= entered.first_month(), is_issue(before, after, entered, month, wanted)

  spec issued = min(wanted, free_count(before))
  claim outlook(after, entered, trial, month, figure)
    == outlook(before, entered, trial, month, figure)
      + model.shares(entered, trial, model.first_newcomer(month), issued, figure)

  if before.size > 0 {
    last = before.size - 1
    issuing_adds(before[..last], after[..last], entered, trial, month, wanted, figure)
    nth = free_count(before[..last])
    prove free_count(before) == nth + Int(before[last] is :free)
  }
}

proof fn month_passes(
  during: [Voucher],
  after: [Voucher],
  entered: Program,
  trial: Trial,
  month: Month,
  figure: Figure,
) {
  require after.size == during.size, is_open(figure, month + 1)
  require every at, voucher in during { goes_on(voucher, after[at], entered, trial, month) }
  claim outlook(during, entered, trial, month, figure)
    == outlook(after, entered, trial, month + 1, figure)
      + if figure is :spent { during.sum(voucher => payment(voucher, trial, month)) } else { 0 }

  if during.size > 0 {
    last = during.size - 1
    month_passes(during[..last], after[..last], entered, trial, month, figure)
    prove goes_on(during[last], after[last], entered, trial, month)
  }
}

proof fn stays_in_step(
  before: [Voucher],
  during: [Voucher],
  after: [Voucher],
  entered: Program,
  trial: Trial,
  plan: Plan,
  month: Month,
  wanted: Count,
  spent: Int,
) {
  require month >= entered.first_month(), before.size == entered.vouchers, after.size == before.size
  require is_in_step(before, entered, trial, plan, month, spent)
  require is_wanted(wanted, before, entered, plan, month)
  require is_issue(before, during, entered, month, wanted)
  require every at, voucher in during { is_next(voucher, after[at], entered, trial, month) }

  spec paid = during.sum(voucher => payment(voucher, trial, month))
  claim min(wanted, free_count(before)) == model.issued(entered, trial, plan, month)
  claim is_in_step(after, entered, trial, plan, month + 1, spent + paid)

  prove outlook(before, entered, trial, month, :in_use(month)) == before.size - free_count(before)
  prove every at, voucher in during { goes_on(voucher, after[at], entered, trial, month) } by {
    next_goes_on(voucher, after[at], entered, trial, month)
  }

  prove every figure: Figure {
    if is_open(figure, month + 1) {
      model.up_to(entered, trial, plan, month + 1, figure)
        == outlook(after, entered, trial, month + 1, figure)
          + if figure is :spent { spent + paid } else { 0 }
    }
  } by {
    issuing_adds(before, during, entered, trial, month, wanted, figure)
    month_passes(during, after, entered, trial, month, figure)
  }
}
