// Why a group's payments and tallies come to each of its households' shares in the model.
part of searchers

// How many households a lane has from the `from`th up to the `until`th.
pub spec fn Group.size_between(self, lane: Int, from: Int, until: Int) -> Int {
  require 0 <= lane < width

  max(min(@sizes[lane], until) - from, 0)
}

// The payments are those of the group's first `payments.added` households.
spec fn Group.is_paid(self, payments: Payments, odds: Odds, entered: Program) -> Bool {
  payments.increases == odds.increases
    and payments.soonest == @month + 1 - entered.first_month()
    and every k in 0..width {
      count = min(@sizes[k], payments.added)
      payments.spent_in(k) == model.shares(entered, odds.trials[k], @first, count, :spent)
        and payments.owed_in(k) == model.shares(entered, odds.trials[k], @first, count, :owed)
    }
}

spec fn Group.is_held(
  self,
  before: [Row<u32>; 12],
  after: [Row<u32>; 12],
  odds: Odds,
  entered: Program,
  done: Int,
) -> Bool {
  every month in 0..12 {
    every k in 0..width {
      after[month][k]
        == before[month][k]
          + model.shares(entered, odds.trials[k], @first, min(@sizes[k], done), :in_use(month))
    }
  }
}

spec fn Group.is_tallied(
  self,
  lengths: Tally,
  odds: Odds,
  entered: Program,
  from: Int,
  until: Int,
) -> Bool {
  every k in 0..width {
    lane_books.is_tally(
      lengths,
      k,
      entered,
      odds.trials[k],
      @first + from,
      @size_between(k, from, until),
      @month,
    )
  }
}

spec fn Group.is_marked(self, row: Row<u16>, odds: Odds, entered: Program, nth: Int) -> Bool {
  every k in 0..width {
    if nth < @sizes[k] {
      lane_books.is_mark(row, k, model.story(entered, odds.trials[k], @first + nth))
    } else {
      row[k] == 0
    }
  }
}

spec fn Group.are_terms(
  self,
  terms: Terms,
  marks: Row<u16>,
  stay: Row<Length>,
  lane: Int,
  is_present: Bool,
) -> Bool {
  require 0 <= lane < width

  waited = terms.waited[lane]
  payable = max(11 - @month - waited, 0)
  if not is_present {
    return terms.paid[lane] == 0 and terms.kept[lane] == 0 and marks[lane] == 0
  }

  if waited >= @months_left {
    return terms.paid[lane] == 0 and terms.kept[lane] == 0 and marks[lane] == tally.mark(waited)
  }

  terms.paid[lane] == min(stay[lane], payable)
    and terms.kept[lane] == Int(stay[lane] > payable)
    and marks[lane] == tally.mark(u16(waited + stay[lane] + 1))
}

// A new lease isn't renewed this year, and its rise is paid next year for as long as it's paid now.
pub proof fn new_lease_costs(told: model.Story) {
  require 1 <= told.first_paid <= told.until, told.renewal == told.first_paid + 12

  spec paid = max(min(told.until, 12) - told.first_paid, 0)
  spec kept = Int(told.until > max(told.first_paid, 12))
  claim told.share(:spent) == told.cents * paid
  claim told.share(:owed) == new_leases.lease_owes(told.cents, told.increase, paid, kept)

  model.payments_multiply_out(told, told.first_paid, min(told.until, 12))
}

proof fn lane_is_added(
  group: Group,
  payments: Payments,
  asked: Quarters<Asked>,
  stay: Row<Length>,
  terms: Terms,
  marks: Row<u16>,
  odds: Odds,
  entered: Program,
  lane: Int,
) {
  spec household = group.first + payments.added

  require 0 <= lane < width, payments.added < group.sizes[lane]
  require group.is_in_model(odds, entered), payments.increases == odds.increases
  require payments.soonest == group.month + 1 - entered.first_month()
  require odds.are_rents(asked, household, entered.new_payment), odds.are_stays(stay, household)
  require odds.are_waits(terms.waited, household, group.months_left)
  require group.are_terms(terms, marks, stay, lane, true)

  claim payments.lease_costs(asked, terms, lane).0
    == model.share(entered, odds.trials[lane], household, :spent)
  claim payments.lease_costs(asked, terms, lane).1
    == model.share(entered, odds.trials[lane], household, :owed)
  claim lane_books.is_mark(marks, lane, model.story(entered, odds.trials[lane], household))

  trial = odds.trials[lane]
  told = model.searcher(entered, trial, household, group.month, group.months_left)
  prove model.story(entered, trial, household) == told
  prove payments.increases[lane] == trial.increase
  new_lease_costs(told)
  if terms.waited[lane] < group.months_left {
    tally.mark_is_one_bit(marks, lane, u16(terms.waited[lane] + stay[lane] + 1))
  } else {
    tally.mark_is_one_bit(marks, lane, terms.waited[lane])
  }
}

proof fn household_is_added(
  group: Group,
  before: Payments,
  after: Payments,
  asked: Quarters<Asked>,
  stay: Row<Length>,
  terms: Terms,
  marks: Row<u16>,
  odds: Odds,
  entered: Program,
) {
  spec household = group.first + before.added

  require group.is_in_model(odds, entered), group.is_paid(before, odds, entered)
  require odds.are_rents(asked, household, entered.new_payment), odds.are_stays(stay, household)
  require odds.are_waits(terms.waited, household, group.months_left)
  require every k in 0..width {
    group.are_terms(terms, marks, stay, k, before.added < group.sizes[k])
  }

  require after.add_lease(before, asked, terms)

  claim group.is_paid(after, odds, entered) and group.is_marked(marks, odds, entered, before.added)

  prove every k in 0..width {
    count = min(group.sizes[k], after.added)
    after.spent_in(k) == model.shares(entered, odds.trials[k], group.first, count, :spent)
      and after.owed_in(k) == model.shares(entered, odds.trials[k], group.first, count, :owed)
      and if before.added < group.sizes[k] {
        lane_books.is_mark(marks, k, model.story(entered, odds.trials[k], household))
      } else {
        marks[k] == 0
      }
  } by {
    if before.added < group.sizes[k] {
      lane_is_added(group, before, asked, stay, terms, marks, odds, entered, k)
    }
  }
}

proof fn block_is_tallied(
  group: Group,
  before: Tally,
  after: Tally,
  marks: [Row<u16>; block],
  odds: Odds,
  entered: Program,
  from: Int,
  done: Int,
  size: Int,
) {
  require 0 <= from <= done, 0 <= size <= block, group.is_in_model(odds, entered)
  require group.is_tallied(before, odds, entered, from, done)
  require every at in 0..size { group.is_marked(marks[at], odds, entered, done + at) }
  require every k in 0..width {
    every month in 0..16 {
      after.marked(k, month) == before.marked(k, month) + tally.marks(marks, k, month, size)
    }
  }

  claim group.is_tallied(after, odds, entered, from, done + size)

  prove every k in 0..width {
    lane_books.is_tally(
      after,
      k,
      entered,
      odds.trials[k],
      group.first + from,
      group.size_between(k, from, done + size),
      group.month,
    )
  } by {
    (had, present) = (group.size_between(k, from, done), group.size_between(k, done, done + size))
    lane_books.tally_grows(
      before,
      after,
      marks,
      size,
      k,
      entered,
      odds.trials[k],
      group.first + from,
      had,
      present,
      group.month,
    )
  }
}

proof fn tally_is_held(
  group: Group,
  start: [Row<u32>; 12],
  before: [Row<u32>; 12],
  after: [Row<u32>; 12],
  count: Row<u16>,
  lengths: Tally,
  odds: Odds,
  entered: Program,
  from: Int,
  until: Int,
) {
  require 0 <= from <= until, group.is_in_model(odds, entered)
  require group.is_held(start, before, odds, entered, from),
    group.is_tallied(lengths, odds, entered, from, until)
  require every k in 0..width { count[k] == group.size_between(k, from, until) }
  require every month in 0..12 {
    every k in 0..width {
      after[month][k]
        == before[month][k] + lane_books.still_in_use(count[k], lengths, k, month - group.month)
    }
  }

  claim group.is_held(start, after, odds, entered, until)

  prove every month in 0..12 {
    every k in 0..width {
      after[month][k]
        == start[month][k] + model.shares(
          entered,
          odds.trials[k],
          group.first,
          min(group.sizes[k], until),
          :in_use(month),
        )
    }
  } by {
    lane_books.tally_gives_in_use(
      lengths,
      k,
      entered,
      odds.trials[k],
      group.first + from,
      count[k],
      group.month,
      month,
    )
    model.shares_join(entered, odds.trials[k], group.first, from, count[k])
  }
}

pub spec fn Group.is_largest(self, size: Int) -> Bool {
  (every k in 0..width { @sizes[k] <= size }) and any k in 0..width { @sizes[k] == size }
}

// Of a lane's first `done` households, the first `count` fit in the room, and no more do.
pub spec fn Group.affords(
  self,
  lane: Int,
  entered: Program,
  trial: Trial,
  span: Span,
  room: Int,
  count: Int,
  done: Int,
) -> Bool {
  require 0 <= lane < width

  size = Int(@sizes[lane])
  0 <= count <= done
    and (count == 0 or stopping.shares(entered, trial, @first, min(size, count), span) <= room)
    and (count == done
      or (stopping.shares(entered, trial, @first, min(size, count + 1), span) > room
        and stopping.shares(entered, trial, @first, min(size, done), span) > room))
}

pub spec fn Group.is_counted_in(
  self,
  k: Int,
  affordable: Affordable,
  start: Books,
  odds: Odds,
  entered: Program,
) -> Bool {
  require 0 <= k < width

  every span in Span.all {
    within = affordable.within.of(span)
    (room, count) = (within.room[k % 4][k / 4], within.count[k % 4][k / 4])
    room == risk.funds(entered).of(span) - span.cents(start.spent[k], start.owed[k])
      and @affords(k, entered, odds.trials[k], span, room, count, affordable.counted)
  }
}

// `start` is the books from before the group.
pub spec fn Group.is_counted(
  self,
  affordable: Affordable,
  start: Books,
  odds: Odds,
  entered: Program,
) -> Bool {
  every k in 0..width { @is_counted_in(k, affordable, start, odds, entered) }
}
