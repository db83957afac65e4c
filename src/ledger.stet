// One trial, followed the plain way: a voucher and a month at a time. The report's example year
// comes from here.
import ./chance { Chance, Household, Increase, Trial }
import ./model { Figure }
import ./program { Count, Month, Plan, Program }

part proofs/ledger

// `odds` is the chance that this household's search or stay would last as long as it has.
data Search { household: Household, months_left: Int, odds: Chance }
data Lease { household: Household, cents: Size, renewal: Int, odds: Chance }

type Voucher = free | searching(Search) | housed(Lease)

// Vouchers are issued on the first of a month, and the other changes come at its end.
pub data Statement { issued: Size, free: Size, searching: Size, housed: Size, paid: Int }

pub data Year {
  months: List<Statement>,
  spent: Int,  // in cents, with what was spent before the plan began
  owed: Int,   // twelve months of payments for everyone who is still housed, or is about to be
}

pub fn follow(entered: Program, trial: Trial, plan: Plan) -> Year {
  claim result.months.size == 12 - entered.first_month()
  claim every month in result.months {
    month.free + month.searching + month.housed == entered.vouchers
  }

  claim result.spent == entered.spent_so_far.units + result.months.sum(month => month.paid)

  // Every household is paid for just as the model says, this year and next.
  claim result.spent == model.total(entered, trial, plan, :spent)
  claim result.owed == model.total(entered, trial, plan, :owed)
  claim every later, month in result.months {
    month.issued == model.issued(entered, trial, plan, entered.first_month() + later)
  }

  var vouchers = List.filled_by(entered.vouchers, number => at_start(entered, trial, number))
  var months = List<Statement>(), spent = entered.spent_so_far.units
  proof starts_in_step(vouchers, entered, trial, plan)
  for month in entered.first_month()..12 {
    invariant vouchers.size == entered.vouchers and months.size == month - entered.first_month()
    invariant is_in_step(vouchers, entered, trial, plan, month, spent)
    invariant every later, done in months {
      done.issued == model.issued(entered, trial, plan, entered.first_month() + later)
    }

    spec before = vouchers
    wanted = to_issue(vouchers, entered, plan, month)
    issued = issue(edit vouchers, entered, month, wanted)
    spec during = vouchers
    statement = run_month(edit vouchers, entered, trial, month, issued)
    proof stays_in_step(before, during, vouchers, entered, trial, plan, month, wanted, spent)
    spent += statement.paid
    months.push(statement)
  }

  var owed = 0
  for at, voucher in vouchers {
    invariant owed == outlook(vouchers[..at], entered, trial, 12, :owed)

    owed += owed_next_year(voucher, entered, trial)
  }

  Year { months, spent, owed }
}

fn at_start(entered: Program, trial: Trial, number: Count) -> Voucher {
  claim is_start(result, entered, trial, number)

  if number < entered.housed {
    wait = chance.pick(chance.luck(trial.key, number, :when_renewed), 12)
    return :housed(Lease {
      household: number,
      cents: entered.current_payment_cents(number),
      renewal: entered.first_month() + wait,
      odds: chance.certain,
    })
  }

  var counted: Int = entered.housed
  for searched, count in entered.searching {
    invariant number >= counted and counted == model.households_before(entered, searched)

    proof model.earlier_searchers(entered, trial, searched)
    proof model.households_only_grow(entered, searched + 1, entered.searching.size)
    counted += count
    if number < counted { return new_search(number, entered.search_months - searched) }
  }

  :free
}

fn new_search(household: Household, months_left: Int) -> Voucher {
  :searching(Search { household, months_left, odds: chance.certain })
}

// The month's promise comes first. More are only issued if every later promise has a free voucher.
fn to_issue(vouchers: [Voucher], entered: Program, plan: Plan, month: Month) -> Count {
  claim is_wanted(result, vouchers, entered, plan, month)

  spare = vouchers.count(voucher => voucher is :free) - entered.kept_back(month)
  min(plan[month], max(entered.promised[month], spare))
}

// Returns how many were issued, which is fewer than `wanted` if the free ones run out.
fn issue(edit vouchers: [Voucher], entered: Program, month: Month, wanted: Count) -> Size {
  // Nobody's voucher is taken to give to someone else.
  claim every at, voucher in old vouchers {
    if voucher is not :free { vouchers[at] == voucher }
  }

  claim result == min(wanted, free_count(old vouchers))
  claim is_issue(old vouchers, vouchers, entered, month, wanted)

  var issued: Count = 0
  for at, edit voucher in vouchers {
    invariant issued == min(wanted, free_count((old vouchers)[..at]))

    if voucher is :free and issued < wanted {
      voucher = new_search(chance.newcomer(month, issued), entered.search_months)
      issued += 1
    }
  }

  issued
}

fn run_month(
  edit vouchers: [Voucher],
  entered: Program,
  trial: Trial,
  month: Month,
  issued: Size,
) -> Statement {
  claim result.free + result.searching + result.housed == vouchers.size
  claim result.housed == (old vouchers).count(voucher => voucher is :housed(_))
  claim result.paid == (old vouchers).sum(voucher => payment(voucher, trial, month))
  claim result.issued == issued
  claim every at, voucher in old vouchers { is_next(voucher, vouchers[at], entered, trial, month) }

  // Whoever is housed stays housed, for no less, unless they move out.
  claim every at, voucher in old vouchers {
    if voucher is :housed(lease) and not moves_out(lease, trial) {
      vouchers[at] is :housed(next)
        and next.household == lease.household
        and next.cents >= lease.cents
    }
  }

  statement = Statement {
    issued,
    free: vouchers.count(voucher => voucher is :free),
    searching: vouchers.count(voucher => voucher is :searching(_)),
    housed: vouchers.count(voucher => voucher is :housed(_)),
    paid: vouchers.sum(voucher => payment(voucher, trial, month)),
  }

  for edit voucher in vouchers { voucher = after_month(voucher, entered, trial, month) }
  statement
}

fn payment(voucher: Voucher, trial: Trial, month: Int) -> Size {
  if voucher is :housed(lease) { renewed(lease, trial, month).cents } else { 0 }
}

// A rent rises once a year, in the month that its lease is renewed.
fn renewed(lease: Lease, trial: Trial, month: Int) -> Lease {
  if month != lease.renewal { return lease }
  Lease { ..lease, cents: raised(lease.cents, trial.increase, 12), renewal: month + 12 }
}

// Adds a twelfth of the yearly increase for each month. Half a cent is rounded up.
fn raised(cents: Size, yearly: Increase, months: Size) -> Size {
  claim result == model.raised(cents, yearly, months)

  cents + (cents * Int(yearly) * months + 60_000) / 120_000
}

fn moves_out(lease: Lease, trial: Trial) -> Bool {
  chance.luck(trial.key, lease.household, :when_left) >= chance.both(lease.odds, trial.stays)
}

fn after_month(voucher: Voucher, entered: Program, trial: Trial, month: Int) -> Voucher {
  // Every new lease is signed here, whether its search ends this year or next.
  claim if voucher is not :housed(_) and result is :housed(lease) {
    program.is_first_payment(
      lease.cents,
      asked_today(lease.household, entered, trial),
      trial.increase,
      month + 1 - entered.first_month(),
    )
  }

  claim is_next(voucher, result, entered, trial, month)

  proof if voucher is :housed(lease) { lasts_as_told(trial, lease.household, 0) }
  proof if voucher is :searching(search) { search_ends_as_told(search, entered, trial, month) }

  match voucher {
    :free => :free
    :housed(lease) if moves_out(lease, trial) => :free
    :housed(lease) =>
      :housed(Lease { ..renewed(lease, trial, month), odds: chance.both(lease.odds, trial.stays) })
    :searching(search) => {
      odds = chance.both(search.odds, trial.keeps_searching)
      if chance.luck(trial.key, search.household, :when_found) >= odds {
        :housed(new_lease(search.household, entered, trial, month + 1))
      } else if search.months_left == 1 {
        :free
      } else {
        :searching(Search { ..search, months_left: search.months_left - 1, odds })
      }
    }
  }
}

fn asked_today(household: Household, entered: Program, trial: Trial) -> Size {
  claim result == model.asked_today(entered.new_payment, trial, household)

  low = entered.new_payment.low.units
  choices = u32(entered.new_payment.high.units - low + 1)
  low + chance.pick(chance.luck(trial.key, household, :what_rent), choices)
}

// Asking rents rise every month from plan_from until the first payment.
fn new_lease(household: Household, entered: Program, trial: Trial, month: Int) -> Lease {
  asked = asked_today(household, entered, trial)
  Lease {
    household,
    cents: raised(asked, trial.increase, month - entered.first_month()),
    renewal: month + 12,
    odds: chance.certain,
  }
}

// Nobody moves out here, and a search that ends well during next year counts for a full twelve
// months, so that next year's budget is never met by counting on either.
fn owed_next_year(at_year_end: Voucher, entered: Program, trial: Trial) -> Int {
  proved require is_on_course(at_year_end, entered, trial, 12)
  claim result == ahead(at_year_end, entered, trial, 12, :owed)

  var voucher = at_year_end, first = 12
  while voucher is :searching(_) {
    invariant first >= 12 and is_on_course(voucher, entered, trial, first)
    invariant ahead(voucher, entered, trial, first, :owed)
      == ahead(at_year_end, entered, trial, 12, :owed)
    invariant if voucher is :housed(lease) {
      first == max(model.story(entered, trial, lease.household).first_paid, 12)
    }

    voucher = after_month(voucher, entered, trial, first)
    first += 1
  }

  :housed(signed) = voucher else return 0
  var lease = signed, owed = 0
  spec story = model.story(entered, trial, signed.household)
  for month in first..first + 12 {
    invariant owed + story.payments(month, first + 12) == story.payments(first, first + 12)
    invariant has_terms(lease, story, month)

    lease = renewed(lease, trial, month)
    owed += lease.cents
  }

  owed
}
