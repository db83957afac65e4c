// What a trial costs, by the rules in NOTES.md, one household at a time. None of this runs. The
// ledger and the lanes are each proved to give these figures, so they agree in every trial.
import ./chance { Chance, Household, Question, Trial }
import ./program { Plan, Program }

part proofs/model

// What's asked about a trial: the cents that it spends this year, the cents that it owes for the
// next, or how many vouchers are searching or housed in a month.
pub spec type Figure = spent | owed | in_use(Int)

// What happens to one household. It has a voucher from `issued`, it's paid for from `first_paid`,
// and both end as `until` begins. Its payment starts at `cents`, and first rises at `renewal`.
pub spec data Story {
  issued: Int,
  first_paid: Int,
  until: Int,
  cents: Int,
  renewal: Int,
  increase: Int,
}

// Adds a twelfth of the yearly increase for each month, and rounds half a cent up.
pub spec fn raised(cents: Int, increase: Int, months: Int) -> Int {
  opaque

  claim if cents >= 0 and increase >= 0 and months >= 0 {
    result >= cents and program.is_first_payment(result, cents, increase, months)
  }

  cents + (cents * increase * months + 60_000) / 120_000
}

// No month that's looked at comes after a third renewal.
pub spec fn Story.payment(self, month: Int) -> Int {
  once = raised(@cents, @increase, 12)
  if month < @renewal { return @cents }
  if month < @renewal + 12 { once } else { raised(once, @increase, 12) }
}

pub spec fn Story.payments(self, from: Int, until: Int) -> Int {
  decreases until - from

  if from >= until { 0 } else { @payment(from) + @payments(from + 1, until) }
}

// Next year is owed twelve months for a household that's still housed, or that moves in later.
pub spec fn Story.share(self, figure: Figure) -> Int {
  from = max(@first_paid, 12)
  match figure {
    :spent => @payments(@first_paid, min(@until, 12))
    :owed => if @until > from { @payments(from, from + 12) } else { 0 }
    :in_use(month) => Int(@issued <= month < @until)
  }
}

pub spec fn luck(trial: Trial, household: Int, question: Question) -> Int {
  opaque

  claim 0 <= result < chance.certain

  if 0 <= household < chance.households {
    chance.luck(trial.key, Household(household), question)
  } else {
    0
  }
}

// The chance that a search or a stay goes on through this many months.
pub spec fn odds_of_lasting(monthly: Chance, months: Int) -> Chance {
  if months <= 0 { return u32(chance.certain) }
  chance.both(odds_of_lasting(monthly, months - 1), monthly)
}

// How many of the first `most` months it goes on through, for this luck.
pub spec fn months_lasted(drawn: Int, monthly: Chance, most: Int) -> Int {
  claim 0 <= result <= max(most, 0)

  if most <= 0 { return 0 }
  months_lasted(drawn, monthly, most - 1) + Int(drawn < odds_of_lasting(monthly, most))
}

// How many months of searching find nothing.
pub spec fn months_waited(trial: Trial, household: Int, months_left: Int) -> Int {
  months_lasted(luck(trial, household, :when_found), trial.keeps_searching, months_left)
}

// Thirteen months outlast this year, which is all that matters.
pub spec fn months_housed(trial: Trial, household: Int) -> Int {
  1 + months_lasted(luck(trial, household, :when_left), trial.stays, 12)
}

pub spec fn months_to_renewal(trial: Trial, household: Int) -> Int {
  claim 0 <= result < 12

  luck(trial, household, :when_renewed) * 12 / chance.certain
}

pub spec fn asked_today(range: program.PaymentRange, trial: Trial, household: Int) -> Int {
  claim range.low.units <= result <= range.high.units

  choices = range.high.units - range.low.units + 1
  range.low.units + luck(trial, household, :what_rent) * choices / chance.certain
}

// A household that's housed before the plan begins.
pub spec fn tenant(entered: Program, trial: Trial, household: Int) -> Story {
  (start, paid, housed) = (entered.first_month(), entered.monthly_payments.units, entered.housed)
  Story {
    issued: start,
    first_paid: start,
    until: start + months_housed(trial, household),
    cents: if housed == 0 { 0 } else { paid / housed + Int(household < paid % housed) },
    renewal: start + months_to_renewal(trial, household),
    increase: trial.increase,
  }
}

// A household that searches from `month`. If it finds nothing, there's no month to pay for.
pub spec fn searcher(
  entered: Program,
  trial: Trial,
  household: Int,
  month: Int,
  months_left: Int,
) -> Story {
  waited = months_waited(trial, household, months_left)
  first_paid = month + min(waited + 1, months_left)
  today = asked_today(entered.new_payment, trial, household)
  Story {
    issued: month,
    first_paid,
    until: first_paid + if waited < months_left { months_housed(trial, household) } else { 0 },
    cents: raised(today, trial.increase, first_paid - entered.first_month()),
    renewal: first_paid + 12,
    increase: trial.increase,
  }
}

// How many households are housed before the plan, or have searched for less than `months`.
pub spec fn households_before(entered: Program, months: Int) -> Int {
  claim result >= entered.housed

  if months <= 0 { return entered.housed }
  households_before(entered, months - 1) + (entered.searching.get(months - 1) else 0)
}

// How many months a household that was already searching had done so for, up to `most`.
pub spec fn months_searched(entered: Program, household: Int, most: Int) -> Int {
  claim 0 <= result <= max(most, 0)

  if most <= 0 or household >= households_before(entered, most) { return max(most, 0) }
  months_searched(entered, household, most - 1)
}

// The household that gets a month's first voucher. Households are numbered as in `chance`.
pub spec fn first_newcomer(month: Int) -> Int { (month + 1) * chance.intake_size }

pub spec fn story(entered: Program, trial: Trial, household: Int) -> Story {
  opaque

  if household < entered.housed { return tenant(entered, trial, household) }
  if household >= first_newcomer(0) {
    month = household / chance.intake_size - 1
    return searcher(entered, trial, household, month, entered.search_months)
  }

  searched = months_searched(entered, household, entered.search_months - 1)
  searcher(entered, trial, household, entered.first_month(), entered.search_months - searched)
}

pub spec fn share(entered: Program, trial: Trial, household: Int, figure: Figure) -> Int {
  opaque

  story(entered, trial, household).share(figure)
}

// What `count` households add to a figure, starting with the one numbered `first`.
pub spec fn shares(entered: Program, trial: Trial, first: Int, count: Int, figure: Figure) -> Int {
  if count <= 0 { return 0 }
  shares(entered, trial, first, count - 1, figure)
    + share(entered, trial, first + count - 1, figure)
}

pub spec fn before_plan(entered: Program, trial: Trial, figure: Figure) -> Int {
  earlier = if figure is :spent { entered.spent_so_far.units } else { 0 }
  earlier + shares(entered, trial, 0, households_before(entered, entered.searching.size), figure)
}

// A figure, with the vouchers that a plan issues before month `end`.
pub spec fn up_to(entered: Program, trial: Trial, plan: Plan, end: Int, figure: Figure) -> Int {
  decreases (end, 0)

  if end <= entered.first_month() or end > 12 { return before_plan(entered, trial, figure) }
  up_to(entered, trial, plan, end - 1, figure)
    + shares(entered, trial, first_newcomer(end - 1), issued(entered, trial, plan, end - 1), figure)
}

// A month first fills its promise, as far as vouchers are free. The rest of what the plan says
// comes from those that are still free, after keeping back one for each that's promised later.
pub spec fn issued(entered: Program, trial: Trial, plan: Plan, month: Int) -> Int {
  decreases (month, 1)

  if not (entered.first_month() <= month < 12) { return 0 }
  free = entered.vouchers - up_to(entered, trial, plan, month, :in_use(month))
  filled = min(min(plan[month], entered.promised[month]), free)
  spare = max(free - filled - entered.promised_from(month + 1), 0)
  filled + min(plan[month] - filled, spare)
}

pub spec fn total(entered: Program, trial: Trial, plan: Plan, figure: Figure) -> Int {
  up_to(entered, trial, plan, 12, figure)
}

// How far these cents are over this year's budget, plus how far those are over next year's.
pub spec fn shortfall(entered: Program, spent: Int, owed: Int) -> Int {
  max(spent - entered.budget.units, 0)
    + max(owed - (entered.next_year_budget else entered.budget).units, 0)
}

// Rule 4: a trial overspends if the reserve can't cover both years' shortfalls.
pub spec fn overspends(entered: Program, trial: Trial, plan: Plan) -> Bool {
  shortfall(entered, total(entered, trial, plan, :spent), total(entered, trial, plan, :owed))
    > entered.reserve.units
}

// The code numbers and counts trials with a Size, so no claim needs to go further than this.
pub const last_trial = Size.largest()

// The trials that a seed gives are numbered from 0. What's in each is left to `chance`.
pub spec fn numbered(entered: Program, seed: u64, number: Int) -> Trial {
  opaque

  if not (0 <= number <= last_trial) { return chance.blank_trial }
  Trial(entered, seed, Size(number))
}

// How many of `count` trials a plan overspends in, starting with the one numbered `first`.
pub spec fn overspent(entered: Program, seed: u64, first: Int, count: Int, plan: Plan) -> Int {
  claim 0 <= result <= max(count, 0)

  if count <= 0 { return 0 }
  overspent(entered, seed, first, count - 1, plan)
    + Int(overspends(entered, numbered(entered, seed, first + count - 1), plan))
}

// How many vouchers a plan issues before month `end`.
pub spec fn all_issued(entered: Program, trial: Trial, plan: Plan, end: Int) -> Int {
  if end <= 0 {
    0
  } else {
    all_issued(entered, trial, plan, end - 1) + issued(entered, trial, plan, end - 1)
  }
}

// How many households are expected to move in with those, times `chance.certain`.
pub spec fn move_ins(entered: Program, trial: Trial, plan: Plan) -> Int {
  all_issued(entered, trial, plan, 12) * trial.finds
}

// Whether every month issues all that was promised for it.
pub spec fn fills_promises(entered: Program, trial: Trial, plan: Plan) -> Bool {
  every month in 0..12 {
    issued(entered, trial, plan, month) >= entered.promised[month]
  }
}

// The harms that must never happen, in any trial of any plan.

// No month has more vouchers out than the program owns, or issues more than the plan says.
pub proof fn never_overcommits(entered: Program, trial: Trial, plan: Plan, month: Int) {
  require entered.first_month() <= month < 12
  claim 0 <= total(entered, trial, plan, :in_use(month)) <= entered.vouchers
  claim 0 <= issued(entered, trial, plan, month) <= plan[month]

  within_vouchers(entered, trial, plan, 12, month)
}

// Rule 13: once a month has issued a voucher beyond its promise, every later promise is filled.
pub proof fn extras_break_no_promise(
  entered: Program,
  trial: Trial,
  plan: Plan,
  month: Int,
  later: Int,
) {
  require entered.can_issue(plan), entered.first_month() <= month < later < 12
  claim if issued(entered, trial, plan, month) > entered.promised[month] {
    issued(entered, trial, plan, later) >= entered.promised[later]
  }

  if issued(entered, trial, plan, month) > entered.promised[month] {
    covered_from_then_on(entered, trial, plan, month, later)
  }
}

// No plan fills less of any promise than issuing only the promises would, or more.
pub proof fn promises_come_first(entered: Program, trial: Trial, plan: Plan, month: Int) {
  require entered.can_issue(plan), entered.first_month() <= month < 12
  claim min(issued(entered, trial, plan, month), entered.promised[month])
    == issued(entered, trial, entered.promised, month)

  promise_is_filled_alike(entered, trial, plan, entered.promised, month)
}

// Rule 3: another budget or reserve, or more spent already, changes nothing for any household.
pub proof fn money_ends_no_help(
  entered: Program,
  trial: Trial,
  household: Household,
  budget: program.Amount,
  next_year_budget: program.Amount?,
  reserve: program.Amount,
  spent_so_far: program.Amount,
) {
  // No program has any other total.
  require spent_so_far > 0 or entered.housed == 0 or entered.first_month() == 0

  spec short = Program { ..entered, budget, next_year_budget, reserve, spent_so_far }
  claim story(short, trial, household) == story(entered, trial, household)
}

// A trial passes just when staff could really divide the reserve between the years, so that each
// is paid for. With no reserve, that's being within both budgets.
pub proof fn reserve_is_spent_once(entered: Program, trial: Trial, plan: Plan) {
  spec (spent, owed) = (total(entered, trial, plan, :spent), total(entered, trial, plan, :owed))
  spec reserve = entered.reserve.units
  claim overspends(entered, trial, plan) == not any now in 0..reserve + 1 {
    spent <= entered.budget.units + now and owed <= entered.next_budget().units + reserve - now
  }
}

// No payment falls. And next year is owed at least a year of this year's last payment for anyone
// who is still housed, and at least a year of the first payment for anyone who moves in later.
pub proof fn next_year_is_covered(entered: Program, trial: Trial, household: Household) {
  require household < first_newcomer(0) or household >= first_newcomer(entered.first_month())

  spec told = story(entered, trial, household)
  claim every month: Int { told.payment(month) <= told.payment(month + 1) }
  claim if told.until > max(told.first_paid, 12) {
    told.share(:owed) >= 12 * told.payment(max(told.first_paid, 11))
  }

  prove told.cents >= 0 and told.increase >= 0
}

// Those who are housed already start out with just the total that was entered.
pub proof fn tenants_share_the_total(entered: Program, trial: Trial) {
  claim range_list(0, entered.housed).sum(household => tenant(entered, trial, household).cents)
    == entered.monthly_payments.units

  first_tenants_shares(entered, trial, entered.housed)
}
