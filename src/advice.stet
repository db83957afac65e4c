// Decides what to recommend. Plans are chosen on practice trials, and then each has to pass on a
// run of trials that nothing has seen before.
import ./certainty
import ./fresh { Run }
import ./model
import ./practice as practice_trials { Practice, Sample }
import ./program { Amount, Plan, Program, Usd }
import ./risk { BySpan, Limit, Span }
import ./search

pub type TrialCount = Int where 1000 <= it <= 1_000_000

pub data Settings { limit: Limit, trials: TrialCount, seed: u64 }

// The settings ask for a limit so low that even no overspent trial at all wouldn't show it's met.
pub data TooFewTrials {}

// At most four plans are checked, so the chance of passing one that's truly over the limit is at
// most 1%.
const doubt_per_check = 0.01 / 4.0

// Each search aims so far below what the fresh trials allow that the practice trials only mislead
// it with this `doubt`. So the first plan usually passes, and the second gives up only a little.
// If a budget has to be lowered, the margin is a share of the gap between the middle trial's cost
// and the cost that 95% are within.
table Attempt | doubt: F64    | margin_percent: Int {
  first       | 0.05          | 0
  second      | 0.0005        | 20
  third       | 0.000_000_001 | 40
}

// How one plan did on its fresh trials.
pub data Check { plan: Plan, first_trial: Size, run: Run, overspent: Size, allowed: Size }

// If no plan met the limit, the check is of issuing only the promises.
pub type Advice = recommended(Check) | none_met(Check)

// Practice trials are numbered from 0, and the fresh ones come after them.
fn Settings.practice_count(self) -> Size { @trials / 4 }

// The most fresh trials that may overspend, or none if even 0 of them wouldn't show the limit is
// met.
fn Settings.allowance(self) -> Size? {
  risk.allowance(@trials, F64(@limit.units) / 10_000.0, doubt_per_check)
}

// The most practice trials that a search's plan may overspend in.
fn Settings.aim(self, allowed: Size, attempt: Attempt) -> Size {
  risk.allowance(@practice_count(), F64(allowed) / F64(@trials), attempt.doubt) else 0
}

// It can't read a clock or the machine's random numbers, so its answer depends only on what it's
// given.
pub fn advise(entered: Program, settings: Settings) -> Advice uses nothing {
  claim fails == (settings.allowance() is none)

  // Rule 12: every month is between its least and its most, even if no plan met the limit.
  claim if succeeds and result is :recommended(check) | :none_met(check) {
    entered.can_issue(check.plan)
  }

  // Rule 10: no advice supposes that those already housed have cost nothing in the months gone by.
  // It follows from Program's `where`, and is here so that the `where` can't be loosened.
  claim if succeeds and entered.first_month() > 0 and entered.housed > 0 {
    entered.spent_so_far > 0
  }

  // Rule 5: a share within the limit isn't enough, even for issuing only the promises.
  claim if succeeds and result is :recommended(check) {
    is_fresh_check(check, entered, settings) and meets_limit(check, settings)
  }

  // "None met" means that issuing only the promises was tried on fresh trials too, and failed.
  claim if succeeds and result is :none_met(check) {
    check.plan == entered.promised
      and is_fresh_check(check, entered, settings)
      and not meets_limit(check, settings)
  }

  // `doubt_per_check` counts on there being no more checks than this.
  claim fresh.run.calls.size <= 4

  // The search never sees a fresh trial.
  claim before Practice.new(_, _, first, count) { first + count <= settings.practice_count() }

  // No trial is used twice, whether for practice or for another plan's check.
  claim before fresh.run(_, _, first, _, _) {
    first >= settings.practice_count()
      and every fresh.run(_, _, earlier, count, _) returned _ { earlier + count <= first }
  }

  // Rule 8: with nothing left to chance, no month could house one more household.
  claim if succeeds and result is :recommended(check) {
    certainty.is_full_if_certain(entered, settings.seed, check.plan)
  }

  // Rule 9: with nothing left to chance, no household waits for no reason.
  claim if succeeds and result is :recommended(check) {
    certainty.is_soonest_if_certain(entered, settings.seed, check.plan)
  }

  // A plan that replaces a failed one is no stub. The exceptions are issuing only the promises, and
  // trials so few for the limit that money may have been held back.
  claim if succeeds
      and result is :recommended(check)
      and check.plan != entered.promised
      and settings.aim(check.allowed, :first) > 0
      and settings.aim(check.allowed, :second) > 0 {
    leaves_none_out(entered, settings, check.plan)
  }

  allowed = settings.allowance() else fail TooFewTrials {}
  best =
    first_plan(entered, settings, allowed) else return near_the_limit(entered, settings, allowed)
  proof certainty.overspends_in_all_or_none(
    entered,
    settings.seed,
    settings.practice_count(),
    settings.trials,
    best,
  )

  first = checked(entered, settings, best, settings.practice_count(), allowed)
  if first.passes(settings) or best == entered.promised { return first.verdict(settings) }
  if first_passing(entered, settings, first, :second) is some(check) { return :recommended(check) }

  // Issuing only the promises is the last resort.
  checked(
    entered,
    settings,
    entered.promised,
    settings.practice_count() + 3 * settings.trials,
    allowed,
  ).verdict(settings)
}

// In no month could one more voucher house more, and overspend in no more of the practice trials.
spec fn leaves_none_out(entered: Program, settings: Settings, plan: Plan) -> Bool {
  sample = Sample { entered, seed: settings.seed, first: 0, count: settings.practice_count() }
  every month in 0..12 {
    search.is_full(sample, sample.overspent(plan), plan, month, 1)
  }
}

// The check counts the trials that its plan truly overspends in, of the full number, and none of
// them is a practice trial.
spec fn is_fresh_check(check: Check, entered: Program, settings: Settings) -> Bool {
  (seed, first, trials) = (settings.seed, check.first_trial, settings.trials)
  first >= settings.practice_count()
    and check.overspent == model.overspent(entered, seed, first, trials, check.plan)
    and check.allowed == settings.allowance()
    and check.run.endings.size == trials
    and every at, ending in check.run.endings {
      ending.is_of(entered, model.numbered(entered, seed, first + at), check.plan)
    }
}

spec fn meets_limit(check: Check, settings: Settings) -> Bool {
  check.overspent <= check.allowed
    and check.overspent * 10_000 <= settings.limit.units * settings.trials
}

// They're drawn again for each search, so that they take no memory during a check.
fn Settings.practice(self, entered: Program) -> Practice {
  Practice(entered, @seed, 0, @practice_count())
}

// It's none if the promises alone come so near the aim that luck would decide how much is left.
fn first_plan(entered: Program, settings: Settings, allowed: Size) -> Plan? {
  claim if result is some(plan) { entered.can_issue(plan) }
  claim if result is some(plan) and plan != entered.promised {
    leaves_none_out(entered, settings, plan)
  }

  claim if result is some(plan) {
    certainty.is_full_if_certain(entered, settings.seed, plan)
      and certainty.is_soonest_if_certain(entered, settings.seed, plan)
  }

  // With nothing left to chance, its check settles the advice, so no other plan is recommended.
  spec trial = certainty.first_trial(entered, settings.seed)
  claim if certainty.overspending_is_certain(entered, settings.seed) {
    match result {
      some(plan) => plan == entered.promised or not model.overspends(entered, trial, plan)
      none => model.overspends(entered, trial, entered.promised)
    }
  }

  var practice = settings.practice(entered)
  proof certainty.overspends_in_all_or_none(
    entered,
    settings.seed,
    0,
    practice.count,
    entered.promised,
  )
  if practice.unavoidable() > settings.aim(allowed, :third) { return none }
  aim = settings.aim(allowed, :first)
  best = search.best_plan(edit practice, aim)
  proof certainty.best_is_full(practice.sample(), aim, best)
  proof certainty.overspends_in_all_or_none(entered, settings.seed, 0, practice.count, best)
  best
}

// Issuing only the promises is checked first. If it passes, its fresh trials say how much risk is
// left for extras to add, and there may be some that add none, such as the last month's.
fn near_the_limit(entered: Program, settings: Settings, allowed: Size) -> Advice {
  promises = checked(entered, settings, entered.promised, settings.practice_count(), allowed)
  proof certainty.overspends_in_all_or_none(
    entered, settings.seed, promises.first_trial, settings.trials, entered.promised,
  )
  if not promises.passes(settings) { return :none_met(promises) }
  :recommended(first_passing(entered, settings, promises, :first) else promises)
}

// The plan may always overspend in `room` more trials than the promises alone do. Aiming below what
// they do would leave out even the extras that add no risk.
fn later_plan(entered: Program, settings: Settings, aim: Size, room: Size) -> Plan {
  claim entered.can_issue(result)
  claim result == entered.promised or leaves_none_out(entered, settings, result)

  var practice = settings.practice(entered)
  search.best_plan(edit practice, min(max(aim, practice.unavoidable() + room), practice.count - 1))
}

// How many more practice trials than this check's plan another may overspend in, and be likely to
// pass. That's none after a check that failed.
fn Check.room(self, settings: Settings, attempt: Attempt) -> Size {
  aim = risk.allowance(settings.trials, F64(@allowed) / F64(settings.trials), attempt.doubt) else 0
  max(aim - @overspent, 0) * settings.practice_count() / settings.trials
}

// Makes each attempt in turn, starting with `from`, until a plan passes. Each is checked on the
// trials after the last check's.
//
// Each plan comes from a whole new search. Cutting a failed plan short would lose its last
// vouchers, which cost the least this year, so it could lose most of them and be hardly any safer.
fn first_passing(entered: Program, settings: Settings, earlier: Check, from: Attempt) -> Check? {
  var last = earlier, cautious = entered
  for at in Int(from)..Attempt.all.size {
    attempt = Attempt.all[at]

    // A search can't aim below no trials at all, so then it's given less money instead.
    if at > 0 and settings.aim(last.allowed, Attempt.all[at - 1]) == 0 {
      last.hold_back(edit cautious, entered, attempt)
    }

    plan = later_plan(
      cautious,
      settings,
      settings.aim(last.allowed, attempt),
      earlier.room(settings, attempt),
    )
    if plan == entered.promised { return none }
    last = checked(entered, settings, plan, last.first_trial + settings.trials, last.allowed)
    if last.passes(settings) { return last }
  }

  none
}

// Lowers the funds that the search is given, after this check has failed. The budgets go first,
// since a cent off the reserve is a cent off each year.
fn Check.hold_back(self, edit cautious: Program, entered: Program, attempt: Attempt) {
  (given, real) = (risk.funds(cautious), risk.funds(entered))
  wanted = BySpan(span => {
    costs = @run.endings.map(ending => ending.cost.over(span)).sorted()
    @lowered(given.of(span), real.of(span), costs, attempt)
  })

  // With a reserve, the two years together may need a larger cut than theirs add up to. That comes
  // from next year, where a household costs the most.
  cut = BySpan(span => given.of(span) - wanted.of(span))
  more = (cut.both_years - cut.this_year - cut.next_year).clamp(0, cautious.reserve.units)
  cautious.next_year_budget = less(cautious.next_budget(), cut.next_year + more)
  cautious.budget = less(cautious.budget, cut.this_year)

  left = risk.funds(cautious)
  excess = Span.all.map(span => left.of(span) - wanted.of(span)).max() else panic("there are three")
  cautious.reserve = less(cautious.reserve, excess)
}

// Takes as many of the cents as there are.
fn less(amount: Amount, cents: Int) -> Amount { Amount(Usd.units(max(amount.units - cents, 0))) }

// Takes from `given` what the `real` funds lacked for only half the allowed trials to be over them,
// and a margin. Even funds that lacked nothing need that, as the next plan may lean on them more.
// The middle trial's cost is always left, so that one costly trial can't take it all.
fn Check.lowered(self, given: Int, real: Int, costs: [Int], attempt: Attempt) -> Int {
  (middle, high) = (costs[costs.size / 2], costs[costs.size * 95 / 100])
  lacked = max(costs[costs.size - 1 - @allowed / 2] - real, 0)
  margin = (high - middle) * attempt.margin_percent / 100
  min(max(given - lacked - margin, middle), given)
}

fn checked(
  entered: Program,
  settings: Settings,
  plan: Plan,
  first_trial: Size,
  allowed: Size,
) -> Check {
  // No practice trial is used to check a plan.
  proved require first_trial >= settings.practice_count()
  claim result.plan == plan and result.first_trial == first_trial and result.allowed == allowed
  claim if allowed == settings.allowance() { is_fresh_check(result, entered, settings) }

  run = fresh.run(entered, settings.seed, first_trial, settings.trials, plan)
  funds = risk.funds(entered)
  overspent = run.endings.count(ending => ending.cost.exceeds(funds))

  Check { plan, first_trial, run, overspent, allowed }
}

// The allowance is the stricter test, but it comes from floats. The second is exact.
fn Check.passes(self, settings: Settings) -> Bool {
  @overspent <= @allowed and @overspent * 10_000 <= settings.limit.units * settings.trials
}

fn Check.verdict(take self, settings: Settings) -> Advice {
  if @passes(settings) { :recommended(self) } else { :none_met(self) }
}
