// Decides what to recommend. Plans are chosen on practice trials, and then each has to pass on a
// run of trials that nothing has seen before.
import ./chance
import ./fresh { Run }
import ./model
import ./practice as practice_trials { Practice }
import ./program { Plan, Program }
import ./risk { Limit }
import ./search

part proofs/advice

pub type TrialCount = Int where 1000 <= it <= 1_000_000

pub data Settings { limit: Limit, trials: TrialCount, seed: u64 }

// The settings ask for a limit so low that even no overspent trial at all wouldn't show it's met.
pub data TooFewTrials {}

// At most four plans are checked, so the chance of passing one that's truly over the limit is at
// most 1%.
const doubt_per_check = 0.01 / 4.0

// How one plan did on its fresh trials.
pub data Check { plan: Plan, first_trial: Size, run: Run, overspent: Size, allowed: Size }

// If no plan met the limit, the check is of issuing nothing.
pub type Advice = recommended(Check) | none_met(Check)

// Practice trials are numbered from 0, and the fresh ones come after them.
fn Settings.practice_count(self) -> Size { @trials / 4 }

// The most fresh trials that may overspend, or none if even 0 of them wouldn't show the limit is
// met.
fn Settings.allowance(self) -> Size? {
  risk.allowance(@trials, F64(@limit.units) / 10_000.0, doubt_per_check)
}

// It can't read a clock or the machine's random numbers, so its answer depends only on what it's
// given.
pub fn advise(entered: Program, settings: Settings) -> Advice uses nothing {
  claim fails == (settings.allowance() is none)
  claim if succeeds and result is :recommended(check) { entered.can_issue(check.plan) }
  claim if succeeds and result is :recommended(check) {
    is_fresh_check(check, entered, settings) and meets_limit(check, settings)
  }

  // "None met" means that issuing nothing was tried on fresh trials too, and failed.
  claim if succeeds and result is :none_met(check) {
    check.plan == [0; 12]
      and is_fresh_check(check, entered, settings)
      and not meets_limit(check, settings)
  }

  // `doubt_per_check` counts on there being no more checks than this.
  claim fresh.run.calls.size <= 4

  // No trial is used twice, whether for practice or for another plan's check.
  claim before fresh.run(_, _, first, _, _) {
    first >= settings.practice_count()
      and every fresh.run(_, _, earlier, count, _) returned _ { earlier + count <= first }
  }

  // Rule 8: with nothing left to chance, no month could house one more household.
  claim if succeeds
      and result is :recommended(check)
      and leaves_nothing_to_chance(entered, settings.seed) {
    every month in 0..12 {
      not has_room(entered, model.numbered(entered, settings.seed, 0), check.plan, month)
    }
  }

  allowed = settings.allowance() else fail TooFewTrials {}
  plans = proposals(entered, settings, allowed)
  proof if plans.size > 0 {
    overspends_in_all_or_none(
      entered,
      settings.seed,
      settings.practice_count(),
      settings.trials,
      plans[0],
    )
  }

  first_passing(entered, settings, plans, allowed)
}

// Whatever the plan, every trial overspends if the first does, and expects as many to move in.
spec fn leaves_nothing_to_chance(entered: Program, seed: u64) -> Bool {
  first = model.numbered(entered, seed, 0)
  every number: Size {
    trial = model.numbered(entered, seed, number)
    every plan: Plan {
      model.overspends(entered, trial, plan) == model.overspends(entered, first, plan)
        and model.move_ins(entered, trial, plan) == model.move_ins(entered, first, plan)
    }
  }
}

// Staff could issue one more voucher in this month, and so house more within both budgets.
spec fn has_room(entered: Program, trial: chance.Trial, plan: Plan, month: program.Month) -> Bool {
  more = program.with_more(plan, month, 1) else return false
  entered.can_issue(more)
    and not model.overspends(entered, trial, more)
    and model.move_ins(entered, trial, more) > model.move_ins(entered, trial, plan)
}

// The check counts the trials that its plan truly overspends in, of the full number, and none of
// them is a practice trial.
spec fn is_fresh_check(check: Check, entered: Program, settings: Settings) -> Bool {
  (seed, first, trials) = (settings.seed, check.first_trial, settings.trials)
  first >= settings.practice_count()
    and check.overspent == model.overspent(entered, seed, first, trials, check.plan)
    and check.allowed == settings.allowance()
    and check.run.endings.size == trials
    and every at, ending in check.run.endings {
      ending.is_of(entered, model.numbered(entered, seed, first + at), check.plan)
    }
}

spec fn meets_limit(check: Check, settings: Settings) -> Bool {
  check.overspent <= check.allowed
    and check.overspent * 10_000 <= settings.limit.units * settings.trials
}

// Returns up to three plans, each more cautious than the last.
fn proposals(entered: Program, settings: Settings, allowed: Size) -> List<Plan> {
  claim result.size <= 3
  claim every plan in result { entered.can_issue(plan) }
  claim result.first() != [0; 12]

  claim if leaves_nothing_to_chance(entered, settings.seed) {
    is_certain_best(entered, settings.seed, result.first() else [0; 12])
  }

  // The search never sees a fresh trial.
  claim before Practice.new(_, _, first, count) { first + count <= settings.practice_count() }

  var practice = Practice(entered, settings.seed, 0, settings.practice_count())

  // Aim far enough below what the fresh trials allow that the first plan usually passes.
  aim = risk.allowance(practice.count, F64(allowed) / F64(settings.trials), 0.05) else 0
  best = search.best_plan(edit practice, aim)
  proof best_is_certain(practice.sample(), aim, best)
  if best == [0; 12] { return [] }
  (safer, _) = practice.stopping(aim / 2, best)
  var plans: List<Plan> = [best]
  for plan in [safer, program.stopped_after(safer, safer.sum() / 2)] {
    if plan.sum() > 0 { plans.push_unique(plan) }
  }

  plans
}

// Issuing nothing is the last resort.
fn first_passing(entered: Program, settings: Settings, plans: [Plan], allowed: Size) -> Advice {
  proved require plans.size <= 3
  claim fresh.run.calls.size <= plans.size + 1

  // A first plan that overspends in no trial is the one that's recommended.
  claim if allowed == settings.allowance() and result is :recommended(check) {
    best: Plan = plans.first() else [0; 12]
    check.plan == best
      or (plans.size > 0
        and model.overspent(
          entered,
          settings.seed,
          settings.practice_count(),
          settings.trials,
          best,
        ) > 0)
  }

  var first_trial = settings.practice_count()
  for plan in plans {
    check = checked(entered, settings, plan, first_trial, allowed)
    if check.passes(settings) { return :recommended(check) }
    first_trial += settings.trials
  }

  check = checked(entered, settings, [0; 12], first_trial, allowed)
  if check.passes(settings) { :recommended(check) } else { :none_met(check) }
}

fn checked(
  entered: Program,
  settings: Settings,
  plan: Plan,
  first_trial: Size,
  allowed: Size,
) -> Check {
  // No practice trial is used to check a plan.
  proved require first_trial >= settings.practice_count()
  claim result.plan == plan and result.first_trial == first_trial and result.allowed == allowed
  claim if allowed == settings.allowance() { is_fresh_check(result, entered, settings) }

  run = fresh.run(entered, settings.seed, first_trial, settings.trials, plan)
  budgets = risk.budgets(entered)
  overspent = run.endings.count(ending => ending.cost.is_over(budgets))

  Check { plan, first_trial, run, overspent, allowed }
}

// The allowance is the stricter test, but it comes from floats. The second is exact.
fn Check.passes(self, settings: Settings) -> Bool {
  @overspent <= @allowed and @overspent * 10_000 <= settings.limit.units * settings.trials
}
