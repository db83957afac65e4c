// Decides what to recommend. Plans are chosen on practice trials, and then each has to pass on a
// run of trials that nothing has seen before.
import ./attempts { Attempt }
import ./caution
import ./certainty
import ./checks { Check }
import ./fresh
import ./practice { Practice }
import ./program { Program }
import ./settings as run_settings { Settings }

// The settings ask for a limit so low that even no overspent trial at all wouldn't show it's met.
pub data TooFewTrials {}

// If no plan met the limit, the check is of issuing only the promises.
pub type Advice = recommended(Check) | none_met(Check)

// It can't read a clock or the machine's random numbers, so its answer depends only on what it's
// given.
pub fn advise(entered: Program, settings: Settings) -> Advice uses nothing {
  claim fails == (settings.allowance() is none)

  // Rule 12: every month is between its least and its most, even if no plan met the limit.
  claim if succeeds and result is :recommended(check) | :none_met(check) {
    entered.can_issue(check.plan)
  }

  // Rule 10: no advice supposes that those already housed have cost nothing in the months gone by.
  // It follows from Program's `where`, and is here so that the `where` can't be loosened.
  claim if succeeds and entered.first_month() > 0 and entered.housed > 0 {
    entered.spent_so_far > 0
  }

  // Rule 5: a share within the limit isn't enough, even for issuing only the promises.
  claim if succeeds and result is :recommended(check) {
    checks.is_fresh_check(check, entered, settings) and checks.meets_limit(check, settings)
  }

  // "None met" means that issuing only the promises was tried on fresh trials too, and failed.
  claim if succeeds and result is :none_met(check) {
    check.plan == entered.promised
      and checks.is_fresh_check(check, entered, settings)
      and not checks.meets_limit(check, settings)
  }

  // Being 99% sure counts on there being no more checks than this.
  claim fresh.run.calls.size <= run_settings.max_checks

  // The search never sees a fresh trial.
  claim before Practice.new(_, _, first, count) { first + count <= settings.practice_count() }

  // No trial is used twice, whether for practice or for another plan's check.
  claim before fresh.run(_, _, first, _, _) {
    first >= settings.practice_count()
      and every fresh.run(_, _, earlier, count, _) returned _ { earlier + count <= first }
  }

  // Rule 8: with nothing left to chance, no month could house one more household.
  claim if succeeds and result is :recommended(check) {
    certainty.is_full_if_certain(entered, settings.seed, check.plan)
  }

  // Rule 9: with nothing left to chance, no household waits for no reason.
  claim if succeeds and result is :recommended(check) {
    certainty.is_soonest_if_certain(entered, settings.seed, check.plan)
  }

  // A plan that replaces a failed one is no stub. The exceptions are issuing only the promises, and
  // trials so few for the limit that money may have been held back.
  claim if succeeds
      and result is :recommended(check)
      and check.plan != entered.promised
      and Attempt.first.aim(settings, check.allowed) > 0
      and Attempt.second.aim(settings, check.allowed) > 0 {
    attempts.leaves_none_out(entered, settings, check.plan)
  }

  allowed = settings.allowance() else fail TooFewTrials {}
  best = attempts.first_plan(entered, settings, allowed)
    else return near_the_limit(entered, settings, allowed)
  proof certainty.overspends_in_all_or_none(
    entered,
    settings.seed,
    settings.practice_count(),
    settings.trials,
    best,
  )

  first = Check(entered, settings, best, settings.practice_count(), allowed)
  if first.passes(settings) or best == entered.promised { return verdict(first, settings) }
  if first_passing(entered, settings, first, :second) is some(check) { return :recommended(check) }

  // Issuing only the promises is the last resort.
  last = Check(
    entered,
    settings,
    entered.promised,
    settings.practice_count() + 3 * settings.trials,
    allowed,
  )
  verdict(last, settings)
}

// Issuing only the promises is checked first. If it passes, its fresh trials say how much risk is
// left for extras to add, and there may be some that add none, such as the last month's.
fn near_the_limit(entered: Program, settings: Settings, allowed: Size) -> Advice {
  promises = Check(entered, settings, entered.promised, settings.practice_count(), allowed)
  proof certainty.overspends_in_all_or_none(
    entered, settings.seed, promises.first_trial, settings.trials, entered.promised,
  )
  if not promises.passes(settings) { return :none_met(promises) }
  :recommended(first_passing(entered, settings, promises, :first) else promises)
}

// Makes each attempt in turn, starting with `from`, until a plan passes. Each is checked on the
// trials after the last check's.
//
// Each plan comes from a whole new search. Cutting a failed plan short would lose its last
// vouchers, which cost the least this year, so it could lose most of them and be hardly any safer.
fn first_passing(entered: Program, settings: Settings, earlier: Check, from: Attempt) -> Check? {
  var last = earlier, cautious = entered
  for at in Int(from)..Attempt.all.size {
    attempt = Attempt.all[at]

    // A search can't aim below no trials at all, so then it's given less money instead.
    if at > 0 and Attempt.all[at - 1].aim(settings, last.allowed) == 0 {
      caution.hold_back(edit cautious, entered, last, attempt)
    }

    plan = attempts.later_plan(
      cautious,
      settings,
      attempt.aim(settings, last.allowed),
      attempt.room(settings, earlier),
    )
    if plan == entered.promised { return none }
    last = Check(entered, settings, plan, last.first_trial + settings.trials, last.allowed)
    if last.passes(settings) { return last }
  }

  none
}

fn verdict(take check: Check, settings: Settings) -> Advice {
  if check.passes(settings) { :recommended(check) } else { :none_met(check) }
}
