// Decides which plans are checked, and in what order. Plans are chosen on practice trials, and each
// has to pass on a run of trials that nothing has seen before.
//
// Usually each attempt's plan is checked in turn, and then issuing only the promises. But if the
// promises alone are near the limit, they're checked first, and the attempts then try to do better.
import ./attempts { Attempt }
import ./caution
import ./certainty
import ./checks { Check }
import ./fresh
import ./practice { Practice }
import ./program { Program }
import ./settings as run_settings { Settings }

// The settings ask for a limit so low that even no overspent trial at all wouldn't show it's met.
pub data TooFewTrials {}

// If no plan met the limit, the check is of issuing only the promises.
pub type Advice = recommended(Check) | none_met(Check)

// It can't read a clock or the machine's random numbers, so its answer depends only on what it's
// given.
pub fn advise(entered: Program, settings: Settings) -> Advice uses nothing {
  claim fails == (settings.allowance() is none)

  // Rule 12: every month is between its least and its most, even if no plan met the limit.
  claim if succeeds and result is :recommended(check) | :none_met(check) {
    entered.can_issue(check.plan)
  }

  // Rule 10: no advice supposes that those already housed have cost nothing in the months gone by.
  // It follows from Program's `where`, and is here so that the `where` can't be loosened.
  claim if succeeds and entered.first_month() > 0 and entered.housed > 0 {
    entered.spent_so_far > 0
  }

  // Rule 5: a share within the limit isn't enough, even for issuing only the promises.
  claim if succeeds and result is :recommended(check) {
    checks.is_fresh_check(check, entered, settings) and checks.meets_limit(check, settings)
  }

  // "None met" means that issuing only the promises was tried on fresh trials too, and failed.
  claim if succeeds and result is :none_met(check) {
    check.plan == entered.promised
      and checks.is_fresh_check(check, entered, settings)
      and not checks.meets_limit(check, settings)
  }

  // Being 99% sure counts on there being no more checks than this.
  claim fresh.run.calls.size <= run_settings.max_checks

  // The search never sees a fresh trial.
  claim before Practice.new(_, _, first, count) { first + count <= settings.practice_count() }

  // No trial is used twice, whether for practice or for another plan's check.
  claim before fresh.run(_, _, first, _, _) {
    first >= settings.practice_count()
      and every fresh.run(_, _, earlier, count, _) returned _ { earlier + count <= first }
  }

  // Rule 8: with nothing left to chance, no month could house one more household.
  claim if succeeds and result is :recommended(check) {
    certainty.is_full_if_certain(entered, settings.seed, check.plan)
  }

  // Rule 9: with nothing left to chance, no household waits for no reason.
  claim if succeeds and result is :recommended(check) {
    certainty.is_soonest_if_certain(entered, settings.seed, check.plan)
  }

  // A plan that replaces a failed one is no stub. The exceptions are issuing only the promises, and
  // trials so few for the limit that money may have been held back.
  claim if succeeds
      and result is :recommended(check)
      and check.plan != entered.promised
      and Attempt.first.aim(settings, check.allowed) > 0
      and Attempt.second.aim(settings, check.allowed) > 0 {
    attempts.leaves_none_out(entered, settings, check.plan)
  }

  allowed = settings.allowance() else fail TooFewTrials {}
  best = attempts.first_plan(entered, settings, allowed)
  plan = best else entered.promised
  first = Check(entered, settings, plan, settings.first_fresh_trial(0), allowed)
  proof certainty.overspends_in_all_or_none(
    entered, settings.seed, first.first_trial, settings.trials, plan,
  )

  // The promises are near the limit. If they pass, their fresh trials say how much risk is left for
  // extras to add, and there may be some that add none, such as the last month's.
  if best is none {
    if not first.passes(settings) { return :none_met(first) }
    return :recommended(first_passing(entered, settings, first, from: :first) else first)
  }

  if first.passes(settings) or plan == entered.promised { return verdict(first, settings) }
  if first_passing(entered, settings, first, from: :second) is some(check) {
    return :recommended(check)
  }

  // The promises are the last resort. Their trials come after every attempt's, made or not.
  after_attempts = settings.first_fresh_trial(Attempt.all.size)
  verdict(Check(entered, settings, entered.promised, after_attempts, allowed), settings)
}

// Makes each attempt in turn, starting with `from`, until a plan passes. Each is checked on the
// trials after the last check's.
//
// Each plan comes from a whole new search. Cutting a failed plan short would lose its last
// vouchers, which cost the least this year, so it could lose most of them and be hardly any safer.
fn first_passing(entered: Program, settings: Settings, earlier: Check, from: Attempt) -> Check? {
  var last = earlier, cautious = entered
  for attempt in Attempt.all[Int(from)..] {
    if attempt.needs_less_money(settings, earlier.allowed) {
      caution.hold_back(edit cautious, entered, last, attempt)
    }

    plan = attempts.later_plan(cautious, settings, attempt, earlier)
    if plan == entered.promised { return none }
    last = Check(entered, settings, plan, last.first_trial + settings.trials, last.allowed)
    if last.passes(settings) { return last }
  }

  none
}

fn verdict(take check: Check, settings: Settings) -> Advice {
  if check.passes(settings) { :recommended(check) } else { :none_met(check) }
}
