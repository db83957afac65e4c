// Checks a plan against the limit, on fresh trials.
import ./fresh { Run }
import ./model
import ./program { Plan, Program }
import ./risk
import ./settings as run_settings { Settings }

// How one plan did on its fresh trials.
pub data Check { plan: Plan, first_trial: Size, run: Run, overspent: Size, allowed: Size }

pub fn Check.new(
  entered: Program,
  settings: Settings,
  plan: Plan,
  first_trial: Size,
  allowed: Size,
) -> Check {
  // No practice trial is used to check a plan.
  proved require first_trial >= settings.practice_count()
  claim result.plan == plan and result.first_trial == first_trial and result.allowed == allowed
  claim if allowed == settings.allowance() { is_fresh_check(result, entered, settings) }

  run = fresh.run(entered, settings.seed, first_trial, settings.trials, plan)
  funds = risk.funds(entered)
  overspent = run.endings.count(ending => ending.cost.exceeds(funds))

  Check { plan, first_trial, run, overspent, allowed }
}

// The allowance is the stricter test, but it comes from floats. The second is exact.
pub fn Check.passes(self, settings: Settings) -> Bool {
  @overspent <= @allowed and @overspent * 10_000 <= settings.limit.units * settings.trials
}

// The check counts the trials that its plan truly overspends in, of the full number, and none of
// them is a practice trial.
pub spec fn is_fresh_check(check: Check, entered: Program, settings: Settings) -> Bool {
  (seed, first, trials) = (settings.seed, check.first_trial, settings.trials)
  first >= settings.practice_count()
    and check.overspent == model.overspent(entered, seed, first, trials, check.plan)
    and check.allowed == settings.allowance()
    and check.run.endings.size == trials
    and every at, ending in check.run.endings {
      ending.is_of(entered, model.numbered(entered, seed, first + at), check.plan)
    }
}

pub spec fn meets_limit(check: Check, settings: Settings) -> Bool {
  check.overspent <= check.allowed
    and check.overspent * 10_000 <= settings.limit.units * settings.trials
}
