// How much risk each search aims for, and the plan that it then proposes.
import ./certainty
import ./checks { Check }
import ./model
import ./practice as practice_trials { Practice, Sample }
import ./program { Plan, Program }
import ./risk
import ./search
import ./settings as run_settings { Settings }

// Each search aims so far below what the fresh trials allow that the practice trials only mislead
// it with this `doubt`. So the first plan usually passes, and the second gives up only a little.
// If a budget has to be lowered, the margin is a share of the gap between the middle trial's cost
// and the cost that 95% are within.
pub table Attempt | doubt: F64    | margin_percent: Int {
  first           | 0.05          | 0
  second          | 0.0005        | 20
  third           | 0.000_000_001 | 40
}

// The most practice trials that its plan may overspend in, if `allowed` fresh ones may.
pub fn Attempt.aim(self, settings: Settings, allowed: Size) -> Size {
  risk.allowance(settings.practice_count(), F64(allowed) / F64(settings.trials), @doubt) else 0
}

// How many more practice trials than a checked plan its own may overspend in, and be likely to
// pass. That's none after a check that failed.
fn Attempt.room(self, settings: Settings, check: Check) -> Size {
  aim = risk.allowance(settings.trials, F64(check.allowed) / F64(settings.trials), @doubt) else 0
  max(aim - check.overspent, 0) * settings.practice_count() / settings.trials
}

// A search can't aim below no trials at all. So if the attempt before this one aimed for none,
// this one is given less money instead.
pub fn Attempt.needs_less_money(self, settings: Settings, allowed: Size) -> Bool {
  self != :first and Attempt.all[Int(self) - 1].aim(settings, allowed) == 0
}

// The practice trials are drawn again for each search, so that they take no memory during a check.
fn practice_for(entered: Program, settings: Settings) -> Practice {
  Practice(entered, settings.seed, 0, settings.practice_count())
}

// It's none if the promises alone come so near the aim that luck would decide how much is left.
pub fn first_plan(entered: Program, settings: Settings, allowed: Size) -> Plan? {
  claim if result is some(plan) { entered.can_issue(plan) }
  claim if result is some(plan) and plan != entered.promised {
    leaves_none_out(entered, settings, plan)
  }

  claim if result is some(plan) {
    certainty.is_full_if_certain(entered, settings.seed, plan)
      and certainty.is_soonest_if_certain(entered, settings.seed, plan)
  }

  // With nothing left to chance, its check settles the advice, so no other plan is recommended.
  spec trial = certainty.first_trial(entered, settings.seed)
  claim if certainty.overspending_is_certain(entered, settings.seed) {
    match result {
      some(plan) => plan == entered.promised or not model.overspends(entered, trial, plan)
      none => model.overspends(entered, trial, entered.promised)
    }
  }

  var practice = practice_for(entered, settings)
  proof certainty.overspends_in_all_or_none(
    entered,
    settings.seed,
    0,
    practice.count,
    entered.promised,
  )
  if practice.unavoidable() > Attempt.third.aim(settings, allowed) { return none }
  aim = Attempt.first.aim(settings, allowed)
  best = search.best_plan(edit practice, aim)
  proof certainty.best_is_full(practice.sample(), aim, best)
  best
}

// Searches again, after the `first` check. The plan may always overspend in `room` more trials than
// the promises alone do. Aiming below what they do would leave out even the extras that add no
// risk.
pub fn later_plan(entered: Program, settings: Settings, attempt: Attempt, first: Check) -> Plan {
  claim entered.can_issue(result)
  claim result == entered.promised or leaves_none_out(entered, settings, result)

  (aim, room) = (attempt.aim(settings, first.allowed), attempt.room(settings, first))
  var practice = practice_for(entered, settings)
  search.best_plan(edit practice, min(max(aim, practice.unavoidable() + room), practice.count - 1))
}

// In no month could one more voucher house more, and overspend in no more of the practice trials.
pub spec fn leaves_none_out(entered: Program, settings: Settings, plan: Plan) -> Bool {
  sample = Sample { entered, seed: settings.seed, first: 0, count: settings.practice_count() }
  every month in 0..12 {
    search.is_full(sample, sample.overspent(plan), plan, month, 1)
  }
}
