// Puts extras in order of how many they house for what they cost this year.
//
// When vouchers run out, the latest aren't always the best buy. One that's issued in November is
// still out in December, when it could have been issued at no cost to this year. But one that's
// issued in August may have expired by then, and so be issued twice.
import parallel
import ./practice as practice_trials { Estimate, Practice }
import ./program { Month, Plan, Program }

// A plan, and the month in which it has more than the plan before it.
pub data Step { plan: Plan, month: Month }

pub spec fn Step.is_for(self, entered: Program) -> Bool {
  entered.can_issue(@plan) and @month >= entered.first_month()
}

// It takes about this many steps to issue the extras that the largest month could by itself.
const steps_per_month = 12

// Returns ever larger plans, each the best step from the one before, or at first from the promises.
// They end when every trial overspends, or no step would house more.
pub fn steps(practice: Practice) -> List<Step> {
  claim every step in result { step.is_for(practice.entered) }

  var taken = List<Step>(), plan = copy practice.entered.promised, so_far = practice.estimate(plan)
  size = step_size(practice, so_far)
  while so_far.overspent < so_far.trials {
    choices = next_steps(practice.entered, plan, size)
    estimates = parallel.map(choices, step => practice.estimate(step.plan))
    best = estimates.find_max_by(estimate => value_for_money(so_far, estimate)) else break
    if estimates[best].move_ins <= so_far.move_ins { break }
    (plan, so_far) = (choices[best].plan, estimates[best])
    taken.push(choices[best])
  }

  taken
}

fn step_size(practice: Practice, promises: Estimate) -> Size {
  var size = 1, later_most = 0
  for month in reverse practice.entered.first_month()..12 {
    // A later month has at least as many vouchers to spare, so this needs more room to issue more.
    if practice.entered.most_extras(month) <= later_most { continue }
    later_most = practice.entered.most_extras(month)

    var one_month = copy practice.entered.promised
    one_month[month] = practice.entered.pace(month)
    extras = practice.estimate(one_month).issued - promises.issued
    size = max(size, extras.ceil_div(promises.trials * steps_per_month))
  }

  size
}

// Each adds up to `size` vouchers to one month.
fn next_steps(entered: Program, plan: Plan, size: Size) -> List<Step> {
  proved require entered.can_issue(plan)
  claim every step in result { step.is_for(entered) }

  var choices = List<Step>()
  for month in entered.first_month()..12 {
    var more = plan
    more[month] = min(plan[month] + size, entered.pace(month))
    if more != plan { choices.push(Step { plan: more, month }) }
  }

  choices
}

// The move-ins that are gained for each cent. A step that costs nothing counts as costing a cent.
fn value_for_money(before: Estimate, after: Estimate) -> F64 {
  F64(after.move_ins - before.move_ins) / F64(max(after.spent - before.spent, 1))
}
