// What "nothing is left to chance" means, and what rules 8 and 9 promise then. None of this runs.
//
// Rule 8 is proved if `overspending_is_certain`. Rule 9 is proved only if `every_cent_is_certain`,
// which asks for more, because the search moves vouchers only where trials cost the same. A program
// with random rents and far more money than it could spend meets the first, and not the second.
import ./chance { Trial }
import ./model
import ./practice { Sample }
import ./program { Month, Plan, Program }
import ./search

part proofs/certainty

// With nothing left to chance, this one stands for them all.
pub spec fn first_trial(entered: Program, seed: u64) -> Trial { model.numbered(entered, seed, 0) }

// In both trials, the plan expects as many to move in, and it overspends in both or in neither.
spec fn overspends_the_same(entered: Program, trial: Trial, other: Trial, plan: Plan) -> Bool {
  model.overspends(entered, trial, plan) == model.overspends(entered, other, plan)
    and model.move_ins(entered, trial, plan) == model.move_ins(entered, other, plan)
}

// In both trials, the plan expects as many to move in, and it costs the same in each year.
pub spec fn costs_the_same(entered: Program, trial: Trial, other: Trial, plan: Plan) -> Bool {
  model.total(entered, trial, plan, :spent) == model.total(entered, other, plan, :spent)
    and model.total(entered, trial, plan, :owed) == model.total(entered, other, plan, :owed)
    and model.move_ins(entered, trial, plan) == model.move_ins(entered, other, plan)
}

pub spec fn overspending_is_certain(entered: Program, seed: u64) -> Bool {
  first = first_trial(entered, seed)
  every number: Size {
    every plan: Plan {
      overspends_the_same(entered, model.numbered(entered, seed, number), first, plan)
    }
  }
}

pub spec fn every_cent_is_certain(entered: Program, seed: u64) -> Bool {
  claim if result { overspending_is_certain(entered, seed) }

  first = first_trial(entered, seed)
  every number: Size {
    every plan: Plan {
      costs_the_same(entered, model.numbered(entered, seed, number), first, plan)
    }
  }
}

// Staff could issue one more voucher in this month, and so house more without overspending.
spec fn has_room(entered: Program, trial: Trial, plan: Plan, month: Month) -> Bool {
  more = program.with_more(plan, month, 1) else return false
  entered.can_issue(more)
    and not model.overspends(entered, trial, more)
    and model.move_ins(entered, trial, more) > model.move_ins(entered, trial, plan)
}

// Rule 8: no month could house one more household.
pub spec fn is_full_if_certain(entered: Program, seed: u64, plan: Plan) -> Bool {
  not overspending_is_certain(entered, seed) or every month in 0..12 {
    not has_room(entered, first_trial(entered, seed), plan, month)
  }
}

// Staff can issue the plan, and it expects at least these move-ins without overspending.
pub spec fn is_no_loss(entered: Program, trial: Trial, plan: Plan, move_ins: Int) -> Bool {
  entered.can_issue(plan)
    and not model.overspends(entered, trial, plan)
    and model.move_ins(entered, trial, plan) >= move_ins
}

// Staff could issue one of the plan's vouchers in month `to` instead of `from`. One is free then,
// and the plan would house as many without overspending.
pub spec fn could_move(entered: Program, trial: Trial, plan: Plan, from: Month, to: Month) -> Bool {
  moved = program.with_moved(plan, from, to, 1) else return false
  model.issued(entered, trial, moved, to) == moved[to]
    and is_no_loss(entered, trial, moved, model.move_ins(entered, trial, plan))
}

pub spec fn is_soonest(entered: Program, trial: Trial, plan: Plan) -> Bool {
  every to in 0..12 {
    every from in to + 1..12 { not could_move(entered, trial, plan, from, to) }
  }
}

// Rule 9: no voucher could go out in an earlier month at no loss.
pub spec fn is_soonest_if_certain(entered: Program, seed: u64, plan: Plan) -> Bool {
  not every_cent_is_certain(entered, seed) or is_soonest(entered, first_trial(entered, seed), plan)
}
