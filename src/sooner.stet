// Moves a plan's extras to earlier months, where that loses nothing.
//
// It's for programs that leave nothing to chance, so it goes by just the first trial of one batch.
import ./certainty { could_move, is_no_loss }
import ./lanes { Batch }
import ./model
import ./program { Month, Plan, Program }
import ./risk

// Whether the plan costs the same, and houses as many, in all the batch's trials.
pub fn seems_certain(batch: Batch, entered: Program, plan: Plan) -> Bool {
  proved require batch.is_for(entered)
  claim result or any trial in batch.odds.trials {
    not certainty.costs_the_same(entered, trial, batch.odds.trials[0], plan)
  }

  outcomes = batch.run(entered, plan)
  first = outcomes[0]
  proof lanes.move_ins_are_the_models(first, entered, batch.odds.trials[0], plan)
  for outcome in outcomes {
    if outcome.cost != first.cost or outcome.move_ins() != first.move_ins() { return false }
  }

  true
}

// A plan whose extras are being moved. No move may take it below `move_ins`.
type Draft { plan: Plan, move_ins: Int }

// Returns none if no voucher could go out sooner. Each month takes from the nearest ones first,
// since those cost the least to move. One move may make room for another, so call it again.
pub fn brought_forward(batch: Batch, entered: Program, plan: Plan) -> Plan? {
  proved require batch.is_for(entered) and entered.can_issue(plan)
  spec trial = batch.odds.trials[0]
  claim match result {
    some(moved) => is_no_loss(entered, trial, moved, model.move_ins(entered, trial, plan))
    none => certainty.is_soonest(entered, trial, plan)
  }

  var draft = Draft { plan, move_ins: batch.run(entered, plan)[0].move_ins() }, has_moved = false
  for to in entered.first_month()..12 {
    invariant draft.move_ins == model.move_ins(entered, trial, plan)
    invariant if has_moved {
      is_no_loss(entered, trial, draft.plan, draft.move_ins)
    } else {
      draft.plan == plan
    }

    invariant has_moved or every done in 0..to {
      every from in done + 1..12 { not could_move(entered, trial, plan, from, done) }
    }

    for from in to + 1..12 {
      if draft.move_all(batch, entered, from, to) { has_moved = true }
    }
  }

  if has_moved { draft.plan } else { none }
}

// Moves as many as it can, and returns whether there were any.
fn Draft.move_all(edit self, batch: Batch, entered: Program, from: Month, to: Month) -> Bool {
  proved require batch.is_for(entered) and entered.can_issue(@plan)
  proved require entered.first_month() <= to < from
  spec trial = batch.odds.trials[0]
  claim @move_ins == old @move_ins
  claim if result { is_no_loss(entered, trial, @plan, @move_ins) } else { self == old self }
  claim if not result and @move_ins == model.move_ins(entered, trial, @plan) {
    not could_move(entered, trial, @plan, from, to)
  }

  if not @try_moving(batch, entered, from, to, 1) { return false }
  var step = entered.extras(@plan, from)
  while step > 0 {
    if not @try_moving(batch, entered, from, to, step) { step /= 2 }
  }

  true
}

fn Draft.try_moving(
  edit self,
  batch: Batch,
  entered: Program,
  from: Month,
  to: Month,
  count: Size,
) -> Bool {
  proved require batch.is_for(entered) and entered.can_issue(@plan)
  proved require entered.first_month() <= to < from
  spec trial = batch.odds.trials[0]
  claim @move_ins == old @move_ins
  claim if result { is_no_loss(entered, trial, @plan, @move_ins) } else { self == old self }
  claim if not result and count == 1 and @move_ins == model.move_ins(entered, trial, @plan) {
    not could_move(entered, trial, @plan, from, to)
  }

  if count > entered.extras(@plan, from) or @plan[to] + count > entered.pace(to) { return false }
  var plan = copy @plan
  plan[from] -= count
  plan[to] += count

  outcome = batch.run(entered, plan)[0]
  proof lanes.move_ins_are_the_models(outcome, entered, trial, plan)
  fits = outcome.issued[to] == plan[to]
    and outcome.move_ins() >= @move_ins
    and not outcome.cost.exceeds(risk.funds(entered))
  if fits { @plan = plan }
  fits
}
