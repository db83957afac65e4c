// Why rules 8 and 9 hold. With nothing left to chance, the search's best plan overspends in no
// trial, so it passes its check, and what's true of it in one trial is true in every trial.
part of certainty

pub proof fn overspends_in_all_or_none(
  entered: Program,
  seed: u64,
  first: Int,
  count: Int,
  plan: Plan,
) {
  require first >= 0, count >= 0, first + count <= model.last_trial
  claim if overspending_is_certain(entered, seed) {
    model.overspent(entered, seed, first, count, plan)
      == if model.overspends(entered, first_trial(entered, seed), plan) { count } else { 0 }
  }

  if count > 0 {
    overspends_in_all_or_none(entered, seed, first, count - 1, plan)
  }
}

proof fn houses_as_many_in_each(sample: Sample, plan: Plan, places: Int) {
  require sample.first == 0,
    0 <= places <= model.last_trial,
    overspending_is_certain(sample.entered, sample.seed)
  claim sample.move_ins(plan, places)
    == places * model.move_ins(sample.entered, sample.trial(0), plan)

  if places > 0 { houses_as_many_in_each(sample, plan, places - 1) }
}

// For rule 8: a plan that's full on the practice trials is full in every trial.
pub proof fn best_is_full(sample: Sample, allowed: Int, best: Plan) {
  spec (entered, seed) = (sample.entered, sample.seed)

  require sample.first == 0, 0 <= allowed < sample.count <= model.last_trial
  require every month in 0..12 { search.is_full(sample, allowed, best, month, 1) }

  claim is_full_if_certain(entered, seed, best)

  if overspending_is_certain(entered, seed) {
    houses_as_many_in_each(sample, best, sample.count)
    prove every month in 0..12 { not has_room(entered, sample.trial(0), best, month) } by {
      if program.with_more(best, month, 1) is some(more) {
        overspends_in_all_or_none(entered, seed, 0, sample.count, more)
        houses_as_many_in_each(sample, more, sample.count)
      }
    }
  }
}

// For rule 9: a plan that loses nothing in the first trial loses nothing in any.
pub proof fn one_trial_tells(sample: Sample, moved: Plan, plan: Plan, places: Int) {
  require 0 <= places <= model.last_trial

  spec (entered, trial) = (sample.entered, sample.trial(0))

  require is_no_loss(entered, trial, moved, model.move_ins(entered, trial, plan))

  claim if sample.first == 0 and every_cent_is_certain(entered, sample.seed) {
    model.overspent(entered, sample.seed, 0, places, moved) == 0
      and sample.move_ins(moved, places) >= sample.move_ins(plan, places)
  }

  if places > 0 { one_trial_tells(sample, moved, plan, places - 1) }
}
