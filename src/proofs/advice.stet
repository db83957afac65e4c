// Why rule 8 holds. With nothing left to chance, the search's best plan overspends in no trial, so
// it passes its check, and what's true of it on the practice trials is true in every trial.
part of advice

spec fn is_certain_best(entered: Program, seed: u64, plan: Plan) -> Bool {
  trial = model.numbered(entered, seed, 0)
  (plan == entered.promised or not model.overspends(entered, trial, plan))
    and every month in 0..12 { not has_room(entered, trial, plan, month) }
}

proof fn overspends_in_all_or_none(
  entered: Program,
  seed: u64,
  first: Int,
  count: Int,
  plan: Plan,
) {
  require first >= 0, count >= 0, first + count <= 1 << 56
  claim if leaves_nothing_to_chance(entered, seed) {
    model.overspent(entered, seed, first, count, plan)
      == if model.overspends(entered, model.numbered(entered, seed, 0), plan) { count } else { 0 }
  }

  if count > 0 {
    overspends_in_all_or_none(entered, seed, first, count - 1, plan)
  }
}

proof fn houses_alike(sample: Sample, plan: Plan, places: Int) {
  require sample.first == 0,
    0 <= places <= 1 << 56,
    leaves_nothing_to_chance(sample.entered, sample.seed)
  claim sample.move_ins(plan, places)
    == places * model.move_ins(sample.entered, sample.trial(0), plan)

  if places > 0 { houses_alike(sample, plan, places - 1) }
}

proof fn best_is_certain(sample: Sample, allowed: Int, best: Plan) {
  require sample.first == 0, 0 <= allowed < sample.count <= 1 << 56
  require best == sample.entered.promised or sample.overspent(best) <= allowed
  require every month in 0..12 { search.is_full(sample, allowed, best, month, 1) }
  claim if leaves_nothing_to_chance(sample.entered, sample.seed) {
    is_certain_best(sample.entered, sample.seed, best)
  }

  if leaves_nothing_to_chance(sample.entered, sample.seed) {
    overspends_in_all_or_none(sample.entered, sample.seed, 0, sample.count, best)
    prove every month in 0..12 { not has_room(sample.entered, sample.trial(0), best, month) } by {
      if program.with_more(best, month, 1) is some(more) {
        overspends_in_all_or_none(sample.entered, sample.seed, 0, sample.count, more)
        houses_alike(sample, more, sample.count)
      }
    }
  }
}

// So the first plan passes under rule 9's condition too.
proof fn alike_is_certain(entered: Program, seed: u64) {
  claim if model.trials_are_alike(entered, seed) { leaves_nothing_to_chance(entered, seed) }
}
