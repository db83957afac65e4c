// The search starts from the plan that issues nothing.
part of search

proof fn nothing_is_issued(entered: program.Program, trial: chance.Trial, end: Int) {
  claim model.all_issued(entered, trial, [0; 12], end) == 0

  if end > 0 {
    nothing_is_issued(entered, trial, end - 1)
    if entered.first_month() < end <= 12 {
      model.never_overcommits(entered, trial, [0; 12], end - 1)
    }
  }
}

proof fn nothing_houses_nobody(sample: Sample, places: Int) {
  claim sample.move_ins([0; 12], places) == 0

  if places > 0 {
    nothing_houses_nobody(sample, places - 1)
    nothing_is_issued(sample.entered, sample.trial(places - 1), 12)
  }
}
