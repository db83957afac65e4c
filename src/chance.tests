import ./samples

fn percent_after(monthly: Chance, months: Int) -> F64 {
  var left: Chance = u32(certain)
  for _ in 0..months { left = both(left, monthly) }
  100.0 * F64(left) / F64(certain)
}

test "monthly chances compound to the rates that were entered" {
  percent = each(0, 12, 70, 100)
  rate = samples.exactly(percent)
  entered = Program {
    ..samples.riverside(),
    percent_who_find: rate,
    percent_who_leave_yearly: rate,
  }

  trial = Trial(entered, 1, 0)
  expect (percent_after(trial.keeps_searching, 4) - F64(100 - percent)).abs() < 0.0001
  expect (percent_after(trial.stays, 12) - F64(100 - percent)).abs() < 0.0001
}

test "monthly chances compound to any rate, over any length of search" (
  hundredths: samples.Rate,
  search_months: program.SearchMonths,
) {
  rate = PercentRange { low: samples.percent(hundredths), high: samples.percent(hundredths) }
  entered = Program {
    ..samples.clockwork(),
    search_months,
    percent_who_find: rate,
    percent_who_leave_yearly: rate,
  }

  trial = Trial(entered, 1, 0)
  left = 100.0 - F64(hundredths) / 100.0
  expect (percent_after(trial.keeps_searching, search_months) - left).abs() < 0.0001
  expect (percent_after(trial.stays, 12) - left).abs() < 0.0001
  expect (100.0 - percent_after(trial.finds, 1) - left).abs() < 0.0001
}

test "trials cover a range from end to end, and nothing outside it" {
  entered = samples.riverside()
  increases = List.filled_by(4000, number => Trial(entered, 1, number).increase)
  expect increases.min() == 200
  expect increases.max() == 600
}

test "a household's luck is independent of its neighbor's and of its other luck" {
  var cells = [0; 64]
  for nth in 0..64_000 {
    found = pick(luck(7, newcomer(3, nth), :when_found), 4)
    left = pick(luck(7, newcomer(3, nth), :when_left), 4)
    neighbor = pick(luck(7, newcomer(3, nth + 1), :when_found), 4)
    cells[Int(found * 16 + left * 4 + neighbor)] += 1
  }

  // With 63 degrees of freedom, chi-squared is over 104 once in a thousand times.
  expect cells.sum(count => (count - 1000) * (count - 1000)) / 1000 <= 104
}

test "luck that's taken apart is the same luck" (
  key: u32,
  household: Household,
  question: Question,
) {
  whole = luck(key, household, question)
  expect salted_luck(folded(key), salt(u32(household), question)) == whole
  expect rough_luck(folded(key), salt(u32(household), question)) == rough(whole)
}
