import ./samples { Few }

test "the middle trial and the spread are those that sorting gives" (
  first: (Few, Few),
  more: List<Few>,
  outliers: List<u32>,
) {
  cents: List<Int> =
    [first.0, first.1] + more.map(amount => Int(amount)) + outliers.map(amount => Int(amount))
  var order = List.filled_by(cents.size, at => at)
  order.sort_by_int(at => cents[at])

  endings = cents.map(spent => Ending { cost: Cost { spent, owed: 0 }, move_ins: 0 })
  spread = Spread(endings, 6, ending => ending.cost.spent)
  expect spread.middle == cents[order[cents.size / 2]]
  expect spread.high == cents[order[(cents.size * 95).ceil_div(100) - 1]]

  expect middle_trial(endings, spread.middle) == order[cents.size / 2]
}
