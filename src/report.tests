import ./samples { Few }

test "the middle trial and the spread are those that sorting gives" (
  first: (Few, Few),
  more: List<Few>,
) {
  cents: List<Int> = [first.0, first.1] + more.map(amount => Int(amount))
  var order = List.filled_by(cents.size, at => at)
  order.sort_by_int(at => cents[at])

  spread = Spread(cents, 6)
  expect spread.middle == cents[order[cents.size / 2]]
  expect spread.high == cents[order[(cents.size * 95).ceil_div(100) - 1]]

  endings = cents.map(spent => Ending { cost: Cost { spent, owed: 0 }, move_ins: 0 })
  expect middle_trial(endings, spread.middle) == order[cents.size / 2]
}
