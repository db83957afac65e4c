test "a budget is lowered by what it lacked and a margin, but not below the middle trial's cost" {
  (costs, allowed) = (List.filled_by(1000, at => at * 100), 4)
  expect lowered(90_000, 99_000, costs, allowed, :second) == 90_000 - 700 - 9000
  expect lowered(200_000, 200_000, costs, allowed, :third) == 200_000 - 18_000
  expect lowered(60_000, 99_000, costs, allowed, :third) == 50_000
}
