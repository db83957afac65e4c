import ./samples

test "a check leaves room for what it's short of the aim, in practice trials" {
  settings = Settings { limit: 5, trials: 1000, seed: 1 }
  check = Check(samples.clockwork(), settings, [0; 12], 250, 31)

  // If 3.1% overspent, 21 or fewer of 1,000 would be seen at most 5% of the time.
  expect Attempt.first.room(settings, Check { ..check, overspent: 9 }) == 3
  expect Attempt.first.room(settings, Check { ..check, overspent: 32 }) == 0
}
