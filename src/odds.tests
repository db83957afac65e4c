import ./samples

// With this many households, each question meets luck that its top 16 bits don't settle.
test "every answer is the one that all of the luck gives" {
  var trials = [Trial(samples.riverside(), 1, 0); width]
  for k in 0..width { trials[k] = Trial(samples.riverside(), 1, k) }
  odds = Odds(trials)
  var waits: [Row<Length>; block] = [[0; width]; block]
  var stays: [Row<Length>; block] = [[0; width]; block]
  var scratch = [[u16(0); width]; block]
  for first in 0..3200 by block {
    odds.months_waited(first, 24, edit scratch, edit waits)
    odds.months_housed(first, edit scratch, edit stays)
    for at, salt in salts<block>(first, :when_renewed) {
      renewals = odds.months_to_renewal(salt, proof_only(first + at))
      for k, trial in trials {
        (key, household) = (trial.key, first + at)
        expect renewals[k] == chance.pick(chance.luck(key, household, :when_renewed), 12)
        expect waits[at][k]
          == plain_months(chance.luck(key, household, :when_found), trial.keeps_searching, 24)
        expect min(stays[at][k], 13)
          == 1 + plain_months(chance.luck(key, household, :when_left), trial.stays, 12)
      }
    }
  }
}

fn plain_months(drawn: Luck, monthly: Chance, most: Int) -> Int {
  var months = 0, odds = monthly
  while months < most and drawn < odds { (months, odds) = (months + 1, chance.both(odds, monthly)) }
  months
}
