import ./chance { Trial }
import ./program { PercentRange, Program }
import ./samples { Rate }

// The curve for a yearly rate of leaving, in every lane, and the rough odds that it stands for.
fn curve_for(hundredths: Rate) -> (Curve, [Row<u16>; 12]) {
  rate = PercentRange { low: samples.percent(hundredths), high: samples.percent(hundredths) }
  stays = Trial(Program { ..samples.riverside(), percent_who_leave_yearly: rate }, 1, 0).stays
  var staying = [[u16(0); width]; 12], odds = stays
  for edit row in staying {
    row = [chance.rough(odds); width]
    odds = chance.both(odds, stays)
  }

  (Curve([stays; width], staying), staying)
}

// Returns whether the curve had an answer.
fn expect_right_or_in_doubt(curve: Curve, staying: [Row<u16>; 12], drawn: u16) -> Bool {
  months = curve.months([drawn; width], proof_only(staying)) else return false
  expect staying.all(row => row[0] != drawn)
  expect min(months[0], 13) == 1 + staying.count(row => drawn < row[0])
  true
}

test "at any rate, a curve is right or in doubt on both sides of each month's odds" (
  rate: Rate,
  anywhere: u16,
) {
  (curve, staying) = curve_for(rate)
  for near in staying.map(row => row[0]) + [0, 0xffff, anywhere] {
    for drawn in near.saturating_sub(3)..=near.saturating_add(3) {
      _ = expect_right_or_in_doubt(curve, staying, drawn)
    }
  }
}

test "at the usual rates, under one luck in a thousand is in doubt" {
  (curve, staying) = curve_for(each(100, 900, 1500, 2500))
  var doubts = 0
  for drawn in 0..=0xffff {
    doubts += Int(not expect_right_or_in_doubt(curve, staying, u16(drawn)))
  }

  expect doubts <= 65
}
