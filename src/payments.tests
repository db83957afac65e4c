import ./program
import ./samples { Cents, Rate }

type Soonest = Int where 1 <= it <= 12
type Wait = Int where 0 <= it < program.max_search_months

// A lease that's paid for one month this year spends its first payment, and owes one month's rise.
fn expect_nearest_cents(asked: Cents, increase: Rate, soonest: Soonest, waited: Wait) {
  var payments = Payments([u32(increase); width], u16(soonest)), books = Books {}
  terms = Terms { waited: [u16(waited); width], paid: [1; width], kept: [1; width] }
  payments.add([[asked; width / 4]; 4], terms)
  payments.add_to(edit books)

  rent = asked + (asked * increase * (soonest + waited) + 60_000) / 120_000
  expect books.spent == [rent; width]
  expect books.owed == [12 * rent + (rent * increase + 5000) / 10_000; width]
}

test "a first payment and its rise are right to the nearest cent" (
  asked: Cents,
  increase: Rate,
  soonest: Soonest,
  waited: Wait,
) {
  expect_nearest_cents(asked, increase, soonest, waited)
}

test "half a cent of a first payment goes up, and the least bit less goes down" {
  lowest = each(0, program.max_payment_cents - 120_000)
  increase = each(1, 7, 443, 9991)
  waited = each(0, 22)
  soonest = each(1, 7)

  // Nothing here shares a factor with 120,000, so one payment has each fraction of a cent.
  fraction = each(59_999, 60_000)
  var asked = lowest
  while asked * increase * (soonest + waited) % 120_000 != fraction { asked += 1 }
  expect_nearest_cents(asked, increase, soonest, waited)
}

test "half a cent of a rise goes up, and the least bit less goes down" {
  fraction = each(4999, 5000)
  increase = each(1, 7, 443, 9991)
  var asked = each(0, program.max_payment_cents - 200_000)
  while (asked + (asked * increase * 12 + 60_000) / 120_000) * increase % 10_000 != fraction {
    asked += 1
  }

  expect_nearest_cents(asked, increase, 12, 0)
}
