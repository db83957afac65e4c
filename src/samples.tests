// Programs for the tests of every module.
import ./program { Amount, Payment, PaymentRange, Percent, PercentRange, Program }

pub const riverside_json: [u8] = embed "../examples/riverside.json"

pub fn riverside() -> Program {
  program.parse(riverside_json) catch e { panic("{e}") }
}

pub fn percent(hundredths: Int) -> Percent {
  Percent.of(program.Hundredths.units(hundredths)) else panic("not a percentage")
}

pub fn exactly(whole: Int) -> PercentRange {
  PercentRange { low: percent(whole * 100), high: percent(whole * 100) }
}

pub fn amount(cents: Int) -> Amount {
  Amount.of(program.Usd.units(cents)) else panic("not an amount")
}

pub fn payments(low_cents: Int, high_cents: Int) -> PaymentRange {
  low = Payment.of(program.Usd.units(low_cents)) else panic("not a payment")
  high = Payment.of(program.Usd.units(high_cents)) else panic("not a payment")
  PaymentRange { low, high }
}

// Ten free vouchers, and nothing left to chance: everyone finds a $1,000 apartment at once, and
// stays.
pub fn clockwork() -> Program {
  Program {
    ..riverside(),
    budget: 1_000_000,
    next_year_budget: none,
    vouchers: 10,
    housed: 0,
    monthly_payments: 0,
    searching: [],
    most_issued_per_month: none,
    new_payment: payments(100_000, 100_000),
    percent_who_find: exactly(100),
    percent_who_leave_yearly: exactly(0),
    percent_rent_increase: exactly(0),
  }
}
