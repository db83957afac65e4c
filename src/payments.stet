// What a group of new leases costs, in every lane.
//
// Each lease has its own rent, which is worked out in floats, as vectors multiply those far faster
// than they divide integers. Every amount is a whole number of cents below 2^52, so sums are exact.
import ./books as lane_books { Books }
import ./chance { Increase }
import ./odds { Length, Quarters, Row, no_fraction, width }
import ./risk { Cost }

const zeros: Quarters<F64> = [[0.0; width / 4]; 4]

// How a household's search and lease turn out, in months.
pub data Terms {
  waited: Row<Length>,
  paid: Row<u16>,  // this year
  kept: Row<u16>,  // 1 if it has a lease next year, and otherwise 0
}

pub type Payments {
  monthly: Quarters<F64> = zeros,  // how fast rents rise
  soonest: Quarters<F64> = zeros,  // the factor for a first payment after no wait
  yearly: Quarters<F64> = zeros,   // the factor for a rise at renewal
  spent: Quarters<F64> = zeros,
  kept_rents: Quarters<F64> = zeros,
  kept_rises: Quarters<F64> = zeros,  // times the months that they're paid for next year
}

// With no wait, a first payment comes `soonest` months after plan_from.
pub inline fn Payments.new(increases: Row<Increase>, soonest: Int) -> Payments {
  var payments = Payments {}
  for part in 0..4 {
    for k in 0..width / 4 {
      monthly = F64(increases[4 * k + part]) * (1.0 / 120_000.0)
      payments.monthly[part][k] = monthly
      payments.soonest[part][k] = monthly.mul_add(F64(soonest), 1.0 + nudge)
      payments.yearly[part][k] = monthly.mul_add(12.0, nudge)
    }
  }

  payments
}

// An exact amount is a whole number of 120,000ths of a cent. A factor's errors are below 2^-48, so
// this much more takes half a cent up. It adds under 3 millionths of a cent to the highest amount,
// so nothing else is rounded differently.
const nudge = 1.0 / F64(1 << 44)

inline fn rounded_product(cents: F64, factor: F64) -> F64 {
  cents.mul_add(factor, no_fraction) - no_fraction
}

pub inline fn Payments.add(edit self, asked: Quarters<F64>, terms: Terms) {
  for part in 0..4 {
    for k in 0..width / 4 {
      waited = F64(Int(terms.waited[4 * k + part]))
      paid = F64(Int(terms.paid[4 * k + part]))
      kept = F64(Int(terms.kept[4 * k + part]))
      growth = @monthly[part][k].mul_add(waited, @soonest[part][k])
      rent = rounded_product(asked[part][k], growth)
      rise = rounded_product(rent, @yearly[part][k])

      // A lease that's paid for n months this year is renewed n months before next year ends.
      @spent[part][k] = rent.mul_add(paid, @spent[part][k])
      @kept_rents[part][k] = rent.mul_add(kept, @kept_rents[part][k])
      @kept_rises[part][k] = rise.mul_add(paid * kept, @kept_rises[part][k])
    }
  }
}

inline fn Payments.owed(self, part: Int, k: Int) -> F64 {
  @kept_rents[part][k].mul_add(12.0, @kept_rises[part][k])
}

pub inline fn Payments.add_to(self, edit books: Books) {
  var spent = [[0; width / 4]; 4], owed = [[0; width / 4]; 4]
  for part in 0..4 {
    for k in 0..width / 4 {
      (spent[part][k], owed[part][k]) = (to_cents(@spent[part][k]), to_cents(@owed(part, k)))
    }
  }

  for k in 0..width { books.spent[k] += spent[k % 4][k / 4] }
  for k in 0..width { books.owed[k] += owed[k % 4][k / 4] }
}

inline fn to_cents(amount: F64) -> Int { Int((amount + no_fraction).bits() & ((1 << 52) - 1)) }

// Counts the households that each lane can add within this year's budget, and within next year's.
pub type Affordable {
  spendable: Quarters<F64> = zeros,
  owable: Quarters<F64> = zeros,
  this_year: Quarters<Int> = [[0; width / 4]; 4],
  next_year: Quarters<Int> = [[0; width / 4]; 4],
}

// `books` are from before the group.
pub inline fn Affordable.new(books: Books, budgets: Cost) -> Affordable {
  var affordable = Affordable {}
  for k in 0..width {
    affordable.spendable[k % 4][k / 4] = F64(budgets.spent - books.spent[k])
    affordable.owable[k % 4][k / 4] = F64(budgets.owed - books.owed[k])
  }

  affordable
}

// Call this after each household is added.
pub inline fn Affordable.count(edit self, payments: Payments) {
  for part in 0..4 {
    for k in 0..width / 4 {
      @this_year[part][k] =
        @this_year[part][k] + Int(payments.spent[part][k] <= @spendable[part][k])
      @next_year[part][k] += Int(payments.owed(part, k) <= @owable[part][k])
    }
  }
}

pub fn Affordable.counts(self, lane: Int) -> (Int, Int) {
  (@this_year[lane % 4][lane / 4], @next_year[lane % 4][lane / 4])
}
