// What a group of new leases costs, in every lane.
//
// Each lease has its own rent. Vectors can't divide integers, so a rate of increase is kept as a
// binary fraction, which is proved to be close enough for every amount to round to the right cent.
import ./books as lane_books { Books }
import ./chance { Increase }
import ./model
import ./odds { Asked, Length, Quarters, Row, width }
import ./program
import ./risk { Funds }

// How a household's search and lease turn out, in months.
pub data Terms {
  waited: Row<Length>,
  paid: Row<Length>,  // this year
  kept: Row<Flag>,    // 1 if it has a lease next year, and otherwise 0
}

pub type Flag = u16 where it <= 1
pub type Delay = u16 where 1 <= it <= 12

// Each lane's fraction of 2^62, in two halves, since vectors multiply 32 bits by 32.
type Rates { high: Quarters<Half> = [[0; width / 4]; 4], low: Quarters<Half> = [[0; width / 4]; 4] }
type Half = Int where 0 <= it <= 1 << 31

// A hundredth of a percent, and a twelfth of that, as fractions of 2^62. They're rounded up, so
// that half a cent is too.
const yearly_unit = (1 << 62) / 10_000 + 1
const monthly_unit = (1 << 62) / 120_000 + 1

spec fn Rates.stand_for(self, increases: Row<Increase>, unit: Int) -> Bool {
  every part in 0..4 {
    every k in 0..width / 4 {
      @high[part][k] * (1 << 31) + @low[part][k] == increases[4 * k + part] * unit
    }
  }
}

inline fn Rates.new(increases: Row<Increase>, unit: Int) -> Rates {
  require 0 <= unit <= yearly_unit
  claim result.stand_for(increases, unit)

  var rates = Rates {}
  for part in 0..4 {
    for k in 0..width / 4 {
      rate = Int(increases[4 * k + part]) * unit
      (rates.high[part][k], rates.low[part][k]) = (rate >> 31, rate & ((1 << 31) - 1))
    }
  }

  rates
}

// The compiler only uses the fast multiply if it sees both sides cut to 32 bits.
inline fn product(a: Int, b: Int) -> Int {
  require 0 <= a <= 1 << 31, 0 <= b <= 1 << 31
  claim result == a * b

  Int(u64(u32.wrap(a)) * u64(u32.wrap(b)))
}

inline fn rounded_product(amount: Int, high: Half, low: Half) -> Int {
  require 0 <= amount < 1 << 29
  claim result == (amount * (high * (1 << 31) + low) + (1 << 61)) / (1 << 62)
  claim 0 <= result <= amount + 1

  Int(u64(product(amount, high) + Int(u64(product(amount, low)) >> 31) + (1 << 30)) >> 31)
}

// `high` and `low` are a twelfth of `increase`.
inline fn first_payment(
  asked: Asked,
  months: u16,
  high: Half,
  low: Half,
  increase: ProofOnly<Increase>,
) -> Int {
  require months <= 37
  proved require high * (1 << 31) + low == increase * monthly_unit
  claim program.is_first_payment(result, asked, increase, months)
  claim result == model.raised(asked, increase, months)
  claim 0 <= result < 1 << 29

  // This step says why the fraction is close enough.
  proof rounds_right(asked * months, increase, 120_000, monthly_unit)
  asked + rounded_product(product(asked, months), high, low)
}

inline fn yearly_rise(rent: Int, high: Half, low: Half, increase: ProofOnly<Increase>) -> Int {
  require 0 <= rent < 1 << 29
  proved require high * (1 << 31) + low == increase * yearly_unit
  claim rent + result == model.raised(rent, increase, 12)
  claim 0 <= result <= 1 << 29

  rounded_product(rent, high, low)
}

// A unit's error, however it's multiplied, is less than the step from one exact amount to the next.
proof fn rounds_right(amount: Int, increase: Int, whole: Int, unit: Int) {
  require 0 <= amount < 1 << 29, 0 <= increase <= 10_000
  require (whole == 10_000 and unit == yearly_unit) or (whole == 120_000 and unit == monthly_unit)
  claim (amount * (increase * unit) + (1 << 61)) / (1 << 62)
    == (amount * increase + whole / 2) / whole
}

pub type Payments {
  pub readonly increases: ProofOnly<Row<Increase>>,
  pub readonly soonest: Delay,  // With no wait, a first payment comes this long after plan_from.
  pub readonly added: Size = 0,
  monthly: Rates,
  yearly: Rates,
  spent: Quarters<Int> = [[0; width / 4]; 4],
  owed: Quarters<Int> = [[0; width / 4]; 4],
}
  claim @monthly.stand_for(@increases, monthly_unit) and @yearly.stand_for(@increases, yearly_unit)
  claim @added <= 1 << 24
  claim every part in 0..4 {
    every k in 0..width / 4 {
      0 <= @spent[part][k] <= @added * most_per_lease
        and 0 <= @owed[part][k] <= @added * most_per_lease
    }
  }

const most_per_lease = 1 << 36

pub spec fn Payments.spent_in(self, lane: Int) -> Int {
  require 0 <= lane < width

  @spent[lane % 4][lane / 4]
}

pub spec fn Payments.owed_in(self, lane: Int) -> Int {
  require 0 <= lane < width

  @owed[lane % 4][lane / 4]
}

pub inline fn Payments.new(increases: Row<Increase>, soonest: Delay) -> Payments {
  claim result.increases == increases and result.soonest == soonest and result.added == 0
  claim every lane in 0..width { result.spent_in(lane) == 0 and result.owed_in(lane) == 0 }

  Payments {
    increases: proof_only(increases),
    soonest,
    monthly: Rates(increases, monthly_unit),
    yearly: Rates(increases, yearly_unit),
  }
}

// A lease that's paid for n months this year is renewed n months before next year ends.
pub spec fn lease_owes(rent: Int, increase: Int, paid: Int, kept: Int) -> Int {
  if kept == 0 { 0 } else { 12 * rent + (model.raised(rent, increase, 12) - rent) * paid }
}

// What a lease adds to one lane's spending and to what it owes.
pub spec fn Payments.lease_costs(
  self,
  asked: Quarters<Asked>,
  terms: Terms,
  lane: Int,
) -> (Int, Int) {
  require 0 <= lane < width

  rent = model.raised(asked[lane % 4][lane / 4], @increases[lane], @soonest + terms.waited[lane])
  (rent * terms.paid[lane], lease_owes(rent, @increases[lane], terms.paid[lane], terms.kept[lane]))
}

pub spec fn Payments.add_lease(
  self,
  before: Payments,
  asked: Quarters<Asked>,
  terms: Terms,
) -> Bool {
  @increases == before.increases
    and @soonest == before.soonest
    and @added == before.added + 1
    and every lane in 0..width {
      (spent, owed) = before.lease_costs(asked, terms, lane)
      @spent_in(lane) == before.spent_in(lane) + spent
        and @owed_in(lane) == before.owed_in(lane) + owed
    }
}

pub inline fn Payments.add(edit self, asked: Quarters<Asked>, terms: Terms) {
  require @added < 1 << 24
  claim @add_lease(old self, asked, terms)
  claim every k in 0..width {
    @spent_in(k) >= (old self).spent_in(k) and @owed_in(k) >= (old self).owed_in(k)
  }

  (spent, owed) = @costs(asked, terms)
  for part in 0..4 {
    for k in 0..width / 4 {
      // A guard would be slow here, and the claim shows that these never wrap.
      @spent[part][k] = @spent[part][k] +% spent[part][k]
      @owed[part][k] = @owed[part][k] +% owed[part][k]
    }
  }

  @added += 1
}

spec fn Payments.is_cost(
  self,
  asked: Quarters<Asked>,
  terms: Terms,
  lane: Int,
  spent: Int,
  owed: Int,
) -> Bool {
  0 <= lane < width
    and (spent, owed) == @lease_costs(asked, terms, lane)
    and 0 <= spent <= most_per_lease
    and 0 <= owed <= most_per_lease
}

inline fn Payments.costs(
  self,
  asked: Quarters<Asked>,
  terms: Terms,
) -> (Quarters<Int>, Quarters<Int>) {
  claim every part in 0..4 {
    every k in 0..width / 4 {
      @is_cost(asked, terms, 4 * k + part, result.0[part][k], result.1[part][k])
    }
  }

  var months = [u16(0); width], year = [u16(0); width], raised = [u16(0); width]
  for k in 0..width {
    months[k] = terms.waited[k] + @soonest
    (year[k], raised[k]) = (terms.kept[k] * 12, terms.kept[k] * terms.paid[k])
  }

  prove every k in 0..width {
    months[k] == terms.waited[k] + @soonest
      and year[k] == terms.kept[k] * 12
      and raised[k] == terms.kept[k] * terms.paid[k]
  }

  var spent = [[0; width / 4]; 4], owed = [[0; width / 4]; 4]
  for part in 0..4 {
    for k in 0..width / 4 {
      invariant every i in 0..k {
        @is_cost(asked, terms, 4 * i + part, spent[part][i], owed[part][i])
      }

      lane = 4 * k + part
      increase: ProofOnly<Increase> = proof_only(@increases[lane])
      (high, low) = (@monthly.high[part][k], @monthly.low[part][k])
      rent = first_payment(asked[part][k], months[lane], high, low, increase)
      rise = yearly_rise(rent, @yearly.high[part][k], @yearly.low[part][k], increase)
      spent[part][k] = product(rent, terms.paid[lane])
      owed[part][k] = product(rent, year[lane]) + product(rise, raised[lane])
      prove (spent[part][k], owed[part][k]) == @lease_costs(asked, terms, lane)
    }
  }

  (spent, owed)
}

pub inline fn Payments.add_to(self, edit books: Books) {
  claim books.held == old books.held
  claim every lane in 0..width {
    books.spent[lane] == (old books).spent[lane] + @spent_in(lane)
      and books.owed[lane] == (old books).owed[lane] + @owed_in(lane)
  }

  for k in 0..width { books.spent[k] += @spent[k % 4][k / 4] }
  for k in 0..width { books.owed[k] += @owed[k % 4][k / 4] }
}

// Counts the households that each lane can add within the funds for this year, for next year and
// for both together.
pub type Affordable {
  pub readonly counted: Size = 0,
  pub readonly this_year: Within,
  pub readonly next_year: Within,
  pub readonly both_years: Within,
}
  claim @this_year.is_at_most(@counted)
    and @next_year.is_at_most(@counted)
    and @both_years.is_at_most(@counted)

// `room` is what was left of the funds before the first household.
pub data Within {
  room: Quarters<Int> = [[0; width / 4]; 4],
  count: Quarters<Int> = [[0; width / 4]; 4],
}

spec fn Within.is_at_most(self, counted: Int) -> Bool {
  every part in 0..4 {
    every k in 0..width / 4 { 0 <= @count[part][k] <= counted }
  }
}

// `books` are from before the group.
pub inline fn Affordable.new(books: Books, funds: Funds) -> Affordable {
  claim result.counted == 0
  claim every k in 0..width {
    result.this_year.room[k % 4][k / 4] == funds.this_year - books.spent[k]
      and result.next_year.room[k % 4][k / 4] == funds.next_year - books.owed[k]
      and result.both_years.room[k % 4][k / 4] == funds.both_years - books.spent[k] - books.owed[k]
  }

  var both = [0; width]
  for k in 0..width { both[k] = books.spent[k] + books.owed[k] }
  Affordable {
    this_year: Within(books.spent, funds.this_year),
    next_year: Within(books.owed, funds.next_year),
    both_years: Within(both, funds.both_years),
  }
}

inline fn Within.new(used: Row<Int>, most: Int) -> Within {
  claim every k in 0..width { result.room[k % 4][k / 4] == most - used[k] }
  claim result.is_at_most(0)

  var room = [[0; width / 4]; 4]
  for k in 0..width { room[k % 4][k / 4] = most - used[k] }
  Within { room }
}

pub spec fn Affordable.counts_one_more(self, before: Affordable, payments: Payments) -> Bool {
  @counted == before.counted + 1
    and @this_year.room == before.this_year.room
    and @next_year.room == before.next_year.room
    and @both_years.room == before.both_years.room
    and every k in 0..width {
      (part, at) = (k % 4, k / 4)
      @this_year.count[part][at]
          == before.this_year.count[part][at]
            + Int(payments.spent_in(k) <= @this_year.room[part][at])
        and @next_year.count[part][at]
          == before.next_year.count[part][at]
            + Int(payments.owed_in(k) <= @next_year.room[part][at])
        and @both_years.count[part][at]
          == before.both_years.count[part][at]
            + Int(payments.spent_in(k) + payments.owed_in(k) <= @both_years.room[part][at])
    }
}

// Call this after each household is added.
pub inline fn Affordable.count(edit self, payments: Payments) {
  claim @counts_one_more(old self, payments)

  @this_year.add(payments.spent, proof_only(@counted))
  @next_year.add(payments.owed, proof_only(@counted))
  @both_years.add(payments.in_both_years(), proof_only(@counted))
  @counted += 1
}

inline fn Payments.in_both_years(self) -> Quarters<Int> {
  claim every part in 0..4 {
    every k in 0..width / 4 { result[part][k] == @spent[part][k] + @owed[part][k] }
  }

  // A guard would be slow here, and the claim shows that this never wraps.
  var both = [[0; width / 4]; 4]
  for part in 0..4 {
    for k in 0..width / 4 { both[part][k] = @spent[part][k] +% @owed[part][k] }
  }

  both
}

inline fn Within.add(edit self, used: Quarters<Int>, counted: ProofOnly<Size>) {
  proved require @is_at_most(counted)
  claim @room == old @room
  claim every part in 0..4 {
    every k in 0..width / 4 {
      @count[part][k] == (old self).count[part][k] + Int(used[part][k] <= @room[part][k])
    }
  }

  // A guard would be slow here, and the claim shows that this never wraps.
  for part in 0..4 {
    for k in 0..width / 4 {
      @count[part][k] = @count[part][k] +% Int(used[part][k] <= @room[part][k])
    }
  }
}

pub fn Affordable.counts(self, lane: Int) -> (Int, Int, Int) {
  require 0 <= lane < width

  (part, at) = (lane % 4, lane / 4)
  (@this_year.count[part][at], @next_year.count[part][at], @both_years.count[part][at])
}
