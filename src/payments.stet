// What a group of new leases costs, in every lane.
//
// Each lease has its own rent. Vectors can't divide integers, so a rate of increase is kept as a
// binary fraction, which is proved to be close enough for every amount to round to the right cent.
import ./books as lane_books { Books }
import ./chance { Increase }
import ./model
import ./odds { Asked, Length, Quarters, Row, width }
import ./program
import ./risk { BySpan, Funds, Span }

// How a household's search and lease turn out, in months.
pub data Terms {
  waited: Row<Length>,
  paid: Row<Length>,  // this year
  kept: Row<Flag>,    // 1 if it has a lease next year, and otherwise 0
}

pub type Flag = u16 where it <= 1
pub type Delay = u16 where 1 <= it <= 12

// Each lane's fraction of 2^62, in two halves, since vectors multiply 32 bits by 32.
type Rates { high: Quarters<Half> = [[0; width / 4]; 4], low: Quarters<Half> = [[0; width / 4]; 4] }
type Half = Int where 0 <= it <= 1 << 31

// A hundredth of a percent, and a twelfth of that, as fractions of 2^62. They're rounded up, so
// that half a cent is too.
const yearly_unit = (1 << 62) / 10_000 + 1
const monthly_unit = (1 << 62) / 120_000 + 1

spec fn Rates.stand_for(self, increases: Row<Increase>, unit: Int) -> Bool {
  every part in 0..4 {
    every k in 0..width / 4 {
      @high[part][k] * (1 << 31) + @low[part][k] == increases[4 * k + part] * unit
    }
  }
}

inline fn Rates.new(increases: Row<Increase>, unit: Int) -> Rates {
  require 0 <= unit <= yearly_unit
  claim result.stand_for(increases, unit)

  var rates = Rates {}
  for part in 0..4 {
    for k in 0..width / 4 {
      rate = Int(increases[4 * k + part]) * unit
      (rates.high[part][k], rates.low[part][k]) = (rate >> 31, rate & ((1 << 31) - 1))
    }
  }

  rates
}

// The compiler only uses the fast multiply if it sees both sides cut to 32 bits.
inline fn product(a: Int, b: Int) -> Int {
  require 0 <= a <= 1 << 31, 0 <= b <= 1 << 31
  claim result == a * b

  Int(u64(u32.wrap(a)) * u64(u32.wrap(b)))
}

inline fn rounded_product(amount: Int, high: Half, low: Half) -> Int {
  require 0 <= amount < 1 << 29
  claim result == (amount * (high * (1 << 31) + low) + (1 << 61)) / (1 << 62)
  claim 0 <= result <= amount + 1

  Int(u64(product(amount, high) + Int(u64(product(amount, low)) >> 31) + (1 << 30)) >> 31)
}

// `high` and `low` are a twelfth of `increase`.
inline fn first_payment(
  asked: Asked,
  months: u16,
  high: Half,
  low: Half,
  increase: ProofOnly<Increase>,
) -> Int {
  require months <= 37
  proved require high * (1 << 31) + low == increase * monthly_unit
  claim program.is_first_payment(result, asked, increase, months)
  claim result == model.raised(asked, increase, months)
  claim 0 <= result < 1 << 29

  // This step says why the fraction is close enough.
  proof rounds_right(asked * months, increase, 120_000, monthly_unit)
  asked + rounded_product(product(asked, months), high, low)
}

inline fn yearly_rise(rent: Int, high: Half, low: Half, increase: ProofOnly<Increase>) -> Int {
  require 0 <= rent < 1 << 29
  proved require high * (1 << 31) + low == increase * yearly_unit
  claim rent + result == model.raised(rent, increase, 12)
  claim 0 <= result <= 1 << 29

  rounded_product(rent, high, low)
}

// A unit's error, however it's multiplied, is less than the step from one exact amount to the next.
proof fn rounds_right(amount: Int, increase: Int, whole: Int, unit: Int) {
  require 0 <= amount < 1 << 29, 0 <= increase <= 10_000
  require (whole == 10_000 and unit == yearly_unit) or (whole == 120_000 and unit == monthly_unit)
  claim (amount * (increase * unit) + (1 << 61)) / (1 << 62)
    == (amount * increase + whole / 2) / whole
}

pub type Payments {
  pub readonly increases: ProofOnly<Row<Increase>>,
  pub readonly soonest: Delay,  // With no wait, a first payment comes this long after plan_from.
  pub readonly added: Size = 0,
  monthly: Rates,
  yearly: Rates,
  spent: Quarters<Int> = [[0; width / 4]; 4],
  owed: Quarters<Int> = [[0; width / 4]; 4],
}
  claim @monthly.stand_for(@increases, monthly_unit) and @yearly.stand_for(@increases, yearly_unit)
  claim @added <= 1 << 24
  claim every part in 0..4 {
    every k in 0..width / 4 {
      0 <= @spent[part][k] <= @added * most_per_lease
        and 0 <= @owed[part][k] <= @added * most_per_lease
    }
  }

const most_per_lease = 1 << 36

pub spec fn Payments.spent_in(self, lane: Int) -> Int {
  require 0 <= lane < width

  @spent[lane % 4][lane / 4]
}

pub spec fn Payments.owed_in(self, lane: Int) -> Int {
  require 0 <= lane < width

  @owed[lane % 4][lane / 4]
}

pub inline fn Payments.new(increases: Row<Increase>, soonest: Delay) -> Payments {
  claim result.increases == increases and result.soonest == soonest and result.added == 0
  claim every lane in 0..width { result.spent_in(lane) == 0 and result.owed_in(lane) == 0 }

  Payments {
    increases: proof_only(increases),
    soonest,
    monthly: Rates(increases, monthly_unit),
    yearly: Rates(increases, yearly_unit),
  }
}

// A lease that's paid for n months this year is renewed n months before next year ends.
pub spec fn lease_owes(rent: Int, increase: Int, paid: Int, kept: Int) -> Int {
  if kept == 0 { 0 } else { 12 * rent + (model.raised(rent, increase, 12) - rent) * paid }
}

// What a lease adds to one lane's spending and to what it owes.
pub spec fn Payments.lease_costs(
  self,
  asked: Quarters<Asked>,
  terms: Terms,
  lane: Int,
) -> (Int, Int) {
  require 0 <= lane < width

  rent = model.raised(asked[lane % 4][lane / 4], @increases[lane], @soonest + terms.waited[lane])
  (rent * terms.paid[lane], lease_owes(rent, @increases[lane], terms.paid[lane], terms.kept[lane]))
}

pub spec fn Payments.add_lease(
  self,
  before: Payments,
  asked: Quarters<Asked>,
  terms: Terms,
) -> Bool {
  @increases == before.increases
    and @soonest == before.soonest
    and @added == before.added + 1
    and every lane in 0..width {
      (spent, owed) = before.lease_costs(asked, terms, lane)
      @spent_in(lane) == before.spent_in(lane) + spent
        and @owed_in(lane) == before.owed_in(lane) + owed
    }
}

pub inline fn Payments.add(edit self, asked: Quarters<Asked>, terms: Terms) {
  require @added < 1 << 24
  claim @add_lease(old self, asked, terms)
  claim every k in 0..width {
    @spent_in(k) >= (old self).spent_in(k) and @owed_in(k) >= (old self).owed_in(k)
  }

  (spent, owed) = @costs(asked, terms)
  for part in 0..4 {
    for k in 0..width / 4 {
      // A guard would be slow here, and the claim shows that these never wrap.
      @spent[part][k] = @spent[part][k] +% spent[part][k]
      @owed[part][k] = @owed[part][k] +% owed[part][k]
    }
  }

  @added += 1
}

spec fn Payments.is_cost(
  self,
  asked: Quarters<Asked>,
  terms: Terms,
  lane: Int,
  spent: Int,
  owed: Int,
) -> Bool {
  0 <= lane < width
    and (spent, owed) == @lease_costs(asked, terms, lane)
    and 0 <= spent <= most_per_lease
    and 0 <= owed <= most_per_lease
}

inline fn Payments.costs(
  self,
  asked: Quarters<Asked>,
  terms: Terms,
) -> (Quarters<Int>, Quarters<Int>) {
  claim every part in 0..4 {
    every k in 0..width / 4 {
      @is_cost(asked, terms, 4 * k + part, result.0[part][k], result.1[part][k])
    }
  }

  var months = [u16(0); width], year = [u16(0); width], raised = [u16(0); width]
  for k in 0..width {
    months[k] = terms.waited[k] + @soonest
    (year[k], raised[k]) = (terms.kept[k] * 12, terms.kept[k] * terms.paid[k])
  }

  prove every k in 0..width {
    months[k] == terms.waited[k] + @soonest
      and year[k] == terms.kept[k] * 12
      and raised[k] == terms.kept[k] * terms.paid[k]
  }

  var spent = [[0; width / 4]; 4], owed = [[0; width / 4]; 4]
  for part in 0..4 {
    for k in 0..width / 4 {
      invariant every i in 0..k {
        @is_cost(asked, terms, 4 * i + part, spent[part][i], owed[part][i])
      }

      lane = 4 * k + part
      increase: ProofOnly<Increase> = proof_only(@increases[lane])
      (high, low) = (@monthly.high[part][k], @monthly.low[part][k])
      rent = first_payment(asked[part][k], months[lane], high, low, increase)
      rise = yearly_rise(rent, @yearly.high[part][k], @yearly.low[part][k], increase)
      spent[part][k] = product(rent, terms.paid[lane])
      owed[part][k] = product(rent, year[lane]) + product(rise, raised[lane])
      prove (spent[part][k], owed[part][k]) == @lease_costs(asked, terms, lane)
    }
  }

  (spent, owed)
}

pub inline fn Payments.add_to(self, edit books: Books) {
  claim books.held == old books.held
  claim every lane in 0..width {
    books.spent[lane] == (old books).spent[lane] + @spent_in(lane)
      and books.owed[lane] == (old books).owed[lane] + @owed_in(lane)
  }

  for k in 0..width { books.spent[k] += @spent[k % 4][k / 4] }
  for k in 0..width { books.owed[k] += @owed[k % 4][k / 4] }
}

// Counts the households that each lane can add within each span's funds.
pub type Affordable { pub readonly counted: Size = 0, pub readonly within: BySpan<Within> }
  claim every span in Span.all { @within.of(span).is_at_most(@counted) }

// `room` is what was left of the funds before the first household.
pub data Within {
  room: Quarters<Int> = [[0; width / 4]; 4],
  count: Quarters<Int> = [[0; width / 4]; 4],
}

spec fn Within.is_at_most(self, counted: Int) -> Bool {
  every part in 0..4 {
    every k in 0..width / 4 { 0 <= @count[part][k] <= counted }
  }
}

// `books` are from before the group.
pub inline fn Affordable.new(books: Books, funds: Funds) -> Affordable {
  claim result.counted == 0
  claim every span in Span.all { result.within.of(span).is_left_of(funds, books, span) }

  Affordable { within: BySpan(span => Within(books, funds, span)) }
}

spec fn Within.is_left_of(self, funds: Funds, books: Books, span: Span) -> Bool {
  every k in 0..width {
    @room[k % 4][k / 4] == funds.of(span) - span.cents(books.spent[k], books.owed[k])
  }
}

inline fn Within.new(books: Books, funds: Funds, span: Span) -> Within {
  claim result.is_left_of(funds, books, span) and result.is_at_most(0)

  var used = [0; width], room = [[0; width / 4]; 4]
  for k in 0..width { used[k] = books.cost(k).over(span) }
  for k in 0..width { room[k % 4][k / 4] = funds.of(span) - used[k] }

  Within { room }
}

pub spec fn Affordable.counts_one_more(self, before: Affordable, payments: Payments) -> Bool {
  @counted == before.counted + 1 and every span in Span.all {
    (within, earlier) = (@within.of(span), before.within.of(span))
    within.room == earlier.room and every k in 0..width {
      (part, at) = (k % 4, k / 4)
      cents = span.cents(payments.spent_in(k), payments.owed_in(k))
      within.count[part][at] == earlier.count[part][at] + Int(cents <= within.room[part][at])
    }
  }
}

// Call this after each household is added.
pub inline fn Affordable.count(edit self, payments: Payments) {
  claim @counts_one_more(old self, payments)

  counted: ProofOnly<Size> = proof_only(@counted)
  @within.edit_each((span, edit within) => within.add(payments.over(span), counted))
  @counted += 1
}

inline fn Payments.over(self, span: Span) -> Quarters<Int> {
  claim every part in 0..4 {
    every k in 0..width / 4 {
      result[part][k] == span.cents(@spent[part][k], @owed[part][k])
    }
  }

  match span {
    :this_year => @spent
    :next_year => @owed
    :both_years => @in_both_years()
  }
}

inline fn Payments.in_both_years(self) -> Quarters<Int> {
  claim every part in 0..4 {
    every k in 0..width / 4 { result[part][k] == @spent[part][k] + @owed[part][k] }
  }

  // A guard would be slow here, and the claim shows that this never wraps.
  var both = [[0; width / 4]; 4]
  for part in 0..4 {
    for k in 0..width / 4 { both[part][k] = @spent[part][k] +% @owed[part][k] }
  }

  both
}

inline fn Within.add(edit self, used: Quarters<Int>, counted: ProofOnly<Size>) {
  proved require @is_at_most(counted)
  claim @room == old @room
  claim every part in 0..4 {
    every k in 0..width / 4 {
      @count[part][k] == (old self).count[part][k] + Int(used[part][k] <= @room[part][k])
    }
  }

  // A guard would be slow here, and the claim shows that this never wraps.
  for part in 0..4 {
    for k in 0..width / 4 {
      @count[part][k] = @count[part][k] +% Int(used[part][k] <= @room[part][k])
    }
  }
}

// How many of one lane's households fit in each span's funds.
pub inline fn Affordable.counts(self, lane: Int) -> BySpan<Int> {
  require 0 <= lane < width

  BySpan(span => @within.of(span).count[lane % 4][lane / 4])
}
