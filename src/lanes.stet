// Sixteen trials side by side, one in each SIMD lane. They give the ledger's answers to the cent.
//
// The ledger steps through the months. Here a household's luck is compared with a table of odds,
// which gives the months when it moves in and out, and its payments are then multiplied out.
// Households that were there before the plan are followed once, and shared by every plan.
import ./chance { Chance, Household, Increase, Question, Trial }
import ./program { Count, Month, Plan, Program, max_search_months }
import ./risk { Cost }

pub const width = 16

// `cost` and `issued` are as in the ledger's Year, and `finds` is as in the Trial.
pub data Outcome { cost: Cost, issued: [u32; 12], finds: Chance }

// How many households are expected to move in with the plan's vouchers, times `chance.certain`.
pub fn Outcome.move_ins(self) -> Int { @issued.sum(count => Int(count)) * Int(@finds) }

// Row n has the odds that a search, or a stay, outlasts n + 1 months.
type Odds {
  keys: [u32; width] = [0; width],
  increases: [Increase; width] = [0; width],
  finds: [Chance; width] = [0; width],
  searching: [[Chance; width]; max_search_months] = [[0; width]; max_search_months],
  staying: [[Chance; width]; 12] = [[0; width]; 12],
}

fn Odds.set_lane(edit self, lane: Int, trial: Trial) {
  (@keys[lane], @increases[lane], @finds[lane]) = (trial.key, trial.increase, trial.finds)
  set_powers(edit @searching, lane, trial.keeps_searching)
  set_powers(edit @staying, lane, trial.stays)
}

fn set_powers(edit rows: [[Chance; width]], lane: Int, monthly: Chance) {
  var power = monthly
  for edit row in rows {
    row[lane] = power
    power = chance.both(power, monthly)
  }
}

// A trial has at most 13 million households, and each adds less than 2^30 cents to a total. So the
// sums that are written as wrapping never wrap, and need no guards.
type Books {
  spent: [Int; width],
  owed: [Int; width] = [0; width],
  held: [[u32; width]; 12] = [[0; width]; 12],  // vouchers that are searching or housed
}

pub type Batch { odds: Odds, before_plan: Books }

// Lane k has the trial numbered `first_trial + k`.
pub fn Batch.new(entered: Program, seed: u64, first_trial: Size) -> Batch {
  var odds = Odds {}
  for k in 0..width { odds.set_lane(k, Trial(entered, seed, first_trial + k)) }

  var books = Books { spent: [entered.spent_so_far.units; width] }
  follow_housed(edit books, odds, entered)

  var first: Int = entered.housed
  for searched, count in entered.searching {
    group = Group {
      first,
      month: entered.first_month(),
      months_left: entered.search_months - searched,
      sizes: [u32(count); width],
    }

    _ = follow_searchers(edit books, odds, entered, group)
    first += count
  }

  Batch { odds, before_plan: books }
}

pub fn Batch.run(self, entered: Program, plan: Plan) -> [Outcome; width] {
  var books = @before_plan
  var outcomes = [Outcome { cost: Cost { spent: 0, owed: 0 }, issued: [0; 12], finds: 0 }; width]
  for month in entered.first_month()..12 {
    group = books.newcomers(entered, month, plan[month])
    _ = follow_searchers(edit books, @odds, entered, group)
    for k in 0..width { outcomes[k].issued[month] = group.sizes[k] }
  }

  for k in 0..width {
    (outcomes[k].cost, outcomes[k].finds) = (books.cost(k), @odds.finds[k])
  }

  outcomes
}

pub data BreakingPoint {
  count: Int,  // the fewest of a plan's first vouchers that overspend, or all of them plus 1
  only_this_year: Bool,  // They're over this year's budget, but not over next year's.
}

// A later voucher only adds to the cost, so this one pass answers for every stopping point.
pub fn Batch.breaking_points(self, entered: Program, plan: Plan) -> [BreakingPoint; width] {
  budgets = risk.budgets(entered)
  var books = @before_plan, this_year = [0; width], next_year = [0; width]
  for k in 0..width {
    this_year[k] = Int(books.spent[k] <= budgets.spent)
    next_year[k] = Int(books.owed[k] <= budgets.owed)
  }

  for month in entered.first_month()..12 {
    if every k in 0..width { books.cost(k).is_over(budgets) } { break }
    group = books.newcomers(entered, month, plan[month])
    (paid_now, paid_later) = follow_searchers(edit books, @odds, entered, group)
    for k in 0..width {
      this_year[k] += if books.spent[k] > budgets.spent { Int(paid_now[k]) } else { plan[month] }
      next_year[k] += if books.owed[k] > budgets.owed { Int(paid_later[k]) } else { plan[month] }
    }
  }

  var points = [BreakingPoint { count: 0, only_this_year: false }; width]
  for k in 0..width {
    points[k].count = min(this_year[k], next_year[k])
    points[k].only_this_year = this_year[k] < next_year[k]
  }

  points
}

inline fn Books.cost(self, lane: Int) -> Cost { Cost { spent: @spent[lane], owed: @owed[lane] } }

// Households that start to search together. Each lane has its own number of them.
type Group {
  first: Household,
  month: Month,
  months_left: program.SearchMonths,
  sizes: [u32; width],
}

fn Books.newcomers(self, entered: Program, month: Month, wanted: Count) -> Group {
  var sizes = [u32(0); width]
  for k in 0..width {
    sizes[k] = min(u32(wanted), u32(entered.vouchers) - @held[month][k])
  }

  Group { first: chance.newcomer(month, 0), month, months_left: entered.search_months, sizes }
}

simd fn follow_housed(edit books: Books, odds: Odds, entered: Program) {
  start = u32(entered.first_month())
  for household in 0..entered.housed {
    rent = u32(entered.current_payment_cents(household))
    stays = months_outlasted(odds.staying, odds.keys, household, :when_left)
    var ends = [u32(0); width], spent = [u32(0); width], owed = [u32(0); width]
    for k in 0..width {
      renewal = start + chance.pick(chance.luck(odds.keys[k], household, :when_renewed), 12)
      ends[k] = start + 1 + stays[k]
      first_rise = rise(rent, odds.increases[k])
      second_rise = rise(rent + first_rise, odds.increases[k])
      paid_until = min(ends[k], 12)
      spent[k] = rent * (paid_until - start) + first_rise * months_between(renewal, paid_until)
      full_year =
        rent * 12 + first_rise * min(24 - renewal, 12) + second_rise * months_between(renewal, 12)
      owed[k] = if ends[k] > 12 { full_year } else { 0 }
    }

    books.add(ends, spent, owed)
  }
}

// Returns how many of the group each lane could add within this year's budget, and next year's.
simd fn follow_searchers(
  edit books: Books,
  odds: Odds,
  entered: Program,
  group: Group,
) -> ([u32; width], [u32; width]) {
  budgets = risk.budgets(entered)
  var this_year = [u32(0); width], next_year = [u32(0); width]
  low = u32(entered.new_payment.low.units)
  choices = u32(entered.new_payment.high.units) - low + 1
  elapsed = u32(group.month - entered.first_month())
  month = u32(group.month)
  months_left = u32(group.months_left)
  largest = group.sizes.max() else panic("there are sixteen lanes")
  for nth in 0..largest {
    household = group.first + nth
    waits = months_outlasted(odds.searching[..group.months_left], odds.keys, household, :when_found)
    stays = months_outlasted(odds.staying[..11 - group.month], odds.keys, household, :when_left)
    var ends = [u32(0); width], spent = [u32(0); width], owed = [u32(0); width]
    for k in 0..width {
      start = month + 1 + waits[k]
      asked = low + chance.pick(chance.luck(odds.keys[k], household, :what_rent), choices)
      rent = first_payment(asked, odds.increases[k], elapsed + 1 + waits[k])
      end = if waits[k] < months_left { start + 1 + stays[k] } else { month + months_left }
      ends[k] = if nth < group.sizes[k] { end } else { 0 }
      spent[k] = rent * months_between(start, min(ends[k], 12))
      full_year = rent * 12 + rise(rent, odds.increases[k]) * months_between(start, 12)
      owed[k] = if ends[k] > max(start, 12) { full_year } else { 0 }
    }

    books.add(ends, spent, owed)
    for k in 0..width { this_year[k] += u32(books.spent[k] <= budgets.spent) }
    for k in 0..width { next_year[k] += u32(books.owed[k] <= budgets.owed) }
  }

  (this_year, next_year)
}

inline fn months_outlasted(
  odds: [[Chance; width]],
  keys: [u32; width],
  household: Household,
  question: Question,
) -> [u32; width] {
  var drawn = [u32(0); width], months = [u32(0); width]
  for k in 0..width { drawn[k] = chance.luck(keys[k], household, question) }
  for row in odds {
    for k in 0..width { months[k] += u32(drawn[k] < row[k]) }
  }

  months
}

inline fn months_between(from: u32, until: u32) -> u32 { max(from, until) - from }

// This divides by 120,000 in two steps, with the payment split as in `rise`, to stay in 32 bits.
inline fn first_payment(asked: u32, increase: Increase, months: u32) -> u32 {
  claim program.is_first_payment(result, asked, increase, months)

  rate = increase * months
  asked + (asked / 10_000 * rate + (asked % 10_000 * rate + 60_000) / 10_000) / 12
}

// The rent is split at $100, so that neither product needs more than 32 bits.
inline fn rise(rent: u32, hundredths_of_percent: u32) -> u32 {
  rent / 10_000 * hundredths_of_percent + (rent % 10_000 * hundredths_of_percent + 5000) / 10_000
}

// Adds one household, whose voucher is free again from month `ends`. It's counted as held in the
// months before it was issued too, which does no harm, as those months' issuing is over.
inline fn Books.add(edit self, ends: [u32; width], spent: [u32; width], owed: [u32; width]) {
  for k in 0..width { @spent[k] = @spent[k] +% Int(spent[k]) }
  for k in 0..width { @owed[k] = @owed[k] +% Int(owed[k]) }
  for month in 0..12 {
    for k in 0..width {
      @held[month][k] = @held[month][k] +% u32(u32(month) < ends[k])
    }
  }
}
