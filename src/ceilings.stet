// The most that any plan could cost in each lane's trial, which clears most trials without running
// it.
//
// A month's nth household is the same one in every plan, so a plan costs at most what each month's
// first households do. Those are followed once, roughly: rents are rounded up, a wait that's in
// doubt is the shorter one, nobody moves out, and there's always a free voucher. That takes about a
// quarter as long as following them exactly, and comes out a few percent high.
import masks
import ./books as lane_books { Books }
import ./chance { Increase, Trial }
import ./curve
import ./model { Figure }
import ./odds as lane_odds { Odds, Row, width }
import ./program { Count, Month, Plan, Program }
import ./risk { BySpan, Cost }
import ./searchers
import ./stopping

part proofs/ceilings

pub type Ceilings { months: [MonthCeiling; 12] = [MonthCeiling {}; 12] }

// These are ceilings for each month's newcomers, in each of these trials.
pub spec fn Ceilings.are_for(
  self,
  entered: Program,
  trials: Row<Trial>,
  before_plan: Books,
) -> Bool {
  every month in entered.first_month()..12 {
    @months[month].is_for(entered, trials, before_plan, month)
  }
}

// Each year has a line of its own. A ceiling for both years is their sum.
type Year = this_year | next_year

// Issuing more than `reach` can't be done, unless the month was cut short because its ceiling was
// already over its funds.
type MonthCeiling {
  reach: Count = 0,
  is_cut_short: Bool = false,
  spent: Line = Line {},
  owed: Line = Line {},
}

// The first n households cost at most `total` times `scale` cents, and at most n / reach + lead /
// 128 of that.
type Line { scale: Scale = 0, total: Row<u16> = [0; width], lead: Row<Lead> = [0; width] }
type Scale = Int where 0 <= it <= 1 << 36
type Lead = u8 where it <= 128

// A share of a month's reach, or of a line's total, is a fraction of this.
const whole = 1 << 15
type Share = u32 where it <= whole

// Rents are counted in units, of which the highest has this many, and at most 4 more for rounding.
// So eleven months for each of `step` households fit in 16 bits.
const top_units = 368
const most_units = top_units + 4
const step = 16
type Units = u16 where it <= most_units
type YearUnits = u16 where it <= 11 * most_units

// A unit's price is in this many parts of a cent.
const cent = 4096

// A line is fitted to the running totals at this many points.
const max_points = 32

// Running totals of units for a month's first `count` households: those paid this year, and the
// rents of all who find an apartment.
type Totals { count: Count = 0, paid: Row<u32> = [0; width], rents: Row<u32> = [0; width] }

// The most that one of those units costs, this year and next.
type Prices { paid: Row<Size> = [0; width], rents: Row<Size> = [0; width] }

// A placeholder, until the real ones are known.
pub fn Ceilings.blank() -> Ceilings { Ceilings {} }

pub fn Ceilings.new(odds: Odds, entered: Program, before_plan: Books) -> Ceilings {
  claim result.are_for(entered, odds.trials, before_plan)

  var ceilings = Ceilings {}
  for month in entered.first_month()..12 {
    ceilings.months[month] = MonthCeiling(odds, entered, before_plan, month)
  }

  ceilings
}

simd fn MonthCeiling.new(
  odds: Odds,
  entered: Program,
  before_plan: Books,
  month: Month,
) -> MonthCeiling {
  proved require month >= entered.first_month()
  claim result.is_for(entered, odds.trials, before_plan, month)

  prices = Prices(odds.increases, entered, month)
  room = UnitRoom(before_plan, entered, prices)
  most = min(entered.pace(month), entered.vouchers - Int(before_plan.fewest_held(month)))
  stride = max(most.ceil_div(max_points).round_up(step), step)
  var points = [Totals {}; max_points], totals = Totals {}, count = 0
  var has_room = true
  while has_room and totals.count < most {
    invariant totals.cover(prices, entered, odds.trials, month)
    invariant totals.count == if count == 0 { 0 } else { points[count - 1].count }

    end = min(totals.count + stride, most)
    while has_room and totals.count < end {
      totals.add(odds, entered, month, min(end - totals.count, step), proof_only(prices))
      has_room = masks.bitmask_x32(
        k => (F32(totals.paid[k]) <= room.paid[k]) & (F32(totals.rents[k]) <= room.rents[k])
      ) != 0
    }

    points[count] = totals
    count += 1
  }

  spent = Line(points[..count], prices.paid, :this_year, proof_only(entered), odds.trials, month)
  owed = Line(points[..count], prices.rents, :next_year, proof_only(entered), odds.trials, month)
  MonthCeiling { reach: totals.count, is_cut_short: totals.count < most, spent, owed }
}

inline fn Prices.new(increases: Row<Increase>, entered: Program, month: Month) -> Prices {
  require month >= entered.first_month()
  claim every k in 0..width {
    are_prices(result.paid[k], result.rents[k], increases[k], entered, month)
  }

  // A cent more is allowed for each rent, for the two times that it's rounded.
  top_cents = entered.new_payment.high.units + 2
  latest = month - entered.first_month() + entered.search_months
  var prices = Prices {}
  for k in 0..width {
    yearly = Int(increases[k])
    paid = (top_cents * (120_000 + yearly * latest) * cent).ceil_div(top_units * 120_000)
    prices.paid[k] = paid
    prices.rents[k] = (paid * (120_000 + yearly * (11 - month))).ceil_div(10_000)
  }

  prices
}

// About how many units fit in each year's funds. It only decides how far a month is followed.
type UnitRoom { paid: Row<F32> = [0.0; width], rents: Row<F32> = [0.0; width] }

inline fn UnitRoom.new(before_plan: Books, entered: Program, prices: Prices) -> UnitRoom {
  funds = risk.funds(entered)
  var room = UnitRoom {}
  for k in 0..width {
    room.paid[k] = F32(funds.this_year - before_plan.spent[k]) * F32(cent) / F32(prices.paid[k])
    room.rents[k] = F32(funds.next_year - before_plan.owed[k]) * F32(cent) / F32(prices.rents[k])
  }

  room
}

// Adds the month's next `count` households.
inline fn Totals.add(
  edit self,
  odds: Odds,
  entered: Program,
  month: Month,
  count: Size,
  prices: ProofOnly<Prices>,
) {
  require count <= step, @count + count <= program.max_vouchers
  proved require month >= entered.first_month() and @cover(prices, entered, odds.trials, month)
  proved require every k in 0..width {
    are_prices(prices.paid[k], prices.rents[k], odds.increases[k], entered, month)
  }

  claim @count == old @count + count and @cover(prices, entered, odds.trials, month)

  (low, high) = (entered.new_payment.low.units, entered.new_payment.high.units)
  least = u16(((low + 1) * top_units).ceil_div(high + 2) + 2)
  spread = u16(((high + 1 - low) * top_units).ceil_div(high + 2))
  if least > most_units - spread { panic("rounding adds at most 4 units") }
  prove is_rent_scale(least, spread, entered.new_payment)

  first = chance.newcomer(month, @count)
  var waits = [[u16(0); width]; step], rent_luck = [[u16(0); width]; step]
  odds.least_months_waited(first, entered.search_months, edit waits)
  odds.rough_luck_of(first, :what_rent, edit rent_luck)

  var paid = [u16(0); width], rents = [u16(0); width]
  for at in 0..count {
    // This keeps guards out of the loop.
    invariant every k in 0..width { paid[k] <= 11 * most_units * at }
    invariant every k in 0..width {
      covers(
        @paid[k] + paid[k],
        prices.paid[k],
        entered,
        odds.trials[k],
        month,
        @count + at,
        :spent,
      )
        and covers(
          @rents[k] + rents[k],
          prices.rents[k],
          entered,
          odds.trials[k],
          month,
          @count + at,
          :owed,
        )
    }

    var rent: Row<Units> = [0; width], spent: Row<YearUnits> = [0; width]
    for k in 0..width {
      asked = least + curve.times(rent_luck[at][k], spread)
      rent[k] = if waits[at][k] < u16(entered.search_months) { asked } else { 0 }
      spent[k] = rent[k] * u16(11 - month).saturating_sub(waits[at][k])
    }

    prove every k in 0..width {
      are_units(rent[k], spent[k], least, spread, rent_luck[at][k], waits[at][k], entered, month)
    }

    prove every k in 0..width {
      covers(
        @paid[k] + paid[k] + spent[k],
        prices.paid[k],
        entered,
        odds.trials[k],
        month,
        @count + at + 1,
        :spent,
      )
        and covers(
          @rents[k] + rents[k] + rent[k],
          prices.rents[k],
          entered,
          odds.trials[k],
          month,
          @count + at + 1,
          :owed,
        )
    } by {
      prove odds.is_rough_luck(rent_luck[at], first + at, :what_rent)
      household_is_covered(
        entered,
        odds.trials[k],
        month,
        first + at,
        rent[k],
        spent[k],
        least,
        spread,
        waits[at][k],
        prices.paid[k],
        prices.rents[k],
      )
    }

    for k in 0..width { paid[k] += spent[k] }
    for k in 0..width { rents[k] += rent[k] }
  }

  // These have room for a million households.
  for k in 0..width { @paid[k] += u32(paid[k]) }
  for k in 0..width { @rents[k] += u32(rents[k]) }
  @count += count
}

inline fn Totals.units(self, year: Year) -> Row<u32> {
  match year {
    :this_year => @paid
    :next_year => @rents
  }
}

inline fn Line.new(
  points: [Totals],
  prices: Row<Size>,
  year: Year,
  entered: ProofOnly<Program>,
  trials: ProofOnly<Row<Trial>>,
  month: Month,
) -> Line {
  spec figure = year.figure()
  proved require month >= entered.first_month()
  proved require every point in points {
    every k in 0..width {
      covers(point.units(year)[k], prices[k], entered, trials[k], month, point.count, figure)
    }
  }

  claim result.covers(
    entered,
    trials,
    month,
    if points.is_empty() { 0 } else { points[points.size - 1].count },
    figure,
  )

  last = points.last() else return Line {}
  total = last.units(year)

  // Any number of households between two points cost no more than they all do at the second.
  var excess = [0; width], share = share_of(0, last.count)
  for at, point in points {
    invariant share == share_of(if at == 0 { 0 } else { points[at - 1].count }, last.count)
    invariant every k in 0..width {
      excess[k] >= 0 and is_excess(excess[k], points, at, k, total[k], last.count, year)
    }

    so_far = point.units(year)
    for k in 0..width {
      excess[k] = max(excess[k], Int(so_far[k]) * whole - Int(total[k]) * Int(share))
    }

    share = share_of(point.count, last.count)
  }

  var dearest = 0
  for k in 0..width { dearest = max(dearest, Int(total[k]) * prices[k]) }
  var line = Line { scale: dearest / (cent * 0xffff) + 1 }
  for k in 0..width {
    invariant every done in 0..k { line.fits(done, total[done], prices[done], excess[done]) }

    line.total[k] = u16((Int(total[k]) * prices[k]).ceil_div(cent * line.scale))
    line.lead[k] = u8(min(excess[k].ceil_div(max(Int(total[k]), 1) * (whole / 128)), 128))
  }

  prove every k in 0..width {
    every count in 0..last.count + 1 {
      model.shares(entered, trials[k], model.first_newcomer(month), count, figure)
        <= line.most_cents(k, share_of(count, last.count))
    }
  } by {
    line_covers(line, points, k, prices[k], excess[k], year, entered, trials[k], month, count)
  }

  line
}

// It's rounded down, and is whole from `reach` on.
inline fn share_of(count: Count, reach: Count) -> Share {
  if count >= reach { u32(whole) } else { u32(count * whole / reach) }
}

inline fn Line.cents(self, lane: Int, share: Share) -> Int {
  require 0 <= lane < width
  claim result == @most_cents(lane, share)
  claim 0 <= result <= 1 << 52

  part = min(share + u32(@lead[lane]) * u32(whole / 128), u32(whole))
  Int((u32(@total[lane]) * part + u32(whole - 1)) >> 15) * @scale
}

// A lane's strain is about the plan's ceiling as a share of what's left of the funds, in the span
// where that's highest. It's above 1 unless the ceiling clears the plan.
pub simd fn Ceilings.strains(
  self,
  entered: Program,
  before_plan: Books,
  plan: Plan,
  trials: ProofOnly<Row<Trial>>,
) -> Row<F32> {
  proved require @are_for(entered, trials, before_plan) and entered.can_issue(plan)
  proved require every k in 0..width { before_plan.are_before_plan(k, entered, trials[k]) }
  claim every k in 0..width {
    result[k] > 1.0 or not model.overspends(entered, trials[k], plan)
  }

  var spent = [0; width], owed = [0; width], is_in_reach = true
  for month in entered.first_month()..12 {
    // This keeps guards out of the loop.
    invariant every k in 0..width { 0 <= spent[k] <= month * (1 << 52) }
    invariant every k in 0..width {
      if is_in_reach {
        model.up_to(entered, trials[k], plan, month, :spent)
            <= model.before_plan(entered, trials[k], :spent) + spent[k]
          and model.up_to(entered, trials[k], plan, month, :owed)
            <= model.before_plan(entered, trials[k], :owed) + owed[k]
      }
    }

    ceiling = @months[month]
    if ceiling.is_cut_short and plan[month] > ceiling.reach { is_in_reach = false }
    count = min(plan[month], ceiling.reach)
    share = share_of(count, ceiling.reach)
    spec (had_spent, had_owed) = (spent, owed)
    if count > 0 {
      for k in 0..width { spent[k] += ceiling.spent.cents(k, share) }
      for k in 0..width { owed[k] += ceiling.owed.cents(k, share) }
    }

    prove every k in 0..width {
      issued = model.issued(entered, trials[k], plan, month)
      if is_in_reach {
        model.shares(entered, trials[k], model.first_newcomer(month), issued, :spent)
            <= spent[k] - had_spent[k]
          and model.shares(entered, trials[k], model.first_newcomer(month), issued, :owed)
            <= owed[k] - had_owed[k]
      }
    } by {
      if is_in_reach {
        month_is_covered(ceiling, entered, trials, before_plan, plan, month, k)
      }
    }
  }

  funds = risk.funds(entered)
  var strains = [F32(0); width]
  for k in 0..width {
    invariant every done in 0..k {
      strains[done] > 1.0 or not model.overspends(entered, trials[done], plan)
    }

    prove before_plan.figure(k, :spent) == model.before_plan(entered, trials[k], :spent)
    prove before_plan.figure(k, :owed) == model.before_plan(entered, trials[k], :owed)
    (added, earlier) = (Cost { spent: spent[k], owed: owed[k] }, before_plan.cost(k))
    room = BySpan(span => funds.of(span) - earlier.over(span))
    is_clear = is_in_reach & (not added.exceeds(room))
    by_span = BySpan(span => strain(added.over(span), room.of(span)))
    about = max(max(by_span.this_year, by_span.next_year), by_span.both_years)
    strains[k] = if is_clear | (about > 1.0) { about } else { 1.001 }
  }

  strains
}

// Half a cent on both sides gives a strain where there's no room, too.
inline fn strain(cents: Int, room: Int) -> F32 { (F32(cents) + 0.5) / max(F32(room) + 0.5, 0.25) }
