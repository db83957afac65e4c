// The most that any plan could cost in each lane's trial, which clears most trials without running
// it.
//
// A month's nth household is the same one in every plan, so a plan costs at most what each month's
// first households do. Those are followed once, roughly: rents are rounded up, a wait that's in
// doubt is the shorter one, nobody moves out, and there's always a free voucher. That takes about a
// quarter as long as following them exactly, and comes out a few percent high.
import masks
import ./books as lane_books { Books }
import ./chance { Household }
import ./curve
import ./odds as lane_odds { Odds, Row, width }
import ./program { Count, Month, Plan, Program }
import ./risk

pub type Ceilings { months: [MonthCeiling; 12] = [MonthCeiling {}; 12] }

// Issuing more than `reach` either can't be done, or has a ceiling that's over budget already.
type MonthCeiling { reach: Count = 0, spent: Line = Line {}, owed: Line = Line {} }

// The first n households cost at most `total`, and at most n / reach + lead / 128 of it.
type Line { total: Row<Packed> = [0; width], lead: Row<u8> = [0; width] }

// Cents, as the top half of an F32.
type Packed = u16

// This rounds up, by far more than the errors of all the floats that the amount goes through.
inline fn packed(cents: F32) -> Packed { u16(((cents * 1.0001).bits() + 0xffff) >> 16) }
inline fn unpacked(cents: Packed) -> F32 { F32.from_bits(u32(cents) << 16) }

// Rents are counted in units, of which the highest has this many, and at most 4 more for rounding.
// So eleven months for each of `step` households fit in 16 bits.
const top_units = 368
const most_units = top_units + 4
const step = 16
type Units = u16 where it <= most_units
type YearUnits = u16 where it <= 11 * most_units

// A line is fitted to the running totals at this many points.
const max_points = 32

// Running totals of units: those paid this year, and the rents of all who find an apartment.
type Totals { paid: Row<u32> = [0; width], rents: Row<u32> = [0; width] }

// A placeholder, until the real ones are known.
pub fn Ceilings.blank() -> Ceilings { Ceilings {} }

pub fn Ceilings.new(odds: Odds, entered: Program, before_plan: Books) -> Ceilings {
  var ceilings = Ceilings {}
  for month in entered.first_month()..12 {
    ceilings.months[month] = MonthCeiling(odds, entered, before_plan, month)
  }

  ceilings
}

simd fn MonthCeiling.new(
  odds: Odds,
  entered: Program,
  before_plan: Books,
  month: Month,
) -> MonthCeiling {
  // A cent more is allowed for each rent, for the two times that it's rounded.
  unit = F32(entered.new_payment.high.units + 2) / F32(top_units)
  latest = F32(month - entered.first_month() + entered.search_months)
  var per_paid = [F32(0); width], per_rent = [F32(0); width]
  for k in 0..width {
    yearly = F32(odds.increases[k]) / 10_000.0
    per_paid[k] = unit * (1.0 + yearly * latest / 12.0)
    per_rent[k] = per_paid[k] * (12.0 + yearly * F32(11 - month))
  }

  room = Room(before_plan, entered)
  most = min(entered.pace(), entered.vouchers - Int(before_plan.fewest_held(month)))
  stride = max(most.ceil_div(max_points).round_up(step), step)
  var points = [Totals {}; max_points], totals = Totals {}, reach = 0, count = 0
  var has_room = true
  while has_room and reach < most {
    end = min(reach + stride, most)
    while has_room and reach < end {
      size = min(end - reach, step)
      totals.add(odds, entered, month, chance.newcomer(month, reach), size)
      reach += size
      has_room = masks.bitmask_x32(
        k => (F32(totals.paid[k]) * per_paid[k] <= room.spent[k])
          & (F32(totals.rents[k]) * per_rent[k] <= room.owed[k])
      ) != 0
    }

    points[count] = totals
    count += 1
  }

  MonthCeiling {
    reach,
    spent: Line(count, stride, reach, per_paid, at => points[at].paid),
    owed: Line(count, stride, reach, per_rent, at => points[at].rents),
  }
}

inline fn Totals.add(
  edit self,
  odds: Odds,
  entered: Program,
  month: Month,
  first: Household,
  count: Size,
) {
  require count <= step

  (low, high) = (entered.new_payment.low.units, entered.new_payment.high.units)
  least = u16(((low + 1) * top_units).ceil_div(high + 2) + 2)
  spread = u16(((high + 1 - low) * top_units).ceil_div(high + 2))
  if least > most_units - spread { panic("rounding adds at most 4 units") }

  var waits = [[u16(0); width]; step], rent_luck = [[u16(0); width]; step]
  odds.least_months_waited(first, entered.search_months, edit waits)
  odds.rough_luck_of(first, :what_rent, edit rent_luck)

  var paid = [u16(0); width], rents = [u16(0); width]
  for at in 0..count {
    var rent: Row<Units> = [0; width], spent: Row<YearUnits> = [0; width]
    for k in 0..width {
      asked = least + curve.times(rent_luck[at][k], spread)
      rent[k] = if waits[at][k] < u16(entered.search_months) { asked } else { 0 }
      spent[k] = rent[k] * u16(11 - month).saturating_sub(waits[at][k])
    }

    for k in 0..width { paid[k] += spent[k] }
    for k in 0..width { rents[k] += rent[k] }
  }

  // These have room for a million households.
  for k in 0..width { @paid[k] += u32(paid[k]) }
  for k in 0..width { @rents[k] += u32(rents[k]) }
}

// `units(at)` is the running total after `at + 1` strides, or after all of `reach`.
inline fn Line.new(
  count: Size,
  stride: Size,
  reach: Size,
  cents: Row<F32>,
  units: fn(Int) -> Row<u32>,
) -> Line {
  var line = Line {}
  if count == 0 { return line }
  total = units(count - 1)
  var excess = [F32(0); width]
  for at in 0..count {
    // Any number of households within a stride cost no more than they all do at its end.
    (so_far, share) = (units(at), F32(at * stride) / F32(reach))
    for k in 0..width {
      excess[k] = max(excess[k], F32(so_far[k]) - F32(total[k]) * share)
    }
  }

  for k in 0..width { line.total[k] = packed(F32(total[k]) * cents[k]) }
  for k in 0..width {
    line.lead[k] = u8((excess[k] / max(F32(total[k]), 1.0) * 128.0).to_int_clamped(0, 128) + 1)
  }

  line
}

inline fn Line.cents(self, lane: Int, share: F32) -> F32 {
  unpacked(@total[lane]) * min(share + F32(@lead[lane]) / 128.0, 1.0)
}

// What's left of each budget before the plan, in cents. It's negative if the budget is overspent.
type Room { spent: Row<F32> = [0.0; width], owed: Row<F32> = [0.0; width] }

inline fn Room.new(before_plan: Books, entered: Program) -> Room {
  budgets = risk.budgets(entered)
  var room = Room {}
  for k in 0..width { room.spent[k] = F32(budgets.spent - before_plan.spent[k]) }
  for k in 0..width { room.owed[k] = F32(budgets.owed - before_plan.owed[k]) }
  room
}

// A lane's strain is the plan's ceiling as a share of the room, in the budget where that's higher.
// If it's 1 or less, the plan doesn't overspend in that trial.
pub simd fn Ceilings.strains(self, entered: Program, before_plan: Books, plan: Plan) -> Row<F32> {
  // Half a cent on both sides gives a strain where there's no room, too.
  var spent = [F32(0.5); width], owed = [F32(0.5); width]
  for month, ceiling in @months[..] {
    if plan[month] == 0 or ceiling.reach == 0 { continue }
    share = F32(plan[month]) / F32(ceiling.reach)
    for k in 0..width { spent[k] += ceiling.spent.cents(k, share) }
    for k in 0..width { owed[k] += ceiling.owed.cents(k, share) }
  }

  room = Room(before_plan, entered)
  var strains = [F32(0); width]
  for k in 0..width {
    strains[k] =
      max(spent[k] / max(room.spent[k] + 0.5, 0.25), owed[k] / max(room.owed[k] + 0.5, 0.25))
  }

  strains
}
