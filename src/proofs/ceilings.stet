// Why no plan costs more than its ceiling: each household costs no more than its units, and a line
// stays above the running total of those.
part of ceilings

spec fn Year.figure(self) -> Figure {
  match self {
    :this_year => :spent
    :next_year => :owed
  }
}

// A month's first `count` newcomers cost no more than these units, at this price.
spec fn covers(
  units: Int,
  price: Int,
  entered: Program,
  trial: Trial,
  month: Int,
  count: Int,
  figure: Figure,
) -> Bool {
  model.shares(entered, trial, model.first_newcomer(month), count, figure) * cent <= units * price
}

spec fn Totals.cover(
  self,
  prices: Prices,
  entered: Program,
  trials: Row<Trial>,
  month: Int,
) -> Bool {
  every k in 0..width {
    covers(@paid[k], prices.paid[k], entered, trials[k], month, @count, :spent)
      and covers(@rents[k], prices.rents[k], entered, trials[k], month, @count, :owed)
  }
}

spec fn Line.covers(
  self,
  entered: Program,
  trials: Row<Trial>,
  month: Int,
  reach: Count,
  figure: Figure,
) -> Bool {
  every k in 0..width {
    every count in 1..reach + 1 {
      model.shares(entered, trials[k], model.first_newcomer(month), count, figure)
        <= @most_cents(k, share_of(Count(count), reach))
    }
  }
}

// This is `cents`, with no limit on its size.
spec fn Line.most_cents(self, lane: Int, share: Int) -> Int {
  require 0 <= lane < width

  (@total[lane] * min(share + @lead[lane] * (whole / 128), whole) + whole - 1) / whole * @scale
}

spec fn MonthCeiling.is_for(
  self,
  entered: Program,
  trials: Row<Trial>,
  before_plan: Books,
  month: Int,
) -> Bool {
  0 <= month < 12
    and @spent.covers(entered, trials, month, @reach, :spent)
    and @owed.covers(entered, trials, month, @reach, :owed)
    and (@is_cut_short or every k in 0..width {
      min(entered.pace(month), entered.vouchers - before_plan.held[month][k]) <= @reach
    })
}

// The prices allow for the latest first payment, and for as many months of a rise as there can be.
spec fn are_prices(paid: Int, rent: Int, increase: Int, entered: Program, month: Int) -> Bool {
  latest = month - entered.first_month() + entered.search_months
  paid * (top_units * 120_000)
      >= (entered.new_payment.high.units + 2) * (120_000 + increase * latest) * cent
    and rent * 10_000 >= paid * (120_000 + increase * (11 - month))
}

spec fn is_rent_scale(least: Int, spread: Int, range: program.PaymentRange) -> Bool {
  (low, high) = (range.low.units, range.high.units)
  0 <= spread <= most_units
    and (least - 2) * (high + 2) >= (low + 1) * top_units
    and spread * (high + 2) >= (high + 1 - low) * top_units
}

spec fn are_units(
  rent: Int,
  spent: Int,
  least: Int,
  spread: Int,
  rough: Int,
  waited: Int,
  entered: Program,
  month: Int,
) -> Bool {
  rent == (if waited < entered.search_months { least + rough * spread / 0x1_0000 } else { 0 })
    and spent == rent * max(11 - month - waited, 0)
}

proof fn product_grows(a: Int, b: Int, more_a: Int, more_b: Int) {
  require 0 <= a <= more_a, 0 <= b <= more_b
  claim 0 <= a * b <= more_a * more_b
}

// The units for the top 16 bits of a household's luck are worth a cent more than it's asked.
proof fn units_cover_rent(luck: Int, least: Int, spread: Int, range: program.PaymentRange) {
  spec top = range.high.units + 2
  spec choices = range.high.units - range.low.units + 1

  require 0 <= luck < chance.certain, is_rent_scale(least, spread, range)

  claim (range.low.units + luck * choices / chance.certain + 1) * top_units
    <= (least + luck / (1 << 14) * spread / 0x1_0000) * top

  rough = luck / (1 << 14)
  product_grows(luck, choices, (rough + 1) * (1 << 14), choices)
  product_grows(rough + 1, choices * top_units, rough + 1, spread * top)
}

// Then their price is worth half a cent more than its first payment.
proof fn price_covers_payment(
  asked: Int,
  increase: Int,
  months: Int,
  latest: Int,
  units: Int,
  top: Int,
  price: Int,
) {
  require asked >= 0, increase >= 0, 0 <= months <= latest, units >= 0, top > 0
  require (asked + 1) * top_units <= units * top
  require price * (top_units * 120_000) >= top * (120_000 + increase * latest) * cent
  claim (2 * model.raised(asked, increase, months) + 1) * cent <= 2 * units * price

  growth = 120_000 + increase * latest
  product_grows((asked + 1) * top_units, growth, units * top, growth)
}

proof fn price_covers_next_year(
  rent: Int,
  increase: Int,
  paid: Int,
  most: Int,
  units: Int,
  price: Int,
  owed_price: Int,
) {
  require rent >= 0, increase >= 0, 0 <= paid <= most <= 11, units >= 0
  require (2 * rent + 1) * cent <= 2 * units * price
  require owed_price * 10_000 >= price * (120_000 + increase * most), price >= 0
  claim (12 * rent + (model.raised(rent, increase, 12) - rent) * paid) * cent <= units * owed_price

  rise = model.raised(rent, increase, 12) - rent
  product_grows(rise * 10_000, paid, rent * increase + 5000, most)
}

proof fn household_is_covered(
  entered: Program,
  trial: Trial,
  month: Month,
  household: Int,
  rent: Int,
  spent: Int,
  least: Int,
  spread: Int,
  waited: Int,
  price: Int,
  owed_price: Int,
) {
  spec luck = model.luck(trial, household, :what_rent)

  require month >= entered.first_month(),
    model.first_newcomer(month) <= household < model.first_newcomer(month + 1)
  require 0 <= waited <= model.months_waited(trial, household, entered.search_months),
    rent >= 0,
    price >= 0,
    owed_price >= 0
  require is_rent_scale(least, spread, entered.new_payment),
    are_prices(price, owed_price, trial.increase, entered, month)
  require are_units(rent, spent, least, spread, luck / (1 << 14), waited, entered, month)

  claim model.share(entered, trial, household, :spent) * cent <= spent * price
  claim model.share(entered, trial, household, :owed) * cent <= rent * owed_price

  model.newcomers(entered, trial, month)
  told = model.searcher(entered, trial, household, month, entered.search_months)
  searchers.new_lease_costs(told)
  if told.until > told.first_paid {
    asked = model.asked_today(entered.new_payment, trial, household)
    latest = month - entered.first_month() + entered.search_months
    paid = max(min(told.until, 12) - told.first_paid, 0)
    units_cover_rent(luck, least, spread, entered.new_payment)
    price_covers_payment(
      asked,
      trial.increase,
      told.first_paid - entered.first_month(),
      latest,
      rent,
      entered.new_payment.high.units + 2,
      price,
    )
    price_covers_next_year(told.cents, trial.increase, paid, 11 - month, rent, price, owed_price)
    product_grows(told.cents * cent, paid, rent * price, max(11 - month - waited, 0))
  }
}

// Each of the first `count` points is at most `excess` above the line, back at the point before it.
spec fn is_excess(
  excess: Int,
  points: [Totals],
  count: Int,
  lane: Int,
  total: Int,
  reach: Count,
  year: Year,
) -> Bool {
  0 <= lane < width and count <= points.size and every at in 0..count {
    share = share_of(if at == 0 { 0 } else { points[at - 1].count }, reach)
    points[at].units(year)[lane] * whole <= total * share + excess
  }
}

spec fn Line.fits(self, lane: Int, total: Int, price: Int, excess: Int) -> Bool {
  0 <= lane < width
    and total * price <= @total[lane] * (cent * @scale)
    and (@lead[lane] == 128 or total == 0 or excess <= @lead[lane] * (total * (whole / 128)))
}

// The first point that has at least `count` households, if the one at `last` does.
spec fn point_for(points: [Totals], count: Int, last: Int) -> Int {
  require 0 <= last < points.size, count <= points[last].count
  claim 0 <= result <= last
    and count <= points[result].count
    and (result == 0 or points[result - 1].count < count)

  if last == 0 or points[last - 1].count < count {
    last
  } else {
    point_for(points, count, last - 1)
  }
}

// `part` of the line's total is worth at least as much as that part of the units.
proof fn part_is_covered(
  cost: Int,
  units: Int,
  total: Int,
  part: Int,
  price: Int,
  packed: Int,
  scale: Int,
) {
  require units >= 0, total >= 0, part >= 0, price >= 0, packed >= 0, scale >= 0
  require cost * cent <= units * price,
    units * whole <= total * part,
    total * price <= packed * (cent * scale)
  claim cost <= (packed * part + whole - 1) / whole * scale

  product_grows(units * whole, price, total * part, price)
}

proof fn line_covers(
  line: Line,
  points: [Totals],
  lane: Int,
  price: Size,
  excess: Int,
  year: Year,
  entered: Program,
  trial: Trial,
  month: Month,
  count: Count,
) {
  require 0 <= lane < width, points.size > 0, month >= entered.first_month()

  spec figure = year.figure()
  spec last = points[points.size - 1]
  spec total = Int(last.units(year)[lane])

  require count <= last.count, line.fits(lane, total, price, excess)
  require is_excess(excess, points, points.size, lane, total, last.count, year)
  require every point in points {
    covers(point.units(year)[lane], price, entered, trial, month, point.count, figure)
  }

  claim model.shares(entered, trial, model.first_newcomer(month), count, figure)
    <= line.most_cents(lane, share_of(count, last.count))

  first = model.first_newcomer(month)
  cost = model.shares(entered, trial, first, count, figure)
  share = Int(share_of(count, last.count))
  part = min(share + line.lead[lane] * (whole / 128), whole)
  if part == whole or total == 0 {
    stopping.shares_only_grow(entered, trial, first, count, last.count)
  } else {
    at = point_for(points, count, points.size - 1)
    units = Int(points[at].units(year)[lane])
    stopping.shares_only_grow(entered, trial, first, count, points[at].count)
    part_is_covered(cost, units, total, part, price, line.total[lane], line.scale)
  }
}

proof fn month_is_covered(
  ceiling: MonthCeiling,
  entered: Program,
  trials: Row<Trial>,
  before_plan: Books,
  plan: Plan,
  month: Month,
  lane: Int,
) {
  require 0 <= lane < width, month >= entered.first_month(), entered.can_issue(plan)
  require ceiling.is_for(entered, trials, before_plan, month),
    before_plan.are_before_plan(lane, entered, trials[lane])
  require not ceiling.is_cut_short or plan[month] <= ceiling.reach

  spec count = min(plan[month], ceiling.reach)
  spec share = share_of(count, ceiling.reach)
  spec issued = model.issued(entered, trials[lane], plan, month)
  claim model.shares(entered, trials[lane], model.first_newcomer(month), issued, :spent)
    <= if count > 0 { ceiling.spent.most_cents(lane, share) } else { 0 }
  claim model.shares(entered, trials[lane], model.first_newcomer(month), issued, :owed)
    <= if count > 0 { ceiling.owed.most_cents(lane, share) } else { 0 }

  stopping.in_use_at_most(entered, trials[lane], plan, month, month)
  stopping.shares_only_grow(entered, trials[lane], model.first_newcomer(month), issued, count)
}
