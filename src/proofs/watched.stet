// Why remembered stretches give the breaking points that following every household would.
part of watched

// The household that gets a month's nth extra.
spec fn newcomer(entered: Program, month: Month, nth: Int) -> Int {
  stopping.first_extra(entered, month) + nth
}

spec fn Costs.are_of(self, odds: Odds, entered: Program, first: Int, size: Int) -> Bool {
  every k in 0..width {
    @spent[k] == model.shares(entered, odds.trials[k], first, size, :spent)
      and @owed[k] == model.shares(entered, odds.trials[k], first, size, :owed)
  }
}

spec fn Stretches.are_right(self, batch: Baseline, entered: Program, month: Int) -> Bool {
  0 <= month < 12
    and @length > 0
    and (every k in 0..width {
      @free + entered.promised_from(month + 1) <= entered.vouchers - batch.books.held[month][k]
    })
    and every nth, costs in @known {
      costs.are_of(
        batch.odds,
        entered,
        newcomer(entered, month, nth * @length),
        min(entered.most_extras(month) - nth * @length, @length),
      )
    }
}

spec fn Progress.is_counted(self) -> Bool {
  @unbroken == @points[..].count(point => point.count > @total)
}

// A lane that isn't broken has the model's books for the promises and the extras so far.
spec fn Progress.has_books(self, lane: Int, odds: Odds, entered: Program, plan: Plan) -> Bool {
  require 0 <= lane < width

  trial = odds.trials[lane]
  if @points[lane].count <= @total {
    return stopping.breaks_at(entered, trial, plan, @points[lane].count)
  }

  @points[lane].count == @total + 1
    and @books.spent[lane] == stopping.after(entered, trial, plan, @issued, :spent)
    and @books.owed[lane] == stopping.after(entered, trial, plan, @issued, :owed)
}

spec fn Progress.is_newly_over(self, lane: Int, funds: Funds) -> Bool {
  require 0 <= lane < width

  @points[lane].count > @total and not risk.cover(funds, @books.spent[lane], @books.owed[lane])
}

spec fn Progress.is_right(self, odds: Odds, entered: Program, plan: Plan) -> Bool {
  @total == entered.extras_before(plan, 12) and @is_counted() and every k in 0..width {
    @has_books(k, odds, entered, plan) and not @is_newly_over(k, risk.funds(entered))
  }
}

// The lanes that have just overspent are waiting for these points.
spec fn Progress.awaits(
  self,
  points: Row<BreakingPoint>,
  odds: Odds,
  entered: Program,
  plan: Plan,
) -> Bool {
  @total == entered.extras_before(plan, 12) and every k in 0..width {
    @has_books(k, odds, entered, plan)
      and if @is_newly_over(k, risk.funds(entered)) {
        points[k].count <= @total
          and stopping.breaks_at(entered, odds.trials[k], plan, points[k].count)
      } else {
        true
      }
  }
}

// In every lane, the `size` extras after the plan's first `issued` go to these households.
spec fn are_issued(
  odds: Odds,
  entered: Program,
  plan: Plan,
  issued: Int,
  first: Int,
  size: Int,
) -> Bool {
  every k in 0..width {
    is_issued(odds.trials[k], entered, plan, issued, first, size)
  }
}

spec fn is_issued(
  trial: chance.Trial,
  entered: Program,
  plan: Plan,
  issued: Int,
  first: Int,
  size: Int,
) -> Bool {
  every more in 0..size + 1 {
    stopping.after(entered, trial, plan, issued + more, :spent)
        == stopping.after(entered, trial, plan, issued, :spent)
          + model.shares(entered, trial, first, more, :spent)
      and stopping.after(entered, trial, plan, issued + more, :owed)
        == stopping.after(entered, trial, plan, issued, :owed)
          + model.shares(entered, trial, first, more, :owed)
  }
}

proof fn lane_is_issued(
  trial: chance.Trial,
  entered: Program,
  plan: Plan,
  month: Month,
  done: Int,
  size: Int,
) {
  require month >= entered.first_month(),
    done >= 0,
    size >= 0,
    done + size <= stopping.extras_issued(entered, trial, plan, month)

  spec issued = entered.extras_before(plan, month) + done
  claim is_issued(trial, entered, plan, issued, newcomer(entered, month, done), size)

  prove every more in 0..size + 1 {
    stopping.after(entered, trial, plan, issued + more, :spent)
        == stopping.after(entered, trial, plan, issued, :spent)
          + model.shares(entered, trial, newcomer(entered, month, done), more, :spent)
      and stopping.after(entered, trial, plan, issued + more, :owed)
        == stopping.after(entered, trial, plan, issued, :owed)
          + model.shares(entered, trial, newcomer(entered, month, done), more, :owed)
  } by {
    stopping.within_month(entered, trial, plan, month, done)
    stopping.within_month(entered, trial, plan, month, done + more)
    model.shares_join(entered, trial, newcomer(entered, month, 0), done, more)
  }
}

proof fn stretch_is_issued(
  stretches: Stretches,
  batch: Baseline,
  entered: Program,
  plan: Plan,
  month: Month,
  done: Int,
  size: Int,
) {
  spec issued = entered.extras_before(plan, month) + done

  require batch.is_for(entered),
    stretches.are_right(batch, entered, month),
    month >= entered.first_month(),
    entered.can_issue(plan)
  require done >= 0,
    size >= 0,
    done + size <= entered.extras(plan, month),
    issued + size <= stretches.free

  claim are_issued(batch.odds, entered, plan, issued, newcomer(entered, month, done), size)
  claim issued + size <= entered.extras_before(plan, 12)

  prove every k in 0..width {
    is_issued(batch.odds.trials[k], entered, plan, issued, newcomer(entered, month, done), size)
  } by {
    stopping.before_any_extra(entered, batch.odds.trials[k], plan)
    stopping.extras_in_use_at_most(entered, batch.odds.trials[k], plan, month, month)
    stopping.extras_take_spares(entered, batch.odds.trials[k], plan, month)
    lane_is_issued(batch.odds.trials[k], entered, plan, month, done, size)
  }
}

proof fn opening_books(batch: Baseline, entered: Program, plan: Plan) {
  require batch.is_for(entered), entered.can_issue(plan)
  claim entered.extras_before(plan, entered.first_month()) == 0
  claim every k in 0..width {
    batch.books.spent[k] == stopping.after(entered, batch.odds.trials[k], plan, 0, :spent)
      and batch.books.owed[k] == stopping.after(entered, batch.odds.trials[k], plan, 0, :owed)
  } by {
    stopping.before_any_extra(entered, batch.odds.trials[k], plan)
    prove batch.books.figure(k, :spent)
      == model.total(entered, batch.odds.trials[k], entered.promised, :spent)
    prove batch.books.figure(k, :owed)
      == model.total(entered, batch.odds.trials[k], entered.promised, :owed)
  }
}

proof fn known_stretch_is_right(
  before: Progress,
  after: Progress,
  costs: Costs,
  odds: Odds,
  entered: Program,
  plan: Plan,
  first: Int,
  size: Int,
) {
  spec funds = risk.funds(entered)

  require size >= 0, before.is_right(odds, entered, plan), costs.are_of(odds, entered, first, size)
  require are_issued(odds, entered, plan, before.issued, first, size)
  require after == Progress { ..before, books: after.books, issued: after.issued },
    after.issued == before.issued + size
  require every k in 0..width {
    after.books.spent[k] == before.books.spent[k] + costs.spent[k]
      and after.books.owed[k] == before.books.owed[k] + costs.owed[k]
      and risk.cover(funds, after.books.spent[k], after.books.owed[k])
  }

  claim after.is_right(odds, entered, plan)
}

proof fn point_is_right(
  group: Group,
  lane: Int,
  trial: chance.Trial,
  entered: Program,
  plan: Plan,
  issued: Int,
  size: Int,
  counts: BySpan<Int>,
) {
  spec funds = risk.funds(entered)
  spec fit = risk.least(counts)

  require 0 <= lane < width,
    group.sizes[lane] == size,
    issued >= 0,
    issued + size <= entered.extras_before(plan, 12)
  require is_issued(trial, entered, plan, issued, group.first, size)
  require not stopping.is_over(entered, trial, plan, issued),
    stopping.is_over(entered, trial, plan, issued + size)
  require every span in Span.all {
    room = funds.of(span) - stopping.cost(entered, trial, plan, issued, span)
    group.affords(lane, entered, trial, span, room, counts.of(span), size)
  }

  claim fit < size and stopping.breaks_at(entered, trial, plan, issued + fit + 1)

  prove every span in Span.all {
    stopping.cost(entered, trial, plan, issued + fit, span) <= funds.of(span)
  } by {
    stopping.costs_only_grow(entered, trial, plan, issued + fit, issued + counts.of(span))
  }
}

proof fn points_are_right(
  before: Progress,
  after: Progress,
  points: Row<BreakingPoint>,
  group: Group,
  affordable: Affordable,
  odds: Odds,
  entered: Program,
  plan: Plan,
  size: Int,
) {
  require before.is_right(odds, entered, plan), before.issued + size <= before.total
  require are_issued(odds, entered, plan, before.issued, group.first, size)
  require after == Progress { ..before, books: after.books, issued: after.issued },
    after.issued == before.issued + size
  require group.is_counted(affordable, before.books, odds, entered), affordable.counted == size
  require every k in 0..width {
    group.sizes[k] == size
      and after.books.spent[k]
        == before.books.spent[k] + model.shares(entered, odds.trials[k], group.first, size, :spent)
      and after.books.owed[k]
        == before.books.owed[k] + model.shares(entered, odds.trials[k], group.first, size, :owed)
      and (points[k].count == before.issued + risk.least(affordable.counts(k)) + 1
        or risk.cover(risk.funds(entered), after.books.spent[k], after.books.owed[k]))
  }

  claim after.awaits(points, odds, entered, plan)

  prove every k in 0..width {
    if after.is_newly_over(k, risk.funds(entered)) {
      points[k].count <= after.total
        and stopping.breaks_at(entered, odds.trials[k], plan, points[k].count)
    }
  } by {
    point_is_right(
      group,
      k,
      odds.trials[k],
      entered,
      plan,
      before.issued,
      size,
      affordable.counts(k),
    )
  }
}
