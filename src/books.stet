// What each lane's trial has cost so far, and how many of its vouchers are in use.
import ./chance { Trial }
import ./model { Figure }
import ./odds { Row, width }
import ./program { Month, Plan, Program }
import ./risk { Cost, Funds }
import ./tally { Tally }

part proofs/books

pub data Books {
  spent: Row<Int> = [0; width],
  owed: Row<Int> = [0; width],
  held: [Row<u32>; 12] = [[0; width]; 12],  // vouchers that are searching or housed, by month
}

// Books keep nothing about vouchers outside the budget year.
pub spec fn is_kept(figure: Figure) -> Bool {
  if figure is :in_use(month) { 0 <= month < 12 } else { true }
}

pub spec fn Books.figure(self, lane: Int, figure: Figure) -> Int {
  require 0 <= lane < width, is_kept(figure)

  match figure {
    :spent => @spent[lane]
    :owed => @owed[lane]
    :in_use(month) => @held[month][lane]
  }
}

// In one lane, these books are the model's, with the vouchers that a plan issues before month
// `end`.
pub spec fn Books.are_up_to(
  self,
  lane: Int,
  entered: Program,
  trial: Trial,
  plan: Plan,
  end: Int,
) -> Bool {
  0 <= lane < width and every figure: Figure {
    if is_kept(figure) {
      @figure(lane, figure) == model.up_to(entered, trial, plan, end, figure)
    }
  }
}

// In one lane, these books are the model's, before any plan issues a voucher.
pub spec fn Books.are_before_plan(self, lane: Int, entered: Program, trial: Trial) -> Bool {
  0 <= lane < width and every figure: Figure {
    if is_kept(figure) {
      @figure(lane, figure) == model.before_plan(entered, trial, figure)
    }
  }
}

// In one lane, these books are `before` with the model's share for each of `count` households.
pub spec fn Books.add_shares(
  self,
  before: Books,
  lane: Int,
  entered: Program,
  trial: Trial,
  first: Int,
  count: Int,
) -> Bool {
  0 <= lane < width and every figure: Figure {
    if is_kept(figure) {
      @figure(lane, figure)
        == before.figure(lane, figure) + model.shares(entered, trial, first, count, figure)
    }
  }
}

pub inline fn Books.are_all_over(self, funds: Funds) -> Bool {
  claim if result {
    every k in 0..width { not risk.cover(funds, @spent[k], @owed[k]) }
  }

  every k in 0..width { @cost(k).exceeds(funds) }
}

pub inline fn Books.are_over(self, funds: Funds) -> Row<Bool> {
  claim every k in 0..width { result[k] == not risk.cover(funds, @spent[k], @owed[k]) }

  var are_over = [false; width]
  for k in 0..width { are_over[k] = @cost(k).exceeds(funds) }
  are_over
}

pub inline fn Books.cost(self, lane: Int) -> Cost {
  Cost { spent: @spent[lane], owed: @owed[lane] }
}

// Adds vouchers that are in use in `month`. The tally has how many months each is in use for.
pub inline fn Books.hold(edit self, month: Month, count: Row<u16>, lengths: Tally) {
  claim @spent == old @spent and @owed == old @owed
  claim every other in 0..12 {
    every k in 0..width {
      @held[other][k]
        == (old self).held[other][k] + still_in_use(count[k], lengths, k, other - month)
    }
  }

  var in_use = count
  for later in 0..12 - month {
    invariant every k in 0..width { in_use[k] == count[k] - given_back(lengths, k, later) }
    invariant every other in month + later..12 { @held[other] == (old self).held[other] }
    invariant every other in 0..month + later {
      every k in 0..width {
        @held[other][k]
          == (old self).held[other][k] + still_in_use(count[k], lengths, k, other - month)
      }
    }

    freed = lengths.count(later)
    for k in 0..width { in_use[k] -= freed[k] }
    @hold_in(month + later, in_use)
  }
}

pub inline fn Books.hold_in(edit self, month: Month, count: Row<u16>) {
  claim @spent == old @spent and @owed == old @owed
  claim every other in 0..12 { other == month or @held[other] == (old self).held[other] }
  claim every k in 0..width { @held[month][k] == (old self).held[month][k] + count[k] }

  for k in 0..width { @held[month][k] += u32(count[k]) }
}

pub inline fn Books.fewest_held(self, month: Month) -> u32 {
  claim every k in 0..width { result <= @held[month][k] }

  var fewest = u32.max_value()
  for k in 0..width { fewest = min(fewest, @held[month][k]) }
  fewest
}

pub spec fn Books.has_room_for(self, entered: Program, plan: Plan) -> Bool {
  every month in 0..12 {
    kept_back = if plan[month] > entered.promised[month] {
      entered.promised_from(month + 1)
    } else {
      0
    }

    plan[month] == 0 or every k in 0..width {
      program.planned(plan, month + 1) + kept_back <= entered.vouchers - @held[month][k]
    }
  }
}

// Whether every lane has free vouchers for a whole plan, even if none of the plan's own come back.
pub simd fn Books.has_vouchers_for(self, entered: Program, plan: Plan) -> Bool {
  claim if result { @has_room_for(entered, plan) }

  var issued = 0
  for month, count in plan[..] {
    invariant issued == program.planned(plan, month)

    issued += count
    kept_back = if count > entered.promised[month] { entered.kept_back(month) } else { 0 }
    if count > 0 and issued + kept_back > @free_in_every_lane(entered, month) { return false }
  }

  true
}

pub inline fn Books.free_in_every_lane(self, entered: Program, month: Month) -> Int {
  claim every k in 0..width { result <= entered.vouchers - @held[month][k] }

  var most_held = u32(0)
  for k in 0..width { most_held = max(most_held, @held[month][k]) }
  entered.vouchers - Int(most_held)
}

pub fn Books.copy_lane(edit self, lane: Int, from: Books, from_lane: Int) {
  require 0 <= lane < width, 0 <= from_lane < width
  claim every figure: Figure {
    if is_kept(figure) {
      @figure(lane, figure) == from.figure(from_lane, figure) and every k in 0..width {
        k == lane or @figure(k, figure) == (old self).figure(k, figure)
      }
    }
  }

  (@spent[lane], @owed[lane]) = (from.spent[from_lane], from.owed[from_lane])
  for month in 0..12 { @held[month][lane] = from.held[month][from_lane] }
}
