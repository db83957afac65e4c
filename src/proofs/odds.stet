// Why months that are settled from 16 bits of luck are those that all of it gives.
part of odds

pub spec fn are_households(first: Int, count: Int) -> Bool {
  0 <= first and first + count <= chance.households
}

pub spec fn is_salt(salt: u32, household: Int, question: Question) -> Bool {
  are_households(household, 1) and salt == chance.salt(u32(household), question)
}

pub spec fn Odds.is_rough_luck(self, drawn: Row<u16>, household: Int, question: Question) -> Bool {
  every k in 0..width {
    drawn[k] == model.luck(@trials[k], household, question) / (1 << 14)
  }
}

pub spec fn Odds.are_waits(self, months: Row<Length>, household: Int, months_left: Int) -> Bool {
  every k in 0..width {
    months[k] == model.months_waited(@trials[k], household, months_left)
  }
}

pub spec fn Odds.are_stays(self, months: Row<Length>, household: Int) -> Bool {
  every k in 0..width {
    min(months[k], 13) == model.months_housed(@trials[k], household)
  }
}

pub spec fn Odds.are_rents(
  self,
  cents: Quarters<Asked>,
  household: Int,
  range: program.PaymentRange,
) -> Bool {
  every k in 0..width {
    cents[k % 4][k / 4] == model.asked_today(range, @trials[k], household)
  }
}

proof fn salt_gives_luck(odds: Odds, salt: u32, household: Int, question: Question) {
  require is_salt(salt, household, question)
  claim every k in 0..width {
    chance.salted_luck(odds.keys[k % 2][k / 2], salt)
      == model.luck(odds.trials[k], household, question)
  } by {
    chance.luck_comes_apart(odds.trials[k].key, Household(household), question)
  }
}

// Of the rough odds for the months in `from..until`, the first `count` are outlasted, and `failed`
// is the next, if there's one.
spec fn Odds.is_rough_wait(
  self,
  drawn: Int,
  lane: Int,
  from: Int,
  until: Int,
  count: Int,
  failed: Int,
) -> Bool {
  0 <= lane < width
    and 0 <= from <= from + count <= until <= max_search_months
    and (count == 0 or drawn < @rough_searching[from + count - 1][lane])
    and (from + count == until or drawn >= failed == @rough_searching[from + count][lane])
}

proof fn rough_wait_step(
  odds: Odds,
  drawn: Int,
  lane: Int,
  month: Int,
  until: Int,
  count: Int,
  failed: Int,
) {
  require month >= 0, odds.is_rough_wait(drawn, lane, month + 1, until, count, failed)

  spec rough = odds.rough_searching[month][lane]
  claim if drawn < rough {
    odds.is_rough_wait(drawn, lane, month, until, count + 1, failed)
  } else {
    odds.is_rough_wait(drawn, lane, month, until, count, rough)
  }

  monthly = odds.trials[lane].keeps_searching
  model.odds_only_fall(monthly, month + 1, month + count + 1)
}

proof fn rough_wait_is_exact(
  odds: Odds,
  drawn: Int,
  lane: Int,
  most: Int,
  count: Int,
  failed: Int,
) {
  require 0 <= drawn < chance.certain, drawn / (1 << 14) != failed
  require odds.is_rough_wait(drawn / (1 << 14), lane, 0, most, count, failed)
  claim count == model.months_lasted(drawn, odds.trials[lane].keeps_searching, most)

  monthly = odds.trials[lane].keeps_searching
  model.lasts_first_months(drawn, monthly, most)
}

proof fn rough_stay_is_exact(odds: Odds, drawn: Int, lane: Int, months: Int) {
  require 0 <= drawn < chance.certain, 0 <= lane < width, months >= 1
  require every month in 0..12 {
    rough = odds.rough_staying[month][lane]
    if months > month + 1 { drawn / (1 << 14) < rough } else { drawn / (1 << 14) > rough }
  }

  claim min(months, 13) == 1 + model.months_lasted(drawn, odds.trials[lane].stays, 12)

  monthly = odds.trials[lane].stays
  stayed = min(months, 13) - 1
  model.lasts_first_months(drawn, monthly, 12)
  prove stayed == 12 or drawn / (1 << 14) > odds.rough_staying[stayed][lane]
}
