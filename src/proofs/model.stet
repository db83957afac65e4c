// Facts about the model that the proofs of the ledger and the lanes rest on.
part of model

// The odds only fall, so the months that are lasted through are the first ones.
pub proof fn lasts_first_months(drawn: Int, monthly: Chance, most: Int) {
  claim every month in 1..most + 1 {
    (drawn < odds_of_lasting(monthly, month)) == (month <= months_lasted(drawn, monthly, most))
  }

  if most > 0 {
    lasts_first_months(drawn, monthly, most - 1)
    prove odds_of_lasting(monthly, most) <= odds_of_lasting(monthly, most - 1)
  }
}

pub proof fn shares_join(entered: Program, trial: Trial, first: Int, count: Int, more: Int) {
  require count >= 0, more >= 0
  claim every figure: Figure {
    shares(entered, trial, first, count + more, figure)
      == shares(entered, trial, first, count, figure)
        + shares(entered, trial, first + count, more, figure)
  }

  if more > 0 { shares_join(entered, trial, first, count, more - 1) }
}

pub proof fn households_add_up(entered: Program, months: Int) {
  require 0 <= months <= entered.searching.size
  claim households_before(entered, months) == entered.housed + entered.searching[..months].sum()
  claim households_before(entered, months) <= entered.vouchers
}

pub proof fn households_only_grow(entered: Program, months: Int, more: Int) {
  require months <= more
  claim households_before(entered, months) <= households_before(entered, more)
  decreases more - months

  if months < more { households_only_grow(entered, months, more - 1) }
}

proof fn searched_for(entered: Program, household: Int, searched: Int, most: Int) {
  require 0 <= searched <= most
  require households_before(entered, searched) <= household
  require household < households_before(entered, searched + 1)
  claim months_searched(entered, household, most) == searched

  if searched < most {
    households_only_grow(entered, searched + 1, most)
    searched_for(entered, household, searched, most - 1)
  }
}

// Households that start to search in the same month, with as many months left.
pub spec fn search_together(
  entered: Program,
  trial: Trial,
  first: Int,
  count: Int,
  month: Int,
  months_left: Int,
) -> Bool {
  every household in first..first + count {
    story(entered, trial, household) == searcher(entered, trial, household, month, months_left)
  }
}

pub proof fn earlier_searchers(entered: Program, trial: Trial, searched: Int) {
  require 0 <= searched < entered.searching.size

  spec first = households_before(entered, searched)
  spec count = entered.searching[searched]
  spec left = entered.search_months - searched
  claim search_together(entered, trial, first, count, entered.first_month(), left)

  households_add_up(entered, searched + 1)
  prove every household in first..first + count {
    story(entered, trial, household)
      == searcher(entered, trial, household, entered.first_month(), left)
  } by {
    searched_for(entered, household, searched, entered.search_months - 1)
    unfold story(entered, trial, household)
  }
}

pub proof fn newcomers(entered: Program, trial: Trial, month: Int) {
  require 0 <= month < 12

  spec first = (month + 1) * (1 << 20)
  claim search_together(entered, trial, first, 1 << 20, month, entered.search_months)

  prove every household in first..first + (1 << 20) {
    story(entered, trial, household)
      == searcher(entered, trial, household, month, entered.search_months)
  } by {
    unfold story(entered, trial, household)
  }
}
