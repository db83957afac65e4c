// The households that are housed before the plan begins, in every lane.
//
// They pay one of two rents, a cent apart. So their months are counted in 16-bit lanes, and turned
// into money once for thousands of households.
import ./books as lane_books { Books }
import ./chance { Increase, Trial }
import ./model
import ./odds as lane_odds { Length, Odds, Row, block, width }
import ./program { Count, Program }
import ./tally { Tally }

part proofs/tenants

pub fn follow(edit books: Books, odds: Odds, entered: Program) {
  claim every k in 0..width {
    books.add_shares(old books, k, entered, odds.trials[k], 0, entered.housed)
  }

  var first: Count = 0
  while first < entered.housed {
    invariant first <= entered.housed

    with_odd_cent = entered.monthly_payments.units % entered.housed
    alike_until = if first < with_odd_cent { with_odd_cent } else { entered.housed }
    count = min(alike_until - first, tally.capacity)
    spec before = books
    follow_alike(edit books, odds, entered, first, count)

    first += count
  }
}

// Totals of months, for some households. Stayers are those still housed when the year ends.
type Months {
  raised: Row<u16> = [0; width],          // paid this year, from their renewal on
  stayers_raised: Row<u16> = [0; width],  // the same, for stayers alone
  stayers_waits: Row<u16> = [0; width],   // until stayers renew, this year or next
}

// Follows households that all pay the same.
simd fn follow_alike(edit books: Books, odds: Odds, entered: Program, first: Count, count: Size) {
  require count <= tally.capacity
  proved require count > 0 and pay_the_same(entered, first, count)
  claim every k in 0..width {
    books.add_shares(old books, k, entered, odds.trials[k], first, count)
  }

  (months, leaving) = counted(odds, entered, first, count)
  (paid, stayers) = hold(edit books, odds, entered, first, count, leaving)
  rent = entered.current_payment_cents(first)
  var spent = [0; width], owed = [0; width]
  for k in 0..width {
    invariant every done in 0..k {
      spent[done] == model.shares(entered, odds.trials[done], first, count, :spent)
        and owed[done] == model.shares(entered, odds.trials[done], first, count, :owed)
    }

    proof costs_multiply_out(entered, odds.trials[k], first, count)
    (spent[k], owed[k]) =
      months.costs(k, rent, odds.increases[k], entered.first_month(), paid[k], stayers[k])
  }

  for k in 0..width { books.spent[k] += spent[k] }
  for k in 0..width { books.owed[k] += owed[k] }
}

// Adds the households' vouchers to those in use. Returns the months that they're paid for, and how
// many are stayers.
inline fn hold(
  edit books: Books,
  odds: Odds,
  entered: Program,
  first: Count,
  count: Size,
  leaving: Tally,
) -> (Row<u16>, Row<u16>) {
  require count <= tally.capacity
  proved require first + count <= entered.housed
  proved require every k in 0..width {
    lane_books.is_tally(leaving, k, entered, odds.trials[k], first, count, entered.first_month())
  }

  claim books.spent == (old books).spent and books.owed == (old books).owed
  claim every k in 0..width {
    result.0[k] == months_paid(entered, odds.trials[k], first, count, 12)
      and result.1[k] == model.shares(entered, odds.trials[k], first, count, :in_use(12))
  }

  claim every month in 0..12 {
    every k in 0..width {
      books.held[month][k]
        == (old books).held[month][k]
          + model.shares(entered, odds.trials[k], first, count, :in_use(month))
    }
  }

  start = entered.first_month()
  prove every k in 0..width {
    every month in 0..start + 1 {
      model.shares(entered, odds.trials[k], first, count, :in_use(month))
        == if month < start { 0 } else { count }
    }
  } by {
    tenants_in_use(entered, odds.trials[k], first, count, month)
  }

  var housed = [u16(count); width], paid = [u16(0); width]
  for month in start..12 {
    invariant every k in 0..width {
      housed[k] == model.shares(entered, odds.trials[k], first, count, :in_use(month))
        and paid[k] == months_paid(entered, odds.trials[k], first, count, month)
    }

    invariant every later in month..12 { books.held[later] == (old books).held[later] }
    invariant every done in 0..month {
      every k in 0..width {
        books.held[done][k]
          == (old books).held[done][k]
            + model.shares(entered, odds.trials[k], first, count, :in_use(done))
      }
    }

    books.hold_in(month, housed)
    left = leaving.count(month + 1 - start)
    for k in 0..width { paid[k] += housed[k] }
    for k in 0..width { housed[k] -= left[k] }

    prove every k in 0..width {
      housed[k] == model.shares(entered, odds.trials[k], first, count, :in_use(month + 1))
        and paid[k] == months_paid(entered, odds.trials[k], first, count, month + 1)
    } by {
      tenants_in_use(entered, odds.trials[k], first, count, month + 1)
    }
  }

  (paid, housed)
}

// Returns what one lane's households spend and owe, if they're paid for `paid` months in all.
inline fn Months.costs(
  self,
  lane: Int,
  rent: Size,
  yearly: Increase,
  start: Int,
  paid: Int,
  stayers: Int,
) -> (Int, Int) {
  require 0 <= lane < width
  claim result == alike_costs(
    rent,
    yearly,
    start,
    paid,
    stayers,
    @raised[lane],
    @stayers_raised[lane],
    @stayers_waits[lane],
  )

  first_rise = rise(rent, yearly)
  second_rise = rise(rent + first_rise, yearly)

  // A lease that's renewed n months before the year ends has n months of a second rise next year.
  // One that's renewed n months after is that much late with its first.
  early = Int(@stayers_raised[lane])
  late = early + @stayers_waits[lane] - (12 - start) * stayers
  (
    rent * paid + first_rise * @raised[lane],
    (rent + first_rise) * 12 * stayers + second_rise * early - first_rise * late,
  )
}

// The tally has how many months each household is housed for.
inline fn counted(odds: Odds, entered: Program, first: Count, count: Size) -> (Months, Tally) {
  require count <= tally.capacity
  proved require first + count <= entered.housed
  claim result.0.are_of(odds, entered, first, count)
  claim every k in 0..width {
    lane_books.is_tally(result.1, k, entered, odds.trials[k], first, count, entered.first_month())
  }

  var months = Months {}, leaving = Tally(), done = 0
  var stays: [Row<Length>; block] = [[0; width]; block]
  var rows = [[u16(0); width]; block]  // scratch space, and then the block's marks
  while done < count {
    invariant 0 <= done <= count
      and leaving.added == done
      and months.are_of(odds, entered, first, done)
    invariant every k in 0..width {
      lane_books.is_tally(leaving, k, entered, odds.trials[k], first, done, entered.first_month())
    }

    size = min(count - done, block)
    spec (had, tallied) = (months, leaving)
    odds.months_housed(first + done, edit rows, edit stays[..size])
    months.add(odds, entered, first + done, stays[..size], edit rows)
    spec marks = rows
    leaving.add(edit rows, size)
    prove every k in 0..width {
      lane_books.is_tally(
        leaving,
        k,
        entered,
        odds.trials[k],
        first,
        done + size,
        entered.first_month(),
      )
    } by {
      tenants_start_together(entered, odds.trials[k])
      lane_books.tally_grows(
        tallied,
        leaving,
        marks,
        size,
        k,
        entered,
        odds.trials[k],
        first,
        done,
        size,
        entered.first_month(),
      )
    }

    prove months.are_of(odds, entered, first, done + size)

    done += size
  }

  (months, leaving)
}

// Adds a block of households, and gives each one's mark for the month that it leaves.
inline fn Months.add(
  edit self,
  odds: Odds,
  entered: Program,
  first: Count,
  stays: [Row<Length>],
  edit marks: [Row<u16>; block],
) {
  require stays.size <= block
  proved require first + stays.size <= entered.housed
  proved require every at, stay in stays { odds.are_stays(stay, first + at) }
  claim @add_to(old self, odds, entered, first, stays.size)
  claim every at in 0..stays.size {
    every k in 0..width {
      lane_books.is_mark(marks[at], k, model.story(entered, odds.trials[k], first + at))
    }
  }

  months_left = u16(12 - entered.first_month())
  var raised = [u16(0); width]
  var stayers_raised = [u16(0); width]
  var stayers_waits = [u16(0); width]
  salted = lane_odds.salts<block>(first, :when_renewed)
  for at, stay in stays {
    // These keep guards out of the loop.
    invariant every k in 0..width { raised[k] <= 25 * at }
    invariant every k in 0..width { stayers_raised[k] <= 25 * at }
    invariant every k in 0..width { stayers_waits[k] <= 25 * at }
    invariant (Months { raised, stayers_raised, stayers_waits }).are_of(odds, entered, first, at)
    invariant every done in 0..at {
      every k in 0..width { marks[done][k] == tally.mark(stays[done][k]) }
    }

    renewal = odds.months_to_renewal(salted[at], proof_only(first + at))
    var after_renewal: Row<Length> = [0; width]
    var stayer_after: Row<Length> = [0; width], stayer_wait: Row<Length> = [0; width]
    var mark = [u16(0); width]
    for k in 0..width {
      after_renewal[k] = min(stay[k], months_left).saturating_sub(renewal[k])
      stayer_after[k] = if stay[k] > months_left { after_renewal[k] } else { 0 }
      stayer_wait[k] = if stay[k] > months_left { renewal[k] } else { 0 }
      mark[k] = tally.mark(stay[k])
    }

    marks[at] = mark
    prove every k in 0..width {
      told = model.tenant(entered, odds.trials[k], first + at)
      after_renewal[k] == months_of(told, :raised)
        and stayer_after[k] == months_of(told, :stayers_raised)
        and stayer_wait[k] == months_of(told, :stayers_waits)
    }

    for k in 0..width { raised[k] += after_renewal[k] }
    for k in 0..width { stayers_raised[k] += stayer_after[k] }
    for k in 0..width { stayers_waits[k] += stayer_wait[k] }
  }

  prove every at in 0..stays.size {
    every k in 0..width {
      lane_books.is_mark(marks[at], k, model.story(entered, odds.trials[k], first + at))
    }
  } by {
    tally.mark_is_one_bit(marks[at], k, stays[at][k])
    unfold model.story(entered, odds.trials[k], first + at)
  }

  for k in 0..width { @raised[k] += raised[k] }
  for k in 0..width { @stayers_raised[k] += stayers_raised[k] }
  for k in 0..width { @stayers_waits[k] += stayers_waits[k] }
}

// Half a cent is rounded up.
inline fn rise(cents: Int, yearly: Increase) -> Int {
  claim if cents >= 0 {
    result >= 0 and cents + result == model.raised(cents, yearly, 12)
  }

  (cents * Int(yearly) + 5000) / 10_000
}
