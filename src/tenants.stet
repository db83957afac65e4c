// The households that are housed before the plan begins, in every lane.
//
// They pay one of two rents, a cent apart. So their months are counted in 16-bit lanes, and turned
// into money once for thousands of households.
import ./books as lane_books { Books }
import ./chance { Increase }
import ./odds as lane_odds { Odds, Row, block, width }
import ./program { Count, Program }
import ./tally { Tally }

pub fn follow(edit books: Books, odds: Odds, entered: Program) {
  if entered.housed == 0 { return }
  with_odd_cent = entered.monthly_payments.units % entered.housed
  for (from, to) in [(0, with_odd_cent), (with_odd_cent, entered.housed)] {
    for first in from..to by tally.capacity {
      follow_alike(edit books, odds, entered, first, min(to - first, tally.capacity))
    }
  }
}

// Totals of months, for some households. Stayers are those still housed when the year ends.
type Months {
  raised: Row<u16> = [0; width],          // paid this year, from their renewal on
  stayers_raised: Row<u16> = [0; width],  // the same, for stayers alone
  stayers_waits: Row<u16> = [0; width],   // until stayers renew, this year or next
}

// Follows households that all pay the same.
simd fn follow_alike(edit books: Books, odds: Odds, entered: Program, first: Count, count: Size) {
  require count <= tally.capacity

  start = entered.first_month()
  var months = Months {}, leaving = Tally()
  var stays = [[u16(0); width]; block]
  for done in 0..count by block {
    size = min(count - done, block)
    odds.months_housed(first + done, edit stays[..size])
    odds.each_renewal(first + done, size, (at, renewal) => {
      months.add(u16(12 - start), stays[at], renewal)
      for k in 0..width { stays[at][k] = tally.mark(stays[at][k]) }
    })

    leaving.add(edit stays, size)
  }

  var housed = [u16(count); width], paid = [u16(0); width]
  for month in start..12 {
    left = leaving.count(month + 1 - start)
    for k in 0..width {
      books.held[month][k] = books.held[month][k] +% u32(housed[k])
    }

    for k in 0..width {
      (paid[k], housed[k]) = (paid[k] +% housed[k], housed[k] -% left[k])
    }
  }

  rent = entered.current_payment_cents(first)
  for k in 0..width {
    first_rise = rise(rent, odds.increases[k])
    second_rise = rise(rent + first_rise, odds.increases[k])
    books.spent[k] += rent * paid[k] + first_rise * months.raised[k]

    // A lease that's renewed n months before the year ends has n months of a second rise next year.
    // One that's renewed n months after is that much late with its first.
    stayers = Int(housed[k])
    early = Int(months.stayers_raised[k])
    late = early + months.stayers_waits[k] - (12 - start) * stayers
    books.owed[k] += (rent + first_rise) * 12 * stayers + second_rise * early - first_rise * late
  }
}

// No total reaches 2^16. Two are written as saturating since that takes one instruction under an
// `if`, where a plain sum takes two.
inline fn Months.add(edit self, months_left: u16, stay: Row<u16>, renewal: Row<u16>) {
  for k in 0..width {
    raised = min(stay[k], months_left).saturating_sub(renewal[k])
    is_stayer = stay[k] > months_left
    @raised[k] = @raised[k] +% raised
    @stayers_raised[k] = if is_stayer {
      @stayers_raised[k].saturating_add(raised)
    } else {
      @stayers_raised[k]
    }

    @stayers_waits[k] = if is_stayer {
      @stayers_waits[k].saturating_add(renewal[k])
    } else {
      @stayers_waits[k]
    }
  }
}

// Half a cent is rounded up.
inline fn rise(cents: Int, yearly: Increase) -> Int { (cents * Int(yearly) + 5000) / 10_000 }
