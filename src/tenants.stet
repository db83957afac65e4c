// The households that are housed before the plan begins, in every lane.
//
// They pay one of two rents, a cent apart. So their months are counted in 16-bit lanes, and turned
// into money once for thousands of households.
import ./books as lane_books { Books }
import ./chance { Increase }
import ./odds as lane_odds { Length, Odds, Row, block, width }
import ./program { Count, Program }
import ./tally { Tally }

pub fn follow(edit books: Books, odds: Odds, entered: Program) {
  if entered.housed == 0 { return }
  with_odd_cent = entered.monthly_payments.units % entered.housed
  for (from, to) in [(0, with_odd_cent), (with_odd_cent, entered.housed)] {
    for first in from..to by tally.capacity {
      follow_alike(edit books, odds, entered, first, min(to - first, tally.capacity))
    }
  }
}

// Totals of months, for some households. Stayers are those still housed when the year ends.
type Months {
  raised: Row<u16> = [0; width],          // paid this year, from their renewal on
  stayers_raised: Row<u16> = [0; width],  // the same, for stayers alone
  stayers_waits: Row<u16> = [0; width],   // until stayers renew, this year or next
}

// Follows households that all pay the same.
simd fn follow_alike(edit books: Books, odds: Odds, entered: Program, first: Count, count: Size) {
  require count <= tally.capacity

  start = entered.first_month()
  var months = Months {}, leaving = Tally()
  var stays: [Row<Length>; block] = [[0; width]; block]
  var rows = [[u16(0); width]; block]  // scratch space, and then the block's marks
  for done in 0..count by block {
    size = min(count - done, block)
    odds.months_housed(first + done, edit rows, edit stays[..size])
    months.add(odds, first + done, 12 - start, stays[..size], edit rows)
    leaving.add(edit rows, size)
  }

  var housed = [u16(count); width], paid = [u16(0); width]
  for month in start..12 {
    left = leaving.count(month + 1 - start)
    for k in 0..width { books.held[month][k] += u32(housed[k]) }

    for k in 0..width {
      (paid[k], housed[k]) = (paid[k] + housed[k], housed[k] - left[k])
    }
  }

  rent = entered.current_payment_cents(first)
  for k in 0..width {
    first_rise = rise(rent, odds.increases[k])
    second_rise = rise(rent + first_rise, odds.increases[k])
    books.spent[k] += rent * paid[k] + first_rise * months.raised[k]

    // A lease that's renewed n months before the year ends has n months of a second rise next year.
    // One that's renewed n months after is that much late with its first.
    stayers = Int(housed[k])
    early = Int(months.stayers_raised[k])
    late = early + months.stayers_waits[k] - (12 - start) * stayers
    books.owed[k] += (rent + first_rise) * 12 * stayers + second_rise * early - first_rise * late
  }
}

// Adds a block of households, and gives each one's mark for the month that it leaves.
inline fn Months.add(
  edit self,
  odds: Odds,
  first: Count,
  months_left: Int,
  stays: [Row<Length>],
  edit marks: [Row<u16>; block],
) {
  require stays.size <= block, 1 <= months_left <= 12

  var raised = [u16(0); width]
  var stayers_raised = [u16(0); width]
  var stayers_waits = [u16(0); width]
  salted = lane_odds.salts<block>(first, :when_renewed)
  for at, stay in stays {
    renewal = odds.months_to_renewal(salted[at], proof_only(first + at))
    var after_renewal: Row<Length> = [0; width]
    var stayer_after: Row<Length> = [0; width], stayer_wait: Row<Length> = [0; width]
    for k in 0..width {
      after_renewal[k] = min(stay[k], u16(months_left)).saturating_sub(renewal[k])
      stayer_after[k] = if stay[k] > u16(months_left) { after_renewal[k] } else { 0 }
      stayer_wait[k] = if stay[k] > u16(months_left) { renewal[k] } else { 0 }
      marks[at][k] = tally.mark(stay[k])
    }

    for k in 0..width { raised[k] += after_renewal[k] }
    for k in 0..width { stayers_raised[k] += stayer_after[k] }
    for k in 0..width { stayers_waits[k] += stayer_wait[k] }
  }

  for k in 0..width { @raised[k] += raised[k] }
  for k in 0..width { @stayers_raised[k] += stayers_raised[k] }
  for k in 0..width { @stayers_waits[k] += stayers_waits[k] }
}

// Half a cent is rounded up.
inline fn rise(cents: Int, yearly: Increase) -> Int { (cents * Int(yearly) + 5000) / 10_000 }
