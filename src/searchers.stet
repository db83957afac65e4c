// Households that search for an apartment, in every lane.
import ./books as lane_books { Books }
import ./chance { Household }
import ./odds as lane_odds { Asked, Length, Odds, Row, block, rent_block, width }
import ./payments as new_leases { Affordable, Flag, Payments, Terms }
import ./program { Month, Program, SearchMonths }
import ./risk
import ./tally { Tally }

// Households that start to search together. Each lane has its own number of them.
pub data Group { first: Household, month: Month, months_left: SearchMonths, sizes: Row<u32> }

pub simd fn follow(edit books: Books, odds: Odds, entered: Program, group: Group) {
  follow_each(edit books, odds, entered, group, _ => {})
}

// A lane that has fewer households than the largest may count more than it has, if they all fit.
pub simd fn follow_and_count(
  edit books: Books,
  odds: Odds,
  entered: Program,
  group: Group,
) -> Affordable {
  var affordable = Affordable(books, risk.budgets(entered))
  follow_each(edit books, odds, entered, group, payments => affordable.count(payments))
  affordable
}

inline fn follow_each(
  edit books: Books,
  odds: Odds,
  entered: Program,
  group: Group,
  after_each: fn(Payments),
) {
  var largest = 0
  for k in 0..width { largest = max(largest, Int(group.sizes[k])) }
  if largest == 0 { return }

  var payments = Payments(odds.increases, u16(group.month + 1 - entered.first_month()))
  var waits: [Row<Length>; block] = [[0; width]; block]
  var stays: [Row<Length>; block] = [[0; width]; block]
  var rows = [[u16(0); width]; block]  // scratch space, and then the block's marks
  var asked: [lane_odds.Quarters<Asked>; rent_block] = [[[0; width / 4]; 4]; rent_block]
  for first in 0..largest by tally.capacity {
    var lengths = Tally()
    for done in first..min(first + tally.capacity, largest) by block {
      size = min(largest - done, block)
      odds.months_waited(group.first + done, group.months_left, edit rows, edit waits[..size])
      odds.months_housed(group.first + done, edit rows, edit stays[..size])
      present = group.sizes_after(done, block)
      for from in 0..size by rent_block {
        edit rents = asked[..min(size - from, rent_block)]
        odds.rents_asked(group.first + done + from, entered.new_payment, edit rents)
        for nth, rent in rents {
          at = from + nth
          (terms, length) = group.terms(waits[at], stays[at], u16(at), present)
          payments.add(rent, terms)
          after_each(payments)
          rows[at] = length
        }
      }

      lengths.add(edit rows, size)
    }

    books.hold(group.month, group.sizes_after(first, tally.capacity), lengths)
  }

  payments.add_to(edit books)
}

// How many households each lane has after the first `done`, up to `most`.
inline fn Group.sizes_after(self, done: Size, most: u16) -> Row<u16> {
  var sizes = [u16(0); width]
  for k in 0..width {
    sizes[k] = u16(min(@sizes[k].saturating_sub(u32(done)), u32(most)))
  }

  sizes
}

// Also returns the tally's mark for how long the voucher is in use. This is a block's `nth`
// household, so it's left out of the lanes that have no more than that in the block.
inline fn Group.terms(
  self,
  waited: Row<Length>,
  stay: Row<Length>,
  nth: u16,
  sizes: Row<u16>,
) -> (Terms, Row<u16>) {
  var paid: Row<Length> = [0; width], kept: Row<Flag> = [0; width], marks = [u16(0); width]
  for k in 0..width {
    is_present = nth < sizes[k]
    finds = is_present & (waited[k] < u16(@months_left))
    payable = u16(11 - @month).saturating_sub(waited[k])
    paid[k] = if finds { min(stay[k], payable) } else { 0 }
    kept[k] = u16(finds & (stay[k] > payable))
    length = if finds { waited[k] + stay[k] + 1 } else { waited[k] }
    marks[k] = if is_present { tally.mark(length) } else { 0 }
  }

  (Terms { waited, paid, kept }, marks)
}
