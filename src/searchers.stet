// Households that search for an apartment, in every lane.
import ./books as lane_books { Books }
import ./chance { Household, Trial }
import ./model
import ./odds as lane_odds { Asked, Length, Odds, Quarters, Row, block, rent_block, width }
import ./payments as new_leases { Affordable, Flag, Payments, Terms }
import ./program { Month, Program, SearchMonths }
import ./risk { Span }
import ./stopping
import ./tally { Tally }

part proofs/searchers

// Households that start to search together. Each lane has its own number of them.
pub data Group { first: Household, month: Month, months_left: SearchMonths, sizes: Row<u32> }

// The model has these households start to search in this month, with this long left.
pub spec fn Group.is_in_model(self, odds: Odds, entered: Program) -> Bool {
  @month >= entered.first_month() and every k in 0..width {
    model.search_together(entered, odds.trials[k], @first, @sizes[k], @month, @months_left)
  }
}

pub spec fn Group.is_added(
  self,
  before: Books,
  after: Books,
  odds: Odds,
  entered: Program,
) -> Bool {
  every k in 0..width {
    after.add_shares(before, k, entered, odds.trials[k], @first, @sizes[k])
  }
}

pub simd fn follow(edit books: Books, odds: Odds, entered: Program, group: Group) {
  proved require group.is_in_model(odds, entered)
  claim group.is_added(old books, books, odds, entered)

  var unused = Affordable(books, risk.funds(entered))
  follow_each(edit books, odds, entered, group, edit unused, is_counted: false)
}

// A lane that has fewer households than the largest may count more than it has, if they all fit.
pub simd fn follow_and_count(
  edit books: Books,
  odds: Odds,
  entered: Program,
  group: Group,
) -> Affordable {
  proved require group.is_in_model(odds, entered)
  claim group.is_added(old books, books, odds, entered)
  claim group.is_counted(result, old books, odds, entered) and group.is_largest(result.counted)

  var affordable = Affordable(books, risk.funds(entered))
  follow_each(edit books, odds, entered, group, edit affordable, is_counted: true)
  affordable
}

// Space for a block's answers, which is cleared just once for a group.
type Scratch {
  waits: [Row<Length>; block],
  stays: [Row<Length>; block],
  asked: [Quarters<Asked>; rent_block],
}

inline fn follow_each(
  edit books: Books,
  odds: Odds,
  entered: Program,
  group: Group,
  edit affordable: Affordable,
  is_counted: Bool,
) {
  proved require group.is_in_model(odds, entered)
  proved require affordable.counted == 0 and group.is_counted(affordable, books, odds, entered)
  claim group.is_added(old books, books, odds, entered)
  claim if is_counted {
    group.is_counted(affordable, old books, odds, entered) and group.is_largest(affordable.counted)
  }

  largest = group.largest()
  if largest == 0 { return }

  var payments = Payments(odds.increases, u16(group.month + 1 - entered.first_month()))
  var scratch = Scratch {
    waits: [[0; width]; block],
    stays: [[0; width]; block],
    asked: [[[0; width / 4]; 4]; rent_block],
  }

  var rows = [[u16(0); width]; block]  // more scratch space, and then the block's marks
  while payments.added < largest {
    invariant payments.added <= largest and group.is_paid(payments, odds, entered)
    invariant if is_counted {
      affordable.counted == payments.added
        and group.is_counted(affordable, old books, odds, entered)
    }

    invariant books.spent == (old books).spent and books.owed == (old books).owed
    invariant group.is_held((old books).held, books.held, odds, entered, payments.added)

    first = payments.added
    end = min(first + tally.capacity, largest)
    var lengths = Tally()
    while payments.added < end {
      invariant first <= payments.added <= end and lengths.added == payments.added - first
      invariant group.is_paid(payments, odds, entered)
      invariant if is_counted {
        affordable.counted == payments.added
          and group.is_counted(affordable, old books, odds, entered)
      }

      invariant group.is_tallied(lengths, odds, entered, first, payments.added)

      done = payments.added
      size = min(end - done, block)
      group.add_block(
        edit payments,
        edit affordable,
        is_counted,
        proof_only(old books),
        odds,
        entered,
        size,
        edit scratch,
        edit rows,
      )
      spec (tallied, marks) = (lengths, rows)
      lengths.add(edit rows, size)
      proof block_is_tallied(group, tallied, lengths, marks, odds, entered, first, done, size)
    }

    spec before = books
    count = group.sizes_after(first, tally.capacity)
    books.hold(group.month, count, lengths)
    proof tally_is_held(
      group,
      (old books).held,
      before.held,
      books.held,
      count,
      lengths,
      odds,
      entered,
      first,
      end,
    )
  }

  payments.add_to(edit books)
}

inline fn Group.largest(self) -> Size {
  claim @is_largest(result)

  var largest = Int(@sizes[0])
  for k in 0..width { largest = max(largest, Int(@sizes[k])) }
  largest
}

// Adds the next `size` households to the payments, and gives each one's mark for the tally.
inline fn Group.add_block(
  self,
  edit payments: Payments,
  edit affordable: Affordable,
  is_counted: Bool,
  start: ProofOnly<Books>,
  odds: Odds,
  entered: Program,
  size: Size,
  edit scratch: Scratch,
  edit marks: [Row<u16>; block],
) {
  require size <= block
  proved require @is_in_model(odds, entered) and @is_paid(payments, odds, entered)
  proved require if is_counted {
    affordable.counted == payments.added and @is_counted(affordable, start, odds, entered)
  }

  claim if is_counted {
    affordable.counted == payments.added and @is_counted(affordable, start, odds, entered)
  }

  claim payments.added == old payments.added + size and @is_paid(payments, odds, entered)
  claim every at in 0..size {
    @is_marked(marks[at], odds, entered, old payments.added + at)
  }

  done = payments.added
  odds.months_waited(@first + done, @months_left, edit marks, edit scratch.waits[..size])
  odds.months_housed(@first + done, edit marks, edit scratch.stays[..size])
  present = @sizes_after(done, block)
  var from = 0
  while from < size {
    invariant 0 <= from <= size
      and payments.added == done + from
      and @is_paid(payments, odds, entered)
    invariant if is_counted {
      affordable.counted == payments.added and @is_counted(affordable, start, odds, entered)
    }

    invariant every at in 0..from { @is_marked(marks[at], odds, entered, done + at) }

    count = min(size - from, rent_block)
    odds.rents_asked(@first + done + from, entered.new_payment, edit scratch.asked[..count])
    for nth, rent in scratch.asked[..count] {
      invariant payments.added == done + from + nth and @is_paid(payments, odds, entered)
      invariant if is_counted {
        affordable.counted == payments.added and @is_counted(affordable, start, odds, entered)
      }

      invariant every at in 0..from + nth { @is_marked(marks[at], odds, entered, done + at) }

      at = from + nth
      (terms, mark) = @terms(scratch.waits[at], scratch.stays[at], u16(at), present)
      spec before = payments
      payments.add(rent, terms)
      proof household_is_added(
        self,
        before,
        payments,
        rent,
        scratch.stays[at],
        terms,
        mark,
        odds,
        entered,
      )
      if is_counted { affordable.count(payments) }

      marks[at] = mark
    }

    from += count
  }
}

// How many households each lane has after the first `done`, up to `most`.
inline fn Group.sizes_after(self, done: Size, most: u16) -> Row<u16> {
  claim every k in 0..width { result[k] == @size_between(k, done, done + most) }

  var sizes = [u16(0); width]
  for k in 0..width {
    sizes[k] = u16(min(@sizes[k].saturating_sub(u32(done)), u32(most)))
  }

  sizes
}

// Also returns the tally's mark for how long the voucher is in use. This is a block's `nth`
// household, so it's left out of the lanes that have no more than that in the block.
inline fn Group.terms(
  self,
  waited: Row<Length>,
  stay: Row<Length>,
  nth: u16,
  sizes: Row<u16>,
) -> (Terms, Row<u16>) {
  claim result.0.waited == waited
  claim every k in 0..width { @are_terms(result.0, result.1, stay, k, nth < sizes[k]) }

  var paid: Row<Length> = [0; width], kept: Row<Flag> = [0; width], marks = [u16(0); width]
  for k in 0..width {
    is_present = nth < sizes[k]
    finds = is_present & (waited[k] < u16(@months_left))
    payable = u16(11 - @month).saturating_sub(waited[k])
    paid[k] = if finds { min(stay[k], payable) } else { 0 }
    kept[k] = u16(finds & (stay[k] > payable))
    length = if finds { waited[k] + stay[k] + 1 } else { waited[k] }
    marks[k] = if is_present { tally.mark(length) } else { 0 }
  }

  (Terms { waited, paid, kept }, marks)
}
