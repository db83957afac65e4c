// Counts households by month, in every lane, for about three instructions a household.
//
// A household becomes a row in which each lane has the bit for its month set. The counts are kept
// in binary, with a row for each digit, so a few bitwise operations add to all the months at once.
import ./odds { Row, block, width }

part proofs/tally

const digits = 12

// The most households that one tally can count. That's whole blocks, and few enough that twelve
// months for each add up in 16 bits.
pub const capacity = (1 << digits) - block

pub type Tally {
  counts: [Row<u16>; digits] = [[0; width]; digits],  // the lowest digit first
  pub readonly added: Size = 0,
}
  claim @added <= capacity
  claim every k in 0..width {
    every month in 0..16 { @marked(k, month) <= @added }
  }

// How many of a lane's households have been marked with `month`.
pub spec fn Tally.marked(self, lane: Int, month: Int) -> Int {
  binary(@counts, lane, month, digits)
}

// How many of the first `count` rows have that mark.
pub spec fn marks(rows: [Row<u16>; block], lane: Int, month: Int, count: Int) -> Int {
  claim 0 <= result <= max(count, 0)

  if not (0 < count <= block) { return 0 }
  marks(rows, lane, month, count - 1) + bit(rows[count - 1], lane, month)
}

pub spec fn bit(row: Row<u16>, lane: Int, month: Int) -> Int {
  opaque

  claim 0 <= result <= 1

  if 0 <= lane < width and 0 <= month < 16 { (row[lane] >> month) & 1 } else { 0 }
}

pub fn Tally.new() -> Tally {
  claim result.added == 0
  claim every k in 0..width {
    every month in 0..16 { result.marked(k, month) == 0 }
  }

  Tally {}
}

// The row's value for a household whose month is `month`. Month 15 stands for any later one too.
pub inline fn mark(month: u16) -> u16 { u16(1) << Int(min(month, 15)) }

// Adds the first `count` rows of marks, and leaves them all overwritten.
pub simd fn Tally.add(edit self, edit rows: [Row<u16>; block], count: Size) {
  require count <= block, @added + count <= capacity
  claim @added == old @added + count
  claim every k in 0..width {
    every month in 0..16 {
      @marked(k, month) == (old self).marked(k, month) + marks(old rows, k, month, count)
    }
  }

  @added += count
  for edit row in rows[count..] { row = [0; width] }
  proof blank_rows_add_nothing(old rows, rows, count, block)
  spec given = rows
  for digit in 0..digits {
    invariant is_carried((old self).counts, given, @counts, rows, digit)

    @counts[digit] = added_rows(@counts[digit], edit rows, digit)
  }
}

// A digit and two rows add up to a new digit, and one row that's carried to the next.
inline fn added_rows(start: Row<u16>, edit rows: [Row<u16>; block], digit: Int) -> Row<u16> {
  require 0 <= digit < digits
  claim is_sum(start, old rows, rows_at(digit), result, rows, rows_at(digit + 1))

  var sum = start
  for at in 0..max(block >> (digit + 1), 1) {
    invariant every later in at..block { rows[later] == (old rows)[later] }
    invariant is_sum(start, old rows, min(2 * at, rows_at(digit)), sum, rows, at)

    spec (had, carried) = (sum, rows)
    var carry = [u16(0); width]
    for k in 0..width {
      second = if block >> digit > 1 { rows[2 * at + 1][k] } else { 0 }
      (sum[k], carry[k]) = added_bits(sum[k], rows[2 * at][k], second)
    }

    spec second: Row<u16> = if rows_at(digit) > 1 { rows[2 * at + 1] } else { [0; width] }
    proof bits_add_up(had, rows[2 * at], second, sum, carry)
    rows[at] = carry
    proof same_marks(carried, rows, at)
    proof blank_has_no_bits()
  }

  sum
}

inline fn added_bits(a: u16, b: u16, c: u16) -> (u16, u16) {
  (a ^ b ^ c, (a & b) | (a & c) | (b & c))
}

// How many households were marked with `month`.
pub inline fn Tally.count(self, month: Int) -> Row<u16> {
  require 0 <= month < 16
  claim every k in 0..width { result[k] == @marked(k, month) }

  var total = [u16(0); width]
  for place, digit in @counts[..@added.bit_width()] {
    invariant every k in 0..width { total[k] == binary(@counts, k, month, place) }

    spec lower = total
    for k in 0..width { total[k] |= ((digit[k] >> month) & 1) << place }
    prove every k in 0..width { total[k] == binary(@counts, k, month, place + 1) } by {
      unfold bit(digit, k, month)
      sets_a_digit(lower[k], (digit[k] >> month) & 1, place)
    }
  }

  prove every k in 0..width { total[k] == @marked(k, month) } by {
    high_digits_are_zero(@counts, k, month, @added.bit_width(), digits)
  }

  total
}
