// Counts households by month, in every lane, for about three instructions a household.
//
// A household becomes a row in which each lane has the bit for its month set. The counts are kept
// in binary, with a row for each digit, so a few bitwise operations add to all the months at once.
import ./odds { Row, block, width }

const digits = 12

// The most households that one tally can count. That's whole blocks, and few enough that twelve
// months for each add up in 16 bits.
pub const capacity = (1 << digits) - block

pub type Tally {
  counts: [Row<u16>; digits] = [[0; width]; digits],  // the lowest digit first
  added: Size = 0,
}

pub fn Tally.new() -> Tally { Tally {} }

// The row's value for a household whose month is `month`. Month 15 stands for any later one too.
pub inline fn mark(month: u16) -> u16 { u16(1) << Int(min(month, 15)) }

// Adds the first `count` rows of marks, and leaves them all overwritten.
pub simd fn Tally.add(edit self, edit rows: [Row<u16>; block], count: Size) {
  @added += count
  for edit row in rows[count..] { row = [0; width] }
  for digit in 0..digits {
    // A digit and two rows add up to a new digit, and one row that's carried to the next.
    var sum = @counts[digit]
    for at in 0..max(block >> (digit + 1), 1) {
      var carry = [u16(0); width]
      for k in 0..width {
        second = if block >> digit > 1 { rows[2 * at + 1][k] } else { 0 }
        (sum[k], carry[k]) = added_bits(sum[k], rows[2 * at][k], second)
      }

      rows[at] = carry
    }

    @counts[digit] = sum
  }
}

inline fn added_bits(a: u16, b: u16, c: u16) -> (u16, u16) {
  (a ^ b ^ c, (a & b) | (a & c) | (b & c))
}

// How many households were marked with `month`.
pub inline fn Tally.count(self, month: Int) -> Row<u16> {
  require 0 <= month < 16

  var total = [u16(0); width]
  for place, digit in @counts[..@added.bit_width()] {
    for k in 0..width { total[k] |= ((digit[k] >> month) & 1) << place }
  }

  total
}
