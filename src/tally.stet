// Counts households by month, in every lane, for about three instructions a household.
//
// A household becomes a row in which each lane has the bit for its month set. The counts are kept
// in binary, with a row for each digit, so a few bitwise operations add to all the months at once.
import ./odds { Row, block, width }

const digits = 12

// The most households that one tally can count. That's whole blocks, and few enough that twelve
// months for each add up in 16 bits.
pub const capacity = (1 << digits) - block

pub type Tally {
  counts: [Row<u16>; digits] = [[0; width]; digits],  // the lowest digit first
  added: Size = 0,
}

pub fn Tally.new() -> Tally { Tally {} }

// The row's value for a household whose month is `month`. Month 15 stands for any later one too.
pub inline fn mark(month: u16) -> u16 { u16(1) << Int(min(month, 15)) }

// Adds rows of marks, and leaves them overwritten.
pub simd fn Tally.add(edit self, edit rows: [Row<u16>]) {
  @added += rows.size
  var count = rows.size
  for edit stored in @counts[..@added.bit_width()] {
    // A digit and two rows add up to a new digit, and one row that's carried to the next.
    var digit = stored
    for at in 0..count / 2 {
      var carry = [u16(0); width]
      for k in 0..width {
        (digit[k], carry[k]) = added_bits(digit[k], rows[2 * at][k], rows[2 * at + 1][k])
      }

      rows[at] = carry
    }

    if count % 2 == 1 {
      var carry = [u16(0); width]
      for k in 0..width {
        (digit[k], carry[k]) = added_bits(digit[k], rows[count - 1][k], 0)
      }

      rows[count / 2] = carry
    }

    (stored, count) = (digit, count.ceil_div(2))
  }
}

inline fn added_bits(a: u16, b: u16, c: u16) -> (u16, u16) {
  (a ^ b ^ c, (a & b) | (a & c) | (b & c))
}

// How many households were marked with `month`.
pub inline fn Tally.count(self, month: Int) -> Row<u16> {
  require 0 <= month < 16

  var total = [u16(0); width]
  for digit in reverse @counts[..@added.bit_width()] {
    for k in 0..width { total[k] = (total[k] <<% 1) | ((digit[k] >> month) & 1) }
  }

  total
}
