// Why a tally's binary digits are the counts that adding one household at a time would give.
part of tally

pub proof fn mark_is_one_bit(row: Row<u16>, lane: Int, length: u16) {
  require 0 <= lane < width
  claim every month in 0..15 {
    if row[lane] == mark(length) { bit(row, lane, month) == Int(length == month) }
  }

  claim every month in 0..16 {
    if row[lane] == 0 { bit(row, lane, month) == 0 }
  }
}

// The number that the lowest `places` digits make.
spec fn binary(counts: [Row<u16>; digits], lane: Int, month: Int, places: Int) -> Int {
  claim if 0 <= places <= digits { 0 <= result < 1 << places }

  if not (0 < places <= digits) { return 0 }
  binary(counts, lane, month, places - 1)
    + bit(counts[places - 1], lane, month) * (1 << (places - 1))
}

proof fn blank_has_no_bits() {
  claim every k in 0..width {
    every month in 0..16 { bit([0; width], k, month) == 0 }
  }
}

pub proof fn same_marks(rows: [Row<u16>; block], others: [Row<u16>; block], count: Int) {
  require count <= block, every at in 0..count { rows[at] == others[at] }
  claim every k in 0..width {
    every month in 0..16 {
      marks(rows, k, month, count) == marks(others, k, month, count)
    }
  }

  if count > 0 { same_marks(rows, others, count - 1) }
}

proof fn blank_rows_add_nothing(
  rows: [Row<u16>; block],
  padded: [Row<u16>; block],
  count: Int,
  size: Int,
) {
  require 0 <= count <= size <= block, every at in 0..count { rows[at] == padded[at] }
  require every at in count..block { padded[at] == [0; width] }
  claim every k in 0..width {
    every month in 0..16 {
      marks(padded, k, month, size) == marks(rows, k, month, count)
    }
  }

  if size == count {} else { blank_rows_add_nothing(rows, padded, count, size - 1) }
}

proof fn word_bits_add_up(a: u16, b: u16, c: u16, month: Int) {
  require 0 <= month < 16

  spec sum = added_bits(a, b, c).0
  spec carry = added_bits(a, b, c).1
  claim ((sum >> month) & 1) + 2 * ((carry >> month) & 1)
    == ((a >> month) & 1) + ((b >> month) & 1) + ((c >> month) & 1) by bits
}

proof fn bits_add_up(a: Row<u16>, b: Row<u16>, c: Row<u16>, sum: Row<u16>, carry: Row<u16>) {
  require every k in 0..width { (sum[k], carry[k]) == added_bits(a[k], b[k], c[k]) }
  claim every k in 0..width {
    every month in 0..16 {
      bit(sum, k, month) + 2 * bit(carry, k, month)
        == bit(a, k, month) + bit(b, k, month) + bit(c, k, month)
    }
  } by {
    word_bits_add_up(a[k], b[k], c[k], month)
  }
}

// How many rows are carried into a digit.
spec fn rows_at(digit: Int) -> Int {
  require 0 <= digit <= digits

  max(block >> digit, 1)
}

// A digit and `count` rows come to a new digit and twice `carries` rows.
spec fn is_sum(
  start: Row<u16>,
  rows: [Row<u16>; block],
  count: Int,
  sum: Row<u16>,
  carried: [Row<u16>; block],
  carries: Int,
) -> Bool {
  every k in 0..width {
    every month in 0..16 {
      bit(sum, k, month) + 2 * marks(carried, k, month, carries)
        == bit(start, k, month) + marks(rows, k, month, count)
    }
  }
}

// The given rows have been added to the lowest `places` digits, and the rest is carried.
spec fn is_carried(
  start: [Row<u16>; digits],
  given: [Row<u16>; block],
  counts: [Row<u16>; digits],
  carried: [Row<u16>; block],
  places: Int,
) -> Bool {
  0 <= places <= digits and every k in 0..width {
    every month in 0..16 {
      binary(counts, k, month, places) + marks(carried, k, month, rows_at(places)) * (1 << places)
        == binary(start, k, month, places) + marks(given, k, month, block)
    }
  }
}

proof fn sets_a_digit(lower: u16, digit: u16, place: Int) {
  require 0 <= place < digits, lower < 1 << place, digit <= 1
  claim lower | (digit << place) == lower + digit * (1 << place)
}

proof fn high_digits_are_zero(
  counts: [Row<u16>; digits],
  lane: Int,
  month: Int,
  used: Int,
  places: Int,
) {
  require 0 <= used <= places <= digits, binary(counts, lane, month, places) < 1 << used
  claim binary(counts, lane, month, places) == binary(counts, lane, month, used)

  if used < places { high_digits_are_zero(counts, lane, month, used, places - 1) }
}
