type BlockSize = Int where 1 <= it <= block

fn month_of(household: Int, lane: Int, spread: u8) -> u16 {
  u16((household * household + lane) % (Int(spread) % 20 + 1))
}

fn expect_right_counts(sizes: [BlockSize], spread: u8) {
  var counted = Tally(), expected = [[u16(0); width]; 16], household = 0
  for size in sizes {
    var rows = [[u16(0xffff); width]; block]
    for edit row in rows[..size] {
      for k in 0..width {
        month = month_of(household, k, spread)
        row[k] = mark(month)
        expected[Int(min(month, 15))][k] += 1
      }

      household += 1
    }

    counted.add(edit rows, size)
  }

  for month in 0..16 { expect counted.count(month) == expected[month] }
}

test "a tally gives the counts that adding one at a time does" (sizes: [BlockSize; 4], spread: u8) {
  expect_right_counts(sizes, spread)
}

test "a tally can be filled with one month" {
  expect_right_counts(List<BlockSize>.filled(capacity / block, block), 0)
}
