// Why a tally of how long each household has its voucher gives the vouchers in use in each month.
part of books

// In one lane, the row marks how long this household has its voucher, if that's a year or less.
pub spec fn is_mark(row: Row<u16>, lane: Int, told: model.Story) -> Bool {
  every length in 0..13 {
    tally.bit(row, lane, length) == Int(told.until - told.issued == length)
  }
}

// In one lane, the tally has those marks for `count` households, whose vouchers date from `start`.
pub spec fn is_tally(
  lengths: Tally,
  lane: Int,
  entered: Program,
  trial: Trial,
  first: Int,
  count: Int,
  start: Int,
) -> Bool {
  every length in 0..13 {
    lengths.marked(lane, length) == model.freed(entered, trial, first, count, start + length)
  }
}

// A block has `size` rows, and this lane has households in the first `present` of them.
proof fn marks_are_freed(
  rows: [Row<u16>; odds.block],
  size: Int,
  lane: Int,
  entered: Program,
  trial: Trial,
  first: Int,
  present: Int,
  start: Int,
) {
  require 0 <= present <= size <= odds.block, 0 <= lane < width
  require model.start_together(entered, trial, first, present, start)
  require every at in 0..present {
    is_mark(rows[at], lane, model.story(entered, trial, first + at))
  }

  require every at in present..size { rows[at][lane] == 0 }
  claim every length in 0..13 {
    tally.marks(rows, lane, length, size)
      == model.freed(entered, trial, first, present, start + length)
  }

  if size > 0 {
    marks_are_freed(rows, size - 1, lane, entered, trial, first, min(present, size - 1), start)
  }
}

pub proof fn tally_grows(
  before: Tally,
  after: Tally,
  rows: [Row<u16>; odds.block],
  size: Int,
  lane: Int,
  entered: Program,
  trial: Trial,
  first: Int,
  done: Int,
  present: Int,
  start: Int,
) {
  require 0 <= present <= size <= odds.block, 0 <= lane < width, done >= 0
  require model.start_together(entered, trial, first + done, present, start)
  require every at in 0..present {
    is_mark(rows[at], lane, model.story(entered, trial, first + done + at))
  }

  require every at in present..size { rows[at][lane] == 0 }
  require is_tally(before, lane, entered, trial, first, done, start)
  require every length in 0..13 {
    after.marked(lane, length)
      == before.marked(lane, length) + tally.marks(rows, lane, length, size)
  }

  claim is_tally(after, lane, entered, trial, first, done + present, start)

  marks_are_freed(rows, size, lane, entered, trial, first + done, present, start)
}

// How many of a lane's vouchers are in use for fewer months than this.
pub spec fn given_back(lengths: Tally, lane: Int, months: Int) -> Int {
  if months <= 0 {
    0
  } else {
    given_back(lengths, lane, months - 1) + lengths.marked(lane, months - 1)
  }
}

pub spec fn still_in_use(count: Int, lengths: Tally, lane: Int, months_later: Int) -> Int {
  if months_later < 0 { 0 } else { count - given_back(lengths, lane, months_later + 1) }
}

pub proof fn tally_gives_in_use(
  lengths: Tally,
  lane: Int,
  entered: Program,
  trial: Trial,
  first: Int,
  count: Int,
  start: Int,
  month: Int,
) {
  require count >= 0, month <= start + 12, model.start_together(entered, trial, first, count, start)
  require is_tally(lengths, lane, entered, trial, first, count, start)
  claim still_in_use(count, lengths, lane, month - start)
    == model.shares(entered, trial, first, count, :in_use(month))
  decreases month - start

  model.in_use_falls(entered, trial, first, count, start, month)
  if month > start {
    tally_gives_in_use(lengths, lane, entered, trial, first, count, start, month - 1)
  }
}
