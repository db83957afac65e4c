// Thirty-two trials side by side, one in each SIMD lane, and what their luck means for households.
//
// A question is answered for a block of households at a time, with a row for each household. That
// keeps every loop short enough for its values to stay in registers.
//
// The top 16 bits of a household's luck nearly always settle a number of months. If they don't in
// some lane, that household is looked at again with all of its luck, so the answers are exact.
import masks
import ./chance { Chance, Household, Increase, Luck, Question, Trial }
import ./curve { Curve }
import ./model
import ./program { SearchMonths, max_search_months }

// Months fit in 16 bits, and this many of those fill the widest vector.
pub const width = 32
pub type Row<T> = [T; width]

// Wider values take two vectors, or four. Lanes are dealt out among those like cards, which takes
// fewer instructions than cutting a row in parts. Lane k is at [k % 2][k / 2], or [k % 4][k / 4].
pub type Halves<T> = [[T; width / 2]; 2]
pub type Quarters<T> = [[T; width / 4]; 4]

// The most households in a block.
pub const block = 64

// The most in a block of rents, whose rows are four times as large.
pub const rent_block = 16

// A wait or a stay, in months. Any stay over twelve means that it outlasts a year.
pub type Length = u16 where it <= max_search_months + 1

// What an apartment would cost today, in cents.
pub type Asked = Int where 0 <= it <= program.max_payment_cents

// Row n of a table has the odds of outlasting n + 1 months.
pub type Odds {
  pub readonly trials: ProofOnly<Row<Trial>>,
  pub readonly increases: Row<Increase>,
  pub readonly finds: Row<Chance>,
  keys: Halves<u32>,  // These are folded.
  keeps_searching: Halves<Chance>,
  rough_searching: [Row<u16>; max_search_months],
  staying: [Halves<Chance>; 12],
  stay_curve: Curve,
  rough_staying: ProofOnly<[Row<u16>; 12]>,
}
  claim every k in 0..width {
    @increases[k] == @trials[k].increase
      and @finds[k] == @trials[k].finds
      and @keys[k % 2][k / 2] == chance.folded(@trials[k].key)
      and @keeps_searching[k % 2][k / 2] == @trials[k].keeps_searching
  }
  claim every k in 0..width {
    every month in 0..max_search_months {
      @rough_searching[month][k]
        == chance.rough(model.odds_of_lasting(@trials[k].keeps_searching, month + 1))
    }
  }
  claim every k in 0..width {
    every month in 0..12 {
      odds = model.odds_of_lasting(@trials[k].stays, month + 1)
      @staying[month][k % 2][k / 2] == odds and @rough_staying[month][k] == chance.rough(odds)
    }
  }
  claim @stay_curve.fits(@rough_staying)

pub simd fn Odds.new(trials: Row<Trial>) -> Odds {
  claim result.trials == trials

  var increases: Row<Increase> = [0; width], finds: Row<Chance> = [0; width]
  var stays: Row<Chance> = [0; width], keys = [[u32(0); width / 2]; 2]
  var searching: [Halves<Chance>; max_search_months] = [[[0; width / 2]; 2]; max_search_months]
  var staying: [Halves<Chance>; 12] = [[[0; width / 2]; 2]; 12]
  for k, trial in trials {
    (increases[k], finds[k], stays[k]) = (trial.increase, trial.finds, trial.stays)
    keys[k % 2][k / 2] = chance.folded(trial.key)
    searching[0][k % 2][k / 2] = trial.keeps_searching
    staying[0][k % 2][k / 2] = trial.stays
  }

  set_powers(edit searching)
  set_powers(edit staying)
  rough_staying = roughly(staying)
  stay_curve = Curve(stays, rough_staying)
  Odds {
    trials: proof_only(trials),
    increases,
    finds,
    keys,
    keeps_searching: searching[0],
    rough_searching: roughly(searching),
    staying,
    stay_curve,
    rough_staying: proof_only(rough_staying),
  }
}

inline fn roughly<n>(table: [Halves<Chance>; n]) -> [Row<u16>; n] {
  claim every month in 0..n {
    every k in 0..width { result[month][k] == chance.rough(table[month][k % 2][k / 2]) }
  }

  var rough = [[u16(0); width]; n]
  for month, row in table {
    rough[month] = joined((half, k) => chance.rough(row[half][k]))
  }

  rough
}

inline fn set_powers(edit rows: [Halves<Chance>]) {
  require rows.size > 0
  claim every month in 0..rows.size {
    every half in 0..2 {
      every k in 0..width / 2 {
        rows[month][half][k] == model.odds_of_lasting((old rows)[0][half][k], month + 1)
      }
    }
  }

  for month in 1..rows.size {
    invariant every done in 0..month {
      every half in 0..2 {
        every k in 0..width / 2 {
          rows[done][half][k] == model.odds_of_lasting((old rows)[0][half][k], done + 1)
        }
      }
    }

    rows[month] = both(rows[month - 1], rows[0])
  }
}

inline fn both(a: Halves<Chance>, b: Halves<Chance>) -> Halves<Chance> {
  claim every half in 0..2 {
    every k in 0..width / 2 { result[half][k] == chance.both(a[half][k], b[half][k]) }
  }

  var odds = a
  for half in 0..2 {
    for k in 0..width / 2 { odds[half][k] = chance.both(a[half][k], b[half][k]) }
  }

  odds
}

// How many months of searching find nothing, up to `months_left`. Hashing is quicker in a loop of
// its own, so this and `months_housed` first put the rough luck in `scratch`.
pub inline fn Odds.months_waited(
  self,
  first: Household,
  months_left: SearchMonths,
  edit scratch: [Row<u16>; block],
  edit answers: [Row<Length>],
) {
  require answers.size <= block

  salted = salts<block>(first, :when_found)
  for at, edit drawn in scratch[..answers.size] { drawn = @rough_luck(salted[at]) }
  for at, edit months in answers {
    // The odds only fall, so the first that isn't outlasted is the only one that may be a tie.
    drawn = scratch[at]
    var count = [u16(0); width], failed = [u16(0); width]
    for row in reverse @rough_searching[..months_left] {
      for k in 0..width {
        outlasts = drawn[k] < row[k]
        count[k] = if outlasts { count[k] + 1 } else { count[k] }
        failed[k] = if outlasts { failed[k] } else { row[k] }
      }
    }

    for k in 0..width { months[k] = count[k] }
    if masks.bitmask_x32(k => drawn[k] == failed[k]) != 0 {
      months = @exact_wait(salted[at], months_left)
    }
  }
}

// This is too rare to keep a table for.
fn Odds.exact_wait(self, salt: u32, months_left: SearchMonths) -> Row<Length> {
  var months: Row<Length> = [0; width]
  for k, edit count in months[..] {
    drawn = chance.salted_luck(@keys[k % 2][k / 2], salt)
    monthly = @keeps_searching[k % 2][k / 2]
    var odds = monthly
    while count < months_left and drawn < odds {
      (count, odds) = (count + 1, chance.both(odds, monthly))
    }
  }

  months
}

// Like `months_waited`, but with the shorter wait wherever there's doubt.
pub inline fn Odds.least_months_waited<n>(
  self,
  first: Household,
  months_left: SearchMonths,
  edit answers: [Row<u16>; n],
) {
  @rough_luck_of(first, :when_found, edit answers)
  for edit months in answers {
    var count = [u16(0); width]
    for row in @rough_searching[..months_left] {
      for k in 0..width { count[k] += u16(months[k] < row[k]) }
    }

    months = count
  }
}

pub inline fn Odds.rough_luck_of<n>(
  self,
  first: Household,
  question: Question,
  edit answers: [Row<u16>; n],
) {
  salted = salts<n>(first, question)
  for at in 0..n { answers[at] = @rough_luck(salted[at]) }
}

// How many months each household is housed for.
pub inline fn Odds.months_housed(
  self,
  first: Household,
  edit scratch: [Row<u16>; block],
  edit answers: [Row<Length>],
) {
  require answers.size <= block

  salted = salts<block>(first, :when_left)
  for at, edit drawn in scratch[..answers.size] { drawn = @rough_luck(salted[at]) }
  for at, edit months in answers {
    if @stay_curve.months(scratch[at], @rough_staying) is some(sure) {
      months = sure
    } else {
      stayed = outlasted(@staying, @luck(salted[at]))
      for k in 0..width { months[k] = stayed[k] + 1 }
    }
  }
}

// How many months pass before a lease that's already running is renewed.
pub inline fn Odds.months_to_renewal(self, salt: u32) -> Row<Length> {
  rough = @rough_luck(salt)
  var months: Row<Length> = [0; width]
  for k in 0..width { months[k] = curve.times(rough[k], 12) }

  // The rest of the luck would add less than 12 to the part that's dropped.
  if masks.bitmask_x32(k => rough[k] *% 12 > 0x1_0000 - 12) != 0 {
    drawn = @luck(salt)
    exact = joined((half, k) => u16(chance.pick(drawn[half][k], 12)))
    for k in 0..width { months[k] = exact[k] }
  }

  months
}

// What each household's apartment would cost today, in cents.
pub inline fn Odds.rents_asked(
  self,
  first: Household,
  range: program.PaymentRange,
  edit answers: [Quarters<Asked>],
) {
  salted = salts<rent_block>(first, :what_rent)
  choices = u32(range.high.units - range.low.units + 1)
  for at, edit cents in answers {
    drawn = @luck(salted[at])
    for part in 0..4 {
      for k in 0..width / 4 {
        picked = (u64(drawn[part % 2][2 * k + part / 2]) * u64(choices)) >> 30
        cents[part][k] = range.low.units + Int(picked)
      }
    }
  }
}

pub inline fn salts<n>(first: Household, question: Question) -> [u32; n] {
  var salted = [u32(0); n]
  for at in 0..n { salted[at] = chance.salt(u32(first) + u32(at), question) }
  salted
}

inline fn Odds.luck(self, salt: u32) -> Halves<Luck> {
  var drawn: Halves<Luck> = [[0; width / 2]; 2]
  for half in 0..2 {
    for k in 0..width / 2 { drawn[half][k] = chance.salted_luck(@keys[half][k], salt) }
  }

  drawn
}

inline fn Odds.rough_luck(self, salt: u32) -> Row<u16> {
  joined((half, k) => chance.rough_luck(@keys[half][k], salt))
}

inline fn outlasted(odds: [Halves<Chance>], drawn: Halves<Luck>) -> Row<u16> {
  require odds.size <= max_search_months

  var even = [u32(0); width / 2], odd = [u32(0); width / 2]
  for row in odds {
    for k in 0..width / 2 { even[k] += u32(drawn[0][k] < row[0][k]) }
    for k in 0..width / 2 { odd[k] += u32(drawn[1][k] < row[1][k]) }
  }

  joined((half, k) => u16(if half == 0 { even[k] } else { odd[k] }))
}

inline fn joined(value: fn(Int, Int) -> u16) -> Row<u16> {
  var row = [u16(0); width]
  for k in 0..width / 2 {
    row[2 * k] = value(0, k)
    row[2 * k + 1] = value(1, k)
  }

  row
}
