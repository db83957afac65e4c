// Thirty-two trials side by side, one in each SIMD lane, and what their luck means for households.
//
// A question is answered for a block of households at a time, with a row for each household. That
// keeps every loop short enough for its values to stay in registers.
import ./chance { Chance, Household, Increase, Luck, Question, Trial }
import ./program { SearchMonths, max_search_months }

// Months fit in 16 bits, and this many of those fill the widest vector.
pub const width = 32
pub type Row<T> = [T; width]

// Wider values take two vectors, or four. Lanes are dealt out among those like cards, which takes
// fewer instructions than cutting a row in parts. Lane k is at [k % 2][k / 2], or [k % 4][k / 4].
pub type Halves<T> = [[T; width / 2]; 2]
pub type Quarters<T> = [[T; width / 4]; 4]

// The most households in a block.
pub const block = 64

// Row n of `searching` or `staying` has the odds of outlasting n + 1 months.
pub type Odds {
  pub readonly increases: Row<Increase> = [0; width],
  pub readonly finds: Row<Chance> = [0; width],
  keys: Halves<u32> = [[0; width / 2]; 2],  // These are folded.
  searching: [Halves<Chance>; max_search_months] = [[[0; width / 2]; 2]; max_search_months],
  staying: [Halves<Chance>; 12] = [[[0; width / 2]; 2]; 12],
}

pub simd fn Odds.new(trials: Row<Trial>) -> Odds {
  var odds = Odds {}
  for k, trial in trials {
    (odds.increases[k], odds.finds[k]) = (trial.increase, trial.finds)
    odds.keys[k % 2][k / 2] = chance.folded(trial.key)
    odds.searching[0][k % 2][k / 2] = trial.keeps_searching
    odds.staying[0][k % 2][k / 2] = trial.stays
  }

  set_powers(edit odds.searching)
  set_powers(edit odds.staying)
  odds
}

inline fn set_powers(edit rows: [Halves<Chance>]) {
  for month in 1..rows.size {
    for half in 0..2 {
      for k in 0..width / 2 {
        rows[month][half][k] = chance.both(rows[month - 1][half][k], rows[0][half][k])
      }
    }
  }
}

// How many months of searching find nothing, up to `months_left`.
pub inline fn Odds.months_waited(
  self,
  first: Household,
  months_left: SearchMonths,
  edit answers: [Row<u16>],
) {
  salted = salts(first, :when_found)
  for at, edit months in answers {
    months = outlasted(@searching[..months_left], @luck(salted[at]))
  }
}

// How many months' ends each household stays through, up to twelve.
pub inline fn Odds.months_stayed(self, first: Household, edit answers: [Row<u16>]) {
  salted = salts(first, :when_left)
  for at, edit months in answers { months = outlasted(@staying, @luck(salted[at])) }
}

// How many months pass before a lease that's already running is renewed.
pub inline fn Odds.months_to_renewal(self, first: Household, edit answers: [Row<u16>]) {
  salted = salts(first, :when_renewed)
  for at, edit months in answers {
    drawn = @luck(salted[at])
    months = joined((half, k) => (drawn[half][k] * 3) >> 28)
  }
}

// What each household's apartment would cost today, in cents.
pub inline fn Odds.rents_asked(
  self,
  first: Household,
  range: program.PaymentRange,
  edit answers: [Quarters<F64>],
) {
  salted = salts(first, :what_rent)
  choices = u32(range.high.units - range.low.units + 1)
  offset = F64(range.low.units) - no_fraction
  for at, edit cents in answers {
    drawn = @luck(salted[at])
    for part in 0..4 {
      for k in 0..width / 4 {
        picked = (u64(drawn[part % 2][2 * k + part / 2]) * u64(choices)) >> 30
        cents[part][k] = F64.from_bits(no_fraction.bits() | picked) + offset
      }
    }
  }
}

// A float of this size has no bits left for a fraction, and its lowest ones count whole numbers.
pub const no_fraction = F64(1 << 52)

inline fn salts(first: Household, question: Question) -> [u32; block] {
  var salted = [u32(0); block]
  for at in 0..block { salted[at] = chance.salt(u32(first) + u32(at), question) }
  salted
}

inline fn Odds.luck(self, salt: u32) -> Halves<Luck> {
  var drawn: Halves<Luck> = [[0; width / 2]; 2]
  for half in 0..2 {
    for k in 0..width / 2 { drawn[half][k] = chance.salted_luck(@keys[half][k], salt) }
  }

  drawn
}

inline fn outlasted(odds: [Halves<Chance>], drawn: Halves<Luck>) -> Row<u16> {
  var months = [[u32(0); width / 2]; 2]
  for row in odds {
    for half in 0..2 {
      for k in 0..width / 2 {
        months[half][k] = months[half][k] +% u32(drawn[half][k] < row[half][k])
      }
    }
  }

  joined((half, k) => months[half][k])
}

// Makes a row from halves whose values fit in 16 bits.
inline fn joined(value: fn(Int, Int) -> u32) -> Row<u16> {
  var row = [u16(0); width]
  for k in 0..width / 2 {
    row[2 * k] = u16.wrap(value(0, k))
    row[2 * k + 1] = u16.wrap(value(1, k))
  }

  row
}
