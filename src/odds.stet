// Thirty-two trials side by side, one in each SIMD lane, and what their luck means for households.
//
// A question is answered for a block of households at a time, with a row for each household. That
// keeps every loop short enough for its values to stay in registers.
//
// The top 16 bits of a household's luck nearly always settle a number of months. If they don't in
// some lane, that household is looked at again with all of its luck, so the answers are exact.
import masks
import ./chance { Chance, Household, Increase, Luck, Question, Trial }
import ./curve { Curve }
import ./model
import ./program { SearchMonths, max_search_months }

part proofs/odds

// Months fit in 16 bits, and this many of those fill the widest vector.
pub const width = 32
pub type Row<T> = [T; width]

// Wider values take two vectors, or four. Lanes are dealt out among those like cards, which takes
// fewer instructions than cutting a row in parts. Lane k is at [k % 2][k / 2], or [k % 4][k / 4].
pub type Halves<T> = [[T; width / 2]; 2]
pub type Quarters<T> = [[T; width / 4]; 4]

// The most households in a block.
pub const block = 64

// The most in a block of rents, whose rows are four times as large.
pub const rent_block = 16

// A wait or a stay, in months. Any stay over twelve means that it outlasts a year.
pub type Length = u16 where it <= max_search_months + 1

// What an apartment would cost today, in cents.
pub type Asked = Int where 0 <= it <= program.max_payment_cents

// Row n of a table has the odds of outlasting n + 1 months.
pub type Odds {
  pub readonly trials: ProofOnly<Row<Trial>>,
  pub readonly increases: Row<Increase>,
  pub readonly finds: Row<Chance>,
  keys: Halves<u32>,  // These are folded.
  keeps_searching: Halves<Chance>,
  rough_searching: [Row<u16>; max_search_months],
  staying: [Halves<Chance>; 12],
  stay_curve: Curve,
  rough_staying: ProofOnly<[Row<u16>; 12]>,
}
  claim every k in 0..width {
    @increases[k] == @trials[k].increase
      and @finds[k] == @trials[k].finds
      and @keys[k % 2][k / 2] == chance.folded(@trials[k].key)
      and @keeps_searching[k % 2][k / 2] == @trials[k].keeps_searching
  }
  claim every k in 0..width {
    every month in 0..max_search_months {
      @rough_searching[month][k]
        == chance.rough(model.odds_of_lasting(@trials[k].keeps_searching, month + 1))
    }
  }
  claim every k in 0..width {
    every month in 0..12 {
      odds = model.odds_of_lasting(@trials[k].stays, month + 1)
      @staying[month][k % 2][k / 2] == odds and @rough_staying[month][k] == chance.rough(odds)
    }
  }
  claim @stay_curve.fits(@rough_staying)

pub simd fn Odds.new(trials: Row<Trial>) -> Odds {
  claim result.trials == trials

  var increases: Row<Increase> = [0; width], finds: Row<Chance> = [0; width]
  var stays: Row<Chance> = [0; width], keys = [[u32(0); width / 2]; 2]
  var searching: [Halves<Chance>; max_search_months] = [[[0; width / 2]; 2]; max_search_months]
  var staying: [Halves<Chance>; 12] = [[[0; width / 2]; 2]; 12]
  for k, trial in trials {
    (increases[k], finds[k], stays[k]) = (trial.increase, trial.finds, trial.stays)
    keys[k % 2][k / 2] = chance.folded(trial.key)
    searching[0][k % 2][k / 2] = trial.keeps_searching
    staying[0][k % 2][k / 2] = trial.stays
  }

  set_powers(edit searching)
  set_powers(edit staying)
  rough_staying = roughly(staying)
  stay_curve = Curve(stays, rough_staying)
  Odds {
    trials: proof_only(trials),
    increases,
    finds,
    keys,
    keeps_searching: searching[0],
    rough_searching: roughly(searching),
    staying,
    stay_curve,
    rough_staying: proof_only(rough_staying),
  }
}

inline fn roughly<n>(table: [Halves<Chance>; n]) -> [Row<u16>; n] {
  claim every month in 0..n {
    every k in 0..width { result[month][k] == chance.rough(table[month][k % 2][k / 2]) }
  }

  var rough = [[u16(0); width]; n]
  for month, row in table {
    rough[month] = joined((half, k) => chance.rough(row[half][k]))
  }

  rough
}

inline fn set_powers(edit rows: [Halves<Chance>]) {
  require rows.size > 0
  claim every month in 0..rows.size {
    every half in 0..2 {
      every k in 0..width / 2 {
        rows[month][half][k] == model.odds_of_lasting((old rows)[0][half][k], month + 1)
      }
    }
  }

  for month in 1..rows.size {
    invariant every done in 0..month {
      every half in 0..2 {
        every k in 0..width / 2 {
          rows[done][half][k] == model.odds_of_lasting((old rows)[0][half][k], done + 1)
        }
      }
    }

    rows[month] = both(rows[month - 1], rows[0])
  }
}

inline fn both(a: Halves<Chance>, b: Halves<Chance>) -> Halves<Chance> {
  claim every half in 0..2 {
    every k in 0..width / 2 { result[half][k] == chance.both(a[half][k], b[half][k]) }
  }

  var odds = a
  for half in 0..2 {
    for k in 0..width / 2 { odds[half][k] = chance.both(a[half][k], b[half][k]) }
  }

  odds
}

// How many months of searching find nothing, up to `months_left`. Hashing is quicker in a loop of
// its own, so this and `months_housed` first put the rough luck in `scratch`.
pub inline fn Odds.months_waited(
  self,
  first: Household,
  months_left: SearchMonths,
  edit scratch: [Row<u16>; block],
  edit answers: [Row<Length>],
) {
  require answers.size <= block, first + answers.size <= chance.households
  claim every at, months in answers { @are_waits(months, first + at, months_left) }

  salted = salts<block>(first, :when_found)
  for at, edit drawn in scratch[..answers.size] { drawn = @rough_luck(salted[at]) }
  prove every at in 0..answers.size { @is_rough_luck(scratch[at], first + at, :when_found) } by {
    salt_gives_luck(self, salted[at], first + at, :when_found)
  }

  for at, edit months in answers {
    invariant every done in 0..at { @are_waits(answers[done], first + done, months_left) }

    months = @wait(scratch[at], salted[at], months_left, proof_only(first + at))
  }
}

inline fn Odds.wait(
  self,
  drawn: Row<u16>,
  salt: u32,
  months_left: SearchMonths,
  household: ProofOnly<Int>,
) -> Row<Length> {
  proved require is_salt(salt, household, :when_found)
    and @is_rough_luck(drawn, household, :when_found)
  claim @are_waits(result, household, months_left)

  // The odds only fall, so the first that isn't outlasted is the only one that may be a tie.
  (count, failed) = @rough_wait(drawn, months_left)
  if masks.bitmask_x32(k => drawn[k] == failed[k]) != 0 {
    return @exact_wait(salt, months_left, household)
  }

  prove every k in 0..width {
    count[k] == model.months_waited(@trials[k], household, months_left)
  } by {
    luck = model.luck(@trials[k], household, :when_found)
    rough_wait_is_exact(self, luck, k, months_left, count[k], failed[k])
  }

  count
}

// Returns how many months' rough odds are outlasted, and the first that aren't.
inline fn Odds.rough_wait(
  self,
  drawn: Row<u16>,
  months_left: SearchMonths,
) -> (Row<Length>, Row<u16>) {
  claim every k in 0..width {
    @is_rough_wait(drawn[k], k, 0, months_left, result.0[k], result.1[k])
  }

  // Guards would be slow here, and the claim shows that no count wraps or is cut by the `min`.
  var count = [u16(0); width], failed = [u16(0); width]
  for month, row in reverse @rough_searching[..months_left] {
    invariant every k in 0..width {
      @is_rough_wait(drawn[k], k, month, months_left, count[k], failed[k])
    }

    spec (counted, was_failed) = (count, failed)
    for k in 0..width {
      outlasts = drawn[k] < row[k]
      count[k] = if outlasts { count[k] +% 1 } else { count[k] }
      failed[k] = if outlasts { failed[k] } else { row[k] }
    }

    prove every k in 0..width {
      @is_rough_wait(drawn[k], k, month, months_left, count[k], failed[k])
    } by {
      rough_wait_step(self, drawn[k], k, month, months_left, counted[k], was_failed[k])
    }
  }

  var months: Row<Length> = [0; width]
  for k in 0..width { months[k] = min(count[k], u16(months_left)) }
  (months, failed)
}

// This is too rare to keep a table for.
fn Odds.exact_wait(
  self,
  salt: u32,
  months_left: SearchMonths,
  household: ProofOnly<Int>,
) -> Row<Length> {
  proved require is_salt(salt, household, :when_found)
  claim @are_waits(result, household, months_left)

  proof salt_gives_luck(self, salt, household, :when_found)
  var months: Row<Length> = [0; width]
  for k, edit count in months[..] {
    drawn = chance.salted_luck(@keys[k % 2][k / 2], salt)
    count = months_lasted(drawn, @keeps_searching[k % 2][k / 2], months_left)
  }

  months
}

inline fn months_lasted(drawn: Luck, monthly: Chance, most: SearchMonths) -> Length {
  claim result == model.months_lasted(drawn, monthly, most)

  proof model.lasts_first_months(drawn, monthly, most)
  var count: Length = 0, odds = monthly
  while count < most and drawn < odds {
    invariant odds == model.odds_of_lasting(monthly, count + 1)

    (count, odds) = (count + 1, chance.both(odds, monthly))
  }

  count
}

// Like `months_waited`, but with the shorter wait wherever there's doubt.
pub inline fn Odds.least_months_waited<n>(
  self,
  first: Household,
  months_left: SearchMonths,
  edit answers: [Row<u16>; n],
) {
  require first + n <= chance.households
  claim every at, months in answers {
    every k in 0..width {
      months[k] <= model.months_waited(@trials[k], first + at, months_left)
    }
  }

  @rough_luck_of(first, :when_found, edit answers)
  for at, edit months in answers {
    months = @least_wait(months, months_left, proof_only(first + at))
  }
}

inline fn Odds.least_wait(
  self,
  drawn: Row<u16>,
  months_left: SearchMonths,
  household: ProofOnly<Int>,
) -> Row<u16> {
  proved require @is_rough_luck(drawn, household, :when_found)
  claim every k in 0..width {
    result[k] <= model.months_waited(@trials[k], household, months_left)
  }

  var count = [u16(0); width]
  for month, row in @rough_searching[..months_left] {
    invariant every k in 0..width {
      count[k] <= model.months_waited(@trials[k], household, month)
    }

    // A guard would be slow here, and wrapping could only make a wait shorter.
    for k in 0..width { count[k] = count[k] +% u16(drawn[k] < row[k]) }
  }

  count
}

pub inline fn Odds.rough_luck_of<n>(
  self,
  first: Household,
  question: Question,
  edit answers: [Row<u16>; n],
) {
  require first + n <= chance.households
  claim every at, drawn in answers { @is_rough_luck(drawn, first + at, question) }

  salted = salts<n>(first, question)
  for at in 0..n { answers[at] = @rough_luck(salted[at]) }
  prove every at in 0..n { @is_rough_luck(answers[at], first + at, question) } by {
    salt_gives_luck(self, salted[at], first + at, question)
  }
}

// How many months each household is housed for.
pub inline fn Odds.months_housed(
  self,
  first: Household,
  edit scratch: [Row<u16>; block],
  edit answers: [Row<Length>],
) {
  require answers.size <= block, first + answers.size <= chance.households
  claim every at, months in answers { @are_stays(months, first + at) }

  salted = salts<block>(first, :when_left)
  for at, edit drawn in scratch[..answers.size] { drawn = @rough_luck(salted[at]) }
  prove every at in 0..answers.size { @is_rough_luck(scratch[at], first + at, :when_left) } by {
    salt_gives_luck(self, salted[at], first + at, :when_left)
  }

  for at, edit months in answers {
    invariant every done in 0..at { @are_stays(answers[done], first + done) }

    months = @stay(scratch[at], salted[at], proof_only(first + at))
  }
}

inline fn Odds.stay(self, drawn: Row<u16>, salt: u32, household: ProofOnly<Int>) -> Row<Length> {
  proved require is_salt(salt, household, :when_left)
    and @is_rough_luck(drawn, household, :when_left)
  claim @are_stays(result, household)

  if @stay_curve.months(drawn, @rough_staying) is some(sure) {
    prove every k in 0..width {
      min(sure[k], 13) == model.months_housed(@trials[k], household)
    } by {
      rough_stay_is_exact(self, model.luck(@trials[k], household, :when_left), k, sure[k])
    }

    return sure
  }

  proof salt_gives_luck(self, salt, household, :when_left)
  stayed = @months_stayed(@luck(salt))
  var months: Row<Length> = [0; width]
  for k in 0..width { months[k] = stayed[k] + 1 }
  months
}

// How many months pass before a lease that's already running is renewed.
pub inline fn Odds.months_to_renewal(self, salt: u32, household: ProofOnly<Int>) -> Row<Length> {
  proved require is_salt(salt, household, :when_renewed)
  claim every k in 0..width { result[k] == model.months_to_renewal(@trials[k], household) }

  proof salt_gives_luck(self, salt, household, :when_renewed)
  rough = @rough_luck(salt)
  var months: Row<Length> = [0; width]
  for k in 0..width { months[k] = curve.times(rough[k], 12) }

  // The rest of the luck would add less than 12 to the part that's dropped.
  if masks.bitmask_x32(k => rough[k] *% 12 > 0x1_0000 - 12) != 0 {
    drawn = @luck(salt)
    exact = joined((half, k) => u16(chance.pick(drawn[half][k], 12)))
    for k in 0..width { months[k] = exact[k] }
  } else {
    prove every k in 0..width { rough[k] * 12 % 0x1_0000 <= 0x1_0000 - 12 }
  }

  months
}

// What each household's apartment would cost today, in cents.
pub inline fn Odds.rents_asked(
  self,
  first: Household,
  range: program.PaymentRange,
  edit answers: [Quarters<Asked>],
) {
  require answers.size <= rent_block, first + answers.size <= chance.households
  claim every at, cents in answers { @are_rents(cents, first + at, range) }

  salted = salts<rent_block>(first, :what_rent)
  choices = u32(range.high.units - range.low.units + 1)
  for at, edit cents in answers {
    invariant every done in 0..at { @are_rents(answers[done], first + done, range) }

    proof salt_gives_luck(self, salted[at], first + at, :what_rent)
    cents = picked_rents(@luck(salted[at]), range.low.units, choices)
  }
}

inline fn picked_rents(drawn: Halves<Luck>, low: Asked, choices: u32) -> Quarters<Asked> {
  require low + choices <= program.max_payment_cents + 1, choices > 0
  claim every lane in 0..width {
    result[lane % 4][lane / 4] == low + drawn[lane % 2][lane / 2] * choices / chance.certain
  }

  var cents: Quarters<Asked> = [[0; width / 4]; 4]
  for part in 0..4 {
    for k in 0..width / 4 {
      cents[part][k] = low + Int((u64(drawn[part % 2][2 * k + part / 2]) * u64(choices)) >> 30)
    }
  }

  cents
}

pub inline fn salts<n>(first: Household, question: Question) -> [u32; n] {
  claim every at in 0..n {
    if are_households(first, at + 1) { is_salt(result[at], first + at, question) }
  }

  var salted = [u32(0); n]
  for at in 0..n { salted[at] = chance.salt(u32(first) + u32(at), question) }
  salted
}

inline fn Odds.luck(self, salt: u32) -> Halves<Luck> {
  claim every k in 0..width {
    result[k % 2][k / 2] == chance.salted_luck(@keys[k % 2][k / 2], salt)
  }

  var drawn: Halves<Luck> = [[0; width / 2]; 2]
  for half in 0..2 {
    for k in 0..width / 2 { drawn[half][k] = chance.salted_luck(@keys[half][k], salt) }
  }

  drawn
}

inline fn Odds.rough_luck(self, salt: u32) -> Row<u16> {
  claim every k in 0..width {
    result[k] == chance.salted_luck(@keys[k % 2][k / 2], salt) / (1 << 14)
  }

  joined((half, k) => chance.rough_luck(@keys[half][k], salt))
}

inline fn Odds.months_stayed(self, drawn: Halves<Luck>) -> Row<u16> {
  claim every k in 0..width {
    result[k] == model.months_lasted(drawn[k % 2][k / 2], @trials[k].stays, 12)
  }

  var even = [u32(0); width / 2], odd = [u32(0); width / 2]
  for month, row in @staying {
    invariant every k in 0..width / 2 {
      even[k] == model.months_lasted(drawn[0][k], @trials[2 * k].stays, month)
        and odd[k] == model.months_lasted(drawn[1][k], @trials[2 * k + 1].stays, month)
    }

    for k in 0..width / 2 { even[k] += u32(drawn[0][k] < row[0][k]) }
    for k in 0..width / 2 { odd[k] += u32(drawn[1][k] < row[1][k]) }
  }

  joined((half, k) => u16(if half == 0 { even[k] } else { odd[k] }))
}

inline fn joined(value: fn(Int, Int) -> u16) -> Row<u16> {
  var row = [u16(0); width]
  for k in 0..width / 2 {
    row[2 * k] = value(0, k)
    row[2 * k + 1] = value(1, k)
  }

  row
}
