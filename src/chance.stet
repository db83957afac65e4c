// All that's random in a trial. A household's luck depends only on the trial and on who it is, so
// plans are compared on the same luck, and a trial can be replayed in any order.
import random
import ./program { Count, Month, PercentRange, Program }

// A chance is a fraction of `certain`. Something happens if a household's luck is below its chance.
pub const certain = 1 << 30
pub type Chance = u32 where it <= certain
pub type Luck = u32 where it < certain

// Hundredths of a percent.
pub type Increase = u32 where it <= 10_000

// What one random year is like for everyone in it.
pub data Trial {
  key: u32,
  finds: Chance,            // that a new voucher is used before it expires
  keeps_searching: Chance,  // that a month of searching finds nothing
  stays: Chance,            // that a household is still there after one more month
  increase: Increase,       // of rents, in a year
}

pub const blank_trial = Trial { key: 0, finds: 0, keeps_searching: 0, stays: 0, increase: 0 }

pub fn Trial.new(entered: Program, seed: u64, number: Size) -> Trial {
  claim never panics
  claim terminates

  var rng = random.stream(seed, number)
  finds = F64(draw(edit rng, entered.percent_who_find)) / 10_000.0
  leaves = F64(draw(edit rng, entered.percent_who_leave_yearly)) / 10_000.0
  Trial {
    key: u32.wrap(rng.next()),
    finds: to_chance(finds),
    keeps_searching: to_chance((1.0 - finds).pow(1.0 / F64(entered.search_months))),
    stays: to_chance((1.0 - leaves).pow(1.0 / 12.0)),
    increase: u32(draw(edit rng, entered.percent_rent_increase)),
  }
}

// Returns hundredths of a percent.
fn draw(edit rng: random.Rng, range: PercentRange) -> Int {
  range.low.units + rng.below(range.high.units - range.low.units + 1)
}

// A power of a fraction is a fraction, so nothing is clamped. But the prover can't follow `pow`,
// and the model can only name a trial if drawing it is sure to return.
fn to_chance(fraction: F64) -> Chance {
  u32((fraction * F64(certain)).round().to_int_clamped(0, certain))
}

pub inline fn both(a: Chance, b: Chance) -> Chance { u32((u64(a) * u64(b)) >> 30) }

// Households are numbered by intake. The first intake, from 0, is those that were housed or
// searching before the plan began, and each month's newcomers are another. Each has this many
// numbers, which is more than a program can have vouchers.
pub const intake_size = 1 << 20
pub const households = 13 * intake_size
pub type Household = Int where 0 <= it < households

// The household that gets the `nth` voucher of a month.
pub fn newcomer(month: Month, nth: Count) -> Household { (month + 1) * intake_size + nth }

pub type Question = when_found | when_left | what_rent | when_renewed

pub inline fn luck(key: u32, household: Household, question: Question) -> Luck {
  mix(key ^ mix(u32(household * 4 + Int(question)))) >> 2
}

// Turns luck into a number below `count`.
pub inline fn pick(drawn: Luck, count: u32) -> u32 { u32((u64(drawn) * u64(count)) >> 30) }

// Chris Wellons's "lowbias32" hash, which needs only 32-bit lanes.
inline fn mix(n: u32) -> u32 {
  a = (n ^ (n >> 16)) *% 0x7feb_352d
  b = (a ^ (a >> 15)) *% 0x846c_a68b
  b ^ (b >> 16)
}

// The lanes take `luck` apart. Its outer hash begins with a fold, which can be done to the trial's
// key and to the household's salt separately, and so just once for each.
pub inline fn folded(n: u32) -> u32 { n ^ (n >> 16) }

// That fold undoes the one that the inner hash ends with.
pub inline fn salt(household: u32, question: Question) -> u32 {
  require household < 1 << 30

  stirred(folded(household * 4 + u32(Int(question))))
}

pub inline fn salted_luck(folded_key: u32, household_salt: u32) -> Luck {
  folded(stirred(folded_key ^ household_salt)) >> 2
}

// The top 16 bits of that luck, which the last fold doesn't change.
pub inline fn rough_luck(folded_key: u32, household_salt: u32) -> u16 {
  claim result == salted_luck(folded_key, household_salt) / (1 << 14)

  u16(stirred(folded_key ^ household_salt) >> 16)
}

// Luck is below a chance if its top 16 bits are below these, and isn't if they're above.
pub inline fn rough(odds: Chance) -> u16 { u16(min(odds >> 14, 0xffff)) }

inline fn stirred(n: u32) -> u32 {
  a = n *% 0x7feb_352d
  (a ^ (a >> 15)) *% 0x846c_a68b
}

pub proof fn luck_comes_apart(key: u32, household: Household, question: Question) {
  claim salted_luck(folded(key), salt(u32(household), question)) == luck(key, household, question)

  asked = u32(household * 4 + Int(question))
  folds_cancel(key, stirred(folded(asked)))
}

proof fn folds_cancel(key: u32, stirred_salt: u32) {
  claim folded(key ^ folded(stirred_salt)) == folded(key) ^ stirred_salt by bits
}
