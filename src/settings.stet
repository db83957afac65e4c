// What staff choose on the command line, and how many trials that lets a plan overspend in.
import ./risk { Limit }

pub type TrialCount = Int where 1000 <= it <= 1_000_000

pub data Settings { limit: Limit, trials: TrialCount, seed: u64 }

// The checks share a doubt of 1%. So the chance that any of them passes a plan that's truly over
// the limit is at most that.
pub const max_checks = 4
const doubt_per_check = 0.01 / F64(max_checks)

// Practice trials are numbered from 0, and the fresh ones come after them.
pub fn Settings.practice_count(self) -> Size { @trials / 4 }

// Each check has a run of fresh trials to itself. This is where the nth run starts, from 0.
pub fn Settings.first_fresh_trial(self, nth: Size) -> Size { @practice_count() + nth * @trials }

// The most fresh trials that may overspend, or none if even 0 of them wouldn't show the limit is
// met.
pub fn Settings.allowance(self) -> Size? {
  risk.allowance(@trials, F64(@limit.units) / 10_000.0, doubt_per_check)
}
