// Looks for the plan that houses the most households, on practice trials. It only proposes: fresh
// trials decide.
//
// A later voucher costs less this year, and leaves more owed for the next, since its household has
// had less time to move out. So for a given total, the best months tend to be next to each other,
// and the search tries plans that start in some month, go at full pace, and stop.
import ./program { Count, Month, Plan }
import ./trials { Trials }

// `move_ins` is the expected number, times the number of trials and `chance.certain`. It's exact,
// so plans that issue the same number of vouchers tie.
data Candidate { plan: Plan, move_ins: i128 }

// Of two plans that house as many, the one that does it sooner is better.
fn Candidate.beats(self, other: Candidate) -> Bool {
  (@move_ins, @plan[..]) > (other.move_ins, other.plan[..])
}

// Returns the best plan found that overspends in at most `allowed` of the trials. That's the plan
// that issues nothing if there's no other, even if it overspends in more.
pub fn best_plan(practice: Trials, allowed: Size) -> Plan {
  require allowed < practice.count

  first_month = practice.entered.first_month()
  starts = List.filled_by(
    12 - first_month,
    later => starting(practice, allowed, first_month + later, practice.entered.pace()),
  )
  var best_at = 0
  for at, candidate in starts {
    if candidate.beats(starts[best_at]) { best_at = at }
  }

  // Starting with part of a month's vouchers falls between two of those starts.
  var best = starts[best_at]
  for at in max(best_at - 1, 0)..=best_at {
    month = first_month + at
    refined = best_first_count(practice, allowed, month, starts[at].plan[month])
    if refined.beats(best) { best = refined }
  }

  best.plan
}

// Climbs toward the best count for the starting month, from 0 to `most`, in steps that halve.
fn best_first_count(practice: Trials, allowed: Size, month: Month, most: Count) -> Candidate {
  var best_count = most / 2, step = most.ceil_div(2)
  var best = starting(practice, allowed, month, best_count)
  while step > 1 {
    step = step.ceil_div(2)
    for count in [best_count - step, best_count + step] {
      if not 0 <= count <= most { continue }
      candidate = starting(practice, allowed, month, count)
      if candidate.beats(best) { (best, best_count) = (candidate, count) }
    }
  }

  best
}

fn starting(practice: Trials, allowed: Size, month: Month, first_count: Count) -> Candidate {
  var unstopped: Plan = [0; 12]
  unstopped[month] = first_count
  for later in month + 1..12 { unstopped[later] = practice.entered.pace() }
  scored(practice, stopped_in_time(practice, allowed, unstopped))
}

// Stops a plan as late as it can while overspending in at most `allowed` of the trials.
pub fn stopped_in_time(practice: Trials, allowed: Size, plan: Plan) -> Plan {
  require allowed < practice.count

  var points = practice.breaking_points(plan)
  points.sort_by_int(point => point.count)
  program.stopped_after(plan, max(points[allowed].count - 1, 0))
}

// Also lowers each month's number to the most that any trial had free vouchers for.
fn scored(practice: Trials, plan: Plan) -> Candidate {
  var most: Plan = [0; 12], move_ins: i128 = 0
  for outcome in practice.run(plan) {
    for month, count in outcome.issued { most[month] = max(most[month], Int(count)) }
    move_ins += outcome.move_ins()
  }

  Candidate { plan: most, move_ins }
}
